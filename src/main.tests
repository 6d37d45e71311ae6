// These tests run the real main on a simulated machine, where the versions are scripts.
import exec { Script }
import server/scenarios { CommandResult, read_file, run_command, write_file }
import ./helpers { boxed }

with scenarios

const plan_text = """
  language de
    source
    run claims-de
    amounts 1'234.50
  language fr
    catalog ../po/fr.po
    run claims-fr
    amounts 1 234,50
  task Pay a claim
    see &Zahlen
    choose &Zahlen
    see Betrag
  """

const french_catalog = """
  msgid "&Zahlen"
  msgstr "&Payer"
  msgid "Betrag"
  msgstr "Montant"
  """

// Shows a menu, and then a form once it gets the key.
fn menu_program(menu: Str, key: Str, form: Str) -> Script {
  Script { steps: [:stdout(menu), :read_until(key), :stdout("\r\u{1b}[K{form}"), :read_to_end] }
}

// Runs a test's commands on a machine where the French version ends on the given screen.
fn with_french(form: Str, scene: fn()) {
  files: [(Str, [u8])] = [("qa/plan", plan_text), ("po/fr.po", french_catalog)]
  scenarios.run(main, autostart: false, files: files, () => {
    Exec.register("claims-de", menu_program("Zahlen", "z", "Betrag 1'200.50"))
    Exec.register("claims-fr", menu_program("Payer", "p", form))
    scene()
  })
}

fn refusal(message: Str) -> CommandResult {
  CommandResult { exit_code: 2, stderr: "sameform: {message}\n" }
}

test "versions that agree pass" {
  with_french("Montant 1 200,50", () => {
    expect run_command("qa/plan") == CommandResult { stdout: "de: 0 problems\nfr: 0 problems\n" }
  })
}

test "findings are listed under their step" {
  with_french("Betrag 1 200,05", () => {
    stdout = """
      Pay a claim, step 2 (Betrag)
        de figure: at "Betrag", this has 1'200.50 where fr has 1 200,05
        fr untranslated: "Betrag" is the de text of "Betrag", whose translation isn't being used
        fr figure: at "Betrag", this has 1 200,05 where de has 1'200.50

      de: 1 problem
      fr: 2 problems

      """

    expect run_command("qa/plan") == CommandResult { exit_code: 1, stdout }
  })
}

test "a version that loses its way fails the run, and its screen isn't compared" {
  with_french("Erreur 99", () => {
    stdout = """
      Pay a claim, step 2 (Betrag)
        fr lost its way: "Betrag" didn't appear within 10s

      de: 0 problems
      fr: 1 problem

      """

    expect run_command("qa/plan") == CommandResult { exit_code: 1, stdout }
  })
}

test "any one task fails the run, and a version that got lost starts the next afresh" {
  with_french("Erreur 99", () => {
    (languages, some(failing)) = plan_text.cut_text("task Pay a claim") else panic("no task")
    var tasks = ["Look", "Look again"][..].map(title => "task {title}\nsee &Zahlen\n")
    tasks.insert(each(0..=2), "task Pay{failing}\n")
    write_file("qa/plan", "{languages}{tasks.join("")}")
    stdout = """
      Pay, step 2 (Betrag)
        fr lost its way: "Betrag" didn't appear within 10s

      de: 0 problems
      fr: 1 problem

      """

    expect run_command("qa/plan") == CommandResult { exit_code: 1, stdout }
    expect Exec.calls.size == 6
  })
}

test "nothing is started if a file is missing or wrong" {
  with_french("", () => {
    expect run_command("x") == refusal("x: no such file or folder")
    write_file("qa/plan", plan_text + "\nsee Summe")
    expect run_command("qa/plan") == refusal(`qa/plan:13: no catalog has the msgid "Summe"`)
    write_file("qa/plan", plan_text + "\ntable Betrag\ntable &Zahlen")
    expect run_command("qa/plan") == refusal("qa/plan:14: a step has only one table line")
    write_file("po/fr.po", "msgid \"a\"")
    expect run_command("qa/plan") == refusal("qa/../po/fr.po:1: the message has no msgstr")
    expect Exec.calls.is_empty()
  })
}

fn report_of(arguments: Str) -> Text {
  expect run_command("{arguments} --report out.html").exit_code == 1
  read_file("out.html") else panic("there's no report")
}

test "the report marks each finding on its own screen, and escapes what the programs print" {
  with_french("Betrag 1 200,05 <b>", () => {
    page = report_of("qa/plan")
    [_, first, second] = page.split_text("<details").list() else panic("not two steps")
    expect first.starts_with(" >") and second.starts_with(" open")

    [_, german, french] = second.split_text("<figure>").list() else panic("not two screens")
    expect german.contains(`Betrag <span class="figure">1&#39;200.50</span>`)
    expect french.contains(
      `<span class="untranslated">Betrag</span> <span class="figure">1 200,05</span> &lt;b&gt;`
    )
  })
}

test "the report marks the key of a row that another version lacks" {
  with_french("Montant\r\n1 200,50\r\nab 7", () => {
    write_file("qa/plan", plan_text.replace("see Betrag", "table Betrag"))
    page = report_of("qa/plan")
    expect page.contains(`<span class="table">ab 7</span>`) and page.contains(`<b class="table">`)
  })
}

test "the report shows where a version got lost, and that it went no further" {
  with_french("Erreur 99", () => {
    write_file("qa/plan", plan_text + "\npress enter\nsee Betrag")
    [_, _, second, third] =
      report_of("qa/plan").split_text("<details").list() else panic("not three steps")
    expect second.contains("<pre>\nErreur 99") and second.contains("lost its way")
    expect third.contains("It stopped at an earlier step") and not third.contains("Erreur")
  })
}

test "the report never replaces an input, and one that can't be saved is an error" {
  with_french("Montant 1 200,50", () => {
    expect run_command("qa/plan --report qa/plan") == refusal("the report would overwrite qa/plan")
    expect run_command("qa/plan --report po/fr.po")
      == refusal("the report would overwrite qa/../po/fr.po")
    expect run_command("qa/plan --report no/out.html")
      == refusal("no/out.html: no such file or folder")
  })
}

test "a plan may exempt a text and a figure" {
  with_french("Betrag 1 200,05", () => {
    write_file("qa/plan", "data Betrag\nvaries Betrag\n" + plan_text)
    expect run_command("qa/plan") == CommandResult { stdout: "de: 0 problems\nfr: 0 problems\n" }
    write_file("qa/plan", "varies Summe\n" + plan_text)
    expect run_command("qa/plan") == refusal(`qa/plan:1: no catalog has the msgid "Summe"`)
  })
}

// One of the plan's languages. `amounts` is how it writes 1234.50.
data FakeVersion { name: Text, amounts: Text, program: Script }

// Each line is a msgid and its text in de, fr, it and rm, where a blank is a missing translation.
const messages = """
  Claim = Schadenfall = Sinistre = Sinistro = Cas da donn
  Accident = Unfall = Accident = Infortunio = Accident
  Approved = Bewilligt = Approuvé = Approvato = Approvà
  Born = Geboren = Naissance = Nascita = Naschientscha
  Costs = Kosten = Frais = Costi = Custs
  Customer = Kunde = Client = Cliente = Client
  Date = Datum = Date = Data = Data
  Excess = Selbstbehalt = Franchise = Franchigia = Resalva
  Labor = Arbeit = Travail = Lavoro = Lavur
  Name = Name = Nom = Nome = Num
  Number = Nummer = Numéro = Numero = Numer
  Payout = Auszahlung = Versement = Versamento = Pajament
  Premium = Prämie = Prime = Premio = Premia
  Receipt = Beleg = Reçu = Ricevuta = Quittanza
  Rejected = Abgelehnt = Refusé = Respinto = Refusà
  Reserve = Reserve = Réserve = Riserva = Reserva
  Share = Anteil = Part = Quota = Cumpart
  Status = Status = Statut = Stato = Stadi
  """

// Runs a test's commands on a machine that has these versions, with a file called plan. That has
// `settings` at the top and `tasks` at the end. `catalogs` has a column for each version.
fn with_versions(
  versions: [FakeVersion],
  catalogs: Str = messages,
  settings: Str = "",
  tasks: Str = "task Settle\nsee Claim",
  scene: fn(),
) {
  rows = catalogs.lines().map(line => line.split('=').map(column => column.trim()))
  scenarios.run(main, autostart: false, () => {
    var plan = "{settings}\n"
    for index, version in versions {
      name = version.name
      plan.add("language {name}\nrun {name}\ncatalog {name}.po\namounts {version.amounts}\n")
      entries = rows.map(row => "msgid \"{row[0]}\"\nmsgstr \"{row[index + 1]}\"\n")
      write_file("{name}.po", entries.join(""))
      Exec.register(name, version.program)
    }

    write_file("plan", "{plan}{tasks}\n")
    scene()
  })
}

table Locale | amounts: Str      | title: Str {
  de         | "1’234.50"        | "Schadenfall"
  fr         | "1\u{202f}234,50" | "Sinistre"
  it         | "1.234,50"        | "Sinistro"
  rm         | "1'234.50"        | "Cas da donn"
}

// A version for each Locale, which shows its form under the title "Claim". `french` is how that
// one writes amounts.
fn showing(forms: [Str], french: Str = Locale.fr.amounts) -> List<FakeVersion> {
  Locale.all.map(locale => {
    screen = "{locale.title}\n\n{forms[Int(locale)]}\n".replace("\n", "\r\n")
    amounts = if locale == :fr { french } else { locale.amounts }
    FakeVersion { name: locale.name, amounts, program: Script { steps: [:stdout(screen)] } }
  })
}

// How a run of the four versions ends if it has just these problems, all at one step.
fn outcome(problems: [Str], step: Str = "step 1 (Claim)") -> CommandResult {
  totals = Locale.all
    .map(locale => {
      count = problems.count(problem => problem.starts_with(locale.name))
      "{locale.name}: {count.with_noun("problem", "problems")}\n"
    })
    .join("")

  if problems.is_empty() { return CommandResult { stdout: totals } }
  CommandResult { exit_code: 1, stdout: "Settle, {step}\n  {problems.join("\n  ")}\n\n{totals}" }
}

// Checks four versions that show these forms, and expects just these findings.
fn expect_findings(forms: [Str], findings: [Str], catalogs: Str = messages, settings: Str = "") {
  with_versions(showing(forms), catalogs, settings, () => {
    expect run_command("plan") == outcome(findings)
  })
}

// Expects a figure to be wrong in just one version, or none.
fn check_forms(forms: [Str], wrong: Locale? = none, finding: Str = "") {
  language = wrong else return expect_findings(forms, [])
  expect_findings(forms, ["{language.name} figure: {finding}"])
}

test "another currency is reported when it stands far before its amount" {
  forms = [
    "Auszahlung      CHF    200.00",
    "Versement       CHF    200,00",
    "Versamento      EUR    200,00",
    "Pajament        CHF    200.00",
  ]
  finding = "this has EUR 200,00 where de has CHF 200.00; fr has CHF 200,00; rm has CHF 200.00"
  check_forms(forms, :it, "at \"Payout\", {finding}")
}

test "another currency is reported when it stands far after its amount, and may be left out" {
  forms = [
    "Auszahlung      200.00   CHF",
    "Versement       200,00   EUR",
    "Versamento      200,00   CHF",
    "Pajament        200.00",
  ]
  finding = "this has EUR 200,00 where de has CHF 200.00; it has CHF 200,00"
  check_forms(forms, :fr, "at \"Payout\", {finding}")
}

test "each of a row's amounts has its own currency" {
  forms = [
    "Auszahlung      4711   CHF    100.00  EUR    200.00",
    "Versement       4711      100,00 CHF     200,00 EUR",
    "Versamento      4711   CHF    100,00  EUR    200,00",
    "Pajament        4711   CHF    100.00  CHF    200.00",
  ]
  finding = "this has CHF 200.00 where de has EUR 200.00; fr has EUR 200,00; it has EUR 200,00"
  check_forms(forms, :rm, "at \"Payout\", {finding}")
}

test "a lost minus is reported when the others have it before a padded currency" {
  forms = [
    "Selbstbehalt    -CHF    200.00",
    "Franchise       -CHF    200,00",
    "Franchigia       CHF    200,00",
    "Resalva         -CHF    200.00",
  ]
  finding = "this has 200,00 where de has -CHF 200.00; fr has -CHF 200,00; rm has -CHF 200.00"
  check_forms(forms, :it, "at \"Excess\", {finding}")
}

test "a lost minus is reported when the others have it after their currency" {
  forms = [
    "Selbstbehalt    CHF -   200.00",
    "Franchise       CHF-    200,00",
    "Franchigia      CHF     200,00",
    "Resalva         CHF    -200.00",
  ]
  finding = "this has 200,00 where de has - 200.00; fr has - 200,00; rm has -200.00"
  check_forms(forms, :it, "at \"Excess\", {finding}")
}

test "a lost minus is reported when the others have a lone dash" {
  forms = [
    "Selbstbehalt    - 200.00",
    "Franchise       - 200,00",
    "Franchigia        200,00",
    "Resalva         - 200.00",
  ]
  finding = "this has 200,00 where de has - 200.00; fr has - 200,00; rm has - 200.00"
  check_forms(forms, :it, "at \"Excess\", {finding}")
}

test "one debit passes, wherever each version puts its minus" {
  check_forms([
    "Selbstbehalt    -CHF    200.00",
    "Franchise          -200,00 CHF",
    "Franchigia      CHF-    200,00",
    "Resalva         CHF -   200.00",
  ])
}

test "the dash after a label, in a range or in a list isn't a minus" {
  check_forms([
    "Auszahlung - 200.00\n\n10 – 20\n\n  - 3",
    "Versement : 200,00\n\n10–20\n\n  * 3",
    "Versamento: 200,00\n\n10-20\n\n  * 3",
    "Pajament    200.00\n\n10 - 20\n\n  * 3",
  ])
}

test "a message that two versions show is missing from the other two" {
  approved = `missing: "Approved" is on the screens of de and rm, but not on this one`
  rejected = `missing: "Rejected" is on the screens of fr and it, but not on this one`
  expect_findings(
    ["Bewilligt", "Refusé", "Respinto", "Approvà"],
    ["de {rejected}", "fr {approved}", "it {approved}", "rm {rejected}"],
  )
}

test "a message that just one of four versions shows is missing from none" {
  approved = `missing: "Approved" is on the screens of de and rm, but not on this one`
  expect_findings(["Bewilligt", "Refusé", "", "Approvà"], ["fr {approved}", "it {approved}"])
}

test "an amount at the wrong label is reported on both rows" {
  forms = [
    "Auszahlung      200.00\nSelbstbehalt    ",
    "Versement       200,00\nFranchise       ",
    "Versamento      \nFranchigia      200,00",
    "Pajament        200.00\nResalva         ",
  ]
  expect_findings(forms, [
    `it figure: at "Payout", this has nothing where de has 200.00; fr has 200,00; rm has 200.00`,
    `it figure: at "Excess", this has 200,00 where de has nothing; fr has nothing; rm has nothing`,
  ])
}

test "a colon, brackets or a fill doesn't hide another currency" {
  german = """
    Selbstbehalt    -CHF [   200.00]
    Auszahlung      CHF: 300.00
    Prämie          CHF *****400.00
    Kosten          120.-- EUR
    """

  french = """
    Franchise       [  -200,00] CHF
    Versement       CHF : 300,00
    Prime           [   400,00] CHF
    Frais           120,00 CHF
    """

  italian = """
    Franchigia      -CHF   200,00
    Versamento      EUR: 300,00
    Premio          EUR _____400,00
    Costi           CHF 120,00
    """

  romansh = """
    Resalva         CHF [-  200.00]
    Pajament        CHF: 300.00
    Premia          CHF ..... 400.00
    Custs           CHF 120.00
    """

  expect_findings(
    [german, french, italian, romansh],
    [
      `de figure: at "Costs", this has EUR 120.-- where fr has CHF 120,00; it has CHF 120,00; rm has CHF 120.00`,
      `it figure: at "Payout", this has EUR 300,00 where de has CHF 300.00; fr has CHF 300,00; rm has CHF 300.00`,
      `it figure: at "Premium", this has EUR 400,00 where de has CHF 400.00; fr has CHF 400,00; rm has CHF 400.00`,
    ],
  )
}

test "an amount is compared on the row of a label that varies" {
  forms = [
    "Nummer          2027/4711   CHF 200.00",
    "Numéro          2027/4712   200,00 CHF",
    "Numero          2027/4713   CHF 900,00",
    "Numer           2027/4714   CHF 200.00",
  ]
  finding =
    `it figure: at "Number", this has 900,00 where de has 200.00; fr has 200,00; rm has 200.00`
  expect_findings(forms, [finding], settings: "varies Number")
}

test "a date may have spaces and a short year, and those that write the century have to agree" {
  forms = [
    "Unfall          08.01.2027\nGeboren         03.05.2065\nArbeit          2.50 h",
    "Accident        01. 08. 27\nNaissance       03. 05. 65\nTravail         2,50 h",
    "Infortunio      08.01.2027\nNascita         03.05.1965\nLavoro          2,50 h",
    "Accident        08.01.27\nNaschientscha   03.05.1965\nLavur           2.30 h",
  ]
  findings = [
    `de figure: at "Born", this has 03.05.2065 where it has 03.05.1965; rm has 03.05.1965`,
    `fr figure: at "Accident", this has 01. 08. 27 where de has 08.01.2027; it has 08.01.2027; rm has 08.01.27`,
    `rm figure: at "Labor", this has 2.30 where de has 2.50; fr has 2,50; it has 2,50`,
  ]
  expect_findings(forms, findings)
}

test "dates, times and ranges pass in each language's own form" {
  german = """
    Unfall          08.01.2027  14.30 Uhr
    Geboren         3.5.1965
    Anteil          10%-20%
    Kosten          €10-€20
    """

  french = """
    Accident        08. 01. 27  14 h 30
    Naissance       03. 05. 65
    Part            10 % à 20 %
    Frais           10 € - 20 €
    """

  italian = """
    Infortunio      08/01/27  14:30
    Nascita         03. 05. 1965
    Quota           10%-20%
    Costi           €10-€20
    """

  romansh = """
    Accident        2027-01-08  14:30
    Naschientscha   03.05.65
    Cumpart         10% fin 20%
    Custs           €10-€20
    """

  check_forms([german, french, italian, romansh])
}

test "a finding leaves out the code of a currency that its quote shows" {
  forms = [
    "Auszahlung      200.00\nSelbstbehalt    -Fr. 300.00",
    "Versement       —200,00\nFranchise       -300,00 CHF",
    "Versamento      200,00\nFranchigia      -EUR 300,00",
    "Pajament        200.00\nResalva         -CHF 300.00",
  ]
  findings = [
    `fr figure: at "Payout", this has —200,00 where de has 200.00; it has 200,00; rm has 200.00`,
    `it figure: at "Excess", this has -EUR 300,00 where de has -Fr. 300.00; fr has CHF -300,00; rm has -CHF 300.00`,
  ]
  expect_findings(forms, findings)
}

test "a lost minus is reported before Fr, sFr., US$ and any other currency's code" {
  forms = [
    "Auszahlung      -US$ 200.00\nSelbstbehalt    -sFr. 50.00\nKosten  Fr 20.00\nPrämie  -JPY 900",
    "Versement       -200,00 $US\nFranchise       sFr. 50,00\nFrais   Fr 20,00\nPrime   -900 JPY",
    "Versamento      -US$ 200,00\nFranchigia      -sFr. 50,00\nCosti  -Fr 20,00\nPremio  -JPY 900",
    "Pajament        -US$ 200.00\nResalva         -sFr. 50.00\nCusts   Fr 20.00\nPremia  JPY 900",
  ]
  expect_findings(forms, [
    `fr figure: at "Excess", this has 50,00 where de has -sFr. 50.00; it has -sFr. 50,00; rm has -sFr. 50.00`,
    `it figure: at "Costs", this has -Fr 20,00 where de has 20.00; fr has 20,00; rm has 20.00`,
    `rm figure: at "Premium", this has 900 where de has -JPY 900; fr has -900; it has -JPY 900`,
  ])
}

test "a dash before three capitals that are a message is no minus" {
  colon = each("", ":")
  taxes = ["MWST", "TVA", "IVA", "TPV"].map(text => Text(text) + colon)
  forms = taxes.map(text => "-{text} 20")
  expect_findings(forms, [], "{messages}\nVAT = {taxes.join(" = ")}")
}

const payment_messages = """
  {messages}
  We pay %s today. = Wir zahlen heute %s an den Kunden. = Nous versons ce jour %s au client. = Oggi versiamo %s al cliente. = Oz pajain nus %s al client.
  """

test "an amount that wraps keeps its sign and its currency" {
  (wrapped, finding) = each(
    ("-CHF", "-CHF 200,00 where de has 200.00; it has 200,00; rm has 200.00"),
    ("EUR", "EUR 200,00 where de has CHF 200.00; it has CHF 200,00; rm has CHF 200.00"),
  )
  forms = [
    boxed("Wir zahlen heute CHF 200.00 an den Kunden.", 48),
    boxed("Nous versons ce jour {wrapped}\n200,00 au client.", 26),
    boxed("Oggi versiamo CHF 200,00 al cliente.", 48),
    boxed("Oz pajain nus CHF 200.00 al client.", 48),
  ]
  expect_findings(
    forms,
    ["fr figure: at \"We pay %s today.\", this has {finding}"],
    payment_messages,
  )
}

test "a right amount passes, whether the program or the terminal splits it" {
  forms = [
    "{" ".repeat(53)}Wir zahlen heute -CHF 12’450.35 an den Kunden.",
    boxed("Nous versons ce jour -CHF 12\n450,35 au client.", 28),
    boxed("Oggi versiamo -CHF\n12.450,35 al cliente.", 22),
    "Oz pajain nus -CHF 12'450.35 al client.",
  ]

  with_versions(showing(forms, french: "1 234,50"), payment_messages, () => {
    expect run_command("plan") == outcome([])
  })
}

test "a message with a blank line isn't clipped in a narrow box, and may be untranslated" {
  texts: [Text; 4] = [
    `Der Fall ist abgeschlossen.\n\nDie Gebühr ist fällig.`,
    `Le sinistre est clos.\n\nLes frais sont dus.`,
    `Il sinistro è chiuso.\n\nLa tassa è dovuta.`,
    `Il cas da donn è serrà.\n\nLa taxa è debitada.`,
  ]
  forms = texts.map(text => boxed(text.replace(`\n`, "\n"), 27))
  finding = `fr untranslated: "Der Fall ist abgeschlossen. Die Gebühr ist fällig." is the de text of "Closed. The fee is due.", whose translation isn't being used`
  catalogs = "{messages}\n" + `Closed.\n\nThe fee is due. = ` + texts.join(" = ")
  expect_findings([forms[0], forms[0], forms[2], forms[3]], [finding], catalogs)
}

test "a message with a blank line may be missing, and its words aren't untranslated" {
  texts: [Text; 4] = [
    `Der Fall ist abgeschlossen.\n\nStatus: %s`,
    `Le sinistre est clos.\n\nStatut : %s`,
    `Il sinistro è chiuso.\n\nStato: %s`,
    `Il cas è serrà.\n\nStatus: %s`,
  ]
  forms = texts.map(text => text.replace(`\n`, "\n").replace("%s", "A"))

  // "Status" is German for a message that Romansh has as "Stadi".
  catalogs = "{messages}\n" + `Closed.\n\nState: %s = ` + texts.join(" = ")
  finding = `it missing: "Closed. State: %s" is on every other screen, but not on this one`
  expect_findings([forms[0], forms[1], "", forms[3]], [finding], catalogs)
}

// Checks four versions that show these tables, and expects just these findings.
fn expect_table(
  tables: [Str],
  findings: [Str],
  key: Str = "Number",
  catalogs: Str = messages,
  settings: Str = "",
) {
  with_versions(showing(tables), catalogs, settings, "task Settle\nsee Claim\ntable {key}", () => {
    expect run_command("plan") == outcome(findings, "step 1 (Claim, {key})")
  })
}

test "a table passes, whatever the order of its rows and columns" {
  german = """
    Nummer           Status           Selbstbehalt     Auszahlung
    ------------------------------------------------------------------
    4711             Bewilligt                 200.00        12’280.35
    4712             Abgelehnt                                    0.00
    4713             Bewilligt                 300.00            80.00

    Reserve  5’000.00
    """

  french = """
    Statut           Numéro           Versement        Franchise
    ------------------------------------------------------------------
    Approuvé         4711                   12 280,35           200,00
    Refusé           4712                        0,00
    Approuvé         4713                       80,00           300,00

    Réserve  5 000,00
    """

  italian = """
    Numero           Stato            Franchigia       Versamento
    ------------------------------------------------------------------
    4711             Approvato                 200,00        12.280,35
    4713             Approvato                 300,00            80,00
    4712             Respinto                                     0,00

    Riserva  5.000,00
    """

  romansh = """
    Numer                   Pajament          Resalva  Stadi
    ------------------------------------------------------------------
    4713                       80.00           300.00  Approvà
    4712                        0.00                   Refusà
    4711                   12'280.35           200.00  Approvà

    Reserva  5'000.00
    """

  expect_table([german, french, italian, romansh], [])
}

test "an amount under the wrong heading is reported in both columns" {
  german = """
    Nummer              Selbstbehalt       Auszahlung
    4711                      200.00           950.00
    4712                                        80.00
    """

  french = """
    Numéro                 Franchise        Versement
    4711                      200,00           950,00
    4712                       80,00
    """

  italian = """
    Numero                Franchigia       Versamento
    4711                      200,00           950,00
    4712                                        80,00
    """

  romansh = """
    Numer                    Resalva         Pajament
    4711                      200.00           950.00
    4712                                        80.00
    """

  expect_table(
    [german, french, italian, romansh],
    [
      `fr figure: for "4712" at "Excess", this has 80,00 where de has nothing; it has nothing; rm has nothing`,
      `fr figure: for "4712" at "Payout", this has nothing where de has 80.00; it has 80,00; rm has 80.00`,
    ],
  )
}

test "a table may have walls, padded amounts, wrapped rows and an untranslated heading" {
  german = """
    ┌──────────────────┬──────────────────────┬──────────────────────┐
    │      Nummer      │         Name         │      Auszahlung      │
    ├──────────────────┼──────────────────────┼──────────────────────┤
    │ 4711             │ Anna Caduff          │ CHF        12’280.35 │
    │ 4712             │ Luc Favre            │ CHF            80.00 │
    └──────────────────┴──────────────────────┴──────────────────────┘
    """

  french = """
    ┌──────────────────┬──────────────────────┬──────────────────────┐
    │      Numéro      │         Nom          │      Versement       │
    ├──────────────────┼──────────────────────┼──────────────────────┤
    │ 4712             │ Luc Favre            │            80,00 CHF │
    │ 4711             │ Anna                 │                      │
    │                  │ Caduff               │        12 280,35 CHF │
    └──────────────────┴──────────────────────┴──────────────────────┘
    """

  italian = """
    ┌──────────────────┬──────────────────────┬──────────────────────┐
    │      Numero      │         Nome         │      Versamento      │
    ├──────────────────┼──────────────────────┼──────────────────────┤
    │ 4711             │ Anna Caduff          │ CHF        12.280,35 │
    │ 4712             │ Luc Favre            │ EUR            80,00 │
    └──────────────────┴──────────────────────┴──────────────────────┘
    """

  romansh = """
    ┌──────────────────┬──────────────────────┬──────────────────────┐
    │      Numer       │         Num          │      Auszahlung      │
    ├──────────────────┼──────────────────────┼──────────────────────┤
    │ 4711             │ Anna Caduff          │ CHF        12'280.35 │
    │ 4712             │ Luc Favre            │ CHF            80.00 │
    └──────────────────┴──────────────────────┴──────────────────────┘
    """

  expect_table(
    [german, french, italian, romansh],
    [
      `it figure: for "4712" at "Payout", this has EUR 80,00 where de has CHF 80.00; fr has CHF 80,00; rm has CHF 80.00`,
      `rm untranslated: "Auszahlung" is the de text of "Payout", which has no translation`,
    ],
    catalogs: messages.replace("Pajament", ""),
  )
}

test "a column may vary or be unpaired, and dates may be equal keys" {
  german = """
    Datum            Beleg                 Auszahlung  %
    08.01.2027       9001                       10.00  80
    08.01.2027       9002                       20.00  80
    29.12.2026       9003                       30.00  60

    Reserve  500.00
    """

  french = """
    Date             Reçu                   Versement  %
    08/01/2027       9011                       10,00  80
    08/01/2027       9012                       20,00  80
    29/12/2026       9013                       30,00  70

    Réserve  501,00
    """

  italian = """
    Data             Ricevuta              Versamento  %
    2026-12-29       9023                       30,00  60
    2027-01-08       9021                       10,00  80
    2027-01-08       9022                       20,00  80

    Riserva  500,00
    """

  romansh = """
    Data             Quittanza               Pajament  %
    08.01.2027       9031                       10.00  80
    08.01.2027       9032                       20.00  80
    29.12.2026       9033                       30.00  60

    Reserva  500.00
    """

  expect_table(
    [german, french, italian, romansh],
    [
      `fr figure: at "Reserve", this has 501,00 where de has 500.00; it has 500,00; rm has 500.00`,
      `fr figure: for "29.12.2026", this has 70 where de has 60; it has 60; rm has 60`,
    ],
    key: "Date",
    settings: "varies Receipt",
  )
}

test "rows are paired from top to bottom if their keys vary" {
  german = """
    Nummer                Auszahlung
    5001                      950.00
    5002                       80.00
    """

  french = """
    Numéro                 Versement
    6001                      950,00
    6002                       80,00
    """

  italian = """
    Numero                Versamento
    7001                      950,00
    7002                       81,00
    """

  romansh = """
    Numer                   Pajament
    8001                      950.00
    8002                       80.00
    """

  expect_table(
    [german, french, italian, romansh],
    [
      `it figure: for "5002" at "Payout", this has 81,00 where de has 80.00; fr has 80,00; rm has 80.00`,
    ],
    settings: "varies Number",
  )
}

test "a cell that's a message has to be the same one in every version" {
  german = """
    Nummer           Name             Status
    4711             Anna Caduff      Bewilligt
    4712             Luc Favre        Abgelehnt
    4713             Gina Rossi       Bewilligt
    """

  french = """
    Numéro           Nom              Statut
    4711             Anna Caduff      Approuvé
    4712             Luc Favre        Refusé
    4713             G. Rossi         Approuvé
    """

  italian = """
    Numero           Nome             Stato
    4711             Anna Caduff      Approvato
    4712             Luc Favre        Respinto
    4713             Gina Rossi
    """

  romansh = """
    Numer            Num              Stadi
    4712             Luc Favre        Approvà
    4711             Anna Caduff      Refusà
    4713             Gina Rossi       Approvà
    """

  expect_table(
    [german, french, italian, romansh],
    [
      `it table: for "4713" at "Status", this has no message where de has "Approved"; fr has "Approved"; rm has "Approved"`,
      `rm table: for "4711" at "Status", this has "Rejected" where de has "Approved"; fr has "Approved"; it has "Approved"`,
      `rm table: for "4712" at "Status", this has "Approved" where de has "Rejected"; fr has "Rejected"; it has "Rejected"`,
    ],
  )
}

test "a row that some versions lack is reported once, and compared among the rest" {
  german = """
    Nummer              Selbstbehalt       Auszahlung
    4711                      200.00           950.00
    4712                      100.00            80.00
    """

  french = """
    Numéro                 Franchise        Versement
    4712                      100,00            80,00
    """

  italian = """
    Numero                Franchigia       Versamento
    4799                       50,00            75,00
    4711                      200,00           950,00
    4712                      100,00            80,00
    """

  romansh = """
    Numer                    Resalva         Pajament
    4711                      200.00           950.05
    4712                      100.00            80.00
    """

  expect_table(
    [german, french, italian, romansh],
    [
      `fr table: "4711" is in the table of de, it and rm, but not in this one`,
      `it table: "4799" is in this table, but not in that of de, fr and rm`,
      `rm figure: for "4711" at "Payout", this has 950.05 where de has 950.00; it has 950,00`,
    ],
  )
}

// For tables whose translations fill their columns. One Romansh heading has two words.
fn expect_tight_table(tables: [Str], findings: [Str]) {
  expect_table(tables, findings, catalogs: messages.replace("Resalva", "Resalva persunala"))
}

test "a table passes if only some versions have a heading one space from the key's" {
  german = """
    Nummer Kunde            Selbstbehalt   Auszahlung
    4711   Meier                  200.00        80.00
    4712   Caduff                 500.00     1’234.50
    4713   Rossi                    0.00       999.00
    """

  french = """
    Numéro Client              Franchise    Versement
    4711   Meier                  200,00        80,00
    4712   Caduff                 500,00     1 234,50
    4713   Rossi                    0,00       999,00
    """

  italian = """
    Numero Cliente            Franchigia   Versamento
    4711   Meier                  200,00        80,00
    4712   Caduff                 500,00     1.234,50
    4713   Rossi                    0,00       999,00
    """

  romansh = """
    Numer  Client      Resalva persunala     Pajament
    4711   Meier                  200.00        80.00
    4712   Caduff                 500.00     1'234.50
    4713   Rossi                    0.00       999.00
    """

  expect_tight_table([german, french, italian, romansh], [])
}

test "a wrong amount is found in its cell when all headings are one space apart" {
  german = """
    Nummer Kunde  Selbstbehalt Auszahlung
    4711   Meier        200.00      80.00
    4712   Caduff       500.00   1’234.50
    4713   Rossi          0.00     999.00
    """

  french = """
    Numéro Client Franchise Versement
    4713   Rossi       0,00    999,00
    4712   Caduff    500,00  1 234,50
    4711   Meier     200,00     80,00
    """

  italian = """
    Numero Cliente Franchigia Versamento
    4711   Meier       200,00      80,00
    4712   Caduff      500,00   1.234,55
    4713   Rossi         0,00     999,00
    """

  romansh = """
    Numer Client Resalva persunala Pajament
    4711  Meier             200.00    80.00
    4712  Caduff            500.00 1'234.50
    4713  Rossi               0.00   999.00
    """

  expect_tight_table(
    [german, french, italian, romansh],
    [
      `it figure: for "4712" at "Payout", this has 1.234,55 where de has 1’234.50; fr has 1 234,50; rm has 1'234.50`,
    ],
  )
}

test "an amount under the wrong one of two close headings is reported in both columns" {
  german = """
    Nummer   Kunde           Selbstbehalt Auszahlung
    4711     Meier                  80.00
    4712     Caduff                500.00   1’234.50
    4713     Rossi                   0.00     999.00
    """

  french = """
    Numéro   Client             Franchise  Versement
    4711     Meier                             80,00
    4712     Caduff                500,00   1 234,50
    4713     Rossi                   0,00     999,00
    """

  italian = """
    Numero   Cliente           Franchigia Versamento
    4711     Meier                  80,00
    4712     Caduff                500,00   1.234,50
    4713     Rossi                   0,00     999,00
    """

  romansh = """
    Numer    Client     Resalva persunala   Pajament
    4711     Meier                  80.00
    4712     Caduff                500.00   1'234.50
    4713     Rossi                   0.00     999.00
    """

  expect_tight_table(
    [german, french, italian, romansh],
    [
      `fr figure: for "4711" at "Excess", this has nothing where de has 80.00; it has 80,00; rm has 80.00`,
      `fr figure: for "4711" at "Payout", this has 80,00 where de has nothing; it has nothing; rm has nothing`,
    ],
  )
}

test "words in parentheses go with the heading on their left" {
  german = """
    Nummer Selbstbehalt (CHF) Auszahlung (CHF)
    4711               200.00            80.00
    4712               500.00         1’234.50
    4713                 0.00           999.00
    """

  french = """
    Numéro Franchise (CHF) Versement (CHF)
    4711            200,00           80,00
    4712            500,00        1 234,50
    4713              0,00          999,00
    """

  italian = """
    Numero Franchigia (CHF) Versamento (CHF)
    4711             200,00            80,00
    4712             500,00         1.234,50
    4713               0,00           999,00
    """

  romansh = """
    Numer Pajament (CHF) Resalva persunala (CHF)
    4711           80.00                  200.00
    4712        1'234.50                  500.00
    4713          999.00                    0.00
    """

  expect_tight_table([german, french, italian, romansh], [])
}

test "a cell's message is compared when its heading is one space from the key's" {
  german = """
    Nummer Status    Auszahlung
    4711   Bewilligt      80.00
    4712   Abgelehnt       0.00
    4713   Bewilligt     999.00
    """

  french = """
    Numéro Statut   Versement
    4711   Approuvé     80,00
    4712   Refusé        0,00
    4713   Approuvé    999,00
    """

  italian = """
    Numero Stato     Versamento
    4711   Approvato      80,00
    4712   Respinto        0,00
    4713   Approvato     999,00
    """

  romansh = """
    Numer Stadi   Pajament
    4711  Refusà     80.00
    4712  Approvà     0.00
    4713  Approvà   999.00
    """

  expect_tight_table(
    [german, french, italian, romansh],
    [
      `rm table: for "4711" at "Status", this has "Rejected" where de has "Approved"; fr has "Approved"; it has "Approved"`,
      `rm table: for "4712" at "Status", this has "Approved" where de has "Rejected"; fr has "Rejected"; it has "Rejected"`,
    ],
  )
}

test "a clipped heading is one of its own, though one space from the next" {
  german = """
    Nummer   Selbstbehalt Auszahlung
    4711           200.00      80.00
    4712           500.00   1’234.50
    4713             0.00     999.00
    """

  french = """
    Numéro      Franchise  Versement
    4711           200,00      80,00
    4712           500,00   1 234,50
    4713             0,00     999,00
    """

  italian = """
    Numero     Franchigia Versamento
    4711           200,00      80,00
    4712           500,00   1.234,50
    4713             0,00     999,00
    """

  romansh = """
    Numer    Resalva pers Pajament
    4711           200.05    80.00
    4712           500.00 1'234.50
    4713             0.00   999.00
    """

  expect_tight_table(
    [german, french, italian, romansh],
    [
      `rm clipped: "Resalva persunala" is cut off after "Resalva pers"`,
      `rm figure: for "4711" at "Excess", this has 200.05 where de has 200.00; fr has 200,00; it has 200,00`,
    ],
  )
}

test "an amount's minus isn't part of the key that's one space from it" {
  german = """
    Nummer    Auszahlung
    2026/4711 -12’280.35
    2026/4712      80.00
    """

  french = """
    Numéro     Versement
    2026/4711 -12 280,35
    2026/4712      80,00
    """

  italian = """
    Numero    Versamento
    2026/4711 -12.280,35
    2026/4712      80,00
    """

  romansh = """
    Numer       Pajament
    2026/4711 -12'280.35
    2026/4712      80.00
    """

  expect_tight_table([german, french, italian, romansh], [])
}

test "a cursor is no part of a key, and a finding doesn't quote it" {
  german = """
      Nummer  Kunde   Selbstbehalt  Auszahlung
    > 4711    Meier         200.00       80.00
      4712    Caduff        500.00    1’234.50
      4713    Rossi           0.00      999.00
    """

  french = """
      Numéro  Client  Franchise  Versement
    > 4713    Rossi        0,00     999,00
      4712    Caduff     500,00   1 234,50
      4711    Meier      200,00      80,00
    """

  italian = """
      Numero  Cliente  Franchigia  Versamento
    > 4711    Meier        200,00       80,05
      4712    Caduff       500,00    1.234,50
      4713    Rossi          0,00      999,00
    """

  romansh = """
      Numer  Client  Resalva persunala  Pajament
    > 4711   Meier              200.00     80.00
      4712   Caduff             500.00  1'234.50
      4713   Rossi                0.00    999.00
    """

  expect_tight_table(
    [german, french, italian, romansh],
    [
      `it figure: for "4711" at "Payout", this has 80,05 where de has 80.00; fr has 80,00; rm has 80.00`,
    ],
  )
}

test "a blank row under the headings doesn't hide amounts that are in the wrong rows" {
  forms = [
    "Name        Auszahlung\n\nMeier       200.00\nFavre       300.00\n\nBern",
    "Nom         Versement\n\nFavre       200,00\nMeier       300,00\n\nBerne",
    "Nome        Versamento\n──────────────────────\n\nFavre       300,00\nMeier       200,00\n\nBerna",
    "Num         Pajament\n\nMeier       200.00\nFavre       300.00\n\nBerna",
  ]
  findings = [
    `fr figure: for "Meier" at "Payout", this has 300,00 where de has 200.00; it has 200,00; rm has 200.00`,
    `fr figure: for "Favre" at "Payout", this has 200,00 where de has 300.00; it has 300,00; rm has 300.00`,
  ]
  expect_table(forms, findings, key: "Name")
}

const excess_line =
  `rm untranslated: "Selbstbehalt" is the de text of "Excess", which has no translation`

fn payout_line(italian: Str) -> Text {
  others = "de has 12’280.35; fr has 12 280,35; rm has 12'280.35"
  "it figure: at \"Payout\", this has {italian} where {others}"
}

// What may be wrong with a claim's form: the Romansh for "Excess", and two of the payouts.
data Form { excess: Text = "", italian: Text = "12.280,35", romansh: Text = "12'280.35" }

// Runs a test's commands on a machine whose plan has these `known` texts, and ends with `more`.
fn with_known(known: [Str], form: Form, more: Str, scene: fn()) {
  excess = if form.excess.is_empty() { "Selbstbehalt" } else { form.excess }
  forms: [Str] = [
    "Selbstbehalt        200.00\nAuszahlung       12’280.35",
    "Franchise           200,00\nVersement        12 280,35",
    "Franchigia          200,00\nVersamento       {form.italian}",
    "{excess.pad_end(20)}200.00\nPajament         {form.romansh}",
  ]

  with_versions(
    showing(forms, french: "1 234,50"),
    messages.replace("Resalva", form.excess),
    settings: (["timeout 3s"] + known.map(text => "known {text}")).join("\n"),
    tasks: "task Settle\nsee Claim\n{more}",
    scene,
  )
}

test "a known problem is still printed, and doesn't fail the run" {
  stdout = """
    Settle, step 1 (Claim)
      {excess_line} (known)

    de: 0 problems
    fr: 0 problems
    it: 0 problems
    rm: 0 problems, 1 known

    """

  with_known([excess_line], Form {}, "", () => {
    expect run_command("plan") == CommandResult { stdout }
  })
}

test "a new problem beside a known one fails the run" {
  stdout = """
    Settle, step 1 (Claim)
      {excess_line} (known)
      rm figure: at "Payout", this has 12'280.30 where de has 12’280.35; fr has 12 280,35; it has 12.280,35

    de: 0 problems
    fr: 0 problems
    it: 0 problems
    rm: 1 problem, 1 known

    """

  with_known([excess_line], Form { romansh: "12'280.30" }, "", () => {
    expect run_command("plan") == CommandResult { exit_code: 1, stdout }
  })
}

test "a plan may know several problems" {
  stdout = """
    Settle, step 1 (Claim)
      {payout_line("12.280,40")} (known)
      {excess_line} (known)

    de: 0 problems
    fr: 0 problems
    it: 0 problems, 1 known
    rm: 0 problems, 1 known

    """

  with_known([payout_line("12.280,40"), excess_line], Form { italian: "12.280,40" }, "", () => {
    expect run_command("plan") == CommandResult { stdout }
  })
}

test "a problem is known in any task, and counts each time that it occurs" {
  stdout = """
    Settle, step 1 (Claim)
      {excess_line} (known)

    Check the payout, step 1 (Payout)
      {excess_line} (known)

    de: 0 problems
    fr: 0 problems
    it: 0 problems
    rm: 0 problems, 2 known

    """

  with_known([excess_line], Form {}, "task Check the payout\nsee Payout", () => {
    expect run_command("plan") == CommandResult { stdout }
  })
}

test "a known figure that has changed is a new problem, and the old text isn't found" {
  stdout = """
    Settle, step 1 (Claim)
      {payout_line("12.280,45")}

    known, but not found: {payout_line("12.280,40")}

    de: 0 problems
    fr: 0 problems
    it: 1 problem
    rm: 0 problems

    """

  form = Form { excess: "Franschisa", italian: "12.280,45" }
  with_known([payout_line("12.280,40")], form, "", () => {
    expect run_command("plan") == CommandResult { exit_code: 1, stdout }
  })
}

test "texts that aren't found are listed once each, in the plan's order, and the run passes" {
  stdout = """
    known, but not found: {excess_line}
    known, but not found: {payout_line("12.280,40")}

    de: 0 problems
    fr: 0 problems
    it: 0 problems
    rm: 0 problems

    """

  known: [Str] = [excess_line, payout_line("12.280,40"), excess_line]
  with_known(known, Form { excess: "Franschisa" }, "", () => {
    expect run_command("plan") == CommandResult { stdout }
  })
}

test "a part of a problem's line, or that line for another language, doesn't match it" {
  beginning = `rm untranslated: "Selbstbehalt"`
  italian = excess_line.replace("rm ", "it ")
  stdout = """
    Settle, step 1 (Claim)
      {excess_line}

    known, but not found: {beginning}
    known, but not found: {italian}

    de: 0 problems
    fr: 0 problems
    it: 0 problems
    rm: 1 problem

    """

  with_known([beginning, italian], Form {}, "", () => {
    expect run_command("plan") == CommandResult { exit_code: 1, stdout }
  })
}

test "nothing is started if a known line is under a task" {
  with_known([], Form {}, "known {excess_line}\nsee Payout", () => {
    expect run_command("plan")
      == refusal("plan:20: a known line has to come before the first language or task")
    expect Exec.calls.is_empty()
  })
}

test "the report counts known problems apart, and folds a step that has no others" {
  (form, exit_code, start, total, cell) = each(
    (Form {}, u8(0), " >", "0 problems, 1 known", "<td>"),
    (Form { romansh: "12'280.30" }, u8(1), " open", "1 problem, 1 known", `<td class="bad">`),
  )

  with_known([excess_line], form, "", () => {
    expect run_command("plan --report out.html").exit_code == exit_code
    page = read_file("out.html") else panic("there's no report")
    [overview, step] = page.split_text("<details").list() else panic("not one step")
    expect overview.contains("{"<td>fine</td>".repeat(3)}{cell}{total}</td>")
    expect step.starts_with(start) and step.contains("<small>{total}</small>")
  })
}

test "the report still marks a known problem, and says of just that one that it's known" {
  with_known([excess_line], Form { romansh: "12'280.30" }, "", () => {
    page = report_of("plan")
    expect page.contains(`<span class="untranslated">Selbstbehalt</span>`)
    expect page.contains("which has no translation (known)</li>") and page.count("(known)") == 1
    expect not page.contains("not found")
  })
}

test "the report lists the known texts that weren't found, and escapes them" {
  with_known(["z <b>", excess_line, "a", "z <b>"], Form { romansh: "12'280.30" }, "", () => {
    expect report_of("plan")
      .contains("<h2>Known, but not found</h2>\n<ul><li>z &lt;b&gt;</li>\n<li>a</li>\n</ul>")
  })
}

test "a known loss is marked and counted as known, but the run still fails and says why" {
  with_french("Erreur 99", () => {
    loss = `fr lost its way: "Betrag" didn't appear within 10s`
    write_file("qa/plan", "known {loss}\n{plan_text}")
    stdout = """
      Pay a claim, step 2 (Betrag)
        {loss} (known)

      de: 0 problems
      fr: 0 problems, 1 known

      """

    stderr = "sameform: a version that lost its way fails the run, even if that's known\n"
    expect run_command("qa/plan") == CommandResult { exit_code: 1, stdout, stderr }
  })
}

test "the report of a known loss says that the run failed and who was lost, and unfolds that step" {
  with_french("Erreur 99", () => {
    write_file(
      "qa/plan",
      `known fr lost its way: "Betrag" didn't appear within 10s` + "\n{plan_text}",
    )
    [overview, first, second] =
      report_of("qa/plan").split_text("<details").list() else panic("not two steps")
    expect overview.contains(
      `<p class="bad">The run failed.<br>fr lost its way in Pay a claim, step 2.</p>`
    )
    expect overview.contains(`<td>fine</td><td class="bad">0 problems, 1 known</td>`)
    expect first.starts_with(" >") and second.starts_with(" open")
    expect second.contains("<small>0 problems, 1 known</small>")
  })
}

// Chooses an item from a German and a Romansh menu, each of which waits for one of the `keys`. An
// underlined letter is between < and >.
fn check_menu(catalogs: Str, menus: [Str; 2], keys: [Str; 2], item: Str, expected: CommandResult) {
  versions = List.filled_by(2, index => {
    menu = "Fall\r\n\r\n{menus[index]}\r\n".replace("<", "\u{1b}[4m").replace(">", "\u{1b}[0m")
    program = menu_program(menu, keys[index], "Beleg")
    FakeVersion { name: ["de", "rm"][index], amounts: "1'234.50", program }
  })

  with_versions(
    versions,
    "Claim = Fall = Fall\nReceipt = Beleg = Beleg\n{catalogs}",
    settings: "timeout 3s",
    tasks: "task Settle\nsee Claim\nchoose {item}\nsee Receipt",
    () => { expect run_command("plan") == expected },
  )
}

test "an untranslated item clashes, though its text is also a heading in its own catalog" {
  stdout = """
    Settle, step 1 (Claim)
      rm clashing shortcut: "Status" and "Stampar" have the same key, s

    Settle, step 2 (Receipt)
      rm lost its way: can't choose "Stampar", since "Status" has the key s too

    de: 0 problems
    rm: 2 problems

    """

  check_menu(
    "Status = Status = Status\n&Status = &Status =\n&Print = &Drucken = &Stampar",
    ["<S>tatus\r\n<D>rucken", "<S>tatus\r\n<S>tampar"],
    ["d", "s"],
    "&Print",
    CommandResult { exit_code: 1, stdout },
  )
}

test "an item that shows its msgid's key is chosen by that, and isn't untranslated" {
  check_menu(
    "&Options = &Einstellungen = O&ptions",
    ["<E>instellungen", "<O>ptions"],
    ["e", "o"],
    "&Options",
    CommandResult { stdout: "de: 0 problems\nrm: 0 problems\n" },
  )
}
