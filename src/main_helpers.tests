// What the end-to-end tests share. They run the real main on a simulated machine, where the
// versions are scripts.
import exec { Script }
import server/scenarios { CommandResult, read_file, run_command, write_file }
import ./main

with scenarios

pub fn refusal(message: Str) -> CommandResult {
  CommandResult { exit_code: 2, stderr: "sameform: {message}\n" }
}

pub fn report_of(arguments: Str) -> Text {
  expect run_command("{arguments} --report out.html").exit_code == 1
  read_file("out.html") else panic("there's no report")
}

// Shows a menu, and then a form once it gets the key.
pub fn menu_program(menu: Str, key: Str, form: Str) -> Script {
  Script { steps: [:stdout(menu), :read_until(key), :stdout("\r\u{1b}[K{form}"), :read_to_end] }
}

pub const plan_text = """
  language de
    source
    run claims-de
    amounts 1'234.50
  language fr
    catalog ../po/fr.po
    run claims-fr
    amounts 1 234,50
  task Pay a claim
    see &Zahlen
    choose &Zahlen
    see Betrag
  """

const french_catalog = """
  msgid "&Zahlen"
  msgstr "&Payer"
  msgid "Betrag"
  msgstr "Montant"
  """

// Runs a test's commands on a machine where the French version ends on the given screen.
pub fn with_french(form: Str, scene: fn()) {
  files: [(Str, [u8])] = [("qa/plan", plan_text), ("po/fr.po", french_catalog)]
  scenarios.run(main.main, autostart: false, files: files, () => {
    Exec.register("claims-de", menu_program("Zahlen", "z", "Betrag 1'200.50"))
    Exec.register("claims-fr", menu_program("Payer", "p", form))
    scene()
  })
}

// One of the plan's languages. `amounts` is how it writes 1234.50.
pub data FakeVersion { name: Text, amounts: Text, program: Script }

// Each line is a msgid and its text in de, fr, it and rm, where a blank is a missing translation.
pub const messages = """
  Claim = Schadenfall = Sinistre = Sinistro = Cas da donn
  Accident = Unfall = Accident = Infortunio = Accident
  Approved = Bewilligt = Approuvé = Approvato = Approvà
  Born = Geboren = Naissance = Nascita = Naschientscha
  Costs = Kosten = Frais = Costi = Custs
  Customer = Kunde = Client = Cliente = Client
  Date = Datum = Date = Data = Data
  Excess = Selbstbehalt = Franchise = Franchigia = Resalva
  Labor = Arbeit = Travail = Lavoro = Lavur
  Name = Name = Nom = Nome = Num
  Number = Nummer = Numéro = Numero = Numer
  Payout = Auszahlung = Versement = Versamento = Pajament
  Premium = Prämie = Prime = Premio = Premia
  Receipt = Beleg = Reçu = Ricevuta = Quittanza
  Rejected = Abgelehnt = Refusé = Respinto = Refusà
  Reserve = Reserve = Réserve = Riserva = Reserva
  Share = Anteil = Part = Quota = Cumpart
  Status = Status = Statut = Stato = Stadi
  """

// Runs a test's commands on a machine that has these versions, with a file called plan. That has
// `settings` at the top and `tasks` at the end. `catalogs` has a column for each version.
pub fn with_versions(
  versions: [FakeVersion],
  catalogs: Str = messages,
  settings: Str = "",
  tasks: Str = "task Settle\nsee Claim",
  scene: fn(),
) {
  rows = catalogs.lines().map(line => line.split('=').map(column => column.trim()))
  scenarios.run(main.main, autostart: false, () => {
    var plan = "{settings}\n"
    for index, version in versions {
      name = version.name
      plan.add("language {name}\nrun {name}\ncatalog {name}.po\namounts {version.amounts}\n")
      entries = rows.map(row => "msgid \"{row[0]}\"\nmsgstr \"{row[index + 1]}\"\n")
      write_file("{name}.po", entries.join(""))
      Exec.register(name, version.program)
    }

    write_file("plan", "{plan}{tasks}\n")
    scene()
  })
}

pub table Locale | amounts: Str      | title: Str {
  de             | "1’234.50"        | "Schadenfall"
  fr             | "1\u{202f}234,50" | "Sinistre"
  it             | "1.234,50"        | "Sinistro"
  rm             | "1'234.50"        | "Cas da donn"
}

// A version for each Locale, which shows its form under the title "Claim". `french` is how that
// one writes amounts.
pub fn showing(forms: [Str], french: Str = Locale.fr.amounts) -> List<FakeVersion> {
  Locale.all.map(locale => {
    screen = "{locale.title}\n\n{forms[Int(locale)]}\n".replace("\n", "\r\n")
    amounts = if locale == :fr { french } else { locale.amounts }
    FakeVersion { name: locale.name, amounts, program: Script { steps: [:stdout(screen)] } }
  })
}

// Adds an entry as it's written in a .po file, for what the lines of `catalogs` can't say.
pub fn add_to_catalog(locale: Locale, lines: [Str]) {
  file = "{locale.name}.po"
  before = read_file(file) else panic("there's no catalog")
  write_file(file, "{before}\n{lines.join("\n")}\n")
}

// How a run of the four versions ends if it has just these problems, all at one step.
pub fn outcome(problems: [Str], step: Str = "step 1 (Claim)") -> CommandResult {
  totals = Locale.all
    .map(locale => {
      count = problems.count(problem => problem.starts_with(locale.name))
      "{locale.name}: {count.with_noun("problem", "problems")}\n"
    })
    .join("")

  if problems.is_empty() { return CommandResult { stdout: totals } }
  CommandResult { exit_code: 1, stdout: "Settle, {step}\n  {problems.join("\n  ")}\n\n{totals}" }
}

// Checks four versions that show these forms, and expects just these findings.
pub fn expect_findings(
  forms: [Str],
  findings: [Str],
  catalogs: Str = messages,
  settings: Str = "",
) {
  with_versions(showing(forms), catalogs, settings, () => {
    expect run_command("plan") == outcome(findings)
  })
}

pub const excess_line =
  `rm untranslated: "Selbstbehalt" is the de text of "Excess", which has no translation`

// What may be wrong with a claim's form: the Romansh for "Excess", and two of the payouts.
pub data Form { excess: Text = "", italian: Text = "12.280,35", romansh: Text = "12'280.35" }

// Runs a test's commands on a machine whose plan has these `known` texts, and ends with `more`.
pub fn with_known(known: [Str], form: Form, more: Str, scene: fn()) {
  excess = if form.excess.is_empty() { "Selbstbehalt" } else { form.excess }
  forms: [Str] = [
    "Selbstbehalt        200.00\nAuszahlung       12’280.35",
    "Franchise           200,00\nVersement        12 280,35",
    "Franchigia          200,00\nVersamento       {form.italian}",
    "{excess.pad_end(20)}200.00\nPajament         {form.romansh}",
  ]

  with_versions(
    showing(forms, french: "1 234,50"),
    messages.replace("Resalva", form.excess),
    settings: (["timeout 3s"] + known.map(text => "known {text}")).join("\n"),
    tasks: "task Settle\nsee Claim\n{more}",
    scene,
  )
}
