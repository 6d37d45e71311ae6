// End-to-end tests of the figures on a form.
import server/scenarios { run_command }
import ./helpers { boxed }
import ./main_helpers {
  Locale, add_to_catalog, expect_findings, messages, outcome, showing, with_versions,
}

with scenarios

// Expects a figure to be wrong in just one version, or none.
fn check_forms(forms: [Str], wrong: Locale? = none, finding: Str = "") {
  language = wrong else return expect_findings(forms, [])
  expect_findings(forms, ["{language.name} figure: {finding}"])
}

// Currencies

test "another currency is reported when it stands far before its amount" {
  forms = [
    "Auszahlung      CHF    200.00",
    "Versement       CHF    200,00",
    "Versamento      EUR    200,00",
    "Pajament        CHF    200.00",
  ]
  finding = "this has EUR 200,00 where de has CHF 200.00; fr has CHF 200,00; rm has CHF 200.00"
  check_forms(forms, :it, "at \"Payout\", {finding}")
}

test "another currency is reported when it stands far after its amount, and may be left out" {
  forms = [
    "Auszahlung      200.00   CHF",
    "Versement       200,00   EUR",
    "Versamento      200,00   CHF",
    "Pajament        200.00",
  ]
  finding = "this has EUR 200,00 where de has CHF 200.00; it has CHF 200,00"
  check_forms(forms, :fr, "at \"Payout\", {finding}")
}

test "each of a row's amounts has its own currency" {
  forms = [
    "Auszahlung      4711   CHF    100.00  EUR    200.00",
    "Versement       4711      100,00 CHF     200,00 EUR",
    "Versamento      4711   CHF    100,00  EUR    200,00",
    "Pajament        4711   CHF    100.00  CHF    200.00",
  ]
  finding = "this has CHF 200.00 where de has EUR 200.00; fr has EUR 200,00; it has EUR 200,00"
  check_forms(forms, :rm, "at \"Payout\", {finding}")
}

test "a colon, brackets or a fill doesn't hide another currency" {
  german = """
    Selbstbehalt    -CHF [   200.00]
    Auszahlung      CHF: 300.00
    Prämie          CHF *****400.00
    Kosten          120.-- EUR
    """

  french = """
    Franchise       [  -200,00] CHF
    Versement       CHF : 300,00
    Prime           [   400,00] CHF
    Frais           120,00 CHF
    """

  italian = """
    Franchigia      -CHF   200,00
    Versamento      EUR: 300,00
    Premio          EUR _____400,00
    Costi           CHF 120,00
    """

  romansh = """
    Resalva         CHF [-  200.00]
    Pajament        CHF: 300.00
    Premia          CHF ..... 400.00
    Custs           CHF 120.00
    """

  expect_findings(
    [german, french, italian, romansh],
    [
      `de figure: at "Costs", this has EUR 120.-- where fr has CHF 120,00; it has CHF 120,00; rm has CHF 120.00`,
      `it figure: at "Payout", this has EUR 300,00 where de has CHF 300.00; fr has CHF 300,00; rm has CHF 300.00`,
      `it figure: at "Premium", this has EUR 400,00 where de has CHF 400.00; fr has CHF 400,00; rm has CHF 400.00`,
    ],
  )
}

test "a finding leaves out the code of a currency that its quote shows" {
  forms = [
    "Auszahlung      200.00\nSelbstbehalt    -Fr. 300.00",
    "Versement       —200,00\nFranchise       -300,00 CHF",
    "Versamento      200,00\nFranchigia      -EUR 300,00",
    "Pajament        200.00\nResalva         -CHF 300.00",
  ]
  findings = [
    `fr figure: at "Payout", this has —200,00 where de has 200.00; it has 200,00; rm has 200.00`,
    `it figure: at "Excess", this has -EUR 300,00 where de has -Fr. 300.00; fr has CHF -300,00; rm has -CHF 300.00`,
  ]
  expect_findings(forms, findings)
}

// Signs

test "a lost minus is reported when the others have it before a padded currency" {
  forms = [
    "Selbstbehalt    -CHF    200.00",
    "Franchise       -CHF    200,00",
    "Franchigia       CHF    200,00",
    "Resalva         -CHF    200.00",
  ]
  finding = "this has 200,00 where de has -CHF 200.00; fr has -CHF 200,00; rm has -CHF 200.00"
  check_forms(forms, :it, "at \"Excess\", {finding}")
}

test "a lost minus is reported when the others have it after their currency" {
  forms = [
    "Selbstbehalt    CHF -   200.00",
    "Franchise       CHF-    200,00",
    "Franchigia      CHF     200,00",
    "Resalva         CHF    -200.00",
  ]
  finding = "this has 200,00 where de has - 200.00; fr has - 200,00; rm has -200.00"
  check_forms(forms, :it, "at \"Excess\", {finding}")
}

test "a lost minus is reported when the others have a lone dash" {
  forms = [
    "Selbstbehalt    - 200.00",
    "Franchise       - 200,00",
    "Franchigia        200,00",
    "Resalva         - 200.00",
  ]
  finding = "this has 200,00 where de has - 200.00; fr has - 200,00; rm has - 200.00"
  check_forms(forms, :it, "at \"Excess\", {finding}")
}

test "a lost minus is reported before Fr, sFr., US$ and any other currency's code" {
  forms = [
    "Auszahlung      -US$ 200.00\nSelbstbehalt    -sFr. 50.00\nKosten  Fr 20.00\nPrämie  -JPY 900",
    "Versement       -200,00 $US\nFranchise       sFr. 50,00\nFrais   Fr 20,00\nPrime   -900 JPY",
    "Versamento      -US$ 200,00\nFranchigia      -sFr. 50,00\nCosti  -Fr 20,00\nPremio  -JPY 900",
    "Pajament        -US$ 200.00\nResalva         -sFr. 50.00\nCusts   Fr 20.00\nPremia  JPY 900",
  ]
  expect_findings(forms, [
    `fr figure: at "Excess", this has 50,00 where de has -sFr. 50.00; it has -sFr. 50,00; rm has -sFr. 50.00`,
    `it figure: at "Costs", this has -Fr 20,00 where de has 20.00; fr has 20,00; rm has 20.00`,
    `rm figure: at "Premium", this has 900 where de has -JPY 900; fr has -900; it has -JPY 900`,
  ])
}

test "one debit passes, wherever each version puts its minus" {
  check_forms([
    "Selbstbehalt    -CHF    200.00",
    "Franchise          -200,00 CHF",
    "Franchigia      CHF-    200,00",
    "Resalva         CHF -   200.00",
  ])
}

test "the dash after a label, in a range or in a list isn't a minus" {
  check_forms([
    "Auszahlung - 200.00\n\n10 – 20\n\n  - 3",
    "Versement : 200,00\n\n10–20\n\n  * 3",
    "Versamento: 200,00\n\n10-20\n\n  * 3",
    "Pajament    200.00\n\n10 - 20\n\n  * 3",
  ])
}

test "a dash before three capitals that are a message is no minus" {
  colon = each("", ":")
  taxes = ["MWST", "TVA", "IVA", "TPV"].map(text => Text(text) + colon)
  forms = taxes.map(text => "-{text} 20")
  expect_findings(forms, [], "{messages}\nVAT = {taxes.join(" = ")}")
}

test "parentheses are a minus only in a language that uses them" {
  var versions = showing([
    "Auszahlung  (200.00)",
    "Versement  -200,00",
    "Versamento  (200,00)",
    "Pajament  200.00-",
  ])
  versions[Int(Locale.de)].amounts = "(1’234.50)"
  finding =
    `it figure: at "Payout", this has 200,00 where de has (200.00); fr has -200,00; rm has 200.00-`
  with_versions(versions, () => { expect run_command("plan") == outcome([finding]) })
}

// Labels

test "an amount at the wrong label is reported on both rows" {
  forms = [
    "Auszahlung      200.00\nSelbstbehalt    ",
    "Versement       200,00\nFranchise       ",
    "Versamento      \nFranchigia      200,00",
    "Pajament        200.00\nResalva         ",
  ]
  expect_findings(forms, [
    `it figure: at "Payout", this has nothing where de has 200.00; fr has 200,00; rm has 200.00`,
    `it figure: at "Excess", this has 200,00 where de has nothing; fr has nothing; rm has nothing`,
  ])
}

test "an amount is compared on the row of a label that varies" {
  forms = [
    "Nummer          2027/4711   CHF 200.00",
    "Numéro          2027/4712   200,00 CHF",
    "Numero          2027/4713   CHF 900,00",
    "Numer           2027/4714   CHF 200.00",
  ]
  finding =
    `it figure: at "Number", this has 900,00 where de has 200.00; fr has 200,00; rm has 200.00`
  expect_findings(forms, [finding], settings: "varies Number")
}

// Dates and times

test "a date may have spaces and a short year, and those that write the century have to agree" {
  forms = [
    "Unfall          08.01.2027\nGeboren         03.05.2065\nArbeit          2.50 h",
    "Accident        01. 08. 27\nNaissance       03. 05. 65\nTravail         2,50 h",
    "Infortunio      08.01.2027\nNascita         03.05.1965\nLavoro          2,50 h",
    "Accident        08.01.27\nNaschientscha   03.05.1965\nLavur           2.30 h",
  ]
  findings = [
    `de figure: at "Born", this has 03.05.2065 where it has 03.05.1965; rm has 03.05.1965`,
    `fr figure: at "Accident", this has 01. 08. 27 where de has 08.01.2027; it has 08.01.2027; rm has 08.01.27`,
    `rm figure: at "Labor", this has 2.30 where de has 2.50; fr has 2,50; it has 2,50`,
  ]
  expect_findings(forms, findings)
}

test "dates, times and ranges pass in each language's own form" {
  german = """
    Unfall          08.01.2027  14.30 Uhr
    Geboren         3.5.1965
    Anteil          10%-20%
    Kosten          €10-€20
    """

  french = """
    Accident        08. 01. 27  14 h 30
    Naissance       03. 05. 65
    Part            10 % à 20 %
    Frais           10 € - 20 €
    """

  italian = """
    Infortunio      08/01/27  14:30
    Nascita         03. 05. 1965
    Quota           10%-20%
    Costi           €10-€20
    """

  romansh = """
    Accident        2027-01-08  14:30
    Naschientscha   03.05.65
    Cumpart         10% fin 20%
    Custs           €10-€20
    """

  check_forms([german, french, italian, romansh])
}

// Amounts in messages

const payment_messages = """
  {messages}
  We pay %s today. = Wir zahlen heute %s an den Kunden. = Nous versons ce jour %s au client. = Oggi versiamo %s al cliente. = Oz pajain nus %s al client.
  """

test "an amount that wraps keeps its sign and its currency" {
  (wrapped, finding) = each(
    ("-CHF", "-CHF 200,00 where de has 200.00; it has 200,00; rm has 200.00"),
    ("EUR", "EUR 200,00 where de has CHF 200.00; it has CHF 200,00; rm has CHF 200.00"),
  )
  forms = [
    boxed("Wir zahlen heute CHF 200.00 an den Kunden.", 48),
    boxed("Nous versons ce jour {wrapped}\n200,00 au client.", 26),
    boxed("Oggi versiamo CHF 200,00 al cliente.", 48),
    boxed("Oz pajain nus CHF 200.00 al client.", 48),
  ]
  expect_findings(
    forms,
    ["fr figure: at \"We pay %s today.\", this has {finding}"],
    payment_messages,
  )
}

test "a right amount passes, whether the program or the terminal splits it" {
  forms = [
    "{" ".repeat(53)}Wir zahlen heute -CHF 12’450.35 an den Kunden.",
    boxed("Nous versons ce jour -CHF 12\n450,35 au client.", 28),
    boxed("Oggi versiamo -CHF\n12.450,35 al cliente.", 22),
    "Oz pajain nus -CHF 12'450.35 al client.",
  ]

  with_versions(showing(forms, french: "1 234,50"), payment_messages, () => {
    expect run_command("plan") == outcome([])
  })
}

test "a plural form's amount is compared by its placeholder's name, though the 1 is spelled out" {
  plurals = [
    (`{n} Beleg über {sum}`, `{n} Belege über {sum}`),
    (`{sum} pour un justificatif`, `{sum} pour {n} justificatifs`),
    (`{n} ricevuta di {sum}`, `{n} ricevute di {sum}`),
    (`{n} quittanza da {sum}`, `{n} quittanzas da {sum}`),
  ]
  forms = [
    "1 Beleg über 200.00",
    "200,00 pour un justificatif",
    "1 ricevuta di 200,00",
    "1 quittanza da 200.05",
  ]

  with_versions(showing(forms), () => {
    for index, (one, many) in plurals {
      add_to_catalog(Locale.all[index], [
        `msgid "{n} receipt for {sum}"`,
        `msgid_plural "{n} receipts for {sum}"`,
        "msgstr[0] \"{one}\"",
        "msgstr[1] \"{many}\"",
      ])
    }

    finding = `rm figure: at "{n} receipt for {sum}", this has 200.05 where de has 200.00; fr has 200,00; it has 200,00`
    expect run_command("plan") == outcome([finding])
  })
}
