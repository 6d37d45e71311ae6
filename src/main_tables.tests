// End-to-end tests of steps that show a table.
import server/scenarios { run_command }
import ./main_helpers { messages, outcome, showing, with_versions }

with scenarios

// Checks four versions that show these tables, and expects just these findings.
fn expect_table(
  tables: [Str],
  findings: [Str],
  key: Str = "Number",
  catalogs: Str = messages,
  settings: Str = "",
) {
  with_versions(showing(tables), catalogs, settings, "task Settle\nsee Claim\ntable {key}", () => {
    expect run_command("plan") == outcome(findings, "step 1 (Claim, {key})")
  })
}

test "a table passes, whatever the order of its rows and columns" {
  german = """
    Nummer           Status           Selbstbehalt     Auszahlung
    ------------------------------------------------------------------
    4711             Bewilligt                 200.00        12’280.35
    4712             Abgelehnt                                    0.00
    4713             Bewilligt                 300.00            80.00

    Reserve  5’000.00
    """

  french = """
    Statut           Numéro           Versement        Franchise
    ------------------------------------------------------------------
    Approuvé         4711                   12 280,35           200,00
    Refusé           4712                        0,00
    Approuvé         4713                       80,00           300,00

    Réserve  5 000,00
    """

  italian = """
    Numero           Stato            Franchigia       Versamento
    ------------------------------------------------------------------
    4711             Approvato                 200,00        12.280,35
    4713             Approvato                 300,00            80,00
    4712             Respinto                                     0,00

    Riserva  5.000,00
    """

  romansh = """
    Numer                   Pajament          Resalva  Stadi
    ------------------------------------------------------------------
    4713                       80.00           300.00  Approvà
    4712                        0.00                   Refusà
    4711                   12'280.35           200.00  Approvà

    Reserva  5'000.00
    """

  expect_table([german, french, italian, romansh], [])
}

test "an amount under the wrong heading is reported in both columns" {
  german = """
    Nummer              Selbstbehalt       Auszahlung
    4711                      200.00           950.00
    4712                                        80.00
    """

  french = """
    Numéro                 Franchise        Versement
    4711                      200,00           950,00
    4712                       80,00
    """

  italian = """
    Numero                Franchigia       Versamento
    4711                      200,00           950,00
    4712                                        80,00
    """

  romansh = """
    Numer                    Resalva         Pajament
    4711                      200.00           950.00
    4712                                        80.00
    """

  expect_table(
    [german, french, italian, romansh],
    [
      `fr figure: for "4712" at "Excess", this has 80,00 where de has nothing; it has nothing; rm has nothing`,
      `fr figure: for "4712" at "Payout", this has nothing where de has 80.00; it has 80,00; rm has 80.00`,
    ],
  )
}

test "a table may have walls, padded amounts, wrapped rows and an untranslated heading" {
  german = """
    ┌──────────────────┬──────────────────────┬──────────────────────┐
    │      Nummer      │         Name         │      Auszahlung      │
    ├──────────────────┼──────────────────────┼──────────────────────┤
    │ 4711             │ Anna Caduff          │ CHF        12’280.35 │
    │ 4712             │ Luc Favre            │ CHF            80.00 │
    └──────────────────┴──────────────────────┴──────────────────────┘
    """

  french = """
    ┌──────────────────┬──────────────────────┬──────────────────────┐
    │      Numéro      │         Nom          │      Versement       │
    ├──────────────────┼──────────────────────┼──────────────────────┤
    │ 4712             │ Luc Favre            │            80,00 CHF │
    │ 4711             │ Anna                 │                      │
    │                  │ Caduff               │        12 280,35 CHF │
    └──────────────────┴──────────────────────┴──────────────────────┘
    """

  italian = """
    ┌──────────────────┬──────────────────────┬──────────────────────┐
    │      Numero      │         Nome         │      Versamento      │
    ├──────────────────┼──────────────────────┼──────────────────────┤
    │ 4711             │ Anna Caduff          │ CHF        12.280,35 │
    │ 4712             │ Luc Favre            │ EUR            80,00 │
    └──────────────────┴──────────────────────┴──────────────────────┘
    """

  romansh = """
    ┌──────────────────┬──────────────────────┬──────────────────────┐
    │      Numer       │         Num          │      Auszahlung      │
    ├──────────────────┼──────────────────────┼──────────────────────┤
    │ 4711             │ Anna Caduff          │ CHF        12'280.35 │
    │ 4712             │ Luc Favre            │ CHF            80.00 │
    └──────────────────┴──────────────────────┴──────────────────────┘
    """

  expect_table(
    [german, french, italian, romansh],
    [
      `it figure: for "4712" at "Payout", this has EUR 80,00 where de has CHF 80.00; fr has CHF 80,00; rm has CHF 80.00`,
      `rm untranslated: "Auszahlung" is the de text of "Payout", which has no translation`,
    ],
    catalogs: messages.replace("Pajament", ""),
  )
}

test "a column may vary or be unpaired, and dates may be equal keys" {
  german = """
    Datum            Beleg                 Auszahlung  %
    08.01.2027       9001                       10.00  80
    08.01.2027       9002                       20.00  80
    29.12.2026       9003                       30.00  60

    Reserve  500.00
    """

  french = """
    Date             Reçu                   Versement  %
    08/01/2027       9011                       10,00  80
    08/01/2027       9012                       20,00  80
    29/12/2026       9013                       30,00  70

    Réserve  501,00
    """

  italian = """
    Data             Ricevuta              Versamento  %
    2026-12-29       9023                       30,00  60
    2027-01-08       9021                       10,00  80
    2027-01-08       9022                       20,00  80

    Riserva  500,00
    """

  romansh = """
    Data             Quittanza               Pajament  %
    08.01.2027       9031                       10.00  80
    08.01.2027       9032                       20.00  80
    29.12.2026       9033                       30.00  60

    Reserva  500.00
    """

  expect_table(
    [german, french, italian, romansh],
    [
      `fr figure: at "Reserve", this has 501,00 where de has 500.00; it has 500,00; rm has 500.00`,
      `fr figure: for "29.12.2026", this has 70 where de has 60; it has 60; rm has 60`,
    ],
    key: "Date",
    settings: "varies Receipt",
  )
}

test "rows are paired from top to bottom if their keys vary" {
  german = """
    Nummer                Auszahlung
    5001                      950.00
    5002                       80.00
    """

  french = """
    Numéro                 Versement
    6001                      950,00
    6002                       80,00
    """

  italian = """
    Numero                Versamento
    7001                      950,00
    7002                       81,00
    """

  romansh = """
    Numer                   Pajament
    8001                      950.00
    8002                       80.00
    """

  expect_table(
    [german, french, italian, romansh],
    [
      `it figure: for "5002" at "Payout", this has 81,00 where de has 80.00; fr has 80,00; rm has 80.00`,
    ],
    settings: "varies Number",
  )
}

test "a cell that's a message has to be the same one in every version" {
  german = """
    Nummer           Name             Status
    4711             Anna Caduff      Bewilligt
    4712             Luc Favre        Abgelehnt
    4713             Gina Rossi       Bewilligt
    """

  french = """
    Numéro           Nom              Statut
    4711             Anna Caduff      Approuvé
    4712             Luc Favre        Refusé
    4713             G. Rossi         Approuvé
    """

  italian = """
    Numero           Nome             Stato
    4711             Anna Caduff      Approvato
    4712             Luc Favre        Respinto
    4713             Gina Rossi
    """

  romansh = """
    Numer            Num              Stadi
    4712             Luc Favre        Approvà
    4711             Anna Caduff      Refusà
    4713             Gina Rossi       Approvà
    """

  expect_table(
    [german, french, italian, romansh],
    [
      `it table: for "4713" at "Status", this has no message where de has "Approved"; fr has "Approved"; rm has "Approved"`,
      `rm table: for "4711" at "Status", this has "Rejected" where de has "Approved"; fr has "Approved"; it has "Approved"`,
      `rm table: for "4712" at "Status", this has "Approved" where de has "Rejected"; fr has "Rejected"; it has "Rejected"`,
    ],
  )
}

test "a row that some versions lack is reported once, and compared among the rest" {
  german = """
    Nummer              Selbstbehalt       Auszahlung
    4711                      200.00           950.00
    4712                      100.00            80.00
    """

  french = """
    Numéro                 Franchise        Versement
    4712                      100,00            80,00
    """

  italian = """
    Numero                Franchigia       Versamento
    4799                       50,00            75,00
    4711                      200,00           950,00
    4712                      100,00            80,00
    """

  romansh = """
    Numer                    Resalva         Pajament
    4711                      200.00           950.05
    4712                      100.00            80.00
    """

  expect_table(
    [german, french, italian, romansh],
    [
      `fr table: "4711" is in the table of de, it and rm, but not in this one`,
      `it table: "4799" is in this table, but not in that of de, fr and rm`,
      `rm figure: for "4711" at "Payout", this has 950.05 where de has 950.00; it has 950,00`,
    ],
  )
}

test "a blank row under the headings doesn't hide amounts that are in the wrong rows" {
  forms = [
    "Name        Auszahlung\n\nMeier       200.00\nFavre       300.00\n\nBern",
    "Nom         Versement\n\nFavre       200,00\nMeier       300,00\n\nBerne",
    "Nome        Versamento\n──────────────────────\n\nFavre       300,00\nMeier       200,00\n\nBerna",
    "Num         Pajament\n\nMeier       200.00\nFavre       300.00\n\nBerna",
  ]
  findings = [
    `fr figure: for "Meier" at "Payout", this has 300,00 where de has 200.00; it has 200,00; rm has 200.00`,
    `fr figure: for "Favre" at "Payout", this has 200,00 where de has 300.00; it has 300,00; rm has 300.00`,
  ]
  expect_table(forms, findings, key: "Name")
}

// For tables whose translations fill their columns. One Romansh heading has two words.
fn expect_tight_table(tables: [Str], findings: [Str]) {
  expect_table(tables, findings, catalogs: messages.replace("Resalva", "Resalva persunala"))
}

test "a table passes if only some versions have a heading one space from the key's" {
  german = """
    Nummer Kunde            Selbstbehalt   Auszahlung
    4711   Meier                  200.00        80.00
    4712   Caduff                 500.00     1’234.50
    4713   Rossi                    0.00       999.00
    """

  french = """
    Numéro Client              Franchise    Versement
    4711   Meier                  200,00        80,00
    4712   Caduff                 500,00     1 234,50
    4713   Rossi                    0,00       999,00
    """

  italian = """
    Numero Cliente            Franchigia   Versamento
    4711   Meier                  200,00        80,00
    4712   Caduff                 500,00     1.234,50
    4713   Rossi                    0,00       999,00
    """

  romansh = """
    Numer  Client      Resalva persunala     Pajament
    4711   Meier                  200.00        80.00
    4712   Caduff                 500.00     1'234.50
    4713   Rossi                    0.00       999.00
    """

  expect_tight_table([german, french, italian, romansh], [])
}

test "a wrong amount is found in its cell when all headings are one space apart" {
  german = """
    Nummer Kunde  Selbstbehalt Auszahlung
    4711   Meier        200.00      80.00
    4712   Caduff       500.00   1’234.50
    4713   Rossi          0.00     999.00
    """

  french = """
    Numéro Client Franchise Versement
    4713   Rossi       0,00    999,00
    4712   Caduff    500,00  1 234,50
    4711   Meier     200,00     80,00
    """

  italian = """
    Numero Cliente Franchigia Versamento
    4711   Meier       200,00      80,00
    4712   Caduff      500,00   1.234,55
    4713   Rossi         0,00     999,00
    """

  romansh = """
    Numer Client Resalva persunala Pajament
    4711  Meier             200.00    80.00
    4712  Caduff            500.00 1'234.50
    4713  Rossi               0.00   999.00
    """

  expect_tight_table(
    [german, french, italian, romansh],
    [
      `it figure: for "4712" at "Payout", this has 1.234,55 where de has 1’234.50; fr has 1 234,50; rm has 1'234.50`,
    ],
  )
}

test "an amount under the wrong one of two close headings is reported in both columns" {
  german = """
    Nummer   Kunde           Selbstbehalt Auszahlung
    4711     Meier                  80.00
    4712     Caduff                500.00   1’234.50
    4713     Rossi                   0.00     999.00
    """

  french = """
    Numéro   Client             Franchise  Versement
    4711     Meier                             80,00
    4712     Caduff                500,00   1 234,50
    4713     Rossi                   0,00     999,00
    """

  italian = """
    Numero   Cliente           Franchigia Versamento
    4711     Meier                  80,00
    4712     Caduff                500,00   1.234,50
    4713     Rossi                   0,00     999,00
    """

  romansh = """
    Numer    Client     Resalva persunala   Pajament
    4711     Meier                  80.00
    4712     Caduff                500.00   1'234.50
    4713     Rossi                   0.00     999.00
    """

  expect_tight_table(
    [german, french, italian, romansh],
    [
      `fr figure: for "4711" at "Excess", this has nothing where de has 80.00; it has 80,00; rm has 80.00`,
      `fr figure: for "4711" at "Payout", this has 80,00 where de has nothing; it has nothing; rm has nothing`,
    ],
  )
}

test "words in parentheses go with the heading on their left" {
  german = """
    Nummer Selbstbehalt (CHF) Auszahlung (CHF)
    4711               200.00            80.00
    4712               500.00         1’234.50
    4713                 0.00           999.00
    """

  french = """
    Numéro Franchise (CHF) Versement (CHF)
    4711            200,00           80,00
    4712            500,00        1 234,50
    4713              0,00          999,00
    """

  italian = """
    Numero Franchigia (CHF) Versamento (CHF)
    4711             200,00            80,00
    4712             500,00         1.234,50
    4713               0,00           999,00
    """

  romansh = """
    Numer Pajament (CHF) Resalva persunala (CHF)
    4711           80.00                  200.00
    4712        1'234.50                  500.00
    4713          999.00                    0.00
    """

  expect_tight_table([german, french, italian, romansh], [])
}

test "a cell's message is compared when its heading is one space from the key's" {
  german = """
    Nummer Status    Auszahlung
    4711   Bewilligt      80.00
    4712   Abgelehnt       0.00
    4713   Bewilligt     999.00
    """

  french = """
    Numéro Statut   Versement
    4711   Approuvé     80,00
    4712   Refusé        0,00
    4713   Approuvé    999,00
    """

  italian = """
    Numero Stato     Versamento
    4711   Approvato      80,00
    4712   Respinto        0,00
    4713   Approvato     999,00
    """

  romansh = """
    Numer Stadi   Pajament
    4711  Refusà     80.00
    4712  Approvà     0.00
    4713  Approvà   999.00
    """

  expect_tight_table(
    [german, french, italian, romansh],
    [
      `rm table: for "4711" at "Status", this has "Rejected" where de has "Approved"; fr has "Approved"; it has "Approved"`,
      `rm table: for "4712" at "Status", this has "Approved" where de has "Rejected"; fr has "Rejected"; it has "Rejected"`,
    ],
  )
}

test "a clipped heading is one of its own, though one space from the next" {
  german = """
    Nummer   Selbstbehalt Auszahlung
    4711           200.00      80.00
    4712           500.00   1’234.50
    4713             0.00     999.00
    """

  french = """
    Numéro      Franchise  Versement
    4711           200,00      80,00
    4712           500,00   1 234,50
    4713             0,00     999,00
    """

  italian = """
    Numero     Franchigia Versamento
    4711           200,00      80,00
    4712           500,00   1.234,50
    4713             0,00     999,00
    """

  romansh = """
    Numer    Resalva pers Pajament
    4711           200.05    80.00
    4712           500.00 1'234.50
    4713             0.00   999.00
    """

  expect_tight_table(
    [german, french, italian, romansh],
    [
      `rm clipped: "Resalva persunala" is cut off after "Resalva pers"`,
      `rm figure: for "4711" at "Excess", this has 200.05 where de has 200.00; fr has 200,00; it has 200,00`,
    ],
  )
}

test "an amount's minus isn't part of the key that's one space from it" {
  german = """
    Nummer    Auszahlung
    2026/4711 -12’280.35
    2026/4712      80.00
    """

  french = """
    Numéro     Versement
    2026/4711 -12 280,35
    2026/4712      80,00
    """

  italian = """
    Numero    Versamento
    2026/4711 -12.280,35
    2026/4712      80,00
    """

  romansh = """
    Numer       Pajament
    2026/4711 -12'280.35
    2026/4712      80.00
    """

  expect_tight_table([german, french, italian, romansh], [])
}

test "a cursor is no part of a key, and a finding doesn't quote it" {
  german = """
      Nummer  Kunde   Selbstbehalt  Auszahlung
    > 4711    Meier         200.00       80.00
      4712    Caduff        500.00    1’234.50
      4713    Rossi           0.00      999.00
    """

  french = """
      Numéro  Client  Franchise  Versement
    > 4713    Rossi        0,00     999,00
      4712    Caduff     500,00   1 234,50
      4711    Meier      200,00      80,00
    """

  italian = """
      Numero  Cliente  Franchigia  Versamento
    > 4711    Meier        200,00       80,05
      4712    Caduff       500,00    1.234,50
      4713    Rossi          0,00      999,00
    """

  romansh = """
      Numer  Client  Resalva persunala  Pajament
    > 4711   Meier              200.00     80.00
      4712   Caduff             500.00  1'234.50
      4713   Rossi                0.00    999.00
    """

  expect_tight_table(
    [german, french, italian, romansh],
    [
      `it figure: for "4711" at "Payout", this has 80,05 where de has 80.00; fr has 80,00; rm has 80.00`,
    ],
  )
}
