// Compares tables. comparing_lists.tests has generated ones.
import ./comparing_helpers { Given, findings_on, found, in_tables, in_wide_tables, sentences }
import ./helpers { screen_of }

// Rows and cells

test "without a majority, every version is blamed for a row" {
  expect found(["Nummer\n1", "Numéro"], in_tables) == [
    `de table: "1" is in this table, but not in that of fr`,
    `fr table: "1" is in the table of de, but not in this one`,
  ]
}

test "a version that lacks a row doesn't throw off the pairing of its figures" {
  screens = ["Nummer  Status\n1       2 von 3", "Numéro  Statut\n1       sur 3, 2", "Numero  Stato"]
  expect found(screens, in_tables).filter(finding => not finding.contains("missing"))
    == [`it table: "1" is in the table of de and fr, but not in this one`]
}

test "a text that two messages share may be either, in any row" {
  german = "Nummer  Status\n1       Abgelehnt\n2       Verweigert"
  french = "Numéro  Statut\n2       Refusé\n1       Refusé"
  expect found([german, french], in_tables) == []
}

test "a cell isn't compared if it's a message in just one version, or is data" {
  screens = [
    "Nummer  Status\n1       Bewilligt",
    "Numéro  Statut\n1       Anna",
    "Numero  Stato\n1",
  ]
  expect found(screens, in_tables) == []

  names = ["Nummer  Status\n1       Police", "Numéro  Statut\n1       Police"]
  expect found(names, in_tables).count(finding => finding.contains(" table: ")) == 2
  expect found(names, Given { ..in_tables, data: ["Police"] })
    .all(finding => not finding.contains(" table: "))
}

test "a table's findings come last, by row and then by column, as the versions first show them" {
  screens = [
    "Nummer  Auszahlung  %  Selbstbehalt\n2       1           1  1\n1       1           1  1\n\n1",
    "Numéro  Franchise  Versement  %\n1       1          1          1\n2       1          1          1\n\n1",
    "Numero  Franchigia  %  Versamento\n3\n1       7           8  9\n2       4           5  6\n\n2",
  ]
  expect found(screens, in_tables).map(finding => Text(finding.cut_text(" where").0)) == [
    `it figure: this has 2`,
    `it figure: for "2" at "Payout", this has 6`,
    `it figure: for "2", this has 5`,
    `it figure: for "2" at "Excess", this has 4`,
    `it figure: for "1" at "Payout", this has 9`,
    `it figure: for "1", this has 8`,
    `it figure: for "1" at "Excess", this has 7`,
    `it table: "3" is in this table, but not in that of de and fr`,
  ]
}

test "the figures in headings and keys are compared too" {
  screens = [
    "Nummer      Auszahlung 2027  Status  2026\n03.05.65\nCHF 5",
    "Statut  Numéro      Versement 2027  2026\n        03.05.1965\n        CHF 5",
    "Numero      Stato  Versamento 2028  2026\n03.05.1965\nEUR 5",
    "Numer       Stadi  Pajament 2027  2026\n03.05.2065\nCHF 5",
  ]
  expect found(screens, in_tables) == [
    `it figure: at "Payout", this has 2028 where de has 2027; fr has 2027; rm has 2027`,
    `it figure: for "CHF 5" at "Number", this has EUR 5 where de has CHF 5; fr has CHF 5; rm has CHF 5`,
    `rm figure: for "03.05.65" at "Number", this has 03.05.2065 where fr has 03.05.1965; it has 03.05.1965`,
  ]
}

test "a finding marks its cell, the blank of an empty one, or the key of an extra row" {
  screens = [
    "Nummer  Status     Auszahlung  Selbstbehalt  %\n1       Bewilligt  CHF 5       7             8 %\n2",
    "Numéro  Statut     Versement   Franchise     %\n1       Approuvé   CHF 5       7             8 %\n2",
    "Numero  Stato      Versamento  Franchigia    %\n3 A\n1       Respinto   CHF   6                   9 %",
  ]
  all = findings_on(screens, in_tables).filter(finding => finding.kind != :missing)
  expect all.map(finding => screen_of(screens[2]).passage(finding.spans))
    == ["CHF   6", "          ", "9 %", "Respinto", "", "3 A"]
  expect all[1].spans == [Span { row: 2, start: 31, end: 41 }]
}

test "an amount that wraps in a cell's message is compared in its own row, even in a key" {
  given = Given {
    catalogs: "Number = Nummer = Numéro = Numero\nNote = Notiz = Note = Nota\n{sentences}",
  }

  (cells, key_heading, key) = each(
    (["Pagare -CHF", "1 200,00 subito"], 0, "1"),
    (["Pagare -CHF 1", "200,00 subito"], 0, "1"),
    (["Pagare -CHF", "1 200,00 subito"], 1, "Bitte -CHF 1'200.00 jetzt zahlen"),
    (["Pagare -CHF 1", "200,00 subito"], 1, "Bitte -CHF 1'200.00 jetzt zahlen"),
  )
  currency = each("CHF", "EUR")
  screens = [
    "Nummer  Notiz\n1       Bitte -CHF 1'200.00 jetzt zahlen\n2       300.00",
    "Numéro  Note\n1       Payez -CHF 1 200,00 maintenant\n2       300,00",
    "Numero  Nota\n1       {cells[0].replace("CHF", currency)}\n        {cells[1]}\n2       300,00",
  ]
  all = findings_on(screens, Given { ..given, key_heading })
  finding = "for \"{key}\" at \"Note\", this has -EUR 1 200,00 where de has -CHF 1'200.00; fr has -CHF 1 200,00"
  expect all.map(each_one => each_one.text) == if currency == "EUR" { [finding] } else { [] }
}

// Columns that are one space apart

test "a cell isn't taken into the column that's one space from it" {
  (german, french) = each(
    // The amount doesn't reach its heading.
    (
      "Nummer Auszahlung      Status\n4711             80.00 Bewilligt",
      "Numéro  Versement  Statut\n4711    80,00      Approuvé",
    ),
    // Just the end of the cell does.
    ("Nummer       Frist\n2026/4711 120 Tage", "Numéro     Délai\n2026/4711  120 jours"),
    ("Nummer     Auszahlung\nCaduff +80'000'000.00", "Numéro  Versement\nCaduff  +80 000 000,00"),
    ("Kunde        Nummer\nCaduff S-2026/47112", "Client  Numéro\nCaduff  S-2026/47112"),
  )

  expect found([german, french], in_tables) == []
}

test "a name stays whole under a centered heading, one space after a figure or a message" {
  screens = [
    "Nummer      Kunde        Status\n  4711 Gina Maria Rossi  Bewilligt",
    "Numéro   Statut      Client\n  4711  Approuvé Gina Maria Rossi",
    "Numero  Stato      Cliente\n4711    Approvato  Gina Maria Rossi",
  ]
  expect found(screens, in_tables) == []
}

test "a name stays whole if the columns are further apart than its words" {
  screen = each(
    "Nummer  Kunde           Status\n4711    Lucia Police    Bewilligt",
    "Nummer  Frist         Kunde\n4711           Lucia Police",
    "Nummer│Frist│      Kunde\n4711  │     │Lucia Police",
  )

  italian = screen.replace("Nummer", "Numero")
  expect found([screen, screen, italian], in_tables).all(finding => not finding.contains("Police"))
}

test "a message isn't taken for a name because other words are in the next column" {
  untranslated = ["Nummer Selbstbehalt Auszahlung", "Numéro Selbstbehalt Auszahlung"]
  expect found(untranslated, in_tables).map(finding => Text(finding.cut(',').0)) == [
    `fr untranslated: "Selbstbehalt" is the de text of "Excess"`,
    `fr untranslated: "Auszahlung" is the de text of "Payout"`,
  ]

  absent = ["Nummer Status\nCaduff Bewilligt", "Numéro Statut\nCaduff"]
  expect found(absent, in_tables)
    == [`fr missing: "Approved" is on every other screen, but not on this one`]
}

test "a heading or a cell may wrap one space from the next column" {
  german = """
    Nummer Bisher  Status    Auszahlung
           bezahlt
    4711      5.00 wird noch 12'280.35
                   geprüft
    """

  french = """
    Numéro  Déjà versé  Statut             Versement
    4711          5,00  en cours d'examen  12 280,35
    """

  expect found([german, french], in_tables) == []
}

// Cursors

test "a key is the same with a cursor and without" {
  (german, french) = each(
    ("4711", "4711"),
    ("S-4711", "S-4711"),
    ("Bewilligt", "Approuvé"),
    ("-5.00", "-5,00"),
    ("EUR", "EUR"),
    ("> 1000", "1000"),
  )

  cursor = each(">", "> ", ">   ", "▶", "▶\u{fe0f} ", "► ")
  screens = [
    "    Nummer      Auszahlung\n{cursor}{german.pad_end(12)}      0.95",
    "    Numéro      Versement\n    {french.pad_end(12)}      0,95",
  ]
  expect found(screens, in_wide_tables) == []
}

test "a cursor's sign further on in a key is a part of it" {
  expect found(["  Nummer\n> A > B", "  Numéro\n  A B"], in_tables)[0]
    == `de table: "A > B" is in this table, but not in that of fr`
}

test "a cursor on a wrapped or blank row doesn't make it a row of its own" {
  french = "Statut             Numéro\nen cours d'examen  4711\n\n5"
  german = each(
    "  Status     Nummer\n> wird noch  4711\n> geprüft\n>\n  5",
    "Status      Nummer\nwird noch > 4711\ngeprüft   >\n          >\n5",
  )

  expect found([german, french], in_tables) == []
}
