import ./helpers { Drawing, book_of, views_of }

const catalogs = """
  Number = Nummer = Numéro
  Status = Status = Statut
  Payout = Auszahlung = Versement
  In review = in der Prüfung = en examen
  &Back = &Zurück = &Retour
  """

fn table_on(view: View) -> Table {
  book = book_of(catalogs)
  find(book, view, tracing.trace(book, [view])[0], view.figures_by_row, boxes.find(view.screen), 0)
}

// Each row, headings first, with a slash between its cells.
fn rows_on(screen: Str) -> List<Text> {
  view = views_of([screen])[0]
  table_on(view).rows.map(row => row.cells.map(cell => cell.quote(view.screen)).join("/"))
}

test "the headings are the row with the most other messages, or the topmost of those" {
  expect rows_on("Nummer\nNummer  Status\n1       a") == ["Nummer/Status", "1/a"]
  expect rows_on("Nummer  Status\n1       a\n\nNummer  Auszahlung") == ["Nummer/Status", "1/a"]
  expect rows_on("Status  Auszahlung\n1       2") == []
}

test "untranslated and clipped headings count, though no other screen has them" {
  headings = each("Numéro  Versement", "Number  Payout", "Numm    Auszahl", "Num…    Ausz…")
  found = table_on(views_of(["Nummer\n{headings}"])[0])
  expect found.headings.map(heading => heading.message?.best().entry) == [0, 2]
}

test "a table stays inside its box" {
  screen = """
    Nummer ┌──────────────┐
         7 │Nummer  Status│
         8 │1       a     │ 9
           └──────────────┘
            2       b
    """

  expect rows_on(screen) == ["Nummer/Status", "1/a"]
}

test "messages in another box don't make a row the headings" {
  screen =
    "        ┌──────────────────┐\nNummer  │Status  Auszahlung│\n        └──────────────────┘"
  expect rows_on("{screen}\nNummer  Status\n1       a") == ["Nummer/Status", "1/a"]
}

test "a box beside a table isn't part of it, but one under its headings is" {
  beside = "Nummer  Status  ┌───┐\n1       a       │ 5 │\n2       b       └───┘"
  under = " Nummer  Status\n┌──────────────┐\n│1       a     │\n│2       b     │\n└──────────────┘"
  expect rows_on(each(beside, under)) == ["Nummer/Status", "1/a", "2/b"]
}

test "ruled lines are passed over" {
  rule =
    each("--------------", "======  ======", "──────┼───────", "|:----+------|", "______", "- - -")
  expect rows_on("Nummer  Status\n{rule}\n1       a\n{rule}\n2       b")
    == ["Nummer/Status", "1/a", "2/b"]
}

test "a blank row or a menu ends a table" {
  end = each(
    "",
    "       │",
    "Zurück",
    "        Zurück",
    "F3 Zurück",
    "1/2     [Z]urück",
    "z  Zurück",
  )
  expect rows_on("Nummer  Status\n1       a\n{end}\n2       b") == ["Nummer/Status", "1/a"]
}

test "one blank row before the first row is skipped, even after the headings' second line" {
  expect rows_on("Nummer  Status\n        neu\n\n1       a") == ["Nummer/Status neu", "1/a"]
  expect rows_on(" Nummer  Status\n\n┌──────────────┐\n│1       a     │\n└──────────────┘")
    == ["Nummer/Status", "1/a"]
}

test "a second blank row or a menu ends a table that has no rows yet" {
  end = each("\n", "\n------\n", "\nZurück", "Zurück\n")
  expect rows_on("Nummer  Status\n{end}\n1       a") == ["Nummer/Status"]
  expect rows_on(" Nummer  Status\n\n┌─────────┐\n│         │\n│1       a│\n└─────────┘")
    == ["Nummer/Status"]
}

test "a cell with a menu item's words doesn't end a table" {
  expect rows_on("Nummer  Status\n1       Zurück") == ["Nummer/Status", "1/Zurück"]
}

test "a row with no key continues the one above, unless a ruled line is between them" {
  expect rows_on("Nummer  Status\n        neu\n1       a\n        b\n---\n        c\n2       d")
    == ["Nummer/Status neu", "1/a b"]
}

test "the rest of a wrapped message isn't a key" {
  expect rows_on("Nummer   Status\nin der   a\nPrüfung  b")
    == ["Nummer/Status", "in der Prüfung/a b"]
}

test "a cell belongs to the only heading between its walls, even if they've shifted" {
  headings = "  Nummer│        Status │    Auszahlung"
  expect rows_on("{headings}\n1       │a   b          │2")[1] == "1/a b/2"
  expect rows_on("{headings}\n1 ist zu lang │a              │2")[1] == "1 ist zu lang/a/2"

  // This row has lost its first wall.
  expect rows_on("{headings}\n1                a      │2")[1] == "1/a/2"
}

test "without walls it's the heading that it overlaps, the nearest on its left, or the first" {
  screen = """
         Nummer     Status     Auszahlung
    1          a  bcd      e             2
    """

  expect rows_on(screen)[1] == "1 a/bcd e/2"
}

test "in a cell that overlaps two headings, each message, figure and word has its own place" {
  screen = """
    Nummer Nr  Status  Auszahlung
    4711 ab in der Prüfung 200.00
    4712       CHF          80.00
    4713  CHF               80.00
    """

  expect rows_on(screen)[1..] == ["4711 ab/in der Prüfung/200.00", "4712//80.00", "4713//80.00"]
}

test "a key may look like the currency of the amount beside it" {
  expect rows_on("Nummer     Auszahlung\nEUR              0.95\nKonto USD        0.88")[1..]
    == ["EUR/0.95", "Konto USD/0.88"]
  expect rows_on("Nummer     Auszahlung\n-JPY             0.95")[1..] == ["JPY/-JPY 0.95"]
  expect rows_on("Auszahlung  Nummer\n    200.00  Fr. Meier")[1..] == ["200.00/Fr. Meier"]
}

const heading_catalogs = """
  Number = Nummer = Numéro
  Status = Status = Statut
  Payout = Auszahlung = Versement
  Own share = Eigener Anteil = Part propre
  Premium for %s = Prämie %s = Prime %s
  %s in arrears = %s offen = %s en retard
  From %s on = Ab %s gültig = Dès %s
  Claim %s = Schaden %s = Sinistre %s
  Claim = Schaden = Sinistre
  &Date = &Datum = &Date
  """

// The ways that a German table may show a heading, with the msgid of its message.
table Caption    | text: Str            | id: Str {
  word           | "Auszahlung"         | "Payout"
  words          | "Eigener Anteil"     | "Own share"
  value_last     | "Prämie 2027"        | "Premium for %s"
  value_first    | "Januar 2026 offen"  | "%s in arrears"
  value_inside   | "Ab Ende Mai gültig" | "From %s on"
  message_last   | "Prämie Status"      | "Premium for %s"
  message_first  | "Status offen"       | "%s in arrears"
  message_inside | "Ab Status gültig"   | "From %s on"
  might_go_on    | "Schaden"            | "Claim"
  shortcut       | "(D)atum"            | "&Date"
  french         | "Part propre"        | "Own share"
  english        | "Payout"             | "Payout"
  clipped        | "Eigener Ant"        | "Own share"
  dotted         | "Ausz…"              | "Payout"
  clipped_french | "Versem"             | "Payout"
}

table Remark | text: Str {
  nothing    | ""
  currency   | " (CHF)"
  message    | " (Status)"
  nested     | " (in (Status) Auszahlung)"
}

// It's `is_close` if it stands one space after the heading before it.
data Title { caption: Caption, remark: Remark, is_close: Bool }

type Titles = List<Title> where it.size <= 4

test "each message is a heading, with its values and remarks, however close the next one is" (
  titles: Titles,
) {
  var line = "Nummer", expected: List<Text> = ["Nummer"]
  for title in titles {
    text = "{title.caption.text}{title.remark.text}"
    line.add("{if title.is_close { " " } else { "   " }}{text}")
    expected.push(text)
  }

  book = book_of(heading_catalogs)
  view = views_of([line], columns: 200)[0]
  found = find(book, view, tracing.trace(book, [view])[0], view.figures_by_row, [], 0)
  expect found.rows[0].cells.map(cell => cell.quote(view.screen)) == expected
  for index, title in titles {
    entry = book.find(title.caption.id) else panic("the catalog has every caption")
    expect found.headings[index + 1].message?.may_be(entry) == true
  }
}

test "other words go with the message on their left, or the first, or one that they touch" {
  expected = each(
    "Nr. Nummer alt/Status %/Auszahlung CHF",
    "(Status) Nummer/Auszahlung",
    "Nummer/▲Status/[Auszahlung]",
    "Nummer (alt/Status (neu)",
  )

  expect rows_on(expected.replace("/", " ")) == [expected]
}

test "a cell with no message is one heading, and one that's made of two is two" {
  expect rows_on("Nummer  Ort und Zeit  Status-Auszahlung")
    == ["Nummer/Ort und Zeit/Status-/Auszahlung"]
}

test "an amount's sign is in its cell and not in the key beside it, however it's drawn" (
  drawing: Drawing,
  is_key_first: Bool,
) {
  amount = drawing.text("200.00")
  line = if is_key_first { "Caduff {amount}" } else { "     {amount} Caduff" }

  // The amount's heading leaves out all that's between its digits and the key.
  lead = line.cut_text("200.00").0.char_count()
  top = if is_key_first {
    "{"Nummer".pad_end(lead)}Auszahlung"
  } else {
    "{"Auszahlung".pad_start(lead + 6)} Nummer"
  }

  view = views_of(["{top}\n{line}"], has_parentheses: true, columns: 90)[0]
  found = table_on(view)
  signs = found.rows[1].cells.map(cell => {
    cell.quote(view.screen).char_list().filter(char => char is '-' | '(' | ')')
  })

  expect signs[found.key] == []
  expect signs[1 - found.key] == amount.char_list().filter(char => char is '-' | '(' | ')')
}

test "a minus is no part of a key, even beside a currency" {
  screen = """
    Nummer      Auszahlung
    EUR        -0.95
    Caduff -CHF 200.00
    """

  expect rows_on(screen)[1..] == ["EUR/-0.95", "Caduff/-CHF 200.00"]
}
