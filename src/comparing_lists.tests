// Compares generated lists of claims, which each version lays out in its own way.
import random
import ./comparing_helpers { amount_text, found, in_tables, in_wide_tables }
import ./helpers { Padding }

// A roomy list's columns are all 13 wide, with two spaces or a wall between them, and its texts
// have no faults. The headings are in German, French and Italian.
table RoomyColumn | title: Str | texts: [Str; 3] {
  number          | "Number"   | ["Nummer", "Numéro", "Numero"]
  status          | "Status"   | ["Status", "Statut", "Stato"]
  excess          | "Excess"   | ["Selbstbehalt", "Franchise", "Franchigia"]
  payout          | "Payout"   | ["Auszahlung", "Versement", "Versamento"]
}

// Its number is 4711 or later, by its place in the list. Its amounts are its excess and its payout.
data RoomyClaim { is_approved: Bool, cents: [u16?; 2] }

type RoomyClaims = List<RoomyClaim> where 1 <= it.size <= 5

// How one version lays out its table. `seed` shuffles its rows and columns.
data RoomyStyle {
  seed: u8,
  has_walls: Bool,
  is_ruled: Bool,
  is_right_aligned: Bool,
  is_currency_first: Bool,
}

fn RoomyClaim.text(
  self,
  place: Int,
  heading: RoomyColumn,
  style: RoomyStyle,
  language: Int,
) -> Text {
  statuses = [["Abgelehnt", "Refusé", "Respinto"], ["Bewilligt", "Approuvé", "Approvato"]]
  if heading == :number { return "{4711 + place}" }
  if heading == :status {
    return statuses[if @is_approved { 1 } else { 0 }][language]
  }

  digits = amount_text(@cents[Int(heading) - 2] else return "", language)
  if style.is_currency_first { "CHF {digits.pad_start(9)}" } else { "{digits} CHF" }
}

fn RoomyStyle.line(self, cells: [Text]) -> Text {
  padded = cells.map(cell => if @is_right_aligned { cell.pad_start(13) } else { cell.pad_end(13) })
  padded.join(if @has_walls { "│" } else { "  " })
}

fn RoomyStyle.draw(self, claims: [RoomyClaim], language: Int) -> Text {
  var rng = random.new(@seed), headings = copy RoomyColumn.all
  var places = List.filled_by(claims.size, place => Int(place))
  rng.shuffle(edit headings)
  rng.shuffle(edit places)
  rows = places.map(place => {
    @line(headings.map(heading => claims[place].text(place, heading, self, language)))
  })

  lines = [@line(headings.map(heading => Text(heading.texts[language])))] + rows
  lines.join(if @is_ruled { "\n{"-".repeat(58)}\n" } else { "\n" })
}

// The findings if the Italian version has `italian`, and the others `claims`.
fn found_in_roomy_lists(
  claims: [RoomyClaim],
  italian: [RoomyClaim],
  styles: [RoomyStyle; 3],
) -> List<Text> {
  found(
    [styles[0].draw(claims, 0), styles[1].draw(claims, 1), styles[2].draw(italian, 2)],
    in_tables,
  )
}

test "tables with the same rows pass, however each orders its rows and columns" (
  claims: RoomyClaims,
  styles: [RoomyStyle; 3],
) {
  expect found_in_roomy_lists(claims, claims, styles) == []
}

test "an amount in the wrong row or column is reported in just the two cells" (
  claims: RoomyClaims,
  styles: [RoomyStyle; 3],
  cells: [u8; 2],
) {
  places = cells[..].map(cell => Int(cell) % (2 * claims.size)).sorted()
  amounts = places.map(place => claims[place / 2].cents[place % 2])
  var italian: List<RoomyClaim> = claims
  for index, place in places { italian[place / 2].cents[place % 2] = amounts[1 - index] }

  expected = places.filter(_ => amounts[0] != amounts[1]).map(place => {
    "it figure: for \"{4711 + place / 2}\" at \"{RoomyColumn.all[2 + place % 2].title}\""
  })

  places_found =
    found_in_roomy_lists(claims, italian, styles).map(finding => Text(finding.cut_text(", this").0))
  expect places_found.sorted() == expected
}

// What may stand between a table's headings and its first row. R is a ruled line.
table Spacer  | lines: Str {
  nothing     | ""
  blank       | "\n"
  walls       | "│            │\n"
  cursor      | ">\n"
  after_rule  | "R\n\n"
  before_rule | "\nR\n"
  in_rules    | "R\n\nR\n"
}

test "a table gets the same findings with a blank row under its headings as without" (
  claims: RoomyClaims,
  italian: RoomyClaims,
  styles: [RoomyStyle; 3],
  spacers: [Spacer; 3],
) {
  screens = List.filled_by(3, language => {
    list = styles[language].draw(if language == 2 { italian } else { claims }, language)
    (top, some(rows)) = list.cut('\n') else panic("a list has a row")
    "{top}\n{spacers[language].lines.replace("R", "─".repeat(58))}{rows}"
  })

  expect found(screens, in_tables) == found_in_roomy_lists(claims, italian, styles)
}

// A crowded list's columns are about as wide as their texts, and may be one space apart. Those
// texts may have several words, and may be clipped, untranslated or wrong.
table CrowdedColumn | is_text: Bool | texts: [Str; 3] {
  number            | false         | ["Nummer", "Numéro", "Numero"]
  customer          | true          | ["Kunde", "Client", "Cliente"]
  status            | true          | ["Status", "Statut", "Stato"]
  term              | false         | ["Frist", "Délai", "Termine"]
  paid              | false         | ["Bisher bezahlt", "Déjà versé", "Pagato finora"]
  payout            | false         | ["Auszahlung", "Versement", "Versamento"]
}

table Name   | text: Str {
  short      | "Rossi"
  long       | "Anna Maria Caduff"
  like_label | "Luc Police"
}

table Verdict | texts: [Str; 3] {
  absent      | ["", "", ""]
  approved    | ["Bewilligt", "Approuvé", "Approvato"]
  in_review   | ["wird noch geprüft", "en cours d'examen", "in corso di esame"]
  differing   | ["Bewilligt", "Approuvé", "Respinto"]
  lacking     | ["Abgelehnt", "Refusé", ""]
  in_german   | ["Abgelehnt", "Abgelehnt", "Abgelehnt"]
  clipped     | ["wird noch geprüft", "en cours d'ex", "in corso…"]
}

// If it `is_moved`, Italian has each of its two amounts under the other's heading.
data CrowdedClaim { name: Name, verdict: Verdict, days: u8, cents: [i32?; 2], is_moved: Bool }

type CrowdedClaims = List<CrowdedClaim> where 1 <= it.size <= 3

fn CrowdedClaim.text(self, place: Int, column: CrowdedColumn, language: Int) -> Text {
  match column {
    :number => ["4711", "2026/4712", "S-2026/4713"][place]
    :customer => @name.text
    :status => @verdict.texts[language]
    :term => "{@days} {["Tage", "jours", "giorni"][language]}"
    :paid | :payout => {
      is_second = (column == :payout) != (@is_moved and language == 2)
      cents = Int(@cents[if is_second { 1 } else { 0 }] else return "")
      "{if cents < 0 { "-" } else { "" }}{amount_text(cents.abs(), language)}"
    }
  }
}

// How one version lays that list out. Text is flush left, and figures are flush right. Each column
// is `slack` wider than it has to be, and `seed` shuffles the rows and columns.
data CrowdedStyle {
  seed: u8,
  slack: [Padding; 6],
  are_headings_left: Bool,
  is_untranslated: [Bool; 6],
}

table Pointer | text: Str {
  angle       | ">"
  triangle    | "▶"
  arrowhead   | "►"
}

// It stands in a margin of its own, before the key or else before the whole row.
data Cursor { pointer: Pointer, row: u8, spaces: Padding, is_before_key: Bool }

fn CrowdedStyle.draw(
  self,
  claims: [CrowdedClaim],
  language: Int,
  gap: Str,
  cursor: Cursor? = none,
) -> Text {
  var rng = random.new(@seed), columns = copy CrowdedColumn.all
  var places = List.filled_by(claims.size, place => Int(place))
  rng.shuffle(edit columns)
  rng.shuffle(edit places)
  drawn_columns = columns.map(column => {
    heading = Text(column.texts[if @is_untranslated[Int(column)] { 0 } else { language }])
    cells = places.map(place => claims[place].text(place, column, language))
    width = ((cells + [heading]).map(text => text.char_count()).max() else 0) + @slack[Int(column)]
    is_left = column.is_text or @are_headings_left
    var lines =
      cells.map(cell => if column.is_text { cell.pad_end(width) } else { cell.pad_start(width) })
    lines.insert(0, if is_left { heading.pad_end(width) } else { heading.pad_start(width) })
    if cursor is some(shown) and column == if shown.is_before_key { :number } else { columns[0] } {
      for row in 0..lines.size {
        mark = if row == 1 + Int(shown.row) % claims.size { shown.pointer.text } else { " " }
        lines[row] = "{mark}{" ".repeat(shown.spaces)}{lines[row]}"
      }
    }

    lines
  })

  List
    .filled_by(claims.size + 1, row => drawn_columns.map(cells => cells[row]).join(gap))
    .join("\n")
}

test "a table gets the same findings whether one space or several part its columns" (
  claims: CrowdedClaims,
  styles: [CrowdedStyle; 3],
) {
  [tight, wide] = [" ", "   "].map(gap => {
    List.filled_by(3, language => styles[language].draw(claims, language, gap))
  }) else panic("there are two gaps")

  expect found(tight, in_wide_tables) == found(wide, in_wide_tables)
}

test "where a cursor stands never changes a table's findings" (
  claims: CrowdedClaims,
  styles: [CrowdedStyle; 3],
  cursors: [Cursor; 3],
  is_tight: Bool,
) {
  screens = List.filled_by(3, language => {
    styles[language].draw(claims, language, if is_tight { " " } else { "   " }, cursors[language])
  })

  plain =
    List.filled_by(3, language => screens[language].replace(cursors[language].pointer.text, " "))
  expect found(screens, in_wide_tables) == found(plain, in_wide_tables)
}
