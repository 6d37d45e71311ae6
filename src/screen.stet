// A snapshot of a terminal, as a grid that can be searched by row and column.
import unicode
import extra/tui

// Stands in the second column of a character that takes two.
pub const wide_filler = '\u{ffff}'

// `char` is what text is matched against, and `text` is the whole grapheme, for showing it again.
// A blank that `is_gap` ends a phrase, even with text on both sides of it.
pub data Cell {
  char: Char = ' ',
  text: Text = " ",
  style: tui.Style = tui.Style {},
  is_gap: Bool = false,
}

// The columns from `start` up to, but not including, `end`.
pub data Span { row: Int, start: Int, end: Int }

// The empty span just before a column.
pub fn Span.at(row: Int, column: Int) -> Span { Span { row, start: column, end: column } }

pub fn Span.of_cell(row: Int, column: Int) -> Span { Span { row, start: column, end: column + 1 } }

pub fn Span.is_empty(self) -> Bool { @start == @end }

pub fn Span.contains(self, other: Span) -> Bool {
  @row == other.row and @start <= other.start and other.end <= @end
}

pub fn Span.overlaps(self, other: Span) -> Bool {
  @row == other.row and @start < other.end and other.start < @end
}

// Whether a text that started or ended at this column would have only a part of the span.
pub fn Span.is_split_at(self, row: Int, column: Int) -> Bool {
  @row == row and @start < column < @end
}

// The shortest span that covers two on one row.
pub fn Span.joined(self, other: Span) -> Span {
  Span { row: @row, start: min(@start, other.start), end: max(@end, other.end) }
}

// `overrun` has the rows whose text ran past the last column, so that the terminal wrapped it.
pub type Screen {
  pub readonly columns: Int,
  pub readonly rows: List<List<Cell>>,
  overrun: Set<Int> = Set(),
}

// One cell for each column that the text takes. Accents are composed, since a catalog and a
// program needn't agree on how to encode them.
pub fn cells_of(text: Str, style: tui.Style = tui.Style {}) -> List<Cell> {
  var cells = List<Cell>()
  for grapheme in unicode.graphemes(text) {
    width = unicode.display_width(grapheme)
    if width == 0 { continue }
    char = unicode.nfc(grapheme).char_list()[0]
    cells.push(Cell { char, text: grapheme, style })
    for _ in 1..width { cells.push(Cell { char: wide_filler, text: "", style }) }
  }

  cells
}

pub fn Screen.of_pane(pane: tui.Pane) -> Screen {
  frame = pane.frame(0)
  rows = frame.runs().map(runs => {
    var cells = runs.flat_map(run => cells_of(run.text, run.style))
    cells.grow_to(frame.columns, Cell {})
    cells
  })

  var overrun = Set<Int>()
  for row in 0..rows.size - 1 {
    if pane.row(pane.lines_scrolled + row).last()?.text.ends_with("\n") == false {
      overrun.add(row)
    }
  }

  Screen { columns: frame.columns, rows, overrun }
}

pub fn Screen.of_row(take cells: List<Cell>) -> Screen {
  Screen { columns: cells.size, rows: [cells] }
}

// Blanks these places, so that each parts the text around it as a gap of two spaces would.
pub fn Screen.add_gaps(edit self, gaps: [Span]) {
  for gap in gaps {
    @rows[gap.row][gap.start..gap.end].fill(Cell { is_gap: true })
  }
}

// Everything beyond the screen's edges reads as blank.
pub fn Screen.char_at(self, row: Int, column: Int) -> Char {
  cells = @rows.get(row) else return ' '
  cells.get(column)?.char else ' '
}

// Spaces that don't break count too, as in the French "Montant :".
pub fn Screen.is_blank(self, row: Int, column: Int) -> Bool { @char_at(row, column).is_space() }

pub fn Screen.is_letter(self, row: Int, column: Int) -> Bool {
  unicode.is_letter(@char_at(row, column))
}

// A wall is a border's character, a scroll bar's, or the edge of the screen.
pub fn Screen.is_wall(self, row: Int, column: Int) -> Bool {
  not (0 <= column < @columns) or @char_at(row, column) is '|' | '\u{2500}'..='\u{259f}'
}

// Whether the terminal wrapped a row, with no wall after column `end` of it, or before `start` of
// the next.
pub fn Screen.runs_on(self, row: Int, end: Int, start: Int) -> Bool {
  @overrun.has(row)
    and not (any column in end..@columns { @is_wall(row, column) })
    and not (any column in 0..start { @is_wall(row + 1, column) })
}

// A phrase is a run of text whose words are one space apart. This says whether a cell is outside
// all phrases.
pub fn Screen.is_break(self, row: Int, column: Int) -> Bool {
  if @is_wall(row, column) { return true }
  if not @is_blank(row, column) { return false }
  [column - 1, column + 1].any(beside => @is_blank(row, beside) or @is_wall(row, beside))
    or @rows[row][column].is_gap
}

// The first column at or after this one that isn't blank, or else the screen's width.
pub fn Screen.skip_blanks(self, row: Int, column: Int) -> Int {
  var at = column
  while at < @columns and @is_blank(row, at) { at += 1 }
  at
}

// Where the blanks that reach up to this column start.
pub fn Screen.skip_blanks_back(self, row: Int, column: Int) -> Int {
  var at = column
  while at > 0 and @is_blank(row, at - 1) { at -= 1 }
  at
}

// Where the phrase that goes on at this column ends.
pub fn Screen.phrase_end(self, row: Int, column: Int) -> Int {
  var end = column
  while not @is_break(row, end) { end += 1 }
  end
}

// Where the phrase that reaches up to this column starts.
pub fn Screen.phrase_start(self, row: Int, column: Int) -> Int {
  var start = column
  while not @is_break(row, start - 1) { start -= 1 }
  start
}

pub fn Screen.text_in(self, span: Span) -> Text {
  @rows[span.row][span.start..span.end].map(cell => cell.text).join("")
}

// A message as it stands on the screen, with the values between its spans.
pub fn Screen.passage(self, spans: [Span]) -> Text {
  rows = spans.chunks_by(span => span.row).map(parts => {
    @text_in(Span { ..parts[0], end: parts[parts.size - 1].end })
  })

  rows.join(" ")
}

pub fn Screen.text(self) -> Text {
  @rows.map(cells => cells.map(cell => cell.text).join("")).join("\n")
}
