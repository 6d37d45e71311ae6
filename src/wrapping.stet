// Reads the figures in a message that wraps, as they would be on one row.
import ./figures { Figure, Notation }
import ./screen { Cell, Screen, Span }

// A place where a message's text ends at column `end` of a row, and goes on at `start` of the next.
// It's the program's break, unless it `is_terminals`.
pub type Wrap {
  pub readonly row: Int,
  pub readonly end: Int,
  pub readonly start: Int,
  pub readonly is_terminals: Bool,
}

// The wrap between text that seems to end at `end` and to go on at `start`. The terminal breaks a
// row at its edge, so if the break is its own, the text takes in all that's between those columns.
pub fn Wrap.new(screen: Screen, row: Int, end: Int, start: Int) -> Wrap {
  if screen.runs_on(row, end, start) {
    Wrap { row, end: screen.columns, start: 0, is_terminals: true }
  } else {
    Wrap { row, end, start, is_terminals: false }
  }
}

// The same for a value at either end of a message, where no words show that it goes on. Only the
// terminal's break counts there, and only if it takes in no other figure.
pub fn Wrap.of_open_value(screen: Screen, row: Int, end: Int, start: Int) -> Wrap? {
  wrap = Wrap(screen, row, end, start)
  if not wrap.is_terminals { return none }
  taken_in = screen.text_in(Span { row, start: end, end: wrap.end })
    + screen.text_in(Span { row: row + 1, start: wrap.start, end: start })
  if taken_in.bytes.any(byte => byte.is_digit()) { none } else { wrap }
}

// Parts of rows that wraps have joined. `places` says where each cell is on the screen, and is none
// for the space that a program's break counts as.
data Line { cells: List<Cell> = [], places: List<Span?> = [] }

fn Line.add(edit self, screen: Screen, part: Span) {
  for column in part.start..part.end {
    @cells.push(screen.rows[part.row][column])
    @places.push(Span.of_cell(part.row, column))
  }
}

// The wrap that leads from the end of the line to this part of a row.
fn Line.wrap_to(self, part: Span, wraps: [Wrap]) -> Wrap? {
  last = try try @places.last()
  if last.row != part.row - 1 { return none }
  try wraps.first_where(
    wrap => (wrap.row, wrap.end, wrap.start) == (last.row, last.end, part.start)
  )
}

// The rows that these wraps lead from or to, from top to bottom.
fn rows_of(wraps: [Wrap]) -> List<Int> {
  Set.of(wraps.flat_map(wrap => [wrap.row, wrap.row + 1])).keys().sorted()
}

// Cuts a row wherever a wrap leaves it or enters it.
fn parts_of(screen: Screen, wraps: [Wrap], row: Int) -> List<Span> {
  var cuts = Set.of([0, screen.columns])
  for wrap in wraps {
    if wrap.row == row { cuts.add(wrap.end) }
    if wrap.row == row - 1 { cuts.add(wrap.start) }
  }

  columns = cuts.keys().sorted()
  List.filled_by(columns.size - 1, at => Span { row, start: columns[at], end: columns[at + 1] })
}

// Takes parts of rows in reading order, and puts each in just one line.
fn lines_of(screen: Screen, parts: [Span], wraps: [Wrap]) -> List<Line> {
  var lines = List<Line>()
  for part in parts {
    before = lines.find_where(line => line.wrap_to(part, wraps) is not none)
    if before is none { lines.push(Line {}) }
    edit line = lines[before else (lines.size - 1)]
    if line.wrap_to(part, wraps) is some(wrap) and not wrap.is_terminals {
      line.cells.push(Cell {})
      line.places.push(none)
    }

    line.add(screen, part)
  }

  lines
}

// Where a span of the line is on the screen, row by row.
fn Line.spans_of(self, span: Span) -> List<Span> {
  places = @places[span.start..span.end].filter_map(place => place)
  places.chunks_by(place => place.row).map(cells => cells[0].joined(cells[cells.size - 1]))
}

// Puts a figure that was read from the line on the row where its digits begin.
fn Line.place(self, figure: Figure) -> Figure {
  claim result.value == figure.value and result.currency == figure.currency

  digits = @spans_of(figure.digits)[0]
  extents = @spans_of(figure.extent)
  Figure {
    ..figure,
    digits,
    span: part_on(digits.row, @spans_of(figure.span)),
    extent: part_on(digits.row, extents),
    wrapped: extents.filter(part => part.row != digits.row),
  }
}

fn part_on(row: Int, parts: [Span]) -> Span {
  parts.first_where(part => part.row == row)
    else panic("a figure's span and extent have its digits")
}

fn read_across(screen: Screen, notation: Notation, parts: [Span], wraps: [Wrap]) -> List<Figure> {
  lines_of(screen, parts, wraps).flat_map(line => {
    notation.figures_on(Screen.of_row(line.cells)).map(figure => line.place(figure))
  })
}

// The figures of just one value, which has a span on each of its rows, and of the words before it.
pub fn figures_across(
  screen: Screen,
  notation: Notation,
  spans: [Span],
  wraps: [Wrap],
) -> List<Figure> {
  parts = spans.map(span => Span {
    row: span.row,
    start: wraps.first_where(wrap => wrap.row == span.row - 1)?.start
      else screen.phrase_start(span.row, span.start),
    end: wraps.first_where(wrap => wrap.row == span.row)?.end else span.end,
  })

  read_across(screen, notation, parts, wraps)
}

// Takes a screen's figures as they were read row by row, and reads those on the wraps' rows again.
// Returns them all in reading order.
pub fn rejoined(
  screen: Screen,
  notation: Notation,
  by_row: [Figure],
  wraps: [Wrap],
) -> List<Figure> {
  // A figure is only read again if it's on a row that a wrap leads from or to.
  claim every figure in by_row { rows_of(wraps).has(figure.digits.row) or result.has(figure) }
  claim if wraps.is_empty() { result == by_row }

  if wraps.is_empty() { return copy by_row }
  rows = rows_of(wraps)
  parts = rows.flat_map(row => parts_of(screen, wraps, row))
  found = by_row.filter(figure => not rows.has(figure.digits.row))
    + read_across(screen, notation, parts, wraps)
  found.sorted_by(figure => (figure.span.row, figure.span.start))
}
