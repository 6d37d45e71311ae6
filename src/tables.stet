// Reads a table off one screen.
import ./boxes { Frame }
import ./cells { Area, Cell, Piece }
import ./figures { Figure, contains_currency_spelling }
import ./gutters
import ./headings { Heading }
import ./menus
import ./phrasebook { EntryId, Phrasebook }
import ./screen { Screen, Span, wide_filler }
import ./tracing { Sighting }
import ./view { View }

// It has a cell for each heading. `top` is the screen's row that it starts on.
pub data Row { top: Int, cells: List<Cell> }

// `key` is the position of the key's heading. The first row is the headings, with any lines that
// continue them. `gaps` has what was read as text but is in no cell, which is the single spaces
// between columns, and any cursor.
pub data Table {
  headings: List<Heading> = [],
  key: Int = 0,
  rows: List<Row> = [],
  gaps: List<Span> = [],
}

pub fn Table.body(self) -> [Row] { @rows[min(1, @rows.size)..] }

// The places of the headings, and of the walls on their row.
data Layout { headings: List<Span>, walls: List<Int>, key: Int }

// The heading between the same walls as a cell, if there's just one. A row with as many walls as
// the headings have is taken to have theirs, though a long text may have shifted them.
fn Layout.walled_in_with(self, cell: Span, walls: [Int]) -> Int? {
  heading_walls = if walls.size == @walls.size { @walls[..] } else { walls }
  passed = walls.count(wall => wall < cell.start)
  is_between = @headings.map(heading => heading_walls.count(wall => wall < heading.start) == passed)
  if is_between.count(is_one => is_one) == 1 { is_between.find(true) } else { none }
}

fn overlap(a: Span, b: Span) -> Int { min(a.end, b.end) - max(a.start, b.start) }

// The heading that a span overlaps most, or else the nearest on its left, or else the first.
fn Layout.heading_over(self, span: Span) -> Int {
  closest = @headings.find_max_by(heading => (overlap(heading, span), -heading.start))
  if closest is some(index) and overlap(@headings[index], span) > 0 { return index }
  @headings.find_last_where(heading => heading.start < span.start) else 0
}

// Whether a piece of an amount in another column is really a key, such as "EUR", or a part of one,
// as in "Fr. Meier". `key` has what's before it. It never is if that would take in the amount's
// sign.
fn is_in_key(screen: Screen, piece: Piece, key: Cell) -> Bool {
  (contains_currency_spelling(screen.text_in(piece.span)) or cells.has_letter(screen, piece.span))
    and screen.char_at(piece.span.row, screen.skip_blanks(piece.span.row, piece.span.end)) != ')'
    and key.pieces.last().map(last => piece.span.start - last.span.end > 1) != true
}

// Places each piece of a cell that overlaps two headings. A sign goes with its digits.
fn Layout.share_out(self, screen: Screen, cell: Cell, edit columns: List<Cell>) {
  for piece in cell.pieces {
    column = @heading_over(if piece.content is :sign(digits) { digits } else { piece.span })
    if piece.content is not :trimming(digits) or @heading_over(digits) == column {
      columns[column].pieces.push(piece)
    } else if column == @key and is_in_key(screen, piece, columns[column]) {
      columns[column].pieces.push(Piece { ..piece, content: :word })
    }
  }
}

// What one row of the screen has under each heading.
fn Layout.columns_on(self, area: Area, row: Int, cells: [Cell]) -> List<Cell> {
  walls = area.walls(row)
  var columns = List.filled(@headings.size, Cell {})
  for cell in cells {
    span = cell.spans()[0]
    if @walled_in_with(span, walls) is some(column) {
      columns[column].pieces.extend(cell.pieces)
    } else if @headings.count(heading => overlap(heading, span) > 0) > 1 {
      @share_out(area.view.screen, cell, edit columns)
    } else {
      columns[@heading_over(span)].pieces.extend(cell.pieces)
    }
  }

  columns
}

// A cell may happen to have the words of an item, but it has no mark on its key.
fn is_menu(area: Area, items: [menus.Item], row: Int, key: Cell) -> Bool {
  is_data = not key.pieces.is_empty() and key.sightings().is_empty()
  area.sightings.any(sighting => {
    best = sighting.best()
    best.start().row == row
      and area.has(best.start())
      and items.any(item => item.spans == best.found.spans)
      and (not is_data or sighting.is_drawn_as_item(area.view.screen))
  })
}

// A row of the screen. It has its text both as walls and gaps part it, and under each heading.
data Line { row: Int, follows_rule: Bool, has_key: Bool, cells: List<Cell>, columns: List<Cell> }

// The rest of a message from an earlier row isn't a key, and nor is an amount between its words.
fn Layout.has_key(self, area: Area, row: Int, cell: Cell) -> Bool {
  values = area.sightings
    .filter(sighting => @headings[0].row < sighting.best().start().row < row)
    .flat_map(sighting => sighting.best().found.fillings.filter(value => not value.is_open))
  cell.pieces.any(piece => match piece.content {
    :message(_) | :word => true
    :more => false
    :figure(_) | :sign(_) | :trimming(_) => not values.any(value => value.span.overlaps(piece.span))
  })
}

// The cursors that come before any other text in these pieces.
fn leading_cursors(screen: Screen, pieces: [Piece]) -> List<Span> {
  var cursors = List<Span>()
  for piece in pieces {
    if piece.content is not :word { break }
    for column in piece.span.start..piece.span.end {
      char = screen.char_at(piece.span.row, column)
      if char is not '>' | '▶' | '►' and char != wide_filler { return cursors }
      cursors.push(Span.of_cell(piece.span.row, column))
    }
  }

  cursors
}

// A cursor is at the front of a cell. One before the key's column may seem to end the cell before.
fn Line.cursors(self, screen: Screen, key: Int) -> List<Span> {
  before_key = if key > 0 { @columns[key - 1].pieces.reversed() } else { [] }
  leading_cursors(screen, before_key)
    + @columns.flat_map(cell => leading_cursors(screen, cell.pieces))
}

// The lines below the headings that aren't ruled, down to a blank one or a menu. One blank line
// before the first row is skipped.
fn Layout.lines(self, book: Phrasebook, area: Area) -> List<Line> {
  screen = area.view.screen
  items = menus.items_on(book, screen, area.sightings)
  bottom = if area.box is some(box) { area.frames[box].bottom } else { screen.rows.size }
  var lines = List<Line>(), follows_rule = false, has_skipped = false
  for row in @headings[0].row + 1..bottom {
    if area.is_ruled(row) {
      follows_rule = true
      continue
    }

    cells = area.cells(row)
    columns = @columns_on(area, row, cells)
    if is_menu(area, items, row, columns[@key]) { break }
    if columns.all(cell => cell.pieces.is_empty()) {
      if has_skipped or lines.any(line => line.has_key) { break }
      has_skipped = true
      continue
    }

    lines.push(Line {
      row,
      follows_rule,
      has_key: @has_key(area, row, columns[@key]),
      cells,
      columns,
    })

    follows_rule = false
  }

  lines
}

fn Table.add_rows(edit self, lines: [Line]) {
  for line in lines {
    if line.has_key {
      @rows.push(Row { top: line.row, cells: line.columns })
    } else if line.follows_rule {
      return
    } else {
      for column, cell in line.columns {
        @rows[@rows.size - 1].cells[column].pieces.extend(cell.pieces)
      }
    }
  }
}

// Where the key's heading is. Its row has the most other messages in its box.
fn find_key_heading(sightings: [Sighting], frames: [Frame], entry: EntryId) -> Span? {
  (candidates, others) = (
    sightings.filter(sighting => sighting.reading_as(entry) is not none),
    sightings.filter(sighting => sighting.reading_as(entry) is none),
  )

  likeliest = try candidates.min_by(candidate => {
    here = candidate.best().start()
    box = boxes.innermost(frames, here.row, here.start)
    beside = others.count(other => {
      there = other.best().start()
      there.row == here.row and boxes.innermost(frames, there.row, there.start) == box
    })

    (-beside, here.row, not candidate.stands_alone)
  })

  likeliest.best().start()
}

// Adds the messages that would count for `see`, though no other screen backs them up.
fn with_clipped(book: Phrasebook, view: View, known: [Sighting], entry: EntryId) -> List<Sighting> {
  known + tracing.look_for_any(book, view, entry).filter(sighting => {
    not known.any(other => other.overlaps(sighting.best().found.spans))
  })
}

// The rows may have a box of their own, right under the key's heading or after one blank row.
fn box_under(head: Area, heading: Span) -> Int? {
  for row in heading.row + 1..=heading.row + 2 {
    box = boxes.innermost(head.frames, row, heading.start)
    if box is some(index) and head.frames[index].top == row { return index }
    if head.is_ruled(row) or not head.cells(row).is_empty() { break }
  }

  none
}

// Returns a table with no headings if the key's can't be found.
pub fn find(
  book: Phrasebook,
  view: View,
  sightings: [Sighting],
  figures: [Figure],
  frames: [Frame],
  key_heading: EntryId,
) -> Table {
  candidates = with_clipped(book, view, sightings, key_heading)
  place = find_key_heading(candidates, frames, key_heading) else return Table {}
  box = boxes.innermost(frames, place.row, place.start)
  head = Area { view, sightings: candidates, figures, frames, box }
  titles = head.cells(place.row).flat_map(cell => headings.split(view.screen, cell))
  spans = titles.map(heading => heading.span())
  key = spans.find_where(span => span.contains(place)) else panic("a message is in a cell")

  body = Area { view, sightings, figures, frames, box: box_under(head, place) else box }
  lines = Layout { headings: spans, walls: head.walls(place.row), key }.lines(book, body)
  gaps = gutters.find(view.screen, spans, lines.flat_map(line => line.cells))
    + lines.flat_map(line => line.cursors(view.screen, key))
  top_row = Row { top: place.row, cells: titles.map(heading => heading.cell) }
  var found = Table { headings: titles, key, rows: [top_row], gaps }
  found.add_rows(lines)
  found
}

// Traces a step's screens, and reads a table off each. Where a message ends, and whether it stands
// alone, depends on the gaps around it. So when a table shows up more of those, it starts again.
pub fn trace_all(
  book: Phrasebook,
  drawn: [View],
  frames: [List<Frame>],
  key_heading: EntryId,
) -> (List<List<Sighting>>, List<Table>) {
  var views = copy drawn
  loop {
    sightings = tracing.trace(book, views)
    shown = List.filled_by(views.size, index => {
      figures = tracing.figures_across_wraps(drawn[index], sightings[index])
      find(book, views[index], sightings[index], figures, frames[index], key_heading)
    })

    if shown.all(found => found.gaps.is_empty()) { return (sightings, shown) }
    for index, found in shown { views[index].screen.add_gaps(found.gaps) }
  }
}
