// Finds the single spaces that part a table's columns, by the blank that runs down all of its rows.
import ./cells { Cell }
import ./screen { Screen, Span }

// The columns of the screen that some row has text in. The spaces between a message and its values
// count as text.
fn used_columns(screen: Screen, cells: [Cell]) -> Set<Int> {
  var used = Set<Int>()
  for cell in cells {
    for piece in cell.pieces {
      var span = piece.span
      if piece.content is :message(sighting) {
        for part in sighting.best().found.spans + sighting.sure_values(screen) {
          if part.row == span.row { span = span.joined(part) }
        }
      }

      for column in span.start..span.end { used.add(column) }
    }
  }

  used
}

// Whether the space in this column has text that no catalog has on both sides, as in a name.
fn is_between_words(cell: Cell, column: Int) -> Bool {
  words = cell.pieces.filter(piece => piece.content is :word)
  words.any(word => word.span.end == column) and words.any(word => word.span.start == column + 1)
}

// The single space that an unused column has in a span, if it has one.
fn space_in(screen: Screen, span: Span, column: Int) -> Span? {
  if not span.is_split_at(span.row, column) or screen.is_break(span.row, column) { return none }
  Span.of_cell(span.row, column)
}

fn cuts(screen: Screen, cells: [Cell], column: Int) -> List<Span> {
  cells.filter_map(cell => try space_in(screen, cell.spans()[0], column))
}

// The single spaces that part the text under two headings. Those in a name may line up too, so it
// takes the unused column that cuts the fewest cells, then the fewest names, and then the last.
fn spaces_below(
  screen: Screen,
  left: Span,
  right: Span,
  used: Set<Int>,
  cells: [Cell],
) -> List<Span> {
  var free = List<Int>()
  for column in left.end..right.start {
    if screen.is_wall(left.row, column) { return [] }
    if not used.has(column) { free.push(column) }
  }

  // Text that's flush right may start anywhere before its heading. Any other that does is the left
  // column's, if that would otherwise be empty.
  is_flush_right = used.has(right.start - 1) and used.has(right.end - 1) and not used.has(right.end)
  gutter = free.min_by(column => {
    empties_left = not is_flush_right and every at in left.start..column { not used.has(at) }
    names = cells.count(cell => is_between_words(cell, column))
    (empties_left, cuts(screen, cells, column).size, names, -column)
  })

  cuts(screen, cells, gutter else return [])
}

// Takes the cells below the headings, as walls and wider gaps part them. Returns each space that's
// all there is between two headings, or between two columns on one row.
pub fn find(screen: Screen, headings: [Span], cells: [Cell]) -> List<Span> {
  used = used_columns(screen, cells)
  var spaces = List<Span>()
  for index in 1..headings.size {
    (left, right) = (headings[index - 1], headings[index])
    if left.end < right.start and space_in(screen, left.joined(right), left.end) is some(space) {
      spaces.push(space)
    }

    spaces.append(spaces_below(screen, left, right, used, cells))
  }

  spaces
}
