// Finds the single spaces that part a table's columns, by the blank that runs down all of its rows.
import ./cells { Cell }
import ./screen { Screen, Span }

// The columns of the screen that some row has text in. The spaces between a message and its values
// count as text.
fn used_columns(screen: Screen, cells: [Cell]) -> Set<Int> {
  var used = Set<Int>()
  for cell in cells {
    for piece in cell.pieces {
      var span = piece.span
      if piece.content is :message(sighting) {
        for part in sighting.best().found.spans + sighting.sure_values(screen) {
          if part.row == span.row { span = span.joined(part) }
        }
      }

      for column in span.start..span.end { used.add(column) }
    }
  }

  used
}

// The places where an unused column would cut a phrase in two.
fn cuts(screen: Screen, phrases: [Span], column: Int) -> List<Span> {
  phrases
    .filter(
      phrase => phrase.is_split_at(phrase.row, column) and not screen.is_break(phrase.row, column)
    )
    .map(phrase => Span { row: phrase.row, start: column, end: column + 1 })
}

// The single spaces that part the text under two headings. Those in a name may line up too, so it
// takes the unused column that cuts the fewest phrases, and of those, the last.
fn spaces_below(
  screen: Screen,
  left: Span,
  right: Span,
  used: Set<Int>,
  phrases: [Span],
) -> List<Span> {
  var free = List<Int>()
  for column in left.end..right.start {
    if screen.is_wall(left.row, column) { return [] }
    if not used.has(column) { free.push(column) }
  }

  // Text that's flush right may start anywhere before its heading. Any other that does is the left
  // column's, if that would otherwise be empty.
  is_flush_right = used.has(right.start - 1) and used.has(right.end - 1) and not used.has(right.end)
  gutter = free.min_by(column => {
    empties_left = not is_flush_right and every at in left.start..column { not used.has(at) }
    (empties_left, cuts(screen, phrases, column).size, -column)
  })

  cuts(screen, phrases, gutter else return [])
}

// Takes the cells below the headings, as walls and wider gaps part them. Returns each space that's
// all there is between two headings, or between two columns on one row.
pub fn find(screen: Screen, headings: [Span], cells: [Cell]) -> List<Span> {
  used = used_columns(screen, cells)
  phrases = cells.flat_map(cell => cell.spans())
  var spaces = List<Span>()
  for index in 1..headings.size {
    (left, right) = (headings[index - 1], headings[index])
    if left.end < right.start { spaces.append(cuts(screen, [left.joined(right)], left.end)) }
    spaces.append(spaces_below(screen, left, right, used, phrases))
  }

  spaces
}
