// Divides the cells in a table's top row among its headings.
import ./cells { Cell }
import ./screen { Screen, Span }
import ./tracing { Sighting }

// Any other message in its cell is a value of `message`, or is in parentheses.
pub data Heading { cell: Cell, message: Sighting? }

pub fn Heading.span(self) -> Span { @cell.spans()[0] }

// Each pair of parentheses, with what's between them. One that's never closed encloses nothing.
fn remarks_in(screen: Screen, span: Span) -> List<Span> {
  var remarks = List<Span>(), opened = List<Int>()
  for column in span.start..span.end {
    match screen.char_at(span.row, column) {
      '(' => opened.push(column)
      ')' => if opened.pop() is some(start) {
        remarks.push(Span { row: span.row, start, end: column + 1 })
      }
      else => {}
    }
  }

  remarks
}

// The column where a message's heading takes over from that of the message before it. Words between
// the two go to the left, unless they touch this one or are its value.
fn start_of(screen: Screen, message: Sighting, previous: Sighting, remarks: [Span]) -> Int {
  text = message.best().start()
  var free = 0
  for span in previous.best().found.spans + previous.sure_values(screen) + remarks {
    if span.row == text.row and span.end <= text.start { free = max(free, span.end) }
  }

  has_value_first =
    message.sure_values(screen).any(value => value.row == text.row and value.start < text.start)
  var start = text.start
  for column in reverse free..text.start {
    if not screen.is_blank(text.row, column) { continue }
    start = column + 1
    if not has_value_first { break }
  }

  start
}

// Takes a cell on one row, and returns a heading for each of its messages, or one if it has none.
pub fn split(screen: Screen, cell: Cell) -> List<Heading> {
  remarks = remarks_in(screen, cell.spans()[0])
  values = cell.sightings().flat_map(sighting => sighting.sure_values(screen))
  messages = cell.sightings().filter(sighting => {
    text = sighting.best().start()
    not remarks.any(remark => remark.contains(text))
      and not values.any(value => value.overlaps(text))
  })

  if messages.is_empty() { return [Heading { cell, message: cell.only_message() }] }
  var headings = messages.map(message => Heading { cell: Cell {}, message })
  starts = List.filled_by(messages.size - 1, index => {
    start_of(screen, messages[index + 1], messages[index], remarks)
  })

  for piece in cell.pieces {
    headings[starts.count(start => start <= piece.span.start)].cell.pieces.push(piece)
  }

  headings
}
