// Cuts the rows of a screen into a table's cells.
import ./boxes { Frame }
import ./figures { Figure, is_sign }
import ./phrasebook
import ./screen { Screen, Span }
import ./tracing { Sighting }
import ./view { View }

pub type Content =
  | message(Sighting)  // a message's own text, as far as its first value or the end of the row
  | more               // a later part of a message's own text, or the rest of a figure that wraps
  | figure(Figure)     // a figure's digits
  | sign(Span)         // a sign of the amount that has these digits
  | trimming(Span)     // a currency or fill of the amount that has these digits
  | word

pub data Piece { content: Content, span: Span }

// Its pieces are in reading order, and may be on several rows.
pub data Cell { pieces: List<Piece> = [] }

// Where it is, on each of its rows.
pub fn Cell.spans(self) -> List<Span> {
  @pieces.chunks_by(piece => piece.span.row).map(pieces => {
    var span = pieces[0].span
    for piece in pieces { span = span.joined(piece.span) }
    span
  })
}

pub fn Cell.quote(self, screen: Screen) -> Text { phrasebook.one_line(screen.passage(@spans())) }

pub fn Cell.figures(self) -> List<Figure> {
  @pieces.filter_map(piece => if piece.content is :figure(figure) { figure } else { none })
}

pub fn Cell.sightings(self) -> List<Sighting> {
  @pieces.filter_map(piece => if piece.content is :message(sighting) { sighting } else { none })
}

// The name of the placeholder that a piece fills, in one of the cell's messages.
pub fn Cell.placeholder_of(self, piece: Piece) -> Text? {
  fillings = @sightings().flat_map(sighting => sighting.best().found.fillings)
  fillings.first_where(filling => filling.span.overlaps(piece.span))?.name
}

// Its message, if it has just one that isn't another's value.
pub fn Cell.only_message(self) -> Sighting? {
  outer = @pieces.filter(piece => piece.content is :message(_) and @placeholder_of(piece) is none)
  [Piece { content: :message(sighting), .. }] = outer else return none
  sighting
}

// The message that the cell is. Among other words, one may be part of a name.
pub fn Cell.as_message(self, screen: Screen) -> Sighting? {
  has_other_words = @pieces.any(piece => {
    piece.content is :word and @placeholder_of(piece) is none and has_letter(screen, piece.span)
  })

  if has_other_words { none } else { @only_message() }
}

// Whether the cell is a message, and not one of the texts that a plan says are data.
pub fn Cell.is_surely_message(self, screen: Screen, data: [Text]) -> Bool {
  @as_message(screen) is not none and not data.has(@quote(screen))
}

pub fn has_letter(screen: Screen, span: Span) -> Bool {
  any column in span.start..span.end { screen.is_letter(span.row, column) }
}

// What's in one box of a screen, or outside all boxes, apart from any boxes within.
pub data Area {
  view: read View,
  sightings: [Sighting],
  figures: [Figure],
  frames: [Frame],
  box: Int?,
}

pub fn Area.has(self, span: Span) -> Bool { boxes.innermost(@frames, span.row, span.start) == @box }

// The places on a row that aren't blank, between the box's own walls.
fn Area.marks(self, row: Int) -> List<Span> {
  (start, end) = if @box is some(box) {
    (@frames[box].left + 1, @frames[box].right)
  } else {
    (0, @view.screen.columns)
  }

  var marks = List<Span>()
  for column in start..end {
    mark = Span.of_cell(row, column)
    if not @view.screen.is_blank(row, column) and @has(mark) { marks.push(mark) }
  }

  marks
}

pub fn Area.walls(self, row: Int) -> List<Int> {
  @marks(row).map(mark => mark.start).filter(column => @view.screen.is_wall(row, column))
}

// A ruled line has no letters or digits. It's drawn as a border is, or with any repeated sign.
pub fn Area.is_ruled(self, row: Int) -> Bool {
  screen = @view.screen
  marks = @marks(row).map(mark => mark.start)
  not marks.any(column => screen.is_letter(row, column) or screen.char_at(row, column).is_digit())
    and marks.any(column => {
      char = screen.char_at(row, column)
      boxes.is_horizontal(char)
        or (not screen.is_wall(row, column) and screen.char_at(row, column + 1) == char)
    })
}

fn Area.pieces(self, row: Int, figures: [Figure]) -> List<Piece> {
  var known = List<Piece>()
  for sighting in @sightings {
    for index, span in sighting.best().found.spans {
      if span.row != row or not @has(span) { continue }
      known.push(Piece { content: if index == 0 { :message(sighting) } else { :more }, span })
    }
  }

  known.append(figures.map(figure => Piece { content: :figure(figure), span: figure.digits }))

  wrapped = @figures.flat_map(figure => figure.wrapped)
  var others = List<Piece>()
  for mark in @marks(row) {
    if @view.screen.is_wall(row, mark.start) { continue }
    if known.any(piece => piece.span.contains(mark)) { continue }
    amount = figures.first_where(figure => figure.extent.contains(mark))
    content: Content = match amount {
      some(figure) if is_sign(@view.screen.char_at(row, mark.start)) => :sign(figure.digits)
      some(figure) => :trimming(figure.digits)
      none => if wrapped.any(part => part.contains(mark)) { :more } else { :word }
    }

    if others.last() is some(last) and last.span.end == mark.start and last.content == content {
      others[others.size - 1].span.end = mark.end
    } else {
      others.push(Piece { content, span: mark })
    }
  }

  (known + others).sorted_by(piece => piece.span.start)
}

// Walls and gaps of two spaces part cells, but an amount's padding doesn't.
fn are_parted(screen: Screen, figures: [Figure], first: Span, second: Span) -> Bool {
  any column in first.end..second.start {
    screen.is_break(first.row, column)
      and not figures.any(figure => figure.extent.is_split_at(first.row, column))
  }
}

// The cells of one row, from left to right.
pub fn Area.cells(self, row: Int) -> List<Cell> {
  figures = @figures.filter(figure => figure.digits.row == row and @has(figure.digits))
  var cells = List<Cell>()
  for piece in @pieces(row, figures) {
    previous = cells.last()?.pieces.last()?.span
    if previous is some(span) and not are_parted(@view.screen, figures, span, piece.span) {
      cells[cells.size - 1].pieces.push(piece)
    } else {
      cells.push(Cell { pieces: [piece] })
    }
  }

  cells
}
