// Finds the boxes that are drawn on a screen, and the places where their borders are broken.
import ./screen { Screen, Span }

// What a border's character looks like, whatever the weight of its lines.
table Piece    | up: Bool | down: Bool | left: Bool | right: Bool | glyphs: Str {
  horizontal   | false    | false      | true       | true        | "─━┄┅┈┉╌╍═-="
  vertical     | true     | true       | false      | false       | "│┃┆┇┊┋╎╏║|"
  top_left     | false    | true       | false      | true        | "┌┍┎┏╒╓╔╭"
  top_right    | false    | true       | true       | false       | "┐┑┒┓╕╖╗╮"
  bottom_left  | true     | false      | false      | true        | "└┕┖┗╘╙╚╰"
  bottom_right | true     | false      | true       | false       | "┘┙┚┛╛╜╝╯"
  left_tee     | true     | true       | false      | true        | "├┝┞┟┠┡┢┣╞╟╠"
  right_tee    | true     | true       | true       | false       | "┤┥┦┧┨┩┪┫╡╢╣"
  top_tee      | false    | true       | true       | true        | "┬┭┮┯┰┱┲┳╤╥╦"
  bottom_tee   | true     | false      | true       | true        | "┴┵┶┷┸┹┺┻╧╨╩"
  cross        | true     | true       | true       | true        | "┼┽┾┿╀╁╂╃╄╅╆╇╈╉╊╋╪╫╬"
}

const pieces: Map<Char, Piece> =
  Map.of_pairs(Piece.all.flat_map(piece => piece.glyphs.char_list().map(glyph => (glyph, piece))))

pub fn is_horizontal(char: Char) -> Bool { pieces.get(char) == :horizontal }

fn piece_at(screen: Screen, row: Int, column: Int) -> Piece? {
  char = screen.char_at(row, column)
  if char != '+' { return try pieces.get(char) }

  // In ASCII every joint is a plus, so its shape comes from its neighbors. A corner whose wall has
  // been overwritten still ends its edge.
  up = screen.char_at(row - 1, column) == '|'
  down = screen.char_at(row + 1, column) == '|'
  left = screen.char_at(row, column - 1) is '-' | '='
  right = screen.char_at(row, column + 1) is '-' | '='
  if left and not right and not up and not down { return :top_right }
  try Piece.all.first_where(
    piece => (piece.up, piece.down, piece.left, piece.right) == (up, down, left, right)
  )
}

// The rows and columns of a box's border. Its right or bottom is beyond the screen if it's cut off.
pub data Frame { top: Int, bottom: Int, left: Int, right: Int }

pub fn Frame.contains(self, row: Int, column: Int) -> Bool {
  @top <= row <= @bottom and @left <= column <= @right
}

fn Frame.area(self) -> Int { (@bottom - @top) * (@right - @left) }

// A scroll bar or its arrows may stand in for a wall.
fn holds_wall(screen: Screen, row: Int, column: Int) -> Bool {
  screen.char_at(row, column) is '\u{2580}'..='\u{25ff}' | '↑' | '↓'
    or (piece_at(screen, row, column) is some(piece) and (piece.up or piece.down))
}

fn find_bottom(screen: Screen, top: Int, left: Int) -> Int? {
  for row in top + 1..screen.rows.size {
    match piece_at(screen, row, left) else continue {
      :bottom_left => return row
      :top_left => return none
      else => {}
    }
  }

  is_cut_off = every row in top + 1..screen.rows.size { holds_wall(screen, row, left) }
  if is_cut_off { screen.rows.size } else { none }
}

// The columns at which the edge that starts at this corner may end. A title may interrupt it.
fn edge_ends(screen: Screen, row: Int, left: Int) -> List<Int> {
  var ends = List<Int>()
  for column in left + 1..screen.columns {
    piece = piece_at(screen, row, column) else continue
    if piece is :vertical | :top_left | :bottom_left { break }
    if piece.left and not piece.right { ends.push(column) }
    if piece is :top_right | :bottom_right { break }
    if piece is :horizontal and column == screen.columns - 1 { ends.push(screen.columns) }
  }

  ends
}

fn wall_length(screen: Screen, top: Int, bottom: Int, column: Int) -> Int {
  var length = 0
  for row in top..=bottom {
    if holds_wall(screen, row, column) { length += 1 }
  }

  length
}

// Returns the boxes in reading order.
pub fn find(screen: Screen) -> List<Frame> {
  var frames = List<Frame>()
  for top in 0..screen.rows.size {
    for left in 0..screen.columns {
      if piece_at(screen, top, left) != :top_left { continue }
      bottom = find_bottom(screen, top, left) else continue

      // A long title may have moved a corner, so go by where most of the wall is.
      ends = edge_ends(screen, top, left) + edge_ends(screen, bottom, left)
      right =
        ends.min_by(column => (-wall_length(screen, top, bottom, column), column)) else continue
      frames.push(Frame { top, bottom, left, right })
    }
  }

  frames
}

// The position of the smallest box around a cell.
pub fn innermost(frames: [Frame], row: Int, column: Int) -> Int? {
  frames.find(try frames.filter(frame => frame.contains(row, column)).min_by(frame => frame.area()))
}

// Where two borders cross, the one that's visible belongs to the box in front.
fn Frame.is_in_front_of(self, other: Frame, screen: Screen) -> Bool {
  for (edges, walls, is_wall_ours) in [(self, other, false), (other, self, true)] {
    for row in [edges.top, edges.bottom] {
      for column in [walls.left, walls.right] {
        is_crossing = walls.top <= row <= walls.bottom and edges.left <= column <= edges.right
        if is_crossing and holds_wall(screen, row, column) == is_wall_ours { return true }
      }
    }
  }

  false
}

fn boxes_in_front(screen: Screen, frames: [Frame], frame: Frame) -> List<Frame> {
  frames.filter(other => other != frame and other.is_in_front_of(frame, screen))
}

// A dialog's shadow takes up to two columns on its right, and a row below it.
fn Frame.hides(self, screen: Screen, row: Int, column: Int) -> Bool {
  shadow = Frame { ..self, bottom: @bottom + 1, right: @right + 2 }
  @contains(row, column) or (shadow.contains(row, column) and screen.is_blank(row, column))
}

// The row of the joint that a divider leads down to, if it ends in one.
fn divider_end(screen: Screen, frame: Frame, top: Int, column: Int) -> Int? {
  for row in top + 1..=frame.bottom {
    piece = piece_at(screen, row, column) else continue
    if piece.up and piece != :vertical { return row }
    if not piece.up and screen.char_at(row, column) != '-' { return none }
  }

  none
}

// Returns the cells of a box's walls, corners and dividers that have something else in them. Of a
// box that's cut off, it returns the last cells that are on the screen.
pub fn damage(screen: Screen, frames: [Frame], index: Int) -> List<Span> {
  frame = frames[index]
  var walls: List<(Int, Int, Int)> = [
    (frame.left, frame.top, frame.bottom),
    (frame.right, frame.top, frame.bottom),
  ]
  for row in frame.top..frame.bottom {
    for column in frame.left + 1..frame.right {
      if piece_at(screen, row, column) is not some(:top_tee | :cross) { continue }
      if innermost(frames, row, column) != index { continue }
      if divider_end(screen, frame, row, column) is some(end) { walls.push((column, row, end)) }
    }
  }

  in_front = boxes_in_front(screen, frames, frame)
  var cells = List<Span>()
  for (column, top, bottom) in walls {
    for row in top..=bottom {
      if holds_wall(screen, row, column) { continue }
      if in_front.any(other => other.hides(screen, row, column)) { continue }
      cells.push_unique(
        Span.of_cell(min(row, screen.rows.size - 1), min(column, screen.columns - 1))
      )
    }
  }

  cells
}

// One of a box's horizontal lines. Dividers are counted from the top.
pub type Edge = top | divider(Int) | bottom

// The text in each of a box's horizontal lines, which is either a caption or has overwritten it.
pub fn text_in_edges(screen: Screen, frames: [Frame], index: Int) -> Map<Edge, Span?> {
  frame = frames[index]
  var edges: List<(Edge, Int, Int)> = [(:top, frame.top, frame.right)]
  for row in frame.top + 1..frame.bottom {
    if piece_at(screen, row, frame.left) == :left_tee or screen.char_at(row, frame.left) == '+' {
      end = edge_ends(screen, row, frame.left).first() else continue
      edges.push((:divider(edges.size - 1), row, min(end, frame.right)))
    }
  }

  edges.push((:bottom, frame.bottom, frame.right))
  in_front = boxes_in_front(screen, frames, frame)
  Map.of(edges, ((edge, row, end)) => {
    var text: Span? = none
    for column in frame.left + 1..end {
      is_text = screen.is_letter(row, column) or screen.char_at(row, column).is_digit()
      if not is_text or innermost(frames, row, column) != index { continue }
      if in_front.any(other => other.contains(row, column)) { continue }
      text = Span { row, start: text?.start else column, end: column + 1 }
    }

    (edge, text)
  })
}
