import ./helpers { screen_of }

// The row and column of each broken cell.
fn broken(lines: [Str], columns: Int = 30) -> List<(Int, Int)> {
  screen = screen_of(lines.join("\n"), columns)
  frames = find(screen)
  expect frames.size > 0
  cells = List.filled_by(frames.size, index => damage(screen, frames, index))
  cells.flat_map(spans => spans.map(cell => (cell.row, cell.start)))
}

test "titles, dividers, scroll bars and boxes within boxes aren't damage" {
  expect broken([
    "╔═┤ Titre ├══╤═══╗",
    "║ ╭─ a ─╮┌─┐ │   ↑",
    "║ ╰─────╯└─┘ │   █",
    "╟────────────┴───╢",
    "║ one wide row   ↓",
    "╚═ F1 ═══════════╝",
  ]) == []
}

test "text may overwrite a wall, or push it aside" {
  expect broken([
    "┌─────┐",
    "│ trop long",
    "│ é    │",
    "│ ok  │",
    "└─────┘",
  ]) == [(1, 6), (2, 6)]
}

test "a title may overwrite a corner, or push it aside" {
  expect broken([each("┌─ Sinistres", "┌─ Sinistres ─┐"), "│     │", "└─────┘"]) == [(0, 6)]
}

test "a cell may run into the next column" {
  expect broken(["┌───┬───┐", "│ a │ b │", "│ longue│", "└───┴───┘"]) == [(2, 4)]
}

test "a box may be too large for the screen" {
  expect broken(["┌────", "│ abc", "└────"], 5) == [(0, 4), (1, 4), (2, 4)]
  expect broken(["\u{1b}[15H┌──┐", "│ab│"]) == [(15, 0), (15, 3)]
}

test "ASCII borders count too" {
  expect broken(["+-----+", "| a+b |", "| trop long", "+-----+"]) == [(2, 6)]
  expect broken(["+-----+", "| trop long", "| a   |", "+-----+"]) == [(1, 6)]
}

fn dialog_over_window(dialog_row: Str) -> List<Str> {
  ["┌───────┐", "│   ┌──────┐", dialog_row, "│   └──────┘", "│", "│       │", "└───────┘"]
}

test "a dialog and its shadow may hide a wall, but the dialog's own has to be whole" {
  expect broken(dialog_over_window("│   │ Oui? │")) == []
  expect broken(dialog_over_window("│ trop longs")) == [(2, 4), (2, 11)]
}

test "a cell belongs to the smallest box around it" {
  frames = find(screen_of(dialog_over_window("│   │ Oui? │").join("\n")))
  expect [1, 6, 20].map(column => innermost(frames, 2, column)) == [0, 1, none]
}

test "text in the bottom edge is found" {
  screen = screen_of("┌──────┐\n│trop  │\n└long──┘")
  expect text_in_edges(screen, find(screen), 0).get(:bottom)
    == some(Span { row: 2, start: 1, end: 5 })
}

// For each line of the first box, its text or a dash.
fn edge_texts(lines: [Str]) -> List<Text> {
  screen = screen_of(lines.join("\n"))
  text_in_edges(screen, find(screen), 0)
    .values()
    .map(text => if text is some(span) { screen.text_in(span) } else { "-" })
}

test "so is a divider's, but not the text beside it or in a dialog over it" {
  expect edge_texts(["+----+", "|    |", "+ab--+", "|    |", "+----+"]) == ["-", "ab", "-"]
  expect edge_texts(["┌──┬──┐", "├──┤ab│", "└──┴──┘"]) == ["-", "-", "-"]
  expect edge_texts(["┌────┐", "│ ┌────────┐", "├─│ab      │", "└─│cd      │", "  └────────┘"])
    == ["-", "-"]
}

test "damage is always on the screen" (rows: [[Piece?; 4]; 4]) {
  lines = rows.map(row => row.map(piece => "{piece?.glyphs.char_list()[0] else 'x'}").join(""))
  screen = screen_of(lines.join("\n"), 4)
  frames = find(screen)
  for index in 0..frames.size {
    for cell in damage(screen, frames, index) { expect screen.text_in(cell).char_count() == 1 }
  }
}
