import ./helpers { screen_of }

test "an accent takes no column, and a wide character takes two" {
  screen = screen_of("e\u{301}日x")
  expect [0, 1, 2, 3].map(column => screen.char_at(0, column)) == ['é', '日', wide_filler, 'x']
  expect screen.text_in(Span { row: 0, start: 1, end: 4 }) == "日x"
}

test "lines from the terminal's own graphics set are walls" {
  screen = screen_of("\u{1b}(0x\u{1b}(Bx")
  expect screen.char_at(0, 0) == '│'
  expect screen.is_wall(0, 0) and not screen.is_wall(0, 1)
}

test "a phrase ends at two spaces, a wall or the edge" {
  screen = screen_of("ab cd  e\u{a0}: │fgh", 15)
  expect [0, 7, 12].map(column => screen.phrase_end(0, column)) == [5, 10, 15]
  expect [5, 10, 15].map(column => screen.phrase_start(0, column)) == [0, 7, 12]
}

test "any output gives full rows" (output: Text) {
  screen = screen_of(output, 5)
  expect screen.rows.size == 16 and screen.rows.all(row => row.size == 5)
}
