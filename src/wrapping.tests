import ./helpers { book_of, views_of }
import ./tracing

// A French screen's figures, once its message has been found.
fn figures_in(message: Str, lines: Str, columns: Int = 60) -> List<Figure> {
  view = views_of(["", lines], columns: columns)[1]
  tracing.figures_across_wraps(view, tracing.trace(book_of("Pay = Zahlen = {message}"), [view])[0])
}

fn quotes(message: Str, lines: Str, columns: Int = 60) -> Text {
  figures_in(message, lines, columns).map(figure => figure.text).join("/")
}

test "an amount is read and quoted across any rows between a message's words" {
  lines =
    each("Payez -CHF\n1 212,50 ici", "Payez\n-CHF 1 212,50\nici", "Payez -CHF\n1\n212,50\nici")
  expect quotes("Payez %s ici", lines) == "-CHF 1 212,50"
}

test "so is one that has other words beside it in its value" {
  lines = each("Payez -CHF\n1 212,50 net\nici", "Payez\nMeier -CHF\n1 212,50 ici")
  expect quotes("Payez %s ici", lines) == "-CHF 1 212,50"
}

test "so is a date, a time, a dash that joins words, and what the message itself writes" {
  expect quotes("Payez le %s ici", "Payez le 08. 01.\n2027 ici") == "08. 01. 2027"
  expect quotes("Payez à %s ici", "Payez à 14 h\n30 ici") == ""
  expect quotes("Payez %s ici", "Payez Meier\n- 5,00 ici") == "5,00"
  expect quotes("Payez -CHF %s ici", "Payez -CHF\n5 ici") == "-CHF 5"
  expect quotes("Payez 1 200 francs", "Payez 1\n200 francs") == "1 200"
}

test "the point of a currency isn't taken for the message's last" {
  expect quotes("Payez %s.", "Payez -Fr.\n200,00.") == "-Fr. 200,00"
}

test "a figure stays on the row of its digits, and knows where the rest of it is" {
  [figure] = figures_in("Payez %s ici", "Payez -CHF\n1\n212 ici") else panic("not one figure")
  expect figure.span == Span { row: 1, start: 0, end: 1 }
  expect figure.wrapped == [Span { row: 0, start: 6, end: 10 }, Span { row: 2, start: 0, end: 3 }]
}

test "two messages may wrap side by side, or one after the other" {
  expect quotes("Payez %s ici", "│Payez 1│7│Payez 2│\n│100 ici│8│200 ici│") == "1 100/7/2 200/8"
  expect quotes("Payez %s ici", "Payez 1\n100 ici Payez 2\n200 ici") == "1 100/2 200"
}

test "a value at either end of a message ends with its row" {
  expect quotes(each("Payez %s", "%s ici", "Payez"), "Payez 12\n450 ici") == "12/450"
}

test "the terminal's break counts as nothing, even at either end of a message" {
  (message, line) = each(
    ("Payez %s", "Payez -CHF  1 212,50"),
    ("%s ici", "-CHF  1 212,50 ici"),
    ("Payez %s.", "Payez -Fr. 1 212,50."),
  )
  [figure] = figures_in(message, " ".repeat(each(10..30)) + line, 30) else panic("not one figure")
  expect figure.text == if message == "Payez %s." { "-Fr. 1 212,50" } else { "-CHF 1 212,50" }
}

test "the terminal may wrap a row after a space, and beyond a wall" {
  expect quotes("Payez %s ici", "a │Payez -CHF 200 ici", 14) == "-CHF 200"
}

test "a row that's just full isn't wrapped by the terminal" {
  expect quotes("Payez %s ici", "Payez 12\n34 ici", 8) == "12/34"
  expect quotes("Payez %s ici", "Payez 1234 ici", 8) == "1234"
  expect quotes("Payez %s", "Payez 12\n34", 8) == "12/34"
}

test "full rows that the terminal wraps stay separate outside a value, and so do their walls" {
  expect quotes("Payez", "Payez 1234", 8) == "12/34"
  expect quotes("Payez %s ici", "│Payez 12││450 ici │", 10) == "12 450"
}

test "a message's own line break parts two amounts" {
  expect quotes(
    each(`Payez %s\n%s ici`, `Payez 12\n%s ici`, `Payez %s\n450 ici`),
    "Payez 12\n450 ici",
  ) == "12/450"
}

test "the amounts in a column stay separate, and so does one in the next column" {
  expect quotes("Payez %s ici", "Payez\n5,00\n12\n450 ici") == "5,00/12/450"
  figures = figures_in("Payez %s ici", "Payez       3,00\nCHF 5,00 ici")
  expect figures.map(figure => figure.currency else "none") == ["none", "CHF"]
  expect quotes("Payez %s ici", "Payez -CHF   3,00\n5,00 ici") == "3,00/-CHF 5,00"
}
