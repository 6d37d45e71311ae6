import ./helpers { Drawing, book_of, views_of }
import ./tracing

const catalogs = """
  Approved = Bewilligt = Approuvé
  Rejected = Abgelehnt = Refusé
  Sent to %s today = An %s gesandt = Envoyé à %s
  """

// Each cell on a row of the first box, or of a screen without one. A message's is in quotes.
fn cut(screen: Str, row: Int = 0) -> List<Text> {
  views = views_of([screen], has_parentheses: true, columns: 90)
  sightings = tracing.trace(book_of(catalogs), views)[0]
  frames = boxes.find(views[0].screen)
  area = Area {
    view: views[0],
    sightings,
    figures: views[0].figures_by_row,
    frames,
    box: if frames.is_empty() { none } else { 0 },
  }

  area.cells(row).map(cell => {
    text = cell.quote(views[0].screen)
    if cell.as_message(views[0].screen) is none { text } else { "\"{text}\"" }
  })
}

test "walls and gaps of two spaces part cells" {
  gap = each("  ", "     ", "│", " │ ", "|")
  expect cut("4711{gap}Anna Caduff{gap}Bewilligt{gap}5 Tage")
    == ["4711", "Anna Caduff", `"Bewilligt"`, "5 Tage"]
}

test "an amount's padding doesn't part cells" (drawing: Drawing) {
  amount = drawing.text("200.00")
  expect cut("Anna  {amount}  Caduff") == ["Anna", phrasebook.one_line(amount), "Caduff"]
}

test "a cell is a message if it has just one, and no other words" {
  expect cut("Bewilligt *  Bewilligt 08.01.2027  An Luc Favre gesandt  An Bewilligt gesandt") == [
    `"Bewilligt *"`,
    `"Bewilligt 08.01.2027"`,
    `"An Luc Favre gesandt"`,
    `"An Bewilligt gesandt"`,
  ]
  expect cut("Anna Bewilligt  Bewilligt, Abgelehnt") == ["Anna Bewilligt", "Bewilligt, Abgelehnt"]
}

test "cells stay in their box, and out of a box within it" {
  screen = """
       ┌────────────┐
       │     ┌────┐ │
    1  │ 2   │ 3  │ ▲  Bewilligt
       │     └────┘ │
       └────────────┘
    """

  expect cut(screen, 2) == ["2"]
}
