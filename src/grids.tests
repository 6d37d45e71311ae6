import ./boxes
import ./helpers { book_of, views_of }

const catalogs = """
  Number = Nummer = Numéro
  Excess = Selbstbehalt = Franchise
  Payout = Auszahlung = Montant
  Amount = Betrag = Montant
  """

fn grid_of(screens: [Str], exempt: Exemptions = Exemptions {}) -> Grid {
  book = book_of(catalogs)
  views = views_of(screens)
  sightings = tracing.trace(book, views)
  shown = views.map(view => {
    tables.find(
      book,
      view,
      sightings[view.language],
      view.figures_by_row,
      boxes.find(view.screen),
      0,
    )
  })

  Grid(book, exempt, views, shown, 0)
}

test "columns are paired by their heading's message, in the first version's order" {
  grid = grid_of(["Selbstbehalt CHF  %  Nummer  Betrag", "Numéro  Montant  Franchise  %  x"])
  expect grid.columns == [
    Column { heading: 1, places: [0, 2] },
    Column { heading: none, places: [1, 3] },
    Column { heading: 0, places: [2, 0] },
    Column { heading: 3, places: [3, 1] },
    Column { heading: none, places: [none, 4] },
  ]
}

test "a column isn't paired if one screen lacks its message" {
  grid = grid_of(["Nummer  Selbstbehalt", "Numéro  Fr."])
  expect grid.columns.map(column => column.heading) == [0, none]
}

test "headings that share a text or a message are each paired once" {
  (german, french, places) = each(
    ("Nummer  Auszahlung  Betrag", "Numéro  Montant  Montant", [0, 1, 2]),
    ("Nummer  Betrag  Betrag", "Montant  Montant  Numéro", [2, 0, 1]),
    ("Nummer  Betrag 2026  Betrag 2027", "Numéro  Montant 2027  Montant 2026", [0, 2, 1]),
    ("Nummer Betrag 2026 Betrag 2027", "Numéro Montant 2027 Montant 2026", [0, 2, 1]),
    (
      "Nummer Betrag (Nummer) Betrag (Selbstbehalt)",
      "Numéro Montant (Franchise) Montant (Numéro)",
      [0, 2, 1],
    ),
  )

  columns = grid_of([german, french]).columns
  expect columns.all(column => column.heading is not none)
  expect columns.filter_map(column => column.places[1]) == places
}

test "a row is named by the first version that has it, and if keys vary, paired by its position" {
  screens = ["Nummer\n1.50\n2.50", "Numéro\n3,50\n2,50"]
  head = Row { key: none, places: [0, 0] }
  expect grid_of(screens).rows == [
    head,
    Row { key: "1.50", places: [1, none] },
    Row { key: "2.50", places: [2, 2] },
    Row { key: "3,50", places: [none, 1] },
  ]
  expect grid_of(screens, Exemptions { varying: [0] }).rows
    == [head, Row { key: "1.50", places: [1, 1] }, Row { key: "2.50", places: [2, 2] }]
}

test "a screen without the table lacks every row" {
  screens = ["Nummer\n1", ""]
  expect grid_of(screens).rows.map(row => row.places) == [[0, none], [1, none]]
  expect grid_of(["", "Numéro\n1"]).columns == [Column { heading: none, places: [none, 0] }]
}
