import ./helpers { book_of, views_of }
import ./tracing

const catalogs = """
  Amount = Betrag = Montant
  Excess = Selbstbehalt = Franchise
  %d claims for %s = %d Schäden über %s = %2$s pour %1$d sinistres
  Pillar = 2. Säule = deuxième pilier
  Deadline = 30 Tage ab dem 1. = dès le 1er, 20 jours
  """

// Each field's figures, with a question mark where a version has none.
fn paired(screens: [Str]) -> List<Text> {
  views = views_of(screens)
  sightings = tracing.trace(book_of(catalogs), views)
  versions = views.map(view => view.figures_by_row.map(figure => Anchored {
    anchor: anchor_of(figure.span, sightings[view.language], boxes.find(view.screen)),
    figure,
  }))

  pair(versions, views.map(_ => Labels {}))
    .map(field => field.figures.map(figure => figure?.text else "?").join(" / "))
}

test "figures go with their labels, in whatever order those are" {
  expect paired(["Betrag 1'200.00  Selbstbehalt 200.00", "Franchise 200,00\nMontant   1 200,00"])
    == ["1'200.00 / 1 200,00", "200.00 / 200,00"]
}

test "swapped values aren't paired by their value" {
  expect paired(["Betrag 5\nSelbstbehalt 7", "Montant 7\nFranchise 5"]) == ["5 / 7", "7 / 5"]
  expect paired(["5  7", "7  5"]) == ["5 / 7", "7 / 5"]
}

test "a message's values go by their placeholders" {
  expect paired(["3 Schäden über 9.50", "9,50 pour 3 sinistres"]) == ["3 / 3", "9.50 / 9,50"]
}

test "a label in another box isn't a figure's" {
  screens = [
    "        ┌───┐\nBetrag  │ 5 │\n        │ 7 │\n        └───┘",
    "Montant ┌───┐\n        │ 5 │\n        │ 7 │\n        └───┘",
  ]
  expect paired(screens) == ["5 / 5", "7 / 7"]
}

test "a figure is still paired if its label can't be traced" {
  expect paired(["Betrag 5", "Somme 6"]) == ["5 / 6"]
}

test "a missing row doesn't shift the rest" {
  expect paired(["1\n2\n3", "1\n3"]) == ["1 / 1", "3 / 3", "2 / ?"]
}

test "a message's own figures may be reordered or spelled out" {
  expect paired(["2. Säule", "deuxième pilier"]) == ["2 / ?"]
  expect paired(["30 Tage ab dem 1.", "dès le 1er, 20 jours"]) == ["30 / 20", "1 / 1"]
}

table Place | anchor: Anchor {
  first     | :label(0)
  second    | :placeholder(0, "1")
  own       | :wording(0)
  loose     | :unlabeled
}

test "every figure is in just one field" (screens: [List<(Place, Bool)>; 3]) {
  versions = screens.map(shown => List.filled_by(shown.size, row => {
    (place, value) = shown[row]
    span = Span.of_cell(row, 0)
    figure = Figure {
      digits: span,
      span,
      extent: span,
      text: "",
      value: :code("{value}"),
      currency: none,
    }

    Anchored { anchor: place.anchor, figure }
  }))

  fields = pair(versions, [Labels {}; 3])
  for version, figures in versions {
    in_fields = fields.filter_map(field => field.figures[version])
    expect in_fields.sorted_by(figure => figure.span.row)
      == figures.map(each_one => each_one.figure)
  }
}

test "the minority is out of line, and without a majority all are" {
  expect odd_ones_out([1, 1, 2, 1]) == [false, false, true, false]
  expect odd_ones_out([1, 1, 2, 2]) == [true, true, true, true]
  expect odd_ones_out([1]) == [false]
}
