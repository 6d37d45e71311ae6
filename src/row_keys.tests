import ./cells { Area }
import ./helpers { book_of, views_of }
import ./tracing

const catalogs = """
  Claim %s = Schaden %s = Sinistre %s
  Approved = Bewilligt = Approuvé
  Rejected = Abgelehnt = Refusé
  Declined = Verweigert = Refusé
  Part %s of %s = Teil %1$s von %2$s = Sur %2$s, partie %1$s
  Second pillar = 2. Säule = Deuxième pilier
  %d day(s) = %d Tag;%d Tage = un jour;%d jours
  Red = Roth = Rouge
  Policy = Police = Contrat
  Constabulary = Polizei = Police
  """

// Pairs the keys of a German and a French table, which have one on each line.
fn paired(german: Str, french: Str, exempt: Exemptions = Exemptions {}) -> List<List<Int?>> {
  book = book_of(catalogs)
  views = views_of([german, french])
  sightings = tracing.trace(book, views)
  versions = views.map(view => {
    area = Area {
      view,
      sightings: sightings[view.language],
      figures: view.figures_by_row,
      frames: [],
      box: none,
    }

    List
      .filled_by(view.screen.rows.size, row => area.cells(row))
      .filter_map(cells => RowKey(book, exempt, view.screen, try cells.first()))
  })

  pair(versions).map(row => row.places)
}

test "keys match by their messages, their figures' values and their other text" {
  (german, french) = each(
    ("S-2027/12 A", "S-2027/12 A"),
    ("CHF 1'200.50", "1 200,5 CHF"),
    ("08.01.2027", "08. 01. 27"),
    ("08.01.2027 9.05 Uhr", "2027-01-08 09 h 05"),
    ("14:30", "14h30"),
    ("Schaden 4711", "Sinistre 4711"),
    ("Bewilligt Caduff", "Approuvé Caduff"),
    ("Bewilligt", "Appr…"),
    ("Verweigert", "Refusé"),
    ("Abgelehnt", "Refusé"),
    ("Teil 2 von 5", "Sur 5, partie 2"),
    ("2. Säule", "Deuxième pilier"),
    ("1 Tag", "un jour"),
    ("Anna Roth", "Anna Roth"),
  )

  expect paired(german, french) == [[0, 0]]
}

test "keys that differ in any of those don't match" {
  (german, french) = each(
    ("4711", "4712"),
    ("4711 A", "4711 B"),
    ("4711", "4711 A"),
    ("A 1", "1 A"),
    ("5.00", "-5,00"),
    ("03.05.1965", "03.05.2065"),
    ("14:30", "14h31"),
    ("Schaden 4711", "Sinistre 4712"),
    ("Bewilligt", "Refusé"),
    ("Teil 2 von 5", "Sur 2, partie 5"),
    ("Police", "Police"),
  )

  expect paired(german, french) == [[0, none], [none, 0]]
}

test "a key is its text if that's data, and leaves out a value that varies" {
  expect paired("Police", "Police", Exemptions { data: ["Police"] }) == [[0, 0]]
  expect paired("Schaden 1", "Sinistre 2", Exemptions { varying: [0] }) == [[0, 0]]
}

test "rows pair in any order, and equal keys from top to bottom" {
  expect paired("1\n2\n1\n3", "4\n2\n1\n1\n1")
    == [[0, 2], [1, 1], [2, 3], [3, none], [none, 0], [none, 4]]
}
