// Lays the versions' tables over each other, so that their rows and columns correspond.
import ./cells { Cell }
import ./fields { Slot }
import ./figures { Figure }
import ./headings { Heading }
import ./phrasebook { EntryId, Phrasebook }
import ./plan { Exemptions }
import ./row_keys { RowKey }
import ./screen { Span }
import ./tables { Table }
import ./tracing { Sighting }
import ./view { View }

// `places` has its position in each version's table. A column is paired if it has a `heading`,
// which is then on every screen. The others only stand together by their order.
pub data Column { heading: EntryId?, places: List<Int?> }

// `key` is as the first version with the row shows it, and is none for the row of headings.
// `places` has its position in each version's table.
pub data Row { key: Text?, places: List<Int?> }

// Rows and columns are in the order that the versions first show them. A step without a table has
// none.
pub data Grid { tables: List<Table> = [], columns: List<Column> = [], rows: List<Row> = [] }

// The entries that a heading may be, the likeliest first.
fn entries_of(heading: Heading) -> List<EntryId> { heading.message?.entries() else [] }

// The likeliest of a table's free headings to be the same as `model`, which is taken for `entry`.
fn counterpart(headings: [Heading], free: [Int], model: Heading, entry: EntryId) -> Int? {
  values = model.cell.figures().map(figure => figure.value)
  candidates = free.filter(place => entries_of(headings[place]).has(entry))
  try candidates.min_by(place => {
    heading = headings[place]
    shown = heading.cell.sightings().flat_map(sighting => sighting.entries())
    (
      heading.cell.figures().map(figure => figure.value) != values,
      model.cell.sightings().count(sighting => not shown.any(other => sighting.may_be(other))),
      entries_of(heading)[0] != entry,
    )
  })
}

// The column of one of the first version's headings, if every version has a free one like it.
fn paired_column(shown: [Table], free: [List<Int>], place: Int, key_heading: EntryId) -> Column? {
  if place == shown[0].key {
    if shown.any(found => found.headings.is_empty()) { return none }
    return Column { heading: key_heading, places: shown.map(found => some(found.key)) }
  }

  model = shown[0].headings[place]
  for entry in entries_of(model) {
    places = List.filled_by(shown.size, version => {
      found = shown[version]
      others = free[version].filter(other => other != found.key)
      if version == 0 { some(place) } else { counterpart(found.headings, others, model, entry) }
    })

    if not places.has(none) { return Column { heading: entry, places } }
  }

  none
}

fn pair_columns(shown: [Table], key_heading: EntryId) -> List<Column> {
  first = shown.first() else return []
  var columns = List<Column>()
  var free = shown.map(found => List.filled_by(found.headings.size, place => Int(place)))
  for place in 0..first.headings.size {
    column = paired_column(shown, free, place, key_heading) else continue
    for version, taken in column.places { free[version].retain(other => other != taken) }
    columns.push(column)
  }

  unpaired_count = free.map(places => places.size).max() else 0
  for index in 0..unpaired_count {
    columns.push(Column { heading: none, places: free.map(places => try places.get(index)) })
  }

  columns.sorted_by(column => column.places[0] else first.headings.size)
}

// Takes a table for each view.
pub fn Grid.new(
  book: Phrasebook,
  exemptions: Exemptions,
  views: [View],
  take shown: List<Table>,
  key_heading: EntryId,
) -> Grid {
  keys = List.filled_by(views.size, version => {
    found = shown[version]
    found.body().map(row => {
      key = RowKey(book, exemptions, views[version].screen, row.cells[found.key])
      if exemptions.varying.has(key_heading) { key.matching_any() } else { key }
    })
  })

  head = Row { key: none, places: shown.map(found => found.rows.first().map(_ => 0)) }
  body = row_keys.pair(keys).map(pairing => Row {
    key: some(pairing.keys[0].text),
    places: pairing.places.map(place => place.map(index => index + 1)),
  })

  Grid { columns: pair_columns(shown, key_heading), tables: shown, rows: [head] + body }
}

pub fn Grid.cell(self, row: Row, column: Column, version: Int) -> read Cell? {
  @tables[version].rows[try row.places[version]].cells[try column.places[version]]
}

pub fn Grid.cells_at(self, slot: Slot, version: Int) -> List<Cell> {
  columns = if slot.column is some(index) {
    [@columns[index]]
  } else {
    @columns.filter(column => column.heading is none)
  }

  columns.filter_map(column => try @cell(@rows[slot.row], column, version))
}

// Where a version's cell is. If it's empty, that's the blank under its heading.
pub fn Grid.place_of_cell(self, row: Row, column: Column, version: Int) -> List<Span> {
  (some(row_place), some(column_place)) =
    (row.places[version], column.places[version]) else return []
  found = @tables[version]
  spans = found.rows[row_place].cells[column_place].spans()
  if not spans.is_empty() { return spans }
  [Span { ..found.headings[column_place].span(), row: found.rows[row_place].top }]
}

// Where a version shows a row's key, if it has the row.
pub fn Grid.place_of_key(self, row: Row, version: Int) -> List<Span> {
  found = @tables[version]
  found.rows[row.places[version] else return []].cells[found.key].spans()
}

// Where the cell is that has a version's figure from a slot, or should have had it.
pub fn Grid.place_of_figure(self, slot: Slot, version: Int, figure: Figure?) -> List<Span> {
  if slot.column is some(index) {
    return @place_of_cell(@rows[slot.row], @columns[index], version)
  }

  shown = figure else return []
  @cells_at(slot, version).first_where(cell => cell.figures().has(shown))?.spans() else []
}

// Whether a slot is in a row that this version's table doesn't have.
pub fn Grid.lacks(self, slot: Slot?, version: Int) -> Bool {
  some(place) = slot else return false
  @rows.get(place.row)?.places.get(version) is some(none)
}

// Where a figure is in the grid, with its column's heading and the messages in its own cell.
pub data Seat { slot: Slot, column: Int, heading: EntryId?, sightings: List<Sighting> }

// The seat of each figure in a version's table, by the place of its digits.
pub fn Grid.seats(self, version: Int) -> Map<Span, Seat> {
  var seats = Map<Span, Seat>()
  for column_index, column in @columns {
    place = column.places[version] else continue
    heading = column.heading else entries_of(@tables[version].headings[place]).first()
    for row_index, row in @rows {
      cell = @cell(row, column, version) else continue
      slot = Slot { row: row_index, column: column.heading.map(_ => column_index) }
      seat = Seat { slot, column: column_index, heading, sightings: cell.sightings() }
      for figure in cell.figures() { seats[figure.digits] = seat }
    }
  }

  seats
}
