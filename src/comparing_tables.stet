// Compares which rows the versions' tables have, and the messages in their cells.
part of comparing

fn Comparison.language_name(self, version: Int) -> read Text {
  @book.languages[@screens[version].view.language]
}

// Whether, if one version has a row and another lacks it, at least one of them is reported.
spec fn Comparison.reports_absence(self, found: [Finding], row: grids.Row) -> Bool {
  every a, ours in @screens {
    every b, theirs in @screens {
      if row.places.get(a) is some(some(_)) and row.places.get(b) is some(none) {
        blames(found, :table, ours.view.language) or blames(found, :table, theirs.view.language)
      }
    }
  }
}

spec fn Comparison.reports_absences(self, found: [Finding]) -> Bool {
  every row in @grid.rows {
    if row.key is not none { @reports_absence(found, row) }
  }
}

// Reports the versions that are out of line in having a row, or in lacking it.
fn Comparison.check_presence(self, row: grids.Row, key: Str) -> List<Finding> {
  claim are_all(result, :table)
  claim @reports_absence(result, row)

  has_row = row.places.map(place => place is not none)
  var found = List<Finding>()
  verdicts = fields.odd_ones_out(has_row)
  for version, is_odd in verdicts {
    invariant every done in 0..version {
      if verdicts[done] {
        done < @screens.size and blames(found, :table, @screens[done].view.language)
      }
    }

    if not is_odd { continue }
    var others = List<Text>()
    for other, has_it in has_row {
      if has_it != has_row[version] { others.push(@language_name(other)) }
    }

    text = if has_row[version] {
      "\"{key}\" is in this table, but not in that of {listed(others)}"
    } else {
      "\"{key}\" is in the table of {listed(others)}, but not in this one"
    }

    spans = @grid.place_of_key(row, version)
    found.push(Finding { language: @screens[version].view.language, kind: :table, text, spans })
  }

  found
}

// Settles which of its entries each cell is, since several may have the same text. It's the one
// that the most cells may be.
fn settled(cells: [List<EntryId>]) -> List<EntryId?> {
  likeliest = cells
    .flat_map(entries => entries)
    .sorted_by(entry => -cells.count(entries => entries.has(entry)))
  cells.map(entries => try likeliest.first_where(entry => entries.has(entry)))
}

// A cell that's a message in two versions has to be the same one in all that have its row.
fn Comparison.check_messages(
  self,
  row: grids.Row,
  column: grids.Column,
  place: Str,
) -> List<Finding> {
  claim are_all(result, :table)

  var versions = List<Int>(), candidates = List<List<EntryId>>(), sure_count = 0
  for version, traced in @screens {
    cell = @grid.cell(row, column, version) else continue
    versions.push(version)
    candidates.push(cell.as_message(traced.view.screen)?.entries() else [])
    if cell.is_surely_message(traced.view.screen, @exemptions.data) { sure_count += 1 }
  }

  if sure_count < 2 { return [] }
  entries = settled(candidates)
  votes = List.filled_by(entries.size, index => Vote {
    language: @screens[versions[index]].view.language,
    choice: entries[index],
    text: entries[index].map(entry => @name(entry)) else "no message",
    spans: @grid.place_of_cell(row, column, versions[index]),
  })

  @outvoted(:table, place, votes)
}

fn Comparison.check_row(self, row: grids.Row) -> List<Finding> {
  claim are_all(result, :table)
  claim if row.key is not none { @reports_absence(result, row) }

  key = row.key else return []
  @check_presence(row, key) + @grid.columns.flat_map(column => {
    heading = column.heading else return []
    @check_messages(row, column, @cell_name(key, heading))
  })
}

fn Comparison.rows(self) -> List<Finding> {
  claim are_all(result, :table)
  claim @reports_absences(result)

  @grid.rows.flat_map(row => @check_row(row))
}
