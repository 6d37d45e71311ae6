// Compares the figures on the versions' screens, field by field.
part of comparing

// Whether a version shows a message in words that lack this placeholder.
fn Traced.leaves_out(self, entry: EntryId, placeholder: Str) -> Bool {
  @sightings.any(sighting => {
    best = sighting.best()
    best.entry == entry and not best.found.has_placeholder(placeholder)
  })
}

// A message may spell out a figure of its own, and a plural form a 1, as "un sinistre" does.
fn Traced.spells_out(self, anchor: Anchor) -> Bool {
  claim if result { anchor is :wording(_) | :singular(_, _) }

  :singular(entry, name) = anchor else return anchor is :wording(_)
  @leaves_out(entry, name)
}

// Whether a version needn't have a figure in a field, since it spells it out or lacks the row.
fn Comparison.is_excused(self, field: Field, version: Int) -> Bool {
  @screens[version].spells_out(field.anchor) or @grid.lacks(field.slot, version)
}

// Sets a plural form's 1 apart from its other values, if some version spells it out.
fn Comparison.with_singular(self, anchor: Anchor, figure: Figure) -> Anchor {
  claim result == anchor or figure.text == "1"

  :placeholder(entry, name) = anchor else return anchor
  is_singular = @book.entries[entry].is_plural
    and figure.text == "1"
    and @screens.any(traced => traced.leaves_out(entry, name))
  if is_singular { :singular(entry, name) } else { anchor }
}

// A version with no figure votes for none.
type ValueVote = Vote<figures.Value?>

fn compared_value(figure: Figure, drops_century: Bool) -> figures.Value {
  if drops_century { figure.value.without_century() } else { figure.value }
}

fn value_vote(language: LanguageId, figure: Figure?, drops_century: Bool) -> ValueVote {
  some(shown) = figure else return Vote { language, choice: none, text: "nothing", spans: [] }
  Vote {
    language,
    choice: compared_value(shown, drops_century),
    text: shown.text,
    spans: [shown.span] + shown.wrapped,
  }
}

fn currency_vote(language: LanguageId, figure: Figure) -> Vote<Text>? {
  currency = try figure.currency
  Vote {
    language,
    choice: currency,
    text: if figure.quotes_currency() { figure.text } else { "{currency} {figure.text}" },
    spans: [figure.span] + figure.wrapped,
  }
}

// How a finding about a table's cell begins. It has no heading if its column isn't paired.
fn Comparison.cell_name(self, key: Str, heading: EntryId?) -> Text {
  if heading is some(entry) { "for \"{key}\" at {@name(entry)}, " } else { "for \"{key}\", " }
}

// How a finding about a field begins.
fn Comparison.place_of(self, field: Field) -> Text {
  if field.slot is some(slot) and @grid.rows[slot.row].key is some(key) {
    return @cell_name(
      key,
      if slot.column is some(index) { @grid.columns[index].heading } else { none },
    )
  }

  if field.anchor.entry() is some(entry) { "at {@name(entry)}, " } else { "" }
}

fn Traced.slot_of(self, figure: Figure) -> Slot? { @seats.get(figure.digits)?.slot }

// In a table, a figure can only belong to a message in its own cell.
fn Traced.owner_of(self, figure: Figure) -> fields.Owner {
  seat = @seats.get(figure.digits) else return fields.owner_of(figure.span, @sightings, @frames)
  fields.owner_of(figure.span, seat.sightings, @frames)
}

fn Comparison.is_in_varying_column(self, traced: Traced, figure: Figure) -> Bool {
  traced.seats.get(figure.digits)?.heading is some(heading) and @exemptions.varying.has(heading)
}

// The places of the figures that are some label's value.
fn Traced.label_values(self) -> Set<Span> {
  var places = Set<Span>()
  by_label = @figures.group_by(figure => @owner_of(figure).label)
  for label, labeled in by_label {
    some(span) = label else continue
    places.extend(fields.value_of_label(@view.screen, span, labeled).map(figure => figure.span))
  }

  places
}

// A message that has values says which figures are its own. A plain label has just one value.
fn Comparison.is_exempt(self, anchor: Anchor, is_label_value: Bool) -> Bool {
  entry = anchor.entry() else return false
  if not @exemptions.varying.has(entry) { return false }
  anchor is not :label(_) or (is_label_value and not @book.has_values(entry))
}

fn Comparison.anchored_figures(self, traced: Traced) -> List<Anchored> {
  claim every anchored in result {
    traced.figures.has(anchored.figure) and anchored.slot == traced.slot_of(anchored.figure)
  }

  claim every figure in traced.figures {
    @may_vary(traced, figure) or any anchored in result { anchored.figure == figure }
  }

  label_values = traced.label_values()
  traced.figures.filter_map(figure => {
    if @is_in_varying_column(traced, figure) { return none }
    anchor = traced.owner_of(figure).anchor
    if @is_exempt(anchor, label_values.has(figure.span)) { return none }
    box = boxes.innermost(traced.frames, figure.span.row, figure.span.start)
    Anchored { anchor: @with_singular(anchor, figure), figure, box, slot: traced.slot_of(figure) }
  })
}

// Whether a figure is in a message that the plan lists under `varies`, is in a column that has one
// for its heading, or is labeled by one that has no place for a value.
spec fn Comparison.may_vary(self, traced: Traced, figure: Figure) -> Bool {
  if traced.seats.get(figure.digits) is some(seat)
      and seat.heading is some(heading)
      and @exemptions.varying.has(heading) {
    return true
  }

  anchor = traced.owner_of(figure).anchor
  entry = anchor.entry() else return false
  @exemptions.varying.has(entry)
    and if anchor is :label(_) {
      every phrase in @book.phrases {
        if phrase.entry == entry {
          every token in phrase.wording.tokens { token is not :hole(_) }
        }
      }
    }
}

// Whether these fields have all the figures on the screens, apart from those that may vary, and no
// others. A field never mixes figures from different rows or paired columns of a table.
spec fn Comparison.is_covered_by(self, form: [Field]) -> Bool {
  (every field in form { field.figures.size == @screens.size })
    and every version, traced in @screens {
      (every figure in traced.figures {
        @may_vary(traced, figure) or any field in form { field.shows(version, figure) }
      })
        and every field in form {
          if field.figures[version] is some(figure) {
            traced.figures.has(figure) and traced.slot_of(figure) == field.slot
          }
        }
    }
}

// For each of these versions, the messages in a slot that they all show there.
fn Comparison.labels(self, slot: Slot?, versions: [Int]) -> List<Labels> {
  all = versions.map(version => {
    Labels {
      sightings: if slot is some(place) {
        @grid.cells_at(place, version).flat_map(cell => cell.sightings())
      } else {
        @screens[version].sightings
      },
      frames: @screens[version].frames,
    }
  })

  shown = all.map(labels => Set.of(labels.sightings.map(sighting => sighting.best().entry)))
  all.map(labels => {
    sightings =
      labels.sightings.filter(sighting => shown.all(entries => entries.has(sighting.best().entry)))
    Labels { ..labels, sightings }
  })
}

// Pairs each version's figures from one slot. Those that lack its row are left out meanwhile, so
// that they don't throw off the others.
fn Comparison.fields_at(self, slot: Slot?, versions: [List<Anchored>]) -> List<Field> {
  claim fields.have_all(result, versions, slot) and fields.have_only(result, versions)

  here = versions.map(figures => figures.filter(each_one => each_one.slot == slot))
  present = List
    .filled_by(here.size, version => Int(version))
    .filter(version => not (here[version].is_empty() and @grid.lacks(slot, version)))

  fields.pair_among(present, here, @labels(slot, present), slot)
}

// A table's fields come last, by row and then by column.
fn Comparison.rank(self, field: Field) -> (Int, Int) {
  for version, figure in field.figures {
    if figure is some(shown) and @screens[version].seats.get(shown.digits) is some(seat) {
      return (seat.slot.row, seat.column)
    }
  }

  (-1, 0)
}

// Pairs the figures slot by slot. Those outside a table count as one more slot.
fn Comparison.fields_of(self, versions: [List<Anchored>]) -> List<Field> {
  claim fields.have_only(result, versions)
  claim every version, figures in versions {
    every anchored in figures {
      any field in result { field.shows(version, anchored.figure) }
    }
  }

  slots = Set.of(versions.flat_map(figures => figures.map(each_one => each_one.slot))).keys()
  prove every figures in versions {
    every anchored in figures { slots.has(anchored.slot) }
  }

  unsorted = slots.flat_map(slot => @fields_at(slot, versions))
  prove fields.have_only(unsorted, versions)
  prove every slot in slots { fields.have_all(unsorted, versions, slot) }
  spec before = unsorted
  sorted = unsorted.sorted_by(field => @rank(field))
  prove every field in before { sorted.has(field) }
  prove every field in sorted { before.has(field) }
  sorted
}

fn Comparison.form(self) -> List<Field> {
  claim @is_covered_by(result)

  @fields_of(@screens.map(traced => @anchored_figures(traced)))
}

// Two dates only differ in their centuries if both write one.
spec fn are_different(ours: figures.Value, theirs: figures.Value) -> Bool {
  (:date(a), :date(b)) = (ours, theirs) else return ours != theirs
  (a.day, a.month, a.year) != (b.day, b.month, b.year)
    or (a.century is not none and b.century is not none and a.century != b.century)
}

// Whether two versions have different values or currencies in a field, or just one has a figure
// there and the other has no excuse.
spec fn Comparison.differ(self, field: Field, a: Int, b: Int) -> Bool {
  match (field.figures[a], field.figures[b]) {
    (some(ours), some(theirs)) => are_different(ours.value, theirs.value)
      or (ours.currency is not none
        and theirs.currency is not none
        and ours.currency != theirs.currency)
    (some(_), none) => not @is_excused(field, b)
    (none, some(_)) => not @is_excused(field, a)
    (none, none) => false
  }
}

// Whether, of any two versions that differ in a field, at least one is reported.
spec fn Comparison.reports_differences(self, found: [Finding], field: Field) -> Bool {
  every a, ours in @screens {
    every b, theirs in @screens {
      if @differ(field, a, b) {
        blames(found, :figure, ours.view.language) or blames(found, :figure, theirs.view.language)
      }
    }
  }
}

// How many versions have this value and currency.
spec fn backers(shown: [Figure?], ours: Figure) -> Int {
  shown.count(
    figure => figure is some(theirs)
      and theirs.value == ours.value
      and theirs.currency == ours.currency
  )
}

// Whether a language differs from some other version in a field, and isn't backed by a majority.
spec fn Comparison.stands_out(self, language: LanguageId, field: Field) -> Bool {
  any a, ours in @screens {
    ours.view.language == language
      and (any b in 0..@screens.size { @differ(field, a, b) })
      and not (field.figures[a] is some(figure)
        and 2 * backers(field.figures, figure) > @screens.size)
  }
}

spec fn Comparison.takes_part(self, field: Field, version: Int) -> Bool {
  field.figures[version] is not none or not @is_excused(field, version)
}

spec fn Comparison.is_value_of(self, shown: ValueVote, field: Field, version: Int) -> Bool {
  shown.language == @screens[version].view.language
    and shown.choice
      == field.figures[version].map(figure => compared_value(figure, field.has_short_year()))
}

spec fn Comparison.is_currency_of(self, shown: Vote<Text>, field: Field, version: Int) -> Bool {
  shown.language == @screens[version].view.language
    and field.figures[version]?.currency == shown.choice
}

// Whether a figure is this date, with a century added.
fn adds_century(figure: Figure, date: figures.Value) -> Bool {
  figure.value != date and figure.value.without_century() == date
}

spec fn Comparison.is_century_of(
  self,
  shown: ValueVote,
  field: Field,
  version: Int,
  date: figures.Value,
) -> Bool {
  field.figures[version] is some(figure)
    and adds_century(figure, date)
    and shown.language == @screens[version].view.language
    and shown.choice == figure.value
}

spec fn differ_in_currency(field: Field, a: Int, b: Int) -> Bool {
  field.figures[a]?.currency is some(ours)
    and field.figures[b]?.currency is some(theirs)
    and ours != theirs
}

// Whether two versions have this date in a field, in different centuries.
spec fn differ_in_century(field: Field, a: Int, b: Int, date: figures.Value) -> Bool {
  field.figures[a] is some(ours)
    and field.figures[b] is some(theirs)
    and adds_century(ours, date)
    and adds_century(theirs, date)
    and ours.value != theirs.value
}

spec fn Comparison.reports_centuries(
  self,
  found: [Finding],
  field: Field,
  date: figures.Value,
) -> Bool {
  every a, ours in @screens {
    every b, theirs in @screens {
      if differ_in_century(field, a, b, date) {
        blames(found, :figure, ours.view.language) or blames(found, :figure, theirs.view.language)
      }
    }
  }
}

// A version needn't write a date's century, but those that do have to agree.
fn Comparison.check_century(self, field: Field, date: figures.Value) -> List<Finding> {
  proved require field.figures.size == @screens.size
  claim are_all(result, :figure)
  claim @reports_centuries(result, field, date)
  claim every finding in result { @stands_out(finding.language, field) }

  var centuries = List<ValueVote>()
  for index, figure in field.figures {
    invariant every done in 0..index {
      if field.figures[done] is some(ours) and adds_century(ours, date) {
        any shown in centuries { @is_century_of(shown, field, done, date) }
      }
    }

    invariant centuries.size <= index and every ours: Figure {
      if adds_century(ours, date) {
        backers(field.figures[..index], ours) <= votes_for(centuries, ours.value)
      }
    }

    invariant every shown in centuries {
      any done in 0..index { @is_century_of(shown, field, done, date) }
    }

    if figure is some(shown) and adds_century(shown, date) {
      centuries.push(value_vote(@screens[index].view.language, shown, drops_century: false))
    }
  }

  prove every ours: Figure {
    if adds_century(ours, date) {
      backers(field.figures, ours) <= votes_for(centuries, ours.value)
    }
  }

  @outvoted(:figure, @place_of(field), centuries)
}

// Takes each date by itself, since versions that differ in the rest of it are reported for that.
fn Comparison.check_centuries(self, field: Field) -> List<Finding> {
  proved require field.figures.size == @screens.size
  claim are_all(result, :figure)
  claim every figure in field.figures {
    if figure is some(shown) {
      @reports_centuries(result, field, shown.value.without_century())
    }
  }

  claim every finding in result { @stands_out(finding.language, field) }

  dates = Set.of(field.figures.filter_map(figure => figure?.value.without_century())).keys()
  prove every figure in field.figures {
    if figure is some(shown) { dates.has(shown.value.without_century()) }
  }

  found = dates.flat_map(date => @check_century(field, date))
  prove every date in dates { @reports_centuries(found, field, date) }
  found
}

// Compares the values. It leaves out the centuries of dates if some version does.
fn Comparison.check_values(self, field: Field, place: Str) -> List<Finding> {
  proved require field.figures.size == @screens.size
  claim are_all(result, :figure)
  claim every a, ours in @screens {
    every b, theirs in @screens {
      if @differ(field, a, b)
          and not differ_in_currency(field, a, b)
          and not (field.has_short_year()
            and field.figures[a] is some(figure)
            and differ_in_century(field, a, b, figure.value.without_century())) {
        blames(result, :figure, ours.view.language) or blames(result, :figure, theirs.view.language)
      }
    }
  }

  claim every finding in result { @stands_out(finding.language, field) }

  drops_century = field.has_short_year()
  var values = List<ValueVote>()
  for index, figure in field.figures {
    invariant every done in 0..index {
      if @takes_part(field, done) {
        any shown in values { @is_value_of(shown, field, done) }
      }
    }

    invariant every shown in values {
      any done in 0..index {
        @takes_part(field, done) and @is_value_of(shown, field, done)
      }
    }

    if figure is none and @is_excused(field, index) { continue }
    values.push(value_vote(@screens[index].view.language, figure, drops_century))
  }

  prove every ours: Figure {
    backers(field.figures, ours) <= votes_for(values, compared_value(ours, drops_century))
  }

  // Each backer votes for its value, so a version that a majority backs isn't outvoted.
  prove every odd in values {
    if is_outvoted(odd, values) { @stands_out(odd.language, field) }
  }

  @outvoted(:figure, place, values)
}

// A version needn't name the currency, but those that do have to agree.
fn Comparison.check_currencies(self, field: Field, place: Str) -> List<Finding> {
  proved require field.figures.size == @screens.size
  claim are_all(result, :figure)
  claim every a, ours in @screens {
    every b, theirs in @screens {
      if differ_in_currency(field, a, b) {
        blames(result, :figure, ours.view.language) or blames(result, :figure, theirs.view.language)
      }
    }
  }

  claim every finding in result { @stands_out(finding.language, field) }

  var currencies = List<Vote<Text>>()
  for index, figure in field.figures {
    invariant every done in 0..index {
      if field.figures[done]?.currency is not none {
        any shown in currencies { @is_currency_of(shown, field, done) }
      }
    }

    invariant currencies.size <= index and every ours: Figure {
      if ours.currency is some(code) {
        backers(field.figures[..index], ours) <= votes_for(currencies, code)
      }
    }

    invariant every shown in currencies {
      any done in 0..index { @is_currency_of(shown, field, done) }
    }

    if figure is some(shown) and currency_vote(@screens[index].view.language, shown) is some(vote) {
      currencies.push(vote)
    }
  }

  // A version that a majority of them all backs isn't outvoted, though fewer may vote.
  prove every odd in currencies {
    if is_outvoted(odd, currencies) { @stands_out(odd.language, field) }
  }

  @outvoted(:figure, place, currencies)
}

// Whether the findings about figures are for the differences in these fields, and for nothing else.
spec fn Comparison.reports_just(self, found: [Finding], form: [Field]) -> Bool {
  (every field in form { @reports_differences(found, field) }) and every finding in found {
    if finding.kind == :figure {
      any field in form { @stands_out(finding.language, field) }
    }
  }
}

// In a table, a finding marks the whole cell.
fn Comparison.with_cell_marked(self, finding: Finding, field: Field) -> Finding {
  claim result.is_like(finding)

  slot = field.slot else return finding
  version = @screens.find_where(traced => traced.view.language == finding.language)
    else panic("a finding is about one of the screens")
  Finding { ..finding, spans: @grid.place_of_figure(slot, version, field.figures[version]) }
}

// The versions vote on a field's value, on its currency, and on any century that the first vote
// left out.
fn Comparison.check_field(self, field: Field) -> List<Finding> {
  proved require field.figures.size == @screens.size
  claim are_all(result, :figure)
  claim @reports_differences(result, field)
  claim every finding in result { @stands_out(finding.language, field) }

  place = @place_of(field)
  centuries = if field.has_short_year() { @check_centuries(field) } else { [] }
  found = @check_values(field, place) + @check_currencies(field, place) + centuries
  found.map(finding => @with_cell_marked(finding, field))
}

fn Comparison.figures(self) -> List<Finding> {
  claim are_all(result, :figure)
  claim @reports_just(result, @form())

  @form().flat_map(field => @check_field(field))
}
