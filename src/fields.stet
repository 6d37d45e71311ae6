// Pairs each figure on one version's screen with its counterparts on the others.
import ./boxes { Frame }
import ./figures { Figure, Value }
import ./phrasebook { EntryId }
import ./screen { Screen, Span }
import ./tracing { Sighting }

// What a figure belongs to. That's the same in every language, wherever the figure is drawn.
pub type Anchor =
  | wording(EntryId)            // it's part of a message's own text
  | placeholder(EntryId, Text)  // it's a value in a message
  | singular(EntryId, Text)     // it's a value of 1 in a plural form, which may be spelled out
  | label(EntryId)              // it's on a message's row
  | unlabeled

pub fn Anchor.entry(self) -> EntryId? {
  match self {
    :wording(entry) | :placeholder(entry, _) | :singular(entry, _) | :label(entry) => entry
    :unlabeled => none
  }
}

// A part of a table whose figures are only paired with each other. That's a row's cell in a paired
// column, or with no `column`, all of its other cells.
pub data Slot { row: Int, column: Int? }

// `box` is the position of the innermost one around the figure.
pub data Anchored { anchor: Anchor, figure: Figure, box: Int? = none, slot: Slot? = none }

// One place in the form, with what each version shows there. Outside a table, it has no `slot`.
pub data Field { anchor: Anchor, figures: List<Figure?>, slot: Slot? = none }

pub fn Field.has_short_year(self) -> Bool {
  @figures.any(figure => figure?.value is some(:date(date)) and date.century is none)
}

// The number of columns between two spans on one row.
fn distance(a: Span, b: Span) -> Int { max(a.start - b.end, b.start - a.end) }

// A figure's anchor, and where that stands if it's a label.
pub data Owner { anchor: Anchor, label: Span? = none }

pub fn owner_of(figure: Span, sightings: [Sighting], frames: [Frame]) -> Owner {
  box = boxes.innermost(frames, figure.row, figure.start)

  // Each candidate has a class and a distance, and the lowest wins.
  var candidates = List<(Int, Int, Owner)>()
  for sighting in sightings {
    best = sighting.best()
    spans = best.found.spans.filter(span => span.row == figure.row)
    if spans.any(span => span.contains(figure)) { return Owner { anchor: :wording(best.entry) } }
    nearest = spans.min_by(span => distance(span, figure))
    apart = if nearest is some(span) { distance(span, figure) } else { 0 }
    for filling in best.found.fillings {
      if filling.span.overlaps(figure) {
        class = if filling.is_open { 1 } else { 0 }
        candidates.push((class, apart, Owner { anchor: :placeholder(best.entry, filling.name) }))
      }
    }

    if nearest is some(span) and boxes.innermost(frames, span.row, span.start) == box {
      class = if span.start < figure.start { 2 } else { 3 }
      candidates.push((class, apart, Owner { anchor: :label(best.entry), label: span }))
    }
  }

  candidates.min_by(candidate => (candidate.0, candidate.1))?.2 else Owner { anchor: :unlabeled }
}

pub fn anchor_of(figure: Span, sightings: [Sighting], frames: [Frame]) -> Anchor {
  owner_of(figure, sightings, frames).anchor
}

// Whether no wall, and no gap of two spaces or more, parts a figure from the next on its row. The
// padding beside a currency isn't a gap.
fn are_joined(screen: Screen, first: Figure, second: Figure) -> Bool {
  end = if first.currency is none { first.span.end } else { first.extent.end }
  start = if second.currency is none { second.span.start } else { second.extent.start }
  screen.phrase_end(first.span.row, end) >= start
}

// Of the figures that a label has, in reading order, returns the nearest and those joined to it.
// Of two that are equally near, the one after the label is its value.
pub fn value_of_label(screen: Screen, label: Span, figures: [Figure]) -> [Figure] {
  nearest = figures.find_min_by(figure => (distance(label, figure.extent), -figure.extent.start))
  var start = nearest else return []
  var end = start + 1
  while start > 0 and are_joined(screen, figures[start - 1], figures[start]) { start -= 1 }
  while end < figures.size and are_joined(screen, figures[end - 1], figures[end]) { end += 1 }
  figures[start..end]
}

// The messages on one screen that every version shows. Any other may be a name, or may be on the
// other screens untraced, so only these can tell that a figure is in the wrong place.
pub data Labels { sightings: List<Sighting> = [], frames: List<Frame> = [] }

fn Labels.at(self, figure: Span) -> EntryId? { anchor_of(figure, @sightings, @frames).entry() }

// The label that a figure is at, or else the one that it may have wrapped from.
fn Labels.at_or_above(self, figure: Span) -> Anchor {
  for row in reverse 0..=figure.row {
    if @at(Span { ..figure, row }) is some(entry) { return :label(entry) }
  }

  :unlabeled
}

// Whether two versions have this field's figures at different labels.
fn Field.mixes(self, labels: [Labels]) -> Bool {
  var entries = Set<EntryId>()
  for version, figure in @figures {
    if figure is some(shown) and labels[version].at(shown.span) is some(entry) {
      entries.add(entry)
    }
  }

  entries.size > 1
}

pub spec fn Field.shows(self, version: Int, figure: Figure) -> Bool {
  0 <= version < @figures.size and @figures[version] == figure
}

spec fn times_paired(fields: [Field], version: Int, figure: Figure) -> Int {
  fields.count(field => field.shows(version, figure))
}

spec fn times_shown(figures: [Anchored], figure: Figure) -> Int {
  figures.count(each_one => each_one.figure == figure)
}

spec fn have_width(fields: [Field], width: Int) -> Bool {
  every field in fields { field.figures.size == width }
}

// Whether the fields have each version's figures in that version's place, with none left out, used
// twice or made up.
spec fn are_made_of(fields: [Field], versions: [List<Anchored>]) -> Bool {
  have_width(fields, versions.size) and every version, figures in versions {
    every figure: Figure {
      times_paired(fields, version, figure) == times_shown(figures, figure)
    }
  }
}

// The first figure of each version makes a field, then the second of each, and so on.
fn pair_in_order(versions: [List<Anchored>]) -> List<Field> {
  claim are_made_of(result, versions)

  count = versions.map(figures => figures.size).max() else 0
  fields = List.filled_by(count, index => {
    shown = versions.filter_map(figures => try figures.get(index))
    anchor = shown.first_where(each_one => each_one.anchor != :unlabeled)?.anchor else :unlabeled
    Field { anchor, figures: versions.map(figures => figures.get(index)?.figure) }
  })

  prove every version, figures in versions {
    every figure: Figure {
      times_paired(fields, version, figure) == times_shown(figures, figure)
    }
  } by {
    count_in_order(fields, version, figures, figure)
  }

  fields
}

proof fn count_in_order(fields: [Field], version: Int, figures: [Anchored], figure: Figure) {
  require figures.size <= fields.size
  require every index, field in fields {
    field.shows(version, figure) == (index < figures.size and figures[index].figure == figure)
  }

  claim times_paired(fields, version, figure) == times_shown(figures, figure)

  if fields.size > 0 {
    size = fields.size - 1
    count_in_order(fields[..size], version, figures[..min(size, figures.size)], figure)
  }
}

// For when some version lacks a figure. Those that every version shows are paired first, so that
// the missing one doesn't throw off all that follow it.
fn pair_by_value(versions: [List<Anchored>]) -> List<Field> {
  claim are_made_of(result, versions)

  var fields = List<Field>(), rest = copy versions
  for wanted in versions[0] {
    invariant rest.size == versions.size and have_width(fields, versions.size)
    invariant every version in 0..versions.size {
      every figure: Figure {
        times_paired(fields, version, figure) + times_shown(rest[version], figure)
          == times_shown(versions[version], figure)
      }
    }

    places = rest.filter_map(figures => {
      figures.find_where(each_one => each_one.figure.value.matches(wanted.figure.value))
    })

    if places.size < rest.size { continue }
    var figures = List<Figure?>()
    for version, place in places { figures.push(rest[version].remove(place).figure) }
    fields.push(Field { anchor: wanted.anchor, figures })
  }

  fields + pair_in_order(rest)
}

// Gives each figure the place of one in `model`: one with its value, or else the first that's free.
fn lined_up(figures: [Anchored], model: [Anchored]) -> List<Figure?> {
  proved require figures.size <= model.size
  claim result.size == model.size
  claim every figure: Figure {
    result.count(place => place == figure) == times_shown(figures, figure)
  }

  var rest = copy figures, places = List<Figure?>()
  for done, wanted in model {
    invariant places.size == done
      and places.count(place => place is not none) + rest.size == figures.size
    invariant every figure: Figure {
      places.count(place => place == figure) + times_shown(rest, figure)
        == times_shown(figures, figure)
    }

    same = rest.find_where(each_one => each_one.figure.value.matches(wanted.figure.value))
    places.push(if same is some(index) { rest.remove(index).figure } else { none })
  }

  for index in 0..places.size {
    invariant places.size == model.size
      and places.count(place => place is not none) + rest.size == figures.size
    invariant rest.is_empty() or every at in 0..index { places[at] is not none }
    invariant every figure: Figure {
      places.count(place => place == figure) + times_shown(rest, figure)
        == times_shown(figures, figure)
    }

    if places[index] is none and not rest.is_empty() { places[index] = rest.remove(0).figure }
  }

  places
}

// For a message's own figures and a singular's 1, which a translator may reorder or spell out.
fn pair_with_fullest(versions: [List<Anchored>]) -> List<Field> {
  claim are_made_of(result, versions)

  fullest = versions.max_by(figures => figures.size) else return []
  columns = versions.map(figures => lined_up(figures, fullest))
  List.filled_by(fullest.size, index => {
    Field { anchor: fullest[index].anchor, figures: columns.map(places => places[index]) }
  })
}

// The figures that have one anchor, for each version.
type Group = List<List<Anchored>>

spec fn times_grouped(groups: [Group], version: Int, figure: Figure) -> Int {
  groups.sum(group => times_shown(group.get(version) else [], figure))
}

fn group_by_anchor(versions: [List<Anchored>]) -> Map<Anchor, Group> {
  claim every _, group in result { group.size == versions.size }
  claim every version, figures in versions {
    every figure: Figure {
      times_grouped(result.values(), version, figure) == times_shown(figures, figure)
    }
  }

  var groups = Map<Anchor, Group>()
  for version, figures in versions {
    invariant every _, group in groups { group.size == versions.size }
    invariant every other in 0..versions.size {
      every figure: Figure {
        times_grouped(groups.values(), other, figure)
          == if other < version { times_shown(versions[other], figure) } else { 0 }
      }
    }

    for done, anchored in figures {
      invariant every _, group in groups { group.size == versions.size }
      invariant every other in 0..versions.size {
        every figure: Figure {
          times_grouped(groups.values(), other, figure)
            == if other < version {
              times_shown(versions[other], figure)
            } else if other == version {
              times_shown(figures[..done], figure)
            } else {
              0
            }
        }
      }

      groups.get_or_insert(anchored.anchor, List.filled(versions.size, []))[version].push(anchored)
    }
  }

  groups
}

fn are_equally_many(group: Group) -> Bool { group.all(figures => figures.size == group[0].size) }

fn pair_loosely(versions: [List<Anchored>]) -> List<Field> {
  claim are_made_of(result, versions)

  // Pairing by value can't see a swap, so it's kept for screens that already differ.
  if are_equally_many(versions) { pair_in_order(versions) } else { pair_by_value(versions) }
}

fn pair_within_anchors(versions: [List<Anchored>]) -> List<Field> {
  claim are_made_of(result, versions)

  groups = group_by_anchor(versions).values()
  var fields = List<Field>()
  for index, group in groups {
    invariant every version in 0..versions.size {
      every figure: Figure {
        times_paired(fields, version, figure) == times_grouped(groups[..index], version, figure)
      }
    }

    fields.append(pair_loosely(group))
  }

  fields
}

fn relabeled(figures: [Anchored], labels: Labels) -> List<Anchored> {
  claim every figure: Figure { times_shown(result, figure) == times_shown(figures, figure) }

  figures.map(each_one => Anchored { ..each_one, anchor: labels.at_or_above(each_one.figure.span) })
}

// For the figures whose anchor has more of them in one version than in another, as when a value
// wraps. They're paired as one list, unless that would match figures at two labels.
fn pair_leftovers(versions: [List<Anchored>], labels: [Labels]) -> List<Field> {
  claim are_made_of(result, versions)

  pooled = pair_loosely(versions)
  if not pooled.any(field => field.mixes(labels)) { return pooled }

  pair_within_anchors(List.filled_by(versions.size, at => relabeled(versions[at], labels[at])))
}

// Takes each version's figures in reading order, and its labels.
pub fn pair(versions: [List<Anchored>], labels: [Labels]) -> List<Field> {
  claim are_made_of(result, versions)

  by_anchor = group_by_anchor(versions)
  (anchors, groups) = (by_anchor.keys(), by_anchor.values())
  var fields = List<Field>(), unpaired = List.filled(versions.size, List<Anchored>())
  for index, group in groups {
    invariant unpaired.size == versions.size and have_width(fields, versions.size)
    invariant every version in 0..versions.size {
      every figure: Figure {
        times_paired(fields, version, figure) + times_shown(unpaired[version], figure)
          == times_grouped(groups[..index], version, figure)
      }
    }

    if anchors[index] is :wording(_) | :singular(_, _) {
      fields.append(pair_with_fullest(group))
    } else if are_equally_many(group) {
      fields.append(pair_in_order(group))
    } else {
      for version, figures in group { unpaired[version].extend(figures) }
    }
  }

  fields + pair_leftovers(unpaired.map(figures => in_reading_order(figures)), labels)
}

// Whether the fields have every figure that's in this slot, in its version's place.
pub spec fn have_all(fields: [Field], versions: [List<Anchored>], slot: Slot?) -> Bool {
  every version, figures in versions {
    every anchored in figures {
      if anchored.slot == slot {
        any field in fields { field.shows(version, anchored.figure) }
      }
    }
  }
}

// Whether each field has only the versions' own figures, from its own slot.
pub spec fn have_only(fields: [Field], versions: [List<Anchored>]) -> Bool {
  every field in fields {
    field.figures.size == versions.size and every version, figures in versions {
      if field.figures[version] is some(figure) {
        any anchored in figures { anchored.figure == figure and anchored.slot == field.slot }
      }
    }
  }
}

// Pairs one slot's figures among just the `present` versions, and takes the labels of those.
pub fn pair_among(
  present: [Int],
  versions: [List<Anchored>],
  labels: [Labels],
  slot: Slot?,
) -> List<Field> {
  proved require every version, figures in versions {
    if figures.size > 0 { present.has(version) }
  }

  proved require every figures in versions {
    every anchored in figures { anchored.slot == slot }
  }

  claim have_all(result, versions, slot) and have_only(result, versions)

  chosen = present.map(version => versions[version])
  narrow = pair(chosen, labels)
  prove every index, figures in chosen {
    every anchored in figures {
      any field in narrow { field.shows(index, anchored.figure) }
    }
  }

  prove every field in narrow {
    every index, figures in chosen {
      if field.figures[index] is some(figure) {
        any anchored in figures { anchored.figure == figure }
      }
    }
  }

  wide = narrow.map(field => field.widened(present, versions.size, slot))
  prove every version, figures in versions {
    if present.find(version) is some(index) {
      chosen[index] == figures
        and every at, field in narrow { wide[at].figures[version] == field.figures[index] }
    } else {
      figures.size == 0
    }
  }

  wide
}

fn Field.widened(self, present: [Int], width: Size, slot: Slot?) -> Field {
  claim result.slot == slot and result.figures.size == width
  claim every version in 0..width {
    if present.find(version) is some(index) {
      index < @figures.size and result.figures[version] == @figures[index]
    } else {
      result.figures[version] is none
    }
  }

  figures = List.filled_by(width, version => @figures[try present.find(version)])
  Field { anchor: @anchor, figures, slot }
}

// Goes box by box, since text may wrap in one and not in the one beside it.
fn in_reading_order(figures: [Anchored]) -> List<Anchored> {
  claim every figure: Figure { times_shown(result, figure) == times_shown(figures, figure) }

  figures.sorted_by(
    each_one => (each_one.box else -1, each_one.figure.span.row, each_one.figure.span.start)
  )
}

spec fn is_lone_dissent<T: Exact>(values: [T], odd: Int) -> Bool {
  values.size >= 3 and every a in 0..values.size {
    every b in 0..values.size {
      if a != b { (values[a] == values[b]) == (a != odd and b != odd) }
    }
  }
}

// Says of each version whether it's out of line. That's every version that isn't in a majority.
pub fn odd_ones_out<T: Equal>(values: [T]) -> List<Bool> {
  claim result.size == values.size

  // If two versions differ, at least one of them is marked.
  claim every a in 0..values.size {
    every b in 0..values.size {
      if values[a] != values[b] { result[a] or result[b] }
    }
  }

  // A version is only marked if another one differs from it.
  claim every a in 0..values.size {
    if result[a] {
      any other in values { other != values[a] }
    }
  }

  // It's spared just when more than half of the versions show what it does.
  claim every a in 0..values.size {
    result[a] != (2 * values.count(other => other == values[a]) > values.size)
  }

  // If one version differs from two or more that all agree, it alone is marked.
  claim every odd in 0..values.size {
    if is_lone_dissent(values, odd) {
      every a in 0..values.size { result[a] == (a == odd) }
    }
  }

  values.map(value => 2 * values.count(other => other == value) <= values.size)
}
