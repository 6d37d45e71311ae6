// Compares the screens that the versions showed at one step.
part comparing_figures, comparing_tables, comparing_votes

import ./boxes { Edge, Frame }
import ./fields { Anchor, Anchored, Field, Labels, Slot }
import ./figures { Figure }
import ./findings { Finding, Kind }
import ./grids { Grid, Seat }
import ./menus
import ./phrasebook { EntryId, LanguageId, Phrasebook }
import ./plan { Exemptions }
import ./screen { Span }
import ./tables
import ./tracing { Reading, Sighting }
import ./view { View }

// A version's screen, with all that has been recognized on it. Its `figures` are read across wraps.
data Traced {
  view: View,
  sightings: List<Sighting>,
  figures: List<Figure>,
  frames: List<Frame>,
  seats: Map<Span, Seat>,
}

type Comparison {
  book: read Phrasebook,
  exemptions: read Exemptions,
  screens: List<Traced>,
  grid: Grid,
}

fn Comparison.name(self, entry: EntryId) -> Text { "\"{@book.entries[entry].name}\"" }

fn Comparison.others(self, traced: Traced) -> List<Traced> {
  @screens.filter(other => other.view.language != traced.view.language)
}

fn Traced.quote(self, reading: Reading) -> Text { @view.screen.passage(reading.found.spans) }

spec fn are_all(found: [Finding], kind: Kind) -> Bool {
  every finding in found { finding.kind == kind }
}

fn Comparison.clipped(self, traced: Traced) -> List<Finding> {
  claim are_all(result, :clipped)

  traced.sightings.filter_map(sighting => {
    best = sighting.best()
    if best.found.cut is none { return none }
    text = "\"{@book.phrases[best.phrase].text}\" is cut off after \"{traced.quote(best)}\""
    Finding { language: traced.view.language, kind: :clipped, text, spans: best.found.spans }
  })
}

// Whether a finding's language has neither the words that it marks on the screen, nor those that it
// quotes, for any entry.
spec fn marks_foreign_text(book: Phrasebook, view: View, finding: Finding) -> Bool {
  finding.language == view.language and any quoted in book.phrases {
    finding.text.starts_with("\"{quoted.text}\" is the ") and every own in book.phrases {
      if own.language == view.language {
        own.text != quoted.text
          and own.text != phrasebook.one_line(view.screen.passage(finding.spans))
      }
    }
  }
}

// The likeliest reading doesn't settle this. "Total…" reads best as a longer message that was cut
// off, which may be another language's, though this one has "Total".
fn Comparison.is_foreign(self, traced: Traced, sighting: Sighting) -> Bool {
  language = traced.view.language
  sighting.readings.all(reading => @book.is_untranslated(@book.phrases[reading.phrase], language))
    and not @book.has_text(language, phrasebook.one_line(traced.quote(sighting.best())))
}

fn Comparison.untranslated(self, traced: Traced) -> List<Finding> {
  claim are_all(result, :untranslated)
  claim every finding in result { marks_foreign_text(@book, traced.view, finding) }

  language = traced.view.language
  traced.sightings.filter_map(sighting => {
    best = sighting.best()
    phrase = @book.phrases[best.phrase]
    if not @is_foreign(traced, sighting) or @exemptions.data.has(traced.quote(best)) { return none }

    origin = if phrase.language is some(other) { @book.languages[other] } else { "source" }
    cause = if @book.has_translation(best.entry, language) {
      "whose translation isn't being used"
    } else {
      "which has no translation"
    }

    text = "\"{phrase.text}\" is the {origin} text of {@name(best.entry)}, {cause}"
    Finding { language, kind: :untranslated, text, spans: best.found.spans }
  })
}

// The versions that show a message by itself, and not among other words, where it may be data.
fn Comparison.showing(self, entry: EntryId) -> List<Text> {
  @screens.filter_map(traced => {
    is_shown =
      traced.sightings.any(sighting => sighting.stands_alone and sighting.best().entry == entry)
    if is_shown { @book.languages[traced.view.language] } else { none }
  })
}

// Joins names as in "de, it and rm".
fn listed(names: [Text]) -> Text {
  if names.size < 2 { return names.join("") }
  "{names[..names.size - 1].join(", ")} and {names[names.size - 1]}"
}

// Messages that two other versions show, or the only other one. They may be cut beyond recognition
// here, or garbled.
fn Comparison.missing(self, traced: Traced) -> List<Finding> {
  claim are_all(result, :missing)

  language = traced.view.language
  seen = @screens.flat_map(other => other.sightings.map(sighting => sighting.best().entry))
  Set.of(seen).keys().filter_map(entry => {
    if traced.sightings.any(sighting => sighting.may_be(entry)) { return none }
    if not @book.is_traceable(entry, language) { return none }

    names = @showing(entry)
    if names.is_empty() { return none }
    place = if names.size == @screens.size - 1 {
      "every other screen"
    } else if names.size >= 2 {
      "the screens of {listed(names)}"
    } else {
      return none
    }

    Finding { language, kind: :missing, text: "{@name(entry)} is on {place}, but not on this one" }
  })
}

fn Comparison.clashes(self, traced: Traced) -> List<Finding> {
  claim are_all(result, :shortcut)

  items = menus.items_on(@book, traced.view.screen, traced.sightings)
  clashing = items.filter(item => items.any(other => item.clashes_with(other)))
  clashing.group_by(item => (item.box, item.key)).values().map(group => Finding {
    language: traced.view.language,
    kind: :shortcut,
    text: "{group.map(item => "\"{item.text}\"").join(" and ")} have the same key, {group[0].key}",
    spans: group.flat_map(item => item.spans),
  })
}

// A box whose left corners are overwritten isn't recognized as one, so it's missed by its absence.
fn Comparison.lost_boxes(self, traced: Traced) -> List<Finding> {
  claim are_all(result, :border)

  expected = @others(traced).map(other => other.frames.size).min() else return []
  if traced.frames.size >= expected { return [] }
  text = "a box that every other screen has is absent here, or has lost a left corner"
  [Finding { language: traced.view.language, kind: :border, text }]
}

// Text in a box's edge is a caption if every version has some there. At the top, where it's the
// title, one other version is enough.
fn Comparison.overflows(self, traced: Traced, box: Int) -> List<Span> {
  var others = List<Map<Edge, Span?>>()
  for other in @screens {
    if other.view.language != traced.view.language and other.frames.size == traced.frames.size {
      others.push(boxes.text_in_edges(other.view.screen, other.frames, box))
    }
  }

  boxes.text_in_edges(traced.view.screen, traced.frames, box).filter_map((edge, text) => {
    plain = others.count(edges => edges.get(edge) is some(none))
    if plain > 0 and (edge != :top or plain == others.size) { text } else { none }
  })
}

fn Comparison.borders(self, traced: Traced) -> List<Finding> {
  claim are_all(result, :border)

  var found = @lost_boxes(traced)
  screen = traced.view.screen
  for index, frame in traced.frames {
    spans = boxes.damage(screen, traced.frames, index) + @overflows(traced, index)
    first = spans.map(span => span.row).min() else continue
    problem = if frame.right == screen.columns or frame.bottom == screen.rows.size {
      "runs off the screen"
    } else {
      "is broken on row {first + 1}"
    }

    text = "the box at row {frame.top + 1}, column {frame.left + 1} {problem}"
    found.push(Finding { language: traced.view.language, kind: :border, text, spans })
  }

  found
}

// The messages on each screen, and the grid of their tables.
fn sightings_and_grid(
  book: Phrasebook,
  views: [View],
  exemptions: Exemptions,
  frames: [List<Frame>],
  key_heading: EntryId?,
) -> (List<List<Sighting>>, Grid) {
  entry = key_heading else return (tracing.trace(book, views), Grid {})
  (sightings, shown) = tables.trace_all(book, views, frames, entry)
  (sightings, Grid(book, exemptions, views, shown, entry))
}

fn Comparison.new(
  book: Phrasebook,
  views: [View],
  exemptions: Exemptions,
  key_heading: EntryId?,
) -> Comparison {
  claim identical(result.book, book) and result.exemptions == exemptions
  claim result.screens.size == views.size
  claim every index, traced in result.screens {
    traced.view == views[index]
      and traced.figures == tracing.figures_across_wraps(traced.view, traced.sightings)
  }

  frames = views.map(view => boxes.find(view.screen))
  (sightings, grid) = sightings_and_grid(book, views, exemptions, frames, key_heading)
  screens = List.filled_by(views.size, index => {
    Traced {
      view: views[index],
      sightings: sightings[index],
      figures: tracing.figures_across_wraps(views[index], sightings[index]),
      frames: frames[index],
      seats: grid.seats(index),
    }
  })

  Comparison { book, exemptions, screens, grid }
}

// All that's wrong with one screen, apart from its figures.
fn Comparison.wording_and_layout(self, traced: Traced) -> List<Finding> {
  claim every finding in result {
    finding.kind != :figure
      and if finding.kind == :untranslated { marks_foreign_text(@book, traced.view, finding) }
  }

  @clipped(traced) + @borders(traced) + @clashes(traced) + @untranslated(traced) + @missing(traced)
}

// A finding for each place where something is wrong.
fn Comparison.findings(self) -> List<Finding> {
  claim @reports_just(result, @form())
  claim @reports_absences(result)
  claim every finding in result {
    if finding.kind == :untranslated {
      any traced in @screens { marks_foreign_text(@book, traced.view, finding) }
    }
  }

  @figures() + @rows() + @screens.flat_map(traced => @wording_and_layout(traced))
}

// Whether a version is reported doesn't depend on the order of the findings, or on their places.
proof fn Comparison.is_reported_alike(self, found: [Finding], merged: [Finding], form: [Field]) {
  require every field in form { field.figures.size == @screens.size }
  require every given in found {
    any kept in merged { kept.is_like(given) }
  }

  require every kept in merged {
    any given in found { kept.is_like(given) }
  }

  claim if @reports_just(found, form) { @reports_just(merged, form) }
  claim if @reports_absences(found) { @reports_absences(merged) }
}

// If the screens show a table, `key_heading` is the one over its key column.
pub fn compare(
  book: Phrasebook,
  views: [View],
  exemptions: Exemptions,
  key_heading: EntryId? = none,
) -> List<Finding> {
  spec comparison = Comparison(book, views, exemptions, key_heading)

  // Every figure is in a field, and a version is reported just where the fields differ.
  claim comparison.is_covered_by(comparison.form())
  claim comparison.reports_just(result, comparison.form())

  // A table's row is never in one version and absent from another without a finding.
  claim comparison.reports_absences(result)

  // Text that a language has is never called untranslated.
  claim every finding in result {
    if finding.kind == :untranslated {
      any place in comparison.findings() {
        finding.is_like(place) and any view in views { marks_foreign_text(book, view, place) }
      }
    }
  }

  found = Comparison(book, views, exemptions, key_heading).findings()
  merged = findings.merged(found)
  proof comparison.is_reported_alike(found, merged, comparison.form())
  merged
}
