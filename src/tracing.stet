// Decides which catalog entries the text on a screen came from.
//
// One screen often leaves that open. Two entries may have the same text, and a clipped label may
// look like data. So each screen is traced alone first, and then again in the light of the others.
part tracing_items

import unicode
import ./figures { Figure }
import ./matching { Filling, Match }
import ./phrasebook { EntryId, LanguageId, Phrase, PhraseId, Phrasebook }
import ./screen { Cell, Screen, Span }
import ./view { View }
import ./wrapping

pub data Reading { phrase: PhraseId, entry: EntryId, found: Match }

// A piece of text on a screen. `readings` has every way to explain all of it, the likeliest first.
// It stands alone unless it's among other words, where it may just be part of someone's data.
// `marked` has the readings whose key the screen marks, from any catalog.
pub data Sighting { readings: List<Reading>, stands_alone: Bool = true, marked: List<Reading> = [] }
  where readings.size > 0

pub fn Sighting.best(self) -> read Reading { @readings[0] }

pub fn Sighting.may_be(self, entry: EntryId) -> Bool {
  @readings.any(reading => reading.entry == entry)
}

// All of a view's figures, with those in these messages read as they would be if none had wrapped.
pub fn figures_across_wraps(view: View, sightings: [Sighting]) -> List<Figure> {
  wraps = sightings.flat_map(sighting => sighting.best().found.wraps)
  wrapping.rejoined(view.screen, view.notation, view.figures_by_row, wraps)
}

pub fn Reading.start(self) -> Span { @found.spans[0] }

fn Reading.is_in(self, book: Phrasebook, language: LanguageId) -> Bool {
  book.phrases[@phrase].language == language
}

// The more of the screen that a reading explains, the better it is.
fn Reading.weight(self) -> Int {
  @found.chars + if @found.has_dots { 1 } else { 0 }
}

const min_clipped_letters = 3

// Whether the screen alone shows that a message was cut, and isn't data that begins like one.
fn Reading.is_convincing(self) -> Bool {
  match @found.cut else return true {
    :ellipsis | :leader => true
    :wall_in_word => @found.letters >= 8
    :wall => @found.letters >= 16
    :other => false
  }
}

fn find_readings(book: Phrasebook, view: View) -> List<Reading> {
  var readings = List<Reading>()
  for row, cells in view.screen.rows {
    for column, cell in cells {
      for id in book.starting_with(cell.char) {
        phrase = book.phrases[id]
        found = matching.match_at(view, phrase.wording, row, column) else continue
        if found.cut is none or found.letters >= min_clipped_letters {
          readings.push(Reading { phrase: id, entry: phrase.entry, found })
        }
      }
    }
  }

  own = readings
    .filter(reading => reading.is_in(book, view.language) and reading.found.cut is none)
    .map(reading => reading.found.spans)

  // The version's own messages, side by side, may happen to spell one of another language's. But a
  // reading of just the same text stays, since it ranks lower and may still name the right entry.
  readings.filter(reading => {
    spans = reading.found.spans
    reading.is_in(book, view.language)
      or own.has(spans)
      or not spans.all(span => are_letters_covered(view.screen, span, own))
  })
}

fn are_letters_covered(screen: Screen, span: Span, texts: [List<Span>]) -> Bool {
  every column in span.start..span.end {
    not screen.is_letter(span.row, column) or texts.any(text => {
      text.any(part => part.contains(Span.of_cell(span.row, column)))
    })
  }
}

// Where another version seems to show an entry, and in which words.
data Hint { span: Span, text: Text }

// `hints` and `texts` are from the other versions' screens. `missing` says how many more times an
// entry should be on this one than it has been found. `sought` is the entry that a task waits for.
// `expects_any` is for a table's headings, which may all be untranslated and side by side.
data Evidence {
  hints: List<Map<EntryId, List<Hint>>> = [],
  texts: List<Text> = [],
  missing: Map<EntryId, Int> = Map(),
  sought: EntryId? = none,
  expects_any: Bool = false,
}

// How far a reading is from the nearest place where each other version shows its entry, in all.
fn Evidence.doubt(self, reading: Reading, screen: Screen) -> Int {
  here = reading.start()
  nowhere = screen.rows.size * screen.columns
  @hints.sum(version => {
    hints = version.get(reading.entry) else return nowhere
    distances = hints.map(hint => {
      (hint.span.row - here.row).abs() * screen.columns + (hint.span.start - here.start).abs()
    })

    distances.min() else nowhere
  })
}

// Data is the same in every version, so an entry that another shows in other words is a message.
fn Evidence.vouches_for(self, phrase: Phrase) -> Bool {
  @sought == phrase.entry or @hints.any(version => {
    version.get(phrase.entry) is some(hints) and hints.any(hint => hint.text != phrase.text)
  })
}

// Whether every other screen has this text with the same words beside it, as it would a name.
fn Evidence.repeats(self, screen: Screen, span: Span) -> Bool {
  var start = span.start, end = span.end
  if screen.is_letter(span.row, start - 2) { start -= 1 }
  while screen.is_letter(span.row, start - 1) { start -= 1 }
  if screen.is_letter(span.row, end + 1) { end += 1 }
  while screen.is_letter(span.row, end) { end += 1 }
  words = screen.text_in(Span { row: span.row, start, end })
  not @texts.is_empty() and @texts.all(text => text.contains(words))
}

// Lower is likelier. The version's own words come before anything that the other screens suggest.
fn rank(book: Phrasebook, view: View, evidence: Evidence, reading: Reading) -> [Int; 6] {
  [
    -reading.weight(),
    if reading.is_in(book, view.language) { 0 } else { 1 },
    evidence.doubt(reading, view.screen),
    if reading.found.cut is none { 0 } else { 1 },
    -reading.found.chars,
    reading.key_look(view.screen).rank,
  ]
}

// Whether a word that isn't one of `known` adjoins the given end of a span.
fn has_stray_word(screen: Screen, known: [Span], row: Int, last: Int, step: Int) -> Bool {
  joint = screen.char_at(row, last + step)
  word = last + 2 * step
  cell = Span.of_cell(row, word)
  screen.is_letter(row, last)
    and screen.is_letter(row, word)
    and (joint.is_space() or joint is '-' | '\'' | '’' | '.' | '@' | '/' | '_')
    and not screen.is_break(row, last + step)
    and not known.any(span => span.contains(cell))
}

// With fewer letters, as in "%s von %s", the words around a message can't be assumed to be its
// values.
const min_telling_letters = 6

fn stands_alone(screen: Screen, expected: [Span], found: Match) -> Bool {
  var known = copy expected
  if found.letters >= min_telling_letters {
    known.append(found.fillings.map(filling => filling.span))
  }

  first = found.spans[0]
  last = found.spans[found.spans.size - 1]
  not has_stray_word(screen, known, first.row, first.start, -1)
    and not has_stray_word(screen, known, last.row, last.end - 1, 1)
}

// Gives each piece of text to the likeliest reading of it, along with the others of just that text.
// A reading that isn't convincing only counts as often as the evidence misses its entry.
fn pick_readings(
  book: Phrasebook,
  view: View,
  readings: [Reading],
  evidence: Evidence,
) -> List<Sighting> {
  plausible =
    readings.filter(reading => reading.is_convincing() or evidence.missing.has(reading.entry))
  var sightings = List<Sighting>(), missing = copy evidence.missing
  for reading in plausible.sorted_by(each_one => rank(book, view, evidence, each_one)) {
    spans = reading.found.spans
    taken = sightings.find_where(sighting => sighting.overlaps(spans))
    if taken is some(index) {
      if sightings[index].best().found.spans == spans { sightings[index].readings.push(reading) }
    } else if reading.is_convincing() {
      sightings.push(Sighting { readings: [reading] })
    } else if edit missing.get(reading.entry) is some(count) and count > 0 {
      count -= 1
      sightings.push(Sighting { readings: [reading] })
    }
  }

  sightings
}

// The text that isn't a stray word if it's beside a message. That's the version's own messages,
// unless the evidence expects any.
fn expected_text(
  book: Phrasebook,
  view: View,
  sightings: [Sighting],
  evidence: Evidence,
) -> List<Span> {
  sightings.flat_map(sighting => {
    best = sighting.best()
    if evidence.expects_any {
      return best.found.spans + best.found.fillings.map(filling => filling.span)
    }

    if best.is_in(book, view.language) { best.found.spans } else { [] }
  })
}

// A language's own text is only a fallback for an entry that the language doesn't translate.
fn Sighting.drop_false_friends(edit self, book: Phrasebook, language: LanguageId) {
  if not @best().is_in(book, language) { return }
  @readings = @readings.filter(reading => {
    reading.is_in(book, language) or not book.has_translation(reading.entry, language)
  })
}

// Among other words, another language's word or the start of a message is most likely a name. But a
// name has no mark on a key.
fn Sighting.is_likely_name(self, book: Phrasebook, view: View, evidence: Evidence) -> Bool {
  best = @best()
  is_own = best.is_in(book, view.language)
  if @stands_alone or (best.is_convincing() and (is_own or @has_marked_key())) { return false }
  is_backed = is_own or evidence.vouches_for(book.phrases[best.phrase])
  not is_backed or evidence.repeats(view.screen, best.start())
}

// The messages that a screen is taken to show, in reading order.
fn sightings_from(
  book: Phrasebook,
  view: View,
  readings: [Reading],
  evidence: Evidence,
) -> List<Sighting> {
  var sightings = pick_readings(book, view, readings, evidence)
  expected = expected_text(book, view, sightings, evidence)
  for edit sighting in sightings {
    sighting.stands_alone = stands_alone(view.screen, expected, sighting.best().found)

    // A reading that's about to be dropped may still be the one whose key is marked.
    sighting.marked = sighting.marked_readings(view.screen)
    sighting.drop_false_friends(book, view.language)
  }

  sightings.retain(sighting => not sighting.is_likely_name(book, view, evidence))
  sightings.sorted_by(sighting => (sighting.best().start().row, sighting.best().start().start))
}

// The readings that one screen gives no reason to prefer each other to.
fn Sighting.ties(self, book: Phrasebook) -> List<Reading> {
  best = @best()
  @readings.filter(reading => {
    (reading.found.cut == best.found.cut or best.found.has_dots)
      and book.phrases[reading.phrase].language == book.phrases[best.phrase].language
  })
}

fn hints_from(book: Phrasebook, sightings: [Sighting]) -> Map<EntryId, List<Hint>> {
  var hints = Map<EntryId, List<Hint>>()
  for sighting in sightings {
    for reading in sighting.ties(book) {
      hint = Hint { span: reading.start(), text: book.phrases[reading.phrase].text }
      hints.get_or_insert(reading.entry, []).push_unique(hint)
    }
  }

  hints
}

// Traces the screens that several versions showed at one step. Returns a list for each.
pub fn trace(book: Phrasebook, views: [View]) -> List<List<Sighting>> {
  readings = views.map(view => find_readings(book, view))
  texts = views.map(view => view.screen.text())
  hints = List.filled_by(views.size, index => {
    hints_from(book, sightings_from(book, views[index], readings[index], Evidence {}))
  })

  List.filled_by(views.size, index => {
    others = hints[..index] + hints[index + 1..]
    var missing = Map<EntryId, Int>()
    for version in others {
      for entry, places in version {
        shortfall = places.size - (hints[index].get(entry)?.size else 0)
        if shortfall > (missing.get(entry) else 0) { missing[entry] = shortfall }
      }
    }

    evidence = Evidence { hints: others, texts: texts[..index] + texts[index + 1..], missing }
    sightings_from(book, views[index], readings[index], evidence)
  })
}

// The readings of one screen by itself. Since nothing else backs them up, a text that just stops
// short has to have half of its message's letters.
fn lone_readings(book: Phrasebook, view: View) -> List<Reading> {
  find_readings(book, view).filter(reading => {
    reading.is_convincing()
      or 2 * reading.found.letters >= book.phrases[reading.phrase].wording.letter_count()
  })
}

fn Evidence.seeking(entry: EntryId) -> Evidence {
  Evidence { missing: Map.of_pairs([(entry, 1)]), sought: entry }
}

// Traces one screen that should show an entry.
pub fn look_for(book: Phrasebook, view: View, entry: EntryId) -> List<Sighting> {
  sightings_from(book, view, lone_readings(book, view), Evidence.seeking(entry))
}

// The same, but it takes any other message to be expected too, as a table's headings are.
pub fn look_for_any(book: Phrasebook, view: View, entry: EntryId) -> List<Sighting> {
  readings = lone_readings(book, view)
  missing = Map.of(readings, reading => (reading.entry, readings.size))
  sightings_from(book, view, readings, Evidence { missing, sought: entry, expects_any: true })
}

pub fn Sighting.overlaps(self, spans: [Span]) -> Bool {
  @best().found.spans.any(span => spans.any(other => span.overlaps(other)))
}

// A whole message isn't taken for the beginning of a longer one, unless an ellipsis follows it.
pub fn Sighting.reading_as(self, entry: EntryId) -> Reading? {
  is_clipped = @best().found.cut is not none
  try @readings.first_where(reading => {
    reading.entry == entry and (is_clipped or reading.found.cut is none | some(:ellipsis))
  })
}

// The entries that it may be, the likeliest first.
pub fn Sighting.entries(self) -> List<EntryId> {
  Set.of(@readings.map(reading => reading.entry))
    .keys()
    .filter(entry => @reading_as(entry) is not none)
}

// The part of a value that can't be the text beside it. An open one has at least its nearest word.
fn Reading.least_of(self, screen: Screen, filling: Filling) -> Span {
  span = filling.span
  if not filling.is_open { return span }
  is_first = span.row == @start().row and span.start < @start().start
  var word = span
  for column in span.start..span.end {
    if not screen.is_blank(span.row, column) { continue }
    if not is_first { return Span { ..span, end: column } }
    word.start = column + 1
  }

  word
}

// Where the message surely has values. If a text may be "Claim" as well as "Claim %s", the word
// after it is only taken for one if it has a digit.
pub fn Sighting.sure_values(self, screen: Screen) -> List<Span> {
  readings = @readings.filter(reading => @reading_as(reading.entry) is not none)
  readings
    .flat_map(reading => reading.found.fillings.map(filling => reading.least_of(screen, filling)))
    .filter(value => {
      screen.text_in(value).bytes.any(byte => byte.is_digit())
        or readings.all(reading => reading.found.fillings.any(other => other.span.overlaps(value)))
    })
}

pub fn shows(book: Phrasebook, view: View, entry: EntryId) -> Bool {
  look_for(book, view, entry).any(sighting => sighting.reading_as(entry) is not none)
}

// The entries that a screen doesn't show. Matching is slow, and the other versions aren't read
// meanwhile, so it's done once for them all.
pub fn absent(book: Phrasebook, view: View, entries: [EntryId]) -> List<EntryId> {
  claim result.is_empty() == every entry in entries { shows(book, view, entry) }

  if entries.is_empty() { return [] }
  readings = lone_readings(book, view)
  entries.filter(entry => {
    sightings = sightings_from(book, view, readings, Evidence.seeking(entry))
    not sightings.any(sighting => sighting.reading_as(entry) is not none)
  })
}
