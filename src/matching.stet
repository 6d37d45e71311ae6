// Matches one wording against the text at one place on a screen.
import unicode
import ./figures { Figure, Notation, is_currency, may_be_in_amount }
import ./screen { Screen, Span }
import ./wording { Jump, Token, Wording }
import ./wrapping { Wrap }

// Where a placeholder's value is. One at either end of a message is open, since nothing marks how
// far it goes, and it's taken to fill the rest of its phrase.
pub data Filling { name: Text, span: Span, is_open: Bool }

// What follows the last of a message that's only partly there. A leader is a longer row of dots.
pub type Cut = ellipsis | leader | wall_in_word | wall | other

pub data Match {
  spans: List<Span> = [],  // the wording's own text, without its values
  fillings: List<Filling> = [],
  wraps: List<Wrap> = [],  // where it goes on to the next row, other than at its own line breaks
  chars: Int = 0,          // how many of its characters are shown, apart from blanks
  letters: Int = 0,
  key_cell: Span? = none,
  cut: Cut? = none,
  has_dots: Bool = false,  // whether dots follow it, cut off or not
}

// Whether the message has this placeholder, or each of those that a name such as "1+2" joins.
pub fn Match.has_placeholder(self, name: Str) -> Bool {
  name.split('+').all(part => @fillings.any(filling => filling.name.split('+').has(part)))
}

// A match so far. `token` is the next one to match, and `column` is just past what has matched.
data Progress { found: Match = Match {}, token: Int, row: Int, column: Int }

// A word also ends where a capital follows a small letter, as when a value overwrites its label.
fn is_word_edge(screen: Screen, row: Int, column: Int) -> Bool {
  before = screen.char_at(row, column - 1)
  after = screen.char_at(row, column)
  if before.is_digit() and after.is_digit() { return false }
  not (unicode.is_letter(before) and unicode.is_letter(after))
    or (unicode.is_lower(before) and unicode.is_upper(after))
}

// The places on later rows where text that ends here may go on, nearest first. They're the starts
// of phrases within the same walls, or the left edge if the terminal wrapped the line. The
// message's own `jump` may take it over rows that are blank below it, and further right.
fn continuations(screen: Screen, row: Int, end: Int, jump: Jump) -> List<Span> {
  var places = List<Span>()
  if not screen.is_break(row, end) { return places }
  var columns = List<Int>()
  for column in reverse 0..end {
    if screen.is_wall(row, column) { break }
    columns.push(column)
  }

  for column in end..end + jump.indent {
    if screen.is_wall(row, column) { break }
    columns.push(column)
  }

  for below in row + 1..=row + jump.rows {
    var starts = columns.filter(
      column => screen.is_break(below, column - 1) and not screen.is_break(below, column)
    )
    left = screen.skip_blanks(below, 0)
    if end == screen.columns and left < end { starts.push_unique(left) }
    places.append(starts.map(start => Span { row: below, start, end: start }))
    if screen.skip_blanks(below, screen.phrase_start(row, end)) < end { break }
  }

  places
}

// The holes and blanks between this token and the text before it.
fn tokens_before(tokens: [Token], at: Int) -> [Token] {
  tokens[(tokens[..at].find_last_where(token => token is :char(_)) else -1) + 1..at]
}

fn jumps_in(tokens: [Token]) -> List<Jump> {
  tokens.filter_map(token => if token is :line_break(jump) { jump } else { none })
}

// A jump that allows for any of these, or for a program's wrapping.
fn longest(jumps: [Jump]) -> Jump {
  Jump {
    rows: jumps.map(jump => jump.rows).max() else 1,
    indent: jumps.map(jump => jump.indent).max() else 0,
  }
}

fn Progress.take_char(edit self, wording: Wording, char: Char, column: Int, joins: Bool) {
  cell = Span { row: @row, start: column, end: column + 1 }
  if joins { @found.spans[@found.spans.size - 1].end = cell.end } else { @found.spans.push(cell) }
  if wording.shortcut?.token == @token { @found.key_cell = cell }
  if unicode.is_letter(char) { @found.letters += 1 }
  @found.chars += 1
  @column = cell.end
}

// Matches tokens up to the next hole, and returns whether they were all there.
fn Progress.read_text(edit self, screen: Screen, wording: Wording) -> Bool {
  var next = @column, joins = false, lacks_blank = false
  while wording.tokens.get(@token) is some(token) {
    match token {
      :hole(_) => return true
      :space | :gap | :line_break(_) => {
        lacks_blank = not screen.is_blank(@row, next)
        next = if token is :space { next + 1 } else { screen.skip_blanks(@row, next) }
      }
      :char(char) => {
        if lacks_blank or screen.char_at(@row, next) != char {
          return @read_next_row(screen, wording, char)
        }

        @take_char(wording, char, next, joins)
        (next, joins, lacks_blank) = (@column, true, false)
      }
    }

    @token += 1
  }

  true
}

fn Progress.read_next_row(edit self, screen: Screen, wording: Wording, char: Char) -> Bool {
  jumps = jumps_in(wording.tokens[@token - 1..@token])
  var places = continuations(screen, @row, @column, longest(jumps))

  // What the terminal has wrapped goes on at the left edge.
  if screen.runs_on(@row, @column, 0) { places.sort_by(at => (at.row, at.start)) }
  place = places.first_where(at => screen.char_at(at.row, at.start) == char) else return false
  var trial = Progress { ..self, row: place.row, column: place.start }
  if jumps.is_empty() {
    trial.found.wraps.push(Wrap { row: @row, end: @column, start: place.start })
  }

  is_whole = trial.read_text(screen, wording)
  if is_whole or trial.improves_on(self, screen, wording) { self = trial }
  is_whole
}

// A few characters on a new row are more likely to be chance than the rest of a message.
const min_continued_chars = 3

// Whether this is the better account of a message that isn't all there.
fn Progress.improves_on(self, other: Progress, screen: Screen, wording: Wording) -> Bool {
  needed = if @row > other.row { min_continued_chars } else { 1 }
  @found.chars - other.found.chars >= needed and @cut(screen, wording) is not none
}

// Skips holes and the blanks around them, and returns their names in order.
fn skip_holes(tokens: [Token], edit at: Int) -> List<Text>? {
  var names = List<Text>()
  while tokens.get(at) is some(token) and token is not :char(_) {
    if token is :hole(name) { names.push(name) }
    at += 1
  }

  if names.is_empty() { none } else { names }
}

fn figures_in(figures: [Figure], spans: [Span]) -> List<Figure> {
  figures.filter(figure => spans.any(span => figure.span.overlaps(span)))
}

// Divides some spans among holes that have no text between them. They can only be told apart if
// there's a figure for each and nothing else, so otherwise they count as one, with a name such as
// "1+2".
fn fill(
  screen: Screen,
  figures: [Figure],
  names: [Text],
  spans: [Span],
  is_open: Bool,
) -> List<Filling> {
  if names.size > 1 {
    values = figures_in(figures, spans).map(figure => figure.extents())
    is_divisible = values.size == names.size and spans.all(span => {
      every column in span.start..span.end {
        cell = Span { row: span.row, start: column, end: column + 1 }
        screen.is_blank(span.row, column)
          or values.any(parts => parts.any(part => part.contains(cell)))
      }
    })

    if is_divisible {
      return List
        .filled_by(names.size, index => {
          values[index].map(span => Filling { name: names[index], span, is_open })
        })
        .join([])
    }
  }

  spans.map(span => Filling { name: names.sorted().join("+"), span, is_open })
}

// The figure whose extent lies on both sides of this column. `figures` are in reading order.
fn figure_split_at(figures: [Figure], row: Int, column: Int) -> read Figure? {
  passed =
    figures.partition_point(figure => (figure.extent.row, figure.extent.end) <= (row, column))
  figure = try figures.get(passed)
  if figure.extent.is_split_at(row, column) { figure } else { none }
}

// Where the phrase that goes on at a column ends. The padding inside an amount doesn't end it.
fn end_of_phrase(screen: Screen, figures: [Figure], row: Int, column: Int) -> Int {
  var end = screen.phrase_end(row, column)
  while figure_split_at(figures, row, end) is some(split) {
    end = screen.phrase_end(row, split.extent.end)
  }

  end
}

// The phrase after a column, past any padding.
fn phrase_after(screen: Screen, figures: [Figure], row: Int, column: Int) -> Span {
  start = screen.skip_blanks(row, column)
  Span { row, start, end: end_of_phrase(screen, figures, row, start) }
}

// The same for the phrase before a column.
fn phrase_before(screen: Screen, figures: [Figure], row: Int, column: Int) -> Span {
  end = screen.skip_blanks_back(row, column)
  var start = screen.phrase_start(row, end)
  while figure_split_at(figures, row, start) is some(split) {
    start = screen.phrase_start(row, split.extent.start)
  }

  Span { row, start, end }
}

// Whether the gap between two phrases may be the padding of an amount that wraps, as in "CHF  -".
// Its row then has too little of it for a figure's extent to say so.
fn may_be_padding(screen: Screen, figures: [Figure], before: Span, after: Span) -> Bool {
  word = screen.text_in(after).words().first() else return false
  are_two_amounts = not figures_in(figures, [before]).is_empty()
    and figures.any(figure => figure.extent.overlaps(Span {
      ..after,
      end: after.start + word.char_count(),
    }))

  not before.is_empty()
    and may_be_in_amount(screen.text_in(before))
    and may_be_in_amount(word)
    and not are_two_amounts
}

fn widened_left(screen: Screen, figures: [Figure], area: Span) -> Span {
  before = phrase_before(screen, figures, area.row, area.start)
  if may_be_padding(screen, figures, before, area) {
    widened_left(screen, figures, before.joined(area))
  } else {
    area
  }
}

fn widened_right(screen: Screen, figures: [Figure], area: Span) -> Span {
  after = phrase_after(screen, figures, area.row, area.end)
  if may_be_padding(screen, figures, area, after) {
    widened_right(screen, figures, area.joined(after))
  } else {
    area
  }
}

// The phrase where a value starts. If there's none, it's empty and right at this column.
fn first_area(screen: Screen, figures: [Figure], row: Int, column: Int) -> Span {
  phrase = phrase_after(screen, figures, row, column)
  if phrase.is_empty() { return Span { row, start: column, end: column } }
  wide = widened_right(screen, figures, phrase)
  if may_be_in_amount(screen.text_in(wide)) { wide } else { phrase }
}

// The phrase at the `place` where a value goes on from `above`. If the terminal has wrapped it,
// that's with all before it on its row.
fn next_area(screen: Screen, figures: [Figure], above: Span, place: Span) -> Span {
  end = end_of_phrase(screen, figures, place.row, place.start)
  var area = phrase_before(screen, figures, place.row, end)
  if screen.runs_on(above.row, above.end, place.start) {
    area.start = min(area.start, screen.skip_blanks(place.row, 0))
  }

  widened_right(screen, figures, widened_left(screen, figures, area))
}

// The phrases that a value may take up: one on this row, and one after each of the message's own
// line breaks, or else on the next row. It also goes on past a row that the terminal has wrapped,
// or that has just a part of an amount.
fn Progress.value_areas(self, screen: Screen, figures: [Figure], jumps: [Jump]) -> List<Span> {
  margin = @found.spans.map(span => span.start).min() else 0
  var areas: List<Span> = [first_area(screen, figures, @row, @column)], spare = max(jumps.size, 1)
  loop {
    above = areas[areas.size - 1]
    is_full = screen.skip_blanks_back(above.row, screen.columns) >= screen.columns - 1
    is_free = (is_full and screen.runs_on(above.row, above.end, 0))
      or (areas.size > 1 and may_be_in_amount(screen.text_in(above)))
    if not is_free { spare -= 1 }
    if spare < 0 { return areas }

    // What's left of the message is more likely to be another column.
    places = continuations(screen, above.row, above.end, longest(jumps))
    place = places.min_by(at => at.start < margin) else return areas
    areas.push(next_area(screen, figures, above, place))
  }
}

// If the terminal has wrapped a value, all the rest of the row is in it.
fn with_overrun(screen: Screen, area: Span) -> Span {
  if screen.runs_on(area.row, area.end, 0) { Span { ..area, end: screen.columns } } else { area }
}

// The breaks between a value's spans, apart from the message's own among `tokens`. One of those
// that's between two holes can't be told from the program's, so then only the terminal's count.
fn wraps_between(screen: Screen, tokens: [Token], spans: [Span]) -> List<Wrap> {
  has_inner_break = not jumps_in(tokens[1..max(1, tokens.size - 1)]).is_empty()
  var wraps = List<Wrap>()
  for index in 1..spans.size {
    (above, below) = (spans[index - 1], spans[index])
    wrap = Wrap { row: above.row, end: above.end, start: below.start }
    is_own = has_inner_break
      or below.row > above.row + 1
      or (above.is_empty() and tokens.first() is some(:line_break(_)))
      or (below.is_empty() and tokens.last() is some(:line_break(_)))
    if not is_own or wrap.is_terminals(screen) { wraps.push(wrap) }
  }

  wraps
}

// Where a value wraps, and its figures as they would be on one row.
data Value { wraps: List<Wrap>, figures: List<Figure> }

fn Value.new(
  screen: Screen,
  notation: Notation,
  by_row: [Figure],
  tokens: [Token],
  spans: [Span],
) -> Value {
  wraps = wraps_between(screen, tokens, spans)
  figures = wrapping.rejoined(screen, notation, figures_in(by_row, spans), wraps)
  Value { wraps, figures: figures_in(figures, spans) }
}

// Whether this column of an area is inside an amount. So is the point of "Fr." before its digits,
// which may be in the `next` areas.
fn is_inside_amount(
  screen: Screen,
  figures: [Figure],
  area: Span,
  column: Int,
  next: [Span],
) -> Bool {
  is_point = screen.char_at(area.row, column) == '.' and is_currency(screen.text_in(Span {
    row: area.row,
    start: max(0, column - 2),
    end: column + 1,
  }))

  if figure_split_at(figures, area.row, column) is some(figure) {
    return figure.span.is_split_at(area.row, column) or (is_point and column < figure.digits.start)
  }

  is_point and not figures_in(figures, next).is_empty()
}

// Finds the end of a value, which is where the text after it first appears. That may be on a later
// row, but never inside a figure. If none of that text is there in full, it takes the most of it.
fn Progress.read_value(
  edit self,
  screen: Screen,
  notation: Notation,
  figures: [Figure],
  wording: Wording,
  names: [Text],
) -> Bool {
  tokens = tokens_before(wording.tokens, @token)
  jumps = jumps_in(tokens)
  areas = @value_areas(screen, figures, jumps)
  var best = self
  best.found.fillings.append(fill(screen, figures, names, areas[..1], is_open: true))
  best.column = areas[0].end
  for index, area in areas {
    for column in area.start..=screen.skip_blanks(area.row, area.end) {
      if wording.tokens[@token] != :char(screen.char_at(area.row, column)) { continue }
      if is_inside_amount(screen, figures, area, column, areas[index + 1..]) { continue }
      if wording.tokens[@token - 1] is not :hole(_) and not is_word_edge(screen, area.row, column) {
        continue
      }

      var trial = Progress { ..self, row: area.row, column }
      is_whole = trial.read_text(screen, wording)
      if not is_whole and not trial.improves_on(best, screen, wording) { continue }

      var spans =
        areas[..index].map(above => with_overrun(screen, above)) + [Span { ..area, end: column }]
      var value = Value(screen, notation, figures, tokens, spans)

      // With too many figures, it has taken in the rows of a form, or else the next column.
      if index > 0 and value.figures.size > names.size {
        if index > max(jumps.size, 1) { continue }
        gap = screen.phrase_end(@row, @column)
        if gap < spans[0].end {
          spans[0] = with_overrun(screen, Span { row: @row, start: @column, end: gap })
          value = Value(screen, notation, figures, tokens, spans)
        }
      }

      trial.found.wraps.append(value.wraps)
      trial.found.fillings.append(fill(screen, value.figures, names, spans, is_open: false))
      if is_whole {
        self = trial
        return true
      }

      best = trial
    }
  }

  self = best
  false
}

// The terminal's break in a row, if no wall or other figure parts it from column `end`, or from
// `start` of the next.
fn overrun_between(screen: Screen, row: Int, end: Int, start: Int) -> Wrap? {
  if not screen.runs_on(row, end, start) { return none }
  between = screen.text_in(Span { row, start: end, end: screen.columns })
    + screen.text_in(Span { row: row + 1, start: 0, end: start })
  if between.bytes.any(byte => byte.is_digit()) { none } else { Wrap { row, end, start } }
}

// Takes a value at either end of a message. It ends with its row, unless the terminal has wrapped
// it.
fn Match.add_open_value(
  edit self,
  screen: Screen,
  notation: Notation,
  figures: [Figure],
  names: [Text],
  span: Span,
  wrap: Wrap?,
) {
  some(overrun) =
    wrap else return @fillings.append(fill(screen, figures, names, [span], is_open: true))
  @wraps.push(overrun)
  above = phrase_before(screen, figures, overrun.row, overrun.end)
  below = phrase_after(screen, figures, overrun.row + 1, overrun.start)
  is_one_phrase = span.is_empty() or screen.columns - above.end + below.start <= 1
  spans: List<Span> = if not is_one_phrase {
    [span]
  } else if span.row == above.row {
    [span, below]
  } else {
    [above, span]
  }

  @fillings.append(
    fill(screen, wrapping.rejoined(screen, notation, [], [overrun]), names, spans, is_open: true)
  )
}

// The dots that follow what has matched. A value takes them in, but the wording's own don't count.
fn Progress.dots(self, screen: Screen) -> Cut? {
  own = @found.spans[@found.spans.size - 1]
  own_end = if own.row == @row { own.end } else { 0 }
  var start = @column
  while start > own_end and screen.char_at(@row, start - 1) is '.' | '…' { start -= 1 }
  if screen.is_blank(@row, start) { start += 1 }

  var count = 0
  while screen.char_at(@row, start + count) == '.' { count += 1 }
  if count > 3 { return :leader }
  if count > 1 or screen.char_at(@row, start) == '…' { :ellipsis } else { none }
}

// Returns none if the text goes on as some other word, since then it wasn't cut off.
fn Progress.cut(self, screen: Screen, wording: Wording) -> Cut? {
  after = if screen.is_blank(@row, @column) { @column + 1 } else { @column }
  last = screen.char_at(@row, @column - 1)
  if @dots(screen) is some(dots) {
    dots
  } else if screen.is_wall(@row, after) {
    is_in_word = unicode.is_letter(last)
      and wording.tokens[@token - 1] == :char(last)
      and wording.tokens[@token] is :char(missing)
      and unicode.is_letter(missing)
    if is_in_word { :wall_in_word } else { :wall }
  } else if is_word_edge(screen, @row, @column) {
    :other
  } else {
    none
  }
}

// Matches a wording, or the beginning of it, whose first fixed character is at this cell.
pub fn match_at(
  screen: Screen,
  notation: Notation,
  figures: [Figure],
  wording: Wording,
  row: Int,
  column: Int,
) -> Match? {
  var progress = Progress { token: 0, row, column }
  leading = skip_holes(wording.tokens, edit progress.token)
  touches_value = progress.token > 0 and wording.tokens[progress.token - 1] is :hole(_)
  if not touches_value and not is_word_edge(screen, row, column) { return none }
  if wording.tokens.get(progress.token) != :char(screen.char_at(row, column)) { return none }
  if leading is some(names) {
    span = phrase_before(screen, figures, row, column)
    wrap = overrun_between(screen, row - 1, screen.columns, span.start)
    progress.found.add_open_value(screen, notation, figures, names, span, wrap)
  }

  var is_whole = progress.read_text(screen, wording), ends_in_dots = false
  while is_whole and skip_holes(wording.tokens, edit progress.token) is some(names) {
    if progress.token == wording.tokens.size {
      span = phrase_after(screen, figures, progress.row, progress.column)
      wrap = overrun_between(screen, span.row, span.end, 0)
      progress.found.add_open_value(screen, notation, figures, names, span, wrap)
      ends_in_dots = Progress { ..progress, column: span.end }.dots(screen) is not none
    } else {
      is_whole = progress.read_value(screen, notation, figures, wording, names)
    }
  }

  progress.found.has_dots = ends_in_dots or progress.dots(screen) is not none
  if not is_whole {
    return Match { ..progress.found, cut: try progress.cut(screen, wording) }
  }

  // A mark that seems to end the message may be an amount's, which the terminal has split.
  if wording.tokens is [.., :hole(_), :char(mark)] and not unicode.is_letter(mark) {
    end = end_of_phrase(screen, figures, progress.row, progress.column)
    if overrun_between(screen, progress.row, end, 0) is some(wrap) {
      progress.found.wraps.push(wrap)
    }
  }

  ends_in_value = wording.tokens is [.., :char(_), :hole(_)]
  if ends_in_value or is_word_edge(screen, progress.row, progress.column) {
    progress.found
  } else {
    none
  }
}
