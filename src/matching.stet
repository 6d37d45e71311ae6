// Matches one wording against the text at one place on a screen.
part matching_values

import unicode
import ./figures { Figure, is_currency_spelling, is_in_currency_or_capitals, may_be_in_amount }
import ./screen { Screen, Span }
import ./view { View }
import ./wording { Jump, Token, Wording }
import ./wrapping { Wrap }

// Where a placeholder's value is. One at either end of a message is open, since nothing marks how
// far it goes, and it's taken to fill the rest of its phrase.
pub data Filling { name: Text, span: Span, is_open: Bool }

// What follows the last of a message that's only partly there. A leader is a longer row of dots.
pub type Cut = ellipsis | leader | wall_in_word | wall | other

pub data Match {
  spans: List<Span> = [],  // the wording's own text, without its values
  fillings: List<Filling> = [],
  wraps: List<Wrap> = [],  // where it goes on to the next row, other than at its own line breaks
  chars: Int = 0,          // how many of its characters are shown, apart from blanks
  letters: Int = 0,
  key_cell: Span? = none,
  cut: Cut? = none,
  has_dots: Bool = false,  // whether dots follow it, cut off or not
}

// Whether the message has this placeholder, or each of those that a name such as "1+2" joins.
pub fn Match.has_placeholder(self, name: Str) -> Bool {
  name.split('+').all(part => @fillings.any(filling => filling.name.split('+').has(part)))
}

// A match so far. `token` is the next one to match, and `column` is just past what has matched.
data Progress { found: Match = Match {}, token: Int, row: Int, column: Int }

// A word also ends where a capital follows a small letter, as when a value overwrites its label.
fn is_word_edge(screen: Screen, row: Int, column: Int) -> Bool {
  before = screen.char_at(row, column - 1)
  after = screen.char_at(row, column)
  if before.is_digit() and after.is_digit() { return false }
  not (unicode.is_letter(before) and unicode.is_letter(after))
    or (unicode.is_lower(before) and unicode.is_upper(after))
}

fn starts_phrase(screen: Screen, row: Int, column: Int) -> Bool {
  not screen.is_blank(row, column)
    and not screen.is_wall(row, column)
    and screen.is_break(row, column - 1)
}

// The places on later rows where text that ends here may go on, nearest first. They're the starts
// of phrases within the same walls, or the left edge if the terminal wrapped the line. The
// message's own `jump` may take it over rows that are blank below it, and further right.
fn continuations(screen: Screen, row: Int, end: Int, jump: Jump) -> List<Span> {
  var places = List<Span>()
  if not screen.is_break(row, end) { return places }
  var left = end, right = end
  while not screen.is_wall(row, left - 1) { left -= 1 }
  while jump.is_indented and not screen.is_wall(row, right) { right += 1 }
  for below in row + 1..=row + jump.rows {
    for column in reverse left..end {
      if starts_phrase(screen, below, column) { places.push(Span.at(below, column)) }
    }

    for column in end..right {
      if starts_phrase(screen, below, column) { places.push(Span.at(below, column)) }
    }

    if end == screen.columns or screen.runs_on(row, end, 0) {
      first = screen.skip_blanks(below, 0)
      if first < screen.columns { places.push_unique(Span.at(below, first)) }
    }

    if below < row + jump.rows and screen.skip_blanks(below, screen.phrase_start(row, end)) < end {
      break
    }
  }

  places
}

fn jumps_in(tokens: [Token]) -> List<Jump> {
  tokens.filter_map(token => if token is :line_break(jump) { jump } else { none })
}

// A jump that allows for any of these, or for a program's wrapping.
fn longest(jumps: [Jump]) -> Jump {
  Jump {
    rows: jumps.map(jump => jump.rows).max() else 1,
    is_indented: jumps.any(jump => jump.is_indented),
  }
}

fn Progress.take_char(edit self, wording: Wording, char: Char, column: Int, joins: Bool) {
  cell = Span.of_cell(@row, column)
  if joins { @found.spans[@found.spans.size - 1].end = cell.end } else { @found.spans.push(cell) }
  if wording.shortcut?.token == @token { @found.key_cell = cell }
  if unicode.is_letter(char) { @found.letters += 1 }
  @found.chars += 1
  @column = cell.end
}

// Matches tokens up to the next hole, and returns whether they were all there.
fn Progress.read_text(edit self, screen: Screen, wording: Wording) -> Bool {
  var next = @column, joins = false, lacks_blank = false
  while wording.tokens.get(@token) is some(token) {
    match token {
      :hole(_) => return true
      :space | :gap | :line_break(_) => {
        lacks_blank = not screen.is_blank(@row, next)
        next = if token is :space { next + 1 } else { screen.skip_blanks(@row, next) }
      }
      :char(char) => {
        if lacks_blank or screen.char_at(@row, next) != char {
          return @read_next_row(screen, wording, char)
        }

        @take_char(wording, char, next, joins)
        (next, joins, lacks_blank) = (@column, true, false)
      }
    }

    @token += 1
  }

  true
}

fn Progress.read_next_row(edit self, screen: Screen, wording: Wording, char: Char) -> Bool {
  jumps = jumps_in(wording.tokens[@token - 1..@token])
  var places = continuations(screen, @row, @column, longest(jumps))

  // What the terminal has wrapped goes on at the left edge.
  if screen.runs_on(@row, @column, 0) { places.sort_by(at => (at.row, at.start)) }
  place = places.first_where(at => screen.char_at(at.row, at.start) == char) else return false
  var trial = Progress { ..self, row: place.row, column: place.start }
  if jumps.is_empty() {
    trial.found.wraps.push(Wrap(screen, @row, @column, place.start))
  }

  is_whole = trial.read_text(screen, wording)
  if is_whole or trial.improves_on(self, screen, wording) { self = trial }
  is_whole
}

// A few characters on a new row are more likely to be chance than the rest of a message.
const min_continued_chars = 3

// Whether this is the better account of a message that isn't all there.
fn Progress.improves_on(self, other: Progress, screen: Screen, wording: Wording) -> Bool {
  needed = if @row > other.row { min_continued_chars } else { 1 }
  @found.chars - other.found.chars >= needed and @cut(screen, wording) is not none
}

// The position of the first character at or after this token, or else of the end.
fn next_char(tokens: [Token], start: Int) -> Int {
  var at = start
  while tokens.get(at) is some(token) and token is not :char(_) { at += 1 }
  at
}

// The dots that follow what has matched. A value takes them in, but the wording's own don't count.
fn Progress.dots(self, screen: Screen) -> Cut? {
  own = @found.spans[@found.spans.size - 1]
  own_end = if own.row == @row { own.end } else { 0 }
  var start = @column
  while start > own_end and screen.char_at(@row, start - 1) is '.' | '…' { start -= 1 }
  if screen.is_blank(@row, start) { start += 1 }

  var count = 0
  while screen.char_at(@row, start + count) == '.' { count += 1 }
  if count > 3 { return :leader }
  if count > 1 or screen.char_at(@row, start) == '…' { :ellipsis } else { none }
}

// Returns none if the text goes on as some other word, since then it wasn't cut off.
fn Progress.cut(self, screen: Screen, wording: Wording) -> Cut? {
  after = if screen.is_blank(@row, @column) { @column + 1 } else { @column }
  last = screen.char_at(@row, @column - 1)
  if @dots(screen) is some(dots) {
    dots
  } else if screen.is_wall(@row, after) {
    is_in_word = unicode.is_letter(last)
      and wording.tokens[@token - 1] == :char(last)
      and wording.tokens[@token] is :char(missing)
      and unicode.is_letter(missing)
    if is_in_word { :wall_in_word } else { :wall }
  } else if is_word_edge(screen, @row, @column) {
    :other
  } else {
    none
  }
}

// Matches text and values by turns, and returns whether all the rest of the wording was there.
fn Progress.read_rest(edit self, view: View, wording: Wording) -> Bool {
  if not @read_text(view.screen, wording) { return false }
  while @token < wording.tokens.size {
    @token = next_char(wording.tokens, @token)
    holes = Holes.before(wording.tokens, @token)
    if @token == wording.tokens.size {
      @read_last_value(view, holes)
    } else if not @read_inner_value(view, wording, holes) {
      return false
    }
  }

  true
}

// Matches a wording, or the beginning of it, whose first fixed character is at this cell.
pub fn match_at(view: View, wording: Wording, row: Int, column: Int) -> Match? {
  screen = view.screen
  tokens = wording.tokens
  first = next_char(tokens, 0)
  starts_in_value = first > 0 and tokens[first - 1] is :hole(_)
  if not starts_in_value and not is_word_edge(screen, row, column) { return none }
  if tokens.get(first) != :char(screen.char_at(row, column)) { return none }

  var progress = Progress { token: first, row, column }
  if first > 0 { progress.read_first_value(view, Holes.before(tokens, first)) }
  is_whole = progress.read_rest(view, wording)
  if progress.dots(screen) is not none { progress.found.has_dots = true }
  if not is_whole {
    return Match { ..progress.found, cut: try progress.cut(screen, wording) }
  }

  ends_in_value = tokens is [.., :char(_), :hole(_)]
  if not ends_in_value and not is_word_edge(screen, progress.row, progress.column) { return none }
  progress.read_past_last_mark(view, wording)
  progress.found
}
