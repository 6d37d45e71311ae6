// Finds where a message's values are, on one row or over several.
//
// A value between a message's words ends where the next of them appears. The rows that it may take
// are found first, with its `part` of each, and then those are searched for the words. A value at
// either end of a message is open, and just takes the rest of its phrase.
part of matching

// Holes that have no text between them, and so take their values from one place. `tokens` has them
// and the blanks around them.
data Holes { tokens: [Token] }

// The holes that end at this token.
fn Holes.before(tokens: [Token], at: Int) -> Holes {
  start = (tokens[..at].find_last_where(token => token is :char(_)) else -1) + 1
  Holes { tokens: tokens[start..at] }
}

fn Holes.count(self) -> Int { @tokens.count(token => token is :hole(_)) }

fn Holes.names(self) -> List<Text> {
  @tokens.filter_map(token => if token is :hole(name) { name } else { none })
}

// Any value may wrap at each of the message's own line breaks, or once if there are none. Further
// wraps are only for the terminal, or for an amount.
fn Holes.usual_wraps(self) -> Int { max(@tokens.count(token => token is :line_break(_)), 1) }

// The breaks between a value's spans, apart from the message's own. One of those that's between two
// holes can't be told from the program's, so then only the terminal's count.
fn Holes.wraps_between(self, screen: Screen, spans: [Span]) -> List<Wrap> {
  has_inner_break = @tokens[1..max(1, @tokens.size - 1)].any(token => token is :line_break(_))
  var wraps = List<Wrap>()
  for index in 1..spans.size {
    (above, below) = (spans[index - 1], spans[index])
    wrap = Wrap(screen, above.row, above.end, below.start)
    is_own = has_inner_break
      or below.row > above.row + 1
      or (above.is_empty() and @tokens.first() is some(:line_break(_)))
      or (below.is_empty() and @tokens.last() is some(:line_break(_)))
    if not is_own or wrap.is_terminals { wraps.push(wrap) }
  }

  wraps
}

// Gives the spans to all the holes as one, with a name such as "1+2" if there are several.
fn Holes.fill_as_one(self, spans: [Span], is_open: Bool) -> List<Filling> {
  var names = @names()
  names.sort()
  spans.map(span => Filling { name: names.join("+"), span, is_open })
}

// A value's span on each of its rows, the wraps between those, and its figures as they would be on
// one row.
data ValueText { spans: List<Span>, wraps: List<Wrap>, figures_across_wraps: List<Figure> }

fn ValueText.new(view: View, take spans: List<Span>, take wraps: List<Wrap>) -> ValueText {
  ValueText { figures_across_wraps: view.figures_across(spans, wraps), spans, wraps }
}

fn Holes.value_of(self, view: View, take spans: List<Span>) -> ValueText {
  wraps = @wraps_between(view.screen, spans)
  ValueText(view, spans, wraps)
}

fn ValueText.has_only_figures(self, screen: Screen) -> Bool {
  extents = @figures_across_wraps.flat_map(figure => figure.extents())
  @spans.all(span => every column in span.start..span.end {
    screen.is_blank(span.row, column)
      or extents.any(extent => extent.contains(Span.of_cell(span.row, column)))
  })
}

// Several holes can only be told apart if there's a figure for each, and nothing else.
fn Holes.fill(self, screen: Screen, value: ValueText, is_open: Bool) -> List<Filling> {
  figures = value.figures_across_wraps
  if @count() == 1 or figures.size != @count() or not value.has_only_figures(screen) {
    return @fill_as_one(value.spans, is_open)
  }

  var fillings = List<Filling>()
  for index, name in @names() {
    for span in figures[index].extents() { fillings.push(Filling { name, span, is_open }) }
  }

  fillings
}

// Takes a value that no words end. Reading its figures is slow, and one hole doesn't need them.
fn Match.add_open_value(edit self, view: View, holes: Holes, spans: [Span], wraps: [Wrap]) {
  @wraps.extend(wraps)
  @fillings.append(
    if holes.count() == 1 {
      holes.fill_as_one(spans, is_open: true)
    } else {
      holes.fill(view.screen, ValueText(view, spans, wraps), is_open: true)
    }
  )
}

// Whether there's at most one blank between two phrases, with the terminal's break between them.
fn are_one_phrase(screen: Screen, above: Span, below: Span) -> Bool {
  screen.columns - above.end + below.start <= 1
}

// Takes the value that a message begins with.
fn Progress.read_first_value(edit self, view: View, holes: Holes) {
  phrase = view.phrase_before(@row, @column)
  wrap = Wrap.of_open_value(view.screen, @row - 1, view.screen.columns, phrase.start)
    else return @found.add_open_value(view, holes, [phrase], [])
  above = view.phrase_before(wrap.row, wrap.end)
  is_wrapped = phrase.is_empty() or are_one_phrase(view.screen, above, phrase)
  @found.add_open_value(view, holes, if is_wrapped { [above, phrase] } else { [phrase] }, [wrap])
}

// Takes the value that a message ends with.
fn Progress.read_last_value(edit self, view: View, holes: Holes) {
  phrase = view.phrase_after(@row, @column)
  @found.has_dots = Progress { ..self, column: phrase.end }.dots(view.screen) is not none
  wrap = Wrap.of_open_value(view.screen, @row, phrase.end, 0)
    else return @found.add_open_value(view, holes, [phrase], [])
  below = view.phrase_after(wrap.row + 1, wrap.start)
  is_wrapped = phrase.is_empty() or are_one_phrase(view.screen, phrase, below)
  @found.add_open_value(view, holes, if is_wrapped { [phrase, below] } else { [phrase] }, [wrap])
}

// The phrase where a value starts. If there's none, it's empty and right at this column.
fn first_part(view: View, row: Int, column: Int) -> Span {
  phrase = view.phrase_after(row, column)
  if phrase.is_empty() { return Span.at(row, column) }
  wide = view.widened_right(phrase)
  if may_be_in_amount(view.screen, wide) { wide } else { phrase }
}

// The phrase at the `place` where a value goes on from `above`, with all that the wrap takes in.
fn next_part(view: View, above: Span, place: Span) -> Span {
  wrap = Wrap(view.screen, above.row, above.end, place.start)
  var phrase = view.phrase_before(place.row, view.end_of_phrase(place.row, place.start))
  phrase.start = min(phrase.start, view.screen.skip_blanks(place.row, wrap.start))
  view.widened_right(view.widened_left(phrase))
}

// A part that the value goes on from, with all that the wrap takes in.
fn up_to_wrap(screen: Screen, part: Span) -> Span {
  Span { ..part, end: Wrap(screen, part.row, part.end, 0).end }
}

// Whether a part's row is full, so that the terminal had to wrap it.
fn runs_out_of_room(screen: Screen, part: Span) -> Bool {
  screen.skip_blanks_back(part.row, screen.columns) >= screen.columns - 1
    and screen.runs_on(part.row, part.end, 0)
}

// Whether a part has just a piece of an amount, or has one at either end.
fn has_piece_of_amount(view: View, part: Span) -> Bool {
  may_be_in_amount(view.screen, part)
    or is_in_currency_or_capitals(view.screen, part.row, part.start)
    or is_in_currency_or_capitals(view.screen, part.row, part.end - 1)
    or view.figures_by_row_in([part])
      .any(figure => figure.extent.start <= part.start or figure.extent.end >= part.end)
}

// How many of a part's figures can't be the first digits of an amount that goes on in the next row.
fn finished_figures(view: View, part: Span) -> Int {
  view.figures_by_row_in([part]).count(figure => {
    figure.digits.end < part.end or figure.text.contains(".") or figure.text.contains(",")
  })
}

// The most that a value which starts here may take of each row.
fn Progress.value_parts(self, view: View, holes: Holes) -> List<Span> {
  margin = @found.spans.map(span => span.start).min() else 0
  jump = longest(jumps_in(holes.tokens))
  var parts: List<Span> = [first_part(view, @row, @column)]
  var unexplained_wraps = 0, finished = 0
  loop {
    above = parts[parts.size - 1]
    is_later = parts.size > 1
    is_explained =
      runs_out_of_room(view.screen, above) or (is_later and has_piece_of_amount(view, above))
    if not is_explained { unexplained_wraps += 1 }
    if unexplained_wraps > holes.usual_wraps() { return parts }

    // This only saves time in a column of amounts. It allows for a date, whose parts may count as
    // two.
    if is_later { finished += finished_figures(view, above) }
    if parts.size > holes.usual_wraps() and finished > 2 * holes.count() { return parts }

    // What's left of the message is more likely to be another column.
    places = continuations(view.screen, above.row, above.end, jump)
    place = places.min_by(at => at.start < margin) else return parts
    parts.push(next_part(view, above, place))
  }
}

// Whether a column of a row is inside an amount. So is the point of "Fr." before its digits, which
// may be in the `later` parts.
fn is_inside_amount(view: View, row: Int, column: Int, later: [Span]) -> Bool {
  is_point = view.screen.char_at(row, column) == '.'
    and is_currency_spelling(view.screen.text_in(Span {
      row,
      start: max(0, column - 2),
      end: column + 1,
    }))

  if view.figure_split_at(row, column) is some(figure) {
    return figure.span.is_split_at(row, column) or (is_point and column < figure.digits.start)
  }

  is_point and not view.figures_by_row_in(later).is_empty()
}

// Whether a value may end just before this cell.
fn Progress.may_end_value_at(
  self,
  view: View,
  wording: Wording,
  row: Int,
  column: Int,
  later: [Span],
) -> Bool {
  not is_inside_amount(view, row, column, later)
    and (wording.tokens[@token - 1] is :hole(_) or is_word_edge(view.screen, row, column))
}

// The value that starts here, takes the parts `above`, and ends with `last`. Returns none if it
// can't be one value.
fn Progress.value_in(self, view: View, holes: Holes, above: [Span], last: Span) -> ValueText? {
  screen = view.screen
  value = holes.value_of(view, above.map(part => up_to_wrap(screen, part)) + [last])
  count = value.figures_across_wraps.size

  // Further rows are only for its amount. Those of a form would have more figures, or none.
  if above.size > holes.usual_wraps() and not (1 <= count <= holes.count()) { return none }

  // With too many figures, what follows a gap on its first row is another column's.
  gap = screen.phrase_end(@row, @column)
  if above.is_empty() or count <= holes.count() or gap >= value.spans[0].end { return value }
  first = up_to_wrap(screen, Span { row: @row, start: @column, end: gap })
  holes.value_of(view, [first] + value.spans[1..])
}

// Reads a value and the text after it, and returns whether that was all there. If it never is, this
// takes the most of it, or else the value is what the message is cut off in.
fn Progress.read_inner_value(edit self, view: View, wording: Wording, holes: Holes) -> Bool {
  :char(next) = wording.tokens[@token] else panic("text follows an inner value")
  parts = @value_parts(view, holes)
  var best = Progress { ..self, column: parts[0].end }
  best.found.add_open_value(view, holes, parts[..1], [])
  for index, part in parts {
    for column in part.start..=view.screen.skip_blanks(part.row, part.end) {
      if view.screen.char_at(part.row, column) != next { continue }
      if not @may_end_value_at(view, wording, part.row, column, parts[index + 1..]) { continue }
      var trial = Progress { ..self, row: part.row, column }
      is_whole = trial.read_text(view.screen, wording)
      if not is_whole and not trial.improves_on(best, view.screen, wording) { continue }

      value = @value_in(view, holes, parts[..index], Span { ..part, end: column }) else continue
      trial.found.wraps.extend(value.wraps)
      trial.found.fillings.append(holes.fill(view.screen, value, is_open: false))
      if is_whole {
        self = trial
        return true
      }

      best = trial
    }
  }

  self = best
  false
}

// A mark that seems to end a message, right after a value, may be in an amount that the terminal
// has split. Then the value goes on, as an open one would.
fn Progress.read_past_last_mark(edit self, view: View, wording: Wording) {
  [.., :hole(_), :char(mark)] = wording.tokens else return
  if unicode.is_letter(mark) { return }
  end = view.end_of_phrase(@row, @column)
  if Wrap.of_open_value(view.screen, @row, end, 0) is some(wrap) { @found.wraps.push(wrap) }
}
