// Finds where a message's values are, on one row or over several.
part of matching

// The figures that overlap these spans, each of which is on a row of its own. `figures` are in
// reading order.
fn figures_in(figures: [Figure], spans: [Span]) -> List<Figure> {
  spans.flat_map(span => {
    start = figures.partition_point(
      figure => (figure.span.row, figure.span.end) <= (span.row, span.start)
    )
    end = figures.partition_point(
      figure => (figure.span.row, figure.span.start) < (span.row, span.end)
    )
    copy figures[start..max(start, end)]
  })
}

// Divides some spans among holes that have no text between them. They can only be told apart if
// there's a figure for each and nothing else, so otherwise they count as one, with a name such as
// "1+2".
fn fill(
  screen: Screen,
  figures: [Figure],
  names: [Text],
  spans: [Span],
  is_open: Bool,
) -> List<Filling> {
  if names.size > 1 {
    values = figures_in(figures, spans).map(figure => figure.extents())
    is_divisible = values.size == names.size and spans.all(span => {
      every column in span.start..span.end {
        cell = Span.of_cell(span.row, column)
        screen.is_blank(span.row, column)
          or values.any(parts => parts.any(part => part.contains(cell)))
      }
    })

    if is_divisible {
      return List
        .filled_by(names.size, index => {
          values[index].map(span => Filling { name: names[index], span, is_open })
        })
        .join([])
    }
  }

  spans.map(span => Filling { name: names.sorted().join("+"), span, is_open })
}

// The figure whose extent lies on both sides of this column. `figures` are in reading order.
fn figure_split_at(figures: [Figure], row: Int, column: Int) -> read Figure? {
  passed =
    figures.partition_point(figure => (figure.extent.row, figure.extent.end) <= (row, column))
  figure = try figures.get(passed)
  if figure.extent.is_split_at(row, column) { figure } else { none }
}

// Where the phrase that goes on at a column ends. The padding inside an amount doesn't end it.
fn end_of_phrase(screen: Screen, figures: [Figure], row: Int, column: Int) -> Int {
  var end = screen.phrase_end(row, column)
  while figure_split_at(figures, row, end) is some(split) {
    end = screen.phrase_end(row, split.extent.end)
  }

  end
}

// The phrase after a column, past any padding.
fn phrase_after(screen: Screen, figures: [Figure], row: Int, column: Int) -> Span {
  start = screen.skip_blanks(row, column)
  Span { row, start, end: end_of_phrase(screen, figures, row, start) }
}

// The same for the phrase before a column.
fn phrase_before(screen: Screen, figures: [Figure], row: Int, column: Int) -> Span {
  end = screen.skip_blanks_back(row, column)
  var start = screen.phrase_start(row, end)
  while figure_split_at(figures, row, start) is some(split) {
    start = screen.phrase_start(row, split.extent.start)
  }

  Span { row, start, end }
}

// Whether the gap between two phrases may be the padding of an amount that wraps, as in "CHF  -".
// Its row then has too little of it for a figure's extent to say so.
fn may_be_padding(screen: Screen, figures: [Figure], before: Span, after: Span) -> Bool {
  if before.is_empty() or after.is_empty() or not may_be_in_amount(screen, before) { return false }
  var word = Span { ..after, end: after.start }
  while word.end < after.end and not screen.is_blank(word.row, word.end) { word.end += 1 }
  may_be_in_amount(screen, word)
    and (figures_in(figures, [before]).is_empty()
      or not figures.any(figure => figure.extent.overlaps(word)))
}

fn widened_left(screen: Screen, figures: [Figure], area: Span) -> Span {
  before = phrase_before(screen, figures, area.row, area.start)
  if may_be_padding(screen, figures, before, area) {
    widened_left(screen, figures, before.joined(area))
  } else {
    area
  }
}

fn widened_right(screen: Screen, figures: [Figure], area: Span) -> Span {
  after = phrase_after(screen, figures, area.row, area.end)
  if may_be_padding(screen, figures, area, after) {
    widened_right(screen, figures, area.joined(after))
  } else {
    area
  }
}

// The phrase where a value starts. If there's none, it's empty and right at this column.
fn first_area(screen: Screen, figures: [Figure], row: Int, column: Int) -> Span {
  phrase = phrase_after(screen, figures, row, column)
  if phrase.is_empty() { return Span.at(row, column) }
  wide = widened_right(screen, figures, phrase)
  if may_be_in_amount(screen, wide) { wide } else { phrase }
}

// The phrase at the `place` where a value goes on from `above`. If the terminal has wrapped it,
// that's with all before it on its row.
fn next_area(screen: Screen, figures: [Figure], above: Span, place: Span) -> Span {
  end = end_of_phrase(screen, figures, place.row, place.start)
  var area = phrase_before(screen, figures, place.row, end)
  if screen.runs_on(above.row, above.end, place.start) {
    area.start = min(area.start, screen.skip_blanks(place.row, 0))
  }

  widened_right(screen, figures, widened_left(screen, figures, area))
}

// Whether an area has just a part of an amount, or has one at either end.
fn has_part_of_amount(screen: Screen, figures: [Figure], area: Span) -> Bool {
  may_be_in_amount(screen, area)
    or is_in_currency(screen, area.row, area.start)
    or is_in_currency(screen, area.row, area.end - 1)
    or figures_in(figures, [area])
      .any(figure => figure.extent.start <= area.start or figure.extent.end >= area.end)
}

// How many of an area's figures can't be the first digits of an amount that goes on in the next
// row.
fn finished_figures(figures: [Figure], area: Span) -> Int {
  figures_in(figures, [area]).count(figure => {
    figure.digits.end < area.end or figure.text.contains(".") or figure.text.contains(",")
  })
}

// The phrases that a value may take up: one on this row, and one after each of the message's own
// line breaks, or else on the next row. It also goes on past a row that the terminal has wrapped,
// or that has a part of an amount.
fn Progress.value_areas(
  self,
  screen: Screen,
  figures: [Figure],
  jumps: [Jump],
  holes: Int,
) -> List<Span> {
  margin = @found.spans.map(span => span.start).min() else 0
  var areas: List<Span> = [first_area(screen, figures, @row, @column)], spare = max(jumps.size, 1)
  var finished = 0
  loop {
    above = areas[areas.size - 1]
    is_full = screen.skip_blanks_back(above.row, screen.columns) >= screen.columns - 1
    is_free = (is_full and screen.runs_on(above.row, above.end, 0))
      or (areas.size > 1 and has_part_of_amount(screen, figures, above))
    if not is_free { spare -= 1 }

    // This only saves time in a column of amounts. It allows for a date, whose parts may count as
    // two.
    if areas.size > 1 { finished += finished_figures(figures, above) }
    has_too_many = areas.size > max(jumps.size, 1) and finished > 2 * holes
    if spare < 0 or has_too_many { return areas }

    // What's left of the message is more likely to be another column.
    places = continuations(screen, above.row, above.end, longest(jumps))
    place = places.min_by(at => at.start < margin) else return areas
    areas.push(next_area(screen, figures, above, place))
  }
}

// If the terminal has wrapped a value, all the rest of the row is in it.
fn with_overrun(screen: Screen, area: Span) -> Span {
  if screen.runs_on(area.row, area.end, 0) { Span { ..area, end: screen.columns } } else { area }
}

// The breaks between a value's spans, apart from the message's own among `tokens`. One of those
// that's between two holes can't be told from the program's, so then only the terminal's count.
fn wraps_between(screen: Screen, tokens: [Token], spans: [Span]) -> List<Wrap> {
  has_inner_break = not jumps_in(tokens[1..max(1, tokens.size - 1)]).is_empty()
  var wraps = List<Wrap>()
  for index in 1..spans.size {
    (above, below) = (spans[index - 1], spans[index])
    wrap = Wrap { row: above.row, end: above.end, start: below.start }
    is_own = has_inner_break
      or below.row > above.row + 1
      or (above.is_empty() and tokens.first() is some(:line_break(_)))
      or (below.is_empty() and tokens.last() is some(:line_break(_)))
    if not is_own or wrap.is_terminals(screen) { wraps.push(wrap) }
  }

  wraps
}

// Where a value wraps, and its figures as they would be on one row.
data Value { wraps: List<Wrap>, figures: List<Figure> }

fn Value.new(
  screen: Screen,
  notation: Notation,
  by_row: [Figure],
  tokens: [Token],
  spans: [Span],
) -> Value {
  wraps = wraps_between(screen, tokens, spans)
  if wraps.is_empty() { return Value { wraps, figures: figures_in(by_row, spans) } }
  Value {
    wraps,
    figures: figures_in(wrapping.figures_across(screen, notation, spans, wraps), spans),
  }
}

// Whether this column of an area is inside an amount. So is the point of "Fr." before its digits,
// which may be in the `next` areas.
fn is_inside_amount(
  screen: Screen,
  figures: [Figure],
  area: Span,
  column: Int,
  next: [Span],
) -> Bool {
  is_point = screen.char_at(area.row, column) == '.' and is_currency(screen.text_in(Span {
    row: area.row,
    start: max(0, column - 2),
    end: column + 1,
  }))

  if figure_split_at(figures, area.row, column) is some(figure) {
    return figure.span.is_split_at(area.row, column) or (is_point and column < figure.digits.start)
  }

  is_point and not figures_in(figures, next).is_empty()
}

// Finds the end of a value, which is where the text after it first appears. That may be on a later
// row, but never inside a figure. If none of that text is there in full, it takes the most of it.
fn Progress.read_value(
  edit self,
  screen: Screen,
  notation: Notation,
  figures: [Figure],
  wording: Wording,
  names: [Text],
) -> Bool {
  tokens = tokens_before(wording.tokens, @token)
  jumps = jumps_in(tokens)
  areas = @value_areas(screen, figures, jumps, names.size)
  var best = self
  best.found.fillings.append(fill(screen, figures, names, areas[..1], is_open: true))
  best.column = areas[0].end
  for index, area in areas {
    for column in area.start..=screen.skip_blanks(area.row, area.end) {
      if wording.tokens[@token] != :char(screen.char_at(area.row, column)) { continue }
      if is_inside_amount(screen, figures, area, column, areas[index + 1..]) { continue }
      if wording.tokens[@token - 1] is not :hole(_) and not is_word_edge(screen, area.row, column) {
        continue
      }

      var trial = Progress { ..self, row: area.row, column }
      is_whole = trial.read_text(screen, wording)
      if not is_whole and not trial.improves_on(best, screen, wording) { continue }

      var spans =
        areas[..index].map(above => with_overrun(screen, above)) + [Span { ..area, end: column }]
      var value = Value(screen, notation, figures, tokens, spans)

      // Further rows are only for its amount. Those of a form would have more figures, or none.
      if index > max(jumps.size, 1) and not (1 <= value.figures.size <= names.size) { continue }

      // With too many figures, what follows a gap on its first row is another column's.
      gap = screen.phrase_end(@row, @column)
      if index > 0 and value.figures.size > names.size and gap < spans[0].end {
        spans[0] = with_overrun(screen, Span { row: @row, start: @column, end: gap })
        value = Value(screen, notation, figures, tokens, spans)
      }

      trial.found.wraps.append(value.wraps)
      trial.found.fillings.append(fill(screen, value.figures, names, spans, is_open: false))
      if is_whole {
        self = trial
        return true
      }

      best = trial
    }
  }

  self = best
  false
}

// The terminal's break in a row, if no wall or other figure parts it from column `end`, or from
// `start` of the next.
fn overrun_between(screen: Screen, row: Int, end: Int, start: Int) -> Wrap? {
  if not screen.runs_on(row, end, start) { return none }
  between = screen.text_in(Span { row, start: end, end: screen.columns })
    + screen.text_in(Span { row: row + 1, start: 0, end: start })
  if between.bytes.any(byte => byte.is_digit()) { none } else { Wrap { row, end, start } }
}

// Takes a value at either end of a message. It ends with its row, unless the terminal has wrapped
// it.
fn Match.add_open_value(
  edit self,
  screen: Screen,
  notation: Notation,
  figures: [Figure],
  names: [Text],
  span: Span,
  wrap: Wrap?,
) {
  some(overrun) =
    wrap else return @fillings.append(fill(screen, figures, names, [span], is_open: true))
  @wraps.push(overrun)
  above = phrase_before(screen, figures, overrun.row, overrun.end)
  below = phrase_after(screen, figures, overrun.row + 1, overrun.start)
  is_one_phrase = span.is_empty() or screen.columns - above.end + below.start <= 1
  spans: List<Span> = if not is_one_phrase {
    [span]
  } else if span.row == above.row {
    [span, below]
  } else {
    [above, span]
  }

  values = if names.size > 1 {
    wrapping.figures_across(screen, notation, spans, [overrun])
  } else {
    []
  }

  @fillings.append(fill(screen, values, names, spans, is_open: true))
}
