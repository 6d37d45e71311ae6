// Finds where a message's values are, on one row or over several.
part of matching

// Divides some spans among holes that have no text between them. They can only be told apart if
// there's a figure for each and nothing else, so otherwise they count as one, with a name such as
// "1+2". `figures` are those in the spans.
fn fill(
  screen: Screen,
  figures: [Figure],
  names: [Text],
  spans: [Span],
  is_open: Bool,
) -> List<Filling> {
  if names.size > 1 {
    values = figures.map(figure => figure.extents())
    is_divisible = values.size == names.size and spans.all(span => {
      every column in span.start..span.end {
        cell = Span.of_cell(span.row, column)
        screen.is_blank(span.row, column)
          or values.any(parts => parts.any(part => part.contains(cell)))
      }
    })

    if is_divisible {
      return List
        .filled_by(names.size, index => {
          values[index].map(span => Filling { name: names[index], span, is_open })
        })
        .join([])
    }
  }

  spans.map(span => Filling { name: names.sorted().join("+"), span, is_open })
}

// The phrase where a value starts. If there's none, it's empty and right at this column.
fn first_area(view: View, row: Int, column: Int) -> Span {
  phrase = view.phrase_after(row, column)
  if phrase.is_empty() { return Span.at(row, column) }
  wide = view.widened_right(phrase)
  if may_be_in_amount(view.screen, wide) { wide } else { phrase }
}

// The phrase at the `place` where a value goes on from `above`. If the terminal has wrapped it,
// that's with all before it on its row.
fn next_area(view: View, above: Span, place: Span) -> Span {
  end = view.end_of_phrase(place.row, place.start)
  var area = view.phrase_before(place.row, end)
  wrap = Wrap(view.screen, above.row, above.end, place.start)
  area.start = min(area.start, view.screen.skip_blanks(place.row, wrap.start))
  view.widened_right(view.widened_left(area))
}

// Whether an area has just a part of an amount, or has one at either end.
fn has_part_of_amount(view: View, area: Span) -> Bool {
  may_be_in_amount(view.screen, area)
    or is_in_currency(view.screen, area.row, area.start)
    or is_in_currency(view.screen, area.row, area.end - 1)
    or view.figures_by_row_in([area])
      .any(figure => figure.extent.start <= area.start or figure.extent.end >= area.end)
}

// How many of an area's figures can't be the first digits of an amount that goes on in the next
// row.
fn finished_figures(view: View, area: Span) -> Int {
  view.figures_by_row_in([area]).count(figure => {
    figure.digits.end < area.end or figure.text.contains(".") or figure.text.contains(",")
  })
}

// The phrases that a value may take up: one on this row, and one after each of the message's own
// line breaks, or else on the next row. It also goes on past a row that the terminal has wrapped,
// or that has a part of an amount.
fn Progress.value_areas(self, view: View, jumps: [Jump], holes: Int) -> List<Span> {
  margin = @found.spans.map(span => span.start).min() else 0
  var areas: List<Span> = [first_area(view, @row, @column)], spare = max(jumps.size, 1)
  var finished = 0
  loop {
    above = areas[areas.size - 1]
    is_full =
      view.screen.skip_blanks_back(above.row, view.screen.columns) >= view.screen.columns - 1
    is_free = (is_full and view.screen.runs_on(above.row, above.end, 0))
      or (areas.size > 1 and has_part_of_amount(view, above))
    if not is_free { spare -= 1 }

    // This only saves time in a column of amounts. It allows for a date, whose parts may count as
    // two.
    if areas.size > 1 { finished += finished_figures(view, above) }
    has_too_many = areas.size > max(jumps.size, 1) and finished > 2 * holes
    if spare < 0 or has_too_many { return areas }

    // What's left of the message is more likely to be another column.
    places = continuations(view.screen, above.row, above.end, longest(jumps))
    place = places.min_by(at => at.start < margin) else return areas
    areas.push(next_area(view, above, place))
  }
}

// If the terminal has wrapped a value, all the rest of the row is in it.
fn with_overrun(screen: Screen, area: Span) -> Span {
  Span { ..area, end: Wrap(screen, area.row, area.end, 0).end }
}

// The breaks between a value's spans, apart from the message's own among `tokens`. One of those
// that's between two holes can't be told from the program's, so then only the terminal's count.
fn wraps_between(screen: Screen, tokens: [Token], spans: [Span]) -> List<Wrap> {
  has_inner_break = not jumps_in(tokens[1..max(1, tokens.size - 1)]).is_empty()
  var wraps = List<Wrap>()
  for index in 1..spans.size {
    (above, below) = (spans[index - 1], spans[index])
    wrap = Wrap(screen, above.row, above.end, below.start)
    is_own = has_inner_break
      or below.row > above.row + 1
      or (above.is_empty() and tokens.first() is some(:line_break(_)))
      or (below.is_empty() and tokens.last() is some(:line_break(_)))
    if not is_own or wrap.is_terminals { wraps.push(wrap) }
  }

  wraps
}

// Where a value wraps, and its figures as they would be on one row.
data Value { wraps: List<Wrap>, figures: List<Figure> }

fn Value.new(view: View, tokens: [Token], spans: [Span]) -> Value {
  wraps = wraps_between(view.screen, tokens, spans)
  Value { wraps, figures: view.figures_across(spans, wraps) }
}

// Whether this column of an area is inside an amount. So is the point of "Fr." before its digits,
// which may be in the `next` areas.
fn is_inside_amount(view: View, area: Span, column: Int, next: [Span]) -> Bool {
  is_point = view.screen.char_at(area.row, column) == '.' and is_currency(view.screen.text_in(Span {
    row: area.row,
    start: max(0, column - 2),
    end: column + 1,
  }))

  if view.figure_split_at(area.row, column) is some(figure) {
    return figure.span.is_split_at(area.row, column) or (is_point and column < figure.digits.start)
  }

  is_point and not view.figures_by_row_in(next).is_empty()
}

// Finds the end of a value, which is where the text after it first appears. That may be on a later
// row, but never inside a figure. If none of that text is there in full, it takes the most of it.
fn Progress.read_value(edit self, view: View, wording: Wording, names: [Text]) -> Bool {
  tokens = tokens_before(wording.tokens, @token)
  jumps = jumps_in(tokens)
  areas = @value_areas(view, jumps, names.size)
  var best = self
  best.found.fillings.append(
    fill(
      view.screen,
      if names.size > 1 { view.figures_by_row_in(areas[..1]) } else { [] },
      names,
      areas[..1],
      is_open: true,
    )
  )
  best.column = areas[0].end
  for index, area in areas {
    for column in area.start..=view.screen.skip_blanks(area.row, area.end) {
      if wording.tokens[@token] != :char(view.screen.char_at(area.row, column)) { continue }
      if is_inside_amount(view, area, column, areas[index + 1..]) { continue }
      if wording.tokens[@token - 1] is not :hole(_)
          and not is_word_edge(view.screen, area.row, column) {
        continue
      }

      var trial = Progress { ..self, row: area.row, column }
      is_whole = trial.read_text(view.screen, wording)
      if not is_whole and not trial.improves_on(best, view.screen, wording) { continue }

      var spans = areas[..index].map(above => with_overrun(view.screen, above))
        + [Span { ..area, end: column }]
      var value = Value(view, tokens, spans)

      // Further rows are only for its amount. Those of a form would have more figures, or none.
      if index > max(jumps.size, 1) and not (1 <= value.figures.size <= names.size) { continue }

      // With too many figures, what follows a gap on its first row is another column's.
      gap = view.screen.phrase_end(@row, @column)
      if index > 0 and value.figures.size > names.size and gap < spans[0].end {
        spans[0] = with_overrun(view.screen, Span { row: @row, start: @column, end: gap })
        value = Value(view, tokens, spans)
      }

      trial.found.wraps.append(value.wraps)
      trial.found.fillings.append(fill(view.screen, value.figures, names, spans, is_open: false))
      if is_whole {
        self = trial
        return true
      }

      best = trial
    }
  }

  self = best
  false
}

// Takes a value at either end of a message. It ends with its row, unless the terminal has wrapped
// it.
fn Match.add_open_value(edit self, view: View, names: [Text], span: Span, wrap: Wrap?) {
  some(overrun) = wrap else return @fillings.append(
    fill(
      view.screen,
      if names.size > 1 { view.figures_by_row_in([span]) } else { [] },
      names,
      [span],
      is_open: true,
    )
  )
  @wraps.push(overrun)
  above = if span.row == overrun.row { span } else { view.phrase_before(overrun.row, overrun.end) }
  below = if span.row == overrun.row {
    view.phrase_after(span.row + 1, overrun.start)
  } else {
    span
  }

  is_one_phrase = span.is_empty() or view.screen.columns - above.end + below.start <= 1
  spans: List<Span> = if not is_one_phrase {
    [span]
  } else if span.row == above.row {
    [span, below]
  } else {
    [above, span]
  }

  values = if names.size > 1 { view.figures_across(spans, [overrun]) } else { [] }

  @fillings.append(fill(view.screen, values, names, spans, is_open: true))
}
