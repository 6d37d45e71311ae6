// What one version showed, as far as it can be read before any message is known.
import ./figures { Figure, Notation, may_be_in_amount }
import ./phrasebook { LanguageId }
import ./screen { Screen, Span }
import ./wrapping { Wrap }

// In `figures_by_row`, an amount that wraps is still in pieces. They're in reading order.
pub data View {
  language: LanguageId,
  screen: Screen,
  notation: Notation,
  figures_by_row: List<Figure>,
}

// The figures that overlap these spans, each of which is on a row of its own. `figures` are in
// reading order.
fn overlapping(figures: [Figure], spans: [Span]) -> List<Figure> {
  spans.flat_map(span => {
    start = figures.partition_point(
      figure => (figure.span.row, figure.span.end) <= (span.row, span.start)
    )
    end = figures.partition_point(
      figure => (figure.span.row, figure.span.start) < (span.row, span.end)
    )
    copy figures[start..max(start, end)]
  })
}

pub fn View.figures_by_row_in(self, spans: [Span]) -> List<Figure> {
  overlapping(@figures_by_row, spans)
}

// The figures in these spans, as they would be if the wraps between them were undone.
pub fn View.figures_across(self, spans: [Span], wraps: [Wrap]) -> List<Figure> {
  if wraps.is_empty() { return @figures_by_row_in(spans) }
  overlapping(wrapping.figures_across(@screen, @notation, spans, wraps), spans)
}

// The figure whose extent lies on both sides of this column, going by its row alone.
pub fn View.figure_split_at(self, row: Int, column: Int) -> read Figure? {
  passed = @figures_by_row.partition_point(
    figure => (figure.extent.row, figure.extent.end) <= (row, column)
  )
  figure = try @figures_by_row.get(passed)
  if figure.extent.is_split_at(row, column) { figure } else { none }
}

// Where the phrase that goes on at a column ends. The padding inside an amount doesn't end it.
pub fn View.end_of_phrase(self, row: Int, column: Int) -> Int {
  var end = @screen.phrase_end(row, column)
  while @figure_split_at(row, end) is some(split) {
    end = @screen.phrase_end(row, split.extent.end)
  }

  end
}

// The phrase after a column, past any padding.
pub fn View.phrase_after(self, row: Int, column: Int) -> Span {
  start = @screen.skip_blanks(row, column)
  Span { row, start, end: @end_of_phrase(row, start) }
}

// The same for the phrase before a column.
pub fn View.phrase_before(self, row: Int, column: Int) -> Span {
  end = @screen.skip_blanks_back(row, column)
  var start = @screen.phrase_start(row, end)
  while @figure_split_at(row, start) is some(split) {
    start = @screen.phrase_start(row, split.extent.start)
  }

  Span { row, start, end }
}

// Whether the gap between two phrases may be the padding of an amount that wraps, as in "CHF  -".
// Its row then has too little of it for a figure's extent to say so.
fn View.may_be_padding(self, before: Span, after: Span) -> Bool {
  if before.is_empty() or after.is_empty() or not may_be_in_amount(@screen, before) { return false }
  var word = Span { ..after, end: after.start }
  while word.end < after.end and not @screen.is_blank(word.row, word.end) { word.end += 1 }
  may_be_in_amount(@screen, word)
    and (@figures_by_row_in([before]).is_empty()
      or not @figures_by_row.any(figure => figure.extent.overlaps(word)))
}

// Adds the phrases on a span's left that only such padding parts from it.
pub fn View.widened_left(self, span: Span) -> Span {
  before = @phrase_before(span.row, span.start)
  if @may_be_padding(before, span) { @widened_left(before.joined(span)) } else { span }
}

pub fn View.widened_right(self, span: Span) -> Span {
  after = @phrase_after(span.row, span.end)
  if @may_be_padding(span, after) { @widened_right(span.joined(after)) } else { span }
}
