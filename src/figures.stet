// Finds the figures on a screen, and removes their local formatting.
part figure_currencies, figure_dates, figure_formats, figure_numbers
part figure_padding, figure_rules, figure_signs, figure_times

import unicode
import ./amount { Amount, Digit }
import ./screen { Screen, Span }

// A code is a figure that's neither an amount nor a date, such as 756.1234.5678.97.
pub type Value = amount(Amount) | date(Date) | code(Text)

// `digits` has a figure's digits and the marks between them. `span` has its minus too, and `extent`
// its currency, parentheses and brackets as well. Those are all on the row where its digits begin,
// and `wrapped` has any parts of its extent that are on other rows.
pub data Figure {
  digits: Span,
  span: Span,
  extent: Span,
  text: Text,
  value: Value,
  currency: Text?,
  wrapped: List<Span> = [],
}

pub fn Figure.extents(self) -> List<Span> { [@extent] + @wrapped }

// How one version's figures are read. Its `own` formats come before the `others`. Three capitals
// may be a currency's code, unless they're among the `acronyms`.
pub data Notation { own: List<Format>, others: List<Format>, acronyms: List<Text> = [] }

// Whether a span has only what an amount may: digits, marks, signs, padding and currencies.
pub fn may_be_in_amount(screen: Screen, span: Span) -> Bool {
  every column in span.start..span.end {
    char = screen.char_at(span.row, column)
    char.is_digit()
      or char.is_space()
      or is_mark(char)
      or is_sign(char)
      or is_fill(char)
      or is_in_currency_or_capitals(screen, span.row, column)
  }
}

// One row of a screen, which reads as blank beyond its ends.
type Row { screen: read Screen, notation: read Notation, index: Int, chars: List<Char> }
  claim 0 <= @index < @screen.rows.size and @chars == chars_on(@screen, @index)

fn Row.at(self, column: Int) -> Char { @chars.get(column) else ' ' }

fn Row.span(self, start: Int, end: Int) -> Span { Span { row: @index, start, end } }

fn Row.cell(self, column: Int) -> Span { Span.of_cell(@index, column) }

fn Row.count_digits(self, column: Int) -> Int {
  claim result >= 0 and not is_numeral(char_in(@chars, column + result))
  claim every at in column..column + result { is_numeral(char_in(@chars, at)) }

  var count = 0
  while @at(column + count).is_digit() { count += 1 }
  count
}

fn Row.number(self, start: Int, size: Int) -> Int {
  var number = 0
  for digit in digits_of(@chars[start..start + size]) { number = number * 10 + digit }
  number
}

// Whether digits that end here go on after a mark.
fn Row.has_more_digits(self, end: Int) -> Bool { is_mark(@at(end)) and @at(end + 1).is_digit() }

fn Row.is_word(self, column: Int) -> Bool {
  @at(column).is_digit() or unicode.is_letter(@at(column))
}

// The text of a span, with each run of spaces shortened to one.
fn Row.quote(self, span: Span) -> Text {
  var text = ""
  for column in span.start..span.end {
    if @at(column).is_space() and @at(column - 1).is_space() { continue }
    text.add(@screen.text_in(@cell(column)))
  }

  text
}

fn Row.figures(self) -> List<Figure> {
  claim every figure in result {
    figure.digits.row == @index and is_faithful(figure, @chars, @notation)
  }

  claim has_every_digit(result, @chars, @index)

  var figures = List<Figure>(), numbers = List<Number>(), at = 0
  while at < @chars.size {
    invariant at >= 0
      and not (is_numeral(char_in(@chars, at - 1)) and is_numeral(char_in(@chars, at)))

    // Only dates are finished here. A number has to wait for the one after it.
    invariant every figure in figures {
      figure.digits.row == @index
        and figure.value is :date(_)
        and is_shaped_like_date(@chars, figure.digits)
    }

    invariant every number in numbers { @holds(number) }

    // Each digit so far is in a time, a date or a number.
    invariant every column in 0..at {
      not is_numeral(char_in(@chars, column))
        or is_in_time(@chars, column)
        or (any figure in figures { covers(figure.digits, column) })
        or (any number in numbers { covers(number.digits, column) })
    }

    if not @at(at).is_digit() and not @starts_fraction(at) {
      at += 1
    } else if @time_end(at) is some(end) and not @continues_ratio(numbers.last(), at) {
      at = end
    } else if @date_shape_at(at) is some(shape) and not @is_several_figures(shape) {
      span = @span(at, shape.end)
      figures.push(Figure {
        digits: span,
        span,
        extent: span,
        text: @screen.text_in(span),
        value: :date(shape.date),
        currency: none,
      })

      at = shape.end
    } else {
      number = @number_at(at)
      at = number.extent.end
      numbers.push(number)
    }
  }

  var free = 0
  for index, number in numbers {
    invariant every figure in figures {
      figure.digits.row == @index and is_faithful(figure, @chars, @notation)
    }

    // Each digit is in a time, a figure or a number that's still to come.
    invariant every column in 0..@chars.size {
      not is_numeral(char_in(@chars, column))
        or is_in_time(@chars, column)
        or (any figure in figures { covers(figure.digits, column) })
        or (any later in index..numbers.size { covers(numbers[later].digits, column) })
    }

    dressed = @dress(number, numbers.get(index + 1), free)
    figures.push(@figure(dressed))
    free = dressed.extent.end
  }

  figures.sorted_by(figure => figure.span.start)
}

// Returns a screen's figures in reading order. Times of day are left out, since no two runs agree
// about a clock.
pub fn Notation.figures_on(self, screen: Screen) -> List<Figure> {
  claim are_read_from(result, screen, self)

  var figures = List<Figure>()
  for index, cells in screen.rows {
    row = Row { screen, notation: self, index, chars: cells.map(cell => cell.char) }
    figures.append(row.figures())
  }

  figures
}
