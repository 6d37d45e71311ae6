// Reads a figure that isn't a date: first its digits, and then what stands around them.
part of figures

// A figure's digits, and what has been found around them so far.
data Number {
  digits: Span,
  format: Format?,
  has_decimals: Bool,
  span: Span,
  extent: Span,
  has_minus: Bool = false,
  has_parentheses: Bool = false,
  currency: Text? = none,
}

fn Number.is_amount(self) -> Bool { @format is not none or @has_decimals }

// Whether an amount begins at a decimal mark here, as .50 does and Fr.50 doesn't.
fn Row.starts_fraction(self, column: Int) -> Bool {
  if @at(column) is not '.' | ',' or not @at(column + 1).is_digit() { return false }
  if @at(column - 1).is_digit() { return false }

  // In .200.00, the first point is all that's left of a fill.
  end = @number_end(column + 1)
  has_later_mark =
    @chars[column + 1..end].any(char => char is '.' | ',') or @whole_francs_end(end) is not none
  if @at(column) == '.' and has_later_mark { return false }

  has_minus = is_dash(@at(column - 1))
  if has_minus and @whole_currency_beside(column - 1, :before) is not none { return true }
  before = if has_minus { column - 2 } else { column - 1 }
  @at(before).is_space()
    or @at(before) is '(' | '[' | ':' | '*' | '_'
    or @screen.is_wall(@index, before)
}

// Returns where the digits that start here end, along with the marks between them.
fn Row.number_end(self, start: Int) -> Int {
  proved require @starts_number(start)
  claim is_whole_number(@chars, Span { row: @index, start, end: result })

  var end = start + @count_digits(start)
  var may_have_spaces = end - start <= 3
  loop {
    mark = @at(end)
    digits = @count_digits(end + 1)
    if is_mark(mark) and digits > 0 {
      may_have_spaces = false
    } else if not (may_have_spaces and digits == 3 and @notation.groups_with(mark)) {
      return end
    }

    end += 1 + digits
  }
}

fn Row.may_end_number(self, column: Int) -> Bool {
  not @is_word(column) or @whole_currency_beside(column, :after) is not none
}

// The Swiss write whole francs as 120.– or 120.--. Returns where that ends, if digits that end here
// go on so.
fn Row.whole_francs_end(self, end: Int) -> Int? {
  claim if result is some(after) { after > end and has_no_numeral(@chars, end, after) }

  if @at(end) is not '.' | ',' or not is_dash(@at(end + 1)) { return none }

  // In 10.--€20.-, the second dash is a range's.
  is_range = @at(end + 3 + @unit_size(end + 3, :after)).is_digit()
  if is_dash(@at(end + 2)) and @may_end_number(end + 3) and not is_range { return end + 3 }
  if @may_end_number(end + 2) { end + 2 } else { none }
}

// Reads the digits that start here, with a minus that touches them or parentheses around them.
fn Row.number_at(self, start: Int) -> Number {
  proved require @starts_number(start)
  claim @holds(result) and result.digits.start == start
  claim result.digits.end <= result.extent.end
  claim has_no_numeral(@chars, result.digits.end, result.extent.end)

  end = @number_end(start)
  format = @notation.format_for(@chars[start..end])

  span = @span(start, @whole_francs_end(end) else end)
  has_decimals = span.end > end or shows_decimals(@chars[start..end], format)
  var number = Number { digits: @span(start, end), format, has_decimals, span, extent: span }

  // The Swiss write a negative amount as CHF-120.00.
  follows_currency =
    is_dash(@at(start - 1)) and @whole_currency_beside(start - 1, :before) is not none
  if (follows_currency and not @is_range_dash(start - 1)) or @has_minus_before(start) {
    number.add_minus(@cell(start - 1))
  } else if @trailing_minus(span.end) is some(dash) {
    number.add_minus(@cell(dash))
  }

  @add_parentheses(edit number)
  number
}

// Looks further out for a number's currency and sign. All before `free` belongs to another figure.
fn Row.dress(self, take number: Number, next: Number?, free: Int) -> Number {
  claim result.digits == (old number).digits and result.format == (old number).format
  claim if @has_right_sign(old number) { @has_right_sign(result) }

  if @currency_before(number) is some(currency) and currency.start >= free {
    @add_currency(edit number, currency)
    if currency.start > free and @has_minus_before(currency.start) {
      number.add_minus(@cell(currency.start - 1))
    }
  } else if @currency_after(number) is some(currency)
      and not @goes_to_next(currency, number, next) {
    @add_currency(edit number, currency)
  }

  if @minus_before_code(number, free) is some(cell) { number.add_minus(cell) }
  if not number.has_minus and @distant_minus_before(number, free) is some(cell) {
    number.add_minus(cell)
  }

  @add_parentheses(edit number)
  number.extent = @with_brackets(number.extent, free)
  number
}

fn Row.figure(self, number: Number) -> Figure {
  proved require is_whole_number(@chars, number.digits)
  claim result.digits == number.digits and result.extent == number.extent
  claim if result.value is :amount(exact) {
    exact.is_negative == (number.has_minus and exact.whole.size + exact.fraction.size > 0)
  }

  claim if number.format is some(format) and format.fits(@text_of(number)) {
    result.value is :amount(exact) and is_spelled(exact, @text_of(number), format.decimal_mark)
  } else {
    result.value is :code(_)
  }

  amount = number.format?.read(number.has_minus, @chars[number.digits.start..number.digits.end])
  value: Value = if amount is some(exact) {
    :amount(exact)
  } else {
    :code("{if number.has_minus { "-" } else { "" }}{@quote(number.digits)}")
  }

  text = if number.has_parentheses { "({@quote(number.span)})" } else { @quote(number.span) }
  Figure {
    digits: number.digits,
    span: number.span,
    extent: number.extent,
    text,
    value,
    currency: number.currency,
  }
}
