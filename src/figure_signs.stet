// Decides which dashes and parentheses make a number negative.
part of figures

fn is_minus(char: Char) -> Bool { char is '-' | '−' | '–' }

// The long dash is only a minus where it touches an amount's front.
fn is_dash(char: Char) -> Bool { is_minus(char) or char == '—' }

// Whether a character that's inside a figure's extent is there as its sign.
pub fn is_sign(char: Char) -> Bool { is_dash(char) or char is '+' | '(' | ')' }

fn Number.add_minus(edit self, cell: Span) {
  @has_minus = true
  @span = @span.joined(cell)
  @extent = @extent.joined(cell)
}

// Whether a dash joins two figures, as in 10%-20% or €10-€20, and so is neither one's sign.
fn Row.is_range_dash(self, column: Int) -> Bool {
  if @at(column - 1).is_space() { return false }
  end = column - @unit_size(column, :before)
  start = column + 1 + @unit_size(column + 1, :after)
  follows_figure = @at(end - 1).is_digit()
    or [end - 2, end - 3].any(
      point => @at(point - 1).is_digit() and @whole_francs_end(point) == end
    )
  follows_figure and (@at(start).is_digit() or @has_more_digits(start))
}

// A dash after a word, a digit or another dash is a hyphen or a rule, as in S-2026-0042.
fn Row.has_minus_before(self, column: Int) -> Bool {
  is_dash(@at(column - 1))
    and not @is_word(column - 2)
    and not is_dash(@at(column - 2))
    and not @is_range_dash(column - 1)
}

// Whether a dash stands one space before this column, and too far from any text to be joining it.
fn Row.has_lone_dash_before(self, column: Int) -> Bool {
  if not @at(column - 1).is_space() or not is_minus(@at(column - 2)) { return false }
  is_first_in_field = @at(@screen.skip_blanks_back(@index, column - 2) - 1) == '['
  is_first_in_field or @screen.is_break(@index, column - 3)
}

// Finds a minus that touches a number which ends here, or touches its fill, as in [200.00]-.
fn Row.trailing_minus(self, end: Int) -> Int? {
  proved require end >= 0
  claim if result is some(dash) {
    dash >= end and is_minus(@at(dash)) and has_no_numeral(@chars, end, dash)
  }

  dash = @padding_end(end)
  if not is_minus(@at(dash)) or @is_range_dash(dash) { return none }
  is_sign = if @at(dash - 1).is_digit() {
    not @is_word(dash + 1) and not is_minus(@at(dash + 1))
  } else {
    is_last =
      @at(dash + 1).is_space() or @at(dash + 1) is ')' | ']' or @screen.is_wall(@index, dash + 1)
    is_last and is_fill(@at(dash - 1)) and not @chars[end..dash].has('[')
  }

  if is_sign { dash } else { none }
}

// A minus that touches the code of some other currency before a number, as in -JPY 900.
fn Row.minus_before_code(self, number: Number, free: Int) -> Span? {
  claim if result is some(cell) { has_sign_in(@chars, cell) }

  var end = @padding_start(number.extent.start)
  if @at(end - 1) == '+' or is_minus(@at(end - 1)) { end = @padding_start(end - 1) }
  start = end - 3
  if start <= free or not @has_minus_before(start) { return none }
  is_code = @chars[start..end].all(char => unicode.is_upper(char))
    and not @notation.acronyms.has(@quote(@span(start, end)))
  if is_code { @cell(start - 1) } else { none }
}

// A minus before a number and its currency, which touches their fill or is a lone dash.
fn Row.distant_minus_before(self, number: Number, free: Int) -> Span? {
  claim if result is some(cell) { has_sign_in(@chars, cell) }

  start = number.extent.start
  fill = @screen.skip_blanks(@index, @padding_start(start))

  // In "[-] 200.00", the dash has a field of its own.
  if fill < start and @chars[fill..start].has(']') { return none }
  if free < fill < start and is_dash(@at(fill - 1)) {
    // In [10]-[20] or Total-[20], it joins something to the field.
    before = @at(fill - 2)
    is_first = before == '(' or @is_padding(fill - 2) or @screen.is_wall(@index, fill - 2)
    if is_first and before != ']' { return @cell(fill - 1) }
  }

  // Before a plain number, a lone dash is more likely to be a list's bullet.
  is_money = number.has_decimals or number.currency is not none
  if is_money and @has_lone_dash_before(fill) { @cell(fill - 2) } else { none }
}

fn Row.add_parentheses(self, edit number: Number) {
  claim number.digits == (old number).digits and number.format == (old number).format
  claim if @has_right_sign(old number) { @has_right_sign(number) }
  claim number.extent.end >= (old number).extent.end
  claim has_no_numeral(@chars, (old number).extent.end, number.extent.end)

  if not number.is_amount() or not @notation.own.any(format => format.has_parentheses) { return }
  open = @padding_start(number.extent.start) - 1
  close = @padding_end(number.extent.end)
  if @at(open) == '(' and @at(close) == ')' {
    number.has_minus = true
    number.has_parentheses = true
    number.extent = @span(open, close + 1)
  }
}
