// What it means to read a screen's figures rightly. The claims of this module are in these terms.
part of figures

// Whether each amount has the screen's digits, and each digit is in a figure or a time of day.
pub spec fn are_read_from(found: [Figure], screen: Screen, notation: Notation) -> Bool {
  (every figure in found {
    0 <= figure.digits.row < screen.rows.size
      and is_faithful(figure, chars_on(screen, figure.digits.row), notation)
  }) and (every row in 0..screen.rows.size { has_every_digit(found, chars_on(screen, row), row) })
}

// Whether a figure is what its row has at its place. Of a date, this only checks the shape.
spec fn is_faithful(figure: Figure, chars: [Char], notation: Notation) -> Bool {
  if figure.value is :date(_) { return is_shaped_like_date(chars, figure.digits) }
  if not is_whole_number(chars, figure.digits) { return false }
  text = chars[figure.digits.start..figure.digits.end]
  :amount(amount) = figure.value else return not notation.settles(text)
  is_zero = amount.whole.size + amount.fraction.size == 0
  if amount.is_negative and not has_sign_in(chars, figure.extent) { return false }
  if is_plainly_negative(chars, figure.digits) and not (amount.is_negative or is_zero) {
    return false
  }

  any format in notation.own + notation.others {
    notation.may_read(format, text) and is_spelled(amount, text, format.decimal_mark)
  }
}

spec fn has_every_digit(found: [Figure], chars: [Char], row: Int) -> Bool {
  every column, char in chars {
    if is_numeral(char) and not is_in_time(chars, column) {
      any figure in found { figure.digits.row == row and covers(figure.digits, column) }
    }
  }
}

// Whether a number's digits are all of these columns, and it doesn't go on after them.
spec fn is_whole_number(chars: [Char], digits: Span) -> Bool {
  0 <= digits.start < digits.end <= chars.size
    and not is_numeral(char_in(chars, digits.start - 1))
    and not is_numeral(char_in(chars, digits.end))
    and not (char_in(chars, digits.end) is '.' | ',' | '\'' | '’'
      and is_numeral(char_in(chars, digits.end + 1)))
}

spec fn has_sign_in(chars: [Char], span: Span) -> Bool {
  any column in span.start..span.end { char_in(chars, column) is '-' | '−' | '–' | '—' | '(' }
}

// Whether digits have a minus that touches them, with a space or the row's start before it.
spec fn is_plainly_negative(chars: [Char], digits: Span) -> Bool {
  char_in(chars, digits.start - 1) is '-' | '−' | '–' | '—'
    and char_in(chars, digits.start - 2) == ' '
}

// Whether a span has one mark twice, with room for just a space and a month between them.
spec fn is_shaped_like_date(chars: [Char], span: Span) -> Bool {
  any column in span.start..span.end {
    mark = char_in(chars, column)
    mark is '.' | '/' | '-'
      and (char_in(chars, column + 2) == mark
        or char_in(chars, column + 3) == mark
        or (char_in(chars, column + 1).is_space() and char_in(chars, column + 4) == mark))
  }
}

// Whether an amount has just the digits that stand on each side of the text's decimal mark.
spec fn is_spelled(amount: Amount, chars: [Char], decimal_mark: Char) -> Bool {
  point = chars.find(decimal_mark) else chars.size
  has_digits(amount.whole, numerals(chars[..point].reversed()))
    and has_digits(amount.fraction, numerals(chars[min(point + 1, chars.size)..]))
}

// Whether these are the digits that were written, apart from zeros at the far end.
spec fn has_digits(kept: [Digit], written: [Int]) -> Bool {
  kept.size <= written.size and every place, digit in written {
    digit == if place < kept.size { Int(kept[place]) } else { 0 }
  }
}

// Whether text is a number in this format: it has no groups, or else has them all, of three digits.
spec fn Format.fits(self, chars: [Char]) -> Bool {
  point = chars.find(@decimal_mark) else chars.size
  is_plain = every at in 0..point { is_numeral(chars[at]) }
  is_grouped = point > 0 and chars[0] is '1'..='9' and every at in 0..point {
    if (point - at) % 4 == 0 { @groups_with(chars[at]) } else { is_numeral(chars[at]) }
  }

  (is_plain or is_grouped) and every at in point + 1..chars.size { is_numeral(chars[at]) }
}

// Whether a format may be used for some text. Another language's may only if none of its own fits.
spec fn Notation.may_read(self, format: Format, chars: [Char]) -> Bool {
  format.fits(chars)
    and (@own.has(format) or (@others.has(format) and every mine in @own { not mine.fits(chars) }))
}

// Whether a language's formats settle what some text means: one fits, and no other one does.
spec fn Notation.settles(self, chars: [Char]) -> Bool {
  any format in @own {
    format.fits(chars) and every rival in @own { rival == format or not rival.fits(chars) }
  }
}

// Whether a column is in something like 9:05, 14h30, 14.30 Uhr or 14 h 30.
spec fn is_in_time(chars: [Char], column: Int) -> Bool {
  (any mark in column - 2..=column + 2 {
    is_colon_of_time(chars, mark) or is_point_of_time(chars, mark)
  }) or any mark in column - 3..=column + 3 { is_h_of_time(chars, mark) }
}

spec fn are_minutes(chars: [Char], start: Int) -> Bool {
  char_in(chars, start) is '0'..='5'
    and is_numeral(char_in(chars, start + 1))
    and not is_numeral(char_in(chars, start + 2))
}

spec fn is_colon_of_time(chars: [Char], colon: Int) -> Bool {
  char_in(chars, colon) is ':' | 'h'
    and is_numeral(char_in(chars, colon - 1))
    and are_minutes(chars, colon + 1)
}

spec fn is_point_of_time(chars: [Char], point: Int) -> Bool {
  word = if char_in(chars, point + 3).is_space() { point + 4 } else { point + 3 }
  char_in(chars, point) == '.'
    and is_numeral(char_in(chars, point - 1))
    and are_minutes(chars, point + 1)
    and char_in(chars, word) == 'U'
    and char_in(chars, word + 1) == 'h'
    and char_in(chars, word + 2) == 'r'
}

spec fn is_h_of_time(chars: [Char], h: Int) -> Bool {
  char_in(chars, h) == 'h'
    and is_numeral(char_in(chars, h - 2))
    and char_in(chars, h - 1).is_space()
    and char_in(chars, h + 1).is_space()
    and are_minutes(chars, h + 2)
}

// The digits that a reader sees in some text, in order.
spec fn numerals(chars: [Char]) -> [Int] {
  chars.filter(char => is_numeral(char)).map(char => Int(char) - 48)
}

spec fn is_numeral(char: Char) -> Bool { char is '0'..='9' }

spec fn has_no_numeral(chars: [Char], start: Int, end: Int) -> Bool {
  every column in start..end { not is_numeral(char_in(chars, column)) }
}

spec fn char_in(chars: [Char], column: Int) -> Char { chars.get(column) else ' ' }

spec fn chars_on(screen: Screen, row: Int) -> [Char] { screen.rows[row].map(cell => cell.char) }

spec fn covers(span: Span, column: Int) -> Bool { span.start <= column < span.end }

spec fn Row.starts_number(self, column: Int) -> Bool {
  first = if char_in(@chars, column) is '.' | ',' { column + 1 } else { column }
  column >= 0 and is_numeral(char_in(@chars, first)) and not is_numeral(char_in(@chars, column - 1))
}

// Whether a number's digits are all there on this row, with a format that may read them.
spec fn Row.holds(self, number: Number) -> Bool {
  if number.digits.row != @index or not is_whole_number(@chars, number.digits) { return false }
  if not @has_right_sign(number) { return false }
  text = @text_of(number)
  if number.format is some(format) {
    @notation.may_read(format, text)
  } else {
    not @notation.settles(text)
  }
}

spec fn Row.has_right_sign(self, number: Number) -> Bool {
  if number.extent.start > number.extent.end { return false }
  if number.has_minus {
    has_sign_in(@chars, number.extent)
  } else {
    not is_plainly_negative(@chars, number.digits)
  }
}

spec fn Row.text_of(self, number: Number) -> [Char] {
  @chars[number.digits.start..number.digits.end]
}
