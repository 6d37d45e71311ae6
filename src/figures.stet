// Finds the figures on a screen, and removes their local formatting.
import unicode
import ./amount { Amount, Digit }
import ./screen { Screen, Span }

// How a language writes amounts. With `has_parentheses`, (12.00) is negative.
pub data Format { group_mark: Char?, decimal_mark: Char, has_parentheses: Bool = false }

// A code is a figure that's neither an amount nor a date, such as 756.1234.5678.97.
pub type Value = amount(Amount) | date(year: Int, month: Int, day: Int) | code(Text)

pub data Figure { span: Span, text: Text, value: Value, currency: Text? }

const currencies: List<(Text, Text)> = [
  ("CHF", "CHF"),
  ("SFr.", "CHF"),
  ("Fr.", "CHF"),
  ("fr.", "CHF"),
  ("EUR", "EUR"),
  ("€", "EUR"),
  ("USD", "USD"),
  ("$", "USD"),
  ("GBP", "GBP"),
  ("£", "GBP"),
]

// Reads a format from the way that it writes 1234.50, as in "1'234.50" or "(1 234,50)".
pub fn Format.from_sample(sample: Str) -> Format? {
  has_parentheses = sample.starts_with("(") and sample.ends_with(")")
  digits = if has_parentheses { sample[1..sample.size - 1] } else { sample }
  format = match digits.char_list() {
    ['1', '2', '3', '4', decimal_mark, '5', '0'] => Format {
      group_mark: none,
      decimal_mark,
      has_parentheses,
    }
    ['1', group_mark, '2', '3', '4', decimal_mark, '5', '0']
      if (is_mark(group_mark) or group_mark.is_space()) and group_mark != decimal_mark => Format {
        group_mark,
        decimal_mark,
        has_parentheses,
      }
    else => return none
  }

  if format.decimal_mark is '.' | ',' { format } else { none }
}

fn is_mark(char: Char) -> Bool { char is '.' | ',' | '\'' | '’' }
fn is_minus(char: Char) -> Bool { char is '-' | '−' | '–' }

// Programs disagree about which apostrophe or space to use. But a format with a space that doesn't
// break keeps a plain one free to separate two figures.
fn Format.groups_with(self, char: Char) -> Bool {
  match @group_mark else return false {
    '\'' | '’' => char is '\'' | '’'
    ' ' => char.is_space()
    mark if mark.is_space() => char.is_space() and char != ' '
    mark => char == mark
  }
}

fn digits_of(chars: [Char]) -> List<Digit> {
  chars.filter(char => char.is_digit()).map(char => u8(Int(char) - Int('0')))
}

// Returns none unless the groups are where this format puts them.
fn Format.read(self, has_minus: Bool, chars: [Char]) -> Amount? {
  point = chars.find(@decimal_mark) else chars.size
  whole = chars[..point].reversed()
  fraction = chars[min(point + 1, chars.size)..]
  if not fraction.all(char => char.is_digit()) { return none }

  if not whole.all(char => char.is_digit()) {
    for place, char in whole {
      if not (if place % 4 == 3 { @groups_with(char) } else { char.is_digit() }) { return none }
    }

    if whole.last() == '0' { return none }
  }

  Amount(has_minus, digits_of(whole), digits_of(fraction))
}

// A language's own formats come first. The others serve for a figure that was never localized, such
// as a version number, but only if they agree about it.
fn read_amount(has_minus: Bool, chars: [Char], own: [Format], others: [Format]) -> Amount? {
  for formats in [own, others] {
    readings = formats.filter_map(format => format.read(has_minus, chars))
    first = readings.first() else continue
    return if readings.all(reading => reading == first) { first } else { none }
  }

  none
}

// One row of a screen, which reads as blank beyond its ends.
type Row { chars: List<Char> }

fn Row.at(self, column: Int) -> Char { @chars.get(column) else ' ' }

fn Row.count_digits(self, column: Int) -> Int {
  var count = 0
  while @at(column + count).is_digit() { count += 1 }
  count
}

fn Row.number(self, start: Int, size: Int) -> Int {
  var number = 0
  for digit in digits_of(@chars[start..start + size]) { number = number * 10 + digit }
  number
}

// Reads 8.1.2027, 08/01/2027 or 2027-01-08, and returns where it ends too.
fn Row.date_at(self, start: Int) -> (Value, Int)? {
  first = @count_digits(start)
  mark = @at(start + first)
  second_start = start + first + 1
  second = @count_digits(second_start)
  third_start = second_start + second + 1
  third = @count_digits(third_start)
  end = third_start + third
  if mark is not '.' | '/' | '-' or @at(third_start - 1) != mark { return none }
  if not (1 <= second <= 2) or (@at(end) == mark and @at(end + 1).is_digit()) { return none }

  month = @number(second_start, second)
  match (first, third) {
    (4, 2) => (:date(@number(start, 4), month, @number(third_start, 2)), end)
    (1..=2, 2 | 4) => (:date(@number(third_start, third), month, @number(start, first)), end)
    else => none
  }
}

// Returns where a time of day ends, such as 9:05, 14:30:59 or 14h30.
fn Row.time_end(self, start: Int) -> Int? {
  hour_end = start + @count_digits(start)
  var end = hour_end
  while @at(end) is ':' | 'h' and @count_digits(end + 1) == 2 { end += 3 }
  if hour_end - start <= 2
      and end > hour_end
      and not (is_mark(@at(end)) and @at(end + 1).is_digit()) {
    end
  } else {
    none
  }
}

// Returns where the digits that start here end, along with the marks between them. If any language
// groups digits with spaces they all do here, so that a phone number is split alike on every
// screen.
fn Row.number_end(self, start: Int, formats: [Format]) -> Int {
  var end = start + @count_digits(start)
  var may_have_spaces = end - start <= 3
  loop {
    mark = @at(end)
    digits = @count_digits(end + 1)
    if is_mark(mark) and digits > 0 {
      may_have_spaces = false
    } else if not (may_have_spaces
        and digits == 3
        and formats.any(format => format.groups_with(mark))) {
      return end
    }

    end += 1 + digits
  }
}

fn Row.is_word(self, column: Int) -> Bool {
  @at(column).is_digit() or unicode.is_letter(@at(column))
}

// Returns the currency that's next to this column on the given side, and the column beyond it.
fn Row.currency_beside(self, column: Int, side: Side) -> (Text, Int)? {
  for (spelling, code) in currencies {
    chars = spelling.char_list()
    start = match side {
      :before => column - chars.size - (if @at(column - 1).is_space() { 1 } else { 0 })
      :after => column + (if @at(column).is_space() { 1 } else { 0 })
    }

    end = start + chars.size
    if start < 0 or end > @chars.size or @chars[start..end] != chars { continue }
    if side == :before and not unicode.is_letter(@at(start - 1)) { return (code, start) }
    if side == :after and not unicode.is_letter(@at(end)) { return (code, end) }
  }

  none
}

type Side = before | after

// A dash after a word, a digit or another dash is a hyphen or a rule, as in S-2026-0042.
fn Row.has_minus_before(self, column: Int) -> Bool {
  is_minus(@at(column - 1)) and not @is_word(column - 2) and not is_minus(@at(column - 2))
}

// A figure's digits with what's around them. `resume` is past the currency, if that comes after.
data Dressed { start: Int, end: Int, has_minus: Bool, currency: Text?, resume: Int }

// Looks for a sign and a currency around some digits. All before `free` belongs to another figure.
fn Row.dress(self, digits_start: Int, digits_end: Int, free: Int, own: [Format]) -> Dressed {
  var start = digits_start, end = digits_end, has_minus = false

  // The Swiss write whole francs as 120.–, and a negative amount as CHF-120.00.
  has_dash = is_minus(@at(end + 1)) or @at(end + 1) == '—'
  if @at(end) is '.' | ',' and has_dash and not @is_word(end + 2) { end += 2 }
  follows_currency = is_minus(@at(start - 1)) and @currency_beside(start - 1, :before) is not none
  if follows_currency or @has_minus_before(start) {
    has_minus = true
    start -= 1
  } else if end == digits_end
      and is_minus(@at(end))
      and not @is_word(end + 1)
      and not is_minus(@at(end + 1)) {
    has_minus = true
    end += 1
  }

  var currency: Text? = none, outer_start = start, resume = end
  if @currency_beside(start, :before) is some((code, beyond)) and beyond >= free {
    currency = code
    outer_start = beyond
    if @has_minus_before(beyond) {
      has_minus = true
      start = beyond - 1
    }
  } else if @currency_beside(end, :after) is some((code, beyond)) {
    currency = code
    resume = beyond
  }

  is_enclosed = [outer_start, start].any(left => @at(left - 1) == '(')
    and [end, resume].any(right => @at(right) == ')')
  if is_enclosed and own.any(format => format.has_parentheses) { has_minus = true }
  Dressed { start, end, has_minus, currency, resume }
}

// Returns a screen's figures in reading order. Times of day are left out, since no two runs agree
// about a clock.
pub fn find(screen: Screen, own: [Format], others: [Format]) -> List<Figure> {
  var figures = List<Figure>()
  for index, cells in screen.rows {
    row = Row { chars: cells.map(cell => cell.char) }
    var at = 0, free = 0
    while at < cells.size {
      if not row.at(at).is_digit() {
        at += 1
      } else if row.time_end(at) is some(end) {
        at = end
      } else if row.date_at(at) is some((value, end)) {
        span = Span { row: index, start: at, end }
        figures.push(Figure { span, text: screen.text_in(span), value, currency: none })
        at = end
      } else {
        digits = Span { row: index, start: at, end: row.number_end(at, own + others) }
        dressed = row.dress(digits.start, digits.end, free, own)
        span = Span { row: index, start: dressed.start, end: dressed.end }
        text = screen.text_in(span)
        amount = read_amount(dressed.has_minus, row.chars[digits.start..digits.end], own, others)
        value: Value = if amount is some(exact) { :amount(exact) } else { :code(text) }
        figures.push(Figure { span, text, value, currency: dressed.currency })
        at = dressed.resume
        free = at
      }
    }
  }

  figures
}
