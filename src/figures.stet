// Finds the figures on a screen, and removes their local formatting.
part figure_rules

import unicode
import ./amount { Amount, Digit }
import ./screen { Screen, Span }

// How a language writes amounts. With `has_parentheses`, (12.00) is negative.
pub data Format { group_mark: Char?, decimal_mark: Char, has_parentheses: Bool = false }

// `year` has the last two digits, and `century` those before them, if they're written.
pub data Date { century: Int?, year: Int, month: Int, day: Int }

// A code is a figure that's neither an amount nor a date, such as 756.1234.5678.97.
pub type Value = amount(Amount) | date(Date) | code(Text)

pub fn Value.without_century(self) -> Value {
  if self is :date(date) { :date(Date { ..date, century: none }) } else { self }
}

// Whether two values are equal, or would be if one of them left its century out.
pub fn Value.matches(self, other: Value) -> Bool {
  self == other or @without_century() == other or self == other.without_century()
}

// `digits` has a figure's digits and the marks between them. `span` has its minus too, and `extent`
// its currency, parentheses and brackets as well. Those are all on the row where its digits begin,
// and `wrapped` has any parts of its extent that are on other rows.
pub data Figure {
  digits: Span,
  span: Span,
  extent: Span,
  text: Text,
  value: Value,
  currency: Text?,
  wrapped: List<Span> = [],
}

pub fn Figure.extents(self) -> List<Span> { [@extent] + @wrapped }

// How one version's figures are read. Its `own` formats come before the `others`. Three capitals
// may be a currency's code, unless they're among the `acronyms`.
pub data Notation { own: List<Format>, others: List<Format>, acronyms: List<Text> = [] }

// A spelling comes before any shorter one that it begins with.
const currencies: List<(Text, Text)> = [
  ("CHF", "CHF"),
  ("SFr.", "CHF"),
  ("sFr.", "CHF"),
  ("sFr", "CHF"),
  ("Fr.", "CHF"),
  ("Fr", "CHF"),
  ("fr.", "CHF"),
  ("EUR", "EUR"),
  ("€", "EUR"),
  ("USD", "USD"),
  ("US$", "USD"),
  ("$US", "USD"),
  ("$", "USD"),
  ("GBP", "GBP"),
  ("£", "GBP"),
]

const currency_words: List<Text> =
  currencies.map(((spelling, _)) => spelling.replace(".", "").replace("$", ""))

const currency_symbols: List<Char> = currencies.filter_map(
  ((spelling, _)) => if spelling.char_list() is [symbol] { symbol } else { none }
)

pub fn is_currency(text: Str) -> Bool { currencies.any(((spelling, _)) => spelling == text) }

pub fn has_currency(text: Str) -> Bool {
  currencies.any(((spelling, _)) => text.contains(spelling))
}

// Whether a span has only what an amount may: digits, marks, signs, padding and currencies.
pub fn may_be_in_amount(screen: Screen, span: Span) -> Bool {
  every column in span.start..span.end {
    char = screen.char_at(span.row, column)
    char.is_digit()
      or char.is_space()
      or is_mark(char)
      or is_sign(char)
      or is_fill(char)
      or is_in_currency(screen, span.row, column)
  }
}

// Whether a cell is in a currency's spelling, or in a word of three capitals.
pub fn is_in_currency(screen: Screen, row: Int, column: Int) -> Bool {
  char = screen.char_at(row, column)
  if not unicode.is_letter(char) { return currency_symbols.has(char) }
  var start = column, end = column
  while screen.is_letter(row, start - 1) { start -= 1 }
  while screen.is_letter(row, end) { end += 1 }
  if not (2 <= end - start <= 3) { return false }
  (end - start == 3 and every at in start..end { unicode.is_upper(screen.char_at(row, at)) })
    or currency_words.has(screen.text_in(Span { row, start, end }))
}

// Whether the figure's quote has its currency, as it does if the minus comes before that.
pub fn Figure.quotes_currency(self) -> Bool { has_currency(@text) }

// Reads a format from the way that it writes 1234.50, as in "1'234.50" or "(1 234,50)".
pub fn Format.from_sample(sample: Str) -> Format? {
  has_parentheses = sample.starts_with("(") and sample.ends_with(")")
  digits = if has_parentheses { sample[1..sample.size - 1] } else { sample }
  format = match digits.char_list() {
    ['1', '2', '3', '4', decimal_mark, '5', '0'] => Format {
      group_mark: none,
      decimal_mark,
      has_parentheses,
    }
    ['1', group_mark, '2', '3', '4', decimal_mark, '5', '0']
      if (is_mark(group_mark) or group_mark.is_space()) and group_mark != decimal_mark => Format {
        group_mark,
        decimal_mark,
        has_parentheses,
      }
    else => return none
  }

  if format.decimal_mark is '.' | ',' { format } else { none }
}

fn is_mark(char: Char) -> Bool { char is '.' | ',' | '\'' | '’' }
fn is_minus(char: Char) -> Bool { char is '-' | '−' | '–' }

// The long dash is only a minus where it touches an amount's front.
fn is_dash(char: Char) -> Bool { is_minus(char) or char == '—' }

// Whether a character that's inside a figure's extent is there as its sign.
pub fn is_sign(char: Char) -> Bool { is_dash(char) or char is '+' | '(' | ')' }

fn is_bracket(char: Char) -> Bool { char is '[' | ']' }

// Apart from spaces, these may pad an amount.
fn is_fill(char: Char) -> Bool { is_bracket(char) or char is ':' | '*' | '_' | '.' | '…' }

// Programs disagree about which apostrophe or space to use. But a format with a space that doesn't
// break keeps a plain one free to separate two figures.
fn Format.groups_with(self, char: Char) -> Bool {
  match @group_mark else return false {
    '\'' | '’' => char is '\'' | '’'
    ' ' => char.is_space()
    mark if mark.is_space() => char.is_space() and char != ' '
    mark => char == mark
  }
}

// If any language groups digits with spaces they all do, so that a phone number is split alike on
// every screen.
fn Notation.groups_with(self, char: Char) -> Bool {
  @own.any(format => format.groups_with(char)) or @others.any(format => format.groups_with(char))
}

fn digits_of(chars: [Char]) -> List<Digit> {
  claim result.map(digit => Int(digit)) == numerals(chars)

  chars.filter(char => char.is_digit()).map(char => u8(Int(char) - Int('0')))
}

// Returns none unless the groups are where this format puts them.
fn Format.read(self, has_minus: Bool, chars: [Char]) -> Amount? {
  claim if result is some(read) { is_spelled(read, chars, @decimal_mark) }
  claim if result is some(read) {
    read.is_negative == (has_minus and read.whole.size + read.fraction.size > 0)
  }

  // The sign has no bearing on whether it's read.
  claim (result is not none) == @fits(chars)

  point = chars.find(@decimal_mark) else chars.size
  whole = chars[..point].reversed()
  fraction = chars[min(point + 1, chars.size)..]
  if not fraction.all(char => char.is_digit()) { return none }

  if not whole.all(char => char.is_digit()) {
    for place, char in whole {
      if not (if place % 4 == 3 { @groups_with(char) } else { char.is_digit() }) { return none }
    }

    if whole.last() is not some('1'..='9') { return none }
  }

  Amount(has_minus, digits_of(whole), digits_of(fraction))
}

// A language's own formats come first. The others serve for a figure that was never localized, such
// as a version number, but only if they agree about it.
fn Notation.format_for(self, chars: [Char]) -> Format? {
  claim if result is some(format) { @may_read(format, chars) } else { not @settles(chars) }

  for formats in [@own[..], @others[..]] {
    fitting = formats.filter(format => format.read(false, chars) is not none)
    first = fitting.first() else continue
    reading = first.read(false, chars)
    return if fitting.all(format => format.read(false, chars) == reading) { first } else { none }
  }

  none
}

// Digits that no format reads may still be money, as 1,234.50 is and 756.1234.5678.97 isn't.
fn shows_decimals(chars: [Char], format: Format?) -> Bool {
  if format is some(known) { return chars.has(known.decimal_mark) }
  mark = chars.last_where(char => is_mark(char)) else return false
  mark is '.' | ',' and chars.count(char => char == mark) == 1
}

// One row of a screen, which reads as blank beyond its ends.
type Row { screen: read Screen, notation: read Notation, index: Int, chars: List<Char> }
  claim 0 <= @index < @screen.rows.size and @chars == chars_on(@screen, @index)

fn Row.at(self, column: Int) -> Char { @chars.get(column) else ' ' }

fn Row.span(self, start: Int, end: Int) -> Span { Span { row: @index, start, end } }

fn Row.cell(self, column: Int) -> Span { Span.of_cell(@index, column) }

fn Row.count_digits(self, column: Int) -> Int {
  claim result >= 0 and not is_numeral(char_in(@chars, column + result))
  claim every at in column..column + result { is_numeral(char_in(@chars, at)) }

  var count = 0
  while @at(column + count).is_digit() { count += 1 }
  count
}

fn Row.number(self, start: Int, size: Int) -> Int {
  var number = 0
  for digit in digits_of(@chars[start..start + size]) { number = number * 10 + digit }
  number
}

// Whether digits that end here go on after a mark.
fn Row.has_more_digits(self, end: Int) -> Bool { is_mark(@at(end)) and @at(end + 1).is_digit() }

// Where the next part of a date starts. One space may follow a point.
fn Row.after_date_mark(self, column: Int) -> Int {
  if @at(column) == '.' and @at(column + 1).is_space() { column + 2 } else { column + 1 }
}

// Three numbers in the shape of a date, with where the last two start and where it ends.
data DateShape { date: Date, second_start: Int, third_start: Int, end: Int }

// Reads 8.1.2027, 08. 01. 27, 08/01/2027 or 2027-01-08.
fn Row.date_shape_at(self, start: Int) -> DateShape? {
  claim if result is some(shape) {
    start < shape.end
      and not is_numeral(char_in(@chars, shape.end))
      and is_shaped_like_date(@chars, Span { row: @index, start, end: shape.end })
  }

  first = @count_digits(start)
  mark = @at(start + first)
  second_start = @after_date_mark(start + first)
  second = @count_digits(second_start)
  third_start = @after_date_mark(second_start + second)
  third = @count_digits(third_start)
  end = third_start + third
  if mark is not '.' | '/' | '-' or @at(second_start + second) != mark { return none }
  if not (1 <= second <= 2) or (@at(end) == mark and @at(end + 1).is_digit()) { return none }

  (day, year, has_century) = match (first, third) {
    (4, 2) => (@number(third_start, 2), @number(start, 4), true)
    (1..=2, 2 | 4) => (@number(start, first), @number(third_start, third), third == 4)
    else => return none
  }

  century = if has_century { year / 100 } else { none }
  date = Date { century, year: year % 100, month: @number(second_start, second), day }
  DateShape { date, second_start, third_start, end }
}

// Whether the spaces in what looks like a date more likely stand between two figures.
fn Row.is_several_figures(self, shape: DateShape) -> Bool {
  is_second_apart = @at(shape.second_start - 1).is_space()
  is_third_apart = @at(shape.third_start - 1).is_space()
  if not is_second_apart and not is_third_apart { return false }

  // A date with no year may have an amount or a time after it, as in "08.01. 14:30".
  if @has_more_digits(shape.end) or @time_end(shape.third_start) is not none { return true }

  // A list's number may have a date or an amount after it, as in "1. 08. 01. 27" or "1. 12.50".
  if @date_shape_at(shape.second_start) is some(later) and later.date.month <= 12 { return true }
  if is_second_apart and is_third_apart { return false }
  may_be_amount = is_second_apart and shape.date.century is none and @at(shape.second_start) != '0'
  may_be_amount or not (1 <= shape.date.month <= 12 and shape.date.day <= 31)
}

// For an hour that ends here, returns where the minutes of "14.30 Uhr" or "14 h 30" start.
fn Row.worded_minutes(self, hour_end: Int) -> Int? {
  if @at(hour_end) == '.' {
    word = if @at(hour_end + 3).is_space() { hour_end + 4 } else { hour_end + 3 }
    is_uhr = (@at(word), @at(word + 1), @at(word + 2)) == ('U', 'h', 'r') and not @is_word(word + 3)
    return if is_uhr { hour_end + 1 } else { none }
  }

  // A space that doesn't break joins the groups of an amount, as in "8 h 12 500,00".
  joint = @at(hour_end + 5)
  if joint.is_space() and joint != ' ' and @count_digits(hour_end + 6) == 3 { return none }
  is_h = @at(hour_end).is_space() and @at(hour_end + 1) == 'h' and @at(hour_end + 2).is_space()
  if is_h { hour_end + 3 } else { none }
}

// Returns where a time of day's digits end, as in 9:05, 14:30:59, 14h30, 14 h 30 or 14.30 Uhr. The
// ratio 80:20 isn't one.
fn Row.time_end(self, start: Int) -> Int? {
  claim if result is some(end) {
    start < end
      and not is_numeral(char_in(@chars, end))
      and every column in start..end { is_in_time(@chars, column) }
  }

  hour_end = start + @count_digits(start)
  if not (1 <= hour_end - start <= 2) or @number(start, hour_end - start) > 24 { return none }

  if @worded_minutes(hour_end) is some(minutes) {
    if @count_digits(minutes) != 2 or @at(minutes) > '5' or @has_more_digits(minutes + 2) {
      return none
    }

    is_past_midnight = @number(start, hour_end - start) == 24 and @number(minutes, 2) > 0
    return if is_past_midnight { none } else { minutes + 2 }
  }

  var end = hour_end
  while @at(end) is ':' | 'h' and @count_digits(end + 1) == 2 {
    if @at(end + 1) > '5' { return none }
    end += 3
  }

  if end > hour_end and not @has_more_digits(end) { end } else { none }
}

// Returns where the digits that start here end, along with the marks between them.
fn Row.number_end(self, start: Int) -> Int {
  proved require @starts_number(start)
  claim is_whole_number(@chars, Span { row: @index, start, end: result })

  var end = start + @count_digits(start)
  var may_have_spaces = end - start <= 3
  loop {
    mark = @at(end)
    digits = @count_digits(end + 1)
    if is_mark(mark) and digits > 0 {
      may_have_spaces = false
    } else if not (may_have_spaces and digits == 3 and @notation.groups_with(mark)) {
      return end
    }

    end += 1 + digits
  }
}

fn Row.is_word(self, column: Int) -> Bool {
  @at(column).is_digit() or unicode.is_letter(@at(column))
}

// Whether a point ends a sentence, an ordinal or a currency such as Fr., and so isn't a fill.
fn Row.is_full_stop(self, column: Int) -> Bool {
  before = @at(column - 1)
  if @at(column) != '.' or before.is_space() or is_fill(before) { return false }
  is_alone = (@at(column + 1).is_space() or @at(column + 1) == ')') and @at(column + 2) != '.'
  is_alone or @currency_beside(column + 1, :before) is not none
}

// Padding doesn't part an amount from its currency or its sign.
fn Row.is_padding(self, column: Int) -> Bool {
  @at(column).is_space() or (is_fill(@at(column)) and not @is_full_stop(column))
}

fn Row.padding_start(self, end: Int) -> Int {
  var start = end
  while start > 0 and @is_padding(start - 1) { start -= 1 }
  start
}

fn Row.padding_end(self, start: Int) -> Int {
  claim result >= start and has_no_numeral(@chars, start, result)

  var end = start
  while end < @chars.size and @is_padding(end) { end += 1 }
  end
}

// `minus` is one that stands between the currency and its digits.
data Currency { code: Text, start: Int, end: Int, minus: Span? = none }

// Returns the currency that touches this column on the given side.
fn Row.currency_beside(self, column: Int, side: Side) -> Currency? {
  for (spelling, code) in currencies {
    chars = spelling.char_list()
    start = if side == :before { column - chars.size } else { column }
    end = start + chars.size
    if start < 0 or end > @chars.size or @chars[start..end] != chars { continue }
    beyond = if side == :before { start - 1 } else { end }
    if not unicode.is_letter(@at(beyond)) { return Currency { code, start, end } }
  }

  none
}

type Side = before | after

// The size of the currency or percent sign that touches this column on the given side, or else 0.
fn Row.unit_size(self, column: Int, side: Side) -> Int {
  if @currency_beside(column, side) is some(currency) { return currency.end - currency.start }
  if @at(if side == :before { column - 1 } else { column }) == '%' { 1 } else { 0 }
}

// Whether a dash joins two figures, as in 10%-20% or €10-€20, and so is neither one's sign.
fn Row.is_range_dash(self, column: Int) -> Bool {
  if @at(column - 1).is_space() { return false }
  end = column - @unit_size(column, :before)
  start = column + 1 + @unit_size(column + 1, :after)
  follows_figure = @at(end - 1).is_digit()
    or [end - 2, end - 3].any(
      point => @at(point - 1).is_digit() and @whole_francs_end(point) == end
    )
  follows_figure and (@at(start).is_digit() or @has_more_digits(start))
}

// A dash after a word, a digit or another dash is a hyphen or a rule, as in S-2026-0042.
fn Row.has_minus_before(self, column: Int) -> Bool {
  is_dash(@at(column - 1))
    and not @is_word(column - 2)
    and not is_dash(@at(column - 2))
    and not @is_range_dash(column - 1)
}

// Whether a dash stands one space before this column, and too far from any text to be joining it.
fn Row.has_lone_dash_before(self, column: Int) -> Bool {
  if not @at(column - 1).is_space() or not is_minus(@at(column - 2)) { return false }
  is_first_in_field = @at(@screen.skip_blanks_back(@index, column - 2) - 1) == '['
  is_first_in_field or @screen.is_break(@index, column - 3)
}

// A figure's digits, and what has been found around them so far.
data Number {
  digits: Span,
  format: Format?,
  has_decimals: Bool,
  span: Span,
  extent: Span,
  has_minus: Bool = false,
  has_parentheses: Bool = false,
  currency: Text? = none,
}

fn Number.is_amount(self) -> Bool { @format is not none or @has_decimals }

fn Number.add_minus(edit self, cell: Span) {
  @has_minus = true
  @span = @span.joined(cell)
  @extent = @extent.joined(cell)
}

fn Row.add_currency(self, edit number: Number, currency: Currency) {
  number.currency = currency.code
  number.extent = number.extent.joined(@span(currency.start, currency.end))
  if currency.minus is some(cell) { number.add_minus(cell) }
}

fn Row.add_parentheses(self, edit number: Number) {
  claim number.digits == (old number).digits and number.format == (old number).format
  claim if @has_right_sign(old number) { @has_right_sign(number) }
  claim number.extent.end >= (old number).extent.end
  claim has_no_numeral(@chars, (old number).extent.end, number.extent.end)

  if not number.is_amount() or not @notation.own.any(format => format.has_parentheses) { return }
  open = @padding_start(number.extent.start) - 1
  close = @padding_end(number.extent.end)
  if @at(open) == '(' and @at(close) == ')' {
    number.has_minus = true
    number.has_parentheses = true
    number.extent = @span(open, close + 1)
  }
}

// The Swiss write whole francs as 120.– or 120.--. Returns where that ends, if digits that end here
// go on so.
fn Row.whole_francs_end(self, end: Int) -> Int? {
  claim if result is some(after) { after > end and has_no_numeral(@chars, end, after) }

  if @at(end) is not '.' | ',' or not is_dash(@at(end + 1)) { return none }

  // In 10.--€20.-, the second dash is a range's.
  is_range = @at(end + 3 + @unit_size(end + 3, :after)).is_digit()
  if is_dash(@at(end + 2)) and @may_end_number(end + 3) and not is_range { return end + 3 }
  if @may_end_number(end + 2) { end + 2 } else { none }
}

// Finds a minus that touches a number which ends here, or touches its fill, as in [200.00]-.
fn Row.trailing_minus(self, end: Int) -> Int? {
  proved require end >= 0
  claim if result is some(dash) {
    dash >= end and is_minus(@at(dash)) and has_no_numeral(@chars, end, dash)
  }

  dash = @padding_end(end)
  if not is_minus(@at(dash)) or @is_range_dash(dash) { return none }
  is_sign = if @at(dash - 1).is_digit() {
    not @is_word(dash + 1) and not is_minus(@at(dash + 1))
  } else {
    is_last =
      @at(dash + 1).is_space() or @at(dash + 1) is ')' | ']' or @screen.is_wall(@index, dash + 1)
    is_last and is_fill(@at(dash - 1)) and not @chars[end..dash].has('[')
  }

  if is_sign { dash } else { none }
}

// Reads the digits that start here, with a minus that touches them or parentheses around them.
fn Row.number_at(self, start: Int) -> Number {
  proved require @starts_number(start)
  claim @holds(result) and result.digits.start == start
  claim result.digits.end <= result.extent.end
  claim has_no_numeral(@chars, result.digits.end, result.extent.end)

  end = @number_end(start)
  format = @notation.format_for(@chars[start..end])

  span = @span(start, @whole_francs_end(end) else end)
  has_decimals = span.end > end or shows_decimals(@chars[start..end], format)
  var number = Number { digits: @span(start, end), format, has_decimals, span, extent: span }

  // The Swiss write a negative amount as CHF-120.00.
  follows_currency = is_dash(@at(start - 1)) and @currency_beside(start - 1, :before) is not none
  if (follows_currency and not @is_range_dash(start - 1)) or @has_minus_before(start) {
    number.add_minus(@cell(start - 1))
  } else if @trailing_minus(span.end) is some(dash) {
    number.add_minus(@cell(dash))
  }

  @add_parentheses(edit number)
  number
}

fn Row.may_end_number(self, column: Int) -> Bool {
  not @is_word(column) or @currency_beside(column, :after) is not none
}

fn Row.currency_before(self, number: Number) -> Currency? {
  edge = @padding_start(number.extent.start)
  if @at(edge - 1) == '+' { return @currency_beside(@padding_start(edge - 1), :before) }
  if not is_minus(@at(edge - 1)) { return @currency_beside(edge, :before) }
  if @is_range_dash(edge - 1) { return none }
  currency = try @currency_beside(@padding_start(edge - 1), :before)
  Currency { ..currency, minus: @cell(edge - 1) }
}

fn Row.currency_after(self, number: Number) -> Currency? {
  edge = @padding_end(number.extent.end)
  if @at(edge) == '+' { return @currency_beside(@padding_end(edge + 1), :after) }
  if not is_minus(@at(edge)) { return @currency_beside(edge, :after) }
  if is_minus(@at(edge - 1)) { return none }  // A dash after another is a rule.
  if @is_range_dash(edge) { return none }
  currency = try @currency_beside(@padding_end(edge + 1), :after)

  // In "50-CHF-Gutschein" or "4711 - Fr. Meier", the dash joins a number to some words.
  joint = @at(currency.end)
  is_in_words = (joint.is_space() or is_minus(joint)) and @is_word(currency.end + 1)
  if is_in_words and not number.has_decimals { return none }
  Currency { ..currency, minus: @cell(edge) }
}

// Whether the currency after a number that has none before it belongs to the next number instead.
fn Row.goes_to_next(self, currency: Currency, number: Number, next: Number?) -> Bool {
  rival = next else return false
  if @currency_before(rival)?.start != currency.start { return false }
  if number.is_amount() != rival.is_amount() { return rival.is_amount() }

  before = @chars[number.extent.end..currency.start]
  after = @chars[currency.end..rival.extent.start]
  if after.has(']') and not before.any(char => is_bracket(char)) { return false }

  // An input field reaches to its bracket or the end of its fill. But "[1] CHF 200" is a menu item.
  is_in_field = number.has_decimals or after.any(char => is_fill(char))
  fill_end = before.find_where(char => char is not '*' | '_') else before.size
  field_end = before.find(']').map(bracket => bracket + 1) else fill_end
  gap = if is_in_field { before[field_end..] } else { before }
  gap.size > 1 or gap.any(char => is_fill(char))
}

// A minus that touches the code of some other currency before a number, as in -JPY 900.
fn Row.minus_before_code(self, number: Number, free: Int) -> Span? {
  claim if result is some(cell) { has_sign_in(@chars, cell) }

  var end = @padding_start(number.extent.start)
  if @at(end - 1) == '+' or is_minus(@at(end - 1)) { end = @padding_start(end - 1) }
  start = end - 3
  if start <= free or not @has_minus_before(start) { return none }
  is_code = @chars[start..end].all(char => unicode.is_upper(char))
    and not @notation.acronyms.has(@quote(@span(start, end)))
  if is_code { @cell(start - 1) } else { none }
}

// A minus before a number and its currency, which touches their fill or is a lone dash.
fn Row.distant_minus_before(self, number: Number, free: Int) -> Span? {
  claim if result is some(cell) { has_sign_in(@chars, cell) }

  start = number.extent.start
  fill = @screen.skip_blanks(@index, @padding_start(start))

  // In "[-] 200.00", the dash has a field of its own.
  if fill < start and @chars[fill..start].has(']') { return none }
  if free < fill < start and is_dash(@at(fill - 1)) {
    // In [10]-[20] or Total-[20], it joins something to the field.
    before = @at(fill - 2)
    is_first = before == '(' or @is_padding(fill - 2) or @screen.is_wall(@index, fill - 2)
    if is_first and before != ']' { return @cell(fill - 1) }
  }

  // Before a plain number, a lone dash is more likely to be a list's bullet.
  is_money = number.has_decimals or number.currency is not none
  if is_money and @has_lone_dash_before(fill) { @cell(fill - 2) } else { none }
}

// Takes in the brackets of an input field, so that its padding doesn't end a message's value.
fn Row.with_brackets(self, extent: Span, free: Int) -> Span {
  claim result.start <= extent.start and result.end >= extent.end

  var wider = extent
  for column in reverse max(@padding_start(extent.start), free)..extent.start {
    if @at(column) == '[' { wider.start = column }
    if is_bracket(@at(column)) { break }
  }

  for column in extent.end..@padding_end(extent.end) {
    if @at(column) == ']' { wider.end = column + 1 }
    if is_bracket(@at(column)) { break }
  }

  wider
}

// Looks further out for a number's currency and sign. All before `free` belongs to another figure.
fn Row.dress(self, take number: Number, next: Number?, free: Int) -> Number {
  claim result.digits == (old number).digits and result.format == (old number).format
  claim if @has_right_sign(old number) { @has_right_sign(result) }

  if @currency_before(number) is some(currency) and currency.start >= free {
    @add_currency(edit number, currency)
    if currency.start > free and @has_minus_before(currency.start) {
      number.add_minus(@cell(currency.start - 1))
    }
  } else if @currency_after(number) is some(currency)
      and not @goes_to_next(currency, number, next) {
    @add_currency(edit number, currency)
  }

  if @minus_before_code(number, free) is some(cell) { number.add_minus(cell) }
  if not number.has_minus and @distant_minus_before(number, free) is some(cell) {
    number.add_minus(cell)
  }

  @add_parentheses(edit number)
  number.extent = @with_brackets(number.extent, free)
  number
}

// The text of a span, with each run of spaces shortened to one.
fn Row.quote(self, span: Span) -> Text {
  var text = ""
  for column in span.start..span.end {
    if @at(column).is_space() and @at(column - 1).is_space() { continue }
    text.add(@screen.text_in(@cell(column)))
  }

  text
}

fn Row.figure(self, number: Number) -> Figure {
  proved require is_whole_number(@chars, number.digits)
  claim result.digits == number.digits and result.extent == number.extent
  claim if result.value is :amount(exact) {
    exact.is_negative == (number.has_minus and exact.whole.size + exact.fraction.size > 0)
  }

  claim if number.format is some(format) and format.fits(@text_of(number)) {
    result.value is :amount(exact) and is_spelled(exact, @text_of(number), format.decimal_mark)
  } else {
    result.value is :code(_)
  }

  amount = number.format?.read(number.has_minus, @chars[number.digits.start..number.digits.end])
  value: Value = if amount is some(exact) {
    :amount(exact)
  } else {
    :code("{if number.has_minus { "-" } else { "" }}{@quote(number.digits)}")
  }

  text = if number.has_parentheses { "({@quote(number.span)})" } else { @quote(number.span) }
  Figure {
    digits: number.digits,
    span: number.span,
    extent: number.extent,
    text,
    value,
    currency: number.currency,
  }
}

// Whether an amount begins at a decimal mark here, as .50 does and Fr.50 doesn't.
fn Row.starts_fraction(self, column: Int) -> Bool {
  if @at(column) is not '.' | ',' or not @at(column + 1).is_digit() { return false }
  if @at(column - 1).is_digit() { return false }

  // In .200.00, the first point is all that's left of a fill.
  end = @number_end(column + 1)
  has_later_mark =
    @chars[column + 1..end].any(char => char is '.' | ',') or @whole_francs_end(end) is not none
  if @at(column) == '.' and has_later_mark { return false }

  has_minus = is_dash(@at(column - 1))
  if has_minus and @currency_beside(column - 1, :before) is not none { return true }
  before = if has_minus { column - 2 } else { column - 1 }
  @at(before).is_space()
    or @at(before) is '(' | '[' | ':' | '*' | '_'
    or @screen.is_wall(@index, before)
}

// The end of 50:20:10 only looks like a time of day.
fn Row.continues_ratio(self, previous: Number?, column: Int) -> Bool {
  previous?.digits.end == column - 1 and @at(column - 1) == ':'
}

fn Row.figures(self) -> List<Figure> {
  claim every figure in result {
    figure.digits.row == @index and is_faithful(figure, @chars, @notation)
  }

  claim has_every_digit(result, @chars, @index)

  var figures = List<Figure>(), numbers = List<Number>(), at = 0
  while at < @chars.size {
    invariant at >= 0
      and not (is_numeral(char_in(@chars, at - 1)) and is_numeral(char_in(@chars, at)))

    // Only dates are finished here. A number has to wait for the one after it.
    invariant every figure in figures {
      figure.digits.row == @index
        and figure.value is :date(_)
        and is_shaped_like_date(@chars, figure.digits)
    }

    invariant every number in numbers { @holds(number) }

    // Each digit so far is in a time, a date or a number.
    invariant every column in 0..at {
      not is_numeral(char_in(@chars, column))
        or is_in_time(@chars, column)
        or (any figure in figures { covers(figure.digits, column) })
        or (any number in numbers { covers(number.digits, column) })
    }

    if not @at(at).is_digit() and not @starts_fraction(at) {
      at += 1
    } else if @time_end(at) is some(end) and not @continues_ratio(numbers.last(), at) {
      at = end
    } else if @date_shape_at(at) is some(shape) and not @is_several_figures(shape) {
      span = @span(at, shape.end)
      figures.push(Figure {
        digits: span,
        span,
        extent: span,
        text: @screen.text_in(span),
        value: :date(shape.date),
        currency: none,
      })

      at = shape.end
    } else {
      number = @number_at(at)
      at = number.extent.end
      numbers.push(number)
    }
  }

  var free = 0
  for index, number in numbers {
    invariant every figure in figures {
      figure.digits.row == @index and is_faithful(figure, @chars, @notation)
    }

    // Each digit is in a time, a figure or a number that's still to come.
    invariant every column in 0..@chars.size {
      not is_numeral(char_in(@chars, column))
        or is_in_time(@chars, column)
        or (any figure in figures { covers(figure.digits, column) })
        or (any later in index..numbers.size { covers(numbers[later].digits, column) })
    }

    dressed = @dress(number, numbers.get(index + 1), free)
    figures.push(@figure(dressed))
    free = dressed.extent.end
  }

  figures.sorted_by(figure => figure.span.start)
}

// Returns a screen's figures in reading order. Times of day are left out, since no two runs agree
// about a clock.
pub fn Notation.figures_on(self, screen: Screen) -> List<Figure> {
  claim are_read_from(result, screen, self)

  var figures = List<Figure>()
  for index, cells in screen.rows {
    row = Row { screen, notation: self, index, chars: cells.map(cell => cell.char) }
    figures.append(row.figures())
  }

  figures
}
