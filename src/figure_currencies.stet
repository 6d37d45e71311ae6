// Recognizes currencies, and decides which number each belongs to.
part of figures

// A spelling comes before any shorter one that it begins with.
const currencies: List<(Text, Text)> = [
  ("CHF", "CHF"),
  ("SFr.", "CHF"),
  ("sFr.", "CHF"),
  ("sFr", "CHF"),
  ("Fr.", "CHF"),
  ("Fr", "CHF"),
  ("fr.", "CHF"),
  ("EUR", "EUR"),
  ("€", "EUR"),
  ("USD", "USD"),
  ("US$", "USD"),
  ("$US", "USD"),
  ("$", "USD"),
  ("GBP", "GBP"),
  ("£", "GBP"),
]

const currency_words: List<Text> =
  currencies.map(((spelling, _)) => spelling.replace(".", "").replace("$", ""))

const currency_symbols: List<Char> = currencies.filter_map(
  ((spelling, _)) => if spelling.char_list() is [symbol] { symbol } else { none }
)

// Whether the whole text is one spelling.
pub fn is_currency_spelling(text: Str) -> Bool {
  currencies.any(((spelling, _)) => spelling == text)
}

// Whether a spelling is anywhere in the text, even inside a word.
pub fn contains_currency_spelling(text: Str) -> Bool {
  currencies.any(((spelling, _)) => text.contains(spelling))
}

// Whether a cell is a currency's symbol, or is in its word or in any word of three capitals. This
// is only a guess at where an amount may be.
pub fn is_in_currency_or_capitals(screen: Screen, row: Int, column: Int) -> Bool {
  char = screen.char_at(row, column)
  if not unicode.is_letter(char) { return currency_symbols.has(char) }
  var start = column, end = column
  while screen.is_letter(row, start - 1) { start -= 1 }
  while screen.is_letter(row, end) { end += 1 }
  if not (2 <= end - start <= 3) { return false }
  (end - start == 3 and every at in start..end { unicode.is_upper(screen.char_at(row, at)) })
    or currency_words.has(screen.text_in(Span { row, start, end }))
}

// Whether the figure's quote has its currency, as it does if the minus comes before that.
pub fn Figure.quotes_currency(self) -> Bool { contains_currency_spelling(@text) }

// `minus` is one that stands between the currency and its digits.
data Currency { code: Text, start: Int, end: Int, minus: Span? = none }

type Side = before | after

// Returns the currency that touches this column on the given side, unless letters go on beyond it.
// This is what gives a figure its currency.
fn Row.whole_currency_beside(self, column: Int, side: Side) -> Currency? {
  for (spelling, code) in currencies {
    chars = spelling.char_list()
    start = if side == :before { column - chars.size } else { column }
    end = start + chars.size
    if start < 0 or end > @chars.size or @chars[start..end] != chars { continue }
    beyond = if side == :before { start - 1 } else { end }
    if not unicode.is_letter(@at(beyond)) { return Currency { code, start, end } }
  }

  none
}

// The size of the currency or percent sign that touches this column on the given side, or else 0.
fn Row.unit_size(self, column: Int, side: Side) -> Int {
  if @whole_currency_beside(column, side) is some(currency) { return currency.end - currency.start }
  if @at(if side == :before { column - 1 } else { column }) == '%' { 1 } else { 0 }
}

fn Row.add_currency(self, edit number: Number, currency: Currency) {
  number.currency = currency.code
  number.extent = number.extent.joined(@span(currency.start, currency.end))
  if currency.minus is some(cell) { number.add_minus(cell) }
}

fn Row.currency_before(self, number: Number) -> Currency? {
  edge = @padding_start(number.extent.start)
  if @at(edge - 1) == '+' {
    return @whole_currency_beside(@padding_start(edge - 1), :before)
  }

  if not is_minus(@at(edge - 1)) { return @whole_currency_beside(edge, :before) }
  if @is_range_dash(edge - 1) { return none }
  currency = try @whole_currency_beside(@padding_start(edge - 1), :before)
  Currency { ..currency, minus: @cell(edge - 1) }
}

fn Row.currency_after(self, number: Number) -> Currency? {
  edge = @padding_end(number.extent.end)
  if @at(edge) == '+' {
    return @whole_currency_beside(@padding_end(edge + 1), :after)
  }

  if not is_minus(@at(edge)) { return @whole_currency_beside(edge, :after) }
  if is_minus(@at(edge - 1)) { return none }  // A dash after another is a rule.
  if @is_range_dash(edge) { return none }
  currency = try @whole_currency_beside(@padding_end(edge + 1), :after)

  // In "50-CHF-Gutschein" or "4711 - Fr. Meier", the dash joins a number to some words.
  joint = @at(currency.end)
  is_in_words = (joint.is_space() or is_minus(joint)) and @is_word(currency.end + 1)
  if is_in_words and not number.has_decimals { return none }
  Currency { ..currency, minus: @cell(edge) }
}

// Whether the currency after a number that has none before it belongs to the next number instead.
fn Row.goes_to_next(self, currency: Currency, number: Number, next: Number?) -> Bool {
  rival = next else return false
  if @currency_before(rival)?.start != currency.start { return false }
  if number.is_amount() != rival.is_amount() { return rival.is_amount() }

  before = @chars[number.extent.end..currency.start]
  after = @chars[currency.end..rival.extent.start]
  if after.has(']') and not before.any(char => is_bracket(char)) { return false }

  // An input field reaches to its bracket or the end of its fill. But "[1] CHF 200" is a menu item.
  is_in_field = number.has_decimals or after.any(char => is_fill(char))
  fill_end = before.find_where(char => char is not '*' | '_') else before.size
  field_end = before.find(']').map(bracket => bracket + 1) else fill_end
  gap = if is_in_field { before[field_end..] } else { before }
  gap.size > 1 or gap.any(char => is_fill(char))
}
