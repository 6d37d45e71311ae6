// Reads digits by the formats in which the languages write amounts.
part of figures

// How a language writes amounts. With `has_parentheses`, (12.00) is negative.
pub data Format { group_mark: Char?, decimal_mark: Char, has_parentheses: Bool = false }

// Reads a format from the way that it writes 1234.50, as in "1'234.50" or "(1 234,50)".
pub fn Format.from_sample(sample: Str) -> Format? {
  has_parentheses = sample.starts_with("(") and sample.ends_with(")")
  digits = if has_parentheses { sample[1..sample.size - 1] } else { sample }
  format = match digits.char_list() {
    ['1', '2', '3', '4', decimal_mark, '5', '0'] => Format {
      group_mark: none,
      decimal_mark,
      has_parentheses,
    }
    ['1', group_mark, '2', '3', '4', decimal_mark, '5', '0']
      if (is_mark(group_mark) or group_mark.is_space()) and group_mark != decimal_mark => Format {
        group_mark,
        decimal_mark,
        has_parentheses,
      }
    else => return none
  }

  if format.decimal_mark is '.' | ',' { format } else { none }
}

fn is_mark(char: Char) -> Bool { char is '.' | ',' | '\'' | '’' }

// Programs disagree about which apostrophe or space to use. But a format with a space that doesn't
// break keeps a plain one free to separate two figures.
fn Format.groups_with(self, char: Char) -> Bool {
  match @group_mark else return false {
    '\'' | '’' => char is '\'' | '’'
    ' ' => char.is_space()
    mark if mark.is_space() => char.is_space() and char != ' '
    mark => char == mark
  }
}

// If any language groups digits with spaces they all do, so that a phone number is split alike on
// every screen.
fn Notation.groups_with(self, char: Char) -> Bool {
  @own.any(format => format.groups_with(char)) or @others.any(format => format.groups_with(char))
}

fn digits_of(chars: [Char]) -> List<Digit> {
  claim result.map(digit => Int(digit)) == numerals(chars)

  chars.filter(char => char.is_digit()).map(char => u8(Int(char) - Int('0')))
}

// Returns none unless the groups are where this format puts them.
fn Format.read(self, has_minus: Bool, chars: [Char]) -> Amount? {
  claim if result is some(read) { is_spelled(read, chars, @decimal_mark) }
  claim if result is some(read) {
    read.is_negative == (has_minus and read.whole.size + read.fraction.size > 0)
  }

  // The sign has no bearing on whether it's read.
  claim (result is not none) == @fits(chars)

  point = chars.find(@decimal_mark) else chars.size
  whole = chars[..point].reversed()
  fraction = chars[min(point + 1, chars.size)..]
  if not fraction.all(char => char.is_digit()) { return none }

  if not whole.all(char => char.is_digit()) {
    for place, char in whole {
      if not (if place % 4 == 3 { @groups_with(char) } else { char.is_digit() }) { return none }
    }

    if whole.last() is not some('1'..='9') { return none }
  }

  Amount(has_minus, digits_of(whole), digits_of(fraction))
}

// A language's own formats come first. The others serve for a figure that was never localized, such
// as a version number, but only if they agree about it.
fn Notation.format_for(self, chars: [Char]) -> Format? {
  claim if result is some(format) { @may_read(format, chars) } else { not @settles(chars) }

  for formats in [@own[..], @others[..]] {
    fitting = formats.filter(format => format.read(false, chars) is not none)
    first = fitting.first() else continue
    reading = first.read(false, chars)
    return if fitting.all(format => format.read(false, chars) == reading) { first } else { none }
  }

  none
}

// Digits that no format reads may still be money, as 1,234.50 is and 756.1234.5678.97 isn't.
fn shows_decimals(chars: [Char], format: Format?) -> Bool {
  if format is some(known) { return chars.has(known.decimal_mark) }
  mark = chars.last_where(char => is_mark(char)) else return false
  mark is '.' | ',' and chars.count(char => char == mark) == 1
}
