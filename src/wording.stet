// Works out how a catalog's text will look on a screen.
import unicode
import ./screen

// How far down a message's own line breaks lead, and whether the text after them is indented. With
// an Int, every Token would be larger, and tracing slower.
pub data Jump { rows: u32 = 1, is_indented: Bool = false }

// A `space` is one blank cell, and a `gap` is any number. A `hole` is where the program fills in a
// value. It has the placeholder's name or position, which is the same in every language.
pub type Token = char(Char) | space | gap | line_break(Jump) | hole(Text)

// A menu item's key, in lower case, and the position of its token.
pub data Shortcut { key: Char, token: Int }

// The tokens never begin or end with a space, a gap or a line break.
pub data Wording { tokens: List<Token>, shortcut: Shortcut? }

fn count_from(chars: [Char], at: Int, set: Str) -> Int {
  var count = 0
  while chars.get(at + count) is some(char) and set.contains("{char}") { count += 1 }
  count
}

fn joined(chars: [Char]) -> Text { chars.map(char => "{char}").join("") }

// `name` is none for one that takes the next argument.
data Placeholder { name: Text?, end: Int }

// Reads one such as %d, %-8.2f, %2$s or %(name)s. A percentage, as in "50%ig", isn't one.
fn printf_placeholder(chars: [Char], start: Int) -> Placeholder? {
  if chars[start] != '%' or chars.get(start - 1)?.is_digit() == true { return none }
  var at = start + 1, name: Text? = none
  digits = count_from(chars, at, "0123456789")
  if chars.get(at) == '(' {
    close = at + try chars[at..].find(')')
    name = joined(chars[at + 1..close])
    at = close + 1
  } else if digits > 0 and chars.get(at + digits) == '$' {
    name = joined(chars[at..at + digits])
    at += digits + 1
  }

  at += count_from(chars, at, "-+#'0123456789.*")
  at += count_from(chars, at, "hlLzjt")
  if count_from(chars, at, "diufFeEgGxXocsr") == 0 { return none }
  Placeholder { name, end: at + 1 }
}

// Reads one such as {}, {0} or {amount:>10}.
fn brace_placeholder(chars: [Char], start: Int) -> Placeholder? {
  if chars[start] != '{' { return none }
  close = start + try chars[start..].find('}')
  name = joined(chars[start + 1..close]).cut(':').0.cut('!').0
  if name.contains(" ") { return none }

  // These count from 0, and printf's count from 1.
  if name.parse_digits(10) is some(position) {
    return Placeholder { name: "{i128(position) + 1}", end: close + 1 }
  }

  Placeholder { name: if name.is_empty() { none } else { name }, end: close + 1 }
}

fn push_blank(edit tokens: List<Token>, char: Char) {
  last = tokens.size - 1
  match (tokens.last() else return, char) {
    (:line_break(jump), '\n') => tokens[last] = :line_break(Jump { rows: jump.rows + 1 })
    (:line_break(jump), _) => tokens[last] = :line_break(Jump { ..jump, is_indented: true })
    (:space | :gap, '\n') => tokens[last] = :line_break(Jump {})
    (:space | :gap, _) => tokens[last] = :gap
    (_, '\n') => tokens.push(:line_break(Jump {}))
    (_, '\t') => tokens.push(:gap)
    else => tokens.push(:space)
  }
}

// The letter after `marker` is the shortcut. A doubled marker, % or brace stands for one.
pub fn Wording.parse(text: Str, marker: Char?) -> Wording {
  chars = text.split('\n').list().flat_map(line => chars_of(line) + ['\n'])
  var tokens = List<Token>(), shortcut: Shortcut? = none, unnamed = 0, at = 0
  while chars.get(at) is some(char) {
    next = chars.get(at + 1) else ' '
    if next == char and (char is '%' | '{' | '}' or char == marker) {
      tokens.push(:char(char))
      at += 2
    } else if (printf_placeholder(chars, at) else brace_placeholder(chars, at)) is some(found) {
      if found.name is none { unnamed += 1 }
      tokens.push(:hole(found.name else "{unnamed}"))
      at = found.end
    } else if char == marker and shortcut is none and (unicode.is_letter(next) or next.is_digit()) {
      shortcut = Shortcut { key: unicode.lower_char(next), token: tokens.size }
      at += 1
    } else {
      if char.is_space() { push_blank(edit tokens, char) } else { tokens.push(:char(char)) }
      at += 1
    }
  }

  if tokens.last() is some(:space | :gap | :line_break(_)) { _ = tokens.pop() }
  Wording { tokens, shortcut }
}

const controls = ascii_set("\t\r")

fn chars_of(line: Str) -> List<Char> {
  line.split_in(controls).map(part => screen.cells_of(part).map(cell => cell.char)).join(['\t'])
}

// The ways that a program may draw a text. A shortcut's letter may be plain, or in brackets. Or the
// marker may be ordinary text, as in "R&D".
pub fn renderings(text: Str, marker: Char) -> List<Wording> {
  plain = Wording.parse(text, marker)
  shortcut = plain.shortcut else return [plain]
  var all: List<Wording> = [plain, Wording.parse(text, none)]
  for (open, close) in [('[', ']'), ('(', ')')] {
    var tokens = plain.tokens
    tokens.insert(shortcut.token + 1, :char(close))
    tokens.insert(shortcut.token, :char(open))
    all.push(Wording { tokens, shortcut: Shortcut { ..shortcut, token: shortcut.token + 1 } })
  }

  all
}

pub fn Wording.letter_count(self) -> Int {
  @tokens.count(token => token is :char(char) and unicode.is_letter(char))
}

// Its letters, if it has three capitals and otherwise only punctuation, as "VAT:" does.
pub fn Wording.acronym(self) -> Text? {
  if @letter_count() != 3 or @tokens.any(token => token is :hole(_)) { return none }
  letters = @text().char_list().filter(char => unicode.is_upper(char) or char.is_digit())
  if letters.size == 3 and @text().contains(joined(letters)) { joined(letters) } else { none }
}

// What a reader sees of it. Two wordings have the same text if they differ only in their shortcuts,
// their spacing or how their placeholders are written.
pub fn Wording.text(self) -> Text {
  @tokens
    .map(token => match token {
      :char(char) => if char == screen.wide_filler { "" } else { "{char}" }
      :space | :gap | :line_break(_) => " "
      :hole(_) => "\{}"
    })
    .join("")
}
