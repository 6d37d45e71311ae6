// Reads a message catalog in gettext's PO format.

// `translations` has one text for each plural form. It's empty if the program won't use them,
// because they're blank or marked as fuzzy.
pub data Message { context: Text?, id: Text, plural_id: Text?, translations: List<Text> }

pub data BadLine { line: Int, reason: Text }

// A keyword and its string, which may have been continued over several lines.
data Field { line: Int, keyword: Text, text: Text, is_fuzzy: Bool }

fn unescaped(letter: u8) -> u8? {
  match letter {
    'n' => '\n'
    't' => '\t'
    'r' => '\r'
    'a' => 7
    'b' => 8
    'v' => 11
    'f' => 12
    '"' | '\\' => letter
    else => none
  }
}

// Reads the digits of an escape such as \033 or \x1b, and returns its byte and where it ends.
fn numeric_escape(bytes: [u8], at: Int) -> (u8, Int)? {
  is_hex = bytes.get(at) == 'x'
  (start, radix, most) = if is_hex { (at + 1, 16, 2) } else { (at, 8, 3) }
  var end = start
  while end < start + most and bytes.get(end)?.to_digit(radix) is not none { end += 1 }
  (try u8.of(try bytes[start..end].parse_digits(radix)), end)
}

fn unquote(quoted: Str) -> Text? {
  bytes = (try (try quoted.strip_prefix("\"")).strip_suffix("\"")).bytes
  var out = List<u8>(), at = 0
  while bytes.get(at) is some(byte) {
    if byte == '"' { return none }
    if byte != '\\' {
      out.push(byte)
      at += 1
    } else if unescaped(try bytes.get(at + 1)) is some(meant) {
      out.push(meant)
      at += 2
    } else {
      (meant, end) = try numeric_escape(bytes, at + 1)
      out.push(meant)
      at = end
    }
  }

  out.into_text()
}

fn read_fields(text: Str) -> List<Field> {
  var fields = List<Field>(), is_fuzzy = false
  for index, raw in text.trim_prefix("\u{feff}").lines() {
    line = index + 1
    content = raw.trim()
    if content.strip_prefix("#,") is some(flags) {
      is_fuzzy = is_fuzzy or flags.split(',').any(flag => flag.trim() == "fuzzy")
    }

    // The flags above an obsolete message don't carry over to the next one.
    if content.starts_with("#~") { is_fuzzy = false }
    if content.is_empty() or content.starts_with("#") { continue }

    quote = content.find('"') else fail BadLine { line, reason: "expected a string in quotes" }
    string = unquote(content[quote..]) else fail BadLine { line, reason: "the string is malformed" }
    if quote > 0 {
      fields.push(Field { line, keyword: content[..quote].trim(), text: string, is_fuzzy })
      is_fuzzy = false
    } else if fields.is_empty() {
      fail BadLine { line, reason: "expected msgid" }
    } else {
      fields[fields.size - 1].text.add(string)
    }
  }

  fields
}

fn take_field(fields: [Field], edit at: Int, keyword: Str) -> Text? {
  field = try fields.get(at)
  if field.keyword != keyword { return none }
  at += 1
  field.text
}

// Returns the messages in order, without the header.
pub fn parse(text: Str) -> List<Message> {
  fields = read_fields(text)
  var messages = List<Message>(), seen = Set<(Text?, Text)>(), at = 0
  while fields.get(at) is some(first) {
    line = first.line
    context = take_field(fields, edit at, "msgctxt")
    id = take_field(fields, edit at, "msgid") else fail BadLine { line, reason: "expected msgid" }
    plural_id = take_field(fields, edit at, "msgid_plural")

    var translations = List<Text>()
    if plural_id is none {
      if take_field(fields, edit at, "msgstr") is some(only) { translations.push(only) }
    } else {
      while take_field(fields, edit at, "msgstr[{translations.size}]") is some(form) {
        translations.push(form)
      }
    }

    if translations.is_empty() { fail BadLine { line, reason: "the message has no msgstr" } }
    if not seen.add((context, id)) {
      fail BadLine { line, reason: "the message is defined twice" }
    }

    if id.is_empty() and context is none { continue }

    translations.retain(form => not first.is_fuzzy and not form.is_empty())
    messages.push(Message { context, id, plural_id, translations })
  }

  messages
}
