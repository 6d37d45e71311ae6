fn translations(text: Str) -> List<List<Text>> { parse(text).map(message => message.translations) }

test "a catalog has contexts, plurals, escapes and continued strings" {
  lines = [
    `msgid ""`,
    `msgstr "Language: fr\n"`,
    `#: claims.c:7`,
    `msgctxt "menu"`,
    `msgid "Close"`,
    `msgstr "" `,
    `  "\"Fer" `,
    `"m\303\xa9\"\n"`,
    `msgid "%d claim"`,
    `msgid_plural "%d claims"`,
    `msgstr[0] "%d sinistre"`,
    `msgstr[1] "%d sinistres"`,
  ]

  expect parse("\u{feff}" + lines.join("\r\n")) == [
    Message { context: "menu", id: "Close", plural_id: none, translations: ["\"Fermé\"\n"] },
    Message {
      context: none,
      id: "%d claim",
      plural_id: "%d claims",
      translations: ["%d sinistre", "%d sinistres"],
    },
  ]
}

test "a blank or fuzzy translation isn't one" {
  text = """
    msgid "a"
    msgstr ""
    #, c-format, fuzzy
    msgid "b"
    msgstr "B"
    msgid "c"
    msgstr "C"
    #, fuzzy
    #~ msgid "old"
    #~ msgstr "OLD"
    msgid "d"
    msgstr "D"
    """

  expect translations(text) == [[], [], ["C"], ["D"]]
}

test "a mistake is reported with its line" {
  expect parse("msgid \"a\"\nmsgstr \"b") fails BadLine { line: 2, .. }
  expect parse("msgid \"a\"\nmsgstr \"\\q\"") fails BadLine { line: 2, .. }
  expect parse("\nmsgid \"a\"\nmsgid \"b\"") fails BadLine { line: 2, .. }
  expect parse("\"a\"") fails BadLine { line: 1, .. }
  expect parse("msgid \"a\"\nmsgstr \"\"\n".repeat(2)) fails BadLine {
    line: 3,
    reason: "the message is defined twice",
  }
}

test "any string is read or refused" (text: Text) {
  _ = parse("msgid \"a\"\nmsgstr \"\\{text}\"") catch BadLine(_) { [] }
}
