import ./helpers { book_of }

const german = 0
const french = 1

// The texts that would be missed translations on a screen in this language.
fn untranslated(book: Phrasebook, language: LanguageId) -> List<Text> {
  book.phrases.filter(phrase => book.is_untranslated(phrase, language)).map(phrase => phrase.text)
}

test "a msgid and another language's text are untranslated" {
  book = book_of("Amount = Betrag = Montant")
  expect untranslated(book, french) == ["Betrag", "Amount"]
}

test "text that two catalogs share is not, even with other placeholders or under another entry" {
  expect untranslated(book_of("Total %s = Total %s = Total \{0}"), french) == []
  expect untranslated(book_of("Policy = Police =\nPolice = Polizei = Police"), french)
    == ["Policy", "Polizei"]
}

test "the source language may show a msgid, unless it translates it" {
  book = book_of("Betrag = = Montant\nStrasse = Straße = Rue", source: "de")
  expect untranslated(book, german) == ["Montant", "Rue", "Strasse"]
  expect book.has_translation(0, german)
}

test "an entry is found by its context and msgid" {
  messages = [
    Message { context: "menu", id: "Close", plural_id: none, translations: [] },
    Message { context: none, id: "Close\n", plural_id: none, translations: [] },
  ]

  book = Phrasebook([Language { name: "de", is_source: false, messages }], '&')
  expect ["menu|Close", "Close", "close"].map(name => book.find(name)) == [0, 1, none]
  expect not book.has_translation(0, german)
}
