// Puts the catalogs side by side, so that any text can be traced to its entry and its language.
import unicode
import ./catalog { Message }
import ./wording { Wording }

// Positions in a Phrasebook's lists.
pub type EntryId = Size
pub type LanguageId = Size
pub type PhraseId = Size

// In the source language, a message without a translation is rightly shown as its msgid.
pub data Language { name: Text, is_source: Bool, messages: List<Message> }

// One message, whatever its language. `name` is its msgid, after "context|" if it has one.
pub data Entry { name: Text, is_plural: Bool }

// One way that an entry may appear. `language` is none for a msgid that's in none of the languages.
pub data Phrase { entry: EntryId, language: LanguageId?, wording: Wording, text: Text }

pub type Phrasebook {
  pub readonly languages: List<Text>,
  pub readonly entries: List<Entry> = [],
  pub readonly phrases: List<Phrase> = [],
  pub readonly acronyms: List<Text> = [],  // three capitals that are a message, such as "VAT"
  by_first_char: Map<Char, List<PhraseId>> = Map(),
  letterless: Set<(EntryId, LanguageId?)> = Set(),
}

pub fn Phrasebook.new(languages: [Language], marker: Char) -> Phrasebook {
  var book = Phrasebook { languages: languages.map(language => language.name) }
  source = languages.find_where(language => language.is_source)
  catalogs =
    languages.map(language => Map.of(language.messages, message => (key_of(message), message)))

  var seen = Set<(Text?, Text)>()
  for language in languages {
    for message in language.messages {
      key = key_of(message)
      if not seen.add(key) { continue }
      entry = book.entries.size
      name = if message.context is some(context) { "{context}|{message.id}" } else { message.id }
      book.entries.push(Entry { name: one_line(name), is_plural: message.plural_id is not none })

      var id_language = source
      for id, catalog in catalogs {
        for text in catalog.get(key)?.translations else [] {
          book.add(entry, id, text, marker)
          if id == source { id_language = none }
        }
      }

      book.add(entry, id_language, message.id, marker)
      if message.plural_id is some(plural) { book.add(entry, id_language, plural, marker) }
    }
  }

  book
}

fn key_of(message: Message) -> (Text?, Text) { (message.context, message.id) }

// Composes accents, and puts one plain space between words, as a Phrase's text has them.
pub fn one_line(text: Str) -> Text { unicode.words(unicode.nfc(text)).join(" ") }

fn Phrasebook.add(edit self, entry: EntryId, language: LanguageId?, text: Str, marker: Char) {
  for rendering in wording.renderings(text, marker) {
    // A text with no letters, such as "%s: %s", would match nearly anything.
    if rendering.letter_count() == 0 {
      @letterless.add((entry, language))
      continue
    }

    if rendering.acronym() is some(letters) { @acronyms.push_unique(letters) }
    some(:char(first)) = rendering.tokens.first_where(token => token is :char(_)) else continue
    @by_first_char.get_or_insert(first, []).push(@phrases.size)
    @phrases.push(Phrase { entry, language, text: rendering.text(), wording: rendering })
  }
}

// Finds an entry by the name that a plan gives it.
pub fn Phrasebook.find(self, name: Str) -> EntryId? {
  wanted = one_line(name)
  @entries.find_where(entry => entry.name == wanted)
}

// The phrases whose first fixed character is this one.
pub fn Phrasebook.starting_with(self, char: Char) -> [PhraseId] {
  if @by_first_char.get(char) is some(ids) { ids } else { [] }
}

pub fn Phrasebook.has_translation(self, entry: EntryId, language: LanguageId) -> Bool {
  @phrases.any(phrase => phrase.entry == entry and phrase.language == language)
}

pub fn Phrasebook.has_values(self, entry: EntryId) -> Bool {
  @phrases.any(phrase => {
    phrase.entry == entry and phrase.wording.tokens.any(token => token is :hole(_))
  })
}

// Whether the entry would be recognized if this language showed it.
pub fn Phrasebook.is_traceable(self, entry: EntryId, language: LanguageId) -> Bool {
  not @letterless.has((entry, language))
}

pub fn Phrasebook.has_text(self, language: LanguageId, text: Str) -> Bool {
  @phrases.any(own => own.language == language and own.text == text)
}

// Whether it's a missed translation to show this phrase in the given language.
pub fn Phrasebook.is_untranslated(self, shown: Phrase, language: LanguageId) -> Bool {
  // Text that the language has, for this entry or any other, is never called untranslated.
  claim every own in @phrases {
    if own.language == language and own.text == shown.text { not result }
  }

  // Any other text is.
  claim result or any own in @phrases { own.language == language and own.text == shown.text }

  not @has_text(language, shown.text)
}
