import random
import ./helpers { book_of, views_of }

const catalogs = """
  &Save = S&peichern = &Sauver
  &Delete = &Löschen = &Supprimer
  &Print = &Drucken =
  Save = Speichern = Sauver
  &Close = &Zu = &Fermer
  &Shut = Z&u = &Fermer
  """

// What's done to choose an entry from one language's screen.
fn chosen(name: Str, language: Int, lines: Str) -> Text {
  book = book_of(catalogs)
  entry = book.find(name) else panic("no such entry")
  match choose(book, views_of([lines, lines])[language], entry) {
    :key(key) => "{key}"
    :shared(item, rival) => "{item.text} or {rival.text}"
    :no_shortcut => "no shortcut"
  }
}

test "each language has its own key" {
  expect chosen("&Save", 0, each("Speichern  Löschen", "S[p]eichern")) == "p"
  expect chosen("&Save", 1, "Sauver") == "s"
  expect chosen("Save", 1, "Sauver") == "no shortcut"
}

test "an untranslated item has the key of the text that's shown" {
  expect chosen("&Print", 1, "Drucken") == "d"
  expect chosen("&Print", 1, "Print") == "p"
}

test "a key that two items share is refused" {
  expect chosen("&Delete", 1, "[S]auver  [S]upprimer") == "[S]upprimer or [S]auver"
  expect chosen("&Close", 1, "Fermer  Fermer") == "Fermer or Fermer"
}

test "and so it is if each item has its key before it, or a word after it" {
  lines = each("s Sauver\ns Supprimer", "^S Sauver  ^S Supprimer")
  expect chosen("&Delete", 1, lines) == "Supprimer or Sauver"
  book = book_of("&Save = &Sichern = &Sauver\n&Delete = &Löschen = &Supprimer")
  expect choose(book, views_of(["", "Sauver Meier\nSupprimer Meier"])[1], 1) is :shared(_, _)
}

test "or if the item is also shown outside its menu" {
  lines = "Supprimer\n┌───────────┐\n│[S]auver   │\n│[S]upprimer│\n└───────────┘"
  expect chosen("&Delete", 1, lines) == "[S]upprimer or [S]auver"
}

test "a title, a repeat or an item of another menu is no rival" {
  expect chosen("&Delete", 1, "Sauver\n[S]upprimer  [S]upprimer") == "s"
  expect chosen("&Delete", 1, "[S]auver\n┌───────────┐\n│[S]upprimer│\n└───────────┘") == "s"
}

test "the marked letter tells two items with one text apart" {
  lines = "Z\u{1b}[4mu\u{1b}[m  \u{1b}[4mZ\u{1b}[mu"
  expect chosen("&Close", 0, lines) == "z"
  expect chosen("&Shut", 0, lines) == "u"
}

test "an item isn't chosen by the key of another with its text, or of a title" {
  expect chosen("&Shut", 0, "\u{1b}[4mZ\u{1b}[mu") == "no shortcut"
  book = book_of("&Options = &Einstellungen = O&ptions")
  expect choose(book, views_of(["", "Options\n\n\u{1b}[4mO\u{1b}[mptions"])[1], 0) == :key('o')
}

test "the brackets around a button don't mark its first letter" {
  book = book_of("&Options = &Einstellungen = O&ptions")
  expect choose(book, views_of(["", each("[Options]", "(Options)")])[1], 0) == :key('p')
}

test "an item with another message's key is still its own language's message" {
  book = book_of("&Location = &Ort = L&ieu\nRen&tal = &Miete = Lo&cation")
  view = views_of(["", "\u{1b}[4mL\u{1b}[mocation"])[1]
  expect [choose(book, view, 0), choose(book, view, 1)] == [:no_shortcut, :key('l')]
}

test "an item isn't chosen for being spelled like another's msgid" {
  (translation, shown, key) = each(("L&ieu", "Lieu", 'i'), ("", "Ort", 'o'))
  book = book_of("&Location = &Ort = {translation}\n&Rental = &Miete = &Location")
  expect choose(book, views_of(["", "Location\n{shown}"])[1], 0) == :key(key)
}

// Few enough words that a language often uses one for another's entry. Each has a key of its own.
const words: List<Text> = ["&Location", "&Data", "&Note", "&Art", "&Prime"]

test "each item has its own key, and no other is seen, whatever its word means elsewhere" (
  seed: u64,
  is_shown: [Bool; 3],
) {
  var rng = random.new(seed)
  columns = List.filled_by(3, _ => {
    var column = copy words
    rng.shuffle(edit column)
    column
  })

  french = columns[2]
  rows = List.filled_by(3, entry => columns.map(column => column[entry]).join(" = "))
  book = book_of(rows.join("\n"))
  menu = List.filled_by(3, entry => if is_shown[entry] { french[entry][1..] } else { "" })
  view = views_of(["", menu.join("\n")])[1]
  for entry in 0..3 {
    key = french[entry].char_list()[1].lower_ascii()
    expect tracing.shows(book, view, entry) == is_shown[entry]
    expect choose(book, view, entry) == if is_shown[entry] { :key(key) } else { :no_shortcut }
  }
}

// The ways that a program may draw an item, where K is its first letter and key, and T is the rest.
// If a look `shows_key`, it can be told from a title with the same words.
table Look   | pattern: Str          | shows_key: Bool {
  plain      | "KT"                  | false
  with_value | "KT Meier"            | false
  brackets   | "[K]T Meier"          | true
  underlined | "\u{1b}[4mK\u{1b}[mT" | true
  key_first  | "K KT"                | true
  numbered   | "K) KT"               | true
  enclosed   | "[K] KT Meier"        | true
  with_alt   | "Alt+K KT"            | true
}

test "a key is pressed just when no other item has it, however the menu is drawn" (
  look: Look,
  is_shared: Bool,
  has_heading: Bool,
  has_titles: Bool,
) {
  rival = if is_shared { "Sauver" } else { "Garder" }
  var entries = "&Delete = &Löschen = &Supprimer\n&Save = &Ablegen = &{rival}"
  if has_titles and look.shows_key { entries.add("\nSave = Ablegen = {rival}") }

  rows = [rival, "Supprimer"][..].map(text => {
    "│{look.pattern.replace("T", text[1..]).replace("K", text[..1])}\u{1b}[24G│\n"
  })

  edge = "─".repeat(22)
  lines = "{if has_heading { "Supprimer" } else { "" }}\n┌{edge}┐\n{rows.join("")}└{edge}┘"
  choice = choose(book_of(entries), views_of(["", lines])[1], 0)
  expect if is_shared { choice is :shared(_, _) } else { choice == :key('s') }
}

// A word with its key at this position, if it has one.
fn with_key(word: Str, place: Int?, before: Str, after: Str) -> Text {
  at = place else return word
  "{word[..at]}{before}{word[at..at + 1]}{after}{word[at + 1..]}"
}

// The ways that a program may mark a key, on an item that's highlighted or not.
table Mark    | lead: Str   | before: Str  | after: Str {
  underlined  | ""          | "\u{1b}[4m"  | "\u{1b}[24m"
  highlighted | "\u{1b}[7m" | "\u{1b}[4m"  | "\u{1b}[24m"
  colored     | ""          | "\u{1b}[31m" | "\u{1b}[39m"
  brackets    | ""          | "["          | "]"
  key_first   | "K "        | ""           | ""
}

test "the marked key is the one that clashes and is pressed, whichever catalog gives it" {
  word = each("Status", "Si")
  (shown, other) = each((0, 1), (1, 0))
  (marked, unmarked) = (with_key(word, shown, "&", ""), with_key(word, other, "&", ""))
  own = each(marked, unmarked, "")
  (id, german) = each((marked, unmarked), (Text("&State"), marked))
  heading = each("", "\nHeading = {word} = {word}")
  book = book_of("{id} = {german} = {own}\n&Print = &Drucken = &Stampar{heading}")

  mark = each(Mark.all)
  key = word.lower_ascii().char_list()[shown]
  item = mark.lead.replace("K", "{key}") + with_key(word, shown, mark.before, mark.after)
  view = views_of(["", "{item}\u{1b}[m\n[S]tampar"])[1]
  if key == 's' {
    expect choose(book, view, each(0, 1)) is :shared(_, _)
  } else {
    expect [choose(book, view, 0), choose(book, view, 1)] == [:key(key), :key('s')]
  }
}
