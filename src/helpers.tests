// What the tests of several modules share.
import extra/tui
import ./catalog { Message }
import ./figures { Format, Notation }
import ./phrasebook { Language, Phrasebook }
import ./screen { Screen }
import ./view { View }

// The screen of a terminal that has printed these lines, which may contain escape sequences.
pub fn screen_of(lines: Str, columns: tui.Dimension = 60) -> Screen {
  var pane = tui.Pane.new(columns, 16, 0)
  _ = pane.push(lines.replace("\n", "\r\n").bytes)
  Screen.of_pane(pane)
}

// Draws a box around some lines, one space in from its walls.
pub fn boxed(lines: Str, width: Int) -> Text {
  edge = "─".repeat(width + 2)
  "┌{edge}┐\n{lines.lines().map(line => "│ {line.pad_end(width)} │\n").join("")}└{edge}┘"
}

pub const language_names: List<Text> = ["de", "fr", "it", "rm", "en"]

// A phrasebook of German and French, and of one more language for each further column. Each line is
// "msgid = German = French", and a blank column is a missing translation. A \n is a line break.
pub fn book_of(lines: Str, source: Str = "") -> Phrasebook {
  rows = lines.lines().map(line => line.split('=').map(column => column.trim().replace(`\n`, "\n")))
  var languages = List<Language>()
  for index, name in language_names[..rows[0].size - 1] {
    messages = rows.map(row => Message {
      context: none,
      id: row[0],
      plural_id: if row[0].contains("(s)") { row[0] } else { none },
      translations: row[index + 1].split(';').filter(form => form != "").map(form => Text(form)),
    })

    languages.push(Language { name, is_source: name == source, messages })
  }

  Phrasebook(languages, '&')
}

// One screen for each language, in order. German writes 1'234.50, and the others 1 234,50.
pub fn views_of(
  screens: [Str],
  has_parentheses: Bool = false,
  columns: tui.Dimension = 60,
) -> List<View> {
  swiss = Format { group_mark: '\'', decimal_mark: '.', has_parentheses }
  french = Format { group_mark: ' ', decimal_mark: ',', has_parentheses }
  List.filled_by(screens.size, language => {
    screen = screen_of(screens[language], columns)
    own = if language == 0 { swiss } else { french }
    notation = Notation { own: [own], others: [swiss, french] }
    View { language, screen, notation, figures_by_row: notation.figures_on(screen) }
  })
}

// The ways that a form may draw an amount. N is its digits, C is its currency, _ is any amount of
// padding, and ~ is one space or none. If a layout `needs_divider`, the next amount on its row
// would take its currency.
pub table Layout    | pattern: Str | is_negative: Bool | needs_divider: Bool {
  bare              | "N"          | false             | false
  before            | "C_N"        | false             | false
  close_after       | "N~C"        | false             | false
  far_after         | "N_C"        | false             | true
  plus_first        | "+C_N"       | false             | false
  plus_between      | "C_+_N"      | false             | false
  plus_after        | "+N~C"       | false             | false
  plus_trailing     | "N+~C"       | false             | true
  minus             | "-N"         | true              | false
  minus_first       | "-C_N"       | true              | false
  minus_between     | "C_-_N"      | true              | false
  minus_close_after | "-N~C"       | true              | false
  minus_far_after   | "-N_C"       | true              | true
  trailing          | "C_N-"       | true              | false
  trailing_close    | "N-~C"       | true              | false
  trailing_between  | "N_-_C"      | true              | true
  dash              | "  - N"      | true              | false
  dash_first        | "  - C_N"    | true              | false
  dash_after        | "  - N_C"    | true              | true
  enclosed          | "(_N_)"      | true              | false
  enclosed_before   | "(_C_N)"     | true              | false
  enclosed_after    | "(_N_C)"     | true              | false
  before_enclosed   | "C_(_N)"     | true              | false
  after_enclosed    | "(_N)_C"     | true              | true
}

pub table Currency | spelling: Str | code: Str {
  francs           | "CHF"         | "CHF"
  short_francs     | "Fr."         | "CHF"
  bare_francs      | "Fr"          | "CHF"
  swiss_francs     | "sFr."        | "CHF"
  bare_swiss       | "sFr"         | "CHF"
  dollars          | "US$"         | "USD"
  french_dollars   | "$US"         | "USD"
  euros            | "EUR"         | "EUR"
  euro_sign        | "€"           | "EUR"
}

pub type Padding = Int where 0 <= it <= 6

// Padding is `unit` some number of times, after `lead`. One dot alone would be punctuation.
pub table Fill | lead: Str | unit: Str {
  spaces       | ""        | " "
  colon        | ":"       | " "
  stars        | ""        | "*"
  underscores  | ""        | "_"
  dots         | ".."      | "."
  leader       | " ."      | ". "
}

// `field` is the padding before the digits, if they're in an input field's brackets.
pub data Drawing {
  layout: Layout,
  currency: Currency,
  paddings: [Padding; 2],
  fill: Fill,
  field: Padding?,
}

fn Drawing.padding(self, size: Padding) -> Text { Text(@fill.lead) + @fill.unit.repeat(size) }

pub fn Drawing.text(self, digits: Str) -> Text {
  var text = "", gaps = 0
  for char in @layout.pattern.chars {
    match char {
      'N' => text.add(if @field is some(size) { "[{@padding(size)}{digits}]" } else { digits })
      'C' => text.add(@currency.spelling)
      '_' | '~' => {
        size = @paddings[gaps]
        text.add(if char == '~' { " ".repeat(size % 2) } else { @padding(size) })
        gaps += 1
      }
      else => text.push_char(char)
    }
  }

  text
}

pub fn Drawing.currency_code(self) -> Text? {
  if @layout.pattern.contains("C") { @currency.code } else { none }
}
