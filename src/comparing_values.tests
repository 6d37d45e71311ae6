// Compares the figures that are in messages.
import ./comparing_helpers { Given, amount_text, blamed, findings_on, found, in_sentences }
import ./helpers { Drawing, boxed }
import ./screen { Span }

// Figures that may be spelled out

test "only a plural form may spell out its number" {
  plural = Given { catalogs: "%d claim(s) = %d Schaden = un sinistre;%d sinistres" }
  plain = Given { catalogs: "%d claims = %d Schaden = un sinistre" }
  expect found(["1 Schaden", "un sinistre"], plural) == []
  expect found(["1 Schaden", "un sinistre"], plain).size == 2
}

test "a singular doesn't stand for another number" {
  given = Given {
    catalogs: "%d claim(s) = %d Schaden;%d Schäden = un sinistre;%d sinistres = %d danno;%d danni",
  }

  expect found(["5 Schäden", "un sinistre", "5 danni"], given)
    == [`fr figure: at "%d claim(s)", this has nothing where de has 5; it has 5`]
}

test "nor may it leave out an amount" {
  given = Given {
    catalogs: "%d claim(s) for %s = %d Schaden über %s = un sinistre = %d danno di %s",
  }

  expect found(["1 Schaden über 200.00", "un sinistre", "1 danno di 200,00"], given)
    == [`fr figure: at "%d claim(s) for %s", this has nothing where de has 200.00; it has 200,00`]
}

// What a plural form may be, and whether it's right for a count of one or for any count.
table Form     | text: Str                | fits_one: Bool | fits_any: Bool {
  full         | "%1$d sinistres de %2$s" | true           | true
  adjacent     | "sinistres %2$s %1$d"    | true           | true
  spelled      | "un sinistre de %2$s"    | true           | false
  written      | "1 sinistre de %2$s"     | true           | false
  lacks_amount | "%1$d sinistres"         | false          | false
  lacks_both   | "un sinistre"            | false          | false
}

type Count = Int where 0 <= it <= 3

test "a plural form passes just when it tells the count and the amount" (
  form: Form,
  count: Count,
  cents: u8,
) {
  forms = ["%1$d Schäden über %2$s", form.text, "%1$d danni di %2$s"]
  screens = List.filled_by(3, language => {
    forms[language].replace("%1$d", "{count}").replace("%2$s", amount_text(cents, language))
  })

  is_right = form.fits_any or (form.fits_one and count == 1)
  expect blamed(screens, Given { catalogs: "claim(s) = {forms.join(" = ")}" })
    == if is_right { [] } else { [1] }
}

test "a message may spell out a figure of its own" {
  given = Given { catalogs: "Pillar = 2. Säule = deuxième pilier" }
  expect found(["2. Säule", "deuxième pilier"], given) == []
}

test "a version that spells out a message's own figure doesn't hide a difference between others" {
  given = Given {
    catalogs: """
      Term = innert 30 Tagen = sous trente jours = entro 20 giorni
      Start = 30 Tage ab dem 1. = dès le premier, 30 jours = dal 1, trenta giorni
      End = 30 Tage vor dem 1. = 20 jours avant le premier = 30 giorni prima del 1
      """,
  }

  expect found(["innert 30 Tagen", "sous trente jours", "entro 20 giorni"], given) == [
    `de figure: at "Term", this has 30 where it has 20`,
    `it figure: at "Term", this has 20 where de has 30`,
  ]
  expect found(["30 Tage ab dem 1.", "dès le premier, 30 jours", "dal 1, trenta giorni"], given)
    == []
  expect found(["30 Tage vor dem 1.", "20 jours avant le premier", "30 giorni prima del 1"], given)
    == [`fr figure: at "End", this has 20 where de has 30; it has 30`]
}

// Placeholders

test "a message is still whole if its amount is padded" {
  amount = each("CHF    200.00", "200.00    CHF", "[   200.00] CHF", "CHF [200.00   ]")
  german = "Bitte {amount} jetzt zahlen"
  expect found([german, "Payez 200,00 CHF maintenant", "Pagare CHF 200,00 subito"], in_sentences)
    == []
}

test "a padded amount is still its message's value" {
  screens = [
    "Summe CHF   5.00\n7.00   CHF ist fällig",
    "Somme CHF 5,00\n7,00 CHF est dû",
    "Somma CHF 7,00\n5,00 CHF è dovuto",
  ]
  expect found(screens, in_sentences) == [
    `it figure: at "Total %s", this has 7,00 where de has 5.00; fr has 5,00`,
    `it figure: at "%s is due", this has 5,00 where de has 7.00; fr has 7,00`,
  ]
}

test "a translation may reorder two values that have only a space between them" {
  given = Given { catalogs: "Paid %s %s = Bezahlt %s %s = Payé %2$s %1$s" }
  expect found(["Bezahlt 08.01.2027 CHF 200.00", "Payé 200,00 CHF 08.01.2027"], given) == []
}

// The ways that a translator may word a message with two values.
table Phrasing     | text: Str {
  apart            | "Summe %1$s von %2$s"
  apart_reversed   | "Summe %2$s dazu %1$s"
  together         | "Summe %1$s %2$s"
  reversed         | "Summe %2$s %1$s"
  leading_reversed | "%2$s %1$s offen"
  inner_reversed   | "Bitte %2$s %1$s zahlen"
}

test "a message's values are compared by placeholder, however each version words it" (
  phrasings: [Phrasing; 3],
  cents: (u16, u16),
  is_swapped: Bool,
) {
  given = Given { catalogs: "Message = {phrasings[..].map(phrasing => phrasing.text).join(" = ")}" }
  screens = List.filled_by(3, language => {
    (first, second) = if is_swapped and language == 2 { (cents.1, cents.0) } else { cents }
    phrasings[language].text
      .replace("%1$s", amount_text(first, language))
      .replace("%2$s", amount_text(second, language))
  })

  expect blamed(screens, given) == if is_swapped and cents.0 != cents.1 { [2] } else { [] }
}

// Values that wrap

test "a value may wrap past a figure in the box beside it" {
  screens = [
    "┌──────────┐┌─┐\n│Summe 5.00││7│\n│          ││8│\n└──────────┘└─┘",
    "┌──────────┐┌─┐\n│Somme     ││7│\n│5,00      ││8│\n└──────────┘└─┘",
  ]
  expect found(screens, in_sentences) == []
}

// Messages with an amount between their words. A is the amount and N is a date.
table Sentence | pattern: Str {
  plain        | "Oggi versiamo A al cliente"
  full_stop    | "Oggi versiamo A."
  two_values   | "Versiamo A il N alle otto"
  side_by_side | "Oggi versiamo A N al cliente"
  own_figure   | "Versiamo A entro 30 giorni"
  line_last    | "Oggi versiamo A\n\nGrazie mille"
  own_lines    | "Oggi versiamo:\nA\n\nGrazie mille"
}

// The findings if the Italian screen is this, and the others have the sentence with 1 212 450,35
// francs. German has the values the other way round.
fn Sentence.found_with(self, italian: Str) -> List<Text> {
  text = @pattern.replace("A", "%1$s").replace("N", "%2$s").replace("\n", `\n`)
  count = if text.contains("%2$s") { " %2$s" } else { "" }
  (german, french) = ("Wir zahlen{count} %1$s aus", "Nous versons %1$s{count} ici")
  screens = [
    german.replace("%1$s", "CHF 1'212'450.35"),
    french.replace("%1$s", "CHF 1 212 450,35"),
  ].map(screen => screen.replace("%2$s", "08.01.2027"))
  catalogs = "Pay = {german} = {french} = {text}"
  found([screens[0], screens[1], italian], Given { catalogs, has_parentheses: true, columns: 130 })
}

// A dot of padding can't be told from a message's last full stop, so the value would end there.
fn Sentence.with_amount(self, drawing: Drawing) -> Text {
  fill = if self == :full_stop and drawing.fill is :dots | :leader { :spaces } else { drawing.fill }
  amount = Drawing { ..drawing, fill }.text("1 212 450,35")
  @pattern
    .replace("N", "08.01.2027")
    .replace("A", if self == :own_lines { amount.trim() } else { amount })
}

test "a program's break in a message changes no finding from what one space there would give" (
  sentence: Sentence,
  drawing: Drawing,
  breaks: u32,
  is_boxed: Bool,
) {
  var wrapped = "", unwrapped = "", count = 0
  for run in sentence.with_amount(drawing).char_list().chunks_by(char => char == ' ') {
    text = run.map(char => "{char}").join("")
    fits_screen = wrapped.count("\n") < 10
    is_break = run[0] == ' ' and (breaks >> count) & 1 == 1 and fits_screen
    if run[0] == ' ' { count = (count + 1) % 32 }
    wrapped.add(if is_break { "\n" } else { text })
    unwrapped.add(if is_break { " " } else { text })
  }

  screens = [wrapped, unwrapped].map(text => if is_boxed { boxed(text, 126) } else { text })
  expect sentence.found_with(screens[0]) == sentence.found_with(screens[1])
}

test "the terminal's break in a message changes no finding" (
  sentence: Sentence,
  drawing: Drawing,
  place: u8,
) {
  text = sentence.with_amount(drawing)
  wrapped = " ".repeat(130 - Int(place) % text.cut('\n').0.char_count()) + text
  expect sentence.found_with(wrapped) == sentence.found_with(text)
}

test "a finding marks an amount on each of its rows" {
  screens = ["Bitte 5.00 jetzt zahlen", "Payez -CHF\n5,00 maintenant", "Pagare 5,00 subito"]
  [finding] = findings_on(screens, in_sentences) else panic("not one")
  expect finding.spans == [Span { row: 1, start: 0, end: 4 }, Span { row: 0, start: 6, end: 10 }]
}
