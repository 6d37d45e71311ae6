import random
import ./helpers { Drawing, Layout, Padding, book_of, boxed, language_names, screen_of, views_of }

const form_catalogs = """
  Refund = Zahlung = Remboursement = Rimborso
  Total = Total = Total = Totale
  Policy = Police = Police = Polizza
  Note = Notiz = = Nota
  &Save = S&peichern = &Sauver = &Salva
  &Delete = &Löschen = &Supprimer = &Elimina
  Number = Nummer = # = Numero
  Claim %s is closed = %s ist zu = Le dossier %s est clos = %s chiuso
  """

// What a comparison is given, apart from its screens.
data Given {
  catalogs: Text = form_catalogs,
  data: List<Text> = [],
  varying: List<EntryId> = [],
  key_heading: EntryId? = none,
  has_parentheses: Bool = false,
  columns: Int = 60,
}

fn findings_on(screens: [Str], given: Given = Given {}) -> List<Finding> {
  compare(
    book_of(given.catalogs),
    views_of(screens, given.has_parentheses, given.columns),
    Exemptions { data: given.data, varying: given.varying },
    given.key_heading,
  )
}

// The findings, as they're printed.
fn found(screens: [Str], given: Given = Given {}) -> List<Text> {
  findings_on(screens, given).map(finding => {
    "{language_names[finding.language]} {finding.kind.title}: {finding.text}"
  })
}

// The languages that have any finding.
fn blamed(screens: [Str], given: Given = Given {}) -> List<LanguageId> {
  Set.of(findings_on(screens, given).map(finding => finding.language)).keys()
}

test "sound screens have no findings" {
  expect found(["Zahlung  Total  Nummer", "Remboursement  Total  #", "Rimborso  Totale  Numero"])
    == []
}

test "a clipped message is reported once, however often it's shown" {
  expect found(["Zahlung\nZahlung", "Rembour\nRembour", "Rimborso\nRimborso"])
    == [`fr clipped: "Remboursement" is cut off after "Rembour"`]
  expect found(["47 ist zu", "Le dossier 47 es…"])
    == [`fr clipped: "Le dossier {} est clos" is cut off after "Le dossier 47 es"`]
}

const longer_messages = """
  Payout = Auszahlung = Versement = Versamento
  Payout date = Auszahlung am = Date du versement = Versamento del
  Page %d = Seite %d = Page %d = Pagina %d
  Page %d is empty = Seite %d ist leer = Feuille %d vide = Pagina %d vuota
  """

test "a whole message isn't clipped for having dots after it" {
  dots = each(" ....... 5", "…", "...")
  screens = ["Auszahlung", "Versement", "Versamento"][..].map(label => Text(label) + dots)
  expect blamed(screens, Given { catalogs: longer_messages }) == []
}

// What may follow a label, whether or not it's whole.
table Dots  | text: Str {
  ellipsis  | "…"
  three     | "..."
  spaced    | " ..."
  leader    | "........"
  separated | " ........ "
}

test "dots after a label are reported just if they cut it off" (
  dots: Dots,
  is_page: Bool,
  is_longer: Bool,
  is_cut: (Bool, Bool),
) {
  (short, long) = if is_page {
    (["Seite 3", "Page 3", "Pagina 3"], ["Seite 3 ist leer", "Feuille 3 vide", "Pagina 3 vuota"])
  } else {
    (
      ["Auszahlung", "Versement", "Versamento"],
      ["Auszahlung am", "Date du versement", "Versamento del"],
    )
  }

  // The German and Italian may be cut to just the words of the shorter message.
  cuts = [is_longer and is_cut.0, false, is_longer and is_cut.1]
  screens = List.filled_by(3, language => {
    "{if is_longer and not cuts[language] { long[language] } else { short[language] }}{dots.text}"
  })

  all = findings_on(screens, Given { catalogs: longer_messages })
  expect all.all(finding => finding.kind == :clipped)
  for language, cut in cuts {
    expect all.any(finding => finding.language == language) == cut
  }
}

test "fallback text says where it's from, and whether there's a translation" {
  expect found(["Notiz  Zahlung", "Notiz  Refund"]) == [
    `fr untranslated: "Notiz" is the de text of "Note", which has no translation`,
    `fr untranslated: "Refund" is the source text of "Refund", whose translation isn't being used`,
  ]
}

test "text that two languages share is only untranslated in a third" {
  expect found(["Police", "Police", "Police"])
    == [`it untranslated: "Police" is the de text of "Policy", whose translation isn't being used`]
  expect found(["Police", "Police", "Police"], Given { data: ["Police"] }) == []
}

test "a language's own words aren't untranslated for spelling another's message together" {
  given = Given {
    catalogs: "Total = Total = Total\nTotal: = Total: = Total :\nA = Bonus = Bonus\nB = Total Bonus = Bonus total",
  }

  shown = each("Total: 5", "Total Bonus", "Total\nBonus")
  expect found([shown, shown], given).all(finding => not finding.contains("untranslated"))
}

test "a language's own text isn't untranslated for ending in dots" {
  given = Given {
    catalogs: """
      Open = Öffnen = Ouvrir
      Total = Summe = Total
      Bonus = Total Bonus = Bonus total
      Page %d = Seite %d = Page %d
      Page %d of %d = Page %d von %d = %d sur %d
      """,
  }

  dots = each("…", "...")
  (german, french) = each(("Summe", "Total"), ("Seite 3", "Page 3"))
  all = found([german + dots, french + dots], given)
  expect all.filter(finding => finding.contains("untranslated")) == []
  expect found(["Öffnen", "Öffn{dots}"], given)
    .has(`fr untranslated: "Öffnen" is the de text of "Open", whose translation isn't being used`)
}

test "nor for standing where only another language's message could" {
  given = Given { catalogs: "Total = Summe = Total\nSum = %sTotal = %s en tout" }
  expect found(["Summe", "HTTotal"], given).filter(finding => finding.contains("untranslated"))
    == []
}

table Word | text: Str {
  total    | "Total"
  colon    | "Total:"
  value    | "Total %s"
  marked   | "T&otal"
  longer   | "Total Bonus"
  bonus    | "Bonus"
  other    | "Prime"
}

// What a program may put after a message.
table Ending | text: Str {
  nothing    | ""
  ellipsis   | "…"
  dots       | "..."
  wall       | "│"
}

test "a screen of a language's own messages has nothing untranslated" (
  entries: List<(Word, Word)>,
  is_on_one_row: Bool,
  ending: Ending,
) {
  rows = [(Word.total, Word.total)] + entries.first_items(8)
  lines = List.filled_by(rows.size, id => "id{id} = {rows[id].0.text} = {rows[id].1.text}")
  given = Given { catalogs: lines.join("\n") }
  screens = [rows.map(row => row.0), rows.map(row => row.1)].map(words => {
    texts = words.map(word => word.text.replace("&", "").replace("%s", "7") + ending.text)
    texts.first_items(if is_on_one_row { 4 } else { 9 })
      .join(if is_on_one_row { " " } else { "\n" })
  })

  expect findings_on(screens, given).all(finding => finding.kind != :untranslated)
}

test "a message is missing if every other version shows it" {
  expect found(["Zahlung", "Re", "Rimborso"])
    == [`fr missing: "Refund" is on every other screen, but not on this one`]
  expect found(["Zahlung", "", ""]) == []
}

table Status | texts: [Str; 5] {
  approved   | ["Genehmigt", "Approuvé", "Approvato", "Approvà", "Granted"]
  rejected   | ["Abgelehnt", "Refusé", "Respinto", "Refusà", "Denied"]
}

type VersionCount = Int where 2 <= it <= 5

test "a message is missing just where it's absent, and two others or all the others show it" (
  statuses: [Status?; 5],
  count: VersionCount,
) {
  given = Given {
    catalogs: Status.all.map(status => "{status.name} = {status.texts[..].join(" = ")}").join("\n"),
  }

  screens = List.filled_by(count, language => statuses[language]?.texts[language] else "")
  shown = List.filled_by(count, language => (language_names[language], statuses[language]))
  var expected = List<Text>()
  for (name, own) in shown {
    for status in Status.all.filter(status => status != own) {
      names = shown.filter(version => version.1 == status).map(version => version.0)
      place = match names {
        _ if names.size == count - 1 => "every other screen"
        [a, b] => "the screens of {a} and {b}"
        [a, b, c] => "the screens of {a}, {b} and {c}"
        else => continue
      }

      expected.push("{name} missing: \"{status.name}\" is on {place}, but not on this one")
    }
  }

  expect found(screens, given).sorted() == expected.sorted()
}

test "a language's own text doesn't stand in for a message that it translates otherwise" {
  given = Given { catalogs: "Location = Ort = Lieu = Luogo\nRental = Miete = Location = Noleggio" }
  expect found(["Ort", "Location", "Luogo"], given)
    == [`fr missing: "Location" is on every other screen, but not on this one`]
}

test "two items with one key clash" {
  expect found(["Speichern  Löschen", "Sauver  Supprimer"])
    == [`fr clashing shortcut: "Sauver" and "Supprimer" have the same key, s`]
}

test "a message that overruns its box breaks the border" {
  expect found(["┌───────┐\n│Zahlung│\n└───────┘", "┌───────┐\n│Remboursement\n└───────┘"])
    == ["fr broken border: the box at row 1, column 1 is broken on row 2"]
}

test "text in the bottom edge is an overflow, unless every version has it" {
  german = "┌────────────┐\n│4 ist zu    │\n"
  french = "┌────────────┐\n│Le dossier 4│\n└est clos────┘"
  expect found([german + "└────────────┘", french])
    == ["fr broken border: the box at row 1, column 1 is broken on row 3"]
  expect found([german + "└─ Hilfe ────┘", french]) == []
}

test "so is an amount in the bottom edge, or text in a divider" {
  expect found(["┌────┐\n│5.50│\n│    │\n└────┘", "┌────┐\n│    │\n│    │\n└5,50┘"])
    == ["fr broken border: the box at row 1, column 1 is broken on row 4"]
  expect found(["┌────┐\n├────┤\n└────┘", "┌────┐\n├fin─┤\n└────┘"])
    == ["fr broken border: the box at row 1, column 1 is broken on row 2"]
}

table Lines | rows: [Str; 5] {
  single    | ["┌─────┐", "│     │", "├─────┤", "│     │", "└─────┘"]
  columns   | ["╔══╤══╗", "║  │  ║", "╟──┼──╢", "║  │  ║", "╚══╧══╝"]
}

test "a letter or a digit on any cell of a box's lines breaks its border" {
  lines = each(Lines.all)
  (row, column) = (each(0..5), each(0..7))
  var rows = lines.rows[..].map(text => text.char_list())
  is_on_a_line = rows[row][column] != ' '
  rows[row][column] = each('x', '7')
  broken = rows.map(chars => chars.map(char => "{char}").join("")).join("\n")
  sound = lines.rows[..].join("\n")
  all = found([sound, sound, broken]).filter(finding => finding.contains("broken border"))
  expect all.all(finding => finding.starts_with("it ")) and all.is_empty() != is_on_a_line
}

test "amounts that differ only in their formatting agree" {
  expect found(["Zahlung CHF-1'200.50", "Remboursement -1 200,5 CHF", "Rimborso -1200,50"]) == []
}

test "the version whose amount is a cent out is named" {
  expect found(["Total 1'200.50", "Total 1 200,50", "Totale 1 200,51"])
    == [`it figure: at "Total", this has 1 200,51 where de has 1'200.50; fr has 1 200,50`]
}

test "a lost sign, a lost digit or another currency is a difference" {
  french = each("Total 1 200,55 CHF", "Total -1 200,5 CHF", "Total -1 200,55 €")
  [finding] = found(["Total -1'200.55 CHF", french, "Totale Fr. -1 200,55"]) else panic("not one")
  expect finding.starts_with("fr figure")
}

test "a plus doesn't hide another currency" {
  expect found(["Total CHF +200.00", "Total CHF +200,00", "Totale EUR +200,00"])
    == [`it figure: at "Total", this has EUR 200,00 where de has CHF 200.00; fr has CHF 200,00`]
}

test "an input field doesn't hide a lost minus" {
  expect found(["Total -CHF [   200.00]", "Total CHF [   200,00]", "Totale -200,00"])
    == [`fr figure: at "Total", this has 200,00 where de has -CHF [ 200.00; it has -200,00`]
}

test "a long dash before an amount is its minus" {
  expect found(["Total 200.00", "Total —200,00", "Totale 200,00"])
    == [`fr figure: at "Total", this has —200,00 where de has 200.00; it has 200,00`]
}

test "a finding about lost parentheses shows them" {
  screens = ["Total (5)", "Total ( 5 CHF)", "Totale 5"]
  expect findings_on(screens, Given { has_parentheses: true }).map(finding => finding.text)
    == [`at "Total", this has 5 where de has (5); fr has (5)`]
}

test "a time of day passes in its German and French forms" {
  expect found(["Total 14.30 Uhr", "Total 14 h 30", "Totale 14:30"]) == []
}

test "a date passes in the Swiss French form" {
  expect found(["Total 08.01.2027", "Total 08. 01. 27", "Totale 08.01.2027"]) == []
}

test "a date with a short year isn't thrown off by a missing row" {
  expect found(["Total 5\n08.01.2027", "Total\n08. 01. 27", "Totale\n5\n08.01.2027"])
    == [`fr figure: at "Total", this has nothing where de has 5; it has 5`]
}

// D and M are a day and a month in two digits, and d and m as few as it takes. C is the century.
table DateForm | pattern: Str {
  swiss        | "D.M.CY"
  short        | "D.M.Y"
  brief        | "d.m.CY"
  spaced       | "D. M. CY"
  french       | "D. M. Y"
  brief_french | "d.\u{202f}m.\u{202f}Y"
  year_apart   | "d.m. CY"
  slashes      | "D/M/Y"
  iso          | "CY-M-D"
}

type Day = Int where 1 <= it <= 27
type Month = Int where 1 <= it <= 11
type Year = Int where 1900 <= it <= 2099

fn DateForm.text(self, day: Int, month: Int, year: Int) -> Text {
  @pattern
    .replace("D", day.zero_pad(2))
    .replace("d", "{day}")
    .replace("M", month.zero_pad(2))
    .replace("m", "{month}")
    .replace("C", "{year / 100}")
    .replace("Y", (year % 100).zero_pad(2))
}

// How far one version's date is out.
table DateSlip | days: Int | months: Int | years: Int {
  nothing      | 0         | 0           | 0
  day          | 1         | 0           | 0
  month        | 0         | 1           | 0
  year         | 0         | 0           | 1
  century      | 0         | 0           | 100
  everything   | 1         | 1           | 101
}

test "versions are reported just when their dates differ, however each writes it" (
  forms: [DateForm; 4],
  date: (Day, Month, Year),
  slip: DateSlip,
  version: u8,
  is_numbered: Bool,
) {
  wrong = Int(version) % 4
  screens = List.filled_by(4, language => {
    error: DateSlip = if language == wrong { slip } else { :nothing }
    text = forms[language].text(date.0 + error.days, date.1 + error.months, date.2 + error.years)
    "{Label.payout.texts[language]}  {if is_numbered { "1. " } else { "" }}{text} 14:30"
  })

  // A wrong century only shows beside another, and one against one is no majority.
  writers = List.filled_by(4, at => at).filter(at => forms[at].pattern.contains("C"))
  expected: List<Int> = match slip {
    :nothing => []
    :century if not writers.has(wrong) or writers.size == 1 => []
    :century if writers.size == 2 => writers
    else => [wrong]
  }

  expect faulted_rows(screens) == expected.map(at => "{language_names[at]} figure: at \"payout\"")
}

test "a figure may be absent" {
  expect found(["Total 5", "Total ####", "Totale 5"])
    == [`fr figure: at "Total", this has nothing where de has 5; it has 5`]
}

test "only a plural form may spell out its number" {
  plural = Given { catalogs: "%d claim(s) = %d Schaden = un sinistre;%d sinistres" }
  plain = Given { catalogs: "%d claims = %d Schaden = un sinistre" }
  expect found(["1 Schaden", "un sinistre"], plural) == []
  expect found(["1 Schaden", "un sinistre"], plain).size == 2
}

test "a singular doesn't stand for another number" {
  given = Given {
    catalogs: "%d claim(s) = %d Schaden;%d Schäden = un sinistre;%d sinistres = %d danno;%d danni",
  }

  expect found(["5 Schäden", "un sinistre", "5 danni"], given)
    == [`fr figure: at "%d claim(s)", this has nothing where de has 5; it has 5`]
}

test "nor may it leave out an amount" {
  given = Given {
    catalogs: "%d claim(s) for %s = %d Schaden über %s = un sinistre = %d danno di %s",
  }

  expect found(["1 Schaden über 200.00", "un sinistre", "1 danno di 200,00"], given)
    == [`fr figure: at "%d claim(s) for %s", this has nothing where de has 200.00; it has 200,00`]
}

// What a plural form may be, and whether it's right for a count of one or for any count.
table Form     | text: Str                | fits_one: Bool | fits_any: Bool {
  full         | "%1$d sinistres de %2$s" | true           | true
  adjacent     | "sinistres %2$s %1$d"    | true           | true
  spelled      | "un sinistre de %2$s"    | true           | false
  written      | "1 sinistre de %2$s"     | true           | false
  lacks_amount | "%1$d sinistres"         | false          | false
  lacks_both   | "un sinistre"            | false          | false
}

type Count = Int where 0 <= it <= 3

test "a plural form passes just when it tells the count and the amount" (
  form: Form,
  count: Count,
  cents: u8,
) {
  forms = ["%1$d Schäden über %2$s", form.text, "%1$d danni di %2$s"]
  screens = List.filled_by(3, language => {
    forms[language].replace("%1$d", "{count}").replace("%2$s", amount_text(cents, language))
  })

  is_right = form.fits_any or (form.fits_one and count == 1)
  expect blamed(screens, Given { catalogs: "claim(s) = {forms.join(" = ")}" })
    == if is_right { [] } else { [1] }
}

test "a message may spell out a figure of its own" {
  given = Given { catalogs: "Pillar = 2. Säule = deuxième pilier" }
  expect found(["2. Säule", "deuxième pilier"], given) == []
}

test "a version that spells out a message's own figure doesn't hide a difference between others" {
  given = Given {
    catalogs: """
      Term = innert 30 Tagen = sous trente jours = entro 20 giorni
      Start = 30 Tage ab dem 1. = dès le premier, 30 jours = dal 1, trenta giorni
      End = 30 Tage vor dem 1. = 20 jours avant le premier = 30 giorni prima del 1
      """,
  }

  expect found(["innert 30 Tagen", "sous trente jours", "entro 20 giorni"], given) == [
    `de figure: at "Term", this has 30 where it has 20`,
    `it figure: at "Term", this has 20 where de has 30`,
  ]
  expect found(["30 Tage ab dem 1.", "dès le premier, 30 jours", "dal 1, trenta giorni"], given)
    == []
  expect found(["30 Tage vor dem 1.", "20 jours avant le premier", "30 giorni prima del 1"], given)
    == [`fr figure: at "End", this has 20 where de has 30; it has 30`]
}

test "data that's the same on every screen agrees, whatever it looks like" {
  data = each("+41 44 123 45 67", "044 123 45 67", "756.1234.5678.97", "CH93 0076 2011 6", "v2.1")
  expect found([data, data, data]) == []
}

fn amount_text(cents: Int, language: Int) -> Text {
  whole = (cents / 100).with_commas().replace(",", if language == 0 { "'" } else { " " })
  "{whole}{if language == 0 { "." } else { "," }}{(cents % 100).zero_pad(2)}"
}

test "a changed amount is reported in its own version and nowhere else" (
  amounts: [u32; 3],
  change: u8,
  place: (u8, u8),
) {
  labels = [["Zahlung", "Total", ""], ["Remboursement", "Total", ""], ["Rimborso", "Totale", ""]]
  (wrong_language, wrong_row) = (Int(place.0) % 3, Int(place.1) % 3)
  screens = List.filled_by(3, language => {
    rows = List.filled_by(3, row => {
      error = if (language, row) == (wrong_language, wrong_row) { Int(change) } else { 0 }
      "{labels[language][row]}  {amount_text(Int(amounts[row]) + error, language)}"
    })

    rows.join("\n")
  })

  all = findings_on(screens)
  expect all.map(finding => (finding.language, finding.spans[0].row))
    == if change == 0 { [] } else { [(wrong_language, wrong_row)] }
}

test "a name that's one language's word doesn't hide two amounts that are swapped" {
  screens = [
    "4711  Anna Hagel  900.00\n4712  Urs Meier   300.00",
    "4711  Anna Hagel  900,00\n4712  Urs Meier   300,00",
    "4711  Anna Hagel  300,00\n4712  Urs Meier   900,00",
  ]
  expect blamed(screens, Given { catalogs: "Hail = Hagel = Grêle = Grandine" }) == [2]
}

// What may head a row in each version. The last few are taken for a message in only some of them.
table Heading  | texts: [Str; 3] {
  message      | ["Zahlung", "Remboursement", "Rimborso"]
  name         | ["Urs Meier", "Urs Meier", "Urs Meier"]
  german_name  | ["Anna Notiz", "Anna Notiz", "Anna Notiz"]
  italian_name | ["Ugo Nota", "Ugo Nota", "Ugo Nota"]
  letterless   | ["Nummer", "#", "Numero"]
}

test "amounts that have changed places are reported in just their version, whatever the rows say" (
  headings: [Heading; 3],
  swap_at: (u8, u8),
  version: u8,
) {
  (first, second, wrong) = (Int(swap_at.0) % 6, Int(swap_at.1) % 6, Int(version) % 3)
  screens = List.filled_by(3, language => {
    var amounts = List.filled_by(6, place => amount_text(1050 * place, language))
    if language == wrong { amounts.swap(first, second) }
    rows = List.filled_by(3, row => {
      "{amounts[2 * row]}  {headings[row].texts[language]}  {amounts[2 * row + 1]}"
    })

    rows.join("\n")
  })

  expect blamed(screens) == if first == second { [] } else { [wrong] }
}

table Label | texts: [Str; 4] {
  payout    | ["Auszahlung", "Versement", "Versamento", "Pajament"]
  excess    | ["Selbstbehalt", "Franchise", "Franchigia", "Resalva"]
  premium   | ["Prämie", "Prime", "Premio", "Premia"]
  costs     | ["Kosten", "Frais", "Costi", "Custs"]
}

// A form's row may lack a value, or have one that other rows have too.
type Value = Int where 1 <= it <= 3

// A value that wraps goes on a row of its own. The name is a message too, but only in German.
fn form_of(language: Int, values: [Value?], wraps: [Bool], has_name: Bool) -> Text {
  name = if has_name { "  Anna Hagel" } else { "" }
  rows = Label.all.map(label => {
    value = values[Int(label)].map(francs => amount_text(100 * francs, language)) else ""
    "{label.texts[language]}{name}{if wraps[Int(label)] { "\n" } else { "" }}  {value}"
  })

  rows.join("\n")
}

// The language and the label of each finding.
fn faulted_rows(forms: [Text]) -> List<Text> {
  lines = Label.all.map(label => "{label.name} = {label.texts[..].join(" = ")}")
  given = Given { catalogs: "{lines.join("\n")}\nHail = Hagel = Grêle = Grandine = Granella" }
  all = found(forms, given)
  all.map(finding => Text(finding.cut(',').0)).sorted()
}

test "an amount that has moved is reported at just its two labels, whatever else wraps" (
  values: [Value?; 4],
  wraps: [[Bool; 4]; 4],
  from: Label,
  to: Label,
  version: u8,
  has_name: Bool,
) {
  wrong = Int(version) % 4
  var right = values
  (right[Int(from)], right[Int(to)]) = (3, none)
  var moved = copy right
  moved.swap(Int(from), Int(to))
  forms = List.filled_by(4, language => {
    // A figure on a row of its own is at no label. So the one that moved doesn't wrap, and one
    // sound version has all of them at their labels.
    own_wraps = Label.all.map(label => {
      is_pinned = language == (wrong + 1) % 4 or (language == wrong and label == to)
      wraps[language][Int(label)] and not is_pinned
    })

    form_of(language, if language == wrong { moved } else { right }, own_wraps, has_name)
  })

  labels = if from == to { [] } else { [from.name, to.name][..].sorted() }
  expect faulted_rows(forms)
    == labels.map(label => "{language_names[wrong]} figure: at \"{label}\"")
}

test "two versions that each lack a value are reported at just those labels" {
  first = each(Label.all)
  second = each(Label.all.filter(label => label != first))
  has_name = each(false, true)
  forms = List.filled_by(4, language => {
    var values: [Value?; 4] = [1, 2, 3, 1]
    if language == 2 { values[Int(first)] = none }
    if language == 3 { values[Int(second)] = none }
    form_of(language, values, [false; 4], has_name)
  })

  expect faulted_rows(forms)
    == ["it figure: at \"{first.name}\"", "rm figure: at \"{second.name}\""]
}

test "a name isn't untranslated for having another language's short message in it" {
  given = Given { catalogs: "%s of %s = %s von %s = %s de %s = %s di %s" }
  names = "Urs von Arx\nJean de Weck\n"
  expect found([names + "1 von 3", names + "1 de 3", names + "1 di 3"], given) == []
  expect found([names + "1 von 3", names + "1 von 3", names + "1 di 3"], given).size == 1
  expect found([names, names], given) == []
}

test "a name isn't clipped for beginning like a message" {
  expect found(["Garage Total", "Garage Total", "Garage Total"]) == []
}

test "a box may be broken beyond recognition" {
  expect found(["┌ Zahlung ┐\n│         │\n└─────────┘", "Remboursement\n│         │\n└─────────┘"])
    == [
      "fr broken border: a box that every other screen has is absent here, or has lost a left corner",
    ]
}

test "the figures of a message that varies aren't compared, and the rest are" {
  screens = ["47 ist zu\nTotal 5", "Le dossier 48 est clos\nTotal {each(5, 6)}"]
  is_same = screens[1].ends_with("5")
  expect found(screens, Given { varying: [7] }).size == if is_same { 0 } else { 2 }
}

test "an amount isn't exempt for sharing its row with a value that varies" {
  screens = ["47 ist zu  CHF 200.00", "Le dossier 48 est clos  CHF 200,00", "49 chiuso  CHF 900,00"]
  expect found(screens, Given { varying: [7] })
    == [`it figure: at "Claim %s is closed", this has 900,00 where de has 200.00; fr has 200,00`]
}

test "a label that varies covers the figures that are joined, however their currency is padded" {
  german = "Zahlung  {each("47 5", "47, CHF   5", "47   CHF / 5")}"
  expect found([german, "Remboursement  48 6"], Given { varying: [0] }) == []
}

test "a label that varies doesn't cover a figure on its other side, or in the next input field" {
  form = each("N  L  V", "N    L  V", "V  L    N", "L  [V   ] [   N]")
  screens = [("Zahlung", "47", "5"), ("Remboursement", "48", "6")][..].map(
    ((label, varying, amount)) => {
      form.replace("N", amount).replace("V", varying).replace("L", label)
    }
  )

  expect found(screens, Given { varying: [0] }) == [
    `de figure: at "Refund", this has 5 where fr has 6`,
    `fr figure: at "Refund", this has 6 where de has 5`,
  ]
}

// What may stand between two figures on a row.
table Joint | text: Str | is_gap: Bool {
  slash     | "/"       | false
  space     | " "       | false
  word      | " vom "   | false
  two       | "  "      | true
  many      | " und   " | true
  wall      | " │ "     | true
}

test "a label that varies covers just its nearest figure, and those joined to it" (
  joints: [Joint; 3],
  is_label_last: Bool,
  is_twice: Bool,
  changed_at: u8,
) {
  // The figures are counted outward from the label.
  changed = Int(changed_at) % 4
  screens = List.filled_by(3, language => {
    var parts = List<Text>()
    for place in 0..4 {
      parts.push("{if language == 2 and place == changed { 4712 } else { 4711 }}")
      if place < 3 { parts.push(joints[place].text) }
    }

    label = ["Zahlung", "Remboursement", "Rimborso"][language]
    if is_label_last { return "{parts.reversed().join("")}   {label}" }
    "{if is_twice { "{label}   {language}  " } else { "" }}{label}   {parts.join("")}"
  })

  all = findings_on(screens, Given { varying: [0], columns: 80 })
  is_compared = joints[..changed].any(joint => joint.is_gap)
  expect all.map(finding => finding.language) == if is_compared { [2] } else { [] }
}

const sentences = """
  Pay %s now = Bitte %s jetzt zahlen = Payez %s maintenant = Pagare %s subito
  %s is due = %s ist fällig = %s est dû = %s è dovuto
  Total %s = Summe %s = Somme %s = Somma %s
  Refund = Zahlung = Remboursement = Rimborso
  """

const in_sentences = Given { catalogs: sentences }

test "a message is still whole if its amount is padded" {
  amount = each("CHF    200.00", "200.00    CHF", "[   200.00] CHF", "CHF [200.00   ]")
  german = "Bitte {amount} jetzt zahlen"
  expect found([german, "Payez 200,00 CHF maintenant", "Pagare CHF 200,00 subito"], in_sentences)
    == []
}

test "a padded amount is still its message's value" {
  screens = [
    "Summe CHF   5.00\n7.00   CHF ist fällig",
    "Somme CHF 5,00\n7,00 CHF est dû",
    "Somma CHF 7,00\n5,00 CHF è dovuto",
  ]
  expect found(screens, in_sentences) == [
    `it figure: at "Total %s", this has 7,00 where de has 5.00; fr has 5,00`,
    `it figure: at "%s is due", this has 5,00 where de has 7.00; fr has 7,00`,
  ]
}

test "a translation may reorder two values that have only a space between them" {
  given = Given { catalogs: "Paid %s %s = Bezahlt %s %s = Payé %2$s %1$s" }
  expect found(["Bezahlt 08.01.2027 CHF 200.00", "Payé 200,00 CHF 08.01.2027"], given) == []
}

// The ways that a translator may word a message with two values.
table Phrasing     | text: Str {
  apart            | "Summe %1$s von %2$s"
  apart_reversed   | "Summe %2$s dazu %1$s"
  together         | "Summe %1$s %2$s"
  reversed         | "Summe %2$s %1$s"
  leading_reversed | "%2$s %1$s offen"
  inner_reversed   | "Bitte %2$s %1$s zahlen"
}

test "a message's values are compared by placeholder, however each version words it" (
  phrasings: [Phrasing; 3],
  cents: (u16, u16),
  is_swapped: Bool,
) {
  given = Given { catalogs: "Message = {phrasings[..].map(phrasing => phrasing.text).join(" = ")}" }
  screens = List.filled_by(3, language => {
    (first, second) = if is_swapped and language == 2 { (cents.1, cents.0) } else { cents }
    phrasings[language].text
      .replace("%1$s", amount_text(first, language))
      .replace("%2$s", amount_text(second, language))
  })

  expect blamed(screens, given) == if is_swapped and cents.0 != cents.1 { [2] } else { [] }
}

test "a value may wrap past a figure in the box beside it" {
  screens = [
    "┌──────────┐┌─┐\n│Summe 5.00││7│\n│          ││8│\n└──────────┘└─┘",
    "┌──────────┐┌─┐\n│Somme     ││7│\n│5,00      ││8│\n└──────────┘└─┘",
  ]
  expect found(screens, in_sentences) == []
}

// A line of a longer message, in German, French and Italian.
table Verse   | texts: [Str; 3] {
  words       | ["Der Fall ist erledigt.", "Le sinistre est clos.", "Il sinistro è chiuso."]
  short       | ["Wahl:", "Choix:", "Scelta:"]
  value_last  | ["Summe %s", "Somme %s", "Somma %s"]
  value_first | ["%s ist offen", "%s est dû", "%s è dovuto"]
  value_alone | ["%s", "%s", "%s"]
}

type BlankRows = Int where 0 <= it <= 2
type Indent = Int where 0 <= it <= 24

// What the Italian version shows of a message.
type Showing = own | german | nothing | first_line | other_amounts

// The findings for a message whose lines after the first have these blank rows and indents.
fn found_in_verses(
  verses: [(Verse, BlankRows, Indent)],
  italian: Showing,
  is_boxed: Bool,
) -> List<Text> {
  texts = List.filled_by(3, language => {
    var text = Text(["Bitte lesen", "Veuillez lire", "Si prega di leggere"][language])
    for (verse, blank_rows, indent) in verses {
      text.add("{"\n".repeat(1 + blank_rows)}{" ".repeat(indent)}{verse.texts[language]}")
    }

    "{text}\n{["Vielen Dank", "Merci bien", "Molte grazie"][language]}"
  })

  last: Text = match italian {
    :own => texts[2]
    :german => texts[0]
    :nothing => ""
    :first_line => texts[2].cut('\n').0
    :other_amounts => texts[2].replace("%s", "8")
  }

  screens = [texts[0], texts[1], last].map(text => {
    if is_boxed { boxed(text.replace("%s", "7"), 50) } else { text.replace("%s", "7") }
  })

  found(screens, Given { catalogs: "Notice = {texts.join(" = ").replace("\n", `\n`)}" })
}

test "a message gets the same findings with blank lines and indents as with plain line breaks" (
  verses: [(Verse, BlankRows, Indent); 3],
  italian: Showing,
  is_boxed: Bool,
) {
  all = found_in_verses(verses, italian, is_boxed)
  expect all
    == found_in_verses(verses.map(verse => (verse.0, BlankRows(0), Indent(0))), italian, is_boxed)
  has_values = verses.any(verse => verse.0.texts[0].contains("%s"))
  expect all.is_empty() == (italian == :own or (italian == :other_amounts and not has_values))
  expect all.all(finding => finding.starts_with("it "))
  expect all.any(finding => finding.contains("untranslated")) == (italian == :german)
}

table Place | lines: [Str; 3] {
  label     | ["Zahlung  %s", "Remboursement  %s", "Rimborso  %s"]
  start     | ["%s ist fällig", "%s est dû", "%s è dovuto"]
  middle    | ["Bitte %s jetzt zahlen", "Payez %s maintenant", "Pagare %s subito"]
  end       | ["Summe %s", "Somme %s", "Somma %s"]
}

type Slip = nothing | sign | currency

// This drawing's padding, in a layout that has the given sign.
fn redrawn(drawing: Drawing, is_negative: Bool, is_in_euros: Bool) -> Drawing {
  layouts = Layout.all.filter(layout => layout.is_negative == is_negative)
  layout = layouts[Int(drawing.layout) % layouts.size]
  Drawing { ..drawing, layout, currency: if is_in_euros { :euros } else { :francs } }
}

test "versions are reported just when their money differs, however each lines it up" (
  drawings: [Drawing; 3],
  is_negative: Bool,
  italian_slip: Slip,
  place: Place,
) {
  shown = List.filled_by(3, language => {
    slip = if language == 2 { italian_slip } else { :nothing }
    redrawn(drawings[language], is_negative != (slip == :sign), slip == :currency)
  })

  screens = List.filled_by(3, language => {
    place.lines[language].replace("%s", shown[language].text(amount_text(120050, language)))
  })

  all = findings_on(screens, Given { ..in_sentences, has_parentheses: true, columns: 90 })
  currencies = Set.of(shown.filter_map(drawing => drawing.currency_code()))
  if italian_slip == :sign or currencies.size > 1 {
    expect all.any(finding => finding.language == 2)
    expect all.all(finding => finding.kind == :figure)
  } else {
    expect all == []
  }
}

// Messages with an amount between their words. A is the amount and N is a date.
table Sentence | pattern: Str {
  plain        | "Oggi versiamo A al cliente"
  full_stop    | "Oggi versiamo A."
  two_values   | "Versiamo A il N alle otto"
  side_by_side | "Oggi versiamo A N al cliente"
  own_figure   | "Versiamo A entro 30 giorni"
  line_last    | "Oggi versiamo A\n\nGrazie mille"
  own_lines    | "Oggi versiamo:\nA\n\nGrazie mille"
}

// The findings if the Italian screen is this, and the others have the sentence with 1 212 450,35
// francs. German has the values the other way round.
fn Sentence.found_with(self, italian: Str) -> List<Text> {
  text = @pattern.replace("A", "%1$s").replace("N", "%2$s").replace("\n", `\n`)
  count = if text.contains("%2$s") { " %2$s" } else { "" }
  (german, french) = ("Wir zahlen{count} %1$s aus", "Nous versons %1$s{count} ici")
  screens = [
    german.replace("%1$s", "CHF 1'212'450.35"),
    french.replace("%1$s", "CHF 1 212 450,35"),
  ].map(screen => screen.replace("%2$s", "08.01.2027"))
  catalogs = "Pay = {german} = {french} = {text}"
  found([screens[0], screens[1], italian], Given { catalogs, has_parentheses: true, columns: 130 })
}

// A dot of padding can't be told from a message's last full stop, so the value would end there.
fn Sentence.with_amount(self, drawing: Drawing) -> Text {
  fill = if self == :full_stop and drawing.fill is :dots | :leader { :spaces } else { drawing.fill }
  amount = Drawing { ..drawing, fill }.text("1 212 450,35")
  @pattern
    .replace("N", "08.01.2027")
    .replace("A", if self == :own_lines { amount.trim() } else { amount })
}

test "a program's break in a message changes no finding from what one space there would give" (
  sentence: Sentence,
  drawing: Drawing,
  breaks: u32,
  is_boxed: Bool,
) {
  var wrapped = "", unwrapped = "", count = 0
  for run in sentence.with_amount(drawing).char_list().chunks_by(char => char == ' ') {
    text = run.map(char => "{char}").join("")
    fits_screen = wrapped.count("\n") < 10
    is_break = run[0] == ' ' and (breaks >> count) & 1 == 1 and fits_screen
    if run[0] == ' ' { count = (count + 1) % 32 }
    wrapped.add(if is_break { "\n" } else { text })
    unwrapped.add(if is_break { " " } else { text })
  }

  screens = [wrapped, unwrapped].map(text => if is_boxed { boxed(text, 126) } else { text })
  expect sentence.found_with(screens[0]) == sentence.found_with(screens[1])
}

test "the terminal's break in a message changes no finding" (
  sentence: Sentence,
  drawing: Drawing,
  place: u8,
) {
  text = sentence.with_amount(drawing)
  wrapped = " ".repeat(130 - Int(place) % text.cut('\n').0.char_count()) + text
  expect sentence.found_with(wrapped) == sentence.found_with(text)
}

test "a finding marks an amount on each of its rows" {
  screens = ["Bitte 5.00 jetzt zahlen", "Payez -CHF\n5,00 maintenant", "Pagare 5,00 subito"]
  [finding] = findings_on(screens, in_sentences) else panic("not one")
  expect finding.spans == [Span { row: 1, start: 0, end: 4 }, Span { row: 0, start: 6, end: 10 }]
}

test "a finding about a currency names it just once, however the amount is drawn" (
  drawing: Drawing,
) {
  code = drawing.currency_code() else return
  pounds = "Total £ {if drawing.layout.is_negative { "-" } else { "" }}5"
  screens = ["Total  {drawing.text("5.00")}", pounds, pounds.replace("Total", "Totale")]
  [finding] =
    findings_on(screens, Given { has_parentheses: true, columns: 90 }) else panic("not one")
  names = Set.of([code, Text(drawing.currency.spelling)]).keys()
  expect names.sum(name => finding.text.count(name)) == 1
}

// Pieces of messages, amounts and boxes, from which untidy screens are made.
table Scrap | text: Str {
  digit     | "7"
  group     | "234"
  decimals  | ".50"
  mark      | "'"
  comma     | ","
  minus     | "-"
  francs    | "CHF"
  space     | " "
  padding   | "   "
  label     | "Total"
  lead      | "Bitte "
  tail      | " jetzt zahlen"
  term      | "innert 30 Tagen"
  item      | "[S]ichern"
  dots      | "…"
  wide      | "円"
  wall      | "│"
  top       | "┌──┐"
  bottom    | "└──┘"
  new_row   | "\n"
}

type Scraps = List<Scrap> where it.size <= 16

const scrap_catalogs = """
  Total = Total = Total = Total
  Pay %s now = Bitte %s jetzt zahlen = Bitte %s jetzt zahlen = Bitte %s jetzt zahlen
  Term = innert 30 Tagen = innert 30 Tagen = innert 30 Tagen
  &Save = &Sichern = &Sichern = &Sichern
  """

// Compares screens whose languages have the same messages, and write amounts alike.
fn compare_scraps(screens: [Text], key_heading: EntryId? = none) -> List<Finding> {
  views = List.filled_by(screens.size, language => {
    View { ..views_of([screens[language]])[0], language }
  })

  compare(book_of(scrap_catalogs), views, Exemptions {}, key_heading)
}

fn drawn(scraps: Scraps) -> Text { scraps.map(scrap => scrap.text).join("") }

test "any screens can be compared, and text that every catalog has is never untranslated" (
  screens: [Scraps; 3],
) {
  all = compare_scraps(screens.map(scraps => drawn(scraps)))
  expect all.all(finding => finding.kind != :untranslated)
}

test "one changed digit is reported in just its version, whatever is around it" (
  before: Scraps,
  after: Scraps,
  is_changed: Bool,
) {
  (sound, other) = ("1", if is_changed { "2" } else { "1" })
  screens = [sound, sound, other].map(digit => "{drawn(before)}{digit}{drawn(after)}")
  wrong = compare_scraps(screens).filter(finding => finding.kind == :figure)
  expect Set.of(wrong.map(finding => finding.language)).keys() == if is_changed { [2] } else { [] }
}

const list_catalogs = """
  Number = Nummer = Numéro = Numero = Numer
  Status = Status = Statut = Stato = Stadi
  Excess = Selbstbehalt = Franchise = Franchigia = Resalva
  Payout = Auszahlung = Versement = Versamento = Pajament
  Approved = Bewilligt = Approuvé = Approvato = Approvà
  Rejected = Abgelehnt = Refusé = Respinto = Refusà
  Declined = Verweigert = Refusé = Negato = Snegà
  %s of %s = %1$s von %2$s = sur %2$s, %1$s = %1$s di %2$s = %1$s da %2$s
  Policy = Police = Contrat = Polizza = Polissa
  Constabulary = Polizei = Police = Polizia = Polizia
  Customer = Kunde = Client = Cliente = Client
  Term = Frist = Délai = Termine = Termin
  %d days = %d Tage = %d jours = %d giorni = %d dis
  In review = wird noch geprüft = en cours d'examen = in corso di esame = en examinaziun
  Paid so far = Bisher bezahlt = Déjà versé = Pagato finora = Gia pajà
  """

// For tables whose key is their Number.
const in_tables = Given { catalogs: list_catalogs, key_heading: 0 }
const in_wide_tables = Given { ..in_tables, columns: 160 }

test "without a majority, every version is blamed for a row" {
  expect found(["Nummer\n1", "Numéro"], in_tables) == [
    `de table: "1" is in this table, but not in that of fr`,
    `fr table: "1" is in the table of de, but not in this one`,
  ]
}

test "a version that lacks a row doesn't throw off the pairing of its figures" {
  screens = ["Nummer  Status\n1       2 von 3", "Numéro  Statut\n1       sur 3, 2", "Numero  Stato"]
  expect found(screens, in_tables).filter(finding => not finding.contains("missing"))
    == [`it table: "1" is in the table of de and fr, but not in this one`]
}

test "a text that two messages share may be either, in any row" {
  german = "Nummer  Status\n1       Abgelehnt\n2       Verweigert"
  french = "Numéro  Statut\n2       Refusé\n1       Refusé"
  expect found([german, french], in_tables) == []
}

test "a cell isn't compared if it's a message in just one version, or is data" {
  screens = [
    "Nummer  Status\n1       Bewilligt",
    "Numéro  Statut\n1       Anna",
    "Numero  Stato\n1",
  ]
  expect found(screens, in_tables) == []

  names = ["Nummer  Status\n1       Police", "Numéro  Statut\n1       Police"]
  expect found(names, in_tables).count(finding => finding.contains(" table: ")) == 2
  expect found(names, Given { ..in_tables, data: ["Police"] })
    .all(finding => not finding.contains(" table: "))
}

test "a table's findings come last, by row and then by column, as the versions first show them" {
  screens = [
    "Nummer  Auszahlung  %  Selbstbehalt\n2       1           1  1\n1       1           1  1\n\n1",
    "Numéro  Franchise  Versement  %\n1       1          1          1\n2       1          1          1\n\n1",
    "Numero  Franchigia  %  Versamento\n3\n1       7           8  9\n2       4           5  6\n\n2",
  ]
  expect found(screens, in_tables).map(finding => Text(finding.cut_text(" where").0)) == [
    `it figure: this has 2`,
    `it figure: for "2" at "Payout", this has 6`,
    `it figure: for "2", this has 5`,
    `it figure: for "2" at "Excess", this has 4`,
    `it figure: for "1" at "Payout", this has 9`,
    `it figure: for "1", this has 8`,
    `it figure: for "1" at "Excess", this has 7`,
    `it table: "3" is in this table, but not in that of de and fr`,
  ]
}

test "the figures in headings and keys are compared too" {
  screens = [
    "Nummer      Auszahlung 2027  Status  2026\n03.05.65\nCHF 5",
    "Statut  Numéro      Versement 2027  2026\n        03.05.1965\n        CHF 5",
    "Numero      Stato  Versamento 2028  2026\n03.05.1965\nEUR 5",
    "Numer       Stadi  Pajament 2027  2026\n03.05.2065\nCHF 5",
  ]
  expect found(screens, in_tables) == [
    `it figure: at "Payout", this has 2028 where de has 2027; fr has 2027; rm has 2027`,
    `it figure: for "CHF 5" at "Number", this has EUR 5 where de has CHF 5; fr has CHF 5; rm has CHF 5`,
    `rm figure: for "03.05.65" at "Number", this has 03.05.2065 where fr has 03.05.1965; it has 03.05.1965`,
  ]
}

test "a finding marks its cell, the blank of an empty one, or the key of an extra row" {
  screens = [
    "Nummer  Status     Auszahlung  Selbstbehalt  %\n1       Bewilligt  CHF 5       7             8 %\n2",
    "Numéro  Statut     Versement   Franchise     %\n1       Approuvé   CHF 5       7             8 %\n2",
    "Numero  Stato      Versamento  Franchigia    %\n3 A\n1       Respinto   CHF   6                   9 %",
  ]
  all = findings_on(screens, in_tables).filter(finding => finding.kind != :missing)
  expect all.map(finding => screen_of(screens[2]).passage(finding.spans))
    == ["CHF   6", "          ", "9 %", "Respinto", "", "3 A"]
  expect all[1].spans == [Span { row: 2, start: 31, end: 41 }]
}

// A roomy list's columns are all 13 wide, with two spaces or a wall between them, and its texts
// have no faults. The headings are in German, French and Italian.
table RoomyColumn | title: Str | texts: [Str; 3] {
  number          | "Number"   | ["Nummer", "Numéro", "Numero"]
  status          | "Status"   | ["Status", "Statut", "Stato"]
  excess          | "Excess"   | ["Selbstbehalt", "Franchise", "Franchigia"]
  payout          | "Payout"   | ["Auszahlung", "Versement", "Versamento"]
}

// Its number is 4711 or later, by its place in the list. Its amounts are its excess and its payout.
data RoomyClaim { is_approved: Bool, cents: [u16?; 2] }

type RoomyClaims = List<RoomyClaim> where 1 <= it.size <= 5

// How one version lays out its table. `seed` shuffles its rows and columns.
data RoomyStyle {
  seed: u8,
  has_walls: Bool,
  is_ruled: Bool,
  is_right_aligned: Bool,
  is_currency_first: Bool,
}

fn RoomyClaim.text(
  self,
  place: Int,
  heading: RoomyColumn,
  style: RoomyStyle,
  language: Int,
) -> Text {
  statuses = [["Abgelehnt", "Refusé", "Respinto"], ["Bewilligt", "Approuvé", "Approvato"]]
  if heading == :number { return "{4711 + place}" }
  if heading == :status {
    return statuses[if @is_approved { 1 } else { 0 }][language]
  }

  digits = amount_text(@cents[Int(heading) - 2] else return "", language)
  if style.is_currency_first { "CHF {digits.pad_start(9)}" } else { "{digits} CHF" }
}

fn RoomyStyle.line(self, cells: [Text]) -> Text {
  padded = cells.map(cell => if @is_right_aligned { cell.pad_start(13) } else { cell.pad_end(13) })
  padded.join(if @has_walls { "│" } else { "  " })
}

fn RoomyStyle.draw(self, claims: [RoomyClaim], language: Int) -> Text {
  var rng = random.new(@seed), headings = copy RoomyColumn.all
  var places = List.filled_by(claims.size, place => Int(place))
  rng.shuffle(edit headings)
  rng.shuffle(edit places)
  rows = places.map(place => {
    @line(headings.map(heading => claims[place].text(place, heading, self, language)))
  })

  lines = [@line(headings.map(heading => Text(heading.texts[language])))] + rows
  lines.join(if @is_ruled { "\n{"-".repeat(58)}\n" } else { "\n" })
}

// The findings if the Italian version has `italian`, and the others `claims`.
fn found_in_roomy_lists(
  claims: [RoomyClaim],
  italian: [RoomyClaim],
  styles: [RoomyStyle; 3],
) -> List<Text> {
  found(
    [styles[0].draw(claims, 0), styles[1].draw(claims, 1), styles[2].draw(italian, 2)],
    in_tables,
  )
}

test "tables with the same rows pass, however each orders its rows and columns" (
  claims: RoomyClaims,
  styles: [RoomyStyle; 3],
) {
  expect found_in_roomy_lists(claims, claims, styles) == []
}

test "an amount in the wrong row or column is reported in just the two cells" (
  claims: RoomyClaims,
  styles: [RoomyStyle; 3],
  cells: [u8; 2],
) {
  places = cells[..].map(cell => Int(cell) % (2 * claims.size)).sorted()
  amounts = places.map(place => claims[place / 2].cents[place % 2])
  var italian: List<RoomyClaim> = claims
  for index, place in places { italian[place / 2].cents[place % 2] = amounts[1 - index] }

  expected = places.filter(_ => amounts[0] != amounts[1]).map(place => {
    "it figure: for \"{4711 + place / 2}\" at \"{RoomyColumn.all[2 + place % 2].title}\""
  })

  places_found =
    found_in_roomy_lists(claims, italian, styles).map(finding => Text(finding.cut_text(", this").0))
  expect places_found.sorted() == expected
}

// What may stand between a table's headings and its first row. R is a ruled line.
table Spacer  | lines: Str {
  nothing     | ""
  blank       | "\n"
  walls       | "│            │\n"
  cursor      | ">\n"
  after_rule  | "R\n\n"
  before_rule | "\nR\n"
  in_rules    | "R\n\nR\n"
}

test "a table gets the same findings with a blank row under its headings as without" (
  claims: RoomyClaims,
  italian: RoomyClaims,
  styles: [RoomyStyle; 3],
  spacers: [Spacer; 3],
) {
  screens = List.filled_by(3, language => {
    list = styles[language].draw(if language == 2 { italian } else { claims }, language)
    (top, some(rows)) = list.cut('\n') else panic("a list has a row")
    "{top}\n{spacers[language].lines.replace("R", "─".repeat(58))}{rows}"
  })

  expect found(screens, in_tables) == found_in_roomy_lists(claims, italian, styles)
}

test "one changed digit is reported in just its version, wherever it is in a table" (
  before: Scraps,
  after: Scraps,
  is_changed: Bool,
) {
  (sound, other) = ("1", if is_changed { "2" } else { "1" })
  screens = [sound, sound, other].map(digit => "Total  %\n{drawn(before)}{digit}{drawn(after)}")
  wrong =
    compare_scraps(screens, key_heading: 0).filter(finding => finding.kind is :figure | :table)
  expect Set.of(wrong.map(finding => finding.language)).keys() == if is_changed { [2] } else { [] }
}

test "an amount that wraps in a cell's message is compared in its own row, even in a key" {
  given = Given {
    catalogs: "Number = Nummer = Numéro = Numero\nNote = Notiz = Note = Nota\n{sentences}",
  }

  (cells, key_heading, key) = each(
    (["Pagare -CHF", "1 200,00 subito"], 0, "1"),
    (["Pagare -CHF 1", "200,00 subito"], 0, "1"),
    (["Pagare -CHF", "1 200,00 subito"], 1, "Bitte -CHF 1'200.00 jetzt zahlen"),
    (["Pagare -CHF 1", "200,00 subito"], 1, "Bitte -CHF 1'200.00 jetzt zahlen"),
  )
  currency = each("CHF", "EUR")
  screens = [
    "Nummer  Notiz\n1       Bitte -CHF 1'200.00 jetzt zahlen\n2       300.00",
    "Numéro  Note\n1       Payez -CHF 1 200,00 maintenant\n2       300,00",
    "Numero  Nota\n1       {cells[0].replace("CHF", currency)}\n        {cells[1]}\n2       300,00",
  ]
  all = findings_on(screens, Given { ..given, key_heading })
  finding = "for \"{key}\" at \"Note\", this has -EUR 1 200,00 where de has -CHF 1'200.00; fr has -CHF 1 200,00"
  expect all.map(each_one => each_one.text) == if currency == "EUR" { [finding] } else { [] }
}

test "a cell isn't taken into the column that's one space from it" {
  (german, french) = each(
    // The amount doesn't reach its heading.
    (
      "Nummer Auszahlung      Status\n4711             80.00 Bewilligt",
      "Numéro  Versement  Statut\n4711    80,00      Approuvé",
    ),
    // Just the end of the cell does.
    ("Nummer       Frist\n2026/4711 120 Tage", "Numéro     Délai\n2026/4711  120 jours"),
    ("Nummer     Auszahlung\nCaduff +80'000'000.00", "Numéro  Versement\nCaduff  +80 000 000,00"),
    ("Kunde        Nummer\nCaduff S-2026/47112", "Client  Numéro\nCaduff  S-2026/47112"),
  )

  expect found([german, french], in_tables) == []
}

test "a name stays whole under a centered heading, one space after a figure or a message" {
  screens = [
    "Nummer      Kunde        Status\n  4711 Gina Maria Rossi  Bewilligt",
    "Numéro   Statut      Client\n  4711  Approuvé Gina Maria Rossi",
    "Numero  Stato      Cliente\n4711    Approvato  Gina Maria Rossi",
  ]
  expect found(screens, in_tables) == []
}

test "a name stays whole if the columns are further apart than its words" {
  screen = each(
    "Nummer  Kunde           Status\n4711    Lucia Police    Bewilligt",
    "Nummer  Frist         Kunde\n4711           Lucia Police",
    "Nummer│Frist│      Kunde\n4711  │     │Lucia Police",
  )

  italian = screen.replace("Nummer", "Numero")
  expect found([screen, screen, italian], in_tables).all(finding => not finding.contains("Police"))
}

test "a message isn't taken for a name because other words are in the next column" {
  untranslated = ["Nummer Selbstbehalt Auszahlung", "Numéro Selbstbehalt Auszahlung"]
  expect found(untranslated, in_tables).map(finding => Text(finding.cut(',').0)) == [
    `fr untranslated: "Selbstbehalt" is the de text of "Excess"`,
    `fr untranslated: "Auszahlung" is the de text of "Payout"`,
  ]

  absent = ["Nummer Status\nCaduff Bewilligt", "Numéro Statut\nCaduff"]
  expect found(absent, in_tables)
    == [`fr missing: "Approved" is on every other screen, but not on this one`]
}

test "a heading or a cell may wrap one space from the next column" {
  german = """
    Nummer Bisher  Status    Auszahlung
           bezahlt
    4711      5.00 wird noch 12'280.35
                   geprüft
    """

  french = """
    Numéro  Déjà versé  Statut             Versement
    4711          5,00  en cours d'examen  12 280,35
    """

  expect found([german, french], in_tables) == []
}

// A crowded list's columns are about as wide as their texts, and may be one space apart. Those
// texts may have several words, and may be clipped, untranslated or wrong.
table CrowdedColumn | is_text: Bool | texts: [Str; 3] {
  number            | false         | ["Nummer", "Numéro", "Numero"]
  customer          | true          | ["Kunde", "Client", "Cliente"]
  status            | true          | ["Status", "Statut", "Stato"]
  term              | false         | ["Frist", "Délai", "Termine"]
  paid              | false         | ["Bisher bezahlt", "Déjà versé", "Pagato finora"]
  payout            | false         | ["Auszahlung", "Versement", "Versamento"]
}

table Name   | text: Str {
  short      | "Rossi"
  long       | "Anna Maria Caduff"
  like_label | "Luc Police"
}

table Verdict | texts: [Str; 3] {
  absent      | ["", "", ""]
  approved    | ["Bewilligt", "Approuvé", "Approvato"]
  in_review   | ["wird noch geprüft", "en cours d'examen", "in corso di esame"]
  differing   | ["Bewilligt", "Approuvé", "Respinto"]
  lacking     | ["Abgelehnt", "Refusé", ""]
  in_german   | ["Abgelehnt", "Abgelehnt", "Abgelehnt"]
  clipped     | ["wird noch geprüft", "en cours d'ex", "in corso…"]
}

// If it `is_moved`, Italian has each of its two amounts under the other's heading.
data CrowdedClaim { name: Name, verdict: Verdict, days: u8, cents: [i32?; 2], is_moved: Bool }

type CrowdedClaims = List<CrowdedClaim> where 1 <= it.size <= 3

fn CrowdedClaim.text(self, place: Int, column: CrowdedColumn, language: Int) -> Text {
  match column {
    :number => ["4711", "2026/4712", "S-2026/4713"][place]
    :customer => @name.text
    :status => @verdict.texts[language]
    :term => "{@days} {["Tage", "jours", "giorni"][language]}"
    :paid | :payout => {
      is_second = (column == :payout) != (@is_moved and language == 2)
      cents = Int(@cents[if is_second { 1 } else { 0 }] else return "")
      "{if cents < 0 { "-" } else { "" }}{amount_text(cents.abs(), language)}"
    }
  }
}

// How one version lays that list out. Text is flush left, and figures are flush right. Each column
// is `slack` wider than it has to be, and `seed` shuffles the rows and columns.
data CrowdedStyle {
  seed: u8,
  slack: [Padding; 6],
  are_headings_left: Bool,
  is_untranslated: [Bool; 6],
}

table Pointer | text: Str {
  angle       | ">"
  triangle    | "▶"
  arrowhead   | "►"
}

// It stands in a margin of its own, before the key or else before the whole row.
data Cursor { pointer: Pointer, row: u8, spaces: Padding, is_before_key: Bool }

fn CrowdedStyle.draw(
  self,
  claims: [CrowdedClaim],
  language: Int,
  gap: Str,
  cursor: Cursor? = none,
) -> Text {
  var rng = random.new(@seed), columns = copy CrowdedColumn.all
  var places = List.filled_by(claims.size, place => Int(place))
  rng.shuffle(edit columns)
  rng.shuffle(edit places)
  drawn_columns = columns.map(column => {
    heading = Text(column.texts[if @is_untranslated[Int(column)] { 0 } else { language }])
    cells = places.map(place => claims[place].text(place, column, language))
    width = ((cells + [heading]).map(text => text.char_count()).max() else 0) + @slack[Int(column)]
    is_left = column.is_text or @are_headings_left
    var lines =
      cells.map(cell => if column.is_text { cell.pad_end(width) } else { cell.pad_start(width) })
    lines.insert(0, if is_left { heading.pad_end(width) } else { heading.pad_start(width) })
    if cursor is some(shown) and column == if shown.is_before_key { :number } else { columns[0] } {
      for row in 0..lines.size {
        mark = if row == 1 + Int(shown.row) % claims.size { shown.pointer.text } else { " " }
        lines[row] = "{mark}{" ".repeat(shown.spaces)}{lines[row]}"
      }
    }

    lines
  })

  List
    .filled_by(claims.size + 1, row => drawn_columns.map(cells => cells[row]).join(gap))
    .join("\n")
}

test "a table gets the same findings whether one space or several part its columns" (
  claims: CrowdedClaims,
  styles: [CrowdedStyle; 3],
) {
  [tight, wide] = [" ", "   "].map(gap => {
    List.filled_by(3, language => styles[language].draw(claims, language, gap))
  }) else panic("there are two gaps")

  expect found(tight, in_wide_tables) == found(wide, in_wide_tables)
}

test "where a cursor stands never changes a table's findings" (
  claims: CrowdedClaims,
  styles: [CrowdedStyle; 3],
  cursors: [Cursor; 3],
  is_tight: Bool,
) {
  screens = List.filled_by(3, language => {
    styles[language].draw(claims, language, if is_tight { " " } else { "   " }, cursors[language])
  })

  plain =
    List.filled_by(3, language => screens[language].replace(cursors[language].pointer.text, " "))
  expect found(screens, in_wide_tables) == found(plain, in_wide_tables)
}

test "a key is the same with a cursor and without" {
  (german, french) = each(
    ("4711", "4711"),
    ("S-4711", "S-4711"),
    ("Bewilligt", "Approuvé"),
    ("-5.00", "-5,00"),
    ("EUR", "EUR"),
    ("> 1000", "1000"),
  )

  cursor = each(">", "> ", ">   ", "▶", "▶\u{fe0f} ", "► ")
  screens = [
    "    Nummer      Auszahlung\n{cursor}{german.pad_end(12)}      0.95",
    "    Numéro      Versement\n    {french.pad_end(12)}      0,95",
  ]
  expect found(screens, in_wide_tables) == []
}

test "a cursor's sign further on in a key is a part of it" {
  expect found(["  Nummer\n> A > B", "  Numéro\n  A B"], in_tables)[0]
    == `de table: "A > B" is in this table, but not in that of fr`
}

test "a cursor on a wrapped or blank row doesn't make it a row of its own" {
  french = "Statut             Numéro\nen cours d'examen  4711\n\n5"
  german = each(
    "  Status     Nummer\n> wird noch  4711\n> geprüft\n>\n  5",
    "Status      Nummer\nwird noch > 4711\ngeprüft   >\n          >\n5",
  )

  expect found([german, french], in_tables) == []
}
