// Compares the figures on a form. comparing_values.tests has those in messages.
import ./comparing_helpers { Given, amount_text, blamed, findings_on, found, in_sentences }
import ./helpers { Drawing, Layout, language_names }

// Amounts, signs and currencies

test "amounts that differ only in their formatting agree" {
  expect found(["Zahlung CHF-1'200.50", "Remboursement -1 200,5 CHF", "Rimborso -1200,50"]) == []
}

test "the version whose amount is a cent out is named" {
  expect found(["Total 1'200.50", "Total 1 200,50", "Totale 1 200,51"])
    == [`it figure: at "Total", this has 1 200,51 where de has 1'200.50; fr has 1 200,50`]
}

test "a lost sign, a lost digit or another currency is a difference" {
  french = each("Total 1 200,55 CHF", "Total -1 200,5 CHF", "Total -1 200,55 €")
  [finding] = found(["Total -1'200.55 CHF", french, "Totale Fr. -1 200,55"]) else panic("not one")
  expect finding.starts_with("fr figure")
}

test "a plus doesn't hide another currency" {
  expect found(["Total CHF +200.00", "Total CHF +200,00", "Totale EUR +200,00"])
    == [`it figure: at "Total", this has EUR 200,00 where de has CHF 200.00; fr has CHF 200,00`]
}

test "an input field doesn't hide a lost minus" {
  expect found(["Total -CHF [   200.00]", "Total CHF [   200,00]", "Totale -200,00"])
    == [`fr figure: at "Total", this has 200,00 where de has -CHF [ 200.00; it has -200,00`]
}

test "a long dash before an amount is its minus" {
  expect found(["Total 200.00", "Total —200,00", "Totale 200,00"])
    == [`fr figure: at "Total", this has —200,00 where de has 200.00; it has 200,00`]
}

test "a finding about lost parentheses shows them" {
  screens = ["Total (5)", "Total ( 5 CHF)", "Totale 5"]
  expect findings_on(screens, Given { has_parentheses: true }).map(finding => finding.text)
    == [`at "Total", this has 5 where de has (5); fr has (5)`]
}

test "a figure may be absent" {
  expect found(["Total 5", "Total ####", "Totale 5"])
    == [`fr figure: at "Total", this has nothing where de has 5; it has 5`]
}

test "data that's the same on every screen agrees, whatever it looks like" {
  data = each("+41 44 123 45 67", "044 123 45 67", "756.1234.5678.97", "CH93 0076 2011 6", "v2.1")
  expect found([data, data, data]) == []
}

test "a changed amount is reported in its own version and nowhere else" (
  amounts: [u32; 3],
  change: u8,
  place: (u8, u8),
) {
  labels = [["Zahlung", "Total", ""], ["Remboursement", "Total", ""], ["Rimborso", "Totale", ""]]
  (wrong_language, wrong_row) = (Int(place.0) % 3, Int(place.1) % 3)
  screens = List.filled_by(3, language => {
    rows = List.filled_by(3, row => {
      error = if (language, row) == (wrong_language, wrong_row) { Int(change) } else { 0 }
      "{labels[language][row]}  {amount_text(Int(amounts[row]) + error, language)}"
    })

    rows.join("\n")
  })

  all = findings_on(screens)
  expect all.map(finding => (finding.language, finding.spans[0].row))
    == if change == 0 { [] } else { [(wrong_language, wrong_row)] }
}

table Place | lines: [Str; 3] {
  label     | ["Zahlung  %s", "Remboursement  %s", "Rimborso  %s"]
  start     | ["%s ist fällig", "%s est dû", "%s è dovuto"]
  middle    | ["Bitte %s jetzt zahlen", "Payez %s maintenant", "Pagare %s subito"]
  end       | ["Summe %s", "Somme %s", "Somma %s"]
}

type Slip = nothing | sign | currency

// This drawing's padding, in a layout that has the given sign.
fn redrawn(drawing: Drawing, is_negative: Bool, is_in_euros: Bool) -> Drawing {
  layouts = Layout.all.filter(layout => layout.is_negative == is_negative)
  layout = layouts[Int(drawing.layout) % layouts.size]
  Drawing { ..drawing, layout, currency: if is_in_euros { :euros } else { :francs } }
}

test "versions are reported just when their money differs, however each lines it up" (
  drawings: [Drawing; 3],
  is_negative: Bool,
  italian_slip: Slip,
  place: Place,
) {
  shown = List.filled_by(3, language => {
    slip = if language == 2 { italian_slip } else { :nothing }
    redrawn(drawings[language], is_negative != (slip == :sign), slip == :currency)
  })

  screens = List.filled_by(3, language => {
    place.lines[language].replace("%s", shown[language].text(amount_text(120050, language)))
  })

  all = findings_on(screens, Given { ..in_sentences, has_parentheses: true, columns: 90 })
  currencies = Set.of(shown.filter_map(drawing => drawing.currency_code()))
  if italian_slip == :sign or currencies.size > 1 {
    expect all.any(finding => finding.language == 2)
    expect all.all(finding => finding.kind == :figure)
  } else {
    expect all == []
  }
}

test "a finding about a currency names it just once, however the amount is drawn" (
  drawing: Drawing,
) {
  code = drawing.currency_code() else return
  pounds = "Total £ {if drawing.layout.is_negative { "-" } else { "" }}5"
  screens = ["Total  {drawing.text("5.00")}", pounds, pounds.replace("Total", "Totale")]
  [finding] =
    findings_on(screens, Given { has_parentheses: true, columns: 90 }) else panic("not one")
  names = Set.of([code, Text(drawing.currency.spelling)]).keys()
  expect names.sum(name => finding.text.count(name)) == 1
}

// Labels

test "a name that's one language's word doesn't hide two amounts that are swapped" {
  screens = [
    "4711  Anna Hagel  900.00\n4712  Urs Meier   300.00",
    "4711  Anna Hagel  900,00\n4712  Urs Meier   300,00",
    "4711  Anna Hagel  300,00\n4712  Urs Meier   900,00",
  ]
  expect blamed(screens, Given { catalogs: "Hail = Hagel = Grêle = Grandine" }) == [2]
}

// What may head a row in each version. The last few are taken for a message in only some of them.
table Heading  | texts: [Str; 3] {
  message      | ["Zahlung", "Remboursement", "Rimborso"]
  name         | ["Urs Meier", "Urs Meier", "Urs Meier"]
  german_name  | ["Anna Notiz", "Anna Notiz", "Anna Notiz"]
  italian_name | ["Ugo Nota", "Ugo Nota", "Ugo Nota"]
  letterless   | ["Nummer", "#", "Numero"]
}

test "amounts that have changed places are reported in just their version, whatever the rows say" (
  headings: [Heading; 3],
  swap_at: (u8, u8),
  version: u8,
) {
  (first, second, wrong) = (Int(swap_at.0) % 6, Int(swap_at.1) % 6, Int(version) % 3)
  screens = List.filled_by(3, language => {
    var amounts = List.filled_by(6, place => amount_text(1050 * place, language))
    if language == wrong { amounts.swap(first, second) }
    rows = List.filled_by(3, row => {
      "{amounts[2 * row]}  {headings[row].texts[language]}  {amounts[2 * row + 1]}"
    })

    rows.join("\n")
  })

  expect blamed(screens) == if first == second { [] } else { [wrong] }
}

table Label | texts: [Str; 4] {
  payout    | ["Auszahlung", "Versement", "Versamento", "Pajament"]
  excess    | ["Selbstbehalt", "Franchise", "Franchigia", "Resalva"]
  premium   | ["Prämie", "Prime", "Premio", "Premia"]
  costs     | ["Kosten", "Frais", "Costi", "Custs"]
}

// A form's row may lack a value, or have one that other rows have too.
type Value = Int where 1 <= it <= 3

// A value that wraps goes on a row of its own. The name is a message too, but only in German.
fn form_of(language: Int, values: [Value?], wraps: [Bool], has_name: Bool) -> Text {
  name = if has_name { "  Anna Hagel" } else { "" }
  rows = Label.all.map(label => {
    value = values[Int(label)].map(francs => amount_text(100 * francs, language)) else ""
    "{label.texts[language]}{name}{if wraps[Int(label)] { "\n" } else { "" }}  {value}"
  })

  rows.join("\n")
}

// The language and the label of each finding.
fn faulted_rows(forms: [Text]) -> List<Text> {
  lines = Label.all.map(label => "{label.name} = {label.texts[..].join(" = ")}")
  given = Given { catalogs: "{lines.join("\n")}\nHail = Hagel = Grêle = Grandine = Granella" }
  all = found(forms, given)
  all.map(finding => Text(finding.cut(',').0)).sorted()
}

test "an amount that has moved is reported at just its two labels, whatever else wraps" (
  values: [Value?; 4],
  wraps: [[Bool; 4]; 4],
  from: Label,
  to: Label,
  version: u8,
  has_name: Bool,
) {
  wrong = Int(version) % 4
  var right = values
  (right[Int(from)], right[Int(to)]) = (3, none)
  var moved = copy right
  moved.swap(Int(from), Int(to))
  forms = List.filled_by(4, language => {
    // A figure on a row of its own is at no label. So the one that moved doesn't wrap, and one
    // sound version has all of them at their labels.
    own_wraps = Label.all.map(label => {
      is_pinned = language == (wrong + 1) % 4 or (language == wrong and label == to)
      wraps[language][Int(label)] and not is_pinned
    })

    form_of(language, if language == wrong { moved } else { right }, own_wraps, has_name)
  })

  labels = if from == to { [] } else { [from.name, to.name][..].sorted() }
  expect faulted_rows(forms)
    == labels.map(label => "{language_names[wrong]} figure: at \"{label}\"")
}

test "two versions that each lack a value are reported at just those labels" {
  first = each(Label.all)
  second = each(Label.all.filter(label => label != first))
  has_name = each(false, true)
  forms = List.filled_by(4, language => {
    var values: [Value?; 4] = [1, 2, 3, 1]
    if language == 2 { values[Int(first)] = none }
    if language == 3 { values[Int(second)] = none }
    form_of(language, values, [false; 4], has_name)
  })

  expect faulted_rows(forms)
    == ["it figure: at \"{first.name}\"", "rm figure: at \"{second.name}\""]
}

// Dates and times

test "a time of day passes in its German and French forms" {
  expect found(["Total 14.30 Uhr", "Total 14 h 30", "Totale 14:30"]) == []
}

test "a date passes in the Swiss French form" {
  expect found(["Total 08.01.2027", "Total 08. 01. 27", "Totale 08.01.2027"]) == []
}

test "a date with a short year isn't thrown off by a missing row" {
  expect found(["Total 5\n08.01.2027", "Total\n08. 01. 27", "Totale\n5\n08.01.2027"])
    == [`fr figure: at "Total", this has nothing where de has 5; it has 5`]
}

// D and M are a day and a month in two digits, and d and m as few as it takes. C is the century.
table DateForm | pattern: Str {
  swiss        | "D.M.CY"
  short        | "D.M.Y"
  brief        | "d.m.CY"
  spaced       | "D. M. CY"
  french       | "D. M. Y"
  brief_french | "d.\u{202f}m.\u{202f}Y"
  year_apart   | "d.m. CY"
  slashes      | "D/M/Y"
  iso          | "CY-M-D"
}

type Day = Int where 1 <= it <= 27
type Month = Int where 1 <= it <= 11
type Year = Int where 1900 <= it <= 2099

fn DateForm.text(self, day: Int, month: Int, year: Int) -> Text {
  @pattern
    .replace("D", day.zero_pad(2))
    .replace("d", "{day}")
    .replace("M", month.zero_pad(2))
    .replace("m", "{month}")
    .replace("C", "{year / 100}")
    .replace("Y", (year % 100).zero_pad(2))
}

// How far one version's date is out.
table DateSlip | days: Int | months: Int | years: Int {
  nothing      | 0         | 0           | 0
  day          | 1         | 0           | 0
  month        | 0         | 1           | 0
  year         | 0         | 0           | 1
  century      | 0         | 0           | 100
  everything   | 1         | 1           | 101
}

test "versions are reported just when their dates differ, however each writes it" (
  forms: [DateForm; 4],
  date: (Day, Month, Year),
  slip: DateSlip,
  version: u8,
  is_numbered: Bool,
) {
  wrong = Int(version) % 4
  screens = List.filled_by(4, language => {
    error: DateSlip = if language == wrong { slip } else { :nothing }
    text = forms[language].text(date.0 + error.days, date.1 + error.months, date.2 + error.years)
    "{Label.payout.texts[language]}  {if is_numbered { "1. " } else { "" }}{text} 14:30"
  })

  // A wrong century only shows beside another, and one against one is no majority.
  writers = List.filled_by(4, at => at).filter(at => forms[at].pattern.contains("C"))
  expected: List<Int> = match slip {
    :nothing => []
    :century if not writers.has(wrong) or writers.size == 1 => []
    :century if writers.size == 2 => writers
    else => [wrong]
  }

  expect faulted_rows(screens) == expected.map(at => "{language_names[at]} figure: at \"payout\"")
}

// Figures that vary

test "the figures of a message that varies aren't compared, and the rest are" {
  screens = ["47 ist zu\nTotal 5", "Le dossier 48 est clos\nTotal {each(5, 6)}"]
  is_same = screens[1].ends_with("5")
  expect found(screens, Given { varying: [7] }).size == if is_same { 0 } else { 2 }
}

test "an amount isn't exempt for sharing its row with a value that varies" {
  screens = ["47 ist zu  CHF 200.00", "Le dossier 48 est clos  CHF 200,00", "49 chiuso  CHF 900,00"]
  expect found(screens, Given { varying: [7] })
    == [`it figure: at "Claim %s is closed", this has 900,00 where de has 200.00; fr has 200,00`]
}

test "a label that varies covers the figures that are joined, however their currency is padded" {
  german = "Zahlung  {each("47 5", "47, CHF   5", "47   CHF / 5")}"
  expect found([german, "Remboursement  48 6"], Given { varying: [0] }) == []
}

test "a label that varies doesn't cover a figure on its other side, or in the next input field" {
  form = each("N  L  V", "N    L  V", "V  L    N", "L  [V   ] [   N]")
  screens = [("Zahlung", "47", "5"), ("Remboursement", "48", "6")][..].map(
    ((label, varying, amount)) => {
      form.replace("N", amount).replace("V", varying).replace("L", label)
    }
  )

  expect found(screens, Given { varying: [0] }) == [
    `de figure: at "Refund", this has 5 where fr has 6`,
    `fr figure: at "Refund", this has 6 where de has 5`,
  ]
}

// What may stand between two figures on a row.
table Joint | text: Str | is_gap: Bool {
  slash     | "/"       | false
  space     | " "       | false
  word      | " vom "   | false
  two       | "  "      | true
  many      | " und   " | true
  wall      | " │ "     | true
}

test "a label that varies covers just its nearest figure, and those joined to it" (
  joints: [Joint; 3],
  is_label_last: Bool,
  is_twice: Bool,
  changed_at: u8,
) {
  // The figures are counted outward from the label.
  changed = Int(changed_at) % 4
  screens = List.filled_by(3, language => {
    var parts = List<Text>()
    for place in 0..4 {
      parts.push("{if language == 2 and place == changed { 4712 } else { 4711 }}")
      if place < 3 { parts.push(joints[place].text) }
    }

    label = ["Zahlung", "Remboursement", "Rimborso"][language]
    if is_label_last { return "{parts.reversed().join("")}   {label}" }
    "{if is_twice { "{label}   {language}  " } else { "" }}{label}   {parts.join("")}"
  })

  all = findings_on(screens, Given { varying: [0], columns: 80 })
  is_compared = joints[..changed].any(joint => joint.is_gap)
  expect all.map(finding => finding.language) == if is_compared { [2] } else { [] }
}
