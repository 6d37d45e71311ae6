import ./helpers { Drawing, Padding, screen_of }

table Sample | text: Str  | group: Str | point: Str {
  swiss      | "1'234.50" | "’"        | "."
  french     | "1 234,50" | "\u{202f}" | ","
  spaced     | "1 234,50" | " "        | ","
  italian    | "1.234,50" | "."        | ","
  english    | "1,234.50" | ","        | "."
  plain      | "1234.50"  | ""         | "."
}

fn format_of(sample: Str) -> Format { Format.from_sample(sample) else panic("a bad sample") }

fn figures_in(line: Str, sample: Str = "1'234.50", others: [Str] = []) -> List<Figure> {
  notation = Notation { own: [format_of(sample)], others: others.map(other => format_of(other)) }
  notation.figures_on(screen_of(line, 140))
}

fn spelled(value: Value) -> Text {
  match value {
    :amount(amount) => {
      whole = amount.whole.reversed().map(digit => "{digit}").join("")
      fraction = amount.fraction.map(digit => "{digit}").join("")
      "{if amount.is_negative { "-" } else { "" }}{whole}.{fraction}"
    }
    :date(date) => {
      century = date.century.map(digits => "{digits}") else "'"
      "{century}{date.year.zero_pad(2)}/{date.month}/{date.day}"
    }
    :code(text) => "code {text}"
  }
}

fn values(line: Str, sample: Str = "1'234.50", others: [Str] = []) -> Text {
  figures_in(line, sample, others).map(figure => spelled(figure.value)).join(" ")
}

test "local formatting is removed" {
  expect values("1’234’567.80 and 1'000 and 120.– and 7.") == "1234567.8 1000. 120. 7."
  expect values("1 234 567,80 et 1\u{a0}000, 5", "1 234,50") == "1234567.8 1000. 5."
  expect values("1.234", "1.234,50") == "1234."
  expect values("1.234") == "1.234"
}

test "an amount may begin at its decimal mark" {
  expect values(each(".50", "Total   .50", "│.50", "CHF .50", ".50 CHF")) == ".5"
  expect values(each("-.50", "CHF-.50", ".50-", "(.50)", "-CHF  .50"), "(1'234.50)") == "-.5"
  expect values(",500", "1.234,50") == ".5"
  expect values(".500", "1.234,50") == "code .500"
}

test "a point after a word, a figure or another point isn't a decimal mark" {
  expect values(each("Fr.50", "Nr.50", "Total....50", "(a).50")) == "50."
  expect values("7.-.50") == "7. 50."
}

test "a dash between a fill and a decimal mark belongs to just the second figure" {
  expect values("7{each(":", "*")}-.50") == "7. -.5"
}

test "no digit is lost, however many there are" {
  expect values("9'007'199'254'740'993'000'000.000000000000000000001")
    == "9007199254740993000000.000000000000000000001"
}

test "a minus may stand in several places" {
  expect values(each("-12.50", "−12.50", "CHF-12.50", "-CHF 12.50", "CHF -12.50", "12.50-"))
    == "-12.5"
  expect values(each("(12.50)", "(CHF 12.50)", "CHF (12.50)", "(12.50 CHF)"), "(1'234.50)")
    == "-12.5"
}

test "any dash is a minus where it touches an amount's front" {
  front = each("", "Total ", "│", "(", "[", "Total:")
  amount = each("-0.50", "-.50", "-CHF  0.50", "-€0.50", "CHF-0.50", "CHF-.50", "-[ 0.50]")
  expect values("{front}{amount.replace("-", each("-", "−", "–", "—"))}") == "-.5"
}

type Letter = u8 where 65 <= it <= 90

test "a minus that touches any three capitals is read as it is before CHF" (
  letters: [Letter; 3],
  drawing: Drawing,
) {
  code = letters[..].map(letter => "{Char(letter)}").join("")
  amount = Drawing { ..drawing, layout: :before, currency: :francs }.text("200.00")
  line = "{each("", "7  ", "Total", "-", "│")}{each("-", "—", "")}{amount}"
  expected = figures_in(line).map(figure => (figure.value, figure.text.replace("CHF", code)))
  expect figures_in(line.replace("CHF", code)).map(figure => (figure.value, figure.text))
    == expected
}

test "three capitals aren't a currency in any other way" {
  expect values(
    each("JPY-900", "JPY - 900", "  - JPY 900", "900 -JPY", "-JP 900", "-MWST 900", "-Jpy 900")
  ) == "900."
  expect currencies_in("-JPY 900  -AHV 20 CHF") == "none CHF"
}

test "a long dash isn't a minus anywhere else" {
  expect values(each("— 0.50", "CHF — 0.50", "0.50—", "0.50 — CHF", "Total—0.50", "——0.50")) == ".5"
}

test "a hyphen isn't a minus" {
  expect values("S-2026-0042, 5-jährig, --7--, a - 3, (4)") == "2026. 42. 5. 7. 3. 4."
  expect figures_in("1,-1").map(figure => figure.text) == ["1", "-1"]
}

test "a minus between an amount and its currency is its sign" {
  expect values(each("CHF - 12", "Total CHF   -   12", "12 - CHF", "12  -CHF", "12-CHF")) == "-12."
  expect values("12.50 - CHF pro Monat") == "-12.5"
  expect values("100.00   -CHF   200.00") == "100. -200."
}

test "a dash beside a currency may be a range, a hyphen or a rule" {
  expect values(each("CHF 10 - CHF 20", "10 CHF - 20 CHF", "CHF 10-CHF 20", "10.00 - CHF 20"))
    == "10. 20."
  expect values(each("50-CHF-Gutschein", "50 - Fr. Meier", "CHF ---- 50", "--CHF  50")) == "50."
  expect values("CHF 10.–CHF 20.–") == "10. 20."
}

test "a dash that joins two figures is neither one's sign, and each keeps its currency" {
  (low, high) = each(("10", "20"), ("10.50", "20.50"), ("10.–", "20.–"), ("10.--", "20.--"))
  unit = each("%", "€", "$", "CHF", "Fr.")
  (first, second) = each(("UN", "UN"), ("NU", "NU"), ("N", "UN"), ("NU", "N"), ("NU", "UN"))
  ends = [first.replace("N", low), second.replace("N", high)][..].map(end => end.replace("U", unit))
  range = ends.join(each("-", "–", "—"))
  expect values(range) == "{values(low)} {values(high)}"
  expect currencies_in(range) == "{currencies_in(ends[0])} {currencies_in(ends[1])}"
}

test "a dash is still a sign if a space parts it from the other figure" {
  expect values(each("10 CHF-20", "10% -20%", "€10 -€20", "10  -€20")) == "10. -20."
  expect values(each("-10%-20%", "-€10-€20", "10-€ 20")) == "-10. 20."
}

test "the second dash of whole francs isn't a minus" {
  expect values(each("120.-- CHF", "120.--   CHF", "120.--CHF", "CHF   120.--")) == "120."
}

test "whole francs are quoted whole and keep their currency, with one dash or two" {
  francs = "120{each(".", ",")}{each("-", "–", "—", "--", "––")}"
  [figure] = figures_in("{francs}{each("", " ", "   ")}EUR") else panic("not one figure")
  expect (spelled(figure.value), figure.text, figure.currency) == ("120.", francs, "EUR")
}

test "a lone dash is a minus before money, after two spaces or first in its row or box" {
  front = each("", " ", "│", "│ ", "x| ", "Total  ")
  money = each("12.00", "12.–", "CHF   12", "12   CHF")
  expect values("{front}{each("-", "–")} {money}") == "-12."
}

test "any other lone dash isn't" {
  expect values(each("Total - 12.00", "Total - CHF 12", "  -  12.00", "  -- 12.00", "- 12"))
    == "12."
  expect values("- 1.234", "1.234,50") == "1234."
  expect values("- 3   CHF   12.00") == "3. 12."
  expect values("- 756.1234.5678.97") == "code 756.1234.5678.97"
}

test "digits that no format reads keep their sign, but not their padding" {
  expect values(each("-CHF   1,234.50", "CHF -  1,234.50", "- 1,234.50", "-1,234.50 CHF"))
    == "code -1,234.50"
}

test "an amount is quoted with its minus, and each run of spaces is shortened" {
  line = "-CHF   1'200.00 │ CHF  -  5 │ CHF   7.– │ - EUR  8 │ 9-   CHF"
  expect figures_in(line).map(figure => figure.text)
    == ["-CHF 1'200.00", "- 5", "7.–", "- EUR 8", "9-"]
}

test "a space only joins groups of three" {
  expect values("2026 450,00 120,00 12 34", "1 234,50") == "2026. 450. 120. 12. 34."
  expect values("12 450,00", "1\u{a0}234,50") == "12. 450."
}

test "a currency belongs to one figure" {
  figures = figures_in("12.00 CHF 13.00 €  Fr. 5  7 EURO")
  expect figures.map(figure => figure.currency else "none") == ["CHF", "EUR", "CHF", "none"]
}

fn currencies_in(line: Str) -> Text {
  figures_in(line).map(figure => figure.currency else "none").join(" ")
}

test "a currency between two amounts goes to the second, unless it's close to a first that has none" {
  expect currencies_in(each("100  CHF 200", "100   CHF   200", "100  CHF200")) == "none CHF"
  expect currencies_in(each("100 CHF   200", "100CHF 200", "100.–CHF 200")) == "CHF none"
  expect currencies_in("EUR   100 CHF   200") == "EUR CHF"
}

test "an amount has one currency at most" {
  expect currencies_in(each("CHF  100 EUR", "EUR  CHF  100", "100  CHF  EUR")) == "CHF"
  expect currencies_in("100   CHF   200 EUR") == "none CHF"
}

test "a currency doesn't reach over a border, other text or the end of a row" {
  between = each("│", "|", "netto", ";", "--", "\n")
  expect currencies_in(each("CHF  {between}  200", "200  {between}  CHF")) == "none"
  expect currencies_in("100   CHF  {between}  200") == "CHF none"
}

test "a fill may be one character, and may stand before a decimal mark" {
  expect values("CHF {each(".", "*", "_", "…")}1'200.00") == "1200."
  expect values("CHF {each(".1 200,00", ".1 200.–")}", "1 234,50") == "1200."
  expect values(each("CHF [.50]", "CHF ***.50", "CHF __.50")) == ".5"
}

test "a full stop parts an amount from a currency, unless it's the currency's own" {
  expect currencies_in(each("in EUR. 200.00 CHF", "Fr.....200", "Fr.: 200", "CHF. . . 200"))
    == "CHF"
  expect currencies_in("200.00. EUR bleibt") == "none"
  expect values("(5.)", "(1'234.50)") == "5."
}

test "a currency stays with its input field" {
  fields = each(
    "[  100.00] CHF   200.00 EUR",
    "[100   ] CHF [200   ] EUR",
    "[100   CHF] [200   EUR]",
    "[100.00]- CHF  200.00 EUR",
    "100.00*** CHF  200.00*** EUR",
  )
  expect currencies_in(fields) == "CHF EUR"
}

test "a key, a heading or another field doesn't take an amount's currency" {
  front = each("[1] ", "4711: ", "4711:", "4711.....", "4711 ..... ", "[100.00][")
  expect currencies_in("{front}CHF 200") == "none CHF"
}

test "a dash in an input field is a minus as it would be in a box" {
  expect values(each("[-12.00]", "[- 12.00]", "[ - 12.00]", "[-___12.00]", "[12.00___-]")) == "-12."
}

test "a dash that joins input fields, or has one of its own, isn't a minus" {
  expect values(each("[10.00]-[20.00]", "[10.00] - [20.00]", "10.–....20.–", "[10] [-] [20.00]"))
    == "10. 20."
  expect values(each("[-] 12.00", "[-   12.00]", "Total-[12.00]", "+/-: 12.00", "12.00 ... -"))
    == "12."
}

test "a date or a code doesn't take an amount's currency" {
  other = each("08.01.2027", "756.1234.5678.97")
  expect currencies_in("200   CHF   {other}") == "CHF none"
  expect currencies_in("{other} CHF   200") == "none CHF"
}

test "digits that no format reads have a currency too" {
  expect currencies_in("4711   CHF   1,234.50") == "none CHF"
  expect currencies_in(each("CHF   1,234,567", "1,234,567   CHF")) == "CHF"
}

test "dates are read in any of their spellings, and times are left out" {
  expect values(each("08.01.2027", "8/1/2027", "2027-01-08")) == "2027/1/8"
  expect values("9:05 14:30:59 14h30") == ""
  expect values("4711:25.50") == "4711. 25.5"
  expect values("1:25.50") == "1. 25.5"
}

// H is the hours and M the minutes.
table TimeForm | pattern: Str       | is_time: Bool {
  german       | "H.M Uhr"          | true
  close        | "H.MUhr"           | true
  french       | "H h M"            | true
  unbroken     | "H\u{a0}h\u{a0}M"  | true
  bare         | "H.M"              | false
  work         | "H.M h"            | false
  watches      | "H.M Uhren"        | false
  two_columns  | "H.M  Uhr"         | false
  work_and_pay | "H h M.50"         | false
  work_and_sum | "H h M\u{202f}500" | false
}

test "hours and minutes are left out just when they're a time that a clock could show" {
  form = each(TimeForm.all)
  (hours, minutes) = (each("0", "09", "23", "24", "25", "114"), each("00", "59", "60", "5", "300"))
  is_on_a_clock =
    (hours is "0" | "09" | "23" and minutes is "00" | "59") or (hours, minutes) == ("24", "00")
  time = form.pattern.replace("H", hours).replace("M", minutes)
  quoted = figures_in("7  {time}  8").map(figure => figure.text).join("")
  shown = if form.is_time and is_on_a_clock { "78" } else { "7{time}8" }
  expect quoted.bytes.filter(byte => byte.is_digit()) == shown.bytes.filter(byte => byte.is_digit())
}

test "one space may follow each point of a date, and its year may have two digits" {
  expect values(each("08. 01. 27", "8.\u{a0}1.\u{a0}27", "08.01. 27", "08. 01.27", "8/1/27"))
    == "'27/1/8"
  expect values(each("08. 01. 2027", "8. 1.2027", "2027. 01. 08")) == "2027/1/8"
  expect values(each("08.  01.  27", "08/ 01/ 27")) == "8. 1. 27."
}

test "a figure that's one space from a point isn't taken for part of a date" {
  expect values("1. 12.50") == "1. 12.5"
  expect values("12.50. 30 Tage") == "12.5 30."
  expect values("08. 01. 14:30") == "8. 1."
  expect values("08. 01. 12,50", "1 234,50") == "8. 1. 12.5"
  expect values("1. 08. 01. 27") == "1. '27/1/8"
  expect values("08. 01. 27. 15 Tage") == "'27/1/8 15."
}

test "digits with a colon that no clock could show are figures" {
  expect values("80:20 12:75 36h30") == "80. 20. 12. 75. 36. 30."
  expect values("50:20:10 10:20:70") == "50. 20. 10. 10. 20. 70."
  expect values("0:00 24:00 23:59:59 Zeit:14:30") == ""
  expect values("2027-01-08:14:30") == "2027/1/8"
}

test "another language's format is used only if it leaves no doubt" {
  expect values("v2.1", "1 234,50", ["1'234.50"]) == "2.1"
  expect values("1.234", "1 234,50", ["1'234.50", "1.234,50"]) == "code 1.234"
  expect values("756.1234.5678.97 12'34.50") == "code 756.1234.5678.97 code 12'34.50"
}

test "a sample has to show 1234.50" {
  expect Format.from_sample(each("", "(", "1.234.50", "1234", "1x234.50", "1234'50")) is none
}

fn written(cents: Int, sample: Sample) -> Text {
  size = i128(cents).abs()
  whole = Int(size / 100).with_commas().replace(",", sample.group)
  "{if cents < 0 { "-" } else { "" }}{whole}{sample.point}{Int(size % 100).zero_pad(2)}"
}

test "two amounts in any formats are equal just when their cents are" (
  cents: Int,
  difference: i8,
  first: Sample,
  second: Sample,
) {
  other_cents = cents.checked_add(difference) else cents
  [a] = figures_in("Total {written(cents, first)} CHF", first.text) else panic("not one figure")
  [b] = figures_in("CHF {written(other_cents, second)}.", second.text) else panic("not one figure")
  expect a.value is :amount(_)
  expect (a.value == b.value) == (cents == other_cents)
}

table Piece | text: Str {
  one       | "1"
  group     | "234"
  space     | " "
  point     | "."
  comma     | ","
  dash      | "-"
  francs    | "CHF"
  colon     | ":"
  open      | "("
  close     | ")"
}

test "figures never overlap" (pieces: List<Piece>, sample: Sample) {
  line = pieces.map(piece => piece.text).join("")
  figures = figures_in(line, each(sample.text, "({sample.text})"))
  for index in 1..figures.size {
    expect not figures[index - 1].span.overlaps(figures[index].span)
    (before, after) = (figures[index - 1].extent, figures[index].extent)
    expect (before.row, before.end) <= (after.row, after.start)
  }
}

table Divider | text: Str {
  spaces      | "  "
  wall        | " │"
  word        | " und  "
  time        | "  14:30  "
}

test "a row of amounts reads as it was meant, however it's lined up" (
  cells: [(u16, Drawing, Divider, Padding); 3],
  sample: Sample,
) {
  var line = ""
  for (size, drawing, divider, padding) in cells {
    line.add(drawing.text(written(Int(size) * 11, sample)) + " ".repeat(padding))
    line.add(if divider == :spaces and drawing.layout.needs_divider { "│" } else { divider.text })
  }

  notation = Notation { own: [format_of("({sample.text})")], others: [] }
  figures = notation.figures_on(screen_of(line, 250))
  expect figures.size == cells.size
  for index, (size, drawing, _, _) in cells {
    cents = Int(size) * if drawing.layout.is_negative { -11 } else { 11 }
    expect spelled(figures[index].value) == values(written(cents, :plain))
    expect figures[index].currency == drawing.currency_code()
    expect not figures[index].text.contains("  ")
    expect figures[index].text.bytes.any(byte => byte is '-' | '(') == drawing.layout.is_negative
  }
}
