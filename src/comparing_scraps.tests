// Compares untidy screens, which are generated from scraps.
import ./comparing { compare }
import ./findings { Finding }
import ./helpers { book_of, views_of }
import ./phrasebook { EntryId }
import ./plan { Exemptions }
import ./view { View }

// Pieces of messages, amounts and boxes, from which untidy screens are made.
table Scrap | text: Str {
  digit     | "7"
  group     | "234"
  decimals  | ".50"
  mark      | "'"
  comma     | ","
  minus     | "-"
  francs    | "CHF"
  space     | " "
  padding   | "   "
  label     | "Total"
  lead      | "Bitte "
  tail      | " jetzt zahlen"
  term      | "innert 30 Tagen"
  item      | "[S]ichern"
  dots      | "…"
  wide      | "円"
  wall      | "│"
  top       | "┌──┐"
  bottom    | "└──┘"
  new_row   | "\n"
}

type Scraps = List<Scrap> where it.size <= 16

const scrap_catalogs = """
  Total = Total = Total = Total
  Pay %s now = Bitte %s jetzt zahlen = Bitte %s jetzt zahlen = Bitte %s jetzt zahlen
  Term = innert 30 Tagen = innert 30 Tagen = innert 30 Tagen
  &Save = &Sichern = &Sichern = &Sichern
  """

// Compares screens whose languages have the same messages, and write amounts alike.
fn compare_scraps(screens: [Text], key_heading: EntryId? = none) -> List<Finding> {
  views = List.filled_by(screens.size, language => {
    View { ..views_of([screens[language]])[0], language }
  })

  compare(book_of(scrap_catalogs), views, Exemptions {}, key_heading)
}

fn drawn(scraps: Scraps) -> Text { scraps.map(scrap => scrap.text).join("") }

test "any screens can be compared, and text that every catalog has is never untranslated" (
  screens: [Scraps; 3],
) {
  all = compare_scraps(screens.map(scraps => drawn(scraps)))
  expect all.all(finding => finding.kind != :untranslated)
}

test "one changed digit is reported in just its version, whatever is around it" (
  before: Scraps,
  after: Scraps,
  is_changed: Bool,
) {
  (sound, other) = ("1", if is_changed { "2" } else { "1" })
  screens = [sound, sound, other].map(digit => "{drawn(before)}{digit}{drawn(after)}")
  wrong = compare_scraps(screens).filter(finding => finding.kind == :figure)
  expect Set.of(wrong.map(finding => finding.language)).keys() == if is_changed { [2] } else { [] }
}

test "one changed digit is reported in just its version, wherever it is in a table" (
  before: Scraps,
  after: Scraps,
  is_changed: Bool,
) {
  (sound, other) = ("1", if is_changed { "2" } else { "1" })
  screens = [sound, sound, other].map(digit => "Total  %\n{drawn(before)}{digit}{drawn(after)}")
  wrong =
    compare_scraps(screens, key_heading: 0).filter(finding => finding.kind is :figure | :table)
  expect Set.of(wrong.map(finding => finding.language)).keys() == if is_changed { [2] } else { [] }
}
