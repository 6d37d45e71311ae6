// What a translator is told about one version's screen.
import ./phrasebook { LanguageId }
import ./screen { Span }

pub table Kind | title: Str {
  clipped      | "clipped"
  border       | "broken border"
  shortcut     | "clashing shortcut"
  untranslated | "untranslated"
  missing      | "missing"
  figure       | "figure"
}

// `spans` is where it is on the screen, and is empty for something that isn't there.
pub data Finding { language: LanguageId, kind: Kind, text: Text, spans: List<Span> = [] }

// Sorts by language and kind, and joins findings that differ only in their place.
pub fn merged(findings: [Finding]) -> List<Finding> {
  var by_text = Map<(LanguageId, Kind, Text), Finding>()
  for finding in findings {
    key = (finding.language, finding.kind, finding.text)
    by_text.get_or_insert(key, Finding { ..finding, spans: [] }).spans.extend(finding.spans)
  }

  by_text.values().sorted_by(finding => (finding.language, Int(finding.kind)))
}
