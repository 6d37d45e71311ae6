// What a translator is told about one version's screen.
import ./phrasebook { LanguageId }
import ./screen { Span }

pub table Kind | title: Str {
  clipped      | "clipped"
  border       | "broken border"
  shortcut     | "clashing shortcut"
  untranslated | "untranslated"
  missing      | "missing"
  figure       | "figure"
  table        | "table"
}

// `spans` is where it is on the screen, and is empty for something that isn't there.
pub data Finding { language: LanguageId, kind: Kind, text: Text, spans: List<Span> = [] }

pub spec fn Finding.is_like(self, other: Finding) -> Bool {
  @language == other.language and @kind == other.kind and @text == other.text
}

spec fn marks_only(kept: Finding, findings: [Finding]) -> Bool {
  every span in kept.spans {
    any given in findings { kept.is_like(given) and given.spans.has(span) }
  }
}

// Sorts by language and kind, and joins findings that differ only in their place.
pub fn merged(findings: [Finding]) -> List<Finding> {
  // None is lost, and none is made up.
  claim every given in findings {
    any kept in result { kept.is_like(given) }
  }

  claim every kept in result {
    any given in findings { kept.is_like(given) }
  }

  // A finding marks no place that wasn't given for it.
  claim every kept in result { marks_only(kept, findings) }

  var by_text = Map<(LanguageId, Kind, Text), Finding>()
  for done, finding in findings {
    invariant every name, kept in by_text { name == (kept.language, kept.kind, kept.text) }
    invariant every given in findings[..done] {
      by_text.has((given.language, given.kind, given.text))
    }

    invariant every _, kept in by_text {
      any given in findings { kept.is_like(given) }
    }

    invariant every _, kept in by_text { marks_only(kept, findings) }

    key = (finding.language, finding.kind, finding.text)
    by_text.get_or_insert(key, Finding { ..finding, spans: [] }).spans.extend(finding.spans)
  }

  by_text.values().sorted_by(finding => (finding.language, Int(finding.kind)))
}
