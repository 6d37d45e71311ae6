// Settles which versions are blamed when they show different things in one place.
part of comparing

// What one version shows there. `choice` is what's compared, such as a figure's value, its currency
// or a cell's message. `text` and `spans` are for a finding.
data Vote<T> { language: LanguageId, choice: T, text: Text, spans: List<Span> }

spec fn blames(found: [Finding], kind: Kind, language: LanguageId) -> Bool {
  any finding in found { finding.kind == kind and finding.language == language }
}

spec fn votes_for<T: Equal>(votes: [Vote<T>], choice: T) -> Int {
  votes.count(vote => vote.choice == choice)
}

spec fn is_outvoted<T: Equal>(odd: Vote<T>, votes: [Vote<T>]) -> Bool {
  (any other in votes { other.choice != odd.choice })
    and 2 * votes_for(votes, odd.choice) <= votes.size
}

// Reports the versions that aren't in a majority. `place` is how each finding begins.
fn Comparison.outvoted<T: Equal + Copy>(
  self,
  kind: Kind,
  place: Str,
  votes: [Vote<T>],
) -> List<Finding> {
  claim are_all(result, kind)

  // Of two versions that differ, at least one is reported.
  claim every a in votes {
    every b in votes {
      if a.choice != b.choice {
        blames(result, kind, a.language) or blames(result, kind, b.language)
      }
    }
  }

  // A version is only reported if it differs from another, and isn't in a majority.
  claim every finding in result {
    any odd in votes {
      finding.language == odd.language and finding.spans == odd.spans and is_outvoted(odd, votes)
    }
  }

  var found = List<Finding>()
  verdicts = fields.odd_ones_out(votes.map(vote => vote.choice))
  for index, is_odd in verdicts {
    invariant every done in 0..index {
      if verdicts[done] { blames(found, kind, votes[done].language) }
    }

    if not is_odd { continue }
    odd = votes[index]
    others = votes
      .filter(other => other.choice != odd.choice)
      .map(other => "{@book.languages[other.language]} has {other.text}")
    text = "{place}this has {odd.text} where {others.join("; ")}"
    found.push(Finding { language: odd.language, kind, text, spans: odd.spans })
  }

  found
}
