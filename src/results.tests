import ./figures
import ./helpers { book_of, screen_of }
import ./report

const names: List<Text> = ["de", "fr", "it"]

// Each step has a label and an amount of its own, so a screen from another step would stand out.
fn judged(reached: [Int], wrong_step: Int, known: [Text] = []) -> Results {
  book = book_of("A = Eins = Un = Uno\nB = Zwei = Deux = Due\nC = Drei = Trois = Tre")
  labels = [["Eins", "Zwei", "Drei"], ["Un", "Deux", "Trois"], ["Uno", "Due", "Tre"]]
  formats = [figures.Format { group_mark: none, decimal_mark: '.' }]
  setup = Setup { versions: names.map(name => plan.Version { name, formats }) }
  task = Task { title: "Pay", steps: List.filled_by(3, step => Step { landmarks: [step] }) }
  walks = List.filled_by(3, language => Walk {
    screens: List.filled_by(reached[language], step => {
      cents = if (language, step) == (2, wrong_step) { "01" } else { "00" }
      screen_of("{labels[language][step]} {step}.{cents}")
    }),
    loss: if reached[language] < 3 { Loss { reason: "it hung", screen: none } } else { none },
  })

  Results {
    languages: names,
    tasks: [judge(setup, book, Exemptions {}, task, walks)],
    known: Set.of(known),
  }
}

test "each problem is printed under its own step and language, wherever the others stop" {
  reached = [3, each(0..=3), each(0..=3)]
  wrong_step = each(0..=3)
  var expected = "", counts = [0, 0, 0]
  for step, label in ["A", "B", "C"] {
    is_wrong = step == wrong_step and step < reached[2]
    has_french = step < reached[1]
    at = "figure: at \"{label}\", this has {step}"
    witnesses = "de has {step}.00{if has_french { "; fr has {step}.00" } else { "" }}"
    var problems = List<(Int, Text)>()
    if is_wrong and not has_french { problems.push((0, "{at}.00 where it has {step}.01")) }
    if step == reached[1] { problems.push((1, "lost its way: it hung")) }
    if step == reached[2] { problems.push((2, "lost its way: it hung")) }
    if is_wrong { problems.push((2, "{at}.01 where {witnesses}")) }
    if problems.is_empty() { continue }

    expected.add("Pay, step {step + 1} ({label})\n")
    for (language, text) in problems {
      expected.add("  {names[language]} {text}\n")
      counts[language] += 1
    }

    expected.add("\n")
  }

  for language, name in names {
    expected.add("{name}: {counts[language].with_noun("problem", "problems")}\n")
  }

  found = judged(reached, wrong_step)
  expect found.summary() == expected
  expect found.has_passed() == (reached == [3, 3, 3] and wrong_step == 3)
}

// The problems that a summary prints, without their indents.
fn printed_problems(summary: Str) -> List<Text> {
  summary.lines().filter_map(line => Text(try line.strip_prefix("  ")))
}

// How a plan may quote a problem's line.
type Quote = absent | exact | shortened | lengthened | other_case | with_suffix

fn Quote.of(self, line: Str) -> Text? {
  match self {
    :absent => none
    :exact => line
    :shortened => line[..line.size - 1]
    :lengthened => "{line}0"
    :other_case => line.upper_ascii()
    :with_suffix => "{line} (known)"
  }
}

test "only a whole, exact line is known, and it stays in its place and is counted apart" {
  (reached, wrong_step) = each(([3, 3, 3], 1), ([3, 3, 1], 0), ([3, 1, 3], 2), ([3, 2, 2], 3))
  plain = judged(reached, wrong_step).summary()
  problems = printed_problems(plain)
  quotes = problems.map(_ => each(Quote.all))
  known = List.filled_by(problems.size, at => quotes[at].of(problems[at])).filter_map(text => text)

  var expected = plain, ending = ""
  for at, problem in problems {
    if quotes[at] == :exact {
      expected = expected.replace("{problem}\n", "{problem} (known)\n")
    }
  }

  stale = known.filter(text => not problems.has(text))
  for text in stale { ending.add("known, but not found: {text}\n") }
  if not stale.is_empty() { ending.add("\n") }

  for name in names {
    own = printed_problems(expected).filter(line => line.starts_with(name))
    marked = own.count(line => line.ends_with(" (known)"))
    ending.add("{name}: {(own.size - marked).with_noun("problem", "problems")}")
    ending.add(if marked > 0 { ", {marked} known\n" } else { "\n" })
  }

  found = judged(reached, wrong_step, known)
  expect found.summary() == "{expected.cut_text("de: ").0}{ending}"
  expect found.has_passed() == (reached == [3, 3, 3] and quotes.all(quote => quote == :exact))
}

test "a problem is known by its line as it's printed, and not by a character that's replaced" {
  finding = Finding { language: 0, kind: :missing, text: "a\u{200e}b" }
  step = StepResult { title: "A", standings: [:arrived(screen_of(""))], findings: [finding] }
  (text, is_known) = each(("de missing: a\u{fffd}b", true), ("de missing: a\u{200e}b", false))
  tasks: List<TaskResult> = [TaskResult { title: "Pay", steps: [step] }]
  found = Results { languages: ["de"], tasks, known: Set.of([Text(text)]) }
  expect found.has_passed() == is_known
  expect printed_problems(found.summary())
    == ["de missing: a\u{fffd}b{if is_known { " (known)" } else { "" }}"]
}

// Each version's part of each step in the report.
fn reported_versions(found: Results) -> List<Text> {
  parts = report.page(found).text().split_text("<figure>").list()
  parts[1..].map(part => Text(part.cut_text("</figure>").0))
}

test "knowing a problem changes nothing in the report's screens and notes, but to say so" {
  reached = [3, each(0..=3), each(0..=3)]
  wrong_step = each(0..=3)
  plain = judged(reached, wrong_step)
  known = printed_problems(plain.summary()).filter(_ => each(false, true))
  versions = reported_versions(judged(reached, wrong_step, known))
  expect versions.map(version => version.replace(" (known)", "")) == reported_versions(plain)
  expect versions.sum(version => version.count(" (known)")) == known.size
}

test "a report looks like a pass just when the run passes, and shows where each version was lost" {
  reached = [3, each(0..=3), each(0..=3)]
  wrong_step = each(0..=3)
  known = printed_problems(judged(reached, wrong_step).summary()).filter(_ => each(false, true))
  found = judged(reached, wrong_step, known)
  parts = report.page(found).text().split_text("<details").list()
  (overview, steps) = (parts[0], parts[1..])
  expect overview.contains("The run failed") != found.has_passed()
  expect overview.contains(`<td class="bad">`) != found.has_passed()
  expect steps.any(step => step.starts_with(" open")) != found.has_passed()
  for language, name in names {
    expect overview.contains("{name} lost its way") == (reached[language] < 3)
    if steps.get(reached[language]) is some(step) { expect step.starts_with(" open") }
  }
}
