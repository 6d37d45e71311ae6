import ./figures
import ./helpers { book_of, screen_of }

const names: List<Text> = ["de", "fr", "it"]

// Each step has a label and an amount of its own, so a screen from another step would stand out.
fn judged(reached: [Int], wrong_step: Int) -> Results {
  book = book_of("A = Eins = Un = Uno\nB = Zwei = Deux = Due\nC = Drei = Trois = Tre")
  labels = [["Eins", "Zwei", "Drei"], ["Un", "Deux", "Trois"], ["Uno", "Due", "Tre"]]
  formats = [figures.Format { group_mark: none, decimal_mark: '.' }]
  setup = Setup { versions: names.map(name => plan.Version { name, formats }) }
  task = Task { title: "Pay", steps: List.filled_by(3, step => Step { landmarks: [step] }) }
  walks = List.filled_by(3, language => Walk {
    screens: List.filled_by(reached[language], step => {
      cents = if (language, step) == (2, wrong_step) { "01" } else { "00" }
      screen_of("{labels[language][step]} {step}.{cents}")
    }),
    loss: if reached[language] < 3 { Loss { reason: "it hung", screen: none } } else { none },
  })

  Results { languages: names, tasks: [judge(setup, book, Exemptions {}, task, walks)] }
}

test "each problem is printed under its own step and language, wherever the others stop" {
  reached = [3, each(0..=3), each(0..=3)]
  wrong_step = each(0..=3)
  var expected = "", counts = [0, 0, 0]
  for step, label in ["A", "B", "C"] {
    is_wrong = step == wrong_step and step < reached[2]
    has_french = step < reached[1]
    at = "figure: at \"{label}\", this has {step}"
    witnesses = "de has {step}.00{if has_french { "; fr has {step}.00" } else { "" }}"
    var problems = List<(Int, Text)>()
    if is_wrong and not has_french { problems.push((0, "{at}.00 where it has {step}.01")) }
    if step == reached[1] { problems.push((1, "lost its way: it hung")) }
    if step == reached[2] { problems.push((2, "lost its way: it hung")) }
    if is_wrong { problems.push((2, "{at}.01 where {witnesses}")) }
    if problems.is_empty() { continue }

    expected.add("Pay, step {step + 1} ({label})\n")
    for (language, text) in problems {
      expected.add("  {names[language]} {text}\n")
      counts[language] += 1
    }

    expected.add("\n")
  }

  for language, name in names {
    expected.add("{name}: {counts[language].with_noun("problem", "problems")}\n")
  }

  found = judged(reached, wrong_step)
  expect found.summary() == expected
  expect found.has_passed() == (reached == [3, 3, 3] and wrong_step == 3)
}
