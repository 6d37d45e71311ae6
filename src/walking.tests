import exec { FakeExec, FakeStreams, Script, ScriptStep, Scripts }
import ./helpers { book_of }
import ./screen { Span }

with Exec, Scripts = FakeExec.new(), Net = FakeStreams.new()

const catalogs = """
  &Pay = &Zahlen = &Payer = Pa&gare
  &Print = &Drucken = &Partager = &Stampare
  Amount = Betrag = Montant = Importo
  Paid = Bezahlt = Payé = Pagato
  """

const plan_text = """
  language de
    run de
    source
    amounts 1'234.50
  language fr
    run fr
    catalog fr.po
    amounts 1 234,50
  language it
    run it
    catalog it.po
    amounts 1'234.50
  task Pay
    see &Pay
    choose &Pay
    see Amount
    type-amount 12.50
    press enter
    see Paid
  """

fn draw(text: Str) -> ScriptStep { :stdout("\u{1b}[H\u{1b}[2J{text}") }

fn program(menu: Str, key: Str, form: Str, receipt: Str) -> List<ScriptStep> {
  [draw(menu), :read_until(key), draw(form), :read_until("\r"), draw(receipt), :read_to_end]
}

// Walks a French version beside a sound German one, and a sound but slow Italian one.
fn walks_with(french: Script) -> List<Walk> {
  Exec.register("de", Script { steps: program("Zahlen", "z", "Betrag", "Bezahlt") })
  Exec.register("fr", french)
  Exec.register("it", Script { steps: [:sleep(8s)] + program("Pagare", "g", "Importo", "Pagato") })
  book = book_of(catalogs)
  walks = walk_all(
    plan.Outline.parse(plan_text).setup(),
    book,
    plan.Outline.parse(plan_text).tasks(book)[0],
    ".",
  )

  expect shown(walks[0]) == ["Zahlen", "Betrag", "Bezahlt"] and walks[0].loss is none
  expect shown(walks[2]) == ["Pagare", "Importo", "Pagato"] and walks[2].loss is none
  walks
}

fn shown(walk: Walk) -> List<Text> {
  walk.screens.map(screen => screen.text_in(Span { row: 0, start: 0, end: 80 }).trim())
}

fn keys_sent_to(language: Str) -> Text {
  Exec.stdin_of(Exec.calls.find([language]) else panic("it wasn't started"))
}

test "each version gets its own keys and decimal mark" {
  walks = walks_with(Script { steps: program("Payer", "p", "Montant", "Payé") })
  expect shown(walks[1]) == ["Payer", "Montant", "Payé"] and walks[1].loss is none
  expect ["de", "fr", "it"].map(name => keys_sent_to(name)) == ["z12.50\r", "p12,50\r", "g12.50\r"]
}

test "a version on the wrong screen gets no more keys, and isn't compared again" {
  walks = walks_with(Script { steps: program("Payer", "p", "Effacer ?", "Payé") })
  expect walks[1].loss?.reason == `"Amount" didn't appear within 10s`
  expect keys_sent_to("fr") == "p"

  setup = plan.Outline.parse(plan_text).setup()
  languages = [0, 1, 2].map(
    step => views_at(setup, book_of(catalogs), walks, step).map(view => view.language)
  )
  expect languages == [[0, 1, 2], [0, 2], [0, 2]]
}

test "a key that two items share is never pressed" {
  walks = walks_with(Script { steps: program("Payer  Partager", "p", "Montant", "Payé") })
  expect walks[1].loss?.reason == `can't choose "Payer", since "Partager" has the key p too`
  expect keys_sent_to("fr") == ""
}

test "a version may crash, hang or be missing" {
  (script, steps, reason) = each(
    (
      Script { steps: [draw("Payer"), :read_until("p")], code: 7 },
      1,
      "the program exited with code 7",
    ),
    (
      Script { steps: [draw("Payer"), :sleep(1h)], ignores_signals: true },
      1,
      "the screen didn't change within 10s of the step's last key",
    ),
    (Script { runnable: false }, 0, "fr can't be run"),
  )

  walks = walks_with(script)
  expect walks[1].screens.size == steps and walks[1].loss?.reason == reason
}

test "whatever fails, each screen is from its own step, and a walk that's cut short says so" {
  Exec.register("de", Script { steps: program("Zahlen", "z", "Betrag", "Bezahlt") })
  Exec.register("fr", Script { steps: program("Payer", "p", "Montant", "Payé") })
  Exec.register("it", Script { steps: program("Pagare", "g", "Importo", "Pagato") })
  book = book_of(catalogs)
  setup = plan.Outline.parse(plan_text).setup()
  task = plan.Outline.parse(plan_text).tasks(book)[0]
  walks = simulate(() => walk_all(setup, book, task, "."))

  expected = [
    ["Zahlen", "Betrag", "Bezahlt"],
    ["Payer", "Montant", "Payé"],
    ["Pagare", "Importo", "Pagato"],
  ]
  for language, walk in walks {
    expect (walk.loss is none) == (walk.screens.size == 3)
    for step, text in shown(walk) { expect text == expected[language][step] }
  }
}
