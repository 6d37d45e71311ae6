import ./helpers { book_of }

const languages = """
  language de
    source
    amounts 1'234.50
  language fr
    catalog po/fr.po
    amounts 1 234,50
  """

fn setup_of(text: Str) -> Setup { Outline.parse(text).setup() }

fn setup_mistake(text: Str) -> Text {
  _ = setup_of(text) catch e { return "{e.line}: {e.reason}" }
  "none"
}

fn tasks_of(lines: Str) -> List<Task> {
  Outline.parse("task Pay\n{lines}").tasks(book_of("Main menu = a = b\n&Pay = c = d"))
}

fn task_mistake(lines: Str) -> Text {
  _ = tasks_of(lines) catch e { return "{e.line}: {e.reason}" }
  "none"
}

test "a language inherits the plan's command and variables, and may replace them" {
  setup = setup_of(
    "# Claims\nscreen 100x30\ntimeout 2s\nmarker _\nrun ./claims 'a b'\nenv A=1\n{languages}\nenv A=2=3\nrun other"
  )
  expect (setup.columns, setup.rows, setup.timeout, setup.marker) == (100, 30, 2s, '_')
  expect setup.versions.map(version => version.command) == [["./claims", "a b"], ["other"]]
  expect setup.versions.map(version => version.environment) == [[("A", "1")], [("A", "2=3")]]
  expect setup.versions.map(version => version.catalog) == [none, "po/fr.po"]
}

test "a mistake in the setup is reported with its line" {
  expect setup_mistake(languages) == "1: de needs a run line"
  expect setup_mistake("run") == "1: run needs a value"
  expect setup_mistake("run x") == "1: a plan needs two languages or more"
  expect setup_mistake("\nscreen {each("0x24", "80", "80x65536")}")
    == "2: expected a size such as 80x24"
  expect setup_mistake("timeout {each("0s", "5")}") == "1: expected a time such as 5s or 200ms"
  expect setup_mistake("timeout 100ms") == "1: timeout has to be longer than quiet"
  expect setup_mistake("run x\n{languages}\nsource") == "5: de is already the source"
  expect setup_mistake("run x\n{languages}\n{languages}") == "8: de is listed twice"
  expect setup_mistake("run x\n{languages}\nlanguage it") == "8: it needs a catalog line"
  expect setup_mistake("run x\n{languages}\nsee x") == "8: a language has no setting called see"
}

test "a setting that can't be understood is refused, and not ignored" {
  (line, reason) = each(
    ("run 'a", "a quote isn't closed"),
    ("env A", "expected NAME=VALUE"),
    ("catalog b.po", "a language has only one catalog"),
    ("amounts 12.50", "expected 1234.50 as this language writes it, such as 1'234.50"),
    ("source yes", "source takes no value"),
  )

  expect setup_mistake("run x\n{languages}\n{line}") == "8: {reason}"
  expect setup_mistake("marker ab") == "1: expected one character"
  expect setup_mistake("colors 8") == "1: a plan has no setting called colors"
  expect setup_mistake("run x\nlanguage it\nsource") == "2: it needs an amounts line"
  expect setup_of("run x\nquiet 1s\n{languages}").quiet == 1s
}

table Move | line: Str         | action: Action? {
  look     | "see &Pay"        | none
  choose   | "choose &Pay"     | :choose(1, :plain)
  alt      | "choose-alt &Pay" | :choose(1, :alt)
  write    | "type a  b"       | :type_text("a  b")
}

test "no task, action or screen to wait for is left out of a plan" (meant: List<List<Move>>) {
  moves = ([[]] + meant).map(middle => [Move.look] + middle + [Move.look])
  texts = moves.map(task => task.map(move => move.line).join("\n"))
  tasks = tasks_of(texts.join("\ntask Pay\n"))
  expect tasks.size == moves.size
  for index, task in tasks {
    read = task.steps.flat_map(step => {
      step.actions.map(action => some(action)) + step.landmarks.map(_ => Move.look.action)
    })

    expect read == moves[index].map(move => move.action)
  }
}

test "a step is some actions and the messages that follow them" {
  [task] = tasks_of(
    "see Main menu\nchoose &Pay\npress down f2\ntype-amount -1.50\nsee &Pay\nsee Main menu"
  ) else panic("not one task")
  down = tui.Keystroke { key: :down }
  f2 = tui.Keystroke { key: :function(2) }
  expect task.steps == [
    Step { landmarks: [0] },
    Step {
      actions: [:choose(1, :plain), :press(down), :press(f2), :type_amount("-1.50")],
      landmarks: [1, 0],
    },
  ]
}

test "a mistake in a task is reported with its line" {
  expect task_mistake(each("", "press enter\nsee &Pay", "see &Pay\npress enter"))
    == "1: a task has to begin and end with a see line"
  expect task_mistake("see Pay") == `2: no catalog has the msgid "Pay"`
  expect task_mistake("see &Pay\npress entre\nsee &Pay") == "3: there's no key called entre"
  expect task_mistake("see &Pay\ntype-amount {each("1,50", "1.", "1.2.3", "-")}\nsee &Pay")
    == "3: expected an amount such as 1234.50"
}

test "a table line acts as a see line, and names its own step's key heading" {
  [task] = tasks_of("table &Pay\ntype a\nsee &Pay\ntype b\nsee &Pay\ntable Main menu")
    else panic("not one task")
  expect task.steps == [
    Step { landmarks: [1], key_heading: 1 },
    Step { actions: [:type_text("a")], landmarks: [1] },
    Step { actions: [:type_text("b")], landmarks: [1, 0], key_heading: 0 },
  ]
}

test "a second table in one step is a mistake" {
  expect task_mistake("table &Pay\nsee &Pay\ntable {each("&Pay", "Main menu")}")
    == "4: a step has only one table line"
  expect task_mistake("table Pay") == `2: no catalog has the msgid "Pay"`
}

test "known texts are kept as they're written, once each and in the plan's order" {
  text = "known b  #1\r\nrun x\n  known\ta \n# known c\nknown b  #1\nknown B #1\n{languages}"
  expect setup_mistake(text) == "none"
  expect Outline.parse(text).known().keys() == ["b  #1", "a", "B #1"]
}

test "a known line is a mistake if it has no text, or is under a language or a task" {
  expect setup_mistake("run x\n{each("known", "known  ")}\n{languages}") == "2: known needs a value"

  misplaced = "a known line has to come before the first language or task"
  expect setup_mistake("run x\n{languages}\nknown a") == "8: {misplaced}"
  expect task_mistake("known a\nsee &Pay") == "2: {misplaced}"
  expect task_mistake("see &Pay\nknown a{each("", "\nsee &Pay")}") == "3: {misplaced}"
}
