import exec { FakeExec, FakeStreams, Script, ScriptStep, Scripts }
import ./screen { Span }

with Exec, Scripts = FakeExec.new(), Net = FakeStreams.new()

fn started(steps: [ScriptStep], code: Int = 0) -> Session {
  Exec.register("claims", Script { steps, code })
  Session.start(Setup {}, Version { name: "de", command: ["claims"] }, ".")
}

fn top_row(screen: Screen) -> Text { screen.text_in(Span { row: 0, start: 0, end: 80 }).trim() }

fn Session.watch_for(edit self, text: Str) -> Outcome {
  @watch(true, screen => top_row(screen).contains(text))
}

test "a screen isn't taken until it has been drawn in full" {
  var session = started([:sleep(3s), :stdout("Menu"), :sleep(150ms), :stdout(" 12"), :read_to_end])
  expect session.watch_for("Menu") == :arrived
  expect top_row(session.screen()) == "Menu 12"
}

test "nor while the program says that it's still drawing" {
  var session =
    started([:stdout("\u{1b}[?2026hMenu"), :sleep(2s), :stdout(" 12\u{1b}[?2026l"), :read_to_end])
  expect session.watch_for("Menu") == :arrived
  expect top_row(session.screen()) == "Menu 12"
}

test "the screen from before a key isn't taken for the one after it" {
  var session =
    started([:stdout("Total 1"), :read_until("\r"), :sleep(3s), :stdout("\rTotal 2"), :read_to_end])
  expect session.watch_for("Total") == :arrived
  expect session.send([tui.Keystroke { key: :enter }])
  expect session.watch_for("Total") == :arrived
  expect top_row(session.screen()) == "Total 2"

  expect session.send([tui.Keystroke { key: :enter }])
  expect session.watch_for("Total") == :unresponsive
}

fn repeated(texts: [Str]) -> List<ScriptStep> {
  var steps = List<ScriptStep>()
  for index in 0..200 {
    steps.append([:stdout(texts[index % texts.size]), :sleep(70ms)])
  }

  steps
}

test "a screen that's redrawn is still, and one that keeps changing isn't" {
  var redrawn = started(repeated(["\rMenu"]))
  expect redrawn.watch_for("Menu") == :arrived
  var spinning = started(repeated(["\rMenu /", "\rMenu -"]))
  expect spinning.watch_for("Menu") == :restless
}

test "the wrong screen is given up on at the timeout" {
  var session = started([:stdout("Error"), :read_to_end])
  start = Clock.monotonic()
  expect session.watch_for("Menu") == :elsewhere
  expect 10s <= Clock.monotonic() - start < 11s
}

test "a program may end on the wanted screen, but not by crashing" {
  var clean = started([:stdout("Bye")])
  expect clean.watch_for("Bye") == :arrived
  var crashed = started([:stdout("Bye")], code: 3)
  expect crashed.watch_for("Bye") == :ended("exited with code 3")
}

test "queries are answered, and keys are sent in the mode that the program asks for" {
  var session =
    started([:stdout("\u{1b}[?1h\u{1b}[6n"), :read_until("R"), :stdout("Menu"), :read_to_end])
  expect session.watch_for("Menu") == :arrived
  keys = ["up", "A", "ä", "alt+s"].map(name => tui.Keystroke.read(name) else panic("no such key"))
  expect session.send(keys)
  expect Exec.stdin_of(0) == "\u{1b}[1;1R\u{1b}OAAä\u{1b}s"
}
