// One running copy of a version, on a pseudo-terminal of its own.
import exec
import net
import system
import tasks
import extra/tui
import ./plan { Setup, Version }
import ./screen { Screen }

// Dropping a Session kills its program, and every process that the program started.
pub type Session {
  child: exec.Child,
  terminal: net.ConnId,
  pane: tui.Pane,
  timeout: Duration,
  quiet: Duration,
  shown: List<List<tui.Run>>,
  still_since: MonotonicTime,
  pub readonly has_responded: Bool = false,  // whether the screen has changed since the last key
}

pub data NotStarted { reason: Text }

// How a wait ended. Each case but `arrived` means that the screen can't be trusted.
pub type Outcome = arrived | elsewhere | unresponsive | restless | ended(Text)

// This is the terminal that a tui.Pane imitates.
const terminal_type = "xterm-256color"

// The plan is its user's own script, so it may choose any program and any variables.
pub fn Session.start(setup: Setup, version: Version, folder: Path) -> Session {
  var env = version.environment.map(((name, value)) => {
    exec.Variable { name: system.any_setting(name), value }
  })

  if not version.environment.any(variable => variable.0 == "TERM") {
    env.push(exec.Variable { name: "TERM", value: terminal_type })
  }

  options = exec.Start {
    input: :terminal,
    output: :terminal,
    error: :terminal,
    rows: setup.rows,
    columns: setup.columns,
    folder,
    env,
    // Curses prefers these to the real size.
    settings: [exec.unset("COLUMNS"), exec.unset("LINES")],
    group: :tree(0s),
  }

  program = version.command[0]
  child = match exec.start(exec.any_program(program, version.command[1..]), options) {
    :started(started) => started
    :not_runnable => fail NotStarted { reason: "{program} can't be run" }
    :failed(cause) => fail NotStarted { reason: "{program} didn't start: {cause}" }
  }

  terminal = Exec.stream(child, :input) else panic("the input is a terminal")
  pane = tui.Pane.new(setup.columns, setup.rows, 0)
  shown = pane.frame(0).runs()
  (timeout, quiet) = (setup.timeout, setup.quiet)
  Session { child, terminal, pane, timeout, quiet, shown, still_since: Clock.monotonic() }
}

pub fn Session.screen(self) -> Screen { Screen.of_pane(@pane) }

// Returns false if the program didn't take the keys.
pub fn Session.send(edit self, keys: [tui.Keystroke]) -> Bool {
  claim not @has_responded

  bytes = keys.flat_map(stroke => @pane.encode_event(:key(stroke.key, stroke.mods), 0, 0))
  is_sent = tasks.limit_waits(@timeout, () => Net.write(@terminal, bytes)) is :sent
  @has_responded = false
  @still_since = Clock.monotonic()
  is_sent
}

type Output = changed | unchanged | closed

// Waits for some output, and always looks for it at least once.
fn Session.read(edit self, until: MonotonicTime, deadline: MonotonicTime) -> Output {
  // A program that prints without a pause mustn't keep the other versions from being read.
  if not tasks.yield_now() { return :closed }
  var bytes = List<u8>()
  limit = max(until - Clock.monotonic(), 1ms)
  match tasks.limit_waits(limit, () => Net.read(@terminal, edit bytes, 4096)) {
    :ok(_) => {}
    :timed_out | :canceled => return :unchanged
    :closed | :malformed => return :closed
  }

  // A program that doesn't take the replies to its own queries is left to run out of time.
  replies = @pane.push(bytes)
  if not replies.is_empty() {
    _ = tasks.limit_waits(deadline - Clock.monotonic(), () => Net.write(@terminal, replies))
  }

  shown = @pane.frame(0).runs()
  if shown == @shown { return :unchanged }
  @shown = shown
  @has_responded = true
  @still_since = Clock.monotonic()
  :changed
}

// Waits until the screen is still and is the wanted one. With `needs_response`, a screen that
// hasn't changed since the last key won't do, since it belongs to the step before.
pub fn Session.watch(edit self, needs_response: Bool, is_wanted: fn(Screen) -> Bool) -> Outcome {
  claim if result is :arrived {
    is_wanted(@screen()) and (@has_responded or not needs_response)
  }

  deadline = Clock.monotonic() + @timeout
  var is_rejected = false
  loop {
    // Stillness is judged by when a read began, so output that's waiting is never overlooked.
    began = Clock.monotonic()
    still_at = @still_since + @quiet
    is_pending = not is_rejected and not @pane.is_updating()
    output = @read(if is_pending { min(still_at, deadline) } else { deadline }, deadline)
    is_fresh = @has_responded or not needs_response
    match output {
      :closed => return @ending(is_fresh and is_wanted(@screen()))
      :changed => is_rejected = false
      :unchanged => if is_pending and began >= still_at and not @pane.is_updating() {
        if is_fresh and is_wanted(@screen()) { return :arrived }
        is_rejected = true
      }
    }

    if began >= deadline {
      return if not is_fresh { :unresponsive } else if is_rejected { :elsewhere } else { :restless }
    }
  }
}

// A task may end with the program's last words, but not with a crash.
fn Session.ending(edit self, is_wanted: Bool) -> Outcome {
  match tasks.limit_waits(@timeout, () => exec.wait_for_end(@child)) {
    :exited(0) if is_wanted => :arrived
    :exited(code) => :ended("exited with code {code}")
    :killed(signal) => :ended("was killed by signal {signal}")
    :gone => :ended("had already ended")
    :timed_out => :ended("closed its terminal")
  }
}

// Hangs up, as closing a terminal's window would, and kills whatever is left a second later.
pub fn Session.finish(take self) { _ = exec.stop(@child, :hup, 1s) }
