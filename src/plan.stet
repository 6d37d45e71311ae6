// Reads a plan, which says how to run each version and which tasks to walk it through.
//
// Its text is parsed once, into an Outline. The setup comes out of that first, since it says where
// the catalogs are. The tasks and exemptions name messages, so they have to wait for those.
import shlex
import time
import extra/tui
import ./catalog { BadLine }
import ./figures { Format }
import ./phrasebook { EntryId, Phrasebook }

pub data Version {
  name: Text,
  command: List<Text> = [],
  environment: List<(Text, Text)> = [],
  catalog: Text? = none,
  is_source: Bool = false,
  formats: List<Format> = [],
}

// A screen counts once it hasn't changed for `quiet`.
pub data Setup {
  columns: tui.Dimension = 80,
  rows: tui.Dimension = 24,
  timeout: Duration = 10s,
  quiet: Duration = 200ms,
  marker: Char = '&',
  versions: List<Version> = [],
}

pub fn Setup.all_formats(self) -> List<Format> { @versions.flat_map(version => version.formats) }

pub type Action =
  | choose(EntryId, tui.Mods)
  | press(tui.Keystroke)
  | type_text(Text)
  | type_amount(Text)  // with a point for its decimal mark

// Some actions, and the messages on the screen that they should lead to. If that has a table,
// `key_heading` is the one over its key column.
pub data Step {
  actions: List<Action> = [],
  landmarks: List<EntryId> = [],
  key_heading: EntryId? = none,
}

pub data Task { title: Text, steps: List<Step> } where steps.size > 0

// `data` is texts that are never translated, though a catalog happens to have them. `varying` is
// messages whose figures differ from run to run, such as a new claim's number.
pub data Exemptions { data: List<Text> = [], varying: List<EntryId> = [] }

// A word, and the rest of its line.
data Line { number: Int, keyword: Text, value: Text }

fn Line.mistake(self, reason: Str) -> BadLine { BadLine { line: @number, reason } }

fn read_lines(text: Str) -> List<Line> {
  var lines = List<Line>()
  for index, raw in text.trim_prefix("\u{feff}").lines() {
    content = raw.trim()
    keyword = content.words().first() else continue
    if keyword.starts_with("#") { continue }
    line = Line { number: index + 1, keyword, value: content[keyword.size..].trim() }
    if line.value.is_empty() != (keyword == "source") {
      fail line.mistake(
        "{keyword} {if line.value.is_empty() { "needs a" } else { "takes no" }} value"
      )
    }

    lines.push(line)
  }

  lines
}

// A line that opens a section, and those that follow it.
data Section { head: Line, body: List<Line> }

// A plan's lines, before any is interpreted. `top` has those before the first section.
pub type Outline { top: List<Line>, sections: List<Section> }

pub fn Outline.parse(text: Str) -> Outline {
  var top = List<Line>(), sections = List<Section>()
  for line in read_lines(text) {
    if line.keyword is "language" | "task" {
      sections.push(Section { head: line, body: [] })
    } else if sections.is_empty() {
      top.push(line)
    } else if line.keyword == "known" {
      fail line.mistake("a known line has to come before the first language or task")
    } else {
      sections[sections.size - 1].body.push(line)
    }
  }

  Outline { top, sections }
}

fn Outline.top_lines(self, keyword: Str) -> List<Line> {
  @top.filter(line => line.keyword == keyword)
}

fn Outline.sections_of(self, keyword: Str) -> List<Section> {
  @sections.filter(section => section.head.keyword == keyword)
}

fn Line.duration(self) -> Duration {
  if time.parse_duration(@value) is some(duration) and duration > 0s { return duration }
  fail @mistake("expected a time such as 5s or 200ms")
}

fn parse_size(text: Str) -> (tui.Dimension, tui.Dimension)? {
  (columns, rows) = text.cut('x')
  (try tui.Dimension.of(try columns.to_int()), try tui.Dimension.of(try (try rows).to_int()))
}

fn Version.apply(edit self, line: Line) {
  match line.keyword {
    "run" => @command = shlex.split(line.value) else fail line.mistake("a quote isn't closed")
    "env" => {
      (name, some(value)) = line.value.cut('=') else fail line.mistake("expected NAME=VALUE")
      @environment.retain(variable => variable.0 != name)
      @environment.push((name, value))
    }
    "catalog" => {
      if @catalog is not none { fail line.mistake("a language has only one catalog") }
      @catalog = line.value
    }
    "source" => @is_source = true
    "amounts" => @formats.push(
      Format.from_sample(line.value)
        else fail line.mistake("expected 1234.50 as this language writes it, such as 1'234.50")
    )
    else => fail line.mistake("a language has no setting called {line.keyword}")
  }
}

// `common` collects the lines that apply to every language.
fn Setup.apply(edit self, edit common: Version, line: Line) {
  match line.keyword {
    "screen" => (@columns, @rows) =
      parse_size(line.value) else fail line.mistake("expected a size such as 80x24")
    "timeout" => @timeout = line.duration()
    "quiet" => @quiet = line.duration()
    "marker" => {
      [marker] = line.value.char_list() else fail line.mistake("expected one character")
      @marker = marker
    }
    "data" | "varies" => {}  // These are for Outline.exemptions.
    "known" => {}            // This is for Outline.known.
    "run" | "env" => common.apply(line)
    else => fail line.mistake("a plan has no setting called {line.keyword}")
  }
}

fn Version.lack(self) -> Str? {
  if @command.is_empty() { return "a run line" }
  if @catalog is none and not @is_source { return "a catalog line" }
  if @formats.is_empty() { return "an amounts line" }
  none
}

pub fn Outline.setup(self) -> Setup {
  claim if succeeds { result.versions.size >= 2 }

  var setup = Setup {}, common = Version { name: "" }
  for line in @top { setup.apply(edit common, line) }
  if setup.quiet >= setup.timeout {
    fail BadLine { line: 1, reason: "timeout has to be longer than quiet" }
  }

  for section in @sections_of("language") {
    head = section.head
    var version = Version { ..common, name: head.value }
    for line in section.body { version.apply(line) }
    if version.lack() is some(what) { fail head.mistake("{version.name} needs {what}") }
    for other in setup.versions {
      if other.name == version.name { fail head.mistake("{version.name} is listed twice") }
      if other.is_source and version.is_source {
        fail head.mistake("{other.name} is already the source")
      }
    }

    setup.versions.push(version)
  }

  if setup.versions.size < 2 {
    fail BadLine { line: 1, reason: "a plan needs two languages or more" }
  }

  setup
}

fn Line.entry(self, book: Phrasebook) -> EntryId {
  book.find(@value) else fail @mistake("no catalog has the msgid \"{@value}\"")
}

fn is_plain_amount(text: Str) -> Bool {
  parts = text.trim_prefix("-").split('.').list()
  parts.size <= 2
    and parts.all(part => not part.is_empty() and part.bytes.all(byte => byte.is_digit()))
}

fn Line.actions(self, book: Phrasebook) -> List<Action> {
  match @keyword {
    "choose" => [:choose(@entry(book), :plain)]
    "choose-alt" => [:choose(@entry(book), :alt)]
    "press" => @value.words().map(name => {
      Action.press(tui.Keystroke.read(name) else fail @mistake("there's no key called {name}"))
    })
    "type" => [:type_text(@value)]
    "type-amount" if is_plain_amount(@value) => [:type_amount(@value)]
    "type-amount" => fail @mistake("expected an amount such as 1234.50")
    else => fail @mistake("a task has no action called {@keyword}")
  }
}

fn Line.is_landmark(self) -> Bool { @keyword is "see" | "table" }

fn Section.task(self, book: Phrasebook) -> Task {
  // Keys are only safe to send to a screen that's known, and a step only ends at one.
  if @body.first()?.is_landmark() != true or @body.last()?.is_landmark() != true {
    fail @head.mistake("a task has to begin and end with a see line")
  }

  var steps = List<Step>(), step = Step {}
  for line in @body {
    if line.keyword == "table" {
      if step.key_heading is not none { fail line.mistake("a step has only one table line") }
      step.key_heading = line.entry(book)
    }

    if line.is_landmark() {
      step.landmarks.push(line.entry(book))
    } else {
      if not step.landmarks.is_empty() { steps.push(replace(edit step, Step {})) }
      step.actions.append(line.actions(book))
    }
  }

  Task { title: @head.value, steps: steps + [step] }
}

pub fn Outline.tasks(self, book: Phrasebook) -> List<Task> {
  // A plan with nothing to check would always pass.
  claim if succeeds { result.size > 0 }

  sections = @sections_of("task")
  if sections.is_empty() { fail BadLine { line: 1, reason: "a plan needs a task" } }
  sections.map(section => section.task(book))
}

pub fn Outline.exemptions(self, book: Phrasebook) -> Exemptions {
  Exemptions {
    data: @top_lines("data").map(line => line.value),
    varying: @top_lines("varies").map(line => line.entry(book)),
  }
}

// The printed lines of the problems that the plan accepts, in its order.
pub fn Outline.known(self) -> Set<Text> { Set.of(@top_lines("known").map(line => line.value)) }
