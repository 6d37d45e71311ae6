// Everything that a run found, by task and step.
import printf
import ./comparing
import ./findings { Finding }
import ./phrasebook { LanguageId, Phrasebook }
import ./plan { Exemptions, Setup, Step, Task }
import ./screen { Screen }
import ./walking { Loss, Walk }

// How one version stood at a step. It's `stopped` if it lost its way at an earlier one.
pub type Standing = arrived(Screen) | lost(Loss) | stopped

pub data StepResult { title: Text, standings: List<Standing>, findings: List<Finding> }
pub data TaskResult { title: Text, steps: List<StepResult> }

// `known` is the lines of the problems that the plan accepts.
pub data Results { languages: List<Text>, tasks: List<TaskResult>, known: Set<Text> }

// A problem's line as it's printed, without its indent. It's known if the plan has just this text.
fn problem_line(name: Str, title: Str, text: Str) -> Text {
  printf.replace_control_chars("{name} {title}: {text}")
}

pub fn loss_line(name: Str, loss: Loss) -> Text { problem_line(name, "lost its way", loss.reason) }

pub fn finding_line(name: Str, finding: Finding) -> Text {
  problem_line(name, finding.kind.title, finding.text)
}

spec fn are_known(found: [Finding], languages: [Text], known: Set<Text>) -> Bool {
  opaque

  every finding in found {
    languages.get(finding.language) is some(name) and known.has(finding_line(name, finding))
  }
}

fn standing_at(walk: Walk, step: Size) -> Standing {
  if walk.screens.get(step) is some(screen) { return :arrived(screen) }
  if step == walk.screens.size and walk.loss is some(loss) { :lost(loss) } else { :stopped }
}

// Whether a result shows each version with the screen that it had at this step, or as lost at the
// first step that it didn't reach.
spec fn stands_for(reported: StepResult, walks: [Walk], step: Int) -> Bool {
  reported.standings.size == walks.size and every language, walk in walks {
    match reported.standings[language] {
      :arrived(screen) => walk.screens.get(step) == screen
      :lost(loss) => step == walk.screens.size and walk.loss == loss
      :stopped => step > walk.screens.size or (step == walk.screens.size and walk.loss is none)
    }
  }
}

// Whether a result shows every version at every step, with no finding that isn't known.
spec fn TaskResult.is_accepted(self, languages: [Text], known: Set<Text>) -> Bool {
  every step in @steps {
    are_known(step.findings, languages, known)
      and every standing in step.standings { standing is :arrived(_) }
  }
}

pub spec fn Results.is_accepted(self) -> Bool {
  every task in @tasks { task.is_accepted(@languages, @known) }
}

// Whether every version reached every step of a task, and all that was found there is known.
spec fn went_well(
  setup: Setup,
  book: Phrasebook,
  exemptions: Exemptions,
  known: Set<Text>,
  task: Task,
  walks: [Walk],
) -> Bool {
  opaque

  every step in 0..task.steps.size {
    found = comparing.compare(
      book,
      walking.views_at(setup, book, walks, step),
      exemptions,
      task.steps[step].key_heading,
    )

    are_known(found, book.languages, known) and every walk in walks { step < walk.screens.size }
  }
}

fn title_of(book: Phrasebook, step: Step) -> Text {
  step.landmarks.map(entry => book.entries[entry].name).join(", ")
}

pub fn judge(
  setup: Setup,
  book: Phrasebook,
  exemptions: Exemptions,
  task: Task,
  walks: [Walk],
) -> TaskResult {
  // Every step is reported, in order, with a standing for every version.
  claim result.title == task.title and result.steps.size == task.steps.size
  claim every step, reported in result.steps { stands_for(reported, walks, step) }

  // A step's findings come from comparing the screens of that step, and no others.
  claim every step, reported in result.steps {
    reported.findings == comparing.compare(
      book,
      walking.views_at(setup, book, walks, step),
      exemptions,
      task.steps[step].key_heading,
    )
  }

  // It's headed by the messages that were waited for at that step.
  claim every step, reported in result.steps { reported.title == title_of(book, task.steps[step]) }

  // It passes just when the walks went well, whichever problems are known.
  claim every known: Set<Text> {
    result.is_accepted(book.languages, known)
      == went_well(setup, book, exemptions, known, task, walks)
  }

  steps = List.filled_by(task.steps.size, step => StepResult {
    title: title_of(book, task.steps[step]),
    standings: walks.map(walk => standing_at(walk, step)),
    findings: comparing.compare(
      book,
      walking.views_at(setup, book, walks, step),
      exemptions,
      task.steps[step].key_heading,
    ),
  })

  TaskResult { title: task.title, steps }
}

// Whether every version has got to the end of each task that it was walked through.
pub spec fn has_no_loss() -> Bool {
  every walking.walk_all(_, _, _, _) returned walks {
    every walk in walks { walk.loss is none }
  }
}

// Whether this task has been walked by all the versions, and went well.
pub spec fn has_cleared(
  setup: Setup,
  book: Phrasebook,
  exemptions: Exemptions,
  known: Set<Text>,
  task: Task,
) -> Bool {
  any walking.walk_all(_, _, walked, _) returned walks {
    walked == task
      and walks.size == setup.versions.size
      and went_well(setup, book, exemptions, known, task, walks)
  }
}

pub spec fn has_met_a_problem(exemptions: Exemptions, known: Set<Text>) -> Bool {
  any walking.walk_all(setup, book, task, _) returned walks {
    not went_well(setup, book, exemptions, known, task, walks)
  }
}

// Walks and judges the tasks, one after another.
pub fn check_tasks(
  setup: Setup,
  book: Phrasebook,
  exemptions: Exemptions,
  known: Set<Text>,
  tasks: [Task],
  folder: Path,
) -> Results {
  // Each task's result is the judgment of that task's own walks.
  claim result.tasks.size == tasks.size
  claim every index, task in tasks {
    any walking.walk_all(_, _, walked, _) returned walks {
      walked == task and result.tasks[index] == judge(setup, book, exemptions, task, walks)
    }
  }

  claim if result.is_accepted() { has_no_loss() }
  claim if result.is_accepted() {
    every task in tasks { has_cleared(setup, book, exemptions, known, task) }
  } else {
    has_met_a_problem(exemptions, known)
  }

  Results {
    languages: book.languages,
    tasks: tasks.map(task => {
      judge(setup, book, exemptions, task, walking.walk_all(setup, book, task, folder))
    }),
    known,
  }
}

fn all_known(found: [Finding], languages: [Text], known: Set<Text>) -> Bool {
  claim result == are_known(found, languages, known)

  found.all(finding => known.has(finding_line(languages[finding.language], finding)))
}

pub fn StepResult.has_loss(self) -> Bool { @standings.any(standing => standing is :lost(_)) }

// The position of the step where a version lost its way, if it did.
pub fn TaskResult.loss_of(self, language: LanguageId) -> Int? {
  @steps.find_where(step => step.standings[language] is :lost(_))
}

fn StepResult.is_reached_by_all(self) -> Bool {
  @standings.all(standing => standing is :arrived(_))
}

// Even a known loss doesn't pass, since the steps from there on weren't checked.
fn StepResult.passes(self, languages: [Text], known: Set<Text>) -> Bool {
  @is_reached_by_all() and all_known(@findings, languages, known)
}

fn TaskResult.passes(self, languages: [Text], known: Set<Text>) -> Bool {
  @steps.all(step => step.passes(languages, known))
}

pub fn Results.has_passed(self) -> Bool {
  // A run passes just when every version reached every step, and all that was found there is known.
  claim result == @is_accepted()

  @tasks.all(task => task.passes(@languages, @known))
}

// The lines of one language's problems at a step: that it lost its way there, and its findings.
pub fn Results.problems(self, step: StepResult, language: LanguageId) -> List<Text> {
  // None is left out, whether it's known or not.
  claim every finding in step.findings {
    if finding.language == language { result.has(finding_line(@languages[language], finding)) }
  }

  claim if step.standings[language] is :lost(loss) {
    result.has(loss_line(@languages[language], loss))
  }

  name = @languages[language]
  var lines = List<Text>()
  if step.standings[language] is :lost(loss) { lines.push(loss_line(name, loss)) }
  for finding in step.findings {
    if finding.language == language { lines.push(finding_line(name, finding)) }
  }

  lines
}

pub fn Results.problems_at(self, step: StepResult) -> List<Text> {
  List.filled_by(@languages.size, language => @problems(step, language)).join([])
}

pub fn Results.problems_in(self, task: TaskResult, language: LanguageId) -> List<Text> {
  task.steps.flat_map(step => @problems(step, language))
}

// What's added to the end of a problem's line.
pub fn Results.suffix(self, problem: Str) -> Str {
  if @known.has(problem) { " (known)" } else { "" }
}

// How many of some problems are known, and how many aren't.
pub data Tally { known: Int, others: Int }

pub fn Results.tally(self, problems: [Text]) -> Tally {
  known = problems.count(problem => @known.has(problem))
  Tally { known, others: problems.size - known }
}

pub fn Tally.text(self) -> Text {
  others = @others.with_noun("problem", "problems")
  if @known == 0 { others } else { "{others}, {@known} known" }
}

pub fn Results.all_problems(self) -> List<Text> {
  @tasks.flat_map(task => task.steps.flat_map(step => @problems_at(step)))
}

// The known texts that match no problem, in the plan's order.
pub fn Results.not_found(self) -> List<Text> {
  // A text that's still needed is never offered for removal, and any other is.
  claim every text in result { @known.has(text) and not @all_problems().has(text) }
  claim every text in @known { result.has(text) or @all_problems().has(text) }

  found = Set.of(@all_problems())
  @known.keys().filter(text => not found.has(text))
}

// A line for each problem under a heading for its step, then the known texts that weren't found,
// and then each language's total.
pub fn Results.summary(self) -> Text {
  var lines = List<Text>()
  for task in @tasks {
    for index, step in task.steps {
      problems = @problems_at(step)
      if problems.is_empty() { continue }
      lines.push("{task.title}, step {index + 1} ({step.title})")
      lines.append(problems.map(problem => "  {problem}{@suffix(problem)}") + [""])
    }
  }

  stale = @not_found().map(text => "known, but not found: {text}")
  if not stale.is_empty() { lines.append(stale + [""]) }

  for language, name in @languages {
    total = @tally(@tasks.flat_map(task => @problems_in(task, language)))
    lines.push("{name}: {total.text()}")
  }

  lines.map(line => "{printf.replace_control_chars(line)}\n").join("")
}
