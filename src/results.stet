// Everything that a run found, by task and step.
import printf
import ./comparing
import ./findings { Finding }
import ./phrasebook { LanguageId, Phrasebook }
import ./plan { Exemptions, Setup, Step, Task }
import ./screen { Screen }
import ./walking { Loss, Walk }

// How one version stood at a step. It's `stopped` if it lost its way at an earlier one.
pub type Standing = arrived(Screen) | lost(Loss) | stopped

pub data StepResult { title: Text, standings: List<Standing>, findings: List<Finding> }
pub data TaskResult { title: Text, steps: List<StepResult> }
pub data Results { languages: List<Text>, tasks: List<TaskResult> }

fn standing_at(walk: Walk, step: Size) -> Standing {
  if walk.screens.get(step) is some(screen) { return :arrived(screen) }
  if step == walk.screens.size and walk.loss is some(loss) { :lost(loss) } else { :stopped }
}

// Whether a result shows each version with the screen that it had at this step, or as lost at the
// first step that it didn't reach.
spec fn stands_for(reported: StepResult, walks: [Walk], step: Int) -> Bool {
  reported.standings.size == walks.size and every language, walk in walks {
    match reported.standings[language] {
      :arrived(screen) => walk.screens.get(step) == screen
      :lost(loss) => step == walk.screens.size and walk.loss == loss
      :stopped => step > walk.screens.size or (step == walk.screens.size and walk.loss is none)
    }
  }
}

// Whether every version reached every step of a task, and nothing was found on their screens.
spec fn went_well(
  setup: Setup,
  book: Phrasebook,
  exemptions: Exemptions,
  task: Task,
  walks: [Walk],
) -> Bool {
  opaque

  every step in 0..task.steps.size {
    comparing.compare(
      book,
      walking.views_at(setup, walks, step),
      exemptions,
      task.steps[step].key_heading,
    ).size == 0 and every walk in walks { step < walk.screens.size }
  }
}

fn title_of(book: Phrasebook, step: Step) -> Text {
  step.landmarks.map(entry => book.entries[entry].name).join(", ")
}

pub fn judge(
  setup: Setup,
  book: Phrasebook,
  exemptions: Exemptions,
  task: Task,
  walks: [Walk],
) -> TaskResult {
  // Every step is reported, in order, with a standing for every version.
  claim result.title == task.title and result.steps.size == task.steps.size
  claim every step, reported in result.steps { stands_for(reported, walks, step) }

  // A step's findings come from comparing the screens of that step, and no others.
  claim every step, reported in result.steps {
    reported.findings == comparing.compare(
      book,
      walking.views_at(setup, walks, step),
      exemptions,
      task.steps[step].key_heading,
    )
  }

  // It's headed by the messages that were waited for at that step.
  claim every step, reported in result.steps { reported.title == title_of(book, task.steps[step]) }

  // It's clean just when the walks were.
  claim result.is_clean() == went_well(setup, book, exemptions, task, walks)

  steps = List.filled_by(task.steps.size, step => StepResult {
    title: title_of(book, task.steps[step]),
    standings: walks.map(walk => standing_at(walk, step)),
    findings: comparing.compare(
      book,
      walking.views_at(setup, walks, step),
      exemptions,
      task.steps[step].key_heading,
    ),
  })

  TaskResult { title: task.title, steps }
}

// Whether every version has got to the end of each task that it was walked through.
pub spec fn has_no_loss() -> Bool {
  every walking.walk_all(_, _, _, _) returned walks {
    every walk in walks { walk.loss is none }
  }
}

// Whether this task has been walked by all the versions, and went well.
pub spec fn has_cleared(
  setup: Setup,
  book: Phrasebook,
  exemptions: Exemptions,
  task: Task,
) -> Bool {
  any walking.walk_all(_, _, walked, _) returned walks {
    walked == task
      and walks.size == setup.versions.size
      and went_well(setup, book, exemptions, task, walks)
  }
}

pub spec fn has_met_a_problem(exemptions: Exemptions) -> Bool {
  any walking.walk_all(setup, book, task, _) returned walks {
    not went_well(setup, book, exemptions, task, walks)
  }
}

// Walks and judges the tasks, one after another.
pub fn check_tasks(
  setup: Setup,
  book: Phrasebook,
  exemptions: Exemptions,
  tasks: [Task],
  folder: Path,
) -> Results {
  // Each task's result is the judgment of that task's own walks.
  claim result.tasks.size == tasks.size
  claim every index, task in tasks {
    any walking.walk_all(_, _, walked, _) returned walks {
      walked == task and result.tasks[index] == judge(setup, book, exemptions, task, walks)
    }
  }

  claim if result.has_passed() { has_no_loss() }
  claim if result.has_passed() {
    every task in tasks { has_cleared(setup, book, exemptions, task) }
  } else {
    has_met_a_problem(exemptions)
  }

  Results {
    languages: book.languages,
    tasks: tasks.map(task => {
      judge(setup, book, exemptions, task, walking.walk_all(setup, book, task, folder))
    }),
  }
}

pub fn StepResult.is_clean(self) -> Bool {
  @findings.is_empty() and @standings.all(standing => standing is :arrived(_))
}

pub fn TaskResult.is_clean(self) -> Bool { @steps.all(step => step.is_clean()) }

pub fn Results.has_passed(self) -> Bool {
  // A run passes just when every version reached every step, and nothing was found there.
  claim result == every task in @tasks {
    every step in task.steps {
      step.findings.size == 0 and every standing in step.standings { standing is :arrived(_) }
    }
  }

  @tasks.all(task => task.is_clean())
}

// The findings for one language at this step, and one more if it lost its way here.
pub fn StepResult.problem_count(self, language: LanguageId) -> Int {
  lost = if @standings[language] is :lost(_) { 1 } else { 0 }
  lost + @findings.count(finding => finding.language == language)
}

pub fn Results.problem_count(self, language: LanguageId) -> Int {
  @tasks.sum(task => task.steps.sum(step => step.problem_count(language)))
}

// A line for each problem under a heading for its step, and then each language's total.
pub fn Results.summary(self) -> Text {
  var lines = List<Text>()
  for task in @tasks {
    for index, step in task.steps {
      var problems = List<Text>()
      for language, name in @languages {
        if step.standings[language] is :lost(loss) {
          problems.push("  {name} lost its way: {loss.reason}")
        }

        for finding in step.findings.filter(each_one => each_one.language == language) {
          problems.push("  {name} {finding.kind.title}: {finding.text}")
        }
      }

      if problems.is_empty() { continue }
      lines.push("{task.title}, step {index + 1} ({step.title})")
      lines.append(problems + [""])
    }
  }

  for language, name in @languages {
    lines.push("{name}: {@problem_count(language).with_noun("problem", "problems")}")
  }

  lines.map(line => "{printf.replace_control_chars(line)}\n").join("")
}
