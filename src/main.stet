// sameform PLAN [--report FILE]
//
// Walks several language versions of a terminal program through the tasks in a plan, and compares
// their screens.
import cli
import io
import system
import ./catalog { BadLine }
import ./phrasebook { Language, Phrasebook }
import ./plan { Outline, Version }
import ./report
import ./results { Results }

// Walks each language version of a terminal program through the tasks in PLAN, and compares their
// screens. Exits with 1 if there are problems that PLAN doesn't list as known, or a version lost
// its way, and with 2 if it couldn't check.
data Options {
  plan: cli.File,
  report: cli.File?,  // write the screens side by side, as a web page
}

Options is cli.Cli { plan as "PLAN", report as "--report FILE" }

// The reason that the check couldn't be made or reported.
data Failure { message: Text }

fn failure_in(file: Path, mistake: BadLine) -> Failure {
  Failure { message: "{file}:{mistake.line}: {mistake.reason}" }
}

fn read_text(file: Path) -> Text {
  io.read_text(file) catch e { fail Failure { message: e.unquoted() } }
}

// The plan is its user's own script, so it may name a catalog anywhere.
fn catalog_path(version: Version, folder: system.Setting) -> Path? {
  "{folder.join_path(system.any_setting(try version.catalog))}"
}

fn load_language(version: Version, folder: system.Setting) -> Language {
  var language = Language { name: version.name, is_source: version.is_source, messages: [] }
  file = catalog_path(version, folder) else return language
  language.messages = catalog.parse(read_text(file)) catch BadLine(e) { fail failure_in(file, e) }
  language
}

fn protect_input(input: Path, options: Options) {
  output = options.report else return
  is_same = io.is_same_file(input, output.path()) catch e { fail Failure { message: e.unquoted() } }
  if is_same {
    fail Failure { message: "the report would overwrite {input}" }
  }
}

// Whether the plan has been read, and each of its tasks has been cleared by all of its versions.
spec fn has_cleared_the_plan() -> Bool {
  any Outline.setup(outline) returned setup {
    any Outline.tasks(tasks_outline, book) returned tasks {
      any Outline.exemptions(exemptions_outline, _) returned exemptions {
        any Outline.known(known_outline) returned known {
          tasks_outline == outline
            and exemptions_outline == outline
            and known_outline == outline
            and every task in tasks { results.has_cleared(setup, book, exemptions, known, task) }
        }
      }
    }
  }
}

spec fn has_met_a_problem() -> Bool {
  any Outline.exemptions(_, _) returned exemptions {
    any Outline.known(_) returned known { results.has_met_a_problem(exemptions, known) }
  }
}

fn check(options: Options) -> Results {
  claim if succeeds and result.is_accepted() { results.has_no_loss() }
  claim if succeeds {
    if result.is_accepted() { has_cleared_the_plan() } else { has_met_a_problem() }
  }

  file = options.plan.path()
  folder = options.plan.setting().parent_folder()
  text = read_text(file)
  outline = Outline.parse(text) catch e { fail failure_in(file, e) }
  setup = outline.setup() catch e { fail failure_in(file, e) }
  book = Phrasebook(setup.versions.map(version => load_language(version, folder)), setup.marker)
  tasks = outline.tasks(book) catch e { fail failure_in(file, e) }
  exemptions = outline.exemptions(book) catch e { fail failure_in(file, e) }
  known = outline.known()
  for input in [file] + setup.versions.filter_map(version => catalog_path(version, folder)) {
    protect_input(input, options)
  }

  results.check_tasks(setup, book, exemptions, known, tasks, "{folder}")
}

fn run(options: Options) -> Bool {
  // What's printed is the summary of the very results that decide whether the run passes.
  claim if succeeds {
    any check(_) returned found {
      io.printed() == found.summary().bytes and result == found.is_accepted()
    }
  }

  found = check(options)
  if options.report is some(file) {
    io.save(file.path(), report.page(found).text()) catch e {
      fail Failure { message: e.unquoted() }
    }
  }

  io.write_stdout(found.summary()) catch e {
    fail Failure { message: "the summary is incomplete: {e.text()}" }
  }

  // The totals alone would look like a pass.
  if not found.has_passed() and found.tally(found.all_problems()).others == 0 {
    io.print_error("sameform: a version that lost its way fails the run, even if that's known")
  }

  found.has_passed()
}

fn main() -> u8 {
  // Apart from --help and the like, it exits with 0 only if the whole plan was checked and passed.
  claim if result == 0 { results.has_no_loss() }
  claim if result == 0 { cli.read<Options> failed _ or has_cleared_the_plan() }

  // It exits with 1 only for a loss, or a finding that isn't known, in some task.
  claim if result == 1 { cli.read<Options> failed _ or has_met_a_problem() }

  options = cli.read<Options>("sameform") catch e { return cli.report(e) }
  has_passed = run(options) catch e {
    return io.report(2, "sameform: {system.unquoted_line(e.message)}")
  }

  if has_passed { 0 } else { 1 }
}
