// The page for translators, which has each step's screens side by side with their findings marked.
import markup
import ./findings { Finding }
import ./phrasebook { LanguageId }
import ./results { Results, StepResult, Tally, finding_line, loss_line }
import ./screen { Cell, Screen, Span }

const style: Html = embed "style.html"

// A program's own colors are left out, so that the only colors are the findings'.
fn classes_of(cell: Cell, place: Span, found: [Finding]) -> Text {
  var classes = List<Str>()
  if cell.style.bold { classes.push("bold") }
  if cell.style.underline { classes.push("underline") }
  if cell.style.reverse { classes.push("reverse") }
  for finding in found {
    if finding.spans.any(span => span.contains(place)) { classes.push_unique(finding.kind.name) }
  }

  classes.join(" ")
}

fn screen_html(screen: Screen, found: [Finding]) -> Html {
  var parts = List<Html>()
  for row, cells in screen.rows {
    drawn = List.filled_by(cells.size, column => {
      cell = cells[column]

      // A narrow space would shift the rest of its row in many fonts, and fake a broken border.
      text: Text = if cell.char.is_space() { " " } else { cell.text }
      (classes_of(cell, Span.of_cell(row, column), found), text)
    })

    for run in drawn.chunks_by(cell => cell.0) {
      classes = run[0].0
      text = run.map(cell => cell.1).join("")
      parts.push(
        if classes.is_empty() { "{text}" } else { "<span class=\"{classes}\">{text}</span>" }
      )
    }

    parts.push("\n")
  }

  "<pre>\n{parts}</pre>"
}

fn version_html(results: Results, step: StepResult, language: LanguageId) -> Html {
  name = results.languages[language]
  found = step.findings.filter(finding => finding.language == language)
  var notes = List<Html>()
  for finding in found {
    text = "{finding.text}{results.suffix(finding_line(name, finding))}"
    notes.push("<li><b class=\"{finding.kind.name}\">{finding.kind.title}</b> {text}</li>")
  }

  var shown: Html = ""
  match step.standings[language] {
    :arrived(screen) => shown = screen_html(screen, found)
    :lost(loss) => {
      if loss.screen is some(screen) { shown = screen_html(screen, []) }
      reason = "{loss.reason}{results.suffix(loss_line(name, loss))}"
      notes.push("<li><b class=\"lost\">lost its way</b> {reason}. It wasn't compared.</li>")
    }
    :stopped => notes.push("<li class=\"stopped\">It stopped at an earlier step.</li>")
  }

  "<figure><figcaption>{name}</figcaption>{shown}<ul>{notes}</ul></figure>\n"
}

// A step starts out folded if it has nothing that fails the run.
fn step_html(results: Results, step: StepResult, number: Int) -> Html {
  versions =
    List.filled_by(results.languages.size, language => version_html(results, step, language))
  tally = results.tally(results.problems_at(step))
  """
    <details open={tally.others > 0 or step.has_loss()}>
    <summary>Step {number}: {step.title} <small>{tally.text()}</small></summary>
    <div class="screens">{versions}</div>
    </details>

    """
}

fn tally_html(tally: Tally, is_lost: Bool) -> Html {
  if tally.others > 0 or is_lost { return "<td class=\"bad\">{tally.text()}</td>" }
  if tally.known > 0 { "<td>{tally.text()}</td>" } else { "<td>fine</td>" }
}

// The counts alone would look like a pass if every loss is known.
fn failure_html(results: Results) -> Html {
  if results.has_passed() { return "" }
  var losses = List<Html>()
  for task in results.tasks {
    for language, name in results.languages {
      step = task.loss_of(language) else continue
      losses.push("<br>{name} lost its way in {task.title}, step {step + 1}.")
    }
  }

  "<p class=\"bad\">The run failed.{losses}</p>\n"
}

fn overview_html(results: Results) -> Html {
  var headings = List<Html>(), rows = List<Html>()
  for name in results.languages { headings.push("<th>{name}</th>") }
  for index, task in results.tasks {
    var cells = List<Html>()
    for language in 0..results.languages.size {
      tally = results.tally(results.problems_in(task, language))
      cells.push(tally_html(tally, is_lost: task.loss_of(language) is not none))
    }

    rows.push("<tr><th><a href=\"#task-{index + 1}\">{task.title}</a></th>{cells}</tr>\n")
  }

  "{failure_html(results)}<table><tr><th>Task</th>{headings}</tr>\n{rows}</table>"
}

fn not_found_html(texts: [Text]) -> Html {
  if texts.is_empty() { return "" }
  var items = List<Html>()
  for text in texts { items.push("<li>{text}</li>\n") }
  "\n<h2>Known, but not found</h2>\n<ul>{items}</ul>"
}

pub fn page(results: Results) -> Html {
  var sections = List<Html>()
  for index, task in results.tasks {
    sections.push("<h2 id=\"task-{index + 1}\">{task.title}</h2>\n")
    for number, step in task.steps { sections.push(step_html(results, step, number + 1)) }
  }

  title = "The same screens in {results.languages.join(", ")}"
  """
    <!doctype html>
    <html lang="en">
    <meta charset="utf-8">
    <title>{title}</title>
    {style}
    <h1>{title}</h1>
    {overview_html(results)}{not_found_html(results.not_found())}
    {sections}
    </html>

    """
}
