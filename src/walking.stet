// Walks the versions through a task. Each goes at its own pace, so none can hold up another.
import tasks
import extra/tui
import ./figures
import ./menus
import ./phrasebook { EntryId, LanguageId, Phrasebook }
import ./plan { Action, Setup, Step, Task }
import ./screen { Screen }
import ./session { NotStarted, Outcome, Session }
import ./tracing
import ./view { View }

// Why a version lost its way, and what it showed then, if it started at all.
pub data Loss { reason: Text, screen: Screen? }

// `screens` has one for each step that the version reached. If it got lost, that was at the next.
pub data Walk { screens: List<Screen>, loss: Loss? }

data Lost { reason: Text }

pub fn view_of(setup: Setup, book: Phrasebook, language: LanguageId, screen: Screen) -> View {
  claim result.language == language and result.screen == screen

  // Its figures are read from that screen, by that language's formats first.
  claim result.notation.own == setup.versions[language].formats
  claim result.notation.others == setup.all_formats()
  claim result.notation.acronyms == book.acronyms
  claim result.figures_by_row == result.notation.figures_on(screen)
  claim figures.are_read_from(result.figures_by_row, screen, result.notation)

  notation = figures.Notation {
    own: setup.versions[language].formats,
    others: setup.all_formats(),
    acronyms: book.acronyms,
  }

  View { language, screen, notation, figures_by_row: notation.figures_on(screen) }
}

// Leads one version.
type Guide { setup: read Setup, book: read Phrasebook, language: LanguageId }

fn Guide.name(self, entry: EntryId) -> Text { "\"{@book.entries[entry].name}\"" }

fn Guide.absent(self, screen: Screen, entries: [EntryId]) -> List<EntryId> {
  claim result.is_empty() == every entry in entries {
    tracing.shows(@book, view_of(@setup, @book, @language, screen), entry)
  }

  tracing.absent(@book, view_of(@setup, @book, @language, screen), entries)
}

// Waits for a still screen that has all of these entries, and fails if none comes.
fn Guide.reach(self, edit session: Session, entries: [EntryId], needs_response: Bool) {
  claim if succeeds { last Session.watch returned :arrived }
  claim if succeeds { @absent(session.screen(), entries).is_empty() }
  claim if succeeds and needs_response { session.has_responded }

  outcome = session.watch(needs_response, screen => @absent(screen, entries).is_empty())
  reason = match outcome {
    :arrived => return
    :elsewhere => {
      names = @absent(session.screen(), entries).map(entry => @name(entry))
      "{names.join(" and ")} didn't appear within {@setup.timeout}"
    }
    :unresponsive => "the screen didn't change within {@setup.timeout} of the step's last key"
    :restless => "the screen was still changing after {@setup.timeout}"
    :ended(how) => "the program {how}"
  }

  fail Lost { reason }
}

fn typed(text: Str) -> List<tui.Keystroke> {
  text.char_list().map(char => tui.Keystroke { key: if char == '\t' { :tab } else { :char(char) } })
}

fn Guide.keys_for(self, action: Action, screen: Screen) -> List<tui.Keystroke> {
  // A menu item gets just the key that was found for it on this screen, or else nothing.
  claim if action is :choose(entry, mods) {
    match menus.choose(@book, view_of(@setup, @book, @language, screen), entry) {
      :key(key) => succeeds and result == [tui.Keystroke { key: :char(key), mods }]
      :no_shortcut | :shared(_, _) => fails
    }
  }

  match action {
    :press(stroke) => [stroke]
    :type_text(text) => typed(text)
    :type_amount(amount) =>
      typed(amount.replace(".", "{@setup.versions[@language].formats[0].decimal_mark}"))
    :choose(entry, mods) => match menus.choose(
      @book,
      view_of(@setup, @book, @language, screen),
      entry,
    ) {
      :key(key) => [tui.Keystroke { key: :char(key), mods }]
      :no_shortcut => fail Lost { reason: "{@name(entry)} has no shortcut in this language" }
      :shared(item, rival) => fail Lost {
        reason: "can't choose \"{item.text}\", since \"{rival.text}\" has the key {item.key} too",
      }
    }
  }
}

// Returns the screen that the step leads to.
fn Guide.take_step(self, edit session: Session, step: Step) -> Screen {
  claim if succeeds { @absent(result, step.landmarks).is_empty() }

  // The screen has changed since the step's last key, so it isn't left over from the step before.
  claim if succeeds { session.has_responded and result == session.screen() }
  claim if succeeds {
    last Session.watch(_, needs_response, _) returned :arrived and needs_response
  }

  for index, action in step.actions {
    // The first action follows a screen that has only just settled.
    if action is :choose(entry, _) {
      @reach(edit session, [entry], false)
    } else if index > 0 {
      @reach(edit session, [], false)
    }

    if not session.send(@keys_for(action, session.screen())) {
      fail Lost { reason: "the program stopped taking keys" }
    }
  }

  @reach(edit session, step.landmarks, true)
  session.screen()
}

fn Guide.walk(self, task: Task, folder: Path) -> Walk {
  // A version has either reached every step, or is said to have lost its way at one of them.
  claim result.screens.size <= task.steps.size
  claim (result.screens.size < task.steps.size) == (result.loss is not none)

  // The screen that's recorded for a step is the one that it led to, and has all of its messages.
  claim every step, screen in result.screens {
    any Guide.take_step(_, _, taken) returned reached {
      taken == task.steps[step] and reached == screen
    }
  }

  claim every step, screen in result.screens {
    @absent(screen, task.steps[step].landmarks).is_empty()
  }

  // Once a version has missed a screen, or lost its way otherwise, it isn't sent another key.
  claim before Session.send(_, _) { Guide.reach never failed }
  claim before Session.send(_, _) { Guide.take_step never failed and Guide.keys_for never failed }
  claim before Session.send(_, _) { Session.send never returned false }

  var session = Session.start(@setup, @setup.versions[@language], folder) catch NotStarted(e) {
    return Walk { screens: [], loss: Loss { reason: e.reason, screen: none } }
  }

  var screens = List<Screen>(), loss: Loss? = none
  for step in task.steps {
    screens.push(@take_step(edit session, step) catch Lost(e) {
      loss = Loss { reason: e.reason, screen: session.screen() }
      break
    })
  }

  session.finish()
  Walk { screens, loss }
}

// Starts every version afresh, in this folder, and returns a walk for each.
pub fn walk_all(setup: Setup, book: Phrasebook, task: Task, folder: Path) -> List<Walk> {
  // Every version is walked through this task, and its walk is in its own place.
  claim result.size == setup.versions.size
  claim every language, walk in result {
    any Guide.walk(guide, walked, _) returned made {
      guide.language == language and walked == task and made == walk
    }
  }

  claim every walk in result {
    (walk.screens.size < task.steps.size) == (walk.loss is not none)
  }

  tasks.map_index(setup.versions.size, language => {
    Guide { setup, book, language }.walk(task, folder)
  })
}

// What's compared at a step.
pub fn views_at(setup: Setup, book: Phrasebook, walks: [Walk], step: Size) -> List<View> {
  // Each is the screen that its own version showed at this very step.
  claim every view in result {
    view.language < walks.size
      and step < walks[view.language].screens.size
      and view.screen == walks[view.language].screens[step]
      and view == view_of(setup, book, view.language, view.screen)
  }

  // No version is there twice, so none can outvote the others.
  claim every a in 0..result.size {
    every b in 0..a { result[b].language < result[a].language }
  }

  // No version that got this far is left out, whatever became of the others.
  claim every language, walk in walks {
    if step < walk.screens.size {
      any view in result { view.language == language }
    }
  }

  var views = List<View>()
  for language, walk in walks {
    if walk.screens.get(step) is some(screen) { views.push(view_of(setup, book, language, screen)) }
  }

  views
}
