// End-to-end tests of choosing from menus.
import server/scenarios { CommandResult, run_command }
import ./main_helpers { FakeVersion, menu_program, messages, outcome, showing, with_versions }

with scenarios

// Chooses an item from a German and a Romansh menu, each of which waits for one of the `keys`. An
// underlined letter is between < and >.
fn check_menu(catalogs: Str, menus: [Str; 2], keys: [Str; 2], item: Str, expected: CommandResult) {
  versions = List.filled_by(2, index => {
    menu = "Fall\r\n\r\n{menus[index]}\r\n".replace("<", "\u{1b}[4m").replace(">", "\u{1b}[0m")
    program = menu_program(menu, keys[index], "Beleg")
    FakeVersion { name: ["de", "rm"][index], amounts: "1'234.50", program }
  })

  with_versions(
    versions,
    "Claim = Fall = Fall\nReceipt = Beleg = Beleg\n{catalogs}",
    settings: "timeout 3s",
    tasks: "task Settle\nsee Claim\nchoose {item}\nsee Receipt",
    () => { expect run_command("plan") == expected },
  )
}

test "an untranslated item clashes, though its text is also a heading in its own catalog" {
  stdout = """
    Settle, step 1 (Claim)
      rm clashing shortcut: "Status" and "Stampar" have the same key, s

    Settle, step 2 (Receipt)
      rm lost its way: can't choose "Stampar", since "Status" has the key s too

    de: 0 problems
    rm: 2 problems

    """

  check_menu(
    "Status = Status = Status\n&Status = &Status =\n&Print = &Drucken = &Stampar",
    ["<S>tatus\r\n<D>rucken", "<S>tatus\r\n<S>tampar"],
    ["d", "s"],
    "&Print",
    CommandResult { exit_code: 1, stdout },
  )
}

test "an item that shows its msgid's key is chosen by that, and isn't untranslated" {
  check_menu(
    "&Options = &Einstellungen = O&ptions",
    ["<E>instellungen", "<O>ptions"],
    ["e", "o"],
    "&Options",
    CommandResult { stdout: "de: 0 problems\nrm: 0 problems\n" },
  )
}

test "a plan may have another marker, and choose with Alt held" {
  var versions = showing(["[Z]ahlen", "[P]ayer", "Pa[g]are", "Pa[j]ar"])
  for index, (key, label) in [
    ("z", "Auszahlung"),
    ("p", "Versement"),
    ("g", "Versamento"),
    ("j", "Pajament"),
  ] {
    versions[index].program.steps.extend([:read_until("\u{1b}{key}\r"), :stdout(label)])
  }

  with_versions(
    versions,
    "{messages}\n_Pay = _Zahlen = _Payer = Pa_gare = Pa_jar",
    settings: "marker _",
    tasks: "task Settle\nsee Claim\nchoose-alt _Pay\npress enter\nsee Payout",
    () => { expect run_command("plan") == outcome([]) },
  )
}
