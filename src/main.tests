// These tests run the real main on a simulated machine, where the versions are scripts.
import exec { Script }
import server/scenarios { CommandResult, run_command, write_file }

with scenarios

const plan_text = """
  language de
    source
    run claims-de
    amounts 1'234.50
  language fr
    catalog ../po/fr.po
    run claims-fr
    amounts 1 234,50
  task Pay a claim
    see &Zahlen
    choose &Zahlen
    see Betrag
  """

const french_catalog = """
  msgid "&Zahlen"
  msgstr "&Payer"
  msgid "Betrag"
  msgstr "Montant"
  """

fn version(menu: Str, key: Str, form: Str) -> Script {
  Script { steps: [:stdout(menu), :read_until(key), :stdout("\r\u{1b}[K{form}"), :read_to_end] }
}

// Runs a test's commands on a machine where the French version ends on the given screen.
fn with_french(form: Str, scene: fn()) {
  files: [(Str, [u8])] = [("qa/plan", plan_text), ("po/fr.po", french_catalog)]
  scenarios.run(main, autostart: false, files: files, () => {
    Exec.register("claims-de", version("Zahlen", "z", "Betrag 1'200.50"))
    Exec.register("claims-fr", version("Payer", "p", form))
    scene()
  })
}

fn refusal(message: Str) -> CommandResult {
  CommandResult { exit_code: 2, stderr: "sameform: {message}\n" }
}

test "versions that agree pass" {
  with_french("Montant 1 200,50", () => {
    expect run_command("qa/plan") == CommandResult { stdout: "de: 0 problems\nfr: 0 problems\n" }
  })
}

test "findings are listed under their step" {
  with_french("Betrag 1 200,05", () => {
    stdout = """
      Pay a claim, step 2 (Betrag)
        de figure: at "Betrag", this has 1'200.50 where fr has 1 200,05
        fr untranslated: "Betrag" is the de text of "Betrag", whose translation isn't being used
        fr figure: at "Betrag", this has 1 200,05 where de has 1'200.50

      de: 1 problem
      fr: 2 problems

      """

    expect run_command("qa/plan") == CommandResult { exit_code: 1, stdout }
  })
}

test "a version that loses its way fails the run, and its screen isn't compared" {
  with_french("Erreur 99", () => {
    stdout = """
      Pay a claim, step 2 (Betrag)
        fr lost its way: "Betrag" didn't appear within 10s

      de: 0 problems
      fr: 1 problem

      """

    expect run_command("qa/plan") == CommandResult { exit_code: 1, stdout }
  })
}

test "nothing is started if a file is missing or wrong" {
  with_french("", () => {
    expect run_command("x") == refusal("x: no such file or folder")
    write_file("qa/plan", plan_text + "\nsee Summe")
    expect run_command("qa/plan") == refusal(`qa/plan:13: no catalog has the msgid "Summe"`)
    write_file("po/fr.po", "msgid \"a\"")
    expect run_command("qa/plan") == refusal("qa/../po/fr.po:1: the message has no msgstr")
    expect Exec.calls.is_empty()
  })
}
