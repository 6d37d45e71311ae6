// End-to-end tests of a run as a whole. The main_*.tests files have those of each other subject.
import server/scenarios { CommandResult, run_command, write_file }
import ./main_helpers { Locale, outcome, plan_text, refusal, showing, with_french, with_versions }

with scenarios

test "versions that agree pass" {
  with_french("Montant 1 200,50", () => {
    expect run_command("qa/plan") == CommandResult { stdout: "de: 0 problems\nfr: 0 problems\n" }
  })
}

test "findings are listed under their step" {
  with_french("Betrag 1 200,05", () => {
    stdout = """
      Pay a claim, step 2 (Betrag)
        de figure: at "Betrag", this has 1'200.50 where fr has 1 200,05
        fr untranslated: "Betrag" is the de text of "Betrag", whose translation isn't being used
        fr figure: at "Betrag", this has 1 200,05 where de has 1'200.50

      de: 1 problem
      fr: 2 problems

      """

    expect run_command("qa/plan") == CommandResult { exit_code: 1, stdout }
  })
}

test "a version that loses its way fails the run, and its screen isn't compared" {
  with_french("Erreur 99", () => {
    stdout = """
      Pay a claim, step 2 (Betrag)
        fr lost its way: "Betrag" didn't appear within 10s

      de: 0 problems
      fr: 1 problem

      """

    expect run_command("qa/plan") == CommandResult { exit_code: 1, stdout }
  })
}

test "each version is typed an amount in its own form, and one that exits doesn't hide a finding" {
  var versions = showing(["", "", "", ""])
  for index, (typed, shown) in [
    ("1234.50", "Auszahlung  1234.50"),
    ("1234,50", ""),
    ("1234,50", "Versamento  1234,50"),
    ("1234.50", "Pajament  1234.505"),
  ] {
    versions[index].program.steps.extend([:read_until("{typed}\r"), :stdout(shown)])
  }

  versions[Int(Locale.fr)].program.code = 3
  problems = [
    "fr lost its way: the program exited with code 3",
    `rm figure: at "Payout", this has 1234.505 where de has 1234.50; it has 1234,50`,
  ]
  tasks = "task Settle\nsee Claim\ntype-amount 1234.50\npress enter\nsee Payout"
  with_versions(versions, tasks: tasks, () => {
    expect run_command("plan") == outcome(problems, "step 2 (Payout)")
  })
}

test "any one task fails the run, and a version that got lost starts the next afresh" {
  with_french("Erreur 99", () => {
    (languages, some(failing)) = plan_text.cut_text("task Pay a claim") else panic("no task")
    var tasks = ["Look", "Look again"][..].map(title => "task {title}\nsee &Zahlen\n")
    tasks.insert(each(0..=2), "task Pay{failing}\n")
    write_file("qa/plan", "{languages}{tasks.join("")}")
    stdout = """
      Pay, step 2 (Betrag)
        fr lost its way: "Betrag" didn't appear within 10s

      de: 0 problems
      fr: 1 problem

      """

    expect run_command("qa/plan") == CommandResult { exit_code: 1, stdout }
    expect Exec.calls.size == 6
  })
}

test "nothing is started if a file is missing or wrong" {
  with_french("", () => {
    expect run_command("x") == refusal("x: no such file or folder")
    write_file("qa/plan", plan_text + "\nsee Summe")
    expect run_command("qa/plan") == refusal(`qa/plan:13: no catalog has the msgid "Summe"`)
    write_file("qa/plan", plan_text + "\ntable Betrag\ntable &Zahlen")
    expect run_command("qa/plan") == refusal("qa/plan:14: a step has only one table line")
    write_file("po/fr.po", "msgid \"a\"")
    expect run_command("qa/plan") == refusal("qa/../po/fr.po:1: the message has no msgstr")
    expect Exec.calls.is_empty()
  })
}

test "a plan may exempt a text and a figure" {
  with_french("Betrag 1 200,05", () => {
    write_file("qa/plan", "data Betrag\nvaries Betrag\n" + plan_text)
    expect run_command("qa/plan") == CommandResult { stdout: "de: 0 problems\nfr: 0 problems\n" }
    write_file("qa/plan", "varies Summe\n" + plan_text)
    expect run_command("qa/plan") == refusal(`qa/plan:1: no catalog has the msgid "Summe"`)
  })
}
