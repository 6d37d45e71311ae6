// End-to-end tests of a plan's `known` lines.
import server/scenarios { CommandResult, run_command, write_file }
import ./main_helpers { Form, excess_line, plan_text, refusal, with_french, with_known }

with scenarios

fn payout_line(italian: Str) -> Text {
  others = "de has 12’280.35; fr has 12 280,35; rm has 12'280.35"
  "it figure: at \"Payout\", this has {italian} where {others}"
}

test "a known problem is still printed, and doesn't fail the run" {
  stdout = """
    Settle, step 1 (Claim)
      {excess_line} (known)

    de: 0 problems
    fr: 0 problems
    it: 0 problems
    rm: 0 problems, 1 known

    """

  with_known([excess_line], Form {}, "", () => {
    expect run_command("plan") == CommandResult { stdout }
  })
}

test "a new problem beside a known one fails the run" {
  stdout = """
    Settle, step 1 (Claim)
      {excess_line} (known)
      rm figure: at "Payout", this has 12'280.30 where de has 12’280.35; fr has 12 280,35; it has 12.280,35

    de: 0 problems
    fr: 0 problems
    it: 0 problems
    rm: 1 problem, 1 known

    """

  with_known([excess_line], Form { romansh: "12'280.30" }, "", () => {
    expect run_command("plan") == CommandResult { exit_code: 1, stdout }
  })
}

test "a plan may know several problems" {
  stdout = """
    Settle, step 1 (Claim)
      {payout_line("12.280,40")} (known)
      {excess_line} (known)

    de: 0 problems
    fr: 0 problems
    it: 0 problems, 1 known
    rm: 0 problems, 1 known

    """

  with_known([payout_line("12.280,40"), excess_line], Form { italian: "12.280,40" }, "", () => {
    expect run_command("plan") == CommandResult { stdout }
  })
}

test "a problem is known in any task, and counts each time that it occurs" {
  stdout = """
    Settle, step 1 (Claim)
      {excess_line} (known)

    Check the payout, step 1 (Payout)
      {excess_line} (known)

    de: 0 problems
    fr: 0 problems
    it: 0 problems
    rm: 0 problems, 2 known

    """

  with_known([excess_line], Form {}, "task Check the payout\nsee Payout", () => {
    expect run_command("plan") == CommandResult { stdout }
  })
}

test "a known figure that has changed is a new problem, and the old text isn't found" {
  stdout = """
    Settle, step 1 (Claim)
      {payout_line("12.280,45")}

    known, but not found: {payout_line("12.280,40")}

    de: 0 problems
    fr: 0 problems
    it: 1 problem
    rm: 0 problems

    """

  form = Form { excess: "Franschisa", italian: "12.280,45" }
  with_known([payout_line("12.280,40")], form, "", () => {
    expect run_command("plan") == CommandResult { exit_code: 1, stdout }
  })
}

test "texts that aren't found are listed once each, in the plan's order, and the run passes" {
  stdout = """
    known, but not found: {excess_line}
    known, but not found: {payout_line("12.280,40")}

    de: 0 problems
    fr: 0 problems
    it: 0 problems
    rm: 0 problems

    """

  known: [Str] = [excess_line, payout_line("12.280,40"), excess_line]
  with_known(known, Form { excess: "Franschisa" }, "", () => {
    expect run_command("plan") == CommandResult { stdout }
  })
}

test "a part of a problem's line, or that line for another language, doesn't match it" {
  beginning = `rm untranslated: "Selbstbehalt"`
  italian = excess_line.replace("rm ", "it ")
  stdout = """
    Settle, step 1 (Claim)
      {excess_line}

    known, but not found: {beginning}
    known, but not found: {italian}

    de: 0 problems
    fr: 0 problems
    it: 0 problems
    rm: 1 problem

    """

  with_known([beginning, italian], Form {}, "", () => {
    expect run_command("plan") == CommandResult { exit_code: 1, stdout }
  })
}

test "nothing is started if a known line is under a task" {
  with_known([], Form {}, "known {excess_line}\nsee Payout", () => {
    expect run_command("plan")
      == refusal("plan:20: a known line has to come before the first language or task")
    expect Exec.calls.is_empty()
  })
}

test "a known loss is marked and counted as known, but the run still fails and says why" {
  with_french("Erreur 99", () => {
    loss = `fr lost its way: "Betrag" didn't appear within 10s`
    write_file("qa/plan", "known {loss}\n{plan_text}")
    stdout = """
      Pay a claim, step 2 (Betrag)
        {loss} (known)

      de: 0 problems
      fr: 0 problems, 1 known

      """

    stderr = "sameform: a version that lost its way fails the run, even if that's known\n"
    expect run_command("qa/plan") == CommandResult { exit_code: 1, stdout, stderr }
  })
}
