// End-to-end tests of the page that --report writes.
import server/scenarios { read_file, run_command, write_file }
import ./main_helpers {
  Form, excess_line, plan_text, refusal, report_of, showing, with_french, with_known, with_versions,
}

with scenarios

test "the report marks each finding on its own screen, and escapes what the programs print" {
  with_french("Betrag 1 200,05 <b>", () => {
    page = report_of("qa/plan")
    [_, first, second] = page.split_text("<details").list() else panic("not two steps")
    expect first.starts_with(" >") and second.starts_with(" open")

    [_, german, french] = second.split_text("<figure>").list() else panic("not two screens")
    expect german.contains(`Betrag <span class="figure">1&#39;200.50</span>`)
    expect french.contains(
      `<span class="untranslated">Betrag</span> <span class="figure">1 200,05</span> &lt;b&gt;`
    )
  })
}

test "the report marks the key of a row that another version lacks" {
  with_french("Montant\r\n1 200,50\r\nab 7", () => {
    write_file("qa/plan", plan_text.replace("see Betrag", "table Betrag"))
    page = report_of("qa/plan")
    expect page.contains(`<span class="table">ab 7</span>`) and page.contains(`<b class="table">`)
  })
}

test "the report shows where a version got lost, and that it went no further" {
  with_french("Erreur 99", () => {
    write_file("qa/plan", plan_text + "\npress enter\nsee Betrag")
    [_, _, second, third] =
      report_of("qa/plan").split_text("<details").list() else panic("not three steps")
    expect second.contains("<pre>\nErreur 99") and second.contains("lost its way")
    expect third.contains("It stopped at an earlier step") and not third.contains("Erreur")
  })
}

test "the report never replaces an input, and one that can't be saved is an error" {
  with_french("Montant 1 200,50", () => {
    expect run_command("qa/plan --report qa/plan") == refusal("the report would overwrite qa/plan")
    expect run_command("qa/plan --report po/fr.po")
      == refusal("the report would overwrite qa/../po/fr.po")
    expect run_command("qa/plan --report no/out.html")
      == refusal("no/out.html: no such file or folder")
  })
}

test "a catalog that's named as the report is left as it was" {
  with_versions(showing(["", "", "", ""]), () => {
    before = read_file("fr.po") else panic("there's no catalog")
    expect run_command("plan --report fr.po") == refusal("the report would overwrite ./fr.po")
    expect read_file("fr.po") == before
  })
}

test "the report counts known problems apart, and folds a step that has no others" {
  (form, exit_code, start, total, cell) = each(
    (Form {}, u8(0), " >", "0 problems, 1 known", "<td>"),
    (Form { romansh: "12'280.30" }, u8(1), " open", "1 problem, 1 known", `<td class="bad">`),
  )

  with_known([excess_line], form, "", () => {
    expect run_command("plan --report out.html").exit_code == exit_code
    page = read_file("out.html") else panic("there's no report")
    [overview, step] = page.split_text("<details").list() else panic("not one step")
    expect overview.contains("{"<td>fine</td>".repeat(3)}{cell}{total}</td>")
    expect step.starts_with(start) and step.contains("<small>{total}</small>")
  })
}

test "the report still marks a known problem, and says of just that one that it's known" {
  with_known([excess_line], Form { romansh: "12'280.30" }, "", () => {
    page = report_of("plan")
    expect page.contains(`<span class="untranslated">Selbstbehalt</span>`)
    expect page.contains("which has no translation (known)</li>") and page.count("(known)") == 1
    expect not page.contains("not found")
  })
}

test "the report lists the known texts that weren't found, and escapes them" {
  with_known(["z <b>", excess_line, "a", "z <b>"], Form { romansh: "12'280.30" }, "", () => {
    expect report_of("plan")
      .contains("<h2>Known, but not found</h2>\n<ul><li>z &lt;b&gt;</li>\n<li>a</li>\n</ul>")
  })
}

test "the report of a known loss says that the run failed and who was lost, and unfolds that step" {
  with_french("Erreur 99", () => {
    write_file(
      "qa/plan",
      `known fr lost its way: "Betrag" didn't appear within 10s` + "\n{plan_text}",
    )
    [overview, first, second] =
      report_of("qa/plan").split_text("<details").list() else panic("not two steps")
    expect overview.contains(
      `<p class="bad">The run failed.<br>fr lost its way in Pay a claim, step 2.</p>`
    )
    expect overview.contains(`<td>fine</td><td class="bad">0 problems, 1 known</td>`)
    expect first.starts_with(" >") and second.starts_with(" open")
    expect second.contains("<small>0 problems, 1 known</small>")
  })
}
