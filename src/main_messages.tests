// End-to-end tests of how messages are shown, and of the boxes around them.
import server/scenarios { run_command }
import ./helpers { boxed }
import ./main_helpers {
  Locale, add_to_catalog, expect_findings, messages, outcome, showing, with_versions,
}

with scenarios

test "a message that two versions show is missing from the other two" {
  approved = `missing: "Approved" is on the screens of de and rm, but not on this one`
  rejected = `missing: "Rejected" is on the screens of fr and it, but not on this one`
  expect_findings(
    ["Bewilligt", "Refusé", "Respinto", "Approvà"],
    ["de {rejected}", "fr {approved}", "it {approved}", "rm {rejected}"],
  )
}

test "a message that just one of four versions shows is missing from none" {
  approved = `missing: "Approved" is on the screens of de and rm, but not on this one`
  expect_findings(["Bewilligt", "Refusé", "", "Approvà"], ["fr {approved}", "it {approved}"])
}

test "a message with a blank line isn't clipped in a narrow box, and may be untranslated" {
  texts: [Text; 4] = [
    `Der Fall ist abgeschlossen.\n\nDie Gebühr ist fällig.`,
    `Le sinistre est clos.\n\nLes frais sont dus.`,
    `Il sinistro è chiuso.\n\nLa tassa è dovuta.`,
    `Il cas da donn è serrà.\n\nLa taxa è debitada.`,
  ]
  forms = texts.map(text => boxed(text.replace(`\n`, "\n"), 27))
  finding = `fr untranslated: "Der Fall ist abgeschlossen. Die Gebühr ist fällig." is the de text of "Closed. The fee is due.", whose translation isn't being used`
  catalogs = "{messages}\n" + `Closed.\n\nThe fee is due. = ` + texts.join(" = ")
  expect_findings([forms[0], forms[0], forms[2], forms[3]], [finding], catalogs)
}

test "a message with a blank line may be missing, and its words aren't untranslated" {
  texts: [Text; 4] = [
    `Der Fall ist abgeschlossen.\n\nStatus: %s`,
    `Le sinistre est clos.\n\nStatut : %s`,
    `Il sinistro è chiuso.\n\nStato: %s`,
    `Il cas è serrà.\n\nStatus: %s`,
  ]
  forms = texts.map(text => text.replace(`\n`, "\n").replace("%s", "A"))

  // "Status" is German for a message that Romansh has as "Stadi".
  catalogs = "{messages}\n" + `Closed.\n\nState: %s = ` + texts.join(" = ")
  finding = `it missing: "Closed. State: %s" is on every other screen, but not on this one`
  expect_findings([forms[0], forms[1], "", forms[3]], [finding], catalogs)
}

test "a message is named with its context, and a fuzzy translation of it counts as none" {
  tasks = "task Settle\nsee state|Open"
  with_versions(showing(["Offen", "Ouvert", "Open", "Avert"]), tasks: tasks, () => {
    for index, text in ["Offen", "Ouvert", "Aperto", "Avert"] {
      locale = Locale.all[index]
      flags = if locale == :it { "#, fuzzy" } else { "" }
      add_to_catalog(locale, [flags, `msgctxt "state"`, `msgid "Open"`, "msgstr \"{text}\""])
    }

    finding = `it untranslated: "Open" is the source text of "state|Open", which has no translation`
    expect run_command("plan") == outcome([finding], "step 1 (state|Open)")
  })
}

test "a text that the plan calls data isn't untranslated" {
  expect_findings(
    ["Kunde  Hagel", "Client  Hagel", "Cliente  Hagel", "Client  Hagel"],
    [],
    "{messages}\nHail = Hagel = Grêle = Grandine = Granella",
    settings: "data Hagel",
  )
}

test "a wall that's pushed aside breaks its box" {
  forms = ["Auszahlung", "Versement  ", "Versamento", "Pajament"].map(text => boxed(text, 10))
  expect_findings(forms, ["fr broken border: the box at row 3, column 1 is broken on row 4"])
}
