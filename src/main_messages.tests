// End-to-end tests of how messages are shown.
import server/scenarios
import ./helpers { boxed }
import ./main_helpers { expect_findings, messages }

with scenarios

test "a message that two versions show is missing from the other two" {
  approved = `missing: "Approved" is on the screens of de and rm, but not on this one`
  rejected = `missing: "Rejected" is on the screens of fr and it, but not on this one`
  expect_findings(
    ["Bewilligt", "Refusé", "Respinto", "Approvà"],
    ["de {rejected}", "fr {approved}", "it {approved}", "rm {rejected}"],
  )
}

test "a message that just one of four versions shows is missing from none" {
  approved = `missing: "Approved" is on the screens of de and rm, but not on this one`
  expect_findings(["Bewilligt", "Refusé", "", "Approvà"], ["fr {approved}", "it {approved}"])
}

test "a message with a blank line isn't clipped in a narrow box, and may be untranslated" {
  texts: [Text; 4] = [
    `Der Fall ist abgeschlossen.\n\nDie Gebühr ist fällig.`,
    `Le sinistre est clos.\n\nLes frais sont dus.`,
    `Il sinistro è chiuso.\n\nLa tassa è dovuta.`,
    `Il cas da donn è serrà.\n\nLa taxa è debitada.`,
  ]
  forms = texts.map(text => boxed(text.replace(`\n`, "\n"), 27))
  finding = `fr untranslated: "Der Fall ist abgeschlossen. Die Gebühr ist fällig." is the de text of "Closed. The fee is due.", whose translation isn't being used`
  catalogs = "{messages}\n" + `Closed.\n\nThe fee is due. = ` + texts.join(" = ")
  expect_findings([forms[0], forms[0], forms[2], forms[3]], [finding], catalogs)
}

test "a message with a blank line may be missing, and its words aren't untranslated" {
  texts: [Text; 4] = [
    `Der Fall ist abgeschlossen.\n\nStatus: %s`,
    `Le sinistre est clos.\n\nStatut : %s`,
    `Il sinistro è chiuso.\n\nStato: %s`,
    `Il cas è serrà.\n\nStatus: %s`,
  ]
  forms = texts.map(text => text.replace(`\n`, "\n").replace("%s", "A"))

  // "Status" is German for a message that Romansh has as "Stadi".
  catalogs = "{messages}\n" + `Closed.\n\nState: %s = ` + texts.join(" = ")
  finding = `it missing: "Closed. State: %s" is on every other screen, but not on this one`
  expect_findings([forms[0], forms[1], "", forms[3]], [finding], catalogs)
}
