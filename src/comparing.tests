// Compares wording and layout. The comparing_*.tests files have figures and tables.
import ./comparing_helpers { Given, blamed, findings_on, found }
import ./helpers { boxed, language_names }

test "sound screens have no findings" {
  expect found(["Zahlung  Total  Nummer", "Remboursement  Total  #", "Rimborso  Totale  Numero"])
    == []
}

// Clipped messages

test "a clipped message is reported once, however often it's shown" {
  expect found(["Zahlung\nZahlung", "Rembour\nRembour", "Rimborso\nRimborso"])
    == [`fr clipped: "Remboursement" is cut off after "Rembour"`]
  expect found(["47 ist zu", "Le dossier 47 es…"])
    == [`fr clipped: "Le dossier {} est clos" is cut off after "Le dossier 47 es"`]
}

const longer_messages = """
  Payout = Auszahlung = Versement = Versamento
  Payout date = Auszahlung am = Date du versement = Versamento del
  Page %d = Seite %d = Page %d = Pagina %d
  Page %d is empty = Seite %d ist leer = Feuille %d vide = Pagina %d vuota
  """

test "a whole message isn't clipped for having dots after it" {
  dots = each(" ....... 5", "…", "...")
  screens = ["Auszahlung", "Versement", "Versamento"][..].map(label => Text(label) + dots)
  expect blamed(screens, Given { catalogs: longer_messages }) == []
}

// What may follow a label, whether or not it's whole.
table Dots  | text: Str {
  ellipsis  | "…"
  three     | "..."
  spaced    | " ..."
  leader    | "........"
  separated | " ........ "
}

test "dots after a label are reported just if they cut it off" (
  dots: Dots,
  is_page: Bool,
  is_longer: Bool,
  is_cut: (Bool, Bool),
) {
  (short, long) = if is_page {
    (["Seite 3", "Page 3", "Pagina 3"], ["Seite 3 ist leer", "Feuille 3 vide", "Pagina 3 vuota"])
  } else {
    (
      ["Auszahlung", "Versement", "Versamento"],
      ["Auszahlung am", "Date du versement", "Versamento del"],
    )
  }

  // The German and Italian may be cut to just the words of the shorter message.
  cuts = [is_longer and is_cut.0, false, is_longer and is_cut.1]
  screens = List.filled_by(3, language => {
    "{if is_longer and not cuts[language] { long[language] } else { short[language] }}{dots.text}"
  })

  all = findings_on(screens, Given { catalogs: longer_messages })
  expect all.all(finding => finding.kind == :clipped)
  for language, cut in cuts {
    expect all.any(finding => finding.language == language) == cut
  }
}

test "a name isn't clipped for beginning like a message" {
  expect found(["Garage Total", "Garage Total", "Garage Total"]) == []
}

// Untranslated text

test "fallback text says where it's from, and whether there's a translation" {
  expect found(["Notiz  Zahlung", "Notiz  Refund"]) == [
    `fr untranslated: "Notiz" is the de text of "Note", which has no translation`,
    `fr untranslated: "Refund" is the source text of "Refund", whose translation isn't being used`,
  ]
}

test "text that two languages share is only untranslated in a third" {
  expect found(["Police", "Police", "Police"])
    == [`it untranslated: "Police" is the de text of "Policy", whose translation isn't being used`]
  expect found(["Police", "Police", "Police"], Given { data: ["Police"] }) == []
}

test "a language's own words aren't untranslated for spelling another's message together" {
  given = Given {
    catalogs: "Total = Total = Total\nTotal: = Total: = Total :\nA = Bonus = Bonus\nB = Total Bonus = Bonus total",
  }

  shown = each("Total: 5", "Total Bonus", "Total\nBonus")
  expect found([shown, shown], given).all(finding => not finding.contains("untranslated"))
}

test "a language's own text isn't untranslated for ending in dots" {
  given = Given {
    catalogs: """
      Open = Öffnen = Ouvrir
      Total = Summe = Total
      Bonus = Total Bonus = Bonus total
      Page %d = Seite %d = Page %d
      Page %d of %d = Page %d von %d = %d sur %d
      """,
  }

  dots = each("…", "...")
  (german, french) = each(("Summe", "Total"), ("Seite 3", "Page 3"))
  all = found([german + dots, french + dots], given)
  expect all.filter(finding => finding.contains("untranslated")) == []
  expect found(["Öffnen", "Öffn{dots}"], given)
    .has(`fr untranslated: "Öffnen" is the de text of "Open", whose translation isn't being used`)
}

test "nor for standing where only another language's message could" {
  given = Given { catalogs: "Total = Summe = Total\nSum = %sTotal = %s en tout" }
  expect found(["Summe", "HTTotal"], given).filter(finding => finding.contains("untranslated"))
    == []
}

table Word | text: Str {
  total    | "Total"
  colon    | "Total:"
  value    | "Total %s"
  marked   | "T&otal"
  longer   | "Total Bonus"
  bonus    | "Bonus"
  other    | "Prime"
}

// What a program may put after a message.
table Ending | text: Str {
  nothing    | ""
  ellipsis   | "…"
  dots       | "..."
  wall       | "│"
}

test "a screen of a language's own messages has nothing untranslated" (
  entries: List<(Word, Word)>,
  is_on_one_row: Bool,
  ending: Ending,
) {
  rows = [(Word.total, Word.total)] + entries.first_items(8)
  lines = List.filled_by(rows.size, id => "id{id} = {rows[id].0.text} = {rows[id].1.text}")
  given = Given { catalogs: lines.join("\n") }
  screens = [rows.map(row => row.0), rows.map(row => row.1)].map(words => {
    texts = words.map(word => word.text.replace("&", "").replace("%s", "7") + ending.text)
    texts.first_items(if is_on_one_row { 4 } else { 9 })
      .join(if is_on_one_row { " " } else { "\n" })
  })

  expect findings_on(screens, given).all(finding => finding.kind != :untranslated)
}

test "a name isn't untranslated for having another language's short message in it" {
  given = Given { catalogs: "%s of %s = %s von %s = %s de %s = %s di %s" }
  names = "Urs von Arx\nJean de Weck\n"
  expect found([names + "1 von 3", names + "1 de 3", names + "1 di 3"], given) == []
  expect found([names + "1 von 3", names + "1 von 3", names + "1 di 3"], given).size == 1
  expect found([names, names], given) == []
}

// Missing messages

test "a message is missing if every other version shows it" {
  expect found(["Zahlung", "Re", "Rimborso"])
    == [`fr missing: "Refund" is on every other screen, but not on this one`]
  expect found(["Zahlung", "", ""]) == []
}

table Status | texts: [Str; 5] {
  approved   | ["Genehmigt", "Approuvé", "Approvato", "Approvà", "Granted"]
  rejected   | ["Abgelehnt", "Refusé", "Respinto", "Refusà", "Denied"]
}

type VersionCount = Int where 2 <= it <= 5

test "a message is missing just where it's absent, and two others or all the others show it" (
  statuses: [Status?; 5],
  count: VersionCount,
) {
  given = Given {
    catalogs: Status.all.map(status => "{status.name} = {status.texts[..].join(" = ")}").join("\n"),
  }

  screens = List.filled_by(count, language => statuses[language]?.texts[language] else "")
  shown = List.filled_by(count, language => (language_names[language], statuses[language]))
  var expected = List<Text>()
  for (name, own) in shown {
    for status in Status.all.filter(status => status != own) {
      names = shown.filter(version => version.1 == status).map(version => version.0)
      place = match names {
        _ if names.size == count - 1 => "every other screen"
        [a, b] => "the screens of {a} and {b}"
        [a, b, c] => "the screens of {a}, {b} and {c}"
        else => continue
      }

      expected.push("{name} missing: \"{status.name}\" is on {place}, but not on this one")
    }
  }

  expect found(screens, given).sorted() == expected.sorted()
}

test "a language's own text doesn't stand in for a message that it translates otherwise" {
  given = Given { catalogs: "Location = Ort = Lieu = Luogo\nRental = Miete = Location = Noleggio" }
  expect found(["Ort", "Location", "Luogo"], given)
    == [`fr missing: "Location" is on every other screen, but not on this one`]
}

// Messages of several lines

// A line of a longer message, in German, French and Italian.
table Verse   | texts: [Str; 3] {
  words       | ["Der Fall ist erledigt.", "Le sinistre est clos.", "Il sinistro è chiuso."]
  short       | ["Wahl:", "Choix:", "Scelta:"]
  value_last  | ["Summe %s", "Somme %s", "Somma %s"]
  value_first | ["%s ist offen", "%s est dû", "%s è dovuto"]
  value_alone | ["%s", "%s", "%s"]
}

type BlankRows = Int where 0 <= it <= 2
type Indent = Int where 0 <= it <= 24

// What the Italian version shows of a message.
type Showing = own | german | nothing | first_line | other_amounts

// The findings for a message whose lines after the first have these blank rows and indents.
fn found_in_verses(
  verses: [(Verse, BlankRows, Indent)],
  italian: Showing,
  is_boxed: Bool,
) -> List<Text> {
  texts = List.filled_by(3, language => {
    var text = Text(["Bitte lesen", "Veuillez lire", "Si prega di leggere"][language])
    for (verse, blank_rows, indent) in verses {
      text.add("{"\n".repeat(1 + blank_rows)}{" ".repeat(indent)}{verse.texts[language]}")
    }

    "{text}\n{["Vielen Dank", "Merci bien", "Molte grazie"][language]}"
  })

  last: Text = match italian {
    :own => texts[2]
    :german => texts[0]
    :nothing => ""
    :first_line => texts[2].cut('\n').0
    :other_amounts => texts[2].replace("%s", "8")
  }

  screens = [texts[0], texts[1], last].map(text => {
    if is_boxed { boxed(text.replace("%s", "7"), 50) } else { text.replace("%s", "7") }
  })

  found(screens, Given { catalogs: "Notice = {texts.join(" = ").replace("\n", `\n`)}" })
}

test "a message gets the same findings with blank lines and indents as with plain line breaks" (
  verses: [(Verse, BlankRows, Indent); 3],
  italian: Showing,
  is_boxed: Bool,
) {
  all = found_in_verses(verses, italian, is_boxed)
  expect all
    == found_in_verses(verses.map(verse => (verse.0, BlankRows(0), Indent(0))), italian, is_boxed)
  has_values = verses.any(verse => verse.0.texts[0].contains("%s"))
  expect all.is_empty() == (italian == :own or (italian == :other_amounts and not has_values))
  expect all.all(finding => finding.starts_with("it "))
  expect all.any(finding => finding.contains("untranslated")) == (italian == :german)
}

// Menus and borders

test "two items with one key clash" {
  expect found(["Speichern  Löschen", "Sauver  Supprimer"])
    == [`fr clashing shortcut: "Sauver" and "Supprimer" have the same key, s`]
}

test "a message that overruns its box breaks the border" {
  expect found(["┌───────┐\n│Zahlung│\n└───────┘", "┌───────┐\n│Remboursement\n└───────┘"])
    == ["fr broken border: the box at row 1, column 1 is broken on row 2"]
}

test "text in the bottom edge is an overflow, unless every version has it" {
  german = "┌────────────┐\n│4 ist zu    │\n"
  french = "┌────────────┐\n│Le dossier 4│\n└est clos────┘"
  expect found([german + "└────────────┘", french])
    == ["fr broken border: the box at row 1, column 1 is broken on row 3"]
  expect found([german + "└─ Hilfe ────┘", french]) == []
}

test "so is an amount in the bottom edge, or text in a divider" {
  expect found(["┌────┐\n│5.50│\n│    │\n└────┘", "┌────┐\n│    │\n│    │\n└5,50┘"])
    == ["fr broken border: the box at row 1, column 1 is broken on row 4"]
  expect found(["┌────┐\n├────┤\n└────┘", "┌────┐\n├fin─┤\n└────┘"])
    == ["fr broken border: the box at row 1, column 1 is broken on row 2"]
}

table Lines | rows: [Str; 5] {
  single    | ["┌─────┐", "│     │", "├─────┤", "│     │", "└─────┘"]
  columns   | ["╔══╤══╗", "║  │  ║", "╟──┼──╢", "║  │  ║", "╚══╧══╝"]
}

test "a letter or a digit on any cell of a box's lines breaks its border" {
  lines = each(Lines.all)
  (row, column) = (each(0..5), each(0..7))
  var rows = lines.rows[..].map(text => text.char_list())
  is_on_a_line = rows[row][column] != ' '
  rows[row][column] = each('x', '7')
  broken = rows.map(chars => chars.map(char => "{char}").join("")).join("\n")
  sound = lines.rows[..].join("\n")
  all = found([sound, sound, broken]).filter(finding => finding.contains("broken border"))
  expect all.all(finding => finding.starts_with("it ")) and all.is_empty() != is_on_a_line
}

test "a box may be broken beyond recognition" {
  expect found(["┌ Zahlung ┐\n│         │\n└─────────┘", "Remboursement\n│         │\n└─────────┘"])
    == [
      "fr broken border: a box that every other screen has is absent here, or has lost a left corner",
    ]
}
