import ./figures
import ./helpers { screen_of }

// Describes the match that has the most of a wording: its text, its values and how it's cut.
fn best(message: Str, lines: Str, columns: Int = 60) -> Text {
  screen = screen_of(lines, columns)
  wording = Wording.parse(message, '&')
  format = figures.Format { group_mark: '\'', decimal_mark: '.' }
  notation = figures.Notation { own: [format], others: [] }
  view = View { language: 0, screen, notation, figures_by_row: notation.figures_on(screen) }
  var matches = List<Match>()
  for row in 0..screen.rows.size {
    for column in 0..columns {
      if match_at(view, wording, row, column) is some(found) { matches.push(found) }
    }
  }

  found = matches.min_by(each_match => -each_match.chars) else return "nothing"
  texts = found.spans.map(span => screen.text_in(span)).join("/")
  values = found.fillings.map(filling => " {filling.name}={screen.text_in(filling.span).trim()}")
  "{texts}{values.join("")}{if found.cut is some(cut) { " ({cut.name})" } else { "" }}"
}

test "only whole words match" {
  expect best("Total", "│Total12") == "Total"
  expect best("Total", each("Totale", "SUBTotal")) == "nothing"
  expect best("Art. 1", "Art. 12") == "nothing"
}

test "one space doesn't match the gap between two columns" {
  expect best("Montant total", "Montant   total") == "Montant (other)"
  expect best("Montant  total", "Montant   total") == "Montant   total"
}

test "values are found wherever their placeholders are" {
  expect best("%2$d dossiers de %1$s", "  3 dossiers de Anna Meier  x")
    == "dossiers de 2=3 1=Anna Meier"
  expect best("Von %-8s an %s", "Von Anna      an Reto") == "Von/an 1=Anna 2=Reto"
  expect best("Total %s %s", "Total CHF 12") == "Total 1+2=CHF 12"
  expect best("Total %2$s %1$s", "Total CHF 12.00 3") == "Total 2=CHF 12.00 1=3"
  expect best("Total %2$s %1$s", "Total 12 CHF (3)") == "Total 1+2=12 CHF (3)"
}

test "a value doesn't end inside a figure" {
  expect best("Total %s.", "Total 1'234.50.") == "Total/. 1=1'234.50"
}

test "a value goes on over the padding in an amount, and no further" {
  expect best("Total %s", "Total CHF   12 EUR   13   14") == "Total 1=CHF   12 EUR   13"
  expect best("%s offen", "11   12 CHF   13   EUR offen") == "offen 1=13   EUR"
  expect best("Total %s CHF", "Total 12   CHF") == "Total/CHF 1=12"
}

test "a message may wrap inside its box, even in a value" {
  expect best("Le dossier est clos", "│ Le dossier │ x\n│  est clos  │ est")
    == "Le dossier/est clos"
  expect best("Le dossier de %s est clos", "Le dossier de Anna\nMeier est clos")
    == "Le dossier de/est clos 1=Anna 1=Meier"
  expect best("Le montant %s est faux", "Le montant\n12.50 est faux")
    == "Le montant/est faux 1= 1=12.50"
  expect best("Le dossier est clos", "x   │ Le dossier │\nest clos") == "Le dossier (wall)"
}

test "a value doesn't take in further rows that have no amount, or several" {
  expect best("Dossier %s.", each("Dossier\n-------\nFin.", "Dossier\nFrais 5\nTotal 7."))
    == "Dossier 1= (other)"
}

test "a message goes on over as many blank rows as it has, or fewer, within its walls" {
  message = "Clos.\n\nFrais dus."
  expect best(
    message,
    each("Clos.\n\nFrais dus.", "Clos.\nFrais dus.", "a  Clos.\nb\nc  Frais dus."),
  ) == "Clos./Frais dus."
  expect best(
    message,
    each("Clos.\n\n\nFrais dus.", "Clos.\nautre\nFrais dus.", "Clos.\n─────\nFrais dus."),
  ) == "Clos. (other)"
  expect best("Clos. Frais dus.", "Clos.\n\nFrais dus.") == "Clos. (other)"
  expect best("Clos.\n\n%s dus.", "a  Clos.\nb\nc  12 dus.") == "Clos./dus. 1= 1=12"
}

test "an indented line may start beyond the end of the one before, within its walls" {
  expect best("Choix:\n\tun ici\n\t\tdeux", "Choix:\n\tun ici\n\t\tdeux") == "Choix:/un ici/deux"
  expect best("Votre choix:\n un", "     Votre choix:\n      un", 14) == "Votre cho/ix:/un"
  expect best("Choix:\nun ici", "Choix:\n\tun ici") == "Choix: (other)"
  expect best("Choix:\n\tun ici", "Choix: │\n       │un ici") == "Choix: (wall)"
}

test "the terminal may wrap a message in the middle of a word" {
  expect best("Remboursement", "  │Remboursement", 10) == "Rembour/sement"
}

test "a match that stops early says how" {
  expect best("Remboursement", each("Rembours…", "Rembours...")) == "Rembours (ellipsis)"
  expect best("Remboursement", "Rembours...... 12") == "Rembours (leader)"
  expect best("Calcul… fini", "Calcul…") == "Calcul… (other)"
  expect best("Remboursement", each("│Rembours│", "│Rembours │")) == "Rembours (wall_in_word)"
  expect best("Remboursement", each("Rembours   12", "Rembours12", "RemboursAnna"))
    == "Rembours (other)"
  expect best("Remboursement", "Remboursable") == "nothing"
}

test "a message may be cut in a value, or after one" {
  expect best("Dossier %s enregistré", "│Dossier 47│") == "Dossier 1=47 (wall)"
  expect best("Dossier %s enregistré", "│Dossier 4711 enreg│")
    == "Dossier/enreg 1=4711 (wall_in_word)"
}

test "the next row's first letter doesn't hide a cut" {
  expect best("Montant assuré", each("Montant…\nautre", "Montant…")) == "Montant (ellipsis)"
  expect best("Montant assuré", "│Montant│\n│autre  │") == "Montant (wall)"
}

table Piece | text: Str | shown: Str {
  word      | "ab"      | "ab"
  letter    | "b"       | "b"
  space     | " "       | " "
  value     | "%s"      | "12"
  point     | "."       | "."
  newline   | "\n"      | "\n"
  wall      | "|"       | "|"
  wide      | "日"      | "日"
}

test "any wording can be tried on any screen" (message: List<Piece>, lines: List<Piece>) {
  _ = best(message.map(piece => piece.text).join(""), lines.map(piece => piece.shown).join(""), 6)
}
