import ./helpers { book_of, views_of }

// For each screen, the entries on it. Clipped ones end in ~, and those in other words begin with !.
fn traced(catalogs: Str, screens: [Str]) -> List<Text> {
  book = book_of(catalogs)
  all = trace(book, views_of(screens))
  List.filled_by(all.size, language => {
    names = all[language].map(sighting => {
      best = sighting.best()
      foreign = if book.phrases[best.phrase].language == language { "" } else { "!" }
      "{foreign}{book.entries[best.entry].name}{if best.found.cut is none { "" } else { "~" }}"
    })

    names.join(", ")
  })
}

test "the longest message wins" {
  catalogs = "Claims = Schäden = Sinistres\nOpen claims = Offene Schäden = Sinistres ouverts"
  expect traced(catalogs, ["Offene Schäden  Schäden", "Sinistres ouverts  Sinistres"])
    == ["Open claims, Claims", "Open claims, Claims"]
}

test "a message may be another's value" {
  catalogs = "Status: %s = Status: %s = Statut : %s\nopen = offen = ouvert"
  expect traced(catalogs, ["Status: offen", "Statut : offen"])
    == ["Status: %s, open", "Status: %s, !open"]
}

test "the other screens tell apart two entries with the same text" {
  catalogs = "Amount = Betrag = Montant\nSum = Betrag = Somme"
  expect traced(catalogs, ["Betrag\nBetrag", "Somme\nMontant"]) == ["Sum, Amount", "Sum, Amount"]
}

test "a label that stops short is clipped only if another version shows it" {
  catalogs = "Refund = Zahlung = Remboursement"
  expect traced(catalogs, ["Zahlung  12", "Rembour  12"]) == ["Refund", "Refund~"]
  expect traced(catalogs, ["Rem  12", "Rem  12"]) == ["", ""]
  expect traced(catalogs, ["Zahlung  Rem", "Remboursement  Rem"]) == ["Refund", "Refund"]
}

test "an ellipsis or a wall is enough, even if every version is clipped" {
  expect traced("Refund = Rückerstattung = Remboursement", ["│Rückerst│", "Remb…"])
    == ["Refund~", "Refund~"]
}

test "dots may be a message's own, or lead to its value" {
  catalogs = """
    Load = Laden = Charger
    Load… = Laden… = Charger…
    Load all = Laden… alle = Charger tout
    Sum %s = Summe %s = Somme %s
    Sum due = Summe offen = Somme due
    """

  expect traced(catalogs, ["Laden…\nSumme ..... 5", "Charger…\nSomme ..... 5"])
    == ["Load…, Sum %s", "Load…, Sum %s"]
}

test "a label may be clipped to another entry's text" {
  catalogs = "Amount = Betrag = Montant\nInsured = Deckung = Montant assuré"
  expect traced(catalogs, ["Deckung", "Montant"]) == ["Insured", "Insured~"]
  expect traced(catalogs, ["Betrag", "Montant"]) == ["Amount", "Amount"]
}

test "another language's word among other words counts only if it's translated elsewhere" {
  catalogs = "Hail = Hagel = Grêle = Grandine"
  expect traced(catalogs, ["Anna Hagel", "Anna Hagel", "Anna Hagel"]) == ["Hail", "", ""]
  expect traced(catalogs, ["q Hagel", "q Hagel", "q Grandine"]) == ["Hail", "!Hail", "Hail"]
}

test "a marked letter tells a menu item from a title" {
  catalogs = "&Claims = &Schäden = &Sinistres\nClaims = Schäden = Sinistres"
  expect traced(catalogs, ["Schäden\n\u{1b}[4mS\u{1b}[mchäden", "Sinistres\n[S]inistres"])
    == ["Claims, &Claims", "Claims, &Claims"]
}

fn french_shows_first_entry(lines: Str) -> Bool {
  book = book_of("Open claims = Offene Schäden = Sinistres ouverts\nClaims = Schäden = Sinistres")
  shows(book, views_of(["", lines])[1], 0)
}

test "a message that's clipped or untranslated is still shown" {
  expect french_shows_first_entry(each("Sinistres ouverts", "Sinistres ouv  1", "Sini…"))
  expect french_shows_first_entry(each("Offene Schäden", "q Open claims"))
}

test "a shorter message or a few letters aren't taken for it" {
  expect not french_shows_first_entry(each("", "Sinistres", "Sinistres oubliés", "Sini  1"))
}

test "nor is a shorter message with a row of dots after it" {
  expect not french_shows_first_entry("Sinistres ....... 5")
  expect french_shows_first_entry(each("Sinistres…", "Sinistres ouv....... 5"))
}
