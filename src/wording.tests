fn holes(text: Str) -> List<Text> {
  Wording.parse(text, '&').tokens
    .filter_map(token => if token is :hole(name) { name } else { none })
}

fn shown(text: Str) -> Text { Wording.parse(text, '&').text() }

test "a placeholder is named by its position, however that's written" {
  expect holes(each("%s a %-8.2f", "%1$s a %2$ld", "\{} a \{:>9}", "\{0} a \{1!r}")) == ["1", "2"]
  expect holes("%2$s: %1$d") == ["2", "1"]
  expect holes("%(count)d \{amount:>10}") == ["count", "amount"]
}

test "other percent signs and braces are text" {
  expect shown("100 % des, 50%ig, 5%%, \{\{a}}, \{a b}") == "100 % des, 50%ig, 5%, \{a}, \{a b}"
}

test "spacing and accents are evened out" {
  expect shown("  Montant\u{a0}:\n\te\u{301} ") == "Montant : é"
}

test "the marker picks the shortcut" {
  expect Wording.parse("Ne&U", '&').shortcut == Shortcut { key: 'u', token: 2 }
  expect Wording.parse("_Öffnen", '_').shortcut == Shortcut { key: 'ö', token: 0 }
  expect Wording.parse("A & B &&C", '&').shortcut is none
  expect shown("A & B &&C") == "A & B &C"
}

test "a menu item may be drawn in several ways" {
  expect renderings("Ne&u", '&').map(wording => wording.text()) == ["Neu", "Ne&u", "Ne[u]", "Ne(u)"]
  expect renderings("Neu", '&').size == 1
}

test "a shortcut is always on its own letter" (before: Text, after: Text) {
  for wording in renderings("{before}&x{after}", '&') {
    shortcut = wording.shortcut else continue
    expect wording.tokens[shortcut.token] is :char(char)
      and unicode.lower_char(char) == shortcut.key
  }
}
