// Decides what makes a text a menu item: a mark on its key, a bracket before that, or its place.
part of tracing

// What a screen shows of a reading's shortcut. Of readings that are otherwise alike, the one with
// the lowest `rank` is the likeliest.
table KeyLook | shows_item: Bool | rank: Int {
  marked      | true             | 0  // it's in brackets, is repeated before the text, or stands out
  in_button   | true             | 0  // the bracket before it encloses more, as in "[Save]"
  no_shortcut | false            | 1
  unmarked    | false            | 2
}

// The most that may stand between a key and its item, as in "s - Save".
const max_key_gap = 3

// Whether a letter stands alone just before a text, as in "s Save", "[S] Save" or "Alt+S Save".
fn follows_letter(screen: Screen, text: Span, letter: Char) -> Bool {
  for column in reverse text.start - max_key_gap - 1..text.start {
    if screen.is_wall(text.row, column) { break }
    if screen.is_letter(text.row, column) {
      return unicode.lower_char(screen.char_at(text.row, column)) == unicode.lower_char(letter)
        and not screen.is_letter(text.row, column - 1)
    }
  }

  false
}

fn emphasis(cell: Cell) -> (Bool, Bool) { (cell.style.underline, cell.style.bold) }

// Whether a letter is drawn unlike the rest of its text. Of just two letters that's so of both, and
// the one that stands out is underlined, or else bold, or else unlike what follows them.
fn stands_out(screen: Screen, text: [Span], letter: Span) -> Bool {
  cell = screen.rows[letter.row][letter.start]
  cells = text.flat_map(span => copy screen.rows[span.row][span.start..span.end])
  others = cells.filter(other => other.style != cell.style)
  if others.is_empty() or others.size != cells.size - 1 { return false }
  [other] = others else return true
  if emphasis(cell) != emphasis(other) { return emphasis(cell) > emphasis(other) }
  screen.rows[letter.row].get(text[0].end)?.style != cell.style
}

fn Reading.key_look(self, screen: Screen) -> KeyLook {
  key = @found.key_cell else return :no_shortcut
  before = screen.char_at(key.row, key.start - 1)
  is_marked = (before, screen.char_at(key.row, key.end)) is ('[', ']') | ('(', ')')
    or follows_letter(screen, @start(), screen.char_at(key.row, key.start))
    or stands_out(screen, @found.spans, key)
  if is_marked { :marked } else if before is '[' | '(' { :in_button } else { :unmarked }
}

// The readings whose key the screen marks, from any catalog.
fn Sighting.marked_readings(self, screen: Screen) -> List<Reading> {
  @readings.filter(reading => {
    (reading.found.cut is none or reading.found.cut == @best().found.cut)
      and reading.key_look(screen) == :marked
  })
}

pub fn Sighting.has_marked_key(self) -> Bool { not @marked.is_empty() }

pub fn Sighting.is_drawn_as_item(self, screen: Screen) -> Bool {
  @has_marked_key() or @best().key_look(screen).shows_item
}

// The sightings that are items if they have a shortcut. Among other words, an item is known by how
// it's drawn. If none on the screen is, it's known by coming first, as in "Delete report.txt".
pub fn possible_items(screen: Screen, sightings: [Sighting]) -> List<Sighting> {
  has_drawn_item = sightings.any(sighting => sighting.is_drawn_as_item(screen))
  sightings.filter(sighting => {
    start = sighting.best().start()
    sighting.stands_alone
      or sighting.is_drawn_as_item(screen)
      or not (has_drawn_item or screen.is_letter(start.row, start.start - 2))
  })
}
