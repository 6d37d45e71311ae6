// Pairs the rows of the versions' tables by their keys.
import ./cells { Cell }
import ./fields
import ./figures { Figure, Value }
import ./phrasebook { EntryId, Phrasebook }
import ./plan { Exemptions }
import ./screen { Screen }

// A message has each entry that it may be.
type Part = message(List<EntryId>) | figure(Value) | word(Text)

fn Part.matches(self, other: Part) -> Bool {
  match (self, other) {
    (:message(ours), :message(theirs)) => ours.any(entry => theirs.has(entry))
    (:figure(ours), :figure(theirs)) => ours.matches(theirs)
    else => self == other
  }
}

// It `may_be_data` if it has a message that may just be a name, or a part of one.
pub type RowKey { pub readonly text: Text, parts: List<Part>, may_be_data: Bool }

// A figure doesn't tell rows apart if it varies, or if a translator may spell it out.
fn is_telling(book: Phrasebook, exemptions: Exemptions, cell: Cell, figure: Figure) -> Bool {
  anchor = fields.anchor_of(figure.span, cell.sightings(), [])
  entry = anchor.entry() else return true
  is_singular =
    anchor is :placeholder(_, _) and book.entries[entry].is_plural and figure.text == "1"
  not (anchor is :wording(_) or is_singular or exemptions.varying.has(entry))
}

// Digits outside all figures are a time of day, which counts by its numbers, whatever its form.
fn parts_of_word(word: Str, follows_time: Bool) -> List<Part> {
  if word.chars.all(char => char is '.' | '…') or (follows_time and word is "h" | "Uhr") {
    return []
  }

  runs = word.char_list()
    .chunks_by(char => char.is_digit())
    .map(chars => chars.map(char => "{char}").join(""))
  if runs.all(run => run.parse_digits(10) is none) { return [:word(word)] }
  runs.filter(run => run is not ":" | "." | "h" | "Uhr").map(run => Part.word(run.trim_prefix("0")))
}

pub fn RowKey.new(book: Phrasebook, exemptions: Exemptions, screen: Screen, cell: Cell) -> RowKey {
  var parts = List<Part>(), follows_time = false

  // A message's values come last, by their names, since a translation may reorder them.
  for piece in cell.pieces.sorted_by(each_one => cell.placeholder_of(each_one) else "") {
    text = screen.text_in(piece.span)
    match piece.content {
      :message(sighting) => parts.push(:message(sighting.entries()))
      :figure(figure) => if is_telling(book, exemptions, cell, figure) {
        parts.push(:figure(figure.value))
      }
      :word => parts.append(parts_of_word(text, follows_time))
      :more | :sign(_) | :trimming(_) => {}
    }

    follows_time = piece.content is :word and text.bytes.any(byte => byte.is_digit())
  }

  may_be_data =
    not cell.sightings().is_empty() and not cell.is_surely_message(screen, exemptions.data)
  RowKey { text: cell.quote(screen), parts, may_be_data }
}

// For keys that vary, which all match each other.
pub fn RowKey.matching_any(self) -> RowKey { RowKey { ..self, parts: [] } }

// A name is the same on every screen, though one language may have a word of it as a message.
pub fn RowKey.matches(self, other: RowKey) -> Bool {
  if (@may_be_data or other.may_be_data) and @text == other.text { return true }
  @parts.size == other.parts.size
    and every index, part in @parts { part.matches(other.parts[index]) }
}

// One row, with its position in each version's table. `keys` is from those that have it.
pub data Pairing { places: List<Int?>, keys: List<RowKey> }

spec fn times_paired(rows: [Pairing], version: Int, place: Int) -> Int {
  rows.count(row => row.places.get(version) is some(some(at)) and at == place)
}

// Takes each version's keys from top to bottom. Returns the rows in the order that they're first
// shown.
pub fn pair(versions: [List<RowKey>]) -> List<Pairing> {
  // Each version's row is paired just once.
  claim every row in result { row.places.size == versions.size }
  claim every version, keys in versions {
    every place in 0..keys.size { times_paired(result, version, place) == 1 }
  }

  var rows = List<Pairing>()
  for version, keys in versions {
    invariant every row in rows { row.places.size == versions.size }
    invariant every other, shown in versions {
      every at in 0..shown.size {
        times_paired(rows, other, at) == if other < version { 1 } else { 0 }
      }
    }

    for place, key in keys {
      invariant every row in rows { row.places.size == versions.size }
      invariant every other, shown in versions {
        every at in 0..shown.size {
          times_paired(rows, other, at)
            == if other < version or (other == version and at < place) { 1 } else { 0 }
        }
      }

      same = rows.find_where(row => {
        row.places[version] is none and row.keys.any(other => other.matches(key))
      })

      if same is none {
        rows.push(Pairing { places: List.filled(versions.size, none), keys: [] })
      }

      edit row = rows[same else (rows.size - 1)]
      row.places[version] = place
      row.keys.push(key)
    }
  }

  rows
}
