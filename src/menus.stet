// Finds the menu items on a screen, and the keys that choose them.
import ./boxes { Frame }
import ./phrasebook { EntryId, Phrasebook }
import ./screen { Screen, Span }
import ./tracing { Reading, Sighting }
import ./view { View }

// A menu is the items in one box, or those outside all boxes. `entries` has more than one if
// several have the same text and key, and the likeliest is first. It `is_marked` if the screen
// shows which key it has.
pub data Item {
  entries: List<EntryId>,
  key: Char,
  is_marked: Bool,
  box: Int?,
  spans: List<Span>,
  text: Text,
}

fn key_of(book: Phrasebook, reading: Reading) -> Char? {
  book.phrases[reading.phrase].wording.shortcut?.key
}

// The key that the screen marks comes before the one that this reading's catalog gives.
fn item_of(book: Phrasebook, frames: [Frame], sighting: Sighting, reading: Reading) -> Item? {
  key = try key_of(book, sighting.marked.first() else reading)
  alike = [reading]
    + sighting.readings.filter(other => other.found.cut == reading.found.cut)
    + sighting.marked.filter(other => sighting.may_be(other.entry))
  var entries = List<EntryId>()
  for other in alike {
    if key_of(book, other) == key { entries.push_unique(other.entry) }
  }

  // A language's own text stays its own message, even with the key of another.
  if entries.is_empty() { entries = sighting.entries() }
  is_marked = sighting.has_marked_key()
  box = boxes.innermost(frames, reading.start().row, reading.start().start)
  Item {
    entries,
    key,
    is_marked,
    box,
    spans: reading.found.spans,
    text: book.phrases[reading.phrase].text,
  }
}

pub fn items_on(book: Phrasebook, screen: Screen, sightings: [Sighting]) -> List<Item> {
  frames = boxes.find(screen)
  tracing.possible_items(screen, sightings)
    .filter_map(sighting => item_of(book, frames, sighting, sighting.best()))
}

// An item that's merely shown twice doesn't clash with itself.
pub fn Item.clashes_with(self, other: Item) -> Bool {
  @key == other.key
    and @box == other.box
    and @spans != other.spans
    and not (@entries.size == 1 and @entries == other.entries)
}

pub type Choice = key(Char) | shared(Item, Item) | no_shortcut

pub fn choose_among(items: [Item], entry: EntryId) -> Choice {
  // The key is the entry's own.
  claim if result is :key(key) {
    any item in items { item.entries.has(entry) and item.key == key }
  }

  // If the screen marks a key for the entry anywhere, it's such a key.
  claim if result is :key(key)
      and any item in items { item.entries.has(entry) and item.is_marked } {
    any item in items {
      item.entries.has(entry) and item.is_marked and item.key == key
    }
  }

  // Wherever the entry is shown with that key, nothing else in its menu has it.
  claim if result is :key(key) {
    every item in items {
      if item.entries.has(entry) and item.key == key {
        every other in items {
          if other.key == key and other.box == item.box and other.spans != item.spans {
            other.entries == [entry]
          }
        }
      }
    }
  }

  // It only refuses if there's no such item, or if two items do have the same key.
  claim (result is :no_shortcut) == every item in items { not item.entries.has(entry) }
  claim if result is :shared(item, rival) {
    items.has(item)
      and items.has(rival)
      and item.entries.has(entry)
      and item.key == rival.key
      and item.spans != rival.spans
  }

  candidates = items.filter(item => item.entries.has(entry))
  likeliest = candidates.min_by(item => (not item.is_marked, item.entries[0] != entry))
    else return :no_shortcut
  for item in candidates {
    if item.key == likeliest.key
        and items.first_where(other => item.clashes_with(other)) is some(rival) {
      return :shared(item, rival)
    }
  }

  :key(likeliest.key)
}

// Finds the key for an entry that's on the screen. It goes by the words that are shown, so a
// missing translation is chosen by the key of the text that stands in for it.
pub fn choose(book: Phrasebook, view: View, entry: EntryId) -> Choice {
  sightings = tracing.look_for(book, view, entry)
  var items = items_on(book, view.screen, sightings)

  // A highlighted item may have lost the mark on its letter, and so look like a title.
  if not items.any(item => item.entries.has(entry)) {
    frames = boxes.find(view.screen)
    items.append(sightings.filter_map(sighting => {
      item_of(book, frames, sighting, try sighting.reading_as(entry))
    }))
  }

  choose_among(items, entry)
}
