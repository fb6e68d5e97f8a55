// How kept packings are written in the browser's storage. Each has a line of JSON to itself, so
// that damage to one leaves the rest readable.
import json { Json }
import ./rules/collection { Collection }
import ./rules/foods { Kind }
import ./rules/packings { Contents, Kept, Packed }

// A food's size comes from its kind, so only its corner is saved.
data SavedFood is Json { kind: Kind, left: u8, bottom: u8 }
data SavedPacking { name: Text, foods: List<SavedFood> }
SavedPacking is Json { is_saved = true }

// `left_out` counts the lines that were damaged or impossible.
pub data Loaded { collection: Collection, left_out: Int = 0 }

fn write(collection: Collection) -> Text { collection.kept.map(line_for).join("\n") }

fn line_for(own: Kept) -> Text {
  saved = own.contents.map(item => SavedFood {
    kind: item.kind,
    left: u8(item.space.left),
    bottom: u8(item.space.bottom),
  })

  json.encode(SavedPacking { name: own.name, foods: saved })
}

// Each packing has to pass the same rules as when it was first kept.
pub fn read(text: Str) -> Loaded {
  var loaded = Loaded { collection: Collection() }
  for line in text.lines() {
    if not line.is_blank() and not restore(edit loaded.collection, line) { loaded.left_out += 1 }
  }

  loaded
}

// Whatever was left out when the text was read is gone once it's been changed.
pub fn change<E>(edit text: Text, make_change: fn(edit Collection) fails E) fails E {
  var collection = read(text).collection
  make_change(edit collection)
  text = write(collection)
}

fn restore(edit collection: Collection, line: Str) -> Bool {
  saved = json.try_decode<SavedPacking>(line) else return false
  found =
    saved.foods.map(it => Packed { kind: it.kind, space: it.kind.standing(it.left, it.bottom) })
  contents = Contents.of(found) else return false
  collection.keep(saved.name, contents) catch _ { return false }
  true
}
