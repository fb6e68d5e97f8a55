import ./rules/packings { Packing }
import ./rules/plan

const one = `{"name":"One","foods":[{"kind":"jam","left":20,"bottom":23}]}`
const empty = `{"name":"Empty","foods":[]}`

fn summary(lines: [Str]) -> (List<Text>, Int) {
  loaded = read(lines.join("\n"))
  (loaded.collection.kept.map(own => own.name), loaded.left_out)
}

test "what's saved today reads as these packings, and is written back the same" {
  loaded = read("{one}\n{empty}")
  jar = Packed { kind: :jam, space: plan.rect(20, 18, 4, 5) }
  expect loaded.collection.kept
    == [Kept { name: "One", contents: [jar] }, Kept { name: "Empty", contents: [] }]
  expect write(loaded.collection) == "{one}\n{empty}"
  expect summary([]) == ([], 0)
}

test "any name that can be kept comes back, with its foods" (name: Text, count: u8) {
  var collection = Collection()
  collection.keep("a\"\n\\\u{2028}b", Packing.bare.contents()[1..])
  collection.keep(name, Packing.crammed.contents()[..Int(count) % 28]) catch _ { return }
  expect read(write(collection)) == Loaded { collection }
}

fn two_with(second_food: Str) -> Text {
  `{"name":"Two","foods":[{"kind":"jam","left":20,"bottom":38},` + second_food + "]}"
}

test "a packing that's damaged or impossible is left out, and those around it still load" {
  sound = two_with(`{"kind":"milk","left":24,"bottom":38}`)
  expect summary([one, sound, empty]) == (["One", "Two", "Empty"], 0)

  unsound = [
    two_with(`{"kind":"milk","left":23,"bottom":38}`),  // It overlaps the jam.
    two_with(`{"kind":"milk","left":24,"bottom":39}`),  // It's in the shelf.
    two_with(`{"kind":"milk","left":24,"bottom":37}`),  // It floats.
    two_with(`{"kind":"milk","left":11,"bottom":68}`),  // It's in the duct.
    two_with(`{"kind":"milk","left":95,"bottom":56}`),  // It's on the table.
    two_with(`{"kind":"milk","left":-1,"bottom":38}`),
    two_with(`{"kind":"milk","left":9223372036854775807,"bottom":38}`),
    two_with(`{"kind":"caviar","left":24,"bottom":38}`),
    two_with(`{"kind":"milk"}`),
    sound.replace("Two", " "),
    sound.replace("Two", "x".repeat(21)),
    sound.replace("Two", "ONE"),
    sound.replace("Two", "bare"),
    one.replace("One", "Twin"),
    sound.first_bytes(40),
    `{"name":"Two"}`,
    "null",
  ]

  for line in unsound { expect summary([one, line, empty]) == (["One", "Empty"], 1) }
}

test "only the first six packings load" {
  lines = List.filled_by(8, k => one.replace("One", "{k}").replace("20", "{20 + k}"))
  expect summary(lines.map(line => line[..])) == (["0", "1", "2", "3", "4", "5"], 2)
}

test "nonsense gives no packings, and is noticed" (nonsense: Text) {
  loaded = read(nonsense)
  expect loaded.collection.kept.is_empty() and (loaded.left_out > 0) == not nonsense.is_blank()
}
