import ./foods { Kind }
import ./packings { Packed }

// A jar by itself on the top shelf.
pub fn lone_jar(left: Int) -> Contents {
  [Packed { kind: :jam, space: Kind.jam.standing(left, 23) }]
}

fn names(collection: Collection) -> List<Text> { collection.kept.map(own => own.name) }

test "a name is trimmed, and then has 1 to 20 characters" {
  var collection = Collection()
  for blank in ["", "  ", "\t\u{a0}"] {
    expect collection.keep(blank, lone_jar(20)) fails Refusal.no_name
  }

  expect collection.keep("x".repeat(21), lone_jar(20)) fails Refusal.name_too_long
  collection.keep(" No salad ", lone_jar(20))
  collection.keep("x", lone_jar(21))
  collection.keep(" {"e\u{301}".repeat(20)} ", lone_jar(22))
  expect names(collection) == ["No salad", "x", "e\u{301}".repeat(20)]
}

test "a name that's in use is refused in any capitals, even a ready-made one's" {
  var collection = Collection()
  collection.keep("No salad", lone_jar(20))
  collection.keep("Été", lone_jar(21))
  for (typed, taken) in [("no SALAD", "No salad"), ("bare", "Bare"), (" éTÉ", "Été")] {
    expect collection.keep(typed, lone_jar(22)) fails Refusal.name_taken(name) and name == taken
  }

  expect names(collection) == ["No salad", "Été"]
}

test "an arrangement that has a name is refused, in whatever order it's listed" {
  var collection = Collection()
  expect collection.keep(
    "Mine",
    Packing.bottles.contents().reversed(),
  ) fails Refusal.arrangement_taken("Bottles")

  collection.keep("Empty", [])
  collection.keep("Two", lone_jar(20) + lone_jar(30))
  collection.keep("One", lone_jar(20))
  expect collection.keep("Mine", []) fails Refusal.arrangement_taken("Empty")
  expect collection.keep("Mine", lone_jar(30) + lone_jar(20)) fails Refusal.arrangement_taken("Two")
}

test "a seventh is refused until one is deleted, which frees its name and its arrangement" {
  var collection = Collection()
  for k in 1..=6 { collection.keep("{k}", lone_jar(20 + k)) }
  expect collection.keep("7", lone_jar(27)) fails Refusal.full

  collection.delete(Kept { name: "3", contents: lone_jar(23) })
  collection.keep("3", lone_jar(23))
  expect collection.all().map(packing => Text(packing.label()))
    == ["Bare", "Weekly shop", "Bottles", "Crammed", "1", "2", "4", "5", "6", "3"]
}
