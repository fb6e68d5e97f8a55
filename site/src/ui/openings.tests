import ../sim/kitchen

fn seconds_in(text: Str) -> Int {
  text.words().list().chunks(2).list().sum(pair => {
    count = pair[0].to_int() else panic("not a number")
    match pair[1] {
      "min" => count * 60
      "s" => count
      else => panic("not a unit")
    }
  })
}

// A time that was rounded down would name a moment when a shelf was still warm.
test "the table gives the very second that the fridge was cold again" {
  start = kitchen.packed(:bare, 4).gauges()
  for recovery_seconds in 1..=7300 {
    opening = Opening { number: 1, packing: none, start, stage: :recovered, recovery_seconds }
    expect seconds_in(row_for(opening).recovery) == recovery_seconds
  }
}

test "openings of 60 and 114 seconds don't read alike" {
  start = kitchen.packed(:bare, 4).gauges()
  openings =
    [15, 60, 114, 600].map(it => Opening { number: 1, packing: none, start, open_seconds: it })
  expect openings.map(it => row_for(it).open) == ["15 s", "1 min", "1 min 54 s", "10 min"]
}

test "the table gives any opening under an hour to the second, and never says 0 s after minutes" {
  start = kitchen.packed(:bare, 4).gauges()
  for open_seconds in 1..3600 {
    shown = row_for(Opening { number: 1, packing: none, start, open_seconds }).open
    expect seconds_in(shown) == open_seconds and not shown.ends_with(" 0 s")
  }
}
