import random
import ../rules/materials { Cell }
import ../rules/plan { Rect, rect }

// Lets go of a block of air at 0 degrees in a room at 20, and gives the temperatures 150 steps
// later.
fn drop_cold_air(cold: Rect, solids: [Rect]) -> List<F32> {
  var cells = List.filled(places, Cell.at(:air, 20 * degree)), is_air = List.filled(places, true)
  for place in cold.places() { cells[place] = Cell.at(:air, 0) }
  for place in solids.flat_map(solid => solid.places()) { is_air[place] = false }

  var ledger = Ledger(cells), wind = Wind(is_air)
  for _ in 0..150 {
    wind.step(air_degrees(ledger), is_fan_on: false)
    blow(edit ledger, wind, is_air)
  }

  air_degrees(ledger)
}

fn coldest(degrees: [F32], space: Rect) -> F32 {
  var lowest: F32 = 100
  for place in space.places() { lowest = min(lowest, degrees[place]) }
  lowest
}

test "cold air falls, and spreads along the floor and not the ceiling" {
  degrees = drop_cold_air(rect(0, 30, 20, 50), [])
  expect coldest(degrees, rect(45, 74, 10, 6)) < 8
  expect coldest(degrees, rect(0, 0, 120, 20)) > 19.9
}

test "the wind makes no air colder or warmer than the air that it began with" {
  degrees = drop_cold_air(rect(30, 5, 40, 30), [rect(40, 45, 27, 1), rect(20, 70, 5, 10)])
  expect degrees.all(seen => -0.01 < seen < 20.01)
}

test "a tray with walls one cell thick holds cold air" {
  tray = [rect(39, 20, 1, 21), rect(39, 40, 22, 1), rect(60, 20, 1, 21)]
  degrees = drop_cold_air(rect(40, 30, 20, 10), tray)
  expect coldest(degrees, rect(40, 30, 20, 10)) < 0.1
  expect coldest(degrees, rect(0, 41, 120, 39)) > 19.9
}

test "cold air at the room's right edge doesn't come in at its left" {
  degrees = drop_cold_air(rect(110, 40, 10, 40), [rect(58, 0, 3, 80)])
  expect coldest(degrees, rect(0, 0, 58, 80)) == 20
}

test "neither heat nor wind gets past a wall that parts the room, by any way" {
  (near, wall, far) = each(
    (rect(0, 0, 58, 80), rect(58, 0, 3, 80), rect(61, 0, 59, 80)),
    (rect(61, 0, 59, 80), rect(58, 0, 3, 80), rect(0, 0, 58, 80)),
    (rect(0, 0, 120, 38), rect(0, 38, 120, 3), rect(0, 41, 120, 39)),
    (rect(0, 41, 120, 39), rect(0, 38, 120, 3), rect(0, 0, 120, 38)),
  )

  // The near side has warm and cold air all over, so it stirs along each of its edges.
  var cells = List.filled(places, Cell.at(:air, 0)), is_air = List.filled(places, true)
  var rng = random.new(1)
  for place in near.places() { cells[place] = Cell.at(:air, rng.below(40 * degree)) }
  for place in wall.places() { is_air[place] = false }

  var ledger = Ledger(cells), wind = Wind(is_air)
  for _ in 0..60 {
    wind.step(air_degrees(ledger), is_fan_on: false)
    blow(edit ledger, wind, is_air)
  }

  expect wind.top_speed() > 0.01
  expect far.places().all(place => wind.rightward[place] == 0 and wind.downward[place] == 0)
  expect (far.places() + wall.places()).all(place => ledger.cells[place].heat == 0)
}
