// However the door is used, no food freezes with the dial at 3 or above. The scripts in slow/ try
// far more rhythms and packings.
import random
import ../rules/house { RoomSetting }
import ../rules/materials { degree, step_seconds }
import ../rules/packings { Packed, Packing }
import ../rules/plan { Level, Swing }
import ../rules/thermostat { Dial }
import ./kitchen {
  Kitchen, add_food, coldest_food, coldest_thing, hold_door_without_freezing, number_of, packed,
  run_for,
}
import ./test_setups { Rhythm, awkward_packing, own_packing, random_spot, standing }

// ## A door that's left open

// On the way, it expects no shelf's air to fall below 3 degrees. It also gives the shelves in the
// order that they reached 7.
fn open_for_two_hours(
  packing: Packing,
  swing: Swing,
  room_setting: RoomSetting = 21,
) -> (Kitchen, List<Level>) {
  var kitchen = packed(packing, 4, room_setting), warmed = List<Level>()
  kitchen.swing_door(swing)
  for _ in 0..7200 / step_seconds {
    kitchen.step()
    for k, air in kitchen.gauges().levels {
      expect air >= 3 * degree
      if air >= 7 * degree and not warmed.has(Level.all[k]) { warmed.push(Level.all[k]) }
    }
  }

  (kitchen, warmed)
}

test "two hours wide open chill nothing, and warm every shelf from the top down" {
  set_time_limit(20m)
  (kitchen, warmed) = open_for_two_hours(each(packings.ready_made), 90)
  expect warmed == [:top, :upper, :lower, :bottom]
  expect kitchen.gauges().levels.all(air => air > 8 * degree)
  expect kitchen.food_readings().all(item => item.temperature >= 3 * degree)
}

test "two hours ajar chill nothing, and warm every shelf from the top down" {
  set_time_limit(20m)
  (kitchen, warmed) = open_for_two_hours(each(packings.ready_made), 10)
  expect warmed == [:top, :upper, :lower, :bottom]
  expect kitchen.gauges().levels.all(air => air > 4 * degree)
  expect kitchen.food_readings().all(item => item.temperature >= 3 * degree)
}

test "in the coldest room and the warmest, two hours wide open chill nothing and warm every shelf" {
  set_time_limit(30m)
  (packing, room_setting) = (each(packings.ready_made), each(15, 30))
  (kitchen, warmed) = open_for_two_hours(packing, 90, room_setting)

  // Away from the usual room, the two lowest shelves can change places.
  if (packing, room_setting) is (:weekly, 15) | (:crammed, 15) | (:bare, 30) {
    expect warmed == [:top, :upper, :bottom, :lower]
  } else {
    expect warmed == [:top, :upper, :lower, :bottom]
  }

  expect kitchen.food_readings().all(item => item.temperature >= 3 * degree)
}

test "whenever and however the door is open, the coldest thing in the kitchen gets no colder" {
  set_time_limit(20m)
  (packing, minutes_shut) = (each(packings.ready_made), each(0, 6, 14))
  var rng = random.new(u64(100 * number_of(packing) + minutes_shut))
  var kitchen = packed(packing, 1 + rng.below(7))
  kitchen.move_sensor(random_spot(edit rng, plan.interior))
  run_for(edit kitchen, 1m * minutes_shut)
  coldest = coldest_thing(kitchen)
  for _ in 0..5 {
    kitchen.swing_door(1 + rng.below(90))
    kitchen.turn_dial(1 + rng.below(7))
    kitchen.move_sensor(random_spot(edit rng, plan.interior))
    kitchen.waft(random_spot(edit rng, plan.duct), 1, 1)
    for _ in 0..120 {
      kitchen.step()

      // The wind's rounding is allowed a hundredth of a degree, as it is in drafts.tests.
      expect coldest_thing(kitchen) > coldest - 10
    }
  }
}

// ## A door that keeps opening

// Each of these would freeze a food, or come close, if the frost guard were slower to act. The last
// has about the deepest dip in the air that a search has found.
table Habit | packing: Packing | dial: Dial | swing: Swing | open: Int | shut: Int | times: Int {
  fidgeting | :bare            | 4          | 90           | 30        | 30        | 60
  snacking  | :weekly          | 4          | 90           | 60        | 300       | 15
  cooking   | :bottles         | 4          | 90           | 120       | 30        | 24
  unpacking | :crammed         | 4          | 90           | 120       | 30        | 24
  careless  | :crammed         | 4          | 1            | 600       | 400       | 8
  peeking   | :bare            | 4          | 5            | 46        | 12        | 124
  fretting  | :bare            | 3          | 5            | 46        | 12        | 124
  glancing  | :weekly          | 3          | 18           | 57        | 1895      | 4
  browsing  | :crammed         | 7          | 90           | 593       | 782       | 7
}

// No shelf's air may dip by ten degrees, and nothing may get colder than the coldest thing was.
fn watch_opening(edit kitchen: Kitchen, swing: Swing, seconds: Int) {
  (levels, coldest) = (kitchen.gauges().levels, coldest_thing(kitchen))
  for done in 0..seconds by 10 {
    hold_door_without_freezing(edit kitchen, swing, min(10, seconds - done))
    for k, air in kitchen.gauges().levels { expect air > levels[k] - 10 * degree }
    expect coldest_thing(kitchen) > coldest - 10
  }
}

test "a door that's opened again and again freezes no food, and only spreads cold that was there" {
  set_time_limit(30m)
  habit = each(Habit.all)
  var kitchen = packed(habit.packing, habit.dial)
  for _ in 0..habit.times {
    watch_opening(edit kitchen, habit.swing, habit.open)
    hold_door_without_freezing(edit kitchen, 0, habit.shut)
  }
}

test "in the coldest room and the warmest, a door that's opened again and again freezes no food" {
  set_time_limit(30m)
  habit = each(Habit.all)
  var kitchen = packed(habit.packing, habit.dial, each(15, 30))
  for _ in 0..habit.times {
    hold_door_without_freezing(edit kitchen, habit.swing, habit.open)
    hold_door_without_freezing(edit kitchen, 0, habit.shut)
  }
}

test "a lettuce that has the fridge to itself isn't frozen by a door that's hardly ever shut" {
  set_time_limit(10m)
  var kitchen = packed(:bare, each(4, 3), each(21, 15, 30))
  for slot in 0..3 {
    kitchen.lift(slot)
    kitchen.put_away()
  }

  add_food(edit kitchen, :lettuce, 40, 60)
  for _ in 0..200 {
    hold_door_without_freezing(edit kitchen, 90, 20)
    hold_door_without_freezing(edit kitchen, 0, 6)
  }
}

test "a second opening chills the bottom shelf's air for a while, and freezes no food" {
  set_time_limit(5m)
  var kitchen = packed(:crammed, 4)
  hold_door_without_freezing(edit kitchen, 90, 600)
  hold_door_without_freezing(edit kitchen, 0, 800)
  var bottom: List<Int> = [kitchen.gauges().levels[3]]
  for _ in 0..900 {
    hold_door_without_freezing(edit kitchen, 90, 1)
    bottom.push(kitchen.gauges().levels[3])
  }

  lowest = bottom.min() else panic("there are readings")
  expect 7050 < bottom[0] < 7150 and -600 < lowest < -500
  expect bottom[..300].has(lowest) and bottom[900] > 4 * degree
  expect coldest_food(kitchen) > 3 * degree
}

// ## Packings of one's own

// A rhythm goes on for two hours. Each stretch is a swing and its seconds.
type DoorUse = rhythm(Rhythm) | stretches(List<(Swing, Int)>)

// The `story` says which food an earlier or a weaker frost guard would freeze.
data HardCase {
  story: Text,
  foods: List<Packed>,
  dial: Dial,
  room_setting: RoomSetting = 21,
  door: DoorUse,
}

const hard_cases: List<HardCase> = [
  HardCase {
    story: "a lettuce on a jar at the back of Bottom, in what drains from the duct",
    foods: standing([
      (:pizza, 33, 53), (:jam, 21, 68), (:lettuce, 21, 53), (:lettuce, 19, 63), (:jam, 26, 68),
      (:leftovers, 25, 63),
    ]),
    dial: 3,
    door: :rhythm(Rhythm { open: 242, shut: 1134 }),
  },
  HardCase {
    story: "a cheese on a pot of soup at the back of Bottom",
    foods: standing([
      (:milk, 40, 53), (:soup, 19, 68), (:cheese, 19, 61), (:cheese, 41, 43), (:water, 33, 68),
      (:pizza, 26, 53), (:lettuce, 37, 68), (:soup, 37, 62),
    ]),
    dial: 4,
    door: :rhythm(Rhythm { open: 204, shut: 756 }),
  },
  HardCase {
    story: "a jam at the back of Bare's floor, after five peeks",
    foods: Packing.bare.contents() + standing([(:jam, 17, 68)]),
    dial: 3,
    door: :rhythm(Rhythm { open: 15, shut: 840, most_openings: 5 }),
  },
  HardCase {
    story: "Bare's cheese, after openings in a cool room",
    foods: Packing.bare.contents(),
    dial: 3,
    room_setting: 15,
    door: :rhythm(Rhythm { open: 105, shut: 1210 }),
  },
  HardCase {
    story: "a lettuce on Top's cheese, in a shut fridge in a hot room",
    foods: Packing.weekly.contents() + standing([(:lettuce, 38, 19)]),
    dial: 3,
    room_setting: 30,
    door: :stretches([(0, 3 * 3600)]),
  },
  // A search found these three. Each freezes under a guard that overlooks some of the loose frost.
  HardCase {
    story: "a lettuce, in the frost of a duct that has been stalled for half an hour",
    foods: standing([
      (:pizza, 33, 53), (:jam, 21, 68), (:lettuce, 21, 53), (:lettuce, 19, 63), (:jam, 26, 68),
      (:cheese, 20, 47), (:cheese, 34, 68), (:cheese, 36, 38), (:eggs, 28, 63), (:pizza, 20, 38),
      (:eggs, 38, 23), (:lettuce, 41, 68), (:water, 21, 23), (:cheese, 21, 35), (:cheese, 31, 59),
    ]),
    dial: 4,
    room_setting: 15,
    door: :rhythm(Rhythm { open: 159, shut: 1800 }),
  },
  HardCase {
    story: "a lettuce, in frost that lies still on its shelf in a shut fridge",
    foods: standing([
      (:lettuce, 18, 53), (:jam, 21, 68), (:pizza, 20, 63), (:jam, 17, 18), (:lettuce, 41, 23),
      (:jam, 19, 23), (:jam, 33, 68), (:jam, 38, 38), (:lettuce, 31, 38), (:jam, 41, 68),
      (:eggs, 38, 17),
    ]),
    dial: 3,
    room_setting: 22,
    door: :stretches([(0, 2 * 3600)]),
  },
  HardCase {
    story: "a jam, in frost that gathers while no food is colder than the dial",
    foods: standing([
      (:pizza, 33, 53), (:water, 22, 23), (:lettuce, 22, 53), (:jam, 17, 35), (:jam, 26, 68),
      (:cheese, 20, 47), (:jam, 41, 64), (:cheese, 38, 19), (:lettuce, 28, 50), (:pizza, 20, 38),
      (:eggs, 35, 23), (:cheese, 41, 68),
    ]),
    dial: 3,
    room_setting: 15,
    door: :stretches([(0, 900), (31, 797), (0, 576), (90, 126), (0, 1312), (31, 797)]),
  },
]

test "no food freezes in any of the hard cases" {
  set_time_limit(30m)
  hard = each(hard_cases)
  var kitchen = packed(own_packing(hard.foods), hard.dial, hard.room_setting)
  match hard.door {
    :rhythm(rhythm) => for second in 0..7200 {
      hold_door_without_freezing(edit kitchen, rhythm.swing_at(second), 1)
    }
    :stretches(all) => for (swing, seconds) in all {
      hold_door_without_freezing(edit kitchen, swing, seconds)
    }
  }
}

test "whatever the packing and the room, no food freezes when the door opens at the worst time" {
  set_time_limit(10m)
  var rng = random.new(u64(each(0..12)))
  var kitchen = packed(awkward_packing(edit rng), 3 + rng.below(2), 15 + rng.below(16))
  while kitchen.gauges().seconds < 7200 {
    hold_door_without_freezing(edit kitchen, 90, 120 + rng.below(200))

    // That's just as the guard acts, when the motor has run for as long as it can.
    hold_door_without_freezing(edit kitchen, 0, 310 + rng.below(500))
    for _ in 0..900 {
      if kitchen.gauges().is_coil_covered { break }
      hold_door_without_freezing(edit kitchen, 0, 1)
    }
  }
}
