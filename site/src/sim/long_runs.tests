// What a fridge uses, and how its food fares, when it's left shut for hours. slow/left_shut.stet
// has more of these, for a day each.
import ../rules/materials { step_seconds }
import ../rules/packings { Packing }
import ../rules/thermostat { Dial }
import ./kitchen { Kitchen, coldest_food, hold_door_without_freezing, packed, run_for, watt_hours }

fn total_warm_seconds(kitchen: Kitchen) -> Int {
  kitchen.food_readings().sum(item => item.warm_seconds)
}

// ## With the dial left alone

test "a shut fridge cycles its motor, and keeps the food from ever getting warm" {
  set_time_limit(5m)
  var kitchen = packed(:weekly, 4), switches = 0
  for _ in 0..150 {
    was_running = kitchen.gauges().is_running
    run_for(edit kitchen, 1m)
    if kitchen.gauges().is_running != was_running { switches += 1 }
  }

  expect 4 <= switches <= 8
  expect kitchen.food_readings().all(item => item.warm_seconds == 0 and item.temperature > 0)
}

test "a shut fridge works harder in a warmer room" {
  set_time_limit(10m)
  (room_setting, used) = each((15, "18.0"), (21, "27.8"), (30, "39.2"))
  var kitchen = packed(:bare, 4, room_setting)
  run_for(edit kitchen, 2h)
  expect watt_hours(kitchen).to_fixed(1) == used
}

test "a fridge that's never opened goes on using about what it did at first, and keeps food cold" {
  set_time_limit(30m)
  (packing, room_setting, hours) = each((Packing.weekly, 21, 16), (Packing.bottles, 22, 12))
  var kitchen = packed(packing, 4, room_setting)
  for _ in 0..hours by 4 {
    before = watt_hours(kitchen)
    hold_door_without_freezing(edit kitchen, 0, 4 * 3600)
    expect watt_hours(kitchen) - before <= 90 and total_warm_seconds(kitchen) == 0
  }
}

// ## After the dial is turned up

// What three hours with the door shut came to. `coldest` is the lowest that any food fell.
data Drift { watt_hours: F64, warm_seconds: Int, coldest: Int }

// Runs a shut fridge for three hours at one setting, and then watches three more at another.
fn drift(packing: Packing, from: Dial, to: Dial) -> Drift {
  var kitchen = packed(packing, from)
  run_for(edit kitchen, 3h)
  (used, warm_seconds) = (watt_hours(kitchen), total_warm_seconds(kitchen))
  kitchen.turn_dial(to)
  var coldest = coldest_food(kitchen)
  for _ in 0..3 * 3600 / step_seconds {
    kitchen.step()
    coldest = min(coldest, coldest_food(kitchen))
  }

  Drift {
    watt_hours: watt_hours(kitchen) - used,
    warm_seconds: total_warm_seconds(kitchen) - warm_seconds,
    coldest,
  }
}

test "turning the dial up from 3 to 4 wastes no power, and freezes no food" {
  set_time_limit(20m)
  (packing, most_watt_hours) = each((Packing.bottles, 45.0), (Packing.weekly, 50.0))
  after = drift(packing, 3, 4)
  expect after.watt_hours <= most_watt_hours and after.coldest > 0
}

test "turning the dial up from 1 to 4 wastes no power in a bare fridge, and leaves no food warm" {
  set_time_limit(20m)
  after = drift(:bare, 1, 4)
  expect after.watt_hours <= 45 and after.warm_seconds == 0
}

test "turning the dial up from 2 to 4 leaves none of the weekly shop warm" {
  set_time_limit(20m)
  expect drift(:weekly, 2, 4).warm_seconds == 0
}

test "turning the dial up from 1 to 2 wastes no power on bottles" {
  set_time_limit(20m)
  expect drift(:bottles, 1, 2).watt_hours <= 60
}

test "six hours after the dial is turned up to 3 or more, no food is frozen" {
  set_time_limit(30m)
  (packing, room_setting, from, hours, to) =
    each((Packing.weekly, 21, 2, 6, 3), (Packing.bottles, 30, 1, 3, 4))
  var kitchen = packed(packing, from, room_setting)
  run_for(edit kitchen, 1h * hours)
  expect coldest_food(kitchen) < 0
  kitchen.turn_dial(to)
  run_for(edit kitchen, 6h)
  hold_door_without_freezing(edit kitchen, 0, 2 * 3600)
}
