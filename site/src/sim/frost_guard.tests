import random
import ../rules/plan { Level, Spot }
import ./kitchen {
  Kitchen, add_food, coil_temperature, coldest_food, hold_door_without_freezing, last_food, packed,
  run_for, set_temperature, skip_clock,
}

// ## Its limits

test is_at_risk {
  4, false, 1500, 0, 0       => false
  4, false, 1499, 1499, 0    => true
  4, false, 3000, -1, 0      => true
  3, false, 1250, -250, 0    => false
  3, false, 1249, 1249, 0    => true
  7, false, 1500, 0, 0       => false
  7, false, 1499, 1499, 0    => true
  1, false, -1500, -3000, 0  => false
  1, false, -1501, -1501, 0  => true
  1, false, 0, -3001, 0      => true
  3, true, 2500, 1000, 0     => false
  3, true, 2499, 2499, 0     => true
  3, true, 3000, 999, 0      => true
  7, true, 2500, 1000, 0     => false
  1, true, 500, -1000, 0     => false
  1, true, 499, 499, 0       => true
  4, false, 4500, 3999, 3000 => false
  4, false, 4499, 3999, 3000 => true
  4, true, 4500, 3999, 3000  => false
  4, false, 4000, 4000, 3000 => true
  3, false, 2249, 2000, 1000 => true
  2, false, 0, 0, 3000       => false
}

test next_old_setting {
  1, 4, -1500, -3000, 0 => 1
  1, 4, -1, -1, 0       => 1
  1, 4, 0, -1500, 0     => 2
  1, 4, 1749, 1749, 0   => 2
  1, 4, 1750, 250, 0    => 3
  1, 4, 1999, 1999, 0   => 3
  1, 4, 3000, 499, 0    => 3
  1, 4, 2000, 500, 0    => none
  1, 4, 2000, 500, 1    => 3
  3, 4, -1500, -3000, 0 => 3
  1, 7, 2000, 500, 0    => none
  4, 4, -1500, -3000, 0 => none
  4, 2, -1500, -3000, 0 => none
}

// ## In a kitchen
// freezing.tests tries whether all this is enough to keep food from freezing.

test "the frost guard covers the coil for a food in the fridge, and rests just the motor" {
  var kitchen = packed(:bare, 1)
  kitchen.step()
  expect not kitchen.gauges().is_coil_covered

  // Just after an opening, food at one degree is too cold for the usual dial. The sensor goes into
  // hot soup.
  hold_door_without_freezing(edit kitchen, 90, 1)
  kitchen.swing_door(0)
  kitchen.turn_dial(4)
  add_food(edit kitchen, :soup, 25, 26)
  kitchen.move_sensor(Spot { x: 29, y: 34 })
  run_for(edit kitchen, 1m)
  expect kitchen.gauges().is_coil_covered and kitchen.gauges().is_thermostat_on
  expect not kitchen.gauges().is_running and kitchen.gauges().motor_work == 0
  expect coil_temperature(kitchen) == 1000

  // With the door open, the motor obeys the thermostat, and chills the covered coil.
  hold_door_without_freezing(edit kitchen, 90, 60)
  expect kitchen.gauges().is_running and coil_temperature(kitchen) == -3000
  kitchen.swing_door(0)

  for slot in 0..3 {
    kitchen.lift(slot)
    kitchen.carry_to(Spot { x: 90 + 8 * slot, y: 40 })
    kitchen.put_down()
    expect kitchen.gauges().is_coil_covered == (slot < 2)
  }
}

// ## After the dial is turned up

// Whether the coil is covered after a step, once one of the foods is at this temperature.
fn is_covered_at(edit kitchen: Kitchen, which: Int, temperature: Int) -> Bool {
  set_temperature(edit kitchen, which, temperature)
  kitchen.step()
  kitchen.gauges().is_coil_covered
}

// Bare, with its milk frozen by the dial at 1 and both cheeses at four degrees, and then turned
// to 4.
fn thawing() -> Kitchen {
  var kitchen = packed(:bare, 1)
  for which, temperature in [4000, -1000, 4000] {
    set_temperature(edit kitchen, which, temperature)
  }

  for dial in each([4], [2, 3, 4], [7, 2, 4]) { kitchen.turn_dial(dial) }
  kitchen
}

test "a frozen food keeps its old limit after the dial goes up, and takes on each that it outgrows" {
  var kitchen = thawing()
  expect not kitchen.gauges().is_coil_covered
  for (limit, warmed) in [(-1500, 100), (-500, 1850), (1250, 2100), (1500, 4000)] {
    expect not is_covered_at(edit kitchen, 1, limit + 50)
    expect is_covered_at(edit kitchen, 1, limit - 50)
    expect not is_covered_at(edit kitchen, 1, warmed)
  }
}

test "while one food has an old setting, the others have the new limit, and so does a new one" {
  var kitchen = thawing()
  expect is_covered_at(edit kitchen, 0, 1450) and not is_covered_at(edit kitchen, 0, 1550)

  // The eggs get the frozen milk's slot.
  kitchen.lift(1)
  kitchen.put_away()
  add_food(edit kitchen, :eggs, 26, 45)
  expect last_food(kitchen).slot == 1 and is_covered_at(edit kitchen, 2, 1450)
}

test "a frozen food that's moved keeps its old setting" {
  var kitchen = thawing()
  kitchen.lift(1)
  kitchen.carry_to(Spot { x: 20, y: 26 })
  kitchen.put_down()
  kitchen.step()
  expect Level.upper.space.holds(last_food(kitchen).space) and not kitchen.gauges().is_coil_covered
}

test "a food with an old setting covers the coil for just five minutes after an opening" {
  var kitchen = thawing()
  kitchen.swing_door(90)
  kitchen.step()
  kitchen.swing_door(0)
  for _ in 0..300 {
    expect kitchen.gauges().is_coil_covered
    kitchen.step()
  }

  expect not kitchen.gauges().is_coil_covered and coldest_food(kitchen) < 0
}

test "three hours after the dial goes up, however it's turned since, the guard is as if it never was" {
  set_time_limit(5m)
  var rng = random.new(u64(each(0..20)))
  var turned = packed(:bare, 1 + rng.below(3))
  for which, temperature in [4000, rng.below(2500) - 1500, 4000] {
    set_temperature(edit turned, which, temperature)
  }

  for _ in 0..6 {
    turned.turn_dial(turned.gauges().dial + rng.below(8 - turned.gauges().dial))
    turned.turn_dial(4 + rng.below(4))
    skip_clock(edit turned, 1799s)
    turned.step()
  }

  var steady = packed(:bare, turned.gauges().dial)
  for temperature in -1450..3000 by 100 {
    expect is_covered_at(edit turned, 1, temperature) == is_covered_at(edit steady, 1, temperature)
  }
}

test "a frozen food keeps its old setting for three hours, and a later turn gets three more" {
  var kitchen = thawing()
  for _ in 0..2 {
    skip_clock(edit kitchen, 3h - 2s)
    expect not is_covered_at(edit kitchen, 1, -1000) and is_covered_at(edit kitchen, 1, -1000)
    for dial in [1, 4] { kitchen.turn_dial(dial) }
  }
}
