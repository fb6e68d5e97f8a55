fn run_for(edit kitchen: Kitchen, minutes: Int) {
  for _ in 0..minutes * 60 / step_seconds { kitchen.step() }
}

fn opened_for(packing: Packing, swing: Swing, minutes: Int) -> Kitchen {
  var kitchen = packed(packing, 4)
  kitchen.swing_door(swing)
  run_for(edit kitchen, minutes)
  kitchen
}

const floor_by_table = plan.rect(70, 77, 10, 3)

test "an open door spills cold air along the floor, and the shelves warm from the top down" {
  kitchen = opened_for(:weekly, 90, 6)
  expect kitchen.air_temperature(floor_by_table) < 12 * degree
  expect kitchen.air_temperature(plan.rect(70, 20, 10, 20)) > 20 * degree
  levels = kitchen.gauges().levels
  expect levels[0] > levels[1] > levels[2] > levels[3]
}

test "a shut door spills nothing, and one that's ajar spills less than one that's wide" {
  (shut, ajar, wide) = (opened_for(:bare, 0, 3), opened_for(:bare, 6, 3), opened_for(:bare, 90, 3))
  expect shut.air_temperature(floor_by_table) > 20_900
  expect shut.air_temperature(plan.interior) + 500 < ajar.air_temperature(plan.interior)
  expect ajar.air_temperature(plan.interior) + 500 < wide.air_temperature(plan.interior)
}

test "the motor waits for warm air to reach the sensor, and then parts the coils' temperatures" {
  var kitchen = opened_for(:weekly, 90, 1)
  expect not kitchen.gauges().is_running and kitchen.gauges().motor_work == 0
  run_for(edit kitchen, 6)
  expect kitchen.gauges().motor_work > 0
  expect kitchen.air_temperature(plan.cooling_coil) < 0
  expect kitchen.air_temperature(plan.rear_coil) > 28 * degree
}

test "the cooling coil is inside the fridge, and the rear coil is behind it" {
  expect plan.interior.holds(plan.cooling_coil) and plan.rear_coil.right < plan.cabinet.left
}
