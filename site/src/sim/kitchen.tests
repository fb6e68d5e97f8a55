import random
import ./test_setups { Rhythm, awkward_packing, own_packing, random_spot, standing }

fn run_for(edit kitchen: Kitchen, time: Duration) {
  for _ in 0..time.ms() / 1000 / step_seconds { kitchen.step() }
}

fn opened_for(packing: Packing, swing: Swing, time: Duration) -> Kitchen {
  var kitchen = packed(packing, 4)
  kitchen.swing_door(swing)
  run_for(edit kitchen, time)
  kitchen
}

fn number_of(packing: Packing) -> Int {
  packings.ready_made.find(packing) else panic("it isn't ready-made")
}

const floor_by_table = plan.rect(70, 77, 10, 3)

test "an open door spills cold air along the floor, and the shelves warm from the top down" {
  kitchen = opened_for(:weekly, 90, 6m)
  expect kitchen.air_temperature(floor_by_table) < 12 * degree
  expect kitchen.air_temperature(plan.rect(70, 20, 10, 20)) > 20 * degree
  levels = kitchen.gauges().levels
  expect levels[0] > levels[1] > levels[2] > levels[3]
}

test "a shut door spills nothing, and one that's ajar spills less than one that's wide" {
  (shut, ajar, wide) =
    (opened_for(:bare, 0, 3m), opened_for(:bare, 6, 3m), opened_for(:bare, 90, 3m))
  expect shut.air_temperature(floor_by_table) > 20_900
  expect shut.air_temperature(plan.interior) + 500 < ajar.air_temperature(plan.interior)
  expect ajar.air_temperature(plan.interior) + 500 < wide.air_temperature(plan.interior)
}

test "the motor waits for warm air to reach the sensor, and then parts the coils' temperatures" {
  var kitchen = opened_for(:weekly, 90, 0m)
  kitchen.move_sensor(Spot { x: 42, y: 42 })
  run_for(edit kitchen, 1m)
  expect not kitchen.gauges().is_running and kitchen.gauges().motor_work == 0
  run_for(edit kitchen, 6m)
  expect kitchen.gauges().motor_work > 0
  expect kitchen.air_temperature(plan.cooling_coil) < 0
  expect kitchen.air_temperature(plan.rear_coil) > 28 * degree
}

test "the cooling coil is inside the fridge, and the rear coil is behind it" {
  expect plan.interior.holds(plan.cooling_coil) and plan.rear_coil.right < plan.cabinet.left
}

test "a shut fridge cycles its motor, and keeps the food from ever getting warm" {
  set_time_limit(5m)
  var kitchen = packed(:weekly, 4), switches = 0
  for _ in 0..150 {
    was_running = kitchen.gauges().is_running
    run_for(edit kitchen, 1m)
    if kitchen.gauges().is_running != was_running { switches += 1 }
  }

  expect 4 <= switches <= 8
  expect kitchen.food_readings().all(item => item.warm_seconds == 0 and item.temperature > 0)
}

test "with the door left open, the cheese at the front of the top shelf is the first to be warm" {
  set_time_limit(2m)
  warm = opened_for(:weekly, 90, 28m).food_readings().filter(item => item.warm_seconds > 0)
  expect warm.map(item => item.kind) == [:cheese]
}

// On the way, it expects no shelf's air to fall below 3 degrees. It also gives the shelves in the
// order that they reached 7.
fn open_for_two_hours(
  packing: Packing,
  swing: Swing,
  room_setting: RoomSetting = 21,
) -> (Kitchen, List<Level>) {
  var kitchen = packed(packing, 4, room_setting), warmed = List<Level>()
  kitchen.swing_door(swing)
  for _ in 0..7200 / step_seconds {
    kitchen.step()
    for k, air in kitchen.gauges().levels {
      expect air >= 3 * degree
      if air >= 7 * degree and not warmed.has(Level.all[k]) { warmed.push(Level.all[k]) }
    }
  }

  (kitchen, warmed)
}

test "two hours wide open chill nothing, and warm every shelf from the top down" {
  set_time_limit(20m)
  (kitchen, warmed) = open_for_two_hours(each(packings.ready_made), 90)
  expect warmed == [:top, :upper, :lower, :bottom]
  expect kitchen.gauges().levels.all(air => air > 8 * degree)
  expect kitchen.food_readings().all(item => item.temperature >= 3 * degree)
}

test "two hours ajar chill nothing, and warm every shelf from the top down" {
  set_time_limit(20m)
  (kitchen, warmed) = open_for_two_hours(each(packings.ready_made), 10)
  expect warmed == [:top, :upper, :lower, :bottom]
  expect kitchen.gauges().levels.all(air => air > 4 * degree)
  expect kitchen.food_readings().all(item => item.temperature >= 3 * degree)
}

// The coldest air, food or fitting, apart from the cooling coil itself.
fn coldest_thing(kitchen: Kitchen) -> Int {
  spots = plan.room.spots().filter(spot => not plan.cooling_coil.has(spot))
  spots.map(spot => kitchen.temperature_at(spot.place())).min() else panic("the room is empty")
}

test "whenever and however the door is open, the coldest thing in the kitchen gets no colder" {
  set_time_limit(20m)
  (packing, minutes_shut) = (each(packings.ready_made), each(0, 6, 14))
  var rng = random.new(u64(100 * number_of(packing) + minutes_shut))
  var kitchen = packed(packing, 1 + rng.below(7))
  kitchen.move_sensor(random_spot(edit rng, plan.interior))
  run_for(edit kitchen, 1m * minutes_shut)
  coldest = coldest_thing(kitchen)
  for _ in 0..5 {
    kitchen.swing_door(1 + rng.below(90))
    kitchen.turn_dial(1 + rng.below(7))
    kitchen.move_sensor(random_spot(edit rng, plan.interior))
    kitchen.waft(random_spot(edit rng, plan.duct), 1, 1)
    for _ in 0..120 {
      kitchen.step()

      // The wind's rounding is allowed a hundredth of a degree, as it is in drafts.tests.
      expect coldest_thing(kitchen) > coldest - 10
    }
  }
}

fn coldest_food(kitchen: Kitchen) -> Int {
  temperatures = kitchen.foods.map(item => item.temperature(kitchen.ledger.cells))
  temperatures.min() else panic("there's no food")
}

// Holds the door at this swing, and looks at every food after each step.
fn expect_no_freezing(edit kitchen: Kitchen, swing: Swing, seconds: Int) {
  kitchen.swing_door(swing)
  for _ in 0..seconds / step_seconds {
    kitchen.step()
    expect coldest_food(kitchen) > 0
  }
}

// Each of these would freeze a food, or come close, if the frost guard were slower to act. The last
// has about the deepest dip in the air that a search has found.
table Habit | packing: Packing | dial: Dial | swing: Swing | open: Int | shut: Int | times: Int {
  fidgeting | :bare            | 4          | 90           | 30        | 30        | 60
  snacking  | :weekly          | 4          | 90           | 60        | 300       | 15
  cooking   | :bottles         | 4          | 90           | 120       | 30        | 24
  unpacking | :crammed         | 4          | 90           | 120       | 30        | 24
  careless  | :crammed         | 4          | 1            | 600       | 400       | 8
  peeking   | :bare            | 4          | 5            | 46        | 12        | 124
  fretting  | :bare            | 3          | 5            | 46        | 12        | 124
  glancing  | :weekly          | 3          | 18           | 57        | 1895      | 4
  browsing  | :crammed         | 7          | 90           | 593       | 782       | 7
}

// No shelf's air may dip by ten degrees, and nothing may get colder than the coldest thing was.
fn watch_opening(edit kitchen: Kitchen, swing: Swing, seconds: Int) {
  (levels, coldest) = (kitchen.gauges().levels, coldest_thing(kitchen))
  for done in 0..seconds by 10 {
    expect_no_freezing(edit kitchen, swing, min(10, seconds - done))
    for k, air in kitchen.gauges().levels { expect air > levels[k] - 10 * degree }
    expect coldest_thing(kitchen) > coldest - 10
  }
}

test "a door that's opened again and again freezes no food, and only spreads cold that was there" {
  set_time_limit(30m)
  habit = each(Habit.all)
  var kitchen = packed(habit.packing, habit.dial)
  for _ in 0..habit.times {
    watch_opening(edit kitchen, habit.swing, habit.open)
    expect_no_freezing(edit kitchen, 0, habit.shut)
  }
}

test "a lettuce that has the fridge to itself isn't frozen by a door that's hardly ever shut" {
  set_time_limit(10m)
  var kitchen = packed(:bare, each(4, 3), each(21, 15, 30))
  for slot in 0..3 {
    kitchen.lift(slot)
    kitchen.put_away()
  }

  add_food(edit kitchen, :lettuce, 40, 60)
  for _ in 0..200 {
    expect_no_freezing(edit kitchen, 90, 20)
    expect_no_freezing(edit kitchen, 0, 6)
  }
}

test "a second opening chills the bottom shelf's air for a while, and freezes no food" {
  set_time_limit(5m)
  var kitchen = packed(:crammed, 4)
  expect_no_freezing(edit kitchen, 90, 600)
  expect_no_freezing(edit kitchen, 0, 800)
  var bottom: List<Int> = [kitchen.gauges().levels[3]]
  for _ in 0..900 {
    expect_no_freezing(edit kitchen, 90, 1)
    bottom.push(kitchen.gauges().levels[3])
  }

  lowest = bottom.min() else panic("there are readings")
  expect 7050 < bottom[0] < 7150 and -600 < lowest < -500
  expect bottom[..300].has(lowest) and bottom[900] > 4 * degree
  expect coldest_food(kitchen) > 3 * degree
}

test "the frost guard covers the coil for a food in the fridge, and rests just the motor" {
  var kitchen = packed(:bare, 1)
  kitchen.step()
  expect not kitchen.gauges().is_coil_covered

  // Just after an opening, food at one degree is too cold for the usual dial. The sensor goes into
  // hot soup.
  expect_no_freezing(edit kitchen, 90, 1)
  kitchen.swing_door(0)
  kitchen.turn_dial(4)
  add_food(edit kitchen, :soup, 25, 26)
  kitchen.move_sensor(Spot { x: 29, y: 34 })
  run_for(edit kitchen, 1m)
  expect kitchen.gauges().is_coil_covered and kitchen.gauges().is_thermostat_on
  expect not kitchen.gauges().is_running and kitchen.gauges().motor_work == 0
  expect kitchen.air_temperature(plan.cooling_coil) == 1000

  // With the door open, the motor obeys the thermostat, and chills the covered coil.
  expect_no_freezing(edit kitchen, 90, 60)
  expect kitchen.gauges().is_running and kitchen.air_temperature(plan.cooling_coil) == -3000
  kitchen.swing_door(0)

  for slot in 0..3 {
    kitchen.lift(slot)
    kitchen.carry_to(Spot { x: 90 + 8 * slot, y: 40 })
    kitchen.put_down()
    expect kitchen.gauges().is_coil_covered == (slot < 2)
  }
}

// What three hours with the door shut came to. `coldest` is the lowest that any food fell.
data Drift { watt_hours: F64, warm_seconds: Int, coldest: Int }

fn total_warm_seconds(kitchen: Kitchen) -> Int { kitchen.foods.sum(item => item.halo.warm_seconds) }

// Runs a shut fridge for three hours at one setting, and then watches three more at another.
fn drift(packing: Packing, from: Dial, to: Dial) -> Drift {
  var kitchen = packed(packing, from)
  run_for(edit kitchen, 3h)
  (used, warm_seconds) = (watt_hours(kitchen), total_warm_seconds(kitchen))
  kitchen.turn_dial(to)
  var coldest = coldest_food(kitchen)
  for _ in 0..3 * 3600 / step_seconds {
    kitchen.step()
    coldest = min(coldest, coldest_food(kitchen))
  }

  Drift {
    watt_hours: watt_hours(kitchen) - used,
    warm_seconds: total_warm_seconds(kitchen) - warm_seconds,
    coldest,
  }
}

test "turning the dial up from 3 to 4 wastes no power, and freezes no food" {
  set_time_limit(20m)
  (packing, most_watt_hours) = each((Packing.bottles, 45.0), (Packing.weekly, 50.0))
  after = drift(packing, 3, 4)
  expect after.watt_hours <= most_watt_hours and after.coldest > 0
}

test "turning the dial up from 1 to 4 wastes no power in a bare fridge, and leaves no food warm" {
  set_time_limit(20m)
  after = drift(:bare, 1, 4)
  expect after.watt_hours <= 45 and after.warm_seconds == 0
}

test "turning the dial up from 2 to 4 leaves none of the weekly shop warm" {
  set_time_limit(20m)
  expect drift(:weekly, 2, 4).warm_seconds == 0
}

test "turning the dial up from 1 to 2 wastes no power on bottles" {
  set_time_limit(20m)
  expect drift(:bottles, 1, 2).watt_hours <= 60
}

// Sets every cell of a food to one temperature, as if it had got there by itself.
fn set_temperature(edit kitchen: Kitchen, which: Int, temperature: Int) {
  stock(edit kitchen.ledger, kitchen.foods[which], temperature)
}

// Whether the coil is covered after a step, once one of the foods is at this temperature.
fn is_covered_at(edit kitchen: Kitchen, which: Int, temperature: Int) -> Bool {
  set_temperature(edit kitchen, which, temperature)
  kitchen.step()
  kitchen.gauges().is_coil_covered
}

// Bare, with its milk frozen by the dial at 1 and both cheeses at four degrees, and then turned
// to 4.
fn thawing() -> Kitchen {
  var kitchen = packed(:bare, 1)
  for which, temperature in [4000, -1000, 4000] {
    set_temperature(edit kitchen, which, temperature)
  }

  for dial in each([4], [2, 3, 4], [7, 2, 4]) { kitchen.turn_dial(dial) }
  kitchen
}

test "a frozen food keeps its old limit after the dial goes up, and takes on each that it outgrows" {
  var kitchen = thawing()
  expect not kitchen.gauges().is_coil_covered
  for (limit, warmed) in [(-1500, 100), (-500, 1850), (1250, 2100), (1500, 4000)] {
    expect not is_covered_at(edit kitchen, 1, limit + 50)
    expect is_covered_at(edit kitchen, 1, limit - 50)
    expect not is_covered_at(edit kitchen, 1, warmed)
  }
}

test "while one food is left to warm, the others have the new limit, and so does a new one" {
  var kitchen = thawing()
  expect is_covered_at(edit kitchen, 0, 1450) and not is_covered_at(edit kitchen, 0, 1550)

  // The eggs get the frozen milk's slot.
  kitchen.lift(1)
  kitchen.put_away()
  add_food(edit kitchen, :eggs, 26, 45)
  expect last_food(kitchen).slot == 1 and is_covered_at(edit kitchen, 2, 1450)
}

test "a frozen food that's moved is still left to warm" {
  var kitchen = thawing()
  kitchen.lift(1)
  kitchen.carry_to(Spot { x: 20, y: 26 })
  kitchen.put_down()
  kitchen.step()
  expect Level.upper.space.holds(last_food(kitchen).space) and not kitchen.gauges().is_coil_covered
}

test "a food that's left to warm covers the coil for just five minutes after an opening" {
  var kitchen = thawing()
  kitchen.swing_door(90)
  kitchen.step()
  kitchen.swing_door(0)
  for _ in 0..300 {
    expect kitchen.gauges().is_coil_covered
    kitchen.step()
  }

  expect not kitchen.gauges().is_coil_covered and coldest_food(kitchen) < 0
}

// The clock is put forward by hand, so that the milk stays as cold as it was.
test "three hours after the dial goes up, however it's turned since, the guard is as if it never was" {
  set_time_limit(5m)
  var rng = random.new(u64(each(0..20)))
  var turned = packed(:bare, 1 + rng.below(3))
  for which, temperature in [4000, rng.below(2500) - 1500, 4000] {
    set_temperature(edit turned, which, temperature)
  }

  for _ in 0..6 {
    turned.turn_dial(turned.thermostat.dial + rng.below(8 - turned.thermostat.dial))
    turned.turn_dial(4 + rng.below(4))
    turned.seconds += 1799
    turned.step()
  }

  var steady = packed(:bare, turned.thermostat.dial)
  for temperature in -1450..3000 by 100 {
    expect is_covered_at(edit turned, 1, temperature) == is_covered_at(edit steady, 1, temperature)
  }
}

test "a frozen food is left to warm for three hours, and a later turn of the dial gets three more" {
  var kitchen = thawing()
  for _ in 0..2 {
    kitchen.seconds += 3 * 3600 - 2
    expect not is_covered_at(edit kitchen, 1, -1000) and is_covered_at(edit kitchen, 1, -1000)
    for dial in [1, 4] { kitchen.turn_dial(dial) }
  }
}

fn add_food(edit kitchen: Kitchen, kind: Kind, x: Int, y: Int) {
  expect kitchen.fetch(kind, Spot { x, y })
  kitchen.put_down()
}

fn last_food(kitchen: Kitchen) -> Food { kitchen.foods.last() else panic("there's no food") }

test "hot soup cools from the outside in, and keeps its cells and its halo when it's moved" {
  var kitchen = packed(:bare, 4)
  add_food(edit kitchen, :soup, 25, 26)
  run_for(edit kitchen, 5m)
  soup = last_food(kitchen)
  before = soup.own_cells(kitchen.ledger.cells).map(cell => cell.temperature())
  (corner, middle) = (before[0], before[3 * 9 + 4])
  expect corner < 55 * degree and 69 * degree < middle < 70 * degree

  kitchen.lift(soup.slot)
  kitchen.carry_to(Spot { x: 95, y: 45 })
  kitchen.put_down()
  moved = last_food(kitchen)
  expect moved.space == plan.rect(95, 49, 9, 7) and moved.halo.warm_seconds == 300
  expect moved.own_cells(kitchen.ledger.cells).map(cell => cell.temperature()) == before
}

test "a pizza that's hemmed in stays on its shelf when the jar under it is taken" {
  var kitchen = packed(:bare, 4)
  for (kind, x) in [(Kind.water, 20), (:cheese, 24), (:water, 40), (:jam, 30)] {
    add_food(edit kitchen, kind, x, 68 - kind.height)
  }

  jam = last_food(kitchen)
  add_food(edit kitchen, :pizza, 25, 60)
  expect last_food(kitchen).space == plan.rect(25, 60, 14, 3)

  // It drops by one cell, and bridges the gap between the two cheeses.
  kitchen.lift(jam.slot)
  expect kitchen.foods.first_where(item => item.kind == :pizza)?.space == plan.rect(25, 61, 14, 3)
}

test "a sensor that's buried in the milk doesn't notice the open door" {
  var kitchen = packed(:bare, 4)
  kitchen.move_sensor(Spot { x: 28, y: 48 })
  kitchen.swing_door(90)
  run_for(edit kitchen, 6m)
  expect kitchen.gauges().levels[0] > 12 * degree and kitchen.gauges().motor_work == 0
}

test "the kitchen refuses a 49th food" {
  set_time_limit(2m)
  var kitchen = packed(:crammed, 4)
  while kitchen.foods.size < 48 { add_food(edit kitchen, :jam, 80, 70) }
  expect not kitchen.fetch(:jam, Spot { x: 80, y: 70 })
}

test "a food that's put back stays in the hand if the whole kitchen has no room for it" {
  // Pizzas hang all over the room and above each shelf, too close together for a bottle to stand.
  in_room = List.filled_by(24, k => Spot { x: 53 + 17 * (k % 4), y: 10 + 13 * (k / 4) })
  in_fridge = List.filled_by(8, k => Spot { x: 17 + 14 * (k % 2), y: 14 + 15 * (k / 2) })
  var kitchen = packed(:bare, 4), pizzas = List<Food>()
  for slot, corner in in_room + in_fridge {
    pizzas.push(Food { slot, kind: :pizza, space: Kind.pizza.held_at(corner) })
    stock(edit kitchen.ledger, pizzas[slot], 4 * degree)
  }

  kitchen.rearrange(0, pizzas)
  expect kitchen.fetch(:water, Spot { x: 90, y: 20 })
  kitchen.put_back(Spot { x: 60, y: 40 })
  bottle = last_food(kitchen)
  expect (bottle.kind, bottle.space, bottle.is_held) == (Kind.water, plan.rect(60, 40, 4, 11), true)
}

type Deed = add(Kind, i8, i8) | shift(u8, i8, i8) | remove(u8) | swing(Swing) | waft(i8, i8)

fn perform(edit kitchen: Kitchen, deed: Deed) {
  match deed {
    :add(kind, x, y) => add_food(edit kitchen, kind, x, y)
    :shift(which, x, y) => {
      kitchen.lift(kitchen.foods[Int(which) % kitchen.foods.size].slot)
      kitchen.carry_to(Spot { x, y })
      kitchen.step()
      kitchen.put_down()
    }
    :remove(which) => {
      kitchen.lift(kitchen.foods[Int(which) % kitchen.foods.size].slot)
      kitchen.put_away()
    }
    :waft(x, y) => for _ in 0..3 { kitchen.waft(Spot { x, y }, F32(x) - 30, F32(y) - 40) }
    :swing(swing) => kitchen.swing_door(swing)
  }
}

fn expect_tidy(kitchen: Kitchen) {
  for item in kitchen.foods {
    others = food.standing_spaces(kitchen.foods.filter(other => other.slot != item.slot))
    expect stacking.is_clear(item.space, others) and stacking.is_supported(item.space, others)
  }

  expect kitchen.wind.top_speed() < 4
  expect kitchen.field().degrees.all(degrees => -30 < degrees <= 70)
}

fn random_deed(edit rng: random.Rng) -> Deed {
  (which, x, y) = (u8(rng.below(256)), i8(rng.below(70) - 5), i8(rng.below(90) - 5))
  match rng.below(7) {
    0 => :add(Kind.all[rng.below(Kind.all.size)], x, y)
    1 => :remove(which)
    2 => :swing(0)
    3 => :swing(rng.below(91))
    4 => :waft(x, y)
    else => :shift(which, x, y)
  }
}

test "however food and the door are moved, nothing overlaps or floats, and the air stays sane" {
  set_time_limit(5m)
  var kitchen = packed(:crammed, 4), rng = random.new(each(1, 2, 3))
  for _ in 0..60 {
    perform(edit kitchen, random_deed(edit rng))
    for _ in 0..rng.below(30) { kitchen.step() }
    expect_tidy(kitchen)
  }
}

test "whatever a hand leaves standing in the fridge can be a packing, and starts at the dial" {
  set_time_limit(5m)
  var kitchen = packed(:crammed, 4), rng = random.new(each(4, 5, 6))
  for _ in 0..60 {
    perform(edit kitchen, random_deed(edit rng))
    inside = kitchen.foods.filter(item => plan.interior.holds(item.space))
    found = inside.map(item => packings.Packed { kind: item.kind, space: item.space })
    fresh = packed(own_packing(found), 6)
    expect fresh.food_readings().map(it => (it.kind, it.space, it.temperature))
      == inside.map(it => (it.kind, it.space, 6000))
  }
}

// The ledger's cell at each spot, worked out without the layout.
fn plain_occupants(kitchen: Kitchen) -> Map<Spot, Int> {
  var found = Map.of(plan.room.spots(), spot => (spot, spot.y * 120 + spot.x))
  for spot in plan.door_in_the_way(kitchen.swing).spots() {
    found[spot] = 9600 + (spot.y - 6) * 3 + spot.x - 47
  }

  for item in kitchen.foods.filter(it => not it.is_held) {
    for spot, cell in plain_cells_of(item) { found[spot] = cell }
  }

  found
}

fn plain_cells_of(item: Food) -> Map<Spot, Int> {
  var found = Map<Spot, Int>()
  for y in item.space.top..item.space.bottom {
    for x in item.space.left..item.space.right {
      found[Spot { x, y }] = 9795 + 64 * item.slot + found.size
    }
  }

  found
}

fn sides_of(spot: Spot) -> List<Spot> {
  [(1, 0), (0, 1), (-1, 0), (0, -1)].map(((x, y)) => Spot { x: spot.x + x, y: spot.y + y })
}

// Cells touch if they're side by side, unless both are air or one is the covered coil. A held food
// touches only itself and air.
fn plain_contacts(kitchen: Kitchen, is_covered: Bool) -> List<(Int, Int)> {
  (occupants, cells) = (plain_occupants(kitchen), kitchen.ledger.cells)
  var pairs = Set<(Int, Int)>()
  for spot, a in occupants {
    for side in sides_of(spot) {
      b = occupants.get(side) else continue
      if is_covered and (plan.cooling_coil.has(spot) or plan.cooling_coil.has(side)) { continue }
      if cells[a].material != :air or cells[b].material != :air {
        pairs.add((min(a, b), max(a, b)))
      }
    }
  }

  for item in kitchen.foods.filter(it => it.is_held) {
    own = plain_cells_of(item)
    for spot, a in own {
      for side in sides_of(spot) {
        b = own.get(side) else occupants.get(side) else continue
        if own.has(side) or cells[b].material == :air { pairs.add((min(a, b), max(a, b))) }
      }
    }
  }

  var found = List<(Int, Int)>()
  for pair in pairs { found.push(pair) }
  found.sorted()
}

fn expect_plain_contacts(kitchen: Kitchen) {
  for is_covered in [false, true] {
    contacts = kitchen.layout.contacts(is_covered)
    pairs = contacts.map(it => (Int(min(it.a, it.b)), Int(max(it.a, it.b))))
    expect pairs.sorted() == plain_contacts(kitchen, is_covered)
  }

  expect kitchen.swing == 0 or kitchen.gauges().is_coil_covered
}

test "however the door and the food are moved, cells touch just once, and only side by side" {
  set_time_limit(10m)
  packing = each(packings.ready_made)
  var kitchen = packed(packing, 4), rng = random.new(u64(number_of(packing)))
  add_food(edit kitchen, :pizza, 60, 70)
  for swing in [0, 1, 10, 57, 90] {
    kitchen.swing_door(swing)
    expect_plain_contacts(kitchen)
  }

  for _ in 0..12 {
    perform(edit kitchen, random_deed(edit rng))
    expect_plain_contacts(kitchen)
  }
}

test "a held food touches only itself and air, even over the coil, the door or other food" {
  set_time_limit(10m)
  var kitchen = opened_for(:crammed, each(0, 10), 0m)
  expect kitchen.fetch(:soup, Spot { x: 90, y: 20 })
  for (x, y) in [(90, 20), (0, 0), (200, 200), (10, 45), (14, 60), (44, 8), (25, 35)] {
    kitchen.carry_to(Spot { x, y })
    expect_plain_contacts(kitchen)
  }
}

fn plain_mean(kitchen: Kitchen, cells: [Int]) -> Int {
  total = cells.sum(i => kitchen.ledger.cells[i].heat / kitchen.ledger.cells[i].material.capacity)
  total / cells.size
}

// The claims about halos, the frost guard and the journal all take these figures on trust.
test "each shelf's figure is the mean of its own air, and each food's that of its own cells" {
  set_time_limit(5m)
  var kitchen = opened_for(each(packings.ready_made), 90, 1m)
  add_food(edit kitchen, :soup, 25, 26)
  expect kitchen.fetch(:pizza, Spot { x: 20, y: 10 })
  run_for(edit kitchen, 2m)

  occupants = plain_occupants(kitchen)
  for shelf, top in [9, 24, 39, 54] {
    cells = plan.rect(17, top, 30, 14).spots().filter_map(spot => occupants.get(spot))
    air = cells.filter(i => kitchen.ledger.cells[i].material == :air)
    expect kitchen.gauges().levels[shelf] == plain_mean(kitchen, air)
  }

  for k, shown in kitchen.food_readings() {
    item = kitchen.foods[k]
    own = plain_cells_of(item).values()
    expect shown.temperature == plain_mean(kitchen, own)
    expect item.coldest_part(kitchen.ledger.cells) == own.map(i => plain_mean(kitchen, [i])).min()
    expect (shown.slot, shown.warm_seconds) == (item.slot, item.halo.warm_seconds)
  }
}

// ## The room's warmth

fn watt_hours(kitchen: Kitchen) -> F64 { F64(kitchen.ledger.motor_work) / materials.watt_hour }

test "a fresh kitchen has its room as warm as the house, and its fridge at the dial" {
  room_setting = each(15..=30)
  kitchen = packed(:weekly, 4, room_setting)
  for spot in plan.room.spots() {
    found = kitchen.temperature_at(spot.place())
    if plan.interior.has(spot) {
      expect found == 4000
    } else if plan.cabinet.has(spot) or plan.door.has(spot) {
      expect found == (room_setting + 4) * 500
    } else {
      expect found == room_setting * 1000
    }
  }
}

test "a shut fridge works harder in a warmer room" {
  set_time_limit(10m)
  (room_setting, used) = each((15, "18.0"), (21, "27.8"), (30, "39.2"))
  var kitchen = packed(:bare, 4, room_setting)
  run_for(edit kitchen, 2h)
  expect watt_hours(kitchen).to_fixed(1) == used
}

test "a house that's made warmer changes nothing at once, and the room follows within two hours" {
  set_time_limit(10m)
  (from, to, used) = each((21, 21, "37.6"), (21, 30, "45.0"), (30, 30, "52.2"))
  var kitchen = packed(:weekly, 4, from)
  before = (kitchen.field(), kitchen.food_readings())
  kitchen.set_room(to)
  expect (kitchen.field(), kitchen.food_readings()) == before

  run_for(edit kitchen, 2h)
  expect watt_hours(kitchen).to_fixed(1) == used
  expect (kitchen.air_temperature(plan.rect(52, 0, 68, 80)) - to * degree).abs() < degree
}

test "water, pickles and jam come off the rack as warm as the house, and the rest as they always do" {
  room_setting = each(15, 21, 30)
  var kitchen = packed(:bare, 4)
  kitchen.set_room(room_setting)
  for kind in Kind.all { add_food(edit kitchen, kind, 80, 70) }
  expect kitchen.food_readings()[3..].map(item => item.temperature)
    == [4, room_setting, room_setting, room_setting, 4, 4, 4, 35, 70, 45].map(it => it * 1000)
}

test "in the coldest room and the warmest, two hours wide open chill nothing and warm every shelf" {
  set_time_limit(30m)
  (packing, room_setting) = (each(packings.ready_made), each(15, 30))
  (kitchen, warmed) = open_for_two_hours(packing, 90, room_setting)

  // Away from the usual room, the two lowest shelves can change places.
  if (packing, room_setting) is (:weekly, 15) | (:crammed, 15) | (:bare, 30) {
    expect warmed == [:top, :upper, :bottom, :lower]
  } else {
    expect warmed == [:top, :upper, :lower, :bottom]
  }

  expect kitchen.food_readings().all(item => item.temperature >= 3 * degree)
}

test "in the coldest room and the warmest, a door that's opened again and again freezes no food" {
  set_time_limit(30m)
  habit = each(Habit.all)
  var kitchen = packed(habit.packing, habit.dial, each(15, 30))
  for _ in 0..habit.times {
    expect_no_freezing(edit kitchen, habit.swing, habit.open)
    expect_no_freezing(edit kitchen, 0, habit.shut)
  }
}

// ## Left shut for hours
// slow/left_shut.stet has more of these, for a day each.

test "a fridge that's never opened goes on using about what it did at first, and keeps food cold" {
  set_time_limit(30m)
  (packing, room_setting, hours) = each((Packing.weekly, 21, 16), (Packing.bottles, 22, 12))
  var kitchen = packed(packing, 4, room_setting)
  for _ in 0..hours by 4 {
    before = watt_hours(kitchen)
    expect_no_freezing(edit kitchen, 0, 4 * 3600)
    expect watt_hours(kitchen) - before <= 90 and total_warm_seconds(kitchen) == 0
  }
}

test "six hours after the dial is turned up to 3 or more, no food is frozen" {
  set_time_limit(30m)
  (packing, room_setting, from, hours, to) =
    each((Packing.weekly, 21, 2, 6, 3), (Packing.bottles, 30, 1, 3, 4))
  var kitchen = packed(packing, from, room_setting)
  run_for(edit kitchen, 1h * hours)
  expect coldest_food(kitchen) < 0
  kitchen.turn_dial(to)
  run_for(edit kitchen, 6h)
  expect_no_freezing(edit kitchen, 0, 2 * 3600)
}

// ## Packings of one's own

// A rhythm goes on for two hours. Each stretch is a swing and its seconds.
type DoorUse = rhythm(Rhythm) | stretches(List<(Swing, Int)>)

// The `story` says which food an earlier or a weaker frost guard would freeze.
data HardCase {
  story: Text,
  foods: List<packings.Packed>,
  dial: Dial,
  room_setting: RoomSetting = 21,
  door: DoorUse,
}

const hard_cases: List<HardCase> = [
  HardCase {
    story: "a lettuce on a jar at the back of Bottom, in what drains from the duct",
    foods: standing([
      (:pizza, 33, 53), (:jam, 21, 68), (:lettuce, 21, 53), (:lettuce, 19, 63), (:jam, 26, 68),
      (:leftovers, 25, 63),
    ]),
    dial: 3,
    door: :rhythm(Rhythm { open: 242, shut: 1134 }),
  },
  HardCase {
    story: "a cheese on a pot of soup at the back of Bottom",
    foods: standing([
      (:milk, 40, 53), (:soup, 19, 68), (:cheese, 19, 61), (:cheese, 41, 43), (:water, 33, 68),
      (:pizza, 26, 53), (:lettuce, 37, 68), (:soup, 37, 62),
    ]),
    dial: 4,
    door: :rhythm(Rhythm { open: 204, shut: 756 }),
  },
  HardCase {
    story: "a jam at the back of Bare's floor, after five peeks",
    foods: Packing.bare.contents() + standing([(:jam, 17, 68)]),
    dial: 3,
    door: :rhythm(Rhythm { open: 15, shut: 840, most_openings: 5 }),
  },
  HardCase {
    story: "Bare's cheese, after openings in a cool room",
    foods: Packing.bare.contents(),
    dial: 3,
    room_setting: 15,
    door: :rhythm(Rhythm { open: 105, shut: 1210 }),
  },
  HardCase {
    story: "a lettuce on Top's cheese, in a shut fridge in a hot room",
    foods: Packing.weekly.contents() + standing([(:lettuce, 38, 19)]),
    dial: 3,
    room_setting: 30,
    door: :stretches([(0, 3 * 3600)]),
  },
  // A search found these three. Each freezes under a guard that overlooks some of the loose frost.
  HardCase {
    story: "a lettuce, in the frost of a duct that has been stalled for half an hour",
    foods: standing([
      (:pizza, 33, 53), (:jam, 21, 68), (:lettuce, 21, 53), (:lettuce, 19, 63), (:jam, 26, 68),
      (:cheese, 20, 47), (:cheese, 34, 68), (:cheese, 36, 38), (:eggs, 28, 63), (:pizza, 20, 38),
      (:eggs, 38, 23), (:lettuce, 41, 68), (:water, 21, 23), (:cheese, 21, 35), (:cheese, 31, 59),
    ]),
    dial: 4,
    room_setting: 15,
    door: :rhythm(Rhythm { open: 159, shut: 1800 }),
  },
  HardCase {
    story: "a lettuce, in frost that lies still on its shelf in a shut fridge",
    foods: standing([
      (:lettuce, 18, 53), (:jam, 21, 68), (:pizza, 20, 63), (:jam, 17, 18), (:lettuce, 41, 23),
      (:jam, 19, 23), (:jam, 33, 68), (:jam, 38, 38), (:lettuce, 31, 38), (:jam, 41, 68),
      (:eggs, 38, 17),
    ]),
    dial: 3,
    room_setting: 22,
    door: :stretches([(0, 2 * 3600)]),
  },
  HardCase {
    story: "a jam, in frost that gathers while no food is colder than the dial",
    foods: standing([
      (:pizza, 33, 53), (:water, 22, 23), (:lettuce, 22, 53), (:jam, 17, 35), (:jam, 26, 68),
      (:cheese, 20, 47), (:jam, 41, 64), (:cheese, 38, 19), (:lettuce, 28, 50), (:pizza, 20, 38),
      (:eggs, 35, 23), (:cheese, 41, 68),
    ]),
    dial: 3,
    room_setting: 15,
    door: :stretches([(0, 900), (31, 797), (0, 576), (90, 126), (0, 1312), (31, 797)]),
  },
]

test "no food freezes in any of the hard cases" {
  set_time_limit(30m)
  hard = each(hard_cases)
  var kitchen = packed(own_packing(hard.foods), hard.dial, hard.room_setting)
  match hard.door {
    :rhythm(rhythm) => for second in 0..7200 {
      expect_no_freezing(edit kitchen, rhythm.swing_at(second), 1)
    }
    :stretches(all) => for (swing, seconds) in all {
      expect_no_freezing(edit kitchen, swing, seconds)
    }
  }
}

test "whatever the packing and the room, no food freezes when the door opens at the worst time" {
  set_time_limit(10m)
  var rng = random.new(u64(each(0..12)))
  var kitchen = packed(awkward_packing(edit rng), 3 + rng.below(2), 15 + rng.below(16))
  while kitchen.seconds < 7200 {
    expect_no_freezing(edit kitchen, 90, 120 + rng.below(200))

    // That's just as the guard acts, when the motor has run for as long as it can.
    expect_no_freezing(edit kitchen, 0, 310 + rng.below(500))
    for _ in 0..900 {
      if kitchen.is_coil_covered() { break }
      expect_no_freezing(edit kitchen, 0, 1)
    }
  }
}
