// The air, the door, the food and the room. frost_guard.tests, freezing.tests and long_runs.tests
// have the rest, and use the helpers here to look inside a kitchen.
import random
import ./test_setups { own_packing }

// ## Helpers

pub fn run_for(edit kitchen: Kitchen, time: Duration) {
  for _ in 0..time.ms() / 1000 / step_seconds { kitchen.step() }
}

fn opened_for(packing: Packing, swing: Swing, time: Duration) -> Kitchen {
  var kitchen = packed(packing, 4)
  kitchen.swing_door(swing)
  run_for(edit kitchen, time)
  kitchen
}

// The test fails if any food is at 0 degrees or below after any step.
pub fn hold_door_without_freezing(edit kitchen: Kitchen, swing: Swing, seconds: Int) {
  kitchen.swing_door(swing)
  for _ in 0..seconds / step_seconds {
    kitchen.step()
    expect coldest_food(kitchen) > 0
  }
}

pub fn add_food(edit kitchen: Kitchen, kind: Kind, x: Int, y: Int) {
  expect kitchen.fetch(kind, Spot { x, y })
  kitchen.put_down()
}

// Sets every cell of a food to one temperature, as if it had got there by itself.
pub fn set_temperature(edit kitchen: Kitchen, which: Int, temperature: Int) {
  stock(edit kitchen.ledger, kitchen.foods[which], temperature)
}

// Puts the clock forward by hand, so that each food stays as cold as it was.
pub fn skip_clock(edit kitchen: Kitchen, time: Duration) { kitchen.seconds += time.ms() / 1000 }

pub fn number_of(packing: Packing) -> Int {
  packings.ready_made.find(packing) else panic("it isn't ready-made")
}

pub fn last_food(kitchen: Kitchen) -> Food { kitchen.foods.last() else panic("there's no food") }

pub fn coldest_food(kitchen: Kitchen) -> Int {
  temperatures = kitchen.foods.map(item => item.temperature(kitchen.ledger.cells))
  temperatures.min() else panic("there's no food")
}

// The coldest air, food or fitting, apart from the cooling coil itself.
pub fn coldest_thing(kitchen: Kitchen) -> Int {
  spots = plan.room.spots().filter(spot => not plan.cooling_coil.has(spot))
  spots.map(spot => kitchen.temperature_at(spot.place())).min() else panic("the room is empty")
}

pub fn coil_temperature(kitchen: Kitchen) -> Int { kitchen.air_temperature(plan.cooling_coil) }
pub fn watt_hours(kitchen: Kitchen) -> F64 { F64(kitchen.ledger.motor_work) / materials.watt_hour }

// ## The door, the air and the motor

const floor_by_table = plan.rect(70, 77, 10, 3)

test "an open door spills cold air along the floor, and the shelves warm from the top down" {
  kitchen = opened_for(:weekly, 90, 6m)
  expect kitchen.air_temperature(floor_by_table) < 12 * degree
  expect kitchen.air_temperature(plan.rect(70, 20, 10, 20)) > 20 * degree
  levels = kitchen.gauges().levels
  expect levels[0] > levels[1] > levels[2] > levels[3]
}

test "a shut door spills nothing, and one that's ajar spills less than one that's wide" {
  (shut, ajar, wide) =
    (opened_for(:bare, 0, 3m), opened_for(:bare, 6, 3m), opened_for(:bare, 90, 3m))
  expect shut.air_temperature(floor_by_table) > 20_900
  expect shut.air_temperature(plan.interior) + 500 < ajar.air_temperature(plan.interior)
  expect ajar.air_temperature(plan.interior) + 500 < wide.air_temperature(plan.interior)
}

test "the motor waits for warm air to reach the sensor, and then parts the coils' temperatures" {
  var kitchen = opened_for(:weekly, 90, 0m)
  kitchen.move_sensor(Spot { x: 42, y: 42 })
  run_for(edit kitchen, 1m)
  expect not kitchen.gauges().is_running and kitchen.gauges().motor_work == 0
  run_for(edit kitchen, 6m)
  expect kitchen.gauges().motor_work > 0
  expect coil_temperature(kitchen) < 0
  expect kitchen.air_temperature(plan.rear_coil) > 28 * degree
}

test "the cooling coil is inside the fridge, and the rear coil is behind it" {
  expect plan.interior.holds(plan.cooling_coil) and plan.rear_coil.right < plan.cabinet.left
}

test "with the door left open, the cheese at the front of the top shelf is the first to be warm" {
  set_time_limit(2m)
  warm = opened_for(:weekly, 90, 28m).food_readings().filter(item => item.warm_seconds > 0)
  expect warm.map(item => item.kind) == [:cheese]
}

test "a sensor that's buried in the milk doesn't notice the open door" {
  var kitchen = packed(:bare, 4)
  kitchen.move_sensor(Spot { x: 28, y: 48 })
  kitchen.swing_door(90)
  run_for(edit kitchen, 6m)
  expect kitchen.gauges().levels[0] > 12 * degree and kitchen.gauges().motor_work == 0
}

// ## Moving food

test "hot soup cools from the outside in, and keeps its cells and its halo when it's moved" {
  var kitchen = packed(:bare, 4)
  add_food(edit kitchen, :soup, 25, 26)
  run_for(edit kitchen, 5m)
  soup = last_food(kitchen)
  before = soup.own_cells(kitchen.ledger.cells).map(cell => cell.temperature())
  (corner, middle) = (before[0], before[3 * 9 + 4])
  expect corner < 55 * degree and 69 * degree < middle < 70 * degree

  kitchen.lift(soup.slot)
  kitchen.carry_to(Spot { x: 95, y: 45 })
  kitchen.put_down()
  moved = last_food(kitchen)
  expect moved.space == plan.rect(95, 49, 9, 7) and moved.halo.warm_seconds == 300
  expect moved.own_cells(kitchen.ledger.cells).map(cell => cell.temperature()) == before
}

test "a pizza that's hemmed in stays on its shelf when the jar under it is taken" {
  var kitchen = packed(:bare, 4)
  for (kind, x) in [(Kind.water, 20), (:cheese, 24), (:water, 40), (:jam, 30)] {
    add_food(edit kitchen, kind, x, 68 - kind.height)
  }

  jam = last_food(kitchen)
  add_food(edit kitchen, :pizza, 25, 60)
  expect last_food(kitchen).space == plan.rect(25, 60, 14, 3)

  // It drops by one cell, and bridges the gap between the two cheeses.
  kitchen.lift(jam.slot)
  expect kitchen.foods.first_where(item => item.kind == :pizza)?.space == plan.rect(25, 61, 14, 3)
}

test "the kitchen refuses a 49th food" {
  set_time_limit(2m)
  var kitchen = packed(:crammed, 4)
  while kitchen.foods.size < 48 { add_food(edit kitchen, :jam, 80, 70) }
  expect not kitchen.fetch(:jam, Spot { x: 80, y: 70 })
}

test "a food that's put back stays in the hand if the whole kitchen has no room for it" {
  // Pizzas hang all over the room and above each shelf, too close together for a bottle to stand.
  in_room = List.filled_by(24, k => Spot { x: 53 + 17 * (k % 4), y: 10 + 13 * (k / 4) })
  in_fridge = List.filled_by(8, k => Spot { x: 17 + 14 * (k % 2), y: 14 + 15 * (k / 2) })
  var kitchen = packed(:bare, 4), pizzas = List<Food>()
  for slot, corner in in_room + in_fridge {
    pizzas.push(Food { slot, kind: :pizza, space: Kind.pizza.held_at(corner) })
    stock(edit kitchen.ledger, pizzas[slot], 4 * degree)
  }

  kitchen.rearrange(0, pizzas)
  expect kitchen.fetch(:water, Spot { x: 90, y: 20 })
  kitchen.put_back(Spot { x: 60, y: 40 })
  bottle = last_food(kitchen)
  expect (bottle.kind, bottle.space, bottle.is_held) == (Kind.water, plan.rect(60, 40, 4, 11), true)
}

type Deed = add(Kind, i8, i8) | shift(u8, i8, i8) | remove(u8) | swing(Swing) | waft(i8, i8)

fn perform(edit kitchen: Kitchen, deed: Deed) {
  match deed {
    :add(kind, x, y) => add_food(edit kitchen, kind, x, y)
    :shift(which, x, y) => {
      kitchen.lift(kitchen.foods[Int(which) % kitchen.foods.size].slot)
      kitchen.carry_to(Spot { x, y })
      kitchen.step()
      kitchen.put_down()
    }
    :remove(which) => {
      kitchen.lift(kitchen.foods[Int(which) % kitchen.foods.size].slot)
      kitchen.put_away()
    }
    :waft(x, y) => for _ in 0..3 { kitchen.waft(Spot { x, y }, F32(x) - 30, F32(y) - 40) }
    :swing(swing) => kitchen.swing_door(swing)
  }
}

fn expect_tidy(kitchen: Kitchen) {
  for item in kitchen.foods {
    others = food.standing_spaces(kitchen.foods.filter(other => other.slot != item.slot))
    expect stacking.is_clear(item.space, others) and stacking.is_supported(item.space, others)
  }

  expect kitchen.wind.top_speed() < 4
  expect kitchen.field().degrees.all(degrees => -30 < degrees <= 70)
}

fn random_deed(edit rng: random.Rng) -> Deed {
  (which, x, y) = (u8(rng.below(256)), i8(rng.below(70) - 5), i8(rng.below(90) - 5))
  match rng.below(7) {
    0 => :add(Kind.all[rng.below(Kind.all.size)], x, y)
    1 => :remove(which)
    2 => :swing(0)
    3 => :swing(rng.below(91))
    4 => :waft(x, y)
    else => :shift(which, x, y)
  }
}

test "however food and the door are moved, nothing overlaps or floats, and the air stays sane" {
  set_time_limit(5m)
  var kitchen = packed(:crammed, 4), rng = random.new(each(1, 2, 3))
  for _ in 0..60 {
    perform(edit kitchen, random_deed(edit rng))
    for _ in 0..rng.below(30) { kitchen.step() }
    expect_tidy(kitchen)
  }
}

test "whatever a hand leaves standing in the fridge can be a packing, and starts at the dial" {
  set_time_limit(5m)
  var kitchen = packed(:crammed, 4), rng = random.new(each(4, 5, 6))
  for _ in 0..60 {
    perform(edit kitchen, random_deed(edit rng))
    inside = kitchen.foods.filter(item => plan.interior.holds(item.space))
    found = inside.map(item => packings.Packed { kind: item.kind, space: item.space })
    fresh = packed(own_packing(found), 6)
    expect fresh.food_readings().map(it => (it.kind, it.space, it.temperature))
      == inside.map(it => (it.kind, it.space, 6000))
  }
}

// ## Against a plain model

// The ledger's cell at each spot, worked out without the layout.
fn plain_occupants(kitchen: Kitchen) -> Map<Spot, Int> {
  var found = Map.of(plan.room.spots(), spot => (spot, spot.y * 120 + spot.x))
  for spot in plan.door_in_the_way(kitchen.swing).spots() {
    found[spot] = 9600 + (spot.y - 6) * 3 + spot.x - 47
  }

  for item in kitchen.foods.filter(it => not it.is_held) {
    for spot, cell in plain_cells_of(item) { found[spot] = cell }
  }

  found
}

fn plain_cells_of(item: Food) -> Map<Spot, Int> {
  var found = Map<Spot, Int>()
  for y in item.space.top..item.space.bottom {
    for x in item.space.left..item.space.right {
      found[Spot { x, y }] = 9795 + 64 * item.slot + found.size
    }
  }

  found
}

fn sides_of(spot: Spot) -> List<Spot> {
  [(1, 0), (0, 1), (-1, 0), (0, -1)].map(((x, y)) => Spot { x: spot.x + x, y: spot.y + y })
}

// Cells touch if they're side by side, unless both are air or one is the covered coil. A held food
// touches only itself and air.
fn plain_contacts(kitchen: Kitchen, is_covered: Bool) -> List<(Int, Int)> {
  (occupants, cells) = (plain_occupants(kitchen), kitchen.ledger.cells)
  var pairs = Set<(Int, Int)>()
  for spot, a in occupants {
    for side in sides_of(spot) {
      b = occupants.get(side) else continue
      if is_covered and (plan.cooling_coil.has(spot) or plan.cooling_coil.has(side)) { continue }
      if cells[a].material != :air or cells[b].material != :air {
        pairs.add((min(a, b), max(a, b)))
      }
    }
  }

  for item in kitchen.foods.filter(it => it.is_held) {
    own = plain_cells_of(item)
    for spot, a in own {
      for side in sides_of(spot) {
        b = own.get(side) else occupants.get(side) else continue
        if own.has(side) or cells[b].material == :air { pairs.add((min(a, b), max(a, b))) }
      }
    }
  }

  var found = List<(Int, Int)>()
  for pair in pairs { found.push(pair) }
  found.sorted()
}

fn expect_plain_contacts(kitchen: Kitchen) {
  for is_covered in [false, true] {
    contacts = kitchen.layout.contacts(is_covered)
    pairs = contacts.map(it => (Int(min(it.a, it.b)), Int(max(it.a, it.b))))
    expect pairs.sorted() == plain_contacts(kitchen, is_covered)
  }

  expect kitchen.swing == 0 or kitchen.gauges().is_coil_covered
}

test "however the door and the food are moved, cells touch just once, and only side by side" {
  set_time_limit(10m)
  packing = each(packings.ready_made)
  var kitchen = packed(packing, 4), rng = random.new(u64(number_of(packing)))
  add_food(edit kitchen, :pizza, 60, 70)
  for swing in [0, 1, 10, 57, 90] {
    kitchen.swing_door(swing)
    expect_plain_contacts(kitchen)
  }

  for _ in 0..12 {
    perform(edit kitchen, random_deed(edit rng))
    expect_plain_contacts(kitchen)
  }
}

test "a held food touches only itself and air, even over the coil, the door or other food" {
  set_time_limit(10m)
  var kitchen = opened_for(:crammed, each(0, 10), 0m)
  expect kitchen.fetch(:soup, Spot { x: 90, y: 20 })
  for (x, y) in [(90, 20), (0, 0), (200, 200), (10, 45), (14, 60), (44, 8), (25, 35)] {
    kitchen.carry_to(Spot { x, y })
    expect_plain_contacts(kitchen)
  }
}

fn plain_mean(kitchen: Kitchen, cells: [Int]) -> Int {
  total = cells.sum(i => kitchen.ledger.cells[i].heat / kitchen.ledger.cells[i].material.capacity)
  total / cells.size
}

// The claims about halos, the frost guard and the journal all take these figures on trust.
test "each shelf's figure is the mean of its own air, and each food's that of its own cells" {
  set_time_limit(5m)
  var kitchen = opened_for(each(packings.ready_made), 90, 1m)
  add_food(edit kitchen, :soup, 25, 26)
  expect kitchen.fetch(:pizza, Spot { x: 20, y: 10 })
  run_for(edit kitchen, 2m)

  occupants = plain_occupants(kitchen)
  for shelf, top in [9, 24, 39, 54] {
    cells = plan.rect(17, top, 30, 14).spots().filter_map(spot => occupants.get(spot))
    air = cells.filter(i => kitchen.ledger.cells[i].material == :air)
    expect kitchen.gauges().levels[shelf] == plain_mean(kitchen, air)
  }

  for k, shown in kitchen.food_readings() {
    item = kitchen.foods[k]
    own = plain_cells_of(item).values()
    expect shown.temperature == plain_mean(kitchen, own)
    expect item.coldest_part(kitchen.ledger.cells) == own.map(i => plain_mean(kitchen, [i])).min()
    expect (shown.slot, shown.warm_seconds) == (item.slot, item.halo.warm_seconds)
  }
}

// ## The room's setting

test "a fresh kitchen has its room as warm as the house, and its fridge at the dial" {
  room_setting = each(15..=30)
  kitchen = packed(:weekly, 4, room_setting)
  for spot in plan.room.spots() {
    found = kitchen.temperature_at(spot.place())
    if plan.interior.has(spot) {
      expect found == 4000
    } else if plan.cabinet.has(spot) or plan.door.has(spot) {
      expect found == (room_setting + 4) * 500
    } else {
      expect found == room_setting * 1000
    }
  }
}

test "a house that's made warmer changes nothing at once, and the room follows within two hours" {
  set_time_limit(10m)
  (from, to, used) = each((21, 21, "37.6"), (21, 30, "45.0"), (30, 30, "52.2"))
  var kitchen = packed(:weekly, 4, from)
  before = (kitchen.field(), kitchen.food_readings())
  kitchen.set_room(to)
  expect (kitchen.field(), kitchen.food_readings()) == before

  run_for(edit kitchen, 2h)
  expect watt_hours(kitchen).to_fixed(1) == used
  expect (kitchen.air_temperature(plan.rect(52, 0, 68, 80)) - to * degree).abs() < degree
}

test "water, pickles and jam come off the rack as warm as the house, and the rest as they always do" {
  room_setting = each(15, 21, 30)
  var kitchen = packed(:bare, 4)
  kitchen.set_room(room_setting)
  for kind in Kind.all { add_food(edit kitchen, kind, 80, 70) }
  expect kitchen.food_readings()[3..].map(item => item.temperature)
    == [4, room_setting, room_setting, room_setting, 4, 4, 4, 35, 70, 45].map(it => it * 1000)
}
