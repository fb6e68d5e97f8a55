import random
import shading { vec2 }
import ./art/rack
import ./gesture { mouse_inputs }
import ./journal { Stage }
import ./rules/foods { Kind }
import ./rules/plan { Level, Spot, rect }
import ./rules/routine { Routine }

fn drag(edit world: World, from: Vec2, to: Vec2) {
  for input in mouse_inputs(from, to) { world.apply(input) }
}

fn all_of(world: World, kind: Kind) -> List<FoodReading> {
  world.kitchen.food_readings().filter(item => item.kind == kind)
}

test "soup from the rack lands hot on a shelf, and is gone once it's dragged back" {
  var world = World()
  drag(edit world, vec2(92, 25), vec2(28, 44))
  expect all_of(world, :soup).map(it => (it.space, it.temperature))[1..]
    == [(rect(24, 43, 9, 7), 70_000)]
  drag(edit world, vec2(28, 46), vec2(100, 20))
  expect all_of(world, :soup).size == 1
}

test "a jar falls to the shelf when the box under it is taken away" {
  var world = World()
  drag(edit world, vec2(28, 51), vec2(100, 50))
  expect all_of(world, :pizza)[0].space == rect(90, 53, 14, 3)
  expect all_of(world, :jam).any(jar => jar.space == rect(18, 48, 4, 5))
}

test "a tap opens or shuts the door, and a drag leaves it where it's let go" {
  var world = World()
  drag(edit world, vec2(52, 35), vec2(52.2, 35))
  expect world.snapshot().gauges.swing == 90
  drag(edit world, vec2(74, 35), vec2(63, 35))
  expect world.snapshot().gauges.swing == 30
  drag(edit world, vec2(55, 20), vec2(55, 20))
  expect world.snapshot().gauges.swing == 0
}

test "the sensor follows the pointer, but stays in the fridge" {
  var world = World()
  drag(edit world, vec2(45, 46), vec2(20.5, -50))
  expect world.snapshot().gauges.sensor == Spot { x: 20, y: 9 }
}

test "a second press takes nothing more while the hand is full" {
  var world = World()
  world.apply(:press(vec2(92, 25)))
  world.apply(:press(vec2(38, 48)))
  expect world.kitchen.food_readings().filter(it => it.is_held).map(it => it.kind) == [:soup]
}

fn run_for(edit world: World, time: Duration) {
  for _ in 0..time.ms() / 1000 { world.step() }
}

fn is_open(world: World) -> Bool { world.snapshot().gauges.swing > 0 }

test "left alone, the door opens by itself and shuts ten minutes later" {
  set_time_limit(2m)
  var world = World()
  world.apply(:move_to(vec2(80, 40)))
  run_for(edit world, 75s)
  expect is_open(world)
  drag(edit world, vec2(28, 51), vec2(100, 50))
  run_for(edit world, 599s)
  expect is_open(world)
  run_for(edit world, 1s)
  expect not is_open(world) and world.timer is :off
}

test "the timer leaves the door to someone who has taken over" {
  var world = World()
  world.apply(:turn_dial(2))
  expect world.timer is :off
  world.apply(:open_for_a_while)
  world.apply(each(Input.toggle_door, Input.repack(:bare)))
  expect world.timer is :off and not is_open(world) and world.snapshot().gauges.dial == 2
}

// It has three openings of five seconds, with six between.
fn watching() -> World {
  var world = World()
  drag(edit world, vec2(45, 46), vec2(20, 12))
  run_for(edit world, 3s)
  world.apply(:watch(Side { packing: :bottles, dial: 6, routine: Routine(3, 5, 6) }))
  world
}

// It has a mark for each step, which is O if the door was open for it.
fn door_marks(edit world: World, seconds: Int) -> Text {
  var marks = ""
  for _ in 0..seconds {
    marks.add(if is_open(world) { "O" } else { "-" })
    world.step()
  }

  marks
}

test "a side that's watched starts afresh, and its routine outlasts all that leaves the door be" {
  var world = watching()
  now = world.snapshot()
  expect (now.packing, now.gauges.dial, now.gauges.seconds) == (Packing.bottles, 6, 0)
  expect now.gauges.sensor == plan.usual_sensor and now.gauges.levels == [6000, 6000, 6000, 6000]
  expect door_marks(edit world, 7) == "OOOOO--"

  drag(edit world, vec2(92, 25), vec2(100, 50))
  world.apply(:turn_dial(2))
  expect door_marks(edit world, 33) == "----OOOOO------OOOOO-------------"
  expect world.journal.openings.map(row => row.open_seconds) == [5, 5, 5]
}

test "taking over the door or starting again ends a routine, whether the door is open or shut" {
  (seconds, way) = (each(2, 7), each(0..4))
  var world = watching()
  run_for(edit world, 1s * seconds)
  match way {
    0 => world.apply(:toggle_door)
    1 => world.apply(:open_for_a_while)
    2 => world.apply(:repack(:bottles))
    else => drag(edit world, vec2(52, 35), vec2(if is_open(world) { 42 } else { 58 }, 35))
  }

  swing = world.kitchen.gauges().swing
  for _ in 0..30 {
    world.step()
    expect world.kitchen.gauges().swing == swing
  }
}

test "a packing keeps its name until the food inside is changed" {
  var world = World()
  world.apply(:repack(:bottles))
  drag(edit world, vec2(92, 25), vec2(100, 50))
  expect world.snapshot().packing == Packing.bottles
  drag(edit world, vec2(23, 18), vec2(70, 70))
  expect world.snapshot().packing is none
}

test "a kept packing has no food that's in the hand, and names the rows opened while it's known" {
  var world = World()
  world.apply(:repack(:bare))
  for input in [Input.press(vec2(28, 48)), :drag_to(vec2(28, 33))] { world.apply(input) }
  world.animate(1)
  contents = world.snapshot().contents()
  expect contents.map(item => item.kind) == [:cheese, :cheese]

  cheeses = Packing.kept(packings.Kept { name: "Cheeses", contents })
  for known in [[cheeses][..], []] {
    world.know(known)
    for input in [Input.repack(cheeses), :toggle_door] { world.apply(input) }
    world.step()
  }

  expect world.journal.openings.map(row => row.packing) == [none, cheeses]
}

fn ten_minute_opening(packing: Packing) -> Opening {
  var world = World()
  world.apply(:repack(packing))
  world.apply(:open_for_a_while)
  for _ in 0..3600 {
    world.step()
    if world.journal.openings[0].stage is :recovered { return world.journal.openings[0] }
  }

  panic("it didn't recover in an hour")
}

test "cold bottles speed the recovery, and a fridge that's crammed or bare is slower" {
  set_time_limit(5m)
  openings = [Packing.bottles, :weekly, :crammed, :bare].map(ten_minute_opening)
  expect openings.all(it => it.open_seconds == 600 and it.first_to_warm == Level.top)
  times = openings.map(it => it.recovery_seconds)
  expect times[0] < times[1] < times[2] < times[3]
  expect times == [727, 802, 1180, 1845]
}

fn opened_for(packing: Packing, time: Duration) -> World {
  var world = World()
  world.apply(:repack(packing))
  world.apply(:toggle_door)
  run_for(edit world, time)
  world
}

fn is_cold(world: World) -> Bool { world.kitchen.gauges().levels.all(air => air <= 6000) }

test "bottles are cold again when they first stay cold, and not when they first dip" {
  set_time_limit(5m)
  var world = opened_for(:bottles, 90s)
  world.apply(:toggle_door)
  var was_cold: List<Bool> = [is_cold(world)]
  for _ in 0..900 {
    world.step()
    was_cold.push(is_cold(world))
  }

  opening = world.journal.openings[0]
  expect opening.stage is :recovered
  for start in 0..=opening.recovery_seconds {
    expect was_cold[start..start + 301].all(it => it) == (start == opening.recovery_seconds)
  }
}

test "hot soup that's slipped in keeps the recovery under way" {
  set_time_limit(5m)
  var world = opened_for(:weekly, 20s)
  drag(edit world, vec2(92, 25), vec2(37, 29))
  expect Level.upper.space.holds(all_of(world, :soup)[1].space)
  run_for(edit world, 10s)
  world.apply(:toggle_door)
  run_for(edit world, 1800s)
  expect world.journal.openings[0].stage == Stage.recovering
}

test "opening the door or repacking cuts a recovery short, even after two cold minutes" {
  set_time_limit(5m)
  var world = opened_for(:weekly, 600s)
  world.apply(:toggle_door)
  while not is_cold(world) { world.step() }
  run_for(edit world, 120s)
  world.apply(each(Input.toggle_door, Input.repack(:bare)))
  world.step()
  expect world.journal.openings.last()?.stage == Stage.cut_short
}

test "a drag through the air sets it moving, and a hover doesn't" {
  var world = World()
  place = Spot { x: 70, y: 50 }.place()
  world.apply(:move_to(vec2(70, 50)))
  expect world.snapshot().field.rightward[place] == 0
  drag(edit world, vec2(66, 50), vec2(70, 50))
  expect world.snapshot().field.rightward[place] > 0.1
}

test "the table counts all the motor's work, from the moment that the door opens" {
  var world = World()
  world.apply(:turn_dial(1))
  world.apply(:toggle_door)
  run_for(edit world, 10s)

  // On the lowest setting the motor starts at once, and does 88 joules a second.
  expect (world.journal.openings[0].open_seconds, world.journal.openings[0].motor_work)
    == (10, 880_000)
}

test "however the door is opened, its row spans the very seconds and the work that followed" {
  set_time_limit(5m)
  way: List<Input> =
    each([:toggle_door], [:open_for_a_while], mouse_inputs(vec2(52, 35), vec2(55, 35)))

  var world = World()
  world.apply(:turn_dial(1))
  for seconds in [1, 7, 30] {
    for input in way { world.apply(input) }
    at_opening = world.kitchen.gauges()
    run_for(edit world, 1s * seconds)
    (row, now) = (world.journal.openings[0], world.kitchen.gauges())
    expect row.start == at_opening and row.open_seconds == seconds
    expect row.motor_work == now.motor_work - at_opening.motor_work

    world.apply(if seconds == 1 { Input.toggle_door } else { Input.repack(:bare) })
    run_for(edit world, 5s)
  }
}

test "tapping a pizza in a crammed fridge leaves it on its shelf" {
  var world = World()
  world.apply(:repack(:crammed))
  drag(edit world, vec2(36, 36.5), vec2(36, 36.5))
  expect all_of(world, :pizza).all(box => Level.upper.space.holds(box.space))
}

test "tapping a bottle that stands in front of the rack doesn't throw it away" {
  var world = World()
  for _ in 0..2 { drag(edit world, vec2(96, 17), vec2(100, 43)) }
  expect all_of(world, :water).map(it => it.space) == [rect(98, 45, 4, 11), rect(98, 34, 4, 11)]
  drag(edit world, vec2(100, 36), vec2(100, 36))
  expect all_of(world, :water).size == 2
}

test "a tap anywhere, even a shaky one, leaves every food just where it was" {
  set_time_limit(5m)
  var world = World(), rng = random.new(1)
  world.apply(:repack(each(packings.ready_made)))
  for _ in 0..3 { drag(edit world, vec2(96, 17), vec2(100, 43)) }
  before = world.kitchen.food_readings()
  for space in before.map(item => item.space) + Kind.all.map(rack.space_of) {
    at = corner_of(space) + vec2(F32(rng.below(space.width())), F32(rng.below(space.height())))
    drag(edit world, at, at + vec2(F32(rng.float()), F32(rng.float())) / 2)
    expect world.kitchen.food_readings() == before
  }
}

fn drag_and_interrupt(edit world: World, from: Vec2, to: Vec2) {
  for input in mouse_inputs(from, to, ending: :interrupt) { world.apply(input) }
}

test "a box whose drag is interrupted is put down by its old place, where a jar has fallen" {
  var world = World()
  drag_and_interrupt(edit world, vec2(28, 51), vec2(100, 20))
  expect all_of(world, :jam).any(jar => jar.space == rect(18, 48, 4, 5))
  expect all_of(world, :pizza).map(it => (it.space, it.is_held)) == [(rect(22, 50, 14, 3), false)]
}

// All that's known of each food, apart from where it is.
fn contents(world: World) -> List<FoodReading> {
  placeless = world.kitchen.food_readings().map(it => FoodReading { ..it, space: plan.room })
  placeless.sorted_by(it => it.slot)
}

test "whichever food's drag is interrupted, and wherever, every food keeps its heat and its halo" {
  set_time_limit(5m)
  var world = World(), rng = random.new(1)
  world.apply(:repack(each(packings.ready_made)))
  for _ in 0..3 { drag(edit world, vec2(96, 17), vec2(100, 43)) }
  run_for(edit world, 30s)
  before = contents(world)
  expect before.any(it => it.warm_seconds == 30)
  for k, slot in before.map(it => it.slot) {
    item = world.kitchen.food_readings().first_where(it => it.slot == slot) else panic("it's lost")
    to = if k % 2 == 0 { vec2(100, 20) } else { vec2(F32(rng.below(130)), F32(rng.below(90))) }
    drag_and_interrupt(edit world, corner_of(item.space) + 1.5, to)
    expect contents(world) == before
  }
}

test "each stretch of the chart is marked just if the door was open or the motor ran in it" {
  set_time_limit(5m)
  var world = World(), rng = random.new(each(1, 2, 3))

  // What happened in the last kitchen leaves no mark on the new one's chart.
  for input in [Input.toggle_door, :turn_dial(1)] { world.apply(input) }
  run_for(edit world, 7s)
  for input in [Input.turn_dial(4), :repack(:bare)] { world.apply(input) }

  // The motor runs with the dial at 1, and rests with it at 7.
  var steps = List<Gauges>()
  for _ in 0..300 {
    world.kitchen.swing_door(if rng.below(25) == 0 { 90 } else { 0 })
    world.apply(:turn_dial(if rng.below(25) == 0 { 1 } else { 7 }))
    world.step()
    steps.push(world.kitchen.gauges())
  }

  expected = steps.chunks(20).list().map(stretch => Sample {
    levels: stretch[19].levels,
    is_open: stretch.any(it => it.swing > 0),
    is_running: stretch.any(it => it.is_running),
  })

  expect expected.any(it => it.is_open != it.is_running)
  expect world.snapshot().history == expected
}

// ## The room's warmth

test "the room's slider neither starts afresh, nor ends a timed opening or a routine" {
  set_time_limit(2m)
  var world = watching()
  expect door_marks(edit world, 7) == "OOOOO--"
  world.apply(:set_room(30))
  expect door_marks(edit world, 11) == "----OOOOO--"

  world.apply(:open_for_a_while)
  run_for(edit world, 10s)
  world.apply(:set_room(15))
  run_for(edit world, 589s)
  expect door_marks(edit world, 2) == "O-" and world.snapshot().gauges.seconds == 619
}

fn started_at(room_setting: RoomSetting) -> World {
  var world = World()
  for input in [Input.set_room(room_setting), :repack(:weekly)] { world.apply(input) }
  world
}

// Whether the cat was out of her bed at any moment of this time.
fn cat_leaves(edit world: World, time: Duration) -> Bool {
  var has_left = false
  for _ in 0..time.ms() / 6000 {
    world.animate(0.1)
    has_left = has_left or world.cat.leap > 0
    run_for(edit world, 6s)
  }

  has_left
}

test "in any room, only the fridge's air gets the cat out of bed, and she's back once it has gone" {
  set_time_limit(20m)
  (from, to) = each((15, 15), (30, 30), (15, 30), (30, 15))
  var world = started_at(from)
  expect not cat_leaves(edit world, 1m)
  world.apply(:set_room(to))
  expect not cat_leaves(edit world, if from == to { 1m } else { 2h })

  world.apply(:open_for_a_while)
  expect cat_leaves(edit world, 15m) and world.cat.leap == 1
  _ = cat_leaves(edit world, 105m)
  expect not cat_leaves(edit world, 10m)
}
