import shading { vec2 }
import ./rules/packings { Contents, Kept, Packed, Packing }
import ./rules/routine { Routine }
import ./sim/readings { FoodReading }
import ./world { Input, World }

// A world whose dial, room, sensor, food, air and door have all been meddled with.
fn used_world() -> World {
  var meddled = World()
  for (from, to) in [((45, 46), (20, 12)), ((92, 25), (28, 44)), ((66, 50), (70, 50))] {
    (start, end) = (vec2(F32(from.0), F32(from.1)), vec2(F32(to.0), F32(to.1)))
    for input in [Input.press(start), :drag_to(end), :release] { meddled.apply(input) }
  }

  for input in [Input.turn_dial(1), :set_room(30), :toggle_door] { meddled.apply(input) }
  for _ in 0..60 { meddled.step() }
  meddled
}

// Watches a side untouched, and works out its figures from what the picture is given each second.
// Only the heat inside and its gain are left out, since the picture isn't given those.
fn watch(side: Side, seconds: Int) -> Tally {
  var watched = used_world(), seen = List<Gauges>(), items = List<FoodReading>()
  watched.apply(:watch(side))
  for second in 0..=seconds {
    if second > 0 { watched.step() }
    watched.animate(1)
    now = watched.snapshot()
    seen.push(now.gauges)
    if now.foods.map(it => it.item).max_by(it => it.temperature) is some(item) { items.push(item) }
  }

  // The frost guard rests the motor at some time, so a count that went by the thermostat would
  // differ.
  expect seen.any(it => it.is_thermostat_on and not it.is_running)

  is_warm = seen.map(it => it.levels.map(air => air >= (side.dial + 3) * 1000))
  is_cold = seen.map(it => it.levels.all(air => air <= (side.dial + 2) * 1000))
  shut_at = (seen.find_last_where(it => it.swing > 0) else panic("it never opened")) + 1
  steps = List.filled_by(seconds, it => it)
  cold_at =
    steps.first_where(k => shut_at < k <= seconds - 300 and not is_cold[k..k + 301].has(false))
  Tally {
    motor_work: 88_000 * steps.count(k => seen[k + 1].is_running),
    running_seconds: steps.count(k => seen[k + 1].is_running),
    first_to_warm: is_warm.filter_map(levels => levels.find(true)).first().map(k => Level.all[k]),
    recovery_seconds: cold_at.map(second => second - shut_at),
    warmest: items.max_by(it => it.temperature).map(item => Peak {
      kind: item.kind,
      level: Level.all.first_where(it => it.space.holds(item.space)) else panic("it's on no shelf"),
      temperature: item.temperature,
    }),
    longest_warm_seconds: watched.snapshot().foods.map(it => it.item.warm_seconds).max() else 0,
  }
}

test "a side's figures are just those of watching it for two hours, whatever was there before" {
  set_time_limit(20m)
  side = Side { packing: :crammed, dial: 5, routine: Routine(3, 400, 900) }
  var play = Play(side, :used)
  while play.advance(777) < trial_seconds {}
  seen = watch(side, 7200)
  expect Tally { ..play.tally(), heat_inside: 0, heat_gained: 0 } == seen
  expect seen.longest_warm_seconds > 0 and seen.recovery_seconds is not none
}

fn played(contents: [Packed], door: Door, strides: [Size]) -> Tally {
  packing =
    Packing.kept(Kept { name: "Mine", contents: Contents.of(contents) else panic("unsound") })
  var play = Play(Side { packing, dial: 4, routine: Routine(2, 30, 10) }, door)
  for seconds in strides { _ = play.advance(seconds) }
  play.tally()
}

test "neither the order of a packing's foods nor the pauses in a play make any difference" {
  set_time_limit(5m)
  contents = Packing.bottles.contents()
  expect played(contents, :used, [90]) == played(contents.reversed(), :used, [1, 29, 0, 10, 50])

  // After a second, every bottle is still at four degrees.
  expect played(contents.reversed(), :used, [1]).warmest
    == Peak { kind: :water, level: :top, temperature: 4000 }
}

test "the heat inside is that of the air, the fittings, the coil and the food, and not the walls" {
  // The panels are foam, which holds as much as air. A shelf's cell holds 25 and the coil's 120.
  empty = 4000 * (10 * 36 * 59 + (25 - 10) * 3 * 26 + (120 - 10) * 22)
  jar = Packed { kind: :jam, space: Kind.jam.standing(20, 23) }
  expect played([], :left_shut, []) == Tally { heat_inside: empty }
  expect played([jar], :left_shut, []).heat_inside == empty + 4000 * (110 - 10) * 20
}

test "the heat gained counts from the fresh start" {
  (fresh, later) = (played([], :used, []), played([], :used, [30]))
  expect later.heat_gained > 0 and later.heat_gained == later.heat_inside - fresh.heat_inside
}

test "a food that reaches past a shelf is on the level that its middle is in" {
  expect [57, 59, 68].map(bottom => level_of(Kind.water.standing(43, bottom)))
    == [:lower, :bottom, :bottom]
}

test "the door costs the extra work and half of the extra heat, but never less than nothing" {
  shut = Tally { motor_work: 1000, heat_inside: 5000 }
  expect door_cost(Tally { motor_work: 1300, heat_inside: 5400 }, shut) == 500
  expect door_cost(Tally { motor_work: 1300, heat_inside: 4600 }, shut) == 100
  expect door_cost(Tally { motor_work: 900, heat_inside: 5400 }, shut) == 100
  expect door_cost(Tally { motor_work: 900, heat_inside: 5100 }, shut) == 0
}

test "the cost in all is the work and half of the heat gained, but never less than nothing" {
  costs = [400, 0, -400, -2000, -2400].map(
    heat_gained => Tally { motor_work: 1000, heat_gained }.cost_in_all()
  )
  expect costs == [1200, 1000, 800, 0, 0]
}
