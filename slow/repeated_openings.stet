// Opens the door in hundreds of rhythms, for two hours each, in the usual room and in the coldest
// and the warmest. It fails if a food freezes, or if a shelf's air dips further than README.md
// says. The gate leaves it out, since it takes half an hour or so:
//
//     stet build slow/repeated_openings.stet && tmp/repeated_openings
import parallel
import random
import ../site/src/rules/foods { Kind }
import ../site/src/rules/house { RoomSetting }
import ../site/src/rules/materials { degree }
import ../site/src/rules/packings { Packing }
import ../site/src/rules/plan { Spot }
import ../site/src/rules/thermostat { Dial }
import ../site/src/sim/kitchen { Kitchen }
import ../site/src/sim/test_setups { Rhythm }

const packed_count = 400
const lone_count = 200
const room_settings: List<RoomSetting> = [15, 21, 30]

// A light food by itself chills the fastest, since nothing else takes any of the cold.
type Contents = packed(Packing) | lone(Kind, Spot)

data Trial {
  contents: Contents,
  dial: Dial,
  rhythm: Rhythm,
  sensor: Spot = plan.usual_sensor,
  room_setting: RoomSetting = house.usual_room_setting,
}

// `margin` is how far the coldest food stayed above what `coldest_allowed` gives. `dip` is the most
// that a shelf's air fell in one opening.
data Outcome { trial: Trial, margin: Int = Int.max_value(), dip: Int = 0, dipped_to: Int = 0 }

// From five seconds to half an hour, with short times as well tried as long ones.
fn random_seconds(edit rng: random.Rng) -> Int {
  least = 5 * 2.pow(rng.below(8))
  least + rng.below(2 * least)
}

fn packed_trial(number: Int) -> Trial {
  var rng = random.new(u64(number))
  Trial {
    contents: :packed(packings.ready_made[number % packings.ready_made.size]),
    dial: if rng.below(2) == 0 { 4 } else { 1 + rng.below(7) },
    rhythm: Rhythm {
      swing: if rng.below(2) == 0 { 90 } else { 1 + rng.below(20) },
      open: random_seconds(edit rng),
      shut: random_seconds(edit rng),
    },
  }
}

// Most are on the bottom shelf, where the cold drains to, and have the door shut only briefly.
fn lone_trial(number: Int) -> Trial {
  var rng = random.new(u64(packed_count + number))
  kind = [Kind.lettuce, :lettuce, :cheese, :pizza][rng.below(4)]
  spot = Spot { x: 17 + rng.below(24), y: if rng.below(3) > 0 { 60 } else { 9 + rng.below(40) } }
  is_brief = rng.below(2) == 0
  Trial {
    contents: :lone(kind, spot),
    dial: 3 + rng.below(2),
    rhythm: Rhythm {
      swing: if rng.below(2) == 0 { 90 } else { 1 + rng.below(20) },
      open: if is_brief { 10 + rng.below(50) } else { random_seconds(edit rng) },
      shut: if is_brief { 3 + rng.below(15) } else { random_seconds(edit rng) },
    },
    sensor: if rng.below(4) > 0 { plan.usual_sensor } else { Spot { x: 46, y: 9 + rng.below(59) } },
  }
}

fn kitchen_for(trial: Trial) -> Kitchen {
  match trial.contents {
    :packed(packing) => kitchen.packed(packing, trial.dial, trial.room_setting)
    :lone(kind, spot) => {
      var fridge = kitchen.packed(:bare, trial.dial, trial.room_setting)
      for item in fridge.food_readings() {
        fridge.lift(item.slot)
        fridge.put_away()
      }

      if not fridge.fetch(kind, spot) { panic("an empty kitchen has a free slot") }
      fridge.put_down()
      fridge
    }
  }
}

// The two coldest settings freeze food even with the door shut.
fn coldest_allowed(trial: Trial) -> Int {
  if trial.dial < 3 { (trial.dial - 4) * degree } else { 0 }
}

// A warmer room leaves a shelf's air further to fall.
fn deepest_dip(room_setting: RoomSetting) -> Int {
  if room_setting == 30 { 11_500 } else { 10_000 }
}

fn run(trial: Trial) -> Outcome {
  var fridge = kitchen_for(trial), outcome = Outcome { trial }
  fridge.move_sensor(trial.sensor)
  var at_opening = fridge.gauges().levels, was_open = false
  for second in 0..7200 {
    swing = trial.rhythm.swing_at(second)
    if swing > 0 and not was_open { at_opening = fridge.gauges().levels }
    was_open = swing > 0
    fridge.swing_door(swing)
    fridge.step()
    for item in fridge.food_readings() {
      outcome.margin = min(outcome.margin, item.temperature - coldest_allowed(trial))
    }

    if swing == 0 { continue }
    for k, air in fridge.gauges().levels {
      fall = at_opening[k] - air
      if fall > outcome.dip { (outcome.dip, outcome.dipped_to) = (fall, air) }
    }
  }

  outcome
}

fn Outcome.describe(self) -> Text {
  Trial { contents, dial, rhythm, sensor, room_setting } = @trial
  Rhythm { swing, open, shut, .. } = rhythm
  inside = match contents {
    :packed(packing) => "{packing.label()}"
    :lone(kind, spot) => "{kind.name} let go at {spot.x},{spot.y}"
  }

  habit = "dial {dial}, sensor at {sensor.x},{sensor.y}, {swing}° for {open} s, shut for {shut} s"
  "Room {room_setting}, {inside}, {habit}: food's margin {@margin}, air dips by {@dip} to {@dipped_to}"
}

fn main() -> u8 {
  rhythms = List.filled_by(packed_count, packed_trial) + List.filled_by(lone_count, lone_trial)
  trials =
    room_settings.flat_map(room_setting => rhythms.map(rhythm => Trial { ..rhythm, room_setting }))
  outcomes = parallel.map(trials, run)
  for outcome in outcomes { Console.print(outcome.describe()) }
  failures = outcomes.filter(
    outcome => outcome.margin <= 0 or outcome.dip > deepest_dip(outcome.trial.room_setting)
  )
  for failure in failures { Log.line("FAILED: {failure.describe()}") }
  if failures.is_empty() { 0 } else { 1 }
}
