// Leaves the ready-made packings shut for a day, some after a change to the dial or the room. It
// fails if one wastes power, freezes a food or lets one get warm. The gate leaves it out, since it
// takes five minutes or so:
//
//     stet build slow/left_shut.stet && tmp/left_shut
import parallel
import ../site/src/rules/house { RoomSetting }
import ../site/src/rules/materials { watt_hour }
import ../site/src/rules/packings { Packing }
import ../site/src/rules/thermostat { Dial }
import ../site/src/sim/kitchen

data Settings { dial: Dial, room_setting: RoomSetting }

// The settings go from `first` to `then` at `change_hour`. `most_watt_hours` is for each four hours
// from `thrifty_hour` on, and no food may be frozen from `thawed_hour` on.
data Stay {
  packing: Packing,
  first: Settings,
  then: Settings,
  change_hour: Int = 0,
  hours: Int = 24,
  most_watt_hours: Int = 90,
  thrifty_hour: Int = 0,
  thawed_hour: Int = 0,
  may_get_warm: Bool = true,
}

// `work` has the motor's in each four hours, and `coldest` is the lowest that a food fell.
data Outcome {
  stay: Stay,
  work: List<Int> = [],
  coldest: Int = Int.max_value(),
  warm_seconds: Int = 0,
}

fn at(dial: Dial, room_setting: RoomSetting = 21) -> Settings { Settings { dial, room_setting } }

fn untouched(packing: Packing) -> List<Stay> {
  [at(3), at(4), at(4, room_setting: 22), at(4, room_setting: 30)].map(settings => Stay {
    packing,
    first: settings,
    then: settings,
    most_watt_hours: if settings.room_setting == 30 { 120 } else { 90 },
    may_get_warm: packing == :crammed or settings.room_setting != 21,
  })
}

const changed: List<Stay> = [
  Stay {
    packing: :bottles,
    first: at(4, room_setting: 30),
    then: at(4),
    change_hour: 8,
    thrifty_hour: 12,
  },
  Stay { packing: :bottles, first: at(3), then: at(4), change_hour: 8, thrifty_hour: 8 },
  Stay {
    packing: :weekly,
    first: at(2),
    then: at(3),
    change_hour: 6,
    hours: 30,
    thrifty_hour: 8,
    thawed_hour: 12,
    may_get_warm: false,
  },
  Stay {
    packing: :bottles,
    first: at(1, room_setting: 30),
    then: at(4, room_setting: 30),
    change_hour: 3,
    hours: 27,
    most_watt_hours: 120,
    thrifty_hour: 4,
    thawed_hour: 9,
  },
]

fn run(stay: Stay) -> Outcome {
  var fridge = kitchen.packed(stay.packing, stay.first.dial, stay.first.room_setting)
  var outcome = Outcome { stay }, counted = 0
  for hour in 0..stay.hours {
    if hour == stay.change_hour {
      fridge.turn_dial(stay.then.dial)
      fridge.set_room(stay.then.room_setting)
    }

    for _ in 0..3600 {
      fridge.step()
      if hour < stay.thawed_hour { continue }
      for item in fridge.food_readings() {
        outcome.coldest = min(outcome.coldest, item.temperature)
      }
    }

    if hour % 4 == 3 {
      outcome.work.push(fridge.gauges().motor_work - counted)
      counted = fridge.gauges().motor_work
    }
  }

  outcome.warm_seconds = fridge.food_readings().sum(item => item.warm_seconds)
  outcome
}

fn Outcome.has_held(self) -> Bool {
  @work[@stay.thrifty_hour / 4..].all(work => work <= @stay.most_watt_hours * watt_hour)
    and @coldest > 0
    and (@stay.may_get_warm or @warm_seconds == 0)
}

fn Settings.describe(self) -> Text { "dial {@dial} at {@room_setting}°" }

fn Outcome.describe(self) -> Text {
  used = @work.map(work => (F64(work) / watt_hour).to_fixed(0)).join(", ")
  settings = "{@stay.first.describe()}, then {@stay.then.describe()}"
  "{@stay.packing.label()}, {settings}: {used} Wh, coldest {@coldest}, warm for {@warm_seconds} s"
}

fn main() -> u8 {
  outcomes = parallel.map(packings.ready_made.flat_map(untouched) + changed, run)
  for outcome in outcomes { Console.print(outcome.describe()) }
  failures = outcomes.filter(outcome => not outcome.has_held())
  for failure in failures { Log.line("FAILED: {failure.describe()}") }
  if failures.is_empty() { 0 } else { 1 }
}
