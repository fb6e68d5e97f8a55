// The thermostat, which knows nothing of the door or the food. It only has its sensor's reading.
import ./materials { degree }

// The temperature that's asked for, in whole degrees.
pub type Dial = Int where 1 <= it <= 7

pub const usual_dial: Dial = 4

// The reading may stray this far from the dial, so that the motor doesn't chatter.
const slack = 1500

pub type Thermostat { pub readonly dial: Dial, pub readonly is_on: Bool = false }

pub fn Thermostat.new(dial: Dial) -> Thermostat { Thermostat { dial } }

// Turning the dial switches nothing until the next reading.
pub fn Thermostat.turn(edit self, dial: Dial) {
  claim @dial == dial and @is_on == old @is_on

  @dial = dial
}

pub fn Thermostat.sense(edit self, reading: Int) {
  claim @dial == old @dial
  claim @is_on == calls_for_cold(old self, reading)

  // It never starts on a reading that's cold enough, or stops on one that's too warm.
  claim if @is_on != old @is_on { @is_on == (reading > @dial * degree) }

  // Wherever the dial is, it doesn't run at a degree of frost, or rest at nine degrees.
  claim if reading <= -degree { not @is_on }
  claim if reading >= 9 * degree { @is_on }

  if reading > @dial * degree + slack { @is_on = true }
  if reading < @dial * degree - slack { @is_on = false }
}

// Whether a thermostat should be on once it has had this reading.
pub spec fn calls_for_cold(thermostat: Thermostat, reading: Int) -> Bool {
  excess = reading - thermostat.dial * 1000
  if thermostat.is_on { excess >= -1500 } else { excess > 1500 }
}

test "it starts above 5.5 degrees, and runs until the reading is below 2.5" {
  var thermostat = Thermostat(4), states = List<Bool>()
  for reading in [5500, 5501, 4000, 2500, 2499, 4000] {
    thermostat.sense(reading)
    states.push(thermostat.is_on)
  }

  expect states == [false, true, true, true, false, false]
}
