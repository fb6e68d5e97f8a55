// The frost guard, which shuts the cooling coil's cover before a food can freeze.
// A door that keeps opening keeps the sensor warm, so the thermostat never rests the motor, and it
// can't know that the back of the fridge is already too cold.
import ./materials { degree }
import ./thermostat { Dial, usual_dial }

// Cold air keeps coming for a while after the cover shuts, so these leave room to spare.
const least_mean = 1500
const least_cell = 0

// `mean` is a food's temperature, and `coldest` is that of its coldest cell. Someone who turns the
// dial down has asked for more cold, so the limits go down with it.
pub fn is_at_risk(dial: Dial, mean: Int, coldest: Int) -> Bool {
  // From the usual dial up, it never overlooks a food that has begun to freeze.
  claim if dial >= 4 and (mean <= 0 or coldest < 0) { result }

  // It never holds back the cold from a food that's no colder than the dial asks.
  claim if min(mean, coldest) >= dial * 1000 { not result }

  leeway = max(usual_dial - dial, 0) * degree
  mean < least_mean - leeway or coldest < least_cell - leeway
}

test is_at_risk {
  4, 1500, 0      => false
  4, 1499, 1499   => true
  4, 3000, -1     => true
  7, 1500, 0      => false
  7, 1499, 1499   => true
  1, -1500, -3000 => false
  1, -1501, -1501 => true
  1, 0, -3001     => true
}
