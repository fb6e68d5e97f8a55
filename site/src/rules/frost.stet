// The frost guard, which shuts the cooling coil's cover before a food can freeze.
// A door that keeps opening keeps the sensor warm, so the thermostat never rests the motor, and it
// can't know that the back of the fridge is already too cold.
import ./foods { Kind }
import ./thermostat { Dial }

// Cold air keeps coming for a while after the cover shuts. Much more does if the door opens, since
// the fan stops and the duct drains onto the bottom shelf. A door that has just been open may well
// open again, so the guard is wary for this long afterward.
pub const wary_seconds = 300

// The coldest that a food may be before the cover shuts. Below 3 on the dial, someone has asked for
// frost.
table least_mean(dial: Dial, is_wary: Bool) -> Int {
  1 | false => -1500
  2 | false => -500
  3 | false => 1250
  _ | false => 1500
  1 | true  => 500
  2 | true  => 1500
  _ | true  => 2500
}

// A food's coldest cell may be this much colder still.
const cell_leeway = 1500

// Frost is the heat that it would take to bring freezing air up to zero. Shutting the cover doesn't
// call back what's already loose, and one food may get 45% of it. This is how far that would chill
// a food, which is furthest for a light one.
pub fn chill(frost: Size, kind: Kind) -> Size {
  frost * 45 / (100 * kind.cell_count() * kind.material.capacity)
}

// A lettuce takes 1,440 joules a degree, and a bottle of water 7,040.
expect chill(3_200_000, :lettuce) == 1000 and chill(3_200_000, :water) == 204

// Frost dwindles as soon as the cover shuts, so a guard that went by each reading would flap. It
// adds a kilojoule to a new peak, and then forgets two joules in each step.
pub fn remembered(last: Size, frost: Size) -> Size {
  claim frost <= result <= max(last, frost + 1_000_000)
  claim if frost <= last { result == max(frost, last - 2000) }

  if frost > last { frost + 1_000_000 } else { max(frost, last - 2000) }
}

// `mean` is a food's temperature, `coldest` is that of its coldest cell, and `chill` is how much
// colder it may yet get.
pub fn is_at_risk(dial: Dial, is_wary: Bool, mean: Int, coldest: Int, chill: Size) -> Bool {
  // From the usual dial up, it never overlooks a food that has begun to freeze.
  claim if dial >= 4 and (mean <= 0 or coldest < 0) { result }

  // From 3 up it acts before a food freezes, and two degrees before if the door has just been open.
  claim if dial >= 3 and mean <= (if is_wary { 2000 } else { 500 }) { result }

  // It also acts a degree before the frost could freeze a food, however warm that food is now.
  claim if dial >= 3 and mean - chill <= 1000 { result }

  // It never holds back the cold from a food that's no colder than the dial asks, unless the frost
  // could take it below 1.5 degrees.
  claim if min(mean, coldest) >= dial * 1000 and (dial < 3 or mean - chill >= 1500) { not result }

  least = least_mean(dial, is_wary)
  mean < least
    or coldest < least - cell_leeway
    or (dial >= 3 and mean - chill < least_mean(dial, false))
}

test is_at_risk {
  4, false, 1500, 0, 0       => false
  4, false, 1499, 1499, 0    => true
  4, false, 3000, -1, 0      => true
  3, false, 1250, -250, 0    => false
  3, false, 1249, 1249, 0    => true
  7, false, 1500, 0, 0       => false
  7, false, 1499, 1499, 0    => true
  1, false, -1500, -3000, 0  => false
  1, false, -1501, -1501, 0  => true
  1, false, 0, -3001, 0      => true
  3, true, 2500, 1000, 0     => false
  3, true, 2499, 2499, 0     => true
  3, true, 3000, 999, 0      => true
  7, true, 2500, 1000, 0     => false
  1, true, 500, -1000, 0     => false
  1, true, 499, 499, 0       => true
  4, false, 4500, 3999, 3000 => false
  4, false, 4499, 3999, 3000 => true
  4, true, 4500, 3999, 3000  => false
  4, false, 4000, 4000, 3000 => true
  3, false, 2249, 2000, 1000 => true
  2, false, 0, 0, 3000       => false
}

// A food has warmed to a setting once it's this far above that setting's limits. One that's only
// just above them is still giving up heat to the cold around it, and would dip under them again.
const warming_margin = 500

// A food in the path of the cold air never warms that far, so the guard waits only this long.
pub const lenient_seconds = 3 * 3600

// When the dial is turned up, the guard follows it only as each food warms. Given the setting that
// it went by for a food, this is the one to go by now, or none if it has caught up with the dial.
pub fn lagging_dial(last: Dial, dial: Dial, mean: Int, coldest: Int, chill: Size) -> Dial? {
  // It guards a food at least as well as before, and only lags behind a dial that's gone up.
  claim if result is some(setting) { last <= setting < dial }

  // It lags just until the food is half a degree clear of the dial's limits.
  claim (result is none)
    == (dial <= last or not is_at_risk(dial, false, mean - 500, coldest - 500, chill))

  // Moving on never puts at risk a food that wasn't.
  claim if is_at_risk(result else dial, false, mean, coldest, chill) {
    is_at_risk(last, false, mean, coldest, chill)
  }

  // A food that has got to 1.75 degrees all through, with its chill to spare, is kept from freezing
  // again.
  claim if dial >= 3 and min(mean - chill, coldest) >= 1750 { (result else dial) >= 3 }

  for setting in last..dial {
    if is_at_risk(setting + 1, false, mean - warming_margin, coldest - warming_margin, chill) {
      return setting
    }
  }

  none
}

test lagging_dial {
  1, 4, -1500, -3000, 0 => 1
  1, 4, -1, -1, 0       => 1
  1, 4, 0, -1500, 0     => 2
  1, 4, 1749, 1749, 0   => 2
  1, 4, 1750, 250, 0    => 3
  1, 4, 1999, 1999, 0   => 3
  1, 4, 3000, 499, 0    => 3
  1, 4, 2000, 500, 0    => none
  1, 4, 2000, 500, 1    => 3
  3, 4, -1500, -3000, 0 => 3
  1, 7, 2000, 500, 0    => none
  4, 4, -1500, -3000, 0 => none
  4, 2, -1500, -3000, 0 => none
}
