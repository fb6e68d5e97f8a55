// Draws hundreds of packings, rooms and rhythms, with the dial at 3 or above, and plays each for
// two hours. It fails if a food comes within a degree of freezing. The gate leaves it out, since it
// takes five minutes or so:
//
//     stet build slow/own_packings.stet && tmp/own_packings
import parallel
import random
import ../site/src/rules/materials { degree }
import ../site/src/sim/kitchen
import ../site/src/sim/test_setups { Rhythm, varied_packing }

const trial_count = 240

// Gives the lowest that any food fell. Trials are drawn from their numbers.
fn coldest_in(number: Int) -> Int {
  var rng = random.new(u64(number))
  packing = varied_packing(edit rng)
  dial = [3, 3, 3, 4, 4, 5 + rng.below(3)][rng.below(6)]
  var fridge = kitchen.packed(packing, dial, [15, 21, 30][rng.below(3)]), coldest = dial * degree
  rhythm = Rhythm {
    swing: if rng.below(3) > 0 { 90 } else { 1 + rng.below(30) },
    open: 5 + rng.below(400),
    shut: 5 + rng.below(1600),
  }

  for second in 0..7200 {
    fridge.swing_door(rhythm.swing_at(second))
    fridge.step()
    for item in fridge.food_readings() { coldest = min(coldest, item.temperature) }
  }

  coldest
}

fn main() -> u8 {
  outcomes = parallel.filled_by(trial_count, coldest_in)
  for number, coldest in outcomes {
    Console.print("Trial {number}: the coldest food reached {coldest}")
    if coldest < degree { Log.line("FAILED: trial {number}") }
  }

  if outcomes.all(coldest => coldest >= degree) { 0 } else { 1 }
}
