// Opens the door in hundreds of rhythms, for two hours each. It fails if a food freezes, or if a
// shelf's air dips further than README.md says. The gate leaves it out, since it takes a quarter of
// an hour or so:
//
//     stet build slow/repeated_openings.stet && tmp/repeated_openings
import parallel
import random
import ../site/src/rules/materials { degree }
import ../site/src/rules/packings { Packing }
import ../site/src/rules/plan { Swing }
import ../site/src/rules/thermostat { Dial }
import ../site/src/sim/kitchen

const trial_count = 400
const deepest_dip = 10 * degree

data Trial { packing: Packing, dial: Dial, swing: Swing, open: Int, shut: Int }

// `margin` is how far the coldest food stayed above freezing, less a degree for each that the dial
// is below 4. `dip` is the most that a shelf's air fell in one opening.
data Outcome { trial: Trial, margin: Int = Int.max_value(), dip: Int = 0, dipped_to: Int = 0 }

// From five seconds to half an hour, with short times as well tried as long ones.
fn random_seconds(edit rng: random.Rng) -> Int {
  least = 5 * 2.pow(rng.below(8))
  least + rng.below(2 * least)
}

fn trial_for(number: Int) -> Trial {
  var rng = random.new(u64(number))
  Trial {
    packing: Packing.all[number % Packing.all.size],
    dial: if rng.below(2) == 0 { 4 } else { 1 + rng.below(7) },
    swing: if rng.below(2) == 0 { 90 } else { 1 + rng.below(20) },
    open: random_seconds(edit rng),
    shut: random_seconds(edit rng),
  }
}

fn run(trial: Trial) -> Outcome {
  var fridge = kitchen.packed(trial.packing, trial.dial), outcome = Outcome { trial }
  var at_opening = fridge.gauges().levels
  for second in 0..7200 {
    phase = second % (trial.open + trial.shut)
    if phase == 0 { at_opening = fridge.gauges().levels }
    fridge.swing_door(if phase < trial.open { trial.swing } else { 0 })
    fridge.step()
    for item in fridge.food_readings() {
      outcome.margin = min(outcome.margin, item.temperature + max(4 - trial.dial, 0) * degree)
    }

    if phase >= trial.open { continue }
    for k, air in fridge.gauges().levels {
      fall = at_opening[k] - air
      if fall > outcome.dip { (outcome.dip, outcome.dipped_to) = (fall, air) }
    }
  }

  outcome
}

fn Outcome.describe(self) -> Text {
  Trial { packing, dial, swing, open, shut } = @trial
  habit = "{packing.name}, dial {dial}, {swing}° for {open} s, shut for {shut} s"
  "{habit}: food's margin {@margin}, air dips by {@dip} to {@dipped_to}"
}

fn main() -> u8 {
  outcomes = parallel.map(List.filled_by(trial_count, trial_for), run)
  for outcome in outcomes { Console.print(outcome.describe()) }
  failures = outcomes.filter(outcome => outcome.margin <= 0 or outcome.dip > deepest_dip)
  for failure in failures { Log.line("FAILED: {failure.describe()}") }
  if failures.is_empty() { 0 } else { 1 }
}
