// The figures beside the picture.
import ../rules/foods
import ./words

data Balance { taken: Int, work: Int, given: Int }

// If all three were rounded separately, they'd sometimes seem not to add up.
fn rounded_balance(taken: Int, work: Int) -> Balance {
  claim result.given == result.taken + result.work

  // Each part is within a twentieth of a watt-hour of the truth.
  claim if taken >= 0 and work >= 0 {
    -180_000 <= result.taken - taken <= 180_000 and -180_000 <= result.work - work <= 180_000
  }

  (shown_taken, shown_work) = (words.rounded(taken), words.rounded(work))
  Balance { taken: shown_taken, work: shown_work, given: shown_taken + shown_work }
}

// No figure falls while the true totals grow.
pub proof fn never_counts_down(taken: Size, work: Size, later_taken: Size, later_work: Size) {
  spec was = rounded_balance(taken, work)
  spec now = rounded_balance(later_taken, later_work)
  claim if taken <= later_taken and work <= later_work {
    was.taken <= now.taken and was.work <= now.work and was.given <= now.given
  }
}

// The rear coil's heat, as the sum of its two parts.
pub view HeatBalance(motor_work: Int, given_at_rear: Int) {
  shown = rounded_balance(given_at_rear - motor_work, motor_work)

  <dl class="balance">
    <div class="taken"><dt>"From inside"</dt><dd>{words.energy(shown.taken)}</dd></div>
    <div class="motor"><dt>"Motor's own"</dt><dd>{words.energy(shown.work)}</dd></div>
    <div class="given"><dt>"At the rear coil"</dt><dd>{words.energy(shown.given)}</dd></div>
  </dl>
}

// Says why the cover is shut. It keeps its room while it's hidden, so that nothing else moves.
pub view FrostNotice(is_guarding: Bool) {
  <p class="frost" role="status">
    <span class.idle={not is_guarding}>
      "Frost guard: the coil is covered so that food won't freeze"
    </span>
  </p>
}

pub view HaloKey() {
  <h2>"Halos show time spent above {foods.warm_degrees}°C"</h2>
  <div class="key halos"><span>"None"</span><span>"1 hour"</span><span>"2 hours"</span></div>
}

pub view HeatKey() {
  <h2>"Colors show temperature"</h2>
  <div class="key heat">
    for mark in ["−10°", "0°", "5°", "10°", "21°", "30°", "45°", "70°"] { <span>{mark}</span> }
  </div>
}
