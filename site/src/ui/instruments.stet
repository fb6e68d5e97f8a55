// The figures beside the picture.
import ../rules/foods
import ./words

// The rear coil's heat, as the sum of its two parts.
pub view HeatBalance(motor_work: Int, given_at_rear: Int) {
  // If all three were rounded separately, they'd sometimes seem not to add up.
  taken = words.rounded(given_at_rear) - words.rounded(motor_work)

  <dl class="balance">
    <div class="taken"><dt>"From inside"</dt><dd>{words.energy(taken)}</dd></div>
    <div class="motor"><dt>"Motor's own"</dt><dd>{words.energy(motor_work)}</dd></div>
    <div class="given"><dt>"At the rear coil"</dt><dd>{words.energy(given_at_rear)}</dd></div>
  </dl>
}

pub view HaloKey() {
  <h2>"Halos show time spent above {foods.warm_degrees}°C"</h2>
  <div class="key halos"><span>"None"</span><span>"1 hour"</span><span>"2 hours"</span></div>
}

pub view HeatKey() {
  <h2>"Colors show temperature"</h2>
  <div class="key heat">
    for mark in ["−10°", "0°", "5°", "10°", "21°", "30°", "45°", "70°"] { <span>{mark}</span> }
  </div>
}
