// Says which side cost less, how fair the comparison was, and what else to beware of.
import ../rules/materials { watt_hour }
import ../rules/routine { Side }
import ../trial { Outcome }
import ./words

const least_telling_gap = 3 * watt_hour

// The figure that a verdict goes by.
pub type Basis = door_cost | cost_in_all

type Cheaper = neither | a(by: Int) | b(by: Int)
type Setting = packing | dial | routine

// It goes by the figures as they're shown, so that anyone can check it by subtracting them.
fn cheaper(cost_a: Size, cost_b: Size) -> Cheaper {
  spec tenths_apart = (cost_b + 180_000) / 360_000 - (cost_a + 180_000) / 360_000
  claim match result {
    :neither => -30 < tenths_apart < 30
    :a(by) => tenths_apart >= 30 and by == tenths_apart * 360_000
    :b(by) => tenths_apart <= -30 and by == -tenths_apart * 360_000
  }

  // However they're rounded, the side that it names truly cost less.
  claim if result is :a(_) { cost_a < cost_b }
  claim if result is :b(_) { cost_b < cost_a }

  gap = words.rounded(cost_b) - words.rounded(cost_a)
  if gap.abs() < least_telling_gap { return :neither }
  if gap > 0 { :a(gap) } else { :b(-gap) }
}

fn differences(a: Side, b: Side) -> List<Setting> {
  Setting.all.filter(setting => match setting {
    :packing => a.packing != b.packing
    :dial => a.dial != b.dial
    :routine => a.routine != b.routine
  })
}

fn comparison(basis: Basis, a: Outcome, b: Outcome) -> Text {
  match basis {
    :door_cost => match cheaper(a.door_cost, b.door_cost) {
      :neither => "The two doors cost about the same"
      :a(by) => "A's door cost {words.energy(by)} less"
      :b(by) => "B's door cost {words.energy(by)} less"
    }
    :cost_in_all => match cheaper(a.tally.cost_in_all(), b.tally.cost_in_all()) {
      :neither => "The two sides cost about the same in all"
      :a(by) => "A cost {words.energy(by)} less in all"
      :b(by) => "B cost {words.energy(by)} less in all"
    }
  }
}

fn fairness(differing: [Setting]) -> Text {
  warning = "so this isn't a fair test of any one of them"
  match differing.map(setting => setting.name) {
    [] => "and nothing differs"
    [only] => "and only the {only} differs"
    [first, second] => "but both the {first} and the {second} differ, {warning}"
    else => "but the packing, the dial and the routine all differ, {warning}"
  }
}

table warmth_warning(is_a_warm: Bool, is_b_warm: Bool) -> Text? {
  false | false => none
  true  | false => "A wasn't cold again by the end."
  false | true  => "B wasn't cold again by the end."
  true  | true  => "Neither side was cold again by the end."
}

table motor_warning(is_a_restless: Bool, is_b_restless: Bool) -> Text? {
  false | false => none
  true  | false => "A's motor hardly rests even with the door shut, so its door's cost says little."
  false | true  => "B's motor hardly rests even with the door shut, so its door's cost says little."
  true  | true  => "Both motors hardly rest even with the door shut, so their doors' costs say little."
}

// `is_unfair` is true if more than one setting differs. `warnings` are about the sides themselves.
pub data Verdict { basis: Basis, sentence: Text, is_unfair: Bool, warnings: List<Text> }

// Twice the motor's work and all of the heat gained, so that nothing is rounded or cut off at zero.
spec fn twice_spent(outcome: Outcome) -> Int {
  2 * outcome.tally.motor_work + outcome.tally.heat_gained
}

pub fn between(a: Outcome, b: Outcome) -> Verdict {
  spec is_same_fridge = a.side.packing == b.side.packing and a.side.dial == b.side.dial
  claim (result.basis is :door_cost) == is_same_fridge

  // It names a side just when that side's figure is at least 3.0 Wh less, as it's shown.
  spec found = if is_same_fridge {
    cheaper(a.door_cost, b.door_cost)
  } else {
    cheaper(a.tally.cost_in_all(), b.tally.cost_in_all())
  }

  claim result.sentence.starts_with("A") == (found is :a(_))
  claim result.sentence.starts_with("B") == (found is :b(_))

  // Between different packings or dials, the side that it names truly cost less in all.
  claim if not is_same_fridge {
    (if result.sentence.starts_with("A") { twice_spent(a) < twice_spent(b) })
      and (if result.sentence.starts_with("B") { twice_spent(b) < twice_spent(a) })
  }

  // Whoever wins, it warns of just the sides that weren't cold again by the end.
  spec is_a_warm = a.tally.recovery_seconds is none
  spec is_b_warm = b.tally.recovery_seconds is none
  claim result.warnings.has("A wasn't cold again by the end.") == (is_a_warm and not is_b_warm)
  claim result.warnings.has("B wasn't cold again by the end.") == (is_b_warm and not is_a_warm)
  claim result.warnings.has("Neither side was cold again by the end.") == (is_a_warm and is_b_warm)

  // It warns of just the motors that run for more than 90 minutes with the door left shut.
  spec is_a_restless = a.shut_running_seconds > 5400
  spec is_b_restless = b.shut_running_seconds > 5400
  claim result.warnings.any(it => it.starts_with("A's motor"))
    == (is_a_restless and not is_b_restless)
  claim result.warnings.any(it => it.starts_with("B's motor"))
    == (is_b_restless and not is_a_restless)
  claim result.warnings.any(it => it.starts_with("Both motors"))
    == (is_a_restless and is_b_restless)

  // Each door's cost is measured from its own fridge left shut, so two of them only compare if
  // that's the same fridge.
  differing = differences(a.side, b.side)
  basis: Basis = if differing.has(:packing) or differing.has(:dial) {
    :cost_in_all
  } else {
    :door_cost
  }

  warnings = [
    warmth_warning(not a.was_cold_again(), not b.was_cold_again()),
    motor_warning(a.hardly_rests(), b.hardly_rests()),
  ].filter_map(it => it)
  sentence = "{comparison(basis, a, b)}, {fairness(differing)}."
  Verdict { basis, sentence, is_unfair: differing.size > 1, warnings }
}
