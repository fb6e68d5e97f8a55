// The sentence that says whose door cost less, and how fair the comparison was.
import ../rules/routine { Side }
import ../trial { Outcome }
import ./words

const watt_hour = 3_600_000
const least_telling_gap = 3 * watt_hour

type Cheaper = neither | a(by: Int) | b(by: Int)
type Setting = packing | dial | routine

// It goes by the figures as they're shown, so that anyone can check it by subtracting them.
fn cheaper(cost_a: Size, cost_b: Size) -> Cheaper {
  spec tenths_apart = (cost_b + 180_000) / 360_000 - (cost_a + 180_000) / 360_000
  claim match result {
    :neither => -30 < tenths_apart < 30
    :a(by) => tenths_apart >= 30 and by == tenths_apart * 360_000
    :b(by) => tenths_apart <= -30 and by == -tenths_apart * 360_000
  }

  // However they're rounded, the door that it names truly cost less.
  claim if result is :a(_) { cost_a < cost_b }
  claim if result is :b(_) { cost_b < cost_a }

  gap = words.rounded(cost_b) - words.rounded(cost_a)
  if gap.abs() < least_telling_gap { return :neither }
  if gap > 0 { :a(gap) } else { :b(-gap) }
}

fn differences(a: Side, b: Side) -> List<Setting> {
  Setting.all.filter(setting => match setting {
    :packing => a.packing != b.packing
    :dial => a.dial != b.dial
    :routine => a.routine != b.routine
  })
}

pub data Verdict { sentence: Text, is_warning: Bool }

// Twice the motor's work and all of the heat gained, so that nothing is rounded or cut off at zero.
spec fn twice_spent(outcome: Outcome) -> Int {
  2 * outcome.tally.motor_work + outcome.tally.heat_gained
}

pub fn between(a: Outcome, b: Outcome) -> Verdict {
  // Between different packings or dials, the side that it names truly cost less in all.
  claim if a.side.packing != b.side.packing or a.side.dial != b.side.dial {
    (if result.sentence.starts_with("A") { twice_spent(a) < twice_spent(b) })
      and (if result.sentence.starts_with("B") { twice_spent(b) < twice_spent(a) })
  }

  finding = match cheaper(a.door_cost, b.door_cost) {
    :neither => "The two doors cost about the same"
    :a(by) => "A's door cost {words.energy(by)} less"
    :b(by) => "B's door cost {words.energy(by)} less"
  }

  differing = differences(a.side, b.side)
  warning = "so this isn't a fair test of any one of them"
  fairness = match differing.map(setting => setting.name) {
    [] => "and nothing differs"
    [only] => "and only the {only} differs"
    [first, second] => "but both the {first} and the {second} differ, {warning}"
    else => "but the packing, the dial and the routine all differ, {warning}"
  }

  Verdict { sentence: "{finding}, {fairness}.", is_warning: differing.size > 1 }
}
