import ../rules/routine { Routine }
import ../trial { Tally }

fn usual() -> Side {
  Side { packing: :weekly, dial: 4, routine: Routine(1, 600, 5) }
}

// The costs are in hundredths of a watt-hour.
fn outcome(side: Side, door: Size = 0) -> Outcome {
  Outcome { side, door_cost: door * 36_000, tally: Tally {} }
}

fn finding(cost_a: Size, cost_b: Size) -> Text {
  between(outcome(usual(), door: cost_a), outcome(usual(), door: cost_b)).sentence.cut(',').0
}

test "the gap is that between the figures as they're shown" {
  // These show as 1.0 and 4.0, and then as 1.1 and 4.0.
  expect finding(104, 395) == "A's door cost 3.0 Wh less"
  expect finding(105, 404) == "The two doors cost about the same"
  expect finding(395, 104) == "B's door cost 3.0 Wh less"
  expect finding(404, 105) == "The two doors cost about the same"
  expect finding(2459, 5864) == "A's door cost 34.0 Wh less"
}

test "it names just the settings that differ, and warns of more than one" {
  unfair = "so this isn't a fair test of any one of them"
  (side, habit) = (usual(), Routine(2, 600, 5))
  for (other, expected) in [
    (Side { ..side, routine: Routine(1, 600, 60) }, "and nothing differs"),
    (Side { ..side, packing: :bare }, "and only the packing differs"),
    (Side { ..side, dial: 5 }, "and only the dial differs"),
    (Side { ..side, routine: habit }, "and only the routine differs"),
    (
      Side { ..side, dial: 5, routine: habit },
      "but both the dial and the routine differ, {unfair}",
    ),
    (
      Side { packing: :bare, dial: 5, routine: habit },
      "but the packing, the dial and the routine all differ, {unfair}",
    ),
  ] {
    expect between(outcome(side), outcome(other)) == Verdict {
      sentence: "The two doors cost about the same, {expected}.",
      is_warning: expected.starts_with("but"),
    }
  }
}
