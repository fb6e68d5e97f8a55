import ../rules/packings { Packing }
import ../rules/routine { Routine }
import ../trial { Tally }

fn usual() -> Side {
  Side { packing: :weekly, dial: 4, routine: Routine(1, 600, 5) }
}

// The costs are in hundredths of a watt-hour.
fn outcome(side: Side, door: Size = 0, in_all: Size = 0) -> Outcome {
  Outcome {
    side,
    door_cost: door * 36_000,
    tally: Tally { motor_work: in_all * 36_000, recovery_seconds: 1 },
    shut_running_seconds: 0,
  }
}

fn finding(cost_a: Size, cost_b: Size) -> Text {
  between(outcome(usual(), door: cost_a), outcome(usual(), door: cost_b)).sentence.cut(',').0
}

test "the gap is that between the figures as they're shown" {
  // These show as 1.0 and 4.0, and then as 1.1 and 4.0.
  expect finding(104, 395) == "A's door cost 3.0 Wh less"
  expect finding(105, 404) == "The two doors cost about the same"
  expect finding(395, 104) == "B's door cost 3.0 Wh less"
  expect finding(404, 105) == "The two doors cost about the same"
  expect finding(2459, 5864) == "A's door cost 34.0 Wh less"
}

// B's dial differs, and its door costs far more.
fn finding_in_all(cost_a: Size, cost_b: Size) -> Text {
  b = outcome(Side { ..usual(), dial: 5 }, door: 9000, in_all: cost_b)
  between(outcome(usual(), in_all: cost_a), b).sentence.cut(',').0
}

test "the gap in all is also that between the figures as they're shown" {
  expect finding_in_all(104, 395) == "A cost 3.0 Wh less in all"
  expect finding_in_all(105, 404) == "The two sides cost about the same in all"
  expect finding_in_all(395, 104) == "B cost 3.0 Wh less in all"
  expect finding_in_all(404, 105) == "The two sides cost about the same in all"
}

test "it goes by the cost in all if the packings or the dials differ, and otherwise by the door's" {
  other = Side {
    packing: each(Packing.weekly, :bare),
    dial: each(4, 5),
    routine: Routine(each(1, 2), 600, 5),
  }

  found =
    between(outcome(usual(), door: 100, in_all: 9000), outcome(other, door: 500, in_all: 2000))
  expect (found.basis, found.sentence.cut(',').0)
    == if (other.packing, other.dial) == (:weekly, 4) {
      (Basis.door_cost, "A's door cost 4.0 Wh less")
    } else {
      (Basis.cost_in_all, "B cost 70.0 Wh less in all")
    }
}

test "it names just the settings that differ, and warns of more than one" {
  unfair = "so this isn't a fair test of any one of them"
  (side, habit) = (usual(), Routine(2, 600, 5))
  for (other, expected) in [
    (Side { ..side, routine: Routine(1, 600, 60) }, "and nothing differs"),
    (Side { ..side, packing: :bare }, "and only the packing differs"),
    (Side { ..side, dial: 5 }, "and only the dial differs"),
    (Side { ..side, routine: habit }, "and only the routine differs"),
    (
      Side { ..side, dial: 5, routine: habit },
      "but both the dial and the routine differ, {unfair}",
    ),
    (
      Side { packing: :bare, dial: 5, routine: habit },
      "but the packing, the dial and the routine all differ, {unfair}",
    ),
  ] {
    found = between(outcome(side), outcome(other))
    tie = match found.basis {
      :door_cost => "The two doors cost about the same"
      :cost_in_all => "The two sides cost about the same in all"
    }

    expect found.sentence == "{tie}, {expected}."
    expect found.is_unfair == expected.starts_with("but")
  }
}

fn left_warm() -> Outcome {
  Outcome { ..outcome(usual()), tally: Tally { recovery_seconds: none } }
}

test "it warns of each side that wasn't cold again" {
  (cold, warm) = (outcome(usual()), left_warm())
  expect between(cold, cold).warnings == []
  expect between(warm, cold).warnings == ["A wasn't cold again by the end."]
  expect between(cold, warm).warnings == ["B wasn't cold again by the end."]
  expect between(warm, warm).warnings == ["Neither side was cold again by the end."]
}

test "it then warns of each motor that runs for more than 90 minutes with the door shut" {
  resting = Outcome { ..outcome(usual()), shut_running_seconds: 5400 }
  restless = Outcome { ..resting, shut_running_seconds: 5401 }
  expect between(resting, resting).warnings == []
  expect between(restless, resting).warnings
    == ["A's motor hardly rests even with the door shut, so its door's cost says little."]
  expect between(left_warm(), restless).warnings == [
    "A wasn't cold again by the end.",
    "B's motor hardly rests even with the door shut, so its door's cost says little.",
  ]
  expect between(restless, restless).warnings
    == ["Both motors hardly rest even with the door shut, so their doors' costs say little."]
}
