// Each moment is the door's swing and the lower shelf's degrees. The motor does one unit a step.
fn journal_of(moments: [(Int, Int)]) -> Journal {
  var journal = Journal()
  for seconds, (swing, degrees) in moments {
    gauges = Gauges {
      seconds,
      swing,
      dial: 4,
      is_running: true,
      sensor: plan.usual_sensor,
      sensor_reading: 0,
      levels: [4000, 4000, degrees * degree, 4000],
      motor_work: seconds,
      given_at_rear: seconds,
    }

    journal.record(gauges, () => none)
  }

  journal
}

test "an opening is timed until every shelf is cold again, and no longer" {
  journal = journal_of([(0, 4), (90, 4), (90, 7), (0, 9), (0, 7), (0, 6), (0, 9)])
  [only] = journal.openings else panic("there was one opening")
  expect (only.stage, only.open_seconds, only.recovery_seconds) == (Stage.recovered, 2, 3)
  expect only.first_to_warm == Level.lower and only.motor_work == 4
}

test "a peek warms no shelf, and a second opening cuts the recovery short" {
  openings = journal_of([(5, 5), (5, 7), (0, 7), (90, 7)]).openings
  expect openings.map(it => it.stage) == [:open, :cut_short]
  expect openings[1].first_to_warm is none
}

test "only the latest six openings are kept" {
  journal = journal_of(List.filled_by(16, k => (k % 2, 4)))
  expect journal.openings.map(it => it.number) == [8, 7, 6, 5, 4, 3]
}
