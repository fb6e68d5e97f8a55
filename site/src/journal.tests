import ./rules/thermostat { Dial }

// The motor does one unit of work a step.
fn gauges_at(seconds: Int, swing: Int, dial: Dial, levels: [Int]) -> Gauges {
  Gauges {
    seconds,
    swing,
    dial,
    room_setting: 21,
    is_thermostat_on: true,
    is_running: true,
    is_coil_covered: swing > 0,
    sensor: plan.usual_sensor,
    sensor_reading: 0,
    levels,
    motor_work: seconds,
    given_at_rear: seconds,
  }
}

// Records a step that ends with this reading, and that began with every shelf at four degrees.
fn record_step(edit journal: Journal, end: Gauges) {
  start = gauges_at(end.seconds - 1, end.swing, end.dial, [4000, 4000, 4000, 4000])
  journal.record(start, end, () => none)
}

// Each moment is the door's swing and the lower shelf's degrees.
fn journal_of(moments: [(Int, Int)]) -> Journal {
  var journal = Journal()
  for seconds, (swing, degrees) in moments {
    record_step(edit journal, gauges_at(seconds, swing, 4, [4000, 4000, degrees * degree, 4000]))
  }

  journal
}

test "an opening is timed until every shelf is cold again, and no longer" {
  warming: List<(Int, Int)> = [(0, 4), (90, 4), (90, 7), (0, 9), (0, 7)]
  journal = journal_of(warming + List.filled(301, (0, 6)) + [(0, 9)])
  [only] = journal.openings else panic("there was one opening")
  expect (only.stage, only.open_seconds, only.recovery_seconds) == (Stage.recovered, 2, 3)
  expect only.first_to_warm == Level.lower and only.motor_work == 5
}

test "a peek warms no shelf, and a second opening cuts the recovery short" {
  openings = journal_of([(5, 5), (5, 6), (0, 7), (90, 7)]).openings
  expect openings.map(it => it.stage) == [:open, :cut_short]
  expect openings[1].first_to_warm is none
}

test "only the latest six openings are kept" {
  journal = journal_of(List.filled_by(16, k => (k % 2, 4)))
  expect journal.openings.map(it => it.number) == [8, 7, 6, 5, 4, 3]
}

// Alone and together, these fall on each side of five minutes.
table Length | seconds: Int {
  instant    | 1
  half       | 150
  nearly     | 299
  ample      | 301
}

// A time with the door shut, when every shelf is right on the line, unless one is just over it.
data Spell { length: Length, dial: Dial, shelf: Level, is_over: Bool }

test "a recovery dates from the first five cold minutes, and is under way until they end" (
  spells: List<Spell>,
  is_repacked: Bool,
) {
  var journal = journal_of([(90, 4)]), was_cold: List<Bool> = [false], cold_from: Int? = none
  for spell in spells {
    var levels = List.filled(4, spell.dial * 1000 + 2000)
    if spell.is_over { levels[Int(spell.shelf)] += 1 }
    for _ in 0..spell.length.seconds {
      now = was_cold.size
      record_step(edit journal, gauges_at(now, 0, spell.dial, levels))
      was_cold.push(not spell.is_over)
      if cold_from is none and now >= 300 and not was_cold[now - 300..].has(false) {
        cold_from = now - 300
      }

      row = journal.openings[0]
      if cold_from is some(start) {
        // The motor also worked for the one second that the door was open.
        expect (row.stage, row.recovery_seconds, row.motor_work)
          == (Stage.recovered, start, start + 1)
      } else {
        expect row.stage == Stage.recovering
      }
    }
  }

  if is_repacked or spells.is_empty() {
    journal.cut_short()
  } else {
    record_step(edit journal, gauges_at(was_cold.size, 1, 4, [0, 0, 0, 0]))
  }

  expected = if cold_from is none { Stage.cut_short } else { Stage.recovered }
  expect journal.openings.last()?.stage == expected
}
