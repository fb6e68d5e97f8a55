// A record of each time that the door was opened, for settling arguments.
import ./rules/materials { degree, step_seconds }
import ./rules/packings { Packing }
import ./rules/plan { Level }
import ./sim/readings { Gauges }

const most_openings = 6

// A shelf has warmed once its air has risen by this much.
const telling_rise = 3 * degree

// The fridge has recovered once every shelf's air has stayed no more than this far above the dial
// for this long on end, with the door shut.
pub const recovery_degrees = 2
pub const recovery_minutes = 5

// An opening is cut short if the door opens again, or the fridge is repacked, before it recovers.
pub type Stage = open | recovering | recovered | cut_short

// `recovery_seconds` counts from when the door shut, and `motor_work` from when it opened. Both
// wait at the start of a cold spell, and catch up if it ends too soon. `cold_seconds` is the age of
// that spell.
pub data Opening {
  number: Int,
  packing: Packing?,
  start: Gauges,
  stage: Stage = :open,
  open_seconds: Int = 0,
  shut_seconds: Int = 0,
  cold_seconds: Int? = none,
  recovery_seconds: Int = 0,
  first_to_warm: Level? = none,
  motor_work: Int = 0,
}

// The newest opening comes first. `since_shut` has each reading since the door was last open.
pub type Journal {
  pub readonly openings: List<Opening> = [],
  since_shut: ProofOnly<List<Gauges>> = proof_only([]),
}
  claim if @openings.first() is some(newest) { newest.is_true_to(@since_shut) }
  claim every k in 1..@openings.size { @openings[k].is_over() }

spec fn Opening.is_over(self) -> Bool { @stage is :recovered | :cut_short }

spec fn is_under_line(reading: Gauges) -> Bool {
  reading.swing == 0 and every air in reading.levels { air <= reading.dial * 1000 + 2000 }
}

// Whether every shelf is under the line at this reading, and at each for five minutes after it.
spec fn stays_cold(readings: [Gauges], from: Int) -> Bool {
  0 <= from
    and from + 300 < readings.size
    and every k in from..=from + 300 { is_under_line(readings[k]) }
}

// A row says "recovered" as soon as there have been five cold minutes, and no sooner. Its time and
// its motor's work are then those at the start of them.
spec fn Opening.is_true_to(self, readings: [Gauges]) -> Bool {
  match @stage {
    :open => readings.size == 0 and @shut_seconds == 0 and @cold_seconds is none
    :recovering => @keeps_count_of(readings)
      and every from in 0..readings.size { not stays_cold(readings, from) }
    :recovered => {
      first = @recovery_seconds - 1
      stays_cold(readings, first)
        and @motor_work == readings[first].motor_work - @start.motor_work
        and every from in 0..first { not stays_cold(readings, from) }
    }
    :cut_short => true
  }
}

// Whether its counts match the cold spell that the readings end with, if they end with one.
spec fn Opening.keeps_count_of(self, readings: [Gauges]) -> Bool {
  first = if @cold_seconds is some(age) { readings.size - 1 - age } else { readings.size }
  @shut_seconds == readings.size
    and 0 <= first <= readings.size < first + 301
    and (first == 0 or not is_under_line(readings[first - 1]))
    and (every k in first..readings.size { is_under_line(readings[k]) })
    and (@cold_seconds is none
      or (first < readings.size
        and @recovery_seconds == first + 1
        and @motor_work == readings[first].motor_work - @start.motor_work))
}

pub fn Journal.new() -> Journal { Journal {} }

// Call this after each step, with the readings from its `start` and its end. `packing` is only
// asked when the door has just opened.
pub fn Journal.record(edit self, start: Gauges, gauges: Gauges, packing: fn() -> Packing?) {
  claim @since_shut == (if gauges.swing > 0 { [] } else { old @since_shut + [gauges] })

  // An open door always has an open row, and only an open door cuts one short.
  claim if gauges.swing > 0 { @openings.first()?.stage == Stage.open }
  claim if gauges.swing == 0 and old @is_under_way() {
    @openings.first()?.stage is some(:recovering | :recovered)
  }

  claim if gauges.swing > 0 and (old @openings).first() is some(row) and row.stage is :recovering {
    @openings.get(1) == Opening { ..row, stage: :cut_short }
  }

  // A row counts from the start of the first step for which the door is open.
  claim if gauges.swing > 0 {
    was_open = (old @openings).first()?.stage == Stage.open
    @openings[0].start == (if was_open { old @openings[0].start } else { start })
  }

  claim if gauges.swing == 0 {
    @openings.size == old @openings.size
      and every k, row in old @openings { @openings[k].start == row.start }
  }

  // A row that's over never changes, though a new one may push it down or off the table.
  claim every k, row in old @openings {
    if row.is_over() {
      if gauges.swing > 0 and old @openings[0].stage != :open {
        k >= 5 or @openings.get(k + 1) == row
      } else {
        @openings.get(k) == row
      }
    }
  }

  if gauges.swing > 0 and @openings.first()?.stage != Stage.open {
    @cut_short()
    number = (@openings.first()?.number else 0) + 1
    @openings.insert(0, Opening { number, packing: packing(), start })
    if @openings.size > most_openings { _ = @openings.pop() }
    @since_shut = proof_only([])
  }

  if @is_under_way() { @openings[0].follow(gauges) }
  @since_shut = proof_only(if gauges.swing > 0 { [] } else { @since_shut + [gauges] })
}

pub fn Journal.cut_short(edit self) {
  claim not @is_under_way() and @since_shut == old @since_shut
  claim @openings.size == old @openings.size
  claim every k, row in old @openings {
    @openings[k] == (if row.is_over() { row } else { Opening { ..row, stage: :cut_short } })
  }

  if @is_under_way() { @openings[0].stage = :cut_short }
}

fn Journal.is_under_way(self) -> Bool {
  @openings.first() is some(newest) and newest.stage is :open | :recovering
}

fn Opening.follow(edit self, gauges: Gauges) {
  if gauges.swing > 0 {
    @open_seconds += step_seconds
    if @first_to_warm is none { @first_to_warm = warmed_level(@start, gauges) }
  } else {
    @stage = :recovering
    @shut_seconds += step_seconds
    is_cold = gauges.levels.all(air => air <= (gauges.dial + recovery_degrees) * degree)
    @cold_seconds = if is_cold { @cold_seconds.map(age => age + step_seconds) else 0 } else { none }
  }

  if @cold_seconds is some(age) and age > 0 {
    if age >= recovery_minutes * 60 { @stage = :recovered }
  } else {
    @recovery_seconds = @shut_seconds
    @motor_work = gauges.motor_work - @start.motor_work
  }
}

pub fn warmed_level(start: Gauges, now: Gauges) -> Level? {
  Level.all.first_where(level => now.levels[Int(level)] - start.levels[Int(level)] >= telling_rise)
}
