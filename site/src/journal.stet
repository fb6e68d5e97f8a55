// A record of each time that the door was opened, for settling arguments.
import ./rules/materials { degree, step_seconds }
import ./rules/packings { Packing }
import ./rules/plan { Level }
import ./sim/readings { Gauges }

const most_openings = 6

// A shelf has warmed once its air has risen by this much.
const telling_rise = 3 * degree

// The fridge has recovered once every shelf's air has stayed no more than this far above the dial
// for this long on end, with the door shut.
pub const recovery_degrees = 2
pub const recovery_minutes = 5

// An opening is cut short if the door opens again, or the fridge is repacked, before it recovers.
pub type Stage = open | recovering | recovered | cut_short

// `recovery_seconds` counts from when the door shut, and `motor_work` from when it opened. Both
// wait at the start of a cold spell, and catch up if it ends too soon. `cold_seconds` is the age of
// that spell.
pub data Opening {
  number: Int,
  packing: Packing?,
  start: Gauges,
  stage: Stage = :open,
  open_seconds: Int = 0,
  shut_seconds: Int = 0,
  cold_seconds: Int? = none,
  recovery_seconds: Int = 0,
  first_to_warm: Level? = none,
  motor_work: Int = 0,
}

// The newest opening comes first.
pub type Journal { pub readonly openings: List<Opening> = [] }

pub fn Journal.new() -> Journal { Journal {} }

// Call this after each step. `packing` is only asked when the door has just opened.
pub fn Journal.record(edit self, gauges: Gauges, packing: fn() -> Packing?) {
  if gauges.swing > 0 and @openings.first()?.stage != Stage.open {
    @cut_short()
    number = (@openings.first()?.number else 0) + 1
    @openings.insert(0, Opening { number, packing: packing(), start: gauges })
    if @openings.size > most_openings { _ = @openings.pop() }
  }

  if @is_under_way() { @openings[0].follow(gauges) }
}

pub fn Journal.cut_short(edit self) {
  if @is_under_way() { @openings[0].stage = :cut_short }
}

fn Journal.is_under_way(self) -> Bool {
  @openings.first() is some(newest) and newest.stage is :open | :recovering
}

fn Opening.follow(edit self, gauges: Gauges) {
  if gauges.swing > 0 {
    @open_seconds += step_seconds
    if @first_to_warm is none { @first_to_warm = warmed_level(@start, gauges) }
  } else {
    @stage = :recovering
    @shut_seconds += step_seconds
    is_cold = gauges.levels.all(air => air <= (gauges.dial + recovery_degrees) * degree)
    @cold_seconds = if is_cold { @cold_seconds.map(age => age + step_seconds) else 0 } else { none }
  }

  if @cold_seconds is some(age) and age > 0 {
    if age >= recovery_minutes * 60 { @stage = :recovered }
  } else {
    @recovery_seconds = @shut_seconds
    @motor_work = gauges.motor_work - @start.motor_work
  }
}

fn warmed_level(start: Gauges, now: Gauges) -> Level? {
  Level.all.first_where(level => now.levels[Int(level)] - start.levels[Int(level)] >= telling_rise)
}
