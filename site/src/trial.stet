// Plays one side of an argument in a kitchen of its own, and works out what it cost.
import ./journal { Journal }
import ./rules/foods { Kind }
import ./rules/plan { Level, Rect }
import ./rules/routine { Side }
import ./sim/kitchen { Kitchen }
import ./sim/readings { Gauges }

pub const trial_seconds = 2 * 3600

// A motor that runs for more seconds than this, with the door left shut, hardly rests.
const longest_usual_running = 90 * 60

// A side is played twice: once with its routine, and once with the door left shut.
pub type Door = used | left_shut

pub data Peak { kind: Kind, level: Level, temperature: Int }

// What happened in one play. `heat_gained` counts from the start, and is below zero if the fridge
// is colder than it was.
pub data Tally {
  motor_work: Int = 0,
  running_seconds: Int = 0,
  heat_inside: Int = 0,
  heat_gained: Int = 0,
  first_to_warm: Level? = none,
  recovery_seconds: Int? = none,
  warmest: Peak? = none,
  longest_warm_seconds: Int = 0,
}

// `tally` is that of the play in which the door was used. `shut_running_seconds` is how long the
// motor ran in the other.
pub data Outcome { side: Side, door_cost: Size, tally: Tally, shut_running_seconds: Int }

pub fn Outcome.was_cold_again(self) -> Bool { @tally.recovery_seconds is not none }
pub fn Outcome.hardly_rests(self) -> Bool { @shut_running_seconds > longest_usual_running }

pub type Play {
  side: Side,
  door: Door,
  kitchen: Kitchen,
  fresh: Gauges,
  fresh_heat: Int,
  journal: Journal = Journal(),
  so_far: Tally = Tally {},
}

pub fn Play.new(side: Side, door: Door) -> Play {
  claim result.kitchen.gauges().room_setting == 21

  packed = kitchen.packed(side.packing, side.dial)
  Play { side, door, fresh: packed.gauges(), fresh_heat: packed.heat_inside(), kitchen: packed }
}

// Goes on for this long, or to the end if that's sooner. Gives the seconds played in all.
pub fn Play.advance(edit self, seconds: Size) -> Int {
  played = @kitchen.gauges().seconds
  goal = min(played + seconds, trial_seconds)
  for _ in played..goal { @step() }
  goal
}

fn Play.step(edit self) {
  // The kitchen takes one step, with its door where the routine has it, or else shut.
  claim Kitchen.step.calls.size == 1
  claim before Kitchen.step(stepped) {
    now = stepped.gauges()
    now.swing == (if old @door is :used { old @side.routine.swing_at(now.seconds) } else { 0 })
  }

  seconds = @kitchen.gauges().seconds
  @kitchen.swing_door(if @door is :used { @side.routine.swing_at(seconds) } else { 0 })
  start = @kitchen.gauges()
  @kitchen.step()
  end = @kitchen.gauges()
  @journal.record(start, end, () => none)
  if end.is_running { @so_far.running_seconds += end.seconds - start.seconds }

  // In a fresh kitchen, each shelf's air is at the dial's temperature.
  if @so_far.first_to_warm is none { @so_far.first_to_warm = journal.warmed_level(@fresh, end) }
  for item in @kitchen.food_readings() {
    peak = Peak { kind: item.kind, level: level_of(item.space), temperature: item.temperature }
    if @so_far.warmest is not some(held) or peak.beats(held) { @so_far.warmest = peak }
  }
}

// A tie goes to the higher shelf, and then to the kind, so the order of a packing never matters.
fn Peak.beats(self, other: Peak) -> Bool {
  (@temperature, Int(other.level), Int(other.kind)) > (other.temperature, Int(@level), Int(@kind))
}

// A stack by the door can reach past a shelf, so a food's level is the one that its middle is in.
fn level_of(space: Rect) -> Level {
  Level.all.first_where(level => space.top + space.bottom <= 2 * level.space.bottom)
    else panic("a packing's food is in the fridge")
}

pub fn Play.tally(self) -> Tally {
  heat_inside = @kitchen.heat_inside()
  Tally {
    ..@so_far,
    motor_work: @kitchen.gauges().motor_work,
    heat_inside,
    heat_gained: heat_inside - @fresh_heat,
    recovery_seconds: @recovery_seconds(),
    longest_warm_seconds: @kitchen.food_readings().map(item => item.warm_seconds).max() else 0,
  }
}

// Only the last opening counts, even if the fridge recovered from an earlier one.
fn Play.recovery_seconds(self) -> Int? {
  last = try @journal.openings.first()
  if last.stage is :recovered { last.recovery_seconds } else { none }
}

// The motor spends one unit of work to remove two of heat, so what's left inside counts for half.
pub fn door_cost(used: Tally, left_shut: Tally) -> Size {
  // Twice the cost is right to within a millijoule, unless it would be less than nothing.
  spec doubled =
    2 * (used.motor_work - left_shut.motor_work) + used.heat_inside - left_shut.heat_inside
  claim result >= 0 and -1 <= 2 * result - max(doubled, 0) <= 1

  max(used.motor_work - left_shut.motor_work + (used.heat_inside - left_shut.heat_inside) / 2, 0)
}

// Unlike the door's cost, this includes what the fridge would have used anyway.
pub fn Tally.cost_in_all(self) -> Size {
  // Twice the cost is right to within a millijoule, unless it would be less than nothing.
  claim result >= 0 and -1 <= 2 * result - max(2 * @motor_work + @heat_gained, 0) <= 1

  max(@motor_work + @heat_gained / 2, 0)
}
