// The last hour of readings, for the chart.
import ./rules/house { RoomSetting }
import ./sim/readings { Gauges }

const sample_seconds = 20
pub const most_samples = 3600 / sample_seconds

// One stretch of the chart: the shelves' air at its end, and whether the door was open or the motor
// ran at any time in it.
pub data Sample { levels: List<Int>, is_open: Bool, is_running: Bool }

// `has_opened` and `has_run` are about the stretch that's under way. `warmest_setting` is the most
// that the room has been set to in any step, or the usual if that's more.
pub type History {
  pub readonly samples: List<Sample> = [],
  warmest_setting: RoomSetting = house.usual_room_setting,
  has_opened: Bool = false,
  has_run: Bool = false,
}

pub fn History.new() -> History { History {} }

// The room's setting that the chart's top goes by. The one that it has `now` counts too, since the
// slider may be moved while the clock is paused and nothing is recorded.
pub fn History.warmest_with(self, now: RoomSetting) -> RoomSetting { max(@warmest_setting, now) }

// Call this after each step.
pub fn History.record(edit self, gauges: Gauges) {
  claim @warmest_setting == max(old @warmest_setting, gauges.room_setting)

  @warmest_setting = @warmest_with(gauges.room_setting)
  if gauges.swing > 0 { @has_opened = true }
  if gauges.is_running { @has_run = true }
  if gauges.seconds % sample_seconds != 0 { return }

  @samples.push(Sample { levels: gauges.levels, is_open: @has_opened, is_running: @has_run })
  (@has_opened, @has_run) = (false, false)
  if @samples.size > most_samples { _ = @samples.remove(0) }
}
