// The last hour of readings, for the chart.
import ./rules/house { Warmth }
import ./sim/readings { Gauges }

const sample_seconds = 20
pub const most_samples = 3600 / sample_seconds

// One stretch of the chart: the shelves' air at its end, and whether the door was open or the motor
// ran at any time in it.
pub data Sample { levels: List<Int>, is_open: Bool, is_running: Bool }

// `has_opened` and `has_run` are about the stretch that's under way. `warmest_house` is the most
// that the house has been set to in any step, or the usual if that's more.
pub type History {
  pub readonly samples: List<Sample> = [],
  pub readonly warmest_house: Warmth = house.usual_warmth,
  has_opened: Bool = false,
  has_run: Bool = false,
}

pub fn History.new() -> History { History {} }

// Call this after each step.
pub fn History.record(edit self, gauges: Gauges) {
  claim @warmest_house == max(old @warmest_house, gauges.house_warmth)

  @warmest_house = max(@warmest_house, gauges.house_warmth)
  if gauges.swing > 0 { @has_opened = true }
  if gauges.is_running { @has_run = true }
  if gauges.seconds % sample_seconds != 0 { return }

  @samples.push(Sample { levels: gauges.levels, is_open: @has_opened, is_running: @has_run })
  (@has_opened, @has_run) = (false, false)
  if @samples.size > most_samples { _ = @samples.remove(0) }
}
