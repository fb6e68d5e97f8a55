// The last hour of readings, for the chart.
import ./sim/readings { Gauges }

const sample_seconds = 20
pub const most_samples = 3600 / sample_seconds

pub data Sample { levels: List<Int>, is_open: Bool, is_running: Bool }

pub fn record(edit samples: List<Sample>, gauges: Gauges) {
  if gauges.seconds % sample_seconds != 0 { return }
  samples.push(Sample {
    levels: gauges.levels,
    is_open: gauges.swing > 0,
    is_running: gauges.is_running,
  })

  if samples.size > most_samples { _ = samples.remove(0) }
}
