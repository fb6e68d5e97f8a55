// The last hour of each shelf's air, with the times when the door was open and the motor ran.
import ../history { Sample, most_samples }
import ../rules/foods
import ../rules/house { RoomSetting }
import ../rules/materials { degree }
import ../rules/plan { Level }

const left = 24.0
const right = 334.0
const top = 4.0
const bottom = 112.0
const sample_width = (right - left) / F64(most_samples)

// The chart runs from ten degrees of frost to five above the room's warmest setting, and
// anything beyond that stays at its edge.
fn y_for(temperature: Int, warmest_setting: RoomSetting) -> F64 {
  span = F64(10 + warmest_setting + 5)
  bottom - ((F64(temperature) / degree + 10) / span).clamp(0, 1) * (bottom - top)
}

fn x_for(index: Int) -> F64 { left + F64(index) * sample_width }

fn points(samples: [Sample], level: Level, warmest_setting: RoomSetting) -> Text {
  heights = samples.map(sample => y_for(sample.levels[Int(level)], warmest_setting))
  List.filled_by(samples.size, k => "{x_for(k).to_fixed(1)},{heights[k].to_fixed(1)}").join(" ")
}

// A path of level dashes, one for each sample that passes the test.
fn dashes(samples: [Sample], y: F64, passes: fn(Sample) -> Bool) -> Text {
  var path = ""
  for k, sample in samples {
    if passes(sample) {
      path.add("M{x_for(k).to_fixed(1)} {y}H{x_for(k + 1).to_fixed(1)}")
    }
  }

  path
}

pub view Chart(samples: List<Sample>, warmest_setting: RoomSetting) {
  warm_y = y_for(foods.warm_degrees * degree, warmest_setting)

  <svg
    class="chart"
    viewBox="0 0 336 122"
    role="img"
    aria-label="Each shelf's air in the last hour"
  >
    <path
      class="door"
      stroke-width={bottom - top}
      d={dashes(samples, (top + bottom) / 2, sample => sample.is_open)}
    />
    for degrees in [0, 10, 20, 30] {
      y = y_for(degrees * degree, warmest_setting)
      if y <= top { continue }
      <line x1={left} x2={right} y1={y} y2={y}/>
      <text x={left - 4} y={y + 3}>"{degrees}°"</text>
    }
    <line class="warm" x1={left} x2={right} y1={warm_y} y2={warm_y}/>
    <path
      class="motor"
      stroke-width="5"
      d={dashes(samples, bottom + 6, sample => sample.is_running)}
    />
    for level in Level.all {
      <polyline class="level-{level.name}" points={points(samples, level, warmest_setting)}/>
    }
  </svg>
  <ul class="legend">
    for level in Level.all { <li class="level-{level.name}">{level.label}</li> }
    <li class="door">"Door"</li>
    <li class="motor">"Motor"</li>
  </ul>
}

test "a shelf's line is higher where it's warmer, and stays on the chart" {
  samples = [8000, -10_000, 90_000].map(it => Sample {
    levels: [0, it, 0, 0],
    is_open: it > 20_000,
    is_running: false,
  })

  expect points(samples, :upper, 21) == "24.0,58.0 25.7,112.0 27.4,4.0"
  expect points(samples, :upper, 30) == "24.0,68.8 25.7,112.0 27.4,4.0"
  expect dashes(samples, 1.5, sample => sample.is_open) == "M27.4 1.5H29.2"
}

test "a shelf that's as warm as the room is well clear of the top" {
  room_setting = each(15..=30)
  expect y_for(room_setting * degree, room_setting) > top + 10
}
