// How the air moves. Cold air sinks, warm air rises, and moving air keeps going.
import shading { Vec2, abs, clamp, mix, smoothstep, vec2 }
import ../rules/plan { Spot, columns, places }
import ./stream { Stream, corners }

// The speed that air gains in a step, for each degree that it's warmer than the air around it.
const lift: F32 = 0.0005
const viscosity: F32 = 0.008

// A slice has no side walls to slow its eddies, so they lose this much of their speed in each step.
const drag: F32 = 0.002

// The fan drives air up past the cooling coil, so that it tumbles back down through the shelves.
const fan_places = plan.duct.places()
const fan_push: F32 = 0.016

const waft_reach = 6
const fastest_waft: F32 = 0.7

// The speeds are in cells a step, through each place's left side and through its top.
pub type Wind {
  pub readonly rightward: List<F32>,
  pub readonly downward: List<F32>,
  stream: Stream,
}

pub fn Wind.new(is_air: [Bool]) -> Wind {
  still = List.filled(corners, F32(0))
  var wind = Wind { rightward: still, downward: still, stream: Stream() }
  wind.reshape(is_air)
  wind
}

// Sends the air around the solids where they are now.
pub fn Wind.reshape(edit self, is_air: [Bool]) {
  @stream.reshape(is_air)
  @stream.settle(spin_of(@rightward, @downward))
  @read_stream()
}

// `degrees` is the temperature at each place.
pub fn Wind.step(edit self, degrees: [F32], is_fan_on: Bool) {
  // Each speed is carried along by both, so it needs the other's value where it is itself.
  downward_at_sides = mean_of_four(@downward, -1)
  rightward_at_tops = mean_of_four(@rightward, -columns)
  rightward = carried_down(carried_across(@rightward, @rightward), downward_at_sides)
  var downward = carried_across(carried_down(@downward, @downward), rightward_at_tops)

  for place in columns..places {
    downward[place] -= lift * (degrees[place] + degrees[place - columns]) / 2
  }

  if is_fan_on {
    for place in fan_places { downward[place] -= fan_push }
  }

  @stream.follow(spin_of(rightward, downward))
  @read_stream()
}

// Drags the air near a spot along with a hand that has just moved by `sweep`.
pub fn Wind.waft(edit self, middle: Spot, sweep: Vec2) {
  speed = sweep.normalize_or_zero() * min(sweep.length() / 2, fastest_waft)
  near = plan.rect(middle.x - waft_reach, middle.y - waft_reach, 2 * waft_reach, 2 * waft_reach)
  for spot in near.spots() {
    if not plan.room.has(spot) { continue }
    distance = vec2(F32(spot.x - middle.x), F32(spot.y - middle.y)).length()
    (place, grip) = (spot.place(), smoothstep(waft_reach, 0, distance) / 2)
    @rightward[place] = mix(@rightward[place], speed.x, grip)
    @downward[place] = mix(@downward[place], speed.y, grip)
  }

  @stream.settle(spin_of(@rightward, @downward))
  @read_stream()
}

pub fn Wind.top_speed(self) -> F32 {
  var fastest: F32 = 0
  for speed in @rightward {
    if abs(speed) > fastest { fastest = abs(speed) }
  }

  for speed in @downward {
    if abs(speed) > fastest { fastest = abs(speed) }
  }

  fastest
}

fn Wind.read_stream(edit self) {
  for place in 0..places {
    @rightward[place] = @stream.rightward(place)
    @downward[place] = @stream.downward(place)
  }
}

// The mean of each square of four speeds whose top left is `offset` from the place.
fn mean_of_four(speeds: [F32], offset: Int) -> List<F32> {
  var means = List.filled(corners, F32(0))
  for place in -offset..places {
    at = place + offset
    means[place] =
      (speeds[at] + speeds[at + 1] + speeds[at + columns] + speeds[at + columns + 1]) / 4
  }

  means
}

// Moves the values down or up their columns for a step.
fn carried_down(values: [F32], speeds: [F32]) -> List<F32> {
  var moved = List.filled_by(corners, at => values[at])
  for at in 2 * columns..corners - 2 * columns {
    moved[at] = upwind(values, at, columns, speeds[at])
  }

  moved
}

// Moves them along their rows. Each row is set between still walls, as it would otherwise feel the
// far end of the next.
fn carried_across(values: [F32], speeds: [F32]) -> List<F32> {
  var moved = List.filled(corners, F32(0)), row = List.filled(2 + columns + 2, F32(0))
  for first in 0..places by columns {
    for x in 0..columns { row[2 + x] = values[first + x] }
    for x in 0..columns { moved[first + x] = upwind(row, 2 + x, 1, speeds[first + x]) }
  }

  moved
}

// The value that a step of wind brings to a place, read from a cubic curve just upwind of it. A
// straight line between two values would be simpler, but would smear the curls away.
inline fn upwind(values: [F32], at: Size, stride: Size, wind: F32) -> F32 {
  speed = clamp(wind, -0.9, 0.9)
  (before, here, after) = (values[at - stride], values[at], values[at + stride])
  (slope, bend) = ((after - before) / 2, after - 2 * here + before)
  twist = if speed > 0 {
    bend - (here - 2 * before + values[at - 2 * stride])
  } else {
    values[at + 2 * stride] - 2 * after + here - bend
  }

  here * (1 - drag / 2)
    - slope * speed
    + bend * (speed * speed / 2 + viscosity)
    + twist * speed * (1 - speed * speed) / 6
}

// How fast the air turns around each corner. That's all that a stream needs to know of a flow.
fn spin_of(rightward: [F32], downward: [F32]) -> List<F32> {
  var spin = List.filled(corners, F32(0))
  for at in columns..places {
    spin[at] = rightward[at - columns] - rightward[at] + downward[at] - downward[at - 1]
  }

  spin
}
