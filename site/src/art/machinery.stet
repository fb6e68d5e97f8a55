// The parts that move the heat: the two coils, the motor between them, the fan and the sensor.
import math { tau }
import shading { Vec2, direction, fract, sin, smoothstep, srgb, vec2 }
import ../rules/plan { Rect, Spot }
import ../sim/readings { Field, Gauges }
import ./shapes { Shape, block, box, disc, path, stroke }

const cold_pipe = [vec2(13.5, 63), vec2(13.5, 74), vec2(19, 74)]
const hot_pipe = [vec2(19, 76.4), vec2(4.5, 76.4), vec2(4.5, 63)]

pub fn parts(gauges: Gauges, field: Field) -> List<Shape> {
  // Everything that turns or throbs repeats within an hour, which keeps the number small.
  minutes = F32(gauges.seconds % 3600) / 60
  beads = if gauges.is_running { heat_beads(minutes) } else { [] }
  cover = if gauges.is_coil_covered { coil_cover } else { [] }
  pipes
    + coils(field)
    + cover
    + beads
    + motor(gauges.is_running, minutes)
    + fan(if gauges.swing == 0 { minutes * 2 * tau } else { 0 })
}

const pipes: List<Shape> = path(cold_pipe, 0.55, 0x7f96b0) + path(hot_pipe, 0.55, 0xa8623c)

// The cooling coil whitens with frost, and the rear coil glows, each by its own temperature.
fn coils(field: Field) -> List<Shape> {
  frost = smoothstep(2, -12, degrees_of(plan.cooling_coil, field))
  glow = smoothstep(23, 48, degrees_of(plan.rear_coil, field))
  (cold, hot) =
    (srgb(0x7f96b0).mix(srgb(0xffffff), frost), srgb(0x8a5034).mix(srgb(0xffe9a0), glow))
  cooling_coil.map(part => part.painted(cold)) + rear_coil.map(part => part.painted(hot))
}

fn degrees_of(coil: Rect, field: Field) -> F32 {
  field.degrees[Spot { x: coil.left, y: (coil.top + coil.bottom) / 2 }.place()]
}

const cooling_coil = zigzag(plan.cooling_coil)
const rear_coil = zigzag(plan.rear_coil)

fn zigzag(coil: Rect) -> List<Shape> {
  bends = List.filled_by(coil.height() + 1, k => {
    side: F32 = if k == coil.height() { 0 } else if k % 2 == 0 { -1.2 } else { 1.2 }
    shapes.corner_of(coil) + vec2(0.5 + side, F32(k))
  })

  path(bends, 0.5, 0)
}

// The slice cuts through the cover, so the coil still shows inside it.
const sleeve = block(plan.cooling_coil, 0xf2dfae).grown(1.3).rounded(1.2)
const coil_cover: List<Shape> = [sleeve.faded(0.15), sleeve.outlined(0.45)]

// The beads that leave the motor are larger than those that reach it, since it adds its own heat.
fn heat_beads(minutes: F32) -> List<Shape> {
  beads_along(cold_pipe, 0.42, minutes) + beads_along(hot_pipe, 0.6, minutes)
}

fn beads_along(pipe: [Vec2], radius: F32, minutes: F32) -> List<Shape> {
  var beads = List<Shape>()
  for k in 1..pipe.size {
    count = ((pipe[k] - pipe[k - 1]).length() / 2.6).to_int_clamped(1, 20)
    for bead in 0..count {
      at = pipe[k - 1].mix(pipe[k], (F32(bead) + fract(minutes * 2)) / F32(count))
      beads.push(disc(at.x, at.y, radius, 0xffb040))
    }
  }

  beads
}

fn lamp_color(is_lit: Bool) -> u32 {
  if is_lit { 0xffb040 } else { 0x39445c }
}

fn motor(is_running: Bool, minutes: F32) -> List<Shape> {
  shake = vec2(0, if is_running { 0.05 * sin(minutes * 9 * tau) } else { 0 })
  [
    box(20, 70.8, 1, 2, 0x3a4050),
    box(26, 70.8, 1, 2, 0x3a4050),
    box(18.5, 72, 10, 6, 0x697288).shaded(0x2c3140).rounded(2.6),
    box(18.2, 74.8, 10.6, 0.55, 0x8a93a8).rounded(0.25),
    disc(23.5, 75, 1.5, 0x1a1d28),
    disc(23.5, 75, 1, lamp_color(is_running)),
  ].map(shape => shape.moved(shake))
}

fn fan(angle: F32) -> List<Shape> {
  hub = vec2(13.5, 33)
  blades = List.filled_by(3, k => {
    outward = direction(angle + F32(k) * tau / 3)
    stroke(hub + outward * 0.6, hub + outward * 1.3, 0.95, 0xc5d6e6)
  })

  [disc(hub.x, hub.y, 2.15, 0x9fb4cc).outlined(0.25)][..]
    + blades
    + [disc(hub.x, hub.y, 0.45, 0x39445c)]
}

// Its lamp is lit while the thermostat calls for cold, even if the motor is resting.
pub fn sensor(spot: Spot, is_thermostat_on: Bool) -> List<Shape> {
  [
    disc(0, 0, 1.7, 0x0a1020).blurred(0.5).faded(0.6),
    disc(0, 0, 1.45, 0xffffff).shaded(0xc0cad8),
    disc(0, 0, 0.8, lamp_color(is_thermostat_on)),
  ].map(shape => shape.moved(vec2(F32(spot.x), F32(spot.y)) + 0.5))
}
