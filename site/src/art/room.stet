// The kitchen around the fridge. Of all this, only the table's top is in the air's way.
import math { tau }
import shading { cos, direction, random, smoothstep, srgb, vec2 }
import ../rules/plan
import ./shapes { Shape, block, box, disc, stroke }

const opening_hour: F32 = 18.5

// All that's behind the slice, this many seconds into the evening.
pub fn backdrop(seconds: Int) -> List<Shape> {
  hour = opening_hour + F32(seconds % 86_400) / 3600
  wall + floor + outdoors(hour) + window_frame + clock(hour) + furniture
}

// The sawn edges of the walls, the ceiling, the floor and the table.
pub const cut_edges: List<Shape> = [
  block(plan.table_top, 0xd9a066).shaded(0xa96f3e).rounded(0.5),
  box(-3, -3, 126, 3, 0x15141f),
  box(-3, -3, 3, 90, 0x15141f),
  box(120, -3, 3, 90, 0x15141f),
  box(-3, 80, 126, 6, 0x15141f),
  box(0, 80, 120, 0.9, 0x9a6b45).shaded(0x6d4930),
]

const wall: List<Shape> = [box(0, 0, 120, 75, 0x2b2740).shaded(0x453850)][..]
  + box(1.5, 0, 2, 48, 0xffffff).faded(0.006).repeated(30, vec2(4, 0))
  + [box(0, 48, 120, 27, 0x252f42).shaded(0x1b2233)]
  + box(2, 48, 0.2, 25, 0x10141f).faded(0.5).repeated(30, vec2(4, 0))
  + [box(0, 47.2, 120, 1, 0x4a5168).shaded(0x30384e), box(0, 72.5, 120, 2.5, 0x323a52)]
  + [disc(102, 28, 26, 0xff9f55).blurred(26).faded(0.09)]

// The rows of tiles get wider as they come nearer.
const floor: List<Shape> = [box(0, 75, 120, 5, 0x2a2330)][..]
  + tiles(75, 1.2, 5, 0)
  + tiles(76.2, 1.6, 5.25, 1)
  + tiles(77.8, 2.2, 5.5, 0)

fn tiles(top: F32, height: F32, width: F32, shift: F32) -> List<Shape> {
  box(60 + (shift - 14) * width, top, width, height, 0x4d4046).repeated(14, vec2(2 * width, 0))
}

fn outdoors(hour: F32) -> List<Shape> {
  sun = 0.15 - cos(hour / 24 * tau)
  (day, night) = (smoothstep(0, 0.45, sun), smoothstep(0, -0.45, sun))
  sky = Shape {
    ..box(60, 15, 20, 25, 0),
    top_color: srgb(0x3b3f80).mix(srgb(0x4a8fd0), day).mix(srgb(0x0b1030), night),
    bottom_color: srgb(0xe88f68).mix(srgb(0xb5dcec), day).mix(srgb(0x28356a), night),
  }

  stars = List.filled_by(
    16,
    k => disc(61 + random(k) * 18, 16 + random(k + 50) * 15, 0.13, 0xffffff).faded(night),
  )
  [sky, disc(76, 20, 1.6, 0xf6f0d0).faded(night)][..] + stars + roofs
}

const roofs: List<Shape> = [
  box(60, 35, 8, 5, 0x1d1a33),
  box(60, 32, 8, 3.1, 0x1d1a33).tapered(0.1),
  box(67, 37, 6, 3, 0x1d1a33),
  box(72, 34, 8, 6, 0x1d1a33),
  box(72, 31.5, 8, 2.6, 0x1d1a33).tapered(0.4),
  box(77.5, 30.5, 1, 3, 0x1d1a33),
  box(63, 36, 1.2, 1.5, 0xffd27d),
  box(76.5, 35.4, 1.2, 1.5, 0xffd27d),
]

const window_frame: List<Shape> = [
  box(60, 15, 20, 25, 0x80748a).outlined(1.1),
  box(69.7, 15, 0.6, 25, 0x80748a),
  box(60, 26, 20, 0.6, 0x80748a),
  box(58.5, 40, 23, 1.2, 0x9a8c9e).shaded(0x6c6078).rounded(0.3),
]

fn clock(hour: F32) -> List<Shape> {
  middle = vec2(76, 7.2)
  marks = List.filled_by(
    12,
    k => disc(0, 0, 0.15, 0x5a4a48).moved(middle + direction(F32(k) * tau / 12) * 2.8),
  )
  [disc(0, 0, 4, 0xc2574a).moved(middle), disc(0, 0, 3.4, 0xeadfc8).moved(middle)][..] + marks + [
    stroke(middle, middle + direction((hour / 12 - 0.25) * tau) * 1.6, 0.45, 0x2b2433),
    stroke(middle, middle + direction((hour - 0.25) * tau) * 2.5, 0.28, 0x2b2433),
  ]
}

const furniture: List<Shape> = [
  box(88, 78.3, 28, 1.4, 0x0c0a12).rounded(0.7).blurred(1.2).faded(0.6),
  box(90.6, 58, 1, 21.4, 0x7d5233).shaded(0x5d3c27).tapered(1.8),
  box(112.4, 58, 1, 21.4, 0x7d5233).shaded(0x5d3c27).tapered(1.8),
  box(89.6, 58, 24.8, 2, 0x4f3220).shaded(0x7d5233),
]
