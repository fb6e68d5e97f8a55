// The fridge's body and its door.
import math { tau }
import shading { Vec2, saturate, sin, vec2 }
import ../rules/plan { Swing }
import ./shapes { Shape, block, box, disc }

const enamel = 0xe8624f
const dark_enamel = 0xb8403a
const foam = 0xf2dfae
const liner = 0xe9f3f7

// How far the door reaches into the room when it's wide open.
const door_span: F32 = 22

// Where the door's free edge appears, at an angle in degrees. Its hinge is behind the slice.
pub fn door_edge(angle: F32) -> F32 { F32(plan.door.left) + door_span * sin(angle * tau / 360) }

// The swing that brings the free edge nearest to `x`.
pub fn swing_to_reach(x: F32) -> Swing {
  angle = saturate((x - F32(plan.door.left)) / door_span).asin() * 360 / tau
  angle.round().to_int_clamped(0, plan.wide_open)
}

// The door takes a press anywhere from its hinge to just past its handle.
pub fn is_on_door(at: Vec2, angle: F32) -> Bool {
  F32(plan.door.left) <= at.x < door_edge(angle) + 7
    and F32(plan.door.top) <= at.y < F32(plan.door.bottom)
}

// The parts that the air passes in front of.
pub fn far_side(angle: F32) -> List<Shape> {
  [
    box(6, 78.4, 44, 1.4, 0x0c0a12).rounded(0.7).blurred(1.2).faded(0.7),
    block(plan.interior, 0x2c3c55).shaded(0x1d2a42),
    block(plan.duct, 0x141d30),
  ][..]
    + door_face(door_edge(angle) - F32(plan.door.left))
    + swung_door(angle)
}

// The inside of the door, which shows more of its width as it turns.
fn door_face(width: F32) -> List<Shape> {
  if width < 0.1 { return [] }
  left = F32(plan.door.left)
  tray = box(left + width * 0.14, 21, width * 0.72, 3.6, 0x56698a).shaded(0x3d4d6b)
  rim = box(left + width * 0.14, 21, width * 0.72, 0.4, 0x8499b8)
  [
    box(left, 6, width + 1, 65, 0x66738c).shaded(0x465169),
    box(left + width * 0.07, 8.4, width * 0.86, 60.2, 0x36445f)
      .shaded(0x232e47)
      .rounded(width / 20),
  ][..]
    + tray.rounded(width / 40).repeated(3, vec2(0, 19))
    + rim.repeated(3, vec2(0, 19))
}

// The parts that the slice cuts through, with their foam laid bare.
pub fn cut_edges(angle: F32) -> List<Shape> {
  // As the door swings out of the slice, the air comes to pass in front of it.
  legs
    + lamp(saturate(angle / 5))
    + shelves
    + body
    + swung_door(angle).map(shape => shape.faded(saturate(2 - angle / 20)))
}

fn lamp(brightness: F32) -> List<Shape> {
  [
    box(35.5, 9, 9, 2.6, 0xffe9b0).rounded(1.3).blurred(2.6).faded(0.3 * brightness),
    box(37.5, 8, 5, 2.1, 0x9aa7b5).rounded(1),
    box(37.5, 8, 5, 2.1, 0xfff6d5).rounded(1).faded(brightness),
  ]
}

const legs =
  box(10.5, 70.5, 1, 9.5, 0x4a5064).shaded(0x8d93a5).tapered(2).repeated(2, vec2(33.5, 0))

fn swung_door(angle: F32) -> List<Shape> {
  door.map(shape => shape.moved(vec2(door_edge(angle) - F32(plan.door.left), 0)))
}

const body: List<Shape> = plan.walls[..].map(wall => block(wall, enamel).rounded(1.2)) + [
  box(9, 7, 37.6, 1.6, foam).rounded(0.4),
  box(9, 7, 1.6, 63, foam).rounded(0.4),
  box(9, 68.4, 37.6, 1.6, foam).rounded(0.4),
  box(10.5, 8.5, 36.5, 0.5, liner),
  box(10.5, 8.5, 0.5, 60, liner),
  box(10.5, 68, 36.5, 0.5, liner),
]

const shelves: List<Shape> = plan.panels[..].map(
  panel => block(panel, 0xa9bfd0).grown(-0.1).rounded(0.3)
) + plan.shelves[..].map(shelf => block(shelf, 0xf0fcff).shaded(0x7fb5c9).rounded(0.4))

const door: List<Shape> = [
  box(49.5, 29, 2.6, 0.9, 0x9aa3b5),
  box(49.5, 43, 2.6, 0.9, 0x9aa3b5),
  box(51.2, 27, 1.4, 19, 0xffffff).shaded(0xa5aec0).rounded(0.7),
  block(plan.door, enamel).shaded(dark_enamel).rounded(1.2),
  box(47.4, 7, 1.6, 63, foam).rounded(0.4),
  box(47, 8.5, 0.5, 60, liner),
  box(46.5, 6.8, 0.9, 1.8, 0x3a3a48).rounded(0.3),
  box(46.5, 68.4, 0.9, 1.8, 0x3a3a48).rounded(0.3),
]
