// Follows a pointer or the keyboard from its press, and tells a tap from a drag.
import shading { Vec2 }
import ./world { Input }

// A finger is a tap while it stays within this many pixels of where it came down. It can't go by
// cells, which are tiny on a phone.
const finger_reach: F32 = 10

// A mouse, a pen or the keyboard is a tap while it stays within this much of a cell.
const cell_reach: F32 = 0.8

pub type Presser = pointer(id: Int) | keyboard

// `place` is in the kitchen's cells. Only a finger has a `finger_pixel`, which is on the screen.
pub data Point { place: Vec2, finger_pixel: Vec2? = none }

pub type Gesture { pub readonly presser: Presser, start: Point, has_finger_left: Bool = false }

pub fn Gesture.new(presser: Presser, start: Point) -> Gesture { Gesture { presser, start } }

// What the world should hear of a move. It hears nothing from a finger that's still a tap, so that
// a slip stirs no air and shifts no sensor.
pub fn Gesture.follow(edit self, now: Point) -> Input? {
  if (@start.finger_pixel, now.finger_pixel) is (some(from), some(to)) {
    if (to - from).length() > finger_reach { @has_finger_left = true }
    return if @has_finger_left { :drag_to(now.place) } else { none }
  }

  is_far = (now.place - @start.place).length() > cell_reach
  if is_far { :drag_to(now.place) } else { :move_to(now.place) }
}
