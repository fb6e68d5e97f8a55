import shading { vec2 }

// All that the world hears of a mouse that's pressed at one place, moved to another and let go.
pub fn mouse_inputs(from: Vec2, to: Vec2, ending: Input = :release) -> List<Input> {
  var mouse = Gesture(:pointer(1), Point { place: from })
  [:press(from), mouse.follow(Point { place: to }) else panic("a mouse is always heard"), ending]
}

test "a mouse drags once it has moved by most of a cell" {
  (from, near, far) = (vec2(10, 10), vec2(10.75, 10), vec2(10, 10.85))
  expect mouse_inputs(from, near) == [:press(from), :move_to(near), :release]
  expect mouse_inputs(from, far) == [:press(from), :drag_to(far), :release]
}

test "a finger isn't heard until it has gone past 10 pixels, and then drags even if it comes back" {
  // On this screen, a cell is two pixels across.
  var finger = Gesture(:pointer(1), Point { place: vec2(0, 0), finger_pixel: vec2(0, 0) })
  var heard = List<Input?>()
  for pixel in [vec2(10, 0), vec2(0, 11), vec2(0, 0)] {
    heard.push(finger.follow(Point { place: pixel / 2, finger_pixel: pixel }))
  }

  expect heard == [none, Input.drag_to(vec2(0, 5.5)), Input.drag_to(vec2(0, 0))]
}
