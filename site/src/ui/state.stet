// Runs the world. The views send it inputs, and show its latest snapshot.
import ../art/scene { Lens }
import ../world { Input, Snapshot, World }
import ./kept

// At the usual speed, each second is a minute on the kitchen's clock.
pub table Speed | label: Str | steps_a_second: F64 {
  paused        | "Pause"    | 0
  usual         | "1×"       | 60
  fast          | "5×"       | 300
}

// A hidden tab gets no frames, and a slow machine shouldn't fall ever further behind.
const longest_frame = 0.1
const most_steps_a_frame = 12.5

pub var snapshot: Snapshot? = none
pub var speed = Speed.usual
pub var lens = Lens.kitchen
var inputs: List<Input> = []

// A mouse can report many moves in one frame, and only the last of them matters.
pub fn send(input: Input) {
  if is_move(input) and @inputs.last() is some(last) and is_move(last) { _ = @inputs.pop() }
  @inputs.push(input)
}

fn is_move(input: Input) -> Bool { input is :move_to(_) | :drag_to(_) }

pub fn set_speed(chosen: Speed) { @speed = chosen }
pub fn set_lens(chosen: Lens) { @lens = chosen }

task run_world {
  var world = World(), steps_due = 0.5
  var last_frame = await Window.next_frame()
  loop {
    now = await Window.next_frame()
    seconds = min((now - last_frame) / 1000, longest_frame)
    last_frame = now

    world.know(kept.known)
    for input in replace(edit @inputs, []) { world.apply(input) }
    steps_due = min(steps_due + seconds * @speed.steps_a_second, most_steps_a_frame)
    while steps_due >= 1 {
      world.step()
      steps_due -= 1
    }

    world.animate(F32(seconds))
    @snapshot = world.snapshot()
  }
}
