// Runs the world. The views send it inputs, and show its latest snapshot.
import ../world { Input, Snapshot, World }

const steps_a_second = 60.0

// A hidden tab gets no frames, and a slow machine shouldn't fall ever further behind.
const longest_frame = 0.1

pub var snapshot: Snapshot? = none
var inputs: List<Input> = []

// A mouse can report many moves in one frame, and only the last of them matters.
pub fn send(input: Input) {
  if input is :move_to(_) and @inputs.last() is some(:move_to(_)) { _ = @inputs.pop() }
  @inputs.push(input)
}

task run_world {
  var world = World(), steps_due = 0.5
  var last_frame = await Window.next_frame()
  loop {
    now = await Window.next_frame()
    seconds = min((now - last_frame) / 1000, longest_frame)
    last_frame = now

    for input in replace(edit @inputs, []) { world.apply(input) }
    steps_due += seconds * steps_a_second
    while steps_due >= 1 {
      world.step()
      steps_due -= 1
    }

    world.animate(F32(seconds))
    @snapshot = world.snapshot()
  }
}
