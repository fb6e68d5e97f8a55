// All that the door does by itself, and what starts and ends that.
import ./rules/plan { Swing }
import ./rules/routine { Routine }
import ./sim/kitchen { Kitchen }
import ./world { Input }

// Its times are by the kitchen's clock.
pub type DoorTimer = off | opens_at(Int) | shuts_at(Int) | follows(Routine)

// The door opens soon after the page does, to show what it's about.
pub const at_page_load: DoorTimer = :opens_at(75)

const timed_opening_seconds = 600

// Puts the door where it should be for the step that starts at `now`.
pub fn DoorTimer.work_door(edit self, edit kitchen: Kitchen, now: Int) {
  match self {
    :opens_at(time) if now >= time => @open_for_a_while(edit kitchen, now)
    :shuts_at(time) if now >= time => {
      kitchen.swing_door(0)
      self = :off
    }
    :follows(habit) => kitchen.swing_door(habit.swing_at(now))
    else => {}
  }
}

// Call this after each input, with where the door stood before it.
pub fn DoorTimer.hear(edit self, edit kitchen: Kitchen, input: Input, swing_before: Swing) {
  gauges = kitchen.gauges()
  match input {
    :open_for_a_while => @open_for_a_while(edit kitchen, gauges.seconds)
    :watch(side) => {
      self = :follows(side.routine)
      @work_door(edit kitchen, gauges.seconds)
    }

    // Starting again or taking over the door ends whatever it was doing.
    :repack(_) => self = :off
    _ if gauges.swing != swing_before => self = :off

    // Anything else leaves a timed opening or a routine be. The page's own opening is for someone
    // who's only looking, so anything but a hover calls it off.
    :move_to(_) => {}
    else => if self is :opens_at(_) { self = :off }
  }
}

fn DoorTimer.open_for_a_while(edit self, edit kitchen: Kitchen, now: Int) {
  kitchen.swing_door(plan.wide_open)
  self = :shuts_at(now + timed_opening_seconds)
}
