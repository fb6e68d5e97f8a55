// The kitchen, and all that goes on around it that the simulation doesn't need to know about.
import shading { Vec2, exp, mix }
import ./art/shapes { corner_of }
import ./hand { Hand, Target }
import ./rules/plan { Rect }
import ./rules/thermostat
import ./sim/kitchen { Kitchen }
import ./sim/readings { Field, FoodReading, Gauges }

// What a person can do. The pointer's places are in the kitchen's cells.
pub type Input = press(Vec2) | move_to(Vec2) | release | toggle_door

// A food jumps from cell to cell, and the `corner` of its picture glides after it.
pub data ShownFood { item: FoodReading, corner: Vec2 }

// All that the page shows of one moment.
pub data Snapshot {
  gauges: Gauges,
  field: Field,
  foods: List<ShownFood>,
  door_angle: F32,
  target: Target,
  landing: Rect?,
}

pub type World {
  kitchen: Kitchen,
  hand: Hand = Hand(),
  foods: List<ShownFood> = [],
  door_angle: F32 = 0,
}

pub fn World.new() -> World {
  World { kitchen: kitchen.packed(:weekly, thermostat.usual_dial) }
}

// Moves the kitchen's clock on by one step.
pub fn World.step(edit self) { @kitchen.step() }

// Moves whatever goes by the viewer's clock, however fast the kitchen's is running.
pub fn World.animate(edit self, seconds: F32) {
  @door_angle = mix(F32(@kitchen.gauges().swing), @door_angle, exp(-9 * seconds))
  @foods = @kitchen.food_readings().map(item => ShownFood { item, corner: @glide(item, seconds) })
}

fn World.glide(self, item: FoodReading, seconds: F32) -> Vec2 {
  if item.is_held and @hand.held_corner() is some(corner) { return corner }
  goal = corner_of(item.space)
  last = @foods.first_where(shown => shown.item.slot == item.slot) else return goal
  goal.mix(last.corner, exp(-16 * seconds))
}

pub fn World.snapshot(self) -> Snapshot {
  Snapshot {
    gauges: @kitchen.gauges(),
    field: @kitchen.field(),
    foods: @foods,
    door_angle: @door_angle,
    target: @hand.target(@kitchen),
    landing: if @hand.is_over_rack() { none } else { @kitchen.landing() },
  }
}

pub fn World.apply(edit self, input: Input) {
  match input {
    :press(at) => @hand.press(edit @kitchen, at)
    :move_to(at) => @hand.move_to(edit @kitchen, at)
    :release => @hand.release(edit @kitchen)
    :toggle_door => @kitchen.toggle_door()
  }
}
