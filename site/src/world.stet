// The kitchen, and all that goes on around it that the simulation doesn't need to know about.
import shading { exp, mix }
import ./rules/plan
import ./rules/thermostat
import ./sim/kitchen { Kitchen }
import ./sim/readings { Field, FoodReading, Gauges }

// What a person can do.
pub type Input = toggle_door

// All that the page shows of one moment. `door_angle` follows the kitchen's door smoothly.
pub data Snapshot { gauges: Gauges, field: Field, foods: List<FoodReading>, door_angle: F32 }

pub type World { kitchen: Kitchen, door_angle: F32 = 0 }

pub fn World.new() -> World {
  World { kitchen: kitchen.packed(:weekly, thermostat.usual_dial) }
}

// Moves the kitchen's clock on by one step.
pub fn World.step(edit self) { @kitchen.step() }

// Moves whatever goes by the viewer's clock, however fast the kitchen's is running.
pub fn World.animate(edit self, seconds: F32) {
  gauges = @kitchen.gauges()
  @door_angle = mix(F32(gauges.swing), @door_angle, exp(-9 * seconds))
}

pub fn World.snapshot(self) -> Snapshot {
  Snapshot {
    gauges: @kitchen.gauges(),
    field: @kitchen.field(),
    foods: @kitchen.food_readings(),
    door_angle: @door_angle,
  }
}

pub fn World.apply(edit self, input: Input) {
  match input {
    :toggle_door =>
      @kitchen.swing_door(if @kitchen.gauges().swing > 0 { 0 } else { plan.wide_open })
  }
}
