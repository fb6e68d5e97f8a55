// What the rest of the page gets to know about the kitchen.
import ../rules/foods { Kind }
import ../rules/house { RoomSetting }
import ../rules/plan { Rect, Spot, Swing }
import ../rules/thermostat { Dial }
import ./food { Slot }

// `levels` has the air's temperature on each shelf, from the top down. `is_running` says whether
// the motor ran in the last step.
pub data Gauges {
  seconds: Int,
  swing: Swing,
  dial: Dial,
  room_setting: RoomSetting,
  is_thermostat_on: Bool,
  is_running: Bool,
  is_coil_covered: Bool,
  sensor: Spot,
  sensor_reading: Int,
  levels: List<Int>,
  motor_work: Int,
  given_at_rear: Int,
}

// The temperature at each place, and the wind through its left side and its top.
pub data Field { degrees: List<F32>, rightward: List<F32>, downward: List<F32> }

pub data FoodReading {
  key slot: Slot,
  kind: Kind,
  space: Rect,
  is_held: Bool,
  temperature: Int,
  cell_degrees: List<F32>,
  warm_seconds: Int,
}
