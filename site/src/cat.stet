// The cat sleeps under the table, and takes to the stool when cold air reaches her. She's behind
// the slice, so she gives it no heat.
import shading { saturate }
import ./rules/house { RoomSetting }
import ./rules/plan { Spot }
import ./sim/readings { Field }

const bed = Spot { x: 98, y: 77 }
const leap_seconds: F32 = 0.55

// She leaves when her bed is this many degrees colder than she's used to, and comes back when it's
// only this many.
const chill_to_leave: F32 = 6
const chill_to_return: F32 = 2

// `leap` is 0 in her bed and 1 on the stool. `seconds` times her breath and her tail.
pub data Cat {
  used_to: F32 = F32(house.usual_room_setting),
  is_chilly: Bool = false,
  leap: F32 = 0,
  seconds: F32 = 0,
}

pub fn Cat.animate(edit self, seconds: F32, field: Field, room_setting: RoomSetting) {
  degrees = field.degrees[bed.place()]

  // A warmer house's air takes hours to get down to the floor, so she only gets used to it as it
  // reaches her. Otherwise she'd take the room's old air for the fridge's.
  @used_to = min(max(@used_to, degrees), F32(room_setting))
  @is_chilly = degrees < @used_to - (if @is_chilly { chill_to_return } else { chill_to_leave })
  @leap = saturate(@leap + (if @is_chilly { seconds } else { -seconds }) / leap_seconds)
  @seconds = shading.modulo(@seconds + seconds, 60)
}

test "she leaves a cold floor, and only comes back once it's properly warm" {
  var cat = Cat {}, leaps = List<F32>()
  room_setting = each(15, 21, 30)
  for chill in [0, 4, 9, 4, 1] {
    degrees = room_setting - chill
    field = Field { degrees: List.filled(plan.places, F32(degrees)), rightward: [], downward: [] }
    cat.animate(1, field, room_setting)
    leaps.push(cat.leap)
  }

  expect leaps == [0, 0, 1, 1, 0]
}
