// The cat sleeps under the table, and takes to the stool when cold air reaches her. She's behind
// the slice, so she gives it no heat.
import shading { saturate }
import ./rules/plan { Spot }
import ./sim/readings { Field }

const bed = Spot { x: 98, y: 77 }
const too_cold: F32 = 15
const warm_enough: F32 = 19
const leap_seconds: F32 = 0.55

// `leap` is 0 in her bed and 1 on the stool. `seconds` times her breath and her tail.
pub data Cat { is_chilly: Bool = false, leap: F32 = 0, seconds: F32 = 0 }

pub fn Cat.animate(edit self, seconds: F32, field: Field) {
  degrees = field.degrees[bed.place()]
  @is_chilly = degrees < (if @is_chilly { warm_enough } else { too_cold })
  @leap = saturate(@leap + (if @is_chilly { seconds } else { -seconds }) / leap_seconds)
  @seconds = shading.modulo(@seconds + seconds, 60)
}

test "she leaves a cold floor, and only comes back once it's properly warm" {
  var cat = Cat {}, leaps = List<F32>()
  for degrees in [21, 17, 12, 17, 20] {
    field = Field { degrees: List.filled(plan.places, F32(degrees)), rightward: [], downward: [] }
    cat.animate(1, field)
    leaps.push(cat.leap)
  }

  expect leaps == [0, 0, 1, 1, 0]
}
