// The things that can be put in the fridge, and the count of each one's time spent warm.
import ./house { RoomSetting }
import ./materials { Material, degree, step_seconds }
import ./plan { Rect, Spot }

// `own_degrees` is how warm it is when it's taken from the rack. One that has none is as warm as
// the house.
pub table Kind | label: Str  | width: Int | height: Int | material: Material | own_degrees: Int? {
  milk         | "Milk"      | 5          | 10          | :liquid            | 4
  water        | "Water"     | 4          | 11          | :liquid            | none
  pickles      | "Pickles"   | 5          | 8           | :liquid            | none
  jam          | "Jam"       | 4          | 5           | :preserve          | none
  lettuce      | "Lettuce"   | 6          | 6           | :leaves            | 4
  cheese       | "Cheese"    | 6          | 4           | :fat               | 4
  eggs         | "Eggs"      | 9          | 4           | :preserve          | 4
  leftovers    | "Leftovers" | 8          | 5           | :stew              | 35
  soup         | "Soup"      | 9          | 7           | :stew              | 70
  pizza        | "Pizza"     | 14         | 3           | :dough             | 45
}

pub fn Kind.fresh_temperature(self, room_setting: RoomSetting) -> Int {
  claim if self is :water | :pickles | :jam { result == room_setting * 1000 }

  (@own_degrees else room_setting) * degree
}

// The kitchen has room for this many foods, so a packing can't have more.
pub const most_foods = 48

pub const most_cells = 64

pub fn Kind.cell_count(self) -> Int { @width * @height }

claim every kind: Kind {
  kind.material.is_food and 0 < kind.cell_count() <= most_cells
}

// Whether one could take up just this space.
pub spec fn Kind.fills(self, space: Rect) -> Bool {
  plan.room.holds(space)
    and space.right - space.left == @width
    and space.bottom - space.top == @height
}

// The space that one takes up when it stands on the row `bottom`.
pub fn Kind.standing(self, left: Int, bottom: Int) -> Rect {
  plan.rect(left, bottom - @height, @width, @height)
}

// The space that one takes up when it's held by its top left corner. It can't leave the room.
pub fn Kind.held_at(self, corner: Spot) -> Rect {
  plan.rect(corner.x, corner.y, @width, @height).kept_in(plan.room)
}

// Food counts as warm while the mean of its cells is above this.
pub const warm_degrees = 8

// Chilling a food again doesn't undo its time spent warm, so a halo only ever counts up.
pub type Halo { pub readonly warm_seconds: Int = 0 }

pub fn Halo.new() -> Halo { Halo {} }

pub fn Halo.pass_step(edit self, temperature: Int) {
  claim @warm_seconds >= old @warm_seconds
  claim @warm_seconds == old @warm_seconds + (if temperature > 8000 { step_seconds } else { 0 })

  if temperature > warm_degrees * degree { @warm_seconds += step_seconds }
}

test "a halo counts only the steps spent above eight degrees" {
  var halo = Halo()
  for temperature in [4000, 8000, 8001, 30_000, -2000] { halo.pass_step(temperature) }
  expect halo.warm_seconds == 2
}
