// Ways to fill the fridge, for comparing one with another.
import ./foods { Kind, most_foods }
import ./plan { Level, Rect }
import ./stacking

pub type Packing = bare | weekly | bottles | crammed | kept(Kept)

pub const ready_made: List<Packing> = [:bare, :weekly, :bottles, :crammed]

pub data Packed { kind: Kind, space: Rect }

// A packing of someone's own.
pub data Kept { name: Text, contents: Contents }
pub type Contents = List<Packed> where can_stand(it)

pub fn Packing.label(self) -> Str {
  match self {
    :bare => "Bare"
    :weekly => "Weekly shop"
    :bottles => "Bottles"
    :crammed => "Crammed"
    :kept(own) => own.name
  }
}

// Whether these foods could stand in the fridge together, in just these places.
pub fn can_stand(contents: [Packed]) -> Bool {
  claim if result { is_well_packed(contents) }

  if contents.size > most_foods { return false }
  spaces = contents.map(item => item.space)
  for k, item in contents {
    if not plan.interior.holds(item.space) { return false }
    if item.space != item.kind.standing(item.space.left, item.space.bottom) { return false }
    if not stacking.is_clear(item.space, spaces[..k]) { return false }
  }

  contents.all(item => is_held_up(item.space, spaces))
}

// A food may be wedged by one end, but it can't hang in the air.
fn is_held_up(space: Rect, spaces: [Rect]) -> Bool {
  not stacking.is_clear(space.moved(0, 1), spaces.filter(other => other != space))
}

// Each food stands on the one before it.
fn pile(level: Level, left: Int, kinds: [Kind]) -> List<Packed> {
  var packed = List<Packed>(), bottom = level.space.bottom
  for kind in kinds {
    packed.push(Packed { kind, space: kind.standing(left, bottom) })
    bottom -= kind.height
  }

  packed
}

const bare: Contents = [
  pile(:top, 34, [:cheese]),
  pile(:lower, 26, [:milk]),
  pile(:bottom, 34, [:cheese]),
].flat_map(foods => foods)

const weekly: Contents = [
  pile(:top, 19, [:pickles]),
  pile(:top, 28, [:jam]),
  pile(:top, 36, [:cheese]),
  pile(:upper, 19, [:leftovers]),
  pile(:upper, 33, [:eggs]),
  pile(:lower, 18, [:pizza, :jam]),
  pile(:lower, 36, [:milk]),
  pile(:bottom, 21, [:soup]),
  pile(:bottom, 35, [:lettuce]),
].flat_map(foods => foods)

const crammed: Contents = [
  pile(:top, 18, [:water]),
  pile(:top, 22, [:leftovers, :leftovers]),
  pile(:top, 30, [:eggs, :eggs, :cheese]),
  pile(:top, 39, [:lettuce, :lettuce]),
  pile(:upper, 17, [:milk]),
  pile(:upper, 22, [:water]),
  pile(:upper, 26, [:pickles, :jam]),
  pile(:upper, 31, [:pizza, :pizza, :leftovers]),
  pile(:lower, 17, [:soup, :leftovers]),
  pile(:lower, 26, [:pickles, :jam]),
  pile(:lower, 31, [:water]),
  pile(:lower, 35, [:milk]),
  pile(:lower, 40, [:milk]),
  pile(:bottom, 19, [:soup, :cheese]),
  pile(:bottom, 29, [:eggs, :soup]),
  pile(:bottom, 38, [:lettuce, :jam]),
].flat_map(foods => foods)

const bottles: Contents = Level.all.flat_map(bottles_on)

fn bottles_on(level: Level) -> List<Packed> {
  [22, 29, 36].flat_map(left => pile(level, left, [:water]))
}

pub fn Packing.contents(self) -> List<Packed> {
  claim is_well_packed(result)

  match self {
    :bare => bare
    :weekly => weekly
    :bottles => bottles
    :crammed => crammed
    :kept(own) => own.contents
  }
}

pub spec fn is_well_packed(contents: [Packed]) -> Bool {
  contents.size <= 48 and every k, item in contents {
    item.kind.fills(item.space)
      and has_room(item.space)
      and stacking.keeps_off_coils(item.space)
      and every earlier in contents[..k] { stacking.are_apart(earlier.space, item.space) }
  }
}

// Whether it's inside the fridge, and clear of the shelves, the panels and the coil's duct.
pub spec fn has_room(space: Rect) -> Bool {
  plan.interior.holds(space)
    and stacking.are_apart(plan.duct, space)
    and (every shelf in plan.shelves { stacking.are_apart(shelf, space) })
    and every panel in plan.panels { stacking.are_apart(panel, space) }
}

// The packing that has just these foods in just these places, if there is one.
pub fn recognize(found: [Packed], known: [Packing]) -> Packing? {
  known.first_where(packing => are_alike(packing.contents(), found))
}

// The order in which the foods are listed makes no difference.
pub fn are_alike(contents: [Packed], found: [Packed]) -> Bool {
  contents.size == found.size and contents.all(item => found.has(item))
}

test "each packing fits in the fridge, and nothing in it floats" {
  spaces = each(ready_made).contents().map(packed => packed.space)
  for i, space in spaces {
    expect plan.interior.holds(space) and not space.has(plan.usual_sensor)
    expect stacking.is_clear(space, spaces[..i]) and stacking.is_supported(space, spaces[..i])
  }
}
