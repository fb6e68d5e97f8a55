// Turns the pointer into things done to the kitchen.
import shading { Vec2, floor, saturate, vec2 }
import ./art/fridge
import ./art/rack
import ./art/shapes { corner_of }
import ./rules/foods { Kind }
import ./rules/plan { Spot }
import ./sim/food { Slot }
import ./sim/kitchen { Kitchen }
import ./sim/readings { FoodReading }

pub type Target = air | door | sensor | food(FoodReading) | rack(Kind)

// An `offset` is from the thing to the pointer, so that it doesn't jump when it's picked up. A food
// is only `touched` until the pointer drags it, so that a tap to read its label disturbs nothing.
// Its `home` is the corner that it was picked up from, and one that's fresh from the rack has none.
type Grip =
  | empty
  | air
  | door(offset: F32)
  | sensor
  | touched(slot: Slot, offset: Vec2, home: Spot)
  | food(offset: Vec2, home: Spot?)

pub type Hand { at: Vec2 = Vec2.zero(), has_dragged: Bool = false, grip: Grip = :empty }

pub fn Hand.new() -> Hand { Hand {} }

fn spot_at(at: Vec2) -> Spot {
  Spot { x: floor(at.x).to_int_clamped(-999, 999), y: floor(at.y).to_int_clamped(-999, 999) }
}

// What the hand holds, or else what it's over.
pub fn Hand.target(self, kitchen: Kitchen) -> Target {
  if @grip is :door(_) { return :door }
  (gauges, items, spot) = (kitchen.gauges(), kitchen.food_readings(), spot_at(@at))
  if items.first_where(item => item.is_held) is some(held) { return :food(held) }

  sensor = vec2(F32(gauges.sensor.x), F32(gauges.sensor.y)) + 0.5
  if @grip is :sensor or (@at - sensor).length() < 2 { return :sensor }
  if items.first_where(item => item.space.has(spot)) is some(found) { return :food(found) }
  if Kind.all.first_where(kind => rack.space_of(kind).has(spot)) is some(found) {
    return :rack(found)
  }

  if fridge.is_on_door(@at, F32(gauges.swing)) { :door } else { :air }
}

// Where the top left corner of the held food is.
pub fn Hand.held_corner(self) -> Vec2? {
  if @grip is :food(offset, _) { @at - offset } else { none }
}

pub fn Hand.is_over_rack(self) -> Bool { rack.area.has(spot_at(@at)) }

pub fn Hand.press(edit self, edit kitchen: Kitchen, at: Vec2) {
  if @grip is not :empty { return }
  (@at, @has_dragged) = (at, false)
  match @target(kitchen) {
    :air => @grip = :air
    :door => @grip = :door(at.x - fridge.door_edge(F32(kitchen.gauges().swing)))
    :sensor => @grip = :sensor
    :food(item) => {
      home = Spot { x: item.space.left, y: item.space.top }
      @grip = :touched(item.slot, at - corner_of(item.space), home)
    }
    :rack(kind) => {
      corner = corner_of(rack.space_of(kind))
      if kitchen.fetch(kind, spot_at(corner)) { @grip = :food(at - corner, none) }
    }
  }
}

// From now until it's let go, this is no tap.
pub fn Hand.drag_to(edit self, edit kitchen: Kitchen, at: Vec2) {
  @has_dragged = true
  if @grip is :touched(slot, offset, home) {
    kitchen.lift(slot)
    @grip = :food(offset, home)
  }

  @move_to(edit kitchen, at)
}

pub fn Hand.move_to(edit self, edit kitchen: Kitchen, at: Vec2) {
  match @grip {
    :empty | :touched(_, _, _) => {}
    :air => kitchen.waft(spot_at(at), at.x - @at.x, at.y - @at.y)
    :door(offset) => if @has_dragged { kitchen.swing_door(fridge.swing_to_reach(at.x - offset)) }
    :sensor => kitchen.move_sensor(spot_at(at))
    :food(offset, _) => kitchen.carry_to(spot_at(at - offset + 0.5))
  }

  @at = at
}

pub fn Hand.release(edit self, edit kitchen: Kitchen) {
  match replace(edit @grip, :empty) {
    :door(_) if not @has_dragged => kitchen.toggle_door()
    :food(_, _) => if @is_over_rack() { kitchen.put_away() } else { kitchen.put_down() }
    else => {}
  }
}

// Ends a gesture that was cut off before the person let go.
pub fn Hand.interrupt(edit self, edit kitchen: Kitchen) {
  claim @grip is :empty

  // It's never a tap. Nothing changes at all unless a food is being carried.
  claim Kitchen.swing_door never called and Kitchen.move_sensor never called
  claim if old @grip is not :food(_, _) { identical(kitchen, old kitchen) }

  // It only throws away a food that's fresh from the rack.
  claim if old @grip is not :food(_, none) {
    kitchen.food_readings().size == old kitchen.food_readings().size
  }

  match replace(edit @grip, :empty) {
    :food(_, some(home)) => kitchen.put_back(home)
    :food(_, none) => kitchen.put_away()
    else => {}
  }
}
