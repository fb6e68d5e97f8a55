// The whole simulation: the heat, the wind, the thermostat, the frost guard, the door and the food.
import shading
import ../rules/foods { Kind }
import ../rules/house { RoomSetting }
import ../rules/ledger { Ledger }
import ../rules/materials { Cell, degree, step_seconds }
import ../rules/packings { Packing }
import ../rules/plan { Level, Rect, Spot, Swing }
import ../rules/stacking
import ../rules/thermostat { Dial, Thermostat }
import ./drafts
import ./fittings
import ./food { Food, Slot }
import ./frost_guard { FrostGuard }
import ./layout { Layout }
import ./readings { Field, FoodReading, Gauges }
import ./wind { Wind }

pub unique type Kitchen {
  ledger: Ledger,
  thermostat: Thermostat,
  layout: Layout,
  wind: Wind,
  room_setting: RoomSetting,
  foods: List<Food> = [],
  swing: Swing = 0,
  sensor: Spot = plan.usual_sensor,
  seconds: Int = 0,
  frost_guard: FrostGuard = FrostGuard(),
  is_running: Bool = false,
}
  // `is_running` says whether the motor ran in the last step. It never does with the thermostat
  // off.
  claim if @is_running { @thermostat.is_on }

  claim food.are_in_order(@foods)
  claim every item in @foods { is_stocked(item, @ledger.cells) }

  // No food has an old setting's limits for more than three hours.
  claim @frost_guard.old_settings_until <= @seconds + 3 * 3600
  claim @frost_guard.suits(@seconds, @thermostat.dial, @foods)

  claim plan.interior.has(@sensor)

  // The layout is never out of date.
  claim layout.are_found(@layout.occupants, @swing, @foods)
  claim @layout.suits(@ledger.cells)

  // No control switches the thermostat or the motor, or moves the clock.
  claim every method except [step] {
    @thermostat.is_on == old @thermostat.is_on
      and @is_running == old @is_running
      and @seconds == old @seconds
  }
  claim every method except [step] {
    @frost_guard.frost == old @frost_guard.frost
      and @frost_guard.wary_until == old @frost_guard.wary_until
  }
  claim every method except [turn_dial] {
    @thermostat.dial == old @thermostat.dial
      and @frost_guard.old_settings_until == old @frost_guard.old_settings_until
  }
  claim every method except [set_room] { @room_setting == old @room_setting }

  // Nor does one change any heat, unless it brings in a new food.
  claim every method except [step, fetch] { identical(@ledger, old @ledger) }

  // Only the hand moves food or the sensor. A step claims that for itself.
  claim every method except [step, fetch, lift, carry_to, put_down, put_back, put_away, rearrange] {
    @foods == old @foods
  }
  claim every method except [move_sensor] { @sensor == old @sensor }

  // A food that's moved keeps its own cells, its halo and any old setting.
  claim every method except [step, fetch, rearrange] {
    every item in @foods { item.is_one_of(old @foods) }
  }
  claim every method except [step, turn_dial, fetch] { @frost_guard == old @frost_guard }

// Whether a food's cells are made of what it is.
spec fn is_stocked(item: Food, cells: [Cell]) -> Bool {
  every i in item.first_cell()..item.first_cell() + item.kind.cell_count() {
    i < cells.size and cells[i].material == item.kind.material
  }
}

// Nothing but a step gives the thermostat a reading, moves any heat or counts toward a halo.
claim never uses thermostat.Thermostat.sense except [Kitchen.step]
claim never uses ledger.Ledger.pump except [Kitchen.step]
claim never uses ledger.Ledger.conduct except [Kitchen.step]
claim never uses ledger.Ledger.carry except [Kitchen.step]
claim never uses ledger.Ledger.air_out except [Kitchen.step]
claim never uses foods.Halo.pass_step except [Kitchen.step]

// Only the motor pumps, only the room is open to the house, and only a new food has its cells set.
claim never uses ledger.Ledger.pump except [fittings.run_motor]
claim never uses ledger.Ledger.air_out except [fittings.air_the_room]
claim never uses ledger.Ledger.restock except [packed, Kitchen.fetch]

// A kitchen whose fridge is shut, with everything in it at the dial's temperature. The room is as
// warm as the house.
export fn packed(
  packing: Packing,
  dial: Dial,
  room_setting: RoomSetting = house.usual_room_setting,
) -> Kitchen {
  claim every item in result.foods { result.frost_guard.old_setting(item) is none }
  claim result.seconds == 0 and result.swing == 0 and result.sensor == plan.usual_sensor
  claim result.thermostat.dial == dial and result.room_setting == room_setting

  // Whatever the packing, each food stands in the fridge, and overlaps no fitting and no other
  // food.
  claim every k, item in result.foods {
    packings.has_room(item.space)
      and every earlier in result.foods[..k] { stacking.are_apart(earlier.space, item.space) }
  }

  var heat = Ledger(fittings.cells(dial * degree, room_setting * degree)), items = List<Food>()
  for slot, item in packing.contents() {
    items.push(Food { slot, kind: item.kind, space: item.space })
    stock(edit heat, items[slot], dial * degree)
  }

  layout = Layout(heat.cells, 0, items)
  Kitchen {
    wind: Wind(layout.is_air),
    layout,
    ledger: heat,
    thermostat: Thermostat(dial),
    room_setting,
    foods: items,
  }
}

export fn Kitchen.step(edit self) {
  claim @thermostat.is_on == thermostat.calls_for_cold(old @thermostat, old @sensor_reading())

  // The motor obeys the thermostat, but rests while the door is shut and the coil is covered.
  spec is_due = thermostat.calls_for_cold(old @thermostat, old @sensor_reading())
    and not (old @swing == 0 and old @is_coil_covered())
  claim @is_running == is_due and fittings.run_motor.calls.size == (if is_due { 1 } else { 0 })

  // A shut fridge spends nothing on a coil that can't chill it.
  claim if old @swing == 0 and old @is_coil_covered() {
    @ledger.motor_work == old @ledger.motor_work
  }

  // First the motor pumps, if it runs. Then heat is conducted, once. After that only air changes.
  spec work = if is_due { 88_000 } else { 0 }
  claim before Ledger.conduct(pumped, _) { fittings.has_pumped(old @ledger, pumped, work) }
  claim Ledger.conduct.calls.size == 1
  claim every Ledger.conduct(conducted, _) returned _ {
    ledger.differs_only_in_air(conducted, @ledger)
  }

  // The air that comes in is as warm as the room is set to be.
  claim before Ledger.air_out(_, _, _, temperature) { temperature == old @room_setting * 1000 }

  // A covered coil chills nothing but itself.
  claim before Ledger.conduct(_, touching) {
    if old @is_coil_covered() { layout.leave_coil_alone(touching, old @ledger.cells) }
  }

  // All told, no cell of a food gains or loses more than its material lets through four sides.
  spec contacts = (old @layout).contacts(old @is_coil_covered())
  claim every item in @foods {
    every i in item.first_cell()..item.first_cell() + item.kind.cell_count() {
      every gap: Size {
        if ledger.is_within(gap, old @ledger.cells, contacts, i) {
          ledger.keeps_to_limit((old @ledger.cells)[i], @ledger.cells[i], gap)
        }
      }
    }
  }

  // Each halo goes by its own food's temperature. Nothing else about a food changes.
  claim @foods.size == old @foods.size
  claim every k, was in old @foods {
    now = @foods[k]
    is_warm = was.temperature(@ledger.cells) > 8000
    now == Food { ..was, halo: now.halo }
      and now.halo.warm_seconds == was.halo.warm_seconds + (if is_warm { 1 } else { 0 })
  }

  // The frost guard reckons with all the frost that's loose.
  claim @frost_guard.frost >= frost_guard.loose_frost(@ledger.cells, @layout.is_air)

  // Each step with the door open makes it wary for five minutes more.
  claim @frost_guard.wary_until
    == (if @swing > 0 { @seconds + 300 } else { old @frost_guard.wary_until })

  // While a food may still have an old setting, it gives that up just as it warms.
  claim if @seconds < @frost_guard.old_settings_until {
    dial = @thermostat.dial
    @frost_guard.has_caught_up(old @frost_guard, dial, dial, @foods, @ledger.cells)
  }

  is_covered = @is_coil_covered()
  @thermostat.sense(@sensor_reading())
  @is_running = @thermostat.is_on and (@swing > 0 or not is_covered)
  if @is_running { fittings.run_motor(edit @ledger) }
  @ledger.conduct(@layout.contacts(is_covered))
  @wind.step(drafts.air_degrees(@ledger), is_fan_on: @swing == 0)
  drafts.blow(edit @ledger, @wind, @layout.is_air)
  fittings.air_the_room(edit @ledger, @room_setting)
  @seconds += step_seconds
  food.pass_step(edit @foods, @ledger.cells)
  @frost_guard.pass_step(
    @seconds,
    @thermostat.dial,
    @swing > 0,
    @foods,
    @ledger.cells,
    @layout.is_air,
  )
}

// A cover shuts around the cooling coil while the door is open. The fan is off then, so air that
// touched the coil would grow bitterly cold, and drain onto the bottom shelf. The frost guard shuts
// it too.
fn Kitchen.is_coil_covered(self) -> Bool {
  claim if @swing > 0 { result }

  // With the door shut, it's up to the frost guard, which goes by this very kitchen.
  claim if @swing == 0 {
    result == @frost_guard.is_acting(@seconds, @thermostat.dial, @foods, @ledger.cells)
  }

  @swing > 0 or @frost_guard.is_acting(@seconds, @thermostat.dial, @foods, @ledger.cells)
}

// ## Controls

export fn Kitchen.swing_door(edit self, swing: Swing) {
  claim @swing == swing

  if swing != @swing { @rearrange(swing, @foods) }
}

export fn Kitchen.toggle_door(edit self) {
  @swing_door(if @swing > 0 { 0 } else { plan.wide_open })
}

export fn Kitchen.turn_dial(edit self, dial: Dial) {
  claim @thermostat.dial == dial

  // Once the door has been shut for five minutes, asking for less cold never covers the coil.
  claim if (old self).is_coil_covered() returns false and @is_coil_covered() returns true {
    dial < old @thermostat.dial or @seconds < @frost_guard.wary_until
  }

  // A food that's still cold keeps its old setting, and a second turn gives it no longer.
  claim @frost_guard.has_caught_up(
    old @frost_guard,
    old @thermostat.dial,
    dial,
    @foods,
    @ledger.cells,
  )
  claim @frost_guard.old_settings_until
    == if (any item in @foods { (old @frost_guard).old_setting(item) is not none }) {
      old @frost_guard.old_settings_until
    } else {
      @seconds + 3 * 3600
    }

  @frost_guard.follow_dial(@seconds, @thermostat.dial, dial, @foods, @ledger.cells)
  @thermostat.turn(dial)
}

export fn Kitchen.set_room(edit self, room_setting: RoomSetting) {
  // Nothing in the kitchen changes until a step lets the house's air in.
  claim @room_setting == room_setting and @differs_only_in_room_setting(old self)

  @room_setting = room_setting
}

pub spec fn Kitchen.differs_only_in_room_setting(self, was: Kitchen) -> Bool {
  identical(self, Kitchen { ..was, room_setting: @room_setting })
}

export fn Kitchen.waft(edit self, spot: Spot, across: F32, down: F32) {
  @wind.waft(spot, shading.vec2(across, down))
}

// The sensor stays inside the fridge, as near to the spot as it can.
export fn Kitchen.move_sensor(edit self, spot: Spot) {
  claim if plan.interior.has(spot) { @sensor == spot }

  space = plan.rect(spot.x, spot.y, 1, 1).kept_in(plan.interior)
  @sensor = Spot { x: space.left, y: space.top }
}

// ## Moving food

// Brings a new food into the kitchen, held in the hand. Returns false if every slot is in use.
export fn Kitchen.fetch(edit self, kind: Kind, corner: Spot) -> Bool {
  // The foods that were here keep their heat, and so does everything else.
  claim @foods.size == old @foods.size + (if result { 1 } else { 0 })
  claim @foods[..old @foods.size] == old @foods
  claim ledger.has_same_totals(@ledger, old @ledger)
    and @ledger.cells.size == old @ledger.cells.size
  claim every i, cell in old @ledger.cells {
    if i < food.first_food_cell or (any item in old @foods { item.owns(i) }) {
      @ledger.cells[i] == cell
    }
  }

  // They keep any old setting too, and the new one has none.
  claim every item in old @foods {
    @frost_guard.old_setting(item) == (old @frost_guard).old_setting(item)
  }

  claim if result { @frost_guard.old_setting(@foods[old @foods.size]) is none }

  // The new one is as warm as its label on the rack says.
  claim before stock(_, _, temperature) { temperature == kind.fresh_temperature(old @room_setting) }

  slot = food.free_slot(@foods) else return false
  item = Food { slot, kind, space: kind.held_at(corner), is_held: true }
  stock(edit @ledger, item, kind.fresh_temperature(@room_setting))
  @frost_guard.forget(slot)
  @rearrange(@swing, @foods + [item])
  true
}

export fn Kitchen.lift(edit self, slot: Slot) {
  // Taking one food out loses no other, and sends none upward or out of the fridge.
  claim @foods.size == old @foods.size
  claim every item in @foods {
    any was in old @foods {
      was.slot == item.slot and stacking.may_fall(was.space, item.space)
    }
  }

  var moved = @foods.map(item => Food { ..item, is_held: item.is_held or item.slot == slot })
  food.settle(edit moved)
  @rearrange(@swing, moved)
}

export fn Kitchen.carry_to(edit self, corner: Spot) {
  claim @foods.size == old @foods.size
  claim every k, was in old @foods {
    @foods[k] == (if was.is_held { Food { ..was, space: was.kind.held_at(corner) } } else { was })
  }

  var moved = copy @foods
  for edit item in moved {
    if item.is_held { item.space = item.kind.held_at(corner) }
  }

  @rearrange(@swing, moved)
}

export fn Kitchen.put_down(edit self) {
  held = @foods.find_where(item => item.is_held) else return
  var moved = copy @foods
  item = moved.remove(held)
  food.let_fall(edit moved, item)
  @rearrange(@swing, moved)
}

// Puts the held food down from this corner. If there's no room anywhere, it stays held there.
export fn Kitchen.put_back(edit self, corner: Spot) {
  // No food is lost, and only the held one moves.
  claim @foods.size == old @foods.size
  claim every k, was in old @foods {
    now = @foods[k]
    now == (if was.is_held { Food { ..was, space: now.space, is_held: now.is_held } } else { was })
  }

  @carry_to(corner)
  held = @foods.find_where(item => item.is_held) else return
  space = @landing() else return
  var moved = copy @foods
  moved[held] = Food { ..moved[held], space, is_held: false }
  @rearrange(@swing, moved)
}

// Takes the held food out of the kitchen.
export fn Kitchen.put_away(edit self) {
  claim every item in old @foods { item.is_held or @foods.has(item) }

  @rearrange(@swing, @foods.filter(item => not item.is_held))
}

// Where the held food would land.
export fn Kitchen.landing(self) -> Rect? {
  held = try @foods.first_where(item => item.is_held)
  stacking.landing(held.space, food.standing_spaces(@foods))
}

// Fills a new food's slot with its cells.
fn stock(edit heat: Ledger, item: Food, temperature: Int) {
  claim is_stocked(item, heat.cells)
  claim every i, cell in old heat.cells {
    if item.owns(i) { cell.material.is_food }
  }

  claim ledger.has_same_totals(heat, old heat) and heat.cells.size == old heat.cells.size
  claim every i, cell in old heat.cells { item.owns(i) or heat.cells[i] == cell }

  for k in 0..item.kind.cell_count() {
    heat.restock(item.first_cell() + k, Cell.at(item.kind.material, temperature))
  }
}

// The door and the food only move by way of this, so that the layout and the wind keep up.
fn Kitchen.rearrange(edit self, swing: Swing, take items: List<Food>) {
  proved require food.are_in_order(items)
    and every item in items { is_stocked(item, @ledger.cells) }
  proved require @frost_guard.suits(@seconds, @thermostat.dial, items)

  claim @swing == swing and @foods == items

  next = Layout(@ledger.cells, swing, items)
  if next.is_air != @layout.is_air { @wind.reshape(next.is_air) }
  (@swing, @foods, @layout) = (swing, items, next)
}

// ## Readings

export fn Kitchen.gauges(self) -> Gauges {
  // The journal and the page go by these, so each has to be the kitchen's own.
  claim result.seconds == @seconds and result.swing == @swing and result.dial == @thermostat.dial
  claim result.is_thermostat_on == @thermostat.is_on and result.sensor == @sensor
  claim result.is_running == @is_running
  claim result.motor_work == @ledger.motor_work
    and result.given_at_rear == @ledger.taken_from_inside + @ledger.motor_work
  claim result.room_setting == @room_setting and result.levels.size == 4

  Gauges {
    seconds: @seconds,
    swing: @swing,
    dial: @thermostat.dial,
    room_setting: @room_setting,
    is_thermostat_on: @thermostat.is_on,
    is_running: @is_running,
    is_coil_covered: @is_coil_covered(),
    sensor: @sensor,
    sensor_reading: @sensor_reading(),
    levels: Level.all.map(level => @air_temperature(level.space)),
    motor_work: @ledger.motor_work,
    given_at_rear: @ledger.given_at_rear,
  }
}

// The heat within the fridge's walls: in its air, its fittings, its coil and the food that's there.
export fn Kitchen.heat_inside(self) -> Int {
  plan.interior.places().sum(place => @ledger.cells[@layout.occupants[place]].heat)
}

export fn Kitchen.field(self) -> Field {
  Field {
    degrees: List.filled_by(plan.places, place => F32(@temperature_at(place)) / degree),
    rightward: @wind.rightward,
    downward: @wind.downward,
  }
}

export fn Kitchen.food_readings(self) -> List<FoodReading> {
  @foods.map(item => FoodReading {
    slot: item.slot,
    kind: item.kind,
    space: item.space,
    is_held: item.is_held,
    temperature: item.temperature(@ledger.cells),
    cell_degrees: item.own_cells(@ledger.cells).map(cell => F32(cell.temperature()) / degree),
    warm_seconds: item.halo.warm_seconds,
  })
}

fn Kitchen.temperature_at(self, place: Size) -> Int {
  @ledger.cells[@layout.occupants[place]].temperature()
}

// The sensor reads whatever it's in, even if that's a pot of soup.
fn Kitchen.sensor_reading(self) -> Int {
  claim any i, cell in @ledger.cells {
    layout.is_found_at(@sensor.y * plan.columns + @sensor.x, i, @swing, @foods)
      and result == cell.temperature()
  }

  @temperature_at(@sensor.place())
}

// The mean over the air in a space, or over all of it if it's so full that there's no air.
fn Kitchen.air_temperature(self, space: Rect) -> Int {
  airy = space.places().filter(place => @layout.is_air[place])
  measured = if airy.is_empty() { space.places() } else { airy }
  measured.sum(place => @temperature_at(place)) / measured.size
}
