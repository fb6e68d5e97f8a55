// The kitchen, and all that goes on around it that the simulation doesn't need to know about.
import shading { Vec2, exp, mix }
import ./art/shapes { corner_of }
import ./cat { Cat }
import ./door_timer { DoorTimer }
import ./hand { Hand, Target }
import ./history { History, Sample }
import ./journal { Journal, Opening }
import ./rules/house { RoomSetting }
import ./rules/packings { Contents, Packed, Packing }
import ./rules/plan { Rect }
import ./rules/routine { Side }
import ./rules/thermostat { Dial }
import ./sim/kitchen { Kitchen }
import ./sim/readings { Field, FoodReading, Gauges }

// What a person can do. The pointer's places are in the kitchen's cells. `drag_to` is a move that
// has gone too far for a tap, as gesture.stet decides.
pub type Input =
  | press(Vec2)
  | move_to(Vec2)
  | drag_to(Vec2)
  | release
  | interrupt
  | toggle_door
  | open_for_a_while
  | repack(Packing)
  | watch(Side)
  | turn_dial(Dial)
  | set_room(RoomSetting)

// A food jumps from cell to cell, and the `corner` of its picture glides after it.
pub data ShownFood { item: FoodReading, corner: Vec2 }

// All that the page shows of one moment.
pub data Snapshot {
  gauges: Gauges,
  field: Field,
  ambient_degrees: F32,
  foods: List<ShownFood>,
  door_angle: F32,
  cat: Cat,
  target: Target,
  landing: Rect?,
  packing: Packing?,
  history: List<Sample>,
  warmest_setting: RoomSetting,
  openings: List<Opening>,
}

// The room's air closes about this share of its gap to the house's in each step, as measured.
const ambient_settling: F32 = 0.0008

// `ambient_degrees` is about how warm the room has got, apart from the fridge's doing. The mist
// goes by it, since the slider's own figure would fill the room with mist as soon as it was moved.
pub type World {
  kitchen: Kitchen,
  ambient_degrees: F32 = F32(house.usual_room_setting),
  hand: Hand = Hand(),
  foods: List<ShownFood> = [],
  door_angle: F32 = 0,
  cat: Cat = Cat {},
  history: History = History(),
  journal: Journal = Journal(),
  timer: DoorTimer = door_timer.at_page_load,
  known: List<Packing> = packings.ready_made,
}
  // No input makes the kitchen take a step, or the journal take a reading.
  claim every method except [step] { Kitchen.step never called and Journal.record never called }
  claim every pub method except [apply] { kitchen.packed never called }

pub fn World.new() -> World {
  World { kitchen: kitchen.packed(:weekly, thermostat.usual_dial) }
}

// Moves the kitchen's clock on by one step.
pub fn World.step(edit self) {
  claim Kitchen.step.calls.size == 1

  // The journal hears of each step once, by the kitchen's own readings from before and after it.
  claim Journal.record.calls.size == 1
  claim before Journal.record(_, first, reading, _) {
    first.seconds == old @kitchen.gauges().seconds
      and first.motor_work == old @kitchen.gauges().motor_work
      and Kitchen.step returned _
      and last Kitchen.gauges returned reading
  }

  // A routine goes on, and puts the door where it should be for the next step.
  claim if old @timer is :follows(_) { @timer == old @timer and Kitchen.swing_door.calls.size == 1 }
  claim before Kitchen.swing_door(stepped, swing) {
    if old @timer is :follows(habit) { swing == habit.swing_at(stepped.gauges().seconds) }
  }

  start = @kitchen.gauges()
  @kitchen.step()
  gauges = @kitchen.gauges()
  @ambient_degrees += (F32(gauges.room_setting) - @ambient_degrees) * ambient_settling
  @history.record(gauges)
  @journal.record(start, gauges, () => packing_of(@kitchen, @known))
  @timer.work_door(edit @kitchen, gauges.seconds)
}

// Moves whatever goes by the viewer's clock, however fast the kitchen's is running.
pub fn World.animate(edit self, seconds: F32) {
  @door_angle = mix(F32(@kitchen.gauges().swing), @door_angle, exp(-9 * seconds))
  @cat.animate(seconds, @kitchen.field(), @kitchen.gauges().room_setting)
  @foods = @kitchen.food_readings().map(item => ShownFood { item, corner: @glide(item, seconds) })
}

fn World.glide(self, item: FoodReading, seconds: F32) -> Vec2 {
  if item.is_held and @hand.held_corner() is some(corner) { return corner }
  goal = corner_of(item.space)
  last = @foods.first_where(shown => shown.item.slot == item.slot) else return goal
  goal.mix(last.corner, exp(-16 * seconds))
}

pub fn World.snapshot(self) -> Snapshot {
  Snapshot {
    gauges: @kitchen.gauges(),
    field: @kitchen.field(),
    ambient_degrees: @ambient_degrees,
    foods: @foods,
    door_angle: @door_angle,
    cat: @cat,
    target: @hand.target(@kitchen),
    landing: if @hand.is_over_rack() { none } else { @kitchen.landing() },
    packing: packing_of(@kitchen, @known),
    history: @history.samples,
    warmest_setting: @history.warmest_with(@kitchen.gauges().room_setting),
    openings: @journal.openings,
  }
}

// From now on, these are the packings that it knows by name.
pub fn World.know(edit self, named: [Packing]) { @known = named }

// The packing that's in the fridge, if it has a name.
fn packing_of(packed: Kitchen, known: [Packing]) -> Packing? {
  packings.recognize(inside_fridge(packed.food_readings()), known)
}

fn inside_fridge(items: [FoodReading]) -> List<Packed> {
  inside = items.filter(item => plan.interior.holds(item.space))
  inside.map(item => Packed { kind: item.kind, space: item.space })
}

// What stands in the fridge, which leaves out a food that's in the hand.
pub fn Snapshot.contents(self) -> Contents {
  standing = @foods.map(shown => shown.item).filter(item => not item.is_held)
  Contents.of(inside_fridge(standing)) else panic("food only comes to rest where it can stand")
}

pub fn World.apply(edit self, input: Input) {
  // Nothing but the choice of a packing or a side starts the kitchen afresh.
  claim if input is not :repack(_) | :watch(_) { kitchen.packed never called }

  // No recovery carries on into the new kitchen.
  claim if input is :repack(_) | :watch(_) { Journal.cut_short called }

  // A side is watched in a new kitchen with its own packing and dial, and in the same room as its
  // trial. Starting again ends that.
  claim if input is :watch(side) {
    kitchen.packed(side.packing, side.dial, 21) returned _ and @timer == :follows(side.routine)
  }

  claim if input is :repack(_) { @timer is :off }

  // Only the slider and a side change the room's setting, so starting again keeps it.
  claim if @kitchen.gauges() returns now {
    now.room_setting == match input {
      :set_room(room_setting) => room_setting
      :watch(_) => 21
      else => old @kitchen.gauges().room_setting
    }
  }

  // The slider changes nothing else in the kitchen.
  claim if input is :set_room(_) { @kitchen.differs_only_in_room_setting(old @kitchen) }

  // Nor does it end a timed opening or a routine.
  claim if input is :set_room(_) and old @timer is :shuts_at(_) | :follows(_) {
    @timer == old @timer
  }

  swing = @kitchen.gauges().swing
  @carry_out(input)
  @timer.hear(edit @kitchen, input, swing)
}

// Does all of an input but what's up to the door's timer.
fn World.carry_out(edit self, input: Input) {
  match input {
    :press(at) => @hand.press(edit @kitchen, at)
    :move_to(at) => @hand.move_to(edit @kitchen, at)
    :drag_to(at) => @hand.drag_to(edit @kitchen, at)
    :release => @hand.release(edit @kitchen)
    :interrupt => @hand.interrupt(edit @kitchen)
    :toggle_door => @kitchen.toggle_door()
    :open_for_a_while => {}
    :turn_dial(dial) => @kitchen.turn_dial(dial)
    :set_room(room_setting) => @kitchen.set_room(room_setting)
    :repack(packing) => @repack(packing, @kitchen.gauges().dial, @kitchen.gauges().room_setting)
    :watch(side) => @repack(side.packing, side.dial, house.usual_room_setting)
  }
}

// The whole kitchen starts afresh, so that one packing can be fairly compared with another.
fn World.repack(edit self, packing: Packing, dial: Dial, room_setting: RoomSetting) {
  @kitchen = kitchen.packed(packing, dial, room_setting)
  @ambient_degrees = F32(room_setting)
  (@hand, @foods, @history) = (Hand(), [], History())
  @journal.cut_short()
}
