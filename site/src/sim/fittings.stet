// The parts of the kitchen that never move: the fridge's body, its motor, and the way to the house.
import ../rules/foods
import ../rules/house { RoomSetting }
import ../rules/ledger { Ledger, differs_only_in_air, is_made_alike }
import ../rules/materials { Cell, Material, degree, step_seconds }
import ../rules/plan { Rect, rect }
import ./food

// The room is open to the house on the right, and its ceiling takes up the rear coil's plume.
const doorway = rect(plan.columns - 6, 0, 6, plan.rows).places()
const ceiling = rect(0, 0, plan.columns, 2).places()

// The motor draws 88 watts in all. It takes up to twice that from the cooling coil, and less as the
// coil nears the coldest that it can be.
const work_per_cell = 4000 * step_seconds
const most_taken_per_cell = 2 * work_per_cell
const coldest_coil = -30 * degree

const coil_pairs = List.filled_by(
  plan.cooling_coil.height(),
  k => (plan.cooling_coil.places()[k], plan.rear_coil.places()[k]),
)

// The cells of a kitchen whose fridge is empty, with the fridge and the room already at these
// temperatures.
pub fn cells(chilled: Int, room: Int) -> List<Cell> {
  foam = Cell.at(:foam, (room + chilled) / 2)
  var all = List.filled(plan.places, Cell.at(:air, room))
  fill(edit all, [plan.interior], Cell.at(:air, chilled))
  fill(edit all, plan.walls, foam)
  fill(edit all, plan.panels, Cell.at(:foam, chilled))
  fill(edit all, plan.shelves, Cell.at(:glass, chilled))
  fill(edit all, [plan.cooling_coil], Cell.at(:cooling_coil, chilled))
  fill(edit all, [plan.rear_coil], Cell.at(:rear_coil, room))
  fill(edit all, [plan.table_top, plan.kick_plate], Cell.at(:wood, room))
  all.grow_by(food.first_food_cell - food.first_door_cell, foam)

  // A slot that has no food touches nothing, so it doesn't matter what's in it.
  all.grow_by(foods.most_foods * foods.most_cells, Cell.at(:liquid, 0))
  all
}

fn fill(edit all: [Cell], spaces: [Rect], cell: Cell) {
  for place in spaces.flat_map(space => space.places()) { all[place] = cell }
}

// Whether all that has happened is that the motor did this much work. What the cooling coil lost,
// the rear coil gained along with that work, and the totals on the page say just that.
pub spec fn has_pumped(was: Ledger, now: Ledger, work: Int) -> Bool {
  taken = was.heat_in(:cooling_coil) - now.heat_in(:cooling_coil)
  0 <= taken <= 2 * work
    and now.heat_in(:rear_coil) == was.heat_in(:rear_coil) + taken + work
    and now.taken_from_inside == was.taken_from_inside + taken
    and now.motor_work == was.motor_work + work
    and is_made_alike(now.cells, was.cells)
    and every i, cell in was.cells { is_coil(i, was.cells) or now.cells[i] == cell }
}

pub spec fn is_coil(i: Int, cells: [Cell]) -> Bool {
  (plan.cooling_coil.has_place(i) or plan.rear_coil.has_place(i))
    and i < cells.size
    and cells[i].material is :cooling_coil | :rear_coil
}

pub fn run_motor(edit ledger: Ledger) {
  claim has_pumped(old ledger, ledger, 88_000)

  for (inside, rear) in coil_pairs {
    margin = ledger.cells[inside].temperature() - coldest_coil
    ledger.pump(inside, rear, margin.clamp(0, most_taken_per_cell), work_per_cell)
  }
}

pub fn air_the_room(edit ledger: Ledger, room_setting: RoomSetting) {
  claim differs_only_in_air(old ledger, ledger)

  // The house takes no heat straight from the fridge.
  claim every i, cell in old ledger.cells {
    if plan.cabinet.has_place(i) { ledger.cells[i] == cell }
  }

  prove every vent in doorway { not plan.cabinet.has_place(vent) }
  ledger.air_out(doorway, 8, room_setting * degree)
  ledger.air_out(ceiling, 2, room_setting * degree)
}
