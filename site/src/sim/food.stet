// One item of food in the kitchen.
import ../rules/foods { Halo, Kind }
import ../rules/materials { Cell }
import ../rules/plan { Rect }

// The ledger has a cell for each place, then the door's cells, and then a slot for each food's. So
// a food keeps its own cells wherever it goes, and the air that it covers waits until it has left.
pub const first_door_cell = plan.places
pub const first_food_cell = first_door_cell + plan.door.width() * plan.door.height()
pub const slot_count = 48

pub type Slot = Int where 0 <= it < slot_count

// A food that's held is in front of the slice, so it's in nothing's way.
pub data Food { slot: Slot, kind: Kind, space: Rect, is_held: Bool = false, halo: Halo = Halo() }

// Its cells follow this one in the ledger, row by row.
pub fn Food.first_cell(self) -> Size { first_food_cell + @slot * foods.most_cells }

pub fn Food.own_cells(self, cells: [Cell]) -> [Cell] {
  cells[@first_cell()..@first_cell() + @kind.cell_count()]
}

pub fn Food.temperature(self, cells: [Cell]) -> Int {
  @own_cells(cells).sum(cell => cell.temperature()) / @kind.cell_count()
}
