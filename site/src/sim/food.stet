// One item of food in the kitchen.
import ../rules/foods { Halo, Kind }
import ../rules/materials { Cell }
import ../rules/plan { Rect }
import ../rules/stacking

// The ledger has a cell for each place, then the door's cells, and then a slot for each food's. So
// a food keeps its own cells wherever it goes, and the air that it covers waits until it has left.
pub const first_door_cell = plan.places
pub const first_food_cell = first_door_cell + plan.door.width() * plan.door.height()
pub const slot_count = 48

pub type Slot = Int where 0 <= it < slot_count

// A food that's held is in front of the slice, so it's in nothing's way.
pub data Food { slot: Slot, kind: Kind, space: Rect, is_held: Bool = false, halo: Halo = Halo() }

// Its cells follow this one in the ledger, row by row.
pub fn Food.first_cell(self) -> Size { first_food_cell + @slot * foods.most_cells }

pub fn Food.own_cells(self, cells: [Cell]) -> [Cell] {
  cells[@first_cell()..@first_cell() + @kind.cell_count()]
}

pub fn Food.temperature(self, cells: [Cell]) -> Int {
  @own_cells(cells).sum(cell => cell.temperature()) / @kind.cell_count()
}

pub fn Food.coldest_part(self, cells: [Cell]) -> Int {
  var coldest = Int.max_value()
  for cell in @own_cells(cells) { coldest = min(coldest, cell.temperature()) }
  coldest
}

pub fn free_slot(all: [Food]) -> Slot? {
  claim if result is some(slot) {
    every item in all { item.slot != slot }
  }

  for slot in 0..slot_count {
    if not all.any(item => item.slot == slot) { return slot }
  }

  none
}

pub fn standing_spaces(all: [Food]) -> List<Rect> {
  all.filter(item => not item.is_held).map(item => item.space)
}

// Adds a food where it would land. If there's no room for it anywhere, it leaves the kitchen.
pub fn let_fall(edit all: List<Food>, item: Food) {
  space = stacking.landing(item.space, standing_spaces(all)) else return
  all.push(Food { ..item, space, is_held: false })
}

// Lets go of each food that has nothing under it. They're set down from the lowest to the highest,
// so none comes to rest on one that has yet to fall.
pub fn settle(edit all: List<Food>) {
  lowest_first = replace(edit all, []).sorted_by(item => -item.space.bottom)
  var falling = List<Food>()
  for item in lowest_first {
    stays = item.is_held or stacking.is_supported(item.space, standing_spaces(all))
    if stays { all.push(item) } else { falling.push(item) }
  }

  for item in falling { let_fall(edit all, item) }
}
