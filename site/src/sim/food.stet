// One item of food in the kitchen.
import ../rules/foods { Halo, Kind }
import ../rules/materials { Cell }
import ../rules/plan { Rect }
import ../rules/stacking

// The ledger has a cell for each place, then the door's cells, and then a slot for each food's. So
// a food keeps its own cells wherever it goes, and the air that it covers waits until it has left.
pub const first_door_cell = plan.places
pub const first_food_cell = first_door_cell + plan.door.width() * plan.door.height()

pub type Slot = Int where 0 <= it < foods.most_foods

// A food that's held is in front of the slice, so it's in nothing's way.
pub data Food { slot: Slot, kind: Kind, space: Rect, is_held: Bool = false, halo: Halo = Halo() }

// Its cells follow this one in the ledger, row by row.
pub fn Food.first_cell(self) -> Size { first_food_cell + @slot * foods.most_cells }

pub spec fn Food.owns(self, cell: Int) -> Bool {
  @first_cell() <= cell < @first_cell() + @kind.cell_count()
}

pub spec fn Food.stands_at(self, place: Int) -> Bool { not @is_held and @space.has_place(place) }

pub fn Food.own_cells(self, cells: [Cell]) -> [Cell] {
  cells[@first_cell()..@first_cell() + @kind.cell_count()]
}

pub fn Food.temperature(self, cells: [Cell]) -> Int {
  @own_cells(cells).sum(cell => cell.temperature()) / @kind.cell_count()
}

pub fn Food.coldest_part(self, cells: [Cell]) -> Int {
  var coldest = Int.max_value()
  for cell in @own_cells(cells) { coldest = min(coldest, cell.temperature()) }
  coldest
}

// Each food has a slot of its own and its true shape. None stands in another, or against a coil.
pub spec fn are_in_order(all: [Food]) -> Bool {
  (every item in all { item.is_in_order() }) and every j in 0..all.size {
    every i in 0..j { can_be_together(all[i], all[j]) }
  }
}

pub spec fn Food.is_in_order(self) -> Bool {
  @kind.fills(@space) and (@is_held or stacking.keeps_off_coils(@space))
}

pub spec fn can_be_together(a: Food, b: Food) -> Bool {
  a.slot != b.slot and (a.is_held or b.is_held or stacking.are_apart(a.space, b.space))
}

// Whether it's one of these, with the same cells and halo, wherever it is now.
pub spec fn Food.is_one_of(self, all: [Food]) -> Bool {
  any item in all {
    item.slot == @slot and item.kind == @kind and item.halo == @halo
  }
}

// Brings each food's halo up to date with its cells.
pub fn pass_step(edit all: [Food], cells: [Cell]) {
  claim every k, was in old all {
    is_warm = was.temperature(cells) > 8000
    all[k] == Food { ..was, halo: all[k].halo }
      and all[k].halo.warm_seconds == was.halo.warm_seconds + (if is_warm { 1 } else { 0 })
  }

  for edit item in all { item.halo.pass_step(item.temperature(cells)) }
}

pub fn free_slot(all: [Food]) -> Slot? {
  claim if result is some(slot) {
    every item in all { item.slot != slot }
  }

  for slot in 0..foods.most_foods {
    if not all.any(item => item.slot == slot) { return slot }
  }

  none
}

pub fn standing_spaces(all: [Food]) -> List<Rect> {
  all.filter(item => not item.is_held).map(item => item.space)
}

// Adds a food where it would land. If there's no room for it anywhere, it leaves the kitchen.
pub fn let_fall(edit all: List<Food>, item: Food) {
  proved require are_in_order(all) and item.kind.fills(item.space)
  proved require every other in all { other.slot != item.slot }
  claim are_in_order(all)
  claim every now in all { (old all).has(now) or now.is_one_of([item]) }

  space = stacking.landing(item.space, standing_spaces(all)) else return
  all.push(Food { ..item, space, is_held: false })
}

// Lets each food fall if it can. They go from the lowest to the highest, so none comes to rest on
// one that has yet to fall.
pub fn settle(edit all: List<Food>) {
  proved require are_in_order(all)
  claim are_in_order(all)
  claim every item in all { item.is_one_of(old all) }

  // No food is lost, none rises, and none leaves the fridge.
  claim all.size == old all.size
  claim every item in all {
    any was in old all {
      was.slot == item.slot and stacking.may_fall(was.space, item.space)
    }
  }

  all.sort_by(item => -item.space.bottom)
  spec sorted = all
  for k in 0..all.size {
    invariant are_in_order(all) and all.size == sorted.size
    invariant every j, item in all {
      item == Food { ..sorted[j], space: item.space }
        and (if j < k { stacking.may_fall(sorted[j].space, item.space) } else { item == sorted[j] })
    }

    if all[k].is_held { continue }
    others = standing_spaces(all.filter(other => other.slot != all[k].slot))
    prove every j, other in all { j == k or other.is_held or others.has(other.space) }
    all[k].space = stacking.tumble(all[k].space, others)
  }
}
