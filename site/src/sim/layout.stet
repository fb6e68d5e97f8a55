// Which of the ledger's cells is at each place, and which cells touch.
import ../rules/ledger { Contact, count_at }
import ../rules/materials { Cell }
import ../rules/plan { Swing, places }
import ./fittings
import ./food { Food }
import ./touching

// Two cells of air have no contact, since it's the wind that carries heat between them.
pub type Layout {
  pub readonly occupants: List<Size>,
  pub readonly is_air: List<Bool>,
  all_contacts: List<Contact>,
  contacts_off_coil: List<Contact>,
}
  claim has_four_at_most(@all_contacts) and has_four_at_most(@contacts_off_coil)

// Whether this is the cell that's found at a place. It's the matching cell of the food that stands
// there, or else of the door if that's in the way, or else the place's own.
pub spec fn is_found_at(place: Int, cell: Int, swing: Swing, foods: [Food]) -> Bool {
  (every item in foods {
    if item.stands_at(place) { cell == item.first_cell() + item.space.index_of(place) }
  }) and ((any item in foods { item.stands_at(place) }) or cell == fitting_at(place, swing))
}

spec fn fitting_at(place: Int, swing: Swing) -> Int {
  is_door = plan.door_in_the_way(swing).has_place(place)
  if is_door { food.first_door_cell + plan.door.index_of(place) } else { place }
}

pub spec fn are_found(occupants: [Size], swing: Swing, foods: [Food]) -> Bool {
  occupants.size == places
    and every place, cell in occupants { is_found_at(place, cell, swing, foods) }
}

pub fn Layout.new(cells: [Cell], swing: Swing, foods: [Food]) -> Layout {
  proved require food.are_in_order(foods)
  claim are_found(result.occupants, swing, foods)
  claim result.suits(cells)

  occupants = find_occupants(swing, foods)
  is_air = occupants.map(cell => cells[cell].material == :air)
  proof finds_each_cell_once(occupants, swing, foods)
  var all_contacts = touching.between_neighbors(occupants, is_air)
  for done, item in foods {
    invariant has_four_at_most(all_contacts) and are_off_coils(all_contacts, cells)
    invariant every later in done..foods.size {
      every cell: Size {
        if foods[later].is_held and foods[later].owns(cell) { count_at(all_contacts, cell) == 0 }
      }
    }

    if item.is_held { all_contacts.append(touching.around_held(item, is_air)) }
  }

  contacts_off_coil = all_contacts.filter(contact => {
    cells[contact.a].material != :cooling_coil and cells[contact.b].material != :cooling_coil
  })

  Layout { occupants, is_air, all_contacts, contacts_off_coil }
}

// No cell is at two places, and a held food's cells are at none.
proof fn finds_each_cell_once(occupants: [Size], swing: Swing, foods: [Food]) {
  require food.are_in_order(foods) and are_found(occupants, swing, foods)
  claim touching.has_no_repeats(occupants)
  claim every item in foods {
    every cell in occupants { not (item.is_held and item.owns(cell)) }
  }
}

// A food's cell has four sides, so it has no more contacts than that.
pub spec fn has_four_at_most(contacts: [Contact]) -> Bool {
  every cell: Size { cell < food.first_food_cell or count_at(contacts, cell) <= 4 }
}

// Whether no food touches a cell that the motor can change.
pub spec fn are_off_coils(contacts: [Contact], cells: [Cell]) -> Bool {
  every contact in contacts {
    max(contact.a, contact.b) < food.first_food_cell
      or not (fittings.is_coil(contact.a, cells) or fittings.is_coil(contact.b, cells))
  }
}

pub spec fn leave_coil_alone(contacts: [Contact], cells: [Cell]) -> Bool {
  every contact in contacts {
    max(contact.a, contact.b) < cells.size
      and cells[contact.a].material != :cooling_coil
      and cells[contact.b].material != :cooling_coil
  }
}

pub spec fn Layout.suits(self, cells: [Cell]) -> Bool {
  are_off_coils(@all_contacts, cells)
    and are_off_coils(@contacts_off_coil, cells)
    and leave_coil_alone(@contacts_off_coil, cells)
}

// While its cover is shut, the cooling coil touches nothing.
pub fn Layout.contacts(self, is_coil_covered: Bool) -> [Contact] {
  if is_coil_covered { @contacts_off_coil } else { @all_contacts }
}

fn find_occupants(swing: Swing, foods: [Food]) -> List<Size> {
  proved require food.are_in_order(foods)
  claim are_found(result, swing, foods)

  var occupants = List<Size>.filled_by(places, place => place)
  in_the_way = plan.door_in_the_way(swing)
  for k, spot in plan.door.spots() {
    invariant occupants.size == places and every place, cell in occupants {
      cell == (if plan.door.index_of(place) < k { fitting_at(place, swing) } else { place })
    }

    if in_the_way.has(spot) { occupants[spot.place()] = food.first_door_cell + k }
  }

  for done, item in foods {
    invariant are_found(occupants, swing, foods[..done])

    if not item.is_held { stand(edit occupants, item) }
  }

  occupants
}

fn stand(edit occupants: [Size], item: Food) {
  proved require item.is_in_order() and occupants.size == places
  claim every place, cell in old occupants {
    is_covered = item.space.has_place(place)
    occupants[place]
      == (if is_covered { item.first_cell() + item.space.index_of(place) } else { cell })
  }

  for k, place in item.space.places() {
    invariant every at, cell in old occupants {
      is_done = item.space.has_place(at) and item.space.index_of(at) < k
      occupants[at] == (if is_done { item.first_cell() + item.space.index_of(at) } else { cell })
    }

    occupants[place] = item.first_cell() + k
  }
}
