// Which of the ledger's cells is at each place, and which cells touch.
import ../rules/ledger { Contact }
import ../rules/materials { Cell }
import ../rules/plan { Spot, Swing, places }
import ./food { Food }

// Two cells of air have no contact, since it's the wind that carries heat between them.
pub type Layout {
  pub readonly occupants: List<Size>,
  pub readonly is_air: List<Bool>,
  all_contacts: List<Contact> = [],
  contacts_off_coil: List<Contact> = [],
}

// Whether this is the cell that's found at a place. It's the matching cell of the food that stands
// there, or else of the door if that's in the way, or else the place's own.
pub spec fn is_found_at(place: Int, cell: Int, swing: Swing, foods: [Food]) -> Bool {
  (every item in foods {
    if item.stands_at(place) { cell == item.first_cell() + item.space.index_of(place) }
  }) and ((any item in foods { item.stands_at(place) }) or cell == fitting_at(place, swing))
}

spec fn fitting_at(place: Int, swing: Swing) -> Int {
  is_door = plan.door_in_the_way(swing).has_place(place)
  if is_door { food.first_door_cell + plan.door.index_of(place) } else { place }
}

pub spec fn are_found(occupants: [Size], swing: Swing, foods: [Food]) -> Bool {
  occupants.size == places
    and every place, cell in occupants { is_found_at(place, cell, swing, foods) }
}

pub fn Layout.new(cells: [Cell], swing: Swing, foods: [Food]) -> Layout {
  proved require food.are_in_order(foods)
  claim are_found(result.occupants, swing, foods)

  occupants = find_occupants(swing, foods)
  var layout = Layout { is_air: occupants.map(cell => cells[cell].material == :air), occupants }
  layout.join_neighbors()
  for item in foods {
    if item.is_held { layout.join_held(item) }
  }

  layout.contacts_off_coil = layout.all_contacts.filter(contact => {
    cells[contact.a].material != :cooling_coil and cells[contact.b].material != :cooling_coil
  })

  layout
}

// While its cover is shut, the cooling coil touches nothing.
pub fn Layout.contacts(self, is_coil_covered: Bool) -> [Contact] {
  if is_coil_covered { @contacts_off_coil } else { @all_contacts }
}

fn find_occupants(swing: Swing, foods: [Food]) -> List<Size> {
  proved require food.are_in_order(foods)
  claim are_found(result, swing, foods)

  var occupants = List<Size>.filled_by(places, place => place)
  in_the_way = plan.door_in_the_way(swing)
  for k, spot in plan.door.spots() {
    invariant occupants.size == places and every place, cell in occupants {
      cell == (if plan.door.index_of(place) < k { fitting_at(place, swing) } else { place })
    }

    if in_the_way.has(spot) { occupants[spot.place()] = food.first_door_cell + k }
  }

  for done, item in foods {
    invariant are_found(occupants, swing, foods[..done])

    if not item.is_held { stand(edit occupants, item) }
  }

  occupants
}

fn stand(edit occupants: [Size], item: Food) {
  proved require item.is_in_order() and occupants.size == places
  claim every place, cell in old occupants {
    is_covered = item.space.has_place(place)
    occupants[place]
      == (if is_covered { item.first_cell() + item.space.index_of(place) } else { cell })
  }

  for k, place in item.space.places() {
    invariant every at, cell in old occupants {
      is_done = item.space.has_place(at) and item.space.index_of(at) < k
      occupants[at] == (if is_done { item.first_cell() + item.space.index_of(at) } else { cell })
    }

    occupants[place] = item.first_cell() + k
  }
}

fn Layout.join_neighbors(edit self) {
  for place in 0..places {
    if place % plan.columns > 0 { @join(place - 1, place) }
    if place >= plan.columns { @join(place - plan.columns, place) }
  }
}

fn Layout.join(edit self, place: Size, neighbor: Size) {
  if @is_air[place] and @is_air[neighbor] { return }
  @all_contacts.push(Contact { a: @occupants[place], b: @occupants[neighbor] })
}

// A held food's cells touch each other, and any air that's next to them.
fn Layout.join_held(edit self, item: Food) {
  for k, spot in item.space.spots() {
    cell = item.first_cell() + k
    for (across, down) in [(-1, 0), (1, 0), (0, -1), (0, 1)] {
      next = Spot { x: spot.x + across, y: spot.y + down }
      if item.space.has(next) {
        other = cell + across + down * item.space.width()
        if cell < other { @all_contacts.push(Contact { a: cell, b: other }) }
      } else if plan.room.has(next) and @is_air[next.place()] {
        @all_contacts.push(Contact { a: cell, b: next.place() })
      }
    }
  }
}
