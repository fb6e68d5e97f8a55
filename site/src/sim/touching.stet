// Finds the cells that touch. The claims here count them, since the ledger's limit on the heat
// through each contact would mean little if a cell could have any number.
import ../rules/ledger { Contact, count_at }
import ../rules/plan { Rect, Spot, places }
import ./food { Food }

// The contacts between the cells that are side by side in the slice.
pub fn between_neighbors(occupants: [Size], is_air: [Bool]) -> List<Contact> {
  proved require occupants.size == places and has_no_repeats(occupants)
  claim every cell: Size {
    count_at(result, cell) <= (if occupants.has(cell) { 4 } else { 0 })
  }

  claim every contact in result { joins_neighbors(contact, occupants) }

  var contacts = List<Contact>()
  for place in 0..places {
    invariant every at, cell in occupants { count_at(contacts, cell) <= sides_seen(at, place) }

    if place % plan.columns > 0 { join(edit contacts, occupants, is_air, place - 1, place) }
    if place >= plan.columns {
      join(edit contacts, occupants, is_air, place - plan.columns, place)
    }
  }

  contacts
}

fn join(edit contacts: List<Contact>, occupants: [Size], is_air: [Bool], place: Size, next: Size) {
  if is_air[place] and is_air[next] { return }
  contacts.push(Contact { a: occupants[place], b: occupants[next] })
}

pub spec fn has_no_repeats(occupants: [Size]) -> Bool {
  every j in 0..occupants.size {
    every i in 0..j { occupants[i] != occupants[j] }
  }
}

spec fn joins_neighbors(contact: Contact, occupants: [Size]) -> Bool {
  any place, cell in occupants {
    contact.b == cell
      and ((place % plan.columns > 0 and contact.a == occupants[place - 1])
        or (place >= plan.columns and contact.a == occupants[place - plan.columns]))
  }
}

// How many of a place's sides have been looked at, once the places before `next` have been.
spec fn sides_seen(place: Int, next: Int) -> Int {
  2 * one_if(place < next) + one_if(place + 1 < next) + one_if(place + plan.columns < next)
}

spec fn one_if(condition: Bool) -> Int {
  if condition { 1 } else { 0 }
}

// A held food's cells touch each other, and any air that's next to them.
pub fn around_held(item: Food, is_air: [Bool]) -> List<Contact> {
  proved require item.is_in_order()
  claim every cell: Size {
    cell < places or count_at(result, cell) <= (if item.owns(cell) { 4 } else { 0 })
  }

  claim every contact in result {
    item.owns(contact.a) and (item.owns(contact.b) or is_airy(contact.b, is_air))
  }

  (space, spots) = (item.space, item.space.spots())
  var contacts = List<Contact>()
  for k, spot in spots {
    invariant every at, there in spots {
      count_at(contacts, item.first_cell() + at)
        <= 2 * one_if(at < k)
          + one_if(if there.x == space.left { at < k } else { at - 1 < k })
          + one_if(if there.y == space.top { at < k } else { at - (space.right - space.left) < k })
    }

    join_held(edit contacts, item.first_cell() + k, spot, space, is_air)
  }

  contacts
}

// Joins a cell to the next one on its right and the one below, or to the air on an outer side.
fn join_held(edit contacts: List<Contact>, cell: Size, spot: Spot, space: Rect, is_air: [Bool]) {
  proved require cell >= places and space.has(spot)
  spec right = if spot.x + 1 < space.right { cell + 1 } else { cell }
  spec below = if spot.y + 1 < space.bottom { cell + space.right - space.left } else { cell }
  spec most = 2 + one_if(spot.x == space.left) + one_if(spot.y == space.top)
  claim count_at(contacts, cell) <= count_at(old contacts, cell) + most
  claim every other: Size {
    other < places
      or other == cell
      or count_at(contacts, other)
        <= count_at(old contacts, other) + one_if(other == right) + one_if(other == below)
  }

  claim every contact in contacts {
    (old contacts).has(contact)
      or (contact.a == cell
        and (contact.b == right or contact.b == below or is_airy(contact.b, is_air)))
  }

  Spot { x, y } = spot
  if x == space.left { touch_air(edit contacts, cell, Spot { x: x - 1, y }, is_air) }
  if y == space.top { touch_air(edit contacts, cell, Spot { x, y: y - 1 }, is_air) }
  if x + 1 == space.right {
    touch_air(edit contacts, cell, Spot { x: x + 1, y }, is_air)
  } else {
    contacts.push(Contact { a: cell, b: cell + 1 })
  }

  if y + 1 == space.bottom {
    touch_air(edit contacts, cell, Spot { x, y: y + 1 }, is_air)
  } else {
    contacts.push(Contact { a: cell, b: cell + space.width() })
  }
}

fn touch_air(edit contacts: List<Contact>, cell: Size, spot: Spot, is_air: [Bool]) {
  if plan.room.has(spot) and is_air[spot.place()] {
    contacts.push(Contact { a: cell, b: spot.place() })
  }
}

spec fn is_airy(place: Int, is_air: [Bool]) -> Bool {
  0 <= place < min(places, is_air.size) and is_air[place]
}
