// All the heat in the kitchen, cell by cell. Other modules can only move it by these methods, so
// the rules here hold whatever the air does and wherever the food is put.
import ./materials { Cell, Material, allowance, conducted }

// Two cells that share a side.
pub data Contact { a: Size, b: Size }

pub spec fn Contact.has(self, cell: Int) -> Bool { @a == cell or @b == cell }

pub spec fn count_at(contacts: [Contact], cell: Int) -> Int {
  contacts.count(contact => contact.has(cell))
}

// `brought_in` is the heat that things had when they arrived, less what they had when they left.
pub type Ledger {
  pub readonly cells: List<Cell>,
  pub readonly brought_in: Int,
  pub readonly lost_to_house: Int = 0,
  pub readonly taken_from_inside: Int = 0,
  pub readonly motor_work: Int = 0,
  pub readonly given_at_rear: Int = 0,
}
  // No heat is made or lost, apart from what the motor adds and the rest of the house takes.
  claim @cells.sum(cell => cell.heat) == @brought_in + @motor_work - @lost_to_house
  claim @given_at_rear == @taken_from_inside + @motor_work
  claim every method { @cells.size == old @cells.size }
  claim every method except [restock] { is_made_alike(@cells, old @cells) }
  claim every method except [pump] { has_same_totals(self, old self) }

pub spec fn is_made_alike(a: [Cell], b: [Cell]) -> Bool {
  a.size == b.size and every i, cell in a { cell.material == b[i].material }
}

pub spec fn has_same_totals(a: Ledger, b: Ledger) -> Bool {
  a.taken_from_inside == b.taken_from_inside and a.motor_work == b.motor_work
}

pub spec fn differs_only_in_air(was: Ledger, now: Ledger) -> Bool {
  has_same_totals(was, now)
    and is_made_alike(now.cells, was.cells)
    and every i, cell in was.cells { cell.material == :air or now.cells[i] == cell }
}

// All the heat in the cells that are made of this.
pub spec fn Ledger.heat_in(self, material: Material) -> Int {
  @cells.sum(cell => if cell.material == material { cell.heat } else { 0 })
}

pub fn Ledger.new(take cells: List<Cell>) -> Ledger {
  brought_in = cells.sum(cell => cell.heat)
  Ledger { cells, brought_in }
}

// Takes heat from a cell of the cooling coil. It comes out at a cell of the rear coil, along with
// the work that the motor did.
pub fn Ledger.pump(edit self, from: Size, to: Size, taken: Size, work: Size) {
  require @cells[from].material == :cooling_coil and @cells[to].material == :rear_coil
  claim @cells[from].heat == old @cells[from].heat - taken
  claim @cells[to].heat == old @cells[to].heat + taken + work
  claim every i, cell in old @cells { i == from or i == to or @cells[i] == cell }
  claim @taken_from_inside == old @taken_from_inside + taken
  claim @motor_work == old @motor_work + work
  claim @heat_in(:cooling_coil) == old @heat_in(:cooling_coil) - taken
  claim @heat_in(:rear_coil) == old @heat_in(:rear_coil) + taken + work

  @cells[from].heat -= taken
  @cells[to].heat += taken + work
  @taken_from_inside += taken
  @motor_work += work
  @given_at_rear += taken + work
}

// The most that cell `i` may gain or lose through a contact, which is nothing if it's no part of
// it.
spec fn allowed_through(contact: Contact, cells: [Cell], i: Int) -> Int {
  if contact.a == i { return allowance(cells[i], cells[contact.b]) }
  if contact.b == i { return allowance(cells[i], cells[contact.a]) }
  0
}

spec fn gained_through(contact: Contact, cells: [Cell], i: Int) -> Int {
  heat = conducted(cells[contact.a], cells[contact.b])
  (if contact.b == i { heat } else { 0 }) - (if contact.a == i { heat } else { 0 })
}

// Whether a cell has gained or lost no more than its own material lets through four sides in a
// step, with this gap in temperature across each.
pub spec fn keeps_to_limit(was: Cell, now: Cell, gap: Int) -> Bool {
  limit = 4 * (was.material.conductance * gap / 1000)
  -limit <= now.heat - was.heat <= limit
}

// Whether cell `i` differs by no more than `gap` from anything that it touches.
pub spec fn is_within(gap: Int, cells: [Cell], contacts: [Contact], i: Int) -> Bool {
  every contact in contacts {
    if contact.has(i) and max(contact.a, contact.b) < cells.size {
      -gap <= cells[contact.a].temperature() - cells[contact.b].temperature() <= gap
    }
  }
}

proof fn allowed_in_all(gap: Size, cells: [Cell], contacts: [Contact], i: Size) {
  require i < cells.size and every contact in contacts { max(contact.a, contact.b) < cells.size }
  require is_within(gap, cells, contacts, i)
  claim contacts.sum(contact => allowed_through(contact, cells, i))
    <= count_at(contacts, i) * (cells[i].material.conductance * gap / 1000)

  if contacts.size > 0 { allowed_in_all(gap, cells, contacts[..contacts.size - 1], i) }
}

proof fn allowed_through_four(cells: [Cell], contacts: [Contact], i: Size) {
  require i < cells.size and every contact in contacts { max(contact.a, contact.b) < cells.size }
  claim every gap: Size {
    if count_at(contacts, i) <= 4 and is_within(gap, cells, contacts, i) {
      contacts.sum(contact => allowed_through(contact, cells, i))
        <= 4 * (cells[i].material.conductance * gap / 1000)
    }
  } by {
    allowed_in_all(gap, cells, contacts, i)
  }
}

// Passes one step's heat through each contact. All of them go by the temperatures at the start of
// the step, so their order doesn't matter.
pub fn Ledger.conduct(edit self, contacts: [Contact]) {
  claim every i, cell in old @cells {
    @cells[i].heat == cell.heat + contacts.sum(contact => gained_through(contact, old @cells, i))
  }

  // No cell gains or loses more than its own material allows.
  claim every i, cell in old @cells {
    limit = contacts.sum(contact => allowed_through(contact, old @cells, i))
    cell.heat - limit <= @cells[i].heat <= cell.heat + limit
  }

  claim every contact in contacts { max(contact.a, contact.b) < @cells.size }
  claim every i, cell in old @cells {
    every gap: Size {
      if count_at(contacts, i) <= 4 and is_within(gap, old @cells, contacts, i) {
        keeps_to_limit(cell, @cells[i], gap)
      }
    }
  } by {
    allowed_through_four(old @cells, contacts, i)
  }

  flows = contacts.map(contact => conducted(@cells[contact.a], @cells[contact.b]))
  for k, contact in contacts {
    @cells[contact.a].heat -= flows[k]
    @cells[contact.b].heat += flows[k]
  }
}

spec fn carried_from(from: Int, amounts: [Int], stride: Size, cells: [Cell]) -> Int {
  if not (0 <= from < amounts.size and from + stride < cells.size) { return 0 }
  if cells[from].material == :air and cells[from + stride].material == :air {
    amounts[from]
  } else {
    0
  }
}

// Has the wind carry `amounts[i]` from each cell `i` to the one that's `stride` further on.
// Whatever it asks for, it can only move heat from air to air.
pub fn Ledger.carry(edit self, amounts: [Int], stride: Size) {
  claim every i, cell in old @cells { cell.material == :air or @cells[i] == cell }
  claim every i, cell in old @cells {
    @cells[i].heat
      == cell.heat
        + carried_from(i - stride, amounts, stride, old @cells)
        - carried_from(i, amounts, stride, old @cells)
  }

  for from, heat in amounts {
    invariant is_made_alike(@cells, old @cells) and every i, cell in old @cells {
      @cells[i].heat
        == cell.heat
          + carried_from(i - stride, amounts[..from], stride, old @cells)
          - carried_from(i, amounts[..from], stride, old @cells)
    }

    to = from + stride
    if @cells[from].material == :air and @cells[to].material == :air {
      @cells[from].heat -= heat
      @cells[to].heat += heat
    }
  }
}

// Swaps a percentage of the air in these cells for air from the rest of the house.
pub fn Ledger.air_out(edit self, vents: [Size], percent: Int, house_temperature: Int) {
  claim every i, cell in old @cells { vents.has(i) or @cells[i] == cell }
  claim every i, cell in old @cells { cell.material == :air or @cells[i] == cell }

  fresh = Cell.at(:air, house_temperature)
  for vent in vents {
    if @cells[vent].material != :air { continue }
    heat = (@cells[vent].heat - fresh.heat) * percent / 100
    @cells[vent].heat -= heat
    @lost_to_house += heat
  }
}

// Brings in a cell of new food, in place of one that has left the kitchen.
pub fn Ledger.restock(edit self, at: Size, fresh: Cell) {
  require @cells[at].material.is_food and fresh.material.is_food
  claim every i, cell in old @cells {
    @cells[i] == (if i == at { fresh } else { cell })
  }

  @brought_in += fresh.heat - @cells[at].heat
  @cells[at] = fresh
}
