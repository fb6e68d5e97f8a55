// What things are made of, and how fast heat may pass between them.
// The rules are kept in whole numbers: heat in millijoules, and temperatures in thousandths of a
// degree Celsius.

pub const degree = 1000
pub const watt_hour = 3_600_000

// Each step of the simulation is this long on the kitchen's clock.
pub const step_seconds = 1

// `capacity` is the joules that warm one cell by a degree. `conductance` is the most milliwatts
// that cross one side of a cell, for each degree of difference. The air's is high because it stands
// for a draft that brushes a surface, so it's the solid that sets the pace.
pub table Material | capacity: Int | conductance: Int | is_food: Bool {
  air              | 10            | 750              | false
  foam             | 10            | 35               | false
  glass            | 25            | 200              | false
  wood             | 80            | 60               | false
  cooling_coil     | 120           | 4000             | false
  rear_coil        | 120           | 4000             | false
  liquid           | 160           | 260              | true
  stew             | 140           | 200              | true
  preserve         | 110           | 170              | true
  fat              | 70            | 100              | true
  dough            | 50            | 90               | true
  leaves           | 40            | 140              | true
}

// In one step, a cell's four neighbors together can't push it past their own temperature.
claim every material: Material {
  0 < 4 * material.conductance * step_seconds <= material.capacity * degree
}

pub data Cell { material: Material, heat: Int }

pub fn Cell.at(material: Material, temperature: Int) -> Cell {
  claim result.material == material and result.temperature() == temperature

  Cell { material, heat: temperature * material.capacity }
}

pub fn Cell.temperature(self) -> Int { @heat / @material.capacity }

// The most heat that this cell's material lets through one side in a step, in either direction.
pub spec fn allowance(cell: Cell, neighbor: Cell) -> Int {
  gap = cell.temperature() - neighbor.temperature()
  cell.material.conductance * max(gap, -gap) * step_seconds / degree
}

// The heat that passes in one step between two cells that touch. It's negative if `to` is warmer.
pub fn conducted(from: Cell, to: Cell) -> Int {
  claim -allowance(from, to) <= result <= allowance(from, to)
  claim -allowance(to, from) <= result <= allowance(to, from)
  claim max(result, -result) == min(allowance(from, to), allowance(to, from))

  // Heat never runs from the colder cell to the warmer one.
  claim if from.temperature() >= to.temperature() { result >= 0 } else { result <= 0 }

  conductance = min(from.material.conductance, to.material.conductance)
  conductance * (from.temperature() - to.temperature()) * step_seconds / degree
}

// Ten degrees across 100 mW a degree is one watt, which is a joule a step.
expect conducted(Cell.at(:air, 14 * degree), Cell.at(:fat, 4 * degree)) == 1000
expect conducted(Cell.at(:fat, -6 * degree), Cell.at(:liquid, 4 * degree)) == -1000
expect conducted(Cell.at(:air, 4 * degree), Cell.at(:liquid, 4 * degree)) == 0
