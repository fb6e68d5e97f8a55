import ./materials { degree }

fn temperatures(ledger: Ledger) -> List<Int> { ledger.cells.map(cell => cell.temperature()) }

test "the rear coil gets what the cooling coil lost, and the motor's work" {
  var ledger = Ledger([Cell.at(:cooling_coil, 0), Cell.at(:rear_coil, 0)])
  ledger.pump(0, 1, 240_000, 120_000)
  expect temperatures(ledger) == [-2 * degree, 3 * degree]
  expect ledger.given_at_rear == 360_000
}

test "heat reaches the middle of a food only by way of its edge" {
  var ledger = Ledger([Cell.at(:air, 20 * degree), Cell.at(:leaves, 0), Cell.at(:leaves, 0)])
  contacts = [Contact { a: 0, b: 1 }, Contact { a: 1, b: 2 }]
  ledger.conduct(contacts)
  expect ledger.cells[1].heat == 2800 and ledger.cells[2].heat == 0
  ledger.conduct(contacts)
  expect ledger.cells[2].heat == 9
}

test "the wind moves heat between cells of air, but not into food" {
  var ledger = Ledger([Cell.at(:air, 9 * degree), Cell.at(:air, 0), Cell.at(:stew, 0)])
  ledger.carry([30_000, 10_000], 1)
  expect temperatures(ledger) == [6 * degree, 3 * degree, 0]
}

test "the house draws air toward its own temperature, and leaves food alone" {
  var ledger = Ledger([Cell.at(:air, 0), Cell.at(:air, 30 * degree), Cell.at(:stew, 0)])
  ledger.air_out([0, 1, 2], 10, 20 * degree)
  expect temperatures(ledger) == [2 * degree, 29 * degree, 0]
  expect ledger.lost_to_house == -10_000
}
