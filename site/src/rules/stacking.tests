import ./foods { Kind }
import ./plan { rect }

test "a jar falls to the shelf below it, or onto a box that's there" {
  expect landing(rect(20, 25, 4, 5), []) == rect(20, 33, 4, 5)
  expect landing(rect(20, 25, 4, 5), [rect(17, 35, 14, 3)]) == rect(20, 30, 4, 5)
}

test "a jar that's pushed a little way into a shelf is lifted onto it" {
  expect landing(rect(20, 35, 4, 5), []) == rect(20, 33, 4, 5)
}

test "a bottle slides aside when it can't be stacked" {
  expect landing(rect(23, 26, 4, 12), [rect(20, 27, 5, 11)]) == rect(25, 26, 4, 12)
}

test "outside the fridge, food lands on the table or the floor" {
  expect landing(rect(95, 45, 4, 5), []) == rect(95, 51, 4, 5)
  expect landing(rect(65, 30, 4, 5), []) == rect(65, 75, 4, 5)
}

test "food that's let go anywhere lands whole, and clear of the coils" (kind: Kind, x: i8, y: i8) {
  spot = landing(kind.standing(x, y), []) else panic("an empty kitchen has room")
  expect (spot.width(), spot.height()) == (kind.width, kind.height)
  expect not spot.overlaps(plan.cooling_coil) and not spot.overlaps(plan.rear_coil)
}

test "a box that's caught by one end slides the shorter way, to a drop or to a support" {
  jar = rect(20, 33, 4, 5)
  expect tumble(rect(23, 25, 8, 5), [jar]) == rect(24, 33, 8, 5)
  expect tumble(rect(20, 25, 8, 5), [jar]) == rect(19, 28, 8, 5)
}
