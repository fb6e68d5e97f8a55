import ./plan { Spot, rect }

fn jam(left: Int, bottom: Int) -> Packed {
  Packed { kind: :jam, space: Kind.jam.standing(left, bottom) }
}

test "the ready-made packings can stand in any order, and so can no food at all" {
  contents = each(ready_made).contents()
  expect can_stand(contents) and can_stand(contents.reversed()) and can_stand([])
}

test "a food may be wedged by one end, but it can't float, overlap or be the wrong shape" {
  pizza = Packed { kind: :pizza, space: Kind.pizza.standing(23, 33) }
  expect can_stand([jam(20, 38), pizza]) and not can_stand([jam(19, 38), pizza])
  expect can_stand([jam(20, 38), jam(24, 38)]) and not can_stand([jam(20, 38), jam(23, 38)])
  expect not can_stand([jam(20, 38), jam(20, 38)])
  expect not can_stand([Packed { kind: :milk, space: jam(20, 38).space }])
}

// It goes cell by cell, and knows nothing of the stacking rules.
fn is_room_for_food(spot: Spot) -> Bool {
  17 <= spot.x < 47 and 9 <= spot.y < 68 and not (spot.y is 23 | 38 | 53 and spot.x < 43)
}

test "anywhere in the kitchen, a lone food can stand just on a shelf or the fridge's floor" {
  kind = each(Kind.all)
  for corner in rect(-20, -20, 150, 110).spots() {
    space = rect(corner.x, corner.y, kind.width, kind.height)
    is_resting = not space.moved(0, 1).spots().all(is_room_for_food)
    expect can_stand([Packed { kind, space }])
      == (space.spots().all(is_room_for_food) and is_resting)
  }
}

test "the fridge has room for 49 jars, but the kitchen has only 48 slots" {
  jars = List.filled_by(49, k => jam(17 + 4 * (k % 7), 23 + 15 * (k / 14) - 5 * (k / 7 % 2)))
  expect can_stand(jars[..48]) and not can_stand(jars)
}
