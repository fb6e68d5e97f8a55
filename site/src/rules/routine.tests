test "a routine may go right up to each limit, and no further" {
  _ = [Routine(2, 1795, 10), Routine(20, 5, 5), Routine(1, 1800, 0), Routine(2, 900, 1800)]
  expect Routine(2, 1800, 5) fails Refusal.too_late(3605)
  expect Routine(2, 1795, 11) fails Refusal.too_late(3601)
  for openings in [0, 21, -1] { expect Routine(openings, 5, 5) fails Refusal.openings }
  for seconds in [4, 1801, Int.max_value()] {
    expect Routine(1, seconds, 5) fails Refusal.open_length
    expect Routine(2, 5, seconds) fails Refusal.shut_length
  }
}

test "the time shut between makes no difference to a single opening" {
  expect Routine(1, 600, 300) == Routine(1, 600, 4) and Routine(2, 60, 300) != Routine(2, 60, 5)
}

test "the door opens at once, and stays shut after the last opening" {
  routine = Routine(2, 5, 6)
  expect List.filled_by(7200, it => it).filter(second => routine.swing_at(second) == 90)
    == [0, 1, 2, 3, 4, 11, 12, 13, 14, 15]
}
