fn checked(openings: Str, open: (Str, Str), shut: (Str, Str)) -> Checked {
  Draft {
    openings,
    open: Length { minutes: open.0, seconds: open.1 },
    shut: Length { minutes: shut.0, seconds: shut.1 },
  }.check()
}

fn allowed(habit: Routine) -> Checked {
  :allowed(Side { packing: :weekly, dial: 4, routine: habit })
}

test "minutes and seconds add up, and either may be left blank" {
  expect checked("2", ("29", "55"), ("0", "10")) == allowed(Routine(2, 1795, 10))
  expect checked(" 3 ", ("", "90"), ("2", " ")) == allowed(Routine(3, 90, 120))
  expect checked("1", ("10", "0"), ("soon", "4")) == allowed(Routine(1, 600, 0))
}

test "anything but a whole number within the limits is refused, and told which field is wrong" {
  typed = each("-1", "1.5", "ten", "1e1", "1801", "9223372036854775807", "99999999999999999999")
  expect checked(typed, ("1", "0"), ("1", "0")) == :refused("There must be 1 to 20 openings.")
  for length in [(typed, "90"), ("1", typed)] {
    expect checked("2", length, ("1", "0"))
      == :refused("Each opening must last 5 s to 30 min, in whole numbers.")
    expect checked("2", ("1", "0"), length)
      == :refused("The time shut between must be 5 s to 30 min, in whole numbers.")
  }
}
