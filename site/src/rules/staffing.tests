test "a line that had nobody is covered only if a clerk is left over for it" {
  shifts = [Shift(0, 10, [1, 2, 0]), Shift(10, 20, [1, 0, 2])]
  late = Tie { line: :cashier, until: 11 }
  expect covers_every_line(shifts, 5, [1, 2, 0], [late])
  expect not covers_every_line(shifts, 5, [1, 2, 0], [late, late])
  expect covers_every_line(shifts, 5, [1, 2, 0], [late, Tie { ..late, until: 10 }])
  expect covers_every_line(shifts, 10, [1, 2, 1], [late, late])
}
