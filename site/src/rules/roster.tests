import ./scenes { tap_at }

// Reception has two clerks, until one goes to lunch from minute 10 to minute 20.
fn lunch_roster() -> List<Shift> {
  recorded(Office.of([
    tap_at(0, :reception, :open(0)),
    tap_at(0, :reception, :open(1)),
    tap_at(0, :filing, :open(0)),
    tap_at(3, :filing, :join),
    tap_at(4, :filing, :reach(0)),
    tap_at(10, :reception, :close(0)),
    tap_at(20, :reception, :open(0)),
    tap_at(30, :filing, :join),
  ]))
}

test "the roster follows the windows as they open and close" {
  expect lunch_roster()
    == [Shift(0, 600, [2, 0, 1]), Shift(600, 1200, [1, 0, 1]), Shift(1200, 1800, [2, 0, 1])]
}

test "a clerk is moved only during the period, and comes back to cover lunch" {
  move = Move { from: :reception, to: :filing }
  expect with_move(lunch_roster(), move, Period { from: 300, until: 1500 }) == [
    Shift(0, 300, [2, 0, 1]),
    Shift(300, 600, [1, 0, 2]),
    Shift(600, 1200, [1, 0, 1]),
    Shift(1200, 1500, [1, 0, 2]),
    Shift(1500, 1800, [2, 0, 1]),
  ]
}

test "only a line with a clerk to spare is offered as a source" {
  extras = Line.all.map(to => Move { from: none, to })
  from_reception = [Move { from: :reception, to: :cashier }, Move { from: :reception, to: :filing }]
  expect possible_moves(lunch_roster(), Period { from: 0, until: 1800 }) == from_reception + extras
  expect possible_moves(lunch_roster(), Period { from: 600, until: 1200 }) == extras
  expect possible_moves(lunch_roster(), Period { from: 60, until: 60 }).is_empty()
}
