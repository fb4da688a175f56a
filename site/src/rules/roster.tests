import ./scenes { tap_at }

// Reception has two clerks, until one goes to lunch from minute 10 to minute 20.
fn lunch_roster() -> List<Shift> {
  recorded(Office.of([
    tap_at(0, :reception, :open(0)),
    tap_at(0, :reception, :open(1)),
    tap_at(0, :filing, :open(0)),
    tap_at(3, :filing, :join),
    tap_at(4, :filing, :reach(0)),
    tap_at(10, :reception, :close(0)),
    tap_at(20, :reception, :open(0)),
    tap_at(30, :filing, :join),
  ]))
}

test "the roster follows the windows as they open and close" {
  expect lunch_roster() == [
    Shift { from: 0, until: 600, clerks: [2, 0, 1] },
    Shift { from: 600, until: 1200, clerks: [1, 0, 1] },
    Shift { from: 1200, until: 1800, clerks: [2, 0, 1] },
  ]
}

test "a clerk is moved only during the period, and comes back to cover lunch" {
  move = Move { from: :reception, to: :filing }
  expect with_move(lunch_roster(), move, Period { from: 300, until: 1500 }) == [
    Shift { from: 0, until: 300, clerks: [2, 0, 1] },
    Shift { from: 300, until: 600, clerks: [1, 0, 2] },
    Shift { from: 600, until: 1200, clerks: [1, 0, 1] },
    Shift { from: 1200, until: 1500, clerks: [1, 0, 2] },
    Shift { from: 1500, until: 1800, clerks: [2, 0, 1] },
  ]
}

test "only a line with a clerk to spare is offered as a source" {
  extras = Line.all.map(to => Move { from: none, to })
  from_reception = [Move { from: :reception, to: :cashier }, Move { from: :reception, to: :filing }]
  expect possible_moves(lunch_roster(), Period { from: 0, until: 1800 }) == from_reception + extras
  expect possible_moves(lunch_roster(), Period { from: 600, until: 1200 }) == extras
  expect possible_moves(lunch_roster(), Period { from: 60, until: 60 }).is_empty()
}

test "an opening is when a line that had nobody gets a clerk" {
  shifts = [
    Shift { from: 0, until: 10, clerks: [2, 0, 1] },
    Shift { from: 10, until: 20, clerks: [1, 0, 2] },
    Shift { from: 20, until: 30, clerks: [0, 1, 2] },
    Shift { from: 30, until: 40, clerks: [0, 1, 0] },
    Shift { from: 40, until: 50, clerks: [0, 1, 2] },
  ]

  expect openings(shifts) == [20, 40] and openings([]).is_empty()
  expect clerks_at(shifts, 20) == [0, 1, 2] and clerks_at(shifts, 50) is none
}
