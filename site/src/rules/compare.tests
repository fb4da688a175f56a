import ./scenes { half_hour_office }

test "moves are ranked by the waiting that they save, with extra clerks last" {
  office = half_hour_office()
  script = Script.of(office) else panic("every line was measured")
  trials = try_moves(
    script,
    roster.recorded(office),
    Period { from: 0, until: office.now },
    office.total_wait(),
  )

  expect trials[0].move == Move { from: :reception, to: :filing }
  expect trials[1].move == Move { from: :reception, to: :cashier }
  expect trials[0].saved() - trials[1].saved() == (13 - 7) * 60
  expect trials[4].move == Move { from: none, to: :reception }
  expect trials[4].saved() == 0 and trials[4].is_likely()
}
