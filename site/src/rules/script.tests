import ./scenes { half_hour, half_hour_office, script_of, tap_at }

test "each visitor keeps their own route and service times" {
  first = script_of(half_hour_office()).errands[0]
  expect first.map(errand => (errand.line, errand.service / 60))
    == [(:reception, 2), (:filing, 4), (:cashier, 5), (:filing, 7)]
}

test "a served visitor keeps their own times, even if their wait is an estimate" {
  office = Office.of([
    tap_at(0, :filing, :open(0)),
    tap_at(0, :filing, :join),
    tap_at(0, :filing, :join),
    tap_at(0, :filing, :join),
    tap_at(1, :filing, :give_up(none)),
    tap_at(2, :filing, :reach(0)),
    tap_at(3, :filing, :leave(0, none)),
    tap_at(3, :filing, :reach(0)),
    tap_at(12, :filing, :leave(0, none)),
  ])

  expect office.stays().all(stay => stay.is_estimate())
  expect Script.of(office)?.errands == [
    [Errand { line: :filing, pause: 120, service: 60 }],
    [Errand { line: :filing, pause: 60, service: 300, patience: 60 }],
    [Errand { line: :filing, pause: 0, service: 540 }],
  ]
}

test "those who didn't finish get the line's median, or what they've had so far" {
  errands = script_of(half_hour_office()).errands
  expect errands[2] == [Errand { line: :cashier, pause: 0, service: 300, patience: 180 }]
  expect errands[3] == [Errand { line: :filing, pause: 0, service: 421, is_cut_short: true }]
  expect errands[4] == [Errand { line: :filing, pause: 0, service: 420, is_cut_short: true }]
}

test "there's no script until every line that's in use has served someone" {
  expect Script.of(Office()) is none
  early = Office.of(half_hour()[..13])
  expect unmeasured_lines(early) == [:cashier, :filing] and Script.of(early) is none
}

test "a redrawn day takes each service time from the same line" {
  script = script_of(half_hour_office())
  for errand in script.redrawn(each(0..10)).errands.flatten() {
    expect script.errands.flatten()
      .any(seen => (seen.line, seen.service) == (errand.line, errand.service))
  }

  expect script.redrawn(1) != script.redrawn(2)
}
