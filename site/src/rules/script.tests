import ./scenes { half_hour, half_hour_office }

fn half_hour_script() -> Script {
  Script.of(half_hour_office()) else panic("every line was measured")
}

test "each visitor keeps their own route and service times" {
  first = half_hour_script().errands[0]
  expect first.map(errand => (errand.line, errand.service / 60))
    == [(:reception, 2), (:filing, 4), (:cashier, 5), (:filing, 7)]
}

test "those who didn't finish get the line's median, or what they've had so far" {
  errands = half_hour_script().errands
  expect errands[2] == [Errand { line: :cashier, pause: 0, service: 300, patience: 180 }]
  expect errands[3] == [Errand { line: :filing, pause: 0, service: 421 }]
  expect errands[4] == [Errand { line: :filing, pause: 0, service: 420 }]
}

test "there's no script until every line that's in use has served someone" {
  expect Script.of(Office()) is none
  early = Office.of(half_hour()[..13])
  expect unmeasured_lines(early) == [:cashier, :filing] and Script.of(early) is none
}

test "a redrawn day takes each service time from the same line" {
  script = half_hour_script()
  for errand in script.redrawn(each(0..10)).errands.flatten() {
    expect script.errands.flatten()
      .any(seen => (seen.line, seen.service) == (errand.line, errand.service))
  }

  expect script.redrawn(1) != script.redrawn(2)
}
