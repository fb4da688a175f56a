test "clocks that differ only by jitter gain no time, and save nothing" {
  var ms = 0
  for second in 1..=1000 {
    reading = read(Adjustment {}, second * 1000 - second % 3 * 100, ms + 1000, 0)
    expect reading == Reading { ms: second * 1000, adjustment: Adjustment {} }
    ms = reading.ms
  }
}

test "a clock that's set back a little at a time is made up for" {
  var reading = Reading { ms: 0, adjustment: Adjustment {} }
  for second in 1..=30 {
    reading = read(reading.adjustment, second * 900, reading.ms + 1000, 0)
  }

  expect reading == Reading { ms: 30_000, adjustment: Adjustment { set_back_ms: 3000 } }
}
