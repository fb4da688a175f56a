import ./rules/scenes { half_hour_office, random_office }

fn in_minutes(curve: Curve) -> Text { points(curve.map(((at, count)) => (at / 60, count))) }

test "the cashier's arrivals and departures" {
  cashier = half_hour_office().queue(:cashier)
  expect in_minutes(arrivals(cashier)) == "0,0 4,0 4,1 5,1 5,2 6,2 6,3 30,3"
  expect in_minutes(departures(cashier)) == "0,0 4,0 4,1 8,1 8,2 9,2 9,3 30,3"
  expect walkouts(cashier) == [(8 * 60, 2)]
}

test "a tap in the latest second is already drawn" {
  filing = half_hour_office().as_of(26 * 60).queue(:filing)
  expect in_minutes(waiting(filing)).ends_with("23,0 26,0 26,1 26,1")
}

fn area(curve: Curve) -> Int {
  var total = 0
  for index in 1..curve.size {
    total += (curve[index].0 - curve[index - 1].0) * curve[index].1
  }

  total
}

test "the shaded areas are the totals that are reported" {
  office = random_office(each(0..20))
  for line in Line.all {
    queue = office.queue(line)
    time = waits.window_time(office, line)
    expect area(arrivals(queue)) - area(departures(queue)) == queue.total_wait()
    expect area(waiting(queue)) == queue.total_wait()
    expect area(open_windows(queue)) - area(busy_windows(queue)) == time.idle
    expect area(needed_windows(office, line)) - area(busy_windows(queue)) == time.idle_while_needed
  }
}

expect [0, 2, 3, 21, 201].map(round_top) == [2, 2, 4, 40, 300]
expect time_ticks(8 * 3600 + 900, 4 * 3600) == [2700, 6300, 9900, 13_500]
expect time_ticks(50, 130) == [10, 70, 130]
