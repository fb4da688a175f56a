import ./scenes { half_hour_office }

expect median([]) is none
expect median([9, 1, 4]) == 4
expect median([10, 1, 4, 20]) == 7

test "a line's waits" {
  office = half_hour_office()
  filing = office.queue(:filing)
  expect average_wait(filing) == 108
  expect median_wait(filing) == Figure { seconds: 60, is_estimate: false }
  expect longest_wait(filing) == Figure { seconds: 240, is_estimate: false }
  expect Line.all.map(line => longest_queue(office.queue(line))) == [1, 2, 1]
}

test "with no priority in the line, an unidentified walkout marks just that line's figures" {
  office = half_hour_office(place: none)
  expect longest_wait(office.queue(:cashier)) == Figure { seconds: 240, is_estimate: true }
  expect median_wait(office.queue(:cashier)) == Figure { seconds: 120, is_estimate: true }
  expect longest_wait(office.queue(:reception)) == Figure { seconds: 60, is_estimate: false }
}

test "a line that nobody joined has no waits" {
  expect average_wait(Queue(:cashier)) is none
    and median_wait(Queue(:cashier)) is none
    and longest_wait(Queue(:cashier)) is none
}

test "idle time is counted for each window" {
  office = half_hour_office()

  // The other lines had people waiting in minutes 5 to 9, 14 to 16, 20 to 23 and 26 to 30.
  expect window_time(office, :reception)
    == WindowTime { busy: 4 * 60, idle: 56 * 60, idle_while_needed: 26 * 60 }
  expect window_time(office, :cashier)
    == WindowTime { busy: 10 * 60, idle: 20 * 60, idle_while_needed: 10 * 60 }
  expect window_time(office, :filing)
    == WindowTime { busy: 25 * 60, idle: 5 * 60, idle_while_needed: 4 * 60 }
}

test "a median or longest wait that isn't called an estimate is right, whoever left" (seed: u32) {
  tallied = scenes.ebbing_office(Int(seed))
  office = tallied.as_of(Int(seed) % 1200)
  truth = scenes.one_possible_truth(office, Int(seed))
  for line in Line.all {
    (queue, real) = (office.queue(line), truth.queue(line))
    expect median_wait(queue)?.is_estimate == true or median_wait(queue) == median_wait(real)
    expect longest_wait(queue)?.is_estimate == true or longest_wait(queue) == longest_wait(real)
  }
}
