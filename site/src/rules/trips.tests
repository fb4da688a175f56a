import ./scenes { half_hour_office, random_office, tap_at }
import ./tap { Act, Tap }

test "waiting is split by why people were in the line" {
  office = half_hour_office()
  expect waiting_by_trip(office) == WaitingByTrip { first: 11 * 60, onward: 3 * 60, repeat: 2 * 60 }
  expect repeats(office) == Repeats { trips: 1, seconds: 9 * 60 }
}

test "transfers are listed with the costliest first" {
  expect transfers(half_hour_office()) == [
    Transfer { from: :filing, to: :cashier, people: 1, repeats: 0, waited: 180 },
    Transfer { from: :cashier, to: :filing, people: 2, repeats: 1, waited: 120 },
    Transfer { from: :reception, to: :cashier, people: 1, repeats: 0, waited: 0 },
    Transfer { from: :reception, to: :filing, people: 1, repeats: 0, waited: 0 },
  ]
}

test "routes leave out whoever gave up or is still there" {
  found = routes(half_hour_office())
  expect found.map(route => (route.visitors, route.stops.size, route.seconds / 60))
    == [(1, 4, 23), (1, 3, 15)]
  expect found[0].stops.map(stop => stop.is_repeat) == [false, false, false, true]
}

test "visitors who took the same route are averaged, and the same line twice is a repeat" {
  var office = Office.of([
    tap_at(0, :cashier, :open(0)), tap_at(0, :cashier, :join), tap_at(0, :cashier, :join),
  ])
  for turn, next in [some(Line.cashier), some(Line.cashier), none, none] {
    office.record(tap_at(turn * 2, :cashier, :reach(0)))
    office.record(tap_at(turn * 2 + 2, :cashier, :leave(0, next)))
  }

  stops = [
    Stop { line: :cashier, is_repeat: false, waited: 60, service: 120 },
    Stop { line: :cashier, is_repeat: true, waited: 120, service: 120 },
  ]

  expect routes(office) == [Route { visitors: 2, seconds: 420, stops }]
  expect repeats(office) == Repeats { trips: 2, seconds: 480 }
}

test "every visitor is accounted for, and each of their stays starts as the last one ends" {
  office = random_office(each(0..30))
  expect office.visitors == office.finished() + office.walkouts() + office.still_there()
  expect routes(office).sum(route => route.visitors) == office.finished()
  for stays in journeys(office) {
    for index in 1..stays.size {
      expect stays[index].joined == stays[index - 1].wait_ended() + stays[index - 1].service
    }
  }
}

test "two visitors who each took 7 seconds average 7" {
  acts: List<(Int, Act)> = [
    (0, :open(0)), (0, :join), (1, :reach(0)), (7, :leave(0, none)),
    (10, :join), (12, :reach(0)), (17, :leave(0, none)),
  ]

  office = Office.of(acts.map(((at, act)) => Tap { at, line: :cashier, act }))
  expect routes(office).map(route => route.seconds) == [7]
}

test "a route's time is its visitors' average, from coming in to going home" (seed: u32) {
  office = random_office(Int(seed))
  served = Line.all.flat_map(line => office.queue(line).served)
  for route in routes(office) {
    var times = List<Int>()
    for stays in journeys(office) {
      last = stays[stays.size - 1]
      if last.route() == route.stops.map(stop => stop.line) and served.has(last) {
        times.push(last.wait_ended() + last.service - stays[0].joined)
      }
    }

    expect route.seconds == times.sum() / times.size
  }
}
