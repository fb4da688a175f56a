import ./scenes { half_hour, half_hour_office, random_office, tap_at, waits_at }
import ./slow_lines { SlowLines }
import ./tap { Act }

fn counts(queue: Queue) -> (Int, Int, Int, Int) {
  (queue.arrivals, queue.served.size, queue.walkouts.size, queue.still_there())
}

test "each line's arrivals are served, gone or still there" {
  office = half_hour_office()
  expect Line.all.map(line => counts(office.queue(line)))
    == [(2, 2, 0, 0), (3, 2, 1, 0), (5, 3, 0, 2)]
  expect (office.visitors, office.finished(), office.walkouts(), office.still_there())
    == (5, 2, 1, 2)
}

test "a visitor is followed from line to line" {
  stays =
    half_hour_office().stays().filter(stay => stay.visitor == 1).sorted_by(stay => stay.joined)
  expect stays.map(stay => (stay.waited / 60, stay.service / 60))
    == [(0, 2), (0, 4), (3, 5), (2, 7)]
  expect stays[3].route() == [:reception, :filing, :cashier, :filing]
}

test "total waiting is the same whether or not the walkout was seen" {
  place = each(some(0), some(1), none)
  office = half_hour_office(place: place)
  expect Line.all.map(line => office.queue(line).total_wait()) == [60, 6 * 60, 9 * 60]
}

test "an earlier time has just the taps up to then" {
  earlier = half_hour_office().as_of(7 * 60)
  expect earlier.queue(:cashier).waiting.map(stay => (stay.visitor, stay.waited))
    == [(3, 120), (1, 60)]
  expect half_hour_office().as_of(8 * 60).walkouts() == 1
}

test "a bad tap is named by its number" {
  expect Office.of(half_hour() + [tap_at(25, :filing, :join)]) fails BadTap {
    number: 26,
    refusal: :out_of_order,
  }

  expect Office.of([tap_at(0, :filing, :reach(0))]) fails BadTap {
    number: 1,
    refusal: :nobody_there,
  }
}

// Counts the people in a line second by second, from the taps alone.
fn slow_total_wait(taps: [Tap], line: Line, until: Int) -> Int {
  var total = 0, length = 0, next = 0
  for second in 0..until {
    while next < taps.size and taps[next].at == second {
      tap = taps[next]
      if tap.line == line and tap.act is :join | :join_with_priority { length += 1 }
      if tap.act is :leave(_, some(to)) and to == line { length += 1 }
      if tap.line == line and tap.act is :reach(_) | :reach_from(_, _) | :give_up(_) { length -= 1 }
      next += 1
    }

    total += length
  }

  total
}

test "total waiting matches a count of the queue at every second" {
  seed = each(0..30)
  office = random_office(seed)
  for line in Line.all {
    expect office.queue(line).total_wait() == slow_total_wait(office.taps, line, office.now)
  }
}

test "waiting at a closed line is each second that someone waits with no window open" (seed: u32) {
  office = scenes.random_office(Int(seed))
  var open = [0; 3], waiting = [0; 3], expected = 0, next = 0
  for second in 0..office.now {
    while office.taps.get(next) is some(tap) and tap.at == second {
      here = Int(tap.line)
      match tap.act {
        :join | :join_with_priority => waiting[here] += 1
        :reach(_) | :reach_from(_, _) | :give_up(_) => waiting[here] -= 1
        :leave(_, sent) => if sent is some(line) { waiting[Int(line)] += 1 }
        :open(_) => open[here] += 1
        :close(_) => open[here] -= 1
      }

      next += 1
    }

    for line in 0..3 {
      if open[line] == 0 { expected += waiting[line] }
    }
  }

  expect office.wait_while_closed() == expected
}

test "those with priority are called first, in the order that they joined" {
  taps = scenes.two_with_priority()
  expect Office.of(taps).as_of(180).queue(:reception).waiting.map(stay => stay.visitor) == [3, 4, 2]
  expect waits_at(taps, :reception) == [(0, false), (11, false), (2, false), (5, false)]
}

test "a visitor keeps their priority at the line that they're sent to" {
  expect waits_at(scenes.sent_on_with_priority(), :cashier) == [(0, false), (6, false), (3, false)]
}

test "a call out of turn leaves the others in order, and every wait exact" {
  (place, minutes, counts) =
    each((2, [0, 3, 6, 9], (1, 1)), (1, [0, 11, 6, 1], (1, 0)), (0, [0, 11, 2, 5], (0, 0)))
  taps = scenes.two_with_priority(second_call: :reach_from(0, place))
  expect waits_at(taps, :reception) == minutes.map(waited => (waited, false))
  queue = Office.of(taps).queue(:reception)
  expect (queue.calls_out_of_turn, queue.calls_past_priority) == counts
}

test "every line stands, and counts its calls, as a plain model does after every tap" (seed: u32) {
  taps = scenes.restless_office(Int(seed), 2).taps
  var office = Office(), model = SlowLines(), out_of_turn = [0; 3], past_priority = [0; 3]
  for position, tap in taps {
    office.record(tap)
    before = model.standing(tap.line)
    if model.record(position, tap) is some(taken) and tap.act is not :give_up(_) {
      if taken != before[0] { out_of_turn[Int(tap.line)] += 1 }
      if not taken.has_priority and before.any(person => person.has_priority) {
        past_priority[Int(tap.line)] += 1
      }
    }

    for line in Line.all {
      expect office.queue(line).calls_out_of_turn == out_of_turn[Int(line)]
      expect office.queue(line).calls_past_priority == past_priority[Int(line)]
      expect office.queue(line).waiting.map(stay => (stay.ticket, stay.has_priority))
        == model.standing(line).map(
          person => (
            taps[..person.arrived_by].count(earlier => earlier.arrives_at(line)),
            person.has_priority,
          )
        )
    }
  }
}
