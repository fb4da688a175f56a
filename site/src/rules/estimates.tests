import ./scenes { at_one_line, one_possible_truth, random_office, waits_at }
import ./slow_lines { SlowLines }
import ./tap { Act }

// Three people join the cashier's line, a minute apart, and more is tapped there after that.
fn three_and_then(acts: [(Int, Act)]) -> Queue {
  joins = [0, 1, 2].map(minute => (minute, Act.join))
  Office.of(at_one_line(:cashier, joins + acts)).queue(:cashier)
}

fn labels(stays: [Stay]) -> List<(Int, Bool)> {
  stays.map(stay => (stay.visitor, stay.is_estimate()))
}

test "an unidentified walkout makes estimates of those in line, but not of those who come later" {
  queue = three_and_then([(3, :give_up(none)), (3, :join)])
  expect labels(queue.walkouts) == [(2, true)]
  expect labels(queue.waiting) == [(1, true), (3, true), (4, false)]
}

test "within one second, the order of the taps says whose wait is an estimate, for good" {
  queue = three_and_then([
    (3, :open(1)), (3, :reach(0)), (3, :join), (3, :give_up(none)), (3, :join), (3, :reach(1)),
    (4, :leave(0, none)), (4, :reach(0)), (5, :leave(1, none)), (5, :reach(1)),
    (6, :leave(0, none)), (7, :leave(1, none)),
  ])

  // Visitor 2's wait ended in the walkout's second, and 4's began in it.
  expect labels(queue.served) == [(1, false), (2, true), (4, true), (5, false)]
}

test "an unidentified walkout from a mixed line labels someone who joins ahead of it later" {
  expect waits_at(scenes.walkout_among_priority(), :filing)
    == [(9, true), (3, true), (4, true), (4, true), (3, true)]
}

test "one from a line of one kind labels everyone in it, but not someone who joins ahead later" {
  taps = at_one_line(:filing, [
    (0, :join), (1, :join), (2, :give_up(none)), (3, :join_with_priority), (4, :reach(0)),
  ])

  expect waits_at(taps, :filing) == [(4, true), (1, true), (1, false)]
}

test "labeling stops when the office is empty by the order of the taps, and not on being sent on" {
  (then, is_estimate) = each(
    ([(3, Act.leave(0, none)), (3, Act.join)], false),
    ([(3, Act.join), (3, Act.leave(0, none))], true),
    ([(3, Act.leave(0, :filing)), (3, Act.open(1))], true),
  )

  mixed: List<(Int, Act)> = [
    (0, :join), (0, :join_with_priority), (1, :give_up(none)), (2, :reach(0)),
  ]
  expect waits_at(at_one_line(:filing, mixed + then), :filing)
    == [(1, true), (2, true), (0, is_estimate)]
}

test "a wait that isn't called an estimate is right, whoever left" {
  seed = each(0..60)
  office = each(random_office(seed), scenes.ebbing_office(seed))
  for other_seed in 0..5 {
    truth = one_possible_truth(office, seed * 5 + other_seed)
    for line in Line.all {
      true_stays = truth.queue(line).stays().sorted_by(stay => stay.ticket)
      for stay in office.queue(line).stays() {
        real = true_stays[stay.ticket]
        expect stay.is_estimate() or (real.joined, real.waited) == (stay.joined, stay.waited)
      }
    }
  }
}

// Whether each wait is an estimate, by the position of the tap that began it.
fn slow_labels(taps: [Tap]) -> Map<Int, Bool> {
  var model = SlowLines(), labels = Map<Int, Bool>(), inside = 0, labels_everyone = false
  for position, tap in taps {
    if tap.act is :give_up(none) {
      here = model.standing(tap.line)
      for person in here { labels[person.arrived_by] = true }
      if Set.of(here.map(person => person.has_priority)).size == 2 {
        labels_everyone = true
        for person in Line.all.flat_map(line => model.standing(line)) {
          labels[person.arrived_by] = true
        }
      }
    }

    _ = model.record(position, tap)
    if Line.all.any(line => tap.arrives_at(line)) { labels[position] = labels_everyone }
    if tap.act.is_join() { inside += 1 }
    if tap.act is :leave(_, none) | :give_up(_) { inside -= 1 }
    if inside == 0 { labels_everyone = false }
  }

  labels
}

test "the estimates are just those of a plain model" (seed: u32) {
  office = scenes.ebbing_office(Int(seed))
  labels = slow_labels(office.taps)
  for line in Line.all {
    expect office.queue(line).stays().sorted_by(stay => stay.ticket).map(stay => stay.is_estimate())
      == labels.keys().filter(began => office.taps[began].arrives_at(line)).map(it => labels[it])
  }
}
