// Three people join at 0, 10 and 20 seconds, and the clock then reaches 30.
fn line_of_three() -> Queue {
  var queue = Queue(:cashier)
  queue.open(0)
  for visitor in 1..=3 {
    queue.join(visitor, [])
    queue.pass_until(visitor * 10)
  }

  queue
}

test "total waiting is the area under the queue length" {
  queue = line_of_three()
  expect queue.spans.map(span => span.waiting) == [1, 2, 3]
  expect queue.total_wait() == 60
  expect queue.waiting.map(stay => stay.waited) == [30, 20, 10]
}

test "the front of the line is served first, and stops waiting at the window" {
  var queue = line_of_three()
  queue.reach(0)
  queue.pass_until(75)
  stay = queue.leave(0)
  expect (stay.visitor, stay.waited, stay.service) == (1, 30, 45)
  expect queue.total_wait() == 150
  expect (queue.arrivals, queue.served.size, queue.still_there()) == (3, 1, 2)
}

test "a pause is counted from when the window was free and the person was at the front" {
  var queue = line_of_three()
  queue.reach(0)
  queue.pass_until(50)
  expect queue.leave(0).pause == 30
  queue.pass_until(57)
  queue.reach(0)
  expect queue.leave(0).pause == 7
  queue.pass_until(60)
  queue.give_up(0)
  queue.pass_until(80)
  queue.join(4, [])
  queue.pass_until(82)
  queue.reach(0)
  expect queue.leave(0).pause == 2
}

test "a walkout who was seen leaves every wait exact" {
  var queue = line_of_three()
  queue.give_up(2)
  expect queue.walkouts.map(stay => (stay.visitor, stay.waited, stay.is_estimate()))
    == [(3, 10, false)]
  expect not queue.waiting.any(stay => stay.is_estimate())
}

test "what can't have happened is refused" {
  var queue = Queue(:cashier)
  expect queue.reach(0) fails :nobody_there
  expect queue.give_up(none) fails :nobody_there
  queue.join(1, [])
  expect queue.give_up(1) fails :nobody_there
  expect queue.give_up(-1) fails :nobody_there
  expect queue.reach(0) fails :window_not_free
  queue.open(0)
  expect queue.reach(0, place: 1) fails :nobody_there
  expect queue.reach(0, place: -1) fails :nobody_there
  expect queue.open(0) fails :window_not_closed
  expect queue.leave(0) fails :window_not_serving
  queue.reach(0)
  expect queue.close(0) fails :window_not_free
}

test "an unidentified walkout is the middle one without priority, or of the line if all have it" {
  (with_priority, without, leaver) =
    each((2, 1, 3), (2, 2, 4), (3, 3, 5), (1, 4, 4), (1, 0, 1), (2, 0, 2), (3, 0, 2))
  var queue = Queue(:cashier)
  for visitor in 1..=with_priority + without {
    queue.join(visitor, [], has_priority: visitor <= with_priority)
  }

  queue.label_waiting(:who_left)
  queue.give_up(none)
  expect queue.walkouts.map(stay => stay.visitor) == [leaver]
}

test "someone who steps to the front has a pause only from when they joined" {
  var queue = line_of_three()
  queue.join(4, [], has_priority: true)
  queue.pass_until(33)
  queue.join(5, [], has_priority: true)
  queue.pass_until(34)
  queue.reach(0)
  stay = queue.leave(0)
  expect (stay.visitor, stay.pause) == (4, 4)
}

test "the pause of someone called out of turn is within their wait, and isn't counted again" {
  var queue = line_of_three()
  queue.open(1)
  queue.reach(0, place: 2)
  queue.pass_until(34)
  queue.reach(1)
  expect queue.at_windows().map(stay => (stay.visitor, stay.pause)) == [(3, 10), (1, 4)]
}
