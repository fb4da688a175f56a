// Replays that are worked out by hand. staffing.tests has those on when clerks stay and go, and
// drawn_replays.tests has the drawn ones.
import ./roster { Move }
import ./scenes { half_hour_office, minutes_waited, replayed, script_of, tap_at }

test "with nobody moved, the replay differs only by using reception's spare window" {
  office = half_hour_office()
  again = run(script_of(office), roster.recorded(office))

  // Visitor 2 no longer waits at reception, and so gets through the cashier a minute earlier. That
  // brings visitor 3 to the window just as they were about to give up, ahead of visitor 1.
  expect again.queue(:reception).total_wait() == 0
  expect again.queue(:cashier).served.map(stay => (stay.visitor, stay.waited / 60))
    == [(2, 0), (3, 3), (1, 7)]
  expect again.walkouts() == 0
}

test "a second cashier serves the visitor who gave up" {
  moved = replayed(half_hour_office(), Move { from: :reception, to: :cashier })

  // At the cashier, only visitor 1 waits, from 6 to 9. The rest is as it was recorded.
  expect minutes_waited(moved) == [1, 3, 9]
  expect (moved.walkouts(), moved.finished(), moved.still_there()) == (0, 3, 2)
}

test "a second filing clerk clears that line, and the walkout still gives up" {
  moved = replayed(half_hour_office(), Move { from: :reception, to: :filing })
  expect minutes_waited(moved) == [1, 6, 0]
  expect (moved.walkouts(), moved.finished(), moved.still_there()) == (1, 3, 1)
}

test "all six of a line's windows take as long as the visitor did" {
  var office = Office.of([tap_at(0, :filing, :open(0))])
  for window in 1..5 { office.record(tap_at(0, :filing, :open(window))) }
  for _ in 0..6 { office.record(tap_at(0, :filing, :join)) }
  for window in 0..5 { office.record(tap_at(0, :filing, :reach(window))) }
  office.record(tap_at(1, :filing, :leave(0, none)))
  office.record(tap_at(1, :filing, :reach(0)))
  for window in 1..5 {
    office.record(tap_at(window + 1, :filing, :leave(window, none)))
  }

  office.record(tap_at(7, :filing, :leave(0, none)))

  moved = replayed(office, Move { from: none, to: :filing })
  expect moved.taps.filter(tap => tap.act is :leave(_, _))
    == List.filled_by(6, window => tap_at(window + 1, :filing, :leave(window, none)))
}
