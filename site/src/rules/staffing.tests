// When clerks stay, go and are held back, in scenes that are worked out by hand.
import ../wording
import ./replay { run }
import ./roster { Move, Period, Standing }
import ./scenes { minutes_waited, replayed, script_of, tap_at }
import ./script { Errand }
import ./tap { Act, Tap }

test "a line that had nobody is covered only if a clerk is left over for it" {
  shifts = [Shift(0, 10, [1, 2, 0]), Shift(10, 20, [1, 0, 2])]
  late = Tie { line: :cashier, until: 11 }
  expect covers_every_line(shifts, 5, [1, 2, 0], [late])
  expect not covers_every_line(shifts, 5, [1, 2, 0], [late, late])
  expect covers_every_line(shifts, 5, [1, 2, 0], [late, Tie { ..late, until: 10 }])
  expect covers_every_line(shifts, 10, [1, 2, 1], [late, late])
}

test "a clerk finishes with their visitor before they move" {
  office = Office.of([
    tap_at(0, :reception, :open(0)),
    tap_at(0, :reception, :open(1)),
    tap_at(0, :reception, :join),
    tap_at(0, :reception, :reach(0)),
    tap_at(0, :reception, :join),
    tap_at(0, :reception, :reach(1)),
    tap_at(5, :reception, :leave(1, none)),
    tap_at(9, :reception, :leave(0, none)),
  ])

  moved = replayed(office, Move { from: :reception, to: :filing }, from: 60)
  expect moved.taps.filter(tap => tap.line == :filing) == [tap_at(5, :filing, :open(0))]
}

// Reception's second clerk stops at minute 5, and opens the cashier's window at minute 6.
fn cashier_opens_late(second_filing_minutes: Int) -> Office {
  Office.of([
    tap_at(0, :reception, :open(0)),
    tap_at(0, :reception, :open(1)),
    tap_at(0, :filing, :open(0)),
    tap_at(0, :filing, :join),
    tap_at(0, :filing, :join),
    tap_at(0, :filing, :reach(0)),
    tap_at(5, :reception, :close(1)),
    tap_at(6, :cashier, :open(0)),
    tap_at(6, :cashier, :join),
    tap_at(6, :cashier, :reach(0)),
    tap_at(8, :cashier, :leave(0, none)),
    tap_at(20, :filing, :leave(0, none)),
    tap_at(20, :filing, :reach(0)),
    tap_at(20 + second_filing_minutes, :filing, :leave(0, none)),
  ])
}

test "a moved clerk calls only someone whom they can finish with before an empty line opens" {
  (minutes, filing_wait) = each((20, 20), (7, 20), (6, 0), (3, 0))
  moved = replayed(cashier_opens_late(minutes), Move { from: :reception, to: :filing })
  expect moved.taps.has(tap_at(6, :cashier, :open(0)))
  expect minutes_waited(moved) == [0, 0, filing_wait]
  expect moved.finished() == 3
}

test "a clerk doesn't count on a colleague who'd be done even a second too late" {
  (seconds, second_wait) = each((360, 0), (361, 361))
  errands =
    [seconds, 600].map(service => List.filled(1, Errand { line: :filing, pause: 0, service }))
  arrivals = List.filled(2, tap_at(0, :filing, :join))
  again = run(Script { arrivals, errands, until: 1200 }, [
    Shift(0, 360, [0, 0, 2]),
    Shift(360, 1200, [0, 1, 1]),
  ])

  expect again.taps.has(tap_at(6, :cashier, :open(0)))
  expect again.total_wait() == second_wait
}

// Everyone comes at minute 0, to one line each, for that many minutes.
fn all_at_once(visits: [(Line, Int)]) -> Script {
  Script {
    arrivals: visits.map(((line, _)) => tap_at(0, line, :join)),
    errands: visits.map(((line, minutes)) => List.filled(1, Errand {
      line,
      pause: 0,
      service: minutes * 60,
    })),
    until: 3600,
  }
}

fn taps_of(office: Office, line: Line) -> List<(Int, Act)> {
  office.taps
    .filter(tap => tap.line == line and not tap.act.is_join())
    .map(tap => (tap.at / 60, tap.act))
}

test "a clerk is held back if the moved clerk couldn't get to the line in time" {
  (minutes, cashier_wait) = each((10, 0), (11, 60))
  shifts = roster.with_move(
    [Shift(0, 600, [2, 1, 0]), Shift(600, 3600, [2, 0, 1])],
    Move { from: :reception, to: :filing },
    Period { from: 300, until: 3600 },
  )

  again = run(all_at_once([(:reception, minutes), (:reception, 20), (:cashier, 15)]), shifts)
  expect taps_of(again, :filing)[0] == (10, :open(0))
  expect minutes_waited(again) == [0, cashier_wait, 0]
}

test "a clerk who was held back calls their visitor once the other line no longer needs them" {
  var script = all_at_once([(:reception, 30), (:filing, 10)])
  script.arrivals[1] = tap_at(5, :filing, :join)
  again =
    run(script, [Shift(0, 480, [1, 0, 1]), Shift(480, 600, [0, 0, 0]), Shift(600, 3600, [0, 0, 1])])

  // From minute 5, filing's own clerk is sure to be there at minute 10.
  expect taps_of(again, :reception)[1] == (5, :reach(0))
}

test "of two clerks who are due at an empty line, only one is held back" {
  again = run(all_at_once([(:cashier, 15), (:cashier, 15)]), [
    Shift(0, 600, [0, 2, 0]),
    Shift(600, 3600, [0, 0, 2]),
  ])
  expect again.finished() == 1
  expect taps_of(again, :filing) == [(10, :open(0)), (15, :open(1))]
}

// The cashier's line is cleared and closed at minute 10. `later` has the changes after that.
fn cashier_closes(later: [(Int, Clerks)]) -> List<Shift> {
  var shifts: List<Shift> = [Shift(0, 3600, [1, 1, 0])]
  closing: List<(Int, Clerks)> = [(10, [1, 0, 0])]
  for (minute, clerks) in closing + later {
    shifts[shifts.size - 1].until = minute * 60
    var shift = Shift(minute * 60, 3600, clerks)
    if clerks[1] == 0 { shift.in_study[1] = :cleared }
    shifts.push(shift)
  }

  shifts
}

test "a clerk who stays on serves those who join meanwhile, and nobody later" {
  var script = all_at_once([(:cashier, 12), (:cashier, 3), (:cashier, 1)])
  script.arrivals[1] = tap_at(11, :cashier, :join)
  script.arrivals[2] = tap_at(16, :cashier, :join)
  again = run(script, cashier_closes([(30, [1, 1, 0])]))
  expect again.queue(:cashier).served.map(stay => stay.wait_ended() / 60) == [0, 12, 30]
  expect again.taps.has(tap_at(15, :cashier, :close(0)))
}

test "a clerk stays on for those in line, though someone steps ahead of them just as it closes" {
  var script = all_at_once([(:reception, 10), (:cashier, 10), (:cashier, 3)])
  script.arrivals[0].act = :join_with_priority
  script.errands[0].push(Errand { line: :cashier, pause: 0, service: 120 })
  script.errands[1][0].service = 590
  script.errands[2][0].pause = 30
  again = run(script, cashier_closes([]))
  expect again.queue(:cashier).served.map(stay => stay.visitor) == [2, 1, 3]
}

test "a clerk who stays on makes a further window late, and stops only for a line that needs them" {
  script = all_at_once([(:cashier, 11), (:cashier, 6)])

  // Reception's second window waits for them.
  further = run(script, cashier_closes([(12, [2, 0, 0])]))
  expect further.finished() == 2 and further.taps.has(tap_at(17, :reception, :open(1)))

  // Filing would have nobody, so they take only someone whom they can finish with.
  for (minute, finished) in [(16, 1), (17, 2)] {
    needed = run(script, cashier_closes([(minute, [1, 0, 1])]))
    expect needed.finished() == finished and needed.taps.has(tap_at(minute, :filing, :open(0)))
  }

  // Another clerk comes in, and goes to filing ahead of reception's second window.
  spared = run(script, cashier_closes([(12, [2, 0, 0]), (15, [2, 0, 1])]))
  expect spared.finished() == 2 and spared.taps.has(tap_at(15, :filing, :open(0)))
  expect spared.taps.has(tap_at(17, :reception, :open(1)))

  // Their own line needs nobody else.
  expect run(script, cashier_closes([(15, [1, 1, 0])])).total_wait() == 11 * 60
}

test "a clerk who stays on doesn't sit through a pause while another line has nobody" {
  var script = all_at_once([(:cashier, 11), (:cashier, 1)])
  script.errands[1][0].pause = 5 * 60
  again = run(script, cashier_closes([(12, [1, 0, 1]), (14, [1, 0, 0])]))
  expect again.taps.has(tap_at(12, :filing, :open(0)))
}

test "a clerk who stays on counts on a line that will open during their pause" {
  var script = all_at_once([(:cashier, 10), (:cashier, 3)])
  script.errands[1][0].pause = 4 * 60
  again = run(script, cashier_closes([(11, [1, 1, 0]), (12, [1, 1, 1]), (13, [1, 0, 1])]))
  expect again.queue(:cashier).served.map(stay => stay.wait_ended() / 60) == [0, 14]
}

// The replay serves the walkout, so the next two come to the cashier and filing a minute late. Both
// clerks there are sitting out a pause when reception opens again.
test "of two clerks who would clear their lines, one goes if another line needs them" {
  taps: List<(Int, Line, Act)> = [
    (0, :reception, :open(0)), (0, :cashier, :open(0)), (0, :filing, :open(0)),
    (0, :reception, :join), (60, :reception, :give_up(0)),
    (60, :reception, :join), (60, :reception, :reach(0)), (180, :reception, :leave(0, :cashier)),
    (180, :reception, :join), (180, :reception, :reach(0)), (300, :reception, :leave(0, :filing)),
    (420, :reception, :close(0)),
    (590, :cashier, :reach(0)), (590, :filing, :reach(0)),
    (600, :cashier, :leave(0, none)), (600, :filing, :leave(0, none)),
    (600, :cashier, :close(0)), (600, :filing, :close(0)),
    (620, :reception, :open(0)), (620, :reception, :open(1)),
    (620, :reception, :join), (620, :reception, :reach(0)), (740, :reception, :leave(0, none)),
  ]

  var office = Office.of(taps.map(((at, line, act)) => Tap { at, line, act }))
  office.pass_until(3600)
  again = run(script_of(office), roster.recorded(office))
  expect again.taps.has(Tap { at: 620, line: :filing, act: :close(0) })
  expect again.taps.has(Tap { at: 620, line: :reception, act: :open(0) })
  expect again.queue(:reception).served.last().map(stay => (stay.visitor, stay.waited)) == (4, 0)
  expect again.queue(:cashier).served.map(stay => (stay.visitor, stay.wait_ended())) == [(2, 650)]
  expect again.queue(:filing).waiting.map(stay => stay.visitor) == [3]
  expect wording.duration(again.total_wait()) == "1 h 3 min"
  expect wording.duration(office.total_wait()) == "12 min 40 s"
}

test "a moved clerk who is the last at a cleared line clears it too" {
  shifts = roster.with_move(
    cashier_closes([]),
    Move { from: none, to: :cashier },
    Period { from: 0, until: 900 },
  )
  again = run(all_at_once([(:cashier, 11), (:cashier, 16), (:cashier, 2), (:cashier, 2)]), shifts)
  expect again.finished() == 4 and again.taps.last() == tap_at(20, :cashier, :close(1))
}

test "whether a line was cleared goes by the order of the taps, even within a second" {
  (sent, closed) = (tap_at(5, :reception, :leave(0, :cashier)), tap_at(5, :cashier, :close(0)))
  (last_two, standing) = each(([closed, sent], Standing.cleared), ([sent, closed], Standing.closed))
  var office = Office.of([
    tap_at(0, :reception, :open(0)),
    tap_at(0, :reception, :join),
    tap_at(0, :reception, :reach(0)),
    tap_at(0, :cashier, :open(0)),
    tap_at(0, :cashier, :join),
    tap_at(0, :cashier, :reach(0)),
    tap_at(5, :cashier, :leave(0, none)),
    last_two[0],
    last_two[1],
  ])

  office.pass_until(3600)
  shifts = roster.recorded(office)
  expect shifts[1].in_study == [:open, standing, :closed]
  expect run(script_of(office), shifts).total_wait() == 55 * 60
}

// Each closing finds someone at the front, who is called just after it.
test "a day of thousands of closings is replayed in good time" {
  var script = Script { arrivals: [], errands: [], until: 60_000 }, shifts = List<Shift>()
  for round in 0..3000 {
    at = round * 20
    script.arrivals.push(Tap { at: at + 8, line: :cashier, act: :join })
    script.errands.push([Errand { line: :cashier, pause: 4, service: 3 }])
    shifts.push(Shift(at, at + 10, [0, 1, 0]))
    shifts.push(Shift {
      ..Shift(at + 10, at + 20, [0, 0, 0]),
      in_study: [:closed, :cleared, :closed],
    })
  }

  again = run(script, shifts)
  expect again.finished() == 3000 and again.total_wait() == 3000 * 4
}
