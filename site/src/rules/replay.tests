import ../wording
import ./queue { Stay }
import ./roster { Clerks, Move, Period, Standing }
import ./script { Errand }
import ./scenes { half_hour_office, random_office, restless_office, script_of, tap_at }

fn replayed(office: Office, move: Move, from: Int = 0) -> Office {
  run(
    script_of(office),
    roster.with_move(roster.recorded(office), move, Period { from, until: office.now }),
  )
}

fn minutes_waited(office: Office) -> List<Int> {
  Line.all.map(line => office.queue(line).total_wait() / 60)
}

test "with nobody moved, the replay differs only by using reception's spare window" {
  office = half_hour_office()
  again = run(script_of(office), roster.recorded(office))

  // Visitor 2 no longer waits at reception, and so gets through the cashier a minute earlier. That
  // brings visitor 3 to the window just as they were about to give up, ahead of visitor 1.
  expect again.queue(:reception).total_wait() == 0
  expect again.queue(:cashier).served.map(stay => (stay.visitor, stay.waited / 60))
    == [(2, 0), (3, 3), (1, 7)]
  expect again.walkouts() == 0
}

test "a second cashier serves the visitor who gave up" {
  moved = replayed(half_hour_office(), Move { from: :reception, to: :cashier })

  // At the cashier, only visitor 1 waits, from 6 to 9. The rest is as it was recorded.
  expect minutes_waited(moved) == [1, 3, 9]
  expect (moved.walkouts(), moved.finished(), moved.still_there()) == (0, 3, 2)
}

test "a second filing clerk clears that line, and the walkout still gives up" {
  moved = replayed(half_hour_office(), Move { from: :reception, to: :filing })
  expect minutes_waited(moved) == [1, 6, 0]
  expect (moved.walkouts(), moved.finished(), moved.still_there()) == (1, 3, 1)
}

test "a clerk finishes with their visitor before they move" {
  office = Office.of([
    tap_at(0, :reception, :open(0)),
    tap_at(0, :reception, :open(1)),
    tap_at(0, :reception, :join),
    tap_at(0, :reception, :reach(0)),
    tap_at(0, :reception, :join),
    tap_at(0, :reception, :reach(1)),
    tap_at(5, :reception, :leave(1, none)),
    tap_at(9, :reception, :leave(0, none)),
  ])

  moved = replayed(office, Move { from: :reception, to: :filing }, from: 60)
  expect moved.taps.filter(tap => tap.line == :filing) == [tap_at(5, :filing, :open(0))]
}

// This needs a plain tally. A replay can't know how long a walkout would have stood at the front,
// or someone whom priority overtook there, or that a clerk who was about to close would call nobody
// else.
test "with one window to a line and nobody moved, the replay gives back the taps that were made" {
  office = random_office(each(0..40), windows: 1, is_plain: true)
  again = run(script_of(office), roster.recorded(office))

  // The two may part once someone who's still waiting at the end could have been called.
  last_sure = Line.all.filter_map(line => front_since(office, line)).min() else office.now
  expect again.as_of(last_sure).taps == office.as_of(last_sure).taps
}

fn front_since(office: Office, line: Line) -> Int? {
  queue = office.queue(line)
  if queue.waiting.is_empty() { none } else { queue.front_since }
}

test "any move can be replayed, and never puts more clerks to work than there ever were" {
  office = random_office(each(0..25), windows: 3)
  shifts = roster.recorded(office)
  most = shifts.map(shift => shift.clerks.sum()).max() else 0
  for move in roster.possible_moves(shifts, Period { from: 0, until: office.now }) {
    moved = replayed(office, move, from: office.now / 3)
    expect moved.visitors == office.visitors and moved.now == office.now
    extra = if move.from is none { 1 } else { 0 }
    expect roster.recorded(moved).all(shift => shift.clerks.sum() <= most + extra)
  }
}

// Reception's second clerk stops at minute 5, and opens the cashier's window at minute 6.
fn cashier_opens_late(second_filing_minutes: Int) -> Office {
  Office.of([
    tap_at(0, :reception, :open(0)),
    tap_at(0, :reception, :open(1)),
    tap_at(0, :filing, :open(0)),
    tap_at(0, :filing, :join),
    tap_at(0, :filing, :join),
    tap_at(0, :filing, :reach(0)),
    tap_at(5, :reception, :close(1)),
    tap_at(6, :cashier, :open(0)),
    tap_at(6, :cashier, :join),
    tap_at(6, :cashier, :reach(0)),
    tap_at(8, :cashier, :leave(0, none)),
    tap_at(20, :filing, :leave(0, none)),
    tap_at(20, :filing, :reach(0)),
    tap_at(20 + second_filing_minutes, :filing, :leave(0, none)),
  ])
}

test "a moved clerk calls only someone whom they can finish with before an empty line opens" {
  (minutes, filing_wait) = each((20, 20), (7, 20), (6, 0), (3, 0))
  moved = replayed(cashier_opens_late(minutes), Move { from: :reception, to: :filing })
  expect moved.taps.has(tap_at(6, :cashier, :open(0)))
  expect minutes_waited(moved) == [0, 0, filing_wait]
  expect moved.finished() == 3
}

test "a clerk doesn't count on a colleague who'd be done even a second too late" {
  (seconds, second_wait) = each((360, 0), (361, 361))
  errands =
    [seconds, 600].map(service => List.filled(1, Errand { line: :filing, pause: 0, service }))
  arrivals = List.filled(2, tap_at(0, :filing, :join))
  again = run(Script { arrivals, errands, until: 1200 }, [
    Shift(0, 360, [0, 0, 2]),
    Shift(360, 1200, [0, 1, 1]),
  ])

  expect again.taps.has(tap_at(6, :cashier, :open(0)))
  expect again.total_wait() == second_wait
}

// Everyone comes at minute 0, to one line each, for that many minutes.
fn all_at_once(visits: [(Line, Int)]) -> Script {
  Script {
    arrivals: visits.map(((line, _)) => tap_at(0, line, :join)),
    errands: visits.map(((line, minutes)) => List.filled(1, Errand {
      line,
      pause: 0,
      service: minutes * 60,
    })),
    until: 3600,
  }
}

fn taps_of(office: Office, line: Line) -> List<(Int, Act)> {
  office.taps
    .filter(tap => tap.line == line and not tap.act.is_join())
    .map(tap => (tap.at / 60, tap.act))
}

test "a clerk is held back if the moved clerk couldn't get to the line in time" {
  (minutes, cashier_wait) = each((10, 0), (11, 60))
  shifts = roster.with_move(
    [Shift(0, 600, [2, 1, 0]), Shift(600, 3600, [2, 0, 1])],
    Move { from: :reception, to: :filing },
    Period { from: 300, until: 3600 },
  )

  again = run(all_at_once([(:reception, minutes), (:reception, 20), (:cashier, 15)]), shifts)
  expect taps_of(again, :filing)[0] == (10, :open(0))
  expect minutes_waited(again) == [0, cashier_wait, 0]
}

test "a clerk who was held back calls their visitor once the other line no longer needs them" {
  var script = all_at_once([(:reception, 30), (:filing, 10)])
  script.arrivals[1] = tap_at(5, :filing, :join)
  again =
    run(script, [Shift(0, 480, [1, 0, 1]), Shift(480, 600, [0, 0, 0]), Shift(600, 3600, [0, 0, 1])])

  // From minute 5, filing's own clerk is sure to be there at minute 10.
  expect taps_of(again, :reception)[1] == (5, :reach(0))
}

test "of two clerks who are due at an empty line, only one is held back" {
  again = run(all_at_once([(:cashier, 15), (:cashier, 15)]), [
    Shift(0, 600, [0, 2, 0]),
    Shift(600, 3600, [0, 0, 2]),
  ])
  expect again.finished() == 1
  expect taps_of(again, :filing) == [(10, :open(0)), (15, :open(1))]
}

// The cashier's line is cleared and closed at minute 10. `later` has the changes after that.
fn cashier_closes(later: [(Int, Clerks)]) -> List<Shift> {
  var shifts: List<Shift> = [Shift(0, 3600, [1, 1, 0])]
  closing: List<(Int, Clerks)> = [(10, [1, 0, 0])]
  for (minute, clerks) in closing + later {
    shifts[shifts.size - 1].until = minute * 60
    var shift = Shift(minute * 60, 3600, clerks)
    if clerks[1] == 0 { shift.in_study[1] = :cleared }
    shifts.push(shift)
  }

  shifts
}

test "a clerk who stays on serves those who join meanwhile, and nobody later" {
  var script = all_at_once([(:cashier, 12), (:cashier, 3), (:cashier, 1)])
  script.arrivals[1] = tap_at(11, :cashier, :join)
  script.arrivals[2] = tap_at(16, :cashier, :join)
  again = run(script, cashier_closes([(30, [1, 1, 0])]))
  expect again.queue(:cashier).served.map(stay => stay.wait_ended() / 60) == [0, 12, 30]
  expect again.taps.has(tap_at(15, :cashier, :close(0)))
}

test "a clerk stays on for those in line, though someone steps ahead of them just as it closes" {
  var script = all_at_once([(:reception, 10), (:cashier, 10), (:cashier, 3)])
  script.arrivals[0].act = :join_with_priority
  script.errands[0].push(Errand { line: :cashier, pause: 0, service: 120 })
  script.errands[1][0].service = 590
  script.errands[2][0].pause = 30
  again = run(script, cashier_closes([]))
  expect again.queue(:cashier).served.map(stay => stay.visitor) == [2, 1, 3]
}

test "a clerk who stays on makes a further window late, and stops only for a line that needs them" {
  script = all_at_once([(:cashier, 11), (:cashier, 6)])

  // Reception's second window waits for them.
  further = run(script, cashier_closes([(12, [2, 0, 0])]))
  expect further.finished() == 2 and further.taps.has(tap_at(17, :reception, :open(1)))

  // Filing would have nobody, so they take only someone whom they can finish with.
  for (minute, finished) in [(16, 1), (17, 2)] {
    needed = run(script, cashier_closes([(minute, [1, 0, 1])]))
    expect needed.finished() == finished and needed.taps.has(tap_at(minute, :filing, :open(0)))
  }

  // Another clerk comes in, and goes to filing ahead of reception's second window.
  spared = run(script, cashier_closes([(12, [2, 0, 0]), (15, [2, 0, 1])]))
  expect spared.finished() == 2 and spared.taps.has(tap_at(15, :filing, :open(0)))
  expect spared.taps.has(tap_at(17, :reception, :open(1)))

  // Their own line needs nobody else.
  expect run(script, cashier_closes([(15, [1, 1, 0])])).total_wait() == 11 * 60
}

test "a clerk who stays on doesn't sit through a pause while another line has nobody" {
  var script = all_at_once([(:cashier, 11), (:cashier, 1)])
  script.errands[1][0].pause = 5 * 60
  again = run(script, cashier_closes([(12, [1, 0, 1]), (14, [1, 0, 0])]))
  expect again.taps.has(tap_at(12, :filing, :open(0)))
}

test "a clerk who stays on counts on a line that will open during their pause" {
  var script = all_at_once([(:cashier, 10), (:cashier, 3)])
  script.errands[1][0].pause = 4 * 60
  again = run(script, cashier_closes([(11, [1, 1, 0]), (12, [1, 1, 1]), (13, [1, 0, 1])]))
  expect again.queue(:cashier).served.map(stay => stay.wait_ended() / 60) == [0, 14]
}

// The replay serves the walkout, so the next two come to the cashier and filing a minute late. Both
// clerks there are sitting out a pause when reception opens again.
test "of two clerks who would clear their lines, one goes if another line needs them" {
  taps: List<(Int, Line, Act)> = [
    (0, :reception, :open(0)), (0, :cashier, :open(0)), (0, :filing, :open(0)),
    (0, :reception, :join), (60, :reception, :give_up(0)),
    (60, :reception, :join), (60, :reception, :reach(0)), (180, :reception, :leave(0, :cashier)),
    (180, :reception, :join), (180, :reception, :reach(0)), (300, :reception, :leave(0, :filing)),
    (420, :reception, :close(0)),
    (590, :cashier, :reach(0)), (590, :filing, :reach(0)),
    (600, :cashier, :leave(0, none)), (600, :filing, :leave(0, none)),
    (600, :cashier, :close(0)), (600, :filing, :close(0)),
    (620, :reception, :open(0)), (620, :reception, :open(1)),
    (620, :reception, :join), (620, :reception, :reach(0)), (740, :reception, :leave(0, none)),
  ]

  var office = Office.of(taps.map(((at, line, act)) => Tap { at, line, act }))
  office.pass_until(3600)
  again = run(script_of(office), roster.recorded(office))
  expect again.taps.has(Tap { at: 620, line: :filing, act: :close(0) })
  expect again.taps.has(Tap { at: 620, line: :reception, act: :open(0) })
  expect again.queue(:reception).served.last().map(stay => (stay.visitor, stay.waited)) == (4, 0)
  expect again.queue(:cashier).served.map(stay => (stay.visitor, stay.wait_ended())) == [(2, 650)]
  expect again.queue(:filing).waiting.map(stay => stay.visitor) == [3]
  expect wording.duration(again.total_wait()) == "1 h 3 min"
  expect wording.duration(office.total_wait()) == "12 min 40 s"
}

// Each closing finds someone at the front, who is called just after it.
test "a day of thousands of closings is replayed in good time" {
  var script = Script { arrivals: [], errands: [], until: 60_000 }, shifts = List<Shift>()
  for round in 0..3000 {
    at = round * 20
    script.arrivals.push(Tap { at: at + 8, line: :cashier, act: :join })
    script.errands.push([Errand { line: :cashier, pause: 4, service: 3 }])
    shifts.push(Shift(at, at + 10, [0, 1, 0]))
    shifts.push(Shift {
      ..Shift(at + 10, at + 20, [0, 0, 0]),
      in_study: [:closed, :cleared, :closed],
    })
  }

  again = run(script, shifts)
  expect again.finished() == 3000 and again.total_wait() == 3000 * 4
}

test "a moved clerk who is the last at a cleared line clears it too" {
  shifts = roster.with_move(
    cashier_closes([]),
    Move { from: none, to: :cashier },
    Period { from: 0, until: 900 },
  )
  again = run(all_at_once([(:cashier, 11), (:cashier, 16), (:cashier, 2), (:cashier, 2)]), shifts)
  expect again.finished() == 4 and again.taps.last() == tap_at(20, :cashier, :close(1))
}

test "whether a line was cleared goes by the order of the taps, even within a second" {
  (sent, closed) = (tap_at(5, :reception, :leave(0, :cashier)), tap_at(5, :cashier, :close(0)))
  (last_two, standing) = each(([closed, sent], Standing.cleared), ([sent, closed], Standing.closed))
  var office = Office.of([
    tap_at(0, :reception, :open(0)),
    tap_at(0, :reception, :join),
    tap_at(0, :reception, :reach(0)),
    tap_at(0, :cashier, :open(0)),
    tap_at(0, :cashier, :join),
    tap_at(0, :cashier, :reach(0)),
    tap_at(5, :cashier, :leave(0, none)),
    last_two[0],
    last_two[1],
  ])

  office.pass_until(3600)
  shifts = roster.recorded(office)
  expect shifts[1].in_study == [:open, standing, :closed]
  expect run(script_of(office), shifts).total_wait() == 55 * 60
}

// The windows that are open at each line in each second, from the taps alone.
fn slow_clerks(office: Office) -> List<[Int; 3]> {
  var by_second = List<[Int; 3]>(), open = [0; 3], next = 0
  for second in 0..office.now {
    while office.taps.get(next) is some(tap) and tap.at == second {
      if tap.act is :open(_) { open[Int(tap.line)] += 1 }
      if tap.act is :close(_) { open[Int(tap.line)] -= 1 }
      next += 1
    }

    by_second.push(open)
  }

  by_second
}

type WindowCount = Int where 1 <= it <= 6

// A tally, and its replay under any move for any period. The move may be one that's never possible.
data Experiment { seed: u32, windows: WindowCount, move: Move, first_tenth: u8, tenths: u8 }
data Outcome { office: Office, period: Period, moved: Office }

fn Experiment.carry_out(self) -> Outcome {
  office = restless_office(Int(@seed), @windows)
  from = office.now * (Int(@first_tenth) % 10) / 10
  period = Period {
    from,
    until: min(from + office.now * (10 - Int(@tenths) % 10) / 10, office.now),
  }

  moved = run(script_of(office), roster.with_move(roster.recorded(office), @move, period))
  Outcome { office, period, moved }
}

test "a line has a clerk in a replay in every second that it had one in the study" (
  experiment: Experiment,
) {
  Outcome { office, moved, .. } = experiment.carry_out()
  replayed_clerks = slow_clerks(moved)
  for second, clerks in slow_clerks(office) {
    for line in 0..3 {
      expect clerks[line] == 0 or replayed_clerks[second][line] > 0
    }
  }
}

test "a window opens in a replay only for a clerk who was at work then" (experiment: Experiment) {
  Outcome { office, period, moved } = experiment.carry_out()
  recorded = slow_clerks(office)
  var at_work = 0
  for tap in moved.taps {
    if tap.act is :close(_) { at_work -= 1 }
    if tap.act is not :open(_) { continue }
    at_work += 1
    has_extra = experiment.move.from is none and period.from <= tap.at < period.until
    expect at_work <= recorded[tap.at].sum() + (if has_extra { 1 } else { 0 })
  }
}

fn stays_of(office: Office, visitor: Int) -> List<Stay> {
  office.stays().filter(stay => stay.visitor == visitor).sorted_by(stay => stay.earlier.size)
}

fn is_among(stays: [Stay], stay: Stay) -> Bool { stays.any(other => other.id() == stay.id()) }

// This is worked out from the study, and not from the script.
fn expected_service(office: Office, stay: Stay) -> Int {
  queue = office.queue(stay.line)
  if is_among(queue.served, stay) { return stay.service }
  times = queue.served.map(it => it.service).sorted()
  usual = (times[(times.size - 1) / 2] + times[times.size / 2]) / 2
  if is_among(queue.at_windows(), stay) { max(usual, stay.service + 1) } else { usual }
}

test "each visitor in a replay keeps their route, priority and time at each window" (
  experiment: Experiment,
) {
  Outcome { office, moved, .. } = experiment.carry_out()
  expect moved.visitors == office.visitors
  for visitor in 1..=office.visitors {
    (recorded, again) = (stays_of(office, visitor), stays_of(moved, visitor))
    expect again[0].joined == recorded[0].joined
    for index, stay in again {
      expect stay.line == recorded[index].line
      expect stay.has_priority == recorded[0].has_priority
      queue = moved.queue(stay.line)
      service = expected_service(office, recorded[index])
      if is_among(queue.at_windows(), stay) { expect stay.service < service }
      if is_among(queue.served, stay) {
        expect stay.service == service

        // They go home just when their route is over.
        expect (index + 1 < again.size) == (index + 1 < recorded.size)
      }
    }
  }
}

test "only someone who gave up does so in a replay, after waiting as long" (
  experiment: Experiment,
) {
  Outcome { office, moved, .. } = experiment.carry_out()
  for line in Line.all {
    queue = moved.queue(line)
    for stay in queue.stays() {
      walkout = office.queue(line).walkouts.first_where(it => it.id() == stay.id())
      if is_among(queue.walkouts, stay) { expect walkout?.waited == stay.waited }
      if walkout is some(recorded) { expect stay.waited <= recorded.waited }
    }
  }
}

test "all six of a line's windows take as long as the visitor did" {
  var office = Office.of([tap_at(0, :filing, :open(0))])
  for window in 1..5 { office.record(tap_at(0, :filing, :open(window))) }
  for _ in 0..6 { office.record(tap_at(0, :filing, :join)) }
  for window in 0..5 { office.record(tap_at(0, :filing, :reach(window))) }
  office.record(tap_at(1, :filing, :leave(0, none)))
  office.record(tap_at(1, :filing, :reach(0)))
  for window in 1..5 {
    office.record(tap_at(window + 1, :filing, :leave(window, none)))
  }

  office.record(tap_at(7, :filing, :leave(0, none)))

  moved = replayed(office, Move { from: none, to: :filing })
  expect moved.taps.filter(tap => tap.act is :leave(_, _))
    == List.filled_by(6, window => tap_at(window + 1, :filing, :leave(window, none)))
}

// The clerks that each line should have, worked out for one second at a time.
fn slow_wanted(recorded: [Int; 3], move: Move, is_in_period: Bool) -> [Int; 3] {
  var wanted = recorded
  if not is_in_period or recorded[Int(move.to)] == 6 { return wanted }
  if move.from is some(from) {
    if recorded[Int(from)] < 2 { return wanted }
    wanted[Int(from)] -= 1
  }

  wanted[Int(move.to)] += 1
  wanted
}

fn Outcome.wanted(self, move: Move) -> List<[Int; 3]> {
  recorded = slow_clerks(@office)
  List.filled_by(
    @office.now,
    at => slow_wanted(recorded[at], move, @period.from <= at < @period.until),
  )
}

test "a replay's clerks are where the move puts them, unless one is finishing or clearing a line" (
  experiment: Experiment,
) {
  Outcome { office, period, moved } = experiment.carry_out()
  actual = slow_clerks(moved)
  for second, recorded in slow_clerks(office) {
    wanted = slow_wanted(recorded, experiment.move, period.from <= second < period.until)
    overstaffed = Line.all.filter(line => actual[second][Int(line)] > wanted[Int(line)])
    if overstaffed.is_empty() { expect actual[second] == wanted }
    expect actual[second].sum() >= wanted.sum()
    for line in overstaffed {
      span = moved.queue(line).spans.first_where(it => it.from <= second < it.until)
        else panic("the spans cover the study")
      expect span.idle == 0
        or (actual[second][Int(line)] == 1
          and span.waiting > 0
          and was_cleared(office, line, second))
    }
  }
}

test "each visitor in a replay is called after just their own pause, unless they're held back" (
  experiment: Experiment,
) {
  Outcome { office, moved, .. } = experiment.carry_out()
  clerks = slow_clerks(office)
  for line in Line.all {
    (recorded, again) = (office.queue(line), moved.queue(line))
    for stay in again.served + again.at_windows() {
      called = (recorded.served + recorded.at_windows()).first_where(it => it.id() == stay.id())
      before = called else continue
      if stay.pause == before.pause { continue }

      // A tap let their clerk off opening another line. The next test asks if they were needed.
      expect stay.pause > before.pause
      expect moved.taps.count(tap => tap.at == stay.wait_ended()) > 1
      due = stay.wait_ended() - (stay.pause - before.pause)
      expect any at in due + 1..office.now {
        any other in 0..3 { clerks[at - 1][other] == 0 and clerks[at][other] > 0 }
      }
    }
  }
}

// Whether a line would be without a clerk when it had one in the study, if a clerk at `caller` took
// a visitor from `from` until `done`, and nobody else were called. It goes a second at a time.
fn would_leave_a_line_bare(
  recorded: [[Int; 3]],
  wanted: [[Int; 3]],
  replaying: Office,
  script: Script,
  caller: Line,
  from: Int,
  done: Int,
) -> Bool {
  var clerks = Line.all.map(line => replaying.queue(line).clerks())
  var busy_until = Line.all.map(
    line => replaying.queue(line)
      .at_windows()
      .map(stay => stay.joined + stay.waited + script.errand(stay).service)
  )
  busy_until[Int(caller)].push(done)
  for second in from..recorded.size {
    for line in 0..3 {
      kept = max(wanted[second][line], busy_until[line].count(until => until > second))
      while clerks[line] > kept { clerks[line] -= 1 }
    }

    for line in 0..3 {
      if clerks[line] > 0 or recorded[second][line] == 0 { continue }
      if clerks.sum() >= wanted[second].sum() { return true }
      clerks[line] = 1
    }

    for line in 0..3 {
      while clerks[line] < wanted[second][line] and clerks.sum() < wanted[second].sum() {
        clerks[line] += 1
      }
    }
  }

  false
}

test "nobody in a replay waits beside a free window, unless another line needs its clerk" (
  experiment: Experiment,
) {
  outcome = experiment.carry_out()
  Outcome { office, moved, .. } = outcome
  (recorded, wanted) = (slow_clerks(office), outcome.wanted(experiment.move))
  script = script_of(office)
  var replaying = Office(), next = 0
  for second in 0..office.now {
    while moved.taps.get(next) is some(tap) and tap.at == second {
      replaying.record(tap)
      next += 1
    }

    for line in Line.all {
      queue = replaying.queue(line)
      front = queue.waiting.first() else continue
      (free_since, _) = queue.free_windows().min() else continue
      due = max(free_since, queue.front_since) + script.errand(front).pause
      if second < due { continue }

      // Only a tap can change the answer.
      if second == due or second == replaying.now {
        done = second + script.errand(front).service
        expect would_leave_a_line_bare(recorded, wanted, replaying, script, line, second, done)
      }
    }
  }
}

// Whether a line has no window open at the end of that second, and was empty when the last closed.
fn was_cleared(office: Office, line: Line, second: Int) -> Bool {
  var open = 0, waiting = 0, was_empty = false
  for tap in office.taps {
    if tap.at > second { break }
    if tap.arrives_at(line) { waiting += 1 }
    if tap.line != line { continue }
    if tap.act is :reach(_) | :reach_from(_, _) | :give_up(_) { waiting -= 1 }
    if tap.act is :open(_) { open += 1 }
    if tap.act is :close(_) {
      open -= 1
      was_empty = waiting == 0
    }
  }

  open == 0 and was_empty
}

// Whoever joins in the very second that it closes may be taken to have come too late.
test "a line that the study cleared never closes on anyone, unless another needs its clerk" (
  experiment: Experiment,
) {
  outcome = experiment.carry_out()
  (recorded, wanted) = (slow_clerks(outcome.office), outcome.wanted(experiment.move))
  script = script_of(outcome.office)
  var replaying = Office()
  for tap in outcome.moved.taps {
    queue = replaying.queue(tap.line)
    if tap.act is :close(_)
        and queue.clerks() == 1
        and queue.waiting.first() is some(front)
        and queue.waiting.any(stay => stay.joined < tap.at)
        and was_cleared(outcome.office, tap.line, tap.at) {
      (free_since, _) = queue.free_windows()[0]
      errand = script.errand(front)
      done = max(max(free_since, queue.front_since) + errand.pause, tap.at) + errand.service
      expect would_leave_a_line_bare(recorded, wanted, replaying, script, tap.line, tap.at, done)
    }

    replaying.record(tap)
  }
}

test "a clerk calls nobody past their time, except the last at a line that the study cleared" (
  experiment: Experiment,
) {
  outcome = experiment.carry_out()
  wanted = outcome.wanted(experiment.move)
  var replaying = Office()
  for tap in outcome.moved.taps {
    clerks = replaying.queue(tap.line).clerks()
    if wanted.get(tap.at) is some(due) {
      if tap.act is :reach(_) and clerks > due[Int(tap.line)] {
        expect clerks == 1 and was_cleared(outcome.office, tap.line, tap.at)
      }

      // And nobody comes back for those who join later.
      if tap.act is :open(_) { expect clerks < due[Int(tap.line)] }
    }

    replaying.record(tap)
  }
}

test "nobody in a replay is called ahead of someone who is due before them, on any day" (
  experiment: Experiment,
) {
  Outcome { office, moved, .. } = experiment.carry_out()
  other_day = run(script_of(office).redrawn(Int(experiment.seed)), roster.recorded(office))
  entries = office.taps.filter(tap => tap.act is :join | :join_with_priority)
  for day in [moved, other_day] {
    for line in Line.all {
      queue = day.queue(line)
      for called in queue.served + queue.at_windows() {
        expect called.has_priority == (entries[called.visitor - 1].act == :join_with_priority)
        for other in queue.stays() {
          if not other.joined < called.wait_ended() < other.wait_ended() { continue }
          expect called.has_priority or not other.has_priority
          expect called.has_priority != other.has_priority or called.ticket < other.ticket
        }
      }
    }
  }
}
