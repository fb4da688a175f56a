// What holds of any replay, tried on drawn tallies. The visitors come first, and then the clerks.
import ./office { Office }
import ./queue { Stay }
import ./replay { run }
import ./roster { Move, Period }
import ./scenes { random_office, replayed, restless_office, script_of }
import ./slow_staffing { slow_clerks, slow_wanted, was_cleared, would_leave_a_line_bare }
import ./tap { Line }

type WindowCount = Int where 1 <= it <= 6

// A tally, and its replay under any move for any period. The move may be one that's never possible.
data Experiment { seed: u32, windows: WindowCount, move: Move, first_tenth: u8, tenths: u8 }
data Outcome { office: Office, period: Period, moved: Office }

fn Experiment.carry_out(self) -> Outcome {
  office = restless_office(Int(@seed), @windows)
  from = office.now * (Int(@first_tenth) % 10) / 10
  period = Period {
    from,
    until: min(from + office.now * (10 - Int(@tenths) % 10) / 10, office.now),
  }

  moved = run(script_of(office), roster.with_move(roster.recorded(office), @move, period))
  Outcome { office, period, moved }
}

fn Outcome.wanted(self, move: Move) -> List<[Int; 3]> {
  recorded = slow_clerks(@office)
  List.filled_by(
    @office.now,
    at => slow_wanted(recorded[at], move, @period.from <= at < @period.until),
  )
}

// This needs a plain tally. A replay can't know how long a walkout would have stood at the front,
// or someone whom priority overtook there, or that a clerk who was about to close would call nobody
// else.
test "with one window to a line and nobody moved, the replay gives back the taps that were made" {
  office = random_office(each(0..40), windows: 1, is_plain: true)
  again = run(script_of(office), roster.recorded(office))

  // The two may part once someone who's still waiting at the end could have been called.
  last_sure = Line.all.filter_map(line => front_since(office, line)).min() else office.now
  expect again.as_of(last_sure).taps == office.as_of(last_sure).taps
}

fn front_since(office: Office, line: Line) -> Int? {
  queue = office.queue(line)
  if queue.waiting.is_empty() { none } else { queue.front_since }
}

fn stays_of(office: Office, visitor: Int) -> List<Stay> {
  office.stays().filter(stay => stay.visitor == visitor).sorted_by(stay => stay.earlier.size)
}

fn is_among(stays: [Stay], stay: Stay) -> Bool { stays.any(other => other.id() == stay.id()) }

// This is worked out from the study, and not from the script.
fn expected_service(office: Office, stay: Stay) -> Int {
  queue = office.queue(stay.line)
  if is_among(queue.served, stay) { return stay.service }
  times = queue.served.map(it => it.service).sorted()
  usual = (times[(times.size - 1) / 2] + times[times.size / 2]) / 2
  if is_among(queue.at_windows(), stay) { max(usual, stay.service + 1) } else { usual }
}

test "each visitor in a replay keeps their route, priority and time at each window" (
  experiment: Experiment,
) {
  Outcome { office, moved, .. } = experiment.carry_out()
  expect moved.visitors == office.visitors
  for visitor in 1..=office.visitors {
    (recorded, again) = (stays_of(office, visitor), stays_of(moved, visitor))
    expect again[0].joined == recorded[0].joined
    for index, stay in again {
      expect stay.line == recorded[index].line
      expect stay.has_priority == recorded[0].has_priority
      queue = moved.queue(stay.line)
      service = expected_service(office, recorded[index])
      if is_among(queue.at_windows(), stay) { expect stay.service < service }
      if is_among(queue.served, stay) {
        expect stay.service == service

        // They go home just when their route is over.
        expect (index + 1 < again.size) == (index + 1 < recorded.size)
      }
    }
  }
}

test "only someone who gave up does so in a replay, after waiting as long" (
  experiment: Experiment,
) {
  Outcome { office, moved, .. } = experiment.carry_out()
  for line in Line.all {
    queue = moved.queue(line)
    for stay in queue.stays() {
      walkout = office.queue(line).walkouts.first_where(it => it.id() == stay.id())
      if is_among(queue.walkouts, stay) { expect walkout?.waited == stay.waited }
      if walkout is some(recorded) { expect stay.waited <= recorded.waited }
    }
  }
}

test "each visitor in a replay is called after just their own pause, unless they're held back" (
  experiment: Experiment,
) {
  Outcome { office, moved, .. } = experiment.carry_out()
  clerks = slow_clerks(office)
  for line in Line.all {
    (recorded, again) = (office.queue(line), moved.queue(line))
    for stay in again.served + again.at_windows() {
      called = (recorded.served + recorded.at_windows()).first_where(it => it.id() == stay.id())
      before = called else continue
      if stay.pause == before.pause { continue }

      // A tap let their clerk off opening another line. A test below asks if they were needed.
      expect stay.pause > before.pause
      expect moved.taps.count(tap => tap.at == stay.wait_ended()) > 1
      due = stay.wait_ended() - (stay.pause - before.pause)
      expect any at in due + 1..office.now {
        any other in 0..3 { clerks[at - 1][other] == 0 and clerks[at][other] > 0 }
      }
    }
  }
}

test "nobody in a replay is called ahead of someone who is due before them, on any day" (
  experiment: Experiment,
) {
  Outcome { office, moved, .. } = experiment.carry_out()
  other_day = run(script_of(office).redrawn(Int(experiment.seed)), roster.recorded(office))
  entries = office.taps.filter(tap => tap.act is :join | :join_with_priority)
  for day in [moved, other_day] {
    for line in Line.all {
      queue = day.queue(line)
      for called in queue.served + queue.at_windows() {
        expect called.has_priority == (entries[called.visitor - 1].act == :join_with_priority)
        for other in queue.stays() {
          if not other.joined < called.wait_ended() < other.wait_ended() { continue }
          expect called.has_priority or not other.has_priority
          expect called.has_priority != other.has_priority or called.ticket < other.ticket
        }
      }
    }
  }
}

test "any move can be replayed, and never puts more clerks to work than there ever were" {
  office = random_office(each(0..25), windows: 3)
  shifts = roster.recorded(office)
  most = shifts.map(shift => shift.clerks.sum()).max() else 0
  for move in roster.possible_moves(shifts, Period { from: 0, until: office.now }) {
    moved = replayed(office, move, from: office.now / 3)
    expect moved.visitors == office.visitors and moved.now == office.now
    extra = if move.from is none { 1 } else { 0 }
    expect roster.recorded(moved).all(shift => shift.clerks.sum() <= most + extra)
  }
}

test "a line has a clerk in a replay in every second that it had one in the study" (
  experiment: Experiment,
) {
  Outcome { office, moved, .. } = experiment.carry_out()
  replayed_clerks = slow_clerks(moved)
  for second, clerks in slow_clerks(office) {
    for line in 0..3 {
      expect clerks[line] == 0 or replayed_clerks[second][line] > 0
    }
  }
}

test "a window opens in a replay only for a clerk who was at work then" (experiment: Experiment) {
  Outcome { office, period, moved } = experiment.carry_out()
  recorded = slow_clerks(office)
  var at_work = 0
  for tap in moved.taps {
    if tap.act is :close(_) { at_work -= 1 }
    if tap.act is not :open(_) { continue }
    at_work += 1
    has_extra = experiment.move.from is none and period.from <= tap.at < period.until
    expect at_work <= recorded[tap.at].sum() + (if has_extra { 1 } else { 0 })
  }
}

test "a replay's clerks are where the move puts them, unless one is finishing or clearing a line" (
  experiment: Experiment,
) {
  Outcome { office, period, moved } = experiment.carry_out()
  actual = slow_clerks(moved)
  for second, recorded in slow_clerks(office) {
    wanted = slow_wanted(recorded, experiment.move, period.from <= second < period.until)
    overstaffed = Line.all.filter(line => actual[second][Int(line)] > wanted[Int(line)])
    if overstaffed.is_empty() { expect actual[second] == wanted }
    expect actual[second].sum() >= wanted.sum()
    for line in overstaffed {
      span = moved.queue(line).spans.first_where(it => it.from <= second < it.until)
        else panic("the spans cover the study")
      expect span.idle == 0
        or (actual[second][Int(line)] == 1
          and span.waiting > 0
          and was_cleared(office, line, second))
    }
  }
}

test "nobody in a replay waits beside a free window, unless another line needs its clerk" (
  experiment: Experiment,
) {
  outcome = experiment.carry_out()
  Outcome { office, moved, .. } = outcome
  (recorded, wanted) = (slow_clerks(office), outcome.wanted(experiment.move))
  script = script_of(office)
  var replaying = Office(), next = 0
  for second in 0..office.now {
    while moved.taps.get(next) is some(tap) and tap.at == second {
      replaying.record(tap)
      next += 1
    }

    for line in Line.all {
      queue = replaying.queue(line)
      front = queue.waiting.first() else continue
      (free_since, _) = queue.free_windows().min() else continue
      due = max(free_since, queue.front_since) + script.errand(front).pause
      if second < due { continue }

      // Only a tap can change the answer.
      if second == due or second == replaying.now {
        done = second + script.errand(front).service
        expect would_leave_a_line_bare(recorded, wanted, replaying, script, line, second, done)
      }
    }
  }
}

// Whoever joins in the very second that it closes may be taken to have come too late.
test "a line that the study cleared never closes on anyone, unless another needs its clerk" (
  experiment: Experiment,
) {
  outcome = experiment.carry_out()
  (recorded, wanted) = (slow_clerks(outcome.office), outcome.wanted(experiment.move))
  script = script_of(outcome.office)
  var replaying = Office()
  for tap in outcome.moved.taps {
    queue = replaying.queue(tap.line)
    if tap.act is :close(_)
        and queue.clerks() == 1
        and queue.waiting.first() is some(front)
        and queue.waiting.any(stay => stay.joined < tap.at)
        and was_cleared(outcome.office, tap.line, tap.at) {
      (free_since, _) = queue.free_windows()[0]
      errand = script.errand(front)
      done = max(max(free_since, queue.front_since) + errand.pause, tap.at) + errand.service
      expect would_leave_a_line_bare(recorded, wanted, replaying, script, tap.line, tap.at, done)
    }

    replaying.record(tap)
  }
}

test "a clerk calls nobody past their time, except the last at a line that the study cleared" (
  experiment: Experiment,
) {
  outcome = experiment.carry_out()
  wanted = outcome.wanted(experiment.move)
  var replaying = Office()
  for tap in outcome.moved.taps {
    clerks = replaying.queue(tap.line).clerks()
    if wanted.get(tap.at) is some(due) {
      if tap.act is :reach(_) and clerks > due[Int(tap.line)] {
        expect clerks == 1 and was_cleared(outcome.office, tap.line, tap.at)
      }

      // And nobody comes back for those who join later.
      if tap.act is :open(_) { expect clerks < due[Int(tap.line)] }
    }

    replaying.record(tap)
  }
}
