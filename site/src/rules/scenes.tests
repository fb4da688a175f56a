// Tallies that several tests share, and ways to read them.
import random { Rng }
import ./office { Office }
import ./replay
import ./roster { Move, Period, Shift }
import ./script { Errand, Script }
import ./tap { Act, Line, Tap }

pub fn tap_at(minute: Int, line: Line, act: Act) -> Tap { Tap { at: minute * 60, line, act } }

pub fn script_of(office: Office) -> Script {
  Script.of(office) else panic("every line was measured")
}

// The study's replay with a clerk moved, from that second to its end.
pub fn replayed(office: Office, move: Move, from: Int = 0) -> Office {
  replay.run(
    script_of(office),
    roster.with_move(roster.recorded(office), move, Period { from, until: office.now }),
  )
}

pub fn minutes_waited(office: Office) -> List<Int> {
  Line.all.map(line => office.queue(line).total_wait() / 60)
}

// Each stay at the line in the order of joining, with its wait in minutes, and whether that's an
// estimate.
pub fn waits_at(taps: [Tap], line: Line) -> List<(Int, Bool)> {
  Office.of(taps)
    .queue(line)
    .stays()
    .sorted_by(stay => stay.ticket)
    .map(stay => (stay.waited / 60, stay.is_estimate()))
}

// Half an hour that's small enough to work out by hand. These are its stays, in minutes.
//
//   visitor  line       joined  waited  service  then
//   1        reception  0       0       2        filing
//   1        filing     2       0       4        cashier
//   1        cashier    6       3       5        filing
//   1        filing     14      2       7        home
//   2        reception  1       1       2        cashier
//   2        cashier    4       0       5        filing
//   2        filing     9       0       7        home
//   3        cashier    5       3                gave up, while 1 was in line too
//   4        filing     20      3       7        still at the window
//   5        filing     26      4                still waiting
//
// Reception has two windows, of which the second is never used. Visitors 3 and 1 were both in the
// cashier's line at the walkout, and the page assumes that the later of two has left. So the test
// passes `place` 0 to get the table above, or none to see the other reading.
pub fn half_hour(place: Int? = 0) -> List<Tap> {
  [
    tap_at(0, :reception, :open(0)),
    tap_at(0, :reception, :open(1)),
    tap_at(0, :cashier, :open(0)),
    tap_at(0, :filing, :open(0)),
    tap_at(0, :reception, :join),
    tap_at(0, :reception, :reach(0)),
    tap_at(1, :reception, :join),
    tap_at(2, :reception, :leave(0, :filing)),
    tap_at(2, :reception, :reach(0)),
    tap_at(2, :filing, :reach(0)),
    tap_at(4, :reception, :leave(0, :cashier)),
    tap_at(4, :cashier, :reach(0)),
    tap_at(5, :cashier, :join),
    tap_at(6, :filing, :leave(0, :cashier)),
    tap_at(8, :cashier, :give_up(place)),
    tap_at(9, :cashier, :leave(0, :filing)),
    tap_at(9, :cashier, :reach(0)),
    tap_at(9, :filing, :reach(0)),
    tap_at(14, :cashier, :leave(0, :filing)),
    tap_at(16, :filing, :leave(0, none)),
    tap_at(16, :filing, :reach(0)),
    tap_at(20, :filing, :join),
    tap_at(23, :filing, :leave(0, none)),
    tap_at(23, :filing, :reach(0)),
    tap_at(26, :filing, :join),
  ]
}

pub fn half_hour_office(place: Int? = 0) -> Office {
  var office = Office.of(half_hour(place: place))
  office.pass_until(30 * 60)
  office
}

// Reception has two windows, the cashier one and filing none. A and B are served at reception side
// by side, and sent to the cashier at minute 4. B reaches its window at minute 6, after A. With
// one clerk at reception, B would only come to the cashier at minute 8.
pub fn two_sent_to_cashier(then: [Tap]) -> List<Tap> {
  [
    tap_at(0, :reception, :open(0)),
    tap_at(0, :reception, :open(1)),
    tap_at(0, :cashier, :open(0)),
    tap_at(0, :reception, :join),
    tap_at(0, :reception, :reach(0)),
    tap_at(0, :reception, :join),
    tap_at(0, :reception, :reach(1)),
    tap_at(4, :reception, :leave(0, :cashier)),
    tap_at(4, :reception, :leave(1, :cashier)),
    tap_at(4, :cashier, :reach(0)),
    tap_at(6, :cashier, :leave(0, none)),
    tap_at(6, :cashier, :reach(0)),
  ] + then
}

// A study of one line, whose one window opens at minute 0.
pub fn at_one_line(line: Line, acts: [(Int, Act)]) -> List<Tap> {
  [tap_at(0, line, :open(0))] + acts.map(((minute, act)) => tap_at(minute, line, act))
}

// Each line that the taps leave out has one window open from the start.
pub fn with_idle_windows(taps: [Tap]) -> List<Tap> {
  unused = Line.all.filter(line => taps.all(tap => tap.line != line))
  unused.map(line => tap_at(0, line, :open(0))) + taps
}

// A is called at once. B joins at minute 1, and P and Q with priority at minutes 2 and 3. Everyone
// takes 4 minutes at the window. The line reads P, Q, B at the second call.
pub fn two_with_priority(second_call: Act = :reach(0)) -> List<Tap> {
  at_one_line(:reception, [
    (0, :join), (0, :reach(0)), (1, :join), (2, :join_with_priority), (3, :join_with_priority),
    (4, :leave(0, none)), (4, second_call), (8, :leave(0, none)), (8, :reach(0)),
    (12, :leave(0, none)), (12, :reach(0)), (16, :leave(0, none)),
  ])
}

// P has priority, and is sent from reception to the cashier, where C is served and D is waiting.
pub fn sent_on_with_priority() -> List<Tap> {
  at_one_line(:reception, [(0, :join_with_priority), (0, :reach(0))])
    + at_one_line(:cashier, [(0, :join), (0, :join), (0, :reach(0))])
    + [
      tap_at(2, :reception, :leave(0, :cashier)),
      tap_at(5, :cashier, :leave(0, none)),
      tap_at(5, :cashier, :reach(0)),
      tap_at(6, :cashier, :leave(0, none)),
      tap_at(6, :cashier, :reach(0)),
    ]
}

// A and B join, and then P and Q with priority. Someone unidentified gives up, and R joins with
// priority.
pub fn walkout_among_priority() -> List<Tap> {
  at_one_line(:filing, [
    (0, :join), (1, :join), (2, :join_with_priority), (3, :join_with_priority),
    (4, :give_up(none)), (5, :join_with_priority), (6, :reach(0)), (7, :leave(0, none)),
    (7, :reach(0)), (8, :leave(0, none)), (8, :reach(0)), (9, :leave(0, none)), (9, :reach(0)),
    (10, :leave(0, none)),
  ])
}

// At filing, A and then P join, someone gives up, and Q joins. B comes to the cashier meanwhile,
// and C to filing once the office has been empty. P and Q join by `later`.
pub fn walkout_before_q(later: Act = :join_with_priority, place: Int? = none) -> List<Tap> {
  at_filing = at_one_line(:filing, [
    (0, :join), (1, later), (2, :give_up(place)), (3, later), (4, :reach(0)),
    (14, :leave(0, none)), (14, :reach(0)), (15, :leave(0, none)),
    (16, :join), (17, :reach(0)), (18, :leave(0, none)),
  ])

  at_cashier = at_one_line(:cashier, [(10, :join), (11, :reach(0)), (12, :leave(0, none))])
  (at_one_line(:reception, []) + at_filing + at_cashier).sorted_by(tap => tap.at)
}

// A, B, C and D join at minutes 0 to 3, and P with priority at 4. C is called out of turn, and B is
// seen to give up.
pub fn called_from_the_middle() -> List<Tap> {
  at_one_line(:filing, [
    (0, :join), (1, :join), (2, :join), (3, :join), (4, :join_with_priority),
    (5, :reach_from(0, 3)), (6, :give_up(2)),
  ])
}

// A is tapped as done at reception at minute 2, but really went to the cashier. B is served at
// reception next, and C joins the cashier at minute 4.
pub fn wrongly_done() -> List<Tap> {
  at_one_line(:cashier, [])
    + at_one_line(:reception, [
      (0, :join), (0, :reach(0)), (2, :leave(0, none)), (3, :join), (3, :reach(0)),
    ])
    + [
      tap_at(4, :cashier, :join),
      tap_at(5, :cashier, :reach(0)),
      tap_at(6, :reception, :leave(0, none)),
      tap_at(8, :cashier, :leave(0, none)),
    ]
}

// Someone leaves reception for `next` at minute 1, by the fourth tap. The rest is at filing.
pub fn sent_before(next: Line?, at_filing: [(Int, Act)], first: Act = :join) -> List<Tap> {
  at_one_line(:reception, [(0, first), (0, :reach(0)), (1, :leave(0, next))])
    + [tap_at(1, :filing, :open(0))]
    + at_filing.map(((minute, act)) => tap_at(minute, :filing, act))
}

// Twenty people join reception at once. Each takes 4 minutes there, and then 4 at the cashier, with
// one window at each. These are the taps up to and including that minute's.
pub fn twenty_at_reception(until_minute: Int) -> List<Tap> {
  var taps = at_one_line(:cashier, []) + at_one_line(:reception, List.filled(20, (0, Act.join)))
  for turn in 0..=21 {
    minute = turn * 4
    if turn >= 2 { taps.push(tap_at(minute, :cashier, :leave(0, none))) }
    if 1 <= turn <= 20 {
      taps.push(tap_at(minute, :reception, :leave(0, :cashier)))
      taps.push(tap_at(minute, :cashier, :reach(0)))
    }

    if turn < 20 { taps.push(tap_at(minute, :reception, :reach(0))) }
  }

  taps.filter(tap => tap.at <= until_minute * 60)
}

// Some people join reception at minute 0, before its one window opens. Each takes `minutes` there.
pub fn before_opening(people: Int, opens: Int, minutes: Int) -> List<Tap> {
  var taps = List.filled(people, tap_at(0, :reception, :join))
  taps.push(tap_at(opens, :reception, :open(0)))
  for turn in 0..people {
    taps.push(tap_at(opens + turn * minutes, :reception, :reach(0)))
    taps.push(tap_at(opens + (turn + 1) * minutes, :reception, :leave(0, none)))
  }

  taps
}

// Reception has two windows and the cashier one. Two people join each at once, and four more come
// to the cashier later. The first there takes 10 minutes, and everyone else takes one.
pub fn one_slow_visitor() -> List<Tap> {
  var taps =
    at_one_line(:reception, [(0, :open(1)), (0, :join), (0, :reach(0)), (0, :join), (0, :reach(1))])

  taps += at_one_line(:cashier, [(0, :join), (0, :reach(0)), (0, :join)])
  for window in 0..2 { taps.push(tap_at(1, :reception, :leave(window, none))) }
  taps.push(tap_at(10, :cashier, :leave(0, none)))
  for minute in 10..=50 by 10 {
    if minute > 10 { taps.push(tap_at(minute, :cashier, :join)) }
    taps.push(tap_at(minute, :cashier, :reach(0)))
    taps.push(tap_at(minute + 1, :cashier, :leave(0, none)))
  }

  taps
}

// Two people take 10 minutes at reception's two windows. Two join filing at minute 27, and the
// second is called at minute 29.
pub fn late_at_filing() -> List<Tap> {
  (
    at_one_line(:cashier, [])
      + at_one_line(:reception, [
        (0, :open(1)), (0, :join), (0, :reach(0)), (0, :join), (0, :reach(1)),
        (10, :leave(0, none)), (10, :leave(1, none)),
      ])
      + at_one_line(:filing, [
        (27, :join), (27, :join), (27, :reach(0)), (29, :leave(0, none)), (29, :reach(0)),
      ])
  ).sorted_by(tap => tap.at)
}

// As the seed has it, nobody joins with priority, or one in seven do, or over half. With an odd
// seed, some calls are for a place in line.
fn varied(act: Act, seed: Int, edit rng: Rng) -> Act {
  match act {
    :join if rng.below(7) < [0, 1, 4][seed % 3] => :join_with_priority
    :reach(window) if seed % 2 == 1 and rng.chance(0.3) => :reach_from(window, rng.below(4))
    else => act
  }
}

// Whether someone with priority would step in front of a person whose window is already free.
fn cuts_a_pause_short(office: Office, line: Line, act: Act) -> Bool {
  joined = match act {
    :join_with_priority => line
    :leave(window, some(next))
      if office.queue(line).windows[window] is :serving(stay) and stay.has_priority => next
    else => return false
  }

  queue = office.queue(joined)
  queue.idle() > 0 and queue.waiting.first()?.has_priority == false
}

// A long tally in which every kind of tap is made, and those that can't have happened are dropped.
// In a plain one, nobody gives up or is called out of turn, no window closes, no pause is cut
// short, and no two taps are in the same second.
pub fn random_office(seed: Int, windows: Int = 2, is_plain: Bool = false) -> Office {
  var rng = random.new(seed), variety = random.new(seed + 1), office = Office()
  for _ in 0..200 {
    line = Line.all[rng.below(3)]
    window = rng.below(windows)
    usual: Act = match rng.below(20) {
      0..=3 => :join
      4..=8 => :reach(window)
      9..=13 => :leave(window, Line.all.get(rng.below(5)))
      14 => :give_up(none)
      15 => :give_up(rng.below(3))
      16..=18 => :open(window)
      else => :close(window)
    }

    act = varied(usual, seed, edit variety)
    if is_plain and act is :give_up(_) | :close(_) | :reach_from(_, _) { continue }
    if is_plain and cuts_a_pause_short(office, line, act) { continue }
    gap = rng.below(4) * rng.below(30) + (if is_plain { 1 } else { 0 })
    office.record(Tap { at: office.now + gap, line, act }) catch _ { continue }
  }

  office
}

// A tally that's hard to replay. Each line has up to `windows` windows, some of them slow, and
// clerks often go straight from one line to another, which may have had nobody. In the end, every
// line serves someone, so that there's a script.
pub fn restless_office(seed: Int, windows: Int) -> Office {
  var rng = random.new(seed), variety = random.new(seed + 1), office = Office()
  for _ in 0..160 {
    (line, other) = (Line.all[rng.below(3)], Line.all[rng.below(3)])
    window = rng.below(windows)
    acts: List<(Line, Act)> = match rng.below(20) {
      0..=2 => [(line, :join), (line, :join)]
      3..=7 => [(line, :open(window)), (line, :reach(window))]
      8..=12 => [(line, :leave(window, Line.all.get(rng.below(5))))]
      13 => [(line, :give_up(none))]
      14 => [(line, :give_up(rng.below(3)))]
      15..=16 => [(line, :leave(window, none)), (line, :close(window))]
      else => [(line, :close(window)), (other, :open(rng.below(windows)))]
    }

    at = office.now + rng.below(3) * rng.below(12)
    for (there, act) in acts {
      office.record(Tap { at, line: there, act: varied(act, seed, edit variety) }) catch _ {
        continue
      }
    }
  }

  for line in Line.all {
    for act in [Act.join, :open(0), :reach(0), :leave(0, none)] {
      office.record(Tap { at: office.now + 5, line, act }) catch _ { continue }
    }
  }

  office
}

// An hour that a replay matches, so that its savings can be likely. Eight people come, of whom some
// are slow, and some are sent on. Reception has two windows, and the other lines one.
pub fn quiet_office(seed: Int) -> Office {
  var rng = random.new(seed), day = Script { arrivals: [], errands: [], until: 3600 }, minute = 0
  for _ in 0..8 {
    minute += rng.below(3) * rng.below(4)
    route = List.filled_by(1 + rng.below(2), _ => Line.all[rng.below(3)])
    day.arrivals.push(tap_at(minute, route[0], :join))
    day.errands.push(route.map(line => Errand {
      line,
      pause: 0,
      service: if rng.chance(0.2) { 480 } else { 60 },
    }))
  }

  replay.run(day, [Shift(0, 3600, [2, 1, 1])])
}

// A tally in which lines build up and drain by turns, so that the office is often empty. Two in
// five have priority, and many taps share a second.
pub fn ebbing_office(seed: Int) -> Office {
  var rng = random.new(seed)
  var office = Office.of(Line.all.map(line => tap_at(0, line, :open(0))))
  for step in 0..240 {
    is_building = step % 40 < 12
    act: Act = match rng.below(12) {
      0..=5 if is_building => if rng.chance(0.4) { :join_with_priority } else { :join }
      0..=2 | 6 => :reach(0)
      7 => :reach_from(0, rng.below(3))
      8 => :give_up(none)
      9 => :give_up(rng.below(2))
      else => :leave(0, Line.all.get(rng.below(9)))
    }

    busy = Line.all.filter(line => is_building or office.queue(line).still_there() > 0)
    if busy.is_empty() { continue }
    tap = Tap {
      at: office.now + rng.below(2) * rng.below(90),
      line: busy[rng.below(busy.size)],
      act,
    }

    office.record(tap) catch _ { continue }
  }

  office
}

// The same taps, but anyone in the line is picked at random for each unidentified walkout.
pub fn one_possible_truth(office: Office, seed: Int) -> Office {
  var rng = random.new(seed), truth = Office()
  for tap in office.taps {
    truth.record(
      if tap.act is :give_up(none) {
        Tap { ..tap, act: :give_up(rng.below(truth.queue(tap.line).waiting.size)) }
      } else {
        tap
      }
    )
  }

  truth.pass_until(office.now)
  truth
}
