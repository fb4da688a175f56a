import random
import ./scenes { half_hour_office, restless_office, script_of }
import ./tap { Line }

test "moves are ranked by the waiting that they save, with extra clerks last" {
  office = half_hour_office()
  script = script_of(office)
  trials = try_moves(
    script,
    roster.recorded(office),
    Period { from: 0, until: office.now },
    office.total_wait(),
  )

  expect trials[0].move == Move { from: :reception, to: :filing }
  expect trials[1].move == Move { from: :reception, to: :cashier }
  expect trials[0].saved() - trials[1].saved() == (13 - 7) * 60
  expect trials[4].move == Move { from: none, to: :reception }
  expect trials[4].saved() == 0 and trials[4].is_likely()
}

test "a loss is likely, whatever unknown time it adds" {
  var office = Office.of(scenes.late_at_filing())
  office.pass_until(30 * 60)
  script = script_of(office)
  period = Period { from: 0, until: office.now }
  best = try_moves(script, roster.recorded(office), period, office.total_wait())[0]
  expect best.move == Move { from: :reception, to: :filing }
  expect (best.saved(), best.more_unknown) == (-8 * 60, 60) and best.is_likely()
}

// A tally that stops with people still there, and a part of it in which a clerk is moved.
data Drawn { office: Office, script: Script, shifts: List<Shift>, period: Period }

fn drawn(seed: u32) -> Drawn {
  office = restless_office(Int(seed), 2)
  Drawn {
    office,
    script: script_of(office),
    shifts: roster.recorded(office),
    period: Period { from: office.now * (Int(seed) % 4) / 4, until: office.now },
  }
}

// Follows a replay tap by tap, for when those who were still in the study go home.
fn slow_unknown_time(study: Office, replayed: Office) -> Int {
  still_there = Line.all
    .flat_map(line => study.queue(line).waiting + study.queue(line).at_windows())
    .map(stay => stay.visitor)

  var office = Office(), total = 0
  for tap in replayed.taps {
    if tap.act is :leave(window, none)
        and office.queue(tap.line).windows[window] is :serving(stay)
        and still_there.has(stay.visitor) {
      total += study.now - tap.at
    }

    office.record(tap)
  }

  total
}

test "a likely saving owes half at most to unknown time, or to closed lines" (seed: u32) {
  Drawn { office, script, shifts, period } = drawn(seed)
  unmoved = replay.run(script, shifts)
  for trial in try_moves(script, shifts, period, office.total_wait()) {
    moved = with_move(script, shifts, trial.move, period)
    saved = unmoved.total_wait() - moved.total_wait()
    more_unknown = slow_unknown_time(office, moved) - slow_unknown_time(office, unmoved)
    less_closed = unmoved.wait_while_closed() - moved.wait_while_closed()
    expect (trial.saved(), trial.more_unknown, -trial.more_closed)
      == (saved, more_unknown, less_closed)
    is_likely = Trial { ..trial, other_days: List.filled(20, 1) }.is_likely()
    if saved > 0 and is_likely { expect 2 * max(more_unknown, less_closed) <= saved }
  }
}

test "each move gets its own other days, in whatever order they're worked on" (seed: u32) {
  set_time_limit(120s)
  office = scenes.quiet_office(Int(seed))
  (script, shifts) = (Script.of(office) else return, roster.recorded(office))
  period = Period { from: Int(seed) % 600, until: office.now }
  trials = try_moves(script, shifts, period, office.total_wait())[..2]
  var days = TriedDays(office, period), rng = random.new(Int(seed))
  while trials.any(trial => not trial.with_days(days).has_tried_every_day()) {
    trial = trials[rng.below(2)].with_days(days)
    if not trial.has_tried_every_day() { days.work_on(trial.move, script, shifts) }
  }

  for trial in trials {
    expect trial.with_days(days).other_days == List.filled_by(20, number => {
      day = script.redrawn(number)
      replay.run(day, shifts).total_wait() - with_move(day, shifts, trial.move, period).total_wait()
    })
  }
}

test "other days are only for the study and the period that they were tried for" {
  (office, period) = (half_hour_office(), Period { from: 0, until: 600 })
  days = TriedDays(office, period)
  expect days.are_for(office, period)
  expect not days.are_for(half_hour_office(place: 1), period)
  expect not days.are_for(office.as_of(29 * 60), period)
  expect not days.are_for(office, Period { ..period, from: 60 })
}

test "every doubt that applies is given, and a loss has none of a saving's" {
  move = Move { from: none, to: :filing }
  saving = Trial {
    move,
    recorded_wait: 50,
    unmoved_wait: 100,
    moved_wait: 90,
    more_closed: -6,
    more_unknown: 6,
  }

  doubts: List<Doubt> = [:misses_record, :rests_on_unknown_time, :opens_closed_line]
  expect saving.is_being_checked() and saving.doubts() == doubts
  for helped in 0..=20 {
    tried = Trial { ..saving, other_days: List.filled(helped, 1) + List.filled(20 - helped, 0) }
    expect tried.doubts() == if helped >= 11 { doubts } else { doubts + [Doubt.may_be_luck] }
  }

  loss = Trial { ..saving, recorded_wait: 100, moved_wait: 110 }
  expect loss.is_likely() and not loss.is_being_checked()
  expect Trial { ..loss, other_days: List.filled(20, 0) }.is_likely()
}
