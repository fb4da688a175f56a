import ./scenes { half_hour_office, restless_office }
import ./tap { Line }

test "moves are ranked by the waiting that they save, with extra clerks last" {
  office = half_hour_office()
  script = Script.of(office) else panic("every line was measured")
  trials = try_moves(
    script,
    roster.recorded(office),
    Period { from: 0, until: office.now },
    office.total_wait(),
  )

  expect trials[0].move == Move { from: :reception, to: :filing }
  expect trials[1].move == Move { from: :reception, to: :cashier }
  expect trials[0].saved() - trials[1].saved() == (13 - 7) * 60
  expect trials[4].move == Move { from: none, to: :reception }
  expect trials[4].saved() == 0 and trials[4].is_likely()
}

// A tally that stops with people still there, and a part of it in which a clerk is moved.
data Drawn { office: Office, script: Script, shifts: List<Shift>, period: Period }

fn drawn(seed: u32) -> Drawn {
  office = restless_office(Int(seed), 2)
  Drawn {
    office,
    script: Script.of(office) else panic("every line was measured"),
    shifts: roster.recorded(office),
    period: Period { from: office.now * (Int(seed) % 4) / 4, until: office.now },
  }
}

// Follows a replay tap by tap, for when those who were still in the study go home.
fn slow_unknown_time(study: Office, replayed: Office) -> Int {
  still_there = Line.all
    .flat_map(line => study.queue(line).waiting + study.queue(line).at_windows())
    .map(stay => stay.visitor)

  var office = Office(), total = 0
  for tap in replayed.taps {
    if tap.act is :leave(window, none)
        and office.queue(tap.line).windows[window] is :serving(stay)
        and still_there.has(stay.visitor) {
      total += study.now - tap.at
    }

    office.record(tap)
  }

  total
}

test "a likely saving owes half at most to unknown time, or to closed lines" (seed: u32) {
  Drawn { office, script, shifts, period } = drawn(seed)
  before = replay.run(script, shifts)
  for trial in try_moves(script, shifts, period, office.total_wait()) {
    after = with_move(script, shifts, trial.move, period)
    saved = before.total_wait() - after.total_wait()
    more_unknown = slow_unknown_time(office, after) - slow_unknown_time(office, before)
    less_closed = before.wait_while_closed() - after.wait_while_closed()
    expect (trial.saved(), trial.more_unknown, -trial.more_closed)
      == (saved, more_unknown, less_closed)
    if saved > 0 and trial.is_likely() { expect 2 * max(more_unknown, less_closed) <= saved }
  }
}
