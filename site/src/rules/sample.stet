// A made-up morning, so that the page has something to show before anyone has kept a tally.
import random { Rng }
import time
import ./office { Office }
import ./replay
import ./roster { Shift }
import ./script { Errand, Script }
import ./study { Study }
import ./tap { Act, Line, Tap }

const seed = 3
const length = 4 * 3600

// A filing clerk takes a break from 10:45 to 11:00.
const shifts = [
  Shift(0, 9000, [2, 1, 2]),
  Shift(9000, 9900, [2, 1, 1]),
  Shift(9900, length, [2, 1, 2]),
]

// From each of these times, the next call at that line that could take its third person does.
const lapses = [
  (3000, Line.filing),
  (6600, Line.cashier),
  (7800, Line.filing),
  (9600, Line.cashier),
]

// Each route is given a share of a hundred visitors.
table route_for(roll: Int) -> List<Line> {
  0..=35  => [:reception, :cashier, :filing]
  36..=51 => [:cashier, :filing]
  52..=65 => [:reception]
  66..=84 => [:reception, :filing, :cashier, :filing]
  85..=92 => [:filing, :cashier, :filing]
  else    => [:cashier, :reception, :cashier, :filing]
}

table usual_service(line: Line) -> Int {
  :reception => 100
  :cashier   => 135
  :filing    => 250
}

// The office is busiest as it opens, and again in the middle of the morning.
table usual_gap(at: Int) -> Int {
  0..=599     => 55
  600..=3599  => 165
  3600..=8399 => 100
  else        => 260
}

pub fn morning() -> Study {
  Study {
    name: "Sample morning",
    started: time.parse("2026-11-16T08:15:00-05:00") else panic("that's a time"),
    utc_offset_minutes: -300,
    taps: with_some_out_of_turn(with_some_unidentified(replay.run(made_up_script(), shifts).taps)),
    ended: length,
  }
}

fn made_up_script() -> Script {
  var rng = random.new(seed), script = Script { arrivals: [], errands: [], until: length }
  var at = 20
  while at < length {
    route = route_for(rng.below(100))

    // One visitor in seven has priority.
    act: Act = if script.arrivals.size % 7 == 5 { :join_with_priority } else { :join }
    script.arrivals.push(Tap { at, line: route[0], act })
    script.errands.push(route.map(line => made_up_errand(edit rng, line)))
    at += 5 + rng.below(usual_gap(at)) + rng.below(usual_gap(at))
  }

  script
}

fn made_up_errand(edit rng: Rng, line: Line) -> Errand {
  Errand {
    line,
    pause: rng.between(3, 15),
    service: usual_service(line) * rng.between(45, 155) / 100,
    patience: if rng.chance(0.14) { rng.between(6 * 60, 22 * 60) } else { none },
  }
}

// The observer can't see who leaves the filing line, which bends round a corner.
fn with_some_unidentified(taps: [Tap]) -> List<Tap> {
  taps.map(tap => if tap.line == :filing and tap.act is :give_up(_) {
    Tap { ..tap, act: :give_up(none) }
  } else {
    tap
  })
}

// A replay always calls the front, so these calls are changed afterward.
fn with_some_out_of_turn(taps: [Tap]) -> List<Tap> {
  var office = Office()
  for tap in taps {
    var made = copy tap
    if tap.act is :reach(window)
        and lapses.get(office.calls_out_of_turn()) is some((from, line))
        and tap.at >= from
        and tap.line == line
        and office.queue(line).waiting.size >= 3 {
      made.act = :reach_from(window, 2)
    }

    office.record(made) catch _ { panic("the lines are as long as they were") }
  }

  office.taps
}
