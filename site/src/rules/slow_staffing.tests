// Plain models of where the clerks are, for tests to compare against. They go a second or a tap at
// a time, and share no code with roster.stet or staffing.stet.
import ./office { Office }
import ./roster { Move }
import ./script { Script }
import ./tap { Line }

// The windows that are open at each line in each second, from the taps alone.
pub fn slow_clerks(office: Office) -> List<[Int; 3]> {
  var by_second = List<[Int; 3]>(), open = [0; 3], next = 0
  for second in 0..office.now {
    while office.taps.get(next) is some(tap) and tap.at == second {
      if tap.act is :open(_) { open[Int(tap.line)] += 1 }
      if tap.act is :close(_) { open[Int(tap.line)] -= 1 }
      next += 1
    }

    by_second.push(open)
  }

  by_second
}

// The clerks that each line should have, worked out for one second at a time.
pub fn slow_wanted(recorded: [Int; 3], move: Move, is_in_period: Bool) -> [Int; 3] {
  var wanted = recorded
  if not is_in_period or recorded[Int(move.to)] == 6 { return wanted }
  if move.from is some(from) {
    if recorded[Int(from)] < 2 { return wanted }
    wanted[Int(from)] -= 1
  }

  wanted[Int(move.to)] += 1
  wanted
}

// Whether a line has no window open at the end of that second, and was empty when the last closed.
pub fn was_cleared(office: Office, line: Line, second: Int) -> Bool {
  var open = 0, waiting = 0, was_empty = false
  for tap in office.taps {
    if tap.at > second { break }
    if tap.arrives_at(line) { waiting += 1 }
    if tap.line != line { continue }
    if tap.act is :reach(_) | :reach_from(_, _) | :give_up(_) { waiting -= 1 }
    if tap.act is :open(_) { open += 1 }
    if tap.act is :close(_) {
      open -= 1
      was_empty = waiting == 0
    }
  }

  open == 0 and was_empty
}

// Whether a line would be without a clerk when it had one in the study, if a clerk at `caller` took
// a visitor from `from` until `done`, and nobody else were called. It goes a second at a time.
pub fn would_leave_a_line_bare(
  recorded: [[Int; 3]],
  wanted: [[Int; 3]],
  replaying: Office,
  script: Script,
  caller: Line,
  from: Int,
  done: Int,
) -> Bool {
  var clerks = Line.all.map(line => replaying.queue(line).clerks())
  var busy_until = Line.all.map(
    line => replaying.queue(line)
      .at_windows()
      .map(stay => stay.joined + stay.waited + script.errand(stay).service)
  )
  busy_until[Int(caller)].push(done)
  for second in from..recorded.size {
    for line in 0..3 {
      kept = max(wanted[second][line], busy_until[line].count(until => until > second))
      while clerks[line] > kept { clerks[line] -= 1 }
    }

    for line in 0..3 {
      if clerks[line] > 0 or recorded[second][line] == 0 { continue }
      if clerks.sum() >= wanted[second].sum() { return true }
      clerks[line] = 1
    }

    for line in 0..3 {
      while clerks[line] < wanted[second][line] and clerks.sum() < wanted[second].sum() {
        clerks[line] += 1
      }
    }
  }

  false
}
