// When a clerk in a replay stays, goes or is held back. The roster says how many clerks each line
// should have, and a replay follows it as closely as these rules allow.
//
// - A clerk *goes* when their line has one too many, but finishes with their visitor first. No
//   window opens until a clerk is left over for it, and a line that had a clerk in the study and
//   has none now comes first. See `change_toward`.
// - The last clerk at a line that the study cleared *stays* past their time until it's empty, and
//   serves those who join meanwhile. See `staying_on`.
// - A clerk is *held back* from a visitor, and doesn't stay on, if that would leave some line with
//   nobody when the study had someone there. See `can_call`, and `covers_every_line` under it.
import ./office { Office }
import ./roster { Clerks, Shift }
import ./script { Script }
import ./step { Call, Step, done_at, next_call }
import ./tap { Line }

// The next window to open or close, if one does by `latest`.
pub fn next_change(office: Office, script: Script, shifts: [Shift], latest: Int) -> Step? {
  for shift in remaining(shifts, office.now) {
    at = max(shift.from, office.now)
    if at > latest { break }
    staying = staying_on(office, script, shifts, shift, at)
    if change_toward(office, shift, staying, at) is some(step) { return step }
  }

  none
}

// A clerk finishes with their visitor before they go, and no window opens until there's a clerk to
// sit at it. So nobody is ever at two windows at once.
fn change_toward(office: Office, shift: Shift, staying: [Line], at: Int) -> Step? {
  // A window closes only where there's a clerk too many, so never the last that a line should have.
  claim if result is some(step) and step.act is not :open(_) {
    step.act is :close(_) and office.queue(step.line).clerks() > shift.clerks[Int(step.line)]
  }

  // A window opens only where there's one too few, and only if a clerk is left over to sit at it.
  claim if result is some(step) and step.act is :open(_) {
    office.queue(step.line).clerks() < shift.clerks[Int(step.line)]
      and Line.all.sum(line => office.queue(line).clerks()) < shift.clerks.sum()
  }

  // And no further window opens while a line has nobody where the study had someone.
  claim if result is some(step) and step.act is :open(_) and office.queue(step.line).clerks() > 0 {
    every line: Line {
      if shift.in_study[Int(line)] == :open and shift.clerks[Int(line)] > 0 {
        office.queue(line).clerks() > 0
      }
    }
  }

  for line in Line.all {
    if staying.has(line) { continue }
    queue = office.queue(line)
    if queue.clerks() > shift.clerks[Int(line)]
        and queue.free_windows().max() is some((_, window)) {
      return Step { at, line, act: :close(window) }
    }
  }

  line = try next_to_open(shift, at_work(office))
  Step { at, line, act: :open(try office.queue(line).windows.find(:closed)) }
}

// Where a window opens next, if `clerks` are at work and the shift has one left over.
fn next_to_open(shift: Shift, clerks: Clerks) -> Line? {
  claim if result is some(line) {
    clerks[Int(line)] < shift.clerks[Int(line)] and clerks.sum() < shift.clerks.sum()
  }

  // No further window opens ahead of a line that lacks a clerk.
  claim every line: Line {
    if lacks(shift, clerks, line)
        and shift.clerks[Int(line)] > 0
        and clerks.sum() < shift.clerks.sum() {
      result is some(first) and lacks(shift, clerks, first)
    }
  }

  if clerks.sum() >= shift.clerks.sum() { return none }
  short = Line.all.filter(line => clerks[Int(line)] < shift.clerks[Int(line)])
  short.first_where(line => lacks(shift, clerks, line)) else short.first()
}

// The lines whose last clerk is free and due to go at `at`, but stays to call the next person.
fn staying_on(
  office: Office,
  script: Script,
  shifts: [Shift],
  shift: Shift,
  at: Int,
) -> List<Line> {
  var staying = List<Tie>()
  for line in Line.all {
    queue = office.queue(line)
    if shift.in_study[Int(line)] != :cleared or shift.clerks[Int(line)] > 0 { continue }
    if queue.clerks() != 1 { continue }
    call = next_call(queue, script) else continue

    // A call that was due earlier has been refused.
    if call.at < at { continue }

    // Whoever joins in the very second that the line closes is too late, as they were in the study.
    // If they step ahead of someone who came in time, the clerk stays for both.
    if at == shift.from and queue.waiting.all(stay => stay.joined == at) { continue }

    // They go at once if another line needs them before they'd be done, or needs one of those who
    // are sitting out a pause. They're asked again at the next shift.
    pausing = staying + [Tie { line, until: min(call.at, shift.until) }]
    if can_spare(office, script, shifts, at, [Tie { line, until: call.done }])
        and can_spare(office, script, shifts, at, pausing) {
      staying = pausing
    }
  }

  staying.map(tie => tie.line)
}

// Whether the line's clerk can take this visitor, or else is held back.
pub fn can_call(office: Office, script: Script, shifts: [Shift], line: Line, call: Call) -> Bool {
  can_spare(office, script, shifts, call.at, [Tie { line, until: call.done }])
}

// A clerk who can't leave their line before `until`.
data Tie { line: Line, until: Int }

// Whether these clerks can be tied up too, from `from` on, with no line going without for it.
fn can_spare(office: Office, script: Script, shifts: [Shift], from: Int, more: [Tie]) -> Bool {
  // Whoever is free again within one shift is kept from nothing.
  next = shifts.get(shifts.partition_point(shift => shift.from < from)) else return true
  if more.all(tie => tie.until < next.from) { return true }

  serving = Line.all.flat_map(line => office.queue(line)
    .at_windows()
    .map(stay => Tie { line, until: done_at(stay, script) }))

  covers_every_line(shifts, from, at_work(office), serving + more)
}

// Whether every line would have a clerk whenever it had one in the study, if `clerks` are at work
// at `from` and nobody is called after that.
fn covers_every_line(shifts: [Shift], from: Int, clerks: Clerks, ties: [Tie]) -> Bool {
  var settled = clerks
  for shift in remaining(shifts, from) {
    starts = max(shift.from, from)
    if ties.all(tie => tie.until <= starts) { break }
    at_start = settle(shift, settled, ties, starts)
    if Line.all.any(line => lacks(shift, at_start, line)) { return false }
    settled = settle(shift, at_start, ties, shift.until - 1)
  }

  true
}

// Where `clerks` are by `at`, once all who are free have gone where the shift has them.
fn settle(shift: Shift, clerks: Clerks, ties: [Tie], at: Int) -> Clerks {
  var settled = clerks
  for line in Line.all {
    tied = ties.count(tie => tie.line == line and tie.until > at)
    settled[Int(line)] = min(clerks[Int(line)], max(shift.clerks[Int(line)], tied))
  }

  while next_to_open(shift, settled) is some(line) { settled[Int(line)] += 1 }
  settled
}

// Whether a line that had a clerk in the study has none of `clerks`.
fn lacks(shift: Shift, clerks: Clerks, line: Line) -> Bool {
  shift.in_study[Int(line)] == :open and clerks[Int(line)] == 0
}

fn at_work(office: Office) -> Clerks {
  [
    office.queue(:reception).clerks(),
    office.queue(:cashier).clerks(),
    office.queue(:filing).clerks(),
  ]
}

// The shifts that aren't over by `at`.
fn remaining(shifts: [Shift], at: Int) -> [Shift] {
  shifts[shifts.partition_point(shift => shift.until <= at)..]
}
