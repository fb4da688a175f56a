// Acts out a script under a roster. A replay only proposes taps, and an Office records them as it
// would the observer's, so a replay keeps the same rules and is measured in the same way.
import ./office { Office }
import ./queue { Queue, Stay }
import ./roster { Clerks, Shift, Tie }
import ./script { Script }
import ./tap { Act, Line, Tap, WindowIndex }

pub fn run(script: Script, shifts: [Shift]) -> Office {
  require script.arrivals.all(tap => tap.act.is_join())
  require script.starts_right()

  // The same people come in, at the same times, to the same lines and with the same priority.
  claim result.taps.filter(tap => tap.act.is_join()) == script.arrivals
  claim follows(result, script)

  // Every call takes the front of its line.
  claim result.calls_out_of_turn() == 0

  var office = Office()
  for index, arrival in script.arrivals {
    invariant follows(office, script) and office.visitors == index
    invariant office.taps.filter(tap => tap.act.is_join()) == script.arrivals[..index]

    work_until(edit office, script, shifts, arrival.at)
    act_out(edit office, script, arrival)
  }

  work_until(edit office, script, shifts, script.until)
  office.pass_until(script.until)
  office
}

// Every stay is at the line that its visitor's route has at that stop, and whoever was served took
// their own time over it, and then joined the next line if they had one. Nobody is called out of
// turn.
pub spec fn follows(office: Office, script: Script) -> Bool {
  every line: Line {
    office.queue(line).calls_out_of_turn == 0
      and (every visitor: Int {
        every stop: Int {
          office.queue(line).visits(visitor, stop) <= 0
            or script.errand_at(visitor, stop)?.line == line
        }
      })
      and every stay in office.queue(line).served {
        script.errand_at(stay.visitor, stay.earlier.size)?.service == stay.service
          and if script.errand_at(stay.visitor, stay.earlier.size + 1) is some(next) {
            office.queue(next.line).visits(stay.visitor, stay.earlier.size + 1) > 0
          }
      }
  }
}

// Someone leaves a window just when their errand is done, for the next line on their route.
spec fn is_scripted(office: Office, script: Script, at: Int, line: Line, act: Act) -> Bool {
  match act {
    :join | :join_with_priority => script.errand_at(office.visitors + 1, 0)?.line == line
    :leave(window, next) => office.queue(line).windows[window] is :serving(stay)
      and script.errand_at(stay.visitor, stay.earlier.size) is some(errand)
      and at == stay.joined + stay.waited + errand.service
      and next == script.errand_at(stay.visitor, stay.earlier.size + 1)?.line
    :reach_from(_, _) => false
    else => true
  }
}

fn act_out(edit office: Office, script: Script, tap: Tap) {
  proved require follows(office, script) and is_scripted(office, script, tap.at, tap.line, tap.act)
  claim follows(office, script)
  claim office.taps == old office.taps + [tap]

  office.record(tap) catch _ { panic("a replay only proposes what's possible") }
}

fn work_until(edit office: Office, script: Script, shifts: [Shift], until: Int) {
  proved require follows(office, script)
  claim follows(office, script) and office.visitors == old office.visitors
  claim office.taps.filter(tap => tap.act.is_join())
    == old office.taps.filter(tap => tap.act.is_join())

  loop {
    next = next_step(office, script, shifts) else return
    if next.at > until { return }
    act_out(edit office, script, Tap { at: next.at, line: next.line, act: next.act })
  }
}

// What would happen next if nobody came in. Unlike a tap, it may be after the end of the day.
data Step { at: Int, line: Line, act: Act } where not act.is_join()

// Of the steps in one second, a change of staff comes first, and the rest as they're listed.
fn next_step(office: Office, script: Script, shifts: [Shift]) -> Step? {
  claim if result is some(step) { is_scripted(office, script, step.at, step.line, step.act) }

  var steps = List<Step>()
  for line in Line.all {
    invariant steps.all(step => is_scripted(office, script, step.at, step.line, step.act))

    add_departures(edit steps, line, office.queue(line), script)
  }

  for line in Line.all {
    invariant steps.all(step => is_scripted(office, script, step.at, step.line, step.act))

    if next_call(office.queue(line), script) is some(call)
        and can_spare(office, script, shifts, call.at, [Tie { line, until: call.done }]) {
      steps.push(Step { at: call.at, line, act: :reach(call.window) })
    }

    add_walkouts(edit steps, line, office.queue(line), script)
  }

  first = steps.min_by(step => step.at)
  next_change_of_staff(office, script, shifts, first?.at else script.until) else first
}

fn add_departures(edit steps: List<Step>, line: Line, queue: Queue, script: Script) {
  for index, window in queue.windows {
    :serving(stay) = window else continue
    steps.push(Step {
      at: done_at(stay, script),
      line,
      act: :leave(index, script.line_after(stay)),
    })
  }
}

// When someone who is at a window will leave it.
fn done_at(stay: Stay, script: Script) -> Int { stay.wait_ended() + script.errand(stay).service }

// A visitor would reach `window` at `at`, and leave it at `done`.
data Call { window: WindowIndex, at: Int, done: Int }

// The window that has been free the longest takes the next person. A clerk who was held back may be
// past their pause.
fn next_call(queue: Queue, script: Script) -> Call? {
  front = try queue.waiting.first()
  (since, window) = try queue.free_windows().min()
  errand = script.errand(front)
  at = max(max(since, queue.front_since) + errand.pause, queue.now)
  Call { window, at, done: at + errand.service }
}

// Whether these clerks can be tied up too, from `from` on, with no line going without for it.
fn can_spare(office: Office, script: Script, shifts: [Shift], from: Int, more: [Tie]) -> Bool {
  // Whoever is free again within one shift is kept from nothing.
  next = shifts.get(shifts.partition_point(shift => shift.from < from)) else return true
  if more.all(tie => tie.until < next.from) { return true }

  serving = Line.all.flat_map(line => office.queue(line)
    .at_windows()
    .map(stay => Tie { line, until: done_at(stay, script) }))

  roster.covers_every_line(shifts, from, at_work(office), serving + more)
}

fn at_work(office: Office) -> Clerks {
  [
    office.queue(:reception).clerks(),
    office.queue(:cashier).clerks(),
    office.queue(:filing).clerks(),
  ]
}

fn add_walkouts(edit steps: List<Step>, line: Line, queue: Queue, script: Script) {
  for place, stay in queue.waiting {
    patience = script.errand(stay).patience else continue
    steps.push(Step { at: stay.joined + patience, line, act: :give_up(place) })
  }
}

fn next_change_of_staff(office: Office, script: Script, shifts: [Shift], latest: Int) -> Step? {
  for shift in roster.remaining(shifts, office.now) {
    at = max(shift.from, office.now)
    if at > latest { break }
    staying = staying_on(office, script, shifts, shift, at)
    if change_toward(office, shift, staying, at) is some(step) { return step }
  }

  none
}

// The lines whose last clerk is free and due to go at `at`, but stays to call the next person.
fn staying_on(
  office: Office,
  script: Script,
  shifts: [Shift],
  shift: Shift,
  at: Int,
) -> List<Line> {
  var staying = List<Tie>()
  for line in Line.all {
    queue = office.queue(line)
    if shift.in_study[Int(line)] != :cleared or shift.clerks[Int(line)] > 0 { continue }
    if queue.clerks() != 1 { continue }
    call = next_call(queue, script) else continue

    // A call that was due earlier has been refused.
    if call.at < at { continue }

    // Whoever joins in the very second that the line closes is too late, as they were in the study.
    // If they step ahead of someone who came in time, the clerk stays for both.
    if at == shift.from and queue.waiting.all(stay => stay.joined == at) { continue }

    // They go at once if another line needs them before they'd be done, or needs one of those who
    // are sitting out a pause. They're asked again at the next shift.
    pausing = staying + [Tie { line, until: min(call.at, shift.until) }]
    if can_spare(office, script, shifts, at, [Tie { line, until: call.done }])
        and can_spare(office, script, shifts, at, pausing) {
      staying = pausing
    }
  }

  staying.map(tie => tie.line)
}

// A clerk finishes with their visitor before they go, and no window opens until there's a clerk to
// sit at it. So nobody is ever at two windows at once.
fn change_toward(office: Office, shift: Shift, staying: [Line], at: Int) -> Step? {
  // A window closes only where there's a clerk too many, so never the last that a line should have.
  claim if result is some(step) and step.act is not :open(_) {
    step.act is :close(_) and office.queue(step.line).clerks() > shift.clerks[Int(step.line)]
  }

  // A window opens only where there's one too few, and only if a clerk is left over to sit at it.
  claim if result is some(step) and step.act is :open(_) {
    office.queue(step.line).clerks() < shift.clerks[Int(step.line)]
      and Line.all.sum(line => office.queue(line).clerks()) < shift.clerks.sum()
  }

  // And no further window opens while a line has nobody where the study had someone.
  claim if result is some(step) and step.act is :open(_) and office.queue(step.line).clerks() > 0 {
    every line: Line {
      if shift.in_study[Int(line)] == :open and shift.clerks[Int(line)] > 0 {
        office.queue(line).clerks() > 0
      }
    }
  }

  for line in Line.all {
    if staying.has(line) { continue }
    queue = office.queue(line)
    if queue.clerks() > shift.clerks[Int(line)]
        and queue.free_windows().max() is some((_, window)) {
      return Step { at, line, act: :close(window) }
    }
  }

  line = try shift.next_to_open(at_work(office))
  Step { at, line, act: :open(try office.queue(line).windows.find(:closed)) }
}
