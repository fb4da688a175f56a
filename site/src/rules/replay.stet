// Acts out a script under a roster. A replay only proposes taps, and an Office records them as it
// would the observer's, so a replay keeps the same rules and is measured in the same way.
import ./office { Office }
import ./roster { Shift }
import ./script { Script }
import ./staffing
import ./step { Step, add_departures, add_walkouts, next_call }
import ./tap { Act, Line, Tap }

pub fn run(script: Script, shifts: [Shift]) -> Office {
  require script.arrivals.all(tap => tap.act.is_join())
  require script.starts_right()

  // The same people come in, at the same times, to the same lines and with the same priority.
  claim result.taps.filter(tap => tap.act.is_join()) == script.arrivals
  claim follows(result, script)

  // Every call takes the front of its line.
  claim result.calls_out_of_turn() == 0

  var office = Office()
  for index, arrival in script.arrivals {
    invariant follows(office, script) and office.visitors == index
    invariant office.taps.filter(tap => tap.act.is_join()) == script.arrivals[..index]

    work_until(edit office, script, shifts, arrival.at)
    act_out(edit office, script, arrival)
  }

  work_until(edit office, script, shifts, script.until)
  office.pass_until(script.until)
  office
}

// Every stay is at the line that its visitor's route has at that stop, and whoever was served took
// their own time over it, and then joined the next line if they had one. Nobody is called out of
// turn.
pub spec fn follows(office: Office, script: Script) -> Bool {
  every line: Line {
    office.queue(line).calls_out_of_turn == 0
      and (every visitor: Int {
        every stop: Int {
          office.queue(line).visits(visitor, stop) <= 0
            or script.errand_at(visitor, stop)?.line == line
        }
      })
      and every stay in office.queue(line).served {
        script.errand_at(stay.visitor, stay.earlier.size)?.service == stay.service
          and if script.errand_at(stay.visitor, stay.earlier.size + 1) is some(next) {
            office.queue(next.line).visits(stay.visitor, stay.earlier.size + 1) > 0
          }
      }
  }
}

// Someone leaves a window just when their errand is done, for the next line on their route.
spec fn is_scripted(office: Office, script: Script, at: Int, line: Line, act: Act) -> Bool {
  match act {
    :join | :join_with_priority => script.errand_at(office.visitors + 1, 0)?.line == line
    :leave(window, next) => office.queue(line).windows[window] is :serving(stay)
      and script.errand_at(stay.visitor, stay.earlier.size) is some(errand)
      and at == stay.joined + stay.waited + errand.service
      and next == script.errand_at(stay.visitor, stay.earlier.size + 1)?.line
    :reach_from(_, _) => false
    else => true
  }
}

fn act_out(edit office: Office, script: Script, tap: Tap) {
  proved require follows(office, script) and is_scripted(office, script, tap.at, tap.line, tap.act)
  claim follows(office, script)
  claim office.taps == old office.taps + [tap]

  office.record(tap) catch _ { panic("a replay only proposes what's possible") }
}

fn work_until(edit office: Office, script: Script, shifts: [Shift], until: Int) {
  proved require follows(office, script)
  claim follows(office, script) and office.visitors == old office.visitors
  claim office.taps.filter(tap => tap.act.is_join())
    == old office.taps.filter(tap => tap.act.is_join())

  loop {
    next = next_step(office, script, shifts) else return
    if next.at > until { return }
    act_out(edit office, script, Tap { at: next.at, line: next.line, act: next.act })
  }
}

// Of the steps in one second, a change of staff comes first, and the rest as they're listed.
fn next_step(office: Office, script: Script, shifts: [Shift]) -> Step? {
  claim if result is some(step) { is_scripted(office, script, step.at, step.line, step.act) }

  var steps = List<Step>()
  for line in Line.all {
    invariant steps.all(step => is_scripted(office, script, step.at, step.line, step.act))

    add_departures(edit steps, line, office.queue(line), script)
  }

  for line in Line.all {
    invariant steps.all(step => is_scripted(office, script, step.at, step.line, step.act))

    if next_call(office.queue(line), script) is some(call)
        and staffing.can_call(office, script, shifts, line, call) {
      steps.push(Step { at: call.at, line, act: :reach(call.window) })
    }

    add_walkouts(edit steps, line, office.queue(line), script)
  }

  first = steps.min_by(step => step.at)
  staffing.next_change(office, script, shifts, first?.at else script.until) else first
}
