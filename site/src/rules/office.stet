// The three lines together, as they're reconstructed from the taps. Visitors have no names. They're
// numbered as they come in, and followed from line to line by the order of each queue.
import ./estimates { Labeler }
import ./queue { Queue, Stay }
import ./tap { Line, Refusal, Second, Tap }

pub type Office {
  pub readonly now: Second = 0,
  pub readonly taps: List<Tap> = [],
  pub readonly visitors: Int = 0,
  pub readonly labeler: Labeler = Labeler(),
  queues: List<Queue> = [Queue(:reception), Queue(:cashier), Queue(:filing)],
} where queues.size == 3
  claim every queue in @queues { queue.now == @now }
  claim every line: Line { @queues[Int(line)].line == line }
  claim every queue in @queues {
    every stay in queue.waiting { @labeler.shared is none or stay.rests_on == @labeler.shared }
  }
  // Each line's counts are just what was tapped, so no tap is lost or counted twice.
  claim every line: Line {
    @queues[Int(line)].arrivals == @taps.count(tap => tap.arrives_at(line))
  }
  claim every line: Line {
    @queues[Int(line)].served.size
      == @taps.count(tap => tap.line == line and tap.act is :leave(_, _))
  }
  claim every line: Line {
    @queues[Int(line)].walkouts.size
      == @taps.count(tap => tap.line == line and tap.act is :give_up(_))
  }
  claim every line: Line {
    @queues[Int(line)].unidentified_walkouts.size
      == @taps.count(tap => tap.line == line and tap.act is :give_up(none))
  }
  claim every line: Line {
    @queues[Int(line)].busy() + @queues[Int(line)].served.size
      == @taps.count(tap => tap.line == line and tap.act is :reach(_) | :reach_from(_, _))
  }
  claim every line: Line {
    @queues[Int(line)].calls_out_of_turn
      == @taps.count(tap => tap.line == line and tap.act.is_out_of_turn())
  }
  // Each line's total waiting follows from the taps' times alone. Every arrival adds the time since
  // then, and every departure from the line takes it off again.
  claim every line: Line {
    @queues[Int(line)].area()
      == @now * @queues[Int(line)].waiting.size - @taps.sum(tap => growth(tap, line) * tap.at)
  }
  claim @visitors == @taps.count(tap => tap.act.is_join())

// What a tap does to the length of a line.
spec fn growth(tap: Tap, line: Line) -> Int {
  if tap.arrives_at(line) { return 1 }
  if tap.line == line and tap.act is :reach(_) | :reach_from(_, _) | :give_up(_) { -1 } else { 0 }
}

// `number` counts from 1.
pub data BadTap { number: Int, refusal: Refusal }

pub fn Office.new() -> Office { Office {} }

// Fails at the first tap that can't have happened.
pub fn Office.of(taps: [Tap]) -> Office {
  claim if succeeds { result.taps == taps }

  var office = Office()
  for index, tap in taps {
    office.record(tap) catch refusal { fail BadTap { number: index + 1, refusal } }
  }

  office
}

pub fn Office.queue(self, line: Line) -> read Queue { @queues[Int(line)] }

// A time that has already passed changes nothing.
pub fn Office.pass_until(edit self, until: Second) {
  claim @now == max(old @now, until) and @taps == old @taps and @visitors == old @visitors
  claim every line: Line { @queue(line).is_later_than((old self).queue(line)) }

  if until <= @now { return }
  @queues[0].pass_until(until)
  @queues[1].pass_until(until)
  @queues[2].pass_until(until)
  @now = until
}

// Whether the tap brings that visitor to the line, for that stop of their route.
pub spec fn Office.brings(self, tap: Tap, line: Line, visitor: Int, stop: Int) -> Bool {
  tap.arrives_at(line)
    and if tap.act is :leave(window, _) {
      @queue(tap.line).windows[window] is :serving(stay)
        and visitor == stay.visitor
        and stop == stay.earlier.size + 1
    } else {
      visitor == @visitors + 1 and stop == 0
    }
}

// Each line has the same people as before, and whoever the tap brings.
pub spec fn Office.has_moved_on(self, before: Office, tap: Tap) -> Bool {
  every line: Line {
    every visitor: Int {
      every stop: Int {
        @queue(line).visits(visitor, stop)
          == before.queue(line).visits(visitor, stop)
            + (if before.brings(tap, line, visitor, stop) { 1 } else { 0 })
      }
    }
  }
}

// Just whoever leaves a window is served, and they were there from the end of their wait until
// then.
pub spec fn Office.has_served(self, before: Office, tap: Tap) -> Bool {
  every line: Line {
    if tap.line == line and tap.act is :leave(window, _) {
      before.queue(line).windows[window] is :serving(stay)
        and @queue(line).served.last() is some(last)
        and identical(@queue(line).served, before.queue(line).served + [last])
        and last.is_for(stay.visitor, stay.earlier.size)
        and stay.joined + stay.waited + last.service == tap.at
    } else {
      identical(@queue(line).served, before.queue(line).served)
    }
  }
}

// Whoever arrives has priority just if they came in with it, or had it at the window that sent
// them.
spec fn Office.has_kept_priority(self, before: Office, tap: Tap) -> Bool {
  has_priority = match tap.act {
    :leave(window, _) =>
      before.queue(tap.line).windows[window] is :serving(sent) and sent.has_priority
    else => tap.act is :join_with_priority
  }

  every line: Line {
    if tap.arrives_at(line) {
      any stay in @queue(line).waiting {
        stay.ticket == before.queue(line).arrivals and stay.has_priority == has_priority
      }
    }
  }
}

// A window's usual tap takes nobody ahead of their turn, and a pick takes the person who was
// picked.
spec fn Office.has_called(self, before: Office, tap: Tap) -> Bool {
  queue = @queue(tap.line)
  match tap.act {
    :reach(window) => queue.windows[window] is :serving(called)
      and queue.waiting.all(stay => called.is_due_before(stay))
    :reach_from(window, place) => queue.windows[window] is :serving(called)
      and called.continues(before.queue(tap.line).waiting[place])
    else => true
  }
}

// Whether the tap could have happened, as the office stands.
pub spec fn Office.allows(self, tap: Tap) -> Bool {
  queue = @queue(tap.line)
  match tap.act {
    :join | :join_with_priority => true
    :reach(window) => queue.waiting.size > 0 and queue.windows[window] is :free(_)
    :reach_from(window, place) =>
      0 <= place < queue.waiting.size and queue.windows[window] is :free(_)
    :leave(window, _) => queue.windows[window] is :serving(_)
    :give_up(place) => 0 <= (place else 0) < queue.waiting.size
    :open(window) => queue.windows[window] is :closed
    :close(window) => queue.windows[window] is :free(_)
  }
}

// The clock moves on to the tap's time, even if the tap is then refused.
pub fn Office.record(edit self, tap: Tap) {
  claim @taps == if succeeds { old @taps + [tap] } else { old @taps }
  claim succeeds == (tap.at >= old @now and (old self).allows(tap))
  claim if succeeds { @has_moved_on(old self, tap) and @has_served(old self, tap) }

  if tap.at < @now { fail Refusal.out_of_order }
  @pass_until(tap.at)
  @apply(tap)
}

fn Office.apply(edit self, tap: Tap) {
  proved require tap.at == @now
  claim @taps == if succeeds { old @taps + [tap] } else { old @taps }
  claim succeeds == (old self).allows(tap)
  claim if succeeds { @has_moved_on(old self, tap) }
  claim if succeeds { @has_served(old self, tap) }
  claim if succeeds { @has_kept_priority(old self, tap) }
  claim if succeeds { @has_called(old self, tap) }
  claim if succeeds { estimates.has_labeled(self, old self, tap) }

  @labeler.prepare_for(tap, edit @queues)
  (here, rests_on) = (Int(tap.line), @labeler.shared)
  match tap.act {
    :join | :join_with_priority => {
      @visitors += 1
      @queues[here].join(
        @visitors,
        [],
        has_priority: tap.act is :join_with_priority,
        rests_on: rests_on,
      )
    }
    :reach(window) => @queues[here].reach(window)
    :reach_from(window, place) => @queues[here].reach(window, place: place)
    :leave(window, next) => {
      stay = @queues[here].leave(window)
      if next is some(line) {
        @queues[Int(line)].join(
          stay.visitor,
          stay.route(),
          has_priority: stay.has_priority,
          rests_on: rests_on,
        )
      }
    }
    :give_up(place) => @queues[here].give_up(place)
    :open(window) => @queues[here].open(window)
    :close(window) => @queues[here].close(window)
  }

  @taps.push(tap)
}

pub fn Office.total_wait(self) -> Int {
  @queues[0].total_wait() + @queues[1].total_wait() + @queues[2].total_wait()
}

pub fn Office.wait_while_closed(self) -> Int { @queues.sum(queue => queue.wait_while_closed()) }
pub fn Office.walkouts(self) -> Int { @queues.sum(queue => queue.walkouts.size) }
pub fn Office.calls_out_of_turn(self) -> Int { @queues.sum(queue => queue.calls_out_of_turn) }
pub fn Office.still_there(self) -> Int { @queues.sum(queue => queue.still_there()) }

pub fn Office.has_priority_visitors(self) -> Bool {
  @taps.any(tap => tap.act is :join_with_priority)
}

// The visitors who were served at their last window and went home.
pub fn Office.finished(self) -> Int { @taps.count(tap => tap.act is :leave(_, none)) }

// Every stay at every line, whether or not it's over.
pub fn Office.stays(self) -> List<Stay> {
  claim every line: Line {
    result.count(stay => stay.line == line) == @taps.count(tap => tap.arrives_at(line))
  }

  claim result.sum(stay => stay.waited) == @total_wait()

  @queues[0].stays() + @queues[1].stays() + @queues[2].stays()
}

// How the office stood at an earlier time.
pub fn Office.as_of(self, at: Second) -> Office {
  var earlier = Office.of(@taps[..@taps.partition_point(tap => tap.at <= at)]) catch _ {
    panic("these taps were accepted before")
  }

  earlier.pass_until(at)
  earlier
}
