// One line and its windows. The claims on Queue are the study's rules, and nothing outside this
// file can change a Queue.
import ./estimates { Guess }
import ./tap { Line, Refusal, Second, WindowIndex, max_windows }

// One visitor's time in one line. Its durations are in seconds, and grow until the stay is over.
pub data Stay {
  visitor: Int,
  line: Line,
  // The lines that this visitor had already been through, in order.
  earlier: List<Line>,
  has_priority: Bool,
  // How many people had joined this line before them.
  ticket: Int,
  joined: Second,
  waited: Int = 0,
  // The last part of the wait, when they were next to be called and their window was already free.
  pause: Int = 0,
  service: Int = 0,
  // The guess that makes the wait an estimate, if there is one. estimates.stet has the rule.
  rests_on: Guess?,
}

// No two stays have the same visitor and the same number of earlier lines.
pub fn Stay.id(self) -> (Int, Int) { (@visitor, @earlier.size) }

// The lines that the visitor has been through, up to and including this one.
pub fn Stay.route(self) -> List<Line> { @earlier + [@line] }

pub fn Stay.wait_ended(self) -> Int { @joined + @waited }

pub fn Stay.is_estimate(self) -> Bool { @rests_on is not none }

// The wait isn't passed off as exact if it was under way at one of these times.
spec fn Stay.is_labeled_for(self, walkouts: [Second]) -> Bool {
  @is_estimate() or every at in walkouts { not @joined < at < @joined + @waited }
}

pub spec fn Stay.is_for(self, visitor: Int, stop: Int) -> Bool {
  @visitor == visitor and @earlier.size == stop
}

// Those with priority come first, and each group is in the order that it joined.
pub spec fn Stay.is_due_before(self, other: Stay) -> Bool {
  if @has_priority == other.has_priority { @ticket < other.ticket } else { @has_priority }
}

// Only its durations have changed.
pub spec fn Stay.continues(self, before: Stay) -> Bool {
  identical(self, Stay { ..before, waited: @waited, pause: @pause, service: @service })
}

pub type Window = closed | free(since: Second) | serving(Stay)

pub fn Window.waited(self) -> Int {
  if self is :serving(stay) { stay.waited } else { 0 }
}

// A stretch of time in which nothing was tapped, and how the line stood during it.
pub data Span {
  from: Second,
  until: Second,
  arrivals: Int,
  waiting: Int,
  busy: Int,
  idle: Int,
  was_cleared: Bool,
}

pub fn Span.seconds(self) -> Int { @until - @from }

pub type Queue {
  pub readonly line: Line,
  pub readonly now: Second = 0,
  pub readonly arrivals: Int = 0,
  // The front of the line comes first.
  pub readonly waiting: List<Stay> = [],
  pub readonly windows: List<Window> = List.filled(max_windows, Window.closed),
  pub readonly served: List<Stay> = [],
  pub readonly walkouts: List<Stay> = [],
  pub readonly spans: List<Span> = [],
  // The times at which someone gave up, and nobody saw who it was.
  pub readonly unidentified_walkouts: List<Second> = [],
  // When the person at the front got there, or when someone was last called from behind them.
  pub readonly front_since: Second = 0,
  // Whether nobody was waiting, the last time that a window closed.
  pub readonly was_cleared: Bool = false,
  pub readonly calls_out_of_turn: Int = 0,
  // Those of them that took someone without priority, while someone with it waited.
  pub readonly calls_past_priority: Int = 0,
} where windows.size == max_windows
  // Arrivals equal those served, those who left and those still there.
  claim @arrivals
    == @served.size
      + @walkouts.size
      + @waiting.size
      + @windows.count(window => window is :serving(_))
  // The individual waits add up to the total from the queue lengths, even if some are estimates.
  claim @spans.sum(span => span.waiting * span.seconds())
    == @waiting.sum(stay => stay.waited)
      + @windows.sum(window => window.waited())
      + @served.sum(stay => stay.waited)
      + @walkouts.sum(stay => stay.waited)
  // Nobody's wait is passed off as exact if someone unidentified left the line during it.
  claim every stay in @waiting {
    stay.wait_ended() == @now
      and (stay.is_estimate() or every at in @unidentified_walkouts { at <= stay.joined })
  }
  claim @unidentified_walkouts.is_empty() or @walkouts.any(stay => stay.is_estimate())
  claim every window in @windows {
    if window is :serving(stay) {
      stay.wait_ended() <= @now and stay.is_labeled_for(@unidentified_walkouts)
    }
  }
  claim every stay in @served {
    stay.wait_ended() <= @now and stay.is_labeled_for(@unidentified_walkouts)
  }
  claim every stay in @walkouts {
    stay.wait_ended() <= @now and stay.is_labeled_for(@unidentified_walkouts)
  }
  claim every at in @unidentified_walkouts { at <= @now }
  // Time at a window is counted from the end of the wait.
  claim every stay in @waiting { stay.service == 0 }
  claim every window in @windows {
    if window is :serving(stay) { stay.joined + stay.waited + stay.service == @now }
  }
  // The line always stands in the order in which it's due to be called.
  claim every behind in 0..@waiting.size {
    every ahead in 0..behind { @waiting[ahead].is_due_before(@waiting[behind]) }
  }
  claim every stay in @waiting { stay.ticket < @arrivals }
  claim 0 <= @calls_past_priority <= @calls_out_of_turn
  claim every method except [reach] {
    @calls_out_of_turn == old @calls_out_of_turn
      and @calls_past_priority == old @calls_past_priority
  }
  // Every stay is at this line.
  claim @has_only(stay => stay.line == @line)
  claim every method { @line == old @line }
  // Nobody is lost, copied or swapped for someone else.
  claim every method except [join] {
    every visitor: Int {
      every stop: Int { @visits(visitor, stop) == old @visits(visitor, stop) }
    }
  }
  // A wait's label is given as it begins, and only `label_waiting` changes it.
  claim every method except [join, label_waiting] {
    every ticket: Int {
      every label: Guess? { @labeled(ticket, label) == old @labeled(ticket, label) }
    }
  }
  // A stay that's over is never changed or dropped.
  claim every method {
    (old @served).size <= @served.size and identical(@served[..(old @served).size], old @served)
  }
  claim every method {
    (old @walkouts).size <= @walkouts.size
      and identical(@walkouts[..(old @walkouts).size], old @walkouts)
  }
  // The spans account for all of the time so far.
  claim @spans.sum(span => span.seconds()) == @now

pub fn Queue.new(line: Line) -> Queue { Queue { line } }

// Whether that's true of every stay, over or not.
pub spec fn Queue.has_only(self, is_so: fn(Stay) -> Bool) -> Bool {
  @waiting.all(is_so)
    and @windows.all(
      window => window is not :serving(_) or (window is :serving(stay) and is_so(stay))
    )
    and @served.all(is_so)
    and @walkouts.all(is_so)
}

// How many of its stays are that visitor's, at that stop of their route. Stops count from 0.
pub spec fn Queue.visits(self, visitor: Int, stop: Int) -> Int {
  opaque

  claim result >= 0

  @waiting.count(stay => stay.is_for(visitor, stop))
    + @windows.count(window => window is :serving(stay) and stay.is_for(visitor, stop))
    + @served.count(stay => stay.is_for(visitor, stop))
    + @walkouts.count(stay => stay.is_for(visitor, stop))
}

// How many of its stays have that ticket and that label.
pub spec fn Queue.labeled(self, ticket: Int, label: Guess?) -> Int {
  opaque

  @waiting.count(stay => stay.ticket == ticket and stay.rests_on == label)
    + @windows.count(
      window => window is :serving(stay) and stay.ticket == ticket and stay.rests_on == label
    )
    + @served.count(stay => stay.ticket == ticket and stay.rests_on == label)
    + @walkouts.count(stay => stay.ticket == ticket and stay.rests_on == label)
}

// How many would, if everyone in line were labeled with `guess`.
pub spec fn Queue.relabeled(self, guess: Guess, ticket: Int, label: Guess?) -> Int {
  opaque

  @labeled(ticket, label)
    - @waiting.count(stay => stay.ticket == ticket and stay.rests_on == label)
    + (if label == guess { @waiting.count(stay => stay.ticket == ticket) } else { 0 })
}

pub fn Queue.busy(self) -> Int { @windows.count(window => window is :serving(_)) }
pub fn Queue.idle(self) -> Int { @windows.count(window => window is :free(_)) }
pub fn Queue.clerks(self) -> Int { @busy() + @idle() }
pub fn Queue.still_there(self) -> Int { @waiting.size + @busy() }

// Each free window, after the time that it came free.
pub fn Queue.free_windows(self) -> List<(Second, WindowIndex)> {
  var found = List<(Second, WindowIndex)>()
  for index, window in @windows {
    if window is :free(since) { found.push((since, index)) }
  }

  found
}

pub fn Queue.at_windows(self) -> List<Stay> {
  claim result.size == @busy()
  claim every stay in result { stay.line == @line }
  claim result.sum(stay => stay.waited) == @windows.sum(window => window.waited())

  var found = List<Stay>()
  for window in @windows {
    if window is :serving(stay) { found.push(stay) }
  }

  found
}

pub fn Queue.stays(self) -> List<Stay> {
  claim result.size == @arrivals
  claim every stay in result { stay.line == @line }
  claim result.sum(stay => stay.waited) == @total_wait()

  @served + @walkouts + @at_windows() + @waiting
}

// Total waiting is each recorded queue length times how long it lasted. It doesn't ask who was who.
pub fn Queue.total_wait(self) -> Int {
  claim result == @area()

  @spans.sum(span => span.waiting * span.seconds())
}

// The part of the total in which the line had no clerk.
pub fn Queue.wait_while_closed(self) -> Int {
  @spans.sum(span => if span.busy + span.idle == 0 { span.waiting * span.seconds() } else { 0 })
}

// The area under the queue length, in a proof's numbers, which can't overflow.
pub spec fn Queue.area(self) -> Int { @spans.sum(span => span.waiting * span.seconds()) }

pub fn Queue.span_until(self, until: Second) -> Span {
  Span {
    from: @now,
    until,
    arrivals: @arrivals,
    waiting: @waiting.size,
    busy: @busy(),
    idle: @idle(),
    was_cleared: @was_cleared,
  }
}

// The same people are here, and the same ones are at the same windows.
pub spec fn Queue.is_later_than(self, earlier: Queue) -> Bool {
  identical(@served, earlier.served)
    and @busy() == earlier.busy()
    and (every visitor: Int {
      every stop: Int { @visits(visitor, stop) == earlier.visits(visitor, stop) }
    })
    and every index, window in earlier.windows {
      if window is :serving(before) {
        @windows[index] is :serving(stay)
          and stay.continues(before)
          and stay.waited == before.waited
      } else {
        @windows[index] == window
      }
    }
}

pub fn Queue.pass_until(edit self, until: Second) {
  require until >= @now
  claim @now == until
  claim @area() == old @area() + old @waiting.size * (until - old @now)
  claim @waiting.size == old @waiting.size
  claim every place, stay in @waiting { stay.continues((old @waiting)[place]) }
  claim @is_later_than(old self)

  seconds = until - @now
  if seconds == 0 { return }
  @spans.push(@span_until(until))
  for edit stay in @waiting { stay.waited += seconds }

  // Between them, the individual waits have grown by just the area of the new span.
  prove @waiting.sum(stay => stay.waited)
    == (old @waiting).sum(stay => stay.waited) + @waiting.size * seconds

  for edit window in @windows {
    if edit window is :serving(stay) { stay.service += seconds }
  }

  @now = until
}

// How many of those in line have priority, which is also the place of the first who hasn't.
fn Queue.priority_count(self) -> Int {
  claim result == @waiting.count(stay => stay.has_priority)
  claim every place, stay in @waiting { stay.has_priority == (place < result) }

  @waiting.partition_point(stay => stay.has_priority)
}

pub fn Queue.join(
  edit self,
  visitor: Int,
  take earlier: List<Line>,
  has_priority: Bool = false,
  rests_on: Guess? = none,
) {
  spec behind = if has_priority {
    (old @waiting).count(stay => stay.has_priority)
  } else {
    old @waiting.size
  }

  claim @waiting.size == old @waiting.size + 1
  claim identical(@waiting[..behind], (old @waiting)[..behind])
  claim identical(@waiting[behind + 1..], (old @waiting)[behind..])
  claim @waiting[behind].ticket == old @arrivals and @waiting[behind].rests_on == rests_on
  claim @waiting[behind].visitor == visitor and @waiting[behind].has_priority == has_priority

  // Nobody at a window is interrupted.
  claim identical(@windows, old @windows)
  claim every who: Int {
    every stop: Int {
      @visits(who, stop)
        == old @visits(who, stop)
          + (if who == visitor and stop == (old earlier).size { 1 } else { 0 })
    }
  }

  claim every ticket: Int {
    every label: Guess? {
      @labeled(ticket, label)
        == old @labeled(ticket, label)
          + (if ticket == old @arrivals and label == rests_on { 1 } else { 0 })
    }
  }

  place = if has_priority { @priority_count() } else { @waiting.size }
  if place == 0 { @front_since = @now }
  @waiting.insert(place, Stay {
    visitor,
    line: @line,
    earlier,
    has_priority,
    ticket: @arrivals,
    joined: @now,
    rests_on,
  })

  @arrivals += 1
}

// Whoever is at `place` steps up to a free window. Unless that's the front, it's a call out of
// turn.
pub fn Queue.reach(edit self, window: WindowIndex, place: Int = 0) {
  claim if succeeds { @busy() == old @busy() + 1 }
  claim succeeds == (0 <= place < old @waiting.size and old @windows[window] is :free(_))
  claim if fails {
    identical(self, old self)
  } else {
    identical(@waiting, (old @waiting)[..place] + (old @waiting)[place + 1..])
  }

  claim if succeeds {
    @windows[window] is :serving(called) and called.continues((old @waiting)[place])
  }

  // A call is counted as out of turn just if it leaves someone behind who was due first.
  claim if succeeds {
    is_early = @waiting.any(stay => stay.is_due_before((old @waiting)[place]))
    @calls_out_of_turn == old @calls_out_of_turn + (if is_early { 1 } else { 0 })
  }

  claim if succeeds {
    passes = not (old @waiting)[place].has_priority and @waiting.any(stay => stay.has_priority)
    @calls_past_priority == old @calls_past_priority + (if passes { 1 } else { 0 })
  }

  if not 0 <= place < @waiting.size { fail Refusal.nobody_there }
  :free(since) = @windows[window] else fail Refusal.window_not_free
  if place > 0 { @calls_out_of_turn += 1 }
  if @waiting[0].has_priority and not @waiting[place].has_priority { @calls_past_priority += 1 }
  stay = @waiting.remove(place)
  pause = @now - max(max(since, @front_since), stay.joined)
  @windows[window] = :serving(Stay { ..stay, pause })
  @front_since = @now
}

pub fn Queue.leave(edit self, window: WindowIndex) -> Stay {
  claim succeeds == (old @windows[window] is :serving(_))
  claim if fails { identical(self, old self) } else { old @windows[window] == :serving(result) }
  claim if succeeds {
    identical(@served, old @served + [result]) and @busy() == old @busy() - 1
  }

  :serving(stay) = copy @windows[window] else fail Refusal.window_not_serving
  @served.push(stay)
  @windows[window] = :free(@now)
  stay
}

// The middle of those without priority, or of the whole line if all have it.
fn Queue.likeliest_leaver(self) -> Int {
  ahead = @priority_count()
  if ahead == @waiting.size { ahead / 2 } else { ahead + (@waiting.size - ahead) / 2 }
}

// If nobody saw who left, it's guessed. That may be wrong, so everyone in line is labeled first.
pub fn Queue.give_up(edit self, place: Int?) {
  proved require place is not none or @waiting.all(stay => stay.is_estimate())
  claim succeeds == (0 <= (place else 0) < old @waiting.size)
  claim if fails { identical(self, old self) }
  claim if succeeds { @walkouts.size == old @walkouts.size + 1 }
  claim if place is not none { @unidentified_walkouts == old @unidentified_walkouts }
  claim if succeeds and place is some(seen) {
    identical(@walkouts, old @walkouts + [(old @waiting)[seen]])
      and identical(@waiting, (old @waiting)[..seen] + (old @waiting)[seen + 1..])
  }

  claim if succeeds and place is none {
    @unidentified_walkouts == old @unidentified_walkouts + [@now]
  }

  claim if succeeds and place is none {
    @waiting.all(stay => stay.is_estimate()) and @walkouts[@walkouts.size - 1].is_estimate()
  }

  // The guess is halfway from the first without priority, or else the front, to the end.
  claim if succeeds and place is none {
    first = (old @waiting).find_where(stay => not stay.has_priority) else 0
    @walkouts[@walkouts.size - 1].ticket == (old @waiting)[(first + old @waiting.size) / 2].ticket
  }

  // The guess is someone with priority only if there's nobody else.
  claim if succeeds and place is none {
    @walkouts[@walkouts.size - 1].has_priority == (old @waiting).all(stay => stay.has_priority)
  }

  leaver = place else @likeliest_leaver()
  if not 0 <= leaver < @waiting.size { fail Refusal.nobody_there }
  if place is none { @unidentified_walkouts.push(@now) }
  @walkouts.push(@waiting.remove(leaver))
  if leaver == 0 { @front_since = @now }
}

// Whether the line holds people both with priority and without.
pub fn Queue.is_mixed(self) -> Bool { 0 < @priority_count() < @waiting.size }

// Every wait that's under way becomes an estimate.
pub fn Queue.label_waiting(edit self, guess: Guess) {
  claim identical(self, Queue { ..old self, waiting: @waiting })
  claim @waiting.size == old @waiting.size
  claim every place, stay in @waiting {
    identical(stay, Stay { ..(old @waiting)[place], rests_on: guess })
  }

  claim every ticket: Int {
    every label: Guess? {
      @labeled(ticket, label) == (old self).relabeled(guess, ticket, label)
    }
  }

  for edit stay in @waiting { stay.rests_on = guess }
}

pub fn Queue.open(edit self, window: WindowIndex) {
  claim @busy() == old @busy()
  claim succeeds == (old @windows[window] == :closed)
  claim if fails { identical(self, old self) } else { @windows[window] == :free(@now) }
  claim every other, was in old @windows { other == window or @windows[other] == was }

  if @windows[window] != :closed { fail Refusal.window_not_closed }
  @windows[window] = :free(@now)
}

// A window can't close on someone who is being served.
pub fn Queue.close(edit self, window: WindowIndex) {
  claim @busy() == old @busy()
  claim succeeds == (old @windows[window] is :free(_))
  claim if fails { identical(self, old self) } else { @windows[window] == :closed }
  claim if succeeds { @was_cleared == @waiting.is_empty() }
  claim every other, was in old @windows { other == window or @windows[other] == was }

  if @windows[window] is not :free(_) { fail Refusal.window_not_free }
  @windows[window] = :closed
  @was_cleared = @waiting.is_empty()
}
