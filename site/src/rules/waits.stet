// What one line's record says about its waits and its idle windows.
import ./estimates
import ./office { Office }
import ./queue { Queue }
import ./tap { Line }

// A length of time that depends on who was who, and so may only be an estimate.
pub data Figure { seconds: Int, is_estimate: Bool }

// A line's figure is an estimate just if any of its waits is, as after any unidentified walkout
// there.
spec fn Figure.is_labeled_for(self, queue: Queue) -> Bool {
  @is_estimate == queue.stays().any(stay => stay.is_estimate())
    and (@is_estimate or queue.unidentified_walkouts.is_empty())
}

pub fn median(numbers: [Int]) -> Int? {
  if numbers.is_empty() { return none }
  in_order = numbers.sorted()
  (in_order[(in_order.size - 1) / 2] + in_order[in_order.size / 2]) / 2
}

// This is exact, since it needs only the queue lengths and the number of arrivals.
pub fn average_wait(queue: Queue) -> Int? {
  if queue.arrivals == 0 { none } else { queue.total_wait() / queue.arrivals }
}

// Some of a line's arrivals, and their total waiting.
pub data Group { arrivals: Int, waited: Int }

pub fn Group.average_wait(self) -> Int? {
  if @arrivals == 0 { none } else { @waited / @arrivals }
}

pub data ByPriority { with_it: Group, without: Group }

pub fn by_priority(queue: Queue) -> ByPriority {
  claim result.with_it.waited + result.without.waited == queue.total_wait()
  claim result.with_it.arrivals + result.without.arrivals == queue.arrivals
  claim result.with_it.arrivals == queue.stays().count(stay => stay.has_priority)
  claim result.with_it.waited
    == queue.stays().sum(stay => if stay.has_priority { stay.waited } else { 0 })

  var with_it = Group { arrivals: 0, waited: 0 }, without = Group { arrivals: 0, waited: 0 }
  stays = queue.stays()
  for index, stay in stays {
    invariant with_it.waited + without.waited == stays[..index].sum(it => it.waited)

    edit group = if stay.has_priority { with_it } else { without }
    group.arrivals += 1
    group.waited += stay.waited
  }

  ByPriority { with_it, without }
}

pub fn total_with_priority(office: Office) -> Int {
  Line.all.sum(line => by_priority(office.queue(line)).with_it.waited)
}

// This counts only the people who reached a window.
pub fn median_wait(queue: Queue) -> Figure? {
  claim (result is none) == (queue.served.size + queue.busy() == 0)
  claim if result is some(figure) { figure.is_labeled_for(queue) }

  seconds = try median((queue.served + queue.at_windows()).map(stay => stay.waited))
  Figure { seconds, is_estimate: estimates.marks_line(queue) }
}

// This counts everyone, including those who gave up or are still waiting.
pub fn longest_wait(queue: Queue) -> Figure? {
  claim (result is none) == (queue.arrivals == 0)
  claim if result is some(figure) { figure.is_labeled_for(queue) }

  seconds = try queue.stays().map(stay => stay.waited).max()
  Figure { seconds, is_estimate: estimates.marks_line(queue) }
}

pub fn longest_queue(queue: Queue) -> Int {
  max(queue.spans.map(span => span.waiting).max() else 0, queue.waiting.size)
}

// How a line's windows spent the time that they were open. Two windows for a minute make 120
// seconds. `idle_while_needed` is the part of `idle` when people were waiting in another line.
pub data WindowTime { busy: Int = 0, idle: Int = 0, idle_while_needed: Int = 0 }

pub fn window_time(office: Office, line: Line) -> WindowTime {
  var time = WindowTime {}
  for index, span in office.queue(line).spans {
    time.busy += span.busy * span.seconds()
    time.idle += span.idle * span.seconds()
    if is_needed_elsewhere(office, line, index) {
      time.idle_while_needed += span.idle * span.seconds()
    }
  }

  time
}

// The lines share one clock, so their spans line up.
pub fn is_needed_elsewhere(office: Office, line: Line, span_index: Int) -> Bool {
  Line.all.any(other => other != line and office.queue(other).spans[span_index].waiting > 0)
}
