// The shapes of the charts. Their points are in seconds and people, and the browser scales them.
import ./rules/office { Office }
import ./rules/queue { Queue, Span }
import ./rules/tap { Line }
import ./rules/waits

pub type Curve = List<(Int, Int)>

// A line's spans, and then one of no length for the taps that were made in the latest second.
pub fn history(queue: Queue) -> List<Span> { queue.spans + [queue.span_until(queue.now)] }

// A staircase that has a corner only where its level changes.
fn staircase(spans: [Span], level_of: fn(Int, Span) -> Int) -> Curve {
  var corners: Curve = [(0, 0)], level = 0
  for index, span in spans {
    next = level_of(index, span)
    if next == level { continue }
    if span.from > 0 { corners.push((span.from, level)) }
    corners.push((span.from, next))
    level = next
  }

  corners + [(spans.last()?.until else 0, level)]
}

pub fn arrivals(queue: Queue) -> Curve { staircase(history(queue), (_, span) => span.arrivals) }

// People depart from a line by reaching a window or by giving up.
pub fn departures(queue: Queue) -> Curve {
  staircase(history(queue), (_, span) => span.arrivals - span.waiting)
}

pub fn waiting(queue: Queue) -> Curve { staircase(history(queue), (_, span) => span.waiting) }
pub fn busy_windows(queue: Queue) -> Curve { staircase(queue.spans, (_, span) => span.busy) }

pub fn open_windows(queue: Queue) -> Curve {
  staircase(queue.spans, (_, span) => span.busy + span.idle)
}

// The busy windows, and also the idle ones whenever people are waiting in another line.
pub fn needed_windows(office: Office, line: Line) -> Curve {
  staircase(office.queue(line).spans, (index, span) => {
    span.busy + (if waits.is_needed_elsewhere(office, line, index) { span.idle } else { 0 })
  })
}

// Where each walkout falls on the curve of departures.
pub fn walkouts(queue: Queue) -> List<(Int, Int)> {
  queue.walkouts.map(stay => {
    span = span_at(queue, stay.wait_ended())
    (span.from, span.arrivals - span.waiting)
  })
}

pub fn span_at(queue: Queue, at: Int) -> Span {
  queue.spans.get(queue.spans.partition_point(span => span.until <= at))
    else queue.span_until(queue.now)
}

pub fn points(curve: [(Int, Int)]) -> Text { curve.map(((at, count)) => "{at},{count}").join(" ") }
pub fn area_between(upper: Curve, lower: Curve) -> Text { points(upper + lower.reversed()) }
pub fn area_under(curve: Curve) -> Text { points(curve + [(curve.last()?.0 else 0, 0)]) }

// The top of an axis that has room for `count`, and can be halved into whole numbers.
pub fn round_top(count: Int) -> Int {
  step = if count <= 20 { 2 } else if count <= 200 { 20 } else { 100 }
  max(count, 1).ceil_div(step) * step
}

// Up to five round times of day, as seconds from the study's start.
pub fn time_ticks(start_of_day: Int, length: Int) -> List<Int> {
  step = 60
    * ([1, 2, 5, 10, 15, 30, 60, 120, 180].first_where(minutes => length < minutes * 300) else 360)
  var ticks = List<Int>(), at = (-start_of_day).floor_mod(step)
  while at <= length {
    ticks.push(at)
    at += step
  }

  ticks
}
