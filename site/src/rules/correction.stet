// Takes a wrong tap out of a tally, or changes where it sent someone. A walkout who was seen, or
// someone called out of turn, is saved as a place in line, and correcting an earlier tap can put
// someone else in that place. So each is found again by their ticket.
import ./office { BadTap, Office }
import ./queue { Stay }
import ./tap { Line, Tap }

// Only a tap for leaving a window can be changed. It then sends its person to `next`, or else home.
pub type Correction = remove | change(next: Line?)

// The taps that take the wrong one's place.
pub fn Correction.in_place_of(self, wrong: Tap) -> List<Tap> {
  :change(next) = self else return []
  :leave(window, _) = wrong.act else panic("only someone who left a window was sent")
  [Tap { ..wrong, act: :leave(window, next) }]
}

// Fails if a later tap depends on the one at `index`, as a walkout who was seen does on their own
// arrival.
pub fn corrected(taps: [Tap], index: Int, correction: Correction) -> List<Tap> {
  require 0 <= index < taps.size
  claim if succeeds { is_corrected(result, taps, index, correction) }

  instead = correction.in_place_of(taps[index])
  var as_tapped = Office.of(taps[..index])
  var mended = copy as_tapped
  renumbering = Renumbering(as_tapped, taps[index], instead)

  record(edit as_tapped, taps[index])
  for position, tap in instead {
    invariant mended.taps == taps[..index] + instead[..position]

    record(edit mended, tap)
  }

  later = taps[index + 1..]
  for position, tap in later {
    invariant mended.taps.size == index + instead.size + position
    invariant every done in 0..position {
      is_retelling(mended.taps[index + instead.size + done], later[done])
    }

    again = retold(tap, as_tapped, mended, renumbering)
      else fail BadTap { number: mended.taps.size + 1, refusal: :nobody_there }

    record(edit mended, again)
    record(edit as_tapped, tap)
  }

  mended.taps
}

fn record(edit office: Office, tap: Tap) {
  claim if succeeds { office.taps == old office.taps + [tap] }

  office.record(tap) catch refusal { fail BadTap { number: office.taps.size + 1, refusal } }
}

// The tap at `index` is gone, or leaves the same window for `next`. Every other tap stays, with its
// time and its line.
pub spec fn is_corrected(after: [Tap], before: [Tap], index: Int, correction: Correction) -> Bool {
  match correction {
    :remove => after.size == before.size - 1 and every position, tap in after {
      is_retelling(tap, before[if position < index { position } else { position + 1 }])
    }
    :change(next) => after.size == before.size and every position, tap in after {
      was = before[position]
      if position == index {
        was.act is :leave(window, _) and tap == Tap { ..was, act: :leave(window, next) }
      } else {
        is_retelling(tap, was)
      }
    }
  }
}

// It's the same tap, except perhaps for the place of the person whom it picks.
spec fn is_retelling(again: Tap, tap: Tap) -> Bool {
  again.at == tap.at and again.line == tap.line and match tap.act {
    :give_up(some(_)) => again.act is :give_up(_)
    :reach_from(window, _) => again.act is :reach_from(same, _) and same == window
    else => again.act == tap.act
  }
}

// The tap that says of `mended` what `tap` said of `as_tapped`. If the person who was seen to
// give up is no longer in line by then, all that's known is that someone did. A call has no such
// fallback.
fn retold(tap: Tap, as_tapped: Office, mended: Office, renumbering: Renumbering) -> Tap? {
  claim if result is some(again) { is_retelling(again, tap) }

  // A walkout is pinned on nobody but the same person, and is unidentified only if they're gone.
  claim if tap.act is :give_up(some(place)) and result is some(again) {
    ticket = renumbering.ticket_of(as_tapped.queue(tap.line).waiting[place])
    waiting = mended.queue(tap.line).waiting
    if again.act is :give_up(some(found)) {
      0 <= found < waiting.size and ticket == waiting[found].ticket
    } else {
      waiting.all(stay => ticket != stay.ticket)
    }
  }

  // A call stays with the same person, and is refused just if they're gone.
  claim if tap.act is :reach_from(_, place)
      and as_tapped.queue(tap.line).waiting.get(place) is some(called) {
    ticket = renumbering.ticket_of(called)
    waiting = mended.queue(tap.line).waiting
    if result is some(again) {
      again.act is :reach_from(_, found)
        and 0 <= found < waiting.size
        and ticket == waiting[found].ticket
    } else {
      waiting.all(stay => ticket != stay.ticket)
    }
  }

  place = match tap.act {
    :give_up(some(picked)) | :reach_from(_, picked) => picked
    else => return tap
  }

  seen = try as_tapped.queue(tap.line).waiting.get(place)
  ticket = try renumbering.ticket_of(seen)
  new_place = mended.queue(tap.line).waiting.find_where(stay => stay.ticket == ticket)
  if tap.act is :reach_from(window, _) {
    Tap { ..tap, act: :reach_from(window, try new_place) }
  } else {
    Tap { ..tap, act: :give_up(new_place) }
  }
}

// What a correction does to the tickets at each line. `earlier` has the number who had arrived
// before the wrong tap, and `gained` is 1 if the correction brings someone, or -1 if it takes
// someone away.
data Renumbering { earlier: List<Int>, gained: List<Int> }

fn Renumbering.new(before: Office, wrong: Tap, instead: [Tap]) -> Renumbering {
  Renumbering {
    earlier: Line.all.map(line => before.queue(line).arrivals),
    gained: Line.all.map(line => arrivals(instead, line) - arrivals([wrong], line)),
  }
}

fn arrivals(taps: [Tap], line: Line) -> Int { taps.count(tap => tap.arrives_at(line)) }

// A stay's ticket after the correction, or none if it undoes their arrival.
fn Renumbering.ticket_of(self, stay: Stay) -> Int? {
  (earlier, gained) = (@earlier[Int(stay.line)], @gained[Int(stay.line)])
  if stay.ticket < earlier { return stay.ticket }
  if stay.ticket == earlier and gained < 0 { none } else { stay.ticket + gained }
}

// Whether the correction would turn a walkout who was seen into an unidentified one.
pub fn loses_track(taps: [Tap], index: Int, correction: Correction) -> Bool {
  after = corrected(taps, index, correction) catch _ { return false }
  seen_walkouts(after) < seen_walkouts(taps[..index]) + seen_walkouts(taps[index + 1..])
}

fn seen_walkouts(taps: [Tap]) -> Int { taps.count(tap => tap.act is :give_up(some(_))) }
