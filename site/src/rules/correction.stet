// Takes a wrong tap out of a tally, or changes where it sent someone. A walkout who was seen, or
// someone called out of turn, is saved as a place in line, and correcting an earlier tap can put
// someone else in that place. So each is found again by their ticket.
import ./office { BadTap, Office }
import ./queue { Stay }
import ./tap { Line, Tap }

// Fails if a later tap depends on this one, as a walkout who was seen does on their own arrival.
pub fn without(taps: [Tap], index: Int) -> List<Tap> {
  require 0 <= index < taps.size

  // Every other tap stays, with its time and its line.
  claim if succeeds {
    result.size == taps.size - 1 and every position, tap in result {
      is_retelling(tap, taps[if position < index { position } else { position + 1 }])
    }
  }

  replaced(taps, index, none)
}

// The tap at `index` sends its person to `next`, or else home. Fails as `without` does.
pub fn redirected(taps: [Tap], index: Int, next: Line?) -> List<Tap> {
  require 0 <= index < taps.size
  claim if succeeds { is_redirection(result, taps, index, next) }

  :leave(window, _) = taps[index].act else panic("only someone who left a window was sent")
  replaced(taps, index, Tap { ..taps[index], act: :leave(window, next) })
}

// The tap at `index` leaves the same window for `next`, and every other says what it did.
pub spec fn is_redirection(changed: [Tap], taps: [Tap], index: Int, next: Line?) -> Bool {
  changed.size == taps.size and every position, tap in changed {
    was = taps[position]
    if position == index {
      was.act is :leave(window, _) and tap == Tap { ..was, act: :leave(window, next) }
    } else {
      is_retelling(tap, was)
    }
  }
}

// The tap at `index` gives way to `instead`, or to nothing.
fn replaced(taps: [Tap], index: Int, instead: Tap?) -> List<Tap> {
  require 0 <= index < taps.size
  claim if succeeds and instead is none {
    result.size == taps.size - 1 and every position, tap in result {
      is_retelling(tap, taps[if position < index { position } else { position + 1 }])
    }
  }

  claim if succeeds and instead is not none {
    result.size == taps.size and every position, tap in result {
      if position == index { instead == tap } else { is_retelling(tap, taps[position]) }
    }
  }

  earlier = Line.all.map(line => taps[..index].count(tap => tap.arrives_at(line)))
  change = Change { was: taps[index], instead, earlier }
  var as_tapped = Office(), corrected = Office()
  for position, tap in taps {
    invariant corrected.taps.size
      == if position <= index or instead is not none { position } else { position - 1 }

    if position != index or instead is not none {
      number = corrected.taps.size + 1
      told = if position == index { instead } else { retold(tap, as_tapped, corrected, change) }
      again = told else fail BadTap { number, refusal: :nobody_there }
      corrected.record(again) catch refusal { fail BadTap { number, refusal } }
    }

    as_tapped.record(tap) catch refusal { fail BadTap { number: position + 1, refusal } }
  }

  corrected.taps
}

// It's the same tap, except perhaps for the place of the person whom it picks.
pub spec fn is_retelling(again: Tap, tap: Tap) -> Bool {
  again.at == tap.at and again.line == tap.line and match tap.act {
    :give_up(some(_)) => again.act is :give_up(_)
    :reach_from(window, _) => again.act is :reach_from(same, _) and same == window
    else => again.act == tap.act
  }
}

// The tap that says of `corrected` what `tap` said of `as_tapped`. If the person who was seen to
// give up is no longer in line by then, all that's known is that someone did. A call has no such
// fallback.
fn retold(tap: Tap, as_tapped: Office, corrected: Office, change: Change) -> Tap? {
  claim if result is some(again) { is_retelling(again, tap) }

  // A walkout is pinned on nobody but the same person, and is unidentified only if they're gone.
  claim if tap.act is :give_up(some(place)) and result is some(again) {
    ticket = change.ticket_of(as_tapped.queue(tap.line).waiting[place])
    waiting = corrected.queue(tap.line).waiting
    if again.act is :give_up(some(found)) {
      0 <= found < waiting.size and ticket == waiting[found].ticket
    } else {
      waiting.all(stay => ticket != stay.ticket)
    }
  }

  // A call stays with the same person, and is refused just if they're gone.
  claim if tap.act is :reach_from(_, place)
      and as_tapped.queue(tap.line).waiting.get(place) is some(called) {
    ticket = change.ticket_of(called)
    waiting = corrected.queue(tap.line).waiting
    if result is some(again) {
      again.act is :reach_from(_, found)
        and 0 <= found < waiting.size
        and ticket == waiting[found].ticket
    } else {
      waiting.all(stay => ticket != stay.ticket)
    }
  }

  place = match tap.act {
    :give_up(some(picked)) | :reach_from(_, picked) => picked
    else => return tap
  }

  seen = try as_tapped.queue(tap.line).waiting.get(place)
  ticket = try change.ticket_of(seen)
  new_place = corrected.queue(tap.line).waiting.find_where(stay => stay.ticket == ticket)
  if tap.act is :reach_from(window, _) {
    Tap { ..tap, act: :reach_from(window, try new_place) }
  } else {
    Tap { ..tap, act: :give_up(new_place) }
  }
}

// `earlier` has the number who had arrived at each line before the tap that gives way.
data Change { was: Tap, instead: Tap?, earlier: List<Int> }

// A stay's ticket after the change, or none if it undoes their arrival.
fn Change.ticket_of(self, stay: Stay) -> Int? {
  now_arrives = @instead is some(tap) and tap.arrives_at(stay.line)
  if now_arrives == @was.arrives_at(stay.line) { return stay.ticket }
  earlier = @earlier[Int(stay.line)]
  if stay.ticket < earlier { return stay.ticket }
  if now_arrives { return stay.ticket + 1 }
  if stay.ticket == earlier { none } else { stay.ticket - 1 }
}

// Whether removing this tap would turn a walkout who was seen into an unidentified one.
pub fn loses_track(taps: [Tap], index: Int) -> Bool {
  rest = without(taps, index) catch _ { return false }
  seen_walkouts(rest) < seen_walkouts(taps[..index]) + seen_walkouts(taps[index + 1..])
}

// Whether this change would.
pub fn redirect_loses_track(taps: [Tap], index: Int, next: Line?) -> Bool {
  changed = redirected(taps, index, next) catch _ { return false }
  seen_walkouts(changed) < seen_walkouts(taps)
}

fn seen_walkouts(taps: [Tap]) -> Int { taps.count(tap => tap.act is :give_up(some(_))) }
