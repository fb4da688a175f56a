// Takes a wrong tap out of a tally. A walkout who was seen, or someone called out of turn, is saved
// as a place in line, and taking out an earlier tap can put someone else in that place. So each is
// found again by their ticket.
import ./office { BadTap, Office }
import ./queue { Stay }
import ./tap { Tap }

// Fails if a later tap depends on this one, as a walkout who was seen does on their own arrival.
pub fn without(taps: [Tap], index: Int) -> List<Tap> {
  require 0 <= index < taps.size

  // Every other tap stays, with its time and its line.
  claim if succeeds {
    result.size == taps.size - 1 and every position, tap in result {
      is_retelling(tap, taps[if position < index { position } else { position + 1 }])
    }
  }

  var as_tapped = Office(), corrected = Office()
  for position, tap in taps {
    invariant corrected.taps.size == if position <= index { position } else { position - 1 }

    if position != index {
      number = corrected.taps.size + 1
      again = retold(tap, as_tapped, corrected, taps, index)
        else fail BadTap { number, refusal: :nobody_there }
      corrected.record(again) catch refusal { fail BadTap { number, refusal } }
    }

    as_tapped.record(tap) catch refusal { fail BadTap { number: position + 1, refusal } }
  }

  corrected.taps
}

// It's the same tap, except perhaps for the place of the person whom it picks.
pub spec fn is_retelling(again: Tap, tap: Tap) -> Bool {
  again.at == tap.at and again.line == tap.line and match tap.act {
    :give_up(some(_)) => again.act is :give_up(_)
    :reach_from(window, _) => again.act is :reach_from(same, _) and same == window
    else => again.act == tap.act
  }
}

// The tap that says of `corrected` what `tap` said of `as_tapped`. If the person who was seen to
// give up is no longer in line by then, all that's known is that someone did. A call has no such
// fallback.
fn retold(tap: Tap, as_tapped: Office, corrected: Office, taps: [Tap], index: Int) -> Tap? {
  claim if result is some(again) { is_retelling(again, tap) }

  // A walkout is pinned on nobody but the same person, and is unidentified only if they're gone.
  claim if tap.act is :give_up(some(place)) and result is some(again) {
    ticket = ticket_without(as_tapped.queue(tap.line).waiting[place], taps, index)
    waiting = corrected.queue(tap.line).waiting
    if again.act is :give_up(some(found)) {
      0 <= found < waiting.size and ticket == waiting[found].ticket
    } else {
      waiting.all(stay => ticket != stay.ticket)
    }
  }

  // A call stays with the same person, and is refused just if they're gone.
  claim if tap.act is :reach_from(_, place)
      and as_tapped.queue(tap.line).waiting.get(place) is some(called) {
    ticket = ticket_without(called, taps, index)
    waiting = corrected.queue(tap.line).waiting
    if result is some(again) {
      again.act is :reach_from(_, found)
        and 0 <= found < waiting.size
        and ticket == waiting[found].ticket
    } else {
      waiting.all(stay => ticket != stay.ticket)
    }
  }

  place = match tap.act {
    :give_up(some(picked)) | :reach_from(_, picked) => picked
    else => return tap
  }

  seen = try as_tapped.queue(tap.line).waiting.get(place)
  ticket = try ticket_without(seen, taps, index)
  new_place = corrected.queue(tap.line).waiting.find_where(stay => stay.ticket == ticket)
  if tap.act is :reach_from(window, _) {
    Tap { ..tap, act: :reach_from(window, try new_place) }
  } else {
    Tap { ..tap, act: :give_up(new_place) }
  }
}

// A stay's ticket once the tap at `index` is gone, or none if that's the tap which began it.
fn ticket_without(stay: Stay, taps: [Tap], index: Int) -> Int? {
  if not taps[index].arrives_at(stay.line) { return stay.ticket }
  lost = taps[..index].count(tap => tap.arrives_at(stay.line))
  if stay.ticket == lost { return none }
  if stay.ticket > lost { stay.ticket - 1 } else { stay.ticket }
}

// Whether removing this tap would turn a walkout who was seen into an unidentified one.
pub fn loses_track(taps: [Tap], index: Int) -> Bool {
  rest = without(taps, index) catch _ { return false }
  seen_walkouts(rest) < seen_walkouts(taps[..index]) + seen_walkouts(taps[index + 1..])
}

fn seen_walkouts(taps: [Tap]) -> Int { taps.count(tap => tap.act is :give_up(some(_))) }
