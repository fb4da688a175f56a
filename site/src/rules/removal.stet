// Takes a wrong tap out of a tally. A walkout who was seen is saved as a place in line, and taking
// out an earlier tap can put someone else in that place. So each is found again by their ticket.
import ./office { BadTap, Office }
import ./queue { Stay }
import ./tap { Tap }

// Fails if a later tap depends on this one, as a walkout who was seen does on their own arrival.
pub fn without(taps: [Tap], index: Int) -> List<Tap> {
  require 0 <= index < taps.size

  var as_tapped = Office(), corrected = Office()
  for position, tap in taps {
    if position != index {
      number = corrected.taps.size + 1
      again = retold(tap, as_tapped, corrected, taps, index)
        else fail BadTap { number, refusal: :nobody_there }
      corrected.record(again) catch refusal { fail BadTap { number, refusal } }
    }

    as_tapped.record(tap) catch refusal { fail BadTap { number: position + 1, refusal } }
  }

  corrected.taps
}

// The tap that says of `corrected` what `tap` said of `as_tapped`. If the person who was seen to
// give up is no longer in line by then, all that's known is that someone did.
fn retold(tap: Tap, as_tapped: Office, corrected: Office, taps: [Tap], index: Int) -> Tap? {
  :give_up(some(place)) = tap.act else return tap
  seen = try as_tapped.queue(tap.line).waiting.get(place)
  ticket = try ticket_without(seen, taps, index)
  Tap {
    ..tap,
    act: :give_up(corrected.queue(tap.line).waiting.find_where(stay => stay.ticket == ticket)),
  }
}

// A stay's ticket once the tap at `index` is gone, or none if that's the tap which began it.
fn ticket_without(stay: Stay, taps: [Tap], index: Int) -> Int? {
  if not taps[index].arrives_at(stay.line) { return stay.ticket }
  lost = taps[..index].count(tap => tap.arrives_at(stay.line))
  if stay.ticket == lost { return none }
  if stay.ticket > lost { stay.ticket - 1 } else { stay.ticket }
}

// Whether removing this tap would turn a walkout who was seen into an unidentified one.
pub fn loses_track(taps: [Tap], index: Int) -> Bool {
  rest = without(taps, index) catch _ { return false }
  seen_walkouts(rest) < seen_walkouts(taps[..index]) + seen_walkouts(taps[index + 1..])
}

fn seen_walkouts(taps: [Tap]) -> Int { taps.count(tap => tap.act is :give_up(some(_))) }
