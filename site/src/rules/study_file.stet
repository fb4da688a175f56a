// A study as a file, to keep or to send to someone.
import json
import ./office { Office }
import ./study { Study }

// A very busy day takes about an eighth of this.
pub const max_bytes = 2_000_000

pub data Unreadable { reason: Text }

// A tally that's still running is written as it stands, as if it had ended now.
pub fn write(kept: Study, now: Moment) -> Text {
  json.encode(Study { ..kept, ended: kept.length(now) })
}

pub fn read(text: Str) -> Study {
  found = json.try_decode<Study>(text) else fail Unreadable { reason: "it isn't a saved study" }
  _ = Office.of(found.taps) catch bad {
    fail Unreadable { reason: "tap {bad.number} can't have happened, as {bad.refusal.reason}" }
  }

  Study { ..found, ended: max(found.ended else 0, found.last_tap_at()) }
}
