// How a tally keeps time on a device whose clock may be set back. Every time here is in
// milliseconds since the tally started.
import json { Json }

// Two clocks never quite agree, so a gap up to this isn't worth saving or warning of.
const jitter_ms = 250

// What a tally has to remember of the device's clock, to carry on after a reload.
pub data Adjustment { set_back_ms: Int = 0, may_miss_time: Bool = false }
pub Adjustment is Json

pub data Reading { ms: Int, adjustment: Adjustment }

// `on_device` is the time by the device's clock. `counted` is the page's last reading plus the time
// that it has counted since, or none if it has only just opened. The page can't count while the
// device sleeps, so whichever clock is ahead is believed.
pub fn read(saved: Adjustment, on_device: Int, counted: Int?, last_tap: Int) -> Reading {
  // No time that the page has counted is lost, wherever the device's clock is set.
  claim if counted is some(least) { result.ms >= least } else { result.ms >= last_tap }

  // Time with the page closed or the device asleep counts too, and none is made up.
  claim result.ms >= on_device + saved.set_back_ms
  claim result.ms == on_device + saved.set_back_ms or result.ms == (counted else last_tap)

  // A reload, or another tab, would carry on from here to within a quarter of a second.
  claim 0 <= result.ms - (on_device + result.adjustment.set_back_ms) <= 250

  // It warns for good, just if the page opens to a clock that's behind the last tap.
  claim result.adjustment.may_miss_time
    == (saved.may_miss_time or (counted is none and on_device + saved.set_back_ms < last_tap - 250))

  adjusted = on_device + saved.set_back_ms
  ms = max(adjusted, counted else last_tap)
  if ms - adjusted <= jitter_ms { return Reading { ms, adjustment: saved } }
  Reading {
    ms,
    adjustment: Adjustment {
      set_back_ms: ms - on_device,
      may_miss_time: saved.may_miss_time or counted is none,
    },
  }
}
