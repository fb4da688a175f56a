// The time that each running tally goes by, which is the device's until that's set back.
import storage
import ./rules/study { Study }
import ./rules/timekeeping { Adjustment }

// The device's two clocks. They're behind a port so that a test can set the time.
pub port DeviceClock {
  now() -> Moment

  // This one can't be set, but it starts over at a reload, and may stop while the device sleeps.
  steady_ms() -> Int
}

pub data BrowserClock {}

pub BrowserClock is DeviceClock {
  fn now(self) -> Moment { Clock.now() }
  fn steady_ms(self) -> Int { Clock.monotonic_micros() / 1000 }
}

// These are kept apart from the studies, so that a tab which only watches never saves over a tap.
// Browsers already have them under this key, so it can't be renamed.
live adjustments = storage.slot<Map<Text, Adjustment>>("clock-corrections", Map())

// Each tally's time when this page last read it, and the steady clock's then, in milliseconds.
var last_read = Map<Text, (Int, Int)>()

pub fn may_miss_time(id: Str) -> Bool { @adjustments.value.get(id)?.may_miss_time else false }

pub fn forget(id: Str) {
  if @adjustments.value.has(id) { @adjustments.change(all => _ = all.swap_remove(id)) }
}

// What the device's clock would say, if it had never been set back during this study.
pub fn now_for(id: Str, kept: Study) -> Moment {
  (now, steady) = (DeviceClock.now(), DeviceClock.steady_ms())
  if kept.ended is not none { return now }
  on_device = (now - kept.started).ms()
  counted = @last_read.get(id).map(((ms, then)) => ms + steady - then)
  last_tap = kept.last_tap_at() * 1000

  saved = @adjustments.value.get(id) else Adjustment {}
  var reading = timekeeping.read(saved, on_device, counted, last_tap)
  if reading.adjustment != saved {
    // Another tab may have just made up for it, so this starts over from the newest.
    reading = @adjustments.change(all => {
      newest = timekeeping.read(all.get(id) else Adjustment {}, on_device, counted, last_tap)
      all[id] = newest.adjustment
      newest
    })
  }

  @last_read[id] = (reading.ms, steady)
  kept.started + 1ms * reading.ms
}
