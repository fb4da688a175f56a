// A study as it's saved: its taps, and the clock that they're counted from.
import json { Json }
import time
import ./correction { Correction, corrected, is_corrected }
import ./office { Office }
import ./tap { Act, Line, Second, Tap }

pub type Name = Text where 1 <= it.char_count() <= 80, "must be 1 to 80 characters"

// The office's own clock is kept, so that a study reads the same wherever it's opened.
pub type UtcOffset = Int where -1440 <= it <= 1440

pub data Study {
  name: Name,
  started: Moment,
  utc_offset_minutes: UtcOffset,
  taps: List<Tap>,
  ended: Second? = none,
}

pub Study is Json { is_saved = true }

pub data HasEnded {}

// `windows` has the number that are open at each line.
pub fn start(name: Name, now: Moment, utc_offset_minutes: UtcOffset, windows: [Int]) -> Study {
  var taps = List<Tap>()
  for line in Line.all {
    for window in 0..windows[Int(line)] { taps.push(Tap { at: 0, line, act: :open(window) }) }
  }

  Study { name, started: now, utc_offset_minutes, taps }
}

pub fn Study.last_tap_at(self) -> Second { @taps.last()?.at else 0 }

// The study's time, or none once it's over. A device's clock can be set back, but this never goes
// back past a tap.
pub fn Study.running_at(self, now: Moment) -> Second? {
  claim if result is some(at) { @ended is none and at >= @last_tap_at() }
  claim every elapsed in @last_tap_at()..=tap.seconds_in_a_day {
    if @ended is none and elapsed * 1000 <= (now - @started).ms() < (elapsed + 1) * 1000 {
      result is some(at) and at == elapsed
    }
  }

  if @ended is not none { return none }
  Second.of(max((now - @started).ms() / 1000, @last_tap_at()))
}

// A study that was left running for over a day is taken to have ended at its last tap.
pub fn Study.length(self, now: Moment) -> Second {
  @running_at(now) else max(@ended else 0, @last_tap_at())
}

pub fn Study.add(edit self, line: Line, act: Act, now: Moment) {
  claim if fails { identical(self, old self) }
  claim if succeeds {
    (old self).running_at(now) is some(at) and @taps == old @taps + [Tap { at, line, act }]
  }

  @append(Tap { at: @running_at(now) else fail HasEnded {}, line, act })
}

pub fn Study.append(edit self, tap: Tap) {
  claim @taps == if succeeds { old @taps + [tap] } else { old @taps }

  if @ended is not none { fail HasEnded {} }
  _ = Office.of(@taps + [tap])
  @taps.push(tap)
}

// Fails if a later tap depends on the one at `index`.
pub fn Study.correct(edit self, index: Int, correction: Correction) {
  claim if fails {
    identical(self, old self)
  } else {
    is_corrected(@taps, old @taps, index, correction)
  }

  claim identical(self, Study { ..old self, taps: @taps })

  // A change adds no tap, drops none, and moves none in time.
  claim if correction is :change(_) {
    @taps.size == old @taps.size
      and every position, was in old @taps { @taps[position].at == was.at }
  }

  @taps = corrected(@taps, index, correction)
}

// The windows that were open at the start are taps too, but they weren't the observer's.
pub fn Study.first_observed(self) -> Int {
  @taps.find_where(tap => tap.at > 0 or tap.act is not :open(_)) else @taps.size
}

pub fn Study.day(self) -> time.Date { time.date(@started + 1m * @utc_offset_minutes) }

// The office's time of day when the study started, in seconds after midnight.
pub fn Study.start_of_day(self) -> Int {
  (@started.ms().floor_div(1000) + @utc_offset_minutes * 60).floor_mod(tap.seconds_in_a_day)
}
