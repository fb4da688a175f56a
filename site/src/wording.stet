// How times and figures are put into words.
import ./rules/tap { Act, Tap, seconds_in_a_day }
import ./rules/waits { Figure }

// From an hour up, this rounds to the nearest minute.
pub fn duration(seconds: Int) -> Text {
  if seconds < 60 { return "{seconds} s" }
  if seconds < 3600 { return in_two_units(seconds, "min", "s") }
  in_two_units((seconds + 30) / 60, "h", "min")
}

fn in_two_units(count: Int, large: Str, small: Str) -> Text {
  if count % 60 == 0 { "{count / 60} {large}" } else { "{count / 60} {large} {count % 60} {small}" }
}

// Every figure that may be an estimate is written by this, so that they're all marked alike.
pub fn marked(text: Str, is_estimate: Bool) -> Text {
  if is_estimate { "≈ {text}" } else { text }
}

pub fn figure(value: Figure?) -> Text {
  known = value else return "–"
  marked(duration(known.seconds), known.is_estimate)
}

pub fn saving(seconds: Int) -> Text {
  if seconds == 0 { return "no change" }
  if seconds > 0 { "saves {duration(seconds)}" } else { "adds {duration(-seconds)}" }
}

pub fn doubtful_saving(seconds: Int) -> Text {
  if seconds == 0 { return "might change nothing" }
  if seconds > 0 { "might save {duration(seconds)}" } else { "might add {duration(-seconds)}" }
}

// The time of day, from the seconds after midnight.
pub fn clock(seconds: Int) -> Text {
  "{(seconds % seconds_in_a_day / 3600).zero_pad(2)}:{(seconds / 60 % 60).zero_pad(2)}"
}

pub fn exact_clock(seconds: Int) -> Text { "{clock(seconds)}:{(seconds % 60).zero_pad(2)}" }

// Time as a stopwatch shows it.
pub fn stopwatch(seconds: Int) -> Text {
  rest = (seconds % 60).zero_pad(2)
  if seconds < 3600 {
    "{seconds / 60}:{rest}"
  } else {
    "{seconds / 3600}:{(seconds / 60 % 60).zero_pad(2)}:{rest}"
  }
}

pub fn percent(part: Int, whole: Int) -> Text {
  if whole == 0 { "0%" } else { "{(part * 200 + whole) / (whole * 2)}%" }
}

// `place` has 0 at the front.
pub fn person(place: Int, has_priority: Bool) -> Text {
  if has_priority { "number {place + 1} in line (priority)" } else { "number {place + 1} in line" }
}

pub fn act(done: Act) -> Text {
  match done {
    :join => "Someone joined"
    :join_with_priority => "Someone joined with priority"
    :reach(window) => "Reached window {window + 1}"
    :reach_from(window, 0) => "Number 1 in line reached window {window + 1}"
    :reach_from(window, place) => "Number {place + 1} called out of turn to window {window + 1}"
    :leave(window, some(next)) => "Left window {window + 1}, sent to {next.label}"
    :leave(window, none) => "Left window {window + 1}, done"
    :give_up(some(place)) => "Number {place + 1} in line gave up"
    :give_up(none) => "Someone unidentified gave up"
    :open(window) => "Window {window + 1} opened"
    :close(window) => "Window {window + 1} closed"
  }
}

// `later` is the tap that a change would leave without its person.
pub fn why_unchanged(later: Tap, start_of_day: Int) -> Text {
  place = "at {later.line.label} at {exact_clock(start_of_day + later.at)}"
  reason = match later.act {
    :reach(_) => "the call {place} would find nobody in line"
    :reach_from(_, _) => "the person who was picked for a window {place} wouldn't be in that line"
    :give_up(_) => "the person who gave up {place} wouldn't be in that line"
    else => panic("no other tap depends on who is in a line")
  }

  "That tap can't be changed, because {reason}."
}

expect [0, 59, 60, 61, 3599].map(duration) == ["0 s", "59 s", "1 min", "1 min 1 s", "59 min 59 s"]
expect [3600, 3629, 3630, 7190, 90_000].map(duration) == ["1 h", "1 h", "1 h 1 min", "2 h", "25 h"]
expect figure(Figure { seconds: 90, is_estimate: true }) == "≈ 1 min 30 s" and figure(none) == "–"
expect exact_clock(8 * 3600 + 65) == "08:01:05" and clock(25 * 3600) == "01:00"
expect percent(1, 3) == "33%" and percent(2, 3) == "67%" and percent(0, 0) == "0%"
expect [5, 754, 3725].map(stopwatch) == ["0:05", "12:34", "1:02:05"]
expect [90, 0, -5].map(saving) == ["saves 1 min 30 s", "no change", "adds 5 s"]

expect [60, 0, -5].map(doubtful_saving)
  == ["might save 1 min", "might change nothing", "might add 5 s"]
