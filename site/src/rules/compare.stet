// What difference a move makes. Both sides of a comparison are replays, so that they make the same
// assumptions.
import ./office { Office }
import ./replay
import ./roster { Move, Period, Shift }
import ./script { Script }
import ./tap { Line, Second, Tap }

// A move is tried on this many other days, and its saving may be luck unless it helps on most.
pub const other_day_count = 20
const days_to_help_on = 11

// All that the page says of how sure a move's difference is comes from its trial. Times are in
// seconds.
pub data Trial {
  move: Move,
  // The total waiting in the study, and in the replays with nobody moved and with the move.
  recorded_wait: Int,
  unmoved_wait: Int,
  moved_wait: Int,
  // How much more waiting there is at lines that have no clerk, which is negative if there's less.
  more_closed: Int,
  // How much more unknown time there is, likewise.
  more_unknown: Int,
  // What the move saves on each of the other days that have been tried so far.
  other_days: List<Int> = [],
} where recorded_wait >= 0 and moved_wait >= 0

fn Trial.new(
  move: Move,
  recorded_wait: Int,
  script: Script,
  unmoved: Office,
  moved: Office,
) -> Trial {
  Trial {
    move,
    recorded_wait,
    unmoved_wait: unmoved.total_wait(),
    moved_wait: moved.total_wait(),
    more_closed: moved.wait_while_closed() - unmoved.wait_while_closed(),
    more_unknown: unknown_time(moved, script) - unknown_time(unmoved, script),
  }
}

// A replay sends home those who were still there when the study stopped, once they finish that
// stay. This is their time from then to its end, which they might really have spent in another
// line.
fn unknown_time(replayed: Office, script: Script) -> Int {
  Line.all.sum(line => replayed.queue(line).served.sum(stay => {
    finished = stay.wait_ended() + stay.service
    if script.errand(stay).is_cut_short { replayed.now - finished } else { 0 }
  }))
}

// This is negative if the move makes things worse.
pub fn Trial.saved(self) -> Int { @unmoved_wait - @moved_wait }

pub fn Trial.has_tried_every_day(self) -> Bool { @other_days.size >= other_day_count }
pub fn Trial.days_helped(self) -> Int { @other_days.count(saved => saved > 0) }

// Only a saving has to wait for the other days.
pub fn Trial.is_being_checked(self) -> Bool { @saved() > 0 and not @has_tried_every_day() }

pub fn with_move(script: Script, shifts: [Shift], move: Move, period: Period) -> Office {
  claim result.taps.filter(tap => tap.act.is_join()) == script.arrivals
  claim replay.follows(result, script)

  replay.run(script, roster.with_move(shifts, move, period))
}

// Tries every possible move. Those that need no extra clerk come first, and the best of them first.
pub fn try_moves(
  script: Script,
  shifts: [Shift],
  period: Period,
  recorded_wait: Int,
) -> List<Trial> {
  unmoved = replay.run(script, shifts)
  roster.possible_moves(shifts, period)
    .map(
      move => Trial(move, recorded_wait, script, unmoved, with_move(script, shifts, move, period))
    )
    .sorted_by(trial => (trial.move.from is none, -trial.saved()))
}

// A reason not to rely on a move's difference.
pub type Doubt =
  | leaves_people_at_closed_line
  | misses_record
  | rests_on_unknown_time
  | opens_closed_line
  | may_be_luck

// Each thing that a replay may have wrong can account for half of the difference at most.
fn Trial.has(self, doubt: Doubt) -> Bool {
  saved = @saved()
  match doubt {
    :leaves_people_at_closed_line => 2 * @more_closed > saved.abs()
    :misses_record => saved != 0
      and (saved > @recorded_wait or 2 * (@unmoved_wait - @recorded_wait).abs() > saved.abs())
    :rests_on_unknown_time => saved > 0 and 2 * @more_unknown > saved
    :opens_closed_line => saved > 0 and 2 * -@more_closed > saved
    :may_be_luck => saved > 0 and @has_tried_every_day() and @days_helped() < days_to_help_on
  }
}

pub fn Trial.doubts(self) -> List<Doubt> { Doubt.all.filter(doubt => @has(doubt)) }

pub fn Trial.is_likely(self) -> Bool {
  spec saved = @unmoved_wait - @moved_wait
  spec helps_most_days = @other_days.size >= 20 and @other_days.count(day => day > 0) >= 11

  // No move is likely to save more waiting than there was.
  claim if result { saved <= @recorded_wait }

  // A move that likely helps beats the real day too, and one that likely hurts is worse than it.
  claim if result and saved > 0 { @moved_wait < @recorded_wait }
  claim if result and saved < 0 { @moved_wait > @recorded_wait }

  // A move that likely helps would keep half of its saving, even if all of the unknown time that it
  // adds was spent waiting.
  claim if result and saved > 0 { 2 * (@unmoved_wait - (@moved_wait + @more_unknown)) >= saved }

  // A move that likely helps has been tried on all twenty other days, and helps on most of them.
  claim if result and saved > 0 { helps_most_days }

  // Waiting at closed lines accounts for half of a likely saving at most, whichever way it changes,
  // and adds no more than half of any other likely difference. So a likely loss would be a loss
  // without it, and a move that likely changes nothing adds none.
  claim if result and saved > 0 { 2 * @more_closed.abs() <= saved }
  claim if result { 2 * @more_closed <= saved.abs() }

  // A replay that matches the record is believed, if the difference passes the other checks.
  claim if @unmoved_wait == @recorded_wait and 2 * @more_closed <= saved.abs() {
    if saved <= 0 or (2 * max(@more_unknown, -@more_closed) <= saved and helps_most_days) { result }
  }

  not @is_being_checked() and @doubts().is_empty()
}

// What moves save on other days like the study's, as far as they've been tried. Each day has the
// service times that its number draws.
pub type TriedDays {
  // These say which study it is. Keeping its script in a page's var would make replays twice as
  // slow.
  taps: List<Tap>,
  until: Second,
  period: Period,
  // Each day's total waiting with nobody moved, which all of the moves share.
  unmoved_waits: List<Int> = [],
  savings: Map<Move, List<Int>> = Map(),
}

pub fn TriedDays.new(office: Office, period: Period) -> TriedDays {
  TriedDays { taps: office.taps, until: office.now, period }
}

// They say nothing of a move in any other study or period.
pub fn TriedDays.are_for(self, office: Office, period: Period) -> Bool {
  @period == period and @until == office.now and @taps == office.taps
}

// Runs just one replay toward the move's next day, so that the page is never held up for long. The
// script and the shifts are the study's.
pub fn TriedDays.work_on(edit self, move: Move, script: Script, shifts: [Shift]) {
  edit saved = @savings.get_or_insert(move, [])
  number = saved.size
  redrawn = script.redrawn(number)
  if @unmoved_waits.get(number) is some(unmoved_wait) {
    saved.push(unmoved_wait - with_move(redrawn, shifts, move, @period).total_wait())
  } else {
    @unmoved_waits.push(replay.run(redrawn, shifts).total_wait())
  }
}

pub fn Trial.with_days(self, tried: TriedDays) -> Trial {
  Trial { ..self, other_days: tried.savings.get(@move) else [] }
}
