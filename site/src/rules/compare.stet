// What difference a move makes. Both sides of a comparison are replays, so that they make the same
// assumptions.
import ./office { Office }
import ./replay
import ./roster { Move, Period, Shift }
import ./script { Script }

// `saved` is the seconds of waiting that the move saves, which is negative if it makes things
// worse. All that the page says of how sure that is comes from `is_likely`.
pub data Trial { move: Move, saved: Int, is_likely: Bool }

// `recorded` is the study's total waiting.
fn Trial.new(move: Move, recorded: Int, before: Office, after: Office) -> Trial {
  (without, with_it) = (before.total_wait(), after.total_wait())
  Trial {
    move,
    saved: without - with_it,
    is_likely: is_likely(recorded, without, with_it, more_while_closed(before, after)),
  }
}

pub fn with_move(script: Script, shifts: [Shift], move: Move, period: Period) -> Office {
  claim result.taps.filter(tap => tap.act.is_join()) == script.arrivals
  claim replay.follows(result, script)

  replay.run(script, roster.with_move(shifts, move, period))
}

// Tries every possible move. Those that need no extra clerk come first, and the best of them first.
pub fn try_moves(script: Script, shifts: [Shift], period: Period, recorded: Int) -> List<Trial> {
  before = replay.run(script, shifts)
  roster.possible_moves(shifts, period)
    .map(move => Trial(move, recorded, before, with_move(script, shifts, move, period)))
    .sorted_by(trial => (trial.move.from is none, -trial.saved))
}

// How much more waiting there is at lines that have no clerk, which is negative if there's less.
pub fn more_while_closed(before: Office, after: Office) -> Int {
  after.wait_while_closed() - before.wait_while_closed()
}

// Whether a move's difference can be relied on, given the total waiting that was recorded, that of
// the replays without and with the move, and how much more of it the move has at closed lines.
fn is_likely(recorded: Int, before: Int, after: Int, more_closed: Int) -> Bool {
  require recorded >= 0 and after >= 0

  // No move is likely to save more waiting than there was.
  claim if result { before - after <= recorded }

  // A move that likely helps beats the real day too, and one that likely hurts is worse than it.
  claim if result and after < before { after < recorded }
  claim if result and after > before { after > recorded }

  // A move that likely hurts would still hurt without the added waiting at closed lines, and one
  // that likely changes nothing adds none.
  claim if result and after > before { after - more_closed > before }
  claim if result and after == before { more_closed <= 0 }

  // A replay that matches the record is believed, just if closed lines are half of it at most.
  claim if result { 2 * more_closed <= (before - after).abs() }
  claim if before == recorded and 2 * more_closed <= (before - after).abs() { result }

  not misses_record(recorded, before, after)
    and not rests_on_closed_lines(before - after, more_closed)
}

// The gap between the replay and the record may account for half of the difference at most.
pub fn misses_record(recorded: Int, before: Int, after: Int) -> Bool {
  saved = before - after
  saved != 0 and (saved > recorded or 2 * (before - recorded).abs() > saved.abs())
}

pub fn rests_on_closed_lines(saved: Int, more_closed: Int) -> Bool { 2 * more_closed > saved.abs() }

// What the move saves on another day like this one. Each seed gives a different day.
pub fn saved_on_other_day(
  script: Script,
  shifts: [Shift],
  move: Move,
  period: Period,
  seed: Int,
) -> Int {
  day = script.redrawn(seed)
  replay.run(day, shifts).total_wait() - with_move(day, shifts, move, period).total_wait()
}
