// What difference a move makes. Both sides of a comparison are replays, so that whatever the replay
// gets wrong about the real day isn't put down to the move.
import ./office { Office }
import ./replay
import ./roster { Move, Period, Shift }
import ./script { Script }

// `saved` is the seconds of waiting that the move saves, which is negative if it makes things
// worse.
pub data Trial { move: Move, saved: Int }

pub fn with_move(script: Script, shifts: [Shift], move: Move, period: Period) -> Office {
  claim result.taps.filter(tap => tap.act is :join) == script.arrivals
  claim replay.follows(result, script)

  replay.run(script, roster.with_move(shifts, move, period))
}

// Tries every possible move. Those that need no extra clerk come first, and the best of them first.
pub fn try_moves(script: Script, shifts: [Shift], period: Period) -> List<Trial> {
  before = replay.run(script, shifts).total_wait()
  roster.possible_moves(shifts, period)
    .map(move => Trial {
      move,
      saved: before - with_move(script, shifts, move, period).total_wait(),
    })
    .sorted_by(trial => (trial.move.from is none, -trial.saved))
}

// What the move saves on another day like this one. Each seed gives a different day.
pub fn saved_on_other_day(
  script: Script,
  shifts: [Shift],
  move: Move,
  period: Period,
  seed: Int,
) -> Int {
  day = script.redrawn(seed)
  replay.run(day, shifts).total_wait() - with_move(day, shifts, move, period).total_wait()
}
