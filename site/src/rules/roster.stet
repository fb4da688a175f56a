// How many clerks each line had and when, and what moving one of them does to that.
import ./office { Office }
import ./tap { Line, Second, max_windows }

// The number of open windows at each line, in the order of `Line.all`.
pub type Clerks = [Int; 3]

// Whether a line had a clerk in the study, which a move doesn't change. A cleared line had none,
// and was empty when its last window closed.
pub type Standing = open | cleared | closed

pub data Shift { from: Second, until: Second, clerks: Clerks, in_study: [Standing; 3] }

pub fn Shift.new(from: Second, until: Second, clerks: Clerks) -> Shift {
  var in_study = [Standing.closed; 3]
  for line in Line.all {
    if clerks[Int(line)] > 0 { in_study[Int(line)] = :open }
  }

  Shift { from, until, clerks, in_study }
}

// `from` is none for an extra clerk, who comes from the back office.
pub data Move { from: Line?, to: Line }

// The part of the study in which the clerk is moved.
pub data Period { from: Second, until: Second }

pub fn recorded(office: Office) -> List<Shift> {
  claim every shift in result {
    every line: Line {
      (shift.in_study[Int(line)] == :open) == (shift.clerks[Int(line)] > 0)
    }
  }

  var shifts = List<Shift>()
  for index, span in office.queue(:reception).spans {
    var clerks: Clerks = [0; 3]
    for line in Line.all {
      there = office.queue(line).spans[index]
      clerks[Int(line)] = there.busy + there.idle
    }

    var shift = Shift(span.from, span.until, clerks)
    for line in Line.all {
      if clerks[Int(line)] == 0 and office.queue(line).spans[index].was_cleared {
        shift.in_study[Int(line)] = :cleared
      }
    }

    if edit shifts.last() is some(last)
        and last.clerks == clerks
        and last.in_study == shift.in_study {
      last.until = span.until
    } else {
      shifts.push(shift)
    }
  }

  shifts
}

// A clerk only moves if they leave a colleague behind, and there's a window for them to move to.
pub fn Move.is_possible(self, clerks: Clerks) -> Bool {
  if clerks[Int(@to)] >= max_windows { return false }
  from = @from else return true
  from != @to and clerks[Int(from)] >= 2
}

pub fn Move.apply(self, clerks: Clerks) -> Clerks {
  claim if @is_possible(clerks) {
    result[Int(@to)] == clerks[Int(@to)] + 1
  } else {
    result == clerks
  }

  claim every line: Line {
    line == @to or @from == line or result[Int(line)] == clerks[Int(line)]
  }

  // A move from one line to another takes on no clerk and loses none.
  claim if @from is not none {
    result[0] + result[1] + result[2] == clerks[0] + clerks[1] + clerks[2]
  }

  // No line that had a clerk is left without one.
  claim every line: Line {
    if clerks[Int(line)] > 0 { result[Int(line)] > 0 }
  }

  var moved = clerks
  if @is_possible(clerks) {
    moved[Int(@to)] += 1
    if @from is some(from) { moved[Int(from)] -= 1 }
  }

  moved
}

spec fn Shift.is_part_of(self, whole: Shift, move: Move, period: Period) -> Bool {
  is_inside = period.from <= @from and @until <= period.until
  is_outside = @until <= period.from or period.until <= @from or period.until <= period.from
  whole.from <= @from < @until <= whole.until
    and @in_study == whole.in_study
    and if is_inside {
      @clerks == move.apply(whole.clerks)
    } else {
      is_outside and @clerks == whole.clerks
    }
}

pub fn with_move(shifts: [Shift], move: Move, period: Period) -> List<Shift> {
  // Each new shift is part of an old one, with the move made just if it's in the period.
  claim every part in result {
    any shift in shifts { part.is_part_of(shift, move, period) }
  }

  // No time is left out.
  claim every shift in shifts {
    every at in shift.from..shift.until {
      any part in result {
        part.from <= at < part.until and part.is_part_of(shift, move, period)
      }
    }
  }

  var changed = List<Shift>()
  for shift in shifts {
    starts = period.from.clamp(shift.from, shift.until)
    ends = period.until.clamp(starts, shift.until)
    changed.push(Shift { ..shift, until: starts })
    changed.push(Shift { ..shift, from: starts, until: ends, clerks: move.apply(shift.clerks) })
    changed.push(Shift { ..shift, from: ends })
  }

  changed.filter(shift => shift.from < shift.until)
}

// Every move that could be made at some time in the period.
pub fn possible_moves(shifts: [Shift], period: Period) -> List<Move> {
  during = shifts.filter(shift => max(shift.from, period.from) < min(shift.until, period.until))
  var moves = List<Move>()
  for from in Line.all.map(line => some(line)) + [none] {
    for to in Line.all {
      move = Move { from, to }
      if during.any(shift => move.is_possible(shift.clerks)) { moves.push(move) }
    }
  }

  moves
}
