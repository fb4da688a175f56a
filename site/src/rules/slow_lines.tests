// A plain model of who stands where, for tests to compare against. It takes only possible taps.
import ./tap { Line, Tap }

// `arrived_by` is the position of the tap that brought them to this line.
pub data Person { line: Line, arrived_by: Int, has_priority: Bool }

pub type SlowLines {
  // These are in the order that they joined, whatever their line.
  waiting: List<Person> = [],
  at_windows: Map<(Line, Int), Person> = Map(),
}

pub fn SlowLines.new() -> SlowLines { SlowLines {} }

// The front comes first.
pub fn SlowLines.standing(self, line: Line) -> List<Person> {
  here = @waiting.filter(person => person.line == line)
  here.filter(person => person.has_priority) + here.filter(person => not person.has_priority)
}

// Returns whoever the tap takes out of a line.
pub fn SlowLines.record(edit self, position: Int, tap: Tap) -> Person? {
  line = tap.line
  standing = @standing(line)
  others = standing.filter(person => not person.has_priority)
  var taken: Person? = none
  match tap.act {
    :join => @waiting.push(Person { line, arrived_by: position, has_priority: false })
    :join_with_priority => @waiting.push(Person { line, arrived_by: position, has_priority: true })
    :leave(window, some(next)) => {
      sent = @at_windows[(line, window)]
      @waiting.push(Person { line: next, arrived_by: position, has_priority: sent.has_priority })
    }
    :reach(window) => {
      taken = standing[0]
      @at_windows[(line, window)] = standing[0]
    }
    :reach_from(window, place) => {
      taken = standing[place]
      @at_windows[(line, window)] = standing[place]
    }
    :give_up(some(place)) => taken = standing[place]
    :give_up(none) if others.is_empty() => taken = standing[standing.size / 2]
    :give_up(none) => taken = others[others.size / 2]
    :leave(_, none) | :open(_) | :close(_) => {}
  }

  @waiting.retain(person => taken != person)
  taken
}
