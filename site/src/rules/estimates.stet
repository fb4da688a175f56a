// What is only an estimate, and why. It all comes of walkouts where nobody saw who left. Counts and
// total waiting never depend on who that was, but these do:
//
// - The wait of everyone who was in that line, including the leaver.
// - If that line held people both with priority and without, every wait that's under way at any
//   line, or begins before the office is next empty. It's then a guess how many of those who
//   stayed have priority, and they may be sent to any line, where it decides who is called when.
// - A line's median and longest waits, if any of its waits is an estimate.
// - Whatever follows visitors from line to line, or tells those with priority from the rest.
import ./office { Office }
import ./queue { Queue, Stay }
import ./tap { Line, Second, Tap }

// What a wait that's an estimate rests on. If it rests on both, the second is given.
pub type Guess = who_left | who_has_priority

// An office has one of these, which labels its waits as the taps come in.
pub type Labeler {
  // The guess that every wait in the office rests on for now. A new wait starts with it.
  pub readonly shared: Guess? = none,
} where shared != :who_left

pub fn Labeler.new() -> Labeler { Labeler {} }

// This comes just before the tap takes effect, so that whoever gives up is still in line, and is
// labeled with the others.
pub fn Labeler.prepare_for(edit self, tap: Tap, edit queues: List<Queue>) {
  proved require queues.size == 3

  if @shared is not none {
    // Every wait is labeled already, so all that's left is to notice when the guess is over.
    if queues.all(queue => queue.still_there() == 0) { @shared = none }
  } else if tap.act is :give_up(none) {
    if queues[Int(tap.line)].is_mixed() {
      @shared = :who_has_priority
      queues[0].label_waiting(:who_has_priority)
      queues[1].label_waiting(:who_has_priority)
      queues[2].label_waiting(:who_has_priority)
    } else {
      queues[Int(tap.line)].label_waiting(:who_left)
    }
  }
}

// A tap gives just the labels that are listed at the top, and changes no other. So a wait keeps the
// one that it ends with for good.
pub spec fn has_labeled(after: Office, before: Office, tap: Tap) -> Bool {
  goes_on = before.labeler.shared is not none and any line: Line {
    before.queue(line).waiting.size > 0 or before.queue(line).busy() > 0
  }

  is_new_guess = tap.act is :give_up(none) and not goes_on
  is_mixed = before.queue(tap.line).waiting.any(stay => stay.has_priority)
    and before.queue(tap.line).waiting.any(stay => not stay.has_priority)

  shared: Guess? = if goes_on or (is_new_guess and is_mixed) { :who_has_priority } else { none }
  after.labeler.shared == shared and every line: Line {
    was = before.queue(line)
    every ticket: Int {
      every label: Guess? {
        already_there = if is_new_guess and is_mixed {
          was.relabeled(:who_has_priority, ticket, label)
        } else if is_new_guess and tap.line == line {
          was.relabeled(:who_left, ticket, label)
        } else {
          was.labeled(ticket, label)
        }

        arrives = tap.arrives_at(line) and ticket == was.arrivals and label == shared
        after.queue(line).labeled(ticket, label) == already_there + (if arrives { 1 } else { 0 })
      }
    }
  }
}

// Whether a line's median and longest waits are estimates.
pub fn marks_line(queue: Queue) -> Bool { queue.stays().any(stay => stay.is_estimate()) }

// The guesses that a line's waits rest on.
pub fn guesses_at(queue: Queue) -> List<Guess> {
  Guess.all.filter(guess => match guess {
    :who_left => not queue.unidentified_walkouts.is_empty()
    :who_has_priority => queue.stays().any(stay => stay.rests_on == guess)
  })
}

// Whether routes, repeat trips and replays rest on a guess of who went where.
pub fn marks_routes(office: Office) -> Bool {
  claim result == office.taps.any(tap => tap.act is :give_up(none))

  Line.all.any(line => not office.queue(line).unidentified_walkouts.is_empty())
}

// Whether the figures on priority rest on a guess of who had it.
pub fn marks_priority(office: Office) -> Bool {
  marks_routes(office) and office.has_priority_visitors()
}

// From this time on, whoever is sent to a line may really be someone else.
pub fn visitors_guessed_from(office: Office) -> Second? {
  office.taps.first_where(tap => tap.act is :give_up(none))?.at
}

// Whether it's a guess whose stay this is, and so what kind of trip, even if its wait is exact.
pub fn marks_visitor(stay: Stay, guessed_from: Second?) -> Bool {
  not stay.earlier.is_empty() and guessed_from is some(at) and at <= stay.joined
}
