// The steps of a replay, and when each visitor is next due to take one.
import ./queue { Queue, Stay }
import ./script { Script }
import ./tap { Act, Line, WindowIndex }

// What would happen next if nobody came in. Unlike a tap, it may be after the end of the day.
pub data Step { at: Int, line: Line, act: Act } where not act.is_join()

// A visitor would reach `window` at `at`, and leave it at `done`.
pub data Call { window: WindowIndex, at: Int, done: Int }

// The window that has been free the longest takes the next person. A clerk who was held back may be
// past their pause.
pub fn next_call(queue: Queue, script: Script) -> Call? {
  front = try queue.waiting.first()
  (since, window) = try queue.free_windows().min()
  errand = script.errand(front)
  at = max(max(since, queue.front_since) + errand.pause, queue.now)
  Call { window, at, done: at + errand.service }
}

// When someone who is at a window will leave it.
pub fn done_at(stay: Stay, script: Script) -> Int {
  stay.wait_ended() + script.errand(stay).service
}

pub fn add_departures(edit steps: List<Step>, line: Line, queue: Queue, script: Script) {
  for index, window in queue.windows {
    :serving(stay) = window else continue
    steps.push(Step {
      at: done_at(stay, script),
      line,
      act: :leave(index, script.line_after(stay)),
    })
  }
}

pub fn add_walkouts(edit steps: List<Step>, line: Line, queue: Queue, script: Script) {
  for place, stay in queue.waiting {
    patience = script.errand(stay).patience else continue
    steps.push(Step { at: stay.joined + patience, line, act: :give_up(place) })
  }
}
