// What the observer records. A study is a list of taps, and everything else is worked out from it.
import json { Json }

pub const seconds_in_a_day = 86_400
pub const max_windows = 6

// A time is counted from the start of the study, which lasts a day at most.
pub type Second = Int where 0 <= it <= seconds_in_a_day

// One of a line's windows, counted from 0.
pub type WindowIndex = Int where 0 <= it < max_windows

pub table Line | label: Str  | spanish: Str {
  reception    | "Reception" | "Orientación"
  cashier      | "Cashier"   | "Caja"
  filing       | "Filing"    | "Mesa de partes"
}

// Someone who leaves a window joins the `next` line at that moment, or else goes home. For someone
// who gives up or is picked for a window, `place` is where they stood, with 0 at the front. It's
// none if nobody saw who gave up.
pub type Act =
  | join
  | join_with_priority
  | reach(window: WindowIndex)
  | reach_from(window: WindowIndex, place: Int)
  | leave(window: WindowIndex, next: Line?)
  | give_up(place: Int?)
  | open(window: WindowIndex)
  | close(window: WindowIndex)

// Whether a new visitor comes in from the street.
pub fn Act.is_join(self) -> Bool { self is :join | :join_with_priority }

// Picking the person at the front is an ordinary call.
pub fn Act.is_out_of_turn(self) -> Bool { self is :reach_from(_, place) and place != 0 }

pub data Tap { at: Second, line: Line, act: Act }
pub Tap is Json

// People arrive at a line from the street, or by being sent there from a window.
pub fn Tap.arrives_at(self, line: Line) -> Bool {
  match @act {
    :join | :join_with_priority => @line == line
    :leave(_, next) => next == line
    else => false
  }
}

// Why a tap can't have happened.
pub table Refusal    | reason: Str {
  out_of_order       | "it is earlier than the tap before it"
  nobody_there       | "nobody is waiting there"
  window_not_free    | "that window isn't free"
  window_not_serving | "nobody is at that window"
  window_not_closed  | "that window is already open"
}
