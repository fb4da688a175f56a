import ./scenes { at_one_line, restless_office, sent_before, tap_at }
import ./slow_lines { SlowLines }
import ./tap { Act }

fn without(taps: [Tap], index: Int) -> List<Tap> { corrected(taps, index, :remove) }

fn with_change(taps: [Tap], index: Int, next: Line?) -> List<Tap> {
  corrected(taps, index, :change(next))
}

// Four people join, at minutes 0, 0, 1 and 2. At minute 3, the one at `place` is seen to give up.
fn four_and_a_walkout(place: Int) -> List<Tap> {
  [0, 0, 1, 2].map(minute => tap_at(minute, :filing, :join)) + [tap_at(3, :filing, :give_up(place))]
}

// When each walkout joined and how long they waited, in minutes, and whether that's an estimate.
fn walkouts(taps: [Tap]) -> List<(Int, Int, Bool)> {
  Office.of(taps)
    .queue(:filing).walkouts
    .map(stay => (stay.joined / 60, stay.waited / 60, stay.is_estimate()))
}

test "a walkout who was seen is the same person, whoever else is removed" {
  index = each(0, 1, 3)
  expect walkouts(without(four_and_a_walkout(2), index)) == [(1, 2, false)]
  expect not loses_track(four_and_a_walkout(2), index, :remove)
}

test "the last in line can still give up once the line is shorter" {
  expect walkouts(without(four_and_a_walkout(3), 0)) == [(2, 1, false)]
}

test "the arrival of someone who was seen to give up has to stay" {
  expect without(four_and_a_walkout(2), 2) fails BadTap { number: 4, refusal: :nobody_there }
}

test "a walkout is the same person once an earlier walkout is removed" {
  taps = four_and_a_walkout(each(0, 1)) + [tap_at(4, :filing, :give_up(1))]
  expect walkouts(without(taps, 4)) == [(1, 3, false)]
}

test "being sent to a line counts as arriving there" {
  taps = [
    tap_at(0, :cashier, :open(0)),
    tap_at(0, :cashier, :join),
    tap_at(0, :cashier, :reach(0)),
    tap_at(1, :cashier, :leave(0, :filing)),
    tap_at(2, :filing, :join),
    tap_at(3, :filing, :join),
  ]

  expect walkouts(without(taps + [tap_at(5, :filing, :give_up(1))], 3)) == [(2, 3, false)]
  expect without(taps + [tap_at(5, :filing, :give_up(0))], 3) fails BadTap { .. }
}

test "a walkout who would already have reached a window becomes unidentified" {
  taps = [
    tap_at(0, :filing, :open(0)),
    tap_at(0, :filing, :join),
    tap_at(1, :filing, :join),
    tap_at(2, :filing, :join),
    tap_at(3, :filing, :reach(0)),
    tap_at(4, :filing, :give_up(0)),
  ]

  expect walkouts(without(taps, 1)) == [(2, 2, true)]
  expect loses_track(taps, 1, :remove)
    and not loses_track(taps, 3, :remove)
    and not loses_track(taps, 5, :remove)
}

test "the arrival of someone who was called out of turn has to stay" {
  expect without(scenes.called_from_the_middle(), 3) fails BadTap {
    number: 6,
    refusal: :nobody_there,
  }
}

test "a call out of turn is the same person's, once someone ahead of them is removed" {
  taps = without(scenes.called_from_the_middle(), 5)
  queue = Office.of(taps).queue(:filing)
  expect queue.at_windows().map(stay => (stay.visitor, stay.waited / 60)) == [(3, 3)]
  expect walkouts(taps) == [(1, 5, false)]
  expect queue.waiting.map(stay => stay.visitor) == [1, 4]
  expect (queue.calls_out_of_turn, queue.calls_past_priority) == (1, 0)
}

test "a removal is refused if the person would have been called, or guessed to leave, before then" {
  departure = each(Act.reach(1), Act.give_up(none))
  taps = at_one_line(:filing, [
    (0, :open(1)),
    (1, :join),
    (2, :join),
    (3, :join),
    (4, :join),
    (5, departure),
    (6, :reach_from(0, if departure is :reach(_) { 0 } else { 1 })),
  ])

  // Either way, the second to join is picked.
  expect without(taps, if departure is :reach(_) { 2 } else { 5 }) fails BadTap {
    number: 7,
    refusal: :nobody_there,
  }
}

test "a call that a removal brings to the front is in turn, but is still that person's" {
  taps =
    without(at_one_line(:filing, [(0, :join), (1, :join), (2, :join), (3, :reach_from(0, 1))]), 1)
  expect Office.of(taps).calls_out_of_turn() == 0
  expect without(taps, 1) fails BadTap { .. }
}

test "someone who is sent to a line takes nobody's walkout or call, with priority or without" {
  later: List<(Int, Act)> = [
    (2, :join), (3, :join), (4, :join), (5, :reach_from(0, 2)), (6, :give_up(0)),
  ]
  taps = sent_before(none, later, first: each(Act.join, Act.join_with_priority))
  changed = with_change(taps, 3, :filing)
  queue = Office.of(changed).queue(:filing)
  expect queue.at_windows().map(stay => stay.joined / 60) == [4]
  expect walkouts(changed) == [(2, 4, false)]
  expect queue.waiting.map(stay => stay.joined / 60) == [1, 3]
  expect with_change(changed, 3, none) == taps
  expect not loses_track(taps, 3, :change(:filing)) and not loses_track(changed, 3, :change(none))
}

test "a change is refused if that tap brought someone who was picked later" {
  picked = each(Act.give_up(1), Act.reach_from(0, 1))
  taps = sent_before(:filing, [(2, :join_with_priority), (2, :join), (3, picked)])
  expect with_change(taps, 3, each(none, some(Line.cashier))) fails BadTap {
    number: 8,
    refusal: :nobody_there,
  }

  expect with_change(taps, 3, :filing) == taps
}

test "a walkout who would have been called, but for a wrong arrival, becomes unidentified" {
  taps = sent_before(:filing, [(2, :join), (3, :join), (4, :reach(0)), (5, :give_up(0))])
  expect walkouts(with_change(taps, 3, none)) == [(3, 2, true)]
  expect loses_track(taps, 3, :change(none)) and not loses_track(taps, 3, :change(:filing))
}

test "a change that carries priority to a third line keeps a walkout there with their person" {
  taps = sent_before(none, [(2, :join), (3, :reach(0))], first: :join_with_priority) + [
    tap_at(4, :cashier, :join),
    tap_at(5, :filing, :leave(0, :cashier)),
    tap_at(6, :cashier, :give_up(0)),
  ]

  queue = Office.of(with_change(taps, 3, :filing)).queue(:cashier)
  expect queue.walkouts.map(stay => (stay.joined / 60, stay.has_priority)) == [(4, false)]
  expect queue.waiting.map(stay => (stay.joined / 60, stay.has_priority)) == [(5, true)]
}

// For each tap that picks someone, the position of the tap by which they had arrived.
fn slow_arrivals_of_picked(taps: [Tap]) -> List<Int?> {
  var lines = SlowLines(), found = List<Int?>()
  for position, tap in taps {
    taken = lines.record(position, tap)
    found.push(
      if tap.act is :give_up(some(_)) | :reach_from(_, _) { taken?.arrived_by } else { none }
    )
  }

  found
}

fn with_nobody_picked(taps: [Tap]) -> List<Tap> {
  taps.map(tap => match tap.act {
    :give_up(_) => Tap { ..tap, act: :give_up(none) }
    :reach_from(window, _) => Tap { ..tap, act: :reach(window) }
    else => tap
  })
}

// The taps but for `removed`, each picking the person who came by the tap that `arrivals` gives, or
// none if someone who's called isn't there.
fn slow_retelling(taps: [Tap], arrivals: [Int?], removed: Int?) -> List<Tap>? {
  var lines = SlowLines(), rest = List<Tap>()
  for position, tap in taps {
    if removed == position { continue }
    var again = copy tap
    if arrivals[position] is some(arrival) {
      place = lines.standing(tap.line).find_where(person => person.arrived_by == arrival)
      again.act = if tap.act is :reach_from(window, _) {
        :reach_from(window, try place)
      } else {
        :give_up(place)
      }
    }

    _ = lines.record(position, again)
    rest.push(again)
  }

  rest
}

test "removing any tap changes no other, and never pins a walkout or a call on someone else" (
  seed: u32,
) {
  set_time_limit(120s)
  taps = restless_office(Int(seed), 2).taps
  arrivals = slow_arrivals_of_picked(taps)
  for index in 0..taps.size {
    // Whether the counts still make sense doesn't depend on who was picked.
    others = taps[..index] + taps[index + 1..]
    counted = some(Office.of(with_nobody_picked(others))) catch _ { none }
    expected = if counted is none or arrivals.has(index) {
      none
    } else {
      slow_retelling(taps, arrivals, index)
    }

    if expected is none {
      expect without(taps, index) fails BadTap { .. }
      continue
    }

    rest = without(taps, index)
    expect rest == expected
    expect with_nobody_picked(rest) == with_nobody_picked(others)
    for position, arrival in slow_arrivals_of_picked(rest) {
      earlier = arrival else continue
      in_original = [position, earlier].map(it => if it < index { it } else { it + 1 })
      expect arrivals[in_original[0]] == in_original[1]
    }
  }
}

test "any change keeps every tap, and never pins a walkout or a call on someone else" (seed: u32) {
  set_time_limit(120s)
  taps = restless_office(Int(seed), 2).taps
  arrivals = slow_arrivals_of_picked(taps)
  for index, tap in taps {
    :leave(window, was) = tap.act else continue
    expect with_change(taps, index, was) == taps
    for next in [none, some(Line.reception), some(Line.cashier), some(Line.filing)] {
      if next == was { continue }
      var edited = copy taps
      edited[index].act = :leave(window, next)
      counted = some(Office.of(with_nobody_picked(edited))) catch _ { none }
      expected = if counted is none or arrivals.has(index) {
        none
      } else {
        slow_retelling(edited, arrivals, none)
      }

      if expected is none {
        expect with_change(taps, index, next) fails BadTap { refusal: :nobody_there, .. }
        continue
      }

      changed = with_change(taps, index, next)
      expect changed == expected
      expect with_nobody_picked(changed) == with_nobody_picked(edited)
      picked = slow_arrivals_of_picked(changed)
      for position, arrival in picked { expect arrival is none or arrival == arrivals[position] }

      // The observer is warned of just the changes that can't be changed back.
      expect loses_track(taps, index, :change(next)) == (picked != arrivals)
      if picked == arrivals { expect with_change(changed, index, was) == taps }
    }
  }
}
