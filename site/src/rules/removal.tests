import ./scenes { restless_office, tap_at }
import ./slow_lines { SlowLines }
import ./tap { Line }

// Four people join, at minutes 0, 0, 1 and 2. At minute 3, the one at `place` is seen to give up.
fn four_and_a_walkout(place: Int) -> List<Tap> {
  [0, 0, 1, 2].map(minute => tap_at(minute, :filing, :join)) + [tap_at(3, :filing, :give_up(place))]
}

// When each walkout joined and how long they waited, in minutes, and whether that's an estimate.
fn walkouts(taps: [Tap]) -> List<(Int, Int, Bool)> {
  Office.of(taps)
    .queue(:filing).walkouts
    .map(stay => (stay.joined / 60, stay.waited / 60, stay.is_estimate))
}

test "a walkout who was seen is the same person, whoever else is removed" {
  index = each(0, 1, 3)
  expect walkouts(without(four_and_a_walkout(2), index)) == [(1, 2, false)]
  expect not loses_track(four_and_a_walkout(2), index)
}

test "the last in line can still give up once the line is shorter" {
  expect walkouts(without(four_and_a_walkout(3), 0)) == [(2, 1, false)]
}

test "the arrival of someone who was seen to give up has to stay" {
  expect without(four_and_a_walkout(2), 2) fails BadTap { number: 4, refusal: :nobody_there }
}

test "a walkout is the same person once an earlier walkout is removed" {
  taps = four_and_a_walkout(each(0, 1)) + [tap_at(4, :filing, :give_up(1))]
  expect walkouts(without(taps, 4)) == [(1, 3, false)]
}

test "being sent to a line counts as arriving there" {
  taps = [
    tap_at(0, :cashier, :open(0)),
    tap_at(0, :cashier, :join),
    tap_at(0, :cashier, :reach(0)),
    tap_at(1, :cashier, :leave(0, :filing)),
    tap_at(2, :filing, :join),
    tap_at(3, :filing, :join),
  ]

  expect walkouts(without(taps + [tap_at(5, :filing, :give_up(1))], 3)) == [(2, 3, false)]
  expect without(taps + [tap_at(5, :filing, :give_up(0))], 3) fails BadTap { .. }
}

test "a walkout who would already have reached a window becomes unidentified" {
  taps = [
    tap_at(0, :filing, :open(0)),
    tap_at(0, :filing, :join),
    tap_at(1, :filing, :join),
    tap_at(2, :filing, :join),
    tap_at(3, :filing, :reach(0)),
    tap_at(4, :filing, :give_up(0)),
  ]

  expect walkouts(without(taps, 1)) == [(2, 2, true)]
  expect loses_track(taps, 1) and not loses_track(taps, 3) and not loses_track(taps, 5)
}

// For each tap, the position of the tap by which its walkout had arrived, if they were seen.
fn slow_arrivals_of_walkouts(taps: [Tap]) -> List<Int?> {
  var lines = SlowLines(), found = List<Int?>()
  for position, tap in taps {
    taken = lines.record(position, tap)
    found.push(if tap.act is :give_up(some(_)) { taken?.arrived_by } else { none })
  }

  found
}

fn with_walkouts_unseen(taps: [Tap]) -> List<Tap> {
  taps.map(tap => if tap.act is :give_up(_) { Tap { ..tap, act: :give_up(none) } } else { tap })
}

test "removing any tap changes no other, and never pins a walkout on someone else" (seed: u32) {
  taps = restless_office(Int(seed), 2).taps
  arrivals = slow_arrivals_of_walkouts(taps)
  for index in 0..taps.size {
    // Whether the counts still make sense doesn't depend on who gave up.
    others = taps[..index] + taps[index + 1..]
    counted = some(Office.of(with_walkouts_unseen(others))) catch _ { none }
    if counted is none or arrivals.has(index) {
      expect without(taps, index) fails BadTap { .. }
      continue
    }

    rest = without(taps, index)
    expect with_walkouts_unseen(rest) == with_walkouts_unseen(others)
    for position, arrival in slow_arrivals_of_walkouts(rest) {
      earlier = arrival else continue
      in_original = [position, earlier].map(it => if it < index { it } else { it + 1 })
      expect arrivals[in_original[0]] == in_original[1]
    }
  }
}
