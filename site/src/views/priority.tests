import test_tabs { css }
import ../observer { open_study, tally_twenty_minutes }
import ../rules/scenes { tap_at }

with test_tabs

test "each line's waiting is split by priority" {
  tab = tally_twenty_minutes(scenes.two_with_priority())
  expect tab.texts(css(".line-reception .total strong")) == ["18 min"]
  expect tab.texts(css(".line-reception .groups h4")) == ["With priority", "Without"]
  expect tab.texts(css(".line-reception .groups dd"))
    == ["2", "7 min", "3 min 30 s", "2", "11 min", "5 min 30 s"]
  expect tab.texts(css(".line-cashier .groups dd")) == ["0", "0 s", "–", "0", "0 s", "–"]
  expect tab.count(css(".calls")) == 0 and not tab.screen().contains("out of turn")
}

test "calls out of turn are counted at each line, with those that passed over priority" {
  (place, passed_over, with_priority) = each((2, "1", "15 min"), (1, "0", "7 min"))
  tab = tally_twenty_minutes(scenes.two_with_priority(second_call: :reach_from(0, place)))
  expect tab.texts(css(".line-reception .total strong")) == ["18 min"]
  expect tab.texts(css(".line-reception .groups dd"))[1] == with_priority
  expect tab.texts(css(".line-reception .calls dt"))
    == ["Calls out of turn", "Of those, passed over priority"]
  expect tab.texts(css(".calls dd")) == ["1", passed_over, "0", "0", "0", "0"]
}

test "the split is an estimate after an unidentified walkout, but the total isn't" {
  tab = tally_twenty_minutes(scenes.walkout_among_priority())
  expect tab.texts(css(".line-filing .total strong")) == ["23 min"]
  expect tab.texts(css(".line-filing .groups dd"))
    == ["≈ 3", "≈ 11 min", "≈ 3 min 40 s", "≈ 2", "≈ 12 min", "≈ 6 min"]
}

test "an unidentified walkout at any line marks the split at every line" {
  walkout = [tap_at(17, :filing, :join), tap_at(18, :filing, :give_up(none))]
  tab = open_study(scenes.two_with_priority() + walkout, 20 * 60)
  expect tab.texts(css(".line-reception .groups dd"))[..3] == ["≈ 2", "≈ 7 min", "≈ 3 min 30 s"]
}

test "after an unidentified walkout, calls that passed over priority are estimates if anyone had it" {
  (taps, counts) = each(
    (scenes.two_with_priority(second_call: :reach_from(0, 2)), "1, ≈ 1, 0, ≈ 0, 0, ≈ 0"),
    (
      scenes.at_one_line(:reception, [(0, :join), (0, :join), (1, :reach_from(0, 1))]),
      "1, 0, 0, 0, 0, 0",
    ),
  )

  walkout = [tap_at(17, :filing, :join), tap_at(18, :filing, :give_up(none))]
  expect open_study(taps + walkout, 20 * 60).texts(css(".calls dd")).join(", ") == counts
}
