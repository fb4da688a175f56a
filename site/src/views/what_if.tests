import test_tabs { css, wait }
import ../observer { open_move, open_study, start_tally, tally_half_hour, three_at_filing }
import ../rules/scenes { at_one_line, tap_at, two_sent_to_cashier, with_idle_windows }
import ../rules/tap { Act }

with test_tabs

test "the best move is shown first, with what it would save" {
  tab = three_at_filing()

  // With two windows, only the third person waits, for two minutes.
  expect tab.texts(css(".verdict"))
    == ["Moving a clerk from Reception to Filing would likely save 8 min of waiting, or 80%."]
  expect tab.texts(css(".move b"))
    == ["saves 8 min", "no change", "saves 8 min", "no change", "no change"]
  expect tab.texts(css(".changes dd"))[..4]
    == ["2 min", "10 min with nobody moved", "3", "3 with nobody moved"]
  expect tab.texts(css(".line-filing .caption")) == ["Filing 10 min → 2 min of waiting"]
  expect tab.attribute(css(".line-filing polygon.unmoved"), "points")
    == "0,0 0,2 240,2 240,1 360,1 360,0 540,0 540,0"
  expect tab.attribute(css(".line-filing polyline.moved"), "points") == "0,0 0,1 120,1 120,0 540,0"
  expect tab.texts(css(".fit b")) == ["10 min", "10 min"]
}

test "a move is measured against the replay, and the record is shown beside that" {
  tab = tally_half_hour()
  tab.click("Move a clerk")
  expect tab.is_visible("The tally is still running, so the replay stops at its last tap.")
  tab.click("Tally")
  tab.click("End the tally · 30:00")
  tab.click("End now")
  tab.click("Move a clerk")

  // With nobody moved, visitor 3 is served instead of giving up. The cashier's waits are then 0, 3
  // and 7 minutes. At filing, visitor 1 comes back at 18, so visitor 4 waits 5 and visitor 5
  // waits 4.
  expect tab.texts(css(".fit b")) == ["19 min", "16 min"]
  expect tab.texts(css(".changes dd")) == [
    "7 min", "19 min with nobody moved",
    "3", "3 with nobody moved",
    "1", "0 with nobody moved",
    "1", "2 with nobody moved",
  ]
}

test "a clerk clears their line before closing, if they did in the study" {
  taps = two_sent_to_cashier([
    tap_at(9, :cashier, :leave(0, none)),
    tap_at(9, :cashier, :join),
    tap_at(9, :cashier, :reach(0)),
    tap_at(10, :cashier, :leave(0, none)),
    tap_at(10, :cashier, :close(0)),
  ])

  tab = open_move("Reception → Filing", taps, 60)
  expect tab.texts(css(".fit b")) == ["2 min", "2 min"]
  expect tab.texts(css(".verdict"))
    == ["Moving a clerk from Reception to Filing would likely add 4 min of waiting."]
  expect tab.texts(css(".caption"))[..2]
    == ["Reception 0 s → 4 min of waiting", "Cashier 2 min → 2 min of waiting"]
  expect tab.texts(css(".changes dd"))[2] == "3"

  // Nobody is stranded on another day either. If A takes a minutes at the cashier and B takes b,
  // each from 1 to 3, the move adds 3 + b - a, or a minute less if both take 3.
  wait(1s)
  expect tab.texts(css(".extremes")) == ["Worst day: adds 5 min. Best day: adds 1 min."]
}

test "a line that the study closed with people in it closes in a replay too" {
  taps = two_sent_to_cashier([
    tap_at(8, :cashier, :join),
    tap_at(9, :cashier, :leave(0, none)),
    tap_at(9, :cashier, :close(0)),
  ])

  tab = open_move("Reception → Filing", taps, 60)
  expect tab.texts(css(".fit b")) == ["54 min", "54 min"]
  expect tab.texts(css(".verdict"))
    == ["Moving a clerk from Reception to Filing would likely add 2 min of waiting."]
  expect tab.texts(css(".changes dd"))[6..] == ["1", "1 with nobody moved"]
  expect not tab.has_text(css(".comparison"), "closed line")
}

test "nobody is held back for a line that the move has given a clerk" {
  taps = two_sent_to_cashier([
    tap_at(9, :cashier, :leave(0, none)),
    tap_at(10, :cashier, :close(0)),
    tap_at(10, :filing, :open(0)),
  ])

  tab = open_move("Reception → Filing", taps, 60)
  expect tab.texts(css(".verdict"))
    == ["Moving a clerk from Reception to Filing would likely add 2 min of waiting."]
  expect tab.texts(css(".line-cashier .caption")) == ["Cashier 2 min → 0 s of waiting"]
}

test "a replay says when it rests on a guess of who left" {
  place = each(some(0), none)
  tab = open_study(scenes.half_hour(place: place), 30 * 60)
  tab.click("Move a clerk")
  expect tab.screen().contains("Someone unidentified left a line") == (place is none)
}

test "another move can be chosen" {
  tab = three_at_filing()
  tab.click(css(".move span", text: "Reception → Cashier"))
  expect tab.texts(css(".verdict"))
    == ["Moving a clerk from Reception to Cashier would likely leave total waiting as it is."]
  tab.click(css(".move span", text: "At Filing"))
  expect tab.has_text(css(".verdict"), "One more clerk at Filing would likely save 8 min")
}

test "a clerk who is moved later saves less, and a period of no length moves nobody" {
  tab = three_at_filing()
  tab.type("Minute that the move starts", "3")

  // The second person now waits until minute 3, and the third until minute 4.
  expect tab.is_visible("From 09:03 to 09:09")
  expect tab.texts(css(".line-filing .caption")) == ["Filing 10 min → 7 min of waiting"]
  tab.type("Minute that the move ends", "3")
  expect tab.is_visible("Widen the period, so that there's time to move someone.")
}

test "the page says what a replay still needs" {
  tab = start_tally()
  tab.click("Move a clerk")
  expect tab.is_visible("There's nothing to replay yet. Tally some visitors first.")
  tab.click("Tally")
  tab.click("Cashier: someone joins")
  tab.click("Move a clerk")
  expect tab.has_text(css(".empty"), "nobody has finished at Cashier.")
}

test "the pointer reads off a line's length without and with the move" {
  set_time_limit(120s)
  tab = three_at_filing()
  tab.point_at(css(".line-changes .line-filing svg"), 90, -1)
  expect tab.texts(css(".line-filing .caption")) == ["Filing 2 → 1 in line at 09:01"]
}

test "the verdict gives the waiting of those with priority, and the playback marks them" {
  tab = open_move("At Reception", with_idle_windows(scenes.two_with_priority()), 20)
  wait(1s)
  expect tab.texts(css(".fit b")) == ["18 min", "18 min"]
  expect tab.texts(css(".verdict"))
    == ["One more clerk at Reception would likely save 14 min of waiting, or 78%."]
  expect tab.texts(css(".changes dt")).last() == "Waiting with priority"
  expect tab.texts(css(".changes dd"))[8..] == ["4 min", "7 min with nobody moved"]
  expect tab.count(css(".left-out")) == 0

  // With nobody moved, P is at the window by minute 5, and Q is first in line, ahead of B.
  tab.type("Time", "300")
  expect tab.count(css(".scene:first-child .figure")) == 3
  expect tab.count(css(".scene:first-child .star")) == 2
  expect tab.has_text(css(".playback .legend"), "With priority")
}

test "a replay leaves out the calls out of turn, and says how many" {
  tab = open_move(
    "At Reception",
    with_idle_windows(scenes.two_with_priority(second_call: :reach_from(0, 2))),
    20,
  )
  wait(1s)
  expect tab.texts(css(".left-out")) == [
    "Every call in a replay takes the front of the line, so both replays leave out 1 call out of turn.",
  ]

  expect tab.texts(css(".changes dd"))[8..] == ["4 min", "7 min with nobody moved"]
}

// Two clerks who each spent those 4 minutes would save 2 h 5 min, but a replay gives the pause to
// the visitor, so no two overlap.
test "paperwork between visitors makes a replay understate what another clerk would save" {
  var acts = List.filled(10, (0, Act.join))
  for call in 4..50 by 5 {
    acts += [(call, Act.reach(0)), (call + 1, Act.leave(0, none))]
  }

  tab = open_move("At Cashier", with_idle_windows(at_one_line(:cashier, acts)), 60)
  wait(3s)
  expect tab.texts(css(".fit b")) == ["4 h 25 min", "4 h 25 min"]
  expect tab.texts(css(".verdict"))
    == ["One more clerk at Cashier would likely save 45 min of waiting, or 17%."]
}
