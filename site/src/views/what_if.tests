import test_tabs { BrowserTab, css, open_tab, wait }
import ../observer { look_away, open_move, open_study, start_tally, tally_half_hour, tap_in }
import ../rules/scenes { at_one_line, tap_at, two_sent_to_cashier, with_idle_windows }
import ../rules/tap { Act, Tap }

with test_tabs

// Three people join the filing line at once, and its one window takes 4, 2 and 3 minutes over them.
// They wait 0, 4 and 6 minutes. Both reception clerks have nothing to do.
fn three_at_filing() -> BrowserTab {
  tab = start_tally()
  for _ in 0..3 { tab.click("Filing: someone joins") }
  for minutes in [4, 2, 3] {
    tab.click("Filing window 1: next person reaches it")
    look_away(tab, 1m * minutes)
    tab.click("Filing window 1: done")
  }

  tab.click("Move a clerk")
  wait(1s)
  tab
}

test "the best move is shown first, with what it would save" {
  tab = three_at_filing()

  // With two windows, only the third person waits, for two minutes.
  expect tab.texts(css(".verdict"))
    == ["Moving a clerk from Reception to Filing would likely save 8 min of waiting, or 80%."]
  expect tab.texts(css(".move b"))
    == ["saves 8 min", "no change", "saves 8 min", "no change", "no change"]
  expect tab.texts(css(".changes dd"))[..4]
    == ["2 min", "10 min with nobody moved", "3", "3 with nobody moved"]
  expect tab.texts(css(".line-filing .caption")) == ["Filing 10 min → 2 min of waiting"]
  expect tab.attribute(css(".line-filing polygon.unmoved"), "points")
    == "0,0 0,2 240,2 240,1 360,1 360,0 540,0 540,0"
  expect tab.attribute(css(".line-filing polyline.moved"), "points") == "0,0 0,1 120,1 120,0 540,0"
  expect tab.texts(css(".fit b")) == ["10 min", "10 min"]
}

test "a move is measured against the replay, and the record is shown beside that" {
  tab = tally_half_hour()
  tab.click("Move a clerk")
  expect tab.is_visible("The tally is still running, so the replay stops at its last tap.")
  tab.click("Tally")
  tab.click("End the tally · 30:00")
  tab.click("End now")
  tab.click("Move a clerk")

  // With nobody moved, visitor 3 is served instead of giving up. The cashier's waits are then 0, 3
  // and 7 minutes. At filing, visitor 1 comes back at 18, so visitor 4 waits 5 and visitor 5
  // waits 4.
  expect tab.texts(css(".fit b")) == ["19 min", "16 min"]
  expect tab.texts(css(".changes dd")) == [
    "7 min", "19 min with nobody moved",
    "3", "3 with nobody moved",
    "1", "0 with nobody moved",
    "1", "2 with nobody moved",
  ]
}

// With nobody moved, the replay uses reception's spare window, so the cashier is free in time for
// the visitor who gave up. The next visitor is then left at a closed window for almost three hours,
// since the study didn't clear that line either.
test "a saving that comes from the replay's own error isn't called likely" {
  taps = [
    tap_at(0, :reception, :open(0)),
    tap_at(0, :reception, :open(1)),
    tap_at(0, :cashier, :open(0)),
    tap_at(0, :reception, :join),
    tap_at(0, :reception, :join),
    tap_at(0, :reception, :reach(0)),
    tap_at(2, :reception, :leave(0, none)),
    tap_at(2, :reception, :reach(0)),
    tap_at(4, :reception, :leave(0, :cashier)),
    tap_at(4, :cashier, :reach(0)),
    tap_at(5, :cashier, :join),
    tap_at(6, :cashier, :join),
    tap_at(8, :cashier, :give_up(0)),
    tap_at(9, :cashier, :leave(0, none)),
    tap_at(9, :cashier, :reach(0)),
    tap_at(10, :cashier, :leave(0, none)),
    tap_at(10, :cashier, :join),
    tap_at(10, :cashier, :close(0)),
    tap_at(10, :cashier, :give_up(0)),
  ]

  tab = open_study(taps, 3 * 3600)
  tab.click("Move a clerk")
  expect tab.texts(css(".fit b")) == ["2 h 56 min", "8 min"]
  expect tab.texts(css(".verdict")) == [
    "Moving a clerk from Reception to Cashier might save 2 h 52 min of waiting, or 98%, with 2 h 50 min less waiting at a closed line.",
  ]

  expect tab.texts(css(".move b"))[0] == "might save 2 h 52 min"
  expect tab.texts(css(".alert")) == [
    "Don't rely on this. Even with nobody moved, the replay has 2 h 56 min of waiting where 8 min was recorded, so the difference may come from the replay itself. The move has 2 h 50 min less waiting at a closed line, which is over half of the saving, so it depends on opening a line that was closed.",
  ]
}

test "a clerk clears their line before closing, if they did in the study" {
  taps = two_sent_to_cashier([
    tap_at(9, :cashier, :leave(0, none)),
    tap_at(9, :cashier, :join),
    tap_at(9, :cashier, :reach(0)),
    tap_at(10, :cashier, :leave(0, none)),
    tap_at(10, :cashier, :close(0)),
  ])

  tab = open_move("Reception → Filing", taps, 60)
  expect tab.texts(css(".fit b")) == ["2 min", "2 min"]
  expect tab.texts(css(".verdict"))
    == ["Moving a clerk from Reception to Filing would likely add 4 min of waiting."]
  expect tab.texts(css(".caption"))[..2]
    == ["Reception 0 s → 4 min of waiting", "Cashier 2 min → 2 min of waiting"]
  expect tab.texts(css(".changes dd"))[2] == "3"

  // Nobody is stranded on another day either. If A takes a minutes at the cashier and B takes b,
  // each from 1 to 3, the move adds 3 + b - a, or a minute less if both take 3.
  wait(1s)
  expect tab.texts(css(".extremes")) == ["Worst day: adds 5 min. Best day: adds 1 min."]
}

test "a line that the study closed with people in it closes in a replay too" {
  taps = two_sent_to_cashier([
    tap_at(8, :cashier, :join),
    tap_at(9, :cashier, :leave(0, none)),
    tap_at(9, :cashier, :close(0)),
  ])

  tab = open_move("Reception → Filing", taps, 60)
  expect tab.texts(css(".fit b")) == ["54 min", "54 min"]
  expect tab.texts(css(".verdict"))
    == ["Moving a clerk from Reception to Filing would likely add 2 min of waiting."]
  expect tab.texts(css(".changes dd"))[6..] == ["1", "1 with nobody moved"]
  expect not tab.has_text(css(".comparison"), "closed line")
}

test "nobody is held back for a line that the move has given a clerk" {
  taps = two_sent_to_cashier([
    tap_at(9, :cashier, :leave(0, none)),
    tap_at(10, :cashier, :close(0)),
    tap_at(10, :filing, :open(0)),
  ])

  tab = open_move("Reception → Filing", taps, 60)
  expect tab.texts(css(".verdict"))
    == ["Moving a clerk from Reception to Filing would likely add 2 min of waiting."]
  expect tab.texts(css(".line-cashier .caption")) == ["Cashier 2 min → 0 s of waiting"]
}

// The cashier closes at minute 7, so with the move, B finds it closed at minute 8.
fn too_late_for_the_cashier(then: List<Tap> = []) -> BrowserTab {
  closing: List<Tap> = [tap_at(7, :cashier, :leave(0, none)), tap_at(7, :cashier, :close(0))]
  open_move("Reception → Filing", two_sent_to_cashier(closing + then), 60)
}

test "waiting at a closed line isn't called likely, though the replay matches the record" {
  tab = too_late_for_the_cashier()
  expect tab.texts(css(".fit b")) == ["2 min", "2 min"]
  expect tab.texts(css(".verdict")) == [
    "Moving a clerk from Reception to Filing might add 54 min of waiting, with 52 min more waiting at a closed line.",
  ]

  expect tab.texts(css(".alert")) == [
    "Don't rely on this. The move leaves 52 min more waiting at a closed line, which is over half of the difference, and a real office might not leave people there.",
  ]

  expect tab.texts(css(".changes dd"))[..2] == ["56 min", "2 min with nobody moved"]
}

test "added waiting at a closed line is told, and is doubted only if it's over half the difference" {
  (reopens, verdict, warnings) = each(
    (10, "would likely add 4 min of waiting, with 2 min more waiting at a closed line.", 0),
    (11, "might add 5 min of waiting, with 3 min more waiting at a closed line.", 1),
  )

  tab = too_late_for_the_cashier(then: [tap_at(reopens, :cashier, :open(0))])
  expect tab.texts(css(".verdict")) == ["Moving a clerk from Reception to Filing {verdict}"]
  expect tab.count(css(".alert")) == warnings
}

const shared_doubt = "These days share the doubt above, so don't rely on them either."

test "the list and the other days share a verdict's doubt" {
  tab = too_late_for_the_cashier()
  wait(1s)
  expect tab.texts(css(".move span"))[..3]
    == ["Reception → Cashier", "Reception → Filing", "At Cashier"]
  expect tab.texts(css(".move b"))
    == ["adds 2 min", "might add 54 min", "saves 2 min", "no change", "no change"]
  expect tab.texts(css(".move .loss, .move .success")) == ["adds 2 min", "saves 2 min"]
  expect tab.has_text(css(".other-days"), shared_doubt)
  tab.click(css(".move span", text: "At Cashier"))
  expect not tab.has_text(css(".other-days"), shared_doubt)
}

test "the list doubts a move whose replay misses the record" {
  taps = [
    tap_at(0, :reception, :open(0)),
    tap_at(0, :reception, :open(1)),
    tap_at(0, :reception, :join),
    tap_at(0, :reception, :join),
    tap_at(0, :reception, :reach(0)),
    tap_at(10, :reception, :leave(0, none)),
    tap_at(10, :reception, :reach(0)),
    tap_at(20, :reception, :leave(0, none)),
  ]

  tab = open_move("Reception → Filing", taps, 20)
  expect tab.texts(css(".fit b")) == ["0 s", "10 min"]
  expect tab.texts(css(".move span"))[..3]
    == ["Reception → Cashier", "Reception → Filing", "At Reception"]
  expect tab.texts(css(".move b"))[..3] == ["might add 10 min", "might add 10 min", "no change"]
}

// The move adds 4 minutes for B, of which 2 are at a closed line, and saves 4 at filing.
test "a move that only trades waiting for a closed line might change nothing" {
  tab = too_late_for_the_cashier(then: [
    tap_at(10, :cashier, :open(0)),
    tap_at(10, :filing, :open(0)),
    tap_at(10, :filing, :join),
    tap_at(10, :filing, :join),
    tap_at(10, :filing, :reach(0)),
    tap_at(14, :filing, :leave(0, none)),
    tap_at(14, :filing, :reach(0)),
    tap_at(15, :filing, :leave(0, none)),
  ])

  expect tab.texts(css(".verdict")) == [
    "Moving a clerk from Reception to Filing might leave total waiting as it is, with 2 min more waiting at a closed line.",
  ]

  expect tab.texts(css(".move[aria-pressed=true] b")) == ["might change nothing"]
}

test "the list, the verdict and the other days agree on which moves are likely" {
  set_time_limit(180s)
  (seed, is_quiet) = (each(0..4), each(false, true))
  office = if is_quiet { scenes.quiet_office(seed) } else { scenes.restless_office(seed, 2) }
  tab = open_study(office.taps, office.now)
  tab.click("Move a clerk")
  for start in ["0", "6"] {
    tab.type("Minute that the move starts", start)
    wait(3s)
    for name in tab.texts(css(".move span")) {
      tab.click(css(".move span", text: name))
      listed = tab.texts(css(".move[aria-pressed=true] b"))[0]
      is_doubted = not tab.has_text(css(".verdict"), "would likely")
      is_only_luck = tab.has_text(css(".comparison"), "Don't rely on this. The move helps on")
      expect listed.starts_with("might ") == is_doubted
      expect tab.has_text(css(".comparison"), "Don't rely on this.") == is_doubted
      expect tab.has_text(css(".other-days"), shared_doubt) == (is_doubted and not is_only_luck)
      colored = tab.count(css(".move[aria-pressed=true] .loss, .move[aria-pressed=true] .success"))
      expect (colored == 0) == (is_doubted or listed == "no change")
    }
  }
}

test "a replay says when it rests on a guess of who left" {
  place = each(some(0), none)
  tab = open_study(scenes.half_hour(place: place), 30 * 60)
  tab.click("Move a clerk")
  expect tab.screen().contains("Someone unidentified left a line") == (place is none)
}

test "a move that makes things worse says so" {
  tab = start_tally()
  for window in 1..=2 {
    tab.click("Reception: someone joins")
    tab.click("Reception window {window}: next person reaches it")
  }

  look_away(tab, 3m)
  for window in 1..=2 { tab.click("Reception window {window}: done") }
  tab.click("Move a clerk")
  expect tab.has_text(css(".verdict"), "would likely add")
  expect tab.texts(css(".verdict .loss")) == ["3 min of waiting."]
}

test "another move can be chosen" {
  tab = three_at_filing()
  tab.click(css(".move span", text: "Reception → Cashier"))
  expect tab.texts(css(".verdict"))
    == ["Moving a clerk from Reception to Cashier would likely leave total waiting as it is."]
  tab.click(css(".move span", text: "At Filing"))
  expect tab.has_text(css(".verdict"), "One more clerk at Filing would likely save 8 min")
}

test "a clerk who is moved later saves less, and a period of no length moves nobody" {
  tab = three_at_filing()
  tab.type("Minute that the move starts", "3")

  // The second person now waits until minute 3, and the third until minute 4.
  expect tab.is_visible("From 09:03 to 09:09")
  expect tab.texts(css(".line-filing .caption")) == ["Filing 10 min → 7 min of waiting"]
  tab.type("Minute that the move ends", "3")
  expect tab.is_visible("Widen the period, so that there's time to move someone.")
}

test "the move is tried on other days, afresh for each choice" {
  tab = three_at_filing()

  // Service times a, b and c make waits of 2a + b with one window, and the less of a and b with
  // two. Of the pairs that these seeds draw, 2 and 3 save the least, and any where a is 4 the most.
  expect tab.texts(css(".other-days b")) == ["helps on 20"]
  expect tab.texts(css(".extremes")) == ["Worst day: saves 5 min. Best day: saves 8 min."]
  expect tab.count(css(".strip i")) == 20
  tab.click(css(".move span", text: "At Cashier"))
  expect tab.has_text(css(".other-days p"), "Trying it")
  wait(1s)
  expect tab.texts(css(".other-days b")) == ["helps on 0"]
  expect tab.texts(css(".extremes")) == ["Worst day: no change. Best day: no change."]
}

test "both days can be stopped at any moment" {
  tab = three_at_filing()
  tab.type("Time", "180")
  expect tab.texts(css(".time")) == ["09:03"]
  expect tab.texts(css(".scene hgroup p")) == [
    "6 min of waiting so far · 0 finished · 0 gave up",
    "2 min of waiting so far · 1 finished · 0 gave up",
  ]

  expect tab.texts(css(".lane.line-filing text")) == ["Filing · 2 waiting", "Filing · 0 waiting"]
  expect tab.count(css(".scene:first-child .figure")) == 3
    and tab.count(css(".scene:last-child .figure")) == 2
  expect tab.count(css(".scene:last-child .line-reception .window.idle")) == 1
  expect tab.count(css(".scene:last-child .line-filing .window:not(.idle)")) == 2
}

test "playing pauses, stops at the end, and starts over" {
  tab = three_at_filing()
  tab.type("Time", "470")
  tab.click("Play")
  wait(1500ms)
  tab.click("Pause")
  wait(10s)
  expect tab.texts(css(".time")) == ["09:08"]
  tab.click("Play")
  wait(7s)
  expect tab.texts(css(".time")) == ["09:09"]
  tab.click("Play")
  expect tab.texts(css(".time")) == ["09:00"] and tab.is_visible("Pause")
}

test "the page says what a replay still needs" {
  tab = start_tally()
  tab.click("Move a clerk")
  expect tab.is_visible("There's nothing to replay yet. Tally some visitors first.")
  tab.click("Tally")
  tab.click("Cashier: someone joins")
  tab.click("Move a clerk")
  expect tab.has_text(css(".empty"), "nobody has finished at Cashier.")
}

test "the floor shows who is on a repeat trip" {
  tab = tally_half_hour()
  tab.click("Move a clerk")

  // With nobody moved, visitor 1 is back at the filing window from minute 18, and 4 waits behind.
  tab.type("Time", "1260")
  expect tab.count(css(".scene:first-child .figure")) == 2
  expect tab.attribute(css(".scene:first-child .figure.again"), "style") == "translate: 20px 163px;"
}

test "the pointer reads off a line's length without and with the move" {
  set_time_limit(120s)
  tab = three_at_filing()
  tab.point_at(css(".line-changes .line-filing svg"), 90, -1)
  expect tab.texts(css(".line-filing .caption")) == ["Filing 2 → 1 in line at 09:01"]
}

test "the verdict gives the waiting of those with priority, and the playback marks them" {
  tab = open_move("At Reception", with_idle_windows(scenes.two_with_priority()), 20)
  wait(1s)
  expect tab.texts(css(".fit b")) == ["18 min", "18 min"]
  expect tab.texts(css(".verdict"))
    == ["One more clerk at Reception would likely save 14 min of waiting, or 78%."]
  expect tab.texts(css(".changes dt")).last() == "Waiting with priority"
  expect tab.texts(css(".changes dd"))[8..] == ["4 min", "7 min with nobody moved"]
  expect tab.count(css(".left-out")) == 0

  // With nobody moved, P is at the window by minute 5, and Q is first in line, ahead of B.
  tab.type("Time", "300")
  expect tab.count(css(".scene:first-child .figure")) == 3
  expect tab.count(css(".scene:first-child .star")) == 2
  expect tab.has_text(css(".playback .legend"), "With priority")
}

test "a replay leaves out the calls out of turn, and says how many" {
  tab = open_move(
    "At Reception",
    with_idle_windows(scenes.two_with_priority(second_call: :reach_from(0, 2))),
    20,
  )
  wait(1s)
  expect tab.texts(css(".left-out")) == [
    "Every call in a replay takes the front of the line, so both replays leave out 1 call out of turn.",
  ]

  expect tab.texts(css(".changes dd"))[8..] == ["4 min", "7 min with nobody moved"]
}

// With the clerk, the ten who were still at reception finish there in pairs, 16, 12, 8, 4 and 0
// minutes before the end.
test "a saving isn't likely if those who were still there might have waited elsewhere instead" {
  tab = open_move("At Reception", scenes.twenty_at_reception(40), 40)
  wait(3s)
  expect tab.texts(css(".verdict")) == [
    "One more clerk at Reception might save 2 h of waiting, or 21%, with 1 h 20 min more unknown time.",
  ]

  expect tab.texts(css(".alert")) == [
    "Don't rely on this. The move has 1 h 20 min more unknown time for those who were still there at the end, which is over half of the saving, and these people might have gone on to wait elsewhere.",
  ]

  expect tab.texts(css(".move[aria-pressed=true] b")) == ["might save 2 h"]
  expect tab.has_text(css(".other-days"), shared_doubt)
}

test "unknown time is told but not doubted at just half of the saving, and isn't told without one" {
  (minutes, verdict) = each(
    (24, "would likely save 48 min of waiting, or 12%, with 24 min more unknown time."),
    (90, "would likely leave total waiting as it is."),
  )

  tab = open_move("At Reception", scenes.twenty_at_reception(minutes), minutes)
  wait(3s)
  expect tab.texts(css(".verdict")) == ["One more clerk at Reception {verdict}"]
  expect tab.count(css(".alert")) == 0
  expect tab.screen().lower_ascii().contains("unknown time") == (minutes == 24)
}

test "a saving isn't likely if it comes from opening a line early" {
  tab = open_move("At Reception", scenes.before_opening(5, 30, 1), 60)
  wait(3s)
  expect tab.texts(css(".verdict")) == [
    "One more clerk at Reception might save 2 h 30 min of waiting, or 94%, with 2 h 30 min less waiting at a closed line.",
  ]

  expect tab.texts(css(".alert")) == [
    "Don't rely on this. The move has 2 h 30 min less waiting at a closed line, which is over half of the saving, so it depends on opening a line that was closed.",
  ]

  expect tab.texts(css(".move[aria-pressed=true] b")) == ["might save 2 h 30 min"]
  expect tab.has_text(css(".other-days"), shared_doubt)
}

// Of two people, the extra clerk takes the first at once, and the second goes in at the opening.
test "less waiting at a closed line is told, and is doubted only if it's over half of the saving" {
  (people, opens, verdict, warnings) = each(
    (4, 1, "would likely save 42 min of waiting, or 66%, with 4 min", 0),
    (2, 3, "would likely save 13 min of waiting, or 81%, with 6 min", 0),
    (2, 4, "might save 14 min of waiting, or 78%, with 8 min", 1),
  )

  tab = open_move("At Reception", scenes.before_opening(people, opens, 10), 60)
  wait(3s)
  expect tab.texts(css(".verdict"))
    == ["One more clerk at Reception {verdict} less waiting at a closed line."]
  expect tab.count(css(".alert")) == warnings
}

test "a saving that helps on few other days may be luck, which casts no doubt on those days" {
  tab = open_move("Reception → Cashier", scenes.one_slow_visitor(), 60)
  wait(3s)
  expect tab.texts(css(".other-days b")) == ["helps on 4"]
  expect tab.texts(css(".verdict"))
    == ["Moving a clerk from Reception to Cashier might save 9 min of waiting, or 90%."]
  expect tab.texts(css(".alert"))
    == ["Don't rely on this. The move helps on 4 of the 20 other days, so the saving may be luck."]
  expect not tab.has_text(css(".other-days"), shared_doubt)
  listed: List<Text> = ["might save 9 min", "adds 1 min", "saves 10 min", "no change", "no change"]
  expect tab.texts(css(".move b")) == listed
  tab.click(css(".move span", text: "At Filing"))
  expect tab.texts(css(".move b")) == listed
}

test "the sample's best move is likely, once its other days have been tried" {
  set_time_limit(120s)
  tab = open_tab("/")
  tab.click("Move a clerk")
  expect tab.has_text(css(".verdict"), "Reception to Filing might save 20 h 10 min")
  wait(1s)
  expect tab.has_text(css(".verdict"), "Reception to Filing would likely save 20 h 10 min")
  expect tab.texts(css(".move b"))[0] == "saves 20 h 10 min"
}

test "whatever the list calls a likely saving helps on most other days, in any study and period" {
  set_time_limit(180s)
  office = scenes.quiet_office(each(0..8))
  tab = open_study(office.taps, office.now)
  tab.click("Move a clerk")
  for start in ["0", "6"] {
    tab.type("Minute that the move starts", start)
    wait(3s)
    listed = tab.texts(css(".move b"))
    for index, name in tab.texts(css(".move span")) {
      if not listed[index].starts_with("saves ") { continue }
      tab.click(css(".move span", text: name))
      wait(1s)
      expect tab.count(css(".strip i:not(.worse)")) >= 11
    }
  }
}

test "a saving is still being checked until its days have been tried, and again for a new period" {
  tab = three_at_filing()
  expect not tab.screen().contains("still being checked")
  tab.type("Minute that the move starts", "1")
  for _ in 0..2 {
    expect tab.texts(css(".verdict"))
      == ["Moving a clerk from Reception to Filing might save 6 min of waiting, or 60%."]
    expect tab.has_text(css(".other-days"), "This saving is still being checked.")
    expect tab.texts(css(".move b"))
      == ["might save 6 min", "no change", "might save 6 min", "no change", "no change"]
    expect tab.texts(css(".move small")) == ["still being checked…", "still being checked…"]
    expect not tab.screen().contains("rely on")
    wait(400ms)
  }

  // The savings are checked while another move is chosen too.
  tab.click(css(".move span", text: "At Cashier"))
  wait(1s)
  expect tab.texts(css(".move b"))
    == ["saves 6 min", "no change", "saves 6 min", "no change", "no change"]
  expect not tab.screen().contains("still being checked")
}

// The replay stops at the last tap, at minute 40. With the clerk from minute 20, five of the ten
// who were still at reception finish there, 8, 4, 4, 0 and 0 minutes before that.
test "unknown time is counted in a running tally, and for a move in part of it" {
  set_time_limit(120s)
  tab = start_tally(at_reception: 1)
  tap_in(tab, scenes.twenty_at_reception(40), 45m)
  tab.click("Move a clerk")
  wait(1s)
  expect tab.has_text(css(".verdict"), "might save 2 h of waiting, or 21%, with 1 h 20 min more")
  tab.type("Minute that the move starts", "20")
  wait(1s)
  expect tab.texts(css(".verdict")) == [
    "One more clerk at Reception would likely save 36 min of waiting, or 6%, with 16 min more unknown time.",
  ]
}

// The waits fall from 4, 14 and 22 minutes to 0, 4 and 10. The last two then finish at 14 and 20.
test "a verdict tells of a closed line and unknown time together, and weighs each alone" {
  tab = open_move(
    "At Reception",
    scenes.before_opening(3, 4, 10).filter(tap => tap.at <= 14 * 60),
    22,
  )
  wait(3s)
  expect tab.texts(css(".verdict")) == [
    "One more clerk at Reception would likely save 26 min of waiting, or 65%, with 12 min less waiting at a closed line and 10 min more unknown time.",
  ]
}

test "a loss says nothing of the unknown time that it adds" {
  tab = open_move("Reception → Filing", scenes.late_at_filing(), 30)
  wait(3s)
  expect tab.texts(css(".verdict"))
    == ["Moving a clerk from Reception to Filing would likely add 8 min of waiting."]
  expect not tab.screen().lower_ascii().contains("unknown time")
}

// Two clerks who each spent those 4 minutes would save 2 h 5 min, but a replay gives the pause to
// the visitor, so no two overlap.
test "paperwork between visitors makes a replay understate what another clerk would save" {
  var acts = List.filled(10, (0, Act.join))
  for call in 4..50 by 5 {
    acts += [(call, Act.reach(0)), (call + 1, Act.leave(0, none))]
  }

  tab = open_move("At Cashier", with_idle_windows(at_one_line(:cashier, acts)), 60)
  wait(3s)
  expect tab.texts(css(".fit b")) == ["4 h 25 min", "4 h 25 min"]
  expect tab.texts(css(".verdict"))
    == ["One more clerk at Cashier would likely save 45 min of waiting, or 17%."]
}
