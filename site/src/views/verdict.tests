import test_tabs { BrowserTab, css, wait }
import ../observer { look_away, open_move, open_study, start_tally, tap_in }
import ../rules/scenes { tap_at, two_sent_to_cashier }
import ../rules/tap { Tap }

with test_tabs

const shared_doubt = "These days share the doubt above, so don't rely on them either."

test "a move that makes things worse says so" {
  tab = start_tally()
  for window in 1..=2 {
    tab.click("Reception: someone joins")
    tab.click("Reception window {window}: next person reaches it")
  }

  look_away(tab, 3m)
  for window in 1..=2 { tab.click("Reception window {window}: done") }
  tab.click("Move a clerk")
  expect tab.has_text(css(".verdict"), "would likely add")
  expect tab.texts(css(".verdict .loss")) == ["3 min of waiting."]
}

// With nobody moved, the replay uses reception's spare window, so the cashier is free in time for
// the visitor who gave up. The next visitor is then left at a closed window for almost three hours,
// since the study didn't clear that line either.
test "a saving that comes from the replay's own error isn't called likely" {
  taps = [
    tap_at(0, :reception, :open(0)),
    tap_at(0, :reception, :open(1)),
    tap_at(0, :cashier, :open(0)),
    tap_at(0, :reception, :join),
    tap_at(0, :reception, :join),
    tap_at(0, :reception, :reach(0)),
    tap_at(2, :reception, :leave(0, none)),
    tap_at(2, :reception, :reach(0)),
    tap_at(4, :reception, :leave(0, :cashier)),
    tap_at(4, :cashier, :reach(0)),
    tap_at(5, :cashier, :join),
    tap_at(6, :cashier, :join),
    tap_at(8, :cashier, :give_up(0)),
    tap_at(9, :cashier, :leave(0, none)),
    tap_at(9, :cashier, :reach(0)),
    tap_at(10, :cashier, :leave(0, none)),
    tap_at(10, :cashier, :join),
    tap_at(10, :cashier, :close(0)),
    tap_at(10, :cashier, :give_up(0)),
  ]

  tab = open_study(taps, 3 * 3600)
  tab.click("Move a clerk")
  expect tab.texts(css(".fit b")) == ["2 h 56 min", "8 min"]
  expect tab.texts(css(".verdict")) == [
    "Moving a clerk from Reception to Cashier might save 2 h 52 min of waiting, or 98%, with 2 h 50 min less waiting at a closed line.",
  ]

  expect tab.texts(css(".move b"))[0] == "might save 2 h 52 min"
  expect tab.texts(css(".alert")) == [
    "Don't rely on this. Even with nobody moved, the replay has 2 h 56 min of waiting where 8 min was recorded, so the difference may come from the replay itself. The move has 2 h 50 min less waiting at a closed line, which is over half of the saving, so it depends on opening a line that was closed.",
  ]
}

test "the list doubts a move whose replay misses the record" {
  taps = [
    tap_at(0, :reception, :open(0)),
    tap_at(0, :reception, :open(1)),
    tap_at(0, :reception, :join),
    tap_at(0, :reception, :join),
    tap_at(0, :reception, :reach(0)),
    tap_at(10, :reception, :leave(0, none)),
    tap_at(10, :reception, :reach(0)),
    tap_at(20, :reception, :leave(0, none)),
  ]

  tab = open_move("Reception → Filing", taps, 20)
  expect tab.texts(css(".fit b")) == ["0 s", "10 min"]
  expect tab.texts(css(".move span"))[..3]
    == ["Reception → Cashier", "Reception → Filing", "At Reception"]
  expect tab.texts(css(".move b"))[..3] == ["might add 10 min", "might add 10 min", "no change"]
}

// The cashier closes at minute 7, so with the move, B finds it closed at minute 8.
fn too_late_for_the_cashier(then: List<Tap> = []) -> BrowserTab {
  closing: List<Tap> = [tap_at(7, :cashier, :leave(0, none)), tap_at(7, :cashier, :close(0))]
  open_move("Reception → Filing", two_sent_to_cashier(closing + then), 60)
}

test "waiting at a closed line isn't called likely, though the replay matches the record" {
  tab = too_late_for_the_cashier()
  expect tab.texts(css(".fit b")) == ["2 min", "2 min"]
  expect tab.texts(css(".verdict")) == [
    "Moving a clerk from Reception to Filing might add 54 min of waiting, with 52 min more waiting at a closed line.",
  ]

  expect tab.texts(css(".alert")) == [
    "Don't rely on this. The move leaves 52 min more waiting at a closed line, which is over half of the difference, and a real office might not leave people there.",
  ]

  expect tab.texts(css(".changes dd"))[..2] == ["56 min", "2 min with nobody moved"]
}

test "added waiting at a closed line is told, and is doubted only if it's over half the difference" {
  (reopens, verdict, warnings) = each(
    (10, "would likely add 4 min of waiting, with 2 min more waiting at a closed line.", 0),
    (11, "might add 5 min of waiting, with 3 min more waiting at a closed line.", 1),
  )

  tab = too_late_for_the_cashier(then: [tap_at(reopens, :cashier, :open(0))])
  expect tab.texts(css(".verdict")) == ["Moving a clerk from Reception to Filing {verdict}"]
  expect tab.count(css(".alert")) == warnings
}

test "the list and the other days share a verdict's doubt" {
  tab = too_late_for_the_cashier()
  wait(1s)
  expect tab.texts(css(".move span"))[..3]
    == ["Reception → Cashier", "Reception → Filing", "At Cashier"]
  expect tab.texts(css(".move b"))
    == ["adds 2 min", "might add 54 min", "saves 2 min", "no change", "no change"]
  expect tab.texts(css(".move .loss, .move .success")) == ["adds 2 min", "saves 2 min"]
  expect tab.has_text(css(".other-days"), shared_doubt)
  tab.click(css(".move span", text: "At Cashier"))
  expect not tab.has_text(css(".other-days"), shared_doubt)
}

// The move adds 4 minutes for B, of which 2 are at a closed line, and saves 4 at filing.
test "a move that only trades waiting for a closed line might change nothing" {
  tab = too_late_for_the_cashier(then: [
    tap_at(10, :cashier, :open(0)),
    tap_at(10, :filing, :open(0)),
    tap_at(10, :filing, :join),
    tap_at(10, :filing, :join),
    tap_at(10, :filing, :reach(0)),
    tap_at(14, :filing, :leave(0, none)),
    tap_at(14, :filing, :reach(0)),
    tap_at(15, :filing, :leave(0, none)),
  ])

  expect tab.texts(css(".verdict")) == [
    "Moving a clerk from Reception to Filing might leave total waiting as it is, with 2 min more waiting at a closed line.",
  ]

  expect tab.texts(css(".move[aria-pressed=true] b")) == ["might change nothing"]
}

test "a saving isn't likely if it comes from opening a line early" {
  tab = open_move("At Reception", scenes.before_opening(5, 30, 1), 60)
  wait(3s)
  expect tab.texts(css(".verdict")) == [
    "One more clerk at Reception might save 2 h 30 min of waiting, or 94%, with 2 h 30 min less waiting at a closed line.",
  ]

  expect tab.texts(css(".alert")) == [
    "Don't rely on this. The move has 2 h 30 min less waiting at a closed line, which is over half of the saving, so it depends on opening a line that was closed.",
  ]

  expect tab.texts(css(".move[aria-pressed=true] b")) == ["might save 2 h 30 min"]
  expect tab.has_text(css(".other-days"), shared_doubt)
}

// Of two people, the extra clerk takes the first at once, and the second goes in at the opening.
test "less waiting at a closed line is told, and is doubted only if it's over half of the saving" {
  (people, opens, verdict, warnings) = each(
    (4, 1, "would likely save 42 min of waiting, or 66%, with 4 min", 0),
    (2, 3, "would likely save 13 min of waiting, or 81%, with 6 min", 0),
    (2, 4, "might save 14 min of waiting, or 78%, with 8 min", 1),
  )

  tab = open_move("At Reception", scenes.before_opening(people, opens, 10), 60)
  wait(3s)
  expect tab.texts(css(".verdict"))
    == ["One more clerk at Reception {verdict} less waiting at a closed line."]
  expect tab.count(css(".alert")) == warnings
}

// With the clerk, the ten who were still at reception finish there in pairs, 16, 12, 8, 4 and 0
// minutes before the end.
test "a saving isn't likely if those who were still there might have waited elsewhere instead" {
  tab = open_move("At Reception", scenes.twenty_at_reception(40), 40)
  wait(3s)
  expect tab.texts(css(".verdict")) == [
    "One more clerk at Reception might save 2 h of waiting, or 21%, with 1 h 20 min more unknown time.",
  ]

  expect tab.texts(css(".alert")) == [
    "Don't rely on this. The move has 1 h 20 min more unknown time for those who were still there at the end, which is over half of the saving, and these people might have gone on to wait elsewhere.",
  ]

  expect tab.texts(css(".move[aria-pressed=true] b")) == ["might save 2 h"]
  expect tab.has_text(css(".other-days"), shared_doubt)
}

test "unknown time is told but not doubted at just half of the saving, and isn't told without one" {
  (minutes, verdict) = each(
    (24, "would likely save 48 min of waiting, or 12%, with 24 min more unknown time."),
    (90, "would likely leave total waiting as it is."),
  )

  tab = open_move("At Reception", scenes.twenty_at_reception(minutes), minutes)
  wait(3s)
  expect tab.texts(css(".verdict")) == ["One more clerk at Reception {verdict}"]
  expect tab.count(css(".alert")) == 0
  expect tab.screen().lower_ascii().contains("unknown time") == (minutes == 24)
}

// The replay stops at the last tap, at minute 40. With the clerk from minute 20, five of the ten
// who were still at reception finish there, 8, 4, 4, 0 and 0 minutes before that.
test "unknown time is counted in a running tally, and for a move in part of it" {
  set_time_limit(120s)
  tab = start_tally(at_reception: 1)
  tap_in(tab, scenes.twenty_at_reception(40), 45m)
  tab.click("Move a clerk")
  wait(1s)
  expect tab.has_text(css(".verdict"), "might save 2 h of waiting, or 21%, with 1 h 20 min more")
  tab.type("Minute that the move starts", "20")
  wait(1s)
  expect tab.texts(css(".verdict")) == [
    "One more clerk at Reception would likely save 36 min of waiting, or 6%, with 16 min more unknown time.",
  ]
}

test "a loss says nothing of the unknown time that it adds" {
  tab = open_move("Reception → Filing", scenes.late_at_filing(), 30)
  wait(3s)
  expect tab.texts(css(".verdict"))
    == ["Moving a clerk from Reception to Filing would likely add 8 min of waiting."]
  expect not tab.screen().lower_ascii().contains("unknown time")
}

// The waits fall from 4, 14 and 22 minutes to 0, 4 and 10. The last two then finish at 14 and 20.
test "a verdict tells of a closed line and unknown time together, and weighs each alone" {
  tab = open_move(
    "At Reception",
    scenes.before_opening(3, 4, 10).filter(tap => tap.at <= 14 * 60),
    22,
  )
  wait(3s)
  expect tab.texts(css(".verdict")) == [
    "One more clerk at Reception would likely save 26 min of waiting, or 65%, with 12 min less waiting at a closed line and 10 min more unknown time.",
  ]
}

test "a saving that helps on few other days may be luck, which casts no doubt on those days" {
  tab = open_move("Reception → Cashier", scenes.one_slow_visitor(), 60)
  wait(3s)
  expect tab.texts(css(".other-days b")) == ["helps on 4"]
  expect tab.texts(css(".verdict"))
    == ["Moving a clerk from Reception to Cashier might save 9 min of waiting, or 90%."]
  expect tab.texts(css(".alert"))
    == ["Don't rely on this. The move helps on 4 of the 20 other days, so the saving may be luck."]
  expect not tab.has_text(css(".other-days"), shared_doubt)
  listed: List<Text> = ["might save 9 min", "adds 1 min", "saves 10 min", "no change", "no change"]
  expect tab.texts(css(".move b")) == listed
  tab.click(css(".move span", text: "At Filing"))
  expect tab.texts(css(".move b")) == listed
}

test "the list, the verdict and the other days agree on which moves are likely" {
  set_time_limit(180s)
  (seed, is_quiet) = (each(0..4), each(false, true))
  office = if is_quiet { scenes.quiet_office(seed) } else { scenes.restless_office(seed, 2) }
  tab = open_study(office.taps, office.now)
  tab.click("Move a clerk")
  for start in ["0", "6"] {
    tab.type("Minute that the move starts", start)
    wait(3s)
    for name in tab.texts(css(".move span")) {
      tab.click(css(".move span", text: name))
      listed = tab.texts(css(".move[aria-pressed=true] b"))[0]
      is_doubted = not tab.has_text(css(".verdict"), "would likely")
      is_only_luck = tab.has_text(css(".comparison"), "Don't rely on this. The move helps on")
      expect listed.starts_with("might ") == is_doubted
      expect tab.has_text(css(".comparison"), "Don't rely on this.") == is_doubted
      expect tab.has_text(css(".other-days"), shared_doubt) == (is_doubted and not is_only_luck)
      colored = tab.count(css(".move[aria-pressed=true] .loss, .move[aria-pressed=true] .success"))
      expect (colored == 0) == (is_doubted or listed == "no change")
    }
  }
}
