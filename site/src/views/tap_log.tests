import test_tabs { BrowserTab, css, open_blank_tab, open_tab, wait }
import ../observer {
  look_away, open_on_laptop, open_study, start_tally, tally_twenty_minutes, tap_in, waits_of,
}
import ../rules/scenes { at_one_line, sent_before, tap_at }
import ../rules/tap { Act, Line }

with test_tabs

// The page's own log starts with three windows opening, so a scene's first other tap is number 4.
fn log_of(tab: BrowserTab) -> List<Text> {
  tab.click("Tally")
  tab.texts(css("tbody td")).chunks(4).list().map(cells => cells[..3].join(", ")).reversed()
}

// The visitors, and then a line's ledger and its total waiting.
fn figures_of(tab: BrowserTab, line: Line) -> List<Text> {
  tab.click("Findings")
  tab.texts(css(".totals dd"))[..1]
    + tab.texts(css(".line-{line.name} .ledger"))
    + tab.texts(css(".line-{line.name} .total strong"))
}

fn send(tab: BrowserTab, number: Int, choice: Str) {
  tab.click("Tally")
  tab.click("Change tap {number}")
  tab.click(css("dialog button", text: choice))
}

test "an old tap can be removed, unless a later one depends on it" {
  tab = start_tally()
  tab.click("Cashier: someone joins")
  tab.click("Cashier: someone joins")
  wait(5s)
  tab.click("Cashier window 1: next person reaches it")
  expect tab.texts(css("tbody tr:first-child td"))[..3]
    == ["09:00:05", "Cashier", "Reached window 1"]
  tab.click("Remove tap 5")
  tab.click("Cancel")
  expect tab.count(css(".person")) == 1
  tab.click("Remove tap 5")
  tab.click("Remove")
  expect tab.count(css(".person")) == 0
  wait(1s)
  tab.click("Remove tap 5")
  tab.click("Remove")
  expect tab.is_visible("That tap has to stay, because a later one depends on it.")
  expect tab.count(css(".serving")) == 1
}

test "a walkout who was seen is still the same person once an earlier tap is removed" {
  tab = start_tally()
  tab.click("Filing: someone joins")
  for _ in 0..3 {
    tab.click("Filing: someone joins")
    look_away(tab, 1m)
  }

  tab.click("Filing: number 3 in line gave up")
  tab.click("Remove tap 5")
  expect not tab.has_text(css("dialog"), "unidentified")
  tab.click("Remove")
  tab.reload()
  expect waits_of(tab) == [
    "1, Filing, 09:00:00, 3 min, Exact, –, First line, Still waiting, No",
    "2, Filing, 09:01:00, 2 min, Exact, –, First line, Gave up, No",
    "3, Filing, 09:02:00, 1 min, Exact, –, First line, Still waiting, No",
  ]
}

test "a call out of turn and a walkout stay with their people when a tap is removed" {
  tab = tally_twenty_minutes(scenes.called_from_the_middle())
  expect tab.texts(css(".line-filing .calls dd")) == ["1", "1"]
  tab.click("Tally")
  tab.click("Remove tap 6")
  tab.click("Remove")
  expect tab.is_visible("That tap has to stay, because a later one depends on it.")
  wait(1s)
  tab.click("Remove tap 8")
  tab.click("Remove")
  expect waits_of(tab) == [
    "1, Filing, 09:00:00, 20 min, Exact, –, First line, Still waiting, No",
    "2, Filing, 09:01:00, 5 min, Exact, –, First line, Gave up, No",
    "3, Filing, 09:02:00, 3 min, Exact, 15 min, First line, Still at the window, No",
    "4, Filing, 09:03:00, 17 min, Exact, –, First line, Still waiting, No",
  ]

  tab.click("Findings")
  expect tab.texts(css(".line-filing .calls dd")) == ["1", "0"] and tab.count(css(".groups")) == 0
}

test "the observer is told before a removal makes a walkout unidentified" {
  tab = start_tally()
  for _ in 0..4 { tab.click("Filing: someone joins") }
  tab.click("Filing window 1: next person reaches it")
  tab.click("Filing: number 1 in line gave up")
  tab.click("Remove tap 5")
  expect tab.has_text(css("dialog"), "that walkout will become unidentified")
  tab.click("Remove")
  expect tab.texts(css(".person")) == ["≈ 0:00"]
}

test "the sample's taps can be read but not removed" {
  tab = open_tab("/")
  tab.click("Tally")
  expect tab.count(css("tbody tr")) > 0 and tab.count(css("tbody button")) == 0
}

test "two tabs that remove the same double tap don't remove the real one too" {
  tab = start_tally()
  for _ in 0..2 { tab.click("Filing: someone joins") }
  tabs = [tab, open_tab("/")]
  for asker in tabs { asker.click("Remove tap 5") }
  for asker in tabs { asker.click("Remove") }
  expect tab.count(css(".person")) == 1
}

test "a yes removes nothing if the tally has changed since the question, and the page says so" {
  set_time_limit(180s)
  clicks: List<Text> = each(
    ["Filing: number 1 in line gave up"],
    ["Filing: someone joins"],
    ["Undo"],
    ["Remove tap 6", "Remove"],
  )

  tab = start_tally()
  for _ in 0..4 { tab.click("Filing: someone joins") }
  tab.click("Filing window 1: next person reaches it")
  other = open_tab("/")
  tab.click("Remove tap {each(5, 8, 9)}")
  for label in clicks { other.click(label) }
  changed = other.texts(css("tbody tr"))
  tab.click("Remove")
  expect other.texts(css("tbody tr")) == changed
  expect tab.is_visible("The tally changed while you were deciding, so nothing was removed.")
}

test "another line's estimates come and go with Undo, Redo and the removal of a priority" {
  tab = start_tally(at_reception: 1)
  at_filing = at_one_line(:filing, [(0, :join), (0, :join_with_priority), (1, :give_up(none))])
  tap_in(tab, [tap_at(0, :cashier, :join)] + at_filing, 1m)
  expect tab.texts(css(".line-cashier .person")) == ["≈ 1:00"]
  tab.click("Undo")
  expect tab.texts(css(".line-cashier .person")) == ["1:00"]
  tab.click("Redo")
  expect tab.texts(css(".line-cashier .person")) == ["≈ 1:00"]
  tab.click("Remove tap 6")
  tab.click("Remove")
  expect tab.texts(css(".line-cashier .person")) == ["1:00"]
  expect waits_of(tab) == [
    "1, Cashier, 09:00:00, 1 min, Exact, –, First line, Still waiting, No",
    "2, Filing, 09:00:00, ≈ 1 min, Estimate, –, First line, Gave up, No",
  ]
}

test "only a removal that's made leaves nothing to redo" {
  tab = start_tally(at_reception: 1)
  at_filing = at_one_line(:filing, [(0, :join), (0, :reach(0))])
  tap_in(tab, at_filing + [tap_at(0, :cashier, :join), tap_at(0, :reception, :join)], 0s)
  tab.click("Undo")
  log = log_of(tab)
  tab.click("Remove tap 6")
  tab.click("Cancel")
  expect log_of(tab) == log and not tab.is_disabled("Redo")

  tab.click("Remove tap 4")
  tab.click("Remove")
  expect tab.is_visible("That tap has to stay, because a later one depends on it.")
  expect log_of(tab) == log and not tab.is_disabled("Redo")

  wait(1s)
  tab.click("Remove tap 6")
  tab.click("Remove")
  expect log_of(tab) == log[..5] and tab.is_disabled("Redo")
}

test "removing the last tap of a tally that was left running for over a day moves its end" {
  tab = start_tally(at_reception: 1)
  joins = [tap_at(0, :filing, :join), tap_at(10, :cashier, :join), tap_at(60, :reception, :join)]
  tap_in(tab, joins, 1h)
  look_away(tab, 25h)
  expect tab.has_text(css(".study-heading"), "09:00 to 10:00")
  expect tab.texts(css(".totals dd:nth-child(2)"))[1] == "1 h 50 min"
  tab.click("Tally")
  tab.click("Remove tap 6")
  tab.click("Remove")
  tab.click("Findings")
  expect tab.has_text(css(".study-heading"), "09:00 to 09:10")
  expect tab.texts(css(".totals dd:nth-child(2)"))[1] == "10 min"
}

test "someone who was tapped as done is sent to the cashier, after the tally has ended" {
  tab = tally_twenty_minutes(scenes.wrongly_done())
  expect figures_of(tab, :cashier)[2] == "1 min"
  var log = log_of(tab)
  tab.click("Change tap 6")
  expect tab.has_text(css("dialog"), "09:02:00, Reception: Left window 1, done.")
  expect tab.texts(css("dialog button")) == ["Reception", "Cashier", "Filing", "Done", "Cancel"]
  expect tab.texts(css("dialog [aria-pressed=true]")) == ["Done"]
  tab.click(css("dialog button", text: "Cashier"))

  log[5] = "09:02:00, Reception, Left window 1, sent to Cashier"
  expect tab.count(css("dialog")) == 0 and log_of(tab) == log
  expect waits_of(tab).filter(row => row.contains("Cashier")) == [
    "1, Cashier, 09:02:00, 3 min, Exact, 3 min, Sent on, Served, No",
    "3, Cashier, 09:04:00, 16 min, Exact, –, First line, Still waiting, No",
  ]

  expect figures_of(tab, :cashier)
    == ["3", "2 arrived = 1 served + 0 gave up + 1 still there", "19 min"]

  // The replay calls C at 09:11, after the same 3 min pause as A had.
  tab.click("Move a clerk")
  expect tab.texts(css(".fit b")) == ["10 min", "19 min"]
}

test "a change is saved and downloaded, and can be changed back" {
  tab = tally_twenty_minutes(scenes.wrongly_done())
  at_first = (log_of(tab), waits_of(tab), figures_of(tab, :cashier))
  send(tab, 6, "Cashier")
  changed = (log_of(tab), waits_of(tab), figures_of(tab, :cashier))
  expect changed.2[2] == "19 min"
  tab.reload()
  expect (log_of(tab), waits_of(tab), figures_of(tab, :cashier)) == changed

  other = open_on_laptop(tab)
  expect (log_of(other), waits_of(other), figures_of(other, :cashier)) == changed

  send(tab, 6, "Done")
  expect (log_of(tab), waits_of(tab), figures_of(tab, :cashier)) == at_first
}

test "someone with priority takes it to the new line, and no longer joins the old one" {
  tab = tally_twenty_minutes([
    tap_at(0, :reception, :join_with_priority),
    tap_at(0, :reception, :reach(0)),
    tap_at(1, :filing, :join),
    tap_at(2, :reception, :leave(0, :cashier)),
    tap_at(4, :filing, :reach(0)),
    tap_at(6, :filing, :leave(0, none)),
  ])

  expect figures_of(tab, :cashier)[2] == "18 min"
  send(tab, 7, "Filing")
  expect figures_of(tab, :cashier)
    == ["2", "0 arrived = 0 served + 0 gave up + 0 still there", "0 s"]
  expect waits_of(tab)[1..] == [
    "2, Filing, 09:01:00, 19 min, Exact, –, First line, Still waiting, No",
    "1, Filing, 09:02:00, 2 min, Exact, 2 min, Sent on, Served, Yes",
  ]
}

test "a change to the same line makes a repeat trip" {
  tab = tally_twenty_minutes(at_one_line(:filing, [
    (0, :join), (0, :reach(0)), (5, :leave(0, none)),
  ]))
  send(tab, 6, "Filing")
  expect waits_of(tab)[1] == "1, Filing, 09:05:00, 15 min, Exact, –, Repeat trip, Still waiting, No"
  tab.click("Findings")
  expect tab.texts(css(".totals div:nth-child(3) dd"))
    == ["15 min", "1 trip, in line and at the window"]
}

test "a change that a later call depends on is refused with the reason, and keeps Redo" {
  tab = start_tally(at_reception: 1)
  sent = at_one_line(:reception, [(0, :join), (0, :reach(0)), (2, :leave(0, :cashier))])
  tap_in(tab, sent + [tap_at(3, :cashier, :reach(0)), tap_at(4, :filing, :join)], 5m)
  tab.click("Undo")
  log = log_of(tab)
  send(tab, 6, each("Filing", "Done"))
  expect tab.is_visible(
    "That tap can't be changed, because the call at Cashier at 09:03:00 would find nobody in line."
  )
  expect log_of(tab) == log and not tab.is_disabled("Redo")
  tab.reload()
  expect log_of(tab) == log
}

test "only a real change leaves nothing to redo, and Undo then takes back the last tap" {
  tab = start_tally(at_reception: 1)
  tap_in(tab, scenes.wrongly_done(), 10m)
  tab.click("Undo")
  var log = log_of(tab)
  expect log.last() == "09:06:00, Reception, Left window 1, done"
  for choice in ["Cancel", "Done"] {
    send(tab, 6, choice)
    expect log_of(tab) == log and not tab.is_disabled("Redo")
  }

  tab.click("Change tap 6")
  tab.press(each("escape", "enter"))
  expect tab.count(css("dialog")) == 0 and log_of(tab) == log and not tab.is_disabled("Redo")

  send(tab, 6, "Cashier")
  expect tab.is_disabled("Redo")
  tab.click("Undo")
  log[5] = "09:02:00, Reception, Left window 1, sent to Cashier"
  expect log_of(tab) == log[..log.size - 1]
}

test "just the rows for leaving a window offer a change, and none of the sample's" {
  tab = tally_twenty_minutes(scenes.wrongly_done())
  tab.click("Tally")
  expect tab.texts(css("tbody tr:has([aria-label^=Change]) td:first-child"))
    == ["09:08:00", "09:06:00", "09:02:00"]
  tab.click("Studies")
  tab.click("Sample morning")
  expect log_of(tab).any(row => row.contains("Left window")) and tab.count(css("tbody button")) == 0
}

test "a change is refused if it takes away someone who was picked later" {
  (act, person) =
    each((Act.reach_from(0, 1), "was picked for a window"), (Act.give_up(1), "gave up"))

  tab = tally_twenty_minutes(sent_before(:filing, [(2, :join_with_priority), (3, act)]))
  log = log_of(tab)
  send(tab, 6, "Done")
  expect tab.is_visible(
    "That tap can't be changed, because the person who {person} at Filing at 09:03:00 wouldn't be in that line."
  )
  expect log_of(tab) == log
}

test "the observer is asked before a change makes a walkout unidentified" {
  tab = tally_twenty_minutes(sent_before(:filing, [
    (2, :join), (3, :join), (4, :reach(0)), (5, :give_up(0)),
  ]))

  var log = log_of(tab)
  send(tab, 6, "Cashier")
  expect tab.has_text(css("dialog"), "that walkout will become unidentified")
  if each(true, false) {
    tab.click("Change")
    log[5] = "09:01:00, Reception, Left window 1, sent to Cashier"
    log[9] = "09:05:00, Filing, Someone unidentified gave up"
  } else {
    tab.click("Cancel")
  }

  expect log_of(tab) == log
}

test "nothing is changed if another tab has changed the tally meanwhile, and the page says so" {
  set_time_limit(120s)
  clicks: List<Text> = each(
    ["Filing: someone joins"],
    ["Undo"],
    ["Remove tap 4", "Remove"],
    ["Change tap 7", "Reception"],
  )

  tab = start_tally(at_reception: 1)
  served = at_one_line(:cashier, [(0, :join), (0, :reach(0)), (0, :leave(0, none))])
  tap_in(tab, [tap_at(0, :filing, :join)] + served, 1m)
  other = open_tab("/")
  tab.click("Change tap 7")
  for label in clicks { other.click(label) }
  log = log_of(other)
  tab.click(css("dialog button", text: "Filing"))
  expect tab.is_visible("The tally changed while you were deciding, so that tap was left as it is.")
  expect log_of(other) == log and log_of(tab) == log
}

test "another tab sees a change, and has nothing to redo after it" {
  tab = start_tally(at_reception: 1)
  tap_in(tab, scenes.wrongly_done(), 10m)
  other = open_tab("/")
  other.click("Undo")
  send(tab, 6, "Done")
  expect not other.is_disabled("Redo")
  send(tab, 6, "Filing")
  expect other.is_disabled("Redo")
  expect other.texts(css(".line-filing .count")) == ["1 waiting"]
}

test "in a long log, the right row is changed, and it stays in view with the focus" {
  visits = List.filled(12, [Act.join, :reach(0), :leave(0, none)].map(act => (1, act)))
  tab = open_study(at_one_line(:filing, visits.flatten()), 1200)
  tab.click("Tally")
  tab.click("Next page")
  var log = log_of(tab)
  send(tab, 7, "Cashier")
  log[6] = "09:01:00, Filing, Left window 1, sent to Cashier"
  expect tab.is_focused("Change tap 7") and log_of(tab) == log
}

test "on a phone, long rows show whole with their buttons, and nothing scrolls sideways" {
  set_time_limit(120s)
  tab = open_blank_tab()
  if each(true, false) { tab.add_touch_screen() }
  tab.visit("/")
  tab.click("New tally")
  tab.click("Start the clock")
  for _ in 0..13 { tab.press("1") }
  acts: List<Act> = [:reach_from(0, 11), :leave(0, :reception), :give_up(none)]
  tap_in(tab, acts.map(act => tap_at(0, :reception, act)), 1s)
  expect tab.texts(css("tbody td:nth-child(3)"))[1..3]
    == ["Left window 1, sent to Reception", "Number 12 called out of turn to window 1"]

  for width in [390, 360, 320, 800] {
    tab.resize(width, 800)

    // The page's top bar needs more than 320 on a touch screen, but the log doesn't.
    expect width == 320 or not tab.overflows_horizontally(css("html"))
    for box in tab.bounding_boxes(css("table, tbody td, tbody button")) {
      expect box.x >= 0.0 and box.x + box.width <= F64(width - 12)
    }

    for row in 1..=3 {
      for column in 1..=4 {
        expect not tab.overflows_horizontally(
          css("tbody tr:nth-child({row}) td:nth-child({column})")
        )
      }
    }
  }
}
