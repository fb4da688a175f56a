import test_tabs { css, open_tab, wait }
import ../observer { look_away, start_tally }

with test_tabs

test "undo takes back a tap, and redo restores it at its own time" {
  tab = start_tally()
  expect tab.is_disabled("Undo") and tab.is_disabled("Redo")
  tab.click("Cashier: someone joins")
  wait(10s)
  tab.click("Cashier window 1: next person reaches it")
  expect tab.texts(css(".last-tap p")) == ["Cashier: Reached window 1 09:00:10"]
  wait(20s)
  tab.click("Undo")
  expect tab.texts(css(".person")) == ["0:30"]
  tab.click("Undo")
  expect tab.is_disabled("Undo")
  tab.click("Redo")
  tab.click("Redo")
  expect tab.texts(css(".serving .reach")) == ["Window 1 Serving 0:20"]
}

test "a new tap, in this tab or another, leaves nothing to redo" {
  tab = start_tally()
  tapper = if each(true, false) { tab } else { open_tab("/") }
  tab.click("Cashier: someone joins")
  tab.click("Undo")
  expect not tab.is_disabled("Redo")
  tapper.click("Filing: someone joins")
  expect tab.is_disabled("Redo")
}

test "an old tap can be removed, unless a later one depends on it" {
  tab = start_tally()
  tab.click("Cashier: someone joins")
  tab.click("Cashier: someone joins")
  wait(5s)
  tab.click("Cashier window 1: next person reaches it")
  expect tab.texts(css("tbody tr:first-child td"))[..3]
    == ["09:00:05", "Cashier", "Reached window 1"]
  tab.click("Remove tap 5")
  tab.click("Cancel")
  expect tab.count(css(".person")) == 1
  tab.click("Remove tap 5")
  tab.click("Remove")
  expect tab.count(css(".person")) == 0
  wait(1s)
  tab.click("Remove tap 5")
  tab.click("Remove")
  expect tab.is_visible("That tap has to stay, because a later one depends on it.")
  expect tab.count(css(".serving")) == 1
}

test "a walkout who was seen is still the same person once an earlier tap is removed" {
  tab = start_tally()
  tab.click("Filing: someone joins")
  for _ in 0..3 {
    tab.click("Filing: someone joins")
    look_away(tab, 1m)
  }

  tab.click("Filing: number 3 in line gave up")
  tab.click("Remove tap 5")
  expect not tab.has_text(css("dialog"), "unidentified")
  tab.click("Remove")
  tab.reload()
  tab.click("Waits")
  expect tab.texts(css("tbody td")).chunks(9).list().map(cells => cells.join(", ")) == [
    "1, Filing, 09:00:00, 3 min, Exact, –, First line, Still waiting, No",
    "2, Filing, 09:01:00, 2 min, Exact, –, First line, Gave up, No",
    "3, Filing, 09:02:00, 1 min, Exact, –, First line, Still waiting, No",
  ]
}

test "the observer is told before a removal makes a walkout unidentified" {
  tab = start_tally()
  for _ in 0..4 { tab.click("Filing: someone joins") }
  tab.click("Filing window 1: next person reaches it")
  tab.click("Filing: number 1 in line gave up")
  tab.click("Remove tap 5")
  expect tab.has_text(css("dialog"), "that walkout will become unidentified")
  tab.click("Remove")
  expect tab.texts(css(".person")) == ["≈ 0:00"]
}

test "ending stops the clock, either now or at the last tap" {
  (choice, total) = each(("End now", "7 min"), ("End at the last tap", "2 min"))
  tab = start_tally()
  tab.click("Filing: someone joins")
  look_away(tab, 2m)
  tab.click("Reception: open or close windows")
  tab.click("Close window 2")
  look_away(tab, 5m)
  tab.click("End the tally · 7:00")
  expect tab.has_text(
    css("dialog"),
    "1 person will be counted as still there. Your last tap was 5 min ago.",
  )
  tab.click(choice)
  wait(10m)
  expect tab.texts(css(".line-filing .total strong")) == [total]
  tab.reload()
  expect tab.texts(css(".line-filing .total strong")) == [total]
  tab.click("Tally")
  expect tab.count(css(".pad")) == 0
}

test "the sample's taps can be read but not removed" {
  tab = open_tab("/")
  tab.click("Tally")
  expect tab.count(css("tbody tr")) > 0 and tab.count(css("tbody button")) == 0
}

test "the keys work on the tally, but not while typing or on another screen" {
  tab = start_tally()
  for key in ["3", "3", "1", "2", "ctrl+z"] { tab.press(key) }
  tab.press_in(css("input[type=search]"), "1")
  tab.click("Findings")
  tab.press("1")
  tab.click("Tally")
  expect tab.texts(css(".count")) == ["1 waiting", "0 waiting", "2 waiting"]
}

test "two tabs that remove the same double tap don't remove the real one too" {
  tab = start_tally()
  for _ in 0..2 { tab.click("Filing: someone joins") }
  tabs = [tab, open_tab("/")]
  for asker in tabs { asker.click("Remove tap 5") }
  for asker in tabs { asker.click("Remove") }
  expect tab.count(css(".person")) == 1
}

test "a yes removes nothing if the tally has changed since the question, and the page says so" {
  set_time_limit(180s)
  clicks: List<Text> = each(
    ["Filing: number 1 in line gave up"],
    ["Filing: someone joins"],
    ["Undo"],
    ["Remove tap 6", "Remove"],
  )

  tab = start_tally()
  for _ in 0..4 { tab.click("Filing: someone joins") }
  tab.click("Filing window 1: next person reaches it")
  other = open_tab("/")
  tab.click("Remove tap {each(5, 8, 9)}")
  for label in clicks { other.click(label) }
  changed = other.texts(css("tbody tr"))
  tab.click("Remove")
  expect other.texts(css("tbody tr")) == changed
  expect tab.is_visible("The tally changed while you were deciding, so nothing was removed.")
}

test "each line has a key for priority, whose tap is undone, redone and saved like any other" {
  tab = start_tally()
  for key in ["4", "5", "5", "6", "6", "6", "6", "ctrl+z", "ctrl+z", "ctrl+shift+z"] {
    tab.press(key)
  }

  tab.reload()
  expect tab.texts(css(".count")) == ["1 waiting", "2 waiting", "3 waiting"]
  expect tab.count(css(".person .star")) == 6
}

test "a new tally in the same tab has nobody waiting, and nothing to redo" {
  tab = start_tally()
  tab.click("Filing: someone joins")
  tab.click("Undo")
  expect not tab.is_disabled("Redo")
  tab.click("New tally")
  tab.click("Start the clock")
  expect tab.texts(css(".count")) == ["0 waiting", "0 waiting", "0 waiting"]
  expect tab.is_disabled("Redo")
}
