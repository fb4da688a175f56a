import test_tabs { css, open_tab, wait }
import ../observer { look_away, start_tally }

with test_tabs

test "undo takes back a tap, and redo restores it at its own time" {
  tab = start_tally()
  expect tab.is_disabled("Undo") and tab.is_disabled("Redo")
  tab.click("Cashier: someone joins")
  wait(10s)
  tab.click("Cashier window 1: next person reaches it")
  expect tab.texts(css(".last-tap p")) == ["Cashier: Reached window 1 09:00:10"]
  wait(20s)
  tab.click("Undo")
  expect tab.texts(css(".person")) == ["0:30"]
  tab.click("Undo")
  expect tab.is_disabled("Undo")
  tab.click("Redo")
  tab.click("Redo")
  expect tab.texts(css(".serving .reach")) == ["Window 1 Serving 0:20"]
}

test "a new tap, in this tab or another, leaves nothing to redo" {
  tab = start_tally()
  tapper = if each(true, false) { tab } else { open_tab("/") }
  tab.click("Cashier: someone joins")
  tab.click("Undo")
  expect not tab.is_disabled("Redo")
  tapper.click("Filing: someone joins")
  expect tab.is_disabled("Redo")
}

test "ending stops the clock, either now or at the last tap" {
  (choice, total) = each(("End now", "7 min"), ("End at the last tap", "2 min"))
  tab = start_tally()
  tab.click("Filing: someone joins")
  look_away(tab, 2m)
  tab.click("Reception: open or close windows")
  tab.click("Close window 2")
  look_away(tab, 5m)
  tab.click("End the tally · 7:00")
  expect tab.has_text(
    css("dialog"),
    "1 person will be counted as still there. Your last tap was 5 min ago.",
  )
  tab.click(choice)
  wait(10m)
  expect tab.texts(css(".line-filing .total strong")) == [total]
  tab.reload()
  expect tab.texts(css(".line-filing .total strong")) == [total]
  tab.click("Tally")
  expect tab.count(css(".pad")) == 0
}

test "the keys work on the tally, but not while typing or on another screen" {
  tab = start_tally()
  for key in ["3", "3", "1", "2", "ctrl+z"] { tab.press(key) }
  tab.press_in(css("input[type=search]"), "1")
  tab.click("Findings")
  tab.press("1")
  tab.click("Tally")
  expect tab.texts(css(".count")) == ["1 waiting", "0 waiting", "2 waiting"]
}

test "each line has a key for priority, whose tap is undone, redone and saved like any other" {
  tab = start_tally()
  for key in ["4", "5", "5", "6", "6", "6", "6", "ctrl+z", "ctrl+z", "ctrl+shift+z"] {
    tab.press(key)
  }

  tab.reload()
  expect tab.texts(css(".count")) == ["1 waiting", "2 waiting", "3 waiting"]
  expect tab.count(css(".person .star")) == 6
}

test "a new tally in the same tab has nobody waiting, and nothing to redo" {
  tab = start_tally()
  tab.click("Filing: someone joins")
  tab.click("Undo")
  expect not tab.is_disabled("Redo")
  tab.click("New tally")
  tab.click("Start the clock")
  expect tab.texts(css(".count")) == ["0 waiting", "0 waiting", "0 waiting"]
  expect tab.is_disabled("Redo")
}
