import test_tabs { BrowserTab, css, open_tab, wait }
import ../observer { start_tally }

with test_tabs

// People join a second apart, so the last has waited 0:01.
fn line_up(tab: BrowserTab, line: Str, count: Int) {
  for _ in 0..count {
    tab.click("{line}: someone joins")
    wait(1s)
  }
}

fn latest_tap(tab: BrowserTab) -> Text { tab.texts(css("tbody td:nth-child(3)"))[0] }

test "on a phone, the twelfth in line is called out of turn, and that's undone, redone and saved" {
  set_time_limit(120s)
  tab = start_tally(at_reception: 1)
  tab.resize(390, 800)
  line_up(tab, "Filing", 12)
  for box in tab.bounding_boxes(css(".pad, .pad .key, .pad .join")) {
    expect box.y >= 0.0 and box.y + box.height <= 800.0 and box.x + box.width <= 390.0
  }

  expect tab.bounding_box(css("h1")).y > 0.0
  strip = tab.bounding_box(css(".line-filing .people"))
  people = tab.bounding_boxes(css(".person"))
  expect people.count(box => box.x + box.width <= strip.x + strip.width) == 5
  expect tab.texts(css(".more")) == ["+7 more"]

  (log, line) = (tab.texts(css("tbody tr")), tab.texts(css(".person")))
  tab.click("Filing: someone is called out of turn")
  tab.click("Pick number 12 in line")
  tab.click("Cancel")
  expect tab.texts(css("tbody tr")) == log

  tab.click("Filing: someone is called out of turn")
  expect tab.is_disabled("Called to window 1")
  tab.click("Pick number 12 in line")
  tab.click("Called to window 1")
  expect latest_tap(tab) == "Number 12 called out of turn to window 1"
  expect tab.texts(css(".person")) == line[..11]
  tab.click("Undo")
  expect tab.texts(css(".person")) == line
  tab.click("Redo")
  tab.reload()
  tab.click("Waits")
  expect tab.texts(css("tbody td:nth-child(8)")).find("Still at the window") == 11
}

test "a call can go to any free window, and picking the front is an ordinary call" {
  (number, logged, left) = each(
    (1, "Reached window 2", "0:02 0:01"),
    (2, "Number 2 called out of turn to window 2", "0:03 0:01"),
  )

  tab = start_tally()
  line_up(tab, "Reception", 3)
  tab.click("Reception: someone is called out of turn")
  tab.click("Pick number {number} in line")
  tab.click("Called to window 2")
  expect latest_tap(tab) == logged and tab.texts(css(".person")).join(" ") == left
  expect tab.texts(css(".serving .reach b")) == ["Window 2"]

  tab.click("Reception: someone is called out of turn")
  expect tab.texts(css("dialog footer button")) == ["Called to window 1", "Gave up", "Cancel"]
  tab.press("escape")
  expect latest_tap(tab) == logged and tab.count(css("dialog")) == 0
}

test "a call out of turn needs a free window, and someone behind the front" {
  tab = start_tally()
  for is_disabled in [true, false, false] {
    line_up(tab, "Filing", 1)
    expect tab.is_disabled("Filing: someone is called out of turn") == is_disabled
  }

  tab.click("Filing window 1: next person reaches it")
  expect tab.is_disabled("Filing: someone is called out of turn")
}

test "someone who doesn't fit can be seen to give up" {
  tab = start_tally()
  line_up(tab, "Filing", 5)
  expect tab.count(css(".more")) == 0
  line_up(tab, "Filing", 1)
  tab.click("Filing: 1 more in line")
  expect tab.is_disabled(css("dialog button", text: "Gave up"))
  tab.click("Pick number 6 in line")
  tab.click(css("dialog button", text: "Gave up"))
  expect latest_tap(tab) == "Number 6 in line gave up"
  expect tab.texts(css(".person")) == ["0:06", "0:05", "0:04", "0:03", "0:02"]
}

test "a pick stays with its person while another tab taps, and lapses if they go" {
  tab = start_tally()
  line_up(tab, "Filing", 4)
  other = open_tab("/")
  tab.click("Filing: someone is called out of turn")
  tab.click("Pick number 2 in line")
  other.click("Filing: someone joins with priority")
  expect tab.attribute(css("dialog [aria-pressed=true]"), "aria-label") == "Pick number 3 in line"
  if each(true, false) {
    other.click("Filing: number 3 in line gave up")
    expect tab.is_disabled("Called to window 1")
  } else {
    tab.click("Called to window 1")
    expect other.texts(css(".person")) == ["0:00", "0:04", "0:02", "0:01"]
  }
}
