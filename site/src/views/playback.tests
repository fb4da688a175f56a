import test_tabs { css, wait }
import ../observer { tally_half_hour, three_at_filing }

with test_tabs

test "both days can be stopped at any moment" {
  tab = three_at_filing()
  tab.type("Time", "180")
  expect tab.texts(css(".time")) == ["09:03"]
  expect tab.texts(css(".scene hgroup p")) == [
    "6 min of waiting so far · 0 finished · 0 gave up",
    "2 min of waiting so far · 1 finished · 0 gave up",
  ]

  expect tab.texts(css(".lane.line-filing text")) == ["Filing · 2 waiting", "Filing · 0 waiting"]
  expect tab.count(css(".scene:first-child .figure")) == 3
    and tab.count(css(".scene:last-child .figure")) == 2
  expect tab.count(css(".scene:last-child .line-reception .window.idle")) == 1
  expect tab.count(css(".scene:last-child .line-filing .window:not(.idle)")) == 2
}

test "playing pauses, stops at the end, and starts over" {
  tab = three_at_filing()
  tab.type("Time", "470")
  tab.click("Play")
  wait(1500ms)
  tab.click("Pause")
  wait(10s)
  expect tab.texts(css(".time")) == ["09:08"]
  tab.click("Play")
  wait(7s)
  expect tab.texts(css(".time")) == ["09:09"]
  tab.click("Play")
  expect tab.texts(css(".time")) == ["09:00"] and tab.is_visible("Pause")
}

test "the floor shows who is on a repeat trip" {
  tab = tally_half_hour()
  tab.click("Move a clerk")

  // With nobody moved, visitor 1 is back at the filing window from minute 18, and 4 waits behind.
  tab.type("Time", "1260")
  expect tab.count(css(".scene:first-child .figure")) == 2
  expect tab.attribute(css(".scene:first-child .figure.again"), "style") == "translate: 20px 163px;"
}
