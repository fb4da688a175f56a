import test_tabs { css, open_tab, wait }
import ../observer { start_tally }

with test_tabs

test "a visitor is tapped through reception and on to the cashier" {
  tab = start_tally()
  expect tab.is_disabled("Reception window 2: next person reaches it")
  expect tab.is_disabled("Reception: someone unidentified gave up")
  tab.click("Reception: someone joins")
  wait(65s)
  expect tab.texts(css(".person")) == ["1:05"]
  expect tab.is_disabled("Reception window 2: sent to Cashier")
  tab.click("Reception window 2: next person reaches it")
  wait(20s)
  expect tab.texts(css(".serving .reach")) == ["Window 2 Serving 0:20"]
  tab.click("Reception window 2: sent to Cashier")
  expect tab.texts(css(".count")) == ["0 waiting", "1 waiting", "0 waiting"]
  expect tab.is_disabled("Reception window 2: done")
}

test "tapping a person keeps the waits exact, and an unidentified walkout makes estimates of them" {
  tab = start_tally()
  for _ in 0..4 {
    tab.click("Filing: someone joins")
    wait(10s)
  }

  tab.click("Filing: number 1 in line gave up")
  expect tab.texts(css(".person")) == ["0:30", "0:20", "0:10"]
  tab.click("Filing: someone unidentified gave up")
  tab.click("Filing: someone joins")
  expect tab.texts(css(".person")) == ["≈ 0:30", "≈ 0:10", "0:00"]
}

test "a double click on a person doesn't also remove whoever steps into their place" {
  tab = start_tally()
  for _ in 0..3 { tab.click("Filing: someone joins") }
  tab.double_click("Filing: number 1 in line gave up")
  expect tab.count(css(".person")) == 2
}

test "windows open and close, but not on someone who is being served" {
  tab = start_tally()
  tab.click("Cashier: open or close windows")
  tab.click("Open window 2")
  tab.click("Cashier: someone joins")
  tab.click("Cashier window 2: next person reaches it")
  tab.click("Cashier: open or close windows")
  expect tab.is_disabled("Close window 2")
  tab.click("Close window 1")
  expect tab.texts(css(".line-cashier .reach b")) == ["Window 2"]
}

test "two tabs keep one tally between them" {
  first = start_tally()
  second = open_tab("/")
  for _ in 0..3 {
    first.click("Reception: someone joins")
    second.click("Filing: someone joins")
  }

  for tab in [first, second] {
    expect tab.texts(css(".count")) == ["3 waiting", "0 waiting", "3 waiting"]
  }
}

test "only someone who is back in a line that they've been through is shown in red" {
  tab = start_tally()
  tab.click("Filing: someone joins")
  tab.click("Filing window 1: next person reaches it")
  tab.click("Filing window 1: sent to Cashier")
  expect tab.count(css(".person")) == 1 and tab.count(css(".person.loss")) == 0
  tab.click("Cashier window 1: next person reaches it")
  tab.click("Cashier window 1: sent to Filing")
  tab.click("Filing: someone joins")
  expect tab.attribute(css(".person.loss"), "aria-label") == "Filing: number 1 in line gave up"
}

test "someone with priority is marked, goes ahead, and keeps it where they're sent" {
  tab = start_tally()
  for label in ["joins", "joins with priority", "joins with priority"] {
    tab.click("Filing: someone {label}")
    wait(10s)
  }

  expect tab.texts(css(".person")) == ["0:20", "0:10", "0:30"]
  expect tab.texts(css(".person:has(.star)")) == ["0:20", "0:10"]
  expect tab.texts(css("tbody td:nth-child(3)"))[..3]
    == ["Someone joined with priority", "Someone joined with priority", "Someone joined"]

  tab.click("Cashier: someone joins")
  tab.click("Filing window 1: next person reaches it")
  expect tab.count(css(".serving .star")) == 1
  wait(5s)
  tab.click("Filing window 1: sent to Cashier")
  expect tab.texts(css(".line-cashier .person")) == ["0:00", "0:05"]
  tab.click("Cashier: number 1 in line (priority) gave up")
  tab.click("Cashier window 1: next person reaches it")
  expect tab.count(css(".serving")) == 1 and tab.count(css(".serving .star")) == 0
}
