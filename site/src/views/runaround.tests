import test_tabs { css }
import ../observer { start_tally, tally_half_hour }

with test_tabs

test "the time lost between windows in a tallied half hour" {
  tab = tally_half_hour()
  tab.click("Findings")
  expect tab.texts(css(".shares b")) == ["11 min, or 69%", "3 min, or 19%", "2 min, or 13%"]
  expect tab.texts(css(".routes b")) == ["23 min", "15 min"]
  expect tab.texts(css(".routes p > span")) == [
    "Reception → Filing → Cashier → Filing · 1 visitor",
    "Reception → Cashier → Filing · 1 visitor",
  ]

  expect tab.texts(css(".routes .loss")) == ["Filing"]
  expect tab.attribute(css(".bar .onward"), "style") == "flex-grow: 180;"
  expect tab.attribute(css(".routes .in-line.again"), "style") == "flex-grow: 120;"
  expect tab.attribute(css(".routes li:last-child .bar"), "style") == "width: 65%;"
  expect tab.texts(css(".arc text"))
    == ["1 sent · 3 min", "2 sent · 2 min", "1 sent · 0 s", "1 sent · 0 s"]
  expect tab.attribute(css(".arc:has(.repeats)"), "aria-label")
    == "Cashier to Filing: 2 sent, who then waited 2 min"
}

test "after an unidentified walkout, they're estimates" {
  tab = tally_half_hour(place: none)
  tab.click("Findings")
  expect tab.texts(css(".shares b")) == ["≈ 12 min, or 75%", "≈ 4 min, or 25%", "≈ 0 s, or 0%"]
  expect tab.texts(css(".routes b")) == ["≈ 18 min", "≈ 15 min"]
  expect tab.count(css(".runaround .estimate-note")) == 1
}

test "someone who is sent to the back of the same line is shown on its box" {
  tab = start_tally()
  tab.click("Findings")
  expect tab.is_visible("Nobody has been sent from one line to another.")
  tab.click("Tally")
  tab.click("Filing: someone joins")
  tab.click("Filing window 1: next person reaches it")
  tab.click("Filing window 1: sent to Filing")
  tab.click("Findings")
  expect tab.texts(css(".stop .again")) == ["1 sent round again"]
  expect tab.is_visible("Nobody has finished yet.")
}
