import test_tabs { css }
import ../observer { look_away, start_tally, tally_half_hour }

with test_tabs

test "the time lost between windows in a tallied half hour" {
  tab = tally_half_hour()
  tab.click("Findings")
  expect tab.texts(css(".shares b")) == ["11 min, or 69%", "3 min, or 19%", "2 min, or 13%"]
  expect tab.texts(css(".routes b")) == ["23 min", "15 min"]
  expect tab.texts(css(".routes p > span")) == [
    "Reception → Filing → Cashier → Filing · 1 visitor",
    "Reception → Cashier → Filing · 1 visitor",
  ]

  expect tab.texts(css(".routes .loss")) == ["Filing"]
  expect tab.attribute(css(".bar .onward"), "style") == "flex-grow: 180;"
  expect tab.attribute(css(".routes .in-line.again"), "style") == "flex-grow: 120;"
  expect tab.attribute(css(".routes li:last-child .bar"), "style") == "width: 65%;"
  expect tab.texts(css(".arc text"))
    == ["1 sent · 3 min", "2 sent · 2 min", "1 sent · 0 s", "1 sent · 0 s"]
  expect tab.attribute(css(".arc:has(.repeats)"), "aria-label")
    == "Cashier to Filing: 2 sent, who then waited 2 min"
}

test "after an unidentified walkout, they're estimates" {
  tab = tally_half_hour(place: none)
  tab.click("Findings")
  expect tab.texts(css(".shares b")) == ["≈ 12 min, or 75%", "≈ 4 min, or 25%", "≈ 0 s, or 0%"]
  expect tab.texts(css(".routes b")) == ["≈ 18 min", "≈ 15 min"]
  expect tab.count(css(".runaround .estimate-note")) == 1
  expect tab.texts(css(".arc text"))
    == ["1 sent · ≈ 2 min", "2 sent · ≈ 2 min", "1 sent · ≈ 0 s", "1 sent · ≈ 0 s"]
}

test "a walkout at any line makes estimates of who went where, unless they were seen" {
  line = each("Reception", "Cashier", "Filing")
  (who, mark) = each(("someone unidentified", "≈ "), ("number 1 in line", ""))
  tab = start_tally()
  tab.click("{line}: someone joins")
  tab.click("{line}: {who} gave up")
  tab.click("Filing: someone joins")
  for (here, next) in [("Filing", "sent to Cashier"), ("Cashier", "sent to Filing")] {
    tab.click("{here} window 1: next person reaches it")
    tab.click("{here} window 1: {next}")
    look_away(tab, 1m)
  }

  tab.click("Filing window 1: next person reaches it")
  tab.click("Filing window 1: done")
  tab.click("Findings")
  expect tab.texts(css(".totals div:nth-child(3) dd"))
    == ["{mark}1 min", "{mark}1 trip, in line and at the window"]
  expect tab.texts(css(".shares b"))
    == ["{mark}0 s, or 0%", "{mark}1 min, or 50%", "{mark}1 min, or 50%"]
  expect tab.texts(css(".arc text")) == ["1 sent · {mark}1 min", "1 sent · {mark}1 min"]
  expect tab.attribute(css(".arc:has(.repeats)"), "aria-label")
    == "Cashier to Filing: 1 sent, who then waited {mark}1 min"
  expect tab.texts(css(".routes b")) == ["{mark}2 min"]
  expect tab.count(css(".runaround .estimate-note")) == if mark == "" { 0 } else { 1 }
  expect tab.texts(css(".line-card:has(.estimate-note) h3")).map(title => title.starts_with(line))
    == if mark == "" { [] } else { [true] }
  tab.click("Waits")
  expect tab.screen().contains("Who went where after that is a guess too.") == (mark != "")
}

test "someone who is sent to the back of the same line is shown on its box" {
  tab = start_tally()
  tab.click("Findings")
  expect tab.is_visible("Nobody has been sent from one line to another.")
  tab.click("Tally")
  tab.click("Filing: someone joins")
  tab.click("Filing window 1: next person reaches it")
  tab.click("Filing window 1: sent to Filing")
  tab.click("Findings")
  expect tab.texts(css(".stop .again")) == ["1 sent round again"]
  expect tab.is_visible("Nobody has finished yet.")
}
