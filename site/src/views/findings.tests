import test_tabs { css }
import ../observer { open_study, start_tally, tally_half_hour }
import ../rules/scenes

with test_tabs

test "the findings of a tallied half hour" {
  tab = tally_half_hour()
  tab.click("Findings")
  expect tab.texts(css(".totals dd")) == [
    "5", "2 finished, 1 gave up, 2 still there",
    "16 min", "3 min 12 s for each visitor",
    "9 min", "1 trip, in line and at the window",
    "1 h 21 min", "40 min while another line waited",
  ]

  expect tab.texts(css(".line-card .total strong")) == ["1 min", "6 min", "9 min"]
  expect tab.texts(css(".ledger")) == [
    "2 arrived = 2 served + 0 gave up + 0 still there",
    "3 arrived = 2 served + 1 gave up + 0 still there",
    "5 arrived = 3 served + 0 gave up + 2 still there",
  ]

  expect tab.texts(css(".line-filing .waits dd")) == ["1 min 48 s", "1 min", "4 min", "1"]
  expect tab.texts(css(".line-reception .windows dd")) == ["4 min", "26 min", "30 min"]
  expect not tab.screen().contains("≈")

  expect tab.attribute(css(".line-cashier polyline.arrived"), "points")
    == "0,0 240,0 240,1 300,1 300,2 360,2 360,3 1800,3"
  expect tab.attribute(css(".line-cashier polyline.departed"), "points")
    == "0,0 240,0 240,1 480,1 480,2 540,2 540,3 1800,3"
  expect tab.attribute(css(".line-cashier polygon.busy"), "points")
    == "0,0 240,0 240,1 840,1 840,0 1800,0 1800,0"
  expect tab.attribute(css(".line-filing polygon.gap"), "points")
    == [
      "0,0 120,0 120,1 540,1 540,2 840,2 840,3 1200,3 1200,4 1560,4 1560,5 1800,5",
      "1800,4 1380,4 1380,3 960,3 960,2 540,2 540,1 120,1 120,0 0,0",
    ].join(" ")
  expect tab.attribute(css(".line-filing polygon.needed"), "points")
    == "0,0 60,0 60,1 1800,1 1800,0"
  expect tab.attribute(css(".line-reception polygon.idle"), "points") == "0,0 0,2 1800,2 1800,0"
  expect tab.attribute(css(".line-reception .flows svg"), "viewBox") == "0 -6 1800 6"
  expect tab.texts(css(".line-filing .flows .level")) == ["3", "6"]
  expect tab.texts(css(".line-filing .time-axis span")) == ["09:00", "09:10", "09:20", "09:30"]
  expect tab.count(css(".line-cashier .mark")) == 1
}

test "an unidentified walkout marks the individual waits, but not the totals" {
  tab = tally_half_hour(place: none)
  tab.click("Findings")
  expect tab.texts(css(".line-cashier .waits dd")) == ["2 min", "≈ 2 min", "≈ 4 min", "2"]
  expect tab.texts(css(".line-card .estimate-note"))
    == ["≈ marks an estimate: 1 unidentified person left this line."]
  expect tab.texts(css(".totals dd:nth-child(2)")) == ["5", "16 min", "≈ 0 s", "1 h 21 min"]
}

test "a walkout who may have had priority marks another line's waits, and the page says why" {
  tab = open_study(scenes.walkout_before_q(), 20 * 60)
  expect tab.texts(css(".line-cashier .waits dd")) == ["1 min", "≈ 1 min", "≈ 1 min", "1"]
  expect tab.texts(css(".totals dd:nth-child(2)"))[1] == "18 min"
  why = "it's a guess whether someone unidentified who left a line had priority, and that can change any wait until the office is next empty."
  expect tab.texts(css(".line-card .estimate-note")) == [
    "≈ marks an estimate: {why}",
    "≈ marks an estimate: 1 unidentified person left this line. Also, {why}",
  ]
}

test "a tally with no visitors has findings too" {
  tab = start_tally()
  tab.click("Findings")
  expect tab.texts(css(".line-filing .waits dd")) == ["–", "–", "–", "0"]
}

test "the pointer reads off all three lines at one time" {
  set_time_limit(120s)
  tab = tally_half_hour()
  tab.click("Findings")
  tab.point_at(css(".line-filing .flows svg"), 420, -3)
  expect tab.texts(css(".reading span"))
    == ["2 arrived, 2 departed", "3 arrived, 1 departed", "1 arrived, 1 departed"]
}

test "the keyboard reads off all three lines too" {
  set_time_limit(120s)
  tab = tally_half_hour()
  tab.click("Findings")
  for _ in 0..3 { tab.press("tab") }
  for key in ["home", "pageup", "pageup"] { tab.press(key) }
  expect tab.texts(css(".reading strong"))
    == ["09:06 · 0 waiting", "09:06 · 2 waiting", "09:06 · 0 waiting"]
}
