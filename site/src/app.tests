import test_tabs { css, open_tab, wait }
import ./observer { open_file, start_tally, three_at_filing, wait_cells }

with test_tabs

// The page wrote this before it knew of priority, and showed the figures in the test below.
const old_file: [u8] = embed "golden/before_priority.json"

test "the page opens on the sample's findings" {
  tab = open_tab("/")
  expect tab.texts(css("h1")) == ["Sample morning"]
  expect tab.is_visible("Nov 16, 2026, 08:15 to 12:15")
  expect tab.count(css(".line-card")) == 3
}

test "the README's example runs as shown" {
  tab = three_at_filing()
  tab.click("Tally")
  tab.click(css(".live > footer button"))
  tab.click("End now")
  expect tab.texts(css(".totals dd:nth-child(2)"))[..2] == ["3", "10 min"]
  expect wait_cells(tab).map(cells => cells[3..5].join(" "))
    == ["0 s Exact", "4 min Exact", "6 min Exact"]
  tab.click("Move a clerk")
  wait(1s)
  expect tab.texts(css(".verdict"))
    == ["Moving a clerk from Reception to Filing would likely save 8 min of waiting, or 80%."]
}

test "a new tally keeps running through a reload, and through a look at the sample" {
  tab = start_tally()
  wait(1m)
  tab.reload()
  expect tab.texts(css("h1")) == ["Tuesday"]
  tab.click("Studies")
  tab.click("Sample morning")
  wait(1m)
  tab.click("Studies")
  tab.click(css("[role=menuitemradio][aria-checked=false]"))
  tab.click("Findings")
  expect tab.texts(css(".totals dd:nth-child(2)")) == ["0", "0 s", "0 s", "8 min"]
}

test "a tally with no name gets one, and a canceled one isn't kept" {
  tab = start_tally(name: "  ")
  tab.click("New tally")
  tab.type("Name", "Never started")
  tab.click("Cancel")
  expect tab.texts(css("h1")) == ["Registry visit"]
  tab.click("Studies")
  expect tab.count(css("[role=menuitemradio]")) == 2
}

test "nothing that anyone clicks or types makes the page panic" {
  set_time_limit(180s)
  tab = start_tally()
  tab.run_random_steps(100)
}

test "every chart can be read by keys from end to end, until the focus leaves it" {
  set_time_limit(120s)
  tab = open_tab("/")
  var charts = 0
  for screen in Screen.all {
    tab.click(screen.label)

    // Tab has to reach them all, in order.
    for _ in 0..tab.count(css(".plot")) {
      for _ in 0..15 {
        tab.press("tab")
        if tab.count(css(".plot :focus")) > 0 { break }
      }

      for (key, time) in [
        ("end", "12:15"), ("right", "12:15"), ("pagedown", "11:51"), ("left", "11:50"),
        ("home", "08:15"), ("left", "08:15"), ("pageup", "08:39"), ("right", "08:39"),
        ("right", "08:40"),
      ] {
        tab.press(key)
        expect tab.count(css(".reading, .caption"), showing: time) == 3
      }

      charts += 1
    }

    tab.focus("New tally")
    expect tab.count(css(".cursor")) == 0
  }

  expect charts == 9
}

test "every screen fits a phone" {
  set_time_limit(120s)
  tab = open_tab("/")
  tab.resize(360, 740)
  for label in Screen.all.map(item => Text(item.label)) + ["New tally", "Start the clock"] {
    tab.click(label)
    expect not tab.overflows_horizontally(css("html"))
  }
}

test "a study from before priority has the same findings and moves, and nothing on priority" {
  tab = open_tab("/")
  expect tab.screen().contains("priority")
  open_file(tab, old_file)
  expect tab.texts(css(".totals dd:nth-child(2)")) == ["5", "16 min", "≈ 0 s", "1 h 21 min"]
  expect tab.texts(css(".line-cashier .waits dd")) == ["2 min", "≈ 2 min", "≈ 4 min", "2"]
  findings = tab.screen()

  tab.click("Move a clerk")
  wait(1s)
  expect tab.texts(css(".move b")) == [
    "might save 5 min 1 s",
    "might add 3 min 59 s",
    "might save 7 min 1 s",
    "no change",
    "no change",
  ]
  expect tab.texts(css(".extremes")) == ["Worst day: no change. Best day: saves 9 min 6 s."]
  for text in [findings, tab.screen()] {
    expect not text.lower_ascii().contains("priority") and not text.contains("out of turn")
  }

  tab.click("Waits")
  expect tab.texts(css("tbody td:last-child")) == List.filled(10, Text("No"))
}
