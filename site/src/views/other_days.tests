import test_tabs { css, open_tab, wait }
import ../observer { open_study, three_at_filing }
import ../rules/scenes

with test_tabs

test "the move is tried on other days, afresh for each choice" {
  tab = three_at_filing()

  // Service times a, b and c make waits of 2a + b with one window, and the less of a and b with
  // two. Of the pairs that these seeds draw, 2 and 3 save the least, and any where a is 4 the most.
  expect tab.texts(css(".other-days b")) == ["helps on 20"]
  expect tab.texts(css(".extremes")) == ["Worst day: saves 5 min. Best day: saves 8 min."]
  expect tab.count(css(".strip i")) == 20
  tab.click(css(".move span", text: "At Cashier"))
  expect tab.has_text(css(".other-days p"), "Trying it")
  wait(1s)
  expect tab.texts(css(".other-days b")) == ["helps on 0"]
  expect tab.texts(css(".extremes")) == ["Worst day: no change. Best day: no change."]
}

test "the sample's best move is likely, once its other days have been tried" {
  set_time_limit(120s)
  tab = open_tab("/")
  tab.click("Move a clerk")
  expect tab.has_text(css(".verdict"), "Reception to Filing might save 20 h 10 min")
  wait(1s)
  expect tab.has_text(css(".verdict"), "Reception to Filing would likely save 20 h 10 min")
  expect tab.texts(css(".move b"))[0] == "saves 20 h 10 min"
}

test "whatever the list calls a likely saving helps on most other days, in any study and period" {
  set_time_limit(180s)
  office = scenes.quiet_office(each(0..8))
  tab = open_study(office.taps, office.now)
  tab.click("Move a clerk")
  for start in ["0", "6"] {
    tab.type("Minute that the move starts", start)
    wait(3s)
    listed = tab.texts(css(".move b"))
    for index, name in tab.texts(css(".move span")) {
      if not listed[index].starts_with("saves ") { continue }
      tab.click(css(".move span", text: name))
      wait(1s)
      expect tab.count(css(".strip i:not(.worse)")) >= 11
    }
  }
}

test "a saving is still being checked until its days have been tried, and again for a new period" {
  tab = three_at_filing()
  expect not tab.screen().contains("still being checked")
  tab.type("Minute that the move starts", "1")
  for _ in 0..2 {
    expect tab.texts(css(".verdict"))
      == ["Moving a clerk from Reception to Filing might save 6 min of waiting, or 60%."]
    expect tab.has_text(css(".other-days"), "This saving is still being checked.")
    expect tab.texts(css(".move b"))
      == ["might save 6 min", "no change", "might save 6 min", "no change", "no change"]
    expect tab.texts(css(".move small")) == ["still being checked…", "still being checked…"]
    expect not tab.screen().contains("rely on")
    wait(400ms)
  }

  // The savings are checked while another move is chosen too.
  tab.click(css(".move span", text: "At Cashier"))
  wait(1s)
  expect tab.texts(css(".move b"))
    == ["saves 6 min", "no change", "saves 6 min", "no change", "no change"]
  expect not tab.screen().contains("still being checked")
}
