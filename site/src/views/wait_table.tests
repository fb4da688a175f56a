import test_tabs { BrowserTab, css }
import ../observer {
  csv_cells, open_study, start_tally, tally_half_hour, tally_twenty_minutes, wait_cells, waits_of,
}
import ../rules/scenes

with test_tabs

fn download_csv(tab: BrowserTab) -> List<List<Text>> {
  tab.click("Download all as CSV")
  csv_cells(tab.downloads()[0].text())
}

test "every wait is listed, and those that an unidentified walkout touched are estimates" {
  tab = tally_half_hour(place: none)
  expect waits_of(tab) == [
    "1, Reception, 09:00:00, 0 s, Exact, 2 min, First line, Served, No",
    "2, Reception, 09:01:00, 1 min, Exact, 2 min, First line, Served, No",
    "1, Filing, 09:02:00, 0 s, Exact, 4 min, Sent on, Served, No",
    "2, Cashier, 09:04:00, 0 s, Exact, 5 min, Sent on, Served, No",
    "3, Cashier, 09:05:00, ≈ 4 min, Estimate, 5 min, First line, Served, No",
    "1, Cashier, 09:06:00, ≈ 2 min, Estimate, –, Sent on, Gave up, No",
    "2, Filing, 09:09:00, 0 s, Exact, 7 min, Sent on, Served, No",
    "3, Filing, 09:14:00, 2 min, Exact, 7 min, Sent on, Served, No",
    "4, Filing, 09:20:00, 3 min, Exact, 7 min, First line, Still at the window, No",
    "5, Filing, 09:26:00, 4 min, Exact, –, First line, Still waiting, No",
  ]

  rows = download_csv(tab).map(cells => cells.join(","))
  expect tab.downloads()[0].name == "Tuesday waits.csv"
  expect rows.size == 11 and rows[6] == "1,Cashier,09:06:00,120,Estimate,,Sent on,Gave up,Exact,No"

  // This wait is exact, but it was really visitor 1's, on a repeat trip.
  expect rows[0].ends_with(",Visitor and trip are,Priority")
  expect rows[8] == "3,Filing,09:14:00,120,Exact,420,Sent on,Served,Estimate,No"
}

test "there's nothing to download before anyone has come" {
  tab = start_tally()
  tab.click("Waits")
  expect tab.is_visible("Nobody has joined a line yet.") and tab.is_disabled("Download all as CSV")
}

test "those with priority wait less, and a column says who they are" {
  tab = tally_twenty_minutes(scenes.two_with_priority())
  expect waits_of(tab) == [
    "1, Reception, 09:00:00, 0 s, Exact, 4 min, First line, Served, No",
    "2, Reception, 09:01:00, 11 min, Exact, 4 min, First line, Served, No",
    "3, Reception, 09:02:00, 2 min, Exact, 4 min, First line, Served, Yes",
    "4, Reception, 09:03:00, 5 min, Exact, 4 min, First line, Served, Yes",
  ]

  expect download_csv(tab).map(cells => cells[cells.size - 1])
    == ["Priority", "No", "No", "Yes", "Yes"]

  tab.click("Filter by Priority")
  tab.click("Yes")
  expect tab.texts(css("tbody td:first-child")) == ["3", "4"]
}

test "someone who is sent on keeps their priority" {
  expect waits_of(tally_twenty_minutes(scenes.sent_on_with_priority()))[2..] == [
    "3, Cashier, 09:00:00, 6 min, Exact, 14 min, First line, Still at the window, No",
    "1, Cashier, 09:02:00, 3 min, Exact, 1 min, Sent on, Served, Yes",
  ]
}

test "a call out of turn makes no wait an estimate" {
  expect waits_of(
    tally_twenty_minutes(scenes.two_with_priority(second_call: :reach_from(0, 2)))
  )[1..]
    == [
      "2, Reception, 09:01:00, 3 min, Exact, 4 min, First line, Served, No",
      "3, Reception, 09:02:00, 6 min, Exact, 4 min, First line, Served, Yes",
      "4, Reception, 09:03:00, 9 min, Exact, 4 min, First line, Served, Yes",
    ]
}

test "an unidentified walkout is taken not to have priority, so a later wait is an estimate" {
  expect waits_of(tally_twenty_minutes(scenes.walkout_among_priority())) == [
    "1, Filing, 09:00:00, ≈ 9 min, Estimate, 1 min, First line, Served, No",
    "2, Filing, 09:01:00, ≈ 3 min, Estimate, –, First line, Gave up, No",
    "3, Filing, 09:02:00, ≈ 4 min, Estimate, 1 min, First line, Served, Yes",
    "4, Filing, 09:03:00, ≈ 4 min, Estimate, 1 min, First line, Served, Yes",
    "5, Filing, 09:05:00, ≈ 3 min, Estimate, 1 min, First line, Served, Yes",
  ]
}

test "a walkout who may have had priority makes estimates at every line, until the office is empty" {
  tab = open_study(scenes.walkout_before_q(), 20 * 60)
  expect waits_of(tab) == [
    "1, Filing, 09:00:00, ≈ 2 min, Estimate, –, First line, Gave up, No",
    "2, Filing, 09:01:00, ≈ 3 min, Estimate, 10 min, First line, Served, Yes",
    "3, Filing, 09:03:00, ≈ 11 min, Estimate, 1 min, First line, Served, Yes",
    "4, Cashier, 09:10:00, ≈ 1 min, Estimate, 1 min, First line, Served, No",
    "5, Filing, 09:16:00, 1 min, Exact, 1 min, First line, Served, No",
  ]

  expect download_csv(tab)[1..].map(cells => cells[3..5].join(" "))
    == ["120 Estimate", "180 Estimate", "660 Estimate", "60 Estimate", "60 Exact"]
}

// Just the columns Waited and Wait is.
fn labeled_waits(tab: BrowserTab) -> List<Text> {
  wait_cells(tab).map(cells => cells[3..5].join(" "))
}

test "with no priority in the line, an unidentified walkout labels only those who were in it" {
  expect labeled_waits(open_study(scenes.walkout_before_q(later: :join), 20 * 60))
    == ["≈ 4 min Estimate", "≈ 1 min Estimate", "11 min Exact", "1 min Exact", "1 min Exact"]
}

test "someone with priority who is seen to give up leaves every wait exact" {
  expect labeled_waits(open_study(scenes.walkout_before_q(place: 0), 20 * 60))
    == ["14 min Exact", "1 min Exact", "1 min Exact", "1 min Exact", "1 min Exact"]
}
