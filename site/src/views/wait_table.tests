import test_tabs { css }
import ../observer { start_tally, tally_half_hour }

with test_tabs

test "every wait is listed, and those that an unidentified walkout touched are estimates" {
  tab = tally_half_hour(place: none)
  tab.click("Waits")
  expect tab.texts(css("tbody td")).chunks(8).list().map(cells => cells.join(", ")) == [
    "1, Reception, 09:00:00, 0 s, Exact, 2 min, First line, Served",
    "2, Reception, 09:01:00, 1 min, Exact, 2 min, First line, Served",
    "1, Filing, 09:02:00, 0 s, Exact, 4 min, Sent on, Served",
    "2, Cashier, 09:04:00, 0 s, Exact, 5 min, Sent on, Served",
    "3, Cashier, 09:05:00, ≈ 4 min, Estimate, 5 min, First line, Served",
    "1, Cashier, 09:06:00, ≈ 2 min, Estimate, –, Sent on, Gave up",
    "2, Filing, 09:09:00, 0 s, Exact, 7 min, Sent on, Served",
    "3, Filing, 09:14:00, 2 min, Exact, 7 min, Sent on, Served",
    "4, Filing, 09:20:00, 3 min, Exact, 7 min, First line, Still at the window",
    "5, Filing, 09:26:00, 4 min, Exact, –, First line, Still waiting",
  ]

  tab.click("Download all as CSV")
  sheet = tab.downloads()[0]
  expect sheet.name == "Tuesday waits.csv"
  lines = sheet.text().replace("\"", "").lines().map(line => Text(line))
  expect lines.size == 11 and lines[6] == "1,Cashier,09:06:00,120,Estimate,,Sent on,Gave up,Exact"

  // This wait is exact, but it was really visitor 1's, on a repeat trip.
  expect lines[0].ends_with(",Visitor and trip are")
  expect lines[8] == "3,Filing,09:14:00,120,Exact,420,Sent on,Served,Estimate"
}

test "there's nothing to download before anyone has come" {
  tab = start_tally()
  tab.click("Waits")
  expect tab.is_visible("Nobody has joined a line yet.") and tab.is_disabled("Download all as CSV")
}
