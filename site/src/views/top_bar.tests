import test_tabs { css, open_blank_tab }
import ../observer { look_away, open_file, open_on_laptop, start_tally, tally_twenty_minutes }
import ../rules/scenes

with test_tabs

test "a downloaded tally opens on another device, on the office's own clock" {
  tab = open_blank_tab()
  tab.set_time_zone("America/Lima")
  tab.visit("/")
  tab.click("New tally")
  tab.click("Start the clock")
  tab.click("Cashier: someone joins")
  look_away(tab, 5m)
  expect tab.is_visible("Running since 04:00")
  other = open_on_laptop(tab)
  expect other.has_text(css(".study-heading"), "04:00 to 04:05")
  expect other.texts(css(".line-cashier .total strong")) == ["5 min"]
}

test "priority and a call out of turn are in a download" {
  tab = tally_twenty_minutes(scenes.two_with_priority(second_call: :reach_from(0, 2)))
  other = open_on_laptop(tab)
  expect other.texts(css(".line-reception .groups dd"))[..2] == ["2", "15 min"]
  expect other.texts(css(".line-reception .calls dd")) == ["1", "1"]
}

test "a file that isn't a study is refused, and changes nothing" {
  (bytes, reason) = each(
    (List.filled(3, u8(255)), "it isn't a saved study"),
    (List.filled(2_000_001, u8(32)), "it's too large to be a study"),
  )

  tab = start_tally()
  open_file(tab, bytes)
  expect tab.is_visible("“visit.json” wasn't opened: {reason}.")
  expect tab.texts(css("h1")) == ["Tuesday"]
}

test "a study is deleted only after a yes, and the sample can't be" {
  tab = start_tally()
  for (answer, heading) in [("Cancel", "Tuesday"), ("Delete", "Sample morning")] {
    tab.click("Studies")
    tab.click("Delete this study…")
    tab.click(answer)
    tab.reload()
    expect tab.texts(css("h1")) == [heading]
  }

  tab.click("Studies")
  expect tab.count(css("[role=menuitemradio]")) == 1 and tab.is_disabled("Delete this study…")
}
