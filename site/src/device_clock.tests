import test_tabs { BrowserTab, css, open_tab, wait }
import ./observer { look_away, start_tally }

// The page can't tell a clock that's set forward from a device that has slept.
shared type SettableClock { ahead: Duration = 0s }

SettableClock is DeviceClock {
  fn now(self) -> Moment { Clock.now() + @ahead }
}

with test_tabs, DeviceClock = SettableClock {}

// Someone joins the filing line at 09:01:30.
fn one_at_filing() -> BrowserTab {
  page = start_tally()
  look_away(page, 90s)
  page.click("Filing: someone joins")
  page
}

// The cells in Waits from Joined to At the window.
fn first_wait(page: BrowserTab) -> List<Text> {
  page.click("Waits")
  page.texts(css("tbody td"))[2..6]
}

test "a tally carries on when the clock is set back, and after a reload" {
  page = one_at_filing()
  DeviceClock.ahead -= 1h
  wait(5s)
  page.click("Filing window 1: next person reaches it")
  wait(10s)
  page.reload()
  page.click("Filing window 1: done")
  expect first_wait(page) == ["09:01:30", "5 s", "Exact", "10 s"]
  expect page.is_visible("Running since 09:00") and page.count(css(".alert")) == 0
}

test "a page that finds the clock behind the last tap carries on from there, and warns" {
  one_at_filing().close()
  DeviceClock.ahead -= 1h
  page = open_tab("/")
  wait(5s)
  page.click("Filing window 1: next person reaches it")
  expect first_wait(page)[..2] == ["09:01:30", "5 s"]
  expect page.has_text(css(".alert"), "some time may be missing")
}
