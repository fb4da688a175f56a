import json
import random
import test_tabs { BrowserTab, css, open_tab, wait }
import ./observer { look_away, start_tally, wait_cells }
import ./rules/study { Study }
import ./wording

// The page can't tell a clock that's set forward from a device that has slept.
shared type SettableClock { ahead: Duration = 0s }

SettableClock is DeviceClock {
  fn now(self) -> Moment { Clock.now() + @ahead }
  fn steady_ms(self) -> Int { Clock.monotonic_micros() / 1000 }
}

with test_tabs, DeviceClock = SettableClock {}

// A browser hides a page as it leaves, and the page then reads the clock. A test's provider can't
// answer by then, so these two hide it first.
fn reload(page: BrowserTab) {
  page.hide()
  page.reload()
  page.show()
}

fn close(page: BrowserTab) {
  page.hide()
  page.close()
}

// Someone joins the filing line at 09:01:30.
fn one_at_filing() -> BrowserTab {
  page = start_tally()
  look_away(page, 90s)
  page.click("Filing: someone joins")
  page
}

// The cells in Waits from Joined to At the window.
fn first_wait(page: BrowserTab) -> List<Text> { wait_cells(page)[0][2..6] }

test "a tally carries on when the clock is set back, and after a reload" {
  page = one_at_filing()
  DeviceClock.ahead -= 1h
  wait(5s)
  page.click("Filing window 1: next person reaches it")
  wait(10s)
  reload(page)
  page.click("Filing window 1: done")
  expect first_wait(page) == ["09:01:30", "5 s", "Exact", "10 s"]
  expect page.is_visible("Running since 09:00") and page.count(css(".alert")) == 0
}

test "a page that finds the clock behind the last tap carries on from there, and warns" {
  close(one_at_filing())
  DeviceClock.ahead -= 1h
  page = open_tab("/")
  wait(5s)
  page.click("Filing window 1: next person reaches it")
  expect first_wait(page)[..2] == ["09:01:30", "5 s"]
  expect page.has_text(css(".alert"), "some time may be missing")
}

test "the warning stays with its own study, and goes when that's deleted" {
  close(one_at_filing())
  DeviceClock.ahead -= 1h
  page = open_tab("/")
  reload(page)
  expect page.has_text(css(".alert"), "some time may be missing")
  expect start_tally(name: "Next").count(css(".alert")) == 0
  page.click("Studies")
  page.click("Delete this study…")
  page.click("Delete")
  expect page.stored(:local, "clock-corrections") == "\{}"
}

test "an adjustment is saved as earlier versions of the page saved it" {
  page = one_at_filing()
  DeviceClock.ahead -= 1h
  wait(2s)
  expect page.stored(:local, "clock-corrections")
      ?.ends_with(`":{"set_back_ms":3600000,"may_miss_time":false}}`)
    == true
}

test "a clock that's set back just before a reload is made up for" {
  page = one_at_filing()
  wait(5s)
  DeviceClock.ahead -= 1h
  reload(page)
  page.click("Filing window 1: next person reaches it")
  expect first_wait(page)[1] == "5 s" and page.count(css(".alert")) == 0
}

test "time still counts if the clock is set back while nothing can be saved" {
  page = one_at_filing()
  page.set_storage_full(true)
  DeviceClock.ahead -= 1h
  wait(5s)
  DeviceClock.ahead += 1m
  page.click("Filing window 1: next person reaches it")
  expect first_wait(page)[1] == "1 min 5 s"
}

type Deed = set_back | sleep | pass | reload | hide | read_sample | close_a_while

// Another tab may be open too, which mustn't make up for the same change a second time.
test "a tally's time is the time that has passed, whatever is done while the page is open" {
  set_time_limit(180s)
  seed = each(0..6)
  var rng = random.new(seed), passed = 0
  var page = start_tally()
  if seed % 2 == 1 { open_tab("/").hide() }
  for _ in 0..6 {
    var is_on_sample = false
    for _ in 0..4 {
      seconds = [1, 7, 600, 3600][rng.below(4)]
      match Deed.all[rng.below(Deed.all.size)] {
        :set_back => DeviceClock.ahead -= 1s * seconds
        :sleep => {
          DeviceClock.ahead += 1s * min(seconds, 600)
          passed += min(seconds, 600)
        }
        :pass => {}
        :reload => reload(page)
        :hide => page.hide()
        :read_sample => {
          page.show()
          page.click("Studies")
          page.click(css("[role=menuitemradio]", text: "Sample morning"))
          is_on_sample = true
        }
        :close_a_while => {
          close(page)
          wait(3s)
          passed += 3
          page = open_tab("/")
        }
      }

      wait(2s)
      passed += 2
    }

    page.show()
    if is_on_sample {
      page.click("Studies")
      page.click(css("[role=menuitemradio][aria-checked=false]"))
    }

    page.click("Filing: someone joins")
    expect page.texts(css(".last-tap small")) == [wording.exact_clock(9 * 3600 + passed)]
    expect page.count(css(".alert")) == 0
  }

  page.click("Studies")
  page.click("Download this study")
  DeviceClock.ahead -= 1h
  wait(2s)
  page.click("Studies")
  page.click("Download this study")
  page.click(css(".live > footer button"))
  wait(1s)
  page.click("End now")
  page.click("Studies")
  page.click("Download this study")
  expect page.downloads().map(file => json.decode<Study>(file.text()).ended)
    == [passed, passed + 2, passed + 3]
}
