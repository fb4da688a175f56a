import json
import random
import test_tabs { BrowserTab, css, open_tab, wait }
import ./observer { look_away, start_tally }
import ./rules/replay
import ./rules/roster { Shift }
import ./rules/script { Errand, Script }

with test_tabs

// Opens a tally that was started eight hours ago, as if this browser had saved it.
fn open_saved(take taps: List<Tap>) -> BrowserTab {
  kept = Study { name: "Kept", started: Clock.now() - 8h, utc_offset_minutes: 0, taps }
  page = open_tab("/")
  page.store_file("studies/kept", json.encode(kept).bytes)
  page.click("Studies")
  page.click(css("[role=menuitemradio][aria-checked=false]"))
  page
}

// Someone comes in every 40 seconds for eight hours, and goes to all three lines.
fn very_busy_day() -> List<Tap> {
  errands = Line.all.map(line => Errand { line, pause: 5, service: 100 + 50 * Int(line) })
  day = Script {
    arrivals: List.filled_by(720, index => Tap { at: index * 40, line: :reception, act: :join }),
    errands: List.filled(720, errands),
    until: 8 * 3600,
  }

  replay.run(day, [Shift(0, day.until, [4, 4, 5])]).taps
}

test "a very busy day can be tapped, read and replayed" {
  set_time_limit(180s)
  page = open_saved(very_busy_day())
  page.click("Reception: someone joins")
  expect page.has_text(css(".last-tap"), "Someone joined")
  wait(1s)
  page.click("Findings")
  expect page.texts(css(".totals dd"))[0] == "721"
  page.click("Waits")
  expect page.count(css("tbody tr")) > 0
  page.click("Move a clerk")
  wait(1s)
  expect page.has_text(css(".verdict"), "from Reception to Filing would likely save")
}

test "a saved study whose taps are impossible is reported, and can be left" {
  page = open_saved([Tap { at: 0, line: :filing, act: :reach(0) }])
  expect page.has_text(css(".alert"), "“Kept” is damaged")
  page.click("Studies")
  page.click("Sample morning")
  expect page.count(css(".line-card")) == 3
}

test "the keys change nothing in a damaged study" {
  impossible = Tap { at: 0, line: :filing, act: :reach(0) }
  page = open_saved([impossible, Tap { at: 5, line: :filing, act: :join }])
  page.press("ctrl+z")
  page.press("3")
  expect page.is_visible("That tap no longer fits the tally, so it wasn't recorded.")
  expect page.has_text(css(".alert"), "“Kept” is damaged")
}

test "a tally that's left running for over a day ends at its last tap" {
  page = start_tally()
  page.click("Filing: someone joins")
  look_away(page, 3m)
  page.click("Filing: someone joins")
  look_away(page, 25h)
  expect page.has_text(css(".study-heading"), "09:00 to 09:03")
  expect page.texts(css(".line-filing .total strong")) == ["3 min"]
}

test "a tap goes to this tab's tally, though another tab has started one" {
  page = start_tally()
  _ = start_tally(name: "Practice")
  page.click("Filing: someone joins")
  expect page.texts(css("h1")) == ["Tuesday"]
  expect page.texts(css(".line-filing .count")) == ["1 waiting"]
}

type Deed = start | open_sample | join | reload | replace_tab

// This takes no parameters, since the simulated tabs would then all draw the same ids for studies.
test "each tab keeps the study that it opened, and a new one gets the last that was opened" {
  set_time_limit(180s)
  var rng = random.new(each(0..3))
  var pages = [start_tally(), open_tab("/")], names: List<Text> = ["Tuesday", "Tuesday"]
  var latest = "Tuesday", joined = Map<Text, Int>()
  for number in 0..25 {
    (here, deed) = (rng.below(2), Deed.all[rng.below(Deed.all.size)])
    match deed {
      :start => {
        latest = "Tally {number}"
        pages[here].click("New tally")
        pages[here].type("Name", latest)
        pages[here].click("Start the clock")
      }
      :open_sample => {
        latest = "Sample morning"
        pages[here].click("Studies")
        pages[here].click(css("[role=menuitemradio]", text: "Sample morning"))
      }
      :join => {
        pages[here].press("3")
        joined.get_or_insert(names[here], 0) += 1
      }
      :reload => pages[here].reload()
      :replace_tab => {
        pages[here].close()
        pages[here] = open_tab("/")
      }
    }

    if deed is :start | :open_sample | :replace_tab { names[here] = latest }
    for index, name in names {
      expect pages[index].texts(css("h1")) == [name]
      if name == "Sample morning" { continue }
      expect pages[index].texts(css(".line-filing .count b")) == ["{joined.get(name) else 0}"]
    }
  }
}

test "a saved study that can't be read doesn't just vanish" {
  page = open_saved([])
  page.store_file("studies/kept", `{"name":"Kept","sta`.bytes)
  page.reload()
  expect page.texts(css(".alert"))
    == ["1 saved study can't be read. It's still in this browser, but isn't listed."]
}

test "every saved study is either listed or reported, whatever has happened to it" {
  text = json.encode(study.start("Kept", Clock.now(), 0, [1, 1, 1]))
  var rng = random.new(each(0..3))
  page = open_tab("/")
  expect page.count(css(".alert")) == 0
  for id in 0..40 {
    var bytes: List<u8> = copy text.bytes
    bytes[rng.below(bytes.size)] = '7'
    page.store_file("studies/{id}", bytes)
  }

  page.click("Studies")
  listed = page.count(css("[role=menuitemradio]")) - 1
  expect listed > 0
  expect page.texts(css(".alert")).map(alert => alert.cut(' ').0.to_int()) == [40 - listed]
}

test "a tap that can't be saved is reported, and is still in the download" {
  page = start_tally()
  page.set_storage_full(true)
  page.click("Filing: someone joins")
  expect page.has_text(css("[role=alert]"), "couldn't be saved")
  page.click("Studies")
  page.click("Download this study")
  expect json.decode<Study>(page.downloads()[0].text()).taps.last()
    == Tap { at: 0, line: :filing, act: :join }
}
