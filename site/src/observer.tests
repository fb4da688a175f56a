// Steps that several page tests share, and ways to read back what the page shows.
import json
import test_tabs { BrowserTab, css, open_tab, wait }
import ./rules/scenes
import ./rules/study { Study }
import ./rules/tap { Second, Tap }

// Starts a tally with one window at each line but reception.
pub fn start_tally(name: Str = "Tuesday", at_reception: Int = 2) -> BrowserTab {
  tab = open_tab("/")
  tab.click("New tally")
  tab.type("Name", name)
  tab.type("Reception", "{at_reception}")
  tab.click("Start the clock")
  tab
}

// Taps in the half hour that rules/scenes.tests works out by hand, as an observer would.
pub fn tally_half_hour(place: Int? = 0) -> BrowserTab {
  tab = start_tally()
  tap_in(tab, scenes.half_hour(place: place), 30m)
  tab
}

// Tallies a study of twenty minutes, with one window at each line, and ends it.
pub fn tally_twenty_minutes(taps: [Tap]) -> BrowserTab {
  tab = start_tally(at_reception: 1)
  tap_in(tab, taps, 20m)
  tab.click("End the tally · 20:00")
  tab.click("End now")
  tab
}

// Three people join the filing line at once, and its one window takes 4, 2 and 3 minutes over them.
// They wait 0, 4 and 6 minutes. Both reception clerks have nothing to do.
pub fn three_at_filing() -> BrowserTab {
  tab = start_tally()
  for _ in 0..3 { tab.click("Filing: someone joins") }
  for minutes in [4, 2, 3] {
    tab.click("Filing window 1: next person reaches it")
    look_away(tab, 1m * minutes)
    tab.click("Filing window 1: done")
  }

  tab.click("Move a clerk")
  wait(1s)
  tab
}

// The windows were opened as the tally started.
pub fn tap_in(tab: BrowserTab, taps: [Tap], length: Duration) {
  var now = 0
  for tap in taps {
    if tap.act is :open(_) { continue }
    look_away(tab, 1s * (tap.at - now))
    now = tap.at
    if tap.act is :reach_from(_, place) {
      tab.click("{tap.line.label}: someone is called out of turn")
      tab.click(css(".everyone li:nth-child({place + 1}) button"))
    }

    tab.click(button_for(tap))
  }

  look_away(tab, length - 1s * now)
}

// Opens a finished study from a file.
pub fn open_study(take taps: List<Tap>, ended: Second) -> BrowserTab {
  kept = Study { name: "Kept", started: Clock.now(), utc_offset_minutes: 0, taps, ended }
  tab = open_tab("/")
  open_file(tab, json.encode(kept).bytes)
  tab
}

// Downloads the tab's study, and opens that file in another browser.
pub fn open_on_laptop(tab: BrowserTab) -> BrowserTab {
  tab.click("Studies")
  tab.click("Download this study")
  other = open_tab("/", browser: "laptop")
  open_file(other, tab.downloads()[0].body)
  other
}

pub fn open_file(tab: BrowserTab, bytes: [u8]) {
  tab.add_file("visit.json", "application/json", bytes)
  tab.type(css("input[type=file]"), "visit.json")
}

// Opens a finished study, and chooses a move by its name in the list. The other days aren't tried
// until the test waits.
pub fn open_move(name: Str, taps: [Tap], minutes: Int) -> BrowserTab {
  tab = open_study(taps, minutes * 60)
  tab.click("Move a clerk")
  tab.click(css(".move span", text: name))
  tab
}

// The cells of each row in Waits.
pub fn wait_cells(tab: BrowserTab) -> List<List<Text>> {
  tab.click("Waits")
  tab.texts(css("tbody td")).chunks(9).list().map(cells => cells.list())
}

pub fn waits_of(tab: BrowserTab) -> List<Text> { wait_cells(tab).map(cells => cells.join(", ")) }

// The cells of each row, starting with the headings. None of the page's cells has a comma.
pub fn csv_cells(sheet: Str) -> List<List<Text>> {
  sheet.replace("\"", "").lines().map(row => row.split(',').list().map(cell => Text(cell)))
}

// The screen is off meanwhile, so the page isn't drawn every second, and has to catch up afterward.
pub fn look_away(tab: BrowserTab, length: Duration) {
  tab.hide()
  wait(length)
  tab.show()
}

fn button_for(tap: Tap) -> Text {
  line = tap.line.label
  match tap.act {
    :join => "{line}: someone joins"
    :join_with_priority => "{line}: someone joins with priority"
    :reach(window) => "{line} window {window + 1}: next person reaches it"
    :leave(window, some(next)) => "{line} window {window + 1}: sent to {next.label}"
    :leave(window, none) => "{line} window {window + 1}: done"
    :give_up(some(place)) => "{line}: number {place + 1} in line gave up"
    :give_up(none) => "{line}: someone unidentified gave up"
    :reach_from(window, _) => "Called to window {window + 1}"
    :open(_) | :close(_) => panic("windows are opened and closed from a menu")
  }
}
