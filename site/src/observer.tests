// Steps that several page tests share.
import json
import test_tabs { BrowserTab, css, open_tab, wait }
import ./rules/scenes
import ./rules/study { Study }
import ./rules/tap { Second, Tap }

// Starts a tally with two windows at reception, and one at each of the other lines.
pub fn start_tally(name: Str = "Tuesday") -> BrowserTab {
  tab = open_tab("/")
  tab.click("New tally")
  tab.type("Name", name)
  tab.type("Reception", "2")
  tab.click("Start the clock")
  tab
}

// Taps in the half hour that rules/scenes.tests works out by hand, as an observer would.
pub fn tally_half_hour(place: Int? = 0) -> BrowserTab {
  tab = start_tally()
  var now = 0
  for tap in scenes.half_hour(place: place)[4..] {
    look_away(tab, 1s * (tap.at - now))
    now = tap.at
    tab.click(button_for(tap))
  }

  look_away(tab, 30m - 1s * now)
  tab
}

// Opens a finished study from a file.
pub fn open_study(take taps: List<Tap>, ended: Second) -> BrowserTab {
  kept = Study { name: "Kept", started: Clock.now(), utc_offset_minutes: 0, taps, ended }
  tab = open_tab("/")
  tab.add_file("kept.json", "application/json", json.encode(kept).bytes)
  tab.type(css("input[type=file]"), "kept.json")
  tab
}

// The screen is off meanwhile, so the page isn't drawn every second, and has to catch up afterward.
pub fn look_away(tab: BrowserTab, length: Duration) {
  tab.hide()
  wait(length)
  tab.show()
}

fn button_for(tap: Tap) -> Text {
  line = tap.line.label
  match tap.act {
    :join => "{line}: someone joins"
    :join_with_priority => "{line}: someone joins with priority"
    :reach(window) => "{line} window {window + 1}: next person reaches it"
    :leave(window, some(next)) => "{line} window {window + 1}: sent to {next.label}"
    :leave(window, none) => "{line} window {window + 1}: done"
    :give_up(some(place)) => "{line}: number {place + 1} in line gave up"
    :give_up(none) => "{line}: someone unidentified gave up"
    :reach_from(_, _) => panic("a call out of turn takes three taps")
    :open(_) | :close(_) => panic("windows are opened and closed from a menu")
  }
}
