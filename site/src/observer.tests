// Steps that several page tests share.
import test_tabs { BrowserTab, open_tab }

// Starts a tally with two windows at reception, and one at each of the other lines.
pub fn start_tally(name: Str = "Tuesday") -> BrowserTab {
  tab = open_tab("/")
  tab.click("New tally")
  tab.type("Name", name)
  tab.type("Reception", "2")
  tab.click("Start the clock")
  tab
}
