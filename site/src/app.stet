import locale
import site
import widgets/dialog
import widgets/shortcuts
import widgets/tabs
import widgets/toasts
import ./device_clock { BrowserClock, DeviceClock }
import ./rules/office { Office }
import ./shelf
import ./views/findings { Findings }
import ./views/new_study { NewStudy }
import ./views/tally { Tally }
import ./views/top_bar { TopBar }
import ./views/wait_table { WaitTable }
import ./views/what_if { WhatIf }
import ./wording

// An observer may have no signal, so the browser keeps a copy of the page.
const config = site.Config { offline: site.Offline { routes: ["", "index.html"] } }

with DeviceClock = BrowserClock {}

claim before shelf.delete(_) { dialog.confirm returned true }

claim before shelf.correct(_, correction, _) {
  correction is not :remove or dialog.confirm returned true
}

// So the tests that set the clock back reach every reading of it.
claim never uses Clock.now except [DeviceClock.now]

table Screen | label: Str {
  tally      | "Tally"
  findings   | "Findings"
  waits      | "Waits"
  replay     | "Move a clerk"
}

// The screen that was last picked for each study.
var picked = Map<Text, Screen>()

live screen: Screen =
  @picked.get(shelf.open_id) else (if shelf.is_running { :tally } else { :findings })

fn show(next: Screen) { @picked[shelf.open_id] = next }

view Page() {
  var is_starting = false
  var listener = shortcuts.Listener()

  // A key that's held down mustn't fill a line with people.
  fn press(key: KeyEvent) {
    if @screen != :tally or not shelf.is_running or key.repeat { return }
    if @listener.press(key, tally.commands()) is some(command) { tally.run(command) }
  }

  <main class="page" on.keydown={press(event)}>
    <TopBar on.start={@is_starting = true}/>
    if shelf.is_unavailable {
      <p class="alert warning" role="alert">
        "This browser won't keep studies. Download yours before you close the page."
      </p>
    }
    if shelf.unreadable_count > 0 {
      <p class="alert warning" role="alert">
        "{shelf.unreadable_count.with_noun("saved study", "saved studies")} can't be read. "
        if shelf.unreadable_count == 1 {
          "It's still in this browser, but isn't listed."
        } else {
          "They're still in this browser, but aren't listed."
        }
      </p>
    }
    if shelf.is_loading {
      <p class="muted" aria-busy="true">"Opening your studies…"</p>
    } else if shelf.at_present is some(office) {
      <OpenStudy key={shelf.open_id} office={office}/>
    } else {
      <p class="alert danger" role="alert">
        "“{shelf.current.name}” is damaged: its saved taps can't have happened in that order."
      </p>
    }
    if @is_starting { <NewStudy on.close={@is_starting = false}/> }
    <dialog.ConfirmDialog/>
    <toasts.ToastList/>
  </main>
}

view OpenStudy(office: Office) {
  live start_of_day = shelf.current.start_of_day()

  <Heading length={office.now}/>
  <tabs.Tabs
    id="screens"
    aria-label="Screens"
    items={Screen.all}
    selected={@screen}
    on.select={show(value)}
  >
    view label(item) { {item.label} }
  </tabs.Tabs>
  <tabs.Panel id="screens" class="screen">
    match @screen {
      :tally => <Tally office={office} on.end={show(:findings)}/>
      :findings => <Findings office={office} start_of_day={@start_of_day}/>
      :waits => <WaitTable
        office={office}
        start_of_day={@start_of_day}
        file_name={shelf.current.name}
      />
      :replay => if shelf.for_replay is some(settled) {
        <WhatIf office={settled} start_of_day={@start_of_day} is_running={shelf.is_running}/>
      }
    }
  </tabs.Panel>
}

view Heading(length: Int) {
  study = shelf.current
  from = wording.clock(study.start_of_day())

  <hgroup class="study-heading">
    <h1>{study.name}</h1>
    if shelf.is_running {
      <p class="status success">"Running since {from}"</p>
    } else {
      <p>"{locale.date(study.day())}, {from} to {wording.clock(study.start_of_day() + length)}"</p>
    }
  </hgroup>
  if shelf.may_miss_time {
    <p class="alert warning" role="alert">
      "When the page opened, this device's clock was behind the tally's last tap. The tally carried on from that tap, so some time may be missing, and waits from then may be too short."
    </p>
  }
  if shelf.open_id == shelf.sample_id {
    <p class="welcome">
      "A made-up morning at a land registry in Peru. An observer tapped each time that someone joined, reached, left or gave up on a line, and took no names. Press "
      <b>"New tally"</b>
      " to keep your own."
    </p>
  }
}
