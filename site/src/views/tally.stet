// The observer's screen.
import browser
import icons { Icon }
import tab
import widgets/dialog
import widgets/shortcuts { Command }
import ../rules/office { Office }
import ../rules/tap { Line }
import ../shelf
import ../wording
import ./pad { Pad }
import ./tap_log { TapLog }

live is_watching = shelf.is_running and tab.visible

// A phone mustn't go to sleep between taps. A browser may refuse, and the tally works without it.
task keep_screen_on {
  loop {
    await until @is_watching
    lock = some(await window.navigator.wake_lock.request()) catch _ { none }
    await until not @is_watching
    if lock is some(held) {
      await held.release() catch _ {}
    }
  }
}

pub type Shortcut = join(Line) | join_with_priority(Line) | undo | redo

pub fn commands() -> List<Command<Shortcut>> {
  [
    Command { id: :join(:reception), label: "Joins Reception", keys: "1" },
    Command { id: :join(:cashier), label: "Joins Cashier", keys: "2" },
    Command { id: :join(:filing), label: "Joins Filing", keys: "3" },
    Command { id: :join_with_priority(:reception), label: "Priority at Reception", keys: "4" },
    Command { id: :join_with_priority(:cashier), label: "Priority at Cashier", keys: "5" },
    Command { id: :join_with_priority(:filing), label: "Priority at Filing", keys: "6" },
    Command { id: :undo, label: "Undo", keys: "mod+z" },
    Command { id: :redo, label: "Redo", keys: "mod+shift+z" },
  ]
}

pub fn run(shortcut: Shortcut) {
  match shortcut {
    :join(line) => shelf.tap(line, :join)
    :join_with_priority(line) => shelf.tap(line, :join_with_priority)
    :undo => shelf.undo()
    :redo => shelf.redo()
  }
}

pub view Tally(office: Office, on.end) {
  var is_ending = false

  if shelf.is_running {
    <section class="stack live">
      <LastTap/>
      <div class="pads">
        for line in Line.all { <Pad queue={office.queue(line)} line={line}/> }
      </div>
      <footer>
        <p class="muted">
          "When someone leaves a window, tap where they're sent, and they join that line by themselves. "
          "If a clerk takes anyone but the front of the line, tap " <b>"Out of turn"</b> ". "
          "If you saw who gave up, tap that person, so that no wait has to be estimated. If you didn't, tap "
          <b>"Gave up"</b>
          ". The front of each line is on the left. A star is someone with priority, and someone in red has been through it before."
        </p>
        <button on.click={@is_ending = true}>
          <Icon name={icons.flag}/>"End the tally · {wording.stopwatch(office.now)}"
        </button>
      </footer>
      <shortcuts.Sheet class="keys wide-only" commands={commands()}/>
    </section>
    if @is_ending {
      <Ending office={office} on.close={@is_ending = false} on.end={on.end()}/>
    }
  }
  <TapLog/>
}

view LastTap() {
  <div class="last-tap">
    <p role="status">
      if shelf.can_undo and shelf.current.taps.last() is some(tap) {
        <b>"{tap.line.label}: "</b> "{wording.act(tap.act)} "
        <small class="muted">{wording.exact_clock(shelf.current.start_of_day() + tap.at)}</small>
      } else {
        "Tap " <b>"Joins"</b> " or " <b>"Priority"</b> " for each person who comes in."
      }
    </p>
    <button disabled={not shelf.can_undo} on.click={shelf.undo()}>
      <Icon name={icons.undo_2}/>"Undo"
    </button>
    <button class="icon" aria-label="Redo" disabled={not shelf.can_redo} on.click={shelf.redo()}>
      <Icon name={icons.redo_2}/>
    </button>
  </div>
}

view Ending(office: Office, on.close, on.end) {
  fn end(is_at_last_tap: Bool) {
    on.end()
    shelf.end(is_at_last_tap)
  }

  quiet = office.now - shelf.current.last_tap_at()

  <dialog.Dialog class="stack" aria-label="End the tally?" on.close={on.close()}>
    <h2>"End the tally?"</h2>
    <p>
      "The clock stops for good."
      if office.still_there() > 0 {
        " {office.still_there().with_noun("person", "people")} will be counted as still there."
      }
      if quiet >= 60 { " Your last tap was {wording.duration(quiet)} ago." }
    </p>
    <footer class="row">
      <button on.click={on.close()}>"Keep going"</button>
      if quiet >= 60 {
        <button on.click={end(true)}>"End at the last tap"</button>
      }
      <button class="primary" on.click={end(false)}>"End now"</button>
    </footer>
  </dialog.Dialog>
}
