// The studies that are kept in this browser, which of them is open, and the clock that it runs by.
import page
import storage
import tab
import widgets/toasts
import ./device_clock { DeviceClock }
import ./rules/correction { Correction }
import ./rules/office { Office }
import ./rules/sample
import ./rules/study { Name, Study }
import ./rules/tap { Act, Line, Second, Tap }
import ./wording

pub const sample_id = "sample"

live saved = storage.records<Study>("studies", on.outside_change: @undone.clear())
live sample_study = sample.morning()

// Each tab has its own study open, so that another can't change where its taps go. A new tab starts
// on the last that was opened in any.
live last_opened = storage.slot<Text>("open-study", sample_id)
live opened_here = storage.slot<Text>("open-here", sample_id, area: :tab, shows_notice: false)
live chosen_id: Text = @opened_here.found else @last_opened.value

task keep_first_study { @opened_here.set(@chosen_id) }

// The time that the open study goes by.
var now = DeviceClock.now()

// The taps that Undo has taken back from the open study, and that Redo can restore.
var undone: List<Tap> = []

pub live is_loading = @saved.is_loading
pub live is_unavailable = @saved.is_unavailable
pub live unreadable_count = @saved.unreadable.size

pub live open_id: Text = if @saved.all.has(@chosen_id) { @chosen_id } else { sample_id }

pub live current: Study = @saved.all.get(@open_id) else @sample_study
pub live is_running = @current.running_at(@now) is not none
pub live may_miss_time = device_clock.may_miss_time(@open_id)

pub live can_undo = @at_last_tap is not none and @current.taps.size > @current.first_observed()
pub live can_redo = not @undone.is_empty()

// The newest comes first.
pub live studies: List<(Text, Study)> =
  @saved.all.map((id, kept) => (id, kept)).sorted_by(((_, kept)) => -kept.started.ms())

// This is none if the saved taps have been tampered with, so that they can't have happened.
pub live at_last_tap: Office? = some(Office.of(@current.taps)) catch _ { none }

pub live at_present: Office? =
  @at_last_tap.map(tapped => passed_until(tapped, @current.length(@now)))

// A replay of a running tally stops at its last tap, so that it isn't redone every second.
pub live for_replay: Office? = if @is_running { @at_last_tap } else { @at_present }

fn passed_until(take office: Office, at: Second) -> Office {
  office.pass_until(at)
  office
}

pub fn read_clock() -> Moment { device_clock.now_for(@open_id, @current) }

// The clock may be set back while the page is hidden or has another study open, so every tally's is
// read. Restarting reads them once more as the page is left.
task keep_time {
  run while @saved.all.any((_, kept) => kept.ended is none)
  restart on @open_id, tab.visible

  loop {
    for id, kept in @saved.all { _ = device_clock.now_for(id, kept) }
    at = read_clock()
    if @current.ended is none and tab.visible { @now = at }

    // This wakes just as the open study's next second begins.
    await sleep(Duration.from_ms(1000 - (at - @current.started).ms().floor_mod(1000)))
  }
}

pub fn open(id: Str) {
  @undone.clear()
  @opened_here.set(id)
  @last_opened.set(id)
  @now = read_clock()
}

pub fn start(name: Name, windows: [Int]) {
  add(study.start(name, DeviceClock.now(), Window.utc_offset_minutes(), windows))
}

pub fn add(take fresh: Study) {
  id = page.uuid()
  @saved.set(id, fresh)
  open(id)
}

pub fn delete(id: Str) {
  @saved.remove(id)
  device_clock.forget(id)
  if id == @chosen_id { open(sample_id) }
}

// The buttons only offer what's possible, but another tab may have tapped first.
pub fn tap(line: Line, act: Act) {
  at = read_clock()
  @now = at
  @undone.clear()
  @saved.change(@open_id, it => it.add(line, act, at)) catch _ {
    toasts.show("That tap no longer fits the tally, so it wasn't recorded.", kind: :warning)
    return
  }
}

pub fn undo() {
  if not @can_undo { return }
  index = @current.taps.size - 1
  last = copy @current.taps[index]
  @saved.change(@open_id, it => it.correct(index, :remove)) catch _ {
    panic("no tap depends on the last one")
  }

  @undone.push(last)
}

pub fn redo() {
  again = @undone.pop() else return
  @saved.change(@open_id, it => it.append(again)) catch _ {
    panic("nothing has changed since the undo")
  }
}

// `as_asked` has the taps that the observer was asked about, which another tab may have changed.
pub fn correct(index: Int, correction: Correction, as_asked: [Tap]) {
  if @current.taps != as_asked {
    outcome = match correction {
      :remove => "nothing was removed"
      :change(_) => "that tap was left as it is"
    }

    toasts.show("The tally changed while you were deciding, so {outcome}.", kind: :warning)
    return
  }

  // Choosing what the tap already says isn't a change, so it keeps Redo.
  if correction.in_place_of(as_asked[index]) == [as_asked[index]] { return }

  @saved.change(@open_id, it => it.correct(index, correction)) catch bad {
    match correction {
      :remove =>
        toasts.show("That tap has to stay, because a later one depends on it.", kind: :warning)
      :change(_) => {
        reason = wording.why_unchanged(as_asked[bad.number - 1], @current.start_of_day())
        toasts.show(reason, kind: :warning, duration: 10s)
      }
    }

    return
  }

  @undone.clear()
}

pub fn end(is_at_last_tap: Bool) {
  length = if is_at_last_tap { @current.last_tap_at() } else { @current.length(read_clock()) }
  @undone.clear()
  @saved.change(@open_id, it => it.ended = length)
}
