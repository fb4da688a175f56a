// The studies that are kept in this browser, which of them is open, and the clock that it runs by.
import page
import storage
import widgets/toasts
import ./rules/office { Office }
import ./rules/sample
import ./rules/study { Name, Study }
import ./rules/tap { Act, Line, Second }

pub const sample_id = "sample"

live saved = storage.records<Study>("studies")
live last_opened = storage.slot<Text>("open-study", sample_id)
live sample_study = sample.morning()

var now = Clock.now()

pub live is_loading = @saved.is_loading

pub live open_id: Text = if @saved.all.has(@last_opened.value) {
  @last_opened.value
} else {
  sample_id
}

pub live current: Study = @saved.all.get(@open_id) else @sample_study
pub live is_running = @current.running_at(@now) is not none

// The newest comes first.
pub live studies: List<(Text, Study)> =
  @saved.all.map((id, kept) => (id, kept)).sorted_by(((_, kept)) => -kept.started.ms())

// This is none if the saved taps have been tampered with, so that they can't have happened.
pub live at_last_tap: Office? = some(Office.of(@current.taps)) catch _ { none }

pub live at_present: Office? =
  @at_last_tap.map(tapped => passed_until(tapped, @current.length(@now)))

fn passed_until(take office: Office, at: Second) -> Office {
  office.pass_until(at)
  office
}

task keep_time {
  run while @is_running
  restart on @open_id

  loop {
    @now = Clock.now()
    await sleep(Duration.from_ms(1000 - (@now - @current.started).ms().floor_mod(1000)))
  }
}

pub fn open(id: Str) {
  @now = Clock.now()
  @last_opened.set(id)
}

pub fn start(name: Name, windows: [Int]) {
  add(study.start(name, Clock.now(), Window.utc_offset_minutes(), windows))
}

fn add(take fresh: Study) {
  id = page.uuid()
  @saved.set(id, fresh)
  open(id)
}

// The buttons only offer what's possible, but another tab may have tapped first.
pub fn tap(line: Line, act: Act) {
  at = Clock.now()
  @now = at
  @saved.change(@open_id, it => it.add(line, act, at)) catch _ {
    toasts.show("That tap no longer fits the tally, so it wasn't recorded.", kind: :warning)
    return
  }
}
