// Says what difference a move makes, and how far to rely on that.
import ../rules/compare { Doubt, Trial }
import ../rules/office { Office }
import ../rules/waits
import ../wording { duration }

// Total waiting comes from the trial. The two replays are for the figures that it doesn't have.
pub view Verdict(trial: Trial, unmoved: Office, moved: Office) {
  (move, saved) = (trial.move, trial.saved())
  amount = "{duration(saved.abs())} of waiting"
  told = caveats(trial)
  stop = if told.is_empty() { "." } else { "," }

  <h2 class="verdict" aria-live="polite">
    if move.from is some(from) {
      "Moving a clerk from {from.label} to {move.to.label}"
    } else {
      "One more clerk at {move.to.label}"
    }
    if trial.is_likely() { " would likely" } else { " might" }
    if saved > 0 {
      " save "
      <span class="success">"{amount}, or {wording.percent(saved, trial.unmoved_wait)}{stop}"</span>
    } else if saved < 0 {
      " add " <span class="loss">"{amount}{stop}"</span>
    } else {
      " leave total waiting as it is{stop}"
    }
    if not told.is_empty() { " with {told.join(" and ")}." }
  </h2>
  if saves_with_unknown_time(trial) {
    <p class="estimate-note">
      "Nobody knows where those who were still there at the end would have gone next. Once a replay has served them, their time until its end is unknown time."
    </p>
  }
  if not trial.doubts().is_empty() {
    <p class="alert warning">
      "Don't rely on this."
      for doubt in trial.doubts() { " {reason(doubt, trial)}" }
    </p>
  }
  <dl class="stats changes">
    <Compared
      label="Total waiting"
      unmoved={duration(trial.unmoved_wait)}
      moved={duration(trial.moved_wait)}
    />
    <Compared label="Finished" unmoved="{unmoved.finished()}" moved="{moved.finished()}"/>
    <Compared label="Gave up" unmoved="{unmoved.walkouts()}" moved="{moved.walkouts()}"/>
    <Compared label="Still there" unmoved="{unmoved.still_there()}" moved="{moved.still_there()}"/>
    if unmoved.has_priority_visitors() {
      <Compared
        label="Waiting with priority"
        unmoved={duration(waits.total_with_priority(unmoved))}
        moved={duration(waits.total_with_priority(moved))}
      />
    }
  </dl>
}

// What the verdict tells beside the difference, whether or not it's enough to cast doubt on it.
fn caveats(trial: Trial) -> List<Text> {
  var told = List<Text>()
  if trial.more_closed > 0 {
    told.push("{duration(trial.more_closed)} more waiting at a closed line")
  } else if trial.more_closed < 0 and trial.saved() > 0 {
    told.push("{duration(-trial.more_closed)} less waiting at a closed line")
  }

  if saves_with_unknown_time(trial) {
    told.push("{duration(trial.more_unknown)} more unknown time")
  }

  told
}

fn saves_with_unknown_time(trial: Trial) -> Bool { trial.saved() > 0 and trial.more_unknown > 0 }

fn reason(doubt: Doubt, trial: Trial) -> Text {
  match doubt {
    :leaves_people_at_closed_line => "The move leaves {duration(trial.more_closed)} more waiting at a closed line, which is over half of the difference, and a real office might not leave people there."
    :misses_record => "Even with nobody moved, the replay has {duration(trial.unmoved_wait)} of waiting where {duration(trial.recorded_wait)} was recorded, so the difference may come from the replay itself."
    :rests_on_unknown_time => "The move has {duration(trial.more_unknown)} more unknown time for those who were still there at the end, which is over half of the saving, and these people might have gone on to wait elsewhere."
    :opens_closed_line => "The move has {duration(-trial.more_closed)} less waiting at a closed line, which is over half of the saving, so it depends on opening a line that was closed."
    :may_be_luck => "The move helps on {trial.days_helped()} of the {compare.other_day_count} other days, so the saving may be luck."
  }
}

view Compared(label: Str, unmoved: Str, moved: Str) {
  <div><dt>{label}</dt><dd>{moved}</dd><dd>"{unmoved} with nobody moved"</dd></div>
}
