// Chooses which clerk to move, and for what part of the study.
import widgets/range_slider { Range }
import ../rules/compare { Trial }
import ../rules/roster { Move, Period }
import ../wording

// `range` is in minutes, and `period` is the same in seconds.
pub view MovePicker(
  trials: [Trial],
  chosen: Move?,
  edit range: Range,
  period: Period,
  length: Int,
  start_of_day: Int,
  on.choose: Move,
) {
  <div class="card stack picker">
    <h3>"Move a clerk"</h3>
    <Moves
      trials={trials.filter(trial => trial.move.from is not none)}
      chosen={chosen}
      on.choose={on.choose(value)}
    >
      "No line had a second clerk to spare in this period."
    </Moves>
    <h3>"Or bring in one more"</h3>
    <Moves
      trials={trials.filter(trial => trial.move.from is none)}
      chosen={chosen}
      on.choose={on.choose(value)}
    >
      "There's no time or no window for one."
    </Moves>
    <h3 class="period">
      "From {wording.clock(start_of_day + period.from)} to {wording.clock(start_of_day + period.until)}"
    </h3>
    <range_slider.Slider
      aria-label="When the clerk is moved"
      low_label="Minute that the move starts"
      high_label="Minute that the move ends"
      min={0}
      max={length.ceil_div(60)}
      value={edit @range}
    />
  </div>
}

// The children say why there are none.
view Moves(trials: [Trial], chosen: Move?, on.choose: Move, children: view()) {
  <div class="moves">
    for trial in trials key trial.move {
      <button
        class="plain move"
        aria-pressed={chosen == trial.move}
        on.click={on.choose(trial.move)}
      >
        <span>
          if trial.move.from is some(from) {
            "{from.label} → {trial.move.to.label}"
          } else {
            "At {trial.move.to.label}"
          }
        </span>
        if trial.is_likely() {
          <b class.success={trial.saved() > 0} class.loss={trial.saved() < 0}>
            {wording.saving(trial.saved())}
          </b>
        } else {
          <b>{wording.doubtful_saving(trial.saved())}</b>
        }
        if trial.is_being_checked() { <small>"still being checked…"</small> }
      </button>
    }
    if trials.is_empty() { <p class="muted">children()</p> }
  </div>
}
