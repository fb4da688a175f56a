// Tries moves on the twenty other days, a little at a time, for as long as they're on the screen.
import ./rules/compare { Trial, TriedDays }
import ./rules/office { Office }
import ./rules/roster { Move, Period, Shift }
import ./rules/script { Script }

// `replayed` has each move's trial on the study's own day. The script and the shifts are the
// study's.
pub helper check_for_luck(
  office: Office,
  script: Script,
  shifts: [Shift],
  period: Period,
  replayed: [Trial],
  chosen: Move?,
) {
  var tried: TriedDays? = none

  // The same trials, with as many of their other days as have been tried.
  pub live trials: List<Trial> = if @tried is some(tried) and tried.are_for(office, period) {
    replayed.map(trial => trial.with_days(tried))
  } else {
    replayed.list()
  }

  // The chosen move's days are shown, so they come first, whether or not it saves anything.
  live next_to_try: Move? = if @trials.any(
    trial => chosen == trial.move and not trial.has_tried_every_day()
  ) {
    chosen
  } else {
    @trials.first_where(trial => trial.is_being_checked())?.move
  }

  // It rests before it starts and after each replay, so that the page stays free meanwhile.
  task try_other_days {
    run while @next_to_try is not none
    restart on office, period

    await sleep(200ms)
    if @tried?.are_for(office, period) != true { @tried = TriedDays(office, period) }
    while @next_to_try is some(next) {
      if edit @tried is some(tried) { tried.work_on(next, script, shifts) }
      await sleep(10ms)
    }
  }
}
