// Replays a study's arrivals with a clerk moved, and compares the two days.
import locale
import widgets/range_slider { Range }
import ../luck_check { check_for_luck }
import ../rules/compare { Trial }
import ../rules/office { Office }
import ../rules/replay
import ../rules/roster { Move, Period }
import ../rules/script { Script }
import ./assumptions { Assumptions, StudyNotes }
import ./line_changes { LineChanges }
import ./move_picker { MovePicker }
import ./other_days { OtherDays }
import ./playback { Playback }
import ./verdict { Verdict }

pub view WhatIf(office: Office, start_of_day: Int, is_running: Bool) {
  live scripted = Script.of(office)

  unmeasured = script.unmeasured_lines(office).map(line => Text(line.label))

  if office.now > 0 and @scripted is some(found) {
    if is_running {
      <p class="alert">"The tally is still running, so the replay stops at its last tap."</p>
    }
    <Comparison key={office.now} office={office} script={found} start_of_day={start_of_day}/>
  } else if unmeasured.is_empty() {
    <p class="empty">"There's nothing to replay yet. Tally some visitors first."</p>
  } else {
    <p class="empty">
      "A replay needs to know how long each window takes, and nobody has finished at {locale.list(unmeasured)}."
    </p>
  }
}

view Comparison(office: Office, script: Script, start_of_day: Int) {
  var range = Range { low: 0, high: office.now.ceil_div(60) }
  var picked: Move? = none

  live shifts = roster.recorded(office)
  live period = Period {
    from: min(@range.low * 60, office.now),
    until: min(@range.high * 60, office.now),
  }

  live replayed = compare.try_moves(script, @shifts, @period, office.total_wait())
  live chosen: Move? =
    (@replayed.first_where(trial => @picked == trial.move) else @replayed.first())?.move
  live checked = check_for_luck(office, script, @shifts, @period, @replayed, @chosen)
  live trial: Trial? = @checked.trials.first_where(it => @chosen == it.move)

  // The two replays that are shown.
  live unmoved = replay.run(script, @shifts)
  live moved: Office? = @chosen.map(move => compare.with_move(script, @shifts, move, @period))

  <div class="comparison">
    <MovePicker
      trials={@checked.trials}
      chosen={@chosen}
      range={edit @range}
      period={@period}
      length={office.now}
      start_of_day={start_of_day}
      on.choose={@picked = value}
    />
    if @trial is some(trial) and @moved is some(moved) {
      <div class="stack">
        <Verdict trial={trial} unmoved={@unmoved} moved={moved}/>
        <StudyNotes office={office}/>
        <OtherDays trial={trial}/>
        <LineChanges unmoved={@unmoved} moved={moved} start_of_day={start_of_day}/>
      </div>
    } else {
      <p class="empty">"Widen the period, so that there's time to move someone."</p>
    }
  </div>
  if @moved is some(moved) {
    <Playback unmoved={@unmoved} moved={moved} start_of_day={start_of_day}/>
  }
  <Assumptions
    recorded_wait={office.total_wait()}
    unmoved_wait={@unmoved.total_wait()}
    has_priority={office.has_priority_visitors()}
  />
}
