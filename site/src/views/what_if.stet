// Replays a study's arrivals with a clerk moved, and compares the two days.
import locale
import widgets/range_slider { Range }
import ../curves
import ../luck_check { check_for_luck }
import ../rules/compare { Doubt, Trial }
import ../rules/estimates
import ../rules/office { Office }
import ../rules/replay
import ../rules/roster { Move, Period }
import ../rules/script { Script }
import ../rules/tap { Line }
import ../rules/waits
import ../wording { duration }
import ./move_picker { MovePicker }
import ./other_days { OtherDays }
import ./playback { Playback }
import ./plot { Plot, Scale, TimeAxis }

pub view WhatIf(office: Office, start_of_day: Int, is_running: Bool) {
  live scripted = Script.of(office)

  unmeasured = script.unmeasured_lines(office).map(line => Text(line.label))

  if office.now > 0 and @scripted is some(found) {
    if is_running {
      <p class="alert">"The tally is still running, so the replay stops at its last tap."</p>
    }
    <Comparison key={office.now} office={office} script={found} start_of_day={start_of_day}/>
  } else if unmeasured.is_empty() {
    <p class="empty">"There's nothing to replay yet. Tally some visitors first."</p>
  } else {
    <p class="empty">
      "A replay needs to know how long each window takes, and nobody has finished at {locale.list(unmeasured)}."
    </p>
  }
}

view Comparison(office: Office, script: Script, start_of_day: Int) {
  var range = Range { low: 0, high: office.now.ceil_div(60) }
  var picked: Move? = none

  live shifts = roster.recorded(office)
  live period = Period {
    from: min(@range.low * 60, office.now),
    until: min(@range.high * 60, office.now),
  }

  live replayed = compare.try_moves(script, @shifts, @period, office.total_wait())
  live chosen: Move? =
    (@replayed.first_where(trial => @picked == trial.move) else @replayed.first())?.move
  live checked = check_for_luck(office, script, @shifts, @period, @replayed, @chosen)
  live trial: Trial? = @checked.trials.first_where(it => @chosen == it.move)

  // The two replays that are shown.
  live unmoved = replay.run(script, @shifts)
  live moved: Office? = @chosen.map(move => compare.with_move(script, @shifts, move, @period))

  <div class="comparison">
    <MovePicker
      trials={@checked.trials}
      chosen={@chosen}
      range={edit @range}
      period={@period}
      length={office.now}
      start_of_day={start_of_day}
      on.choose={@picked = value}
    />
    if @trial is some(trial) and @moved is some(moved) {
      <div class="stack">
        <Verdict trial={trial} unmoved={@unmoved} moved={moved}/>
        if estimates.marks_routes(office) {
          <p class="estimate-note">
            "Someone unidentified left a line, so both replays rest on a guess of who gave up and who went where."
          </p>
        }
        if office.calls_out_of_turn() > 0 {
          <p class="estimate-note left-out">
            "Every call in a replay takes the front of the line, so both replays leave out {office.calls_out_of_turn().with_noun("call", "calls")} out of turn."
          </p>
        }
        <OtherDays trial={trial}/>
        <LineChanges unmoved={@unmoved} moved={moved} start_of_day={start_of_day}/>
      </div>
    } else {
      <p class="empty">"Widen the period, so that there's time to move someone."</p>
    }
  </div>
  if @moved is some(moved) {
    <Playback unmoved={@unmoved} moved={moved} start_of_day={start_of_day}/>
  }
  <Assumptions
    recorded={office.total_wait()}
    replayed={@unmoved.total_wait()}
    has_priority={office.has_priority_visitors()}
  />
}

view Verdict(trial: Trial, unmoved: Office, moved: Office) {
  (move, saved) = (trial.move, trial.saved())
  amount = "{duration(saved.abs())} of waiting"
  told = caveats(trial)
  stop = if told.is_empty() { "." } else { "," }

  <h2 class="verdict" aria-live="polite">
    if move.from is some(from) {
      "Moving a clerk from {from.label} to {move.to.label}"
    } else {
      "One more clerk at {move.to.label}"
    }
    if trial.is_likely() { " would likely" } else { " might" }
    if saved > 0 {
      " save "
      <span class="success">"{amount}, or {wording.percent(saved, trial.unmoved_wait)}{stop}"</span>
    } else if saved < 0 {
      " add " <span class="loss">"{amount}{stop}"</span>
    } else {
      " leave total waiting as it is{stop}"
    }
    if not told.is_empty() { " with {told.join(" and ")}." }
  </h2>
  if saves_with_unknown_time(trial) {
    <p class="estimate-note">
      "Nobody knows where those who were still there at the end would have gone next. Once a replay has served them, their time until its end is unknown time."
    </p>
  }
  if not trial.doubts().is_empty() {
    <p class="alert warning">
      "Don't rely on this."
      for doubt in trial.doubts() { " {reason(doubt, trial)}" }
    </p>
  }
  <dl class="stats changes">
    <Compared
      label="Total waiting"
      unmoved={duration(trial.unmoved_wait)}
      moved={duration(trial.moved_wait)}
    />
    <Compared label="Finished" unmoved="{unmoved.finished()}" moved="{moved.finished()}"/>
    <Compared label="Gave up" unmoved="{unmoved.walkouts()}" moved="{moved.walkouts()}"/>
    <Compared label="Still there" unmoved="{unmoved.still_there()}" moved="{moved.still_there()}"/>
    if unmoved.has_priority_visitors() {
      <Compared
        label="Waiting with priority"
        unmoved={duration(waits.total_with_priority(unmoved))}
        moved={duration(waits.total_with_priority(moved))}
      />
    }
  </dl>
}

// What the verdict tells beside the difference, whether or not it's enough to cast doubt on it.
fn caveats(trial: Trial) -> List<Text> {
  var told = List<Text>()
  if trial.more_closed > 0 {
    told.push("{duration(trial.more_closed)} more waiting at a closed line")
  } else if trial.more_closed < 0 and trial.saved() > 0 {
    told.push("{duration(-trial.more_closed)} less waiting at a closed line")
  }

  if saves_with_unknown_time(trial) {
    told.push("{duration(trial.more_unknown)} more unknown time")
  }

  told
}

fn saves_with_unknown_time(trial: Trial) -> Bool { trial.saved() > 0 and trial.more_unknown > 0 }

fn reason(doubt: Doubt, trial: Trial) -> Text {
  match doubt {
    :leaves_people_at_closed_line => "The move leaves {duration(trial.more_closed)} more waiting at a closed line, which is over half of the difference, and a real office might not leave people there."
    :misses_record => "Even with nobody moved, the replay has {duration(trial.unmoved_wait)} of waiting where {duration(trial.recorded_wait)} was recorded, so the difference may come from the replay itself."
    :rests_on_unknown_time => "The move has {duration(trial.more_unknown)} more unknown time for those who were still there at the end, which is over half of the saving, and these people might have gone on to wait elsewhere."
    :opens_closed_line => "The move has {duration(-trial.more_closed)} less waiting at a closed line, which is over half of the saving, so it depends on opening a line that was closed."
    :may_be_luck => "The move helps on {trial.days_helped()} of the {compare.other_day_count} other days, so the saving may be luck."
  }
}

view Compared(label: Str, unmoved: Str, moved: Str) {
  <div><dt>{label}</dt><dd>{moved}</dd><dd>"{unmoved} with nobody moved"</dd></div>
}

view LineChanges(unmoved: Office, moved: Office, start_of_day: Int) {
  var cursor: Int? = none
  live longest = Line.all
      .flat_map(line => curves.waiting(unmoved.queue(line)) + curves.waiting(moved.queue(line)))
      .map(corner => corner.1)
      .max()
    else 0
  live scale = Scale { seconds: unmoved.now, top: curves.round_top(@longest) }

  <div class="card stack line-changes">
    <header class="section-heading">
      <h3>"People in each line"</h3>
      <ul class="legend">
        <li><i class="swatch unmoved"></i>"Nobody moved"</li>
        <li><i class="stroke moved"></i>"With the move"</li>
      </ul>
    </header>
    for line in Line.all {
      (without, with_move) = (unmoved.queue(line), moved.queue(line))
      <div class="line-{line.name}">
        <p class="caption">
          <b>"{line.label} "</b>
          if @cursor is some(at) {
            "{curves.span_at(without, at).waiting} → {curves.span_at(with_move, at).waiting} in line at {wording.clock(start_of_day + at)}"
          } else {
            "{duration(without.total_wait())} → {duration(with_move.total_wait())} of waiting"
          }
        </p>
        <Plot
          scale={@scale}
          label="{line.label}: people in line, without and with the move"
          levels={[@scale.top]}
          cursor={edit @cursor}
        >
          <polygon class="unmoved" points={curves.area_under(curves.waiting(without))}/>
          <polyline class="moved" points={curves.points(curves.waiting(with_move))}/>
        </Plot>
      </div>
    }
    <TimeAxis start_of_day={start_of_day} seconds={unmoved.now}/>
  </div>
}

view Assumptions(recorded: Int, replayed: Int, has_priority: Bool) {
  <section class="stack assumptions">
    <h2>"How far to trust a replay"</h2>
    <p class="fit">
      "With nobody moved, the replay gives "
      <b>{duration(replayed)}</b>
      " of waiting, against the "
      <b>{duration(recorded)}</b>
      " that was recorded. A move is measured against that replay, so the wider the gap, the less its result says about the real day."
    </p>
    <ul>
      <li>
        "The same people come at the same times, take the same routes and need as long at each window. Any pause before they were called is kept too."
      </li>
      if has_priority {
        <li>
          "Each visitor keeps their priority, on the other days too. Someone who comes in with it in the very second of a call is too late for that call."
        </li>
      }
      <li>
        "A moved clerk is as quick as the others, finishes with their visitor first, and goes back whenever their own line would have nobody. A line that had nobody always opens on time, so a clerk whom it needs calls only those they can finish with first."
      </li>
      <li>
        "If a line was empty when its last window closed in the study, its last clerk stays until it's empty here too, and serves those who join meanwhile. That can make a further window open late elsewhere, but they stop in time for a line that would have nobody."
      </li>
      <li>
        "Other windows close when they did in the study. Anyone who's left in line, or comes later, goes on waiting until it reopens. The figures count that waiting. If what a move adds to it is over half of the move's difference, the difference isn't called likely. Nor is a saving, if over half of it is waiting of that kind."
      </li>
      <li>
        "Someone who gave up does so again after waiting as long. If they reach a window first, they take its median time and go home. Nobody else gives up, and whoever was still there at the end goes home after that line."
      </li>
    </ul>
  </section>
}
