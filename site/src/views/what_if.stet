// Replays a study's arrivals with a clerk moved, and compares the two days.
import locale
import widgets/range_slider { Range }
import ../curves
import ../rules/compare { Days, Doubt, Trial }
import ../rules/estimates
import ../rules/office { Office }
import ../rules/replay
import ../rules/roster { Move, Period }
import ../rules/script { Script }
import ../rules/tap { Line }
import ../rules/waits
import ../wording { duration }
import ./move_picker { MovePicker }
import ./other_days { OtherDays }
import ./playback { Playback }
import ./plot { Plot, Scale, TimeAxis }

pub view WhatIf(office: Office, start_of_day: Int, is_running: Bool) {
  live scripted = Script.of(office)

  unmeasured = script.unmeasured_lines(office).map(line => Text(line.label))

  if office.now > 0 and @scripted is some(found) {
    if is_running {
      <p class="alert">"The tally is still running, so the replay stops at its last tap."</p>
    }
    <Comparison key={office.now} office={office} day={found} start_of_day={start_of_day}/>
  } else if unmeasured.is_empty() {
    <p class="empty">"There's nothing to replay yet. Tally some visitors first."</p>
  } else {
    <p class="empty">
      "A replay needs to know how long each window takes, and nobody has finished at {locale.list(unmeasured)}."
    </p>
  }
}

view Comparison(office: Office, day: Script, start_of_day: Int) {
  var range = Range { low: 0, high: office.now.ceil_div(60) }
  var picked: Move? = none
  var days: Days? = none

  live shifts = roster.recorded(office)
  live period = Period {
    from: min(@range.low * 60, office.now),
    until: min(@range.high * 60, office.now),
  }

  live before = replay.run(day, @shifts)
  live replayed = compare.try_moves(day, @shifts, @period, office.total_wait())
  live trials: List<Trial> = if @days is some(days) and days.are_for(office, @period) {
    @replayed.map(trial => trial.with_days(days))
  } else {
    @replayed
  }

  live chosen: Trial? = @trials.first_where(trial => @picked == trial.move) else @trials.first()
  live move: Move? = @chosen?.move
  live after: Office? = @move.map(it => compare.with_move(day, @shifts, it, @period))

  // The chosen move's days are shown, so they come first, whether or not it saves anything.
  live next_to_try: Move? = if @chosen is some(trial) and not trial.has_tried_every_day() {
    trial.move
  } else {
    @trials.first_where(trial => trial.is_being_checked())?.move
  }

  // It rests before it starts and after each replay, so that the page stays free meanwhile.
  task try_other_days {
    run while @next_to_try is not none
    restart on office, @period

    await sleep(200ms)
    if @days?.are_for(office, @period) != true { @days = Days(office, @period) }
    while @next_to_try is some(next) {
      if edit @days is some(days) { days.work_on(next, day, @shifts) }
      await sleep(10ms)
    }
  }

  <div class="comparison">
    <MovePicker
      trials={@trials}
      chosen={@move}
      range={edit @range}
      period={@period}
      length={office.now}
      start_of_day={start_of_day}
      on.choose={@picked = value}
    />
    if @chosen is some(trial) and @after is some(after) {
      <div class="stack">
        <Verdict trial={trial} before={@before} after={after}/>
        if estimates.marks_routes(office) {
          <p class="estimate-note">
            "Someone unidentified left a line, so both replays rest on a guess of who gave up and who went where."
          </p>
        }
        if office.calls_out_of_turn() > 0 {
          <p class="estimate-note left-out">
            "Every call in a replay takes the front of the line, so both replays leave out {office.calls_out_of_turn().with_noun("call", "calls")} out of turn."
          </p>
        }
        <OtherDays trial={trial}/>
        <LineChanges before={@before} after={after} start_of_day={start_of_day}/>
      </div>
    } else {
      <p class="empty">"Widen the period, so that there's time to move someone."</p>
    }
  </div>
  if @after is some(after) {
    <Playback before={@before} after={after} start_of_day={start_of_day}/>
  }
  <Assumptions
    recorded={office.total_wait()}
    replayed={@before.total_wait()}
    has_priority={office.has_priority_visitors()}
  />
}

view Verdict(trial: Trial, before: Office, after: Office) {
  (move, saved) = (trial.move, trial.saved())
  amount = "{duration(saved.abs())} of waiting"
  told = caveats(trial)
  stop = if told.is_empty() { "." } else { "," }

  <h2 class="verdict" aria-live="polite">
    if move.from is some(from) {
      "Moving a clerk from {from.label} to {move.to.label}"
    } else {
      "One more clerk at {move.to.label}"
    }
    if trial.is_likely() { " would likely" } else { " might" }
    if saved > 0 {
      " save "
      <span class="success">
        "{amount}, or {wording.percent(saved, before.total_wait())}{stop}"
      </span>
    } else if saved < 0 {
      " add " <span class="loss">"{amount}{stop}"</span>
    } else {
      " leave total waiting as it is{stop}"
    }
    if not told.is_empty() { " with {told.join(" and ")}." }
  </h2>
  if saves_with_unknown_time(trial) {
    <p class="estimate-note">
      "Nobody knows where those who were still there at the end would have gone next. Once a replay has served them, their time until its end is unknown time."
    </p>
  }
  if not trial.doubts().is_empty() {
    <p class="alert warning">
      "Don't rely on this."
      for doubt in trial.doubts() { " {reason(doubt, trial)}" }
    </p>
  }
  <dl class="stats changes">
    <Change
      label="Total waiting"
      before={duration(before.total_wait())}
      after={duration(after.total_wait())}
    />
    <Change label="Finished" before="{before.finished()}" after="{after.finished()}"/>
    <Change label="Gave up" before="{before.walkouts()}" after="{after.walkouts()}"/>
    <Change label="Still there" before="{before.still_there()}" after="{after.still_there()}"/>
    if before.has_priority_visitors() {
      <Change
        label="Waiting with priority"
        before={duration(waits.total_with_priority(before))}
        after={duration(waits.total_with_priority(after))}
      />
    }
  </dl>
}

// What the verdict tells beside the difference, whether or not it's enough to cast doubt on it.
fn caveats(trial: Trial) -> List<Text> {
  var told = List<Text>()
  if trial.more_closed > 0 {
    told.push("{duration(trial.more_closed)} more waiting at a closed line")
  } else if trial.more_closed < 0 and trial.saved() > 0 {
    told.push("{duration(-trial.more_closed)} less waiting at a closed line")
  }

  if saves_with_unknown_time(trial) {
    told.push("{duration(trial.more_unknown)} more unknown time")
  }

  told
}

fn saves_with_unknown_time(trial: Trial) -> Bool { trial.saved() > 0 and trial.more_unknown > 0 }

fn reason(doubt: Doubt, trial: Trial) -> Text {
  match doubt {
    :leaves_people_at_closed_line => "The move leaves {duration(trial.more_closed)} more waiting at a closed line, which is over half of the difference, and a real office might not leave people there."
    :misses_record => "Even with nobody moved, the replay has {duration(trial.before)} of waiting where {duration(trial.recorded)} was recorded, so the difference may come from the replay itself."
    :rests_on_unknown_time => "The move has {duration(trial.more_unknown)} more unknown time for those who were still there at the end, which is over half of the saving, and these people might have gone on to wait elsewhere."
    :opens_closed_line => "The move has {duration(-trial.more_closed)} less waiting at a closed line, which is over half of the saving, so it depends on opening a line that was closed."
    :may_be_luck => "The move helps on {trial.days_helped()} of the {compare.day_count} other days, so the saving may be luck."
  }
}

view Change(label: Str, before: Str, after: Str) {
  <div><dt>{label}</dt><dd>{after}</dd><dd>"{before} with nobody moved"</dd></div>
}

view LineChanges(before: Office, after: Office, start_of_day: Int) {
  var cursor: Int? = none
  live longest = Line.all
      .flat_map(line => curves.waiting(before.queue(line)) + curves.waiting(after.queue(line)))
      .map(corner => corner.1)
      .max()
    else 0
  live scale = Scale { seconds: before.now, top: curves.round_top(@longest) }

  <div class="card stack line-changes">
    <header class="section-heading">
      <h3>"People in each line"</h3>
      <ul class="legend">
        <li><i class="swatch before"></i>"Nobody moved"</li>
        <li><i class="stroke after"></i>"With the move"</li>
      </ul>
    </header>
    for line in Line.all {
      (was, now) = (before.queue(line), after.queue(line))
      <div class="line-{line.name}">
        <p class="caption">
          <b>"{line.label} "</b>
          if @cursor is some(at) {
            "{curves.span_at(was, at).waiting} → {curves.span_at(now, at).waiting} in line at {wording.clock(start_of_day + at)}"
          } else {
            "{duration(was.total_wait())} → {duration(now.total_wait())} of waiting"
          }
        </p>
        <Plot
          scale={@scale}
          label="{line.label}: people in line, without and with the move"
          levels={[@scale.top]}
          cursor={edit @cursor}
        >
          <polygon class="before" points={curves.area_under(curves.waiting(was))}/>
          <polyline class="after" points={curves.points(curves.waiting(now))}/>
        </Plot>
      </div>
    }
    <TimeAxis start_of_day={start_of_day} seconds={before.now}/>
  </div>
}

view Assumptions(recorded: Int, replayed: Int, has_priority: Bool) {
  <section class="stack assumptions">
    <h2>"How far to trust a replay"</h2>
    <p class="fit">
      "With nobody moved, the replay gives "
      <b>{duration(replayed)}</b>
      " of waiting, against the "
      <b>{duration(recorded)}</b>
      " that was recorded. A move is measured against that replay, so the wider the gap, the less its result says about the real day."
    </p>
    <ul>
      <li>
        "The same people come at the same times, take the same routes and need as long at each window. Any pause before they were called is kept too."
      </li>
      if has_priority {
        <li>
          "Each visitor keeps their priority, on the other days too. Someone who comes in with it in the very second of a call is too late for that call."
        </li>
      }
      <li>
        "A moved clerk is as quick as the others, finishes with their visitor first, and goes back whenever their own line would have nobody. A line that had nobody always opens on time, so a clerk whom it needs calls only those they can finish with first."
      </li>
      <li>
        "If a line was empty when its last window closed in the study, its last clerk stays until it's empty here too, and serves those who join meanwhile. That can make a further window open late elsewhere, but they stop in time for a line that would have nobody."
      </li>
      <li>
        "Other windows close when they did in the study. Anyone who's left in line, or comes later, goes on waiting until it reopens. The figures count that waiting. If what a move adds to it is over half of the move's difference, the difference isn't called likely. Nor is a saving, if over half of it is waiting of that kind."
      </li>
      <li>
        "Someone who gave up does so again after waiting as long. If they reach a window first, they take its median time and go home. Nobody else gives up, and whoever was still there at the end goes home after that line."
      </li>
    </ul>
  </section>
}
