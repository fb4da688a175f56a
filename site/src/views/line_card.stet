// One line's findings: its arrivals against its departures, its count, its waits and its windows.
import ../curves
import ../rules/estimates { Guess }
import ../rules/office { Office }
import ../rules/queue { Queue }
import ../rules/tap { Line }
import ../rules/waits
import ../wording { duration }
import ./plot { Plot, Scale, TimeAxis }

// The three cards share their scales and their cursor, so that they can be compared.
pub view LineCard(office: Office, line: Line, start_of_day: Int, edit cursor: Int?) {
  live queue = office.queue(line)
  live most_arrivals = Line.all.map(it => office.queue(it).arrivals).max() else 0
  live scale = Scale { seconds: office.now, top: curves.round_top(@most_arrivals) }
  live arrived = curves.arrivals(@queue)
  live departed = curves.departures(@queue)

  <article class="card line-card line-{line.name}" aria-label={line.label}>
    <header>
      <h3>{line.label} <small lang="es">{line.spanish}</small></h3>
      <p class="total"><strong>{duration(@queue.total_wait())}</strong> " of waiting"</p>
    </header>
    <div>
      <Plot
        class="flows"
        scale={@scale}
        label="{line.label}: arrivals against departures"
        levels={[@scale.top / 2, @scale.top]}
        marks={curves.walkouts(@queue)}
        cursor={edit @cursor}
      >
        <polygon class="gap" points={curves.area_between(@arrived, @departed)}/>
        <polyline class="departed" points={curves.points(@departed)}/>
        <polyline class="arrived" points={curves.points(@arrived)}/>
      </Plot>
      if @cursor is some(at) {
        <Reading queue={@queue} at={at} start_of_day={start_of_day}/>
      }
      <TimeAxis start_of_day={start_of_day} seconds={office.now}/>
    </div>
    <Ledger queue={@queue}/>
    <Waits queue={@queue}/>
    <Windows office={office} line={line} cursor={edit @cursor}/>
  </article>
}

view Reading(queue: Queue, at: Int, start_of_day: Int) {
  span = curves.span_at(queue, at)

  <p class="reading">
    <strong>"{wording.clock(start_of_day + at)} · {span.waiting} waiting"</strong>
    <span>"{span.arrivals} arrived, {span.arrivals - span.waiting} departed"</span>
  </p>
}

view Ledger(queue: Queue) {
  <p class="ledger">
    <span><b>{queue.arrivals}</b> " arrived"</span>
    " = "
    <span><b>{queue.served.size}</b> " served"</span>
    " + "
    <span><b>{queue.walkouts.size}</b> " gave up"</span>
    " + "
    <span><b>{queue.still_there()}</b> " still there"</span>
  </p>
}

view Waits(queue: Queue) {
  live reasons = estimates.guesses_at(queue).map(guess => reason(guess, queue))

  <div class="waits">
    <dl>
      <div><dt>"Average wait"</dt><dd>{waits.average_wait(queue).map(duration) else "–"}</dd></div>
      <div>
        <dt>"Median wait to reach a window"</dt><dd>{wording.figure(waits.median_wait(queue))}</dd>
      </div>
      <div><dt>"Longest wait"</dt><dd>{wording.figure(waits.longest_wait(queue))}</dd></div>
      <div><dt>"Most in line"</dt><dd>{waits.longest_queue(queue)}</dd></div>
    </dl>
    if not @reasons.is_empty() {
      <p class="estimate-note">"≈ marks an estimate: {@reasons.join(" Also, ")}"</p>
    }
  </div>
}

fn reason(guess: Guess, queue: Queue) -> Text {
  leavers = queue.unidentified_walkouts.size
  match guess {
    :who_left => "{leavers.with_noun("unidentified person", "unidentified people")} left this line."
    :who_has_priority => "it's a guess whether someone unidentified who left a line had priority, and that can change any wait until the office is next empty."
  }
}

view Windows(office: Office, line: Line, edit cursor: Int?) {
  live queue = office.queue(line)
  live time = waits.window_time(office, line)
  live open = curves.open_windows(@queue)
  live top = max(@open.map(corner => corner.1).max() else 0, 1)

  <div class="windows">
    <Plot
      scale={Scale { seconds: office.now, top: @top }}
      label="{line.label}: busy and idle windows"
      levels={[@top]}
      cursor={edit @cursor}
    >
      <polygon class="idle" points={curves.area_under(@open)}/>
      <polygon class="needed" points={curves.area_under(curves.needed_windows(office, line))}/>
      <polygon class="busy" points={curves.area_under(curves.busy_windows(@queue))}/>
    </Plot>
    <dl>
      <div>
        <dt><i class="swatch busy"></i>"Windows serving"</dt><dd>{duration(@time.busy)}</dd>
      </div>
      <div>
        <dt><i class="swatch needed"></i>"Idle while another line waited"</dt>
        <dd>{duration(@time.idle_while_needed)}</dd>
      </div>
      <div>
        <dt><i class="swatch idle"></i>"Idle at other times"</dt>
        <dd>{duration(@time.idle - @time.idle_while_needed)}</dd>
      </div>
    </dl>
  </div>
}
