// The findings on being sent between windows.
import ../rules/estimates
import ../rules/office { Office }
import ../rules/trips { Route }
import ../wording { duration, marked, percent }
import ./transfer_map { TransferMap }

pub view Runaround(office: Office) {
  live transfers = trips.transfers(office)

  is_estimate = estimates.marks_routes(office)

  <section class="stack runaround">
    <hgroup>
      <h2>"Sent between windows"</h2>
      <p>"A repeat trip is a return to a line that the visitor has already been through."</p>
    </hgroup>
    if @transfers.is_empty() {
      <p class="empty">"Nobody has been sent from one line to another."</p>
    } else {
      <WaitingSplit office={office}/>
      <div class="pair">
        <article class="card stack">
          <hgroup>
            <h3>"Where people were sent"</h3>
            <p>"And how long they then waited in all. Repeat trips are in red."</p>
          </hgroup>
          <TransferMap transfers={@transfers} is_estimate={is_estimate}/>
        </article>
        <Routes routes={trips.routes(office)} is_estimate={is_estimate}/>
      </div>
      if is_estimate {
        <p class="estimate-note">
          "Someone unidentified left a line, so it isn't certain who went where. The routes, the repeat trips and the times marked ≈ are estimates."
        </p>
      }
    }
  </section>
}

view WaitingSplit(office: Office) {
  live split = trips.waiting_by_trip(office)

  parts: List<(Literal, Str, Int)> = [
    ("first", "waiting in their first line", @split.first),
    ("onward", "after being sent on to another", @split.onward),
    ("repeat", "after being sent back to one", @split.repeat),
  ]

  <div class="card stack">
    <div class="bar" aria-hidden="true">
      for (kind, _, seconds) in parts key kind { <i class={kind} style.flex-grow={seconds}></i> }
    </div>
    <ul class="shares">
      for (kind, words, seconds) in parts key kind {
        <li>
          <b>
            <i class="swatch {kind}"></i>
            {marked(
              "{duration(seconds)}, or {percent(seconds, office.total_wait())}",
              estimates.marks_routes(office),
            )}
          </b>
          " {words}"
        </li>
      }
    </ul>
  </div>
}

view Routes(routes: [Route], is_estimate: Bool) {
  longest = routes.map(route => route.seconds).max() else 0

  <article class="card stack">
    <hgroup>
      <h3>"How long each route took"</h3>
      <p>"Averages for those who finished. Faint is time in line, and solid is at the window."</p>
    </hgroup>
    if routes.is_empty() { <p class="empty">"Nobody has finished yet."</p> }
    <ol class="routes">
      for index, route in routes key index {
        <li>
          <p>
            <span>
              for place, stop in route.stops key place {
                if place > 0 { " → " }
                <span class.loss={stop.is_repeat}>{stop.line.label}</span>
              }
              <small class="muted">" · {route.visitors.with_noun("visitor", "visitors")}"</small>
            </span>
            <b>{marked(duration(route.seconds), is_estimate)}</b>
          </p>
          <div
            class="bar"
            aria-hidden="true"
            style.width="{route.seconds * 100 / max(longest, 1)}%"
          >
            for place, stop in route.stops key place {
              <i
                class="in-line line-{stop.line.name}"
                class.again={stop.is_repeat}
                style.flex-grow={stop.waited}
              ></i>
              <i
                class="line-{stop.line.name}"
                class.again={stop.is_repeat}
                style.flex-grow={stop.service}
              ></i>
            }
          </div>
        </li>
      }
    </ol>
  </article>
}
