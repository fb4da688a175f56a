// The report on a study.
import ../rules/estimates
import ../rules/office { Office }
import ../rules/tap { Line }
import ../rules/trips
import ../rules/waits
import ../wording { duration, marked }
import ./line_card { LineCard }
import ./priority { Priority }
import ./runaround { Runaround }

pub view Findings(office: Office, start_of_day: Int) {
  var cursor: Int? = none

  <Totals office={office}/>
  <section class="stack">
    <header class="section-heading">
      <hgroup>
        <h2>"Arrivals against departures"</h2>
        <p>
          "The height of the gap is the length of the line, and its area is the time spent waiting."
          <span class="wide-only">
            " To read a chart, point at it, or Tab to it and use ← and →."
          </span>
        </p>
      </hgroup>
      <ul class="legend">
        <li><i class="stroke arrived"></i>"Joined the line"</li>
        <li><i class="stroke"></i>"Reached a window or gave up"</li>
        <li><b class="loss">"× "</b>"Gave up"</li>
      </ul>
    </header>
    <div class="line-cards">
      for line in Line.all {
        <LineCard office={office} line={line} start_of_day={start_of_day} cursor={edit @cursor}/>
      }
    </div>
  </section>
  <Priority office={office}/>
  <Runaround office={office}/>
}

view Totals(office: Office) {
  live repeats = trips.repeats(office)
  live window_times = Line.all.map(line => waits.window_time(office, line))

  is_estimate = estimates.marks_routes(office)

  <dl class="stats totals">
    <div>
      <dt>"Visitors"</dt>
      <dd>{office.visitors}</dd>
      <dd>
        "{office.finished()} finished, {office.walkouts()} gave up, {office.still_there()} still there"
      </dd>
    </div>
    <div>
      <dt>"Total waiting"</dt>
      <dd>{duration(office.total_wait())}</dd>
      <dd>"{duration(office.total_wait() / max(office.visitors, 1))} for each visitor"</dd>
    </div>
    <div>
      <dt>"Lost to repeat trips"</dt>
      <dd class="loss">{marked(duration(@repeats.seconds), is_estimate)}</dd>
      <dd>
        {marked(
          "{@repeats.trips.with_noun("trip", "trips")}, in line and at the window",
          is_estimate,
        )}
      </dd>
    </div>
    <div>
      <dt>"Idle windows"</dt>
      <dd>{duration(@window_times.sum(time => time.idle))}</dd>
      <dd>
        "{duration(@window_times.sum(time => time.idle_while_needed))} while another line waited"
      </dd>
    </div>
  </dl>
}
