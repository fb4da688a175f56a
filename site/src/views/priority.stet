// Whether priority was honored: how long each group waited, and the calls that were out of turn.
import ../rules/estimates
import ../rules/office { Office }
import ../rules/tap { Line }
import ../rules/waits { Group }
import ../wording { duration, marked }

pub view Priority(office: Office) {
  live has_priority = office.has_priority_visitors()
  live is_estimate = estimates.marks_priority(office)

  has_calls = office.calls_out_of_turn() > 0

  if @has_priority or has_calls {
    <section class="stack priority-findings">
      <hgroup>
        <h2>
          if @has_priority { "Priority" } else { "Calls out of turn" }
        </h2>
        <p>
          if @has_priority { "Those with priority are due ahead of everyone else. " }
          if has_calls {
            "A call passes over priority if it takes someone without it, while someone with it waits."
          }
        </p>
      </hgroup>
      <div class="lines">
        for line in Line.all {
          queue = office.queue(line)
          <article class="card stack line-{line.name}" aria-label="{line.label}: who went ahead">
            <h3>{line.label}</h3>
            if @has_priority {
              split = waits.by_priority(queue)
              <div class="groups">
                <Figures title="With priority" group={split.with_it} is_estimate={@is_estimate}/>
                <Figures title="Without" group={split.without} is_estimate={@is_estimate}/>
              </div>
            }
            if has_calls {
              <dl class="calls">
                <div><dt>"Calls out of turn"</dt><dd>{queue.calls_out_of_turn}</dd></div>
                <div>
                  <dt>"Of those, passed over priority"</dt>
                  <dd class.loss={queue.calls_past_priority > 0}>
                    {marked("{queue.calls_past_priority}", @is_estimate)}
                  </dd>
                </div>
              </dl>
            }
          </article>
        }
      </div>
      if @is_estimate {
        <p class="estimate-note">
          "≈ marks an estimate: someone unidentified left a line, and it's a guess whether they had priority."
        </p>
      }
    </section>
  }
}

view Figures(title: Str, group: Group, is_estimate: Bool) {
  <div>
    <h4>{title}</h4>
    <dl>
      <div><dt>"Arrivals"</dt><dd>{marked("{group.arrivals}", is_estimate)}</dd></div>
      <div><dt>"Total waiting"</dt><dd>{marked(duration(group.waited), is_estimate)}</dd></div>
      <div>
        <dt>"Average wait"</dt>
        <dd>
          {group.average_wait().map(seconds => marked(duration(seconds), is_estimate)) else "–"}
        </dd>
      </div>
    </dl>
  </div>
}
