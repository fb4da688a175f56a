// What a replay takes for granted.
import ../rules/estimates
import ../rules/office { Office }
import ../wording { duration }

// What the replays of this study have to guess or leave out.
pub view StudyNotes(office: Office) {
  if estimates.marks_routes(office) {
    <p class="estimate-note">
      "Someone unidentified left a line, so both replays rest on a guess of who gave up and who went where."
    </p>
  }
  if office.calls_out_of_turn() > 0 {
    <p class="estimate-note left-out">
      "Every call in a replay takes the front of the line, so both replays leave out {office.calls_out_of_turn().with_noun("call", "calls")} out of turn."
    </p>
  }
}

pub view Assumptions(recorded_wait: Int, unmoved_wait: Int, has_priority: Bool) {
  <section class="stack assumptions">
    <h2>"How far to trust a replay"</h2>
    <p class="fit">
      "With nobody moved, the replay gives "
      <b>{duration(unmoved_wait)}</b>
      " of waiting, against the "
      <b>{duration(recorded_wait)}</b>
      " that was recorded. A move is measured against that replay, so the wider the gap, the less its result says about the real day."
    </p>
    <ul>
      <li>
        "The same people come at the same times, take the same routes and need as long at each window. Any pause before they were called is kept too."
      </li>
      if has_priority {
        <li>
          "Each visitor keeps their priority, on the other days too. Someone who comes in with it in the very second of a call is too late for that call."
        </li>
      }
      <li>
        "A moved clerk is as quick as the others, finishes with their visitor first, and goes back whenever their own line would have nobody. A line that had nobody always opens on time, so a clerk whom it needs calls only those they can finish with first."
      </li>
      <li>
        "If a line was empty when its last window closed in the study, its last clerk stays until it's empty here too, and serves those who join meanwhile. That can make a further window open late elsewhere, but they stop in time for a line that would have nobody."
      </li>
      <li>
        "Other windows close when they did in the study. Anyone who's left in line, or comes later, goes on waiting until it reopens. The figures count that waiting. If what a move adds to it is over half of the move's difference, the difference isn't called likely. Nor is a saving, if over half of it is waiting of that kind."
      </li>
      <li>
        "Someone who gave up does so again after waiting as long. If they reach a window first, they take its median time and go home. Nobody else gives up, and whoever was still there at the end goes home after that line."
      </li>
    </ul>
  </section>
}
