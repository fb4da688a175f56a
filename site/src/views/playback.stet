// Plays the two replays side by side.
import icons { Icon }
import ../curves
import ../rules/office { Office }
import ../rules/tap { Line, Second }
import ../wording
import ./floor { Floor }

// A study of any length plays in about a minute, or less.
const frame_count = 600
const frame_time = 100ms

// When the most people were waiting, which is the most telling moment to open on.
fn busiest_time(office: Office) -> Second {
  office.queue(:reception).spans
      .map(span => span.from)
      .max_by(at => Line.all.sum(line => curves.span_at(office.queue(line), at).waiting))
    else 0
}

fn windows_used(office: Office) -> Int {
  office.taps.map(tap => if tap.act is :open(index) { index + 1 } else { 0 }).max() else 0
}

pub view Playback(unmoved: Office, moved: Office, start_of_day: Int) {
  var at: Second = busiest_time(unmoved)
  var is_playing = false
  var has_begun = false
  live window_count = max(windows_used(unmoved), windows_used(moved))

  fn play_or_pause() {
    if not @has_begun or @at == unmoved.now { @at = 0 }
    @has_begun = true
    @is_playing = not @is_playing
  }

  task play {
    run while @is_playing

    while @at < unmoved.now {
      await sleep(frame_time)
      @at = min(@at + unmoved.now.ceil_div(frame_count), unmoved.now)
    }

    @is_playing = false
  }

  <section class="stack playback">
    <header class="section-heading">
      <h2>"Watch both days"</h2>
      <ul class="legend">
        <li><i class="swatch idle"></i>"Idle window"</li>
        <li><i class="swatch again"></i>"On a repeat trip"</li>
        if unmoved.has_priority_visitors() {
          <li><Icon class="star" name={icons.star}/>"With priority"</li>
        }
      </ul>
    </header>
    <div class="controls">
      <button class="primary" on.click={play_or_pause()}>
        if @is_playing {
          <Icon name={icons.pause}/>"Pause"
        } else {
          <Icon name={icons.play}/>"Play"
        }
      </button>
      <input
        type="range"
        aria-label="Time"
        aria-valuetext={wording.clock(start_of_day + @at)}
        min="0"
        max={unmoved.now}
        value={edit @at}
        on.input={@has_begun = true}
      />
      <b class="time">{wording.clock(start_of_day + @at)}</b>
    </div>
    <div class="pair">
      <Scene title="Nobody moved" office={unmoved.as_of(@at)} window_count={@window_count}/>
      <Scene title="With the move" office={moved.as_of(@at)} window_count={@window_count}/>
    </div>
  </section>
}

view Scene(title: Str, office: Office, window_count: Int) {
  <article class="card stack scene">
    <hgroup>
      <h3>{title}</h3>
      <p>
        "{wording.duration(office.total_wait())} of waiting so far · {office.finished()} finished · {office.walkouts()} gave up"
      </p>
    </hgroup>
    <Floor office={office} window_count={window_count} label={title}/>
  </article>
}
