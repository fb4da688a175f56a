// Charts the length of each line, without the move and with it.
import ../curves
import ../rules/office { Office }
import ../rules/tap { Line }
import ../wording { duration }
import ./plot { Plot, Scale, TimeAxis }

pub view LineChanges(unmoved: Office, moved: Office, start_of_day: Int) {
  var cursor: Int? = none
  live longest = Line.all
      .flat_map(line => curves.waiting(unmoved.queue(line)) + curves.waiting(moved.queue(line)))
      .map(corner => corner.1)
      .max()
    else 0
  live scale = Scale { seconds: unmoved.now, top: curves.round_top(@longest) }

  <div class="card stack line-changes">
    <header class="section-heading">
      <h3>"People in each line"</h3>
      <ul class="legend">
        <li><i class="swatch unmoved"></i>"Nobody moved"</li>
        <li><i class="stroke moved"></i>"With the move"</li>
      </ul>
    </header>
    for line in Line.all {
      (without, with_move) = (unmoved.queue(line), moved.queue(line))
      <div class="line-{line.name}">
        <p class="caption">
          <b>"{line.label} "</b>
          if @cursor is some(at) {
            "{curves.span_at(without, at).waiting} → {curves.span_at(with_move, at).waiting} in line at {wording.clock(start_of_day + at)}"
          } else {
            "{duration(without.total_wait())} → {duration(with_move.total_wait())} of waiting"
          }
        </p>
        <Plot
          scale={@scale}
          label="{line.label}: people in line, without and with the move"
          levels={[@scale.top]}
          cursor={edit @cursor}
        >
          <polygon class="unmoved" points={curves.area_under(curves.waiting(without))}/>
          <polyline class="moved" points={curves.points(curves.waiting(with_move))}/>
        </Plot>
      </div>
    }
    <TimeAxis start_of_day={start_of_day} seconds={unmoved.now}/>
  </div>
}
