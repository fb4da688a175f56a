// The office from above, at one moment. Each figure is one visitor, so it walks from place to place
// as the moment changes.
import ../rules/office { Office }
import ../rules/queue { Stay }
import ../rules/tap { Line }
import ../rules/trips

const width = 420.0
const lane_height = 62.0
const window_width = 32.0
const roomy_gap = 19.0

data Figure { key visitor: Int, line: Line, x: F64, is_repeat: Bool, has_priority: Bool }

fn window_x(index: Int) -> F64 { window_width * (F64(index) + 0.5) + 4.0 }
fn lane_y(line: Line) -> F64 { lane_height * F64(Int(line)) }

fn figure_of(stay: Stay, x: F64) -> Figure {
  Figure {
    visitor: stay.visitor,
    line: stay.line,
    x,
    is_repeat: trips.trip_of(stay) == :repeat,
    has_priority: stay.has_priority,
  }
}

// A long line bunches up to fit. The figures are kept in one order, since one that's moved among
// the page's elements would jump instead of walking.
fn figures(office: Office, window_count: Int) -> List<Figure> {
  front = window_x(window_count) + 4.0
  var found = List<Figure>()
  for line in Line.all {
    queue = office.queue(line)
    gap = min(roomy_gap, (width - front) / F64(queue.waiting.size + 1))
    for place, stay in queue.waiting { found.push(figure_of(stay, front + gap * F64(place))) }
    for index, window in queue.windows {
      if window is :serving(stay) { found.push(figure_of(stay, window_x(index))) }
    }
  }

  found.sorted_by(figure => figure.visitor)
}

// There's room for `window_count` windows at each line.
pub view Floor(office: Office, window_count: Int, label: Str) {
  <svg viewBox="0 0 {width} {3.0 * lane_height}" role="group" aria-label={label}>
    for line in Line.all {
      queue = office.queue(line)
      <g class="lane line-{line.name}" transform="translate(0 {lane_y(line)})">
        <text y="14"><tspan>{line.label}</tspan> " · {queue.waiting.size} waiting"</text>
        <rect class="ground" y="20" width={width} height="38" rx="5"/>
        for index, window in queue.windows if window != :closed key index {
          <rect
            class="window"
            class.idle={window is :free(_)}
            x={window_x(index) - 14.0}
            y="23"
            width="28"
            height="32"
            rx="4"
          />
        }
      </g>
    }
    for figure in figures(office, window_count) {
      <g
        class="figure line-{figure.line.name}"
        class.again={figure.is_repeat}
        style.translate="{figure.x}px {lane_y(figure.line) + 39.0}px"
      >
        if figure.has_priority {
          <path
            class="star"
            role="img"
            aria-label="With priority"
            d="M0,-9 3.1,-2.3 10.5,-1.4 5,3.6 6.5,10.9 0,7.3 -6.5,10.9 -5,3.6 -10.5,-1.4 -3.1,-2.3 z"
          />
        } else {
          <circle cy="-7" r="4.5"/>
          <path d="M-7,12 v-6 a7,7 0 0 1 14,0 v6 z"/>
        }
      </g>
    }
  </svg>
}
