// The frame that every chart is drawn in. The drawing stretches to fit, and the labels are HTML, so
// that they stay the same size on any screen.
import ../curves
import ../wording

// An arrow key moves the cursor by a step, which is about as fine as a pointer can.
const steps_across = 300
const steps_in_a_page = 30

// `seconds` and `top` are the far ends of the two axes.
pub data Scale { seconds: Int, top: Int }

pub fn Scale.across(self, at: Int) -> F64 { F64(at) * 100.0 / F64(max(@seconds, 1)) }
pub fn Scale.up(self, count: Int) -> F64 { F64(count) * 100.0 / F64(@top) }

// `marks` are drawn as crosses. The pointer and the keys set `cursor` to a time.
pub view Plot(
  scale: Scale,
  label: Str,
  levels: [Int],
  edit cursor: Int?,
  marks: [(Int, Int)] = [],
  children: view(),
  ...div,
) {
  fn point_at(share: F64) {
    @cursor = (share * F64(scale.seconds)).to_int_clamped(0, scale.seconds)
  }

  fn press(key: KeyEvent) {
    if key.alt or key.ctrl or key.meta { return }
    (at, step) = (@cursor else 0, scale.seconds.ceil_div(steps_across))
    next = match key.key {
      "ArrowLeft" => at - step
      "ArrowRight" => at + step
      "PageDown" => at - steps_in_a_page * step
      "PageUp" => at + steps_in_a_page * step
      "Home" => 0
      "End" => scale.seconds
      else => return
    }

    @cursor = next.clamp(0, scale.seconds)
    key.prevent_default()
  }

  <div class="plot" ...>
    for level in levels {
      <span class="level" aria-hidden="true" style.bottom="{scale.up(level)}%">
        <span>{level}</span>
      </span>
    }
    <svg
      viewBox="0 {-scale.top} {max(scale.seconds, 1)} {scale.top}"
      preserveAspectRatio="none"
      role="img"
      aria-label={label}
      tabindex="0"
      on.keydown={press(event)}
      on.blur={@cursor = none}
      on.pointermove={point_at(event.x / event.width)}
      on.pointerleave={@cursor = none}
    >
      <g transform="scale(1 -1)">children()</g>
    </svg>
    for index, (at, count) in marks key index {
      <span
        class="mark"
        aria-hidden="true"
        style.left="{scale.across(at)}%"
        style.bottom="{scale.up(count)}%"
      >
        "×"
      </span>
    }
    if @cursor is some(at) {
      <span class="cursor" style.left="{scale.across(at)}%"></span>
    }
  </div>
}

pub view TimeAxis(start_of_day: Int, seconds: Int) {
  <div class="time-axis" aria-hidden="true">
    for at in curves.time_ticks(start_of_day, seconds) {
      <span style.left="{Scale { seconds, top: 1 }.across(at)}%">
        {wording.clock(start_of_day + at)}
      </span>
    }
  </div>
}
