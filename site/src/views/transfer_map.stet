// Where people were sent. Arcs above the windows run forward, and arcs below them run back.
import ../rules/tap { Line }
import ../rules/trips { Transfer }
import ../wording { duration, marked }

const middle = 155.0
const half_box_height = 21.0
const thickest = 16.0

fn center_of(line: Line) -> F64 { 60.0 + 150.0 * F64(Int(line)) }

pub view TransferMap(transfers: [Transfer], is_estimate: Bool) {
  most = transfers.map(transfer => transfer.people).max() else 1

  has_long_return =
    transfers.any(transfer => transfer.from == :filing and transfer.to == :reception)

  <svg
    viewBox="0 0 420 {if has_long_return { 310 } else { 245 }}"
    role="group"
    aria-label="Where people were sent"
  >
    for transfer in transfers if transfer.from != transfer.to key (transfer.from, transfer.to) {
      <Arc
        transfer={transfer}
        width_of_one={thickest / F64(max(most, 8))}
        is_estimate={is_estimate}
      />
    }
    for line in Line.all {
      again = transfers.first_where(transfer => transfer.from == line and transfer.to == line)
      <g class="stop line-{line.name}" transform="translate({center_of(line)} {middle})">
        <rect x="-52" y={-half_box_height} width="104" height={2.0 * half_box_height} rx="6"/>
        <text y={if again is none { 5 } else { -2 }}>
          {line.label}
        </text>
        if again is some(transfer) {
          <text class="again" y="13">"{transfer.people} sent round again"</text>
        }
      </g>
    }
  </svg>
}

view Arc(transfer: Transfer, width_of_one: F64, is_estimate: Bool) {
  // A long arc lands farther out on its boxes and rises higher, so that it clears the short ones.
  is_long = (Int(transfer.to) - Int(transfer.from)).abs() == 2
  forward = if Int(transfer.to) > Int(transfer.from) { 1.0 } else { -1.0 }
  inset = forward * (if is_long { -28.0 } else { 18.0 })
  (from, to) = (center_of(transfer.from) + inset, center_of(transfer.to) - inset)
  edge = middle - forward * half_box_height
  tip_base = edge - forward * 11.0
  bend = edge - forward * (if is_long { 140.0 } else { 44.0 })
  curve = "M{from},{edge} C{from},{bend} {to},{bend} {to},{tip_base}"
  width = max(1.0, width_of_one * F64(transfer.people))
  wing = width / 2.0 + 4.0
  rise = if is_long { 134.0 } else { 62.0 }
  label_y = middle - forward * (rise + width / 2.0) + (1.0 - forward) * 4.0

  waited = marked(duration(transfer.waited), is_estimate)

  <g
    class="arc"
    role="img"
    aria-label="{transfer.from.label} to {transfer.to.label}: {transfer.people} sent, who then waited {waited}"
  >
    <path d={curve} stroke-width={width}/>
    if transfer.repeats > 0 {
      <path
        class="repeats"
        d={curve}
        stroke-width={max(1.0, width_of_one * F64(transfer.repeats))}
      />
    }
    <polygon points="{to - wing},{tip_base} {to + wing},{tip_base} {to},{edge}"/>
    <text x={(from + to) / 2.0} y={label_y}>
      <tspan>"{transfer.people} sent"</tspan> " · {waited}"
    </text>
  </g>
}
