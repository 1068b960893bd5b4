// The notes of the tune, on a roll that's ruled into bars.
import ../layout { Layout, horizon, roll_bottom }
import ../study

const bar_number_width = 30.0

pub view Bars(frame: Layout) {
  live starts = ([0] + study.tune.bar_lines).filter(start => start < study.tune.end)
  live numbered_every =
    1 + (F64(@starts.size) * bar_number_width / frame.width).to_int_clamped(0, 999)

  <g class="bars" aria-hidden="true">
    <rect class="ground" y={horizon} width={frame.width} height={layout.height - horizon}/>
    <line class="horizon" x2={frame.width} y1={horizon} y2={horizon}/>
    if not study.tune.bar_lines.is_empty() {
      for index, start in @starts key index {
        x = frame.x(start)
        <line class="bar-line" x1={x} x2={x} y1={horizon} y2={roll_bottom + 12.0}/>
        if index % @numbered_every == 0 {
          <text class="bar-number" x={x + 4.0} y={roll_bottom + 10.0}>"{index + 1}"</text>
        }
      }
    }
  </g>
}

pub view Notes(frame: Layout) {
  <g class="notes">
    for index, note in study.tune.notes key index {
      rect = frame.note_rect(note)
      <rect class="note" x={rect.x} y={rect.y} width={rect.width} height={rect.height} rx="2.5"/>
    }
  </g>
}
