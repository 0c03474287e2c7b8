// The numbers and the red rings that are drawn over the pieces.
import ../cutting/pattern { Pattern }
import ../design/frame { Frame }
import ../printing/marks { Mark }

// What's drawn over a window is sized in this unit, so that it looks alike on any window.
pub fn unit_of(frame: Frame) -> F64 { max(frame.size().x, frame.size().y) / 600.0 }

// Every piece's number, and the rings, which keep clear of those. Both sizes are in that unit.
pub view NumbersAndRings(pattern: Pattern, number_height: F64, ring_radius: F64) {
  live unit = unit_of(pattern.design.frame)
  live largest = number_height * @unit

  <FaultMarks rings={marks.in_window(pattern, ring_radius * @unit, largest: @largest)}/>
  for piece in pattern.pieces {
    <text
      class="label"
      x={piece.middle.x}
      y={piece.middle.y}
      font-size={piece.number_height(@largest)}
    >
      "{piece.number}"
    </text>
  }
}

pub view FaultMarks(rings: [Mark]) {
  for i, mark in rings key i {
    <g class="fault" transform="translate({mark.middle.x} {mark.middle.y}) scale({mark.radius})">
      <circle r="1" stroke="white" stroke-width="0.42"/>
      <circle r="1" stroke="#d81e1e" stroke-width="0.24"/>
    </g>
  }
}
