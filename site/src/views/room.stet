// The window as it would look in a dark room, with the sun behind it.
import ../cutting/pattern { Pattern }
import ../design/frame { Frame }
import ../design/glass { Glass }
import ../focus
import ../geometry/arc { flatten }
import ../geometry/point { Bounds, Point, at }
import ../geometry/svg
import ../printing/marks
import ./markings { FaultMarks }

// The light falls on each piece in one of these ways, so that no two neighbors look quite alike.
const highlights = [at(0.3, 0.25), at(0.7, 0.45), at(0.45, 0.75)]

// The part of the room that's shown, which has the floor at the bottom.
pub fn scene(frame: Frame) -> Bounds {
  half = frame.size() / 2.0
  margin = 0.07 * max(half.x, half.y) + 14.0
  Bounds { low: -half - margin, high: half + at(margin, margin + 0.42 * half.y) }
}

// `daytime` goes from -1 at dawn to 1 at dusk.
pub view Room(pattern: Pattern, daytime: F64) {
  live size = pattern.design.frame.size()
  live rim = svg.ring(flatten(pattern.design.frame.edge()))
  live sun = at(0.42 * daytime * @size.x, (0.5 * daytime * daytime - 0.26) * @size.y)

  <defs>
    <Paints/>
    <radialGradient
      id="sun"
      gradientUnits="userSpaceOnUse"
      cx={@sun.x}
      cy={@sun.y}
      r={0.62 * @size.length()}
    >
      <stop offset="0" stop-color="#fffbe8" stop-opacity="0.8"/>
      <stop offset="0.1" stop-color="#fff0bd" stop-opacity="0.4"/>
      <stop offset="0.32" stop-color="#ffd98a" stop-opacity="0.06"/>
      <stop offset="0.45" stop-color="#3a1c30" stop-opacity="0"/>
      <stop offset="1" stop-color="#1c1030" stop-opacity={0.24 + 0.2 * daytime * daytime}/>
    </radialGradient>
  </defs>
  <use href="#glazing" filter="url(#haze)" opacity="0.5" transform="scale(1.05)"/>
  <LightOnFloor size={@size} daytime={daytime}/>
  <path class="stonework" d={@rim} stroke-width="26"/>
  <path class="stonework-lip" d={@rim} stroke-width="12"/>
  <g id="glazing">
    for piece in pattern.pieces {
      <path
        class="pane"
        role="presentation"
        d={svg.shape(piece.outline)}
        fill="url(#glass-{Int(piece.glass)}-{piece.number % 3})"
        stroke-width={pattern.design.limits.lead.face}
        on.click={focus.pick(:piece(piece.number))}
      />
    }
  </g>
  <path class="ripples" d={@rim} filter="url(#ripples)"/>
  <path d={@rim} fill="url(#sun)" class="sunlight"/>
  <Leading pattern={pattern}/>
  if focus.piece is some(piece) { <path class="picked" d={svg.shape(piece.outline)}/> }
  <FaultMarks rings={marks.in_window(pattern, @size.length() / 80.0)}/>
}

view Leading(pattern: Pattern) {
  live lines = pattern.pieces.map(piece => svg.shape(piece.outline)).join("")
  live face = pattern.design.limits.lead.face

  <path class="lead" d={@lines} stroke-width={@face}/>
  <path class="lead-shine" d={@lines} stroke-width={@face * 0.28}/>
}

// The window's image lies upside down on the floor, and slants away from the sun.
view LightOnFloor(size: Point, daytime: F64) {
  live middle = at(-0.22 * daytime * size.x, 0.64 * size.y + 20.0)

  <g filter="url(#soft)" opacity="0.55" class="floor">
    <use
      href="#glazing"
      transform="matrix(1.05 0 {0.4 * daytime * size.x / size.y} -0.17 {@middle.x} {@middle.y})"
    />
  </g>
}

view Paints() {
  for glass in Glass.all {
    for i, spot in highlights key i {
      <radialGradient id="glass-{Int(glass)}-{i}" cx={spot.x} cy={spot.y} r="0.95">
        <stop offset="0" stop-color={glass.glow}/>
        <stop offset="0.5" stop-color={glass.color}/>
        <stop offset="1" stop-color={glass.shade}/>
      </radialGradient>
    }
  }
  <filter id="haze" x="-40%" y="-40%" width="180%" height="180%">
    <feGaussianBlur stdDeviation="42"/>
  </filter>
  <filter id="soft" x="-10%" y="-40%" width="120%" height="180%">
    <feGaussianBlur stdDeviation="3.5 1.8"/>
  </filter>
  <filter id="ripples" x="0" y="0" width="100%" height="100%" color-interpolation-filters="sRGB">
    <feTurbulence type="fractalNoise" baseFrequency="0.07 0.11" numOctaves="2" seed="7"/>
    <feColorMatrix values="1.5 0 0 0 -0.25  1.5 0 0 0 -0.25  1.5 0 0 0 -0.25  0 0 0 0 1"/>
    <feComposite in2="SourceAlpha" operator="in"/>
  </filter>
}
