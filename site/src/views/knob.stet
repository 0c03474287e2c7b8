// A dial to turn by dragging. A slider that's hidden in it serves the keyboard and screen readers.
import ../geometry/arc { around }
import ../geometry/point { Point }
import ../geometry/svg
import ../studio

// A drag this many pixels long turns a dial from one stop to the other.
const full_travel = 180.0

// A scale that runs evenly either side of zero can turn more slowly toward its stops.
pub data Scale { low: Int, high: Int, step: Int = 1, is_finer_at_stops: Bool = false }

// The setting that's some share of the whole scale away from another.
fn Scale.moved(self, from: Int, share: F64) -> Int {
  change = share * F64(@high - @low)
  wanted = @warped(@warped(F64(from), 1.0 / 3.0) + change, 3.0)
  steps = ((wanted - F64(from)) / F64(@step)).round().to_int_clamped(-10_000, 10_000)
  (from + steps * @step).clamp(@low, @high)
}

// Raises what's left of the way to the nearer stop to some power.
fn Scale.warped(self, setting: F64, power: F64) -> F64 {
  if not @is_finer_at_stops { return setting }
  left = max(0.0, 1.0 - setting.abs() / F64(@high))
  setting.sign() * F64(@high) * (1.0 - left.pow(power))
}

// In degrees from straight up.
fn Scale.angle(self, setting: Int) -> F64 {
  270.0 * (@warped(F64(setting.clamp(@low, @high)), 1.0 / 3.0) - F64(@low)) / F64(@high - @low)
    - 135.0
}

fn track(from: F64, to: F64) -> Text {
  if from == to { return "" }
  svg.line(around(Point {}, 21.0, (from - 90.0).to_radians(), (to - 90.0).to_radians()).points())
}

type Grip { setting: Int, x: F64, y: F64 }

// `on.turn` hears each new setting. A whole drag is one step for Undo.
pub view Knob(label: Str, scale: Scale, setting: Int, reading: Str, on.turn: Int) {
  var grip: Grip? = none

  fn grab(event: PointerEvent) {
    if event.button != 0 { return }
    @grip = Grip { setting, x: event.client_x, y: event.client_y }
    studio.hold()
  }

  fn drag(event: PointerEvent) {
    held = @grip else return
    travel = event.client_x - held.x + held.y - event.client_y
    turned = scale.moved(held.setting, travel / full_travel)
    if turned != setting { on.turn(turned) }
  }

  <label class="knob" class.held={@grip is not none}>
    <span class="name">{label}</span>
    <svg
      viewBox="-24 -24 48 44"
      aria-hidden="true"
      on.pointerdown={grab(event)}
      on.pointermove={drag(event)}
      on.pointerup={@grip = none}
      on.pointercancel={@grip = none}
    >
      <path class="track" d={track(-135.0, 135.0)}/>
      <path class="travel" d={track(scale.angle(max(scale.low, 0)), scale.angle(setting))}/>
      <circle class="rim" r="16"/>
      <g transform="rotate({scale.angle(setting)})">
        <circle class="knurl" r="15"/>
        <circle class="cap" r="12.5"/>
        <line class="pointer" y1="-4" y2="-11"/>
      </g>
    </svg>
    <span class="reading" aria-hidden="true">{reading}</span>
    <input
      type="range"
      class="sr-only"
      aria-label={label}
      aria-valuetext={reading}
      min={scale.low}
      max={scale.high}
      step={scale.step}
      value={setting}
      on.input={on.turn(value)}
    />
  </label>
}
