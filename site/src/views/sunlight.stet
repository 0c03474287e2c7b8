// The sunlit window, with handles to drag its motifs by.
import ../cutting/pattern { Pattern }
import ../design/design { patches_of }
import ../design/motif { Motif }
import ../design/placing { Handle }
import ../editing
import ../geometry/arc { flatten }
import ../geometry/point { Point, at }
import ../geometry/svg
import ../studio
import ./room { Room, scene }

// In minutes since midnight.
var time_of_day = 10 * 60

// Where the handle was when it was grabbed, and where the pointer was on the screen.
type Grip { motif_id: Int, handle: Handle, start: Point, pointer: Point }

pub view Sunlight(pattern: Pattern) {
  var grip: Grip? = none
  live frame = studio.design.frame
  live bounds = scene(pattern.design.frame)
  live unit = @bounds.size().length() / 1000.0

  fn grab(motif: Motif, handle: Handle, pointer: Point) {
    editing.choose(motif.id)
    studio.hold()
    @grip = Grip { motif_id: motif.id, handle, start: handle.place(motif, @frame), pointer }
  }

  fn drag(event: PointerEvent) {
    held = @grip else return
    motif = studio.design.motifs.first_where(one => one.id == held.motif_id) else {
      @grip = none
      return
    }

    // The picture is drawn as large as fits in its element.
    scale = max(@bounds.size().x / event.width, @bounds.size().y / event.height)
    to = held.start + (at(event.client_x, event.client_y) - held.pointer) * scale
    editing.set_motif(held.handle.moved(motif, @frame, to))
  }

  <svg
    class="room"
    class.dragging={@grip is not none}
    viewBox={svg.view_box(@bounds)}
    role="img"
    aria-label="The window in sunlight"
    on.pointermove={drag(event)}
    on.pointerup={@grip = none}
    on.pointercancel={@grip = none}
  >
    <Room pattern={pattern} daytime={F64(@time_of_day - 12 * 60) / 360.0}/>
    <g class="handles">
      for motif in studio.design.motifs {
        <Stud
          place={motif.center(@frame)}
          radius={7.0 * @unit}
          on.grab={grab(motif, :center, value)}
        />
      }
      if editing.motif is some(motif) {
        center = motif.center(@frame)
        if @grip is not none { <path class="sketch" d={sketch(motif)}/> }
        <circle class="ring" cx={center.x} cy={center.y} r={motif.radius(@frame)}/>
        for handle in Handle.all {
          <Stud
            is_chosen
            place={handle.place(motif, @frame)}
            radius={10.0 * @unit}
            on.grab={grab(motif, handle, value)}
          />
        }
      }
    </g>
  </svg>
  <footer>
    <label>
      "Sun at {@time_of_day / 60}:{(@time_of_day % 60).zero_pad(2)}"
      <input
        type="range"
        aria-label="Time of day"
        min="360"
        max="1080"
        step="10"
        value={edit @time_of_day}
      />
    </label>
    if editing.motif is not none { <span>"Drag a stud to move or size a motif."</span> }
  </footer>
}

// The motif's own lines, which keep up with the pointer while the pattern is still being made.
fn sketch(motif: Motif) -> Text {
  patches_of(motif, studio.design.frame).map(patch => svg.ring(flatten(patch.outline))).join("")
}

// A stud has a handler for moves so that it follows the pointer, and those then bubble up.
view Stud(place: Point, radius: F64, is_chosen: Bool = false, on.grab: Point) {
  <g
    class="stud"
    class.chosen={is_chosen}
    on.pointerdown={if event.button == 0 { on.grab(at(event.client_x, event.client_y)) }}
    on.pointermove={}
  >
    <circle class="reach" cx={place.x} cy={place.y} r={2.0 * radius}/>
    <circle class="head" cx={place.x} cy={place.y} r={radius}/>
  </g>
}
