// Moves and sizes a motif by its handles, which comes to setting its dials.
import math { pi }
import ../geometry/point { Point, polar }
import ./dial { Dial }
import ./frame { Frame }
import ./motif { Motif }

// The center moves a motif, and the tip of its first petal or ray sizes and turns it.
pub type Handle = center | tip

pub fn Handle.place(self, motif: Motif, frame: Frame) -> Point {
  match self {
    :center => motif.center(frame)
    :tip => motif.center(frame) + polar(motif.radius(frame), motif.angle())
  }
}

// The motif with this handle as near to a point as its dials can put it.
pub fn Handle.moved(self, take motif: Motif, frame: Frame, to: Point) -> Motif {
  match self {
    :center => {
      Dial.across.set(edit motif, whole(50.0 + 100.0 * to.x / frame.size().x))
      Dial.down.set(edit motif, whole(50.0 + 100.0 * to.y / frame.size().y))
    }
    :tip => {
      arm = to - motif.center(frame)
      Dial.size.set(edit motif, whole(100.0 * arm.length() / F64(frame.width)))
      Dial.turn.set(edit motif, whole(polar(1.0, -pi / 2.0).turn_to(arm).to_degrees()))
    }
  }

  motif
}

fn whole(setting: F64) -> Int { setting.round().to_int_clamped(-1000, 1000) }

test "a handle that's put back where it is changes nothing" (
  motif: Motif,
  frame: Frame,
  handle: Handle,
) {
  moved = handle.moved(motif, frame, handle.place(motif, frame))

  // Half a turn is the same either way.
  expect moved == motif
    or (motif.turn.abs() == 180 and moved == Motif { ..motif, turn: -motif.turn })
}
