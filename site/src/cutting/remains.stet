// What's left of a piece to cut, once the lead and any edge allowance have had their room.
import ../design/limits { Limits }
import ../geometry/middle
import ../geometry/point { Point }
import ../geometry/shape { Shape }
import ./inspection { Inspection }

// - `glass`: there's a template to cut to, which may be in several lobes.
// - `hairline`: it's thinner than the lead, as a sliver that the maker cuts may be. Its outline is
//   printed in place of a template.
// - `no_glass`: the edge allowance has taken all of it.
pub type Remains = glass(template: Shape) | hairline(outline: Shape) | no_glass

const no_shape = Shape { rings: [] }

// Of a piece that hasn't been trimmed.
pub fn Remains.of(piece: Inspection) -> Remains {
  if piece.template.rings.is_empty() { :hairline(piece.outline) } else { :glass(piece.template) }
}

// The glass itself, which a hairline hasn't any of either.
pub fn Remains.template(self) -> read Shape {
  if self is :glass(template) { template } else { no_shape }
}

// The line that's printed for it, and that its sizes are measured from.
pub fn Remains.to_draw(self) -> read Shape {
  match self {
    :glass(shape) | :hairline(shape) => shape
    :no_glass => no_shape
  }
}

pub fn Remains.spot_for_number(self, limits: Limits) -> Point {
  middle.of(@to_draw(), 0.45 * F64(limits.skill.min_width))
}
