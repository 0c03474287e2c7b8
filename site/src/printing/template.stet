// A piece's template, turned to take little paper.
import math { pi }
import ../cutting/pattern { Piece }
import ../design/glass { Glass }
import ../geometry/point { Point, at, bounds_of }
import ../geometry/shape { Shape }
import ./packing { sheet_height, sheet_width }

// The room that's left round a template for the scissors, in millimeters.
const margin = 3.0

// A piece with nothing to cut still has this much room each way round its number, to say so in.
const label_room = 14.0

pub type Extent = Int where 1 <= it <= 10_000

// The shape is never mirrored or scaled. It lies in a box of `width` by `height`, from (0, 0).
pub data Template {
  number: Int,
  glass: Glass,
  is_flagged: Bool,
  shape: Shape,
  faults: List<Point>,
  middle: Point,
  number_height: F64,
  up: Point,  // The direction that's up in the window, for glass that has a grain.
  width: Extent,
  height: Extent,
}

pub fn of(piece: Piece) -> Template {
  claim result.number == piece.number and result.is_flagged == piece.is_flagged()

  corners = piece.to_draw().points()
  angle = if corners.is_empty() { 0.0 } else { best_angle(corners) }
  bounds = if corners.is_empty() {
    bounds_of([piece.middle]).grown(label_room)
  } else {
    bounds_of(corners.map(point => point.rotated(angle))).grown(margin)
  }

  rings = piece.to_draw().rings.map(ring => ring.map(point => point.rotated(angle) - bounds.low))
  Template {
    number: piece.number,
    glass: piece.glass,
    is_flagged: piece.is_flagged(),
    shape: Shape { rings },
    faults: piece.faults.map(fault => fault.place.rotated(angle) - bounds.low),
    middle: piece.middle.rotated(angle) - bounds.low,
    number_height: piece.number_height(8.0),
    up: at(0.0, -1.0).rotated(angle),
    width: bounds.size().x.ceil().to_int_clamped(1, 10_000),
    height: bounds.size().y.ceil().to_int_clamped(1, 10_000),
  }
}

// The turn that takes the fewest sheets, and then the least paper. Of two alike, it's the wider.
fn best_angle(points: [Point]) -> F64 {
  angles = List.filled_by(60, i => F64(i - 30) * pi / 60.0)
  angles.min_by(angle => {
    size = bounds_of(points.map(point => point.rotated(angle))).grown(margin).size()
    sheets = (size.x / F64(sheet_width)).ceil() * (size.y / F64(sheet_height)).ceil()
    (sheets, (size.x + 10.0) * size.y)
  }) else 0.0
}
