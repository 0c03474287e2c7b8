// A piece's template, turned to take little paper.
import math { pi }
import ../cutting/pattern { Piece }
import ../design/glass { Glass }
import ../geometry/point { Bounds, Point, at, bounds_of }
import ../geometry/shape { Shape }
import ./marks { Mark }
import ./packing { sheet_height, sheet_width }

// The room that's left round a template for the scissors, in millimeters.
const margin = 3.0

// A piece with nothing to cut still has this much room each way round its number, to say so in.
const label_room = 14.0

const largest_number = 8.0
const mark_radius = 2.6

// In whole millimeters.
pub type BoxSide = Int where 1 <= it <= 10_000

// The shape is never mirrored or scaled. It lies in a box of `width` by `height`, from (0, 0).
pub data Template {
  number: Int,
  glass: Glass,
  is_flagged: Bool,
  has_no_glass: Bool,
  shape: Shape,
  marks: List<Mark>,
  middle: Point,
  number_height: F64,
  up: Point,  // The direction that's up in the window, for glass that has a grain.
  width: BoxSide,
  height: BoxSide,
}

pub fn of(piece: Piece) -> Template {
  claim result.number == piece.number and result.is_flagged == piece.is_flagged()

  shape = piece.remains.to_draw()
  corners = shape.points()
  angle = if piece.has_no_glass() { 0.0 } else { best_angle(corners) }
  number = marks.box_of_number(piece, largest_number)
  flags = marks.on(piece, shape, mark_radius, [number])
  bounds = if piece.has_no_glass() {
    bounds_of([piece.middle]).grown(label_room)
  } else {
    bounds_of(corners.map(point => point.rotated(angle)) + overhang(piece, number, flags, angle))
      .grown(margin)
  }

  rings = shape.rings.map(ring => ring.map(point => point.rotated(angle) - bounds.low))
  Template {
    number: piece.number,
    glass: piece.glass,
    is_flagged: piece.is_flagged(),
    has_no_glass: piece.has_no_glass(),
    shape: Shape { rings },
    marks: flags.map(mark => Mark { ..mark, middle: mark.middle.rotated(angle) - bounds.low }),
    middle: piece.middle.rotated(angle) - bounds.low,
    number_height: piece.number_height(largest_number),
    up: at(0.0, -1.0).rotated(angle),
    width: bounds.size().x.ceil().to_int_clamped(1, 10_000),
    height: bounds.size().y.ceil().to_int_clamped(1, 10_000),
  }
}

// A sliver's number, or a ring round that, may need more than the margin. These corners allow for
// the rest, so that one template's ring is never on another's number.
fn overhang(piece: Piece, number: Bounds, flags: [Mark], angle: F64) -> List<Point> {
  radius = max(number.size().length() / 2.0, flags.map(mark => mark.radius).max() else return [])
  if radius <= mark_radius { return [] }
  (middle, extra) = (piece.middle.rotated(angle), radius - mark_radius)
  [middle - extra, middle + extra]
}

// The turn that takes the fewest sheets, and then the least paper. Of two alike, it's the wider.
fn best_angle(points: [Point]) -> F64 {
  angles = List.filled_by(60, i => F64(i - 30) * pi / 60.0)
  angles.min_by(angle => {
    size = bounds_of(points.map(point => point.rotated(angle))).grown(margin).size()
    sheets = (size.x / F64(sheet_width)).ceil() * (size.y / F64(sheet_height)).ceil()
    (sheets, (size.x + 10.0) * size.y)
  }) else 0.0
}
