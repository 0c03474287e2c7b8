// Where the red rings go that mark a piece's faults. Each has its middle on its own piece, and
// keeps clear of the numbers.
import ../cutting/pattern { Pattern, Piece }
import ../geometry/point { Bounds, Point, at, bounds_of }
import ../geometry/shape { Shape }

// The line of a ring is somewhere between these, for its radius.
const inner_edge = 0.75
const outer_edge = 1.35

pub data Mark { middle: Point, radius: F64 }

// The room that a piece's number takes, upright in the window.
pub fn box_of_number(piece: Piece, largest: F64) -> Bounds {
  half = at(0.35 * F64("{piece.number}".size), 0.6) * piece.number_height(largest)
  Bounds { low: piece.middle - half, high: piece.middle + half }
}

// The marks of the whole window. `largest` is the height of its numbers, if those are shown.
pub fn in_window(pattern: Pattern, radius: F64, largest: F64? = none) -> List<Mark> {
  flagged = pattern.flagged()
  if flagged.is_empty() { return [] }
  numbers = pattern.pieces.filter_map(piece => box_of_number(piece, try largest))
  flagged.flat_map(piece => inside_lead(piece, radius, numbers))
}

// Where the lead is drawn, a piece with no glass left still has its outline to be marked on.
pub fn inside_lead(piece: Piece, radius: F64, numbers: [Bounds] = []) -> List<Mark> {
  shape = if piece.has_no_glass() { piece.outline } else { piece.remains.to_draw() }
  on(piece, shape, radius, numbers)
}

// A ring that would be on a number shrinks, or moves along the `shape` that's drawn for its piece.
// If that has too little room, it goes round the piece's own number, or else is a small one at a
// corner. Where the numbers are too crowded for any of those, it's left out.
pub fn on(piece: Piece, shape: Shape, radius: F64, all_numbers: [Bounds]) -> List<Mark> {
  near = bounds_of(shape.points() + [piece.middle]).grown(outer_edge * radius)
  numbers = all_numbers.filter(number => number.meets(near))
  is_all_over = piece.is_too_thin() and shape.rings.size <= 1
  marks = piece.faults.map(fault => {
    is_of_piece = is_all_over and fault.flaw.is_of_width
    fitted(if is_of_piece { piece.middle } else { onto(shape, fault.place) }, radius, numbers)
  })

  small = radius / 3.0
  if marks.all(mark => mark.radius >= small) { return marks }
  inside = spots_in(shape, radius).map(spot => fitted(spot, radius, numbers))
  at_corners = shape.points().map(corner => fitted(corner, radius, numbers))
  marks.filter_map(mark => {
    if mark.radius >= small { return mark }

    // Any place on a sliver will do, but another ring stays as near to its fault as it can.
    nearest_of(inside, if is_all_over { radius } else { small }, mark.middle)
      else nearest_of(inside, small, mark.middle)
      else round_number(piece.middle, small, all_numbers)
      else nearest_of(at_corners, radius / 10.0, mark.middle)
  })
}

fn nearest_of(marks: [Mark], least_radius: F64, wanted: Point) -> Mark? {
  marks.filter(mark => mark.radius >= least_radius).min_by(mark => mark.middle.distance(wanted))
}

fn onto(shape: Shape, point: Point) -> Point {
  if shape.has(point) { point } else { shape.nearest(point) }
}

// The largest ring up to this radius that's beside all the numbers. On one, its radius is negative.
fn fitted(middle: Point, radius: F64, numbers: [Bounds]) -> Mark {
  var mark = Mark { middle, radius }
  for number in numbers {
    mark.radius = min(mark.radius, gap_to(number, middle) / outer_edge)
  }

  mark
}

// How far a point is beyond a box, across or down.
fn gap_to(box: Bounds, point: Point) -> F64 {
  (before, after) = (box.low - point, point - box.high)
  max(max(before.x, before.y), max(after.x, after.y))
}

// Places all round a shape, a little way in. In a thin strip they're along its middle.
fn spots_in(shape: Shape, radius: F64) -> List<Point> {
  shape.edges().flat_map(edge => {
    count = (3.0 * edge.length() / radius).ceil().to_int_clamped(1)
    inward = edge.span().unit().right()
    List.filled_by(count, i => {
      start = edge.point_at((F64(i) + 0.5) / F64(count))
      var depth = radius
      while depth > 0.01 and not shape.has(start + inward * (2.0 * depth)) { depth *= 0.7 }
      if shape.has(start + inward * depth) { start + inward * depth } else { start }
    })
  })
}

// A ring round the number that's at this point, unless that would be on another.
fn round_number(middle: Point, least_radius: F64, numbers: [Bounds]) -> Mark? {
  own = try numbers.first_where(number => number.has(middle))
  radius = max(least_radius, own.size().length() / 2.0 / inner_edge)
  reached = numbers.count(number => gap_to(number, middle) < outer_edge * radius)
  if reached == 1 { Mark { middle, radius } } else { none }
}
