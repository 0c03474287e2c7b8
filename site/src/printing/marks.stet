// Where the red rings go that mark a piece's faults. Each has its middle on its own piece, and
// keeps clear of the numbers.
import ../cutting/inspection { Fault }
import ../cutting/pattern { Pattern, Piece }
import ../geometry/point { Bounds, Point, at, bounds_of }
import ../geometry/shape { Shape }

// The line of a ring is somewhere between these, for its radius.
const inner_edge = 0.75
const outer_edge = 1.35

pub data Mark { middle: Point, radius: F64 }

// The room that a piece's number takes, upright in the window.
pub fn box_of_number(piece: Piece, largest: F64) -> Bounds {
  half = at(0.35 * F64("{piece.number}".size), 0.6) * piece.number_height(largest)
  Bounds { low: piece.middle - half, high: piece.middle + half }
}

// The marks of the whole window. `largest` is the height of its numbers, if those are shown.
pub fn in_window(pattern: Pattern, radius: F64, largest: F64? = none) -> List<Mark> {
  flagged = pattern.flagged()
  if flagged.is_empty() { return [] }
  numbers = pattern.pieces.filter_map(piece => box_of_number(piece, try largest))
  flagged.flat_map(piece => inside_lead(piece, radius, numbers))
}

// Where the lead is drawn, a piece with no glass left still has its outline to be marked on.
pub fn inside_lead(piece: Piece, radius: F64, numbers: [Bounds] = []) -> List<Mark> {
  shape = if piece.has_no_glass() { piece.outline } else { piece.remains.to_draw() }
  on(piece, shape, radius, numbers)
}

// The marks on the `shape` that's drawn for a piece. One that would be on a number shrinks. If that
// makes it too small, the nearest spare takes its place, or else it's left out.
pub fn on(piece: Piece, shape: Shape, radius: F64, numbers: [Bounds]) -> List<Mark> {
  room = Room(piece, shape, radius, numbers)
  marks = piece.faults.map(fault => room.fitted(place_of(fault, piece, shape)))
  if marks.all(mark => room.is_large_enough(mark)) { return marks }
  spares = room.spares(piece, shape, numbers)
  marks.filter_map(mark => {
    if room.is_large_enough(mark) { return mark }
    spares.min_by(spare => spare.middle.distance(mark.middle))
  })
}

// A piece that's too thin all over, and isn't in parts, is as well marked at one place as another.
fn is_marked_whole(piece: Piece, shape: Shape) -> Bool {
  piece.is_too_thin() and shape.rings.size <= 1
}

// A ring stands for its whole piece, or else for the place of its fault.
fn place_of(fault: Fault, piece: Piece, shape: Shape) -> Point {
  if fault.flaw.is_of_width and is_marked_whole(piece, shape) { return piece.middle }
  if shape.has(fault.place) { fault.place } else { shape.nearest(fault.place) }
}

// The radius that a piece's rings would have, and the numbers that are near enough to be in the
// way.
type Room { radius: F64, numbers: List<Bounds> }

fn Room.new(piece: Piece, shape: Shape, radius: F64, numbers: [Bounds]) -> Room {
  near = bounds_of(shape.points() + [piece.middle]).grown(outer_edge * radius)
  Room { radius, numbers: numbers.filter(number => number.meets(near)) }
}

// The largest ring here that's beside all the numbers. On one, its radius is negative.
fn Room.fitted(self, middle: Point) -> Mark {
  var mark = Mark { middle, radius: @radius }
  for number in @numbers {
    mark.radius = min(mark.radius, gap_to(number, middle) / outer_edge)
  }

  mark
}

fn Room.least_radius(self) -> F64 { @radius / 3.0 }
fn Room.is_large_enough(self, mark: Mark) -> Bool { mark.radius >= @least_radius() }

// The rings that a piece could have instead, of the first kind that there's room for.
fn Room.spares(self, piece: Piece, shape: Shape, all_numbers: [Bounds]) -> List<Mark> {
  inside = spots_in(shape, @radius).map(spot => @fitted(spot))

  // Where any place will do, it keeps its full size.
  full_size = inside.filter(mark => mark.radius >= @radius)
  if is_marked_whole(piece, shape) and not full_size.is_empty() { return full_size }

  // Otherwise it shrinks, so as to stay as near to its fault as it can.
  shrunk = inside.filter(mark => @is_large_enough(mark))
  if not shrunk.is_empty() { return shrunk }

  // With no room on the glass, it goes round the piece's own number, or is a tiny one at a corner.
  if round_number(piece.middle, @least_radius(), all_numbers) is some(mark) { return [mark] }
  shape.points().map(corner => @fitted(corner)).filter(mark => mark.radius >= @radius / 10.0)
}

// How far a point is beyond a box, across or down.
fn gap_to(box: Bounds, point: Point) -> F64 {
  (before, after) = (box.low - point, point - box.high)
  max(max(before.x, before.y), max(after.x, after.y))
}

// Places all round a shape, a little way in. In a thin strip they're along its middle.
fn spots_in(shape: Shape, radius: F64) -> List<Point> {
  shape.edges().flat_map(edge => {
    count = (3.0 * edge.length() / radius).ceil().to_int_clamped(1)
    inward = edge.span().unit().right()
    List.filled_by(count, i => {
      start = edge.point_at((F64(i) + 0.5) / F64(count))
      var depth = radius
      while depth > 0.01 and not shape.has(start + inward * (2.0 * depth)) { depth *= 0.7 }
      if shape.has(start + inward * depth) { start + inward * depth } else { start }
    })
  })
}

// A ring round the number that's at this point, unless that would be on another.
fn round_number(middle: Point, least_radius: F64, numbers: [Bounds]) -> Mark? {
  own = try numbers.first_where(number => number.has(middle))
  radius = max(least_radius, own.size().length() / 2.0 / inner_edge)
  reached = numbers.count(number => gap_to(number, middle) < outer_edge * radius)
  if reached == 1 { Mark { middle, radius } } else { none }
}
