// Shrinks a shape by the same distance all round.
//
// Each edge is moved inward, and any stretch of it that's then too near some other edge is rubbed
// out. What's left is the new outline, still in order.
import math { pi }
import ./point { Bounds, Point, Segment, bounds_of }
import ./shape { Shape, edge_of, simplified, turn_at }

// An inward corner is rounded in steps of this angle.
const corner_step = pi / 18.0

// A gap shorter than this comes from rounding corners in steps, and isn't a pinch.
const least_pinch = 0.5

// Where a shape is too narrow to survive, its outline jumps straight across a pinch. So the shape
// stays in one piece, and `pinches` says where that happened. If nothing is left, it has no rings.
pub data Inset { shape: Shape, pinches: List<Point> }

pub fn of(shape: Shape, distance: F64) -> Inset {
  // The allowance stops an edge from rubbing out its own moved copy.
  walls = Walls(shape, distance - 1e-6)
  var inset = Inset { shape: Shape { rings: [] }, pinches: [] }
  for ring in shape.rings {
    parts = moved_edges(ring, distance).flat_map(edge => walls.clear_parts(edge))
    outline = simplified(parts.flat_map(part => [part.from, part.to]), 0.012)
    if not outline.is_empty() { inset.shape.rings.push(outline) }
    for i, part in parts { inset.note_gap(part.to, parts[(i + 1) % parts.size].from) }
  }

  inset
}

fn Inset.note_gap(edit self, from: Point, to: Point) {
  if from.distance(to) < least_pinch { return }

  // The outline jumps each pinch once on the way out, and again on the way back.
  middle = from.halfway_to(to)
  if @pinches.all(pinch => pinch.distance(middle) > 1.0) { @pinches.push(middle) }
}

fn moved_edges(ring: [Point], distance: F64) -> List<Segment> {
  var moved = List<Segment>()
  for i in 0..ring.size {
    edge = edge_of(ring, i)
    shift = edge.span().unit().right() * distance
    moved.push(Segment { from: edge.from + shift, to: edge.to + shift })
    turn = turn_at(ring, (i + 1) % ring.size)
    if turn < 0.0 { moved.append(round_corner(edge.to, shift, turn)) }
  }

  moved
}

// The steps stay outside the circle round the corner, so that they're never too near it.
fn round_corner(corner: Point, shift: Point, turn: F64) -> List<Segment> {
  steps = (-turn / corner_step).ceil().to_int_clamped(1, 18)
  step = turn / F64(steps)
  var path: List<Point> = [corner + shift]
  for i in 0..steps {
    path.push(corner + shift.rotated(step * (F64(i) + 0.5)) / (step / 2.0).cos())
  }

  path.push(corner + shift.rotated(turn))
  List
    .filled_by(steps + 1, i => Segment { from: path[i], to: path[i + 1] })
    .into_filtered(segment => segment.length() > 1e-6)
}

// A shape's edges, in short runs, so that most can be ruled out a run at a time.
type Walls { runs: List<Run>, radius: F64 }
type Run { edges: List<Segment>, reach: Bounds }

// A stretch of a segment, as shares of its length.
data Span { start: F64, end: F64 }

fn Walls.new(shape: Shape, radius: F64) -> Walls {
  var runs = List<Run>()
  for edges in shape.edges().chunks(8) {
    reach = bounds_of(edges.flat_map(edge => [edge.from, edge.to])).grown(radius)
    runs.push(Run { edges: edges.list(), reach })
  }

  Walls { runs, radius }
}

// The parts of a segment that are at least `radius` from every wall.
fn Walls.clear_parts(self, segment: Segment) -> List<Segment> {
  var parts = List<Segment>(), start = 0.0
  for span in @blocked_spans(segment).sorted_by(span => span.start) {
    if span.start > start {
      parts.push(Segment { from: segment.point_at(start), to: segment.point_at(span.start) })
    }

    start = max(start, span.end)
  }

  if start < 1.0 {
    parts.push(Segment { from: segment.point_at(start), to: segment.to })
  }

  parts
}

fn Walls.blocked_spans(self, segment: Segment) -> List<Span> {
  bounds = segment.bounds()
  near = bounds.grown(@radius)
  var spans = List<Span>()
  for run in @runs {
    if not run.reach.meets(bounds) { continue }
    for wall in run.edges {
      if not near.meets(wall.bounds()) { continue }

      // A wall's far end is the next wall's near end, so this covers every corner.
      if span_near_point(segment, wall.from, @radius) is some(span) { spans.push(span) }
      if span_beside_wall(segment, wall, @radius) is some(span) { spans.push(span) }
    }
  }

  spans
}

fn span_near_point(segment: Segment, point: Point, radius: F64) -> Span? {
  (along, offset) = (segment.span(), point - segment.from)
  length_squared = along.dot(along)
  room = radius * radius * length_squared - along.cross(offset) * along.cross(offset)
  if room <= 0.0 { return none }
  (middle, half) = (along.dot(offset) / length_squared, room.sqrt() / length_squared)
  overlap(Span { start: 0.0, end: 1.0 }, Span { start: middle - half, end: middle + half })
}

fn span_beside_wall(segment: Segment, wall: Segment, radius: F64) -> Span? {
  (direction, offset) = (wall.span().unit(), segment.from - wall.from)
  across =
    try span_between(direction.cross(offset), direction.cross(segment.span()), -radius, radius)
  along = try span_between(direction.dot(offset), direction.dot(segment.span()), 0.0, wall.length())
  overlap(across, along)
}

// The part of 0 to 1 in which `value + share * change` is between `low` and `high`.
fn span_between(value: F64, change: F64, low: F64, high: F64) -> Span? {
  whole = Span { start: 0.0, end: 1.0 }
  if change == 0.0 {
    return if low <= value <= high { whole } else { none }
  }

  (at_low, at_high) = ((low - value) / change, (high - value) / change)
  overlap(whole, Span { start: min(at_low, at_high), end: max(at_low, at_high) })
}

fn overlap(a: Span, b: Span) -> Span? {
  span = Span { start: max(a.start, b.start), end: min(a.end, b.end) }
  if span.start < span.end { span } else { none }
}
