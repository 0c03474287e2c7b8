// Shrinks a shape by the same distance all round.
//
// Each edge is moved inward, and any stretch of it that's then too near some other edge is rubbed
// out. What's left is the new outline, still in order.
import math { pi }
import ./point { Bounds, Point, Segment, bounds_of }
import ./shape { Shape, edge_of }
import ./tidying { cut_tolerance, simplified }

// An inward corner is rounded in steps of this angle.
const corner_step = pi / 18.0

// A gap shorter than this comes from rounding corners in steps, and isn't a pinch.
fn least_pinch(distance: F64) -> F64 { min(0.5, distance / 4.0) }

// `pinches` are the places where the shape was too narrow to survive. If nothing is left, it has no
// rings.
pub data Inset { shape: Shape, pinches: List<Point> }

// The outline jumps straight across each pinch, so the shape stays in one piece. That's for
// measuring, and not for cutting to, since a jump can even leave the shape.
pub fn of(shape: Shape, distance: F64) -> Inset { joined(moved_rings(shape, distance), distance) }

// The outline turns back at each pinch, so the shape may fall into lobes, each with a rim.
pub fn in_lobes(shape: Shape, distance: F64) -> Inset {
  claim if result.pinches.is_empty() { result.shape.rings.size <= shape.rings.size }

  rings = moved_rings(shape, distance)
  whole = joined(rings, distance)
  if whole.pinches.is_empty() { return whole }
  Inset { ..whole, shape: joined(turned_back(rings, distance), distance).shape }
}

// What's left of some edges once they've been moved, in order.
type Parts = List<Segment>

fn moved_rings(shape: Shape, distance: F64) -> List<Parts> {
  // The allowance stops an edge from rubbing out its own moved copy.
  walls = Walls(shape, distance - 1e-6)
  shape.rings.map(
    ring => inside(shape, moved_edges(ring, distance).flat_map(edge => walls.clear_parts(edge)))
  )
}

fn joined(rings: [Parts], distance: F64) -> Inset {
  claim result.shape.rings.size <= rings.size

  var inset = Inset { shape: Shape { rings: [] }, pinches: [] }
  for parts in rings {
    outline = simplified(parts.flat_map(part => [part.from, part.to]), cut_tolerance)
    if not outline.is_empty() { inset.shape.rings.push(outline) }
    for i, part in parts {
      inset.note_gap(part.to, parts[(i + 1) % parts.size].from, distance)
    }
  }

  inset
}

// Where one side of a pinch stops, the other side starts. So each stretch between pinches is
// followed by the one that starts nearest to its end.
fn turned_back(rings: [Parts], distance: F64) -> List<Parts> {
  var waiting = rings.flat_map(parts => between_pinches(parts, distance)), lobes = List<Parts>()
  while waiting.pop() is some(stretch) {
    end = stretch[stretch.size - 1].to
    waiting.sort_by(other => -other[0].from.distance(end))
    if waiting.last() is some(next) and next[0].from.distance(end) < stretch[0].from.distance(end) {
      waiting[waiting.size - 1] = stretch + next
    } else {
      lobes.push(stretch)
    }
  }

  lobes
}

fn between_pinches(parts: [Segment], distance: F64) -> List<Parts> {
  var stretches = List<Parts>()
  for i, part in parts {
    if i == 0 or part.from.distance(parts[i - 1].to) >= least_pinch(distance) { stretches.push([]) }
    stretches[stretches.size - 1].push(part)
  }

  stretches
}

// Rounding can twist a hairline spike inside out, and its edges then move out of the shape. A part
// that carries on from the last one can't have crossed an edge, so it needn't be tested again.
fn inside(shape: Shape, parts: [Segment]) -> List<Segment> {
  var kept = List<Segment>(), is_inside = false
  for i, part in parts {
    if i == 0 or part.from.distance(parts[i - 1].to) > 0.1 { is_inside = shape.has(part.from) }
    if is_inside { kept.push(part) }
  }

  kept
}

fn Inset.note_gap(edit self, from: Point, to: Point, distance: F64) {
  if from.distance(to) < least_pinch(distance) { return }

  // The outline jumps each pinch once on the way out, and again on the way back.
  middle = from.halfway_to(to)
  if @pinches.all(pinch => pinch.distance(middle) > 1.0) { @pinches.push(middle) }
}

fn moved_edges(ring: [Point], distance: F64) -> List<Segment> {
  var moved = List<Segment>()
  var from = moved_corner(ring, 0, distance).1
  for i in 1..=ring.size {
    (path, next) = moved_corner(ring, i % ring.size, distance)
    for to in path {
      moved.push(Segment { from, to })
      from = to
    }

    from = next
  }

  moved
}

// The points that the edge before a corner leads on to, and the point where the next edge starts.
// At an outward corner the two edges overshoot, and rub out each other's ends. An inward corner is
// rounded in steps, which stay outside the circle round it so that they're never too near.
fn moved_corner(ring: [Point], index: Int, distance: F64) -> (List<Point>, Point) {
  corner = ring[index]
  before = edge_of(ring, (index + ring.size - 1) % ring.size).span().unit().right() * distance
  after = edge_of(ring, index).span().unit().right() * distance
  if before.cross(after) >= 0.0 { return ([corner + before], corner + after) }

  turn = before.turn_to(after)
  steps = (-turn / corner_step).ceil().to_int_clamped(1, 18)
  step = turn / F64(steps)
  path =
    List.filled_by(steps, i => corner + before.rotated(step * (F64(i) + 0.5)) / (step / 2.0).cos())
  (path, path[steps - 1])
}

// A shape's edges, in short runs, so that most can be ruled out a run at a time.
type Walls { runs: List<Run>, radius: F64 }
type Run { walls: List<Wall>, reach: Bounds }
type Wall { from: Point, direction: Point, length: F64 }

// A stretch of a segment, as shares of its length.
data Span { start: F64, end: F64 }

fn Walls.new(shape: Shape, radius: F64) -> Walls {
  var runs = List<Run>()
  for edges in shape.edges().chunks(8) {
    runs.push(Run {
      walls: edges.map(edge => Wall {
        from: edge.from,
        direction: edge.span().unit(),
        length: edge.length(),
      }),
      reach: bounds_of(edges.map(edge => edge.from) + edges.map(edge => edge.to)).grown(radius),
    })
  }

  Walls { runs, radius }
}

// Where a point is, along the wall and then out from it.
fn Wall.locate(self, point: Point) -> Point {
  Point { x: @direction.dot(point - @from), y: @direction.cross(point - @from) }
}

// The parts of a segment that are at least `radius` from every wall.
fn Walls.clear_parts(self, segment: Segment) -> List<Segment> {
  var parts = List<Segment>(), start = 0.0
  for span in @blocked_spans(segment).sorted_by(span => span.start) {
    if span.start > start {
      parts.push(Segment { from: segment.point_at(start), to: segment.point_at(span.start) })
    }

    start = max(start, span.end)
  }

  if start < 1.0 {
    parts.push(Segment { from: segment.point_at(start), to: segment.to })
  }

  parts
}

fn Walls.blocked_spans(self, segment: Segment) -> List<Span> {
  bounds = segment.bounds()
  var spans = List<Span>()
  for run in @runs {
    if not run.reach.meets(bounds) { continue }
    for wall in run.walls {
      seen = Segment { from: wall.locate(segment.from), to: wall.locate(segment.to) }
      if (seen.from.y >= @radius and seen.to.y >= @radius)
          or (seen.from.y <= -@radius and seen.to.y <= -@radius) {
        continue
      }

      // A wall's far end is the next wall's near end, so this covers every corner.
      if span_near_origin(seen, @radius) is some(span) { spans.push(span) }
      if span_beside(seen, wall.length, @radius) is some(span) { spans.push(span) }
    }
  }

  spans
}

fn span_near_origin(segment: Segment, radius: F64) -> Span? {
  along = segment.span()
  (length_squared, miss) = (along.dot(along), along.cross(segment.from))
  room = radius * radius * length_squared - miss * miss
  if room <= 0.0 { return none }
  (middle, half) = (-along.dot(segment.from) / length_squared, room.sqrt() / length_squared)
  overlap(Span { start: 0.0, end: 1.0 }, Span { start: middle - half, end: middle + half })
}

// Where a segment is beside a wall that runs from the origin along the x axis.
fn span_beside(segment: Segment, length: F64, radius: F64) -> Span? {
  along = try span_between(segment.from.x, segment.span().x, 0.0, length)
  overlap(along, try span_between(segment.from.y, segment.span().y, -radius, radius))
}

// The part of 0 to 1 in which `value + share * change` is between `low` and `high`.
fn span_between(value: F64, change: F64, low: F64, high: F64) -> Span? {
  whole = Span { start: 0.0, end: 1.0 }
  if change == 0.0 {
    return if low <= value <= high { whole } else { none }
  }

  (at_low, at_high) = ((low - value) / change, (high - value) / change)
  overlap(whole, Span { start: min(at_low, at_high), end: max(at_low, at_high) })
}

fn overlap(a: Span, b: Span) -> Span? {
  span = Span { start: max(a.start, b.start), end: min(a.end, b.end) }
  if span.start < span.end { span } else { none }
}
