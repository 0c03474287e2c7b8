// Turns overlapping outlines into edges that meet only at their ends.
//
// Designs are full of lines that touch, run together or cross at one spot, where rounding would
// give answers that contradict each other. So this uses snap rounding: each end and each crossing
// moves to the nearest point of a fine grid, and any edge that passes through that point's cell is
// bent to meet it. After that, points can be compared exactly.
import ./arc { Arc, max_stray }
import ./point { Point, Segment, at, bounds_of }
import ./shape { nearest_on }

// This is a power of two, so that arithmetic on the grid is exact.
const cell = 1.0 / 128.0

// The cells are a little off center, so that a symmetrical design doesn't run along their borders.
const cell_shift = at(0.0123, 0.0371) * cell

// A tip that touches a curve is no further than this from one of its steps.
const max_landing = 2.0 * max_stray + cell

// A straight step of an outline, with the arc that it's part of.
pub data Edge { from: Point, to: Point, arc: Arc }

pub fn Edge.segment(self) -> Segment { Segment { from: @from, to: @to } }
pub fn Edge.reversed(self) -> Edge { Edge { from: @to, to: @from, arc: @arc.reversed() } }
pub fn Edge.key(self) -> (Int, Int) { (key_of(@from), key_of(@to)) }
pub fn Edge.reverse_key(self) -> (Int, Int) { (key_of(@to), key_of(@from)) }

// A point on the edge's right, which is too near for any other edge to come between them.
pub fn Edge.just_right(self) -> Point {
  @from.halfway_to(@to) + (@to - @from).unit().right() * 1e-6
}

// A number that tells apart the points of the grid within 16 meters of the middle.
pub fn key_of(point: Point) -> Int { ((point.x * 4_194_304.0 + point.y) / cell).to_int_clamped() }

// The edges of each outline, in order.
pub fn of(outlines: [List<Arc>]) -> List<List<Edge>> {
  landings = landings_of(outlines)
  steps = outlines.map(outline => outline.flat_map(arc => steps_of(arc, landings)))
  stops = stops_of(steps.flatten().map(edge => edge.segment()))
  steps.map(edges => edges.flat_map(edge => broken_at(stops, edge)))
}

pub fn snapped(point: Point) -> Point {
  cells = (point - cell_shift) / cell
  at(cells.x.round(), cells.y.round()) * cell
}

// A curve's steps cut inside it, so a tip that only touches the curve would poke through a step, or
// stop short of one. This has the point of that step which each such tip moves to, by its key.
fn landings_of(outlines: [List<Arc>]) -> Map<Int, Point> {
  tips = outlines.flat_map(outline => tips_of(outline)).sorted_by(tip => tip.point.x)
  var landings = Map<Int, Point>()
  for curve in outlines.flatten().filter(arc => not arc.is_straight()) {
    points = curve.points().map(point => snapped(point))
    near = bounds_of(points).grown(max_landing)
    first = tips.partition_point(tip => tip.point.x < near.low.x)
    last = tips.partition_point(tip => tip.point.x <= near.high.x)
    for tip in tips[first..last] {
      if not (near.has(tip.point) and tip.touches(curve)) { continue }
      landing = nearest_on(points, tip.point)
      if landing.distance(tip.point) <= max_landing {
        landings[key_of(snapped(tip.point))] = snapped(landing)
      }
    }
  }

  landings
}

// A corner of an outline, and the direction in which each of its sides leaves it.
type Tip { point: Point, sides: [Point; 2] }

fn tips_of(outline: [Arc]) -> List<Tip> {
  List.filled_by(outline.size, i => {
    (before, after) = (outline[i], outline[(i + 1) % outline.size])
    Tip { point: after.from, sides: [-before.heading_at(before.to), after.heading_at(after.from)] }
  })
}

// It's on the curve's circle, and neither crosses it there nor runs along it. One that's next to
// either end is only meeting another corner.
fn Tip.touches(self, curve: Arc) -> Bool {
  if curve.offset(@point).abs() > max_stray { return false }
  if min(@point.distance(curve.from), @point.distance(curve.to)) < 0.3 { return false }
  slants = @sides.map(side => curve.heading_at(@point).cross(side))
  slants.all(slant => slant > 0.01) or slants.all(slant => slant < -0.01)
}

fn steps_of(arc: Arc, landings: Map<Int, Point>) -> List<Edge> {
  points = arc.points().map(point => landings.get(key_of(snapped(point))) else snapped(point))
  List
    .filled_by(points.size - 1, i => Edge { from: points[i], to: points[i + 1], arc })
    .into_filtered(edge => edge.from != edge.to)
}

// Every end and every crossing, once each, from left to right.
fn stops_of(segments: [Segment]) -> List<Point> {
  sorted = segments.sorted_by(segment => min(segment.from.x, segment.to.x))
  bounds = sorted.map(segment => segment.bounds())
  var stops = sorted.map(segment => segment.from)
  for i, segment in sorted {
    for j in i + 1..sorted.size {
      if bounds[j].low.x > bounds[i].high.x { break }
      if not bounds[i].meets(bounds[j]) { continue }
      if segment.crossing(sorted[j]) is some(share) { stops.push(snapped(segment.point_at(share))) }
    }
  }

  stops.sort_with((a, b) => a.x < b.x or (a.x == b.x and a.y < b.y))
  stops.dedup()
  stops
}

fn broken_at(stops: [Point], edge: Edge) -> List<Edge> {
  (bounds, span) = (edge.segment().bounds(), edge.to - edge.from)
  reach = (span.x.abs() + span.y.abs()) * cell / 2.0
  first = stops.partition_point(stop => stop.x < bounds.low.x)
  last = stops.partition_point(stop => stop.x <= bounds.high.x)
  passed = stops[first..last]
    .filter(stop => bounds.has(stop) and span.cross(stop + cell_shift - edge.from).abs() <= reach)
    .sorted_by(stop => span.dot(stop))
  List.filled_by(passed.size - 1, i => Edge { from: passed[i], to: passed[i + 1], arc: edge.arc })
}

// Joins the edges round some area into closed rings. Where the area touches itself at a point,
// taking the sharpest right turn keeps its two parts apart. An edge with the area on both its sides
// is there twice, and a ring doesn't turn straight back along it.
pub fn rings_of(edges: [Edge]) -> List<List<Edge>> {
  var leaving = Map<Int, List<Int>>()
  for i, edge in edges { leaving.get_or_insert(key_of(edge.from), []).push(i) }

  var rings = List<List<Edge>>(), is_used = List.filled(edges.size, false)
  for start in 0..edges.size {
    var ring = List<Edge>(), index = start
    while not is_used[index] {
      is_used[index] = true
      edge = edges[index]
      ring.push(edge)
      choices = leaving.get(key_of(edge.to)) else panic("an outline has a gap")
      index = choices.max_by(
        i => (edges[i].to != edge.from, (edge.to - edge.from).turn_to(edges[i].to - edges[i].from))
      ) else panic("a point was listed with no edge")
    }

    if not ring.is_empty() { rings.push(ring) }
  }

  rings
}

pub fn points_of(ring: [Edge]) -> List<Point> { ring.map(edge => edge.from) }
