// Cuts a shape along a curve that sets off from its edge.
import math { pi, tau }
import ./arc { Arc }
import ./point { Point, Segment }
import ./shape { Ring, Shape, area_of, edge_of, encloses, length_of, simplified, turn_at }

// A point this near an edge is on it. Outlines only follow their arcs to within about as much.
const touching = 0.08

// A cut that leaves an edge at less than this angle is only running along it.
const least_angle = pi / 24.0

// A curved cut that hasn't come out by the time it has turned this far is given up.
const max_sweep = pi * 0.75

// Where a curve sets off, in which direction, and how far it turns right in each millimeter.
pub data Course { from: Point, heading: Point, bend: F64 = 0.0 }

// A point on a shape's outline, and the edge that it's on.
pub data Site { ring: Int, edge: Int, point: Point }

// `path` runs from `start` to `end`, and `onward` is how it would carry on beyond the shape.
pub data Cut { start: Site, end: Site, path: List<Point>, onward: Course }

pub fn Cut.length(self) -> F64 { length_of(@path) }

// Follows a course until it comes out of the shape. It's none if the course doesn't lead in.
pub fn along(shape: Shape, course: Course) -> Cut? {
  start = try entry(shape, course)
  arc = arc_from(start.point, course, shape.bounds().size().length() + 1.0)
  var path: List<Point> = [start.point]
  for next in arc.points()[1..] {
    step = Segment { from: path[path.size - 1], to: next }
    if exit(shape, step, start.point) is some(end) {
      onward = Course { from: end.point, heading: arc.heading_at(end.point), bend: course.bend }
      return Cut { start, end, path: path + [end.point], onward }
    }

    path.push(next)
  }

  none
}

// An arc that gets `reach` away from its start, unless it curls round first.
fn arc_from(from: Point, course: Course, reach: F64) -> Arc {
  if course.bend.abs() < 1e-5 { return Arc { from, to: from + course.heading * reach } }
  half_sweep = min((reach * course.bend.abs() / 2.0).clamp(0.0, 1.0).asin(), max_sweep / 2.0)
  turn = half_sweep * course.bend.sign()
  chord = course.heading.rotated(turn) * (2.0 * turn.sin() / course.bend)
  Arc { from, to: from + chord, sweep: 2.0 * turn }
}

fn entry(shape: Shape, course: Course) -> Site? {
  for r, ring in shape.rings {
    for i in 0..ring.size {
      edge = edge_of(ring, i)
      if edge.distance(course.from) > touching or edge.to.distance(course.from) <= touching {
        continue
      }

      is_at_corner = edge.from.distance(course.from) <= touching
      opening = if is_at_corner { pi - turn_at(ring, i) } else { pi }
      angle = edge.span().turn_to(course.heading).floor_mod(tau)
      if least_angle < angle < opening - least_angle {
        point = if is_at_corner { edge.from } else { edge.nearest(course.from) }
        return Site { ring: r, edge: i, point }
      }
    }
  }

  none
}

// Where a step first leaves the shape. An earlier cut may have the shape on both its sides, so this
// only looks at edges that face the step.
fn exit(shape: Shape, step: Segment, start: Point) -> Site? {
  var first: Site? = none, least_rank = 2.0
  for r, ring in shape.rings {
    for i in 0..ring.size {
      edge = edge_of(ring, i)
      if edge.span().cross(step.span()) >= 0.0 { continue }
      share = step.crossing(edge) else continue
      point = step.point_at(share)
      site = Site { ring: r, edge: i, point }

      // A corner on the far side of an earlier cut is met at the same moment, and must lose the
      // tie.
      rank = if is_met_from_inside(shape, site, step) { share } else { share + 1e-6 }
      if rank < least_rank and point.distance(start) > 1e-6 {
        first = site
        least_rank = rank
      }
    }
  }

  first
}

// If the site is a corner, whether the step comes to it between the corner's two edges.
fn is_met_from_inside(shape: Shape, site: Site, step: Segment) -> Bool {
  ring = shape.rings[site.ring]
  corner = [site.edge, (site.edge + 1) % ring.size].first_where(
    i => ring[i].distance(site.point) < 1e-6
  ) else return true
  edge_of(ring, corner).span().turn_to(-step.span()).floor_mod(tau) <= pi - turn_at(ring, corner)
}

// What a cut leaves: two shapes, or one if it only opened up a hole.
pub fn Cut.parts(self, shape: Shape) -> List<Shape> {
  (first, second) = (shape.rings[@start.ring], shape.rings[@end.ring])
  var rings: List<Ring> = if @start.ring == @end.ring {
    [@path + between(first, @end, @start), @path.reversed() + between(first, @start, @end)]
  } else {
    [@path + all_round(second, @end) + @path.reversed() + all_round(first, @start)]
  }

  for r, ring in shape.rings {
    if r != @start.ring and r != @end.ring { rings.push(ring) }
  }

  assembled(rings.map(ring => simplified(ring, 0.012)))
}

// The corners that are passed in going from a site right round to it again.
fn all_round(ring: [Point], site: Site) -> List<Point> {
  ring[site.edge + 1..] + ring[..site.edge + 1]
}

// The corners that are passed in going from one site to another.
fn between(ring: [Point], from: Site, to: Site) -> List<Point> {
  corner = ring[from.edge]
  is_behind = to.edge == from.edge and to.point.distance(corner) < from.point.distance(corner)
  passed = if is_behind { ring.size } else { (to.edge - from.edge).floor_mod(ring.size) }
  all_round(ring, from)[..passed].list()
}

// Gives each hole to the smallest rim that's round it.
fn assembled(rings: [Ring]) -> List<Shape> {
  rims = rings.filter(ring => area_of(ring) > 0.0).sorted_by(ring => area_of(ring))
  var shapes = rims.map(rim => Shape { rings: [rim] })
  for hole in rings.filter(ring => area_of(ring) < 0.0) {
    edge = edge_of(hole, 0)
    beside = edge.point_at(0.5) + edge.span().unit().right() * touching

    // A hole that grazes its rim may seem to be in none, and then it goes with the largest.
    owner = rims.find_where(rim => encloses(rim, beside)) else (rims.size - 1)
    shapes[owner].rings.push(hole)
  }

  shapes
}
