// Cuts a shape along a course that the maker chose. Unlike a line that's carried on, it may start
// in the open, go right round, or only graze an edge, which stops it too.
import math { pi, tau }
import ./arc { Arc }
import ./cut { Course, Cut, Site, touching }
import ./point { Point }
import ./shape { Shape, edge_of, turn_at }

// A course that's this near an edge has met it.
const least_gap = 0.0005

// One that sets off from an edge and is still touching it after this far is running along it.
pub const max_run_up = 5.0

// An outline that turns inward by more than this has a corner, and not just a step of an arc.
const least_corner = pi / 10.0

// The cut both ways from a point inside the shape. It's none for a circle that touches no edge.
pub fn through(shape: Shape, course: Course) -> Cut? {
  behind = try first_touch(shape, course.reversed())
  ahead = try first_touch(shape, course)
  from_behind = course.after(-behind.length)
  joining(shape, behind.site, ahead.site, from_behind, behind.length + ahead.length)
}

// The cut forward from a point on the shape's edge. It's none if that doesn't lead into the shape.
pub fn from_edge(shape: Shape, course: Course) -> Cut? {
  if cut.entry_to(shape, course) is some(start) {
    (onward, run_up) = (Course { ..course, from: start.point }, 0.01)
    if not shape.has(onward.after(run_up).from) { return none }
    ahead = try first_touch(shape, onward.after(run_up))
    return joining(shape, start, ahead.site, onward, run_up + ahead.length)
  }

  // At a shallow angle, it only shows which side it's going to once it's clear of the edge.
  for step in 1..=50 {
    further = course.after(max_run_up * F64(step) / 50.0)
    if shape.clearance(further.from) <= touching { continue }
    return if shape.has(further.from) { through(shape, further) } else { none }
  }

  none
}

// The nearest site to a point that's `length` along a course, and `gap` from it.
type Touch { site: Site, gap: F64, length: F64 }

// Each step is shorter than the gap to the nearest edge, so none can cross one. A course can't
// graze an edge until it has got clear of the one that it set off from.
fn first_touch(shape: Shape, course: Course) -> Touch? {
  once_round = if course.is_straight() { F64.infinity() } else { tau / course.bend.abs() }
  var last = try nearest_ahead(shape, course, 0.0), has_cleared = false
  while last.gap > least_gap {
    is_grazing = has_cleared and last.gap <= touching
    if is_grazing and is_corner(shape, last.site) { break }
    if last.length > once_round { return none }
    room = shape.clearance(course.after(last.length).from)
    has_cleared = has_cleared or room > touching
    stride = 0.9 * min(last.gap, max(room, touching / 4.0))
    next = try nearest_ahead(shape, course, last.length + stride)
    if is_grazing and next.gap >= last.gap { break }
    last = next
  }

  last
}

fn is_corner(shape: Shape, site: Site) -> Bool {
  ring = shape.rings[site.ring]
  site.point == ring[site.edge] and turn_at(ring, site.edge) < -least_corner
}

// An earlier cut may have the shape on both its sides, and those may overlap a little. So this only
// looks at edges that face the course, and that it's getting nearer to.
fn nearest_ahead(shape: Shape, course: Course, length: F64) -> Touch? {
  Course { from, heading, bend: _ } = course.after(length)
  var best: Touch? = none
  for ring, corners in shape.rings {
    for edge in 0..corners.size {
      segment = edge_of(corners, edge)
      point = segment.nearest(from)
      gap = point.distance(from)
      if (best is some(other) and other.gap <= gap) or heading.dot(point - from) < 0.0 { continue }
      site = Site {
        ring,
        edge: if point == segment.to { (edge + 1) % corners.size } else { edge },
        point,
      }

      if gap > touching or faces(corners, site, from) { best = Touch { site, gap, length } }
    }
  }

  best
}

fn faces(ring: [Point], site: Site, point: Point) -> Bool {
  opening = if site.point == ring[site.edge] { pi - turn_at(ring, site.edge) } else { pi }
  edge_of(ring, site.edge).span().turn_to(point - site.point).floor_mod(tau) <= opening
}

// The cut that follows a course for this length, from one site to another.
fn joining(shape: Shape, start: Site, landing: Site, course: Course, length: F64) -> Cut {
  // Where a circle grazes an edge from both sides, its two ends could cross.
  edges = shape.rings[start.ring].size
  is_loop = (course.bend * length).abs() > pi
    and start.ring == landing.ring
    and (landing.edge - start.edge + 1).floor_mod(edges) <= 2
    and start.point.distance(landing.point) < 4.0 * touching
  end = if is_loop { start } else { landing }

  // No one arc can go right round.
  (middle, last, sweep) = (course.after(length / 2.0), course.after(length), course.bend * length)
  points = (Arc { from: course.from, to: middle.from, sweep: sweep / 2.0 }).points()
    + (Arc { from: middle.from, to: last.from, sweep: sweep / 2.0 }).points()[1..]
  path: List<Point> = [start.point] + points[1..points.size - 1] + [end.point]
  Cut { start, end, path, onward: Course { ..last, from: end.point } }
}
