// Cuts a shape along a curve that sets off from its edge.
import math { pi, tau }
import ./arc { Arc }
import ./point { Bounds, Point, Segment, bounds_of }
import ./shape { Ring, Shape, area_of, edge_of, edges_of, encloses, length_of, turn_at }
import ./tidying { cut_tolerance, simplified }

// A point this near an edge is on it. Outlines only follow their arcs to within about as much.
pub const touching = 0.08

// A cut that leaves an edge at less than this angle is only running along it.
const least_angle = pi / 24.0

// A curved cut that hasn't come out by the time it has turned this far is given up.
const max_sweep = pi * 0.75

// Where a curve sets off, in which direction, and how far it turns right in each millimeter.
pub data Course { from: Point, heading: Point, bend: F64 = 0.0 }

pub fn Course.is_straight(self) -> Bool { @bend.abs() < 1e-5 }
pub fn Course.reversed(self) -> Course { Course { ..self, heading: -@heading, bend: -@bend } }

// How it goes on from this much further along.
pub fn Course.after(self, length: F64) -> Course {
  if @is_straight() { return Course { ..self, from: @from + @heading * length } }
  half_turn = @bend * length / 2.0
  chord = @heading.rotated(half_turn) * (2.0 * half_turn.sin() / @bend)
  Course { ..self, from: @from + chord, heading: @heading.rotated(2.0 * half_turn) }
}

// A point on a shape's outline, and the edge that it's on.
pub data Site { ring: Int, edge: Int, point: Point }

// `path` runs from `start` to `end`, and `onward` is how it would carry on beyond the shape.
pub data Cut { start: Site, end: Site, path: List<Point>, onward: Course }

pub fn Cut.length(self) -> F64 { length_of(@path) }

// Where a course goes inside a shape. It makes no cut if it curls round without coming out.
pub data Trail { course: Course, path: List<Point>, cut: Cut? }

// The cut that a course makes, if it leads into the shape and comes out again.
pub fn along(shape: Shape, course: Course) -> Cut? { (try trails(shape, [course]).first()).cut }

// Follows each course that leads into the shape, until it comes out.
pub fn trails(shape: Shape, courses: [Course]) -> List<Trail> {
  walls = walls_of(shape)
  reach = shape.bounds().size().length() + 1.0
  courses.filter_map(course => follow(shape, walls, try entry(shape, walls, course), course, reach))
}

// An edge of a shape, with the box outside which nothing touches it.
type Wall { ring: Int, edge: Int, segment: Segment, bounds: Bounds }

fn walls_of(shape: Shape) -> List<Wall> {
  var walls = List<Wall>()
  for ring, corners in shape.rings {
    for edge, segment in edges_of(corners) {
      walls.push(Wall { ring, edge, segment, bounds: segment.bounds().grown(touching) })
    }
  }

  walls
}

fn follow(shape: Shape, all_walls: [Wall], start: Site, course: Course, reach: F64) -> Trail {
  arc = arc_from(start.point, course, reach)
  points = arc.points()
  near = bounds_of(points)
  walls = all_walls.filter(wall => wall.bounds.meets(near))
  var path: List<Point> = [start.point]
  for next in points[1..] {
    step = Segment { from: path[path.size - 1], to: next }
    if exit(shape, walls, step, start.point) is some(end) {
      onward = Course { from: end.point, heading: arc.heading_at(end.point), bend: course.bend }
      path.push(end.point)
      return Trail { course, path, cut: Cut { start, end, path, onward } }
    }

    path.push(next)
  }

  Trail { course, path, cut: none }
}

// An arc that gets `reach` away from its start, unless it curls round first.
fn arc_from(from: Point, course: Course, reach: F64) -> Arc {
  if course.is_straight() { return Arc { from, to: from + course.heading * reach } }
  half_sweep = min((reach * course.bend.abs() / 2.0).clamp(0.0, 1.0).asin(), max_sweep / 2.0)
  turn = half_sweep * course.bend.sign()
  chord = course.heading.rotated(turn) * (2.0 * turn.sin() / course.bend)
  Arc { from, to: from + chord, sweep: 2.0 * turn }
}

// Where a course that starts on a shape's edge leads into it, if it plainly does.
pub fn entry_to(shape: Shape, course: Course) -> Site? { entry(shape, walls_of(shape), course) }

fn entry(shape: Shape, walls: [Wall], course: Course) -> Site? {
  for wall in walls {
    if not wall.bounds.has(course.from) { continue }
    edge = wall.segment
    if edge.distance(course.from) > touching or edge.to.distance(course.from) <= touching {
      continue
    }

    is_at_corner = edge.from.distance(course.from) <= touching
    opening = if is_at_corner { pi - turn_at(shape.rings[wall.ring], wall.edge) } else { pi }
    angle = edge.span().turn_to(course.heading).floor_mod(tau)
    if least_angle < angle < opening - least_angle {
      point = if is_at_corner { edge.from } else { edge.nearest(course.from) }

      // Where a tip touches another edge, a course can lead in from one and straight out by the
      // other.
      if not shape.has(point + course.heading * 1e-4) { continue }
      return Site { ring: wall.ring, edge: wall.edge, point }
    }
  }

  none
}

// Where a step first leaves the shape. An earlier cut may have the shape on both its sides, so this
// only looks at edges that face the step.
fn exit(shape: Shape, walls: [Wall], step: Segment, start: Point) -> Site? {
  var first: Site? = none, least_rank = 2.0
  near = step.bounds()
  for wall in walls {
    if not wall.bounds.meets(near) { continue }
    if wall.segment.span().cross(step.span()) >= 0.0 { continue }
    share = step.crossing(wall.segment) else continue
    point = step.point_at(share)
    site = Site { ring: wall.ring, edge: wall.edge, point }

    // A corner on the far side of an earlier cut is met at the same moment, and must lose.
    rank = if is_met_from_inside(shape, site, step) { share } else { share + 1e-6 }
    if rank < least_rank and point.distance(start) > 1e-6 {
      first = site
      least_rank = rank
    }
  }

  first
}

// If the site is a corner, whether the step comes to it between the corner's two edges.
fn is_met_from_inside(shape: Shape, site: Site, step: Segment) -> Bool {
  ring = shape.rings[site.ring]
  corner = [site.edge, (site.edge + 1) % ring.size].first_where(
    i => ring[i].distance(site.point) < 1e-6
  ) else return true
  edge_of(ring, corner).span().turn_to(-step.span()).floor_mod(tau) <= pi - turn_at(ring, corner)
}

// A cut from one ring to another has the same shape on both its sides. These are those two rings.
pub data Slit { from: Shape, to: Shape }

pub fn Cut.slit(self, shape: Shape) -> Slit? {
  if @start.ring == @end.ring { return none }
  Slit {
    from: Shape { rings: [shape.rings[@start.ring]] },
    to: Shape { rings: [shape.rings[@end.ring]] },
  }
}

// It takes a second cut between the same two rings to put a different shape on each side of a slit.
pub fn Slit.is_parted_by(self, cut: Cut) -> Bool {
  @joins(cut.start.point, cut.end.point) or @joins(cut.end.point, cut.start.point)
}

fn Slit.joins(self, from: Point, to: Point) -> Bool {
  @from.clearance(from) < min(touching, @to.clearance(from))
    and @to.clearance(to) < min(touching, @from.clearance(to))
}

// What a cut leaves: two shapes, or one if it only opened up a hole.
pub fn Cut.parts(self, shape: Shape) -> List<Shape> {
  (first, second) = (shape.rings[@start.ring], shape.rings[@end.ring])
  var rings: List<Ring> = if @start == @end {
    @round_loop(first)
  } else if @start.ring == @end.ring {
    [@path + between(first, @end, @start), @path.reversed() + between(first, @start, @end)]
  } else {
    [@path + all_round(second, @end) + @path.reversed() + all_round(first, @start)]
  }

  for r, ring in shape.rings {
    if r != @start.ring and r != @end.ring { rings.push(ring) }
  }

  assembled(rings.map(ring => simplified(ring, cut_tolerance, keeps_slits: true)))
}

// The two sides of a cut that comes back to its start. The ring that it touches joins one of them.
fn Cut.round_loop(self, ring: [Point]) -> List<Ring> {
  inner = if area_of(@path) > 0.0 { copy @path } else { @path.reversed() }
  furthest = ring.max_by(corner => corner.distance(@start.point)) else panic("a ring is empty")
  if encloses(inner, furthest) {
    [inner + all_round(ring, @start), inner.reversed()]
  } else {
    [inner, inner.reversed() + all_round(ring, @start)]
  }
}

// The corners that are passed in going from a site right round to it again.
fn all_round(ring: [Point], site: Site) -> List<Point> {
  ring[site.edge + 1..] + ring[..site.edge + 1]
}

// The corners that are passed in going from one site to another.
fn between(ring: [Point], from: Site, to: Site) -> List<Point> {
  corner = ring[from.edge]
  is_behind = to.edge == from.edge and to.point.distance(corner) < from.point.distance(corner)
  passed = if is_behind { ring.size } else { (to.edge - from.edge).floor_mod(ring.size) }
  all_round(ring, from)[..passed].list()
}

// Gives each hole to the smallest rim that's round it.
fn assembled(rings: [Ring]) -> List<Shape> {
  rims = rings.filter(ring => area_of(ring) > 0.0).sorted_by(ring => area_of(ring))
  var shapes = rims.map(rim => Shape { rings: [rim] })
  for hole in rings.filter(ring => area_of(ring) < 0.0) {
    edge = edge_of(hole, 0)
    beside = edge.point_at(0.5) + edge.span().unit().right() * touching

    // A hole that grazes its rim may seem to be in none, and then it goes with the largest.
    owner = rims.find_where(rim => encloses(rim, beside)) else (rims.size - 1)
    shapes[owner].rings.push(hole)
  }

  shapes
}
