// Flat shapes, which may have holes.
import ./point { Point, Segment, Bounds, bounds_of }

// The corners of a closed outline. The inside of the shape is on the right of each edge, so a rim
// runs clockwise and a hole runs the other way.
pub type Ring = List<Point>

// The first ring is the rim, and any others are holes. But an inset or a trimmed outline may have
// fallen into lobes, and then has a rim for each, in any order.
pub data Shape { rings: List<Ring> }

pub fn edge_of(ring: [Point], index: Int) -> Segment {
  Segment { from: ring[index], to: ring[(index + 1) % ring.size] }
}

pub fn edges_of(ring: [Point]) -> List<Segment> { List.filled_by(ring.size, i => edge_of(ring, i)) }

// How far the ring turns to the right at a corner. An inward corner's turn is negative.
pub fn turn_at(ring: [Point], index: Int) -> F64 {
  edge_of(ring, (index + ring.size - 1) % ring.size).span().turn_to(edge_of(ring, index).span())
}

// A hole's area is negative.
pub fn area_of(ring: [Point]) -> F64 { edges_of(ring).sum(edge => edge.from.cross(edge.to)) / 2.0 }

pub fn length_of(path: [Point]) -> F64 {
  var length = 0.0
  for i in 1..path.size { length += path[i - 1].distance(path[i]) }
  length
}

pub fn distance_to(path: [Point], point: Point) -> F64 {
  var nearest = F64.infinity()
  for i in 1..path.size { nearest = min(nearest, edge_of(path, i - 1).distance(point)) }
  nearest
}

pub fn nearest_on(path: [Point], point: Point) -> Point {
  List
      .filled_by(path.size - 1, i => edge_of(path, i).nearest(point))
      .min_by(near => near.distance(point))
    else panic("a path has no steps")
}

pub fn encloses(ring: [Point], point: Point) -> Bool {
  var from = ring.last() else return false
  var is_inside = false
  for to in ring {
    if (from.y > point.y) != (to.y > point.y) {
      crossing_x = from.x + (to.x - from.x) * (point.y - from.y) / (to.y - from.y)
      if crossing_x > point.x { is_inside = not is_inside }
    }

    from = to
  }

  is_inside
}

pub fn Shape.points(self) -> List<Point> { @rings.flatten() }
pub fn Shape.edges(self) -> List<Segment> { @rings.flat_map(ring => edges_of(ring)) }
pub fn Shape.area(self) -> F64 { @rings.sum(ring => area_of(ring)) }
pub fn Shape.perimeter(self) -> F64 { @edges().sum(edge => edge.length()) }
pub fn Shape.bounds(self) -> Bounds { bounds_of(@points()) }

pub fn Shape.has(self, point: Point) -> Bool {
  @rings.count(ring => encloses(ring, point)) % 2 == 1
}

// Whether some edge has the shape on both its sides, as a cut that only opens a ring does.
pub fn Shape.has_slit(self) -> Bool { @edges().any(edge => @is_either_side_of(edge)) }

// The middle of each such edge.
pub fn Shape.slit_middles(self) -> List<Point> {
  @edges().filter(edge => @is_either_side_of(edge)).map(edge => edge.point_at(0.5))
}

fn Shape.is_either_side_of(self, edge: Segment) -> Bool {
  (middle, aside) = (edge.point_at(0.5), edge.span().unit().right() * 0.02)
  @has(middle - aside) and @has(middle + aside)
}

// The nearest point of any edge.
pub fn Shape.nearest(self, point: Point) -> Point {
  @edges().map(edge => edge.nearest(point)).min_by(near => near.distance(point))
    else panic("a shape has no edges")
}

// The distance to the nearest edge, from inside or outside.
pub fn Shape.clearance(self, point: Point) -> F64 {
  var nearest = F64.infinity()
  for ring in @rings {
    for i in 0..ring.size { nearest = min(nearest, edge_of(ring, i).distance(point)) }
  }

  nearest
}
