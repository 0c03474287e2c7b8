import math { pi }
import ./point { Point, at, polar }
import ./shape { Shape }

// A roomy spot in a shape, for its label. The middle of its bounds won't do, since that's outside a
// crescent.
pub fn of(shape: Shape) -> Point {
  bounds = shape.bounds()
  center = bounds.low.halfway_to(bounds.high)
  edges = shape.edges()
  beside_edges = edges.map(edge => edge.point_at(0.5) + edge.span().unit().right() * 0.5)
  starts = [center] + beside_edges.chunks(edges.size / 6 + 1).list().map(points => points[0])

  var best = starts.max_by(point => merit(shape, center, point)) else center
  var stride = bounds.size().length() / 4.0
  while stride > 0.5 {
    nearby = List.filled_by(8, i => best + polar(stride, F64(i) * pi / 4.0))
    next = nearby.max_by(point => merit(shape, center, point)) else best
    is_better = merit(shape, center, next) > merit(shape, center, best) + 0.01
    if is_better { best = next } else { stride /= 2.0 }
  }

  best
}

// Along a strip of even width, the slight pull toward the center settles the tie.
fn merit(shape: Shape, center: Point, point: Point) -> F64 {
  if not shape.has(point) { return -F64.infinity() }
  shape.clearance(point) - 0.03 * point.distance(center)
}

test "a label goes in the roomy part of an L" {
  elbow = Shape {
    rings: [
      [at(0.0, 0.0), at(99.0, 0.0), at(99.0, 40.0), at(9.0, 40.0), at(9.0, 99.0), at(0.0, 99.0)],
    ],
  }

  expect elbow.has(of(elbow)) and elbow.clearance(of(elbow)) > 19.0
}
