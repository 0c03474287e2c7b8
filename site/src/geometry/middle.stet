import math { pi }
import ./inset
import ./point { Point, polar }
import ./shape { Shape }

// A roomy spot in a shape, for its label. The middle of its bounds won't do, since that's outside a
// crescent. The search starts at least `depth` inside, so that it can't be trapped in a thin tail.
pub fn of(shape: Shape, depth: F64) -> Point {
  bounds = shape.bounds()
  center = bounds.low.halfway_to(bounds.high)
  deep = inset.of(shape, depth).shape.points()
  starts = [center] + (if deep.is_empty() { just_inside(shape) } else { deep })
  var best = starts.max_by(point => merit(shape, center, point)) else center
  var stride = bounds.size().length() / 4.0
  while stride > 0.5 {
    nearby = List.filled_by(8, i => best + polar(stride, F64(i) * pi / 4.0))
    next = nearby.max_by(point => merit(shape, center, point)) else best
    is_better = merit(shape, center, next) > merit(shape, center, best) + 0.01
    if is_better { best = next } else { stride /= 2.0 }
  }

  best
}

// A sliver has no depth to start at.
fn just_inside(shape: Shape) -> List<Point> {
  shape.edges().map(edge => edge.point_at(0.5) + edge.span().unit().right() * 0.01)
}

// Along a strip of even width, a slight pull toward the center settles the tie.
fn merit(shape: Shape, center: Point, point: Point) -> F64 {
  if not shape.has(point) { return -1.0 }
  distance = point.distance(center)
  shape.clearance(point) * (1.0 - 0.2 * distance / (distance + 60.0))
}
