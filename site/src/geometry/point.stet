// Points and directions, in millimeters. As on the screen, y points down, so a positive angle turns
// to the right.

pub data Point { x: F64 = 0.0, y: F64 = 0.0 }
pub Point is vector

pub fn at(x: F64, y: F64) -> Point { Point { x, y } }
pub fn polar(radius: F64, angle: F64) -> Point { at(angle.cos(), angle.sin()) * radius }

pub fn Point.dot(self, other: Point) -> F64 { @x * other.x + @y * other.y }

// This is positive if `other` points to the right of this direction.
pub fn Point.cross(self, other: Point) -> F64 { @x * other.y - @y * other.x }

pub fn Point.length(self) -> F64 { @dot(self).sqrt() }
pub fn Point.distance(self, other: Point) -> F64 { (self - other).length() }
pub fn Point.halfway_to(self, other: Point) -> Point { (self + other) / 2.0 }
pub fn Point.unit(self) -> Point { self / @length() }
pub fn Point.right(self) -> Point { at(-@y, @x) }
pub fn Point.angle(self) -> F64 { @y.atan2(@x) }

// The turn from this direction to the other, which is at most half a circle either way.
pub fn Point.turn_to(self, other: Point) -> F64 { @cross(other).atan2(@dot(other)) }

pub fn Point.rotated(self, angle: F64) -> Point { self * angle.cos() + @right() * angle.sin() }

// A rectangle with level sides.
pub data Bounds { low: Point, high: Point }

pub fn bounds_of(points: [Point]) -> Bounds {
  first = points.first() else Point {}
  var left = first.x, top = first.y, right = first.x, bottom = first.y
  for point in points {
    left = min(left, point.x)
    top = min(top, point.y)
    right = max(right, point.x)
    bottom = max(bottom, point.y)
  }

  Bounds { low: at(left, top), high: at(right, bottom) }
}

pub fn Bounds.size(self) -> Point { @high - @low }
pub fn Bounds.grown(self, by: F64) -> Bounds { Bounds { low: @low - by, high: @high + by } }

pub fn Bounds.has(self, point: Point) -> Bool {
  @low.x <= point.x <= @high.x and @low.y <= point.y <= @high.y
}

pub fn Bounds.meets(self, other: Bounds) -> Bool {
  @low.x <= other.high.x
    and other.low.x <= @high.x
    and @low.y <= other.high.y
    and other.low.y <= @high.y
}

pub data Segment { from: Point, to: Point }

pub fn Segment.span(self) -> Point { @to - @from }
pub fn Segment.length(self) -> F64 { @from.distance(@to) }
pub fn Segment.point_at(self, share: F64) -> Point { @from + @span() * share }

pub fn Segment.bounds(self) -> Bounds {
  Bounds {
    low: at(min(@from.x, @to.x), min(@from.y, @to.y)),
    high: at(max(@from.x, @to.x), max(@from.y, @to.y)),
  }
}

pub fn Segment.nearest(self, point: Point) -> Point {
  span = @span()
  along = (point - @from).dot(span)
  if along <= 0.0 { return @from }
  if along >= span.dot(span) { return @to }
  @point_at(along / span.dot(span))
}

pub fn Segment.distance(self, point: Point) -> F64 { @nearest(point).distance(point) }

// How far along this segment the other one meets it, from 0 to 1. Parallel segments never meet.
pub fn Segment.crossing(self, other: Segment) -> F64? {
  slant = @span().cross(other.span())
  if slant == 0.0 { return none }
  gap = other.from - @from
  along_this = gap.cross(other.span()) / slant
  along_other = gap.cross(@span()) / slant

  // The margin stops a line from slipping between two segments at the point that they share.
  margin = 1e-9
  meets = -margin <= along_this <= 1.0 + margin and -margin <= along_other <= 1.0 + margin

  // For two segments along one line, both shares are only rounding errors, and may be anything.
  if meets and other.distance(@point_at(along_this)) < 1e-5 { along_this } else { none }
}

test "segments meet where they cross, and not where their lines would" {
  level = Segment { from: at(0.0, 0.0), to: at(8.0, 0.0) }
  expect level.crossing(Segment { from: at(2.0, -1.0), to: at(2.0, 3.0) }) == 0.25
  expect level.crossing(Segment { from: at(2.0, 1.0), to: at(2.0, 3.0) }) is none
  expect level.crossing(level) is none
  expect level.distance(at(11.0, 4.0)) == 5.0 and level.distance(at(3.0, 4.0)) == 4.0
}

test "segments only meet at a point that's on both, even if they lie along one line" (
  x: i8,
  y: i8,
  ends: [i8; 4],
) {
  for degrees in 0..360 {
    (origin, heading) = (at(F64(x), F64(y)) * 1.7, polar(3.1, F64(degrees).to_radians()))
    [a, b, c, d] = ends.map(end => origin + heading * F64(end)) else panic("there are four ends")
    (one, other) = (Segment { from: a, to: b }, Segment { from: c, to: d })
    if one.crossing(other) is some(share) { expect other.distance(one.point_at(share)) < 0.001 }
  }
}
