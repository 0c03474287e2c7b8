// Every line in a design is an arc of a circle, or is straight. So wherever a line stops, we know
// exactly how it would have gone on.
import math { pi }
import ./point { Point, polar }

// An arc is drawn as short straight steps, which stray no further from it than this.
pub const max_stray = 0.04
pub const max_step_turn = pi / 24.0

// `sweep` is how far the arc turns to the right, in radians.
pub data Arc { from: Point, to: Point, sweep: F64 = 0.0 }

pub fn line(from: Point, to: Point) -> Arc { Arc { from, to } }

pub fn around(center: Point, radius: F64, start: F64, end: F64) -> Arc {
  Arc { from: center + polar(radius, start), to: center + polar(radius, end), sweep: end - start }
}

pub fn circle(center: Point, radius: F64) -> List<Arc> {
  [around(center, radius, -pi / 2.0, pi / 2.0), around(center, radius, pi / 2.0, 1.5 * pi)]
}

pub fn Arc.is_straight(self) -> Bool { @sweep.abs() < 1e-6 }

pub fn Arc.reversed(self) -> Arc { Arc { from: @to, to: @from, sweep: -@sweep } }

// The turn to the right in each millimeter, which is one over the radius.
pub fn Arc.bend(self) -> F64 { 2.0 * (@sweep / 2.0).sin() / @from.distance(@to) }

pub fn Arc.length(self) -> F64 {
  if @is_straight() { @from.distance(@to) } else { @sweep / @bend() }
}

pub fn Arc.point_at(self, share: F64) -> Point {
  chord = @to - @from
  if @is_straight() { return @from + chord * share }
  scale = (share * @sweep / 2.0).sin() / (@sweep / 2.0).sin()
  @from + chord.rotated((share - 1.0) * @sweep / 2.0) * scale
}

// The direction of travel at a point of the arc.
pub fn Arc.heading_at(self, point: Point) -> Point {
  at_start = (@to - @from).unit().rotated(-@sweep / 2.0)
  (at_start + (point - @from).right() * @bend()).unit()
}

// How far a point that's near the arc's circle is to the right of it.
pub fn Arc.offset(self, point: Point) -> F64 {
  arm = point - @from
  @heading_at(@from).cross(arm) - @bend() * arm.dot(arm) / 2.0
}

pub fn Arc.part(self, start: F64, end: F64) -> Arc {
  Arc { from: @point_at(start), to: @point_at(end), sweep: @sweep * (end - start) }
}

// The ends of the arc's straight steps, from its start to its end.
pub fn Arc.points(self) -> List<Point> {
  step_turn = min(max_step_turn, (8.0 * max_stray * @bend().abs()).sqrt())
  steps = if @is_straight() {
    1
  } else {
    (@sweep.abs() / step_turn - 1e-6).ceil().to_int_clamped(1)
  }

  List.filled_by(steps + 1, i => @point_at(F64(i) / F64(steps)))
}

// The corners of the polygon that stands for a closed run of arcs.
pub fn flatten(outline: [Arc]) -> List<Point> { outline.flat_map(arc => arc.points()[1..].list()) }

test "an arc's steps stay on its circle, whichever way it turns" {
  sweep = each(-3.0, 0.2, 4.0)
  center = Point { x: 5.0, y: 7.0 }
  arc = around(center, 80.0, 1.0, 1.0 + sweep)
  expect arc.length().is_near(80.0 * sweep.abs(), 1e-9)
  points = arc.points()
  for i in 1..points.size {
    expect points[i].distance(center).is_near(80.0, 1e-9)
    expect points[i].halfway_to(points[i - 1]).distance(center) >= 80.0 - max_stray
    expect (points[i] - center).cross(arc.heading_at(points[i])).is_near(80.0 * sweep.sign(), 1e-9)
  }
}
