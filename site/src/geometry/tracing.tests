import ../fixtures/shapes { block, pierced, polygon, ring }
import ./point { at, polar }

fn level(x: F64, y: F64, bend: F64 = 0.0) -> Course {
  Course { from: at(x, y), heading: at(1.0, 0.0), bend }
}

fn expect_ends(found: Cut?, start: Point, end: Point) {
  expect found is some(made) and made.start.point.distance(start) < 0.01
  expect found is some(made) and made.end.point.distance(end) < 0.01
}

fn areas(found: Cut?, shape: Shape) -> List<Int> {
  (found?.parts(shape) else []).map(part => (part.area() / 100.0).round().to_int_clamped())
}

test "a cut runs both ways from inside, and only forward from an edge" {
  frame = Shape { rings: block(100, 100).rings + [ring([(30, 30), (30, 70), (70, 70), (70, 30)])] }
  expect_ends(through(frame, level(10.0, 50.0)), at(0.0, 50.0), at(30.0, 50.0))
  expect_ends(from_edge(frame, level(70.0, 50.0)), at(70.0, 50.0), at(100.0, 50.0))
  expect from_edge(frame, level(30.0, 50.0)) is none
}

test "a cut stops at a corner that it only grazes, or that it would run on from" {
  tooth = polygon([(0, 0), (100, 0), (100, 100), (60, 100), (50, 50), (40, 100), (0, 100)])
  expect_ends(through(tooth, level(10.0, 49.95)), at(0.0, 49.95), at(50.0, 50.0))
  expect_ends(through(tooth, level(10.0, 49.8)), at(0.0, 49.8), at(100.0, 49.8))
  down_its_side = Course { from: at(45.0, 25.0), heading: at(1.0, 5.0).unit() }
  expect_ends(through(tooth, down_its_side), at(40.0, 0.0), at(50.0, 50.0))
}

test "a cut stops where it's a tangent to a curve" {
  found = through(pierced(20.0), level(10.0, 29.97)) else panic("it has no ends")
  expect found.end.point.distance(at(50.0, 30.0)) < 0.5
}

test "a cut may leave an edge at one degree, but not run along it" {
  slight = Course { from: at(0.0, 0.0), heading: polar(1.0, 1.0.to_radians()) }
  expect from_edge(block(100, 100), slight)?.end.point.y.is_near(1.746, 0.01) == true
  expect from_edge(block(100, 100), level(each(0.0, 30.0, 98.0), 0.0)) is none
}

test "a cut may go most of the way round, but a circle that touches nothing makes none" {
  expect areas(through(block(100, 100), level(50.0, 50.0, 1.0 / 30.0)), block(100, 100)) == [25, 75]
  expect through(block(100, 100), level(50.0, 20.0, 1.0 / 30.0)) is none
}

test "a circle that touches an edge at one place parts the shape, either way round" {
  (gap, is_reversed) = (each(0.0, 0.001, 0.03, 0.06), each(false, true))
  (shape, course, expected) = each(
    (block(100, 100), level(50.0, 40.0 - gap, 1.0 / 30.0), [28, 72]),
    (pierced(20.0), level(50.0, 10.0 + gap, 1.0 / 30.0), [16, 72]),
    (pierced(20.0), level(50.0, 10.0 - gap, 1.0 / 10.0), [3, 84]),
  )
  expect areas(through(shape, if is_reversed { course.reversed() } else { course }), shape).sorted()
    == expected
}

test "a circle round a hole may start and end on the two sides of a slit" {
  slit = from_edge(pierced(20.0), level(70.0, 50.0)) else panic("it has no ends")
  [opened] = slit.parts(pierced(20.0)) else panic("the ring fell apart")
  expect areas(through(opened, level(50.0, 20.0, 1.0 / 30.0)), opened) == [16, 72]
  down = Course { from: at(80.0, 50.0), heading: at(0.0, 1.0), bend: 1.0 / 30.0 }
  expect areas(from_edge(opened, down), opened) == [16, 72]
}

test "a cut lands on the near side of a slit, even if tidying has made the two sides overlap" {
  overlap = F64(each(1..=40)) * 0.0003
  rim = ring([(100, 50), (100, 100), (0, 100), (0, 0), (100, 0)])
    + [at(100.0, 50.0 + overlap), at(70.0, 50.0 + overlap)]
  opened = Shape { rings: [rim + ring([(70, 30), (30, 30), (30, 70), (70, 70), (70, 50)])] }
  (y, heading) = each((20.0, at(0.0, 1.0)), (80.0, at(0.0, -1.0)))
  expect areas(through(opened, Course { from: at(90.0, y), heading }), opened) == [5, 79]
}

test "any cut stays on its circle and in the glass, and loses none" (
  x: u8,
  y: u8,
  aim: u8,
  bend: i8,
) {
  course = Course {
    from: at(F64(x % 99) + 0.5, F64(y % 99) + 0.5),
    heading: polar(1.0, F64(aim)),
    bend: F64(bend) / 1280.0,
  }

  shape = pierced(20.0)
  if not shape.has(course.from) or shape.clearance(course.from) < 0.25 { return }
  found = through(shape, course) else return
  expect found.parts(shape).sum(part => part.area()).is_near(shape.area(), 1.0)
  for point in found.path {
    arm = point - course.from
    expect (course.heading.cross(arm) - course.bend * arm.dot(arm) / 2.0).abs() < 0.1
    expect shape.has(point) or shape.clearance(point) < 1e-6
  }
}
