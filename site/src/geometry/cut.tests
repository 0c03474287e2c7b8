import ../fixtures/shapes as samples { block, pierced, polygon }
import ./mesh
import ./point { at, polar }

fn areas(shapes: [Shape]) -> List<Int> {
  shapes.map(shape => shape.area().round().to_int_clamped())
}

fn cut_from(shape: Shape, from: Point, heading: Point, bend: F64 = 0.0) -> Cut {
  along(shape, Course { from, heading, bend }) else panic("the course doesn't cut the shape")
}

test "a straight cut parts an elbow at its inward corner" {
  elbow = polygon([(0, 0), (60, 0), (60, 20), (30, 20), (30, 70), (0, 70)])
  cut = cut_from(elbow, at(30.0, 20.0), at(-1.0, 0.0))
  expect cut.length().is_near(30.0, 1e-9)
  expect areas(cut.parts(elbow)) == [1200, 1500]
}

test "a curved cut follows its circle, and says how it would go on" {
  cut = cut_from(block(100, 100), at(20.0, 0.0), at(0.0, 1.0), bend: 1.0 / 20.0)
  expect cut.path.all(point => point.length().is_near(20.0, 0.05))
  expect cut.onward.heading.distance(at(-1.0, 0.0)) < 0.01
  expect areas(cut.parts(block(100, 100))) == [313, 9687]
}

test "a course that starts elsewhere, leads out or runs along an edge cuts nothing" {
  (from, heading) = each(
    (at(50.0, 50.0), at(0.0, 1.0)),
    (at(50.0, 0.0), at(0.0, -1.0)),
    (at(50.0, 0.0), at(1.0, 0.0)),
    (at(0.0, 0.0), at(0.0, 1.0)),
  )
  expect along(block(100, 100), Course { from, heading }) is none
}

test "one cut opens a ring of glass, and a second parts it" {
  [opened] = cut_from(pierced(20.0), at(50.0, 30.0), at(0.0, -1.0)).parts(pierced(20.0))
    else panic("the ring fell apart")
  expect opened.rings.size == 1 and areas([opened]) == areas([pierced(20.0)])
  expect areas(cut_from(opened, at(50.0, 70.0), at(0.0, 1.0)).parts(opened)) == [4373, 4373]
  expect opened.has_slit() and not pierced(20.0).has_slit()
  expect cut_from(opened, at(50.0, 70.0), at(0.0, 1.0))
    .parts(opened)
    .all(half => not half.has_slit())
}

test "a cut loses no glass, and leaves a hole with the part that it's in" (
  x: u8,
  aim: u8,
  bend: i8,
) {
  shape = pierced(20.0)
  from = at(F64(x) / 2.55, 0.0)
  course = Course { from, heading: polar(1.0, F64(aim) / 81.0), bend: F64(bend) / 2000.0 }
  cut = along(shape, course) else return
  parts = cut.parts(shape)
  expect parts.sum(part => part.area()).is_near(shape.area(), 1.0)
  expect parts.all(part => part.area() > 0.0 and not part.has(at(50.0, 50.0)))
}

fn toward(from: Point, to: Point) -> Course { Course { from, heading: (to - from).unit() } }

test "a cut that meets an earlier one's end, from the other side of a slit, leaves the hole alone" {
  (one, other) = each((at(30.0, 0.0), at(30.0, 100.0)), (at(30.0, 100.0), at(30.0, 0.0)))
  on_the_slit = at(20.0, 50.0)
  var rest = pierced(20.0), cut_off = List<Shape>()
  for course in [
    toward(at(30.0, 50.0), on_the_slit),
    toward(one, on_the_slit),
    toward(other, on_the_slit),
  ] {
    cut_off.append(cut_from(rest, course.from, course.heading).parts(rest))
    rest = cut_off.pop() else panic("nothing was left")
  }

  expect areas(cut_off) == [1250, 1250]
}

// With so few places to aim at, cuts often meet each other's ends.
type Stop = Int where 1 <= it <= 3
type Aims = List<(Stop, Stop, Bool)> where it.size <= 6

test "after any cuts to a slit, each bit of the glass is in one part, and the hole is in none" (
  aims: Aims,
) {
  glass = pierced(10.0)
  var parts = cut_from(glass, at(40.0, 50.0), at(-1.0, 0.0)).parts(glass)
  for (from, to, is_from_above) in aims {
    start = at(F64(from) * 12.0, if is_from_above { 0.0 } else { 100.0 })
    course = toward(start, at(F64(to) * 10.0, 50.0))
    parts = parts.flat_map(part => along(part, course)?.parts(part) else [part])
  }

  expect_to_share_out(glass, parts)
}

fn expect_to_share_out(glass: Shape, parts: [Shape]) {
  for x in -4..24 {
    for y in -4..24 {
      spot = at(F64(x) * 5.0 + 2.31, F64(y) * 5.0 + 2.73)
      expect parts.count(part => part.has(spot)) == (if glass.has(spot) { 1 } else { 0 })
    }
  }
}

// The ways to cut at a tip: along each of its sides, either straight or bent, in from the rim, and
// right past it. The corners are on the mesh, so they're a little off those lines, as in a design.
fn ways_at_a_tip(points: Int, radius: F64) -> (Shape, List<Course>) {
  (middle, step) = (at(50.0, 50.0), pi / F64(points))
  star = List.filled_by(2 * points, i => {
    middle + polar(if i % 2 == 0 { radius } else { 0.45 * radius }, -pi / 2.0 - step * F64(i))
  })

  tip = mesh.snapped(star[0])
  sides = [star[1], star[star.size - 1]].map(base => (star[0] - base).unit())
  ways = sides.flat_map(heading => [0.0, 0.02].map(bend => Course { from: tip, heading, bend }))
    + [toward(at(50.0, 0.0), tip), toward(at(0.0, tip.y), tip), toward(at(20.0, 0.0), tip)]
  (Shape { rings: block(100, 100).rings + [star.map(mesh.snapped)] }, ways)
}

test "so it is after any three cuts that meet at the tip of a star" {
  set_time_limit(300s)
  (glass, ways) = ways_at_a_tip(each(3, 4, 5), each(22.0, 31.0))
  for first in ways {
    for second in ways {
      for third in ways {
        var parts: List<Shape> = [glass]
        for course in [first, second, third] {
          parts = parts.flat_map(part => along(part, course)?.parts(part) else [part])
        }

        expect_to_share_out(glass, parts)
      }
    }
  }
}

test "a course that curls round without coming out leaves a trail, but no cut" {
  curl = Course { from: at(50.0, 0.0), heading: at(0.0, 1.0), bend: 1.0 / 10.0 }
  outside = Course { from: at(50.0, 0.0), heading: at(0.0, -1.0) }
  found = trails(block(100, 100), [curl, outside, Course { ..curl, bend: 0.0 }])
  expect found.map(trail => trail.cut is not none) == [false, true]
  expect length_of(found[0].path).is_near(10.0 * max_sweep, 0.1)
}
