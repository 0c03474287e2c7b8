import ../fixtures/shapes { block, pierced, polygon, ring }
import ./point { at, polar }

test "a block loses the distance from each side, until nothing is left" {
  expect of(block(50, 20), 1.0).shape.area().is_near(48.0 * 18.0, 0.001)
  expect of(block(50, 20), 9.0).shape.area().is_near(32.0 * 2.0, 0.001)
  expect of(block(50, 20), 10.1).shape.rings.is_empty()
}

test "a hole grows, and an inward corner is rounded" {
  expect of(pierced(20.0), 5.0).shape.area().is_near(8100.0 - 1963.5, 5.0)
  elbow = polygon([(0, 0), (60, 0), (60, 30), (30, 30), (30, 60), (0, 60)])
  expect of(elbow, 5.0).shape.area().is_near(1600.0 + 25.0 - 19.6, 0.1)
  expect of(elbow, 5.0).pinches.is_empty()
}

test "an hourglass pinches once, at its waist" {
  hourglass = polygon([(0, 0), (60, 0), (34, 50), (60, 100), (0, 100), (26, 50)])
  expect of(hourglass, 3.9).pinches.is_empty()
  [pinch] = of(hourglass, 4.1).pinches else panic("there isn't just one pinch")
  expect pinch.distance(at(30.0, 50.0)) < 0.1
}

test "in lobes, an hourglass is two pieces, with nothing across its waist" {
  hourglass = polygon([(0, 0), (60, 0), (34, 50), (60, 100), (0, 100), (26, 50)])
  expect in_lobes(hourglass, 3.9) == of(hourglass, 3.9)
  lobes = in_lobes(hourglass, 6.0)
  expect lobes.shape.rings.size == 2 and lobes.pinches == of(hourglass, 6.0).pinches
  expect lobes.shape.area().is_near(of(hourglass, 6.0).shape.area(), 1.0)
  expect lobes.shape.edges().all(edge => hourglass.clearance(edge.point_at(0.5)) > 5.98)
}

test "a slight inset finds a pinch that's very short" {
  hourglass = polygon([(0, 0), (60, 0), (31, 50), (60, 100), (0, 100), (30, 50)])
  expect in_lobes(hourglass, 0.53).shape.rings.size == 2
}

test "in lobes, a ring that's pinched on one side is opened there" {
  // The glass is 2 mm wide on the left of the hole, and 30 mm elsewhere.
  hole = ring([(2, 30), (2, 70), (70, 70), (70, 30)])
  opened = in_lobes(Shape { rings: block(100, 100).rings + [hole] }, 2.0).shape
  expect opened.rings.size == 1 and opened.clearance(at(1.0, 50.0)) > 20.0
  expect opened.area().is_near(96.0 * 96.0 - 70.0 * 44.0 + 1.7, 0.1)
}

type Spike = Int where 8 <= it <= 60

test "a star's inset holds just the points that are far enough inside it" (spikes: List<Spike>) {
  radii = [30, 50, 20] + spikes.first_items(20).list()
  step = 2.0 * pi / F64(radii.size)
  star = Shape { rings: [List.filled_by(radii.size, i => polar(F64(radii[i]), step * F64(i)))] }
  inset = of(star, 3.0).shape
  for x in -20..=20 {
    for y in -20..=20 {
      point = at(F64(x), F64(y)) * 2.93
      depth = if star.has(point) { star.clearance(point) } else { 0.0 }
      if (depth - 3.0).abs() > 0.05 { expect inset.has(point) == (depth > 3.0) }
    }
  }
}

test "a spike whose sides have crossed doesn't grow outside the shape" {
  spike = [at(40.0, 20.0), at(60.0, 20.02), at(60.0, 19.99), at(40.0, 20.01)]
  shape = Shape { rings: [ring([(0, 0), (40, 0)]) + spike + ring([(40, 40), (0, 40)])] }
  expect of(shape, 2.0).shape.bounds().high.x.is_near(38.0, 0.01)
  expect of(shape, 2.0).pinches.is_empty()
}
