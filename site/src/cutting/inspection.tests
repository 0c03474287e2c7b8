import ../geometry/arc { Arc, flatten }
import ../geometry/point { at }
import ../geometry/samples { block, pierced, polygon }

fn flaws(shape: Shape, skill: Skill) -> List<Flaw> {
  inspect(shape, Limits { skill, lead: :wide }).faults.map(fault => fault.flaw)
}

// A square of 300 mm, with a round bite out of its top.
fn bitten(radius: F64, degrees: F64) -> Shape {
  half = radius * (degrees / 2.0).to_radians().sin()
  bite = Arc {
    from: at(150.0 - half, 0.0),
    to: at(150.0 + half, 0.0),
    sweep: -degrees.to_radians(),
  }

  Shape {
    rings: [[at(0.0, 0.0)] + bite.points() + [at(300.0, 0.0), at(300.0, 300.0), at(0.0, 300.0)]],
  }
}

test "a template is smaller than its outline by half the lead's gap on each side" {
  size = inspect(block(50, 20), Limits { lead: :wide }).template.bounds().size()
  expect size.distance(at(48.0, 18.0)) < 0.001
}

test "a strip is a sliver if its glass, and not its outline, is too narrow" {
  expect flaws(block(200, 11), :beginner) == [:sliver]
  expect flaws(block(200, 13), :beginner).is_empty()
  expect flaws(block(200, 11), :practiced).is_empty()
  expect flaws(block(200, 1), :expert) == [:sliver]
}

test "a point may only taper so far" {
  // At 10 degrees, a circle of 10 mm stops 52 mm short of the tip, and one of 4 mm 21 mm short.
  wedge = polygon([(0, 0), (400, 35), (0, 70)])
  expect flaws(wedge, :beginner) == [:needle]
  expect flaws(wedge, :expert).is_empty()
}

test "a waist is found where it is" {
  tie = polygon([(0, 0), (100, 10), (200, 0), (200, 30), (100, 20), (0, 30)])
  [fault] =
    inspect(tie, Limits { skill: :beginner }).faults else panic("there isn't just one fault")
  expect fault.flaw == :waist and fault.place.distance(at(100.0, 15.0)) < 1.0
  expect flaws(tie, :practiced).is_empty()
}

test "an inward corner is one notch, unless it's very shallow" {
  expect flaws(polygon([(0, 0), (50, 80), (100, 0), (100, 150), (0, 150)]), :beginner) == [:notch]

  // This one turns by 22.6 degrees.
  shallow = polygon([(0, 0), (50, 10), (100, 0), (100, 80), (0, 80)])
  expect flaws(shallow, :beginner) == [:notch]
  expect flaws(shallow, :practiced).is_empty()
}

test "a gentle bite may only be so deep" {
  expect flaws(bitten(100.0, 65.0), :beginner).is_empty()
  expect flaws(bitten(100.0, 80.0), :beginner) == [:deep]
  expect flaws(bitten(100.0, 170.0), :beginner) == [:deep, :deep]
  expect flaws(bitten(100.0, 150.0), :expert).is_empty()
}

test "a shallow bite may only be so tight" {
  expect flaws(bitten(10.0, 60.0), :beginner) == [:tight]
  expect flaws(bitten(10.0, 60.0), :practiced).is_empty()
}

test "nobody can cut a hole, and anybody can cut a disc" {
  expect flaws(pierced(20.0), :expert).has(:hole)
  expect flaws(Shape { rings: [flatten(arc.circle(at(0.0, 0.0), 8.0))] }, :beginner).is_empty()
}
