import ../fixtures/shapes { pierced, polygon, spokes, stairs }
import ../geometry/point { at }
import ./inspection { inspect }

const ring = inspect(pierced(20.0), Limits {})

test "a curve that no line reaches can't be cured" {
  // A practiced maker can cut 110 degrees.
  expect of(ring, spokes(20.0, [0, 90, 180, 270]), Limits {})?.least_lead == 4 * 30
  expect of(ring, spokes(20.0, [0, 120, 180, 270]), Limits {}) is none
  expect of(ring, [], Limits {}) is none
}

test "it's enough to start with the lines at the fault that has fewest" {
  found = of(ring, spokes(20.0, [0, 90, 135, 180, 225, 270]), Limits {}) else panic("no survey")
  expect found.openings.map(opening => opening.seam.lead) == [30]
}

test "lines that cross can stop each other short, but not both" {
  ways: List<Course> = [
    Course { from: at(60.0, 100.0), heading: at(0.0, -1.0) },
    Course { from: at(100.0, 60.0), heading: at(-1.0, 0.0) },
  ]
  found = of(inspect(stairs(), Limits {}), ways, Limits {}) else panic("no survey")
  expect found.least_lead == 100 + 40 and found.openings.size == 2
}

test "a line is only useful if it reaches a fault" {
  at_a_notch = Course { from: at(60.0, 100.0), heading: at(-1.0, 0.0) }
  elsewhere = Course { from: at(0.0, 150.0), heading: at(1.0, 0.0) }
  piece = inspect(stairs(), Limits {})
  expect useful_ways(piece, [elsewhere, at_a_notch], Limits {}) == [at_a_notch]
}

test "a line that curls round can still be used, once another is there to stop it" {
  elbow = polygon([(0, 0), (400, 0), (400, 100), (350, 100), (350, 200), (0, 200)])
  curl = Course { from: at(350.0, 100.0), heading: at(-1.0, 0.0), bend: 1.0 / 30.0 }
  across = Course { from: at(330.0, 0.0), heading: at(0.0, 1.0) }
  expect cut.along(elbow, curl) is none
  found = of(inspect(elbow, Limits {}), [curl, across], Limits {})
  expect found?.openings.map(opening => opening.seam.lead) == [200]
}
