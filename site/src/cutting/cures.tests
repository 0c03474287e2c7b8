import ../geometry/point { at }
import ../geometry/samples { pierced, polygon, spokes, stairs }

fn leads(outline: Shape, ends: [Course]) -> List<Int>? {
  found = find(inspect(outline, Limits {}), ends, Limits {})
  expect not found.is_cut_short
  cure = try found.cure
  expect cure.parts.all(part => part.faults.is_empty())
  expect cure.parts.sum(part => part.outline.area()).is_near(outline.area(), 1.0)
  expect cure.lead() == cure.steps.sum(step => step.seam.lead)
  cure.steps.map(step => Int(step.seam.lead)).sorted()
}

test "a ring is cured by its shortest spokes, though the first two cure nothing" {
  expect leads(pierced(20.0), spokes(20.0, [45, 0, 135, 90, 225, 180, 315, 270]))
    == [30, 30, 30, 30]
}

test "a ring with too wide a gap between its spokes has no cure" {
  expect leads(pierced(20.0), spokes(20.0, [0, 120, 180, 270])) is none
}

test "seams are made in the order that stops the longer one short" {
  ends: List<Course> = [
    Course { from: at(100.0, 60.0), heading: at(-1.0, 0.0) },
    Course { from: at(60.0, 100.0), heading: at(0.0, -1.0) },
  ]
  expect leads(stairs(), ends) == [40, 100]
}

test "a seam that reaches no fault is made, if it saves more lead than it takes" {
  // The notch's line would run the length of the arm, but a line across the arm can stop it.
  elbow = polygon([(0, 0), (400, 0), (400, 30), (350, 30), (350, 60), (0, 60)])
  ends: List<Course> = [
    Course { from: at(350.0, 30.0), heading: at(-1.0, 0.0) },
    Course { from: at(300.0, 0.0), heading: at(0.0, 1.0) },
  ]
  expect leads(elbow, ends) == [50, 60]
}

test "a thin tip is left as it is, and the rest of its piece is cured" {
  outline = polygon([(0, 0), (400, 0), (60, 30), (60, 200), (0, 200)])
  piece = inspect(outline, Limits {})
  cure = find(piece, [Course { from: at(60.0, 30.0), heading: at(0.0, -1.0) }], Limits {}).cure
  expect cure?.parts.flat_map(part => part.faults).map(fault => fault.flaw) == [:needle]
}

test "a line is carried on across another seam, where each has to reach its own notch" {
  ends: List<Course> = [
    Course { from: at(60.0, 0.0), heading: at(0.0, 1.0) },
    Course { from: at(0.0, 60.0), heading: at(1.0, 0.0) },
  ]
  expect leads(stairs(), ends) == [40, 60, 100]
  cure = find(inspect(stairs(), Limits {}), ends, Limits {}).cure
  expect cure?.steps.map(step => step.is_crossing) == [false, true, true]
}
