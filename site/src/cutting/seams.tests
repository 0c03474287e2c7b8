import ../design/design { Design }
import ../design/motif { Motif }
import ../fixtures/shapes { pierced, polygon }
import ../geometry/point { at }
import ./splits { Problem }

// An L, with an arm across the top and a leg down the left, and the two lines that meet inside it.
fn elbow(leg: Int, arm: Int) -> (Inspection, List<Course>) {
  outline = polygon([(0, 0), (200, 0), (200, arm), (leg, arm), (leg, 200), (0, 200)])
  from = at(F64(leg), F64(arm))
  ends: List<Course> = [
    Course { from, heading: at(-1.0, 0.0) },
    Course { from, heading: at(0.0, -1.0) },
  ]
  (inspect(outline, Limits {}), ends)
}

fn shortest(piece: Inspection, ends: [Course], limits: Limits) -> Seam? {
  (Problem { piece, ends: ends.list(), limits }).shortest()
}

test "of the two lines that could cure a notch, the shorter is carried on" {
  (leg, arm, end) = each((30, 50, at(0.0, 50.0)), (50, 30, at(50.0, 0.0)))
  (piece, ends) = elbow(leg, arm)
  seam = shortest(piece, ends, Limits {}) else panic("no seam was chosen")
  expect seam.style == :continuation and seam.lead == 30
  expect seam.cut.end.point.distance(end) < 1e-6
  expect seam.parts(piece, Limits {}).all(part => part.faults.is_empty())
}

test "a shorter seam that cures nothing is passed over" {
  (piece, ends) = elbow(30, 50)
  across_a_corner = Course { from: at(182.0, 0.0), heading: at(1.0, 1.0).unit() }
  expect continuations(piece.outline, [across_a_corner]).map(seam => seam.lead) == [25]
  expect shortest(piece, ends + [across_a_corner], Limits {})?.lead == 30
}

test "a shorter seam that would leave a sliver is passed over" {
  outline = polygon([(0, 0), (200, 0), (200, 50), (30, 50), (30, 55), (0, 55)])
  (_, ends) = elbow(30, 50)
  expect shortest(inspect(outline, Limits {}), ends, Limits {})?.lead == 50
}

test "with no line to carry on, it takes a crosscut, if those are allowed" {
  piece = inspect(pierced(20.0), Limits {})
  seam = shortest(piece, [], Limits {}) else panic("no seam was chosen")
  expect seam.style == :crosscut and seam.lead == 30
  expect shortest(piece, [], Limits { allows_crosscuts: false }) is none
}

test "a petal's sides go on from its tip, round their own circles" {
  found = regions.of(Design { motifs: [Motif { kind: :flower, size: 20, count: 4, point: 100 }] })
  at_tip = loose_ends(found).filter(end => end.from.distance(at(0.0, -90.0)) < 0.01)
  [one, other] = at_tip else panic("two lines should end at a tip")
  expect one.heading.y < 0.0 and one.heading.x.is_near(-other.heading.x, 1e-3)
  expect one.bend != 0.0 and one.bend.is_near(-other.bend, 1e-9)
}

test "a thin tail isn't cut off as a sliver, though that would leave fewer faults" {
  piece = inspect(polygon([(0, 0), (200, 0), (200, 5), (50, 5), (50, 50), (0, 50)]), Limits {})
  [seam] = continuations(piece.outline, [Course { from: at(50.0, 5.0), heading: at(0.0, -1.0) }])
    else panic("the line doesn't cross the tail")
  expect seam.parts(piece, Limits {}).sum(part => part.faults.size) < piece.faults.size
  expect not seam.works(piece, Limits {})
}

test "two notches aren't cured at the price of a waist" {
  outline = polygon([
    (0, 60), (100, 60), (100, 0), (200, 0), (200, 60), (300, 60), (300, 95), (150, 66), (0, 95),
  ])
  piece = inspect(outline, Limits {})
  [seam] = continuations(outline, [Course { from: at(100.0, 60.0), heading: at(1.0, 0.0) }])
    else panic("the line doesn't cross the tab")
  expect piece.faults.size == 2
  expect seam.parts(piece, Limits {}).flat_map(part => part.faults).map(fault => fault.flaw)
    == [:waist]
  expect not seam.works(piece, Limits {})
}
