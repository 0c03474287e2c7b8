import ../fixtures/drawn
import ../fixtures/shapes { pierced, polygon, spokes, stairs }
import ../geometry/point { at }
import ./plain_search { Answer, across_seams, part_by_part }
import ./regions
import ./slivers
import ./splits { Problem }

fn leads(outline: Shape, ends: [Course]) -> List<Int>? {
  found = find(inspect(outline, Limits {}), ends, Limits {})
  expect not found.is_cut_short
  cure = try found.cure
  expect cure.parts.all(part => part.faults.is_empty())
  expect cure.parts.sum(part => part.outline.area()).is_near(outline.area(), 1.0)
  expect cure.lead() == cure.steps.sum(step => step.seam.lead)
  cure.steps.map(step => Int(step.seam.lead)).sorted()
}

test "a ring is cured by its shortest spokes, though the first two cure nothing" {
  expect leads(pierced(20.0), spokes(20.0, [45, 0, 135, 90, 225, 180, 315, 270]))
    == [30, 30, 30, 30]
}

test "a ring with too wide a gap between its spokes has no cure" {
  expect leads(pierced(20.0), spokes(20.0, [0, 120, 180, 270])) is none
}

test "seams are made in the order that stops the longer one short" {
  ends: List<Course> = [
    Course { from: at(100.0, 60.0), heading: at(-1.0, 0.0) },
    Course { from: at(60.0, 100.0), heading: at(0.0, -1.0) },
  ]
  expect leads(stairs(), ends) == [40, 100]
}

test "a seam that reaches no fault is made, if it saves more lead than it takes" {
  // The notch's line would run the length of the arm, but a line across the arm can stop it.
  elbow = polygon([(0, 0), (400, 0), (400, 30), (350, 30), (350, 60), (0, 60)])
  ends: List<Course> = [
    Course { from: at(350.0, 30.0), heading: at(-1.0, 0.0) },
    Course { from: at(300.0, 0.0), heading: at(0.0, 1.0) },
  ]
  expect leads(elbow, ends) == [50, 60]
}

test "a thin tip is left as it is, and the rest of its piece is cured" {
  outline = polygon([(0, 0), (400, 0), (60, 30), (60, 200), (0, 200)])
  piece = inspect(outline, Limits {})
  cure = find(piece, [Course { from: at(60.0, 30.0), heading: at(0.0, -1.0) }], Limits {}).cure
  expect cure?.parts.flat_map(part => part.faults).map(fault => fault.flaw) == [:needle]
}

test "a line is carried on across another seam, where each has to reach its own notch" {
  ends: List<Course> = [
    Course { from: at(60.0, 0.0), heading: at(0.0, 1.0) },
    Course { from: at(0.0, 60.0), heading: at(1.0, 0.0) },
  ]
  expect leads(stairs(), ends) == [40, 60, 100]
  cure = find(inspect(stairs(), Limits {}), ends, Limits {}).cure
  expect cure?.steps.map(step => step.is_crossing) == [false, true, true]
}

fn troublesome_pieces(seed: Int) -> List<Problem> {
  design = drawn.from_seed(seed)
  kept = slivers.absorb(regions.of(design), design.limits).kept
  ends = seams.loose_ends(kept.map(checked => checked.region))
  kept
    .map(checked => checked.inspection)
    .into_filtered(piece => not plain_search.is_cured(piece))
    .map(piece => Problem {
      piece,
      ends: seams.ends_on(piece.outline, ends),
      limits: design.limits,
    })
}

// What the page and each of the plain searches make of one piece.
type Comparison { page: Answer, by_parts: Answer, crossing: Answer, swerving: Answer }

fn compare(problem: Problem) -> Comparison {
  (piece, ends, limits, trials) = (problem.piece, problem.ends, problem.limits, 1000)
  Comparison {
    page: if problem.cure().cure is some(cure) { :least(cure.lead()) } else { :no_cure },
    by_parts: part_by_part(piece, ends, limits, trials),
    crossing: across_seams(piece, ends, limits, trials, may_swerve: false),
    swerving: across_seams(piece, ends, limits, trials),
  }
}

test "the plain searches finish for most troublesome pieces, and agree with the page" {
  set_time_limit(600s)
  var all = List<Comparison>()
  for seed in 0..24 { all.append(troublesome_pieces(seed).map(compare)) }

  for one in all {
    if one.by_parts is :least(plain) { expect one.page is :least(lead) and lead <= plain }
    if one.crossing is :least(plain) { expect one.page is :least(lead) and lead <= plain }
    if one.swerving != :too_many_ways { expect one.page == one.swerving }
  }

  // None of that means much unless the searches finish, and find cures.
  expect all.size >= 200
  expect 100 * all.count(one => one.by_parts != :too_many_ways) >= 90 * all.size
  expect 100 * all.count(one => one.crossing != :too_many_ways) >= 85 * all.size
  expect 100 * all.count(one => one.swerving != :too_many_ways) >= 85 * all.size
  expect all.count(one => one.swerving is :least(_)) >= 100
}

// No drawn piece that the plain search finishes needs this, so these are made up.
test "where lines have to cross, the page takes as little lead as the plain search" {
  ends: List<Course> = [
    Course { from: at(60.0, 0.0), heading: at(0.0, 1.0) },
    Course { from: at(0.0, 60.0), heading: at(1.0, 0.0) },
    Course { from: at(each(30.0, 80.0, 150.0), 0.0), heading: at(0.0, 1.0) },
  ]
  one = compare(Problem { piece: inspect(stairs(), Limits {}), ends, limits: Limits {} })
  expect one.by_parts == :no_cure and one.page is :least(_) and one.page == one.crossing
}
