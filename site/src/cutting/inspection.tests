import math { pi }
import ../design/design { Design }
import ../design/gallery { Example }
import ../design/motif { Motif }
import ../fixtures/drawn
import ../fixtures/measures { expect_true_widths }
import ../fixtures/shapes { block, pierced, polygon }
import ../geometry/arc { Arc, flatten }
import ../geometry/point { at, polar }
import ./gauges { Grid, worst_stretch }
import ./pattern { Pattern }
import ./true_curves { Bend, bends_round, lead_of, worst_of }

fn flaws(shape: Shape, skill: Skill) -> List<Flaw> {
  inspect(shape, Limits { skill, lead: :wide }).faults.map(fault => fault.flaw)
}

// A square of 300 mm, with a round bite out of its top.
fn bitten(radius: F64, degrees: F64) -> Shape {
  half = radius * (degrees / 2.0).to_radians().sin()
  bite = Arc {
    from: at(150.0 - half, 0.0),
    to: at(150.0 + half, 0.0),
    sweep: -degrees.to_radians(),
  }

  Shape {
    rings: [[at(0.0, 0.0)] + bite.points() + [at(300.0, 0.0), at(300.0, 300.0), at(0.0, 300.0)]],
  }
}

test "a template is smaller than its outline by half the lead's gap on each side" {
  size = inspect(block(50, 20), Limits { lead: :wide }).template.bounds().size()
  expect size.distance(at(48.0, 18.0)) < 0.001
}

test "a strip is a sliver if its glass, and not its outline, is too narrow" {
  expect flaws(block(200, 11), :beginner) == [:sliver]
  expect flaws(block(200, 13), :beginner).is_empty()
  expect flaws(block(200, 11), :practiced).is_empty()
  expect flaws(block(200, 1), :expert) == [:sliver]
}

test "a point may only taper so far" {
  // At 10 degrees, a circle of 10 mm stops 52 mm short of the tip, and one of 4 mm 21 mm short.
  wedge = polygon([(0, 0), (400, 35), (0, 70)])
  expect flaws(wedge, :beginner) == [:needle]
  expect flaws(wedge, :expert).is_empty()
}

test "a waist is found where it is" {
  tie = polygon([(0, 0), (100, 10), (200, 0), (200, 30), (100, 20), (0, 30)])
  [fault] =
    inspect(tie, Limits { skill: :beginner }).faults else panic("there isn't just one fault")
  expect fault.flaw == :waist and fault.place.distance(at(100.0, 15.0)) < 1.0
  expect flaws(tie, :practiced).is_empty()
}

test "a waist that the lead closes up leaves two lobes, which aren't taken for a hole" {
  tie = polygon([(0, 0), (100, 15), (200, 0), (200, 31), (100, 16), (0, 31)])
  expect inspect(tie, Limits { lead: :wide }).template.rings.size == 2
  expect flaws(tie, :expert) == [:waist]
}

test "an inward corner is one notch, unless it's very shallow" {
  expect flaws(polygon([(0, 0), (50, 80), (100, 0), (100, 150), (0, 150)]), :beginner) == [:notch]

  // This one turns by 22.6 degrees.
  shallow = polygon([(0, 0), (50, 10), (100, 0), (100, 80), (0, 80)])
  expect flaws(shallow, :beginner) == [:notch]
  expect flaws(shallow, :practiced).is_empty()
}

test "a gentle bite may only be so deep" {
  expect flaws(bitten(100.0, 65.0), :beginner).is_empty()
  expect flaws(bitten(100.0, 80.0), :beginner) == [:deep]
  expect flaws(bitten(100.0, 170.0), :beginner) == [:deep, :deep]
  expect flaws(bitten(100.0, 150.0), :expert).is_empty()
}

test "a shallow bite may only be so tight" {
  expect flaws(bitten(10.0, 60.0), :beginner) == [:tight]
  expect flaws(bitten(10.0, 60.0), :practiced).is_empty()
}

test "nobody can cut a hole, and anybody can cut a disc" {
  expect flaws(pierced(20.0), :expert).has(:hole)
  expect flaws(Shape { rings: [flatten(arc.circle(at(0.0, 0.0), 8.0))] }, :beginner).is_empty()
}

// The rest compares the verdicts with slow measurements of the template. Shapes that are too near a
// limit to call are let off.

type Radius = Int where 3 <= it <= 45

fn blob(radii: [Radius]) -> Shape {
  corners = [30, 8, 45] + radii.first_items(9).list()
  step = 2.0 * pi / F64(corners.size)
  Shape { rings: [List.filled_by(corners.size, i => polar(F64(corners[i]), step * F64(i)))] }
}

test "a strip of any width gets the verdict that the slow measurements give" {
  skill = each(Skill.all)
  expect_true_widths(inspect(block(60, each(1..=14)), Limits { skill }), skill)
}

test "a circle of the least width can roll all through a piece that passes" (
  radii: List<Radius>,
  limits: Limits,
) {
  set_time_limit(120s)
  expect_true_widths(inspect(blob(radii), limits), limits.skill)
}

// How many degrees a true curve may be over its limit, and still pass. The steps of a tiny arc are
// too few and too uneven to tell much from.
fn leeway(bends: [Bend], usual: F64) -> F64 {
  has_tiny_arc = bends.any(bend => 0.0 < bend.length < 5.0 * bend.degrees.abs().to_radians())
  if has_tiny_arc { 15.0 } else { usual }
}

// `curves` are the template's true curves. Its straight steps have to keep the limits as well.
fn expect_true_curves(found: Inspection, curves: [List<Bend>], skill: Skill, usual_leeway: F64) {
  allowance = (1.0 / F64(skill.min_radius)).to_degrees()
  (max_bay, max_corner) = (F64(skill.max_bay), F64(skill.max_corner))
  in_steps = found.template.rings
      .flat_map(ring => [
        worst_stretch(ring, 0.0) - max_bay,
        worst_stretch(ring, allowance) - max_corner,
      ])
      .max()
    else return
  truly = curves
      .flat_map(bends => [worst_of(bends, 0.0) - max_bay, worst_of(bends, allowance) - max_corner])
      .max()
    else return
  margin = leeway(curves.flatten(), usual_leeway)
  if [Flaw.notch, :tight, :deep].any(flaw => found.has(flaw)) {
    expect in_steps > -0.1 or truly > -margin
  } else {
    expect in_steps < 0.1
    expect truly < margin
  }
}

test "a piece has a fault in its curves just when some stretch is over a limit" (
  radius: u8,
  degrees: u8,
  start: u8,
  skill: Skill,
) {
  (bite_radius, sweep) = (4.0 + F64(radius) / 2.0, 5.0 + F64(degrees) * 0.68)
  var outline = bitten(bite_radius, sweep)
  outline.rings[0].rotate_left(Int(start) % outline.rings[0].size)

  // The lead takes 0.75 mm from round the bite, and the same from the top of the square.
  cut_radius = bite_radius + 0.75
  turn = 2.0 * ((bite_radius * (sweep / 2.0).to_radians().cos() + 0.75) / cut_radius).acos()
  bite = Bend { degrees: turn.to_degrees(), length: turn * cut_radius }
  expect_true_curves(inspect(outline, Limits { skill }), [[bite]], skill, 1.0)
}

test "a bite that's a degree too deep is flagged, and one that's a degree short isn't" {
  (radius, skill) = (F64(5 * each(6..=26)), each(Skill.all))
  (excess, is_deep) = each((1.0, true), (-1.0, false))
  half = ((F64(skill.max_bay) + excess) / 2.0).to_radians()
  sweep = 2.0 * (((radius + 1.0) * half.cos() - 1.0) / radius).acos().to_degrees()
  expect flaws(bitten(radius, sweep), skill).has(:deep) == is_deep
}

test "so is a notch between two outward curves" {
  (radius, skill) = (F64(10 * each(2..=20)), each(Skill.all))
  is_sharp = each(true, false)

  // The lead rounds the notch to a radius of 1 mm, and that length is allowed some turn too.
  just_over = F64(skill.max_corner + 1) / (1.0 - 1.0 / F64(skill.min_radius))
  half = (if is_sharp { just_over } else { F64(skill.max_corner - 1) }).to_radians() / 2.0
  (offset, up) = (at(radius * half.sin(), 0.0), -pi / 2.0)
  (left, right) =
    (arc.around(-offset, radius, -pi, up + half), arc.around(offset, radius, up - half, 0.0))
  heart = Shape { rings: [flatten([left, right, arc.line(right.to, left.from)])] }
  expect flaws(heart, skill).is_empty() != is_sharp
}

fn expect_true_verdicts(design: Design, leeway_in_degrees: F64 = 4.0) {
  (pattern, limits) = (Pattern(design), design.limits)
  lead = lead_of(pattern)
  for piece in pattern.pieces {
    found = Inspection { outline: piece.outline, template: piece.template(), faults: piece.faults }
    curves = piece.template().rings.map(ring => bends_round(ring, lead, limits.lead.gap))
    expect_true_widths(found, limits.skill)
    expect_true_curves(found, curves, limits.skill, leeway_in_degrees)
  }
}

test "a beginner isn't left with ground that wraps 72 degrees of a sun" {
  sun = Motif { kind: :sunburst, size: 10, count: 10, reach: 25 }
  expect_true_verdicts(Design { motifs: [sun], limits: Limits { skill: :beginner } }, 0.0)
}

test "each piece of a drawn design gets the verdict that the slow measurements give" {
  set_time_limit(600s)
  expect_true_verdicts(drawn.from_seed(each(0..23)))
}

test "a blunt outward corner isn't taken for a step of an arc" {
  set_time_limit(300s)
  expect_true_verdicts(drawn.from_seed(151))
}

test "each piece of the examples gets the verdict that the slow measurements give" {
  set_time_limit(600s)
  limits = Limits { skill: each(Skill.all) }
  expect_true_verdicts(Design { ..each(Example.all).design(), limits })
}
