import math { pi }
import ../design/design { Design }
import ../design/drawn
import ../design/gallery { Example }
import ../geometry/arc { Arc, flatten }
import ../geometry/point { at, polar }
import ../geometry/samples { block, pierced, polygon }
import ./gauges { Grid, worst_stretch }
import ./pattern { Pattern }

fn flaws(shape: Shape, skill: Skill) -> List<Flaw> {
  inspect(shape, Limits { skill, lead: :wide }).faults.map(fault => fault.flaw)
}

// A square of 300 mm, with a round bite out of its top.
fn bitten(radius: F64, degrees: F64) -> Shape {
  half = radius * (degrees / 2.0).to_radians().sin()
  bite = Arc {
    from: at(150.0 - half, 0.0),
    to: at(150.0 + half, 0.0),
    sweep: -degrees.to_radians(),
  }

  Shape {
    rings: [[at(0.0, 0.0)] + bite.points() + [at(300.0, 0.0), at(300.0, 300.0), at(0.0, 300.0)]],
  }
}

test "a template is smaller than its outline by half the lead's gap on each side" {
  size = inspect(block(50, 20), Limits { lead: :wide }).template.bounds().size()
  expect size.distance(at(48.0, 18.0)) < 0.001
}

test "a strip is a sliver if its glass, and not its outline, is too narrow" {
  expect flaws(block(200, 11), :beginner) == [:sliver]
  expect flaws(block(200, 13), :beginner).is_empty()
  expect flaws(block(200, 11), :practiced).is_empty()
  expect flaws(block(200, 1), :expert) == [:sliver]
}

test "a point may only taper so far" {
  // At 10 degrees, a circle of 10 mm stops 52 mm short of the tip, and one of 4 mm 21 mm short.
  wedge = polygon([(0, 0), (400, 35), (0, 70)])
  expect flaws(wedge, :beginner) == [:needle]
  expect flaws(wedge, :expert).is_empty()
}

test "a waist is found where it is" {
  tie = polygon([(0, 0), (100, 10), (200, 0), (200, 30), (100, 20), (0, 30)])
  [fault] =
    inspect(tie, Limits { skill: :beginner }).faults else panic("there isn't just one fault")
  expect fault.flaw == :waist and fault.place.distance(at(100.0, 15.0)) < 1.0
  expect flaws(tie, :practiced).is_empty()
}

test "a waist that the lead closes up leaves two lobes, which aren't taken for a hole" {
  tie = polygon([(0, 0), (100, 15), (200, 0), (200, 31), (100, 16), (0, 31)])
  expect inspect(tie, Limits { lead: :wide }).template.rings.size == 2
  expect flaws(tie, :expert) == [:waist]
}

test "an inward corner is one notch, unless it's very shallow" {
  expect flaws(polygon([(0, 0), (50, 80), (100, 0), (100, 150), (0, 150)]), :beginner) == [:notch]

  // This one turns by 22.6 degrees.
  shallow = polygon([(0, 0), (50, 10), (100, 0), (100, 80), (0, 80)])
  expect flaws(shallow, :beginner) == [:notch]
  expect flaws(shallow, :practiced).is_empty()
}

test "a gentle bite may only be so deep" {
  expect flaws(bitten(100.0, 65.0), :beginner).is_empty()
  expect flaws(bitten(100.0, 80.0), :beginner) == [:deep]
  expect flaws(bitten(100.0, 170.0), :beginner) == [:deep, :deep]
  expect flaws(bitten(100.0, 150.0), :expert).is_empty()
}

test "a shallow bite may only be so tight" {
  expect flaws(bitten(10.0, 60.0), :beginner) == [:tight]
  expect flaws(bitten(10.0, 60.0), :practiced).is_empty()
}

test "nobody can cut a hole, and anybody can cut a disc" {
  expect flaws(pierced(20.0), :expert).has(:hole)
  expect flaws(Shape { rings: [flatten(arc.circle(at(0.0, 0.0), 8.0))] }, :beginner).is_empty()
}

// The rest compares the verdicts with slow measurements of the template. Shapes that are too near a
// limit to call are let off.

type Radius = Int where 3 <= it <= 45

fn blob(radii: [Radius]) -> Shape {
  corners = [30, 8, 45] + radii.first_items(9).list()
  step = 2.0 * pi / F64(corners.size)
  Shape { rings: [List.filled_by(corners.size, i => polar(F64(corners[i]), step * F64(i)))] }
}

// A circle that fits may miss the grid's points by 0.8 mm.
fn expect_true_widths(found: Inspection, skill: Skill) {
  (grid, radius) = (Grid(found.template), F64(skill.min_width) / 2.0)
  (surely, perhaps) = (radius + 0.1, radius - 0.8)
  if found.has(:sliver) {
    expect not grid.fits(surely)
    return
  }

  expect grid.fits(perhaps)
  for fault in found.faults {
    if fault.flaw == :needle {
      expect not grid.fits_near(surely, fault.place, radius + 30.0)
    }
  }

  if not found.has(:waist) { expect grid.rolls(perhaps, surely) }
  if found.width_faults() > 0 { return }
  for corner in found.template.points() { expect grid.fits_near(perhaps, corner, radius + 31.0) }
}

test "a strip of any width gets the verdict that the slow measurements give" {
  skill = each(Skill.all)
  expect_true_widths(inspect(block(60, each(1..=14)), Limits { skill }), skill)
}

test "a circle of the least width can roll all through a piece that passes" (
  radii: List<Radius>,
  limits: Limits,
) {
  set_time_limit(120s)
  expect_true_widths(inspect(blob(radii), limits), limits.skill)
}

fn expect_true_curves(found: Inspection, skill: Skill) {
  allowance = (1.0 / F64(skill.min_radius)).to_degrees()
  excess = found.template.rings
      .map(
        ring => max(
          worst_stretch(ring, 0.0) - F64(skill.max_bay),
          worst_stretch(ring, allowance) - F64(skill.max_corner),
        )
      )
      .max()
    else return
  if excess.abs() > 0.1 {
    expect [Flaw.notch, :tight, :deep].any(flaw => found.has(flaw)) == (excess > 0.0)
  }
}

test "a piece has a fault in its curves just when some stretch is over a limit" (
  radius: u8,
  degrees: u8,
  start: u8,
  skill: Skill,
) {
  var outline = bitten(4.0 + F64(radius) / 2.0, 5.0 + F64(degrees) * 0.68)
  outline.rings[0].rotate_left(Int(start) % outline.rings[0].size)
  expect_true_curves(inspect(outline, Limits { skill }), skill)
}

fn expect_true_verdicts(design: Design) {
  for piece in Pattern(design).pieces {
    found = Inspection { outline: piece.outline, template: piece.template, faults: piece.faults }
    expect_true_widths(found, design.limits.skill)
    expect_true_curves(found, design.limits.skill)
  }
}

test "each piece of a drawn design gets the verdict that the slow measurements give" {
  set_time_limit(600s)
  expect_true_verdicts(drawn.from_seed(each(0..23)))
}

test "so does each piece of the examples" {
  set_time_limit(600s)
  limits = Limits { skill: each(Skill.all) }
  expect_true_verdicts(Design { ..each(Example.all).design(), limits })
}
