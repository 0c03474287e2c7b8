// Tips that touch the edge of another piece, and go no further.
import ../design/design { Design }
import ../design/frame { Frame }
import ../design/limits { Limits }
import ../design/motif { Count, Motif, Percent, Turn }
import ../fixtures/measures { figures }
import ../fixtures/windows { at_skill, new_flower, new_sun }
import ./inspection { Inspection, inspect }
import ./pattern { Pattern }
import ./regions

fn flower_in_sun(disc: Int, flower: Int, petals: Int = 6) -> Design {
  Design {
    motifs: [Motif { ..new_sun, size: disc }, Motif { ..new_flower, size: flower, count: petals }],
  }
}

test "a flower that just fills a sun's disc gets no ray split, but one that stands out does" {
  expect figures(flower_in_sun(20, 20)) == "37 pieces, 0 flagged, 0 mine, 0 added, 5.87 m"
  expect figures(flower_in_sun(12, 12)) == "37 pieces, 0 flagged, 0 mine, 0 added, 5.67 m"
  expect figures(flower_in_sun(20, 22)) == "43 pieces, 0 flagged, 0 mine, 6 added, 5.96 m"
}

test "nor does it get a beginner's rays flagged" {
  pattern = Pattern(at_skill(flower_in_sun(12, 12, petals: 7), :beginner))
  rays = pattern.pieces.filter(piece => piece.glass is :amber | :cream)
  expect rays.size == 12 and rays.all(ray => not ray.is_flagged())
}

// Each ray as the page finds it, before any seam. Amber and cream are only used for rays.
fn rays_of(design: Design) -> List<Inspection> {
  regions.of(design)
    .filter(region => region.glass is :amber | :cream)
    .map(region => inspect(region.shape(), design.limits))
}

type Middling = Int where 4 <= it <= 24

// A petal that's any blunter has a cleft, and stands out on either side of that.
type Pointed = Int where 40 <= it <= 100

test "any flower that just fills a disc leaves each ray its shape and its verdict" (
  size: Middling,
  counts: (Count, Count),
  turn: Turn,
  petal: (Pointed, Percent),
  limits: Limits,
) {
  set_time_limit(120s)
  sun = Motif { ..new_sun, size, count: counts.0 }
  flower = Motif { ..new_flower, size, count: counts.1, turn, point: petal.0, fullness: petal.1 }
  alone = rays_of(Design { motifs: [sun], limits })
  filled = rays_of(Design { motifs: [sun, flower], limits })
  expect filled.size == alone.size

  // Each of five rays wraps so nearly a beginner's 70 degrees that it may be judged either way.
  is_borderline = sun.count == 5 and limits.skill == :beginner
  for i, ray in filled {
    expect not ray.has(:notch)
    expect ray.faults.is_empty() == alone[i].faults.is_empty() or is_borderline
    expect ray.outline.points().all(corner => alone[i].outline.clearance(corner) < 0.1)
  }
}

test "a tip that touches a disc from outside parts the ray there, and leaves it no notch or waist" (
  size: Middling,
  turn: Turn,
  limits: Limits,
) {
  set_time_limit(120s)

  // They meet in the middle of the window.
  sun = Motif { ..new_sun, across: 50 - size, size, count: 5, turn }
  flower = Motif { ..new_flower, across: 70, turn: -90 }
  design = Design { frame: Frame { border: 0 }, motifs: [sun, flower], limits }

  // A curve that's too tight is called a notch if it's found at a short edge.
  is_really_tight = sun.radius(design.frame) < F64(limits.skill.min_radius)
  for fault in rays_of(design).flat_map(ray => ray.faults) {
    if fault.place.length() > 3.0 { continue }
    expect fault.flaw != :waist and (fault.flaw != :notch or is_really_tight)
  }
}
