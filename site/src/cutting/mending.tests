import random
import ../design/design { Design }
import ../design/frame { Frame, Outline }
import ../design/gallery { Example }
import ../design/limits { Skill }
import ../design/motif { Motif, Turn }
import ../design/surprise
import ../fixtures/drawn
import ../fixtures/measures { expect_seams_to_part, expect_to_part }
import ../fixtures/windows { small_sun }
import ../geometry/middle
import ./pattern { Pattern }
import ./plain_search { is_cured, part_by_part }
import ./regions

fn alone(motif: Motif, skill: Skill, allows_crosscuts: Bool) -> Design {
  Design { motifs: [motif], limits: Limits { skill, allows_crosscuts } }
}

fn is_cured_by_its_lines(pattern: Pattern) -> Bool {
  pattern.flagged().is_empty() and pattern.mends.all(added => added.seam().style == :continuation)
}

test "a small sun's rays are carried on, as few as will do" {
  (skill, pieces, seams) = each((Skill.beginner, 31, 6), (Skill.practiced, 29, 4))
  pattern = Pattern(alone(small_sun, skill, each(false, true)))
  expect is_cured_by_its_lines(pattern)
  expect (pattern.pieces.size, pattern.mends.size) == (pieces, seams)
  expect pattern.seam_length() == 82 * seams
}

test "a sun's rays are carried on to the rim, where there's no border" {
  pattern = Pattern(Design {
    frame: Frame { border: 0 },
    motifs: [Motif { ..small_sun, size: 15, reach: 10 }],
    limits: Limits { skill: :beginner, lead: :wide, allows_crosscuts: each(true, false) },
  })

  expect is_cured_by_its_lines(pattern)
  expect pattern.seam_length() == 6 * 130
}

test "a small sun needs no crosscut, however many rays it has" {
  set_time_limit(120s)
  sun = Motif { ..small_sun, count: each(8..=24) }
  expect is_cured_by_its_lines(Pattern(alone(sun, each(Skill.all), each(true, false))))
}

fn expect_cures_are_found(design: Design) {
  kept = slivers.absorb(regions.of(design), design.limits).kept
  ends = seams.loose_ends(kept.map(checked => checked.region))
  outcome = mend(kept, Laying(kept), design.limits)
  for checked in kept {
    outline = checked.inspection.outline
    :least(least) = part_by_part(checked.inspection, ends, design.limits) else continue
    parts = outcome.panes.filter(pane => outline.has(middle.of(pane.inspection.template, 1.0)))
    inside = outcome.mends
      .map(added => added.seam())
      .filter(seam => { outline.has(seam.cut.path[0].halfway_to(seam.cut.path[1])) })

    expect not parts.is_empty() and parts.all(pane => is_cured(pane.inspection))
    expect parts.sum(pane => pane.inspection.faults.size) <= checked.inspection.needles()
    expect inside.all(seam => seam.style == :continuation)
    expect inside.sum(seam => seam.lead) <= least
  }
}

type Rays = Int where 3 <= it <= 12
type Middling = Int where 40 <= it <= 60

test "round any sun, what lines can cure is cured by them, with the least lead" (
  count: Rays,
  across: Middling,
  down: Middling,
  limits: Limits,
) {
  set_time_limit(300s)
  sun = Motif { ..small_sun, count, across, down, reach: 10 }
  expect_cures_are_found(Design { frame: Frame { border: 0 }, motifs: [sun], limits })
}

test "in any surprise, what lines can cure is cured by them, with the least lead" (
  seed: Int,
  limits: Limits,
) {
  set_time_limit(300s)
  expect_cures_are_found(Design { ..surprise.design(seed), limits })
}

// The petals are too deep for a beginner, and too few lines end on them.
const lone_flower = Motif { kind: :flower, size: 25, count: 8, point: 30, heart: 25 }

test "the search finishes within its limit for a sun, a beginner's flower and the examples" {
  set_time_limit(120s)
  skill = each(Skill.all)
  design = each(
    [alone(lone_flower, :beginner, true), alone(lone_flower, :beginner, false)]
      + List.filled_by(17, i => alone(Motif { ..small_sun, count: 8 + i }, skill, true))
      + Example.all.map(example => Design { ..example.design(), limits: Limits { skill } })
  )
  expect Pattern(design).mends.all(added => not added.is_cut_short)
}

test "a flower that lines can't cure still gets its crosscuts" {
  pattern = Pattern(alone(lone_flower, :beginner, true))
  expect pattern.flagged().is_empty()
  expect pattern.mends.any(added => added.seam().style == :crosscut)
}

test "a search that's cut short does no worse than one helpful seam after another" {
  (skill, one_by_one) = each((Skill.practiced, 838), (Skill.expert, 733))
  pattern = Pattern(alone(lone_flower, skill, true))
  expect pattern.mends[0].is_cut_short
  expect is_cured_by_its_lines(pattern) and pattern.seam_length() <= one_by_one
}

fn expect_honest_figures(design: Design) {
  mends = Pattern(design).mends
  for i, added in mends {
    rivals = added.rivals()
    expect rivals.are_too_many or rivals.found.all(rival => rival.lead >= added.split.lead)
    if added.role != :cure { continue }
    outline = added.problem.piece.outline
    inside = mends[i..]
      .map(later => later.seam())
      .filter(seam => { outline.has(seam.cut.path[0].halfway_to(seam.cut.path[1])) })

    expect inside.sum(seam => seam.lead) == added.split.lead

    // Nor is a shorter way known, and just left off the list.
    others =
      cures.rivals(added.problem.piece, added.problem.ends, design.limits, cures.max_rival_trials)
    expect (others else []).all(other => other.lead() >= added.split.lead)
  }
}

// Its lines cross in so many ways that the search is often cut short.
fn flower_on_plain_ground(seed: Int) -> Design {
  var rng = random.new(seed)
  flower = Motif {
    ..lone_flower,
    down: rng.between(40, 60),
    count: rng.between(5, 12),
    point: rng.between(10, 80),
    fullness: rng.between(50, 100),
  }

  Design { ..drawn.from_seed(seed), motifs: [flower] }
}

test "round any flower, no seam is beaten by a rival" {
  set_time_limit(600s)
  expect_honest_figures(flower_on_plain_ground(each(0..24)))
}

test "nor where the search finished, but had missed a shorter cure" {
  set_time_limit(300s)
  (outline, width, skill, size, count, point, fullness) = each(
    (Outline.octagon, 480, Skill.expert, 26, 14, 20, 54),
    (Outline.round, 490, Skill.practiced, 28, 14, 10, 53),
  )
  expect_honest_figures(Design {
    frame: Frame { outline, width, border: 0 },
    motifs: [Motif { ..lone_flower, size, count, point, fullness }],
    limits: Limits { skill, lead: :foil, allows_crosscuts: false },
  })
}

test "a curve that's over its limit by a rounding error doesn't get a seam of its own" {
  limits = Limits { skill: :beginner, lead: :foil, allows_crosscuts: false }
  expect_honest_figures(Design { ..surprise.design(1), limits })
}

test "a cure's seams add up to what it says, and no rival would have taken less" (
  seed: Int,
  limits: Limits,
) {
  set_time_limit(300s)
  expect_honest_figures(Design { ..surprise.design(seed), limits })
}

test "a surprise whose lines have to cross each other needs no crosscut for that" {
  design = Design { ..surprise.design(36), limits: Limits { skill: :beginner } }
  [first, ..] = Pattern(design).mends.filter(added => added.role == :crossing)
    else panic("no line crosses a seam")
  expect not first.is_cut_short and first.problem.piece.faults.size == 3
  expect_honest_figures(design)
}

test "a piece isn't flagged if a line can cure it by changing its bend at a crossing" {
  pattern = Pattern(drawn.from_seed(4))
  expect pattern.flagged().is_empty() and not has_crosscut(pattern.mends)
}

// A thin ring is only left on one ray if sharing it is no better, so this puts it there by hand.
fn mended_with_ring_on_one_ray(design: Design) -> Outcome {
  found = regions.of(design)
  edges = found[0].edges() + found[1].edges()
  keys = Set.of(edges.map(edge => edge.key()))
  ringed =
    regions.enclosed_by(edges.filter(edge => not keys.has(edge.reverse_key())), found[1].glass)
  kept = slivers.absorb(ringed + found[2..], design.limits).kept
  outcome = mend(kept, Laying(kept), design.limits)
  expect_to_part(outcome.mends, outcome.panes.map(pane => pane.inspection.outline))
  outcome
}

test "the ground round a flower is parted, though that cures none of it" {
  pattern = Pattern(alone(lone_flower, :beginner, false))
  expect_seams_to_part(pattern)
  expect pattern.pieces.all(piece => not piece.flaws().has(:hole))
}

test "a ring that can't be parted stays whole, and is flagged as a hole" {
  // No line runs out from these round petals, and there's no border to send one in.
  flower = Motif { kind: :flower, across: 40, size: 10, count: 3, fullness: 100 }
  pattern = Pattern(Design { ..alone(flower, :beginner, false), frame: Frame { border: 0 } })
  expect pattern.mends.is_empty()
  expect pattern.pieces.count(piece => piece.flaws().has(:hole)) == 1
}

test "a ring that's thinner than the lead isn't passed for having a slit in it" {
  // The rays end 0.8 mm short of the rim.
  design = Design {
    frame: Frame { width: 250, border: 0 },
    motifs: [Motif { kind: :sunburst, size: 40, count: 8, turn: 1, reach: 25 }],
    limits: Limits { lead: :wide, allows_crosscuts: each(false, true) },
  }

  holes = mended_with_ring_on_one_ray(design).panes.count(pane => pane.inspection.has(:hole))
  expect holes == (if design.limits.allows_crosscuts { 0 } else { 1 })
  expect Pattern(design).flagged().is_empty()
}

type Small = Int where 4 <= it <= 18

test "every seam has a different piece on each side" (
  frame: Frame,
  motifs: [(Motif, Middling, Small); 2],
  is_alone: Bool,
  limits: Limits,
) {
  set_time_limit(300s)

  // Small motifs that are well inside the frame leave holes in the ground.
  islands = motifs.map(((motif, down, size)) => Motif { ..motif, down, size, reach: 10 })
  placed: List<Motif> = if is_alone {
    [Motif { ..islands[0], across: 50 }]
  } else {
    [Motif { ..islands[0], across: 30 }, Motif { ..islands[1], across: 70 }]
  }

  expect_seams_to_part(Pattern(Design { frame, motifs: placed, limits }))
}

// With these widths, the rays end from 0.1 to 3 mm short of the border.
type Tight = Int where 520 <= it <= 605

test "so does every seam in a ring that's hardly there" (
  width: Tight,
  count: Rays,
  turn: Turn,
  limits: Limits,
) {
  set_time_limit(900s)
  sun = Motif { ..small_sun, size: 43, reach: 13, count, turn }
  design = Design { frame: Frame { width, border: 15 }, motifs: [sun], limits }
  expect_seams_to_part(Pattern(design))
  _ = mended_with_ring_on_one_ray(design)
}

test "a crowded design's seams part its pieces too, and add up to what they say" {
  set_time_limit(600s)
  design = drawn.from_seed(each(0..8))
  expect_seams_to_part(Pattern(design))
  expect_honest_figures(design)
}

test "a narrow band of ground that lines can cure isn't absorbed" {
  // The rays end 12 mm short of the border.
  pattern = Pattern(alone(Motif { ..small_sun, size: 38, reach: 10 }, :beginner, each(false, true)))
  expect is_cured_by_its_lines(pattern) and pattern.slivers.is_empty()
  expect (pattern.pieces.size, pattern.seam_length()) == (31, 6 * 12)
}

type Large = Int where 40 <= it <= 46

test "nothing is absorbed that the lines round it could have cured" (
  count: Rays,
  size: Large,
  limits: Limits,
) {
  set_time_limit(300s)
  sun = Motif { ..small_sun, count, size, reach: 10 }
  absorbed =
    slivers.absorb(regions.of(Design { frame: Frame { border: 0 }, motifs: [sun] }), limits)
  ends = seams.loose_ends(absorbed.kept.map(checked => checked.region))
  for outline in absorbed.slivers {
    // A small piece with a thin tip is too narrow, and so is a sliver whatever lines could do.
    piece = inspect(outline, limits)
    expect piece.has(:needle) or part_by_part(piece, ends, limits) is not :least(_)
  }
}

test "switching crosscuts on adds none, where absorbing a piece does without them" {
  // Each ray is 13 mm deep and curves 90 degrees, and no line ends on it.
  design = Design {
    frame: Frame { border: 0 },
    motifs: [Motif { kind: :sunburst, size: 47, count: 4 }],
    limits: Limits { skill: :beginner, allows_crosscuts: each(false, true) },
  }

  expect is_cured_by_its_lines(Pattern(design))
}
