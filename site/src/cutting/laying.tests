import ../design/design { Design }
import ../design/glass { Glass }
import ../design/motif { Motif }
import ../design/own_seam { Anchor, OwnSeam }
import ../fixtures/drawn
import ../fixtures/measures { figures }
import ../fixtures/windows { at_skill, square, twelve_petals, with_seam, with_spokes }
import ../geometry/point { at, polar }
import ./pattern { Pattern }
import ./regions

fn reasons(design: Design) -> List<Idleness> {
  Pattern(design).lays.filter_map(lay => if lay.fate is :idle(reason) { reason } else { none })
}

test "with no seams of hers, the page starts from just what absorbing the slivers left" {
  // A sliver is shared here, which gives its neighbors corners that their outlines haven't.
  design = drawn.from_seed(11)
  kept = slivers.absorb(regions.of(design), design.limits).kept
  expect Laying(kept).after([], []).areas.map(area => area.outline)
    == kept.map(checked => checked.inspection.outline)
}

test "a seam runs to the rim, or to an earlier seam" {
  one = with_seam(square, (100.0, 200.0), 90.0)
  expect figures(one) == "2 pieces, 0 flagged, 1 mine, 0 added, 2.00 m"
  for piece in Pattern(one).pieces {
    expect piece.template().bounds().size().distance(at(398.5, 198.5)) < 0.001
  }

  two = with_seam(one, (200.0, 50.0), 0.0)
  expect figures(two) == "3 pieces, 0 flagged, 2 mine, 0 added, 2.20 m"
  expect figures(Design { ..two, seams: two.seams[1..].list() })
    == "2 pieces, 0 flagged, 1 mine, 0 added, 2.00 m"
}

test "a seam whose spot is on an earlier one only runs forward" {
  level = with_seam(square, (100.0, 100.0), 90.0)
  expect figures(with_seam(level, (200.0, 100.0), 0.0)).ends_with("2.10 m")
  expect figures(with_seam(level, (200.0, 100.0), 180.0)).ends_with("2.30 m")
}

test "a sliver that a seam makes is flagged, and never absorbed" {
  strip = with_seam(square, (100.0, 8.0), 90.0)
  pattern = Pattern(strip)
  expect pattern.pieces.map(piece => piece.flaws()) == [[:sliver], []]
    and pattern.slivers.is_empty()
  expect figures(at_skill(strip, :expert)).starts_with("2 pieces, 0 flagged")
}

test "the page cures what a bent seam leaves, and leaves that seam where it was" {
  arch = with_seam(square, (200.0, 300.0), 90.0, bend: 0.01)
  strict = at_skill(arch, :practiced, allows_crosscuts: false)
  expect figures(strict) == "2 pieces, 1 flagged, 1 mine, 0 added, 1.91 m"
  expect Pattern(strict).pieces.map(piece => piece.flaws()) == [[:deep], []]
  expect Pattern(arch).flagged().is_empty() and Pattern(arch).pieces.size > 2
  expect Pattern(arch).own_paths() == Pattern(strict).own_paths()
}

test "the page may carry either end of a seam on" {
  arch = with_seam(square, (200.0, 300.0), 90.0, bend: 0.01)
  both = with_seam(arch, (200.0, 350.0), each(0.0, 180.0))
  [added] = Pattern(both).mends else panic("one seam would do")
  expect added.seam().style == :continuation and added.seam().lead == 300
}

test "an idle seam cuts nothing, and says why" {
  (design, reason) = each(
    (with_seam(square, (200.0, 100.0), 90.0, bend: 0.01), Idleness.no_lead),
    (with_seam(square, (200.0, 0.0), 0.0), Idleness.no_lead),
    (with_seam(square, (100.0, 0.0), 90.0), Idleness.along_line),
    (with_seam(square, (-5.0, 100.0), 90.0), Idleness.off_surface),
    (with_seam(twelve_petals, (200.0, 30.0), 90.0, surface: :motif(0)), Idleness.off_surface),
    (with_seam(twelve_petals, (200.0, 130.0), 90.0, surface: :gone), Idleness.off_surface),
    (with_seam(twelve_petals, (200.0, 100.0), 180.0), Idleness.heads_away),
    (with_seam(twelve_petals, (200.0, 25.0), 90.0, bend: 1.0 / 175.0), Idleness.along_line),
  )
  expect reasons(design) == [reason]
  expect Pattern(design).pieces == Pattern(Design { ..design, seams: [] }).pieces
}

test "both sides of a seam keep their glass, on the border or on a motif" {
  (down, surface, glass) = each((10.0, Surface.border, Glass.cobalt), (200.0, :motif(0), :gold))
  (before, after) = (
    Pattern(twelve_petals),
    Pattern(with_seam(twelve_petals, (215.0, down), 0.0, surface: surface)),
  )
  expect after.pieces.count(piece => piece.glass == glass)
    == before.pieces.count(piece => piece.glass == glass) + 1
}

test "a repeated seam follows its flower's size, petals and turn" {
  flower = twelve_petals.motifs[0]
  (changed, expected) = each(
    (flower, "37 pieces, 0 flagged, 12 mine, 0 added, 5.17 m"),
    (Motif { ..flower, size: 30 }, "37 pieces, 0 flagged, 12 mine, 0 added, 5.25 m"),
    (Motif { ..flower, count: 10 }, "33 pieces, 0 flagged, 10 mine, 0 added, 4.86 m"),
    (Motif { ..flower, count: 10, turn: 7 }, "33 pieces, 0 flagged, 10 mine, 0 added, 4.86 m"),
  )
  expect figures(with_spokes(changed)) == expected
  for i, path in Pattern(with_spokes(changed)).own_paths() {
    tip = polar(4.0 * F64(changed.size), changed.angle() + changed.step() * F64(i))
    expect path[0].distance(tip) < 0.1
  }
}

test "seams whose spots have grown onto the border are idle, and change nothing" {
  grown = with_spokes(Motif { ..twelve_petals.motifs[0], size: 45 })
  expect reasons(grown) == List.filled(12, Idleness.off_surface)
  expect Pattern(grown).pieces == Pattern(Design { ..grown, seams: [] }).pieces
}

test "each repeat is judged alone" {
  low = with_spokes(Motif { ..twelve_petals.motifs[0], down: 75 })

  // The tips that are within 58° of straight down are beyond the ground.
  expect Pattern(low).lays.filter(lay => lay.path() is none).map(lay => lay.stroke.repeat)
    == [5, 6, 7]
}

// No line runs out from these round petals, and there's no border to send one in.
fn island() -> Design {
  flower = Motif { kind: :flower, size: 10, count: 3, fullness: 100 }
  Design { ..at_skill(square, :beginner, allows_crosscuts: false), motifs: [flower] }
}

test "a seam that only opens a ring is idle, until a seam of hers or the page's parts it" {
  opened = with_seam(island(), (200.0, 50.0), 0.0)
  expect reasons(opened) == [:one_piece] and Pattern(opened).pieces == Pattern(island()).pieces
  expect reasons(with_seam(opened, (200.0, 350.0), 0.0)).is_empty()
  expect reasons(at_skill(opened, :beginner)).is_empty()
}

test "a seam that's only parted for some of its length is idle too, and then stops no other" {
  crossed = with_seam(with_seam(island(), (200.0, 50.0), 0.0), (100.0, 50.0), 90.0)
  expect reasons(crossed) == [:one_piece]
  expect Pattern(crossed).own_paths().map(path => shape.length_of(path).round()) == [400.0]
}
