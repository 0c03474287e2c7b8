import ../design/design { Design }
import ../design/frame { Frame }
import ../design/glass { Glass }
import ../design/motif { Curl, Motif, Turn }
import ../geometry/arc { line }
import ../geometry/samples { ring }
import ../geometry/shape { edges_of }

const bare = Frame { outline: :panel, width: 400, tallness: 100, border: 0 }

test "a flower's heart is absorbed for a beginner, and kept for an expert" {
  // The heart is 8 mm across.
  found = regions.of(Design { frame: bare, motifs: [Motif { kind: :flower, count: 5, heart: 4 }] })
  for_beginner = absorb(found, Limits { skill: :beginner })
  expect for_beginner.kept.size == 6 and for_beginner.slivers.size == 1
  expect for_beginner.kept.all(kept => kept.region.glass != :gold)
  expect absorb(found, Limits { skill: :expert }).kept.size == 7
}

fn blocks(boxes: [(Glass, [(Int, Int)])]) -> List<Region> {
  outlines =
    boxes.map(((_, corners)) => edges_of(ring(corners)).map(edge => line(edge.from, edge.to)))
  rims = mesh.of(outlines)
  List.filled_by(boxes.size, i => Region { rings: [rims[i]], glass: boxes[i].0 })
}

test "a sliver goes to the neighbor that it leaves easiest to cut, though it touches another more" {
  // The gold would give the ruby a notch, and only moves the one that the teal has.
  outcome = absorb(
    blocks([
      (:ruby, [(0, 0), (100, 0), (100, 50), (0, 50)]),
      (:gold, [(0, 50), (20, 50), (20, 55), (0, 55)]),
      (:teal, [(20, 50), (100, 50), (100, 55), (100, 90), (10, 90), (10, 55), (20, 55)]),
    ]),
    Limits {},
  )
  expect outcome.kept.map(kept => (kept.region.glass, kept.inspection.outline.area()))
    == [(Glass.ruby, 5000.0), (Glass.teal, 3650.0)]
}

test "no sliver is left, and no glass is lost" (
  frame: Frame,
  back: Motif,
  front: Motif,
  limits: Limits,
) {
  set_time_limit(120s)
  found = regions.of(Design { frame, motifs: [back, front] })
  kept = absorb(found, limits).kept
  expect kept.all(each => not each.inspection.has(:sliver))
  window = found.sum(region => region.shape().area())
  expect kept.sum(each => each.inspection.outline.area()).is_near(window, window / 1000.0)
}

test "a small piece is absorbed if it has a notch that no seam fits" {
  found = blocks([
    (:ruby, [(0, 0), (100, 0), (100, 50), (14, 50), (14, 42), (8, 42), (8, 36), (0, 36)]),
    (:gold, [(0, 36), (8, 36), (8, 42), (14, 42), (14, 50), (0, 50)]),
  ])
  expect inspect(found[1].shape(), Limits {}).faults.map(fault => fault.flaw) == [:notch]
  expect absorb(found, Limits {}).kept.map(kept => kept.inspection.outline.area()) == [5000.0]
}

type Rays = Int where 3 <= it <= 24
type Nudge = Int where 49 <= it <= 51

test "a sun that only just falls short of the rim is as easy to cut as one that reaches it" (
  count: Rays,
  turn: Turn,
  across: Nudge,
  curl: Curl,
  has_border: Bool,
  is_further: Bool,
  limits: Limits,
) {
  set_time_limit(300s)

  // The rays end about 2 or 4 mm short. A nudge moves the sun 4.5 mm, which leaves a crescent.
  frame = Frame { border: if has_border { 25 } else { 0 } }
  reach = (if has_border { 38 } else { 49 }) - Int(is_further)
  sun = Motif { kind: :sunburst, size: 25, count, turn, across, reach, curl: curl / 4 }
  short = absorb(regions.of(Design { frame, motifs: [sun] }), limits).kept
  long = absorb(regions.of(Design { frame, motifs: [Motif { ..sun, reach: 52 }] }), limits).kept
  expect short.map(kept => kept.region.glass) == long.map(kept => kept.region.glass)
  for i, kept in short {
    expect kept.inspection.faults.size == long[i].inspection.faults.size
    expect kept.region.shape().area().is_near(long[i].region.shape().area(), 30.0)
  }
}
