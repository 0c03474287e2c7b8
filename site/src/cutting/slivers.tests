import ../design/design { Design }
import ../design/frame { Frame }
import ../design/glass { Glass }
import ../design/motif { Motif }
import ../geometry/arc { line }
import ../geometry/samples { ring }
import ../geometry/shape { edges_of }

const bare = Frame { outline: :panel, width: 400, tallness: 100, border: 0 }

test "a flower's heart is absorbed for a beginner, and kept for an expert" {
  // The heart is 8 mm across.
  found = regions.of(Design { frame: bare, motifs: [Motif { kind: :flower, count: 5, heart: 4 }] })
  for_beginner = absorb(found, Limits { skill: :beginner })
  expect for_beginner.kept.size == 6 and for_beginner.slivers.size == 1
  expect for_beginner.kept.all(kept => kept.region.glass != :gold)
  expect absorb(found, Limits { skill: :expert }).kept.size == 7
}

fn blocks(boxes: [(Glass, [(Int, Int)])]) -> List<Region> {
  outlines =
    boxes.map(((_, corners)) => edges_of(ring(corners)).map(edge => line(edge.from, edge.to)))
  rims = mesh.of(outlines)
  List.filled_by(boxes.size, i => Region { rings: [rims[i]], glass: boxes[i].0 })
}

test "a sliver goes to the neighbor that it leaves easiest to cut, though it touches another more" {
  // The gold would give the ruby a notch, and only moves the one that the teal has.
  outcome = absorb(
    blocks([
      (:ruby, [(0, 0), (100, 0), (100, 50), (0, 50)]),
      (:gold, [(0, 50), (20, 50), (20, 55), (0, 55)]),
      (:teal, [(20, 50), (100, 50), (100, 55), (100, 90), (10, 90), (10, 55), (20, 55)]),
    ]),
    Limits {},
  )
  expect outcome.kept.map(kept => (kept.region.glass, kept.inspection.outline.area()))
    == [(Glass.ruby, 5000.0), (Glass.teal, 3650.0)]
}

test "no sliver is left, and no glass is lost" (
  frame: Frame,
  back: Motif,
  front: Motif,
  limits: Limits,
) {
  set_time_limit(120s)
  found = regions.of(Design { frame, motifs: [back, front] })
  kept = absorb(found, limits).kept
  expect kept.all(each => not each.inspection.has(:sliver))
  window = found.sum(region => region.shape().area())
  expect kept.sum(each => each.inspection.outline.area()).is_near(window, window / 1000.0)
}

test "a small piece is absorbed if it has a notch that no seam fits" {
  found = blocks([
    (:ruby, [(0, 0), (100, 0), (100, 50), (14, 50), (14, 42), (8, 42), (8, 36), (0, 36)]),
    (:gold, [(0, 36), (8, 36), (8, 42), (14, 42), (14, 50), (0, 50)]),
  ])
  expect inspect(found[1].shape(), Limits {}).faults.map(fault => fault.flaw) == [:notch]
  expect absorb(found, Limits {}).kept.map(kept => kept.inspection.outline.area()) == [5000.0]
}
