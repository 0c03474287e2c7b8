import ../design/design { Design }
import ../design/frame { Frame }
import ../design/glass { Glass }
import ../design/motif { Curl, Motif, Turn }
import ../fixtures/drawn
import ../fixtures/shapes { ring }
import ../fixtures/windows { square }
import ../geometry/arc { line }
import ../geometry/point { Point }
import ../geometry/shape { edges_of }

test "a flower's heart is absorbed for a beginner, and kept for an expert" {
  // The heart is 8 mm across.
  found = regions.of(Design { ..square, motifs: [Motif { kind: :flower, count: 5, heart: 4 }] })
  for_beginner = absorb(found, Limits { skill: :beginner })
  expect for_beginner.kept.size == 6 and for_beginner.slivers.size == 1
  expect for_beginner.kept.all(kept => kept.region.glass != :gold)
  expect absorb(found, Limits { skill: :expert }).kept.size == 7
}

fn blocks(boxes: [(Glass, [(Int, Int)])]) -> List<Region> {
  outlines =
    boxes.map(((_, corners)) => edges_of(ring(corners)).map(edge => line(edge.from, edge.to)))
  rims = mesh.of(outlines)
  List.filled_by(boxes.size, i => Region { rings: [rims[i]], glass: boxes[i].0 })
}

test "a sliver goes to the neighbor that it leaves easiest to cut, though it touches another more" {
  // The gold would give the ruby a notch, and only moves the one that the teal has.
  outcome = absorb(
    blocks([
      (:ruby, [(0, 0), (100, 0), (100, 50), (0, 50)]),
      (:gold, [(0, 50), (20, 50), (20, 55), (0, 55)]),
      (:teal, [(20, 50), (100, 50), (100, 55), (100, 90), (10, 90), (10, 55), (20, 55)]),
    ]),
    Limits {},
  )
  expect outcome.kept.map(kept => (kept.region.glass, kept.inspection.outline.area()))
    == [(Glass.ruby, 5000.0), (Glass.teal, 3650.0)]
}

test "no sliver is left, and no glass is lost" (
  frame: Frame,
  back: Motif,
  front: Motif,
  limits: Limits,
) {
  set_time_limit(120s)
  found = regions.of(Design { frame, motifs: [back, front] })
  kept = absorb(found, limits).kept
  expect kept.all(each => not each.inspection.has(:sliver))
  window = found.sum(region => region.shape().area())
  expect kept.sum(each => each.inspection.outline.area()).is_near(window, window / 1000.0)
}

test "a small piece is absorbed if it has a notch that no seam fits" {
  found = blocks([
    (:ruby, [(0, 0), (100, 0), (100, 50), (14, 50), (14, 42), (8, 42), (8, 36), (0, 36)]),
    (:gold, [(0, 36), (8, 36), (8, 42), (14, 42), (14, 50), (0, 50)]),
  ])
  expect inspect(found[1].shape(), Limits {}).faults.map(fault => fault.flaw) == [:notch]
  expect absorb(found, Limits {}).kept.map(kept => kept.inspection.outline.area()) == [5000.0]
}

type Rays = Int where 3 <= it <= 24
type Nudge = Int where 49 <= it <= 51

test "a sun that only just falls short of the rim is as easy to cut as one that reaches it" (
  count: Rays,
  turn: Turn,
  across: Nudge,
  curl: Curl,
  has_border: Bool,
  is_further: Bool,
  limits: Limits,
) {
  set_time_limit(300s)

  // The rays end about 2 or 4 mm short. A nudge moves the sun 4.5 mm, which leaves a crescent.
  frame = Frame { border: if has_border { 25 } else { 0 } }
  reach = (if has_border { 38 } else { 49 }) - Int(is_further)
  sun = Motif { kind: :sunburst, size: 25, count, turn, across, reach, curl: curl / 4 }
  short = absorb(regions.of(Design { frame, motifs: [sun] }), limits).kept
  long = absorb(regions.of(Design { frame, motifs: [Motif { ..sun, reach: 52 }] }), limits).kept
  expect short.map(kept => kept.region.glass) == long.map(kept => kept.region.glass)
  for i, kept in short {
    expect kept.inspection.faults.size == long[i].inspection.faults.size

    // Reach changes a curl, and off center that changes a ray's area.
    if sun.curl != 0 and across != 50 { continue }
    expect kept.region.shape().area().is_near(long[i].region.shape().area(), 30.0)
  }
}

// A strip 3 mm deep, between two rows of blocks whose joints don't line up.
fn strip_between_rows() -> List<Region> {
  blocks([
    (:ruby, [(0, 0), (100, 0), (100, 50), (0, 50)]),
    (:rose, [(100, 0), (200, 0), (200, 50), (100, 50)]),
    (:gold, [(0, 50), (200, 50), (200, 53), (0, 53)]),
    (:teal, [(0, 53), (60, 53), (60, 103), (0, 103)]),
    (:lime, [(60, 53), (200, 53), (200, 103), (60, 103)]),
  ])
}

test "if either side could share a sliver, it isn't the border that does" {
  var found = strip_between_rows()
  (border, areas) =
    each(([0, 1], [5000.0, 5000.0, 3180.0, 7420.0]), ([3, 4], [5300.0, 5300.0, 3000.0, 7000.0]))
  for i in border { found[i].surface = :border }
  outcome = absorb(found, Limits {})
  expect outcome.kept.map(kept => kept.inspection.outline.area()) == areas
  expect outcome.slivers.map(sliver => sliver.area()) == [600.0]
}

test "otherwise it's the side with the longer edge" {
  // The strip's upper edge is 200 mm long, and its lower one 194 mm.
  outcome = absorb(
    blocks([
      (:teal, [(3, 53), (60, 53), (60, 103), (53, 103)]),
      (:lime, [(60, 53), (197, 53), (147, 103), (60, 103)]),
      (:gold, [(0, 50), (200, 50), (197, 53), (3, 53)]),
      (:ruby, [(0, 0), (100, 0), (100, 50), (0, 50)]),
      (:rose, [(100, 0), (200, 0), (200, 50), (100, 50)]),
    ]),
    Limits {},
  )
  expect outcome.kept[2..].map(kept => kept.inspection.outline.area()) == [5295.5, 5295.5]
}

test "a piece keeps its glass, even if its share is the larger" {
  // Each block is 12 mm wide and 8 mm deep, and the strip is 9 mm deep.
  found = blocks([
    (:gold, [(0, 8), (24, 8), (24, 17), (0, 17)]),
    (:ruby, [(0, 0), (12, 0), (12, 8), (0, 8)]),
    (:teal, [(12, 0), (24, 0), (24, 8), (12, 8)]),
  ])
  var board = Board(found, Limits { skill: :beginner })
  expect board.give_away(0)?.sorted() == [1, 2]
  expect (board.at(1).region.glass, board.at(2).region.glass) == (Glass.ruby, Glass.teal)
}

test "a heart that's shared leaves its petals meeting in the middle" {
  count = each(5, 6, 7)
  flower = Motif { kind: :flower, count, point: 60, heart: 4 }
  kept = absorb(regions.of(Design { ..square, motifs: [flower] }), Limits { skill: :beginner }).kept
  petals = kept[1..].map(petal => petal.inspection)
  expect petals.size == count and petals.all(petal => petal.faults.is_empty())
  expect petals.all(petal => petal.outline.clearance(Point {}) < 0.1)
}

// The first five had a line that ran outside a hairline sliver, and the last one that landed on a
// neighbor's corner.
test "the regions still fit edge to edge once slivers are shared" {
  set_time_limit(300s)
  design = drawn.from_seed(each([22, 55, 165, 238, 363, 2387] + List.filled_by(16, seed => seed)))
  found = regions.of(design)
  kept = absorb(found, design.limits).kept.map(checked => checked.region)
  expect rim_length(kept).is_near(rim_length(found), 0.01)
  keys = kept.flat_map(region => region.edges()).map(edge => edge.key())
  expect Set.of(keys).size == keys.size
}

// The length of the edges that have glass on one side only.
fn rim_length(all: [Region]) -> F64 {
  edges = all.flat_map(region => region.edges())
  keys = Set.of(edges.map(edge => edge.key()))
  edges.filter(edge => not keys.has(edge.reverse_key())).sum(edge => edge.segment().length())
}
