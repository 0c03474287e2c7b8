import ../design/frame { Frame }
import ../design/motif { Motif }
import ../fixtures/shapes { block, pierced, polygon, ring }
import ../fixtures/windows { square }
import ../geometry/arc { flatten }

test "a flower by itself leaves a hole in the ground" {
  regions = of(Design { ..square, motifs: [Motif { kind: :flower, count: 6, point: 60 }] })
  expect regions.map(region => region.glass.name).join(" ")
    == "sky rose rose rose rose rose rose gold"
  expect regions.map(region => region.rings.size) == [2, 1, 1, 1, 1, 1, 1, 1]
  expect regions[7].shape().area().is_near(1256.6, 4.0)
}

test "a motif hides what's behind it, and the frame cuts it off" {
  sun = Motif { kind: :sunburst, across: 0, down: 0, count: 12, turn: 15 }
  flower = Motif { kind: :flower, across: 0, down: 0, size: 10 }
  regions = of(Design { ..square, motifs: [flower, sun] })

  // A quarter of the sun shows, which is three rays and part of its disc.
  expect regions.size == 4
  expect regions[3].shape().area().is_near(7854.0, 5.0)
}

test "a motif laid exactly on its twin adds nothing" (motif: Motif) {
  once = of(Design { ..square, motifs: [motif] })
  expect of(Design { ..square, motifs: [motif, motif] }).size == once.size
}

test "the regions add up to the window, and no edge has glass on one side twice" (
  frame: Frame,
  back: Motif,
  front: Motif,
) {
  regions = of(Design { frame, motifs: [back, front] })
  window = area_of(flatten(frame.edge()))
  expect regions.sum(region => region.shape().area()).is_near(window, window / 1000.0)
  keys = regions.flat_map(region => region.edges()).map(edge => edge.key())
  expect Set.of(keys).size == keys.size
}

// Each part's area to the nearest square millimeter, and its number of corners.
fn measured(parts: [Shape]) -> List<(Int, Int)> {
  parts.map(part => (part.area().round().to_int_clamped(), part.points().size))
}

test "a fence keeps all of a shape, some or none, even where they share a side" {
  (left, expected): (Int, List<(Int, Int)>) =
    each((-5, [(1000, 4)]), (0, [(1000, 4)]), (20, [(600, 4)]), (50, []), (60, []))
  fence = ring([(left, 0), (100, 0), (100, 100), (left, 100)])
  expect measured(parts_within(block(50, 20), fence)) == expected
}

test "a fence across the foot of a U leaves its two arms" {
  cup = polygon([(0, 0), (10, 0), (10, 40), (30, 40), (30, 0), (50, 0), (50, 50), (0, 50)])
  expect measured(parts_within(cup, block(50, 30).rings[0])) == [(300, 4), (600, 4)]
  expect measured(parts_within(cup, block(50, 41).rings[0])) == [(1250, 8)]
}

test "a hole stays a hole, unless the fence runs through it" {
  (height, rings, area) = each((80, 2, 8000.0 - 1256.6), (50, 1, 5000.0 - 628.3))
  [part] = parts_within(pierced(20.0), block(100, height).rings[0]) else panic("it isn't one part")
  expect part.rings.size == rings and part.area().is_near(area, 4.0)
}
