import ../design/frame { Frame }
import ../design/motif { Motif }
import ../geometry/arc { flatten }

const bare = Frame { outline: :panel, width: 400, tallness: 100, border: 0 }

test "a flower by itself leaves a hole in the ground" {
  regions = of(Design { frame: bare, motifs: [Motif { kind: :flower, count: 6, point: 60 }] })
  expect regions.map(region => region.glass.name).join(" ")
    == "sky rose rose rose rose rose rose gold"
  expect regions.map(region => region.rings.size) == [2, 1, 1, 1, 1, 1, 1, 1]
  expect regions[7].shape().area().is_near(1256.6, 4.0)
}

test "a motif hides what's behind it, and the frame cuts it off" {
  sun = Motif { kind: :sunburst, across: 0, down: 0, count: 12, turn: 15 }
  flower = Motif { kind: :flower, across: 0, down: 0, size: 10 }
  regions = of(Design { frame: bare, motifs: [flower, sun] })

  // A quarter of the sun shows, which is three rays and part of its disc.
  expect regions.size == 4
  expect regions[3].shape().area().is_near(7854.0, 5.0)
}

test "a motif laid exactly on its twin adds nothing" (motif: Motif) {
  once = of(Design { frame: bare, motifs: [motif] })
  expect of(Design { frame: bare, motifs: [motif, motif] }).size == once.size
}

test "the regions add up to the window, and no edge has glass on one side twice" (
  frame: Frame,
  back: Motif,
  front: Motif,
) {
  regions = of(Design { frame, motifs: [back, front] })
  window = area_of(flatten(frame.edge()))
  expect regions.sum(region => region.shape().area()).is_near(window, window / 1000.0)
  keys = regions.flat_map(region => region.edges()).map(edge => edge.key())
  expect Set.of(keys).size == keys.size
}
