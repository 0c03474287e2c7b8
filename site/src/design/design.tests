import ../geometry/arc { flatten }
import ../geometry/point { at }
import ../geometry/shape { area_of, encloses }

test "every patch is a closed outline that runs clockwise" (frame: Frame, motif: Motif) {
  for patch in (Design { frame, motifs: [motif] }).motif_patches() {
    for i, arc in patch.outline {
      expect arc.to.distance(patch.outline[(i + 1) % patch.outline.size].from) < 1e-6
    }

    expect area_of(flatten(patch.outline)) > 0.0
  }
}

test "a flower's first petal points up, and is as long as its size says" {
  motif = Motif { kind: :flower, across: 75, size: 20, count: 5, rows: 2, point: 60 }
  patches = (Design { frame: Frame { width: 400 }, motifs: [motif] }).motif_patches()
  expect patches.size == 5 * 2 + 1
  expect encloses(flatten(patches[0].outline), at(100.0, -79.0))
  expect not encloses(flatten(patches[0].outline), at(100.0, -81.0))
}

test "a sunburst at full reach covers each corner of the window once" (frame: Frame, motif: Motif) {
  sun = Motif { ..motif, kind: :sunburst, reach: 100, point: 0 }
  patches = (Design { frame, motifs: [sun] }).motif_patches()

  // The nudge takes the corner off any line between two rays.
  corner = at(each(-0.5, 0.5) * frame.size().x, each(-0.5, 0.5) * frame.size().y) + at(0.0123, 0.0)
  expect patches.count(patch => encloses(flatten(patch.outline), corner)) == 1
}

test "a wide ray with a short point isn't turned inside out" {
  sun = Motif { kind: :sunburst, size: 30, count: 3, rows: 3, point: 1, reach: 10 }
  patches = (Design { motifs: [sun] }).motif_patches()
  expect patches.all(patch => area_of(flatten(patch.outline)) > 0.0)
}
