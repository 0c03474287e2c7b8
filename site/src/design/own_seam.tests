import codec
import json
import ../fixtures/windows { square }
import ./design { Design }
import ./link
import ./motif { Count, Curl, Percent, Reach, Size, Turn }

const flower = Motif { id: 7, kind: :flower, count: 4 }

fn expect_same(found: Course, expected: Course) {
  expect found.from.distance(expected.from) < 0.005
  expect found.heading.distance(expected.heading) < 1e-4
  expect found.bend.is_near(expected.bend, expected.bend.abs() / 1000.0)
}

fn seam_of(motif: Motif, surface: Surface, course: Course) -> OwnSeam {
  OwnSeam { owner: motif.id, surface, pose: (Anchor { frame: square.frame, motif }).pose(course) }
}

const from_the_tip = Course { from: at(0.0, -100.0), heading: at(0.0, -1.0), bend: 1.0 / 50.0 }

test "a seam stays where it's put, whatever it follows" (anchor: Anchor, x: i8, y: i8, turn: i8) {
  course = Course {
    from: at(F64(x), F64(y)) * 3.5,
    heading: polar(1.0, F64(turn)),
    bend: each(0.0, 0.1, -0.0002),
  }

  expect_same(anchor.course(anchor.pose(course)), course)
}

test "a window's seam keeps its spot as a share of the width and height" {
  course = Course { from: at(-100.0, 50.0), heading: polar(1.0, 0.5), bend: -0.01 }
  wider = Anchor { frame: Frame { ..square.frame, width: 600, tallness: 200 } }
  expect_same(wider.course((Anchor { frame: square.frame }).pose(course)), Course {
    ..course,
    from: at(-150.0, 150.0),
  })
}

test "a flower's seam moves, turns and grows with it" {
  changed = Anchor {
    frame: square.frame,
    motif: Motif { ..flower, across: 25, turn: 90, size: 50 },
  }

  expect_same(changed.course(seam_of(flower, :ground, from_the_tip).pose), Course {
    from: at(100.0, 0.0),
    heading: at(1.0, 0.0),
    bend: 1.0 / 100.0,
  })
}

test "a sunburst's seam stays on its corner of a ray" (
  across: Percent,
  size: Size,
  turn: Turn,
  reach: Reach,
  curl: Curl,
) {
  before = Motif { kind: :sunburst, size: 10, rows: 2, reach: 40, curl: 20 }
  after = Motif { ..before, across, size, turn, reach, curl }
  (patch, arc) = (each(3, 11), each(0..4))
  corner = sunburst.patches(before, square.frame)[patch].outline[arc].from
  pose = seam_of(before, :ground, Course { ..from_the_tip, from: corner }).pose
  expect (Anchor { frame: square.frame, motif: after }).course(pose).from
      .distance(sunburst.patches(after, square.frame)[patch].outline[arc].from)
    < 0.005
}

test "repeats go clockwise, one for each petal, before any newer seam" (count: Count) {
  repeated = OwnSeam { ..seam_of(flower, :ground, from_the_tip), is_repeated: true }
  seams = [repeated, OwnSeam { ..repeated, id: 1, owner: none }]
  strokes = (Design { ..square, motifs: [Motif { ..flower, count }], seams }).strokes()
  expect strokes.map(stroke => stroke.seam) == List.filled(count, 0) + [1]
  for i in 0..count {
    heading = polar(1.0, (360.0 * F64(i) / F64(count) - 90.0).to_radians())
    expect_same(strokes[i].course, Course { ..from_the_tip, from: heading * 100.0, heading })
  }
}

// The front flower's seam is drawn on the one behind.
fn two_flowers() -> Design {
  back = Motif { ..flower, id: 9, across: 30 }
  seams = [seam_of(back, :ground, from_the_tip), seam_of(flower, :motif(9), from_the_tip)]
  (Design { ..square, motifs: [back, flower] }).with_seams(seams) else panic("there's room")
}

test "a motif takes its own seams with it, and leaves those that were drawn on it" {
  expect two_flowers().without_motif(7).seams == two_flowers().seams[..1]
  expect two_flowers().without_motif(9).seams.map(seam => (seam.id, seam.surface)) == [(1, :gone)]
}

test "in a link, each seam keeps its motif and its surface, though their ids change" {
  sent = link.decode(link.encode(two_flowers())) else panic("it's damaged")
  expect sent.seams.map(seam => (seam.owner, seam.surface))
    == [(some(0), :ground), (some(1), :motif(0))]
  expect sent.strokes().map(one => one.course) == two_flowers().strokes().map(one => one.course)
}

test "a link from before there were seams still opens, and one with 41 doesn't" {
  expect link.decode(codec.base64_url(`{"frame":{"width":300},"motifs":[]}`))
    == Design { frame: Frame { width: 300 } }
  count = each(40, 41)
  seams = json.encode(List.filled(count, OwnSeam { ..two_flowers().seams[0], owner: none }))
  expect link.decode(codec.base64_url("\{\"seams\":{seams}}"))?.seams.size
    == (if count == 40 { some(40) } else { none })
}
