import ../design/frame { Frame }
import ../design/motif { Motif }
import ../fixtures/drawn
import ../fixtures/measures { depth_in }
import ../fixtures/windows { four_points, rows_of_three_points, square, straight_petals }
import ../geometry/arc { flatten }
import ../geometry/point { at }
import ../geometry/shape { area_of, encloses }

test "an empty window is one piece, with lead all round" {
  pattern = Pattern(square)
  expect pattern.pieces.size == 1 and pattern.mends.is_empty() and pattern.flagged().is_empty()
  expect pattern.lead_length().is_near(1600.0, 0.01)
}

test "a star's four points are each carried on to the frame" {
  star = Motif { kind: :flower, count: 4, point: 100, fullness: 0, heart: 0 }
  pattern = Pattern(Design { ..square, motifs: [star] })
  expect pattern.pieces.size == 8 and pattern.flagged().is_empty()

  // A side runs from (16.1, 16.1) to (100, 0), so it takes 101.8 mm to go 100 further across.
  expect pattern.mends.map(mend => Int(mend.seam().lead)) == [102, 102, 102, 102]
  expect pattern.lead_length().is_near(1600.0 + 4.0 * (22.78 + 2.0 * 85.42 + 101.83), 0.2)
}

// Where an edge has been trimmed, there's more room than the lead needs.
fn expect_room_for_lead(piece: Piece, design: Design) {
  (half_gap, allowance) = (design.limits.lead.gap / 2.0, F64(design.limits.edge_allowance))
  for edge in piece.template().edges() {
    for share in [0.0, 0.25, 0.5, 0.75] {
      point = edge.point_at(share)
      room = piece.outline.clearance(point)
      expect piece.outline.has(point)
      expect room.is_near(half_gap, 0.02)
        or (allowance > 0.0
          and room > half_gap
          and depth_in(design.frame, point).is_near(allowance, 0.1))
    }
  }
}

// This takes nothing from the code that makes a pattern, but measures what comes out.
fn expect_templates_to_cover(design: Design) {
  (frame, limits, pieces) = (design.frame, design.limits, Pattern(design).pieces)
  window = flatten(frame.edge())
  expect pieces
    .sum(piece => piece.outline.area())
    .is_near(area_of(window), area_of(window) / 1000.0)
  for piece in pieces {
    expect_room_for_lead(piece, design)
    if piece.is_trimmed and piece.flaws().has(:no_glass) { continue }
    expect piece.template().has(piece.middle)
    if piece.is_trimmed and piece.flaws().has(:sliver) { continue }
    expect piece.template().clearance(piece.middle) > 0.35 * F64(limits.skill.min_width)
  }

  boxes = pieces.map(piece => piece.outline.bounds().grown(2.0))
  for i in 0..1000 {
    (across, down) = ((F64(i) * 0.618034).floor_mod(1.0), (F64(i) + 0.42) / 1000.0)
    spot = at((across - 0.5) * frame.size().x, (down - 0.5) * frame.size().y)
    near = pieces.filter(piece => boxes[piece.number - 1].has(spot))
    under = near.count(piece => piece.template().has(spot))
    is_in_lead = near.any(piece => piece.outline.clearance(spot) < limits.lead.gap / 2.0 + 0.1)
    is_in_strip =
      limits.edge_allowance > 0 and depth_in(frame, spot) < F64(limits.edge_allowance) + 0.1
    expect under == (if encloses(window, spot) { 1 } else { 0 })
      or ((is_in_lead or is_in_strip) and under == 0)
  }
}

test "the templates cover the window once, with a gap for the lead" (
  frame: Frame,
  back: Motif,
  front: Motif,
  limits: Limits,
) {
  set_time_limit(300s)
  expect_templates_to_cover(Design { frame, motifs: [back, front], limits })
}

test "so do the templates of a design with any number of motifs" {
  set_time_limit(600s)
  expect_templates_to_cover(drawn.from_seed(each(0..8)))
}

test "so do those of a flower with straight petals" {
  set_time_limit(120s)
  expect_templates_to_cover(each(four_points, rows_of_three_points))
}

test "and of that flower at every size" {
  set_time_limit(600s)
  flower = Motif { ..straight_petals, size: each(4..=60), count: each(3, 4, 5) }
  expect_templates_to_cover(Design { motifs: [flower] })
}

test "and of any symmetrical design" (seed: Int) {
  set_time_limit(300s)
  expect_templates_to_cover(drawn.symmetrical(seed))
}

test "a trim that's just short of a curve's corner doesn't straighten that curve" {
  sun = Motif {
    kind: :sunburst,
    across: 0,
    down: 0,
    size: 4,
    count: 3,
    turn: 25,
    reach: 25,
    curl: 2,
  }

  expect_templates_to_cover(Design {
    frame: Frame { outline: :octagon, width: 303, tallness: 80, border: 0 },
    motifs: [sun],
    limits: Limits { lead: :wide, allows_crosscuts: false, edge_allowance: 2 },
  })
}

test "where the lead closes up a piece's waist, its template doesn't run across that" {
  set_time_limit(300s)

  // One of this design's templates ran outside its own outline.
  expect_templates_to_cover(drawn.from_seed(193))
}

test "a straight line that crosses a slit doesn't stop at its own first leg" {
  set_time_limit(300s)

  // One of this design's trial seams ended in the middle of the glass, and the search then
  // panicked.
  expect_templates_to_cover(drawn.from_seed(3634))
}

test "a seam's rivals are the other seams that a cure could have started with" {
  // From the tip at (140, 0), both sides reach the frame in 61 mm. The other tips are further in.
  // Each tip takes one seam, so it comes to the same whichever is made first. The four lines
  // between the points are extra.
  star = Motif { kind: :flower, across: 60, count: 4, point: 100, fullness: 0, heart: 0 }
  first = Pattern(Design { ..square, motifs: [star] }).mends[0]
  expect (first.seam().lead, first.split.lead) == (61, 61 + 102 + 102 + 143)
  expect layout.rivals_of(first).found.map(rival => rival.lead - first.split.lead)
    == [0, 0, 0, 0, 0, 0, 0, 203, 203, 260, 260]
}

test "a seam can itself be carried on, across the next piece" {
  // The star's six seams cross the sun's disc. Each ray curves round a third of that, which is too
  // deep for a beginner, and one of the seams arrives near its middle.
  sun = Motif { kind: :sunburst, size: 35, count: 3 }
  star = Motif { kind: :flower, size: 20, count: 6, point: 100, fullness: 0, heart: 0 }
  design = Design {
    frame: Frame { border: 0 },
    motifs: [sun, star],
    limits: Limits { skill: :beginner },
  }

  seams = Pattern(design).mends.map(mend => mend.seam())
  expect seams.size == 9 and seams.all(seam => seam.style == :continuation)
  expect seams.count(
    seam => seams.any(other => other.cut.end.point.distance(seam.cut.start.point) < 0.1)
  ) == 3
}
