import ../design/frame { Frame, Outline }
import ../design/gallery { Example }
import ../design/glass { Glass }
import ../design/limits { EdgeAllowance, Lead }
import ../design/motif { Motif }
import ../fixtures/drawn { scribbled_on }
import ../fixtures/measures { depth_in, expect_true_widths, figures }
import ../fixtures/windows { square, twelve_petals, with_seam, with_spokes }
import ../geometry/point { Point, at }
import ../printing/inventory
import ./gauges { worst_stretch }
import ./inspection { Flaw }
import ./pattern { Pattern, Piece }

fn sizes(design: Design) -> List<Text> {
  Pattern(design).pieces.map(piece => {
    size = piece.template().bounds().size()
    "{size.x.round_to(2)} by {size.y.round_to(2)}"
  })
}

fn with_lead(design: Design, lead: Lead) -> Design {
  Design { ..design, limits: Limits { ..design.limits, lead } }
}

// Each corner of a shape, and the middle of each edge.
fn round_the_edge(shape: Shape) -> List<Point> {
  shape.edges().flat_map(edge => [edge.from, edge.point_at(0.5)])
}

test "the allowance takes the place of half the gap, whatever the lead" {
  expect sizes(square) == ["398.5 by 398.5"]
  framed = with_lead(square, each(Lead.all)).with_allowance(6)
  expect sizes(framed) == ["388 by 388"] and figures(framed).ends_with("1.60 m")
  expect sizes(framed.with_allowance(1)) == ["398 by 398"]
}

test "her seams still run to the window's edge, and keep their gap" {
  level = with_seam(square.with_allowance(6), (100.0, 200.0), 90.0)
  both = with_seam(level, (200.0, 50.0), 0.0)
  expect figures(both) == "3 pieces, 0 flagged, 2 mine, 0 added, 2.20 m"
  expect sizes(both) == ["193.25 by 193.25", "193.25 by 193.25", "388 by 193.25"]
}

test "a round window's border is trimmed to a circle, and the rest is as it was" {
  spoked = with_spokes(twelve_petals.motifs[0])
  (before, after) = (Pattern(spoked), Pattern(spoked.with_allowance(5)))
  expect figures(after.design) == "37 pieces, 0 flagged, 12 mine, 0 added, 5.17 m"
  borders = [Glass.cobalt, :teal]
  expect after.pieces.count(piece => borders.has(piece.glass)) == 12
  for i, piece in after.pieces {
    if borders.has(piece.glass) {
      expect spans(before.pieces[i], 175.75, 199.25) and spans(piece, 175.75, 195.0)
    } else {
      expect piece == before.pieces[i]
    }
  }

  for (pattern, area) in [(before, "136"), (after, "110")] {
    stock = inventory.stock(pattern).filter(needed => borders.has(needed.glass))
    expect stock.map(needed => needed.area.to_fixed(0)) == [area, area]
  }
}

// Whether its corners are all on these two circles round the middle of the window.
fn spans(piece: Piece, inner: F64, outer: F64) -> Bool {
  radii = piece.template().points().map(corner => corner.length())
  on = [inner, outer].map(wanted => radii.count(radius => radius.is_near(wanted, 0.06)))
  on[0] > 2 and on[1] > 2 and on.sum() == radii.size
}

test "a piece that only meets the edge at its corners has them cut off square" {
  var diamond = copy square
  for (across, down, direction) in [
    (100.0, 100.0, 45.0), (300.0, 100.0, 135.0), (300.0, 300.0, 45.0), (100.0, 300.0, 135.0),
  ] {
    diamond = with_seam(diamond, (across, down), direction)
  }

  expect sizes(diamond)[2] == "397.88 by 397.88"
  framed = diamond.with_allowance(10)
  expect figures(framed) == "5 pieces, 0 flagged, 4 mine, 0 added, 2.73 m"
  corner = "178.94 by 178.94"
  expect sizes(framed) == [corner, corner, "380 by 380", corner, corner]
  expect Pattern(framed).pieces.map(piece => piece.template().points().size) == [3, 3, 8, 3, 3]
}

test "the trim follows each shape of window" {
  frame = Frame {
    outline: each(Outline.all),
    width: 400,
    tallness: each(80, 100, 140, 200),
    border: 0,
  }

  [piece] = Pattern(Design { frame }.with_allowance(8)).pieces else panic("it isn't one piece")
  expect not piece.is_flagged()
  for point in round_the_edge(piece.template()) { expect depth_in(frame, point).is_near(8.0, 0.1) }
}

test "only the border of Morning garden is trimmed" {
  garden = Example.morning.design()
  (before, after) = (Pattern(garden), Pattern(garden.with_allowance(4)))
  expect figures(after.design) == "88 pieces, 0 flagged, 0 mine, 16 added, 12.47 m"
  expect after.pieces.map(piece => piece.outline) == before.pieces.map(piece => piece.outline)
  changed = after.pieces.filter(piece => piece != before.pieces[piece.number - 1])
  expect changed.size == 20
  for piece in changed {
    expect piece.template() != before.pieces[piece.number - 1].template()
    expect depth_in(garden.frame, piece.middle) < F64(garden.frame.border)
  }
}

fn flaws(design: Design) -> List<List<Flaw>> { Pattern(design).pieces.map(piece => piece.flaws()) }

test "a border that the trim leaves too narrow is flagged, and its numbers stay on the glass" {
  // The border's glass is 14.25 mm less the allowance, and she can cut 7 mm.
  bordered = Design {
    frame: Frame { outline: each(Outline.round, :panel), width: 400, border: 15 },
  }

  expect Pattern(bordered.with_allowance(7)).flagged().is_empty()
  pattern = Pattern(bordered.with_allowance(each(8, 12)))
  expect pattern.flagged().size == pattern.pieces.size - 1 and pattern.mends.is_empty()
  for piece in pattern.flagged() {
    expect piece.flaws() == [:sliver] and piece.template().has(piece.middle)
  }
}

test "a thin tip that's trimmed off is no longer flagged" {
  // The wedge's tip is 11 degrees, and runs 33.0 mm beyond the last circle of 7 mm that fits.
  wedge = with_seam(with_seam(square, (200.0, 0.0), 174.5), (200.0, 0.0), 185.5)
  expect flaws(wedge) == [[], [], [:needle]]
  expect flaws(wedge.with_allowance(12)) == [[], [], []]
}

test "a piece that the trim parts keeps both lobes under one number, and is flagged" {
  // The seam is a hump whose top is 10 mm from the top of the window.
  humped = with_seam(square, (200.0, 10.0), 90.0, bend: 1.0 / 600.0)
  expect flaws(humped) == [[], []]
  [parted, _] = Pattern(humped.with_allowance(12)).pieces else panic("there aren't two pieces")
  expect parted.template().rings.size == 2 and parted.flaws().has(:waist)
  expect parted.template().has(parted.middle)
}

test "a piece that's all in the strip keeps its number, and is flagged with nothing to cut" {
  // With Wide came, the seam's edge is right on the line of a 9 mm allowance.
  striped = with_lead(with_seam(square, (100.0, 10.0), 90.0), :wide)
  expect flaws(striped) == [[], []] and flaws(striped.with_allowance(8)) == [[:sliver], []]
  framed = striped.with_allowance(each(9, 10, 11, 12))
  expect flaws(framed) == [[:no_glass], []]
  lost = Pattern(framed).pieces[0]
  expect lost.number == 1 and lost.remains is :no_glass and lost.outline.has(lost.middle)
  expect lost.remains.to_draw().rings.is_empty()
}

test "the outline that's printed for a sliver thinner than the lead is trimmed too" {
  level = with_lead(with_seam(square, (100.0, 200.0), 90.0), :wide)
  allowance = each(1, 6)
  pattern = Pattern(with_seam(level, (100.0, 201.0), 90.0).with_allowance(allowance))
  [sliver] = pattern.flagged() else panic("just the sliver should be flagged")
  expect sliver.flaws() == [:sliver] and sliver.remains is :hairline(_)
  expect sliver.remains.to_draw().bounds().size().distance(at(400.0 - 2.0 * F64(allowance), 1.0))
    < 0.01
}

// This takes nothing from the code that trims, but compares what comes out with the pattern at
// None, and measures from the window's true arcs.
fn expect_only_a_trim(before: Pattern, allowance: EdgeAllowance) {
  after = Pattern(before.design.with_allowance(allowance))
  (frame, skill, depth) = (before.design.frame, before.design.limits.skill, F64(allowance))
  expect after.pieces.size == before.pieces.size and after.lead_length() == before.lead_length()
  for i, piece in after.pieces {
    whole = before.pieces[i]
    (was, now) = (whole.remains.to_draw(), piece.remains.to_draw())
    if was.points().all(corner => depth_in(frame, corner) > depth + 0.1) {
      expect piece == whole
      continue
    }

    // Each edge that's left is an old one or on the allowance's line.
    for point in round_the_edge(now) {
      expect depth_in(frame, point) > depth - 0.1
      expect was.clearance(point) < 0.05
        or (was.has(point) and depth_in(frame, point) < depth + 0.1)
    }

    // The rest of the glass is left, wherever it has room for a speck of 0.1 mm.
    for edge in was.edges() {
      for share in [0.05, 0.5, 0.95] {
        point = edge.point_at(share) + edge.span().unit().right() * 0.06
        if depth_in(frame, point) < depth + 0.1 or now.has(point) { continue }
        expect not was.has(point) or was.clearance(point) < 0.05
      }
    }

    expect now.has(piece.middle) or piece.flaws() == [:no_glass]
    expect piece.has_no_glass() == piece.flaws().has(:no_glass)
    if piece.template().rings.size != 1 { expect piece.is_flagged() }
    if piece.template().rings.size == 1 {
      found = Inspection {
        outline: piece.outline,
        template: piece.template(),
        faults: piece.faults,
      }

      expect_true_widths(found, skill)
    }

    // Trimming along a line that never turns inward can't make a curve any harder.
    if not whole.is_flagged() { expect piece.flaws().all(flaw => flaw.is_of_width) }
    if not piece.is_flagged() {
      expect worst_stretch(now.rings[0], 0.0) < F64(skill.max_bay) + 0.1
      expect worst_stretch(now.rings[0], (1.0 / F64(skill.min_radius)).to_degrees())
        < F64(skill.max_corner) + 0.1
    }
  }
}

test "any allowance trims just what's too near the edge, and what's left gets a true verdict" (
  frame: Frame,
  back: Motif,
  front: Motif,
  limits: Limits,
) {
  set_time_limit(300s)
  design = Design { frame, motifs: [back, front], limits }
  expect_only_a_trim(Pattern(design.with_allowance(0)), limits.edge_allowance)
}

// A drawn design with no border, so that pieces of every kind reach the edge.
fn unbordered(seed: Int) -> Design {
  crowded = drawn.from_seed(seed)
  design = Design {
    ..crowded,
    frame: Frame { ..crowded.frame, border: 0, width: 250 + seed % 200 },
  }

  if seed % 2 == 0 { scribbled_on(design, seed) } else { design }
}

test "so it does in a crowded window with no border, and with seams of hers" {
  set_time_limit(600s)
  seed = each(0..8)
  before = Pattern(unbordered(seed))
  for allowance in [1 + seed, 12] { expect_only_a_trim(before, allowance) }
}

test "a trim leaves no speck for a template, and doesn't nudge a curve or a tip that's far from it" {
  set_time_limit(600s)

  // Once, the first had a template of 0.05 mm, the second a curve that went over its limit, and the
  // others a corner that moved by up to 0.2 mm.
  (seed, allowance) = each((1023, 11), (1242, 3), (1394, 3), (1532, 1))
  expect_only_a_trim(Pattern(unbordered(seed)), allowance)
}
