import ../design/cases { course_at, square, twelve_petals }
import ../design/frame { Frame, Outline, depth_in }
import ../design/gallery { Example }
import ../design/glass { Glass }
import ../design/limits { Lead }
import ../geometry/point { Point, at }
import ../printing/inventory
import ./laying { figures, with_seam, with_spokes }
import ./pattern { Pattern, Piece }

fn sizes(design: Design) -> List<Text> {
  Pattern(design).pieces.map(piece => {
    size = piece.template.bounds().size()
    "{size.x.round_to(2)} by {size.y.round_to(2)}"
  })
}

fn with_lead(design: Design, lead: Lead) -> Design {
  Design { ..design, limits: Limits { ..design.limits, lead } }
}

// Each corner of a shape, and the middle of each edge.
fn round_the_edge(shape: Shape) -> List<Point> {
  shape.edges().flat_map(edge => [edge.from, edge.point_at(0.5)])
}

test "the allowance takes the place of half the gap, whatever the lead" {
  expect sizes(square) == ["398.5 by 398.5"]
  framed = with_lead(square, each(Lead.all)).with_allowance(6)
  expect sizes(framed) == ["388 by 388"] and figures(framed).ends_with("1.60 m")
  expect sizes(framed.with_allowance(1)) == ["398 by 398"]
}

test "her seams still run to the window's edge, and keep their gap" {
  level = with_seam(square.with_allowance(6), course_at(100.0, 200.0, 90.0))
  both = with_seam(level, course_at(200.0, 50.0, 0.0))
  expect figures(both) == "3 pieces, 0 flagged, 2 mine, 0 added, 2.20 m"
  expect sizes(both) == ["193.25 by 193.25", "193.25 by 193.25", "388 by 193.25"]
}

test "a round window's border is trimmed to a circle, and the rest is as it was" {
  spoked = with_spokes(twelve_petals.motifs[0])
  (before, after) = (Pattern(spoked), Pattern(spoked.with_allowance(5)))
  expect figures(after.design) == "37 pieces, 0 flagged, 12 mine, 0 added, 5.17 m"
  borders = [Glass.cobalt, :teal]
  expect after.pieces.count(piece => borders.has(piece.glass)) == 12
  for i, piece in after.pieces {
    if borders.has(piece.glass) {
      expect spans(before.pieces[i], 175.75, 199.25) and spans(piece, 175.75, 195.0)
    } else {
      expect piece == before.pieces[i]
    }
  }

  for (pattern, area) in [(before, "136"), (after, "110")] {
    stock = inventory.stock(pattern).filter(needed => borders.has(needed.glass))
    expect stock.map(needed => needed.area.to_fixed(0)) == [area, area]
  }
}

// Whether its corners are all on these two circles round the middle of the window.
fn spans(piece: Piece, inner: F64, outer: F64) -> Bool {
  radii = piece.template.points().map(corner => corner.length())
  on = [inner, outer].map(wanted => radii.count(radius => radius.is_near(wanted, 0.06)))
  on[0] > 2 and on[1] > 2 and on.sum() == radii.size
}

test "a piece that only meets the edge at its corners has them cut off square" {
  var diamond = copy square
  for (across, down, direction) in [
    (100.0, 100.0, 45.0), (300.0, 100.0, 135.0), (300.0, 300.0, 45.0), (100.0, 300.0, 135.0),
  ] {
    diamond = with_seam(diamond, course_at(across, down, direction))
  }

  expect sizes(diamond)[2] == "397.88 by 397.88"
  framed = diamond.with_allowance(10)
  expect figures(framed) == "5 pieces, 0 flagged, 4 mine, 0 added, 2.73 m"
  corner = "178.94 by 178.94"
  expect sizes(framed) == [corner, corner, "380 by 380", corner, corner]
  expect Pattern(framed).pieces.map(piece => piece.template.points().size) == [3, 3, 8, 3, 3]
}

test "the trim follows each shape of window" {
  frame = Frame {
    outline: each(Outline.all),
    width: 400,
    tallness: each(80, 100, 140, 200),
    border: 0,
  }

  [piece] = Pattern(Design { frame }.with_allowance(8)).pieces else panic("it isn't one piece")
  expect not piece.is_flagged()
  for point in round_the_edge(piece.template) { expect depth_in(frame, point).is_near(8.0, 0.1) }
}

test "only the border of Morning garden is trimmed" {
  garden = Example.morning.design()
  (before, after) = (Pattern(garden), Pattern(garden.with_allowance(4)))
  expect figures(after.design) == "88 pieces, 0 flagged, 0 mine, 16 added, 12.47 m"
  expect after.pieces.map(piece => piece.outline) == before.pieces.map(piece => piece.outline)
  changed = after.pieces.filter(piece => piece != before.pieces[piece.number - 1])
  expect changed.size == 20
  for piece in changed {
    expect piece.template != before.pieces[piece.number - 1].template
    expect depth_in(garden.frame, piece.middle) < F64(garden.frame.border)
  }
}
