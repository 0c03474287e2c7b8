import ../design/design { Design }
import ../design/frame { Frame }
import ../design/gallery { Example }
import ../design/limits { Limits }
import ../design/motif { Motif }
import ../fixtures/drawn
import ../fixtures/windows { square, with_seam }
import ../geometry/point { at }
import ./inventory

test "each piece is on paper once, whole, at its true size and the right way round" {
  design = each(Example.all.map(example => example.design()) + [5, 193].map(drawn.from_seed))
  pattern = Pattern(design.with_allowance(each(0, 6)))
  sheets = of(pattern)

  // A large template is counted at its first sheet.
  firsts = sheets.filter(
    sheet => sheet.tile is none or (sheet.tile?.row, sheet.tile?.column) == (some(1), some(1))
  )
  placed = firsts.flat_map(sheet => sheet.placed).sorted_by(one => one.template.number)
  expect placed.map(one => one.template.number) == pattern.pieces.map(piece => piece.number)
  for i, piece in pattern.pieces {
    printed = placed[i].template

    // A mirrored shape would have a negative area.
    expect printed.shape.area().is_near(piece.template().area(), 1e-6)
    expect printed.shape.perimeter().is_near(piece.template().perimeter(), 1e-6)
    expect printed.shape.has(printed.middle)
    bounds = printed.shape.bounds()
    expect bounds.low.distance(at(3.0, 3.0)) < 1e-6
    expect bounds.high.x < F64(printed.width) and bounds.high.y < F64(printed.height)
  }
}

test "the cut list has a row for each piece, with the first sheet that it's on" {
  pattern = Pattern(each(Example.all).design())
  (sheets, entries) = (of(pattern), inventory.entries(pattern))
  expect entries.map(entry => entry.number) == pattern.pieces.map(piece => piece.number)
  for entry in entries {
    first = sheets.find_where(sheet => sheet.placed.any(one => one.template.number == entry.number))
    expect first == entry.sheet - 2
  }
}

test "a piece that's larger than the paper is spread over sheets that meet edge to edge" {
  frame = Frame { outline: :panel, width: 300, tallness: 150, border: 0 }
  sheets = of(Pattern(Design { frame }))
  expect sheets.map(sheet => (sheet.placed[0].x, sheet.placed[0].y))
    == [(0, 0), (-190, 0), (0, -236), (-190, -236)]
  expect sheets[1].tile == Tile { row: 1, rows: 2, column: 2, columns: 2 }
}

test "a template's faults, and which way is up, turn with it" {
  star = Motif { kind: :flower, size: 45, count: 20, point: 100, fullness: 0, heart: 0 }
  design = Design {
    frame: Frame { width: 400, border: 0 },
    motifs: [star],
    limits: Limits { skill: :beginner },
  }

  flagged = Pattern(design).flagged()
  expect flagged.size >= 20
  for piece in flagged {
    printed = template.of(piece)
    (before, after) =
      (piece.faults[0].place - piece.middle, printed.marks[0].middle - printed.middle)
    expect after.dot(printed.up).is_near(-before.y, 1e-6)
    expect after.dot(printed.up.right()).is_near(before.x, 1e-6)
  }
}

test "a curved sliver has its number on it and a template, even if it's thinner than the lead" {
  round = Design { frame: Frame { ..square.frame, outline: :round } }
  pattern = Pattern(with_seam(round, (200.0, each(0.5, 1.0, 4.0)), 90.0, bend: 1.0 / 230.0))
  [sliver] = pattern.flagged() else panic("just the sliver should be flagged")
  expect sliver.outline.has(sliver.middle) and sliver.number_height(10.0) == 6.0
  printed = template.of(sliver)
  expect printed.is_flagged and printed.shape.has(printed.middle)
  expect inventory.entries(pattern).map(entry => entry.number) == [1, 2]
}
