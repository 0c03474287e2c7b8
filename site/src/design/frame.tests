import ../geometry/point { bounds_of }
import ../geometry/shape { area_of }
import ../geometry/arc { flatten }

test "each outline has the area that its name suggests" {
  (outline, expected) = each(
    (Outline.round, 125_664.0),
    (Outline.fanlight, 62_832.0),
    (Outline.panel, 240_000.0),
    (Outline.arch, 160_000.0 + 62_832.0),
    (Outline.gothic, 101_436.0 + 98_270.0),
    (Outline.octagon, 240_000.0 - 27_472.0),
  )
  frame = Frame { outline, width: 400, tallness: 150 }
  expect area_of(flatten(frame.edge())).is_near(expected, 100.0)
}

test "the field and the border's tiles fill the window" (frame: Frame) {
  edge = flatten(frame.edge())
  expect bounds_of(edge).size().distance(frame.size()) < 0.1
  tiles = frame.border_tiles().map(tile => area_of(flatten(tile.outline)))
  expect tiles.all(area => area > 200.0)
  expect (tiles.sum() + area_of(flatten(frame.field()))).is_near(area_of(edge), 60.0)
}
