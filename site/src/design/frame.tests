import ../fixtures/measures { depth_in }
import ../geometry/point { bounds_of }
import ../geometry/shape { area_of, edges_of, turn_at }

test "each outline has the area that its name suggests" {
  (outline, expected) = each(
    (Outline.round, 125_664.0),
    (Outline.fanlight, 62_832.0),
    (Outline.panel, 240_000.0),
    (Outline.arch, 160_000.0 + 62_832.0),
    (Outline.gothic, 101_436.0 + 98_270.0),
    (Outline.octagon, 240_000.0 - 27_472.0),
  )
  frame = Frame { outline, width: 400, tallness: 150 }
  expect area_of(flatten(frame.edge())).is_near(expected, 100.0)
}

test "the field and the border's tiles fill the window" (frame: Frame) {
  edge = flatten(frame.edge())
  expect bounds_of(edge).size().distance(frame.size()) < 0.1
  tiles = frame.border_tiles().map(tile => area_of(flatten(tile.outline)))
  expect tiles.all(area => area > 200.0)
  expect (tiles.sum() + area_of(flatten(frame.field()))).is_near(area_of(edge), 60.0)
}

type Depth = Int where 1 <= it <= 48

test "a line inside the edge keeps its distance all round, and never turns inward" (
  frame: Frame,
  quarters: Depth,
) {
  depth = F64(quarters) / 4.0
  inside = frame.line_inside(depth)
  expect shape.encloses(flatten(frame.edge()), inside[0])
  for i, edge in edges_of(inside) {
    expect turn_at(inside, i) > 0.0
    for share in [0.0, 0.5] {
      expect depth - 0.001 < depth_in(frame, edge.point_at(share)) < depth + 0.06
    }
  }
}
