import ../fixtures/shapes { block, ring }
import ./shape { area_of }

test "simplifying drops repeated points and points along an edge, and keeps the corners" {
  cluttered = ring([(0, 0), (0, 0), (4, 0), (9, 0), (9, 5), (9, 5), (0, 5), (0, 2), (0, 0)])
  expect simplified(cluttered, 0.01).size == 4
  expect area_of(simplified(cluttered, 0.01)) == block(9, 5).area()
  expect simplified(ring([(0, 0), (4, 0), (9, 0)]), 0.01).is_empty()
}
