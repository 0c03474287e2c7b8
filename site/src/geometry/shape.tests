import ../fixtures/shapes { block, pierced, ring }
import ./point { at }

test "a hole isn't part of its shape" {
  shape = pierced(20.0)
  expect shape.area().is_near(10000.0 - 1256.6, 4.0)
  expect shape.has(at(10.0, 50.0))
  expect not shape.has(at(50.0, 50.0)) and not shape.has(at(-1.0, 50.0))
  expect shape.clearance(at(50.0, 25.0)).is_near(5.0, 1e-9)
}

test "simplifying drops repeated points and points along an edge, and keeps the corners" {
  cluttered = ring([(0, 0), (0, 0), (4, 0), (9, 0), (9, 5), (9, 5), (0, 5), (0, 2), (0, 0)])
  expect simplified(cluttered, 0.01).size == 4
  expect area_of(simplified(cluttered, 0.01)) == block(9, 5).area()
  expect simplified(ring([(0, 0), (4, 0), (9, 0)]), 0.01).is_empty()
}
