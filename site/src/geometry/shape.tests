import ../fixtures/shapes { pierced }
import ./point { at }

test "a hole isn't part of its shape" {
  shape = pierced(20.0)
  expect shape.area().is_near(10000.0 - 1256.6, 4.0)
  expect shape.has(at(10.0, 50.0))
  expect not shape.has(at(50.0, 50.0)) and not shape.has(at(-1.0, 50.0))
  expect shape.clearance(at(50.0, 25.0)).is_near(5.0, 1e-9)
}
