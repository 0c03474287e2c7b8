// Shapes for tests.
import ./arc
import ./point { Point, at }
import ./shape { Ring, Shape }

pub fn ring(corners: [(Int, Int)]) -> Ring { corners.map(((x, y)) => at(F64(x), F64(y))) }
pub fn polygon(corners: [(Int, Int)]) -> Shape { Shape { rings: [ring(corners)] } }

pub fn block(width: Int, height: Int) -> Shape {
  polygon([(0, 0), (width, 0), (width, height), (0, height)])
}

// A square of 100 mm with a round hole in its middle.
pub fn pierced(radius: F64) -> Shape {
  hole = arc.flatten(arc.circle(at(50.0, 50.0), radius)).reversed()
  Shape { rings: block(100, 100).rings + [hole] }
}
