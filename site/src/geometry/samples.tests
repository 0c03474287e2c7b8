// Shapes for tests.
import ./arc
import ./cut { Course }
import ./point { Point, at, polar }
import ./shape { Ring, Shape }

pub fn ring(corners: [(Int, Int)]) -> Ring { corners.map(((x, y)) => at(F64(x), F64(y))) }
pub fn polygon(corners: [(Int, Int)]) -> Shape { Shape { rings: [ring(corners)] } }

pub fn block(width: Int, height: Int) -> Shape {
  polygon([(0, 0), (width, 0), (width, height), (0, height)])
}

// A square of 100 mm with a round hole in its middle.
pub fn pierced(radius: F64) -> Shape {
  hole = arc.flatten(arc.circle(at(50.0, 50.0), radius)).reversed()
  Shape { rings: block(100, 100).rings + [hole] }
}

// Lines that head straight out from such a hole, at these angles in degrees.
pub fn spokes(radius: F64, angles: [Int]) -> List<Course> {
  angles.map(angle => {
    heading = polar(1.0, F64(angle).to_radians())
    Course { from: at(50.0, 50.0) + heading * radius, heading }
  })
}

// Two steps, with a notch at (60, 100) and another at (100, 60), and nothing else wrong with it.
pub fn stairs() -> Shape {
  polygon([(0, 0), (200, 0), (200, 60), (100, 60), (100, 100), (60, 100), (60, 200), (0, 200)])
}
