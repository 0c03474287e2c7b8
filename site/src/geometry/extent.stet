// The size of a shape in itself, however it's turned.
import ./point { Point, at, bounds_of }
import ./shape { Ring, edges_of }

// `width` is that of the narrowest straight strip that holds the shape, and `length` is how much of
// that strip it takes.
pub data Extent { length: F64 = 0.0, width: F64 = 0.0 }

// One side of the narrowest strip always runs along an edge of the hull.
pub fn of(corners: [Point]) -> Extent {
  hull = hull_of(corners)
  extents = edges_of(hull).map(edge => {
    along = edge.span().unit()
    size = bounds_of(hull.map(corner => at(along.dot(corner), along.cross(corner)))).size()
    Extent { length: size.x, width: size.y }
  })

  extents.min_by(extent => extent.width) else Extent {}
}

// The corners that a string would touch, if it were pulled tight round them all.
fn hull_of(corners: [Point]) -> Ring {
  var sorted = corners.sorted_by(corner => (corner.x, corner.y))
  sorted.dedup()
  side_of(sorted) + side_of(sorted.reversed())
}

// The hull from the first corner up to the last, where the other side starts.
fn side_of(sorted: [Point]) -> List<Point> {
  var side = List<Point>()
  for next in sorted {
    while side is [.., before, last] and (last - before).cross(next - last) <= 0.0 {
      _ = side.pop()
    }

    side.push(next)
  }

  _ = side.pop()
  side
}

test "a triangle's width is its least height, and its length is the side under that" {
  angle = F64(each(0..360)).to_radians()
  found = of([at(0.0, 0.0), at(40.0, 0.0), at(5.0, 5.0), at(0.0, 30.0)].map(p => p.rotated(angle)))
  expect found.length.is_near(50.0, 1e-9) and found.width.is_near(24.0, 1e-9)
}

expect of([]) == Extent {}
