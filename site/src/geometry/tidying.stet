// Leaves out the corners that rounding has given an outline. A tiny edge may point anywhere, and
// would look like a notch. The tolerances are how far that may move an edge, in millimeters.
import ./point { Point, Segment }
import ./shape { Ring, distance_to }

// A region has the most clutter, wherever the design's lines cross or run together. It's only
// tidied once, so this can be nearly the `max_stray` by which its steps already miss their arcs.
pub const region_tolerance = 0.03

// For the parts of a cut, and for an inset. An outline may be cut again and again before it's
// inset, and the shifts add up, so this is only a little more than the diagonal of a cell of the
// mesh.
pub const cut_tolerance = 0.012

// A trim mustn't alter the rest of its piece. This is just more than half that diagonal, which is
// the furthest that snapping to the mesh moves a point, so only the corners that snapping added go.
pub const trim_tolerance = 0.006

// Leaves out each corner that's within `tolerance` of the line between its neighbors.
//
// With `keeps_slits`, an edge isn't moved where the ring touches itself. The two sides of a slit
// would then overlap, and a cut that came to one of them could be joined to the other.
pub fn simplified(ring: [Point], tolerance: F64, keeps_slits: Bool = false) -> Ring {
  var kept = List<Point>()
  for i, point in ring {
    before = kept.last() else ring[ring.size - 1]
    after = if i + 1 < ring.size { ring[i + 1] } else { kept.first() else point }
    shift = (Segment { from: before, to: after }).distance(point)
    is_needed = shift > tolerance
      or (keeps_slits
        and shift > rounding
        and (is_touched([before, point, after], kept)
          or is_touched([before, point, after], ring[i + 1..])))
    if is_needed { kept.push(point) }
  }

  if kept.size < 3 { [] } else { kept }
}

// Points that are this near differ only by rounding.
const rounding = 1e-6

// Whether one of these corners is on a path, and not at either end.
fn is_touched(path: [Point], corners: [Point]) -> Bool {
  corners.any(corner => {
    distance_to(path, corner) <= rounding
      and min(corner.distance(path[0]), corner.distance(path[path.size - 1])) > rounding
  })
}
