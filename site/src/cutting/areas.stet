// The glass that the maker's seams are laid on, and how a course would cut it.
import ../design/glass { Glass }
import ../design/own_seam { Surface }
import ../geometry/cut { Course, Cut }
import ../geometry/point { Bounds, Point }
import ../geometry/shape { Shape }
import ../geometry/tracing

// A spot this near a line is on it. Outlines are a little off their arcs, and a motif that grows
// makes that worse.
pub const on_lead = 0.25

// A region, or a part that her seams have left of one.
pub data Area { surface: Surface, glass: Glass, outline: Shape, bounds: Bounds }

// A cut across the area that has this index.
pub data AreaCut { index: Int, cut: Cut }

// The areas that a point is in or on the lead of, nearest first.
pub fn areas_at(areas: [Area], point: Point, reach: F64 = on_lead) -> List<Int> {
  List
    .filled_by(areas.size, index => index)
    .filter(index => {
      area = areas[index]
      area.bounds.grown(reach).has(point)
        and (area.outline.clearance(point) <= reach or area.outline.has(point))
    })
    .sorted_by(index => areas[index].outline.clearance(point))
}

// Whether a point is this near the edge of an area that it's at.
pub fn is_near_lead(areas: [Area], point: Point, distance: F64) -> Bool {
  areas_at(areas, point).any(index => areas[index].outline.clearance(point) <= distance)
}

// How a course would cut each area that its spot is at. Those of the `wanted` surface come first.
pub fn cuts_by(
  areas: [Area],
  course: Course,
  wanted: Surface?,
  except: [Int] = [],
) -> List<AreaCut> {
  areas_at(areas, course.from)
    .filter(index => not except.has(index))
    .sorted_by(index => areas[index].surface != wanted)
    .filter_map(index => AreaCut { index, cut: try areas[index].cut_by(course) })
}

// A course runs only forward from a spot on lead, and both ways from one in open glass.
fn Area.cut_by(self, course: Course) -> Cut? {
  from = @outline.nearest(course.from)
  if from.distance(course.from) <= on_lead {
    tracing.from_edge(@outline, Course { ..course, from })
  } else {
    tracing.through(@outline, course)
  }
}

// What a cut leaves of it. It's none if what the cut takes off is too thin to have an outline.
pub fn Area.parts(self, cut: Cut) -> List<Area>? {
  outlines = cut.parts(@outline)
  if outlines.size < (if cut.slit(@outline) is none { 2 } else { 1 }) { return none }
  outlines.map(outline => Area {
    surface: @surface,
    glass: @glass,
    outline,
    bounds: outline.bounds(),
  })
}
