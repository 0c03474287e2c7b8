// Finds the cut that the maker means, when her seam sets off from a corner.
//
// Corners that are very near each other make a *knot*, and are one to her eye, since the lead hides
// what's between. From one corner of a knot, a seam may only clip another, or miss the glass that's
// just beyond. So it may be moved a little.
import ../design/own_seam { Surface }
import ../geometry/cut { Course, touching }
import ../geometry/inset
import ../geometry/point { Point }
import ../geometry/tracing { max_run_up }
import ./areas { Area, AreaCut, areas_at, cuts_by }

// How near each other the corners of a knot are.
pub const knot_size = 2.0

// A part that's nowhere this wide is only a hair.
const hair_width = 2.0 * touching

pub fn cut_from_knot(areas: [Area], course: Course, wanted: Surface?) -> AreaCut? {
  // It stays at its own spot, if it crosses the glass from there.
  from_spot = cuts_by(areas, course, wanted)
  if from_spot.first_where(found => crosses_glass(areas, found)) is some(found) { return found }

  // Or else it's moved, though never within an area that it already runs well into.
  run_into = from_spot.filter(found => found.cut.length() > max_run_up).map(found => found.index)
  moved = moved_cuts(areas, course, wanted, run_into)
  if moved.first_where(found => crosses_glass(areas, found)) is some(found) { return found }

  // If all that it can cut is a thin sliver, it cuts that.
  (from_spot + moved).first_where(found => cuts_sliver(areas, found))
}

fn crosses_glass(areas: [Area], found: AreaCut) -> Bool { takes_off(areas, found, knot_size) }

// It takes off more than a speck or a hair.
fn cuts_sliver(areas: [Area], found: AreaCut) -> Bool {
  found.cut.length() > knot_size and takes_off(areas, found, hair_width)
}

// Whether a cut opens a ring, or takes off a part that's at least this wide somewhere.
fn takes_off(areas: [Area], found: AreaCut, width: F64) -> Bool {
  outline = areas[found.index].outline
  if found.cut.slit(outline) is not none { return true }
  [smaller, _] = found.cut.parts(outline) else return false
  not inset.of(smaller, width / 2.0).shape.rings.is_empty()
}

// The cuts from each corner of the knot, and then from each place where it comes to open glass.
fn moved_cuts(areas: [Area], course: Course, wanted: Surface?, except: [Int]) -> List<AreaCut> {
  entries = entries_of(areas, course)

  // A course that keeps to the lead mustn't be moved off it.
  reach = if entries.is_empty() { touching } else { knot_size }
  from_corners = corners_near(areas, course.from, reach)
    .flat_map(from => cuts_by(areas, Course { ..course, from }, wanted, except: except))
  from_open_glass = entries.filter(entry => not except.has(entry.index)).filter_map(entry => {
    cut = try tracing.through(areas[entry.index].outline, entry.onward)
    AreaCut { index: entry.index, cut }
  })

  from_corners + from_open_glass
}

// The nearest come first.
fn corners_near(areas: [Area], spot: Point, reach: F64) -> List<Point> {
  var corners = areas
    .filter(area => area.bounds.grown(reach).has(spot))
    .flat_map(area => area.outline.points())
    .filter(corner => corner.distance(spot) <= reach)
    .sorted_by(corner => corner.distance(spot))
  corners.dedup()
  corners
}

// A course has got clear of the lead in the area that has this index, and goes `onward` from there.
type Entry { index: Int, onward: Course }

// Each area that a course gets into within its run-up.
fn entries_of(areas: [Area], course: Course) -> List<Entry> {
  var entries = List<Entry>()
  for step in 1..=20 {
    onward = course.after(max_run_up * F64(step) / 20.0)
    for index in areas_at(areas, onward.from) {
      outline = areas[index].outline
      is_clear = outline.has(onward.from) and outline.clearance(onward.from) > touching
      if is_clear and entries.last()?.index != index { entries.push(Entry { index, onward }) }
    }
  }

  entries
}
