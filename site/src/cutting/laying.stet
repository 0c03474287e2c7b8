// Lays the maker's own seams, once the slivers have been absorbed.
import ../design/design { Stroke }
import ../design/glass { Glass }
import ../design/own_seam { Surface }
import ../geometry/cut { Course, Cut, Slit, touching }
import ../geometry/point { Bounds, Point }
import ../geometry/shape { Shape, distance_to }
import ../geometry/tracing
import ./seams
import ./slivers { Checked }

// A spot this near a line is on it. Outlines are a little off their arcs, and a motif that grows
// makes that worse.
pub const on_lead = 0.25

// A region, or a part that her seams have left of one.
pub data Area { surface: Surface, glass: Glass, outline: Shape, bounds: Bounds }

// Why a stroke cuts nothing.
pub type Idleness = off_surface | heads_away | no_lead | along_line | one_piece

// `slit` is set if the stroke only opened a ring when it was laid.
pub type Fate = laid(path: List<Point>, slit: Slit?) | idle(Idleness)

pub data Lay { stroke: Stroke, fate: Fate }

pub fn Lay.path(self) -> List<Point>? {
  if @fate is :laid(path, _) { path } else { none }
}

// Whether it runs along one of these edges, which are given by their middles.
pub fn Lay.is_on_any(self, middles: [Point]) -> Bool {
  @fate is :laid(path, _) and middles.any(middle => distance_to(path, middle) < touching)
}

// `ends` has the design's lines, and both ends of each stroke that's laid.
pub data Laying { areas: List<Area>, ends: List<Course>, lays: List<Lay> = [] }

pub fn Laying.new(regions: [Checked]) -> Laying {
  areas = regions.map(checked => {
    (region, outline) = (checked.region, checked.inspection.outline)
    Area { surface: region.surface, glass: region.glass, outline, bounds: outline.bounds() }
  })

  Laying { areas, ends: seams.loose_ends(regions.map(checked => checked.region)) }
}

// Lays these in order, but for those that are known to end up with one piece on both sides.
pub fn Laying.after(take self, strokes: [Stroke], one_sided: [Stroke]) -> Laying {
  claim identical(result.lays.map(lay => lay.stroke), strokes.list())

  var lays = List<Lay>()
  for stroke in strokes {
    is_left_out = one_sided.any(other => (other.seam, other.repeat) == (stroke.seam, stroke.repeat))
    lays.push(Lay { stroke, fate: if is_left_out { :idle(:one_piece) } else { @lay(stroke) } })
  }

  Laying { ..self, lays }
}

fn Laying.lay(edit self, stroke: Stroke) -> Fate {
  if not @areas_at(stroke.course.from).any(index => @areas[index].surface == stroke.surface) {
    return :idle(:off_surface)
  }

  (index, found) = @run(stroke.course, stroke.surface) else return :idle(@miss(stroke.course))
  area = copy @areas[index]
  if area.surface != stroke.surface { return :idle(:heads_away) }
  slit = found.slit(area.outline)
  parts =
    found.parts(area.outline).map(outline => Area { ..area, outline, bounds: outline.bounds() })

  // What it cut off was too thin to have an outline.
  if parts.size < (if slit is none { 2 } else { 1 }) { return :idle(:along_line) }
  @areas[index] = parts[0]
  @areas.extend(parts[1..])
  backward = found.onward.reversed().after(found.length())
  @ends.extend([found.onward, Course { ..backward, from: found.start.point }])
  :laid(found.path, slit)
}

// The areas that a point is in or on the lead of, nearest first.
pub fn Laying.areas_at(self, point: Point) -> List<Int> {
  List
    .filled_by(@areas.size, index => index)
    .filter(index => {
      area = @areas[index]
      area.bounds.grown(on_lead).has(point)
        and (area.outline.clearance(point) <= on_lead or area.outline.has(point))
    })
    .sorted_by(index => @areas[index].outline.clearance(point))
}

// The area that a course would cut, and how. At a corner, the `wanted` surface is tried first.
pub fn Laying.run(self, course: Course, wanted: Surface? = none) -> (Int, Cut)? {
  for index in @areas_at(course.from).sorted_by(index => @areas[index].surface != wanted) {
    outline = @areas[index].outline
    from = outline.nearest(course.from)
    found = if from.distance(course.from) <= on_lead {
      tracing.from_edge(outline, Course { ..course, from })
    } else {
      tracing.through(outline, course)
    }

    if found is some(made) { return (index, made) }
  }

  none
}

// A course that cuts no area either keeps to a line, or goes round in a circle or out of the
// window.
fn Laying.miss(self, course: Course) -> Idleness {
  next = course.after(2.0).from
  is_along = [course.from, next].all(point => {
    @areas_at(point).any(index => @areas[index].outline.clearance(point) <= 2.0 * on_lead)
  })

  if is_along { :along_line } else { :no_lead }
}

// The ring that one of her seams has opened in this piece, if nothing has parted it since.
pub fn slit_in(outline: Shape, lays: [Lay]) -> Slit? {
  for lay in lays {
    if lay.fate is :laid(_, some(slit)) and lay.is_on_any(outline.slit_middles()) { return slit }
  }

  none
}
