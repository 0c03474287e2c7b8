// Lays the maker's own seams, once the slivers have been absorbed.
import ../design/design { Stroke }
import ../design/own_seam { Surface }
import ../geometry/cut { Course, Slit, touching }
import ../geometry/point { Point }
import ../geometry/shape { Shape, distance_to }
import ./areas { Area, AreaCut, areas_at, cuts_by, is_near_lead, on_lead }
import ./knots { cut_from_knot, knot_size }
import ./seams
import ./slivers { Checked }

// Why a stroke cuts nothing.
pub type Idleness = off_surface | heads_away | no_lead | along_line | one_piece

// `slit` is set if the stroke only opened a ring when it was laid.
pub type Fate = laid(path: List<Point>, slit: Slit?) | idle(Idleness)

pub data Lay { stroke: Stroke, fate: Fate }

pub fn Lay.path(self) -> List<Point>? {
  if @fate is :laid(path, _) { path } else { none }
}

// Whether it runs along one of these edges, which are given by their middles.
pub fn Lay.is_on_any(self, middles: [Point]) -> Bool {
  @fate is :laid(path, _) and middles.any(middle => distance_to(path, middle) < touching)
}

// `ends` has the design's lines, and both ends of each stroke that's laid.
pub data Laying { areas: List<Area>, ends: List<Course>, lays: List<Lay> = [] }

pub fn Laying.new(regions: [Checked]) -> Laying {
  areas = regions.map(checked => {
    (region, outline) = (checked.region, checked.inspection.outline)
    Area { surface: region.surface, glass: region.glass, outline, bounds: outline.bounds() }
  })

  Laying { areas, ends: seams.loose_ends(regions.map(checked => checked.region)) }
}

// Lays these in order, but for those that are known to end up with one piece on both sides.
pub fn Laying.after(take self, strokes: [Stroke], one_sided: [Stroke]) -> Laying {
  claim identical(result.lays.map(lay => lay.stroke), strokes.list())

  var lays = List<Lay>()
  for stroke in strokes {
    is_left_out = one_sided.any(other => (other.seam, other.repeat) == (stroke.seam, stroke.repeat))
    lays.push(Lay { stroke, fate: if is_left_out { :idle(:one_piece) } else { @lay(stroke) } })
  }

  Laying { ..self, lays }
}

fn Laying.lay(edit self, stroke: Stroke) -> Fate {
  found = @cut_by(stroke.course, stroke.surface)
  if found is some(made)
      and @is_across(made, stroke.surface)
      and @areas[made.index].parts(made.cut) is some(parts) {
    return @divide(made, parts)
  }

  :idle(@why_idle(stroke, found))
}

// Puts a cut's parts in place of its area, and leaves both its ends for the page to carry on.
fn Laying.divide(edit self, made: AreaCut, parts: [Area]) -> Fate {
  cut = made.cut
  slit = cut.slit(@areas[made.index].outline)
  @areas[made.index] = parts[0]
  @areas.extend(parts[1..])
  backward = cut.onward.reversed().after(cut.length())
  @ends.extend([cut.onward, Course { ..backward, from: cut.start.point }])
  :laid(cut.path, slit)
}

// The cut that a course would make. From a spot on lead, the `wanted` surface is tried first.
pub fn Laying.cut_by(self, course: Course, wanted: Surface? = none) -> AreaCut? {
  if @is_at_knot(course.from) { return cut_from_knot(@areas, course, wanted) }
  cuts_by(@areas, course, wanted).first()
}

fn Laying.is_at_knot(self, point: Point) -> Bool {
  @ends.any(end => end.from.distance(point) <= knot_size) and is_near_lead(@areas, point, on_lead)
}

fn Laying.is_across(self, found: AreaCut, surface: Surface) -> Bool {
  @areas[found.index].surface == surface
}

// Why a stroke couldn't be laid, given the cut that its course would make.
fn Laying.why_idle(self, stroke: Stroke, found: AreaCut?) -> Idleness {
  // It cuts the right glass, but so near a line that it takes nothing off.
  if found is some(made) and @is_across(made, stroke.surface) { return :along_line }
  if not @is_on_its_surface(stroke) { return :off_surface }
  if found is not none { return :heads_away }

  // It cuts nothing, so it either keeps to a line, or goes round in a circle or out of the window.
  if @keeps_to_lead(stroke.course) { :along_line } else { :no_lead }
}

// At a knot, its spot is on all the glass that meets there.
fn Laying.is_on_its_surface(self, stroke: Stroke) -> Bool {
  spot = stroke.course.from
  reach = if @is_at_knot(spot) { knot_size } else { on_lead }
  areas_at(@areas, spot, reach).any(index => @areas[index].surface == stroke.surface)
}

fn Laying.keeps_to_lead(self, course: Course) -> Bool {
  [course.from, course.after(2.0).from].all(point => is_near_lead(@areas, point, 2.0 * on_lead))
}

// The ring that one of her seams has opened in this piece, if nothing has parted it since.
pub fn slit_in(outline: Shape, lays: [Lay]) -> Slit? {
  for lay in lays {
    if lay.fate is :laid(_, some(slit)) and lay.is_on_any(outline.slit_middles()) { return slit }
  }

  none
}
