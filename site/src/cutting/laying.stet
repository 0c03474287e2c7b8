// Lays the maker's own seams, once the slivers have been absorbed.
import ../design/design { Stroke }
import ../design/glass { Glass }
import ../design/own_seam { Surface }
import ../geometry/cut { Course, Cut, Slit, touching }
import ../geometry/inset
import ../geometry/point { Bounds, Point }
import ../geometry/shape { Shape, distance_to }
import ../geometry/tracing { max_run_up }
import ./seams
import ./slivers { Checked }

// A spot this near a line is on it. Outlines are a little off their arcs, and a motif that grows
// makes that worse.
pub const on_lead = 0.25

// Corners that are this near each other are one to her eye, since the lead hides what's between.
const knot = 2.0

// A region, or a part that her seams have left of one.
pub data Area { surface: Surface, glass: Glass, outline: Shape, bounds: Bounds }

// Why a stroke cuts nothing.
pub type Idleness = off_surface | heads_away | no_lead | along_line | one_piece

// `slit` is set if the stroke only opened a ring when it was laid.
pub type Fate = laid(path: List<Point>, slit: Slit?) | idle(Idleness)

pub data Lay { stroke: Stroke, fate: Fate }

pub fn Lay.path(self) -> List<Point>? {
  if @fate is :laid(path, _) { path } else { none }
}

// Whether it runs along one of these edges, which are given by their middles.
pub fn Lay.is_on_any(self, middles: [Point]) -> Bool {
  @fate is :laid(path, _) and middles.any(middle => distance_to(path, middle) < touching)
}

// `ends` has the design's lines, and both ends of each stroke that's laid.
pub data Laying { areas: List<Area>, ends: List<Course>, lays: List<Lay> = [] }

pub fn Laying.new(regions: [Checked]) -> Laying {
  areas = regions.map(checked => {
    (region, outline) = (checked.region, checked.inspection.outline)
    Area { surface: region.surface, glass: region.glass, outline, bounds: outline.bounds() }
  })

  Laying { areas, ends: seams.loose_ends(regions.map(checked => checked.region)) }
}

// Lays these in order, but for those that are known to end up with one piece on both sides.
pub fn Laying.after(take self, strokes: [Stroke], one_sided: [Stroke]) -> Laying {
  claim identical(result.lays.map(lay => lay.stroke), strokes.list())

  var lays = List<Lay>()
  for stroke in strokes {
    is_left_out = one_sided.any(other => (other.seam, other.repeat) == (stroke.seam, stroke.repeat))
    lays.push(Lay { stroke, fate: if is_left_out { :idle(:one_piece) } else { @lay(stroke) } })
  }

  Laying { ..self, lays }
}

fn Laying.lay(edit self, stroke: Stroke) -> Fate {
  spot = stroke.course.from
  near = @areas_at(spot, reach: if @is_at_corner(spot) { knot } else { on_lead })
  is_on_surface = near.any(index => @areas[index].surface == stroke.surface)
  (index, found) = @run(stroke.course, stroke.surface)
    else return :idle(if is_on_surface { @miss(stroke.course) } else { :off_surface })
  area = copy @areas[index]
  if area.surface != stroke.surface {
    return :idle(if is_on_surface { :heads_away } else { :off_surface })
  }

  slit = found.slit(area.outline)
  parts =
    found.parts(area.outline).map(outline => Area { ..area, outline, bounds: outline.bounds() })

  // What it cut off was too thin to have an outline.
  if parts.size < (if slit is none { 2 } else { 1 }) { return :idle(:along_line) }
  @areas[index] = parts[0]
  @areas.extend(parts[1..])
  backward = found.onward.reversed().after(found.length())
  @ends.extend([found.onward, Course { ..backward, from: found.start.point }])
  :laid(found.path, slit)
}

// The areas that a point is in or on the lead of, nearest first.
pub fn Laying.areas_at(self, point: Point, reach: F64 = on_lead) -> List<Int> {
  List
    .filled_by(@areas.size, index => index)
    .filter(index => {
      area = @areas[index]
      area.bounds.grown(reach).has(point)
        and (area.outline.clearance(point) <= reach or area.outline.has(point))
    })
    .sorted_by(index => @areas[index].outline.clearance(point))
}

// The area that a course would cut, and how. At a corner, the `wanted` surface is tried first.
pub fn Laying.run(self, course: Course, wanted: Surface? = none) -> (Int, Cut)? {
  direct = @ways_from(course, wanted)
  if not @is_at_corner(course.from) { return direct.first() }
  if direct.first() is some(way) and @takes_off(way, knot) { return way }

  // From one corner of a knot, it may only clip another, or miss the glass that's just beyond. It
  // isn't moved within glass that it already runs well into.
  crossed = direct.filter(way => way.1.length() > max_run_up).map(way => way.0)
  ways = direct + @ways_past_knot(course, wanted, crossed)

  // If it can only cut a thin sliver, it does, but not a speck or a hair.
  ways.first_where(way => @takes_off(way, knot))
    else ways.first_where(way => way.1.length() > knot and @takes_off(way, 2.0 * touching))
}

// How a course would cut each area that its spot is in or on the lead of.
fn Laying.ways_from(
  self,
  course: Course,
  wanted: Surface?,
  except: [Int] = [],
) -> List<(Int, Cut)> {
  @areas_at(course.from).sorted_by(index => @areas[index].surface != wanted).filter_map(index => {
    if except.has(index) { return none }
    outline = @areas[index].outline
    from = outline.nearest(course.from)
    found = if from.distance(course.from) <= on_lead {
      tracing.from_edge(outline, Course { ..course, from })
    } else {
      tracing.through(outline, course)
    }

    (index, try found)
  })
}

fn Laying.is_at_corner(self, point: Point) -> Bool {
  @ends.any(end => end.from.distance(point) <= knot)
    and @areas_at(point).any(index => @areas[index].outline.clearance(point) <= on_lead)
}

// Whether a cut opens a ring, or takes off a part that's at least this wide somewhere.
fn Laying.takes_off(self, way: (Int, Cut), width: F64) -> Bool {
  (outline, found) = (@areas[way.0].outline, way.1)
  if found.slit(outline) is not none { return true }
  [smaller, _] = found.parts(outline) else return false
  not inset.of(smaller, width / 2.0).shape.rings.is_empty()
}

// The cuts from each corner of the knot instead, nearest first, and then those across each area
// that the course soon gets into.
fn Laying.ways_past_knot(
  self,
  course: Course,
  wanted: Surface?,
  except: [Int],
) -> List<(Int, Cut)> {
  entered = @areas_entered(course)

  // One that keeps to the lead mustn't be moved off it.
  reach = if entered.is_empty() { touching } else { knot }
  var corners = @areas
    .filter(area => area.bounds.grown(reach).has(course.from))
    .flat_map(area => area.outline.points())
    .filter(corner => corner.distance(course.from) <= reach)
    .sorted_by(corner => corner.distance(course.from))
  corners.dedup()
  corners.flat_map(from => @ways_from(Course { ..course, from }, wanted, except: except))
    + entered.filter_map(((index, further)) => {
      if except.has(index) { return none }
      (index, try tracing.through(@areas[index].outline, further))
    })
}

// Each area in which a course gets clear of the lead within its run-up, and how it goes on there.
fn Laying.areas_entered(self, course: Course) -> List<(Int, Course)> {
  var entered = List<(Int, Course)>()
  for step in 1..=20 {
    further = course.after(max_run_up * F64(step) / 20.0)
    for index in @areas_at(further.from) {
      outline = @areas[index].outline
      is_clear = outline.has(further.from) and outline.clearance(further.from) > touching
      if is_clear and entered.last()?.0 != index { entered.push((index, further)) }
    }
  }

  entered
}

// A course that cuts no area either keeps to a line, or goes round in a circle or out of the
// window.
fn Laying.miss(self, course: Course) -> Idleness {
  next = course.after(2.0).from
  is_along = [course.from, next].all(point => {
    @areas_at(point).any(index => @areas[index].outline.clearance(point) <= 2.0 * on_lead)
  })

  if is_along { :along_line } else { :no_lead }
}

// The ring that one of her seams has opened in this piece, if nothing has parted it since.
pub fn slit_in(outline: Shape, lays: [Lay]) -> Slit? {
  for lay in lays {
    if lay.fate is :laid(_, some(slit)) and lay.is_on_any(outline.slit_middles()) { return slit }
  }

  none
}
