// The seams that could be added to a troublesome piece.
import ../design/limits { Limits }
import ../geometry/cut { Course, Cut }
import ../geometry/mesh { Edge }
import ../geometry/shape { Shape, edge_of, turn_at }
import ./inspection { Inspection, inspect }
import ./regions { Region }

// A continuation carries on a line that stops at the piece's edge. A crosscut leaves an inward
// curve at a right angle, and is only for when there's no line to carry on.
pub type Style = continuation | crosscut

// `lead` is the seam's length, to the nearest millimeter.
pub data Seam { style: Style, cut: Cut, lead: Size }

pub fn Seam.new(style: Style, cut: Cut) -> Seam {
  Seam { style, cut, lead: cut.length().round().to_int_clamped(0, 1_000_000) }
}

// Where the design's lines stop, and how each was heading.
pub fn loose_ends(regions: [Region]) -> List<Course> {
  var ends = Map<(Int, Int), Course>()
  for ring in regions.flat_map(region => region.rings) {
    for line in ring.chunks_by(edge => edge.arc) {
      // A scrap of a line is lost under the solder, so there's nothing there for the eye to follow.
      if line.sum(edge => edge.segment().length()) < 2.0 { continue }
      for edge in [line[0].reversed(), line[line.size - 1]] { ends[edge.key()] = beyond(edge) }
    }
  }

  ends.values()
}

pub fn ends_on(outline: Shape, ends: [Course]) -> List<Course> {
  bounds = outline.bounds().grown(1.0)
  ends.filter(end => bounds.has(end.from) and outline.clearance(end.from) < 1.0)
}

pub fn beyond(edge: Edge) -> Course {
  Course { from: edge.to, heading: edge.arc.heading_at(edge.to), bend: edge.arc.bend() }
}

pub fn continuations(outline: Shape, ends: [Course]) -> List<Seam> {
  claim every seam in result { seam.style == :continuation }

  seams_along(outline, ways_on(ends), :continuation)
}

// Each line can go on round its own circle, straighten out, or swing the other way like an S.
pub fn ways_on(ends: [Course]) -> List<Course> {
  courses = ends.flat_map(end => {
    if end.bend == 0.0 { return [end] }
    [end, Course { ..end, bend: 0.0 }, Course { ..end, bend: -end.bend }]
  })

  // Of two seams that tie, the earlier wins. This order has them lean the same way round a flower.
  courses.sorted_by(course => course.bend < 0.0)
}

// A crosscut starts from each inward corner, and from every few millimeters of an inward curve.
pub fn crosscuts(outline: Shape) -> List<Seam> {
  claim every seam in result { seam.style == :crosscut }

  var courses = List<Course>()
  for ring in outline.rings {
    for i, from in ring {
      turn = turn_at(ring, i)
      is_crowded = courses.last() is some(last) and last.from.distance(from) < 4.0
      if turn >= 0.0 or (turn > -0.2 and is_crowded) { continue }
      heading = edge_of(ring, i).span().unit().right().rotated(-turn / 2.0)
      courses.push(Course { from, heading })
    }
  }

  seams_along(outline, courses, :crosscut)
}

fn seams_along(outline: Shape, courses: [Course], style: Style) -> List<Seam> {
  claim every seam in result { seam.style == style }

  cut.trails(outline, courses).filter_map(trail => trail.cut).map(found => Seam(style, found))
}

pub fn Seam.parts(self, piece: Inspection, limits: Limits) -> List<Inspection> {
  @cut.parts(piece.outline).map(outline => inspect(outline, limits))
}

// A seam works if it leaves fewer faults, with no sliver and no more narrow places than there were.
// `spare` is how many faults it's let off.
pub fn Seam.works(self, piece: Inspection, limits: Limits, spare: Int = 0) -> Bool {
  var faults = 0, width_faults = 0
  outlines = @cut.parts(piece.outline)

  // The smaller part comes first, and often settles it without the cost of inspecting the larger.
  for outline in outlines {
    part = inspect(outline, limits)
    faults += part.faults.size
    width_faults += part.width_faults()
    if part.has(:sliver) or faults >= piece.faults.size + spare { return false }
    if width_faults > piece.width_faults() { return false }
  }

  not outlines.is_empty()
}
