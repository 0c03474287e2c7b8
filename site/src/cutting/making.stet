// Makes a seam of the maker's own, from a line that she draws or from one of the page's.
import ../design/design { Design }
import ../design/own_seam { Anchor, OwnSeam, Surface }
import ../geometry/cut { Course, Cut }
import ../geometry/point { Point, at }
import ../geometry/shape { distance_to }
import ../geometry/tidying { cut_tolerance }
import ./areas { areas_at }
import ./laying { Laying }
import ./pattern { Pattern }

// Each cut tidies its parts, which may shift an earlier seam's edge. This is how far that can leave
// a seam's end off the seam that it's on, allowing for a few such shifts.
const on_seam = 2.5 * cut_tolerance

// The glass that her next seam would be laid on. The pattern needn't have caught up with her
// seams, but it has to be of this window.
pub fn board_for(design: Design, pattern: Pattern) -> Laying? {
  if (Design { ..pattern.design, seams: design.seams }) != design { return none }
  one_sided = pattern.lays.filter(lay => lay.fate is :idle(:one_piece)).map(lay => lay.stroke)
  pattern.bare.after(design.strokes(), one_sided)
}

// A corner that's near a point, or else a line that's within `reach`, or else the point itself.
pub fn snapped(board: Laying, point: Point, reach: F64) -> Point {
  corner = board.ends.map(end => end.from).min_by(corner => corner.distance(point))
  if corner is some(near) and near.distance(point) <= 1.5 * reach { return near }
  on_line = board.areas
    .filter(area => area.bounds.grown(reach).has(point))
    .map(area => area.outline.nearest(point))
    .min_by(near => near.distance(point))
  if on_line is some(near) and near.distance(point) <= reach { near } else { point }
}

// It's none if the spot is outside the window.
pub fn drawn(design: Design, board: Laying, course: Course) -> OwnSeam? {
  if board.cut_by(course) is some(found) {
    return made(design, board, course, board.areas[found.index].surface, ends_of(found.cut))
  }

  under_spot = try areas_at(board.areas, course.from).first()
  made(design, board, course, board.areas[under_spot].surface, [course.from])
}

// The seam at this place among the page's, or a `rival` of it, after any that it starts or ends on.
pub fn kept(pattern: Pattern, place: Int, rival: read Cut? = none) -> List<OwnSeam> {
  var cuts: List<Cut> = [rival else pattern.mends[place].seam().cut]
  for mend in reverse pattern.mends[..place] {
    earlier = mend.seam().cut
    if cuts.any(later => rests_on(later, earlier)) { cuts.insert(0, earlier) }
  }

  cuts.map(found => {
    inside = found.path[0].halfway_to(found.path[1])
    area = pattern.bare.areas.max_by(area => {
      area.outline.clearance(inside) * (if area.outline.has(inside) { 1.0 } else { -1.0 })
    }) else panic("a window has no glass")

    made(pattern.design, pattern.bare, course_of(found), area.surface, ends_of(found))
  })
}

// Two seams that only set off from the same corner, or come to the same one, are both on that.
fn rests_on(later: Cut, earlier: Cut) -> Bool {
  carries_on = later.start.point.distance(earlier.end.point) <= 3.0 * on_seam
  carries_on or ends_of(later).any(end => {
    distance_to(earlier.path, end) <= on_seam
      and ends_of(earlier).all(other => other.distance(end) > on_seam)
  })
}

fn ends_of(found: Cut) -> List<Point> { [found.start.point, found.end.point] }

// A cut's steps are a little inside its circle, so this is aimed at the very point where it ended.
fn course_of(found: Cut) -> Course {
  (chord, bend) = (found.end.point - found.start.point, found.onward.bend)
  half_turn = (chord.length() * bend / 2.0).asin()
  Course { from: found.start.point, heading: chord.unit().rotated(-half_turn), bend }
}

// It belongs to the frontmost motif that shows at any of the points where it touches lead.
fn made(
  design: Design,
  board: Laying,
  course: Course,
  surface: Surface,
  touches: [Point],
) -> OwnSeam {
  touched =
    touches.flat_map(point => areas_at(board.areas, point)).map(index => board.areas[index].surface)
  motif = design.motifs.last_where(motif => touched.has(:motif(motif.id)))
  OwnSeam { owner: motif?.id, surface, pose: (Anchor { frame: design.frame, motif }).pose(course) }
}
