// The seam that's being drawn, and how a seam becomes the maker's.
import widgets/toasts
import ./cutting/laying { Laying }
import ./cutting/making
import ./design/design { max_seams }
import ./design/own_seam { OwnSeam }
import ./editing
import ./focus
import ./geometry/cut { Course, Cut }
import ./geometry/point { Point, at, polar }
import ./patterns
import ./studio

// The dials move by a millimeter, so with this reach they can get to any corner or line.
const dials_reach = 0.7

pub live is_on = focus.part == :new_seam

// It's none until the pattern has caught up with a change of window.
pub live board: Laying? = if @is_on and patterns.latest is some(pattern) {
  making.board_for(studio.design, pattern)
} else {
  none
}

// The course that the dials show, and how far its spot may snap.
pub var draft = Course { from: Point {}, heading: at(1.0, 0.0) }
var reach = dials_reach

pub live course = Course { ..@draft, from: snapped(@draft.from, @reach) }
pub live path: List<Point>? = @board?.cut_by(@course)?.cut.path

fn snapped(point: Point, within: F64) -> Point {
  if @board is some(board) { making.snapped(board, point, within) } else { point }
}

pub fn begin() {
  if studio.design.seams.size == max_seams { return refuse(1) }
  set(Course { from: Point {}, heading: at(1.0, 0.0) })
  focus.pick(:new_seam)
}

pub fn cancel() {
  if @is_on { focus.let_go() }
}

pub fn set(turned: Course) {
  @draft = turned
  @reach = dials_reach
}

// A spot that doesn't snap goes to a whole millimeter from the top left, as the dials would put it.
pub fn press(point: Point, within: F64) {
  corner = studio.design.frame.size() / -2.0
  rounded = corner + at((point.x - corner.x).round(), (point.y - corner.y).round())
  @draft.from = snapped(if within > dials_reach { rounded } else { point }, within)
  @reach = 0.0
}

pub fn aim_at(point: Point) {
  @draft.heading = polar(1.0, (point - @draft.from).angle().to_degrees().round().to_radians())
}

pub fn finish() {
  glass = @board else return
  seam = making.drawn(studio.design, glass, @course)
    else return toasts.show("A seam has to start inside the window.", kind: :warning)

  add([seam])
}

// Makes the seam of the page's that's picked her own, or else a rival of it.
pub fn keep(rival: read Cut? = none) {
  (some(:seam(number)), some(pattern)) = (focus.part, patterns.latest) else return
  if patterns.is_current { add(making.kept(pattern, number - 1, rival)) }
}

fn add(seams: [OwnSeam]) {
  focus.pick(:own(editing.add_seams(seams) else return refuse(seams.size)))
}

fn refuse(wanted: Int) {
  advice = if wanted == 1 {
    "Delete one to make room."
  } else {
    "This would add {wanted}, with the seams that it starts or ends on."
  }

  toasts.show("You can have {max_seams} seams of your own. {advice}", kind: :warning)
}
