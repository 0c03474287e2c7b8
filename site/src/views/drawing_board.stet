// Lies over the pattern while a seam is being drawn, and follows the drag.
import ../drafting
import ../geometry/point { Bounds, Point, at }
import ../geometry/svg
import ./spot { Spot }

// A press snaps to a line that's this many pixels away, and a shorter drag than this is only a
// click.
const near_pixels = 6.0

// The pointer that's drawing, and where it was pressed on the screen.
type Press { id: Int, place: Point, has_moved: Bool = false }

pub view DrawingBoard(paper: Bounds, unit: F64) {
  var press: Press? = none

  fn scale(event: PointerEvent) -> F64 { paper.size().x / event.width }
  fn place(event: PointerEvent) -> Point { paper.low + at(event.x, event.y) * scale(event) }

  fn grab(event: PointerEvent) {
    // Otherwise the drag would pan the pattern.
    event.stop_propagation()
    if event.button != 0 or @press is not none or drafting.board is none { return }
    @press = Press { id: event.id, place: at(event.client_x, event.client_y) }

    // On a small screen, that many pixels would reach too far.
    drafting.press(place(event), near_pixels * min(scale(event), unit))
  }

  fn drag(event: PointerEvent) {
    held = @press else return
    if event.id != held.id { return }
    has_moved = held.place.distance(at(event.client_x, event.client_y)) >= near_pixels
    @press = Press { ..held, has_moved }
    if has_moved { drafting.aim_at(place(event)) }
  }

  fn let_go(event: PointerEvent) {
    if @press?.id != event.id { return }
    if @press.take()?.has_moved == true { drafting.finish() }
  }

  if drafting.path is some(path) {
    <path class="draft" d={svg.line(path)} stroke-width={3.0 * unit}/>
  }
  <Spot course={drafting.course} unit={unit}/>
  <rect
    class="board"
    class.waiting={drafting.board is none}
    x={paper.low.x}
    y={paper.low.y}
    width={paper.size().x}
    height={paper.size().y}
    on.pointerdown={grab(event)}
    on.pointermove={drag(event)}
    on.pointerup={let_go(event)}
    on.pointercancel={@press = none}
  />
}
