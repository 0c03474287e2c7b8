// How far an outline turns at each corner, allowing for the arcs that its straight steps stand for.
//
// Along an arc, each corner has half the turn of the step on either side. But the last half step is
// lost in the corner where the arc ends, so a bay would look shallower than it is, and a notch
// blunter. An outline doesn't keep its arcs, so that turn is judged from the step before.
import ./arc { max_step_turn, max_stray }
import ./point { Point }
import ./shape { edge_of, turn_at }

// Edges that are shorter than this round off a notch, and aren't the steps of an arc.
const least_step = 0.3

// A corner's inward turn in radians, and the length of the edge that follows it.
pub data Corner { turn: F64, length: F64 }

pub fn corners_of(ring: [Point]) -> List<Corner> {
  List.filled_by(ring.size, i => Corner {
    turn: -turn_at(ring, i),
    length: edge_of(ring, i).length(),
  })
}

// Each corner's inward turn, once the ends of its arcs have been given back. `allowance` is how far
// each millimeter of such an end may turn inward for free.
pub fn along_arcs(corners: [Corner], allowance: F64 = 0.0) -> List<F64> {
  var turns = corners.map(corner => corner.turn)
  for i, start in corners {
    next = (i + 1) % corners.size
    (before, end) = (corners[(i + corners.size - 1) % corners.size], corners[next])
    free = allowance * start.length
    lost = lost_turn(start.turn, end.turn, start.length, before.length, free)
      - lost_turn(end.turn, start.turn, start.length, end.length, free)
    turns[i] += lost
    turns[next] -= lost
  }

  turns
}

// An arc takes a `step`, turns by `near`, and goes on along an edge of this `length`, at whose end
// the outline turns by `far`. This is how much more the arc has turned by then than those show.
fn lost_turn(near: F64, far: F64, length: F64, step: F64, free: F64) -> F64 {
  if step < least_step or not is_on_an_arc(near, max(step, length)) { return 0.0 }
  rest = near.abs() * (min(1.0, length / step) - 0.5)
  shown = max(0.0, far * near.sign())
  lost = min(rest, 4.0 * max_stray / length) - shown
  if near > 0.0 { max(0.0, lost - free) } else { -max(0.0, lost) }
}

// Tidying an outline can join two of a tiny arc's steps.
fn is_on_an_arc(turn: F64, step: F64) -> Bool {
  most = max_step_turn * (if step < 1.2 { 2.1 } else { 1.2 })
  turn.abs() < most and turn.abs() * step < 16.0 * max_stray
}
