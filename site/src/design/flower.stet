import ../geometry/arc { Arc, circle, line }
import ../geometry/point { Point, polar }
import ./frame { Frame }
import ./motif { Motif, share }
import ./patch { Patch }

// The back row comes first, and the heart last.
pub fn patches(flower: Motif, frame: Frame) -> List<Patch> {
  center = flower.center(frame)
  var laid = List<Patch>(), radius = flower.radius(frame)
  for row in 0..flower.rows {
    glass = if row % 2 == 0 { flower.glass } else { flower.accent }
    for i in 0..flower.count {
      angle = flower.angle() + flower.step() * (F64(i) + F64(row) / 2.0)
      laid.push(Patch { outline: petal(flower, center, radius, angle), glass })
    }

    // The next row ends where this row's petals part, or well away from there. A tip that only just
    // poked out would make a notch that no seam could cure.
    radius *= if parting(flower) < 0.4 { 0.62 } else { min(parting(flower), 0.72) }
  }

  if flower.heart > 0 {
    heart = circle(center, flower.radius(frame) * share(flower.heart))
    laid.push(Patch { outline: heart, glass: flower.center_glass })
  }

  laid
}

// How far out a petal parts from its neighbors, as a share of its length. Parting early makes it
// pointed, and parting late gives it a cleft, like a cherry blossom's.
fn parting(flower: Motif) -> F64 {
  half_step = flower.step() / 2.0
  if_round = half_step.cos() / (1.0 + half_step.sin())
  min(0.95, if_round * (1.25 - 0.7 * share(flower.point)))
}

fn petal(flower: Motif, center: Point, radius: F64, angle: F64) -> List<Arc> {
  (left, right) = (angle - flower.step() / 2.0, angle + flower.step() / 2.0)
  left_base = center + polar(radius * parting(flower), left)
  right_base = center + polar(radius * parting(flower), right)
  tip = center + polar(radius, angle)

  // A side that was any fuller would overlap the next petal.
  sweep = 1.9 * share(flower.fullness) * polar(1.0, left).turn_to(tip - left_base)
  [
    line(center, left_base),
    Arc { from: left_base, to: tip, sweep },
    Arc { from: tip, to: right_base, sweep },
    line(right_base, center),
  ]
}
