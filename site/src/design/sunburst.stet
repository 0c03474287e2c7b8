import ../geometry/arc { Arc, around }
import ../geometry/point { Point, at, polar }
import ./frame { Frame }
import ./motif { Motif, share }
import ./patch { Patch }

// Each ray has a patch in each row, and the disc comes last.
pub fn patches(sun: Motif, frame: Frame) -> List<Patch> {
  fan = Fan(sun, frame)
  disc = sun.radius(frame)
  parting = fan.radius - (fan.radius - disc) * 0.85 * share(sun.point)
  var laid = List<Patch>()
  for row in 0..sun.rows {
    inner = disc + (parting - disc) * F64(row) / F64(sun.rows)
    outer = disc + (parting - disc) * F64(row + 1) / F64(sun.rows)
    for ray in 0..sun.count {
      is_pointed = row == sun.rows - 1 and sun.point > 0
      end: List<Arc> = if is_pointed { fan.point(ray, outer) } else { [fan.across(ray, outer)] }
      outline = end + [
        fan.side(ray + 1, outer, inner),
        fan.across(ray, inner).reversed(),
        fan.side(ray, inner, outer),
      ]
      laid.push(Patch { outline, glass: if (ray + row) % 2 == 0 { sun.glass } else { sun.accent } })
    }
  }

  rim = List.filled_by(sun.count, ray => fan.across(ray, disc))
  laid.push(Patch { outline: rim, glass: sun.center_glass })
  laid
}

// The lines between the rays. Each is an arc from the center, which has swung aside by `curl` when
// it reaches `radius`.
pub type Fan { center: Point, pub readonly radius: F64, first_angle: F64, step: F64, curl: F64 }

pub fn Fan.new(sun: Motif, frame: Frame) -> Fan {
  center = sun.center(frame)
  to_furthest_corner = (frame.size() / 2.0 + at(center.x.abs(), center.y.abs())).length()

  // The extra takes the rays' ends clear of the corner, and gives even a huge disc some rays.
  length = max(0.0, to_furthest_corner - sun.radius(frame)) + 20.0
  Fan {
    center,
    radius: sun.radius(frame) + length * share(sun.reach),
    first_angle: sun.angle() - sun.step() / 2.0,
    step: sun.step(),
    curl: 1.1 * share(sun.curl),
  }
}

pub fn Fan.swing(self, distance: F64) -> F64 { (distance / @radius * @curl.sin()).asin() }

// The direction from the center to a point on the line that begins a ray.
fn Fan.angle(self, ray: Int, distance: F64) -> F64 {
  @first_angle + @step * F64(ray) + @swing(distance)
}

fn Fan.side(self, ray: Int, from: F64, to: F64) -> Arc {
  Arc {
    from: @center + polar(from, @angle(ray, from)),
    to: @center + polar(to, @angle(ray, to)),
    sweep: 2.0 * (@swing(to) - @swing(from)),
  }
}

fn Fan.across(self, ray: Int, distance: F64) -> Arc {
  around(@center, distance, @angle(ray, distance), @angle(ray + 1, distance))
}

fn Fan.point(self, ray: Int, base_distance: F64) -> List<Arc> {
  base = @across(ray, base_distance)
  tip = @center + polar(@radius, @angle(ray, @radius) + @step / 2.0)
  curl = @side(ray, base_distance, @radius).sweep

  // The sides of a short, wide point have to bulge, or they'd cut into the ray below.
  least_out = 2.0 * base.heading_at(base.from).turn_to(tip - base.from)
  least_back = 2.0 * (base.to - tip).turn_to(base.heading_at(base.to))
  [
    Arc { from: base.from, to: tip, sweep: max(curl, least_out) },
    Arc { from: tip, to: base.to, sweep: max(-curl, least_back) },
  ]
}
