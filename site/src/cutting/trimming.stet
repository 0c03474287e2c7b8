// Trims pieces back from the window's edge, to leave room for the frame. It comes after they've
// been laid out and put in order, so the allowance has no say in that.
import ../design/design { Design }
import ../design/limits { Limits }
import ../geometry/shape { Ring, Shape, encloses }
import ./inspection { Fault, Inspection, inspect, keeps_curve_limits }
import ./regions { parts_within }
import ./remains { Remains }

// Glass with less area than this is finer than the trim is measured, and counts as none.
const speck = 0.1 * 0.1

// The band round the window that's given up. The glass stops at `glass_line`, as if there were lead
// along `lead_line`. That's none if the real lead at the rim already leaves enough room.
pub type Strip { glass_line: Ring, lead_line: Ring? }

pub fn strip_of(design: Design) -> Strip? {
  claim (result is none) == (design.limits.edge_allowance == 0)

  if design.limits.edge_allowance == 0 { return none }
  depth = F64(design.limits.edge_allowance)
  extra = depth - design.limits.lead.gap / 2.0
  Strip {
    glass_line: design.frame.line_inside(depth),
    lead_line: if extra > 0.0 { design.frame.line_inside(extra) } else { none },
  }
}

// What the strip leaves of a piece, and the faults of that.
pub data Trimmed { remains: Remains, faults: List<Fault> }

// It's none if the strip takes nothing.
pub fn Strip.trim(self, whole: Inspection, limits: Limits) -> Trimmed? {
  claim if result is some(left) and left.faults.is_empty() {
    left.remains is :glass(template)
      and template.rings.size == 1
      and keeps_curve_limits(template, limits.skill)
  }

  // A window never curves inward, so a shape is clear of the strip if its corners are.
  untrimmed = Remains.of(whole)
  if untrimmed.to_draw().points().all(corner => encloses(@glass_line, corner)) { return none }
  if untrimmed is :hairline(outline) {
    return @trim_hairline(outline, limits) else all_taken(untrimmed, limits)
  }

  parts = parts_within(whole.outline, try @lead_line)
    .map(outline => inspect(outline, limits))
    .filter(part => not part.template.rings.is_empty() and part.template.area() > speck)
  first = parts.first() else return all_taken(untrimmed, limits)
  var template = copy first.template, faults = copy first.faults
  for part in parts[1..] {
    place = part.template.points().min_by(corner => template.clearance(corner))
      else panic("a template has no corners")
    faults.append([Fault { flaw: :waist, place }] + part.faults)
    template.rings.extend(part.template.rings)
  }

  Trimmed { remains: :glass(template), faults }
}

// A hairline is printed by its outline, so that has to keep clear too. It's none if none of it
// does.
fn Strip.trim_hairline(self, outline: Shape, limits: Limits) -> Trimmed? {
  rings = parts_within(outline, @glass_line).flat_map(part => part.rings)
  if rings.is_empty() { return none }
  remains = Remains.hairline(Shape { rings })
  Trimmed { remains, faults: [Fault { flaw: :sliver, place: remains.spot_for_number(limits) }] }
}

// The fault is marked where the piece's number is.
fn all_taken(untrimmed: Remains, limits: Limits) -> Trimmed {
  place = untrimmed.spot_for_number(limits)
  Trimmed { remains: :no_glass, faults: [Fault { flaw: :no_glass, place }] }
}
