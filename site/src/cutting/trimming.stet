// Trims pieces back from the window's edge, to leave room for the frame. It comes after they've
// been laid out and put in order, so the allowance has no say in that.
import ../design/design { Design }
import ../design/limits { Limits }
import ../geometry/shape { Ring, Shape, encloses }
import ./inspection { Fault, Inspection, inspect, keeps_curve_limits, spot_for_number, to_draw }
import ./regions { parts_within }

// Glass with less area than this is finer than the trim is measured, and counts as none.
const speck = 0.1 * 0.1

// The band round the window that's given up. The glass stops at `glass_line`, as if there were lead
// along `lead_line`. That's none if the real lead at the rim already leaves enough room.
pub type Strip { glass_line: Ring, lead_line: Ring? }

pub fn strip_of(design: Design) -> Strip? {
  claim (result is none) == (design.limits.edge_allowance == 0)

  if design.limits.edge_allowance == 0 { return none }
  depth = F64(design.limits.edge_allowance)
  extra = depth - design.limits.lead.gap / 2.0
  Strip {
    glass_line: design.frame.line_inside(depth),
    lead_line: if extra > 0.0 { design.frame.line_inside(extra) } else { none },
  }
}

// An inspection of what the strip leaves of a piece, or none if it takes nothing.
pub fn Strip.trim(self, whole: Inspection, limits: Limits) -> Inspection? {
  claim if result is some(left) and left.faults.is_empty() {
    left.template.rings.size == 1 and keeps_curve_limits(left.template, limits.skill)
  }

  // A window never curves inward, so a shape is clear of the strip if its corners are.
  corners = to_draw(whole.template, whole.outline).points()
  if corners.all(corner => encloses(@glass_line, corner)) { return none }
  if whole.template.rings.is_empty() { return @trim_hairline(whole, limits) }

  parts = parts_within(whole.outline, try @lead_line)
    .map(outline => inspect(outline, limits))
    .filter(part => not part.template.rings.is_empty() and part.template.area() > speck)
  var left = copy parts.first() else return nothing_left(whole, limits)
  for part in parts[1..] {
    place = part.template.points().min_by(corner => left.template.clearance(corner))
      else panic("a template has no corners")
    left.faults.append([Fault { flaw: :waist, place }] + part.faults)
    left.outline.rings.extend(part.outline.rings)
    left.template.rings.extend(part.template.rings)
  }

  left
}

// A sliver that's thinner than the lead is printed by its outline, so that has to keep clear too.
fn Strip.trim_hairline(self, whole: Inspection, limits: Limits) -> Inspection {
  outline = Shape { rings: parts_within(whole.outline, @glass_line).flat_map(part => part.rings) }
  if outline.rings.is_empty() { return nothing_left(whole, limits) }
  sliver = Fault { flaw: :sliver, place: spot_for_number(outline, limits) }
  Inspection { outline, template: Shape { rings: [] }, faults: [sliver] }
}

// The fault is marked where the piece's number is.
fn nothing_left(whole: Inspection, limits: Limits) -> Inspection {
  (nothing, place) =
    (Shape { rings: [] }, spot_for_number(to_draw(whole.template, whole.outline), limits))
  Inspection { outline: nothing, template: nothing, faults: [Fault { flaw: :no_glass, place }] }
}
