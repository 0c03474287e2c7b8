// Makes a piece's template, and checks it against the limits.
import ../design/limits { Limits, Skill, max_taper }
import ../geometry/inset
import ../geometry/point { Point }
import ../geometry/shape { Shape, edge_of }
import ../geometry/turning { Corner, along_arcs, corners_of }
import ./stretches { Millidegrees, Stretch, breaks_round, shortest_round, stays_within }

pub table Flaw | label: Str           | is_of_width: Bool {
  no_glass     | "No glass left"      | true
  sliver       | "Sliver"             | true
  waist        | "Narrow waist"       | true
  needle       | "Long thin point"    | true
  hole         | "Hole"               | false
  notch        | "Sharp notch"        | false
  tight        | "Tight inward curve" | false
  deep         | "Deep inward curve"  | false
}

// The place of a sliver or a waist may be off the glass, so it's marks.stet that places the rings.
pub data Fault { flaw: Flaw, place: Point }

// Each kind once.
pub fn flaws_among(faults: [Fault]) -> List<Flaw> {
  Flaw.all.filter(flaw => faults.any(fault => fault.flaw == flaw))
}

// The outline runs along the middle of the lead. The template is the glass itself, and is what the
// faults are found in. Where the lead closes up a waist, the template has a lobe on each side.
pub data Inspection { outline: Shape, template: Shape, faults: List<Fault> }

pub fn Inspection.has(self, flaw: Flaw) -> Bool { @faults.any(fault => fault.flaw == flaw) }
pub fn Inspection.width_faults(self) -> Int { @faults.count(fault => fault.flaw.is_of_width) }
pub fn Inspection.needles(self) -> Int { @faults.count(fault => fault.flaw == :needle) }

// However a needle is cut across, its tip is still a needle or a sliver. A slit ring has yet to be
// parted, even if it has no fault because the lead hides the rest of the ring.
pub fn Inspection.needs_seam(self) -> Bool {
  @faults.any(fault => fault.flaw != :needle) or @outline.has_slit()
}

pub fn inspect(outline: Shape, limits: Limits) -> Inspection {
  claim identical(result.outline, outline)
  claim if result.faults.is_empty() { keeps_curve_limits(result.template, limits.skill) }

  glass = inset.in_lobes(outline, limits.lead.gap / 2.0)
  curves = curve_faults(glass.shape, limits.skill)
  Inspection {
    outline,
    template: glass.shape,
    faults: width_faults(outline, glass, limits) + holes_in(outline) + curves,
  }
}

fn holes_in(outline: Shape) -> List<Fault> {
  claim result.is_empty() == (outline.rings.size <= 1)

  if outline.rings.is_empty() { return [] }
  outline.rings[1..].map(hole => Fault { flaw: :hole, place: hole[0] })
}

// The core of a piece is everywhere that the middle of a circle of the least width can go.
fn core_of(outline: Shape, limits: Limits) -> inset.Inset {
  inset.of(outline, limits.lead.gap / 2.0 + F64(limits.skill.min_width) / 2.0)
}

// Whether an inspection would find a sliver, for less than it costs to make one.
pub fn is_too_thin(outline: Shape, limits: Limits) -> Bool {
  core_of(outline, limits).shape.rings.is_empty()
}

// A sliver has no core, a waist pinches it, and a needle reaches far out from it.
fn width_faults(outline: Shape, glass: inset.Inset, limits: Limits) -> List<Fault> {
  claim if result.is_empty() { glass.pinches.is_empty() }

  radius = F64(limits.skill.min_width) / 2.0
  core = core_of(outline, limits)
  if core.shape.rings.is_empty() {
    bounds = outline.bounds()
    return [Fault { flaw: :sliver, place: bounds.low.halfway_to(bounds.high) }]
  }

  waists = if core.pinches.is_empty() { glass.pinches } else { core.pinches }
  tips = glass.shape.rings.flat_map(ring => far_tips(ring, core.shape, radius + max_taper))
  waists.map(place => Fault { flaw: :waist, place })
    + tips.map(place => Fault { flaw: :needle, place })
}

// The corners that are beyond `reach` from the core, and further than those on either side.
fn far_tips(ring: [Point], core: Shape, reach: F64) -> List<Point> {
  landmarks = core.points()
  distances = ring.map(point => {
    is_near = landmarks.any(landmark => landmark.distance(point) <= reach)
    if is_near { 0.0 } else { core.clearance(point) }
  })

  var tips = List<Point>()
  for i, distance in distances {
    (before, after) = (distances[(i + ring.size - 1) % ring.size], distances[(i + 1) % ring.size])
    if distance > reach and distance >= before and distance >= after { tips.push(ring[i]) }
  }

  tips
}

// The template is all in one, with no hole, and no stretch of its edge turns inward too tightly or
// too far.
pub spec fn keeps_curve_limits(template: Shape, skill: Skill) -> Bool {
  template.rings.size <= 1 and every ring in template.rings { is_gentle(ring, skill) }
}

spec fn is_gentle(ring: [Point], skill: Skill) -> Bool {
  stays_within(turns_beyond_radius(corners_of(ring), skill), skill.max_corner * 1000)
    and stays_within(inward_turns(corners_of(ring)), skill.max_bay * 1000)
}

fn curve_faults(template: Shape, skill: Skill) -> List<Fault> {
  claim result.is_empty() == every ring in template.rings { is_gentle(ring, skill) }

  var faults = List<Fault>()
  for ring in template.rings { faults.append(bends_in(ring, skill)) }
  faults
}

fn bends_in(ring: [Point], skill: Skill) -> List<Fault> {
  claim result.is_empty() == is_gentle(ring, skill)

  corners = corners_of(ring)
  tight = breaks_round(turns_beyond_radius(corners, skill), skill.max_corner * 1000)
    .map(step => tight_fault(ring, step / 2))
  deep = breaks_round(inward_turns(corners), skill.max_bay * 1000)
    .map(corner => Fault { flaw: :deep, place: ring[corner] })
  spaced_out(tight + deep)
}

// The corners along each shortest stretch of a template's ring that breaks a curve limit by more
// than a degree. A seam nearby can shift a stretch by a little, through rounding, without touching
// it.
pub fn overturns(ring: [Point], skill: Skill) -> List<Stretch> {
  corners = corners_of(ring)
  tight = shortest_round(turns_beyond_radius(corners, skill), (skill.max_corner + 1) * 1000)
    .map(steps => Stretch { first: steps.first / 2, last: steps.last / 2 })
  deep = shortest_round(inward_turns(corners), (skill.max_bay + 1) * 1000)
  (tight + deep).sorted_by(stretch => stretch.last)
}

// Making room for the lead rounds a notch off, so a notch is known by its very short edges.
fn tight_fault(ring: [Point], corner: Int) -> Fault {
  (before, after) = (edge_of(ring, (corner + ring.size - 1) % ring.size), edge_of(ring, corner))
  is_notch = min(before.length(), after.length()) < 0.5
  Fault { flaw: if is_notch { :notch } else { :tight }, place: ring[corner] }
}

// One notch can break a limit several times over, and it should count once.
fn spaced_out(faults: [Fault]) -> List<Fault> {
  claim result.is_empty() == faults.is_empty()

  var kept = List<Fault>()
  for fault in faults {
    if kept.all(other => other.place.distance(fault.place) > 3.0) { kept.push(fault) }
  }

  kept
}

fn inward_turns(corners: [Corner]) -> List<Millidegrees> { along_arcs(corners).map(millidegrees) }

// Each corner's inward turn, and then, to take away from it, the turn that the next edge's length
// would allow at the least radius.
fn turns_beyond_radius(corners: [Corner], skill: Skill) -> List<Millidegrees> {
  allowance = 1.0 / F64(skill.min_radius)
  turns = along_arcs(corners, allowance)
  List.filled_by(2 * corners.size, step => {
    millidegrees(
      if step % 2 == 0 { turns[step / 2] } else { -allowance * corners[step / 2].length }
    )
  })
}

fn millidegrees(radians: F64) -> Millidegrees {
  (radians.to_degrees() * 1000.0).round().to_int_clamped(-1_000_000_000, 1_000_000_000)
}
