// Measures a template along the arcs that it was drawn from, and not along its straight steps.
import ../design/design { Design }
import ../design/motif { Motif }
import ../geometry/arc { Arc }
import ../geometry/mesh { Edge }
import ../geometry/point { Point, Segment, bounds_of }
import ../geometry/shape { edges_of, turn_at }
import ./pattern { Pattern }
import ./regions

fn steps_along(arc: Arc, path: [Point]) -> List<Edge> {
  List.filled_by(path.size - 1, i => Edge { from: path[i], to: path[i + 1], arc })
}

// Each step of the design's lines and of the seams, with its arc.
pub fn lead_of(pattern: Pattern) -> List<Edge> {
  seams = pattern.mends.flat_map(mend => {
    cut = mend.seam().cut
    sweep = 2.0 * (cut.end.point - cut.start.point).turn_to(cut.onward.heading)
    steps_along(Arc { from: cut.start.point, to: cut.end.point, sweep }, cut.path)
  })

  regions.of(pattern.design).flat_map(region => region.edges()) + seams
}

// How far the true curve heads to the right of a template's edge, at its start (0) or its end (1).
// The tiny edges that round off a notch follow no arc, and are taken as they are.
fn slant(edge: Segment, end: F64, lead: [Edge], gap: F64) -> F64 {
  along = edge.span().unit()
  place = edge.point_at(end) - along.right() * (gap / 2.0)
  probe = place + along * ((1.0 - 2.0 * end) * min(0.3, edge.length() / 2.0))
  leeway = if edge.length() < 0.5 { 0.03 } else { 0.14 }
  step = lead
      .filter(step => step.segment().distance(probe) < 0.1)
      .filter(step => step.segment().span().unit().cross(along).abs() < leeway)
      .min_by(step => step.segment().distance(probe))
    else return 0.0
  heading = step.arc.heading_at(place)
  along.turn_to(heading * heading.dot(along).sign())
}

// A corner or an edge, and how many degrees it truly turns inward.
pub data Bend { degrees: F64, length: F64 }

pub fn bends_round(ring: [Point], all_lead: [Edge], gap: F64) -> List<Bend> {
  near = bounds_of(ring).grown(gap)
  lead = all_lead.filter(step => near.meets(step.segment().bounds()))
  edges = edges_of(ring)
  slants = edges.map(edge => (slant(edge, 0.0, lead, gap), slant(edge, 1.0, lead, gap)))
  var bends = List<Bend>()
  for i, (start, end) in slants {
    corner = turn_at(ring, i) + start - slants[(i + ring.size - 1) % ring.size].1
    bends.push(Bend { degrees: -corner.to_degrees(), length: 0.0 })
    bends.push(Bend { degrees: (start - end).to_degrees(), length: edges[i].length() })
  }

  bends
}

// In degrees, the furthest that any stretch turns inward, less `allowance` for each millimeter.
pub fn worst_of(bends: [Bend], allowance: F64) -> F64 {
  var worst = 0.0
  for start in 0..bends.size {
    var turned = 0.0
    for bend in bends[start..] + bends[..start] {
      turned += bend.degrees - allowance * bend.length
      worst = max(worst, turned)
    }
  }

  worst
}

test "each of four rays wraps a quarter of the sun, less the lead at each side" {
  pattern = Pattern(Design { motifs: [Motif { kind: :sunburst, size: 10, count: 4 }] })
  ray = pattern.pieces.first_where(piece => piece.glass == :rose) else panic("there's no ray")
  bends = bends_round(ray.template().rings[0], lead_of(pattern), 1.5)
  expect worst_of(bends, 0.0).is_near(90.0 - 2.0 * (0.75 / 45.75).asin().to_degrees(), 0.5)
}
