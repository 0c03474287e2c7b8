// Parts a sliver into shares, by carrying on lines that end on it.
import ../geometry/cut
import ../geometry/mesh { Edge, points_of }
import ../geometry/point { Point }
import ../geometry/shape { Shape, area_of }
import ./regions { Region, enclosed_by }
import ./seams { beyond }

// A line that lands this near a corner is taken to it.
const near_corner = 0.02

// The neighbors have gained a corner wherever a line landed, so their edges match the shares'.
pub data Parting { shares: List<Region>, neighbors: List<Region> }

// Each line is given by its last step. It stops at the far side, or at one that went before it.
pub fn Parting.new(sliver: Region, take neighbors: List<Region>, lines: [Edge]) -> Parting {
  var rings = copy sliver.rings
  for line in lines {
    divider = Divider.of(line, rings) else continue

    // Where the glass is hardly wider than the grid, rounding can take a line outside the sliver.
    if divider.fouls(rings.flatten() + neighbors.flat_map(region => region.edges())) { continue }
    parted = mesh.rings_of(divider.broken(rings.flatten()) + divider.both_sides())
    if not parted.all(is_closed) or parted.count(is_hole) > rings.count(is_hole) { continue }

    rings = parted
    for edit neighbor in neighbors {
      neighbor.rings = neighbor.rings.map(ring => divider.broken(ring))
    }
  }

  Parting { shares: enclosed_by(rings.flatten(), sliver.glass), neighbors }
}

// Whether a line that ends on the sliver is heading across it.
pub fn leads_across(sliver: Region, line: Edge) -> Bool {
  Divider.of(line, sliver.rings) is not none
}

// A line's steps across a sliver, on the grid, and the edge that it lands on.
type Divider { steps: List<Edge>, landing: Point, far_edge: Edge }

fn Divider.of(line: Edge, rings: [List<Edge>]) -> Divider? {
  // The shape isn't simplified, so that a site on it names one of the edges.
  found = try cut.along(Shape { rings: rings.map(ring => points_of(ring)) }, beyond(line))
  far_edge = rings[found.end.ring][found.end.edge]
  landing = [far_edge.from, far_edge.to].first_where(
    end => end.distance(found.end.point) < near_corner
  ) else mesh.snapped(found.end.point)
  on_the_way = found.path[1..].filter(point => point.distance(landing) > 0.1)
  points = [line.to] + on_the_way.map(mesh.snapped) + [landing]
  steps = List.filled_by(points.size - 1, i => Edge { ..line, from: points[i], to: points[i + 1] })
  Divider { steps, landing, far_edge }
}

fn Divider.both_sides(self) -> List<Edge> { @steps + @steps.map(step => step.reversed()) }
fn Divider.makes_corner(self) -> Bool { @landing != @far_edge.from and @landing != @far_edge.to }

// These edges, with the far one in two, whichever way it runs.
fn Divider.broken(self, edges: [Edge]) -> List<Edge> {
  edges.flat_map(edge => {
    is_far = @far_edge.key() == edge.key() or @far_edge.key() == edge.reverse_key()
    if not (is_far and @makes_corner()) { return [edge] }
    [Edge { ..edge, to: @landing }, Edge { ..edge, from: @landing }]
  })
}

// Whether it would cross one of these edges, or make a corner where there's one already.
fn Divider.fouls(self, edges: [Edge]) -> Bool {
  if @makes_corner() and edges.any(edge => edge.from == @landing) { return true }
  others = @broken(edges)
  (@steps + @broken([@far_edge])).any(step => others.any(other => cross(step, other)))
}

fn cross(a: Edge, b: Edge) -> Bool {
  share_an_end = a.from == b.from or a.from == b.to or a.to == b.from or a.to == b.to
  not share_an_end and a.segment().crossing(b.segment()) is not none
}

fn is_closed(ring: List<Edge>) -> Bool { ring[0].from == ring[ring.size - 1].to }
fn is_hole(ring: List<Edge>) -> Bool { area_of(points_of(ring)) <= 0.0 }
