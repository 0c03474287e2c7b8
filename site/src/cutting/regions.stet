// Finds the areas of glass that a design's lines enclose.
import ../design/design { Design, patches_of }
import ../design/glass { Glass }
import ../design/own_seam { Surface }
import ../design/patch { Patch }
import ../geometry/arc { line }
import ../geometry/mesh { Edge, points_of }
import ../geometry/point { Bounds, Point, bounds_of }
import ../geometry/shape { Ring, Shape, area_of, edges_of, encloses }
import ../geometry/tidying { region_tolerance, simplified, trim_tolerance }

// One connected area of one patch. Its rim is its first ring. Two regions that touch have the very
// same edges there, in opposite directions.
pub data Region { rings: List<List<Edge>>, glass: Glass, surface: Surface = :ground }

pub fn Region.edges(self) -> List<Edge> { @rings.flatten() }

pub fn Region.shape(self) -> Shape {
  tidied(@rings.map(ring => points_of(ring)), region_tolerance)
}

fn tidied(rings: [Ring], tolerance: F64) -> Shape {
  kept = rings.map(ring => simplified(ring, tolerance))
  Shape { rings: kept.into_filtered(ring => not ring.is_empty()) }
}

pub fn of(design: Design) -> List<Region> {
  ground = Patch { outline: design.frame.field(), glass: design.frame.ground }
  var patches: List<Patch> = [ground], surfaces: List<Surface> = [:ground]
  for motif in design.motifs {
    patches.append(patches_of(motif, design.frame))
    surfaces.grow_by(patches.size - surfaces.size, :motif(motif.id))
  }

  first_tile = patches.size
  patches.append(design.frame.border_tiles())
  surfaces.grow_by(patches.size - first_tile, :border)
  outlines = mesh.of(patches.map(patch => patch.outline))
  rings = outlines.map(edges => points_of(edges))
  stack = Stack { rings, bounds: rings.map(ring => bounds_of(ring)), first_tile }

  var regions = List<Region>()
  for i, edges in stack.showing_edges(outlines.flatten()) {
    regions.append(enclosed_by(edges, patches[i].glass, surfaces[i]))
  }

  regions
}

// The patches from back to front: the ground, the motifs' patches, and then the border's tiles.
type Stack { rings: List<Ring>, bounds: List<Bounds>, first_tile: Int }

fn Stack.covers(self, patch: Int, point: Point) -> Bool {
  @bounds[patch].has(point) and encloses(@rings[patch], point)
}

// The patch that shows at a point. The motifs only show over the ground.
fn Stack.top_at(self, point: Point) -> Int? {
  (first, last) = if @covers(0, point) { (0, @first_tile) } else { (@first_tile, @rings.size) }
  for patch in reverse first..last {
    if @covers(patch, point) { return patch }
  }

  none
}

// For each patch, the edges round the parts of it that show.
fn Stack.showing_edges(self, edges: [Edge]) -> List<List<Edge>> {
  var showing = List.filled(@rings.size, List<Edge>()), seen = Set<(Int, Int)>()
  for edge in edges {
    if seen.has(edge.key()) or seen.has(edge.reverse_key()) { continue }
    seen.add(edge.key())
    back = edge.reversed()
    (right, left) = (@top_at(edge.just_right()), @top_at(back.just_right()))
    if right == left { continue }
    if right is some(patch) { showing[patch].push(edge) }
    if left is some(patch) { showing[patch].push(back) }
  }

  showing
}

// The separate parts of a shape that are inside a fence. They're found on the mesh, so a side that
// runs right along the fence is no special case.
pub fn parts_within(shape: Shape, fence: Ring) -> List<Shape> {
  outlines = mesh.of(
    ([fence] + shape.rings).map(ring => edges_of(ring).map(edge => line(edge.from, edge.to)))
  )
  rings = outlines.map(edges => points_of(edges))
  snapped = Shape { rings: rings[1..].list() }
  var kept = List<Edge>(), seen = Set<(Int, Int)>()
  for edge in outlines.flatten().flat_map(edge => [edge, edge.reversed()]) {
    if seen.has(edge.key()) { continue }
    seen.add(edge.key())
    if snapped.has(edge.just_right()) and encloses(rings[0], edge.just_right()) { kept.push(edge) }
  }

  // Its own corners go back just where they were, since even the mesh's rounding can tip a curve
  // over a limit. The tidying only leaves out those that snapping has added.
  exact = Map.of(fence + shape.points(), corner => (mesh.key_of(mesh.snapped(corner)), corner))
  sorted_out(kept)
    .map(
      part => part.map(ring => ring.map(edge => exact.get(mesh.key_of(edge.from)) else edge.from))
    )
    .map(part => tidied(part, trim_tolerance))
    .into_filtered(part => not part.rings.is_empty())
}

pub fn enclosed_by(edges: [Edge], glass: Glass, surface: Surface = :ground) -> List<Region> {
  sorted_out(edges).map(rings => Region { rings, glass, surface })
}

// Sorts the edges round some glass into separate parts, and gives each hole to the one it's in.
fn sorted_out(edges: [Edge]) -> List<List<List<Edge>>> {
  rings = mesh.rings_of(edges)
  rims = rings.filter(ring => area(ring) > 0.0).sorted_by(ring => area(ring))
  var parts: List<List<List<Edge>>> = rims.map(rim => [rim])
  for hole in rings.filter(ring => area(ring) < 0.0) {
    owner = rims.find_where(rim => encloses(points_of(rim), hole[0].just_right()))
      else panic("a hole is outside every rim")
    parts[owner].push(hole)
  }

  parts
}

fn area(ring: [Edge]) -> F64 { area_of(points_of(ring)) }
