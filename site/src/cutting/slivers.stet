// Absorbs the regions that are too small to cut into their neighbors.
import ../design/limits { Limits }
import ../geometry/inset
import ../geometry/mesh { Edge }
import ../geometry/shape { Shape }
import ./cures
import ./inspection { Inspection, inspect }
import ./regions { Region, enclosed_by }
import ./seams
import ./splits { Problem }

// Where two lines run together, rounding leaves specks between them. Below this many square
// millimeters they're absorbed like any sliver, but aren't worth a mention.
const least_visible_area = 2.0

pub data Checked { region: Region, inspection: Inspection }

// `slivers` has the outline that each one had before it was absorbed.
pub data Outcome { kept: List<Checked>, slivers: List<Shape> }

pub fn absorb(regions: [Region], limits: Limits) -> Outcome {
  var board = Board(regions, limits), slivers = List<Shape>()

  // The smallest is last, and so goes first.
  by_size = List.filled_by(regions.size, i => i).sorted_by(i => -regions[i].shape().area())

  // A sliver takes a line with it, which a piece that was spared earlier may have been counting on.
  var is_settled = false
  while not is_settled {
    is_settled = true
    var waiting = copy by_size
    while waiting.pop() is some(index) {
      sliver = board.regions[index] else continue
      if not board.is_sliver(sliver) { continue }
      outline = copy sliver.inspection.outline
      grown = board.give_away(index) else continue
      waiting.push(grown)
      is_settled = false
      if outline.area() >= least_visible_area { slivers.push(outline) }
    }
  }

  Outcome { kept: board.regions.filter_map(checked => checked), slivers }
}

// A sliver is nowhere twice the least width, and is either too narrow somewhere or has a fault that
// it's too small to take a seam for.
fn Board.is_sliver(self, checked: Checked) -> Bool {
  piece = checked.inspection
  if piece.faults.is_empty() { return false }
  roomy_part = inset.of(piece.outline, @limits.lead.gap / 2.0 + F64(@limits.skill.min_width)).shape
  if not roomy_part.rings.is_empty() { return false }
  if piece.width_faults() > 0 { return true }
  by_its_own_lines = Problem { piece, ends: seams.loose_ends([checked.region]), limits: @limits }
  if by_its_own_lines.shortest() is not none { return false }
  ends = seams.loose_ends(@regions.filter_map(other => other?.region))
  cures.find(piece, seams.ends_on(piece.outline, ends), @limits).cure is none
}

fn check(region: Region, limits: Limits) -> Checked {
  Checked { region, inspection: inspect(region.shape(), limits) }
}

// A region is none once it has been absorbed. `owners` says which region is on each edge's right.
type Board { regions: List<Checked?>, owners: Map<(Int, Int), Int>, limits: Limits }

// One way to be rid of a sliver.
type Merger { neighbor: Int, merged: Checked, new_faults: Int, shared_length: F64 }

fn Board.new(regions: [Region], limits: Limits) -> Board {
  var owners = Map<(Int, Int), Int>()
  for i, region in regions {
    for edge in region.edges() { owners[edge.key()] = i }
  }

  Board { regions: regions.map(region => some(check(region, limits))), owners, limits }
}

fn Board.at(self, index: Int) -> read Checked {
  @regions[index] else panic("an absorbed region still owns an edge")
}

// Gives a sliver to the neighbor that it harms least, or else the one that it touches most. Returns
// that neighbor, or none if the sliver is the whole window.
fn Board.give_away(edit self, sliver: Int) -> Int? {
  edges = @at(sliver).region.edges()
  var mergers = List<Merger>()
  for neighbor, shared_length in @neighbors(edges) {
    merged = check(union(@at(sliver).region, @at(neighbor).region), @limits)
    new_faults = merged.inspection.faults.size - @at(neighbor).inspection.faults.size
    mergers.push(Merger { neighbor, merged, new_faults, shared_length })
  }

  best = try mergers.min_by(merger => (merger.new_faults, -merger.shared_length))
  for edge in edges { @owners[edge.key()] = best.neighbor }
  @regions[best.neighbor] = best.merged
  @regions[sliver] = none
  best.neighbor
}

// The regions across these edges, with the length that each one shares.
fn Board.neighbors(self, edges: [Edge]) -> Map<Int, F64> {
  var lengths = Map<Int, F64>()
  for edge in edges {
    neighbor = @owners.get(edge.reverse_key()) else continue
    lengths.get_or_insert(neighbor, 0.0) += edge.segment().length()
  }

  lengths
}

// The edges that the two share vanish, and the larger one's glass is used for both.
fn union(a: Region, b: Region) -> Region {
  edges = a.edges() + b.edges()
  keys = Set.of(edges.map(edge => edge.key()))
  glass = if a.shape().area() > b.shape().area() { a.glass } else { b.glass }
  [merged] = enclosed_by(edges.filter(edge => not keys.has(edge.reverse_key())), glass)
    else panic("two neighbors didn't make one region")
  merged
}
