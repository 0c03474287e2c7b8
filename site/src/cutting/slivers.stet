// Absorbs the regions that are too small to cut into their neighbors.
import ../design/limits { Limits }
import ../geometry/inset
import ../geometry/mesh { Edge }
import ../geometry/shape { Shape }
import ./cures
import ./inspection { Inspection, inspect }
import ./parting { Parting }
import ./regions { Region, enclosed_by }
import ./seams
import ./splits { Problem }

// Where two lines run together, rounding leaves specks between them. Below this many square
// millimeters they're absorbed like any sliver, but aren't worth a mention.
const least_visible_area = 2.0

pub data Checked { region: Region, inspection: Inspection }

// `slivers` has the outline that each one had before it was absorbed.
pub data Outcome { kept: List<Checked>, slivers: List<Shape> }

pub fn absorb(regions: [Region], limits: Limits) -> Outcome {
  var board = Board(regions, limits), slivers = List<Shape>()

  // The smallest is last, and so goes first.
  by_size = List.filled_by(regions.size, i => i).sorted_by(i => -regions[i].shape().area())

  // A sliver takes a line with it, which a piece that was spared earlier may have been counting on.
  var is_settled = false
  while not is_settled {
    is_settled = true
    var waiting = copy by_size
    while waiting.pop() is some(index) {
      sliver = board.regions[index] else continue
      if not board.is_sliver(sliver) { continue }
      outline = copy sliver.inspection.outline
      grown = board.give_away(index) else continue
      waiting.append(grown)
      is_settled = false
      if outline.area() >= least_visible_area { slivers.push(outline) }
    }
  }

  Outcome { kept: board.regions.filter_map(checked => checked), slivers }
}

// A sliver is nowhere twice the least width, and is either too narrow somewhere or has a fault that
// it's too small to take a seam for.
fn Board.is_sliver(self, checked: Checked) -> Bool {
  piece = checked.inspection
  if piece.faults.is_empty() { return false }
  roomy_part = inset.of(piece.outline, @limits.lead.gap / 2.0 + F64(@limits.skill.min_width)).shape
  if not roomy_part.rings.is_empty() { return false }
  if piece.width_faults() > 0 { return true }
  by_its_own_lines = Problem { piece, ends: seams.loose_ends([checked.region]), limits: @limits }
  if by_its_own_lines.shortest() is not none { return false }
  ends = seams.loose_ends(@regions.filter_map(other => other?.region))
  cures.find(piece, seams.ends_on(piece.outline, ends), @limits).cure is none
}

fn check(region: Region, limits: Limits) -> Checked {
  Checked { region, inspection: inspect(region.shape(), limits) }
}

// A region is none once it has been absorbed. `owners` says which region is on each edge's right.
type Board { regions: List<Checked?>, owners: Map<(Int, Int), Int>, limits: Limits }

// What a neighbor would be like with a sliver, or with a share of one.
type Merger { neighbor: Int, merged: Checked, new_faults: Int, shared_length: F64 }

// One way to share a sliver out. `neighbors` has all of them, as they'd be afterward.
type Sharing { neighbors: Map<Int, Checked>, mergers: List<Merger> = [] }

fn Board.new(regions: [Region], limits: Limits) -> Board {
  var board = Board { regions: List.filled(regions.size, none), owners: Map(), limits }
  for i, region in regions { board.put(i, check(region, limits)) }
  board
}

fn Board.put(edit self, index: Int, take checked: Checked) {
  for edge in checked.region.edges() { @owners[edge.key()] = index }
  @regions[index] = checked
}

fn Board.at(self, index: Int) -> read Checked {
  @regions[index] else panic("an absorbed region still owns an edge")
}

// Gives a sliver to the neighbor that it harms least, or else the one that it touches most, unless
// sharing it would leave fewer faults. Returns those that grew, or none if it's the whole window.
fn Board.give_away(edit self, index: Int) -> List<Int>? {
  sliver = copy @at(index).region
  var mergers = List<Merger>()
  for neighbor, shared_length in neighbors(sliver.edges(), @owners) {
    piece = @at(neighbor)
    larger = if sliver.shape().area() > piece.region.shape().area() { sliver } else { piece.region }
    mergers.push(@merger(neighbor, piece, union(sliver, piece.region, like: larger), shared_length))
  }

  whole = try mergers.min_by(merger => (merger.new_faults, -merger.shared_length))
  sharings = @sides(sliver).filter_map(lines => @share_out(sliver, lines))
  @regions[index] = none
  if sharings.min_by(sharing => rank(sharing.mergers)) is some(best)
      and best.mergers.sum(merger => merger.new_faults) < whole.new_faults {
    for neighbor, checked in best.neighbors { @put(neighbor, checked) }
    return best.mergers.map(merger => merger.neighbor)
  }

  @put(whole.neighbor, whole.merged)
  [whole.neighbor]
}

fn Board.merger(self, neighbor: Int, before: Checked, after: Region, shared_length: F64) -> Merger {
  merged = check(after, @limits)
  new_faults = merged.inspection.faults.size - before.inspection.faults.size
  Merger { neighbor, merged, new_faults, shared_length }
}

// Of two sides, or of two pieces beside a share. Fewer faults come first, then keeping it from the
// border, and then the longer edge.
fn rank(mergers: [Merger]) -> (Int, F64, F64) {
  (
    mergers.sum(merger => merger.new_faults),
    mergers
      .filter(merger => merger.merged.region.surface == :border)
      .sum(merger => merger.shared_length),
    -mergers.sum(merger => merger.shared_length),
  )
}

// The lines that end on each side of a sliver. A side runs on from one neighbor to the next, as
// long as the line between them is heading across the sliver.
fn Board.sides(self, sliver: Region) -> List<List<Edge>> {
  sliver.rings.flat_map(ring => {
    var sides: List<List<Edge>> = [[]]
    for i, edge in ring {
      before = ring[(i + ring.size - 1) % ring.size]
      if @owners.get(before.reverse_key()) == @owners.get(edge.reverse_key()) { continue }
      if @line_between(sliver, before, edge) is some(line) {
        sides[sides.size - 1].push(line)
      } else {
        sides.push([])
      }
    }

    // The ring may have started partway along a side.
    if sides.size > 1 {
      rest = sides.remove(0)
      sides[sides.size - 1].append(rest)
    }

    sides.filter(lines => not lines.is_empty())
  })
}

// The last step of the line between the neighbors across two edges, if it's heading over the
// sliver.
fn Board.line_between(self, sliver: Region, before: Edge, after: Edge) -> Edge? {
  (first, second) = (try @owners.get(before.reverse_key()), try @owners.get(after.reverse_key()))
  edges = @at(first).region.edges() + @at(second).region.edges().map(edge => edge.reversed())
  edges.first_where(line => line.to == after.from and parting.leads_across(sliver, line))
}

// Parts a sliver by these lines, and gives each share to the best of the pieces beside it. It's
// none if they don't part it, or if they leave a share that's beside no piece.
fn Board.share_out(self, sliver: Region, lines: [Edge]) -> Sharing? {
  indexes = neighbors(sliver.edges(), @owners).keys()
  parted = Parting(sliver, indexes.map(index => @at(index).region), lines)
  if parted.shares.size < 2 { return none }
  var sharing = Sharing { neighbors: Map() }, owners = Map<(Int, Int), Int>()
  for i, region in parted.neighbors {
    for edge in region.edges() { owners[edge.key()] = indexes[i] }
    sharing.neighbors[indexes[i]] = Checked { region, inspection: @at(indexes[i]).inspection }
  }

  for share in parted.shares {
    mergers = neighbors(share.edges(), owners).map((neighbor, shared_length) => {
      piece =
        sharing.neighbors.get(neighbor) else panic("a share has a neighbor that its sliver hasn't")
      @merger(neighbor, piece, union(share, piece.region, like: piece.region), shared_length)
    })

    best = try mergers.min_by(merger => rank([merger]))
    sharing.neighbors[best.neighbor] = best.merged
    sharing.mergers.push(best)
  }

  sharing
}

// The regions across these edges, with the length that each one shares.
fn neighbors(edges: [Edge], owners: Map<(Int, Int), Int>) -> Map<Int, F64> {
  var lengths = Map<Int, F64>()
  for edge in edges {
    neighbor = owners.get(edge.reverse_key()) else continue
    lengths.get_or_insert(neighbor, 0.0) += edge.segment().length()
  }

  lengths
}

// The edges that the two share vanish, and the glass of one is used for both.
fn union(a: Region, b: Region, like: Region) -> Region {
  edges = a.edges() + b.edges()
  keys = Set.of(edges.map(edge => edge.key()))
  [merged] = enclosed_by(
    edges.filter(edge => not keys.has(edge.reverse_key())),
    like.glass,
    like.surface,
  ) else panic("two neighbors didn't make one region")
  merged
}
