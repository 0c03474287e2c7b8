// What can be told about curing a piece before any seam is tried.
//
// A fault stays until a seam reaches it, so each fault has a *need*: the lines that could reach it,
// one of which has to be carried on. The needs say where to start, and the least it could take.
// They go by each line's own course, and don't allow for one that changes its bend on the way.
import ../design/limits { Limits, max_taper }
import ../geometry/cut { Course }
import ../geometry/point { Bounds, Point, Segment, bounds_of }
import ../geometry/shape { Shape, edge_of }
import ./inspection { Inspection, overturns }
import ./seams { Seam }
import ./stretches { Stretch }

// A seam to start with. No cure that has it takes less than `least_lead`.
pub type Opening { pub readonly seam: Seam, pub readonly least_lead: Int }
  claim @seam.style == :continuation

// If the piece has a cure, its shortest can be made by starting with one of the openings. The
// likeliest come first.
pub data Survey { least_lead: Int, openings: List<Opening> }

// It's none if carrying these lines on can't cure the piece.
pub fn of(piece: Inspection, ways: [Course], limits: Limits) -> Survey? {
  if piece.has(:sliver) { return none }
  lines = lines_into(piece.outline, ways)
  needs = needs_of(piece, lines, limits)
  if needs.any(need => need.is_empty()) { return none }
  web = Web(lines)

  // Needs that share no line each take a seam. `counted` is how much of each line that allows for.
  var least_lead = 0, counted = Map<Int, Int>(), separate = List<Need>()
  for need in needs {
    if need.any(line => counted.has(line)) { continue }
    shortest = try need.map(line => web.least_lengths[line]).min()
    least_lead += shortest
    for line in need { counted[line] = shortest }
    separate.push(need)
  }

  // Lines can't all stop at each other, so each tangle has one that goes the whole way.
  var tangled = Map<Int, Int>()
  for need in separate {
    tangle = web.tangle(need)
    if tangle.any(line => tangled.has(line)) { continue }
    rest =
      try tangle.filter_map(line => (try lines[line].seam).lead - (counted.get(line) else 0)).min()
    least_lead += rest
    for line in tangle { tangled[line] = rest }
  }

  // That one could have been made first, so it's enough to try the tangle round any one need.
  tightest = try needs.min_by(need => (need.size, need.sum(line => web.least_lengths[line])))
  openings = web.tangle(tightest)
    .sorted_by(line => (not needs.any(need => need.has(line)), lines[line].seam?.lead else 0, line))
    .filter_map(line => {
      seam = try lines[line].seam
      allowed_for = (counted.get(line) else 0) + (tangled.get(line) else 0)
      Opening { seam, least_lead: least_lead + seam.lead - allowed_for }
    })

  Survey { least_lead, openings }
}

// The ways that would reach one of the piece's faults.
pub fn useful_ways(piece: Inspection, ways: [Course], limits: Limits) -> List<Course> {
  if not piece.needs_seam() { return [] }
  lines = lines_into(piece.outline, ways)
  if lines.is_empty() { return [] }
  Set.of(needs_of(piece, lines, limits).flatten()).keys().sorted().map(line => lines[line].way)
}

// A line, carried on as far as it goes. One that curls round is only a seam once another stops it.
type Line { way: Course, seam: Seam?, steps: List<Segment>, bounds: Bounds }
  claim if @seam is some(seam) { seam.style == :continuation }

fn lines_into(outline: Shape, ways: [Course]) -> List<Line> {
  cut.trails(outline, ways).map(trail => Line {
    way: trail.course,
    seam: trail.cut.map(found => Seam(:continuation, found)),
    steps: List.filled_by(trail.path.size - 1, i => edge_of(trail.path, i)),
    bounds: bounds_of(trail.path),
  })
}

// Some lines, by their places in the list of them.
type Need = List<Int>

fn needs_of(piece: Inspection, lines: [Line], limits: Limits) -> List<Need> {
  // A seam that's further than this from a waist would leave it, or leave a long thin point.
  reach = max_taper + F64(limits.skill.min_width)
  waists = piece.faults.filter(fault => fault.flaw == :waist).map(fault => fault.place)
  numbers = List.filled_by(lines.size, i => i)
  var needs = List<Need>()
  for ring in piece.template.rings {
    touches = lines.map(line => line.touches(ring, limits.lead.gap / 2.0 + 0.1))
    for stretch in overturns(ring, limits.skill) {
      // A template may break off at a waist, so its turns there are left to the waist's own need.
      if waists.any(waist => comes_near(ring, stretch, waist, reach)) { continue }
      need = numbers.filter(line => touches[line].any(touch => stretch.covers(touch, ring.size)))
      if needs.last() != need { needs.push(need) }
    }
  }

  for waist in waists {
    needs.push(numbers.filter(line => lines[line].steps.any(step => step.distance(waist) <= reach)))
  }

  // A fault that's only just over its limit might be cured by any line.
  if needs.is_empty() { [numbers] } else { needs }
}

fn comes_near(ring: [Point], stretch: Stretch, place: Point, reach: F64) -> Bool {
  for corner in stretch.first..=stretch.last {
    if ring[corner % ring.size].distance(place) <= reach { return true }
  }

  false
}

// The corners of a template that this line's lead would take off, and the edges that it would cut.
fn Line.touches(self, ring: [Point], reach: F64) -> List<Stretch> {
  var touched = List<Stretch>()
  near = @bounds.grown(reach)
  for i, corner in ring {
    edge = edge_of(ring, i)
    if not near.meets(edge.bounds()) { continue }
    if @steps.any(
      step => step.bounds().grown(reach).has(corner) and step.distance(corner) <= reach
    ) {
      touched.push(Stretch { first: i, last: i })
    } else if @steps.any(
      step => step.bounds().meets(edge.bounds()) and step.crossing(edge) is not none
    ) {
      touched.push(Stretch { first: i, last: i + 1 })
    }
  }

  touched
}

// A seam stops at the first one that it meets. For each line, this has the others that could stop
// it, and how short that could make it.
type Web { stoppers: List<List<Int>>, least_lengths: List<Int> }

fn Web.new(lines: [Line]) -> Web {
  var web = Web { stoppers: [], least_lengths: [] }
  for i, line in lines {
    var stoppers = List<Int>(), least_length = line.steps.sum(step => step.length())
    for j, other in lines {
      if j == i { continue }
      length = line.length_to(other) else continue
      stoppers.push(j)
      least_length = min(least_length, length)
    }

    web.stoppers.push(stoppers)
    web.least_lengths.push(least_length.round().to_int_clamped())
  }

  web
}

// These lines, with those that could stop them, those that could stop those, and so on.
fn Web.tangle(self, need: [Int]) -> List<Int> {
  var tangle = need.list(), done = 0
  var is_in = List.filled_by(@stoppers.size, line => need.has(line))
  while done < tangle.size {
    for line in @stoppers[tangle[done]] {
      if not is_in[line] { tangle.push(line) }
      is_in[line] = true
    }

    done += 1
  }

  tangle
}

// How far this line goes before it crosses the other. Meeting it at an end doesn't count, and nor
// does running along it.
fn Line.length_to(self, other: Line) -> F64? {
  if not @bounds.meets(other.bounds) { return none }
  (start, end) = (@steps[0].from, @steps[@steps.size - 1].to)
  for i, step in @steps {
    bounds = step.bounds()
    if not bounds.meets(other.bounds) { continue }
    for across in other.steps {
      if not bounds.meets(across.bounds()) { continue }
      point = step.point_at(step.crossing(across) else continue)
      is_along = step.span().unit().cross(across.span().unit()).abs() < 0.05
      if is_along or point.distance(start) < 0.1 or point.distance(end) < 0.1 { continue }
      return @steps[..i].sum(before => before.length()) + point.distance(step.from)
    }
  }

  none
}
