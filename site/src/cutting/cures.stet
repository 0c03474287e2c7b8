// Searches for the way to bring a whole piece within the limits, by carrying lines on, that takes
// the least lead.
//
// A seam that cures nothing by itself can be part of a cure, so none is judged until each part that
// it leaves has been cured too. The same part turns up after many different seams, so what's
// learned about it is kept.
import ../design/limits { Limits }
import ../geometry/cut { Course }
import ../geometry/shape { Shape }
import ./inspection { Inspection, inspect, is_too_thin }
import ./seams { Seam, ways_on }
import ./survey { Opening }

// The search of one piece stops once it has tried this many seams.
pub const max_trials = 300

// More lead than any cure takes.
const endless = 1_000_000_000

// A seam and the piece that it helps to cure. `lead` counts the seams that follow it there too. A
// line that crosses a seam makes two steps, which only count their own lead.
pub type Step {
  pub readonly piece: Inspection,
  pub readonly seam: Seam,
  pub readonly lead: Size,
  pub readonly is_crossing: Bool = false,
}
  claim @seam.style == :continuation

// The seams in the order that they're made, and the pieces that they leave. Nothing cures a thin
// tip, so a part may still have one that the piece had.
pub type Cure { pub readonly steps: List<Step>, pub readonly parts: List<Inspection> }
  claim every part in @parts { not part.needs_seam() }

pub fn Cure.lead(self) -> Size { @steps.first()?.lead else 0 }

// A piece that needs no seam is its own cure.
pub fn Cure.as_it_is(piece: Inspection) -> Cure? {
  if piece.needs_seam() { none } else { Cure { steps: [], parts: [piece] } }
}

// A seam, and then a cure for each of the parts that it leaves.
pub fn Cure.new(piece: Inspection, seam: Seam, sequels: [Cure]) -> Cure {
  proved require seam.style == :continuation

  Cure.starting([Step { piece, seam, lead: seam.lead }], sequels)
}

fn Cure.starting(take steps: List<Step>, sequels: [Cure]) -> Cure {
  steps[0].lead = steps.sum(step => step.seam.lead) + sequels.sum(sequel => sequel.lead())
  Cure {
    steps: steps + sequels.flat_map(sequel => sequel.steps),
    parts: sequels.flat_map(sequel => sequel.parts),
  }
}

// If the search was cut short, it may have missed a cure, or a shorter one.
pub data Finding { cure: Cure?, is_cut_short: Bool }

pub fn find(piece: Inspection, ends: [Course], limits: Limits) -> Finding {
  var search = Search(piece, ends, limits, max_trials)
  cure = search.cure(search.add(piece), endless)
  Finding { cure, is_cut_short: search.is_cut_short }
}

// For each seam that reaches a fault, the first step of the shortest cure that starts with it. It's
// none if finding them all would take more than three searches' worth of trials.
pub fn first_steps(piece: Inspection, ends: [Course], limits: Limits) -> List<Step>? {
  var search = Search(piece, ends, limits, 3 * max_trials), firsts = List<Step>()
  whole = Start { steps: [], parts: [search.add(piece)] }
  for way in survey.useful_ways(piece, search.ways, limits) {
    start = search.carry_on(whole, way) else continue
    if search.finish(start, endless) is some(cure) { firsts.push(cure.steps[0]) }
  }

  if search.is_cut_short { none } else { firsts }
}

// No cure for a part takes less than `least_lead`. `cure` is its shortest, once that's known.
type Part { piece: Inspection, openings: List<Opening> = [], least_lead: Int, cure: Cure? = none }

// The first seams of a cure, and the parts that they leave.
type Start { steps: List<Step>, parts: List<Int> }

fn Start.lead(self) -> Int { @steps.sum(step => step.seam.lead) }

// A part goes by its place in `parts`, which `places` finds from its corners.
type Search {
  ways: List<Course>,
  limits: Limits,
  parts: List<Part> = [],
  places: Map<List<(Int, Int)>, Int> = Map(),
  trials_left: Int,
  is_cut_short: Bool = false,
}

fn Search.new(piece: Inspection, ends: [Course], limits: Limits, trials: Int) -> Search {
  // A line that cuts off a sliver is no use, even if another seam stops it on the way.
  ways = cut.trails(piece.outline, ways_on(ends)).filter_map(trail => {
    parts = trail.cut?.parts(piece.outline) else []
    if parts is [smaller, _] and is_too_thin(smaller, limits) { none } else { trail.course }
  })

  Search { ways, limits, trials_left: trials }
}

fn Search.add(edit self, piece: Inspection) -> Int {
  part = if Cure.as_it_is(piece) is some(cure) {
    Part { piece, least_lead: 0, cure }
  } else if survey.of(piece, @ways, @limits) is some(found) {
    Part { piece, openings: found.openings, least_lead: found.least_lead }
  } else {
    Part { piece, least_lead: endless }
  }

  @parts.push(part)
  @parts.size - 1
}

fn Search.place_of(edit self, outline: Shape) -> Int {
  corners = outline.points().map(point => (hundredths(point.x), hundredths(point.y))).sorted()
  if @places.get(corners) is some(place) { return place }
  place = @add(inspect(outline, @limits))
  @places[corners] = place
  place
}

fn hundredths(length: F64) -> Int { (length * 100.0).round().to_int_clamped() }

// A part's shortest cure, if that takes less lead than `under`.
fn Search.cure(edit self, place: Int, under: Int) -> Cure? {
  if @parts[place].least_lead >= under { return none }
  if @parts[place].cure is some(cure) { return cure }
  whole = Start { steps: [], parts: [place] }
  var best: Cure? = none, starts = List<(Start, Int)>()

  // The search may be cut short, so the seams that help by themselves are followed up first.
  for opening in copy @parts[place].openings {
    if opening.least_lead >= (best?.lead() else under) { continue }
    start = @try_seam(whole, place, opening.seam) else continue
    if @helps(start) and @follow_up(start, best?.lead() else under) is some(cure) { best = cure }
    starts.push((start, opening.least_lead))
  }

  for (start, least_lead) in starts {
    to_beat = best?.lead() else under
    if least_lead < to_beat and @finish(start, to_beat) is some(cure) { best = cure }
  }

  @parts[place].least_lead = best?.lead() else under
  @parts[place].cure = best
  best
}

// Adds a seam in one of the parts. It's none if that leaves a sliver or a new thin tip, which no
// other seam could put right.
fn Search.try_seam(edit self, start: Start, place: Int, seam: Seam) -> Start? {
  proved require seam.style == :continuation

  if @trials_left == 0 {
    @is_cut_short = true
    return none
  }

  @trials_left -= 1
  var parts = List<Int>(), needles = 0
  for outline in seam.cut.parts(@parts[place].piece.outline) {
    part = @place_of(outline)
    needles += @parts[part].piece.needles()
    if @parts[part].piece.has(:sliver) or needles > @parts[place].piece.needles() { return none }
    parts.push(part)
  }

  if parts.is_empty() { return none }
  piece = start.steps.first()?.piece else @parts[place].piece
  step = Step { piece, seam, lead: seam.lead, is_crossing: not start.steps.is_empty() }
  Start { steps: start.steps + [step], parts: parts + start.parts.filter(other => other != place) }
}

// Tries a line in the part that it leads into.
fn Search.carry_on(edit self, start: Start, way: Course) -> Start? {
  for place in start.parts {
    found = cut.along(@parts[place].piece.outline, way) else continue
    return @try_seam(start, place, Seam(:continuation, found))
  }

  none
}

fn Search.helps(self, start: Start) -> Bool {
  piece = start.steps[0].piece
  start.parts.sum(place => @parts[place].piece.faults.size) < piece.faults.size
    and start.parts.sum(place => @parts[place].piece.width_faults()) <= piece.width_faults()
}

// Cures each part by itself, if that comes to less lead than `under` in all.
fn Search.follow_up(edit self, start: Start, under: Int) -> Cure? {
  var sequels = List<Cure>(), left = under - start.lead()
  for i, place in start.parts {
    for_the_rest = start.parts[i + 1..].sum(later => @parts[later].least_lead)
    sequel = try @cure(place, left - for_the_rest)
    left -= sequel.lead()
    sequels.push(sequel)
  }

  Cure.starting(start.steps, sequels)
}

// The shortest cure with this start, if that takes less lead than `under`. A line may have to be
// carried on to one of its seams, and then across that, to get at a fault on the other side.
fn Search.finish(edit self, start: Start, under: Int) -> Cure? {
  var best = @follow_up(start, under)
  for crossing in @crossings(start, best?.lead() else under) {
    to_beat = best?.lead() else under
    if start.lead() + crossing.lead >= to_beat { continue }
    halfway = @carry_on(start, crossing.way) else continue
    across = @carry_on(halfway, crossing.onward) else continue
    if @finish(across, to_beat) is some(cure) { best = cure }
  }

  best
}

// A line that comes to a seam, and one way for it to go on from there. `lead` is for the first leg.
type Crossing { way: Course, lead: Int, onward: Course }

fn Search.crossings(self, start: Start, under: Int) -> List<Crossing> {
  if @is_cut_short { return [] }
  var all = List<Crossing>()
  for place in start.parts {
    for trail in cut.trails(@parts[place].piece.outline, @ways) {
      seam = Seam(:continuation, trail.cut else continue)
      if start.lead() + seam.lead >= under { continue }
      for onward in ways_on([seam.cut.onward]) {
        all.push(Crossing { way: trail.course, lead: seam.lead, onward })
      }
    }
  }

  // If one part can't do without a line from another, it's enough to try those that reach it.
  needy = start.parts.filter(place => start.lead() + @parts[place].least_lead >= under)
  takers = if needy.is_empty() { start.parts } else { needy[..1].list() }
  onwards = all.map(crossing => crossing.onward)
  useful = takers.flat_map(place => survey.useful_ways(@parts[place].piece, onwards, @limits))
  all.filter(crossing => useful.has(crossing.onward))
}
