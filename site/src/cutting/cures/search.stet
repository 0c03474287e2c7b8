// Searches for the way to bring a whole piece within the limits, by carrying lines on, that takes
// the least lead.
//
// A seam that cures nothing by itself can be part of a cure, so none is judged until each part that
// it leaves has been cured too. The same part turns up after many different seams, so what's
// learned about it is kept.
part of cures

// The search of one piece stops once it has tried this many seams.
pub const max_trials = 300

// More lead than any cure takes.
const endless = 1_000_000_000

// If the search was cut short, it may have missed a cure, or a shorter one.
pub data Finding { cure: Cure?, is_cut_short: Bool }

pub fn find(piece: Inspection, ends: [Course], limits: Limits) -> Finding {
  claim if result.cure is some(found) { found.is_of(piece.outline) }

  var search = Search(piece, ends, limits, max_trials)
  place = search.add(piece)
  cure = search.cure(place, endless) else search.cure_by_crossing(place)
  Finding { cure, is_cut_short: search.is_cut_short }
}

// No cure for a part takes less than `least_lead`. `cure` is its shortest, once that's known.
type Part { piece: Inspection, openings: List<Opening> = [], least_lead: Int, cure: Cure? = none }
  claim if @cure is some(cure) { cure.is_of(@piece.outline) }

// The first seams of a cure, and the parts that they leave of the `whole`. `left` has their names.
type Start {
  steps: List<Step>,
  parts: List<Int>,
  whole: ProofOnly<Name>,
  left: ProofOnly<List<Name>>,
}
  claim @left.size == @parts.size
  claim @steps.is_empty() or name_of(@steps[0].piece.outline) == @whole
  claim every name: Name {
    times(@left, name) == Int(@whole == name) + gained(@steps, name)
  }

spec fn Start.goes_on_from(self, earlier: Start) -> Bool {
  @whole == earlier.whole and not @steps.is_empty()
}

fn Start.lead(self) -> Int { @steps.sum(step => step.seam.lead) }

// A part goes by its place in `parts`, which `places` finds from its name.
type Search {
  ways: List<Course>,
  limits: Limits,
  parts: List<Part> = [],
  places: Map<Name, Int> = Map(),
  trials_left: Int,
  is_cut_short: Bool = false,
}
  claim every name, place in @places { is_named(@parts, place, name) }

spec fn is_named(parts: [Part], place: Int, name: Name) -> Bool {
  0 <= place < parts.size and name_of(parts[place].piece.outline) == name
}

spec fn Search.has(self, start: Start) -> Bool {
  every i, place in start.parts { is_named(@parts, place, start.left[i]) }
}

// A part never changes its place or its outline.
spec fn Search.grew_from(self, earlier: Search) -> Bool {
  @parts.size >= earlier.parts.size and every place, part in earlier.parts {
    identical(@parts[place].piece.outline, part.piece.outline)
  }
}

fn Search.start_on(self, place: Int) -> Start {
  require 0 <= place < @parts.size
  claim @has(result) and is_named(@parts, place, result.whole)

  name = name_of(@parts[place].piece.outline)
  Start { steps: [], parts: [place], whole: proof_only(name), left: proof_only([name]) }
}

fn Search.new(piece: Inspection, ends: [Course], limits: Limits, trials: Int) -> Search {
  // A line that cuts off a sliver is no use, even if another seam stops it on the way.
  ways = cut.trails(piece.outline, ways_on(ends)).filter_map(trail => {
    parts = trail.cut?.parts(piece.outline) else []
    if parts is [smaller, _] and is_too_thin(smaller, limits) { none } else { trail.course }
  })

  Search { ways, limits, trials_left: trials }
}

fn Search.add(edit self, piece: Inspection) -> Int {
  claim @grew_from(old self)
  claim 0 <= result < @parts.size and identical(@parts[result].piece.outline, piece.outline)

  part = if Cure.as_it_is(piece) is some(cure) {
    Part { piece, least_lead: 0, cure }
  } else if survey.of(piece, @ways, @limits) is some(found) {
    Part { piece, openings: found.openings, least_lead: found.least_lead }
  } else {
    Part { piece, least_lead: endless }
  }

  @parts.push(part)
  @parts.size - 1
}

fn Search.place_of(edit self, outline: Shape, name: Name) -> Int {
  proved require name == name_of(outline)
  claim @grew_from(old self) and is_named(@parts, result, name)

  if @places.get(name) is some(place) { return place }
  place = @add(inspect(outline, @limits))
  @places[name] = place
  place
}

// A part's shortest cure, if that takes less lead than `under`.
fn Search.cure(edit self, place: Int, under: Int) -> Cure? {
  require 0 <= place < @parts.size
  claim @grew_from(old self)
  claim if result is some(found) { found.is_of(@parts[place].piece.outline) }

  if @parts[place].least_lead >= under { return none }
  if @parts[place].cure is some(cure) { return cure }
  whole = @start_on(place)
  var best: Cure? = none, starts = List<(Start, Int)>()

  // The search may be cut short, so the seams that help by themselves are followed up first.
  for opening in copy @parts[place].openings {
    invariant @grew_from(old self) and if best is some(found) { found.accounts_for(whole.whole) }
    invariant every tried in starts { @has(tried.0) and tried.0.goes_on_from(whole) }

    if opening.least_lead >= (best?.lead() else under) { continue }
    start = @try_seam(whole, 0, opening.seam) else continue
    if @helps(start) and @follow_up(start, best?.lead() else under) is some(cure) { best = cure }
    starts.push((start, opening.least_lead))
  }

  for (start, least_lead) in starts {
    to_beat = best?.lead() else under
    if least_lead < to_beat and @finish(start, to_beat) is some(cure) { best = cure }
  }

  @parts[place].least_lead = best?.lead() else under
  @parts[place].cure = best
  best
}

// The survey rules a seam out if no line's own course needs it. But a line that stops at that seam
// can change its bend there, and so reach a fault that it would have missed.
fn Search.cure_by_crossing(edit self, place: Int) -> Cure? {
  require 0 <= place < @parts.size
  claim if result is some(found) { found.is_of((old @parts)[place].piece.outline) }

  whole = @start_on(place)
  var best: Cure? = none
  for way in copy @ways {
    start = @carry_on(whole, way) else continue
    if @finish(start, best?.lead() else endless) is some(cure) { best = cure }
  }

  best
}

// Adds a seam in one of the parts. It's none if that leaves a sliver or a new thin tip, which no
// other seam could put right.
fn Search.try_seam(edit self, start: Start, which: Int, seam: Seam) -> Start? {
  require 0 <= which < start.parts.size
  proved require seam.style == :continuation
  proved require @has(start)
  claim @grew_from(old self)
  claim if result is some(next) { @has(next) and next.goes_on_from(start) }

  if @trials_left == 0 {
    @is_cut_short = true
    return none
  }

  @trials_left -= 1
  place = start.parts[which]
  outlines = seam.cut.parts(@parts[place].piece.outline)
  names = outlines.map(name_of)
  var parts = List<Int>(), needles = 0
  for i, outline in outlines {
    invariant @grew_from(old self) and parts.size == i
    invariant every j, made in parts { is_named(@parts, made, names[j]) }

    part = @place_of(outline, names[i])
    needles += @parts[part].piece.needles()
    if @parts[part].piece.has(:sliver) or needles > @parts[place].piece.needles() { return none }
    parts.push(part)
  }

  if parts.is_empty() { return none }
  piece = start.steps.first()?.piece else @parts[place].piece
  step = Step {
    piece,
    seam,
    lead: seam.lead,
    is_crossing: not start.steps.is_empty(),
    part: proof_only(@parts[place].piece.outline),
    left: proof_only(names),
  }

  proof one_fewer(start.left, which)
  Start {
    steps: start.steps + [step],
    parts: parts + start.parts[..which] + start.parts[which + 1..],
    whole: start.whole,
    left: proof_only(names + start.left[..which] + start.left[which + 1..]),
  }
}

proof fn one_fewer(names: [Name], at: Int) {
  require 0 <= at < names.size
  claim every name: Name {
    times(names[..at], name) + times(names[at + 1..], name)
      == times(names, name) - Int(names[at] == name)
  }
}

// Tries a line in the part that it leads into.
fn Search.carry_on(edit self, start: Start, way: Course) -> Start? {
  proved require @has(start)
  claim @grew_from(old self)
  claim if result is some(next) { @has(next) and next.goes_on_from(start) }

  for which, place in start.parts {
    found = cut.along(@parts[place].piece.outline, way) else continue
    return @try_seam(start, which, Seam(:continuation, found))
  }

  none
}

fn Search.helps(self, start: Start) -> Bool {
  piece = start.steps[0].piece
  start.parts.sum(place => @parts[place].piece.faults.size) < piece.faults.size
    and start.parts.sum(place => @parts[place].piece.width_faults()) <= piece.width_faults()
}

// Cures each part by itself, if that comes to less lead than `under` in all.
fn Search.follow_up(edit self, start: Start, under: Int) -> Cure? {
  proved require @has(start) and not start.steps.is_empty()
  claim @grew_from(old self)
  claim if result is some(found) { found.accounts_for(start.whole) }

  var sequels = List<Cure>(), left = under - start.lead()
  for i, place in start.parts {
    invariant @grew_from(old self) and sequels.size == i

    for_the_rest = start.parts[i + 1..].sum(later => @parts[later].least_lead)
    sequel = try @cure(place, left - for_the_rest)
    left -= sequel.lead()
    sequels.push(sequel)
  }

  Cure.starting(start.steps, sequels, start.left)
}

// The shortest cure with this start, if that takes less lead than `under`. A line may have to be
// carried on to one of its seams, and then across that, to get at a fault on the other side.
fn Search.finish(edit self, start: Start, under: Int) -> Cure? {
  proved require @has(start) and not start.steps.is_empty()
  claim @grew_from(old self)
  claim if result is some(found) { found.accounts_for(start.whole) }

  var best = @follow_up(start, under)
  for crossing in @crossings(start, best?.lead() else under) {
    to_beat = best?.lead() else under
    if start.lead() + crossing.lead >= to_beat { continue }
    halfway = @carry_on(start, crossing.way) else continue
    across = @carry_on(halfway, crossing.onward) else continue
    if @finish(across, to_beat) is some(cure) { best = cure }
  }

  best
}

// A line that comes to a seam, and one way for it to go on from there. `lead` is for the first leg.
type Crossing { way: Course, lead: Int, onward: Course }

fn Search.crossings(self, start: Start, under: Int) -> List<Crossing> {
  if @is_cut_short { return [] }
  var all = List<Crossing>()
  for place in start.parts {
    for trail in cut.trails(@parts[place].piece.outline, @ways) {
      seam = Seam(:continuation, trail.cut else continue)
      if start.lead() + seam.lead >= under { continue }
      for onward in ways_on([seam.cut.onward]) {
        all.push(Crossing { way: trail.course, lead: seam.lead, onward })
      }
    }
  }

  // If one part can't do without a line from another, it's enough to try those that reach it.
  needy = start.parts.filter(place => start.lead() + @parts[place].least_lead >= under)
  takers = if needy.is_empty() { start.parts } else { needy[..1].list() }
  onwards = all.map(crossing => crossing.onward)
  useful = takers.flat_map(place => survey.useful_ways(@parts[place].piece, onwards, @limits))
  all.filter(crossing => useful.has(crossing.onward))
}
