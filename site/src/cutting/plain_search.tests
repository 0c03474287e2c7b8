// Slow searches for a cure, which try every line and know nothing of the survey.
import ../design/limits { Limits }
import ../fixtures/shapes { polygon, stairs }
import ../geometry/cut { Course }
import ../geometry/point { at }
import ./inspection { Inspection, inspect }
import ./seams { Seam, continuations, ways_on }

pub type Answer = least(Int) | no_cure | too_many_ways

type Notes { limits: Limits, trials_left: Int, known: Map<Text, Int?> = Map() }

fn Notes.answer(self, lead: Int?) -> Answer {
  if @trials_left < 0 { return :too_many_ways }
  :least(lead else return :no_cure)
}

// What a seam leaves. It's none if that has a sliver or a new thin tip, or if the trials are spent.
fn Notes.parts(edit self, piece: Inspection, seam: Seam) -> List<Inspection>? {
  @trials_left -= 1
  if @trials_left < 0 { return none }
  parts = seam.parts(piece, @limits)
  is_spoiled = parts.any(part => part.has(:sliver)) or parts.sum(thin_tips) > thin_tips(piece)
  if is_spoiled { none } else { parts }
}

fn thin_tips(piece: Inspection) -> Int { piece.faults.count(fault => fault.flaw == :needle) }
pub fn is_cured(piece: Inspection) -> Bool { thin_tips(piece) == piece.faults.size }

fn name_of(piece: Inspection) -> Text {
  corners = piece.outline.points().map(point => "{point.x.to_fixed(1)} {point.y.to_fixed(1)}")
  corners.sorted().join(",")
}

// Tries every line in the piece, and every line in each part. That's always finished for a piece
// of up to twelve lines, and one with more gets this many trial seams.
pub fn part_by_part(piece: Inspection, ends: [Course], limits: Limits, trials: Int = 0) -> Answer {
  is_small = continuations(piece.outline, ends).size <= 12
  var notes = Notes { limits, trials_left: if is_small { Int.max_value() } else { trials } }
  least = notes.least_for_part(piece, ends)
  notes.answer(least)
}

fn Notes.least_for_part(edit self, piece: Inspection, ends: [Course]) -> Int? {
  if is_cured(piece) { return 0 }
  name = name_of(piece)
  if @known.get(name) is some(answer) { return answer }
  var least: Int? = none
  for seam in continuations(piece.outline, ends).sorted_by(seam => seam.lead) {
    if least is some(lead) and lead <= seam.lead { continue }
    parts = @parts(piece, seam) else continue
    var total: Int? = seam.lead
    for part in parts {
      so_far = total else break
      total = @least_for_part(part, ends).map(lead => so_far + lead)
    }

    least = [least, total].filter_map(lead => lead).min()
  }

  @known[name] = least
  least
}

// Tries every order of seams over all the parts at once, so that a line which stops at a seam can
// go on across it. There it keeps its bend, unless it `may_swerve`.
pub fn across_seams(
  piece: Inspection,
  ends: [Course],
  limits: Limits,
  trials: Int,
  may_swerve: Bool = true,
) -> Answer {
  var notes = Notes { limits, trials_left: trials }
  least = notes.least_for_all([piece], ways_on(ends), 0, Int.max_value(), may_swerve)
  notes.answer(least)
}

// The least lead, counting what's `spent`, if that's less than `under`.
fn Notes.least_for_all(
  edit self,
  parts: [Inspection],
  ways: [Course],
  spent: Int,
  under: Int,
  may_swerve: Bool,
) -> Int? {
  if parts.all(is_cured) { return spent }
  name = parts.map(name_of).sorted().join(";")
  if @known.get(name) is some(some(before)) and before <= spent { return none }
  @known[name] = spent
  var least: Int? = none
  for i, part in parts {
    found = cut.trails(part.outline, ways).filter_map(trail => Seam(:continuation, try trail.cut))
    for seam in found.sorted_by(seam => seam.lead) {
      if spent + seam.lead >= (least else under) { continue }
      left = @parts(part, seam) else continue
      onward: List<Course> = if may_swerve { ways_on([seam.cut.onward]) } else { [seam.cut.onward] }
      all = left + parts[..i] + parts[i + 1..]
      lead = @least_for_all(all, ways + onward, spent + seam.lead, least else under, may_swerve)
      if lead is not none { least = lead }
    }
  }

  least
}

test "only the search across seams finds a cure whose lines have to cross" {
  ends: List<Course> = [
    Course { from: at(60.0, 0.0), heading: at(0.0, 1.0) },
    Course { from: at(0.0, 60.0), heading: at(1.0, 0.0) },
  ]
  piece = inspect(stairs(), Limits {})
  expect part_by_part(piece, ends, Limits {}) == :no_cure
  expect across_seams(piece, ends, Limits {}, 100) == :least(200)
  expect across_seams(piece, ends, Limits {}, 2) == :too_many_ways
}

test "both cure the rest of a piece that has a thin tip" {
  piece = inspect(polygon([(0, 0), (400, 0), (60, 30), (60, 200), (0, 200)]), Limits {})
  ends: List<Course> = [Course { from: at(60.0, 30.0), heading: at(0.0, -1.0) }]
  expect part_by_part(piece, ends, Limits {}) == :least(30)
  expect across_seams(piece, ends, Limits {}, 100) == :least(30)
}
