// Finds the rivals of a cure's seams, and has each seam give way to one that takes less lead.
part of cures

// The search for a seam's rivals stops once it has tried this many seams.
pub const max_rival_trials = 3 * max_trials

// A search that finished is seldom beaten, so its cure is only tried against rivals that are as
// quick to find as this. Trying them all would make some patterns ten times slower.
const max_quick_trials = 100

// For each seam that reaches a fault, the shortest cure that starts with it. It's none if finding
// them all would take more trials than this.
pub fn rivals(piece: Inspection, ends: [Course], limits: Limits, trials: Int) -> List<Cure>? {
  claim if result is some(found) {
    every cure in found { cure.is_of(piece.outline) }
  }

  var search = Search(piece, ends, limits, trials), all = List<Cure>()
  whole = search.start_on(search.add(piece))
  for way in survey.useful_ways(piece, search.ways, limits) {
    start = search.carry_on(whole, way) else continue
    if search.finish(start, endless) is some(cure) { all.push(cure) }
  }

  if search.is_cut_short { none } else { all }
}

// The same finding, once each seam has given way to any rival that takes less lead.
pub fn Finding.reviewed(self, ends: [Course], limits: Limits) -> Finding {
  claim (result.cure is none) == (@cure is none)
  claim if (@cure, result.cure) is (some(before), some(after)) { after.cures_the_same(before) }

  trials = if @is_cut_short { max_rival_trials } else { max_quick_trials }
  cure = @cure else return self
  Finding { ..self, cure: cure.review(ends, limits, trials).cure }
}

// `has_too_many` is set if the rivals of one of the cure's seams couldn't all be found.
type Review { cure: Cure, has_too_many: Bool = false }

// This works back from the last seams. It stops at one with too many rivals, since those before it
// have a larger piece to cure.
fn Cure.review(self, ends: [Course], limits: Limits, trials: Int) -> Review {
  claim result.cure.cures_the_same(self)

  review = @review_sequels(ends, limits, trials)
  first = @steps.first() else return review
  if review.has_too_many { return review }
  others = rivals(first.piece, ends, limits, trials)
    else return Review { ..review, has_too_many: true }
  if others.min_by(other => other.lead()) is some(best) and best.lead() < review.cure.lead() {
    return best.review_sequels(ends, limits, trials)
  }

  review
}

fn Cure.review_sequels(self, ends: [Course], limits: Limits, trials: Int) -> Review {
  claim result.cure.cures_the_same(self)

  if @steps.is_empty() { return Review { cure: self } }
  var sequels = List<Cure>(), has_too_many = false
  for i, sequel in @sequels {
    invariant sequels.size == i and every j, made in sequels { made.accounts_for(@left[j]) }

    review = sequel.review(ends, limits, trials)
    has_too_many = has_too_many or review.has_too_many
    sequels.push(review.cure)
  }

  Review { cure: Cure.starting(@steps[..@start_size].list(), sequels, @left), has_too_many }
}
