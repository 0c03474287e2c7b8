// Chooses how to split a troublesome piece, where carrying lines on can't cure all of it.
//
// The shortest seam that helps can be a poor start, since it may leave a part that needs a second
// seam or can't be cured at all. So each seam is judged together with the seams that would follow.
import ../design/limits { Limits }
import ../geometry/cut { Course, Slit }
import ./cures { Cure, Finding }
import ./inspection { Inspection }
import ./seams { Seam, continuations, crosscuts }

// Looking ahead is too slow for a piece with more faults than this, and its seams are judged alone.
const max_foreseen_faults = 4

// A first seam, with the lead that it and those after it add, and the faults that they'd leave.
pub data Split { seam: Seam, lead: Int, faults_left: Size }

// When a piece, or a part that's split from it, is searched for a cure.
// - `always`: no search of it has been cut short.
// - `once_halved`: one was, back when the piece had this many faults. It would only run out again
//   one seam later, so the next waits until half of those are gone.
// - `only_to_part`: it's being cured by one helpful seam after another, in place of a search. Only
//   a ring that has no fault left, and just needs parting, is searched.
pub type Searching = always | once_halved(faults: Int) | only_to_part

// A piece that's to be split, with the lines that end on it.
// - `slit`: the last seam only opened a ring, so the next has to part it.
// - `spare`: how many faults that next seam is let off.
pub data Problem {
  piece: Inspection,
  ends: List<Course>,
  limits: Limits,
  slit: Slit? = none,
  spare: Int = 0,
  searching: Searching = :always,
}

fn Problem.is_worth_searching(self) -> Bool {
  match @searching {
    :always => true
    :once_halved(faults) => 2 * @piece.faults.size <= faults
    :only_to_part => @piece.faults.is_empty()
  }
}

pub fn Problem.was_cut_short(self) -> Bool { @searching is :once_halved(_) }

fn Problem.search(self) -> Finding {
  if not @is_worth_searching() { return Finding { cure: none, is_cut_short: true } }
  cures.find(@piece, @ends, @limits)
}

// How to cure the whole piece by carrying lines on.
pub fn Problem.cure(self) -> Finding {
  claim if result.cure is some(chosen) { chosen.is_of(@piece.outline) }

  found = @search()
  if not (found.is_cut_short and @is_worth_searching()) { return found.reviewed(@ends, @limits) }

  // The search may not have got as far as the obvious way.
  limits = Limits { ..@limits, allows_crosscuts: false }
  obvious = (Problem { ..self, limits, searching: :only_to_part }).cure_by_splits()
  both = [found.cure, obvious].filter_map(cure => cure)
  (Finding { ..found, cure: both.min_by(cure => cure.lead()) }).reviewed(@ends, @limits)
}

// The same problem, once a search has found no cure for it.
pub fn Problem.without_cure(self, found: Finding) -> Problem {
  if not @is_worth_searching() { return self }
  Problem {
    ..self,
    searching: if found.is_cut_short { :once_halved(@piece.faults.size) } else { :always },
  }
}

// The cure that comes of making one helpful seam after another, if that gets all the way.
fn Problem.cure_by_splits(self) -> Cure? {
  proved require not @limits.allows_crosscuts
  claim if result is some(made) { made.is_of(@piece.outline) }

  if Cure.as_it_is(@piece) is some(cure) { return cure }
  seam = (try @solve()).seam
  parts = @after(seam)
  if parts.sum(part => part.piece.needles()) > @piece.needles() { return none }
  var sequels = List<Cure>()
  for part in parts { sequels.push(try part.cure_by_splits()) }
  Cure(@piece, seam, sequels)
}

// A seam that would only open a ring is no help, unless a second can then part it.
fn Problem.is_helped_by(self, seam: Seam) -> Bool {
  if @slit is not none { return @is_parted_by(seam) }
  if not seam.works(@piece, @limits) { return false }
  seam.cut.slit(@piece.outline) is none or @after(seam).all(part => part.can_be_parted())
}

fn Problem.is_parted_by(self, seam: Seam) -> Bool {
  @slit is some(slit) and slit.is_parted_by(seam.cut) and seam.works(@piece, @limits, spare: @spare)
}

fn Problem.can_be_parted(self) -> Bool {
  continuations(@piece.outline, @ends).any(seam => @is_parted_by(seam))
    or (@limits.allows_crosscuts and crosscuts(@piece.outline).any(seam => @is_parted_by(seam)))
}

// What's left to solve once a seam has been made.
pub fn Problem.after(self, seam: Seam) -> List<Problem> {
  claim every part in result { part.limits == @limits }

  slit = seam.cut.slit(@piece.outline)
  seam.parts(@piece, @limits).map(piece => (Problem { ..self, piece, slit, spare: 0 }).with_spare())
}

// Parting a ring is worth a seam, even if there's none that cures something as well.
fn Problem.with_spare(take self) -> Problem {
  if @slit is not none and not @can_be_parted() { Problem { ..self, spare: 1 } } else { self }
}

// A ring that the maker has opened is parted next, like one that the page has, if it can be.
pub fn Problem.opened_by(self, slit: Slit?) -> Problem {
  claim result.limits == @limits

  if slit is none or @slit is not none { return self }
  opened = (Problem { ..self, slit }).with_spare()
  if opened.can_be_parted() { opened } else { self }
}

// The shortest seam that helps, whatever it leaves to be done. It's a continuation if it can be.
pub fn Problem.shortest(self) -> Seam? {
  if not @piece.needs_seam() { return none }
  carried_on = @first_to_help(continuations(@piece.outline, @ends))
  if carried_on is not none or not @limits.allows_crosscuts { return carried_on }
  @first_to_help(crosscuts(@piece.outline))
}

fn Problem.first_to_help(self, seams: [Seam]) -> Seam? {
  seams.sorted_by(seam => seam.lead).first_where(seam => @is_helped_by(seam))
}

// Curing more comes first, and then adding less lead.
fn Split.is_as_good_as(self, other: Split) -> Bool {
  @faults_left < other.faults_left or (@faults_left == other.faults_left and @lead <= other.lead)
}

// The split's seam works, and its figures are the ones for that seam.
spec fn Problem.is_sound(self, split: Split) -> Bool {
  @is_helped_by(split.seam) and identical(split, @split_by(split.seam))
}

// If this seam works, then something was chosen that cures more, or as much for no more lead.
spec fn Problem.does_no_worse(self, chosen: Split?, seam: Seam) -> Bool {
  if @is_helped_by(seam) returns works {
    if @split_by(seam) returns rival {
      not works
        or (chosen is some(split)
          and (split.faults_left, split.lead) <= (rival.faults_left, rival.lead))
    }
  }
}

// If this seam works, it leaves more faults than the chosen split does.
spec fn Problem.cures_less(self, seam: Seam, chosen: Split) -> Bool {
  if @is_helped_by(seam) returns works {
    if @split_by(seam) returns rival { not works or rival.faults_left > chosen.faults_left }
  }
}

// The split helps, and no continuation would leave fewer faults, or as few for less lead. A
// crosscut has to be allowed, be the best of its kind, and cure more than any continuation.
pub spec fn Problem.is_best(self, chosen: Split) -> Bool {
  @is_sound(chosen)
    and (every seam in continuations(@piece.outline, @ends) { @does_no_worse(chosen, seam) })
    and if chosen.seam.style == :crosscut {
      @limits.allows_crosscuts
        and (every seam in crosscuts(@piece.outline) { @does_no_worse(chosen, seam) })
        and every seam in continuations(@piece.outline, @ends) { @cures_less(seam, chosen) }
    }
}

// The split to make, if any would help.
pub fn Problem.solve(self) -> Split? {
  claim if result is some(chosen) { @is_best(chosen) }
  claim every seam in continuations(@piece.outline, @ends) { @does_no_worse(result, seam) }

  carried_on = @best_of(continuations(@piece.outline, @ends))
  if carried_on?.faults_left == 0 or not @limits.allows_crosscuts { return carried_on }

  // A crosscut has to cure more to be chosen, and not just be shorter.
  across = @best_of(crosscuts(@piece.outline)) else return carried_on
  if carried_on is some(split) and split.faults_left <= across.faults_left { split } else { across }
}

fn Problem.best_of(self, seams: [Seam]) -> Split? {
  claim if result is some(chosen) {
    @is_sound(chosen) and any seam in seams { identical(seam, chosen.seam) }
  }

  claim every seam in seams { @does_no_worse(result, seam) }

  var best: Split? = none
  shortest_first = seams.sorted_by(seam => seam.lead)
  for i, seam in shortest_first {
    invariant every tried in shortest_first[..i] { @does_no_worse(best, tried) }

    // Trying a seam is slow, and from here on each is too long to win even by itself.
    if best is some(split) and split.faults_left == 0 and split.lead <= seam.lead { break }
    if not @is_helped_by(seam) { continue }
    next = @split_by(seam)
    if not (best is some(split) and split.is_as_good_as(next)) { best = next }
  }

  best
}

// Follows a seam through, by giving each part that it leaves its cure, or else the shortest seam
// that helps.
pub fn Problem.split_by(self, first: Seam) -> Split {
  claim identical(result.seam, first) and result.lead >= first.lead

  var split = Split { seam: first, lead: first.lead, faults_left: 0 }

  // A seam that works on a piece with one fault leaves nothing to follow.
  if @piece.faults.size + @spare <= 1 or @piece.faults.size > max_foreseen_faults { return split }
  var waiting = @after(first)
  while waiting.pop() is some(part) {
    if not part.piece.needs_seam() {
      split.faults_left += part.piece.faults.size
    } else if part.search().cure is some(cure) {
      split.lead += cure.lead()
      split.faults_left += cure.parts.sum(piece => piece.faults.size)
    } else if part.shortest() is some(seam) {
      split.lead += seam.lead
      waiting.append(part.after(seam))
    } else {
      split.faults_left += part.piece.faults.size
    }
  }

  split
}

// The other splits of its style that would have cured as much as this one, by their lead.
pub fn Problem.rivals_of(self, chosen: Split) -> List<Split> {
  tried = match chosen.seam.style {
    :continuation => continuations(@piece.outline, @ends)
    :crosscut => crosscuts(@piece.outline)
  }

  tried
    .filter(seam => seam != chosen.seam and @is_helped_by(seam))
    .map(seam => @split_by(seam))
    .filter(split => split.faults_left <= chosen.faults_left)
    .sorted_by(split => split.lead)
}
