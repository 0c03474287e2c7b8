// Cures each troublesome piece by carrying lines on. One that can't be cured that way is split a
// seam at a time, until its parts can be, or no seam would help.
import ../design/glass { Glass }
import ../design/limits { Limits }
import ../geometry/cut { Course }
import ./cures { Cure }
import ./inspection { Inspection, inspect }
import ./laying { Lay, Laying, slit_in }
import ./seams { Seam, continuations, ends_on }
import ./slivers { Checked }
import ./splits { Problem, Split }

pub data Pane { glass: Glass, inspection: Inspection }

// A seam starts the `cure` of its piece, or is one leg of a line's `crossing` of such a seam, or is
// the most `help` that could be had for a piece with no cure.
pub type Role = cure | crossing | help

// A seam that was added, and why. `is_cut_short` is about the search for its piece's cure.
pub data Mend { problem: Problem, split: Split, role: Role, is_cut_short: Bool }

pub fn Mend.seam(self) -> read Seam { @split.seam }

// A seam either carries a line on as part of a cure, or is the best split of its piece.
pub spec fn Mend.is_well_chosen(self) -> Bool {
  if @role == :help { @problem.is_best(@split) } else { @split.seam.style == :continuation }
}

// It was chosen for this maker's skill and lead, and is only a crosscut if she allows those.
pub spec fn Mend.suits(self, limits: Limits) -> Bool {
  @problem.limits.skill == limits.skill
    and @problem.limits.lead == limits.lead
    and (limits.allows_crosscuts or @split.seam.style == :continuation)
}

pub fn has_crosscut(mends: [Mend]) -> Bool { mends.any(added => added.seam().style == :crosscut) }

// Another seam that could have been made. `lead` counts any seams that are known to follow it.
pub data Rival { seam: Seam, lead: Int }

// The other seams that would have done, by their lead. If there are too many to find a cure that
// starts with each, these are the ones that would have helped, with just their own lead.
pub data Rivals { found: List<Rival>, are_too_many: Bool = false }

pub fn Mend.rivals(self) -> Rivals {
  // She's never told that a seam with less lead would have worked.
  claim if @is_well_chosen() and not result.are_too_many {
    every rival in result.found { rival.lead >= @split.lead }
  }

  if @role == :crossing { return Rivals { found: [] } }
  if @role == :help {
    splits = @problem.rivals_of(@split)
    return Rivals { found: splits.map(split => Rival { seam: split.seam, lead: split.lead }) }
  }

  others = cures.rivals(@problem.piece, @problem.ends, @problem.limits, cures.max_rival_trials)
  found = if others is some(all) {
    // The seam has already given way to any shorter rival, unless its cure's review stopped first.
    all
      .map(cure => Rival { seam: cure.steps[0].seam, lead: cure.lead() })
      .filter(rival => rival.lead >= @split.lead)
  } else {
    continuations(@problem.piece.outline, @problem.ends)
      .filter(seam => seam.works(@problem.piece, @problem.limits))
      .map(seam => Rival { seam, lead: seam.lead })
  }

  Rivals {
    found: found.filter(rival => rival.seam != @seam()).sorted_by(rival => rival.lead),
    are_too_many: others is none,
  }
}

pub data Outcome { panes: List<Pane>, mends: List<Mend> }

// A piece that no cure was found for, back when the bench had this many ends.
type Stuck { glass: Glass, problem: Problem, ends_seen: Int }

// `ends` has the design's lines, the maker's seams, and those that have been added so far.
type Bench {
  limits: Limits,
  ends: List<Course>,
  lays: List<Lay>,
  stuck: List<Stuck> = [],
  outcome: Outcome,
}
  claim every stuck in @stuck { stuck.problem.limits == @limits }
  claim every added in @outcome.mends { added.is_well_chosen() and added.suits(@limits) }

// `laid` is what the maker's own seams have left of the regions.
pub fn mend(regions: [Checked], laid: Laying, limits: Limits) -> Outcome {
  claim every added in result.mends { added.is_well_chosen() and added.suits(limits) }

  var bench = Bench {
    limits,
    ends: laid.ends,
    lays: laid.lays,
    outcome: Outcome { panes: [], mends: [] },
  }

  // The largest goes first. Its seams can then run on through its neighbors.
  for pane in reverse panes_of(regions, laid, limits)
      .sorted_by(pane => pane.inspection.outline.area()) {
    bench.cure(pane.glass, Problem { piece: pane.inspection, ends: [], limits })
  }

  // A neighbor's seam may bring the line that a piece was lacking, so splitting one comes last.
  // This ends, since each seam leaves fewer faults, or parts a ring that the last one opened.
  while not bench.stuck.is_empty() {
    bench.stuck.sort_by(stuck => -stuck.problem.piece.outline.area())
    if bench.stuck.find_where(stuck => bench.has_new_lines(stuck)) is some(i) {
      Stuck { glass, problem, ends_seen: _ } = bench.stuck.remove(i)
      bench.cure(glass, problem)
    } else {
      bench.split(bench.stuck.remove(0))
    }
  }

  bench.outcome
}

// A region that she hasn't cut keeps its place, and needn't be inspected again.
fn panes_of(regions: [Checked], laid: Laying, limits: Limits) -> List<Pane> {
  List.filled_by(laid.areas.size, i => {
    area = laid.areas[i]
    is_whole = i < regions.size and regions[i].inspection.outline == area.outline
    inspection = if is_whole { regions[i].inspection } else { inspect(area.outline, limits) }
    Pane { glass: area.glass, inspection }
  })
}

fn Bench.has_new_lines(self, stuck: Stuck) -> Bool {
  not ends_on(stuck.problem.piece.outline, @ends[stuck.ends_seen..]).is_empty()
}

fn Bench.cure(edit self, glass: Glass, unsolved: Problem) {
  proved require unsolved.limits == @limits

  if not unsolved.piece.needs_seam() { return @keep(glass, unsolved.piece) }
  problem = Problem { ..unsolved, ends: ends_on(unsolved.piece.outline, @ends) }
  found = problem.cure()
  cure = found.cure else {
    @stuck.push(Stuck { glass, problem: problem.without_cure(found), ends_seen: @ends.size })
    return
  }

  @carry_out(cure, glass, problem, found.is_cut_short)
}

// The outcome gains just the cure's seams, with their lead, and just the parts that they leave.
fn Bench.carry_out(edit self, cure: Cure, glass: Glass, problem: Problem, is_cut_short: Bool) {
  proved require problem.limits == @limits and cure.is_of(problem.piece.outline)
  claim identical(
    @outcome.mends.map(added => (added.split.seam, added.split.lead)),
    (old @outcome.mends).map(added => (added.split.seam, added.split.lead))
      + cure.steps.map(step => (step.seam, Int(step.lead))),
  )
  claim identical(
    @outcome.panes.map(pane => pane.inspection),
    (old @outcome.panes).map(pane => pane.inspection) + cure.parts,
  )

  for step in cure.steps {
    @add(Mend {
      problem: Problem { piece: step.piece, ends: copy problem.ends, limits: problem.limits },
      split: Split { seam: step.seam, lead: step.lead, faults_left: 0 },
      role: if step.is_crossing { :crossing } else { :cure },
      is_cut_short,
    })
  }

  for part in cure.parts { @keep(glass, part) }
}

fn Bench.split(edit self, stuck: Stuck) {
  proved require stuck.problem.limits == @limits

  glass = stuck.glass
  problem = stuck.problem.opened_by(slit_in(stuck.problem.piece.outline, @lays))
  split = problem.solve() else return @keep(glass, problem.piece)
  @add(Mend { problem, split, role: :help, is_cut_short: problem.was_cut_short() })
  for part in reverse problem.after(split.seam) { @cure(glass, part) }
}

fn Bench.add(edit self, added: Mend) {
  proved require added.is_well_chosen() and added.suits(@limits)

  @ends.push(added.seam().cut.onward)
  @outcome.mends.push(added)
}

fn Bench.keep(edit self, glass: Glass, inspection: Inspection) {
  @outcome.panes.push(Pane { glass, inspection })
}
