// Splits each troublesome piece, a seam at a time, until it passes or no seam would help.
import ../design/glass { Glass }
import ../design/limits { Limits }
import ../geometry/cut { Course }
import ./inspection { Inspection }
import ./seams { Seam }
import ./slivers { Checked }
import ./splits { Problem, Split }

pub data Pane { glass: Glass, inspection: Inspection }

// A seam that was added, and why.
pub data Mend { problem: Problem, split: Split }

pub fn Mend.seam(self) -> read Seam { @split.seam }

pub data Outcome { panes: List<Pane>, mends: List<Mend> }

pub fn mend(regions: [Checked], limits: Limits) -> Outcome {
  var ends = seams.loose_ends(regions.map(checked => checked.region))
  var outcome = Outcome { panes: [], mends: [] }

  // The largest is last, and so goes first. Its seams can then run on through its neighbors.
  var waiting = regions
    .map(checked => Pane { glass: checked.region.glass, inspection: checked.inspection })
    .sorted_by(pane => pane.inspection.outline.area())

  // This ends, since each seam leaves fewer faults.
  while waiting.pop() is some(pane) {
    problem = Problem { piece: pane.inspection, ends: ends_on(pane.inspection, ends), limits }
    solution = if pane.inspection.needs_seam() { problem.solve() } else { none }
    split = solution else {
      outcome.panes.push(pane)
      continue
    }

    for part in split.seam.parts(pane.inspection, limits) {
      waiting.push(Pane { glass: pane.glass, inspection: part })
    }

    ends.push(split.seam.cut.onward)
    outcome.mends.push(Mend { problem, split })
  }

  outcome
}

fn ends_on(piece: Inspection, ends: [Course]) -> List<Course> {
  bounds = piece.outline.bounds().grown(1.0)
  ends.filter(end => bounds.has(end.from) and piece.outline.clearance(end.from) < 1.0)
}
