// Splits each troublesome piece, a seam at a time, until it passes or no seam would help.
import ../design/glass { Glass }
import ../design/limits { Limits }
import ../geometry/cut { Course }
import ../geometry/shape { Shape }
import ./inspection { Flaw, Inspection, flaws_among, inspect }
import ./seams { Seam }
import ./slivers { Checked }

pub data Pane { glass: Glass, inspection: Inspection }

// A seam, with the piece that it split, what was wrong with that, and the lines that it was chosen
// from.
pub data Mend { seam: Seam, outline: Shape, flaws: List<Flaw>, ends: List<Course> }

pub data Outcome { panes: List<Pane>, mends: List<Mend> }

pub fn mend(regions: [Checked], limits: Limits) -> Outcome {
  var ends = seams.loose_ends(regions.map(checked => checked.region))
  var outcome = Outcome { panes: [], mends: [] }

  // The largest is last, and so goes first. Its seams can then run on through its neighbors.
  var waiting = regions
    .map(checked => Pane { glass: checked.region.glass, inspection: checked.inspection })
    .sorted_by(pane => pane.inspection.outline.area())

  // This ends, since each seam leaves fewer faults.
  while waiting.pop() is some(pane) {
    piece = pane.inspection
    near = ends_on(piece, ends)
    chosen = if needs_seam(piece) { seams.choose(piece, near, limits) } else { none }
    seam = chosen else {
      outcome.panes.push(pane)
      continue
    }

    for part in seam.parts(piece, limits) {
      waiting.push(Pane { glass: pane.glass, inspection: part })
    }

    ends.push(seam.cut.onward)
    outcome.mends.push(Mend {
      seam,
      outline: piece.outline,
      flaws: flaws_among(piece.faults),
      ends: near,
    })
  }

  outcome
}

// However a needle is cut across, its tip is still a needle or a sliver.
fn needs_seam(piece: Inspection) -> Bool { piece.faults.any(fault => fault.flaw != :needle) }

fn ends_on(piece: Inspection, ends: [Course]) -> List<Course> {
  bounds = piece.outline.bounds().grown(1.0)
  ends.filter(end => bounds.has(end.from) and piece.outline.clearance(end.from) < 1.0)
}

// The other seams of its style that would have worked, from the shortest up.
pub fn Mend.rivals(self, limits: Limits) -> List<Seam> {
  piece = inspect(@outline, limits)
  tried = match @seam.style {
    :continuation => seams.continuations(@outline, @ends)
    :crosscut => seams.crosscuts(@outline)
  }

  tried.filter(seam => seam != @seam and seam.works(piece, limits)).sorted_by(seam => seam.lead)
}
