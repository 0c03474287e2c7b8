// The search for a design's pieces. It's most of the page's work, so it runs as Wasm.
import ../design/design { Design }
import ../design/glass { Glass }
import ../geometry/middle
import ../geometry/point { Point }
import ../geometry/shape { Shape }
import ./inspection { inspect }
import ./mending { Mend, Rivals, has_crosscut }
import ./regions
import ./slivers

// The pieces are read like lines of text, in bands this many millimeters deep.
const band_depth = 50.0

// A piece that has yet to be numbered and inspected.
pub data Blank { glass: Glass, outline: Shape, middle: Point }

// The blanks are in reading order.
pub data Layout { blanks: List<Blank>, mends: List<Mend>, slivers: List<Shape> }

export fn of(design: Design) -> Layout {
  laid = laid_out(design)
  if not has_crosscut(laid.mends) { return laid }

  // Doing without crosscuts changes which pieces are absorbed, and that may be all that it takes.
  strict = design.without_crosscuts()
  other = laid_out(strict)
  passes = other.blanks.all(blank => inspect(blank.outline, strict.limits).faults.is_empty())
  if passes { other } else { laid }
}

fn laid_out(design: Design) -> Layout {
  absorbed = slivers.absorb(regions.of(design), design.limits)
  mended = mending.mend(absorbed.kept, design.limits)
  blanks = mended.panes
    .map(pane => Blank {
      glass: pane.glass,
      outline: pane.inspection.outline,
      middle: middle.of(pane.inspection.template, 0.45 * F64(design.limits.skill.min_width)),
    })
    .sorted_by(blank => ((blank.middle.y / band_depth).round(), blank.middle.x))
  Layout { blanks, mends: mended.mends, slivers: absorbed.slivers }
}

export fn rivals_of(mend: Mend) -> Rivals { mend.rivals() }
