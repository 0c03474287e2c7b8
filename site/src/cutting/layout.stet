// The search for a design's pieces. It's most of the page's work, so it runs as Wasm.
import ../design/design { Design }
import ../design/glass { Glass }
import ../geometry/middle
import ../geometry/point { Point }
import ../geometry/shape { Shape }
import ./mending { Mend, Rivals }
import ./regions
import ./slivers

// The pieces are read like lines of text, in bands this many millimeters deep.
const band_depth = 50.0

// A piece that has yet to be numbered and inspected.
pub data Blank { glass: Glass, outline: Shape, middle: Point }

// The blanks are in reading order.
pub data Layout { blanks: List<Blank>, mends: List<Mend>, slivers: List<Shape> }

export fn of(design: Design) -> Layout {
  absorbed = slivers.absorb(regions.of(design), design.limits)
  mended = mending.mend(absorbed.kept, design.limits)
  blanks = mended.panes
    .map(pane => Blank {
      glass: pane.glass,
      outline: pane.inspection.outline,
      middle: middle.of(pane.inspection.template, 0.45 * F64(design.limits.skill.min_width)),
    })
    .sorted_by(blank => ((blank.middle.y / band_depth).round(), blank.middle.x))
  Layout { blanks, mends: mended.mends, slivers: absorbed.slivers }
}

export fn rivals_of(mend: Mend) -> Rivals { mend.rivals() }
