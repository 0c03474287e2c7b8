// The search for a design's pieces. It's most of the page's work, so it runs as Wasm.
import ../design/design { Design, Stroke }
import ../design/glass { Glass }
import ../design/limits { Limits }
import ../geometry/point { Point }
import ../geometry/shape { Shape }
import ./inspection { inspect }
import ./laying { Lay, Laying }
import ./mending { Mend, Pane, Rivals, has_crosscut }
import ./regions
import ./remains { Remains }
import ./slivers

// The pieces are read like lines of text, in bands this many millimeters deep.
const band_depth = 50.0

// A piece that has yet to be numbered and inspected.
pub data Blank { glass: Glass, outline: Shape, middle: Point }

// The blanks are in reading order. `bare` is the glass before any seam, hers or the page's.
pub data Layout {
  blanks: List<Blank>,
  mends: List<Mend>,
  slivers: List<Shape>,
  lays: List<Lay>,
  bare: Laying,
}

export fn of(design: Design) -> Layout {
  laid = laid_out(design)
  if not has_crosscut(laid.mends) { return laid }

  // Doing without crosscuts changes which pieces are absorbed, and that may be all that it takes.
  strict = design.without_crosscuts()
  other = laid_out(strict)
  passes = other.blanks.all(blank => inspect(blank.outline, strict.limits).faults.is_empty())
  if passes { other } else { laid }
}

fn laid_out(design: Design) -> Layout {
  absorbed = slivers.absorb(regions.of(design), design.limits)
  (bare, strokes) = (Laying(absorbed.kept), design.strokes())

  // Whether a seam of hers parts the glass depends on the seams that come after it, and those
  // depend on it. So the oldest that doesn't is left out, and the rest are laid again.
  var one_sided = List<Stroke>()
  loop {
    laid = (copy bare).after(strokes, one_sided)
    mended = mending.mend(absorbed.kept, laid, design.limits)
    blanks = blanks_of(mended.panes, design.limits)
    stroke = first_one_sided(laid.lays, blanks) else return Layout {
      blanks,
      mends: mended.mends,
      slivers: absorbed.slivers,
      lays: laid.lays,
      bare,
    }

    one_sided.push(stroke)
  }
}

fn blanks_of(panes: [Pane], limits: Limits) -> List<Blank> {
  panes
    .map(pane => Blank {
      glass: pane.glass,
      outline: pane.inspection.outline,
      middle: Remains.of(pane.inspection).spot_for_number(limits),
    })
    .sorted_by(blank => ((blank.middle.y / band_depth).round(), blank.middle.x))
}

fn first_one_sided(lays: [Lay], blanks: [Blank]) -> Stroke? {
  claim if result is none {
    every lay in lays {
      every blank in blanks { not lay.is_on_any(blank.outline.slit_middles()) }
    }
  }

  if lays.is_empty() { return none }
  slits = blanks.map(blank => blank.outline.slit_middles())
  lays.first_where(lay => slits.any(middles => lay.is_on_any(middles)))?.stroke
}

export fn rivals_of(mend: Mend) -> Rivals { mend.rivals() }
