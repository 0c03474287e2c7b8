// The whole job: from a design to numbered pieces, each with its template and its verdict.
import ../design/design { Design }
import ../design/glass { Glass }
import ../design/limits { EdgeAllowance, Limits }
import ../design/own_seam { Surface }
import ../geometry/point { Point }
import ../geometry/shape { Shape }
import ./inspection { Fault, Flaw, flaws_among, inspect, keeps_curve_limits }
import ./laying { Idleness, Lay, Laying }
import ./layout { Blank }
import ./mending { Mend, has_crosscut }
import ./remains { Remains }
import ./trimming { Strip, Trimmed, strip_of }

// `outline` runs along the middle of the lead, and `remains` is what there is to cut inside it.
// `is_trimmed` is set if the edge allowance has taken some of that.
pub data Piece {
  key number: Int,
  glass: Glass,
  outline: Shape,
  remains: Remains,
  is_trimmed: Bool,
  faults: List<Fault>,
  middle: Point,
}

pub fn Piece.is_flagged(self) -> Bool { not @faults.is_empty() }
pub fn Piece.flaws(self) -> List<Flaw> { flaws_among(@faults) }
pub fn Piece.template(self) -> read Shape { @remains.template() }
pub fn Piece.has_no_glass(self) -> Bool { @remains is :no_glass }

// It's a sliver, or has no glass at all.
pub fn Piece.is_too_thin(self) -> Bool { @has_no_glass() or @flaws().has(:sliver) }

// A piece carries the template and the faults that an inspection of its outline gives, once any
// strip has been trimmed from it.
spec fn is_inspected(piece: Piece, strip: Strip?, limits: Limits) -> Bool {
  whole = inspect(piece.outline, limits)
  if strip?.trim(whole, limits) is some(left) {
    identical(piece.remains, left.remains) and identical(piece.faults, left.faults)
  } else {
    identical(piece.template(), whole.template) and identical(piece.faults, whole.faults)
  }
}

pub type Pattern {
  pub readonly design: Design,
  pub readonly pieces: List<Piece>,
  pub readonly mends: List<Mend>,
  pub readonly slivers: List<Shape>,
  pub readonly lays: List<Lay>,
  pub readonly bare: Laying,
}
  claim every i, piece in @pieces { piece.number == i + 1 }
  claim every piece in @pieces { is_inspected(piece, strip_of(@design), @design.limits) }

  // Nobody is handed a curve that's beyond her, without a warning.
  claim every piece in @pieces {
    piece.is_flagged() or keeps_curve_limits(piece.template(), @design.limits.skill)
  }

  // Nor is she left to find that the edge allowance has parted a template, or taken all of it.
  claim every piece in @pieces {
    not piece.is_trimmed or piece.is_flagged() or piece.template().rings.size == 1
  }

  claim every mend in @mends { mend.is_well_chosen() and mend.suits(@design.limits) }

  // Each seam of the maker's, and each of its repeats, is either laid or idle. None is dropped.
  claim identical(@lays.map(lay => lay.stroke), @design.strokes())

  // No piece has itself on both sides of one that's laid.
  claim every lay in @lays {
    every piece in @pieces { not lay.is_on_any(piece.outline.slit_middles()) }
  }

pub fn Pattern.new(design: Design) -> Pattern {
  claim identical(result.design, design)

  laid = layout.of(design.with_allowance(0))
  pieces = numbered(laid.blanks, strip_of(design), design.limits)
  Pattern {
    design,
    pieces,
    mends: laid.mends,
    slivers: laid.slivers,
    lays: laid.lays,
    bare: laid.bare,
  }
}

// If every piece passes with crosscuts off, before any trim, switching them on adds none.
pub proof fn crosscuts_come_last(design: Design) {
  claim if Pattern(design.with_allowance(0).without_crosscuts()) returns off {
    if Pattern(design) returns on {
      off.pieces.any(piece => piece.is_flagged()) or not has_crosscut(on.mends)
    }
  }
}

// Changing the edge allowance never moves a line or a seam, or renumbers a piece.
pub proof fn allowance_only_trims(design: Design, allowance: EdgeAllowance) {
  claim if Pattern(design) returns before {
    if Pattern(design.with_allowance(allowance)) returns after {
      identical(after.mends, before.mends)
        and identical(after.lays, before.lays)
        and identical(after.slivers, before.slivers)
        and after.pieces.size == before.pieces.size
        and every i, piece in after.pieces {
          piece.number == before.pieces[i].number
            and piece.glass == before.pieces[i].glass
            and identical(piece.outline, before.pieces[i].outline)
        }
    }
  }
}

// Each piece is inspected afresh here, so its verdict doesn't depend on the steps that shaped it.
fn numbered(blanks: [Blank], strip: Strip?, limits: Limits) -> List<Piece> {
  claim result.size == blanks.size
  claim every i, piece in result {
    identical(piece.outline, blanks[i].outline) and piece.glass == blanks[i].glass
  }

  claim every i, piece in result {
    piece.number == i + 1
      and is_inspected(piece, strip, limits)
      and (piece.is_flagged() or keeps_curve_limits(piece.template(), limits.skill))
      and (not piece.is_trimmed or piece.is_flagged() or piece.template().rings.size == 1)
  }

  var pieces = List<Piece>()
  for i, blank in blanks {
    whole = inspect(blank.outline, limits)
    var piece = Piece {
      number: i + 1,
      glass: blank.glass,
      outline: whole.outline,
      remains: Remains.of(whole),
      is_trimmed: false,
      faults: whole.faults,
      middle: blank.middle,
    }

    if strip?.trim(whole, limits) is some(left) { piece.trim_to(left, limits) }
    pieces.push(piece)
  }

  pieces
}

// The number moves to stay on what's left.
fn Piece.trim_to(edit self, left: Trimmed, limits: Limits) {
  @remains = left.remains
  @is_trimmed = true
  @faults = left.faults
  if not @has_no_glass() { @middle = @remains.spot_for_number(limits) }
}

pub fn Pattern.piece(self, number: Int) -> read Piece? { @pieces.get(number - 1) }
pub fn Pattern.flagged(self) -> List<Piece> { @pieces.filter(piece => piece.is_flagged()) }

// In millimeters. A line inside the window is on two pieces' outlines, and the rim is on one.
pub fn Pattern.lead_length(self) -> F64 {
  rim = @design.frame.edge().sum(arc => arc.length())
  (@pieces.sum(piece => piece.outline.perimeter()) + rim) / 2.0
}

pub fn Pattern.own_paths(self) -> List<List<Point>> { @lays.filter_map(lay => lay.path()) }

// `count` of a seam's `repeats` are idle for this reason.
pub data Idler { seam: Int, surface: Surface, reason: Idleness, count: Int, repeats: Int }

pub fn Pattern.idlers(self) -> List<Idler> {
  @lays.chunks_by(lay => lay.stroke.seam).flat_map(repeats => {
    stroke = repeats[0].stroke
    Idleness.all.filter_map(reason => {
      count = repeats.count(lay => lay.fate == :idle(reason))
      if count == 0 { return none }
      Idler { seam: stroke.seam, surface: stroke.surface, reason, count, repeats: repeats.size }
    })
  })
}

pub fn Pattern.seam_length(self) -> Int { @mends.sum(mend => Int(mend.seam().lead)) }

// The height at which a piece's number fits inside its template. A sliver's has to overhang.
pub fn Piece.number_height(self, largest: F64) -> F64 {
  if @is_too_thin() { return 0.6 * largest }
  digits = F64("{@number}".size)
  min(largest, 2.0 * @template().clearance(@middle) / (0.4 + 0.45 * digits))
}
