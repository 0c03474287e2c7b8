// A cure is the seams that bring a whole piece within the limits by carrying lines on, and the
// parts that they leave. Its claims see to it that no part is lost and none is extra, however it's
// built.
import ../design/limits { Limits }
import ../geometry/cut { Course }
import ../geometry/shape { Shape }
import ./inspection { Inspection, inspect, is_too_thin }
import ./seams { Seam, ways_on }
import ./survey { Opening }

part cures/search, cures/review

// A seam and the piece that it helps to cure. `lead` counts the seams that follow it there too. A
// line that crosses a seam makes two steps, which only count their own lead. `part` is what the
// seam runs across, which for those two is only some of the piece. `left` names what it leaves.
pub type Step {
  pub readonly piece: Inspection,
  pub readonly seam: Seam,
  pub readonly lead: Size,
  pub readonly is_crossing: Bool = false,
  part: ProofOnly<Shape>,
  left: ProofOnly<List<Name>>,
}
  claim @seam.style == :continuation
  claim @is_crossing or identical(@part, @piece.outline)
  claim are_names_of(@left, @seam.cut.parts(@part))

// An outline goes by its corners, to a hundredth of a millimeter, since the same part comes out a
// little differently when its seams are made in another order.
data Name { corners: List<(Int, Int)> }

fn name_of(outline: Shape) -> Name {
  corners = outline.points().map(point => (hundredths(point.x), hundredths(point.y)))
  Name { corners: corners.sorted() }
}

fn hundredths(length: F64) -> Int { (length * 100.0).round().to_int_clamped() }

spec fn are_names_of(names: [Name], outlines: [Shape]) -> Bool {
  names.size == outlines.size and every i, outline in outlines { name_of(outline) == names[i] }
}

spec fn times(names: [Name], name: Name) -> Int { names.count(other => other == name) }

// How many more outlines of this name there are after these steps. Each uses one up, and leaves
// what its cut leaves.
spec fn gained(steps: [Step], name: Name) -> Int { steps.sum(step => step.gain(name)) }

spec fn Step.gain(self, name: Name) -> Int { times(@left, name) - Int(name_of(@part) == name) }

spec fn tally(parts: [Inspection], name: Name) -> Int {
  parts.count(part => name_of(part.outline) == name)
}

pub spec fn lead_in(steps: [Step]) -> Int { steps.sum(step => step.seam.lead) }

// The seams in the order that they're made, and the pieces that they leave. Nothing cures a thin
// tip, so a part may still have one that the piece had. The first `start_size` steps leave the
// parts that `left` names, and the rest is made up of `sequels`, which each cure one of those.
pub type Cure {
  pub readonly steps: List<Step>,
  pub readonly parts: List<Inspection>,
  start_size: Size,
  sequels: List<Frozen<Cure>>,
  left: ProofOnly<List<Name>>,
}
  claim every part in @parts { not part.needs_seam() }
  claim every part in @parts { not part.outline.has_slit() }
  claim @steps.is_empty() or @steps[0].lead == lead_in(@steps)
  claim @steps.is_empty() or @is_of(@steps[0].piece.outline)
  claim @start_size <= @steps.size and @sequels.size == @left.size
  claim every i, sequel in @sequels { sequel.accounts_for(@left[i]) }
  claim @steps.is_empty() or leaves(@steps[..@start_size], @left)

pub fn Cure.lead(self) -> Size {
  claim result == lead_in(@steps)

  @steps.first()?.lead else 0
}

// Its parts are just what its seams leave of this outline, with none lost and none extra.
pub spec fn Cure.is_of(self, whole: Shape) -> Bool { @accounts_for(name_of(whole)) }

spec fn Cure.accounts_for(self, whole: Name) -> Bool {
  every name: Name {
    tally(@parts, name) == Int(whole == name) + gained(@steps, name)
  }
}

pub spec fn Cure.cures_the_same(self, other: Cure) -> Bool {
  every name: Name {
    tally(@parts, name) - gained(@steps, name)
      == tally(other.parts, name) - gained(other.steps, name)
  }
}

// These steps leave just these parts of the piece that they help to cure.
spec fn leaves(steps: [Step], left: [Name]) -> Bool {
  not steps.is_empty() and every name: Name {
    times(left, name) == Int(name_of(steps[0].piece.outline) == name) + gained(steps, name)
  }
}

// A piece that needs no seam is its own cure.
pub fn Cure.as_it_is(piece: Inspection) -> Cure? {
  claim if result is some(cure) { cure.is_of(piece.outline) }

  if piece.needs_seam() {
    none
  } else {
    Cure { steps: [], parts: [piece], start_size: 0, sequels: [], left: proof_only([]) }
  }
}

// A seam, and then a cure for each of the parts that it leaves.
pub fn Cure.new(piece: Inspection, seam: Seam, sequels: [Cure]) -> Cure {
  proved require seam.style == :continuation
  proved require sequels.size == seam.cut.parts(piece.outline).size
  proved require every i, outline in seam.cut.parts(piece.outline) { sequels[i].is_of(outline) }
  claim result.is_of(piece.outline)

  left = seam.cut.parts(piece.outline).map(name_of)
  step = Step {
    piece,
    seam,
    lead: seam.lead,
    part: proof_only(piece.outline),
    left: proof_only(left),
  }

  Cure.starting([step], sequels, proof_only(left))
}

// `left` names the parts that the steps leave.
fn Cure.starting(take steps: List<Step>, sequels: [Cure], left: ProofOnly<List<Name>>) -> Cure {
  proved require leaves(steps, left) and sequels.size == left.size
  proved require every i, sequel in sequels { sequel.accounts_for(left[i]) }
  claim every name: Name {
    tally(result.parts, name) - gained(result.steps, name)
      == times(left, name) - gained(old steps, name)
  }

  start_size = steps.size
  var parts = List<Inspection>()
  for i, sequel in sequels {
    invariant every name: Name {
      tally(parts, name) - gained(steps, name) == times(left[..i], name) - gained(old steps, name)
    }

    steps.extend(sequel.steps)
    parts.extend(sequel.parts)
  }

  steps[0].lead = steps.sum(step => step.seam.lead)
  Cure { steps, parts, start_size, sequels: sequels.map(sequel => Frozen.of(sequel)), left }
}
