// Everything that the maker chooses.
import json { Json }
import ../geometry/cut { Course }
import ./flower
import ./frame { Frame }
import ./glass { Glass }
import ./limits { EdgeAllowance, Limits }
import ./motif { Kind, Motif, Percent }
import ./own_seam { Anchor, OwnSeam, Surface }
import ./patch { Patch }
import ./sunburst

pub const max_motifs = 8
pub const max_seams = 40

// Where a new motif may go, across and down.
const spots: List<(Percent, Percent)> = [
  (50, 50), (30, 30), (70, 30), (30, 70), (70, 70), (50, 20), (50, 80), (25, 50), (75, 50),
]

const flower_glasses: List<Glass> = [:rose, :violet, :ruby, :cobalt, :coral]

// The motifs go from back to front, and the maker's own seams from oldest to newest.
pub data Design {
  frame: Frame = Frame {},
  motifs: List<Motif> = [],
  seams: Seams = [],
  limits: Limits = Limits {},
} where motifs.size <= max_motifs

pub type Seams = List<OwnSeam> where it.size <= max_seams

pub Design is Json

// What shows inside the border, from back to front.
pub fn Design.motif_patches(self) -> List<Patch> {
  @motifs.flat_map(motif => patches_of(motif, @frame))
}

pub fn patches_of(motif: Motif, frame: Frame) -> List<Patch> {
  match motif.kind {
    :flower => flower.patches(motif, frame)
    :sunburst => sunburst.patches(motif, frame)
  }
}

// The same design, with an id of its own for each motif and each seam.
pub fn Design.renumbered(self) -> Design {
  seams = @seams.filter(seam => @anchor_of(seam) is not none)
  Design {
    ..self,
    motifs: List.filled_by(@motifs.size, id => Motif { ..@motifs[id], id }),
    seams: List.filled_by(seams.size, id => OwnSeam {
      ..seams[id],
      id,
      owner: @motifs.find_where(motif => motif.id == seams[id].owner),
      surface: @renumbered_surface(seams[id].surface),
    }),
  }
}

fn Design.renumbered_surface(self, surface: Surface) -> Surface {
  :motif(id) = surface else return surface
  :motif(@motifs.find_where(motif => motif.id == id) else return :gone)
}

pub fn Design.without_crosscuts(self) -> Design {
  Design { ..self, limits: Limits { ..@limits, allows_crosscuts: false } }
}

pub fn Design.with_allowance(self, edge_allowance: EdgeAllowance) -> Design {
  claim result.limits.edge_allowance == edge_allowance

  Design { ..self, limits: Limits { ..@limits, edge_allowance } }
}

pub fn Design.is_full(self) -> Bool { @motifs.size >= max_motifs }

// Puts a new motif in a spot that's free, and returns its id. A flower goes in front. A sunburst
// goes behind the flowers, which it would otherwise hide.
pub fn Design.add(edit self, kind: Kind) -> Int? {
  if @is_full() { return none }
  id = (@motifs.map(motif => motif.id).max() else -1) + 1
  (across, down) = spots.max_by(spot => @elbow_room(spot)) else (50, 50)
  match kind {
    :flower => {
      glass = flower_glasses[id.floor_mod(flower_glasses.size)]
      @motifs.push(Motif {
        id,
        kind,
        across,
        down,
        size: 20,
        count: 6,
        point: 55,
        heart: 25,
        glass,
      })
    }
    :sunburst => {
      is_first = not @motifs.any(motif => motif.kind == :sunburst)
      reach = if is_first { 100 } else { 25 }
      sun = Motif {
        id,
        kind,
        across,
        down,
        size: 10,
        count: 12,
        reach,
        glass: :amber,
        accent: :cream,
      }

      behind_flowers = (@motifs.find_last_where(motif => motif.kind == :sunburst) else -1) + 1
      @motifs.insert(behind_flowers, sun)
    }
  }

  id
}

// How far a spot is from the nearest motif, squared.
fn Design.elbow_room(self, spot: (Int, Int)) -> Int {
  @motifs.map(motif => (motif.across - spot.0).pow(2) + (motif.down - spot.1).pow(2)).min() else 0
}

// A motif's own seams go with it. Any other that was drawn on it stays, with nothing to cut, even
// if a new motif is given the same id.
pub fn Design.without_motif(self, id: Int) -> Design {
  claim result.seams.map(seam => (seam.id, seam.owner, seam.pose))
    == @seams.filter(seam => seam.owner != id).map(seam => (seam.id, seam.owner, seam.pose))
  claim every seam in result.seams { seam.surface != :motif(id) }

  seams = @seams
    .filter(seam => seam.owner != id)
    .map(seam => if seam.surface == :motif(id) { OwnSeam { ..seam, surface: :gone } } else { seam })
  Design { ..self, motifs: @motifs.filter(motif => motif.id != id), seams }
}

// The design with these as its newest seams, if there's room for them all.
pub fn Design.with_seams(self, added: [OwnSeam]) -> Design? {
  claim (result is none) == (@seams.size + added.size > 40)
  claim if result is some(fuller) {
    fuller.seams.size == @seams.size + added.size
      and fuller.seams[..@seams.size] == @seams
      and every i, seam in added { fuller.seams[@seams.size + i].pose == seam.pose }
  }

  if @seams.size + added.size > max_seams { return none }
  first_id = (@seams.map(seam => seam.id).max() else -1) + 1
  numbered = List.filled_by(added.size, i => OwnSeam { ..added[i], id: first_id + i })
  Design { ..self, seams: @seams + numbered }
}

// It's none if the seam names a motif that isn't there, as one that was written by hand might.
pub fn Design.anchor_of(self, seam: OwnSeam) -> Anchor? {
  id = seam.owner else return Anchor { frame: @frame }
  Anchor { frame: @frame, motif: try @motifs.first_where(motif => motif.id == id) }
}

// One line to lay, which is a seam of the maker's or one of its repeats. `seam` is that one's id.
pub data Stroke { seam: Int, repeat: Int, surface: Surface, course: Course }

// In the order that they're laid.
pub fn Design.strokes(self) -> List<Stroke> {
  @seams.flat_map(seam => {
    anchor = @anchor_of(seam) else return []
    count = if seam.is_repeated and anchor.motif is some(motif) { motif.count } else { 1 }
    List.filled_by(count, repeat => Stroke {
      seam: seam.id,
      repeat,
      surface: seam.surface,
      course: anchor.course(seam.pose, repeat),
    })
  })
}
