// Everything that the maker chooses.
import json { Json }
import ./flower
import ./frame { Frame }
import ./glass { Glass }
import ./limits { Limits }
import ./motif { Kind, Motif, Percent }
import ./patch { Patch }
import ./sunburst

pub const max_motifs = 8

// Where a new motif may go, across and down.
const spots: List<(Percent, Percent)> = [
  (50, 50), (30, 30), (70, 30), (30, 70), (70, 70), (50, 20), (50, 80), (25, 50), (75, 50),
]

const flower_glasses: List<Glass> = [:rose, :violet, :ruby, :cobalt, :coral]

// The motifs go from back to front.
pub data Design { frame: Frame = Frame {}, motifs: List<Motif> = [], limits: Limits = Limits {} }
  where motifs.size <= max_motifs

pub Design is Json

// What shows inside the border, from back to front.
pub fn Design.motif_patches(self) -> List<Patch> {
  @motifs.flat_map(motif => patches_of(motif, @frame))
}

pub fn patches_of(motif: Motif, frame: Frame) -> List<Patch> {
  match motif.kind {
    :flower => flower.patches(motif, frame)
    :sunburst => sunburst.patches(motif, frame)
  }
}

// The same design, with an id of its own for each motif.
pub fn Design.renumbered(self) -> Design {
  Design { ..self, motifs: List.filled_by(@motifs.size, id => Motif { ..@motifs[id], id }) }
}

pub fn Design.without_crosscuts(self) -> Design {
  Design { ..self, limits: Limits { ..@limits, allows_crosscuts: false } }
}

pub fn Design.is_full(self) -> Bool { @motifs.size >= max_motifs }

// Puts a new motif in a spot that's free, and returns its id. A flower goes in front. A sunburst
// goes behind the flowers, which it would otherwise hide.
pub fn Design.add(edit self, kind: Kind) -> Int? {
  if @is_full() { return none }
  id = (@motifs.map(motif => motif.id).max() else -1) + 1
  (across, down) = spots.max_by(spot => @elbow_room(spot)) else (50, 50)
  match kind {
    :flower => {
      glass = flower_glasses[id.floor_mod(flower_glasses.size)]
      @motifs.push(Motif {
        id,
        kind,
        across,
        down,
        size: 20,
        count: 6,
        point: 55,
        heart: 25,
        glass,
      })
    }
    :sunburst => {
      is_first = not @motifs.any(motif => motif.kind == :sunburst)
      reach = if is_first { 100 } else { 25 }
      sun = Motif {
        id,
        kind,
        across,
        down,
        size: 10,
        count: 12,
        reach,
        glass: :amber,
        accent: :cream,
      }

      behind_flowers = (@motifs.find_last_where(motif => motif.kind == :sunburst) else -1) + 1
      @motifs.insert(behind_flowers, sun)
    }
  }

  id
}

// How far a spot is from the nearest motif, squared.
fn Design.elbow_room(self, spot: (Int, Int)) -> Int {
  @motifs.map(motif => (motif.across - spot.0).pow(2) + (motif.down - spot.1).pow(2)).min() else 0
}
