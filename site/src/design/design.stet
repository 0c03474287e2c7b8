// Everything that the maker chooses.
import json { Json }
import ./flower
import ./frame { Frame }
import ./limits { Limits }
import ./motif { Motif }
import ./patch { Patch }
import ./sunburst

pub const max_motifs = 8

// The motifs go from back to front.
pub data Design { frame: Frame = Frame {}, motifs: List<Motif> = [], limits: Limits = Limits {} }
  where motifs.size <= max_motifs

pub Design is Json

// What shows inside the border, from back to front.
pub fn Design.motif_patches(self) -> List<Patch> {
  @motifs.flat_map(motif => match motif.kind {
    :flower => flower.patches(motif, @frame)
    :sunburst => sunburst.patches(motif, @frame)
  })
}
