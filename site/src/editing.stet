// What each control does to the design.
import ./design/design { Design }
import ./design/dial { Dial }
import ./design/frame { Frame }
import ./design/limits { Limits }
import ./design/motif { Kind, Motif }
import ./design/own_seam { OwnSeam }
import ./studio { change_to }

// The motif whose dials are showing is the one that was last chosen, or else the one in front.
var chosen_id: Int? = none

pub live motif: Motif? =
  studio.design.motifs.first_where(motif => motif.id == @chosen_id) else studio.design.motifs.last()

pub fn choose(id: Int) { @chosen_id = id }

// The maker keeps her own skill, lead and edge allowance, whatever design she opens.
pub fn open(opened: Design) {
  change_to(Design { ..opened, limits: studio.design.limits })
  @chosen_id = none
}

pub fn set_frame(frame: Frame) { change_to(Design { ..studio.design, frame }) }
pub fn set_limits(limits: Limits) { change_to(Design { ..studio.design, limits }) }
pub fn set_motifs(motifs: [Motif]) { change_to(Design { ..studio.design, motifs: motifs.list() }) }

pub fn add_motif(kind: Kind) {
  var fuller = copy studio.design
  choose(fuller.add(kind) else return)
  change_to(fuller)
}

pub fn remove_motif(id: Int) { change_to(studio.design.without_motif(id)) }

pub fn set_motif(changed: Motif) {
  motifs = studio.design.motifs.map(motif => if motif.id == changed.id { changed } else { motif })
  set_motifs(motifs)
}

pub fn set_dial(dial: Dial, setting: Int) {
  var turned = copy @motif else return
  dial.set(edit turned, setting)
  set_motif(turned)
}

// Returns the id of the last, or none if there isn't room for them all.
pub fn add_seams(seams: [OwnSeam]) -> Int? {
  change_to(try studio.design.with_seams(seams))
  studio.design.seams.last()?.id
}

pub fn set_seam(changed: OwnSeam) {
  seams = studio.design.seams.map(seam => if seam.id == changed.id { changed } else { seam })
  change_to(Design { ..studio.design, seams })
}

pub fn remove_seam(id: Int) {
  change_to(Design { ..studio.design, seams: studio.design.seams.filter(seam => seam.id != id) })
}
