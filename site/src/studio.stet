// The page's state: the design that's being edited, and the pattern that was last made from it.
import worker
import ./cutting/pattern { Pattern }
import ./design/design { Design }
import ./design/dial { Dial }
import ./design/limits { Limits }
import ./design/motif { Kind, Motif }
import ./design/frame { Frame }
import ./design/gallery { Example }

pub var design = Example.morning.design()

// This lags behind the design while a dial is being turned.
pub var pattern: Pattern? = none
pub live is_current = @pattern is some(pattern) and pattern.design == @design

// Each pattern is finished before the next is begun, so that a long drag still shows progress.
task make_patterns {
  loop {
    await until not @is_current
    wanted = @design
    @pattern = await worker.run(() => Pattern(wanted)) else Pattern(wanted)
  }
}

// The motif whose dials are showing is the one that was last chosen, or else the one in front.
var chosen_id: Int? = none

pub live motif: Motif? =
  @design.motifs.first_where(motif => motif.id == @chosen_id) else @design.motifs.last()

pub fn choose(id: Int) { @chosen_id = id }

pub fn open(example: Example) {
  @design = example.design()
  @chosen_id = none
}

pub fn set_frame(frame: Frame) { @design.frame = frame }

pub fn set_limits(limits: Limits) { @design.limits = limits }

pub fn add_motif(kind: Kind) {
  if @design.add(kind) is some(id) { choose(id) }
}

pub fn remove_motif(id: Int) { @design.motifs.retain(motif => motif.id != id) }
pub fn set_motifs(motifs: [Motif]) { @design = Design { ..@design, motifs: motifs.list() } }

pub fn set_motif(changed: Motif) {
  set_motifs(@design.motifs.map(motif => if motif.id == changed.id { changed } else { motif }))
}

pub fn turn(dial: Dial, setting: Int) {
  var turned = copy @motif else return
  dial.set(edit turned, setting)
  set_motif(turned)
}
