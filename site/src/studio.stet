// The page's state: the design that's being edited, and the pattern that was last made from it.
import storage
import tasks
import worker
import ./cutting/pattern { Pattern }
import ./design/design { Design }
import ./design/desk { Desk }
import ./design/dial { Dial }
import ./design/frame { Frame }
import ./design/gallery { Example }
import ./design/history { History }
import ./design/limits { Limits }
import ./design/motif { Kind, Motif }
import ./design/own_seam { OwnSeam }
import ./keeping

// This is longer than a held key takes to repeat.
const settling_time = 200ms

live saved = storage.slot("design", Example.morning.design(), on.outside_change: forget_history())
var visited: Design? = none
live desk = Desk { own: @saved.value, visited: @visited }
var history = History(keeping.steps_up_to(@saved.value))

// While a dial is held, its changes go to a draft. That's saved as one step when it's let go.
var draft: Design? = none
var is_holding = false

pub live design = @draft else @desk.shown()
pub live can_undo = @history.can_undo() or @design != @desk.shown()
pub live can_redo = @history.can_redo() and @design == @desk.shown()

// This lags behind the design while a dial is being turned.
pub var pattern: Pattern? = none
pub live is_current = @pattern is some(pattern) and pattern.design == @design

// The design that was last tried, if making its pattern panicked. There's then no pattern to show.
var failed: Design? = none
pub live has_failed = @failed == @design
pub live is_waiting = not @is_current and not @has_failed

task make_patterns {
  loop {
    await until @is_waiting
    @failed = none
    wanted = @design
    await race(() => await make_pattern(wanted), () => await move_on_from(wanted))
  }
}

fn make_pattern(wanted: Design) {
  @pattern = await tasks.isolated(() => {
    await worker.run(() => Pattern(wanted)) else Pattern(wanted)
  }) catch tasks.StopReport(_) {
    @failed = wanted
    none
  }
}

// Returns once a design's pattern is no longer worth finishing. One that's begun in a drag is safe
// until that ends, and so is one that a held key has passed by, so that both still show progress.
fn move_on_from(wanted: Design) {
  await until @draft is none
  loop {
    await until @design != wanted
    latest = @design
    await sleep(settling_time)
    if @design == latest or @draft is not none { return }
  }
}

// The motif whose dials are showing is the one that was last chosen, or else the one in front.
var chosen_id: Int? = none

pub live motif: Motif? =
  @design.motifs.first_where(motif => motif.id == @chosen_id) else @design.motifs.last()

pub fn choose(id: Int) { @chosen_id = id }

pub fn hold() { @is_holding = true }

// The control that was held may have gone by the time it's let go, so it's the window that listens.
task end_drags {
  loop {
    await Window.wait_for(["pointerup", "pointercancel"])
    release()
  }
}

fn release() {
  @is_holding = false
  changed = @draft.take() else return
  step_to(@desk.showing(changed))
}

fn step_to(next: Desk) {
  if next == @desk { return }
  @history.record(@desk, next)
  put_out(next)
}

fn put_out(next: Desk) {
  @visited = next.visited
  if next.own == @saved.value { return }

  // If there isn't room for both, the design comes before its steps.
  keeping.make_room()
  @saved.set(next.own)
  keeping.save(@history.own_steps(next), next.own)
}

fn change_to(changed: Design) {
  @draft = changed
  if not @is_holding { release() }
}

pub fn undo() {
  release()
  if @history.undo(@desk) is some(earlier) { put_out(earlier) }
}

pub fn redo() {
  release()
  if @history.redo(@desk) is some(later) { put_out(later) }
}

// Another tab has changed the design, and an Undo here would erase that work. The way back from a
// visit stays, and leads to the design as it now is.
fn forget_history() {
  keeping.disown()
  @history = if @visited is none { History([]) } else { History([@saved.value]) }
}

// The maker keeps her own skill, lead and edge allowance, whatever design she opens.
pub fn open(opened: Design) {
  change_to(Design { ..opened, limits: @design.limits })
  @chosen_id = none
}

// Shows someone else's design. The maker's own stays saved until she edits that one.
pub fn visit(other: Design) {
  release()
  step_to(Desk { ..@desk, visited: other })
}

// Goes back to her own window, with any limits that she has set since.
pub fn end_visit() {
  if @visited is none { return }
  limits = copy @design.limits
  undo()
  set_limits(limits)
}

pub fn set_frame(frame: Frame) { change_to(Design { ..@design, frame }) }
pub fn set_limits(limits: Limits) { change_to(Design { ..@design, limits }) }
pub fn set_motifs(motifs: [Motif]) { change_to(Design { ..@design, motifs: motifs.list() }) }

pub fn add_motif(kind: Kind) {
  var fuller = copy @design
  choose(fuller.add(kind) else return)
  change_to(fuller)
}

pub fn remove_motif(id: Int) { change_to(@design.without_motif(id)) }

pub fn set_motif(changed: Motif) {
  set_motifs(@design.motifs.map(motif => if motif.id == changed.id { changed } else { motif }))
}

pub fn set_dial(dial: Dial, setting: Int) {
  var turned = copy @motif else return
  dial.set(edit turned, setting)
  set_motif(turned)
}

// Returns the id of the last, or none if there isn't room for them all.
pub fn add_seams(seams: [OwnSeam]) -> Int? {
  change_to(try @design.with_seams(seams))
  @design.seams.last()?.id
}

pub fn set_seam(changed: OwnSeam) {
  seams = @design.seams.map(seam => if seam.id == changed.id { changed } else { seam })
  change_to(Design { ..@design, seams })
}

pub fn remove_seam(id: Int) {
  change_to(Design { ..@design, seams: @design.seams.filter(seam => seam.id != id) })
}
