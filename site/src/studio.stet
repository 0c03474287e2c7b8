// The design that's showing. Each change to it is saved, and is a step of Undo.
import storage
import ./design/design { Design }
import ./design/desk { Desk }
import ./design/gallery { Example }
import ./design/history { History }
import ./keeping

live saved = storage.slot("design", Example.morning.design(), on.outside_change: forget_history())
var visited: Design? = none
live desk = Desk { own: @saved.value, visited: @visited }
var history = History(keeping.steps_up_to(@saved.value))

// While a dial is held, its changes go to a draft. That's saved as one step when it's let go.
var draft: Design? = none
var is_holding = false

pub live design = @draft else @desk.shown()
pub live has_draft = @draft is not none
pub live can_undo = @history.can_undo() or @design != @desk.shown()
pub live can_redo = @history.can_redo() and @design == @desk.shown()

pub fn hold() { @is_holding = true }

// The control that was held may have gone by the time it's let go, so it's the window that listens.
task end_drags {
  loop {
    await Window.wait_for(["pointerup", "pointercancel"])
    release()
  }
}

fn release() {
  @is_holding = false
  changed = @draft.take() else return
  step_to(@desk.showing(changed))
}

fn step_to(next: Desk) {
  if next == @desk { return }
  @history.record(@desk, next)
  put_out(next)
}

fn put_out(next: Desk) {
  @visited = next.visited
  if next.own == @saved.value { return }

  // If there isn't room for both, the design comes before its steps.
  keeping.make_room()
  @saved.set(next.own)
  keeping.save(@history.own_steps(next), next.own)
}

pub fn change_to(changed: Design) {
  @draft = changed
  if not @is_holding { release() }
}

pub fn undo() {
  release()
  if @history.undo(@desk) is some(earlier) { put_out(earlier) }
}

pub fn redo() {
  release()
  if @history.redo(@desk) is some(later) { put_out(later) }
}

// Another tab has changed the design, and an Undo here would erase that work. The way back from a
// visit stays, and leads to the design as it now is.
fn forget_history() {
  keeping.disown()
  @history = if @visited is none { History([]) } else { History([@saved.value]) }
}

// Shows someone else's design. The maker's own stays saved until she edits that one.
pub fn visit(other: Design) {
  release()
  step_to(Desk { ..@desk, visited: other })
}

// Goes back to her own window, with any limits that she has set since.
pub fn end_visit() {
  if @visited is none { return }
  limits = copy @design.limits
  undo()
  change_to(Design { ..@design, limits })
}
