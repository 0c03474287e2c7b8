// Keeps Undo's steps in the browser, so that they outlast a reload or a closed tab.
import json { Json }
import ./design/design { Design }

const steps_key = "steps"
const disowned_key = "steps disowned"

// The steps are only any use with the design that they led up to, which is saved apart from them.
data Saved { steps: List<Design>, up_to: Design }
Saved is Json { is_saved = true }

// Her earlier designs, oldest first. There are none if they're damaged.
pub fn steps_up_to(design: Design) -> List<Design> {
  if Storage.get(:session, disowned_key) is not none { return [] }
  text = Storage.get(:local, steps_key) else return []
  saved = json.try_decode<Saved>(text) else return []
  if saved.up_to == design { saved.steps } else { [] }
}

// If there's no room for them all, the oldest half are left out, and so on.
pub fn save(steps: [Design], up_to: Design) {
  _ = Storage.set(:session, disowned_key, none)
  var saved = Saved { steps: steps.list(), up_to }
  while not saved.steps.is_empty() and not Storage.set(:local, steps_key, json.encode(saved)) {
    saved.steps.remove_range(0, saved.steps.size.ceil_div(2))
  }
}

pub fn make_room() { _ = Storage.set(:local, steps_key, none) }

// The saved steps are now another tab's, so reloading this one won't bring them up.
pub fn disown() { _ = Storage.set(:session, disowned_key, "yes") }
