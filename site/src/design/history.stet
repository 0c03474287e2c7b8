// The steps of Undo and Redo. This doesn't use extra/undo, which can't list its steps to be saved,
// or leave one out of its count.
import ./design { Design }
import ./desk { Desk }

const max_steps = 200

// Undo goes back through the maker's own `earlier` designs, and Redo on through the `later` desks,
// which may end on a friend's window. In each list, the next to come is last.
pub type History { earlier: List<Design>, later: List<Desk> = [] }

pub fn History.new(earlier: [Design]) -> History {
  History { earlier: earlier.last_items(max_steps).list() }
}

pub fn History.can_undo(self) -> Bool { not @earlier.is_empty() }
pub fn History.can_redo(self) -> Bool { not @later.is_empty() }

// A whole visit is one step, so that Undo always leads from it to the maker's own design.
pub fn History.record(edit self, before: Desk, after: Desk) {
  @later.clear()
  if before.visited is none { @earlier.push(before.own) }
  while @own_steps(after).size > max_steps { _ = @earlier.remove(0) }
}

// The steps that are counted and saved, oldest first. While she's only looking at a friend's
// window, the last step just leads back to her own design as it is. A reload does that too, so it's
// left out.
pub fn History.own_steps(self, desk: Desk) -> [Design] {
  is_only_looking = desk.visited is not none and @earlier.last() == desk.own
  if is_only_looking { @earlier[..@earlier.size - 1] } else { @earlier }
}

// The desk that came before this one, if there's a step to undo.
pub fn History.undo(edit self, desk: Desk) -> Desk? {
  own = try @earlier.pop()
  @later.push(desk)
  Desk { own }
}

// The desk that came after this one, if there's a step to redo.
pub fn History.redo(edit self, desk: Desk) -> Desk? {
  next = try @later.pop()
  @earlier.push(desk.own)
  next
}
