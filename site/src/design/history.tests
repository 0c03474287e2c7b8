import ./frame { Frame, Width }
import ./limits { Limits }

fn desk_of(width: Int) -> Desk {
  Desk { own: Design { frame: Frame { width: Width(width) } } }
}

// She has turned the Width from 300 to 550 mm, a millimeter at a time.
fn full_history() -> History {
  var history = History([])
  for width in 300..550 { history.record(desk_of(width), desk_of(width + 1)) }
  history
}

fn widths(steps: [Design]) -> List<Int> { steps.map(design => Int(design.frame.width)) }

test "only the latest 200 steps are kept, whether they were made or loaded" {
  loaded = History(List.filled_by(250, i => desk_of(300 + i).own))
  expect widths(each(full_history(), loaded).own_steps(desk_of(550)))
    == List.filled_by(200, i => 350 + i)
}

test "a visit isn't one of the 200, until she changes her skill there" {
  var history = full_history()
  looking = Desk { ..desk_of(550), visited: desk_of(900).own }
  history.record(desk_of(550), looking)
  expect widths(history.own_steps(looking)) == List.filled_by(200, i => 350 + i)

  trying = looking.showing(Design { ..looking.shown(), limits: Limits { skill: :expert } })
  history.record(looking, trying)
  expect widths(history.own_steps(trying)) == List.filled_by(200, i => 351 + i)
  expect history.undo(trying) == desk_of(550) and history.redo(desk_of(550)) == trying
}
