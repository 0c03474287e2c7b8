// The maker's own design, and someone else's that she may be looking at in its place.
import ./design { Design }

pub data Desk { own: Design, visited: Design? = none }

// She keeps her own skill, lead and edge allowance, whoever's window it is.
pub fn Desk.shown(self) -> Design { Design { ..(@visited else @own), limits: @own.limits } }

// The desk once what's shown has been changed. Editing a visited window makes it her own.
pub fn Desk.showing(self, changed: Design) -> Desk {
  claim result.shown() == changed

  // Whatever she edits is hers, and she only loses her window by editing one.
  claim is_same_window(result.own, if is_same_window(changed, @shown()) { @own } else { changed })

  // A seam that she draws, moves or deletes is never lost to a reload.
  claim changed.seams == @shown().seams or result.own == changed

  if not is_same_window(changed, @shown()) { return Desk { own: changed } }
  Desk { ..self, own: Design { ..@own, limits: changed.limits } }
}

fn is_same_window(a: Design, b: Design) -> Bool {
  a.frame == b.frame and a.motifs == b.motifs and a.seams == b.seams
}
