// What's being looked at: which view of the window, and which piece or seam.
import worker
import ./cutting/layout
import ./cutting/mending { Mend, Rivals }
import ./cutting/pattern { Piece }
import ./design/design { Design }
import ./design/own_seam { OwnSeam }
import ./patterns
import ./studio

pub table View | label: Str {
  sunlight     | "Sunlight"
  pattern      | "Pattern"
  templates    | "Templates"
  cut_list     | "Cut list"
}

pub var shown = View.sunlight

// Only the pattern shows a seam's rivals, so a seam is let go on leaving it.
pub fn show(wanted: View) {
  @shown = wanted
  if wanted != :pattern and @part is some(:seam(_) | :own(_) | :new_seam) { let_go() }
}

// Pieces and seams are both numbered from 1. The maker's own seams go by their ids.
pub type Part = piece(Int) | seam(Int) | own(Int) | new_seam

// The numbers change with the design, so a choice only holds for the design that it was made in.
// An id doesn't, and holds for as long as its seam is there.
var choice: (Part, Design)? = none

pub live part: Part? = match @choice {
  some((:own(_), _)) => @own.map(seam => Part.own(seam.id))
  some((:new_seam, _)) => :new_seam
  some((part, design)) if design == patterns.latest?.design => part
  else => none
}

pub live own: OwnSeam? = if @choice is some((:own(id), _)) {
  studio.design.seams.first_where(seam => seam.id == id)
} else {
  none
}

pub live piece: Piece? = if @part is some(:piece(number)) {
  patterns.latest?.piece(number)
} else {
  none
}

pub live mend: Mend? = if @part is some(:seam(number)) {
  patterns.latest?.mends.get(number - 1)
} else {
  none
}

// The seams that the chosen one was preferred to. It's none while they're being worked out.
pub var rivals: Rivals? = none

// The rival that the pointer or the focus is on, by its place among them.
pub var eyed_rival: Int? = none

pub fn eye_rival(place: Int?) { @eyed_rival = place }

task find_rivals {
  restart on @mend, patterns.is_current

  // A new pattern comes first, and there may be only one worker.
  @rivals = none
  @eyed_rival = none
  if not patterns.is_current { return }
  chosen = @mend else return
  @rivals = await worker.run(() => layout.rivals_of(chosen)) else layout.rivals_of(chosen)
}

pub fn pick(part: Part) {
  @choice = patterns.latest.map(pattern => (part, pattern.design))
}

pub fn let_go() { @choice = none }

pub fn point_out(part: Part) {
  pick(part)
  show(:pattern)
}
