// The maker's own seams in the side panel: the dials of the one that's picked, and those that are
// idle.
import icons { Icon }
import ../cutting/laying { Idleness }
import ../cutting/pattern { Pattern }
import ../design/design { Design }
import ../design/own_seam { OwnSeam, Surface }
import ../design/seam_dial { SeamDial }
import ../drafting
import ../editing
import ../focus
import ../geometry/cut { Course }
import ../studio
import ./closeup_heading { Heading, Stepper }
import ./knob { Knob, Scale }

pub view OwnSeamCloseup(seam: OwnSeam) {
  live seams = studio.design.seams
  live number = number_of(seam.id, studio.design)

  anchor = studio.design.anchor_of(seam) else return

  <Heading title="Your seam {@number} of {@seams.size}">
    <Stepper
      number={@number}
      count={@seams.size}
      on.step={focus.point_out(:own(@seams[value - 1].id))}
    />
  </Heading>
  <p class="muted">
    "It follows the {anchor.motif?.name() else "window"}, and cuts {name_of(seam.surface, studio.design)}."
  </p>
  <SeamDials
    key={seam.id}
    course={anchor.course(seam.pose)}
    on.turn={editing.set_seam(OwnSeam { ..seam, pose: anchor.pose(value) })}
  />
  <div class="row">
    if anchor.motif is not none {
      <label>
        <input
          type="checkbox"
          role="switch"
          checked={seam.is_repeated}
          on.change={editing.set_seam(OwnSeam { ..seam, is_repeated: checked })}
        />
        "Repeat"
      </label>
    }
    <button
      class="small end"
      on.click={
        editing.remove_seam(seam.id)
        focus.let_go()
      }
    >
      <Icon name={icons.trash}/>"Delete"
    </button>
  </div>
}

pub view NewSeamCloseup() {
  <Heading title="New seam"/>
  <p class="muted">"Drag a line on the pattern, or place one with these dials."</p>
  <SeamDials course={drafting.draft} on.turn={drafting.set(value)}/>
  <button disabled={drafting.board is none} on.click={drafting.finish()}>
    <Icon name={icons.plus}/>"Add this seam"
  </button>
}

view SeamDials(course: Course, on.turn: Course) {
  live frame = studio.design.frame

  <div class="knobs of-seam" role="group" aria-label="Dials of the seam">
    for dial in SeamDial.all {
      (low, high) = dial.stops(@frame)
      <Knob
        label={dial.label}
        scale={Scale { low, high, is_finer_at_stops: dial == :bend }}
        setting={dial.setting(course, @frame)}
        reading={dial.reading(course, @frame)}
        on.turn={on.turn(dial.turned(course, @frame, value))}
      />
    }
  </div>
}

pub view IdleSeams(pattern: Pattern) {
  live idlers = pattern.idlers()

  if not @idlers.is_empty() {
    <ul class="flags idle" aria-label="Idle seams">
      for i, idler in @idlers key i {
        <li>
          <button
            class="plain"
            aria-pressed={focus.own?.id == idler.seam}
            on.click={focus.point_out(:own(idler.seam))}
          >
            <span>
              <b>
                "Your seam {number_of(idler.seam, pattern.design)} is idle"
                if idler.repeats > 1 { " in {idler.count} of {idler.repeats} repeats" }
                ". "
              </b>
              {excuse(idler.reason, name_of(idler.surface, pattern.design))}
            </span>
          </button>
        </li>
      }
    </ul>
  }
}

fn excuse(reason: Idleness, surface: Str) -> Text {
  match reason {
    :off_surface => "Its spot is no longer on {surface}."
    :heads_away => "It heads away from {surface}."
    :no_lead => "It reaches no lead."
    :along_line => "It runs along a line."
    :one_piece => "It would have one piece on both sides."
  }
}

fn number_of(id: Int, design: Design) -> Int {
  (design.seams.find_where(seam => seam.id == id) else panic("a seam isn't in its design")) + 1
}

fn name_of(surface: Surface, design: Design) -> Text {
  if surface == :ground { return "the ground" }
  if surface == :border { return "the border" }
  motif = design.motifs.first_where(motif => surface == :motif(motif.id))
    else return "a motif that's been removed"
  "the {motif.name()}"
}
