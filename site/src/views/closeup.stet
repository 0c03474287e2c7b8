// The piece or the seam that's been picked, and why it's the way it is.
import icons { Icon }
import ../cutting/cures { max_trials }
import ../cutting/inspection { Flaw, flaws_among }
import ../cutting/mending { Mend, Rivals }
import ../cutting/pattern { Pattern, Piece }
import ../cutting/seams { Style }
import ../design/limits { Limits }
import ../drafting
import ../focus
import ../geometry/svg
import ../patterns
import ../printing/marks
import ../studio
import ./closeup_heading { Heading, Stepper }
import ./markings { FaultMarks }
import ./own_seams { NewSeamCloseup, OwnSeamCloseup }

table advice(flaw: Flaw) -> Str {
  :no_glass => "The edge allowance takes all of it, so there's nothing to cut."
  :sliver   => "Move your seam, or make the window or the motif larger."
  :waist    => "It could snap here. Move the two lines further apart, or until they cross."
  :needle   => "The tip could snap off. Turn or move a motif so that the lines meet less sharply."
  :hole     => "Allow crosscuts, or move the motif until it touches another line."
  :notch    => "A score can't turn this corner, and no seam cures it. Move a motif a little."
  :tight    => "Make the curve larger, or plan to grind it out."
  :deep     => "Move a motif so that a line meets this curve, or take it out in several bites."
}

pub view Closeup(pattern: Pattern) {
  <section
    id="closeup"
    tabindex="-1"
    aria-label="Closeup"
    class="closeup"
    class.open={focus.part is not none}
  >
    if focus.piece is some(piece) {
      <PieceCloseup piece={piece} limits={pattern.design.limits}/>
    } else if (focus.part, focus.mend) is (some(:seam(number)), some(mend)) {
      <SeamCloseup mend={mend} number={number} count={pattern.mends.size}/>
    } else if focus.own is some(seam) {
      <OwnSeamCloseup seam={seam}/>
    } else if focus.part == :new_seam {
      <NewSeamCloseup/>
    } else {
      <p class="muted">"Pick any piece to see its template."</p>
      if not pattern.mends.is_empty() {
        <button on.click={focus.point_out(:seam(1))}>
          <Icon name={icons.spline}/>"Why these seams?"
        </button>
      }
      if studio.design.seams.first() is some(seam) {
        <button on.click={focus.point_out(:own(seam.id))}>
          <Icon name={icons.pencil}/>"Edit your seams"
        </button>
      }
    }
  </section>
}

view PieceCloseup(piece: Piece, limits: Limits) {
  live bounds = piece.outline.bounds()
  live unit = @bounds.size().length() / 100.0

  <Heading title="Piece {piece.number}"/>
  <svg
    viewBox={svg.view_box(@bounds.grown(6.0 * @unit))}
    role="img"
    aria-label="The template of piece {piece.number}"
  >
    <path class="lead-line" d={svg.shape(piece.outline)}/>
    <path class="glass" d={svg.shape(piece.template())} fill={piece.glass.color}/>
    <FaultMarks rings={marks.inside_lead(piece, 4.0 * @unit)}/>
  </svg>
  <p>{how_to_cut(piece, limits)}</p>
  for flaw in piece.flaws() { <p class="flaw"><b>"{flaw.label}. "</b>{advice(flaw)}</p> }
  if not piece.is_flagged() {
    <p class="muted">"It passes your curve and width limits."</p>
  } else if piece.is_trimmed {
    <p class="muted">
      "It's checked after the trim, so a smaller edge allowance or a wider border may help."
    </p>
  }
}

fn how_to_cut(piece: Piece, limits: Limits) -> Text {
  glass = "{piece.glass.label} glass"
  if piece.has_no_glass() { return "{glass}." }
  cut = "{glass}, cut {limits.lead.gap / 2.0} mm inside the middle of the lead"
  if not piece.is_trimmed { return "{cut}." }
  "{cut}, and {limits.edge_allowance} mm from the window's edge."
}

view SeamCloseup(mend: Mend, number: Int, count: Int) {
  live flaws = flaws_among(mend.problem.piece.faults).map(flaw => flaw.label.lower_ascii())

  <Heading title="Seam {number} of {count}">
    <Stepper number={number} count={count} on.step={focus.point_out(:seam(value))}/>
  </Heading>
  <p>"The shaded piece was too hard to cut: {@flaws.join(", ")}."</p>
  <p>
    {account(mend.seam().style, mend.is_cut_short)}", with {mend.seam().lead} mm of lead."
    if mend.split.lead > mend.seam().lead {
      " With the seams that have to follow, that's about {mend.split.lead} mm."
    }
  </p>
  <p class="muted">
    if mend.role == :crossing {
      "Its line crosses an earlier seam to get at a fault, so it was chosen along with that seam."
    } else if focus.rivals is some(rivals) {
      {comparison(rivals)}
    } else {
      "Trying the other seams…"
    }
  </p>
  if mend.is_cut_short {
    <p class="muted">
      "The search stopped at its limit of {max_trials} trial seams, so it may have missed a better way."
    </p>
  }
  <button disabled={not patterns.is_current} on.click={drafting.keep()}>
    <Icon name={icons.pin}/>"Keep this seam"
  </button>
  if focus.rivals is some(rivals) and not rivals.found.is_empty() {
    <RivalButtons rivals={rivals}/>
  }
}

view RivalButtons(rivals: Rivals) {
  <small class="muted" id="rivals">"Or choose a dashed one, here or on the pattern:"</small>
  <div class="rivals" role="group" aria-labelledby="rivals">
    for i, rival in rivals.found key i {
      <button
        class="ghost small"
        aria-label="Choose rival {i + 1}, of {rival.seam.lead} mm"
        on.pointerenter={focus.eye_rival(i)}
        on.pointerleave={focus.eye_rival(none)}
        on.focus={focus.eye_rival(i)}
        on.blur={focus.eye_rival(none)}
        on.click={drafting.keep(rival.seam.cut)}
      >
        "{rival.seam.lead} mm"
      </button>
    }
  </div>
}

table account(style: Style, is_cut_short: Bool) -> Str {
  :continuation | _     => "This seam carries a line on across it"
  :crosscut     | false => "Carrying a line on wouldn't do, so this seam cuts straight across"
  :crosscut     | true  => "No line was found that would do, so this seam cuts straight across"
}

fn comparison(rivals: Rivals) -> Text {
  found = rivals.found
  too_many = "There are too many other seams to follow each one up."
  [shortest, ..] = found else {
    return if rivals.are_too_many { too_many } else { "No other would have worked as well." }
  }

  (least, most) = (shortest.lead, found[found.size - 1].lead)
  range = if least == most { "{least} mm" } else { "from {least} to {most} mm" }
  if rivals.are_too_many {
    return "{too_many} {found.size} would have helped, shown dashed, taking {range} before any seams that follow."
  }

  have_sequels = found.any(rival => rival.lead > rival.seam.lead)
  ending = if have_sequels { " with any seams that follow" } else { "" }
  "{found.size.with_noun("other")} would have worked, shown dashed, taking {range}{ending}."
}
