// The pattern on paper, which a glazier calls the cartoon.
import icons { Icon }
import extra/zoomable { Zoomable }
import ../cutting/mending { Rival }
import ../cutting/pattern { Pattern }
import ../design/frame { Frame }
import ../drafting
import ../focus
import ../geometry/arc { flatten }
import ../geometry/svg
import ../studio
import ./drawing_board { DrawingBoard }
import ./markings { NumbersAndRings, unit_of }
import ./spot { Spot }

pub view Cartoon(pattern: Pattern) {
  live unit = unit_of(pattern.design.frame)
  live allowance = pattern.design.limits.edge_allowance
  live paper = pattern.design.frame.bounds().grown(16.0 * @unit)

  <div class="table">
    <Zoomable label="The pattern" fills>
      <svg
        class="cartoon"
        class.drawing={drafting.is_on}
        viewBox={svg.view_box(@paper)}
        role="img"
        aria-label="The numbered pattern"
      >
        for piece in pattern.pieces {
          <path
            class="piece"
            role="presentation"
            class.flagged={piece.is_flagged()}
            d={svg.shape(piece.outline)}
            style.--glass={piece.glass.color}
            stroke-width={pattern.design.limits.lead.gap}
            on.click={focus.pick(:piece(piece.number))}
          />
        }
        if @allowance > 0 {
          <Strip frame={pattern.design.frame} depth={F64(@allowance)} unit={@unit}/>
        }
        for i, sliver in pattern.slivers key i {
          <path class="sliver" d={svg.shape(sliver)} stroke-width={0.8 * @unit}/>
        }
        <Seams pattern={pattern} unit={@unit}/>
        <OwnSeams pattern={pattern} unit={@unit}/>
        if focus.piece is some(piece) {
          <path class="picked" d={svg.shape(piece.outline)} stroke-width={4.0 * @unit}/>
        }
        <NumbersAndRings pattern={pattern} number_height={13.0} ring_radius={9.0}/>
        if drafting.is_on { <DrawingBoard paper={@paper} unit={@unit}/> }
      </svg>
    </Zoomable>
  </div>
  <footer>
    <button
      class="small"
      class.primary={drafting.is_on}
      aria-pressed={drafting.is_on}
      on.click={toggle_drawing(event)}
    >
      <Icon name={icons.pencil}/>"Draw a seam"
    </button>
    <ul class="legend" aria-label="Key">
      <li><i class="continuation"></i>"Line carried on"</li>
      <li><i class="crosscut"></i>"Crosscut"</li>
      <li><i class="own"></i>"Your seam"</li>
      <li><i class="sliver"></i>"Absorbed sliver"</li>
      if @allowance > 0 { <li><i class="strip"></i>"Edge allowance"</li> }
      <li><i class="fault"></i>"Flagged"</li>
    </ul>
  </footer>
}

fn toggle_drawing(event: PointerEvent) {
  if drafting.is_on { return drafting.cancel() }
  drafting.begin()

  // By keyboard, the new seam's dials would be a long way off.
  if drafting.is_on and event.click_count == 0 { Window.focus("closeup") }
}

// What's given up to the frame.
view Strip(frame: Frame, depth: F64, unit: F64) {
  <path
    class="strip"
    d={svg.ring(flatten(frame.edge())) + svg.ring(frame.line_inside(depth))}
    fill-rule="evenodd"
    stroke-width={0.6 * unit}
  />
}

view Seams(pattern: Pattern, unit: F64) {
  live rivals = focus.rivals?.found else []

  // A click that's right on a line beats one that's only near another. A rival may lie along one of
  // the page's seams, and then the click is for picking that seam.
  <RivalReaches rivals={@rivals} width={9.0 * unit}/>
  for i, mend in pattern.mends key i {
    <path
      class="seam-reach"
      class.in-hand={focus.part == :seam(i + 1)}
      role="presentation"
      d={svg.line(mend.seam().cut.path)}
      stroke-width={9.0 * unit}
      on.click={focus.pick(:seam(i + 1))}
    />
  }
  <RivalReaches rivals={@rivals} width={2.0 * unit}/>
  for i, mend in pattern.mends key i {
    <path
      class="seam {mend.seam().style.name}"
      class.in-hand={focus.part == :seam(i + 1)}
      role="presentation"
      d={svg.line(mend.seam().cut.path)}
      stroke-width={3.0 * unit}
      on.click={focus.pick(:seam(i + 1))}
    />
  }
  if focus.mend is some(mend) {
    <path class="split" d={svg.shape(mend.problem.piece.outline)} fill-rule="evenodd"/>
    for i, rival in @rivals key i {
      <path class="rival" d={svg.line(rival.seam.cut.path)} stroke-width={1.4 * unit}/>
    }
    <path class="picked" d={svg.line(mend.seam().cut.path)} stroke-width={5.0 * unit}/>
    if focus.eyed_rival is some(i) and @rivals.get(i) is some(rival) {
      <path class="eyed" d={svg.line(rival.seam.cut.path)} stroke-width={6.0 * unit}/>
    }
  }
}

view RivalReaches(rivals: [Rival], width: F64) {
  for i, rival in rivals key i {
    <path
      class="rival-reach"
      role="presentation"
      d={svg.line(rival.seam.cut.path)}
      stroke-width={width}
      on.pointerenter={focus.eye_rival(i)}
      on.pointerleave={focus.eye_rival(none)}
      on.click={drafting.keep(rival.seam.cut)}
    />
  }
}

view OwnSeams(pattern: Pattern, unit: F64) {
  for i, lay in pattern.lays key i {
    path = svg.line(lay.path() else continue)
    <g role="presentation" on.click={focus.pick(:own(lay.stroke.seam))}>
      if focus.own?.id == lay.stroke.seam {
        <path class="halo" d={path} stroke-width={9.0 * unit}/>
      }
      <path class="seam own" d={path} stroke-width={3.0 * unit}/>
      <path class="seam-reach" d={path} stroke-width={9.0 * unit}/>
    </g>
  }

  // These keep up with the dials, and show where an idle seam is. Any after the first are repeats.
  if focus.own is some(seam) {
    for i, stroke in studio.design.strokes().filter(stroke => stroke.seam == seam.id) key i {
      <Spot course={stroke.course} unit={if i == 0 { unit } else { 0.6 * unit }}/>
    }
  }
}
