// The controls for the window's shape, size and border.
import ../design/frame { Border, Frame, Outline, Tallness, Width }
import ../editing
import ../geometry/arc { flatten }
import ../geometry/svg
import ../studio
import ./glass_picker { GlassPicker }
import ./knob { Knob, Scale }

// The border's dial has one stop below the narrowest border, for none at all.
const no_border = 10

pub view FramePanel() {
  live frame = studio.design.frame

  <section aria-label="Window">
    <h2>"Window " <small>{@frame.outline.label}</small></h2>
    <div class="outlines">
      for outline in Outline.all { <OutlineButton outline={outline}/> }
    </div>
    <div class="knobs">
      <Knob
        label="Width"
        scale={Scale { low: 250, high: 900, step: 10 }}
        setting={@frame.width}
        reading="{@frame.width} mm"
        on.turn={editing.set_frame(Frame { ..@frame, width: Width.of(value) else return })}
      />
      if @frame.outline.has_own_height {
        <Knob
          label="Height"
          scale={Scale { low: 80, high: 200, step: 5 }}
          setting={@frame.tallness}
          reading="{@frame.size().y.to_fixed(0)} mm"
          on.turn={editing.set_frame(Frame { ..@frame, tallness: Tallness.of(value) else return })}
        />
      }
      <Knob
        label="Border"
        scale={Scale { low: no_border, high: 40, step: 5 }}
        setting={max(no_border, @frame.border)}
        reading={if @frame.border == 0 { "None" } else { "{@frame.border} mm" }}
        on.turn={editing.set_frame(Frame { ..@frame, border: Border.of(value) else 0 })}
      />
    </div>
    <div class="glasses">
      <GlassPicker
        label="Ground"
        chosen={@frame.ground}
        on.pick={editing.set_frame(Frame { ..@frame, ground: value })}
      />
      if @frame.border > 0 {
        <GlassPicker
          label="Border"
          chosen={@frame.border_glass}
          on.pick={editing.set_frame(Frame { ..@frame, border_glass: value })}
        />
        <GlassPicker
          label="Trim"
          chosen={@frame.border_accent}
          on.pick={editing.set_frame(Frame { ..@frame, border_accent: value })}
        />
      }
    </div>
  </section>
}

view OutlineButton(outline: Outline) {
  live sample = Frame {
    outline,
    width: if outline.has_own_height { 300 } else { 380 },
    tallness: 135,
  }

  <button
    class="ghost"
    aria-label={outline.label}
    data-tip={outline.label}
    aria-pressed={studio.design.frame.outline == outline}
    on.click={editing.set_frame(Frame { ..studio.design.frame, outline })}
  >
    <svg viewBox="-225 -225 450 450" aria-hidden="true">
      <path d={svg.ring(flatten(@sample.edge()))}/>
    </svg>
  </button>
}
