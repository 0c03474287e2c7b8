// The list of flowers and sunbursts, and the dials of the one that's chosen.
import icons { Icon }
import extra/sortable { Sortable }
import ../design/design { max_motifs }
import ../design/dial { Dial, has_dial }
import ../design/motif { Motif }
import ../editing
import ../studio
import ./glass_picker { GlassPicker }
import ./knob { Knob, Scale }

pub view MotifPanel() {
  // The list has the front motif at its top.
  live front_first = studio.design.motifs.reversed()

  fn reorder(move: sortable.Move<Int>) {
    var motifs = copy @front_first
    move.apply(edit motifs, motif => motif.id)
    editing.set_motifs(motifs.reversed())
  }

  <section aria-label="Flowers and rays">
    <h2>"Flowers and rays " <small>"front to back"</small></h2>
    if @front_first.is_empty() {
      <p class="muted">"The window is bare. Add a flower or a sunburst to begin."</p>
    } else {
      <Sortable
        class="motifs"
        items={@front_first}
        id={motif => motif.id}
        name={motif => motif.name()}
        label="Motifs"
        by_handle_only
        on.move={reorder(value)}
      >
        view row(motif) { <MotifRow motif={motif}/> }
      </Sortable>
    }
    <div class="adders">
      <button
        class="small"
        disabled={studio.design.is_full()}
        on.click={editing.add_motif(:flower)}
      >
        <Icon name={icons.plus}/>"Add flower"
      </button>
      <button
        class="small"
        disabled={studio.design.is_full()}
        on.click={editing.add_motif(:sunburst)}
      >
        <Icon name={icons.plus}/>"Add sunburst"
      </button>
    </div>
    if studio.design.is_full() {
      <p class="muted">"A window has room for {max_motifs} of these."</p>
    }
    if editing.motif is some(motif) { <MotifDials key={motif.id} motif={motif}/> }
  </section>
}

view MotifRow(motif: Motif) {
  <button
    class="plain choose"
    aria-pressed={editing.motif?.id == motif.id}
    on.click={editing.choose(motif.id)}
  >
    <Icon
      name={if motif.kind == :flower { icons.flower } else { icons.sun }}
      style.color={motif.glass.glow}
    />
    {motif.name()}
  </button>
  <button
    class="ghost icon small"
    aria-label="Remove {motif.name()}"
    on.click={editing.remove_motif(motif.id)}
  >
    <Icon name={icons.x}/>
  </button>
}

view MotifDials(motif: Motif) {
  live is_flower = motif.kind == :flower

  <div class="knobs" role="group" aria-label="Dials of the {motif.name()}">
    for dial in Dial.all if has_dial(motif.kind, dial) {
      <Knob
        label={dial.label_for(motif.kind)}
        scale={Scale { low: dial.low, high: dial.high }}
        setting={dial.setting(motif)}
        reading={dial.reading(motif, studio.design.frame)}
        on.turn={editing.set_dial(dial, value)}
      />
    }
  </div>
  <div class="glasses">
    <GlassPicker
      label={if @is_flower { "Petals" } else { "Rays" }}
      chosen={motif.glass}
      on.pick={editing.set_motif(Motif { ..motif, glass: value })}
    />
    if not @is_flower or motif.rows > 1 {
      <GlassPicker
        label={if @is_flower { "Row 2" } else { "Between" }}
        chosen={motif.accent}
        on.pick={editing.set_motif(Motif { ..motif, accent: value })}
      />
    }
    if not @is_flower or motif.heart > 0 {
      <GlassPicker
        label={if @is_flower { "Heart" } else { "Disc" }}
        chosen={motif.center_glass}
        on.pick={editing.set_motif(Motif { ..motif, center_glass: value })}
      />
    }
  </div>
}
