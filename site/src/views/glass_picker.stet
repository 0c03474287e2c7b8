import widgets/menus
import ../design/glass { Glass }

pub view Swatch(glass: Glass) {
  <span
    class="swatch"
    style.background="radial-gradient(circle at 30% 25%, {glass.glow}, {glass.color} 55%, {glass.shade})"
  ></span>
}

pub view GlassPicker(label: Str, chosen: Glass, on.pick: Glass) {
  <menus.Select aria-label="{label} glass" class="glass-picker small">
    view label() {
      <Swatch glass={chosen}/>
      {label}
    }
    for glass in Glass.all {
      <menus.Option selected={glass == chosen} on.click={on.pick(glass)}>
        <Swatch glass={glass}/>
        {glass.label}
      </menus.Option>
    }
  </menus.Select>
}
