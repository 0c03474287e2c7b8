// A button that offers the examples, as pictures.
import icons { Icon }
import widgets/dialog
import ../design/gallery { Example }
import ../design/patch { Patch }
import ../editing
import ../geometry/arc { flatten }
import ../geometry/svg

pub view Gallery() {
  var is_open = false

  <button on.click={@is_open = true}><Icon name={icons.images}/>"Examples"</button>
  if @is_open {
    <dialog.Dialog class="gallery" aria-label="Examples" on.close={@is_open = false}>
      <header>
        <h2>"Start from an example"</h2>
        <button class="ghost icon" aria-label="Close" on.click={@is_open = false}>
          <Icon name={icons.x}/>
        </button>
      </header>
      <div class="examples">
        for example in Example.all {
          <button
            class="ghost"
            on.click={
              editing.open(example.design())
              @is_open = false
            }
          >
            <Thumbnail example={example}/>
            {example.label}
          </button>
        }
      </div>
    </dialog.Dialog>
  }
}

// The design as it's drawn, before any seams, which is quick.
view Thumbnail(example: Example) {
  live design = example.design()
  live field = svg.ring(flatten(@design.frame.field()))

  <svg
    class="thumbnail"
    viewBox={svg.view_box(@design.frame.bounds().grown(6.0))}
    aria-hidden="true"
  >
    <clipPath id="field-{Int(example)}"><path d={@field}/></clipPath>
    <path d={@field} fill={@design.frame.ground.color}/>
    <g clip-path="url(#field-{Int(example)})"><Patches patches={@design.motif_patches()}/></g>
    <Patches patches={@design.frame.border_tiles()}/>
  </svg>
}

view Patches(patches: [Patch]) {
  for i, patch in patches key i {
    <path d={svg.ring(flatten(patch.outline))} fill={patch.glass.color}/>
  }
}
