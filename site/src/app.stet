import icons { Icon }
import site
import widgets/menus
import widgets/tooltips
import ./design/gallery { Example }
import ./studio
import ./views/closeup { Closeup }
import ./views/cutting_panel { Report, SkillPanel }
import ./views/frame_panel { FramePanel }
import ./views/motif_panel { MotifPanel }
import ./views/stage { Stage }

const config = site.Config { base: "./", wasm: ["site/src/cutting/layout"] }

view Page() {
  <div class="workshop dark">
    <Masthead/>
    <main>
      <Stage/>
      <div class="panel design"><FramePanel/><MotifPanel/></div>
      <div class="panel cutting">
        <SkillPanel/>
        if studio.pattern is some(pattern) {
          <Report pattern={pattern}/>
          <Closeup pattern={pattern}/>
        }
      </div>
    </main>
    <tooltips.Tooltips/>
  </div>
}

view Masthead() {
  <header class="masthead">
    <hgroup>
      <h1>"A Window You Can Cut"</h1>
      <p>"Turn the dials. Seams grow wherever the glass would be too hard to cut."</p>
    </hgroup>
    <div class="tools">
      <menus.Menu aria-label="Examples">
        view label() { <Icon name={icons.images}/> "Examples" }
        for example in Example.all {
          <menus.MenuItem on.click={studio.open(example)}>{example.label}</menus.MenuItem>
        }
      </menus.Menu>
    </div>
  </header>
}
