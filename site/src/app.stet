import icons { Icon }
import site
import widgets/shortcuts { Command }
import widgets/toasts
import widgets/tooltips
import ./design/surprise
import ./drafting
import ./editing
import ./patterns
import ./studio
import ./views/closeup { Closeup }
import ./views/cutting_panel { Report, SkillPanel }
import ./views/frame_panel { FramePanel }
import ./views/gallery_dialog { Gallery }
import ./views/motif_panel { MotifPanel }
import ./views/sharing { ShareButton }
import ./views/stage { Stage }

const config = site.Config { base: "./", wasm: ["site/src/cutting/layout"] }

type Shortcut = undo | redo

const commands: List<Command<Shortcut>> = [
  Command { id: :undo, label: "Undo", keys: "mod+z" },
  Command { id: :redo, label: "Redo", keys: "mod+shift+z" },
  Command { id: :redo, label: "Redo", keys: "mod+y" },
]

view Page() {
  var keys = shortcuts.Listener()

  <div
    class="workshop dark"
    on.keydown={match @keys.press(event, commands) {
      some(:undo) => studio.undo()
      some(:redo) => studio.redo()
      none => return
    }}
    on.keydown.escape={drafting.cancel()}
  >
    <Masthead/>
    <main>
      <Stage/>
      <div class="panel design"><FramePanel/><MotifPanel/></div>
      <div class="panel cutting">
        <SkillPanel/>
        if patterns.latest is some(pattern) {
          <Report pattern={pattern}/>
          <Closeup pattern={pattern}/>
        }
      </div>
    </main>
    <tooltips.Tooltips/>
    <toasts.ToastList/>
  </div>
}

view Masthead() {
  <header class="masthead">
    <hgroup>
      <h1>"A Window You Can Cut"</h1>
      <p>"Seams grow wherever the glass would be too hard to cut."</p>
    </hgroup>
    <div class="tools">
      <button
        class="ghost icon"
        aria-label="Undo"
        data-tip="Undo"
        disabled={not studio.can_undo}
        on.click={studio.undo()}
      >
        <Icon name={icons.undo_2}/>
      </button>
      <button
        class="ghost icon"
        aria-label="Redo"
        data-tip="Redo"
        disabled={not studio.can_redo}
        on.click={studio.redo()}
      >
        <Icon name={icons.redo_2}/>
      </button>
      <Gallery/>
      <button on.click={editing.open(surprise.design(Random.below(1_000_000_000)))}>
        <Icon name={icons.dices}/>"Surprise me"
      </button>
      <ShareButton/>
    </div>
  </header>
}
