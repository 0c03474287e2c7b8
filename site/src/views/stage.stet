// The middle of the page, which shows the window.
import widgets/tabs
import ../focus { View }
import ../patterns
import ./cartoon { Cartoon }
import ./cut_list { CutList }
import ./sunlight { Sunlight }
import ./templates { Templates }

// On a phone, a long view isn't pinned to the top, and would open out of sight.
fn switch_to(wanted: View) {
  focus.show(wanted)
  Window.scroll_into_view("stage")
}

pub view Stage() {
  <section
    id="stage"
    class="stage"
    class.pinned={focus.shown is :sunlight | :pattern}
    aria-label="Preview"
    aria-busy={patterns.is_waiting}
  >
    <tabs.Tabs
      id="views"
      aria-label="Views"
      items={View.all}
      selected={focus.shown}
      on.select={switch_to(value)}
    >
      view label(tab) { {tab.label} }
    </tabs.Tabs>
    <tabs.Panel id="views" class="view">
      if patterns.latest is some(pattern) {
        match focus.shown {
          :sunlight => <Sunlight pattern={pattern}/>
          :pattern => <Cartoon pattern={pattern}/>
          :templates => <Templates pattern={pattern}/>
          :cut_list => <CutList pattern={pattern}/>
        }
      } else if patterns.has_failed {
        <p class="failure" role="alert">
          "This design's pattern couldn't be made. Turn a dial, press Undo or open an Example."
        </p>
      } else {
        <p class="waiting">"Finding the pieces…"</p>
      }
    </tabs.Panel>
    if patterns.latest is not none and not patterns.is_current {
      <span class="spinner busy" aria-hidden="true"></span>
    }
  </section>
}
