// The middle of the page, which shows the window.
import widgets/tabs
import ../focus { View }
import ../studio
import ./cartoon { Cartoon }
import ./cut_list { CutList }
import ./sunlight { Sunlight }
import ./templates { Templates }

pub view Stage() {
  <section class="stage" aria-label="Preview" aria-busy={not studio.is_current}>
    <tabs.Tabs
      id="views"
      aria-label="Views"
      items={View.all}
      selected={focus.shown}
      on.select={focus.show(value)}
    >
      view label(tab) { {tab.label} }
    </tabs.Tabs>
    <tabs.Panel id="views" class="view">
      if studio.pattern is some(pattern) {
        match focus.shown {
          :sunlight => <Sunlight pattern={pattern}/>
          :pattern => <Cartoon pattern={pattern}/>
          :templates => <Templates pattern={pattern}/>
          :cut_list => <CutList pattern={pattern}/>
        }
      } else {
        <p class="waiting">"Finding the pieces…"</p>
      }
    </tabs.Panel>
  </section>
}
