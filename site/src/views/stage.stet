// The middle of the page, which shows the window.
import widgets/tabs
import ../cutting/pattern { Pattern }
import ../focus { View }
import ../geometry/svg
import ../studio
import ./cartoon { Cartoon }
import ./sunlit
import ./templates { Templates }

// In minutes since midnight.
var time_of_day = 10 * 60

pub view Stage() {
  <section class="stage" aria-label="Preview" aria-busy={not studio.is_current}>
    <tabs.Tabs
      id="views"
      aria-label="Views"
      items={View.all}
      selected={focus.shown}
      on.select={focus.show(value)}
    >
      view label(tab) { {tab.label} }
    </tabs.Tabs>
    <tabs.Panel id="views" class="view">
      if studio.pattern is some(pattern) {
        match focus.shown {
          :sunlight => <Sunlight pattern={pattern}/>
          :pattern => <Cartoon pattern={pattern}/>
          :templates => <Templates pattern={pattern}/>
        }
      } else {
        <p class="waiting">"Finding the pieces…"</p>
      }
    </tabs.Panel>
  </section>
}

view Sunlight(pattern: Pattern) {
  <svg
    class="room"
    viewBox={svg.view_box(sunlit.scene(pattern.design.frame))}
    role="img"
    aria-label="The window in sunlight"
  >
    <sunlit.Room pattern={pattern} daytime={F64(@time_of_day - 12 * 60) / 360.0}/>
  </svg>
  <footer>
    <label class="daytime">
      "Sun at {@time_of_day / 60}:{(@time_of_day % 60).zero_pad(2)}"
      <input
        type="range"
        aria-label="Time of day"
        min="360"
        max="1080"
        step="10"
        value={edit @time_of_day}
      />
    </label>
  </footer>
}
