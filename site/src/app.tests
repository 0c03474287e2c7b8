import test_tabs { BrowserTab, css, open_tab, wait }
import ./cutting/pattern { Pattern }
import ./design/glass { Glass }

with test_tabs

fn opened() -> BrowserTab {
  tab = open_tab("/")
  wait(1s)
  tab
}

// Turns a dial as the keyboard would, and waits for the new pattern.
fn turn(tab: BrowserTab, dial: Str, setting: Int) {
  tab.type(dial, "{setting}")
  wait(1s)
}

fn reading(tab: BrowserTab, dial: Str) -> Text { tab.attribute(dial, "aria-valuetext") else "" }

test "the page opens on a finished window" {
  expect opened().count(css(".pane")) == Pattern(Example.morning.design()).pieces.size
}

test "the window's dials read in millimeters, and a round window has no height to set" {
  tab = opened()
  turn(tab, "Width", 600)
  turn(tab, "Height", 150)
  turn(tab, "Border", 10)
  expect ["Width", "Height", "Border"].map(dial => reading(tab, dial))
    == ["600 mm", "900 mm", "None"]
  expect tab.is_visible("Height")
  tab.click("Round")
  expect not tab.is_visible("Height")
}

test "a dial follows a drag up or to the right, as far as its stop, until it's let go" {
  tab = opened()
  dial = css(`.knob:has([aria-label="Width"]) svg`)
  tab.point_at(dial, 0.0, 0.0)
  tab.pointer_down()

  // This is a fifth of the full travel, and so of the 650 mm between the stops.
  tab.point_at(dial, 20.0, -16.0)
  expect reading(tab, "Width") == "630 mm"
  tab.point_at(dial, 400.0, 0.0)
  expect reading(tab, "Width") == "900 mm"
  tab.pointer_up()
  tab.point_at(dial, 0.0, 0.0)
  expect reading(tab, "Width") == "900 mm"
}

fn motif_names(tab: BrowserTab) -> List<Text> { tab.texts(css(".motifs .choose")) }

fn clear_motifs(tab: BrowserTab) {
  for name in motif_names(tab) { tab.click("Remove {name}") }
  wait(1s)
}

fn panes_of(tab: BrowserTab, glass: Glass) -> Int {
  tab.count(css(`.pane[fill^="url(#glass-` + "{Int(glass)}-\"]"))
}

test "a new flower has as many petals as its dial says, in the glass that's picked" {
  tab = opened()
  clear_motifs(tab)
  expect tab.is_visible("The window is bare. Add a flower or a sunburst to begin.")
  tab.click("Add flower")
  turn(tab, "Petals", 7)
  expect panes_of(tab, :rose) == 7 and reading(tab, "Size") == "200 mm"
  tab.click("Petals glass")
  tab.click("Lime")
  wait(1s)
  expect panes_of(tab, :rose) == 0 and panes_of(tab, :lime) == 7
  expect motif_names(tab) == ["Lime flower"]
}

test "the dials belong to the chosen motif, and to the front one once that's removed" {
  tab = opened()
  tab.click("Gold sunburst")
  turn(tab, "Rays", 9)
  expect tab.is_visible("Curl") and not tab.is_visible("Heart")
  tab.click("Violet flower")
  expect reading(tab, "Petals") == "6"
  tab.click("Remove Violet flower")
  expect reading(tab, "Petals") == "8"
  tab.click("Gold sunburst")
  expect reading(tab, "Rays") == "9"
}

test "a new sunburst goes behind the flowers, and the ninth motif is refused" {
  tab = opened()
  tab.click("Add sunburst")
  expect motif_names(tab)
    == ["Ruby flower", "Violet flower", "Emerald flower", "Amber sunburst", "Gold sunburst"]
  for _ in 0..3 { tab.click("Add flower") }
  expect tab.is_disabled("Add flower") and tab.is_disabled("Add sunburst")
}
