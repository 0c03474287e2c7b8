import test_tabs { BrowserTab, css, open_tab, wait }
import ./cutting/pattern { Pattern }

with test_tabs

fn opened() -> BrowserTab {
  tab = open_tab("/")
  wait(1s)
  tab
}

// Turns a dial as the keyboard would, and waits for the new pattern.
fn turn(tab: BrowserTab, dial: Str, setting: Int) {
  tab.type(dial, "{setting}")
  wait(1s)
}

fn reading(tab: BrowserTab, dial: Str) -> Text { tab.attribute(dial, "aria-valuetext") else "" }

test "the page opens on a finished window" {
  expect opened().count(css(".pane")) == Pattern(Example.morning.design()).pieces.size
}

test "the window's dials read in millimeters, and a round window has no height to set" {
  tab = opened()
  turn(tab, "Width", 600)
  turn(tab, "Height", 150)
  turn(tab, "Border", 10)
  expect ["Width", "Height", "Border"].map(dial => reading(tab, dial))
    == ["600 mm", "900 mm", "None"]
  expect tab.is_visible("Height")
  tab.click("Round")
  expect not tab.is_visible("Height")
}

test "a dial follows a drag up or to the right, as far as its stop, until it's let go" {
  tab = opened()
  dial = css(".knob:first-child svg")
  tab.point_at(dial, 0.0, 0.0)
  tab.pointer_down()

  // This is a fifth of the full travel, and so of the 650 mm between the stops.
  tab.point_at(dial, 20.0, -16.0)
  expect reading(tab, "Width") == "630 mm"
  tab.point_at(dial, 400.0, 0.0)
  expect reading(tab, "Width") == "900 mm"
  tab.pointer_up()
  tab.point_at(dial, 0.0, 0.0)
  expect reading(tab, "Width") == "900 mm"
}
