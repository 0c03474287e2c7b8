import test_tabs { BrowserTab, css, role, wait }
import ./cutting/pattern { Pattern }
import ./design/gallery { Example }
import ./design/glass { Glass }
import ./fixtures/steps { clear_motifs, motif_names, opened, reading, summary, turn }

with test_tabs

test "the page opens on a finished window" {
  expect opened().count(css(".pane")) == Pattern(Example.morning.design()).pieces.size
}

test "the window's dials read in millimeters, and a round window has no height to set" {
  tab = opened()
  turn(tab, "Width", 600)
  turn(tab, "Height", 150)
  turn(tab, "Border", 10)
  expect ["Width", "Height", "Border"].map(dial => reading(tab, dial))
    == ["600 mm", "900 mm", "None"]
  expect tab.is_visible("Height")
  tab.click("Round")
  expect not tab.is_visible("Height")
}

test "a dial follows a drag up or to the right, as far as its stop, until it's let go" {
  set_time_limit(120s)
  tab = opened()
  dial = css(`.knob:has([aria-label="Width"]) svg`)
  tab.point_at(dial, 0.0, 0.0)
  tab.pointer_down()

  // This is a fifth of the full travel, and so of the 650 mm between the stops.
  tab.point_at(dial, 20.0, -16.0)
  expect reading(tab, "Width") == "630 mm"
  tab.point_at(dial, 400.0, 0.0)
  expect reading(tab, "Width") == "900 mm"
  tab.pointer_up()
  tab.point_at(dial, 0.0, 0.0)
  expect reading(tab, "Width") == "900 mm"
}

fn panes_of(tab: BrowserTab, glass: Glass) -> Int {
  tab.count(css(`.pane[fill^="url(#glass-` + "{Int(glass)}-\"]"))
}

test "a new flower has as many petals as its dial says, in the glass that's picked" {
  tab = opened()
  clear_motifs(tab)
  expect tab.is_visible("The window is bare. Add a flower or a sunburst to begin.")
  tab.click("Add flower")
  turn(tab, "Petals", 7)
  expect panes_of(tab, :rose) == 7 and reading(tab, "Size") == "200 mm"
  tab.click("Petals glass")
  tab.click("Lime")
  wait(1s)
  expect panes_of(tab, :rose) == 0 and panes_of(tab, :lime) == 7
  expect motif_names(tab) == ["Lime flower"]
}

test "the dials belong to the chosen motif, and to the front one once that's removed" {
  tab = opened()
  tab.click("Gold sunburst")
  turn(tab, "Rays", 9)
  expect tab.is_visible("Curl") and not tab.is_visible("Heart")
  tab.click("Violet flower")
  expect reading(tab, "Petals") == "6"
  tab.click("Remove Violet flower")
  expect reading(tab, "Petals") == "8"
  tab.click("Gold sunburst")
  expect reading(tab, "Rays") == "9"
}

test "a new sunburst goes behind the flowers, and the ninth motif is refused" {
  tab = opened()
  tab.click("Add sunburst")
  expect motif_names(tab)
    == ["Ruby flower", "Violet flower", "Emerald flower", "Amber sunburst", "Gold sunburst"]
  for _ in 0..3 { tab.click("Add flower") }
  expect tab.is_disabled("Add flower") and tab.is_disabled("Add sunburst")
}

test "a surprise is a new window, and Undo brings back the old one" {
  tab = opened()
  before = motif_names(tab)
  tab.click("Surprise me")
  expect motif_names(tab) != before
  tab.click("Undo")
  expect motif_names(tab) == before
}

test "every view fits a phone" {
  set_time_limit(180s)
  tab = opened()
  tab.resize(360, 740)
  for name in ["Sunlight", "Pattern", "Templates", "Cut list"] {
    tab.click(role(:tab, name))
    expect not tab.overflows_horizontally(css("html"))
  }
}

test "a motif that's moved to the front hides the others" {
  set_time_limit(120s)
  tab = opened()
  tab.focus("Move Gold sunburst")
  for key in ["space", "up", "up", "up", "space"] { tab.press(key) }
  wait(1s)
  expect motif_names(tab) == ["Gold sunburst", "Ruby flower", "Violet flower", "Emerald flower"]
  expect panes_of(tab, :ruby) == 0 and panes_of(tab, :amber) == 1
}

test "nothing that's pressed at random breaks the page" {
  set_time_limit(300s)
  tab = opened()
  tab.run_random_steps(60)
  wait(1s)
  expect tab.count(css(".verdict")) == 1
}

test "the example in README.md runs as it's shown" {
  set_time_limit(180s)
  tab = opened()
  expect summary(tab) == "All 88 pieces pass" and motif_names(tab).size == 4
  clear_motifs(tab)
  tab.click("Round")
  turn(tab, "Width", 450)
  expect reading(tab, "Border") == "25 mm" and summary(tab) == "All 13 pieces pass"
  tab.click("Add sunburst")
  turn(tab, "Reach", 25)
  expect summary(tab) == "All 29 pieces pass" and tab.texts(css(".totals dd"))[0] == "4"
  tab.click("Beginner")
  wait(1s)
  expect summary(tab) == "All 31 pieces pass"
  expect tab.texts(css(".totals dd")) == ["6", "0", "0.49 m", "5.37 m"]
  tab.click("Why these seams?")
  wait(1s)
  expect tab.count(css(".seam.continuation")) == 6
  expect tab.texts(css(".closeup p"))[1]
    .starts_with("This seam carries a line on across it, with 82 mm of lead.")
  tab.click("Cut list")
  stock = tab.texts(css(".stock li"))
  expect stock.size == 6 and stock.has("Sky 6 pieces, 795 cm²")
  tab.click("Templates")
  expect tab.texts(css(".actions p"))[0]
    .starts_with("31 templates and a map, on 10 sheets of A4 or Letter.")
  expect tab.count(css(".sheet .note", text: "50 mm")) == 10 and not tab.is_disabled("Print")
}
