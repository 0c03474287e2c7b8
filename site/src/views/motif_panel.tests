import test_tabs { BrowserTab }
import ../fixtures/steps { motif_names, opened_on, reading, turn }
import ../fixtures/windows { square }

with test_tabs

fn readings(tab: BrowserTab, dials: [Str]) -> List<Text> { dials.map(dial => reading(tab, dial)) }

test "each new motif takes a free spot, and only the first sunburst fills the window" {
  tab = opened_on(square)
  tab.click("Add sunburst")
  expect readings(tab, ["Across", "Down", "Reach"]) == ["50%", "50%", "100%"]
  tab.click("Add sunburst")
  expect readings(tab, ["Across", "Down", "Reach"]) == ["50%", "20%", "25%"]
  tab.click("Add flower")
  expect motif_names(tab)[0] == "Ruby flower"
  expect readings(tab, ["Across", "Down"]) == ["50%", "80%"]
}

test "a flower only has a picker for a second row or a heart if it has one" {
  tab = opened_on(square)
  for button in ["Add sunburst", "Add sunburst", "Add flower"] { tab.click(button) }
  for rows in 1..=3 {
    turn(tab, "Rows", rows)
    expect tab.is_visible("Row 2 glass") == (rows >= 2)
  }

  for heart in [1, 0] {
    turn(tab, "Heart", heart)
    expect tab.is_visible("Heart glass") == (heart > 0)
  }
}
