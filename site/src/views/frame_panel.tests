import test_tabs { BrowserTab, css, wait }
import ../fixtures/steps { opened_on, pick_glass, reading, report, turn }
import ../fixtures/windows { square }

with test_tabs

fn stock(tab: BrowserTab) -> List<Text> { tab.texts(css(".stock li")) }

test "the ground, the border and its trim take the glass that's picked, a step at a time" {
  set_time_limit(120s)
  tab = opened_on(square)
  turn(tab, "Border", 25)
  tab.click("Cut list")
  var earlier = List<List<Text>>()
  for (picker, glass) in [("Ground", "Frost"), ("Border", "Ruby"), ("Trim", "Gold")] {
    earlier.push(stock(tab))
    pick_glass(tab, picker, glass)
  }

  expect report(tab) == "All 17 pieces pass: 0 mine, 0 added, 3.44 m"
  expect stock(tab)
    == ["Ruby 8 pieces, 173 cm²", "Gold 8 pieces, 173 cm²", "Frost 1 piece, 1215 cm²"]
  for expected in reverse earlier {
    tab.click("Undo")
    wait(1s)
    expect stock(tab) == expected and reading(tab, "Border") == "25 mm"
  }
}

test "with no border, there's no glass to pick for it or its trim" {
  tab = opened_on(square)
  for (setting, label, has_border) in [(25, "25 mm", true), (10, "None", false)] {
    turn(tab, "Border", setting)
    expect reading(tab, "Border") == label and tab.is_visible("Ground glass")
    expect tab.is_visible("Border glass") == has_border
      and tab.is_visible("Trim glass") == has_border
  }
}
