import test_tabs { BrowserTab, css, open_blank_tab, wait }
import ../design/design { Design }
import ../design/frame { Frame }
import ../design/link
import ../fixtures/steps { opened, opened_on, reading, report, summary }
import ../fixtures/windows { square }

with test_tabs

fn allow(tab: BrowserTab, choice: Str) {
  tab.type("Edge allowance", choice)
  wait(1s)
}

fn showing(tab: BrowserTab) -> Text {
  wait(1s)
  "{reading(tab, "Width")} at {tab.value("Edge allowance")}"
}

test "it starts at None, goes up to 12 mm, and each change is a step" {
  tab = opened()
  expect tab.texts(css(`[aria-label="Your cutting"] label option`))
    == ["None"] + List.filled_by(12, i => "{i + 1} mm")
  for choice in ["1 mm", "12 mm", "None"] { allow(tab, choice) }
  for expected in ["12", "1", "0"] {
    tab.click("Undo")
    expect tab.value("Edge allowance") == expected
  }

  expect tab.is_disabled("Undo")
}

test "it's saved, and stays hers whatever she opens" {
  tab = open_blank_tab()
  limits = `"limits":{"skill":"practiced","lead":"narrow","allows_crosscuts":true}`
  (earlier, latest) =
    ("\{\"frame\":\{\"width\":310},{limits}}", "\{\"frame\":\{\"width\":400},{limits}}")
  tab.store(:local, "design", latest)
  tab.store(:local, "steps", "\{\"steps\":[{earlier}],\"up_to\":{latest}}")
  tab.visit("/")
  expect showing(tab) == "400 mm at 0"
  allow(tab, "6 mm")
  tab.reload()
  expect showing(tab) == "400 mm at 6"
  tab.click("Undo")
  expect showing(tab) == "400 mm at 0"
  tab.click("Undo")
  expect showing(tab) == "310 mm at 0"
  tab.click("Redo")

  allow(tab, "6 mm")
  friends = Design { frame: Frame { ..square.frame, width: 300 } }
  tab.visit("/#{link.encode(friends.with_allowance(3))}")
  expect showing(tab) == "300 mm at 6"
  tab.click("Pattern")
  expect (tab.attribute(css("path.strip"), "d") else "").contains("144 144")
  allow(tab, "4 mm")
  tab.reload()
  expect showing(tab) == "400 mm at 4"

  tab.click("Examples")
  tab.click("Rose window")
  expect showing(tab).ends_with(" at 4") and reading(tab, "Width") != "400 mm"
  tab.click("Surprise me")
  expect showing(tab).ends_with(" at 4")
}

test "Pattern shades the strip that's given up" {
  tab = opened_on(square)
  tab.click("Pattern")
  expect tab.count(css(".strip")) == 0
  allow(tab, "6 mm")
  [outer, inner, ..] = (tab.attribute(css("path.strip"), "d") else "").split('Z').list()
    else panic("the strip hasn't two sides")
  expect outer.contains("200 200") and outer.contains("-200 -200")
  expect inner.contains("194 194") and inner.contains("-194 -194")
  expect tab.texts(css(".legend li")).has("Edge allowance")
}

test "Sunlight and the report are as they were" {
  tab = opened()
  drawn = [".lead", ".pane:first-child", ".pane:last-child", ".stonework"]
  before = drawn.map(part => tab.attribute(css(".room {part}"), "d"))
  expect before.all(path => path is not none)
  allow(tab, "4 mm")
  expect drawn.map(part => tab.attribute(css(".room {part}"), "d")) == before
  expect report(tab) == "All 88 pieces pass: 0 mine, 16 added, 12.47 m"
}

test "a picked piece shows its trimmed template" {
  tab = opened_on(square.with_allowance(6))
  tab.click(css(".pane"))
  expect (tab.attribute(css(".closeup .glass"), "d") else "").contains("194 194")
  expect tab.is_visible(
    "Sky glass, cut 0.75 mm inside the middle of the lead, and 6 mm from the window's edge."
  )
}

test "a border that the allowance leaves too narrow is flagged, and she's told why" {
  tab = opened_on(Design { frame: Frame { ..square.frame, border: 15 } })
  expect summary(tab) == "All 17 pieces pass"
  allow(tab, "12 mm")
  expect summary(tab) == "16 pieces of 17 are flagged"
  tab.click(css(".flags li:first-child button"))
  expect tab.count(css(".piece.flagged")) == 16 and tab.texts(css(".flaw b")) == ["Sliver."]
  expect tab.is_visible(
    "It's checked after the trim, so a smaller edge allowance or a wider border may help."
  )
}
