// Steps that the page tests share.
import json
import test_tabs { BrowserTab, css, open_blank_tab, open_tab, wait }
import ./design/design { Design }

pub fn opened() -> BrowserTab {
  tab = open_tab("/")
  wait(1s)
  tab
}

pub fn opened_on(saved: Design) -> BrowserTab {
  tab = open_blank_tab()
  tab.store(:local, "design", json.encode(saved))
  tab.visit("/")
  wait(1s)
  tab
}

// Turns a dial as the keyboard would, and waits for the new pattern.
pub fn turn(tab: BrowserTab, dial: Str, setting: Int) {
  tab.type(dial, "{setting}")
  wait(1s)
}

pub fn reading(tab: BrowserTab, dial: Str) -> Text { tab.attribute(dial, "aria-valuetext") else "" }

pub fn motif_names(tab: BrowserTab) -> List<Text> { tab.texts(css(".motifs .choose")) }

pub fn clear_motifs(tab: BrowserTab) {
  for name in motif_names(tab) { tab.click("Remove {name}") }
  wait(1s)
}

// A square of 400 mm with no border, and a star whose four points each stop 100 mm from the frame.
pub fn opened_on_star() -> BrowserTab {
  tab = opened()
  clear_motifs(tab)
  tab.click("Panel")
  tab.click("Add flower")
  settings = [
    ("Width", 400), ("Height", 100), ("Border", 10), ("Size", 25),
    ("Petals", 4), ("Point", 100), ("Fullness", 0), ("Heart", 0),
  ]
  for (dial, setting) in settings { tab.type(dial, "{setting}") }
  wait(1s)
  tab
}

pub fn summary(tab: BrowserTab) -> Text { tab.texts(css(".verdict")).join("") }

// The report, once the pattern has come.
pub fn report(tab: BrowserTab) -> Text {
  wait(1s)
  [added, _, _, lead, mine] =
    tab.texts(css(".totals dd, .yours dd")) else panic("there's no report")
  "{summary(tab)}: {mine} mine, {added} added, {lead}"
}
