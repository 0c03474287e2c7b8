import json
import test_tabs { BrowserTab, css, open_blank_tab, open_tab, wait }
import ./design/design { Design }
import ./design/frame { Frame, Width }
import ./design/link
import ./steps { reading }

with test_tabs

const friends_width = 900

fn bare(width: Width) -> Design {
  Design { frame: Frame { outline: :panel, width, border: 0 } }
}

// She has a saved design, and no saved steps.
fn opened_on_bare(browser: Str = "tab") -> BrowserTab {
  tab = open_blank_tab(browser)
  tab.store(:local, "design", json.encode(bare(250)))
  tab.visit("/")
  tab
}

fn look_at_link(tab: BrowserTab) {
  tab.visit("/#{link.encode(bare(friends_width))}")
  wait(1s)
}

fn showing(tab: BrowserTab) -> Text {
  skill = tab.texts(css(`[aria-label="Skill"] [aria-pressed="true"]`)).join("")
  "{reading(tab, "Width")}, {skill}"
}

fn undo_all(tab: BrowserTab) -> List<Text> {
  var designs = List<Text>()
  while not tab.is_disabled("Undo") {
    tab.click("Undo")
    designs.push(showing(tab))
  }

  designs
}

type Move = edit_it | expert | practiced | undo | redo | link | other_tab_edits | reload

// Each edit makes a width that hasn't been seen before.
fn opened_after(moves: [Move], browser: Str) -> BrowserTab {
  tab = opened_on_bare(browser)
  for i, move in moves {
    width = "{260 + 10 * i}"
    match move {
      :edit_it => tab.type("Width", width)
      :expert => tab.click("Expert")
      :practiced => tab.click("Practiced")
      :undo => tab.press_in("Width", "ctrl+z")
      :redo => tab.press_in("Width", "ctrl+y")
      :link => look_at_link(tab)
      :other_tab_edits => {
        other = open_tab("/", browser)
        other.type("Width", width)
        other.close()
      }
      :reload => tab.reload()
    }

    wait(1s)
  }

  tab
}

test "whatever she did, Undo goes through the same designs of hers after a reload" (
  moves: [Move; 8],
) {
  set_time_limit(600s)
  (stayed, reloaded) = (opened_after(moves, "stays"), opened_after(moves, "reloads"))
  is_visiting = reading(stayed, "Width") == "{friends_width} mm"
  reloaded.reload()
  if not is_visiting { expect showing(reloaded) == showing(stayed) }

  // A reload has already come back from a friend's window.
  var expected = undo_all(stayed)
  if is_visiting and expected[0] == showing(reloaded) { _ = expected.remove(0) }
  expect undo_all(reloaded) == expected
}

test "all 200 steps are kept, and looking at a friend's window costs none of them" {
  set_time_limit(300s)
  tab = opened_on_bare()
  for i in 1..=205 { tab.type("Width", "{260 + 10 * (i % 60)}") }
  is_visiting = each(false, true)
  if is_visiting { look_at_link(tab) }
  if each(true, false) { tab.reload() } else if is_visiting { tab.click("Undo") }
  expect reading(tab, "Width") == "510 mm"
  expect undo_all(tab).size == 200
  expect reading(tab, "Width") == "310 mm"
}

test "looking at a friend's window in one tab leaves the steps that another has saved" {
  (idle, busy) = (opened_on_bare(), open_tab("/"))
  for width in ["300", "400"] { busy.type("Width", width) }
  busy.close()
  look_at_link(idle)
  idle.click("Undo")
  expect undo_all(open_tab("/")) == ["300 mm, Practiced", "250 mm, Practiced"]
}
