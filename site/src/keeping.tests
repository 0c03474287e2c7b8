import json
import random
import test_tabs { BrowserTab, css, open_blank_tab, open_tab, wait }
import ./design/design { Design }
import ./design/frame { Frame, Width }
import ./design/link
import ./fixtures/steps { motif_names, reading }

with test_tabs

const friends_width = 900

fn bare(width: Width) -> Design {
  Design { frame: Frame { outline: :panel, width, border: 0 } }
}

// She has a saved design, and no saved steps.
fn opened_on_bare(browser: Str = "tab") -> BrowserTab {
  tab = open_blank_tab(browser)
  tab.store(:local, "design", json.encode(bare(250)))
  tab.visit("/")
  tab
}

fn look_at_link(tab: BrowserTab) {
  tab.visit("/#{link.encode(bare(friends_width))}")
  wait(1s)
}

fn showing(tab: BrowserTab) -> Text {
  skill = tab.texts(css(`[aria-label="Skill"] [aria-pressed="true"]`)).join("")
  "{reading(tab, "Width")}, {skill}"
}

fn undo_all(tab: BrowserTab) -> List<Text> {
  var designs = List<Text>()
  while not tab.is_disabled("Undo") {
    tab.click("Undo")
    designs.push(showing(tab))
  }

  designs
}

type Move = edit_it | expert | practiced | undo | redo | link | other_tab_edits | reload

// Each edit makes a width that hasn't been seen before.
fn opened_after(moves: [Move], browser: Str) -> BrowserTab {
  tab = opened_on_bare(browser)
  for i, move in moves {
    width = "{260 + 10 * i}"
    match move {
      :edit_it => tab.type("Width", width)
      :expert => tab.click("Expert")
      :practiced => tab.click("Practiced")
      :undo => tab.press_in("Width", "ctrl+z")
      :redo => tab.press_in("Width", "ctrl+y")
      :link => look_at_link(tab)
      :other_tab_edits => {
        other = open_tab("/", browser)
        other.type("Width", width)
        other.close()
      }
      :reload => tab.reload()
    }

    wait(1s)
  }

  tab
}

test "whatever she did, Undo goes through the same designs of hers after a reload" {
  set_time_limit(300s)
  var rng = random.new(each(0..24))
  moves = List.filled_by(12, _ => Move.all[rng.below(Move.all.size)])
  (stayed, reloaded) = (opened_after(moves, "stays"), opened_after(moves, "reloads"))
  is_visiting = reading(stayed, "Width") == "{friends_width} mm"
  reloaded.reload()
  if not is_visiting { expect showing(reloaded) == showing(stayed) }

  // A reload has already come back from a friend's window.
  var expected = undo_all(stayed)
  if is_visiting and expected[0] == showing(reloaded) { _ = expected.remove(0) }
  expect undo_all(reloaded) == expected
}

test "all 200 steps are kept, and looking at a friend's window costs none of them" {
  set_time_limit(300s)
  tab = opened_on_bare()
  for i in 1..=205 { tab.type("Width", "{260 + 10 * (i % 60)}") }
  (is_visiting, reloads) = each((false, true), (true, true), (true, false))
  if is_visiting { look_at_link(tab) }
  if reloads { tab.reload() } else { tab.click("Undo") }
  expect reading(tab, "Width") == "510 mm"
  expect undo_all(tab).size == 200
  expect reading(tab, "Width") == "310 mm"
}

test "looking at a friend's window in one tab leaves the steps that another has saved" {
  (idle, busy) = (opened_on_bare(), open_tab("/"))
  for width in ["300", "400"] { busy.type("Width", width) }
  busy.close()
  look_at_link(idle)
  idle.click("Undo")
  expect undo_all(open_tab("/")) == ["300 mm, Practiced", "250 mm, Practiced"]
}

test "her design opens and saves, whatever has become of the steps" {
  tab = opened_on_bare()
  for width in ["300", "400"] { tab.type("Width", width) }
  steps = tab.stored(:local, "steps") else panic("no steps were saved")
  damaged: Text = each(
    steps[..steps.size / 2],
    steps.replace(`"width":300`, `"width":5`),
    steps.replace(`"width":400`, `"width":410`),
    "[]",
    "",
  )
  tab.store(:local, "steps", damaged)
  tab.reload()
  expect reading(tab, "Width") == "400 mm" and tab.is_disabled("Undo")
  tab.type("Width", "500")
  tab.reload()
  expect reading(tab, "Width") == "500 mm"
  expect undo_all(tab) == ["400 mm, Practiced"]
}

test "a design and steps that were saved before there were seams of her own still open" {
  tab = open_blank_tab()
  (earlier, latest) = (`{"frame":{"width":300},"motifs":[]}`, `{"frame":{"width":400},"motifs":[]}`)
  tab.store(:local, "design", latest)
  tab.store(:local, "steps", "\{\"steps\":[{earlier}],\"up_to\":{latest}}")
  tab.visit("/")
  expect reading(tab, "Width") == "400 mm" and undo_all(tab) == ["300 mm, Practiced"]
}

test "a change that can't be saved doesn't spoil the design that was" {
  tab = opened_on_bare()
  tab.type("Width", "300")
  tab.set_storage_full(true)
  for width in ["400", "500"] { tab.type("Width", width) }
  tab.click("Undo")
  expect reading(tab, "Width") == "400 mm"
  tab.reload()
  expect reading(tab, "Width") == "300 mm"
}

test "where room is short, the design comes first, and then the latest steps" {
  set_time_limit(300s)
  tab = opened_on_bare()

  // Only Chromium has a quota, which is 5 Mi characters, and measuring something moves the test
  // there. This leaves room for a design of eight motifs, or for about ten bare ones.
  _ = tab.bounding_box(css(".stage"))
  tab.store(:local, "filler", "x".repeat(5 * 1024 * 1024 - 2700))
  for i in 1..=30 { tab.type("Width", "{250 + 10 * i}") }
  flowers = each(0, 1, 8)
  for _ in 0..flowers { tab.click("Add flower") }
  tab.reload()
  expect reading(tab, "Width") == "550 mm" and motif_names(tab).size == flowers
  steps = undo_all(tab)
  expect steps.size < 30
  if flowers == 0 {
    expect steps[..2] == ["540 mm, Practiced", "530 mm, Practiced"]
  }
}
