import test_tabs { css, wait }
import ./fixtures/steps {
  motif_names, opened, opened_on, opened_on_star, reading, report, summary, turn,
}
import ./fixtures/windows { four_points, rows_of_three_points }

with test_tabs

const width_dial = `.knob:has([aria-label="Width"]) svg`

test "undo and redo step through the changes, by button or by key" {
  tab = opened()
  expect tab.is_disabled("Undo") and tab.is_disabled("Redo")
  turn(tab, "Width", 600)
  tab.click("Remove Ruby flower")
  tab.click("Undo")
  expect motif_names(tab).has("Ruby flower") and reading(tab, "Width") == "600 mm"
  tab.press_in("Width", "ctrl+z")
  expect reading(tab, "Width") == "500 mm" and tab.is_disabled("Undo")
  tab.press("ctrl+shift+z")
  expect reading(tab, "Width") == "600 mm"
  tab.click("Expert")
  expect tab.is_disabled("Redo")
}

test "pressing a button that changes nothing adds no step" {
  tab = opened()
  tab.click("Practiced")
  expect tab.is_disabled("Undo")
}

test "a whole drag is one step, even if the browser cuts it short" {
  set_time_limit(120s)
  tab = opened()
  tab.finger_down(css(width_dial), 0.0, 0.0)
  for x in [18.0, 27.0, 36.0] { tab.finger_move(css(width_dial), x, 0.0) }
  tab.cancel_touch()
  expect reading(tab, "Width") == "630 mm"
  tab.click("Expert")
  tab.click("Undo")
  expect reading(tab, "Width") == "630 mm"
  tab.click("Undo")
  expect reading(tab, "Width") == "500 mm" and tab.is_disabled("Undo")
}

// A key or a second finger can take away what's being dragged, or the control that's held.
test "whatever interrupts a drag, it moves no other motif, and later changes are saved" {
  set_time_limit(600s)
  (held, x, y) = each(
    (".room", 0.0, -120.0),
    (`.knob:has([aria-label="Height"]) svg`, 0.0, 0.0),
    (`.knob:has([aria-label="Down"]) svg`, 0.0, 0.0),
  )
  interruption = each("Pattern", "Round", "Undo", "Rose flower", "Remove Violet flower")
  tab = opened_on_star()
  tab.click("Add flower")
  wait(1s)
  tab.point_at(css(held), x, y)
  tab.pointer_down()
  tab.press_in(interruption, "enter")
  tab.point_at(css(".workshop"), 600.0, 200.0)
  tab.point_at(css(".workshop"), 640.0, 240.0)
  tab.pointer_up()
  turn(tab, "Width", 770)
  tab.reload()
  expect reading(tab, "Width") == "770 mm"
  tab.click("Rose flower")
  expect (reading(tab, "Across"), reading(tab, "Down")) == ("50%", "50%")
}

test "changes that come faster than patterns end with the pattern of the last one" {
  tab = opened()
  before = summary(tab)
  for width in [260, 900, 400, 500] {
    tab.type("Width", "{width}")
    wait(4ms)
  }

  wait(1s)
  expect summary(tab) == before and tab.attribute(css(".stage"), "aria-busy") == "false"
}

test "the design outlasts a reload" {
  tab = opened()
  turn(tab, "Petals", 11)
  tab.click("Beginner")
  tab.reload()
  expect reading(tab, "Petals") == "11" and tab.attribute("Beginner", "aria-pressed") == "true"
}

test "Undo brings back a window that was replaced, after a reload or a closed tab" {
  presses = each(["Surprise me", "Surprise me", "Surprise me"].list(), ["Examples", "Sunrise"])
  var tab = opened()
  turn(tab, "Width", 770)
  names = motif_names(tab)
  for button in presses { tab.click(button) }
  if each(false, true) {
    tab.close()
    tab = opened()
  } else {
    tab.reload()
  }

  for _ in 0..presses.count(button => button != "Examples") { tab.click("Undo") }
  expect reading(tab, "Width") == "770 mm" and motif_names(tab) == names
  tab.reload()
  expect reading(tab, "Width") == "770 mm" and motif_names(tab) == names
}

test "two tabs share the design, and one can't undo the other's work" {
  (first, second) = (opened(), opened())
  turn(first, "Width", 600)
  turn(second, "Petals", 11)
  expect reading(second, "Width") == "600 mm" and reading(first, "Petals") == "11"
  expect first.is_disabled("Undo") and not second.is_disabled("Undo")
}

test "the page still works when nothing can be saved" {
  tab = opened()
  tab.set_storage_full(true)
  turn(tab, "Width", 600)
  turn(tab, "Petals", 11)
  expect reading(tab, "Width") == "600 mm" and reading(tab, "Petals") == "11"
}

test "a saved design that's out of range gives way to the first example" {
  tab = opened()
  tab.store(:local, "design", `{"frame": {"width": 5}}`)
  tab.reload()
  expect reading(tab, "Width") == "500 mm"
}

test "opening an example keeps the maker's skill" {
  tab = opened()
  tab.click("Expert")
  tab.click("Examples")
  tab.click("Rose window")
  expect tab.attribute("Round", "aria-pressed") == "true"
  expect tab.attribute("Expert", "aria-pressed") == "true"
}

test "a flower with straight petals can be printed and reloaded, and the next design comes too" {
  set_time_limit(120s)
  tab = opened_on(each(four_points, rows_of_three_points))
  before = report(tab)
  tab.reload()
  expect report(tab) == before
  tab.click("Templates")
  expect not tab.is_disabled("Print")
  tab.click("Full-size SVG")
  expect summary(tab).contains(" {tab.downloads()[0].text().split_text("<text").list().size - 1} ")
  for button in ["Examples", "Sunrise"] { tab.click(button) }
  expect report(tab).starts_with("All 44 pieces pass")
}
