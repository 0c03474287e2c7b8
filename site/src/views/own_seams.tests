import test_tabs { BrowserTab, css, open_tab, wait }
import ../fixtures/steps { add_seam, opened_on, reading, report, turn, turn_all }
import ../fixtures/windows { at_skill, square, twelve_petals, with_seam }

with test_tabs

fn idle(tab: BrowserTab) -> List<Text> { tab.texts(css(".idle button")) }

test "a seam can be bent, and moved until it's idle, and comes back when it can" {
  strict = at_skill(square, :practiced, allows_crosscuts: false)
  tab = opened_on(with_seam(strict, (200.0, 300.0), 90.0))
  tab.click("Edit your seams")
  expect tab.is_visible("It follows the window, and cuts the ground.")
    and not tab.is_visible("Repeat")
  turn(tab, "Bend", 1901)
  expect reading(tab, "Bend") == "100 mm right"
  expect report(tab) == "1 piece of 2 is flagged: 1 mine, 0 added, 1.91 m"
  expect tab.texts(css(".flags button")) == ["1 Deep inward curve"]
  path = tab.attribute(css(".seam.own"), "d")

  tab.click("Crosscut if no line can be carried on")
  expect report(tab).starts_with("All 3 pieces pass: 1 mine, 1 added")
  expect tab.attribute(css(".seam.own"), "d") == path and tab.count(css(".seam.crosscut")) == 1

  turn(tab, "Spot down", 100)
  expect report(tab) == "The one piece passes: 0 mine, 0 added, 1.60 m"
  expect idle(tab) == ["Your seam 1 is idle. It reaches no lead."]
  tab.click("Sunlight")
  expect not tab.is_visible("Bend")
  tab.click(css(".idle button"))
  expect tab.count(css(".spot")) == 1 and tab.count(css(".seam.own")) == 0
  turn(tab, "Spot down", 300)
  expect tab.attribute(css(".seam.own"), "d") == path and idle(tab).is_empty()
}

test "a seam that only opens the ground round a flower is idle, until a crosscut can part it" {
  set_time_limit(120s)
  tab = opened_on(at_skill(square, :beginner, allows_crosscuts: false))
  tab.click("Add flower")
  turn_all(tab, [("Size", 10), ("Petals", 3), ("Point", 0), ("Fullness", 100)])
  before = report(tab)
  expect reading(tab, "Size") == "80 mm"
    and before == "4 pieces of 5 are flagged: 0 mine, 0 added, 1.96 m"
  add_seam(tab, [("Spot across", 200), ("Spot down", 50), ("Direction", 0)])
  expect idle(tab) == ["Your seam 1 is idle. It would have one piece on both sides."]
  expect report(tab) == before
  tab.click("Crosscut if no line can be carried on")
  expect report(tab).contains(": 1 mine") and idle(tab).is_empty()
}

test "deleting a seam lets a later one run on, and Undo brings it back after a reload" {
  level = with_seam(square, (100.0, 200.0), 90.0)
  tab = opened_on(with_seam(level, (200.0, 50.0), 0.0))
  expect report(tab) == "All 3 pieces pass: 2 mine, 0 added, 2.20 m"
  tab.click("Edit your seams")
  tab.click("Next seam")
  expect tab.is_visible("Your seam 2 of 2") and reading(tab, "Spot down") == "50 mm"
  tab.click("Next seam")
  tab.click("Delete")
  expect report(tab) == "All 2 pieces pass: 1 mine, 0 added, 2.00 m"
  tab.reload()
  tab.click("Undo")
  expect report(tab) == "All 3 pieces pass: 2 mine, 0 added, 2.20 m"
}

const spoked = "All 37 pieces pass: 12 mine, 0 added, 5.17 m"

fn opened_on_spokes() -> BrowserTab {
  tab = opened_on(with_seam(twelve_petals, (200.0, 100.0), 0.0))
  tab.click("Edit your seams")
  tab.click("Repeat")
  expect report(tab) == spoked
  tab
}

test "repeats are edited as one, go idle with a reason, and go with their flower" {
  set_time_limit(300s)
  tab = opened_on_spokes()
  expect tab.is_visible("Your seam 1 of 1") and tab.count(css(".halo")) == 12
  turn(tab, "Size", 45)
  expect report(tab).contains(": 0 mine") and reading(tab, "Spot down") == "20 mm"
  expect idle(tab)
    == ["Your seam 1 is idle in 12 of 12 repeats. Its spot is no longer on the ground."]
  turn(tab, "Size", 25)
  expect report(tab) == spoked and idle(tab).is_empty()
  tab.click("Remove Rose flower")
  expect report(tab).contains(": 0 mine") and idle(tab).is_empty() and not tab.is_visible("Repeat")
  tab.click("Undo")
  expect report(tab) == spoked
}

test "a link has her seams, a friend who edits one has made the window hers, and an example has none" {
  set_time_limit(300s)
  sender = opened_on_spokes()
  sender.click("Copy link")
  friend = open_tab("/#{(sender.copied() else "").cut('#').1 else ""}", browser: "friend")
  expect report(friend) == spoked
  friend.click("Edit your seams")
  turn(friend, "Direction", 10)
  friend.reload()
  expect report(friend).starts_with("All 37 pieces pass: 12 mine")
  for button in each(["Surprise me"].list(), ["Examples", "Sunrise"]) { friend.click(button) }
  expect report(friend).contains(": 0 mine") and not friend.is_visible("Edit your seams")
}

test "a drag of the bend's dial is one step, and slows down toward the tight bends" {
  set_time_limit(120s)
  tab = opened_on(with_seam(square, (200.0, 300.0), 90.0))
  tab.click("Edit your seams")
  dial = css(`.knob:has([aria-label="Bend"]) svg`)
  tab.point_at(dial, 0.0, 0.0)
  tab.pointer_down()

  // Half way round leaves an eighth of the 1991 steps.
  tab.point_at(dial, -45.0, 0.0)
  expect reading(tab, "Bend") == "259 mm left"
  tab.point_at(dial, -100.0, 0.0)
  tab.pointer_up()
  expect reading(tab, "Bend") == "10 mm left"
  tab.click("Undo")
  expect reading(tab, "Bend") == "Straight" and tab.is_disabled("Undo")
}
