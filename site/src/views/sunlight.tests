import test_tabs { BrowserTab, css, wait }
import ../fixtures/pictures { numbers_of }
import ../fixtures/steps { opened, opened_on_star, reading, report, turn }

with test_tabs

// The points are in millimeters from the middle of the window.
fn pull(tab: BrowserTab, from: (F64, F64), to: (F64, F64)) {
  tab.point_at(css(".room"), from.0, from.1)
  tab.pointer_down()
  tab.point_at(css(".room"), (from.0 + to.0) / 2.0, (from.1 + to.1) / 2.0)
  tab.point_at(css(".room"), to.0, to.1)
  tab.pointer_up()
}

test "studs move, size and turn a motif, and each drag is one step" {
  set_time_limit(180s)
  tab = opened_on_star()
  pull(tab, (3.0, 0.0), (83.0, -40.0))
  expect (reading(tab, "Across"), reading(tab, "Down")) == ("70%", "40%")
  pull(tab, (80.0, -140.0), (20.0, -40.0))
  expect (reading(tab, "Size"), reading(tab, "Turn")) == ("120 mm", "-90°")
  tab.point_at(css(".room"), 0.0, 100.0)
  tab.click("Undo")
  expect (reading(tab, "Size"), reading(tab, "Across")) == ("200 mm", "70%")
}

test "grabbing another motif's stud chooses it, and it can't be dragged out of the window" {
  set_time_limit(180s)
  tab = opened()
  pull(tab, (0.0, -147.0), (-900.0, -147.0))
  expect tab.attribute("Gold sunburst", "aria-pressed") == "true"
  expect (reading(tab, "Across"), reading(tab, "Down")) == ("0%", "29%")
}

test "changes are still saved after the view is switched in the middle of a drag" {
  set_time_limit(180s)
  tab = opened()
  tab.point_at(css(".room"), 0.0, -147.0)
  tab.pointer_down()
  tab.press_in("Pattern", "enter")
  expect tab.count(css(".room")) == 0
  tab.pointer_up()
  turn(tab, "Width", 770)
  tab.reload()
  expect reading(tab, "Width") == "770 mm"
}

test "a drag doesn't pass to another motif when Undo takes its own away" {
  set_time_limit(180s)
  tab = opened_on_star()
  tab.click("Add flower")
  wait(1s)
  expect (reading(tab, "Across"), reading(tab, "Down")) == ("50%", "20%")
  tab.point_at(css(".room"), 0.0, -120.0)
  tab.pointer_down()
  tab.press("ctrl+z")
  tab.point_at(css(".room"), 80.0, -120.0)
  tab.pointer_up()
  expect (reading(tab, "Across"), reading(tab, "Down")) == ("50%", "50%")
}

test "the sun goes from left to right through the day, which is no part of the design" {
  tab = opened()
  expect tab.is_visible("Sun at 10:00")
  expect numbers_of(tab, `[aria-label="Time of day"]`, ["min", "max", "step"])
    == [6.0 * 60.0, 18.0 * 60.0, 10.0]
  var across = List<F64>()
  for (minutes, time) in [(360, "6:00"), (370, "6:10"), (720, "12:00"), (1080, "18:00")] {
    turn(tab, "Time of day", minutes)
    expect tab.is_visible("Sun at {time}")
    across.append(numbers_of(tab, "#sun", ["cx"]))
  }

  expect across[0] < across[1] < across[2] < across[3] and across[2] == 0.0
  expect report(tab) == "All 88 pieces pass: 0 mine, 16 added, 12.47 m" and tab.is_disabled("Undo")
  tab.reload()
  wait(1s)
  expect tab.is_visible("Sun at 10:00")
}
