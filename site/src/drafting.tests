import test_tabs { BrowserTab, css, wait }
import ./cutting/making
import ./cutting/pattern { Pattern }
import ./design/design { Design }
import ./design/gallery { Example }
import ./design/link
import ./fixtures/pictures { line_of }
import ./fixtures/steps { opened, opened_on, reading, report, turn, turn_all }
import ./fixtures/windows {
  Place, at_skill, point_in, square, sun_near_border, twelve_petals, with_seam,
}
import ./geometry/shape { distance_to }

with test_tabs

fn opened_to_draw(design: Design) -> BrowserTab {
  tab = opened_on(design)
  tab.click("Pattern")
  tab
}

fn point_to(tab: BrowserTab, design: Design, place: Place) {
  point = point_in(design, place)
  tab.point_at(css(".cartoon"), point.x, point.y)
}

fn draw(tab: BrowserTab, design: Design, from: Place, to: Place) {
  tab.click("Draw a seam")
  point_to(tab, design, from)
  tab.pointer_down()
  point_to(tab, design, to)
  tab.pointer_up()
}

fn dials(tab: BrowserTab) -> List<Text> {
  ["Spot across", "Spot down", "Direction"].map(dial => reading(tab, dial))
}

test "a drag draws a seam, which stops at an earlier one, and is one step" {
  set_time_limit(180s)
  tab = opened_to_draw(square)
  draw(tab, square, (100.0, 200.0), (180.0, 200.3))
  expect report(tab) == "All 2 pieces pass: 1 mine, 0 added, 2.00 m"
  expect dials(tab) == ["100 mm", "200 mm", "90°"]
  draw(tab, square, (200.0, 50.0), (200.0, 250.0))
  expect report(tab) == "All 3 pieces pass: 2 mine, 0 added, 2.20 m"
  point_to(tab, square, (300.0, 200.0))
  tab.pointer_down()
  tab.pointer_up()
  expect tab.is_visible("Your seam 1 of 2")
  for _ in 0..2 { tab.click("Undo") }
  expect report(tab) == "The one piece passes: 0 mine, 0 added, 1.60 m" and tab.is_disabled("Undo")
}

test "a spot that's 8 mm from the rim doesn't snap to it, even on a phone" {
  set_time_limit(180s)
  tab = opened_to_draw(square)
  if each(false, true) { tab.resize(360, 740) }
  draw(tab, square, (100.0, 8.0), (300.0, 8.0))
  expect report(tab) == "1 piece of 2 is flagged: 1 mine, 0 added, 2.00 m"
  expect tab.texts(css(".flags button")) == ["1 Sliver"] and tab.texts(css(".totals dd"))[1] == "0"
}

test "a press near a petal's tip snaps to it, zoomed in or not" {
  set_time_limit(180s)
  tab = opened_to_draw(twelve_petals)
  if each(false, true) {
    tab.click("Zoom in")
    wait(1s)
  }

  draw(tab, twelve_petals, (201.0, 102.0), (200.0, 94.0))
  expect dials(tab) == ["200 mm", "100 mm", "0°"]
  tab.click("Repeat")
  expect report(tab) == "All 37 pieces pass: 12 mine, 0 added, 5.17 m"
}

test "a finger draws too, unless the browser takes it away" {
  set_time_limit(180s)
  tab = opened_to_draw(square)
  tab.click("Draw a seam")
  for is_lifted in [false, true] {
    tab.finger_down(css(".cartoon"), -100.0, 0.0)
    for x in [-60.0, 0.0] { tab.finger_move(css(".cartoon"), x, 0.0) }
    if is_lifted { tab.finger_up() } else { tab.cancel_touch() }
    expect tab.is_disabled("Undo") != is_lifted
  }

  expect report(tab) == "All 2 pieces pass: 1 mine, 0 added, 2.00 m"
}

test "a click, Escape or a press outside the window draws nothing" {
  set_time_limit(180s)
  tab = opened_to_draw(twelve_petals)
  draw(tab, twelve_petals, (200.0, 60.0), (200.0, 60.0))
  expect tab.is_visible("New seam")
  tab.pointer_down()
  point_to(tab, twelve_petals, (260.0, 60.0))
  tab.press("escape")
  tab.pointer_up()
  expect not tab.is_visible("New seam")
  draw(tab, twelve_petals, (10.0, 10.0), (100.0, 100.0))
  expect tab.is_visible("A seam has to start inside the window.") and tab.is_disabled("Undo")
}

test "a seam can be added by keyboard, and snaps to the corner between two petals" {
  set_time_limit(300s)
  tab = opened_to_draw(at_skill(twelve_petals, :beginner))
  tab.press_in("Draw a seam", "enter")
  expect tab.is_focused(css(".closeup"))
  turn_all(tab, [("Spot across", 221), ("Spot down", 123), ("Direction", 15)])
  expect tab.count(css(".draft")) == 1 and tab.is_disabled("Undo")
  tab.press_in("Add this seam", "enter")
  expect tab.is_focused(css(".closeup"))
  tab.click("Repeat")
  expect report(tab) == "All 49 pieces pass: 12 mine, 12 added, 5.75 m"
  expect tab.texts(css(".totals dd"))[2] == "0.35 m"
}

test "a seam from the corner of Compass's border crosses the ray, by dragging or by the dials" {
  set_time_limit(300s)
  compass = Example.compass.design()
  tab = opened_to_draw(compass)
  if each(false, true) {
    draw(tab, compass, (25.0, 329.0), (140.0, 329.0))
  } else {
    tab.click("Draw a seam")
    turn_all(tab, [("Spot across", 25), ("Spot down", 329)])
    tab.click("Add this seam")
  }

  expect report(tab) == "All 50 pieces pass: 1 mine, 8 added, 7.48 m"
  turn(tab, "Direction", 120)
  expect report(tab) == "All 50 pieces pass: 1 mine, 8 added, 7.51 m"
}

test "drawing on a friend's window makes it her own" {
  tab = opened()
  tab.visit("/#{link.encode(square)}")
  wait(1s)
  for button in ["Pattern", "Draw a seam", "Add this seam"] { tab.click(button) }
  tab.reload()
  expect report(tab) == "All 2 pieces pass: 1 mine, 0 added, 2.00 m"
  tab.click("Undo")
  expect report(tab).starts_with("All 88 pieces pass: 0 mine, 16 added")
}

const no_room = "You can have 40 seams of your own. Delete one to make room."

fn with_stripes(take design: Design, count: Int) -> Design {
  for i in 1..=count { design = with_seam(design, (100.0, 9.7 * F64(i)), 90.0) }

  design
}

test "she can have 40 seams, and is told so at the 41st" {
  tab = opened_to_draw(with_stripes(square, 39))
  tab.click("Draw a seam")
  turn(tab, "Spot down", 389)
  tab.click("Add this seam")
  expect report(tab).starts_with("All 41 pieces pass: 40 mine") and not tab.is_visible(no_room)
  tab.click("Draw a seam")
  expect tab.is_visible(no_room) and not tab.is_visible("New seam")
}

fn pick_seam(tab: BrowserTab, number: Int) {
  tab.click("Why these seams?")
  for _ in 1..number { tab.click("Next seam") }
  wait(1s)
}

test "a seam of the page's can be kept, and then repeated" {
  tab = opened_on(sun_near_border)
  expect report(tab) == "All 31 pieces pass: 0 mine, 6 added, 6.19 m"
  pick_seam(tab, 3)
  tab.click("Keep this seam")
  expect report(tab) == "All 31 pieces pass: 1 mine, 5 added, 6.19 m"
  expect tab.count(css(".seam.own")) == 1 and tab.count(css(".rival")) == 0
  tab.click("Repeat")
  expect report(tab) == "All 37 pieces pass: 12 mine, 0 added, 6.28 m"
}

test "a dashed rival becomes hers where it was, outlasts a reload, and is one step" {
  set_time_limit(300s)
  tab = opened()
  pick_seam(tab, each(1, 7))
  tab.focus(css(".rivals button:last-child"))
  dashed = line_of(tab, ".eyed")
  if each(false, true) {
    tab.press("enter")
  } else {
    near_end = dashed[dashed.size - 2].halfway_to(dashed[dashed.size - 1])
    tab.point_at(css(".cartoon"), near_end.x, near_end.y)
    tab.pointer_down()
    tab.pointer_up()
  }

  tab.reload()
  expect report(tab).contains(": 1 mine")
  tab.click("Pattern")
  mine = line_of(tab, ".seam.own")
  expect mine.all(point => distance_to(dashed, point) < 0.1)
  expect dashed.all(point => distance_to(mine, point) < 0.1)
  tab.click("Undo")
  expect report(tab).starts_with("All 88 pieces pass: 0 mine, 16 added")
}

test "panning from a rival doesn't choose it, and nor does a click on a seam that it lies along" {
  set_time_limit(300s)
  tab = opened_on(sun_near_border)
  pick_seam(tab, 1)
  [first, second, ..] =
    Pattern(sun_near_border).mends.map(mend => mend.seam().cut.path) else panic("none")
  on_second = second[0].halfway_to(second[1])
  tab.point_at(css(".cartoon"), on_second.x, on_second.y)
  tab.pointer_down()
  tab.pointer_up()
  expect tab.is_visible("Seam 2 of 6")

  // The next ray's line is one of its rivals.
  wait(1s)
  on_rival = first[0].halfway_to(first[1]).rotated(30.0.to_radians())
  tab.point_at(css(".cartoon"), on_rival.x, on_rival.y)
  expect tab.count(css(".eyed")) == 1
  tab.pointer_down()
  for by in [0.9, 0.7, 1.0] {
    tab.point_at(css(".cartoon"), by * on_rival.x, by * on_rival.y)
  }

  tab.pointer_up()
  expect tab.is_disabled("Undo")
}

test "a seam that ends on another brings that one with it, unless there's no room for both" {
  set_time_limit(300s)
  design = twelve_petals
  pattern = Pattern(design)
  place = List.filled_by(pattern.mends.size, i => making.kept(pattern, i).size).find(2)
    else panic("no seam ends on another")

  // These are all outside the window, and so are idle.
  others = each(38, 39)
  var crowded = copy design
  for _ in 0..others { crowded = with_seam(crowded, (0.0, 0.0), 0.0) }
  tab = opened_on(crowded)
  pick_seam(tab, place + 1)
  tab.click("Keep this seam")
  expect report(tab).contains(if others == 38 { ": 2 mine" } else { ": 0 mine" })
  expect (others == 39) == tab.is_visible(
    "You can have 40 seams of your own. This would add 2, with the seams that it starts or ends on."
  )
}
