import test_tabs { BrowserTab, css, wait }
import ../cutting/pattern { Pattern }
import ../design/design { Design }
import ../design/frame { Frame }
import ../design/link
import ../design/motif { Motif }
import ../design/surprise
import ../fixtures/steps { clear_motifs, opened, opened_on_star, summary, turn, turn_all }

with test_tabs

test "the report on a star agrees with one worked out by hand" {
  tab = opened_on_star()
  expect summary(tab) == "All 8 pieces pass"

  // There are four seams of 102 mm. The frame takes 1600 mm more, and the star 774 mm.
  expect tab.texts(css(".totals dd")) == ["4", "0", "0.41 m", "2.78 m"]
  tab.click("Pattern")
  expect tab.texts(css(".cartoon text")) == ["1", "2", "3", "4", "5", "6", "7", "8"]
  expect tab.count(css(".seam.continuation")) == 4 and tab.count(css(".fault circle")) == 0
}

test "a beginner's thin points are flagged wherever they show, and an expert's pass" {
  tab = opened_on_star()

  // Each point is then 15.6 degrees, and runs 32 mm beyond the last circle of 10 mm that fits.
  turn_all(tab, [("Size", 45), ("Petals", 20)])
  tab.click("Beginner")
  wait(1s)
  expect tab.texts(css(".limits dd")) == ["10 mm", "30 mm", "25 mm", "70°", "20°"]
  expect summary(tab) == "20 pieces of 40 are flagged"
  expect tab.count(css("g.fault")) == 20
  expect tab.texts(css(".flags button")).count(flag => flag.ends_with(" Long thin point")) == 20
  tab.click(css(".flags li:first-child button"))
  expect tab.count(css(".piece.flagged")) == 20
  expect tab.texts(css(".flaw b")) == ["Long thin point."]
  tab.click("Expert")
  wait(1s)
  expect summary(tab) == "All 40 pieces pass" and tab.count(css("g.fault")) == 0
}

test "picking a piece shows its template, until the design changes its number" {
  set_time_limit(120s)
  tab = opened_on_star()
  tab.click("Pattern")
  tab.point_at(css(".cartoon"), 0.0, -30.0)
  tab.pointer_down()
  tab.pointer_up()
  expect tab.is_visible("Rose glass, cut 0.75 mm inside the middle of the lead.")
  tab.type("Lead", "Wide came, with a gap of 2 mm")
  wait(1s)
  expect tab.is_visible("Pick any piece to see its template.")
}

test "each seam shows the others that it was preferred to" {
  tab = opened_on_star()
  turn(tab, "Across", 60)
  tab.click("Why these seams?")
  wait(1s)
  expect tab.texts(css(".closeup h2, .closeup p")) == [
    "Seam 1 of 4",
    "The shaded piece was too hard to cut: hole, sharp notch.",
    "This seam carries a line on across it, with 61 mm of lead. With the seams that have to follow, that's about 408 mm.",
    "11 others would have worked, shown dashed, taking from 408 to 668 mm with any seams that follow.",
  ]
  expect tab.count(css(".rival")) == 11

  // The chosen seam leaves the right tip, and two of its rivals leave the left one.
  expect tab.count(css(`.picked[d^="M140 0L"]`)) == 1
  expect tab.count(css(`.rival[d^="M-60 0L"]`)) == 2
  tab.click("Previous seam")
  expect tab.is_visible("Seam 4 of 4")
  tab.click("Next seam")
  expect tab.is_visible("Seam 1 of 4")
  tab.click("Sunlight")
  expect not tab.is_visible("Seam 1 of 4")
}

test "curves that only crosscuts can cure are flagged once they're switched off" {
  tab = opened_on_star()

  tab.click("Remove Rose flower")
  tab.click("Add sunburst")
  turn_all(tab, [("Reach", 10), ("Rays", 3), ("Size", 20)])
  tab.click("Beginner")
  wait(1s)
  expect summary(tab).ends_with("pieces pass")
  tab.click("Crosscut if no line can be carried on")
  wait(1s)
  tab.click("Pattern")
  expect summary(tab).ends_with("flagged") and tab.count(css(".seam.crosscut")) == 0
}

test "the closeup draws the template inside the line of the lead" {
  tab = opened_on_star()
  tab.click("Remove Rose flower")
  wait(1s)
  expect summary(tab) == "The one piece passes"
  tab.click(css(".pane"))
  drawn = tab.attribute(css(".closeup .glass"), "d") else ""
  expect drawn.contains("199.25 199.25") and not drawn.contains("200")
  expect (tab.attribute(css(".closeup .lead-line"), "d") else "").contains("200 200")
}

// A round window of 450 mm, with a sun whose rays stop 81.7 mm from the border.
fn opened_on_small_sun() -> BrowserTab {
  tab = opened()
  clear_motifs(tab)
  tab.click("Round")
  tab.click("Add sunburst")
  tab.click("Beginner")
  turn_all(tab, [("Width", 450), ("Reach", 25)])
  tab
}

test "a beginner's small sun has six of its rays carried on, with crosscuts on or off" {
  tab = opened_on_small_sun()
  if each(false, true) { tab.click("Crosscut if no line can be carried on") }
  wait(1s)
  expect summary(tab) == "All 31 pieces pass"
  expect tab.texts(css(".totals dd"))[..3] == ["6", "0", "0.49 m"]
  tab.click("Pattern")
  expect tab.count(css(".seam.continuation")) == 6 and tab.count(css(".seam.crosscut")) == 0
}

test "a seam that cures nothing by itself is explained by those that follow it" {
  tab = opened_on_small_sun()
  tab.click("Why these seams?")
  wait(1s)

  // Any of the twelve rays, or of the border's twelve joints, could have come first.
  expect tab.texts(css(".closeup p")) == [
    "The shaded piece was too hard to cut: hole, deep inward curve.",
    "This seam carries a line on across it, with 82 mm of lead. With the seams that have to follow, that's about 492 mm.",
    "23 others would have worked, shown dashed, taking 492 mm with any seams that follow.",
  ]
}

// The same window, with a flower of eight full petals in the middle.
fn opened_on_flower() -> BrowserTab {
  tab = opened_on_small_sun()
  clear_motifs(tab)
  tab.click("Add flower")
  turn_all(tab, [("Size", 25), ("Petals", 8), ("Point", 30)])
  tab
}

test "a crosscut says that lines wouldn't do, once the search has ruled them out" {
  set_time_limit(120s)
  tab = opened_on_flower()
  expect summary(tab).ends_with("pieces pass")
  tab.click("Why these seams?")
  tab.click("Next seam")
  wait(1s)
  expect tab.texts(css(".closeup p"))[1].starts_with("Carrying a line on wouldn't do, so this seam")
  expect not tab.screen().contains("stopped at its limit")
}

test "a seam says so if the search for it was cut short" {
  set_time_limit(120s)
  tab = opened_on_flower()
  tab.click("Practiced")
  wait(1s)
  tab.click("Why these seams?")
  wait(1s)
  [_, _, rivals, warning] = tab.texts(css(".closeup p")) else panic("there should be four lines")
  expect rivals.starts_with(
    "There are too many other seams to follow each one up. {tab.count(css(".rival"))} would have helped"
  )
  expect warning
    == "The search stopped at its limit of 300 trial seams, so it may have missed a better way."
}

test "a seam whose line crosses another says why, and has no rivals of its own" {
  set_time_limit(120s)
  design = Design { ..surprise.design(36), limits: Limits { skill: :beginner } }
  before = Pattern(design).mends.find_where(added => added.role == :crossing) else panic("none")
  tab = opened()
  tab.click("Beginner")
  tab.visit("/#{link.encode(design)}")
  wait(1s)
  tab.click("Why these seams?")
  for _ in 0..before { tab.click("Next seam") }
  wait(1s)
  expect tab.texts(css(".closeup p"))[2]
    == "Its line crosses an earlier seam to get at a fault, so it was chosen along with that seam."
  expect tab.count(css(".rival")) == 0
}

test "a thin ring of ground is shared among the rays, and is drawn and counted once" {
  set_time_limit(120s)
  tab = opened_on_small_sun()
  tab.click("Pattern")
  for _ in 0..2 {
    for reach in 49..=52 {
      turn(tab, "Reach", reach)
      expect summary(tab) == "All 25 pieces pass"
      expect tab.texts(css(".totals dd")) == ["0", "1", "0.00 m", "5.11 m"]
      expect tab.count(css(".cartoon .sliver")) == 1 and tab.count(css(".seam")) == 0
    }

    // This ring is wide enough to cut.
    turn(tab, "Reach", 48)
    expect summary(tab) == "All 31 pieces pass" and tab.texts(css(".totals dd"))[..2] == ["6", "0"]
    tab.click("Crosscut if no line can be carried on")
  }
}

test "so is a crescent, a ring round five rays, and one with no border" {
  tab = opened_on_small_sun()
  turn_all(tab, [("Across", 51), ("Reach", 51)])
  expect summary(tab) == "All 25 pieces pass" and tab.texts(css(".totals dd"))[0] == "0"
  turn_all(tab, [("Across", 50), ("Reach", 50), ("Rays", 5)])
  expect summary(tab) == "All 23 pieces pass" and tab.texts(css(".totals dd"))[0] == "5"
  turn_all(tab, [("Rays", 12), ("Border", 10), ("Reach", 61)])
  expect summary(tab) == "All 13 pieces pass" and tab.texts(css(".totals dd"))[3] == "3.86 m"
}

// The lead that a seam's closeup gives for it and for its shortest rival, with the seams that
// follow.
fn leads_shown(tab: BrowserTab) -> (Int, Int?) {
  [_, own, rivals, ..] = tab.texts(css(".closeup p")) else panic("there should be three lines")
  taking = if rivals.contains("would have worked, shown dashed") {
    rivals.cut_text("taking").1
  } else {
    none
  }

  (
    own.words().list().filter_map(word => word.to_int()).last() else panic("it gives no lead"),
    (taking else "").words().list().filter_map(word => word.to_int()).first(),
  )
}

test "a flower's seams take the shorter ways that the page can show" {
  set_time_limit(600s)
  flower = Motif { kind: :flower, heart: 25 }
  (skill, frame, motif, most_lead) = each(
    (
      "Expert",
      Frame { outline: :panel, width: 400, border: 0 },
      Motif { ..flower, down: 60, count: 11, point: 40, fullness: 100 },
      0.96,
    ),
    (
      "Beginner",
      Frame { width: 400 },
      Motif { ..flower, count: 12, point: 30, fullness: 70 },
      1.49,
    ),
  )

  tab = opened()
  tab.click(skill)
  tab.visit("/#{link.encode(Design { frame, motifs: [motif] })}")
  wait(1s)
  expect summary(tab).ends_with("pieces pass")
  [seams, _, lead, _] = tab.texts(css(".totals dd")) else panic("there should be four totals")
  expect lead.cut(' ').0.to_float() is some(meters) and meters <= most_lead
  tab.click("Why these seams?")
  var compared = 0
  for _ in 0..(seams.to_int() else 0) {
    wait(1s)
    expect tab.screen().contains("it may have missed a better way")
    if leads_shown(tab) is (own, some(rival)) {
      expect own <= rival
      compared += 1
    }

    tab.click("Next seam")
  }

  expect compared >= 3
}
