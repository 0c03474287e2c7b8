import test_tabs { css, wait }
import ../fixtures/steps {
  clear_motifs, cut_list, opened, opened_on, opened_on_star, summary, turn_all,
}
import ../fixtures/windows { square, with_seam }

with test_tabs

test "each piece that the report counts has one template, and one place on the map" {
  tab = opened()
  tab.click("Templates")
  numbers = tab.texts(css(`[aria-label="Sheet 1"] .label`))
  expect summary(tab).contains(" {numbers.size} ")
  expect numbers == List.filled_by(numbers.size, i => "{i + 1}")

  // A large template is on several sheets, and all but the first are shifted.
  printed = tab.texts(css(`.template:not([transform*="-"]) .number`))
  expect printed.sorted() == numbers.sorted()
}

test "a template prints at its true size, less the gap for the lead" {
  set_time_limit(120s)
  tab = opened()
  clear_motifs(tab)
  tab.click("Panel")
  turn_all(tab, [("Width", 250), ("Height", 80), ("Border", 40)])
  tab.click("Templates")
  tab.set_printing(true)

  // The ground is 170 by 120 mm between the lead's middles. CSS has 96 pixels to the inch.
  ground = tab.bounding_box(css(`.template [style*="#7cc4ee"]`))
  expect (ground.width * 25.4 / 96.0).is_near(168.5, 0.3)
  expect (ground.height * 25.4 / 96.0).is_near(118.5, 0.3)
  expect not tab.is_visible("Add flower")
}

test "a template that's larger than the paper is drawn on each of its sheets, moved along" {
  tab = opened_on_star()
  tab.click("Remove Rose flower")
  wait(1s)
  tab.click("Templates")
  moves = ["0 0", "-190 0", "-380 0", "0 -236", "-190 -236", "-380 -236"]
  expect tab.count(css(".sheet")) == 1 + moves.size
  for i, move in moves {
    drawn = css(`[aria-label="Sheet ` + "{i + 2}" + `"] .template`)
    expect tab.attribute(drawn, "transform") == "translate({move})"
  }
}

test "a flagged piece is flagged on paper and in the file" {
  tab = opened_on_star()
  tab.click("Beginner")
  turn_all(tab, [("Size", 45), ("Petals", 20)])
  tab.click("Templates")
  expect tab.count(css(".template .flagged")) == 20 and tab.count(css(".template .fault")) == 20
  tab.click("Full-size SVG")
  file = tab.downloads()[0].text()
  expect file.contains(`width="420mm" height="420mm" viewBox="-210 -210 420 420"`)
  expect ["stroke='red'", "stroke='black'", "<text"].map(
    mark => file.split_text(mark).list().size - 1
  ) == [20, 20, 40]
}

test "templates that are out of date can't be printed" {
  tab = opened()
  tab.click("Templates")
  tab.click("Expert")
  expect tab.is_disabled("Print") and tab.is_disabled("Full-size SVG")
  wait(1s)
  expect not tab.is_disabled("Print")
}

test "the file has the line of the lead, and the template inside it" {
  tab = opened_on_star()
  tab.click("Remove Rose flower")
  wait(1s)
  tab.click("Templates")
  tab.click("Full-size SVG")
  [_, lead, templates, ..] = tab.downloads()[0].text().lines() else panic("the file is too short")
  expect lead.contains("200 200") and templates.contains("199.25 199.25")
}

test "the sheets and the file go by the trimmed template, and the lead stays at the edge" {
  tab = opened_on(square.with_allowance(6))
  tab.click("Templates")
  expect tab.attribute(css(`[aria-label="Sheet 2"] .glass`), "d") == "M391 391L3 391L3 3L391 3Z"
  tab.click("Full-size SVG")
  [top, lead, templates, ..] = tab.downloads()[0].text().lines() else panic("the file is too short")
  expect top.contains(`width="420mm" height="420mm"`) and lead.contains("200 200")
  expect templates.contains("d='M-194 194L-194 -194L194 -194L194 194Z'")
}

test "a piece with no glass left has its number on paper and in the file, and no line to cut" {
  tab = opened_on(with_seam(square, (100.0, 10.0), 90.0).with_allowance(12))
  expect summary(tab) == "1 piece of 2 is flagged"
  tab.click("Templates")
  expect tab.texts(css(`[aria-label="Sheet 2"] .label`)) == ["1", "NO GLASS LEFT"]
  expect tab.attribute(css(`[aria-label="Sheet 2"] .glass`), "d") == ""
  (x, y) = (css(`[aria-label="Sheet 2"] [cx="14"]`), css(`[aria-label="Sheet 2"] [cy="14"]`))
  expect tab.count(x) == 1 and tab.count(y) == 1
  tab.click("Full-size SVG")
  [_, _, templates, numbers, ..] =
    tab.downloads()[0].text().lines() else panic("the file is too short")
  expect templates.contains("d=''") and not templates.contains("200")
  expect numbers.contains("fill='red'>1<") and numbers.contains("'10'>2<")
}

test "in copper foil, a bare panel is one piece of 399 mm, on six sheets to join" {
  set_time_limit(120s)
  tab = opened_on(square)
  tab.type("Lead", "Copper foil, with a gap of 0.8 mm")
  wait(1s)
  tab.click("Cut list")
  expect tab.texts(css(".stock li")) == ["Sky 1 piece, 1594 cm²"]
  expect cut_list(tab) == [["1", "Sky", "399 mm", "399 mm", "2", "Passes"]]
  tab.click("Piece 1")
  expect tab.is_visible("Sky glass, cut 0.4 mm inside the middle of the lead.")
  tab.click("Templates")
  expect tab.texts(css(".actions p"))[0]
    .starts_with("1 template and a map, on 7 sheets of A4 or Letter.")
  expect tab.texts(css(`[aria-label="Sheet 2"] > .note`))
    == ["Piece 1: row 1 of 2, column 1 of 3. Join on the dashes"]
  expect tab.texts(css(`[aria-label="Sheet 7"] > .note`))
    == ["Piece 1: row 2 of 2, column 3 of 3. Join on the dashes"]
}
