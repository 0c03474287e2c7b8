import test_tabs { BrowserTab, css }
import ../design/design { Design }
import ../design/frame { Frame }
import ../design/gallery { Example }
import ../design/limits { Limits }
import ../fixtures/steps {
  add_seam, clear_motifs, cut_list, opened, opened_on, opened_on_star, reading, turn_all,
}
import ../fixtures/windows { square, with_seam }

with test_tabs

test "the glass for a star is what was worked out by hand" {
  set_time_limit(120s)
  tab = opened_on_star()
  tab.click("Cut list")

  // The petals cover 64.4 cm², and lose 0.75 mm along 866 mm of edge. The ground has the rest of
  // the 1600 cm², and loses the same along 3098 mm.
  expect tab.texts(css(".stock li")) == ["Sky 4 pieces, 1512 cm²", "Rose 4 pieces, 58 cm²"]
}

test "a piece's row gives its size, and the sheet that its template is on" {
  tab = opened()
  clear_motifs(tab)
  tab.click("Panel")
  tab.type("Lead", "Wide came, with a gap of 2 mm")
  turn_all(tab, [("Width", 250), ("Height", 80), ("Border", 40)])
  tab.click("Cut list")
  row = cut_list(tab).first_where(found => found[1] == "Sky") else panic("it has no row")
  expect row[1..] == ["Sky", "168 mm", "118 mm", "2", "Passes"]
  tab.click("Piece {row[0]}")
  expect tab.is_visible("Sky glass, cut 1 mm inside the middle of the lead.")
  tab.click("Templates")
  expect tab.texts(css(`[aria-label="Sheet 2"] .number`)).has(row[0])
}

test "the rows that say Flagged are the pieces that the report flags" {
  set_time_limit(120s)
  tab = opened_on_star()
  tab.click("Beginner")
  turn_all(tab, [("Size", 45), ("Petals", 20)])
  flagged = tab.texts(css(".flags b"))
  tab.click("Cut list")
  rows = tab.texts(css("tbody td:not(:empty)"))
  expect rows.has("Flagged") and rows.has("Passes")
  for row in rows.chunks(6) { expect (row[5] == "Flagged") == flagged.has(row[0]) }
}

test "sizes and areas go by the trimmed templates" {
  set_time_limit(120s)
  (allowance, size, area) = each((0, "399 mm", 1588), (6, "388 mm", 1505))
  tab = opened_on(square.with_allowance(allowance))
  tab.click("Cut list")
  expect tab.texts(css(".stock li")) == ["Sky 1 piece, {area} cm²"]
  expect tab.texts(css("tbody td:not(:empty)")) == ["1", "Sky", size, size, "2", "Passes"]
}

test "a piece with no glass left keeps its row, and takes no glass" {
  set_time_limit(120s)
  tab = opened_on(with_seam(square, (100.0, 10.0), 90.0).with_allowance(12))
  tab.click("Cut list")
  expect tab.texts(css(".stock li")) == ["Sky 2 pieces, 1414 cm²"]
  expect tab.texts(css("tbody td:not(:empty)"))
    == ["1", "Sky", "0 mm", "0 mm", "2", "Flagged", "2", "Sky", "376 mm", "376 mm", "3", "Passes"]
}

fn sizes(tab: BrowserTab) -> Text { cut_list(tab).map(row => "{row[2]} by {row[3]}").join(", ") }

test "a strip that lies aslant on its sheet is still listed as a strip" {
  set_time_limit(120s)
  (edge_allowance, expected) =
    each((0, "248 mm by 18 mm, 248 mm by 228 mm"), (5, "240 mm by 14 mm, 240 mm by 224 mm"))
  panel = Design {
    frame: Frame { ..square.frame, width: 250 },
    limits: Limits { lead: :wide, edge_allowance },
  }

  tab = opened_on(with_seam(panel, (125.0, 20.0), 90.0))
  tab.click("Cut list")
  expect sizes(tab) == expected
}

test "the two lobes of a piece that the trim parts are measured together" {
  set_time_limit(120s)
  tab = opened_on(square.with_allowance(12))
  add_seam(tab, [("Spot across", 200), ("Spot down", 10), ("Direction", 90), ("Bend", 1401)])
  expect reading(tab, "Bend") == "600 mm right"
  expect tab.texts(css(".flags button")) == ["1 Narrow waist, Long thin point"]
  tab.click("Cut list")
  expect sizes(tab) == "376 mm by 27 mm, 376 mm by 376 mm"
}

test "pressing Length sorts the rows by it as a number, up and then down" {
  set_time_limit(120s)
  tab = opened_on(Example.blossom.design())
  tab.click("Cut list")
  for (first, direction) in [
    ("25 at 38 mm, 29 at 41 mm, 14 at 49 mm", 1),
    ("7 at 416 mm, 41 at 287 mm, 26 at 256 mm", -1),
  ] {
    tab.click("Length")
    rows = cut_list(tab)
    expect rows[..3].map(row => "{row[0]} at {row[2]}").join(", ") == first
    lengths = rows.map(row => direction * (row[2].cut(' ').0.to_int() else panic("it's no length")))
    expect lengths == lengths.sorted()
  }
}
