import test_tabs { css }
import ../design/design { Design }
import ../design/frame { Frame }
import ../design/limits { Limits }
import ../fixtures/steps { clear_motifs, opened, opened_on, opened_on_star, turn_all }
import ../fixtures/windows { square, with_seam }

with test_tabs

test "the glass for a star is what was worked out by hand" {
  set_time_limit(120s)
  tab = opened_on_star()
  tab.click("Cut list")

  // The petals cover 64.4 cm², and lose 0.75 mm along 866 mm of edge. The ground has the rest of
  // the 1600 cm², and loses the same along 3098 mm.
  expect tab.texts(css(".stock li")) == ["Sky 4 pieces, 1512 cm²", "Rose 4 pieces, 58 cm²"]
}

test "a piece's row gives its size, and the sheet that its template is on" {
  tab = opened()
  clear_motifs(tab)
  tab.click("Panel")
  tab.type("Lead", "Wide came, with a gap of 2 mm")
  turn_all(tab, [("Width", 250), ("Height", 80), ("Border", 40)])
  tab.click("Cut list")
  cells = tab.texts(css("tbody td:not(:empty)"))
  row = cells.chunks(6).list().first_where(found => found[1] == "Sky") else panic("it has no row")
  expect row[1..] == ["Sky", "168 mm", "118 mm", "2", "Passes"]
  tab.click("Piece {row[0]}")
  expect tab.is_visible("Sky glass, cut 1 mm inside the middle of the lead.")
  tab.click("Templates")
  expect tab.texts(css(`[aria-label="Sheet 2"] .number`)).has(row[0])
}

test "the rows that say Flagged are the pieces that the report flags" {
  set_time_limit(120s)
  tab = opened_on_star()
  tab.click("Beginner")
  turn_all(tab, [("Size", 45), ("Petals", 20)])
  flagged = tab.texts(css(".flags b"))
  tab.click("Cut list")
  rows = tab.texts(css("tbody td:not(:empty)"))
  expect rows.has("Flagged") and rows.has("Passes")
  for row in rows.chunks(6) { expect (row[5] == "Flagged") == flagged.has(row[0]) }
}

test "sizes and areas go by the trimmed templates" {
  set_time_limit(120s)
  (allowance, size, area) = each((0, "399 mm", 1588), (6, "388 mm", 1505))
  tab = opened_on(square.with_allowance(allowance))
  tab.click("Cut list")
  expect tab.texts(css(".stock li")) == ["Sky 1 piece, {area} cm²"]
  expect tab.texts(css("tbody td:not(:empty)")) == ["1", "Sky", size, size, "2", "Passes"]
}

test "a piece with no glass left keeps its row, and takes no glass" {
  set_time_limit(120s)
  tab = opened_on(with_seam(square, (100.0, 10.0), 90.0).with_allowance(12))
  tab.click("Cut list")
  expect tab.texts(css(".stock li")) == ["Sky 2 pieces, 1414 cm²"]
  expect tab.texts(css("tbody td:not(:empty)"))
    == ["1", "Sky", "0 mm", "0 mm", "2", "Flagged", "2", "Sky", "376 mm", "376 mm", "3", "Passes"]
}

test "a strip that lies aslant on its sheet is still listed as a strip" {
  set_time_limit(120s)
  (edge_allowance, sizes) =
    each((0, "248 mm by 18 mm, 248 mm by 228 mm"), (5, "240 mm by 14 mm, 240 mm by 224 mm"))
  panel = Design {
    frame: Frame { ..square.frame, width: 250 },
    limits: Limits { lead: :wide, edge_allowance },
  }

  tab = opened_on(with_seam(panel, (125.0, 20.0), 90.0))
  tab.click("Cut list")
  rows = tab.texts(css("tbody td:not(:empty)")).chunks(6).list()
  expect rows.map(row => "{row[2]} by {row[3]}").join(", ") == sizes
}
