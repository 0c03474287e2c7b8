// The red rings that mark faults, as they're drawn.
import test_tabs { BrowserTab, css }
import ../cutting/laying { with_seam }
import ../cutting/pattern { Pattern }
import ../design/cases { course_at }
import ../design/design { Design }
import ../design/frame { Frame }
import ../design/limits { Limits }
import ../geometry/point { Bounds, Point, at }
import ../geometry/shape { Shape }
import ../steps { opened_on }

with test_tabs

const thin_border = Design {
  frame: Frame { width: 250, border: 15 },
  limits: Limits { edge_allowance: 8 },
}

const beginners_border = Design {
  frame: Frame { width: 400, border: 15 },
  limits: Limits { skill: :beginner, edge_allowance: 5 },
}

// The seam is at (225, 29), in a window of 450 mm.
fn crescent() -> Design {
  with_seam(Design {}, course_at(200.0, 4.0, 90.0, bend: 1.0 / 200.0))
}

fn numbers_in(text: Str) -> List<F64> {
  var spaced: Text = text
  for mark in ["(", ")", "M", "L", "Z"] { spaced = spaced.replace(mark, " ") }
  spaced.words().list().filter_map(word => word.to_float())
}

fn nth(selector: Str, index: Int) -> Text { ":nth-child({index + 1} of {selector})" }

test "each flagged piece has the middle of its ring on it, in Sunlight, in Pattern and on the map" {
  set_time_limit(120s)
  (design, count) = each((thin_border, 8), (beginners_border, 12), (crescent(), 1))
  (tab, flagged) = (opened_on(design), Pattern(design).flagged())
  expect flagged.size == count
  for view in ["Sunlight", "Pattern", "Templates"] {
    tab.click(view)
    expect tab.count(css("g.fault")) == count
    for i, piece in flagged {
      transform = tab.attribute(css(nth("g.fault", i)), "transform") else ""
      [x, y, _] = numbers_in(transform) else panic("a ring has no place")
      expect piece.template.has(at(x, y))
    }
  }
}

fn box_of(tab: BrowserTab, selector: Str) -> Bounds {
  box = tab.bounding_box(css(selector))
  Bounds { low: at(box.x, box.y), high: at(box.x + box.width, box.y + box.height) }
}

test "the rings are clear of the numbers, in Pattern and on the map" {
  set_time_limit(180s)
  tab = opened_on(beginners_border)
  for (view, picture) in [
    ("Pattern", ".cartoon"),
    ("Templates", `[aria-label="Sheet 1"] svg svg`),
  ] {
    tab.click(view)
    numbers = List.filled_by(13, i => box_of(tab, "{picture} > {nth("text", i)}"))
    for i in 0..12 {
      ring = box_of(tab, nth("g.fault", i))
      expect numbers.all(number => not number.meets(ring))
    }
  }
}

test "on its sheet, a sliver's ring is on it and clear of its number" {
  set_time_limit(180s)
  (design, count) = each((thin_border, 8), (beginners_border, 12))
  tab = opened_on(design)
  tab.click("Templates")
  var seen = 0
  for sheet in 0..tab.count(css(".sheet")) {
    on_sheet = nth(".sheet", sheet)
    for i in 0..tab.count(css("{on_sheet} .template:has(.fault)")) {
      template = "{on_sheet} {nth(".template:has(.fault)", i)}"
      corners = numbers_in(tab.attribute(css("{template} .glass"), "d") else "").chunks(2).list()
      [x, y] = ["cx", "cy"].filter_map(
        name => tab.attribute(css("{template} .fault"), name)?.to_float()
      ) else panic("a ring has no place")
      expect (Shape { rings: [corners.map(pair => at(pair[0], pair[1]))] }).has(at(x, y))
      expect not box_of(tab, "{template} .fault").meets(box_of(tab, "{template} .number"))
      seen += 1
    }
  }

  expect seen == count
}
