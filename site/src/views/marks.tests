// The red rings that mark faults, as they're drawn.
import test_tabs { BrowserTab, css }
import ../cutting/pattern { Pattern, Piece }
import ../design/design { Design }
import ../design/frame { Frame }
import ../design/limits { Limits }
import ../fixtures/drawn { scribbled_on }
import ../fixtures/pictures { numbers_of, shape_of }
import ../fixtures/steps { opened_on }
import ../fixtures/windows { with_seam }
import ../geometry/point { Bounds, Point, at }
import ../geometry/shape { Shape }

with test_tabs

const thin_border = Design {
  frame: Frame { width: 250, border: 15 },
  limits: Limits { edge_allowance: 8 },
}

const beginners_border = Design {
  frame: Frame { width: 400, border: 15 },
  limits: Limits { skill: :beginner, edge_allowance: 5 },
}

fn crescent() -> Design { with_seam(Design {}, (225.0, 29.0), 90.0, bend: 1.0 / 200.0) }

fn nth(selector: Str, index: Int) -> Text { ":nth-child({index + 1} of {selector})" }

test "each flagged piece has the middle of its ring on it, in Sunlight, in Pattern and on the map" {
  set_time_limit(120s)
  (design, count) = each((thin_border, 8), (beginners_border, 12), (crescent(), 1))
  (tab, flagged) = (opened_on(design), Pattern(design).flagged())
  expect flagged.size == count
  owners = flagged.flat_map(piece => piece.faults.map(_ => piece))
  for view in ["Sunlight", "Pattern", "Templates"] {
    tab.click(view)
    expect tab.count(css("g.fault")) == owners.size
    for i, piece in owners {
      [x, y, _] =
        numbers_of(tab, nth("g.fault", i), ["transform"]) else panic("a ring has no place")
      expect is_on(piece.template(), at(x, y))
    }
  }
}

test "a picked piece has its ring on its glass, and none if it passes" {
  set_time_limit(120s)
  tab = opened_on(thin_border)
  tab.click("Cut list")
  tab.click("Piece 1")
  expect tab.count(css(".closeup g.fault")) == 1
  [x, y, _] = numbers_of(tab, ".closeup g.fault", ["transform"]) else panic("a ring has no place")
  expect shape_of(tab, ".closeup .glass").has(at(x, y))
  tab.click("Piece 5")
  expect tab.count(css(".closeup g.fault")) == 0
  expect tab.is_visible("It passes your curve and width limits.")
}

fn box_of(tab: BrowserTab, selector: Str) -> Bounds {
  box = tab.bounding_box(css(selector))
  Bounds { low: at(box.x, box.y), high: at(box.x + box.width, box.y + box.height) }
}

test "the rings are clear of the numbers, in Pattern and on the map" {
  set_time_limit(180s)
  tab = opened_on(beginners_border)
  for (view, picture) in [
    ("Pattern", ".cartoon"),
    ("Templates", `[aria-label="Sheet 1"] svg svg`),
  ] {
    tab.click(view)
    numbers = List.filled_by(13, i => box_of(tab, "{picture} > {nth("text", i)}"))
    for i in 0..12 {
      ring = box_of(tab, nth("g.fault", i))
      expect numbers.all(number => not number.meets(ring))
    }
  }
}

test "on its sheet, a sliver's ring is on it and clear of its number" {
  set_time_limit(180s)
  (design, count) = each((thin_border, 8), (beginners_border, 12))
  tab = opened_on(design)
  tab.click("Templates")
  var seen = 0
  for sheet in 0..tab.count(css(".sheet")) {
    on_sheet = nth(".sheet", sheet)
    for i in 0..tab.count(css("{on_sheet} .template:has(.fault)")) {
      template = "{on_sheet} {nth(".template:has(.fault)", i)}"
      [x, y] = numbers_of(tab, "{template} .fault", ["cx", "cy"]) else panic("a ring has no place")
      expect shape_of(tab, "{template} .glass").has(at(x, y))
      expect not box_of(tab, "{template} .fault").meets(box_of(tab, "{template} .number"))
      seen += 1
    }
  }

  expect seen == count
}

// A ring's line runs this far each side of its radius. It's clear of a number that it's right
// round.
fn is_clear_of(middle: Point, radius: F64, number: Bounds) -> Bool {
  offset = middle - number.low.halfway_to(number.high)
  (away, half) = (at(offset.x.abs(), offset.y.abs()), number.size() / 2.0)
  nearest = at(max(0.0, away.x - half.x), max(0.0, away.y - half.y)).length()
  nearest > 1.21 * radius or (away + half).length() < 0.79 * radius
}

// The ink of a bold digit is at most this wide and tall, for its font's size.
fn ink_of(number: Int, middle: Point, size: F64) -> Bounds {
  half = at(0.7 * F64("{number}".size), 0.8) * (size / 2.0)
  Bounds { low: middle - half, high: middle + half }
}

fn is_on(shape: Shape, point: Point) -> Bool { shape.has(point) or shape.clearance(point) < 0.02 }

fn expect_true_rings(tab: BrowserTab, picture: Str, pieces: [Piece]) {
  numbers = List.filled_by(tab.count(css("{picture} > text")), i => {
    [x, y, size] = numbers_of(tab, "{picture} > {nth("text", i)}", ["x", "y", "font-size"])
      else panic("a number has no place")
    ink_of(i + 1, at(x, y), size)
  })

  // The rings come in their faults' order. A few may be left out, but only to make way for numbers.
  owners = pieces.flat_map(piece => piece.faults.map(_ => piece.outline))
  count = tab.count(css("{picture} g.fault"))
  expect count == owners.size or (not numbers.is_empty() and 10 * count >= 8 * owners.size)
  var passed = 0
  for i in 0..count {
    [x, y, radius] = numbers_of(tab, "{picture} {nth("g.fault", i)}", ["transform"])
      else panic("a ring has no place")
    passed += 1
      + (owners[passed..].find_where(outline => is_on(outline, at(x, y))) else owners.size)
    expect passed <= owners.size
    expect numbers.all(number => is_clear_of(at(x, y), radius, number))
  }
}

fn expect_true_rings_on_sheets(tab: BrowserTab) {
  for sheet in 0..tab.count(css(".sheet")) {
    on_sheet = nth(".sheet", sheet)
    for i in 0..tab.count(css("{on_sheet} .template:has(.fault)")) {
      template = "{on_sheet} {nth(".template:has(.fault)", i)}"
      shape = shape_of(tab, "{template} .glass")
      [x, y, degrees] =
        numbers_of(tab, "{template} > g", ["transform"]) else panic("it has no place")
      size = numbers_of(tab, "{template} .number", ["font-size"])[0]
      number = ink_of(tab.texts(css("{template} .number"))[0].to_int() else 0, Point {}, size)
      for j in 0..tab.count(css("{template} .fault")) {
        [cx, cy, radius] = numbers_of(tab, "{template} {nth(".fault", j)}", ["cx", "cy", "r"])
          else panic("a ring has no place")
        expect shape.rings.is_empty() or is_on(shape, at(cx, cy))
        expect is_clear_of(at(cx - x, cy - y).rotated(-degrees.to_radians()), radius, number)
      }
    }
  }
}

test "whatever is flagged, each ring's middle is on its own piece, and its line is on no number" {
  set_time_limit(600s)
  seed = each(0, 1, 2, 8, 9, 10)
  crowded = drawn.from_seed(seed)
  strict = Design {
    ..crowded,
    frame: Frame { ..crowded.frame, width: 300, border: 15 * (seed % 2) },
    limits: Limits { skill: :beginner, allows_crosscuts: false },
  }

  design = scribbled_on(strict, seed).with_allowance(each(0, 12))
  (tab, pieces) = (opened_on(design), Pattern(design).pieces)
  expect pieces.any(piece => piece.is_flagged())
  expect_true_rings(tab, ".room", pieces)
  tab.click("Pattern")
  expect_true_rings(tab, ".cartoon", pieces)
  tab.click("Templates")
  expect_true_rings(tab, `[aria-label="Sheet 1"] svg svg`, pieces)
  expect_true_rings_on_sheets(tab)
}
