import ../design/gallery { Example }
import ../fixtures/drawn { scribbled_on }
import ../geometry/point { Point, bounds_of }

test "a slanting piece is listed by its own length and width" {
  (example, number, length, width) = each(
    (Example.blossom, 41, 287, 83),
    (Example.blossom, 26, 256, 124),
    (Example.morning, 55, 83, 44),
  )
  entry = entries(Pattern(example.design()))[number - 1]
  expect (entry.length, entry.width) == (length, width)
}

// This turns the template by a tenth of a degree at a time, and measures it along and across.
fn expect_true_size(entry: Entry, corners: [Point]) {
  sizes = List.filled_by(1800, tenths => {
    angle = (F64(tenths) / 10.0).to_radians()
    (cos, sin) = (angle.cos(), angle.sin())
    bounds_of(corners.map(corner => corner * cos + corner.right() * sin)).size()
  })

  // The best angle may fall between two of those.
  (length, width) = (F64(entry.length), F64(entry.width))
  leeway = 0.501 + (length + width) * 0.05.to_radians()
  expect sizes.all(size => size.y > width - 0.501)
  expect sizes.any(size => size.y < width + leeway and size.x.is_near(length, leeway))
}

test "each template fits in a rectangle of its listed size, and in no narrower one" {
  set_time_limit(600s)
  design = each(
    Example.all.map(example => example.design())
      + [0, 1, 2].map(seed => scribbled_on(drawn.from_seed(seed), seed))
      + [drawn.from_seed(193)]
  )
  pattern = Pattern(design.with_allowance(each(0, 12)))
  for i, entry in entries(pattern) {
    expect_true_size(entry, pattern.pieces[i].remains.to_draw().points())
  }
}
