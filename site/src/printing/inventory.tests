import ../design/gallery { Example }

test "a slanting piece is listed by its own length and width" {
  (example, number, length, width) = each(
    (Example.blossom, 41, 287, 83),
    (Example.blossom, 26, 256, 124),
    (Example.morning, 55, 83, 44),
  )
  entry = entries(Pattern(example.design()))[number - 1]
  expect (entry.length, entry.width) == (length, width)
}
