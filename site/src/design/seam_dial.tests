import ../fixtures/windows { course_in, square }

fn readings(course: Course) -> List<Text> {
  SeamDial.all.map(dial => dial.reading(course, square.frame))
}

test "the dials read from the top left, and the bend goes either way down to 10 mm" {
  course = course_in(square, (100.0, 219.4), -90.0)
  expect readings(course) == ["100 mm", "219.4 mm", "-90°", "Straight"]
  bends = [-9999, -1901, 0, 1, 1990, 9999].map(
    wanted => readings(SeamDial.bend.turned(course, square.frame, wanted))[3]
  )
  expect bends
    == ["10 mm left", "100 mm left", "Straight", "2000 mm right", "11 mm right", "10 mm right"]
}

test "a dial goes where it's turned, moves no other, and comes back exactly" (
  dial: SeamDial,
  wanted: u8,
) {
  course = course_in(square, (each(100.0, 200.5, 33.49), 219.4), 14.6, bend: 0.01)
  turned = dial.turned(course, square.frame, wanted % 180)
  for other in SeamDial.all {
    expected = if other == dial { Int(wanted % 180) } else { other.setting(course, square.frame) }
    expect other.setting(turned, square.frame) == expected
  }

  back = dial.turned(turned, square.frame, dial.setting(course, square.frame))
  expect back.from.distance(course.from) < 1e-9 and back.heading.distance(course.heading) < 1e-9
  expect back.bend == course.bend
}
