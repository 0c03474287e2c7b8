import ../fixtures/shapes { polygon }

test "a label goes in the roomy part of an L" {
  elbow = polygon([(0, 0), (99, 0), (99, 40), (9, 40), (9, 99), (0, 99)])
  expect elbow.has(of(elbow, 2.0)) and elbow.clearance(of(elbow, 2.0)) > 19.0
}

test "a label isn't drawn into a long thin tail" {
  tadpole = polygon([(0, 0), (600, 0), (600, 1), (20, 1), (20, 20), (0, 20)])
  expect tadpole.clearance(of(tadpole, 2.0)) > 9.0
}
