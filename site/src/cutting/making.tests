import ../design/gallery { Example }
import ../design/motif { Motif }
import ../fixtures/drawn as designs { scribbled_on }
import ../fixtures/measures { expect_seams_to_part, figures, sides_of }
import ../fixtures/windows {
  Place, at_skill, course_in, heading_of, point_in, small_sun, square, sun_near_border,
  twelve_petals,
}
import ../geometry/arc { flatten }
import ../geometry/cut { Site }
import ../geometry/point { at, polar }
import ../geometry/shape { area_of, encloses, length_of }
import ./regions
import ./slivers

fn board_of(design: Design) -> Laying {
  board_for(design, Pattern(design)) else panic("the pattern is of this design")
}

fn with_drawn(design: Design, course: Course) -> Design {
  seam = drawn(design, board_of(design), course) else panic("it's outside the window")
  design.with_seams([seam]) else panic("there's no room")
}

fn repeated(design: Design) -> Design {
  Design { ..design, seams: design.seams.map(seam => OwnSeam { ..seam, is_repeated: true }) }
}

test "a spot snaps to a corner, or else to a line, and otherwise stays where it is" {
  board = board_of(with_drawn(square, course_in(square, (100.0, 100.0), 90.0)))
  (point, expected) = each(
    (at(-196.0, -197.0), at(-200.0, -200.0)),
    (at(197.0, -97.0), at(200.0, -100.0)),
    (at(50.0, -103.0), at(50.0, -100.0)),
    (at(-100.0, -203.0), at(-100.0, -200.0)),
    (at(-100.0, -192.0), at(-100.0, -192.0)),
  )
  expect snapped(board, point, 4.0).distance(expected) < 0.001
}

test "a seam belongs to the frontmost motif that it touches, and cuts what it's drawn on" {
  disc = Motif { id: 5, kind: :sunburst, across: 25, size: 5, reach: 10 }
  flower = Motif { id: 2, kind: :flower, across: 75, size: 15, point: 60 }
  design = Design { ..square, motifs: [disc, flower] }
  (place, direction, owner, surface) = each(
    ((200.0, 30.0), 90.0, -1, Surface.ground),
    ((100.0, 30.0), 0.0, 5, Surface.ground),
    ((200.0, 200.0), each(90.0, -90.0), 2, Surface.ground),
    ((100.0, 205.0), 90.0, 5, Surface.motif(5)),
    ((300.0, 140.0), 0.0, 2, Surface.ground),
    ((300.0, 140.0), 180.0, 2, Surface.motif(2)),
  )
  course = course_in(design, place, direction)
  seam = drawn(design, board_of(design), course) else panic("it's inside the window")
  expect (seam.owner else -1, seam.surface) == (owner, surface)
}

test "a hidden motif isn't touched, and there's nothing to draw on outside the window" {
  sun = Motif { id: 1, kind: :sunburst, across: 0, size: 5 }
  design = Design { ..square, motifs: [Motif { id: 0, kind: :flower }, sun] }
  expect drawn(design, board_of(design), course_in(design, (200.0, 170.0), 0.0))?.owner == 1
  outside = course_in(twelve_petals, (5.0, 5.0), 135.0)
  expect drawn(twelve_petals, board_of(twelve_petals), outside) is none
}

test "a new seam stops at one that the pattern hasn't caught up with, but needs the right window" {
  level = with_drawn(twelve_petals, course_in(twelve_petals, (200.0, 60.0), 90.0))
  board = board_for(level, Pattern(twelve_petals)) else panic("it's the same window")
  upright = course_in(level, (200.0, 40.0), 0.0)
  expect drawn(level, board, upright) is some(seam) and seam.owner is none
  expect board_for(square, Pattern(twelve_petals)) is none
}

test "seams from between a beginner's petals aren't enough, so the page adds its own" {
  design = at_skill(twelve_petals, :beginner)
  from = snapped(board_of(design), polar(80.0, (-75.0).to_radians()), 4.0)
  spoked = repeated(with_drawn(design, Course { from, heading: heading_of(15.0) }))
  expect figures(spoked) == "49 pieces, 0 flagged, 12 mine, 12 added, 5.75 m"
  expect (F64(Pattern(spoked).seam_length()) / 1000.0).to_fixed(2) == "0.35"
}

fn from_press(design: Design, board: Laying, place: Place, direction: Int) -> Course {
  Course { from: snapped(board, point_in(design, place), 4.0), heading: heading_of(F64(direction)) }
}

// How her seam would be laid, without the page's search for its own. An idle one has no path.
fn path_once_drawn(design: Design, board: Laying, course: Course) -> List<Point> {
  seam = drawn(design, board, course) else return []
  strokes = (Design { ..design, seams: [seam] }).strokes()
  (copy board).after(strokes, []).lays[0].path() else []
}

test "a seam from any press near the corner of Compass's border crosses the ray" {
  set_time_limit(120s)
  compass = Example.compass.design()
  board = board_of(compass)
  (direction, length, lead) = each((90, 114.0, "7.48"), (120, 166.0, "7.51"))
  for across in 22..=28 {
    for down in 326..=332 {
      course = from_press(compass, board, (F64(across), F64(down)), direction)
      expect length_of(path_once_drawn(compass, board, course)).round() == length
    }
  }

  expect figures(with_drawn(compass, from_press(compass, board, (25.0, 329.0), direction)))
    == "50 pieces, 0 flagged, 1 mine, 8 added, {lead} m"
}

test "one from where a ray's side meets a petal in Morning garden crosses the petal" {
  garden = Example.morning.design()
  board = board_of(garden)
  (direction, length) = each((135, 17.0), (160, 33.0))
  path = path_once_drawn(garden, board, from_press(garden, board, (378.0, 438.0), direction))
  expect length_of(path).is_near(length, 1.0)
  expect Pattern(garden).piece(39)?.outline.has(path[0].halfway_to(path[1])) == true
}

test "turned back into the ray, that seam heads away from the petal, and hasn't left it" {
  garden = Example.morning.design()
  course = from_press(garden, board_of(garden), (378.0, 438.0), 135)
  design = with_drawn(garden, course)
  anchor = design.anchor_of(design.seams[0]) else panic("its motif is there")
  turned = OwnSeam { ..design.seams[0], pose: anchor.pose(course.reversed()) }
  expect Pattern(Design { ..design, seams: [turned] }).lays[0].fate == :idle(:heads_away)
}

test "from each inner corner of Compass's border, a seam is as long as its mirror image" {
  set_time_limit(300s)
  compass = Example.compass.design()
  board = board_of(compass)
  (x, y) = each((25.0, 151.0), (25.0, 329.0), (151.0, 25.0), (151.0, 455.0))
  for direction in 0..360 {
    [one, across, down] = [
      ((x, y), direction),
      ((480.0 - x, y), -direction),
      ((x, 480.0 - y), 180 - direction),
    ].map(((spot, aim)) => {
      length_of(path_once_drawn(compass, board, from_press(compass, board, spot, aim)))
    }) else panic("there are three")

    expect one.is_near(across, 1.0) and one.is_near(down, 1.0)
  }
}

test "a seam that runs well into its glass isn't moved, though it only takes off a sliver" {
  // The second makes another corner, 1.5 mm from the window's own.
  var design = copy square
  for (across, down, direction) in [(100.0, 80.0, 90.0), (1.5, 0.0, 135.0), (0.0, 0.0, 179.0)] {
    design = with_drawn(design, course_in(design, (across, down), direction))
  }

  expect Pattern(design).own_paths()[2][0].distance(at(-200.0, -200.0)) < 0.1
}

// Wherever a line from a corner is in open glass from 3 to 8 mm along, a seam that's drawn there
// crosses that glass. Or else it has parted a neck on the way, with a real piece on each side.
fn expect_corners_to_lead_across(design: Design) {
  board = Laying(slivers.absorb(regions.of(design), design.limits).kept)
  var corners = board.ends.map(end => end.from).sorted_by(corner => (corner.x, corner.y))
  corners.dedup()
  for i, from in corners {
    near = board.areas.filter(area => area.bounds.grown(8.0).has(from)).map(area => area.outline)
    for degrees in i % 40..360 by 40 {
      course = Course { from, heading: polar(1.0, F64(degrees).to_radians()) }
      ahead = List.filled_by(6, step => course.after(3.0 + F64(step)).from)
      is_open = near.any(
        outline => ahead.all(point => outline.has(point) and outline.clearance(point) > 1.0)
      )
      if not is_open or distance_to(path_once_drawn(design, board, course), ahead[5]) <= 2.0 {
        continue
      }

      expect board.cut_by(course) is some(found)
        and found.cut.parts(board.areas[found.index].outline).all(part => part.area() > 20.0)
    }
  }
}

test "a seam from any corner crosses the glass that it heads into" {
  set_time_limit(600s)
  expect_corners_to_lead_across(
    each(Example.all.map(example => example.design()) + [1, 2, 9, 10].map(designs.from_seed))
  )
}

test "any of a sun's seams can be kept, and then repeated" {
  expect figures(sun_near_border) == "31 pieces, 0 flagged, 0 mine, 6 added, 6.19 m"
  one = sun_near_border.with_seams(kept(Pattern(sun_near_border), each(0..6)))
    else panic("there's room")
  expect figures(one) == "31 pieces, 0 flagged, 1 mine, 5 added, 6.19 m"
  expect figures(repeated(one)) == "37 pieces, 0 flagged, 12 mine, 0 added, 6.28 m"
}

test "a seam that only opens a ring stays laid once it's kept, though the next cures nothing" {
  flower = Motif { kind: :flower, count: 8, point: 30, heart: 25 }
  design = at_skill(Design { motifs: [flower] }, :beginner, allows_crosscuts: false)
  before = Pattern(design)
  after = Pattern(design.with_seams(kept(before, 0)) else panic("there's room"))
  expect before.mends[0].role == :help and after.own_paths().size == 1
  expect (after.pieces.size, after.mends.size) == (before.pieces.size, before.mends.size - 1)
}

test "a seam brings those that it ends on or carries on, but not one that only shares its corner" {
  first = straight(at(0.0, 0.0), at(100.0, 0.0))
  (from, to, expected) = each(
    (at(50.0, 50.0), at(50.0, 0.0), true),
    (at(50.0, 0.0), at(50.0, 50.0), true),
    (at(100.0, 0.0), at(150.0, 0.0), true),
    (at(0.0, 0.0), at(0.0, 50.0), false),
    (at(100.0, 50.0), at(100.0, 0.0), false),
    (at(50.0, 50.0), at(50.0, 1.0), false),
  )
  expect rests_on(straight(from, to), first) == expected
}

fn straight(from: Point, to: Point) -> Cut {
  [start, end] = [from, to].map(point => Site { ring: 0, edge: 0, point }) else panic("two ends")
  Cut { start, end, path: [from, to], onward: Course { from: to, heading: (to - from).unit() } }
}

// How far either path strays from the other.
fn apart(a: [Point], b: [Point]) -> F64 {
  (a.map(point => distance_to(b, point)) + b.map(point => distance_to(a, point))).max() else 0.0
}

// This goes as far as laying them, and leaves out the page's search for its own.
fn stray_once_kept(pattern: Pattern, place: Int, rival: Cut?) -> F64 {
  design = pattern.design.with_seams(kept(pattern, place, rival)) else panic("there's room")
  lays = pattern.bare.after(design.strokes(), []).lays
  if lays.any(lay => lay.path() is none) { return F64.infinity() }
  apart(lays.last()?.path() else [], (rival else pattern.mends[place].seam().cut).path)
}

fn expect_to_stay(pattern: Pattern) {
  for place, mend in pattern.mends {
    expect stray_once_kept(pattern, place, none) < 0.1
    for rival in mend.rivals().found {
      expect stray_once_kept(pattern, place, rival.seam.cut) < 0.1
    }
  }
}

test "every seam of an example, and every rival, is within 0.1 mm of where it was once it's kept" {
  set_time_limit(300s)
  expect_to_stay(Pattern(each(Example.all).design()))
}

test "in Morning garden, none of them then ends up idle, though some are under a millimeter long" {
  set_time_limit(300s)
  pattern = Pattern(Example.morning.design())
  place = each(0..16)
  for rival in [none] + pattern.mends[place].rivals().found.map(other => some(other.seam.cut)) {
    design = pattern.design.with_seams(kept(pattern, place, rival)) else panic("there's room")
    expect Pattern(design).idlers().is_empty()
  }
}

test "the seams of a crowded design stay where they were too" {
  set_time_limit(300s)

  // Once, no edge was found ahead of a seam in each of these.
  pattern = Pattern(designs.from_seed(each(27, 1002, 1038)))
  for place in 0..pattern.mends.size { expect stray_once_kept(pattern, place, none) < 0.1 }
}

// This takes nothing from the code that lays a seam, but measures what comes out.
fn expect_her_seams_to_hold(design: Design) {
  (pattern, bare) = (Pattern(design), Pattern(Design { ..design, seams: [] }).bare.areas)
  outlines = pattern.pieces.map(piece => piece.outline)
  expect_seams_to_part(pattern)
  for i, lay in pattern.lays {
    (path, course) = (lay.path() else continue, lay.stroke.course)
    for (right, left) in sides_of(path, outlines) { expect right != left }

    // It ends on the design's lines or her earlier seams, and keeps to one piece of its surface.
    earlier = pattern.lays[..i].filter_map(other => other.path())
    for end in [path[0], path[path.size - 1]] {
      expect bare.any(area => area.outline.clearance(end) < 0.1)
        or earlier.any(other => distance_to(other, end) < 0.1)
    }

    expect bare.any(
      area => area.surface == lay.stroke.surface
        and path.all(point => area.outline.has(point) or area.outline.clearance(point) < 0.1)
    )

    // It keeps to its circle, and to its spot but for a shallow start.
    expect distance_to(path, course.from) < 5.0
    for point in path {
      arm = point - course.from
      expect (course.heading.cross(arm) - course.bend * arm.dot(arm) / 2.0).abs() < 0.35
    }
  }

  (window, size) = (flatten(design.frame.edge()), design.frame.size())
  expect outlines.sum(outline => outline.area()).is_near(area_of(window), area_of(window) / 1000.0)
  for i in 0..300 {
    spot = at(
      ((F64(i) * 0.618034).floor_mod(1.0) - 0.5) * size.x,
      ((F64(i) + 0.42) / 300.0 - 0.5) * size.y,
    )
    expect outlines.count(outline => outline.has(spot)) == Int(encloses(window, spot))
      or outlines.any(outline => outline.clearance(spot) < 0.1)
  }

  for piece in pattern.pieces { expect piece.outline.has(piece.middle) }
}

test "whatever she draws, each seam parts its own glass or is idle, and the window is covered once" {
  set_time_limit(600s)
  seed = each(0..12)
  crowded = designs.from_seed(seed)
  design = Design { ..crowded, motifs: crowded.motifs[..min(seed % 4, crowded.motifs.size)].list() }
  scribbled = scribbled_on(design, seed)
  expect Pattern(scribbled).own_paths().size >= 3
  expect_her_seams_to_hold(scribbled)
}

test "so it is with any seams that a link could hold" (seams: [OwnSeam; 3]) {
  set_time_limit(300s)
  sun = Motif { ..small_sun, reach: 100, curl: 40 }
  expect_her_seams_to_hold((Design { motifs: [sun], seams: seams.list() }).renumbered())
}
