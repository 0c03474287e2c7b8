import ../design/cases { at_skill, course_at, small_sun, square, twelve_petals }
import ../design/drawn as designs
import ../design/gallery { Example }
import ../design/motif { Motif }
import ../geometry/point { polar }
import ./laying { figures }

fn board_of(design: Design) -> Laying {
  board_for(design, Pattern(design)) else panic("the pattern is of this design")
}

fn with_drawn(design: Design, course: Course) -> Design {
  seam = drawn(design, board_of(design), course) else panic("it's outside the window")
  design.with_seams([seam]) else panic("there's no room")
}

fn repeated(design: Design) -> Design {
  Design { ..design, seams: design.seams.map(seam => OwnSeam { ..seam, is_repeated: true }) }
}

test "a spot snaps to a corner, or else to a line, and otherwise stays where it is" {
  board = board_of(with_drawn(square, course_at(100.0, 100.0, 90.0)))
  (point, expected) = each(
    (at(-196.0, -197.0), at(-200.0, -200.0)),
    (at(197.0, -97.0), at(200.0, -100.0)),
    (at(50.0, -103.0), at(50.0, -100.0)),
    (at(-100.0, -203.0), at(-100.0, -200.0)),
    (at(-100.0, -192.0), at(-100.0, -192.0)),
  )
  expect snapped(board, point, 4.0).distance(expected) < 0.001
}

test "a seam belongs to the frontmost motif that it touches, and cuts what it's drawn on" {
  disc = Motif { id: 5, kind: :sunburst, across: 25, size: 5, reach: 10 }
  flower = Motif { id: 2, kind: :flower, across: 75, size: 15, point: 60 }
  design = Design { ..square, motifs: [disc, flower] }
  (course, owner, surface) = each(
    (course_at(200.0, 30.0, 90.0), -1, Surface.ground),
    (course_at(100.0, 30.0, 0.0), 5, Surface.ground),
    (course_at(200.0, 200.0, each(90.0, -90.0)), 2, Surface.ground),
    (course_at(100.0, 205.0, 90.0), 5, Surface.motif(5)),
    (course_at(300.0, 140.0, 0.0), 2, Surface.ground),
    (course_at(300.0, 140.0, 180.0), 2, Surface.motif(2)),
  )
  seam = drawn(design, board_of(design), course) else panic("it's inside the window")
  expect (seam.owner else -1, seam.surface) == (owner, surface)
}

test "a hidden motif isn't touched, and there's nothing to draw on outside the window" {
  sun = Motif { id: 1, kind: :sunburst, across: 0, size: 5 }
  design = Design { ..square, motifs: [Motif { id: 0, kind: :flower }, sun] }
  expect drawn(design, board_of(design), course_at(200.0, 170.0, 0.0))?.owner == 1
  expect drawn(twelve_petals, board_of(twelve_petals), course_at(5.0, 5.0, 135.0)) is none
}

test "a new seam stops at one that the pattern hasn't caught up with, but needs the right window" {
  level = with_drawn(twelve_petals, course_at(200.0, 60.0, 90.0))
  board = board_for(level, Pattern(twelve_petals)) else panic("it's the same window")
  expect drawn(level, board, course_at(200.0, 40.0, 0.0)) is some(seam) and seam.owner is none
  expect board_for(square, Pattern(twelve_petals)) is none
}

test "seams from between a beginner's petals aren't enough, so the page adds its own" {
  design = at_skill(twelve_petals, :beginner)
  from = snapped(board_of(design), polar(80.0, (-75.0).to_radians()), 4.0)
  spoked = repeated(with_drawn(design, Course { ..course_at(0.0, 0.0, 15.0), from }))
  expect figures(spoked) == "49 pieces, 0 flagged, 12 mine, 12 added, 5.75 m"
  expect (F64(Pattern(spoked).seam_length()) / 1000.0).to_fixed(2) == "0.35"
}

test "any of a small sun's seams can be kept, and then repeated" {
  expect figures(small_sun) == "31 pieces, 0 flagged, 0 mine, 6 added, 6.19 m"
  one = small_sun.with_seams(kept(Pattern(small_sun), each(0..6))) else panic("there's room")
  expect figures(one) == "31 pieces, 0 flagged, 1 mine, 5 added, 6.19 m"
  expect figures(repeated(one)) == "37 pieces, 0 flagged, 12 mine, 0 added, 6.28 m"
}

// How far either path strays from the other.
fn apart(a: [Point], b: [Point]) -> F64 {
  (a.map(point => distance_to(b, point)) + b.map(point => distance_to(a, point))).max() else 0.0
}

// This goes as far as laying them, and leaves out the page's search for its own.
fn stray_once_kept(pattern: Pattern, place: Int, rival: Cut?) -> F64 {
  design = pattern.design.with_seams(kept(pattern, place, rival)) else panic("there's room")
  lays = pattern.bare.after(design.strokes(), []).lays
  if lays.any(lay => lay.path() is none) { return F64.infinity() }
  apart(lays.last()?.path() else [], (rival else pattern.mends[place].seam().cut).path)
}

fn expect_to_stay(pattern: Pattern) {
  for place, mend in pattern.mends {
    expect stray_once_kept(pattern, place, none) < 0.1
    for rival in mend.rivals().splits {
      expect stray_once_kept(pattern, place, rival.seam.cut) < 0.1
    }
  }
}

test "every seam of an example, and every rival, is within 0.1 mm of where it was once it's kept" {
  set_time_limit(300s)
  expect_to_stay(Pattern(each(Example.all).design()))
}

test "in Morning garden, none of them then ends up idle, though some are under a millimeter long" {
  set_time_limit(300s)
  pattern = Pattern(Example.morning.design())
  place = each(0..16)
  for rival in [none] + pattern.mends[place].rivals().splits.map(split => some(split.seam.cut)) {
    design = pattern.design.with_seams(kept(pattern, place, rival)) else panic("there's room")
    expect Pattern(design).idlers().is_empty()
  }
}

test "the seams of a crowded design stay where they were too" {
  set_time_limit(300s)

  // Once, no edge was found ahead of a seam in each of these.
  pattern = Pattern(designs.from_seed(each(27, 1002, 1038)))
  for place in 0..pattern.mends.size { expect stray_once_kept(pattern, place, none) < 0.1 }
}
