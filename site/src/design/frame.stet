// The window's outline and its border. The middle of the window is at (0, 0).
import json { Json }
import math { pi }
import ../geometry/arc { Arc, around, flatten, line }
import ../geometry/inset
import ../geometry/point { Bounds, Point, at }
import ../geometry/shape { Ring, Shape }
import ./glass { Glass }
import ./patch { Patch }

const border_tile_length = 110.0

pub table Outline | label: Str | has_own_height: Bool {
  round           | "Round"    | false
  oval            | "Oval"     | true
  arch            | "Arch"     | true
  gothic          | "Gothic"   | true
  fanlight        | "Fanlight" | false
  panel           | "Panel"    | true
  octagon         | "Octagon"  | true
}

pub Outline is Json

// These ranges leave room inside the widest border, whatever the outline.
pub type Width = Int where 250 <= it <= 900
pub type Tallness = Int where 80 <= it <= 200
pub type Border = Int where it == 0 or 15 <= it <= 40

// `width` and `border` are in millimeters, and `tallness` is a percentage of the width.
pub data Frame {
  outline: Outline = :round,
  width: Width = 450,
  tallness: Tallness = 140,
  border: Border = 25,
  ground: Glass = :sky,
  border_glass: Glass = :cobalt,
  border_accent: Glass = :teal,
}

pub Frame is Json

pub fn Frame.size(self) -> Point {
  width = F64(@width)
  match @outline {
    :round => at(width, width)
    :fanlight => at(width, width / 2.0)
    else => at(width, width * F64(@tallness) / 100.0)
  }
}

pub fn Frame.bounds(self) -> Bounds {
  half = @size() / 2.0
  Bounds { low: -half, high: half }
}

pub fn Frame.edge(self) -> List<Arc> { @outline.arcs(@size(), 0.0) }

// The line that's everywhere this far inside the edge. The border's inner side is only a smaller
// outline of the same kind, which strays from that on an oval, a fanlight or an octagon.
pub fn Frame.line_inside(self, depth: F64) -> Ring {
  inset.of(Shape { rings: [flatten(@edge())] }, depth).shape.rings[0]
}

// The outline of the part inside the border, where the flowers and rays show.
pub fn Frame.field(self) -> List<Arc> { @tile_sides().map(((_, inner)) => inner) }

pub fn Frame.border_tiles(self) -> List<Patch> {
  if @border == 0 { return [] }
  var tiles = List<Patch>()
  for i, (outer, inner) in @tile_sides() {
    tiles.push(Patch {
      outline: [outer, line(outer.to, inner.to), inner.reversed(), line(inner.from, outer.from)],
      glass: if i % 2 == 0 { @border_glass } else { @border_accent },
    })
  }

  tiles
}

// The outer and the inner side of each tile of the border.
fn Frame.tile_sides(self) -> List<(Arc, Arc)> {
  inner_sides = @outline.arcs(@size(), F64(@border))
  var sides = List<(Arc, Arc)>()
  for i, outer in @edge() {
    inner = inner_sides[i]
    tiles = (outer.length() / border_tile_length).round().to_int_clamped(1, 100)
    for tile in 0..tiles {
      (start, end) = (F64(tile) / F64(tiles), F64(tile + 1) / F64(tiles))
      inner_part = inner.part(opposite(outer, start, inner), opposite(outer, end, inner))
      sides.push((outer.part(start, end), inner_part))
    }
  }

  sides
}

// How far along the inner side a joint meets it. On a straight side the joints are square, apart
// from the miters at its ends.
fn opposite(outer: Arc, share: F64, inner: Arc) -> F64 {
  if outer.sweep != 0.0 or share == 0.0 or share == 1.0 { return share }
  span = inner.to - inner.from
  (outer.point_at(share) - inner.from).dot(span) / span.dot(span)
}

// The outline of a window of this size, or a line that runs `inset` inside it. The arcs go
// clockwise from the top, and their number doesn't depend on the size or the inset.
pub fn Outline.arcs(self, size: Point, inset: F64) -> List<Arc> {
  half = size / 2.0 - inset
  (top, bottom) = (at(0.0, -half.y), at(0.0, half.y))
  right_side: List<Arc> = match self {
    :round => [around(Point {}, half.x, -pi / 2.0, 0.0), around(Point {}, half.x, 0.0, pi / 2.0)]
    :oval => oval_side(half)
    :arch => arched_side(size, size.x / 2.0, inset)
    :gothic => arched_side(size, min(0.866 * size.x, 0.7 * size.y), inset)
    :fanlight => [leaving(top, at(1.0, 0.0), half), line(half, bottom)]
    :panel => lines_through([top, at(half.x, -half.y), half, bottom])
    :octagon => octagon_side(half)
  }

  right_side + right_side.reversed().map(arc => mirrored(arc))
}

// The arc that sets off from one point in some direction, and reaches another.
fn leaving(from: Point, heading: Point, to: Point) -> Arc {
  Arc { from, to, sweep: 2.0 * heading.turn_to(to - from) }
}

fn mirrored(arc: Arc) -> Arc {
  Arc { from: at(-arc.to.x, arc.to.y), to: at(-arc.from.x, arc.from.y), sweep: arc.sweep }
}

fn lines_through(corners: [Point]) -> List<Arc> {
  List.filled_by(corners.size - 1, i => line(corners[i], corners[i + 1]))
}

// A draftsman's oval, with two arcs to each quarter. They join smoothly at the center of the circle
// that fits the quarter's corner triangle.
fn oval_side(half: Point) -> List<Arc> {
  joint = half - (half.x + half.y - half.length()) / 2.0
  (upper_joint, widest) = (at(joint.x, -joint.y), at(half.x, 0.0))
  [
    leaving(at(0.0, -half.y), at(1.0, 0.0), upper_joint),
    leaving(widest, at(0.0, -1.0), upper_joint).reversed(),
    leaving(widest, at(0.0, 1.0), joint),
    leaving(at(0.0, half.y), at(1.0, 0.0), joint).reversed(),
  ]
}

// The arch springs from the upright, `rise` below the top. An inset line shares its center.
fn arched_side(size: Point, rise: F64, inset: F64) -> List<Arc> {
  half = size / 2.0 - inset
  radius = size.x / 4.0 + rise * rise / size.x - inset
  spring = at(half.x, rise - size.y / 2.0)
  apex = at(0.0, spring.y - (half.x * (2.0 * radius - half.x)).sqrt())
  [leaving(spring, at(0.0, -1.0), apex).reversed()] + lines_through([spring, half, at(0.0, half.y)])
}

fn octagon_side(half: Point) -> List<Arc> {
  cut = 0.586 * min(half.x, half.y)
  upper = [at(0.0, -half.y), at(half.x - cut, -half.y), at(half.x, cut - half.y)]
  lines_through(upper + upper.reversed().map(corner => at(corner.x, -corner.y)))
}
