// The window's outline and its border. The middle of the window is at (0, 0).
import json { Json }
import math { pi }
import ../geometry/arc { Arc, around, line }
import ../geometry/point { Point, at }
import ./glass { Glass }
import ./patch { Patch }

const border_tile_length = 110.0

pub table Outline | label: Str | has_own_height: Bool {
  round           | "Round"    | false
  oval            | "Oval"     | true
  arch            | "Arch"     | true
  gothic          | "Gothic"   | true
  fanlight        | "Fanlight" | false
  panel           | "Panel"    | true
  octagon         | "Octagon"  | true
}

pub Outline is Json

// These ranges leave room inside the widest border, whatever the outline.
pub type Width = Int where 250 <= it <= 900
pub type Tallness = Int where 80 <= it <= 200
pub type Border = Int where it == 0 or 15 <= it <= 40

// `width` and `border` are in millimeters, and `tallness` is a percentage of the width.
pub data Frame {
  outline: Outline = :round,
  width: Width = 450,
  tallness: Tallness = 140,
  border: Border = 25,
  ground: Glass = :sky,
  border_glass: Glass = :cobalt,
  border_accent: Glass = :teal,
}

pub Frame is Json

pub fn Frame.size(self) -> Point {
  width = F64(@width)
  match @outline {
    :round => at(width, width)
    :fanlight => at(width, width / 2.0)
    else => at(width, width * F64(@tallness) / 100.0)
  }
}

pub fn Frame.edge(self) -> List<Arc> { @outline.arcs(@size()) }

// The outline of the part inside the border, where the flowers and rays show.
pub fn Frame.field(self) -> List<Arc> { @tile_sides(@size() - 2.0 * F64(@border)) }

pub fn Frame.border_tiles(self) -> List<Patch> {
  if @border == 0 { return [] }
  (outer, inner) = (@tile_sides(@size()), @field())
  List.filled_by(outer.size, i => Patch {
    outline: [
      outer[i],
      line(outer[i].to, inner[i].to),
      inner[i].reversed(),
      line(inner[i].from, outer[i].from),
    ],
    glass: if i % 2 == 0 { @border_glass } else { @border_accent },
  })
}

// The outline at some size, in one arc for each tile of the border.
fn Frame.tile_sides(self, size: Point) -> List<Arc> {
  edge = @edge()
  var sides = List<Arc>()
  for i, side in @outline.arcs(size) {
    tiles = (edge[i].length() / border_tile_length).round().to_int_clamped(1, 100)
    for tile in 0..tiles {
      sides.push(side.part(F64(tile) / F64(tiles), F64(tile + 1) / F64(tiles)))
    }
  }

  sides
}

// The arcs run clockwise. An outline has the same number of them at any size.
pub fn Outline.arcs(self, size: Point) -> List<Arc> {
  half = size / 2.0
  right_side: List<Arc> = match self {
    :round => [around(Point {}, half.x, -pi / 2.0, 0.0), around(Point {}, half.x, 0.0, pi / 2.0)]
    :oval => oval_side(half)
    :arch => arched_side(half, half.x)
    :gothic => arched_side(half, min(0.866 * size.x, 0.7 * size.y))
    :fanlight => [leaving(at(0.0, -half.y), at(1.0, 0.0), half)]
    :panel => [line(at(half.x, -half.y), half)]
    :octagon => octagon_side(half)
  }

  closed(right_side + right_side.reversed().map(arc => mirrored(arc)))
}

// The arc that sets off from one point in some direction, and reaches another.
fn leaving(from: Point, heading: Point, to: Point) -> Arc {
  Arc { from, to, sweep: 2.0 * heading.turn_to(to - from) }
}

fn mirrored(arc: Arc) -> Arc {
  Arc { from: at(-arc.to.x, arc.to.y), to: at(-arc.from.x, arc.from.y), sweep: arc.sweep }
}

// Fills each gap between the arcs with a straight line, such as a sill.
fn closed(arcs: [Arc]) -> List<Arc> {
  var outline = List<Arc>()
  for i, arc in arcs {
    outline.push(arc)
    next = arcs[(i + 1) % arcs.size].from
    if arc.to.distance(next) > 1e-6 { outline.push(line(arc.to, next)) }
  }

  outline
}

// A draftsman's oval, with two arcs to each quarter. They join smoothly at the center of the circle
// that fits the quarter's corner triangle.
fn oval_side(half: Point) -> List<Arc> {
  joint = half - (half.x + half.y - half.length()) / 2.0
  (upper_joint, widest) = (at(joint.x, -joint.y), at(half.x, 0.0))
  [
    leaving(at(0.0, -half.y), at(1.0, 0.0), upper_joint),
    leaving(widest, at(0.0, -1.0), upper_joint).reversed(),
    leaving(widest, at(0.0, 1.0), joint),
    leaving(at(0.0, half.y), at(1.0, 0.0), joint).reversed(),
  ]
}

fn arched_side(half: Point, rise: F64) -> List<Arc> {
  spring = at(half.x, rise - half.y)
  [leaving(spring, at(0.0, -1.0), at(0.0, -half.y)).reversed(), line(spring, half)]
}

fn octagon_side(half: Point) -> List<Arc> {
  cut = 0.586 * min(half.x, half.y)
  (upper, lower) = (at(half.x, cut - half.y), at(half.x, half.y - cut))
  [
    line(at(half.x - cut, -half.y), upper),
    line(upper, lower),
    line(lower, at(half.x - cut, half.y)),
  ]
}
