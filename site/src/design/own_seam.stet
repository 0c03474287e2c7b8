// A seam of the maker's own, and how it follows its motif or the window.
import json { Json }
import ../geometry/cut { Course }
import ../geometry/point { Point, at, polar }
import ./frame { Frame }
import ./motif { Motif }
import ./sunburst { Fan }

// What a piece of glass is part of. A motif goes by its id. No glass is part of one that's `gone`.
pub type Surface = ground | border | motif(Int) | gone
pub Surface is Json

// Whole numbers are saved exactly, and these are fine enough to keep a spot on its corner.
pub type Millionths = Int where -1_000_000_000_000 <= it <= 1_000_000_000_000

// Where a seam's spot is, and how it goes from there, as its `Anchor` measures those. The direction
// is in radians. The radius is negative for a bend to the left, and 0 for none.
pub data Pose { x: Millionths, y: Millionths, direction: Millionths, radius: Millionths = 0 }
pub Pose is Json

// It follows the motif that's its `owner`, or else the window, and only ever cuts its `surface`.
pub data OwnSeam {
  id: Int = 0,
  owner: Int? = none,
  surface: Surface,
  pose: Pose,
  is_repeated: Bool = false,
}

pub OwnSeam is Json

// What a seam follows.
pub data Anchor { frame: Frame, motif: Motif? = none }

// The course from a seam's spot, some number of petals or rays further round.
pub fn Anchor.course(self, pose: Pose, repeat: Int = 0) -> Course {
  spot = at(fraction(pose.x), fraction(pose.y))
  motif =
    @motif else return pose.course(at(spot.x * @frame.size().x, spot.y * @frame.size().y), 0.0, 1.0)

  ruler = Ruler(motif, @frame)
  scale = ruler.scale_at(spot.length())
  turn = ruler.turn_at(spot.length() * scale) + motif.step() * F64(repeat)
  pose.course(motif.center(@frame) + spot.rotated(turn) * scale, turn, scale)
}

pub fn Anchor.pose(self, course: Course) -> Pose {
  motif = @motif else {
    shares = at(course.from.x / @frame.size().x, course.from.y / @frame.size().y)
    return Pose.of(course, shares, 0.0, 1.0)
  }

  (ruler, arm) = (Ruler(motif, @frame), course.from - motif.center(@frame))
  (scale, turn) = (ruler.scale_at(ruler.reading(arm.length())), ruler.turn_at(arm.length()))
  Pose.of(course, arm.rotated(-turn) / scale, turn, scale)
}

fn Pose.course(self, from: Point, turn: F64, scale: F64) -> Course {
  bend = if @radius == 0 { 0.0 } else { 1.0 / (fraction(@radius) * scale) }
  Course { from, heading: polar(1.0, fraction(@direction) + turn), bend }
}

fn Pose.of(course: Course, spot: Point, turn: F64, scale: F64) -> Pose {
  Pose {
    x: millionths(spot.x),
    y: millionths(spot.y),
    direction: millionths(course.heading.rotated(-turn).angle()),
    radius: if course.is_straight() { 0 } else { millionths(1.0 / (course.bend * scale)) },
  }
}

fn fraction(count: Millionths) -> F64 { F64(count) / 1e6 }

fn millionths(value: F64) -> Millionths {
  (value * 1e6).round().to_int_clamped(-1_000_000_000_000, 1_000_000_000_000)
}

// Measures out from a motif's middle. It reads 1 at the tips of a flower, or at the rim of a sun's
// disc. A sun's rays don't grow in step with its disc, so it reads 2 wherever those end.
type Ruler { to_one: F64, to_two: F64, angle: F64, fan: Fan? = none }

fn Ruler.new(motif: Motif, frame: Frame) -> Ruler {
  (radius, angle) = (motif.radius(frame), motif.angle())
  if motif.kind == :flower { return Ruler { to_one: radius, to_two: 2.0 * radius, angle } }
  fan = Fan(motif, frame)
  Ruler { to_one: radius, to_two: fan.radius, angle, fan }
}

fn Ruler.reading(self, distance: F64) -> F64 {
  if distance <= @to_one { return distance / @to_one }
  if distance >= @to_two { return 2.0 * distance / @to_two }
  1.0 + (distance - @to_one) / (@to_two - @to_one)
}

// The millimeters to each unit, from the middle out to this reading.
fn Ruler.scale_at(self, reading: F64) -> F64 {
  if reading <= 1.0 { return @to_one }
  if reading >= 2.0 { return @to_two / 2.0 }
  (@to_one + (reading - 1.0) * (@to_two - @to_one)) / reading
}

// The direction of the first petal or ray, this far out.
fn Ruler.turn_at(self, distance: F64) -> F64 {
  @angle + (@fan?.swing(min(distance, @to_two)) else 0.0)
}
