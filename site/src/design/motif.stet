// A flower or a sunburst, as the settings of its dials.
import json { Json }
import math { pi }
import ../geometry/point { Point, at }
import ./frame { Frame }
import ./glass { Glass }

pub type Kind = flower | sunburst
pub Kind is Json

pub type Percent = Int where 0 <= it <= 100
pub type Size = Int where 4 <= it <= 60
pub type Count = Int where 3 <= it <= 24
pub type Rows = Int where 1 <= it <= 3
pub type Turn = Int where -180 <= it <= 180
pub type Heart = Int where 0 <= it <= 50
pub type Reach = Int where 10 <= it <= 100
pub type Curl = Int where -100 <= it <= 100

// Places and sizes are percentages of the window, so that a design survives a change of frame.
pub data Motif {
  key id: Int = 0,
  kind: Kind,
  across: Percent = 50,
  down: Percent = 50,
  size: Size = 25,  // The radius of a flower, or of a sun's disc.
  count: Count = 8,
  rows: Rows = 1,
  turn: Turn = 0,          // In degrees.
  point: Percent = 0,      // How pointed the petals or the rays are.
  fullness: Percent = 85,  // A flower's petals are straight at 0.
  heart: Heart = 20,       // A percentage of the flower's radius.
  reach: Reach = 100,      // At 100, the rays reach the furthest corner of the window.
  curl: Curl = 0,
  glass: Glass = :rose,
  accent: Glass = :plum,
  center_glass: Glass = :gold,
}

pub Motif is Json

pub fn share(percent: Int) -> F64 { F64(percent) / 100.0 }

pub fn Motif.center(self, frame: Frame) -> Point {
  at((share(@across) - 0.5) * frame.size().x, (share(@down) - 0.5) * frame.size().y)
}

pub fn Motif.radius(self, frame: Frame) -> F64 { share(@size) * F64(frame.width) }

// The direction of the first petal or ray, which points straight up until the motif is turned.
pub fn Motif.angle(self) -> F64 { F64(@turn).to_radians() - pi / 2.0 }

// The angle from one petal or ray to the next.
pub fn Motif.step(self) -> F64 { 2.0 * pi / F64(@count) }

// A name that tells a motif from the others in a list, such as "Ruby flower".
pub fn Motif.name(self) -> Text { "{@glass.label} {@kind.name}" }
