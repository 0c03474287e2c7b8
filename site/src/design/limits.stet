// What the maker can cut, and how she'll join it.
import json { Json }

// - `min_width`: no waist is narrower, and a circle this wide fits in every piece.
// - `min_radius` and `max_corner`: a stretch of edge may turn inward as much as a curve of that
//   radius would, and by that many degrees more.
// - `max_bay`: however gently it does so, no stretch may turn inward by more degrees than this.
pub table Skill | label: Str  | min_width: Int | min_radius: Int | max_corner: Int | max_bay: Int {
  beginner      | "Beginner"  | 10             | 25              | 20              | 70
  practiced     | "Practiced" | 7              | 15              | 25              | 110
  expert        | "Expert"    | 4              | 8               | 30              | 160
}

pub Skill is Json

// How many millimeters a point may run on, beyond where its piece is wide enough.
pub const max_taper = 30.0

// `gap` is the room that the lead takes between two pieces, and `face` is how wide it looks.
pub table Lead | label: Str    | gap: F64 | face: F64 {
  foil         | "Copper foil" | 0.8      | 2.5
  narrow       | "Narrow came" | 1.5      | 4.0
  wide         | "Wide came"   | 2.0      | 6.0
}

pub Lead is Json

// How many millimeters the glass stops short of the window's edge. At 0, it's half the lead's gap.
pub const max_edge_allowance = 12
pub type EdgeAllowance = Int where 0 <= it <= max_edge_allowance

pub data Limits {
  skill: Skill = :practiced,
  lead: Lead = :narrow,
  allows_crosscuts: Bool = true,
  edge_allowance: EdgeAllowance = 0,
}

pub Limits is Json
