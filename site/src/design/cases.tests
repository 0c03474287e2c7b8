// The windows that several files' tests start from.
import ../geometry/cut { Course }
import ../geometry/point { at, polar }
import ./design { Design }
import ./frame { Frame }
import ./limits { Limits, Skill }
import ./motif { Motif }

pub const square = Design { frame: Frame { outline: :panel, width: 400, tallness: 100, border: 0 } }

pub const twelve_petals = Design {
  frame: Frame { width: 400 },
  motifs: [Motif { kind: :flower, count: 12, point: 30, fullness: 70, heart: 25 }],
}

pub const small_sun = Design {
  motifs: [Motif { kind: :sunburst, size: 10, count: 12, reach: 48 }],
  limits: Limits { skill: :beginner },
}

// As Add flower leaves it, in the middle of the window.
pub const new_flower = Motif { id: 1, kind: :flower, size: 20, count: 6, point: 55, heart: 25 }

pub const straight_petals = Motif { ..new_flower, size: 22, count: 4, point: 0, fullness: 0 }
pub const four_points = Design { motifs: [straight_petals] }

pub const rows_of_three_points = Design {
  frame: Frame { width: 600, border: 40 },
  motifs: [Motif { ..straight_petals, size: 36, count: 3, rows: 3 }],
}

pub fn at_skill(design: Design, skill: Skill, allows_crosscuts: Bool = true) -> Design {
  Design { ..design, limits: Limits { skill, allows_crosscuts } }
}

// In a window of 400 by 400 mm, from its top left. The direction is in degrees from straight up.
pub fn course_at(across: F64, down: F64, direction: F64, bend: F64 = 0.0) -> Course {
  Course {
    from: at(across - 200.0, down - 200.0),
    heading: polar(1.0, (direction - 90.0).to_radians()),
    bend,
  }
}
