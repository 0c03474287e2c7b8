// The windows that the tests of the maker's own seams start from.
import ../geometry/cut { Course }
import ../geometry/point { at, polar }
import ./design { Design }
import ./frame { Frame }
import ./limits { Limits, Skill }
import ./motif { Motif }

pub const square = Design { frame: Frame { outline: :panel, width: 400, tallness: 100, border: 0 } }

pub const twelve_petals = Design {
  frame: Frame { width: 400 },
  motifs: [Motif { kind: :flower, count: 12, point: 30, fullness: 70, heart: 25 }],
}

pub const small_sun = Design {
  motifs: [Motif { kind: :sunburst, size: 10, count: 12, reach: 48 }],
  limits: Limits { skill: :beginner },
}

pub fn at_skill(design: Design, skill: Skill, allows_crosscuts: Bool = true) -> Design {
  Design { ..design, limits: Limits { skill, allows_crosscuts } }
}

// In a window of 400 by 400 mm, from its top left. The direction is in degrees from straight up.
pub fn course_at(across: F64, down: F64, direction: F64, bend: F64 = 0.0) -> Course {
  Course {
    from: at(across - 200.0, down - 200.0),
    heading: polar(1.0, (direction - 90.0).to_radians()),
    bend,
  }
}
