import ../design/design { Design }
import ../design/frame { Frame }
import ../design/limits { Skill }
import ../design/motif { Motif }
import ./pattern { Pattern }

// Its rays end 118.3 mm from the middle, which is 81.7 mm from the border.
const small_sun = Motif { kind: :sunburst, size: 10, count: 12, reach: 25 }

fn alone(motif: Motif, skill: Skill, allows_crosscuts: Bool) -> Design {
  Design { motifs: [motif], limits: Limits { skill, allows_crosscuts } }
}

fn is_cured_by_its_lines(pattern: Pattern) -> Bool {
  pattern.flagged().is_empty() and pattern.mends.all(added => added.seam().style == :continuation)
}

test "a small sun's rays are carried on, as few as will do" {
  (skill, pieces, seams) = each((Skill.beginner, 31, 6), (Skill.practiced, 29, 4))
  pattern = Pattern(alone(small_sun, skill, each(false, true)))
  expect is_cured_by_its_lines(pattern)
  expect (pattern.pieces.size, pattern.mends.size) == (pieces, seams)
  expect pattern.seam_length() == 82 * seams
}

test "a sun's rays are carried on to the rim, where there's no border" {
  pattern = Pattern(Design {
    frame: Frame { border: 0 },
    motifs: [Motif { ..small_sun, size: 15, reach: 10 }],
    limits: Limits { skill: :beginner, lead: :wide, allows_crosscuts: each(true, false) },
  })

  expect is_cured_by_its_lines(pattern)
  expect pattern.seam_length() == 6 * 130
}

test "a small sun needs no crosscut, however many rays it has" {
  set_time_limit(120s)
  sun = Motif { ..small_sun, count: each(8..=24) }
  expect is_cured_by_its_lines(Pattern(alone(sun, each(Skill.all), each(true, false))))
}
