import ../cutting/pattern { Pattern }
import ./limits { Limits, Skill }
import ./surprise

test "every piece of every example passes, at every skill" {
  design = Design { ..each(Example.all).design(), limits: Limits { skill: each(Skill.all) } }
  expect Pattern(design).flagged().is_empty()
}

test "a surprise has rays behind its flowers, whatever the seed" (seed: Int) {
  [back, ..] = surprise.design(seed).motifs else panic("it's bare")
  expect back.kind == :sunburst and surprise.design(seed).motifs.size > 1
}
