// Designs for tests. Generated values lean toward the ends of their ranges, which puts most motifs
// in a corner. These spread each dial evenly, and a seed always gives the same design.
import random { Rng }
import ./design { Design, max_motifs }
import ./frame { Frame, Outline }
import ./limits { Lead, Limits, Skill }
import ./motif { Motif }

// Any eight seeds in a row give a design with each number of motifs, from one to eight.
pub fn from_seed(seed: Int) -> Design {
  var rng = random.new(seed)
  frame = Frame {
    outline: Outline.all[rng.below(Outline.all.size)],
    width: rng.between(250, 900),
    tallness: rng.between(80, 200),
    border: if rng.below(3) == 0 { 0 } else { rng.between(15, 40) },
  }

  limits = any_limits(edit rng)
  var motifs = List<Motif>()
  for id in 0..=seed.floor_mod(max_motifs) { motifs.push(any_motif(edit rng, id)) }
  Design { frame, motifs, limits }
}

fn any_limits(edit rng: Rng) -> Limits {
  Limits {
    skill: Skill.all[rng.below(Skill.all.size)],
    lead: Lead.all[rng.below(Lead.all.size)],
    allows_crosscuts: rng.below(2) == 0,
  }
}

// A maker leans to round numbers, the middle and the dials' stops. Lines then meet, touch and run
// together exactly, as they hardly ever do by chance.
pub fn symmetrical(seed: Int) -> Design {
  var rng = random.new(seed)
  frame = Frame {
    outline: one_of(edit rng, [Outline.round, :round, :panel, :octagon]),
    width: one_of(edit rng, [250, 400, 450]),
    tallness: 100,
    border: one_of(edit rng, [0, 15, 25]),
  }

  size = rng.between(10, 40)
  var motifs = List<Motif>()
  for id in 0..=rng.below(2) {
    motifs.push(Motif {
      id,
      kind: if id == 0 and rng.below(2) == 0 { :sunburst } else { :flower },
      across: one_of(edit rng, [50, 50, 50, 25]),
      size: one_of(edit rng, [size, size, 25]),
      count: one_of(edit rng, [3, 4, 5, 6, 8]),
      rows: one_of(edit rng, [1, 1, 3]),
      turn: one_of(edit rng, [0, 0, 45, 90]),
      point: one_of(edit rng, [0, 0, 55, 100]),
      fullness: one_of(edit rng, [0, 0, 85, 100]),
      heart: one_of(edit rng, [0, 25]),
    })
  }

  Design { frame, motifs, limits: any_limits(edit rng) }
}

fn one_of<T: Copy>(edit rng: Rng, choices: [T]) -> T { choices[rng.below(choices.size)] }

// Those in front are kept smaller, or they'd hide all the rest.
fn any_motif(edit rng: Rng, id: Int) -> Motif {
  Motif {
    id,
    kind: if rng.below(3) == 0 { :sunburst } else { :flower },
    across: rng.between(0, 100),
    down: rng.between(0, 100),
    size: rng.between(4, 60 - 5 * id),
    count: rng.between(3, 24),
    rows: rng.between(1, 3),
    turn: rng.between(-180, 180),
    point: if rng.below(4) == 0 { 0 } else { rng.between(0, 100) },
    fullness: rng.between(0, 100),
    heart: rng.between(0, 50),
    reach: rng.between(10, 100 - 10 * id),
    curl: rng.between(-100, 100),
  }
}

expect List.filled_by(8, seed => from_seed(seed).motifs.size) == [1, 2, 3, 4, 5, 6, 7, 8]
