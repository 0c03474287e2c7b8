// Makes up a design, from colors and arrangements that tend to go together.
import random { Rng }
import ./design { Design }
import ./frame { Frame, Outline }
import ./glass { Glass }
import ./motif { Motif }

// Two glasses for the rays, two for the border, and three for the flowers.
const schemes: List<[Glass; 7]> = [
  [:gold, :cream, :cobalt, :teal, :ruby, :coral, :violet],
  [:sky, :frost, :emerald, :lime, :rose, :plum, :coral],
  [:cobalt, :teal, :violet, :plum, :gold, :amber, :cream],
  [:amber, :gold, :ruby, :plum, :teal, :cobalt, :cream],
  [:lime, :emerald, :amber, :gold, :frost, :rose, :violet],
  [:violet, :cobalt, :teal, :sky, :cream, :rose, :gold],
]

pub fn design(seed: Int) -> Design {
  var rng = random.new(seed)
  scheme = schemes[rng.below(schemes.size)]
  frame = Frame {
    outline: Outline.all[rng.below(Outline.all.size)],
    width: 10 * rng.between(48, 60),
    tallness: 10 * rng.between(11, 15),
    ground: scheme[0],
    border_glass: scheme[2],
    border_accent: scheme[3],
  }

  var motifs: List<Motif> = [sunburst(edit rng, scheme[0], scheme[1])]
  spots = arrangements[rng.below(arrangements.size)]
  for i, (across, down, size) in spots {
    petals = flower(edit rng, size, scheme[4 + i], scheme[4 + (i + 1) % 3])
    motifs.push(Motif { ..petals, across, down })
  }

  // A flower that's by itself in the middle looks best with the rays behind it.
  if spots.size == 1 { motifs[0] = Motif { ..motifs[0], across: 50, down: 50 } }
  (Design { frame, motifs }).renumbered()
}

// Where each flower goes, across and down, and how large it is.
const arrangements: List<List<(Int, Int, Int)>> = [
  [(50, 50, 34)],
  [(50, 76, 32)],
  [(68, 58, 20), (36, 72, 26)],
  [(24, 78, 19), (76, 78, 19), (50, 64, 24)],
]

fn sunburst(edit rng: Rng, glass: Glass, accent: Glass) -> Motif {
  Motif {
    kind: :sunburst,
    across: 25 * rng.between(1, 3),
    down: rng.between(18, 30),
    size: rng.between(11, 15),
    count: 2 * rng.between(5, 8),
    rows: rng.between(1, 2),
    curl: 35 * rng.between(-2, 2),
    glass,
    accent,
    center_glass: :coral,
  }
}

fn flower(edit rng: Rng, size: Int, glass: Glass, accent: Glass) -> Motif {
  Motif {
    kind: :flower,
    size,
    count: rng.between(5, size / 3 + 1),
    rows: if size > 25 { rng.between(1, 2) } else { 1 },
    turn: 6 * rng.between(-5, 5),
    point: rng.between(35, 85),
    heart: rng.between(20, 28),
    glass,
    accent,
    center_glass: if glass == :gold or accent == :gold { :ruby } else { :gold },
  }
}
