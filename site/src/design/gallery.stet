// Finished designs to start from.
import ./design { Design }
import ./frame { Frame }
import ./motif { Motif }

pub table Example | label: Str {
  morning         | "Morning garden"
  rose            | "Rose window"
  sunrise         | "Sunrise"
  blossom         | "Blossom"
  whirl           | "Whirlwind"
  compass         | "Compass"
}

pub fn Example.design(self) -> Design {
  (frame, motifs) = match self {
    :morning => morning()
    :rose => rose()
    :sunrise => sunrise()
    :blossom => blossom()
    :whirl => whirl()
    :compass => compass()
  }

  Design { frame, motifs: List.filled_by(motifs.size, id => Motif { ..motifs[id], id }) }
}

fn morning() -> (Frame, List<Motif>) {
  frame = Frame { outline: :arch, width: 500, tallness: 140 }
  sun = Motif {
    kind: :sunburst,
    down: 30,
    size: 12,
    count: 14,
    curl: 35,
    glass: :gold,
    accent: :cream,
    center_glass: :amber,
  }

  big = Motif {
    kind: :flower,
    across: 36,
    down: 71,
    size: 27,
    count: 8,
    rows: 2,
    point: 70,
    heart: 18,
    glass: :ruby,
    accent: :coral,
  }

  small = Motif {
    kind: :flower,
    across: 76,
    down: 82,
    size: 18,
    count: 6,
    turn: 15,
    point: 35,
    heart: 26,
    glass: :violet,
  }

  leaves = Motif {
    kind: :flower,
    across: 50,
    down: 96,
    size: 52,
    count: 14,
    point: 100,
    fullness: 70,
    heart: 0,
    glass: :emerald,
  }

  (frame, [sun, leaves, small, big])
}

fn rose() -> (Frame, List<Motif>) {
  frame = Frame {
    outline: :round,
    width: 560,
    border_glass: :ruby,
    border_accent: :amber,
    ground: :cobalt,
  }

  outer = Motif {
    kind: :flower,
    size: 41,
    count: 16,
    rows: 2,
    point: 70,
    heart: 0,
    glass: :teal,
    accent: :violet,
  }

  inner = Motif { kind: :flower, size: 21, count: 8, rows: 1, point: 45, heart: 30, glass: :ruby }
  (frame, [outer, inner])
}

fn sunrise() -> (Frame, List<Motif>) {
  frame = Frame {
    outline: :fanlight,
    width: 800,
    border: 30,
    border_glass: :teal,
    border_accent: :emerald,
  }

  sun = Motif {
    kind: :sunburst,
    down: 92,
    size: 11,
    count: 22,
    glass: :amber,
    accent: :cream,
    center_glass: :ruby,
  }

  flames = Motif {
    kind: :flower,
    down: 92,
    size: 30,
    count: 22,
    point: 100,
    fullness: 60,
    heart: 40,
    glass: :coral,
    center_glass: :gold,
  }

  (frame, [sun, flames])
}

fn blossom() -> (Frame, List<Motif>) {
  frame = Frame {
    outline: :oval,
    width: 460,
    tallness: 140,
    border: 20,
    ground: :frost,
    border_glass: :lime,
    border_accent: :emerald,
  }

  rays = Motif {
    kind: :sunburst,
    across: 0,
    down: 100,
    size: 10,
    count: 24,
    curl: 60,
    glass: :sky,
    accent: :frost,
  }

  upper = Motif {
    kind: :flower,
    across: 57,
    down: 32,
    size: 26,
    count: 5,
    turn: 12,
    point: 50,
    fullness: 95,
    heart: 22,
  }

  lower = Motif { ..upper, across: 38, down: 68, size: 21, turn: -20, glass: :plum }
  (frame, [rays, lower, upper])
}

fn whirl() -> (Frame, List<Motif>) {
  frame = Frame {
    outline: :gothic,
    width: 420,
    tallness: 180,
    border_glass: :violet,
    border_accent: :plum,
  }

  sky = Motif {
    kind: :sunburst,
    down: 38,
    size: 14,
    count: 12,
    rows: 3,
    curl: -90,
    glass: :cobalt,
    accent: :teal,
  }

  star = Motif {
    kind: :flower,
    down: 38,
    size: 30,
    count: 12,
    point: 100,
    fullness: 30,
    heart: 36,
    glass: :gold,
    center_glass: :coral,
  }

  (frame, [sky, star])
}

fn compass() -> (Frame, List<Motif>) {
  frame = Frame {
    outline: :octagon,
    width: 480,
    tallness: 100,
    ground: :cream,
    border_glass: :emerald,
    border_accent: :lime,
  }

  rays = Motif {
    kind: :sunburst,
    size: 24,
    count: 8,
    turn: 0,
    glass: :cream,
    accent: :sky,
    center_glass: :cobalt,
  }

  minor = Motif {
    kind: :flower,
    size: 34,
    count: 4,
    turn: 45,
    point: 70,
    fullness: 0,
    heart: 0,
    glass: :amber,
  }

  major = Motif { ..minor, size: 42, turn: 0, heart: 12, glass: :ruby, center_glass: :gold }
  (frame, [rays, minor, major])
}
