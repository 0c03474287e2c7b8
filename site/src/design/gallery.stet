// Finished designs to start from.
import ./design { Design }
import ./frame { Frame }
import ./motif { Motif }

pub table Example | label: Str {
  morning         | "Morning garden"
  rose            | "Rose window"
  sunrise         | "Sunrise"
  blossom         | "Blossom"
  whirl           | "Whirlwind"
  compass         | "Compass"
}

pub fn Example.design(self) -> Design {
  (frame, motifs) = match self {
    :morning => morning()
    :rose => rose()
    :sunrise => sunrise()
    :blossom => blossom()
    :whirl => whirl()
    :compass => compass()
  }

  (Design { frame, motifs }).renumbered()
}

fn morning() -> (Frame, List<Motif>) {
  frame = Frame { outline: :arch, width: 500, tallness: 140 }
  sun = Motif {
    kind: :sunburst,
    down: 29,
    size: 11,
    count: 14,
    curl: 35,
    glass: :gold,
    accent: :cream,
    center_glass: :amber,
  }

  leaves = Motif {
    kind: :flower,
    across: 52,
    down: 100,
    size: 60,
    count: 14,
    point: 90,
    fullness: 70,
    heart: 0,
    glass: :emerald,
  }

  small = Motif {
    kind: :flower,
    across: 75,
    down: 81,
    size: 18,
    count: 6,
    turn: 15,
    point: 45,
    heart: 26,
    glass: :violet,
  }

  big = Motif {
    kind: :flower,
    across: 35,
    down: 69,
    size: 28,
    count: 8,
    rows: 2,
    point: 68,
    heart: 18,
    glass: :ruby,
    accent: :coral,
  }

  (frame, [sun, leaves, small, big])
}

fn rose() -> (Frame, List<Motif>) {
  frame = Frame {
    outline: :round,
    width: 560,
    ground: :cobalt,
    border_glass: :ruby,
    border_accent: :amber,
  }

  outer = Motif {
    kind: :flower,
    size: 40,
    count: 12,
    rows: 2,
    point: 50,
    heart: 0,
    glass: :teal,
    accent: :violet,
  }

  inner = Motif { kind: :flower, size: 17, count: 12, point: 45, heart: 36, glass: :coral }
  (frame, [outer, inner])
}

fn sunrise() -> (Frame, List<Motif>) {
  frame = Frame {
    outline: :fanlight,
    width: 720,
    border: 30,
    border_glass: :teal,
    border_accent: :emerald,
  }

  rays = Motif { kind: :sunburst, down: 100, size: 11, count: 18, glass: :gold, accent: :cream }
  sun = Motif {
    kind: :flower,
    down: 100,
    size: 31,
    count: 18,
    point: 67,
    fullness: 70,
    heart: 48,
    glass: :coral,
    center_glass: :amber,
  }

  (frame, [rays, sun])
}

fn blossom() -> (Frame, List<Motif>) {
  frame = Frame {
    outline: :oval,
    width: 460,
    tallness: 140,
    border: 20,
    ground: :frost,
    border_glass: :lime,
    border_accent: :emerald,
  }

  rays = Motif {
    kind: :sunburst,
    across: 0,
    down: 100,
    size: 10,
    count: 24,
    curl: 60,
    glass: :sky,
    accent: :frost,
  }

  upper = Motif {
    kind: :flower,
    across: 57,
    down: 30,
    size: 26,
    count: 5,
    turn: 12,
    point: 50,
    fullness: 95,
    heart: 22,
  }

  lower = Motif { ..upper, across: 38, down: 68, size: 21, turn: -20, glass: :plum }
  (frame, [rays, lower, upper])
}

fn whirl() -> (Frame, List<Motif>) {
  frame = Frame {
    outline: :gothic,
    width: 420,
    tallness: 180,
    border_glass: :violet,
    border_accent: :plum,
  }

  sky = Motif {
    kind: :sunburst,
    down: 42,
    size: 10,
    count: 10,
    rows: 2,
    curl: -90,
    glass: :cobalt,
    accent: :teal,
  }

  star = Motif {
    kind: :flower,
    down: 42,
    size: 34,
    count: 10,
    turn: -8,
    point: 90,
    fullness: 25,
    heart: 28,
    glass: :gold,
    center_glass: :coral,
  }

  (frame, [sky, star])
}

fn compass() -> (Frame, List<Motif>) {
  frame = Frame {
    outline: :octagon,
    width: 480,
    tallness: 100,
    ground: :cream,
    border_glass: :emerald,
    border_accent: :lime,
  }

  rays = Motif {
    kind: :sunburst,
    size: 24,
    count: 8,
    glass: :cream,
    accent: :sky,
    center_glass: :cobalt,
  }

  minor = Motif {
    kind: :flower,
    size: 34,
    count: 4,
    turn: 45,
    point: 70,
    fullness: 0,
    heart: 0,
    glass: :amber,
  }

  major = Motif { ..minor, size: 42, turn: 0, heart: 12, glass: :ruby, center_glass: :gold }
  (frame, [rays, minor, major])
}
