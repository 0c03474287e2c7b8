// The dials that shape a motif.
import ./frame { Frame }
import ./motif { Kind, Motif }

pub table Dial | label: Str | low: Int | high: Int {
  across       | "Across"   | 0        | 100
  down         | "Down"     | 0        | 100
  size         | "Size"     | 4        | 60
  turn         | "Turn"     | -180     | 180
  count        | "Count"    | 3        | 24
  rows         | "Rows"     | 1        | 3
  point        | "Point"    | 0        | 100
  fullness     | "Fullness" | 0        | 100
  heart        | "Heart"    | 0        | 50
  reach        | "Reach"    | 10       | 100
  curl         | "Curl"     | -100     | 100
}

pub table has_dial(kind: Kind, dial: Dial) -> Bool {
  :flower   | :reach or :curl     => false
  :sunburst | :fullness or :heart => false
  _         | _                   => true
}

pub fn Dial.label_for(self, kind: Kind) -> Str {
  match (self, kind) {
    (:count, :flower) => "Petals"
    (:count, :sunburst) => "Rays"
    else => @label
  }
}

pub fn Dial.setting(self, motif: Motif) -> Int {
  match self {
    :across => motif.across
    :down => motif.down
    :size => motif.size
    :turn => motif.turn
    :count => motif.count
    :rows => motif.rows
    :point => motif.point
    :fullness => motif.fullness
    :heart => motif.heart
    :reach => motif.reach
    :curl => motif.curl
  }
}

// A dial goes as near to the wanted setting as its stops allow, and moves no other.
pub fn Dial.set(self, edit motif: Motif, wanted: Int) {
  claim @setting(motif) == wanted.clamp(@low, @high)
  claim every other: Dial {
    other == self or other.setting(motif) == other.setting(old motif)
  }

  setting = wanted.clamp(@low, @high)
  match self {
    :across => motif.across = setting
    :down => motif.down = setting
    :size => motif.size = setting
    :turn => motif.turn = setting
    :count => motif.count = setting
    :rows => motif.rows = setting
    :point => motif.point = setting
    :fullness => motif.fullness = setting
    :heart => motif.heart = setting
    :reach => motif.reach = setting
    :curl => motif.curl = setting
  }
}

pub fn Dial.reading(self, motif: Motif, frame: Frame) -> Text {
  setting = @setting(motif)
  match self {
    :size => "{(2.0 * motif.radius(frame)).to_fixed(0)} mm"
    :turn => "{setting}°"
    :count | :rows => "{setting}"
    else => "{setting}%"
  }
}
