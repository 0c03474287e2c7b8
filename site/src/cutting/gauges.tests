// Slow measurements of a template, which share no code with the inspection but the plainest
// geometry.
import math { pi }
import ../geometry/point { Point, Segment, at }
import ../geometry/shape { Shape }

// How much room there is in a template, at each point of a 1 mm grid. It's 0 outside, and isn't
// counted beyond `most_room`.
pub type Grid { corner: Point, columns: Int, room: List<F64> }

const most_room = 6.0

fn whole(length: F64) -> Int { length.ceil().to_int_clamped() }

pub fn Grid.new(template: Shape) -> Grid {
  bounds = template.bounds().grown(most_room + 2.0)
  (columns, rows) = (whole(bounds.size().x), whole(bounds.size().y))
  edges =
    template.edges().map(edge => Segment { from: edge.from - bounds.low, to: edge.to - bounds.low })
  var grid = Grid { corner: bounds.low, columns, room: List.filled(columns * rows, 0.0) }
  for row in 0..rows { grid.fill(row, edges) }
  for edge in edges {
    bits = whole(edge.length() / 10.0)
    for bit in 0..bits {
      (start, end) = (F64(bit) / F64(bits), F64(bit + 1) / F64(bits))
      grid.narrow(Segment { from: edge.point_at(start), to: edge.point_at(end) })
    }
  }

  grid
}

// A row is in the glass from its first edge to its second, from its third to its fourth, and so on.
fn Grid.fill(edit self, row: Int, edges: [Segment]) {
  y = F64(row)
  crossings = edges
    .filter(edge => (edge.from.y > y) != (edge.to.y > y))
    .map(edge => whole(edge.point_at((y - edge.from.y) / edge.span().y).x))
    .sorted()
  for pair in crossings.chunks(2) {
    for column in pair[0]..pair[1] { @room[row * @columns + column] = most_room }
  }
}

fn Grid.narrow(edit self, edge: Segment) {
  near = edge.bounds().grown(most_room)
  for row in whole(near.low.y)..whole(near.high.y) {
    for column in whole(near.low.x)..whole(near.high.x) {
      cell = row * @columns + column
      if @room[cell] > 0.0 {
        @room[cell] = min(@room[cell], edge.distance(at(F64(column), F64(row))))
      }
    }
  }
}

pub fn Grid.fits(self, radius: F64) -> Bool { @room.any(room => room >= radius) }

// Whether a circle of this radius fits with its middle within `reach` of a point.
pub fn Grid.fits_near(self, radius: F64, point: Point, reach: F64) -> Bool {
  spot = point - @corner
  for row in max(0, whole(spot.y - reach))..min(@room.size / @columns, whole(spot.y + reach)) {
    for column in max(0, whole(spot.x - reach))..min(@columns, whole(spot.x + reach)) {
      has_room = @room[row * @columns + column] >= radius
      if has_room and at(F64(column), F64(row)).distance(spot) <= reach { return true }
    }
  }

  false
}

// Whether a circle of the `small` radius can roll between all the places where a `large` one fits.
pub fn Grid.rolls(self, small: F64, large: F64) -> Bool {
  start = @room.find_where(room => room >= large) else return true
  var unvisited = copy @room, waiting: List<Int> = [start]
  while waiting.pop() is some(cell) {
    for row in [cell - @columns, cell, cell + @columns] {
      for next in row - 1..=row + 1 {
        if unvisited[next] < small { continue }
        unvisited[next] = 0.0
        waiting.push(next)
      }
    }
  }

  unvisited.all(room => room < large)
}

// In degrees, the furthest that any stretch turns inward, less `allowance` for each millimeter.
pub fn worst_stretch(ring: [Point], allowance: F64) -> F64 {
  var worst = 0.0
  for start in 0..ring.size {
    var turned = 0.0
    for i in start..start + ring.size {
      (a, b, c) = (ring[i % ring.size], ring[(i + 1) % ring.size], ring[(i + 2) % ring.size])
      turned += ((b - a).angle() - (c - b).angle() + pi).floor_mod(2.0 * pi).to_degrees() - 180.0
      worst = max(worst, turned)
      turned -= allowance * b.distance(c)
    }
  }

  worst
}
