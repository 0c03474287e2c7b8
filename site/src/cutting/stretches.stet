// Finds the stretches of an outline that turn inward too far. An outline is given as steps, each of
// which is how far it turns inward there.

pub type Millidegrees = Int where -1_000_000_000 <= it <= 1_000_000_000

spec fn turn(steps: [Millidegrees], from: Int, to: Int) -> Int { steps[from..to].sum() }

// No stretch turns further than the limit, not even one that runs on past the last step to the
// first.
pub spec fn stays_within(steps: [Millidegrees], limit: Int) -> Bool {
  twice_round = steps + steps
  every to in 0..=twice_round.size {
    every from in 0..to { turn(twice_round, from, to) <= limit }
  }
}

// The steps at which an outline would have to be broken, to keep every stretch within the limit.
pub fn breaks_round(steps: [Millidegrees], limit: Millidegrees) -> List<Int> {
  require limit >= 0
  claim result.is_empty() == stays_within(steps, limit)

  // The first lap is a run-up, since the first step may be in the middle of a stretch.
  twice_round = steps + steps
  breaks = breaks_along(twice_round, limit)
  if not breaks.is_empty() and breaks[0] < steps.size {
    proof comes_round_again(steps, breaks[0], limit)
  }

  breaks.filter(at => at >= steps.size).map(at => at - steps.size)
}

// Some stretch that ends with this step turns too far.
spec fn overturns_at(steps: [Millidegrees], at: Int, limit: Int) -> Bool {
  0 <= at < steps.size and any from in 0..=at { turn(steps, from, at + 1) > limit }
}

// A stretch that turns too far in the first lap does so again in the second.
proof fn comes_round_again(steps: [Millidegrees], at: Int, limit: Int) {
  require at < steps.size and overturns_at(steps + steps, at, limit)
  claim any from in steps.size..=at + steps.size {
    turn(steps + steps, from, at + steps.size + 1) > limit
  }

  prove every from in 0..=at {
    turn(steps + steps, from, at + 1) == turn(steps + steps, from + steps.size, at + steps.size + 1)
  }
}

fn breaks_along(steps: [Millidegrees], limit: Millidegrees) -> List<Int> {
  require limit >= 0

  // Each stretch that turns too far has a break in it, and each break ends such a stretch.
  claim every to in 0..=steps.size {
    every from in 0..to {
      turn(steps, from, to) <= limit or result.any(at => from <= at < to)
    }
  }

  claim every at in result { overturns_at(steps, at, limit) }

  // `run` is the furthest that any stretch since the last break has turned, on its way to here.
  var breaks = List<Int>(), run = 0
  spec var start = 0
  for at, step in steps {
    invariant 0 <= start <= at and run == turn(steps, start, at) and 0 <= run <= limit
    invariant every from in 0..=at {
      turn(steps, from, at) <= run or breaks.any(found => from <= found < at)
    }

    run += step
    if run > limit { breaks.push(at) }
    if not 0 <= run <= limit {
      run = 0
      spec start = at + 1
    }
  }

  breaks
}

// From one step to another, both included. `last` counts on into a second lap if it has to.
pub data Stretch { first: Int, last: Int }

// Each stretch that turns further than the limit and has no shorter one inside it, in order.
pub fn shortest_round(steps: [Millidegrees], limit: Millidegrees) -> List<Stretch> {
  var found = List<Stretch>()
  for first in 0..steps.size {
    var run = 0
    for last in first..first + steps.size {
      run += steps[last % steps.size]
      if run <= 0 { break }
      if run > limit {
        if found.last()?.last == last { _ = found.pop() }
        found.push(Stretch { first, last })
        break
      }
    }
  }

  found
}

// Whether the other stretch is all inside this one, on an outline with this many steps.
pub fn Stretch.covers(self, other: Stretch, steps: Int) -> Bool {
  (other.first - @first).floor_mod(steps) + other.last - other.first <= @last - @first
}

test "a bay is broken as few times as will do, wherever the outline starts" {
  expect breaks_round([30, 30, 30, 30, 30, -500], 70) == [2]
  expect breaks_round([30, 30, 30, -500, 30, 30], 70) == [0]
  expect breaks_round([30, 30, 30, 30, 30, 30, -500], 70) == [2, 5]
  expect breaks_round([40, -10, 40, -500], 70).is_empty()
  expect breaks_round([], 70).is_empty()
}

test "the shortest stretches that turn too far are found, even across the start" {
  expect shortest_round([10, 40, 40, 40, -500], 70)
    == [Stretch { first: 1, last: 2 }, Stretch { first: 2, last: 3 }]
  expect shortest_round([40, -500, 40], 70) == [Stretch { first: 2, last: 3 }]
  expect shortest_round([40, -10, 40, -500], 70).is_empty()
}
