import ../fixtures/shapes { pierced, polygon, spokes }
import ../geometry/point { at }
import ./inspection { inspect }

// A block with a tab on top, which makes two notches. The tab is `tab` wide, on glass 40 deep.
fn tabbed(tab: Int) -> Problem {
  (left, right) = (100, 100 + tab)
  outline = polygon([
    (0, 60),
    (left, 60),
    (left, 0),
    (right, 0),
    (right, 60),
    (300, 60),
    (300, 100),
    (0, 100),
  ])
  ends: List<Course> = [
    Course { from: at(F64(left), 60.0), heading: at(0.0, 1.0) },
    Course { from: at(F64(right), 60.0), heading: at(0.0, 1.0) },
    Course { from: at(F64(left), 60.0), heading: at(1.0, 0.0) },
  ]
  Problem { piece: inspect(outline, Limits {}), ends, limits: Limits {} }
}

test "one seam that cures two notches beats two shorter ones, if it takes less lead than both" {
  (tab, first_lead, all_lead, rival_lead) = each((70, 70, 70, 80), (90, 40, 80, 80))
  problem = tabbed(tab)
  split = problem.solve() else panic("nothing was chosen")
  expect (split.seam.lead, split.lead, split.faults_left) == (first_lead, all_lead, 0)
  expect problem.rivals_of(split).map(rival => rival.lead) == [rival_lead, max(80, tab)]
}

test "a line is carried on even where a crosscut would be shorter" {
  chamfered = polygon([(0, 80), (80, 0), (200, 0), (200, 60), (60, 60), (60, 200), (0, 200)])
  ends: List<Course> = [Course { from: at(60.0, 60.0), heading: at(-1.0, 0.0) }]
  piece = inspect(chamfered, Limits {})
  expect (Problem { piece, ends, limits: Limits {} }).solve()?.lead == 40
  expect (Problem { piece, ends: [], limits: Limits {} }).solve()?.lead == 28
}

test "without crosscuts, an island that no line leaves can't be freed" {
  limits = Limits { allows_crosscuts: false }
  expect (Problem { piece: inspect(pierced(20.0), limits), ends: [], limits }).solve() is none
}

test "a ring is only opened if a second seam can part it" {
  limits = Limits { skill: :expert, allows_crosscuts: false }
  ring = Problem { piece: inspect(pierced(20.0), limits), ends: spokes(20.0, [0]), limits }
  expect ring.solve() is none

  // The second spoke is too near the first to cure anything, but it does part the ring.
  with_two = Problem { ..ring, ends: spokes(20.0, [0, 20]) }
  [opened] = with_two.after((with_two.solve() else panic("it stayed whole")).seam)
    else panic("the ring fell apart")
  parts = opened.after((opened.solve() else panic("it was left with a slit")).seam)
  expect parts.size == 2
  expect parts.sum(part => part.piece.faults.size) == opened.piece.faults.size
}
