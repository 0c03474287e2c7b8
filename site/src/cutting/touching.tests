// Tips that touch the edge of another piece, and go no further.
import ../design/cases { at_skill, new_flower }
import ../design/design { Design }
import ../design/motif { Motif }
import ./laying { figures }
import ./pattern { Pattern }

// As Add sunburst leaves it.
const new_sun = Motif { kind: :sunburst, size: 10, count: 12, glass: :amber, accent: :cream }

fn flower_in_sun(disc: Int, flower: Int, petals: Int = 6) -> Design {
  Design {
    motifs: [Motif { ..new_sun, size: disc }, Motif { ..new_flower, size: flower, count: petals }],
  }
}

test "a flower that just fills a sun's disc gets no ray split, but one that stands out does" {
  expect figures(flower_in_sun(20, 20)) == "37 pieces, 0 flagged, 0 mine, 0 added, 5.87 m"
  expect figures(flower_in_sun(12, 12)) == "37 pieces, 0 flagged, 0 mine, 0 added, 5.67 m"
  expect figures(flower_in_sun(20, 22)) == "43 pieces, 0 flagged, 0 mine, 6 added, 5.96 m"
}

test "nor does it get a beginner's rays flagged" {
  pattern = Pattern(at_skill(flower_in_sun(12, 12, petals: 7), :beginner))
  rays = pattern.pieces.filter(piece => piece.glass is :amber | :cream)
  expect rays.size == 12 and rays.all(ray => not ray.is_flagged())
}
