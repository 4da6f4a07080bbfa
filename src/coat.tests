import ./outline { Place }
import ./samples { rectangle }
import ./specimens { Specimen }

// The area in square millimeters that each patch won, with its share of the channels, counting only
// the triangles that `is_counted` accepts, by their panel and place.
fn areas_won(text: Str, seed: Int, is_counted: fn(Int, Place) -> Bool) -> Map<Int, F64> {
  Specimen { sewn, grown, .. } = Specimen(text, seed, max_vertices: 1_000_000)
  var areas = Map<Int, F64>()
  for panel, piece in sewn.pieces {
    for first in 0..piece.mesh.starts.size by 3 {
      [a, b, c] = piece.mesh.starts[first..first + 3].map(vertex => piece.mesh.places[vertex])
        else panic("three corners")
      if not is_counted(panel, a) { continue }
      winner = grown.marks[piece.spots[piece.mesh.starts[first]]].part
      areas.get_or_insert(winner, 0.0) += (b - a).cross(c - a) / 2.0
    }
  }

  areas
}

fn typical_size(areas: Map<Int, F64>) -> F64 {
  areas.values().sorted_by(area => area)[areas.size / 2].sqrt()
}

// It has no open edges to cut patches short.
const torus = "seam around a.left a.right\nseam along a.top a.bottom\n"

test "patches come out at the size that was asked for" {
  size =
    typical_size(areas_won("{rectangle("a", 280, 280, 40)}{torus}", each(1, 2), (_, _) => true))
  expect 36.0 < size < 44.0
}

test "an area's patches come out at the area's size" {
  text = "{rectangle("a", 400, 400, 200)}area 200,200 radius 100 patches 20"
  areas = areas_won(
    text,
    1,
    (_, place) => (place.x - 200.0).abs() < 70.0 and (place.y - 200.0).abs() < 70.0,
  )

  // Patches that the square cuts are counted too, so it holds about 8 by 8 and not 7 by 7.
  expect 54 <= areas.size <= 74
}

test "a panel keeps its own patch size between two areas of far larger patches" {
  ends = "area 0,75 radius 90 patches 10000\narea 400,75 radius 90 patches 10000"
  areas = areas_won(rectangle("a", 400, 150, 30) + ends, 1, (_, place) => 110.0 < place.x < 290.0)

  // With the patches that it cuts, the middle holds about 7 by 6.
  expect 35 <= areas.size <= 49
}

test "panels that are sewn together each keep their own patch size" {
  panels = rectangle("a", 480, 240, 60) + rectangle("b", 240, 240, 30)
  text = "{panels}seam ab a.right b.left\nseam ba b.right a.left\n"
    + "seam a a.top a.bottom\nseam b b.top b.bottom"
  (index, wanted) = each((0, 60.0), (1, 30.0))
  size = typical_size(areas_won(text, each(1, 2), (panel, _) => panel == index))
  expect 0.9 * wanted < size < 1.1 * wanted
}

test "a panel smaller than a patch gets one to itself" {
  text = rectangle("a", 10, 10, 900) + rectangle("b", 10, 10, 900)
  expect areas_won(text, 1, (_, _) => true).values() == [100.0, 100.0]
}
