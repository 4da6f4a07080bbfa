import ./cloth { Cloth }
import ./growth { Ground }
import ./marks { Mark }
import ./reader
import ./rim { Sample }
import ./samples { rectangle }

// Pins some edges end to end on a rim, and returns how many pins each arrival has. Each character
// is a pin, with its part's number, and parts 1 and 2 are of one patch. A dot is in the channel
// beside part 2.
fn arrivals_from(edges: Str) -> List<Int> {
  puppet = reader.read_pattern(rectangle("a", 64, 10, 40))
  sewn = Cloth(puppet, 10_000)
  var pins = List<List<Pin>>(), sizes = Map<Int, F64>(), start = 0
  for edge in edges.words() {
    pins.push(List.filled_by(edge.size, at => {
      part = edge[at].to_digit(10) else 2
      mark = Mark { part, lead: if edge[at] == '.' { 1 } else { 3 }, margin: 2 }
      patch = PatchId { number: if part == 2 { 1 } else { part } }
      sample = Sample { mark, patch, distance: 0.5, slope: -1.0, patch_size: 40.0 }
      sizes[start + at] = 40.0
      Pin { spot: start + at, sample }
    }))

    start += edge.size - 1
  }

  ground = Ground(puppet.panels, sewn)
  var grower = Grower(ground)
  find(pins, sizes, edit grower).map(arrival => arrival.pins.size)
}

test "a patch arrives whole from two panels that number it differently" {
  expect arrivals_from("111 2222") == [7]
  expect arrivals_from("1113 32222") == [7, 2]
}

test "parts that were printed with a channel between them stay apart" {
  expect arrivals_from("11 1222 111") == [3, 6]
  expect arrivals_from("11 13222 111") == [3, 1, 6]
  expect arrivals_from("111. 1111") == [3, 4]
}
