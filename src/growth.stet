// Grows a patch outward over the sewn cloth, by the fast marching method.
//
// Distances here are in patches: 1 is the patch size that's wanted at that place. So a patch grows
// slowly where patches are small, and the same numbers suit every part of the puppet.
import random
import ./cloth { Cloth }
import ./panel { Panel }

// `lengths[i]` is that of the side which faces `spots[i]`.
type Triangle { spots: [Int; 3], lengths: [F64; 3] }

// The cloth's triangles, with no record of which panel each is from. Triangle t has the corners 3t,
// 3t + 1 and 3t + 2, and `corners[offsets[s]..offsets[s + 1]]` are those on spot s.
pub type Ground { triangles: List<Triangle>, corners: List<Int>, offsets: List<Int> }

pub fn Ground.new(panels: [Panel], sewn: Cloth) -> Ground {
  var triangles = List<Triangle>()
  for piece in sewn.pieces {
    for first in 0..piece.mesh.starts.size by 3 {
      [i, j, k] = piece.mesh.starts[first..first + 3] else panic("a triangle has three sides")
      (a, b, c) = (piece.mesh.places[i], piece.mesh.places[j], piece.mesh.places[k])
      size = panels[piece.panel].patch_size_at((a + b + c).scale(1.0 / 3.0))
      triangles.push(Triangle {
        spots: [piece.spots[i], piece.spots[j], piece.spots[k]],
        lengths: [(c - b).length() / size, (a - c).length() / size, (b - a).length() / size],
      })
    }
  }

  // This is a counting sort of the corners by their spots.
  var offsets = List.filled(sewn.spot_count + 1, 0), corners = List.filled(3 * triangles.size, 0)
  for triangle in triangles {
    for spot in triangle.spots { offsets[spot] += 1 }
  }

  for spot in 1..offsets.size { offsets[spot] += offsets[spot - 1] }
  for corner in 0..corners.size {
    spot = triangles[corner / 3].spots[corner % 3]
    offsets[spot] -= 1
    corners[offsets[spot]] = corner
  }

  Ground { triangles, corners, offsets }
}

pub fn Ground.spot_count(self) -> Int { @offsets.size - 1 }

// The corners of every triangle that has this spot.
pub fn Ground.spots_around(self, spot: Int) -> List<Int> {
  @corners[@offsets[spot]..@offsets[spot + 1]].flat_map(
    corner => copy @triangles[corner / 3].spots[..]
  )
}

// Returns a number for each spot, from -1 to 1, that changes smoothly over the cloth and its seams.
// More rounds of smoothing give wider bumps. The mesh is finer where patches are smaller, so the
// bumps keep in proportion to the patches.
pub fn Ground.noise(self, rounds: Int, edit rng: random.Rng) -> List<F64> {
  var values = List.filled_by(@spot_count(), _ => rng.normal())
  for _ in 0..rounds {
    var sums = List.filled(values.size, 0.0)
    for Triangle { spots, .. } in @triangles {
      sum = values[spots[0]] + values[spots[1]] + values[spots[2]]
      for spot in spots { sums[spot] += sum }
    }

    for spot, edit value in values {
      value = sums[spot] / F64(3 * (@offsets[spot + 1] - @offsets[spot]))
    }
  }

  // Smoothing shrinks the values by about the square root of the rounds, and this undoes that.
  gain = 2.0 * F64(rounds).sqrt()
  values.map(value => (value * gain).tanh())
}

// Makes the cloth slower or quicker to cross, by a positive factor for each spot.
pub fn Ground.stretch(edit self, factors: [F64]) {
  for edit triangle in @triangles {
    factor = triangle.spots.sum(spot => factors[spot]) / 3.0
    for edit length in triangle.lengths { length *= factor }
  }
}

// How far a patch has grown at corner C of a triangle, if its front is straight, and reached A and
// B at these distances. It's none if such a front wouldn't come to C through the side AB.
fn distance_across(at_a: F64, at_b: F64, ab: F64, bc: F64, ca: F64) -> F64? {
  if (at_b - at_a).abs() >= ab { return none }

  // With A at the origin and B on the x axis, C is at (x, y), and the front moves toward it.
  x = (ab * ab + ca * ca - bc * bc) / (2.0 * ab)
  y = max(ca * ca - x * x, 0.0).sqrt()
  heading_x = (at_b - at_a) / ab
  heading_y = (1.0 - heading_x * heading_x).sqrt()
  entry = x - y * heading_x / heading_y
  if 0.0 <= entry <= ab { at_a + heading_x * x + heading_y * y } else { none }
}

pub data Reached { spot: Int, distance: F64 }

fn is_nearer(a: Reached, b: Reached) -> Bool { a.distance < b.distance }

// Room to grow one patch after another. It's clear again after each, so that a patch costs only as
// much as the spots that it reaches.
pub type Grower { pub readonly ground: read Ground, distances: List<F64>, is_settled: List<Bool> }

pub fn Grower.new(ground: Ground) -> Grower {
  count = ground.spot_count()
  Grower {
    ground,
    distances: List.filled(count, F64.infinity()),
    is_settled: List.filled(count, false),
  }
}

// The distance to corner `to` of a triangle from corner `from`, which has just been settled.
fn Grower.distance_over(self, triangle: Triangle, from: Int, to: Int) -> F64 {
  third = 3 - from - to
  at_from = @distances[triangle.spots[from]]
  along_side = at_from + triangle.lengths[third]
  if not @is_settled[triangle.spots[third]] { return along_side }

  at_third = @distances[triangle.spots[third]]
  lengths = triangle.lengths
  distance_across(at_from, at_third, lengths[to], lengths[from], lengths[third]) else along_side
}

// Returns every spot within `reach` of the center, which comes first.
pub fn Grower.grow(edit self, center: Int, reach: F64) -> List<Reached> {
  @grow_from([Reached { spot: center, distance: 0.0 }], reach)
}

// Grows on from spots that have already been reached.
pub fn Grower.grow_from(edit self, sources: [Reached], reach: F64) -> List<Reached> {
  var reached = List<Reached>(), front = Heap<Reached>()
  for source in sources {
    if source.distance < @distances[source.spot] and source.distance <= reach {
      @distances[source.spot] = source.distance
      front.push(source, is_nearer)
    }
  }

  while front.pop(is_nearer) is some(nearest) {
    if @is_settled[nearest.spot] { continue }
    @is_settled[nearest.spot] = true
    reached.push(nearest)

    for corner in @ground.corners[
      @ground.offsets[nearest.spot]..@ground.offsets[nearest.spot + 1]
    ] {
      triangle = @ground.triangles[corner / 3]
      for to in [(corner + 1) % 3, (corner + 2) % 3] {
        spot = triangle.spots[to]
        if @is_settled[spot] { continue }
        distance = @distance_over(triangle, corner % 3, to)
        if distance < @distances[spot] and distance <= reach {
          @distances[spot] = distance
          front.push(Reached { spot, distance }, is_nearer)
        }
      }
    }
  }

  for Reached { spot, .. } in reached {
    @distances[spot] = F64.infinity()
    @is_settled[spot] = false
  }

  reached
}
