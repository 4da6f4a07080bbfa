// Samples a coat along its pieces' rims, so that a later refit can carry its patches on from there.
import ./cloth { Cloth, Piece }
import ./marks { Mark, Race }
import ./mesh { next_side, previous_side }
import ./panel { Panel }
import ./register { Register }
import ./rim { Sample }

// Patches spread along a seam on its quicker side, so they have the larger of its two sizes.
pub fn sizes_on_rims(panels: [Panel], sewn: Cloth) -> Map<Int, F64> {
  var sizes = Map<Int, F64>()
  for piece in sewn.pieces {
    for vertex in 0..piece.mesh.rim_sides.size {
      edit size = sizes.get_or_insert(piece.spots[vertex], 0.0)
      size = max(size, panels[piece.panel].patch_size_at(piece.mesh.places[vertex]))
    }
  }

  sizes
}

// How fast the distance to the nearest center rises, straight inward from a side on the rim.
fn slope_inside(piece: Piece, side: Int, races: [Race]) -> F64 {
  vertices = [side, next_side(side), previous_side(side)].map(each => piece.mesh.starts[each])
  places = vertices.map(vertex => piece.mesh.places[vertex])
  distances = vertices.map(vertex => marks.to_patches(races[piece.spots[vertex]].first))
  (along, inward) = (places[1] - places[0], places[2] - places[0])
  share = along.dot(inward) / along.length_squared()
  rise = distances[2] - distances[0] - share * (distances[1] - distances[0])
  rise * along.length() / along.cross(inward)
}

// There's a sample at each vertex of the rim. A spot that's sewn to a kept panel passes on what was
// printed there, with this piece's slope.
pub fn sample_rim(
  piece: Piece,
  races: [Race],
  spot_marks: [Mark],
  pinned: Map<Int, Sample>,
  sizes: Map<Int, F64>,
  register: Register,
) -> List<Sample> {
  piece.mesh.rim_sides.map(side => {
    spot = piece.spots[piece.mesh.starts[side]]
    slope = slope_inside(piece, side, races)
    if pinned.get(spot) is some(sample) { return Sample { ..sample, slope } }
    (mark, distance) = (spot_marks[spot], marks.to_patches(races[spot].first))
    Sample { mark, patch: register.patch_of(mark.part), distance, slope, patch_size: sizes[spot] }
  })
}
