// Scatters patch centers over the sewn cloth, grows them, and gives each patch its color.
import random
import ./arrivals { Arrival }
import ./blending
import ./caption
import ./cloth { Cloth, Piece }
import ./color { random_color }
import ./growth { Ground, Grower }
import ./marks { Mark, Race, to_distance }
import ./mesh { next_side, previous_side }
import ./panel { Pale, Panel }
import ./register { Part, Register }
import ./rim { Sample }
import ./scatter

const channel_width = 0.09

// How much the speed of growth varies, which bends the borders, and how much the channels' width
// does, which makes them ragged. Both are shares of the usual amount.
const waviness = 0.3
const raggedness = 0.22

pub data Coat {
  // There's one for each spot of the cloth.
  marks: List<Mark>,
  register: Register,
  // For each piece, a sample at each vertex of its rim.
  rims: List<List<Sample>> = [],
}

// Tells this coat from others by its borders. Colors don't count.
pub fn Coat.code(self) -> Text {
  caption.code_of(@marks, mark => u64(mark.lead + mark.margin))
}

spec fn shows_on(piece: Piece, part: Part, spot_marks: [Mark]) -> Bool {
  any spot in piece.spots { spot_marks.get(spot) is some(mark) and mark.owner() == part }
}

// A patch has one color, or it would break at a seam. So it's only as pale as the darkest of the
// panels that it shows on.
fn patch_pales(panels: [Panel], pieces: [Piece], spot_marks: [Mark]) -> Map<Part, Pale> {
  require every piece in pieces { piece.panel < panels.size }

  // No patch is paler than a panel that it shows on asks for.
  claim every piece in pieces {
    every part: Part {
      if shows_on(piece, part, spot_marks) {
        result.has(part) and result[part] <= panels[piece.panel].pale
      }
    }
  }

  // One of those panels does ask for its pale.
  claim every part, pale in result {
    any piece in pieces {
      shows_on(piece, part, spot_marks) and panels[piece.panel].pale == pale
    }
  }

  var pales = Map<Part, Pale>()
  for piece in pieces {
    pale = panels[piece.panel].pale
    for spot in piece.spots {
      part = spot_marks[spot].owner() else continue
      pales[part] = min(pales.get(part) else pale, pale)
    }
  }

  pales
}

// Patches spread along a seam on its quicker side, so they have the larger of its two sizes.
fn sizes_on_rims(panels: [Panel], sewn: Cloth) -> Map<Int, F64> {
  var sizes = Map<Int, F64>()
  for piece in sewn.pieces {
    for vertex in 0..piece.mesh.rim_sides.size {
      edit size = sizes.get_or_insert(piece.spots[vertex], 0.0)
      size = max(size, panels[piece.panel].patch_size_at(piece.mesh.places[vertex]))
    }
  }

  sizes
}

// How fast the distance to the nearest center rises, straight inward from a side on the rim.
fn slope_inside(piece: Piece, side: Int, races: [Race]) -> F64 {
  vertices = [side, next_side(side), previous_side(side)].map(each => piece.mesh.starts[each])
  places = vertices.map(vertex => piece.mesh.places[vertex])
  distances = vertices.map(vertex => marks.to_patches(races[piece.spots[vertex]].first))
  (along, inward) = (places[1] - places[0], places[2] - places[0])
  share = along.dot(inward) / along.length_squared()
  rise = distances[2] - distances[0] - share * (distances[1] - distances[0])
  rise * along.length() / along.cross(inward)
}

// What a kept panel shows at each spot that's sewn to one. Where separate points of kept cloth are
// sewn to one spot, it can only match one of them.
fn pinned_samples(sewn: Cloth, arrived: [Arrival]) -> Map<Int, Sample> {
  var samples = Map<Int, Sample>()
  for along in sewn.pins {
    for pin in along { samples[pin.spot] = pin.sample }
  }

  for Arrival { part, pins, .. } in arrived {
    for pin in pins {
      samples[pin.spot] = Sample { ..pin.sample, mark: Mark { ..pin.sample.mark, part } }
    }
  }

  samples
}

// Nothing but the seed may vary a coat, or a spoiled panel couldn't be printed again.
pub fn Coat.new(
  panels: [Panel],
  sewn: Cloth,
  seed: Int,
  take register: Register = Register(),
) -> Coat uses nothing {
  first_new = register.part_count()
  var rng = random.new(seed)
  var ground = Ground(panels, sewn)
  ground.stretch(ground.noise(16, edit rng).map(bump => 1.0 + waviness * bump))
  widths = ground.noise(5, edit rng).map(bump => channel_width * (1.0 + raggedness * bump))

  var grower = Grower(ground)
  rim_sizes = sizes_on_rims(panels, sewn)
  var arrived = arrivals.find(sewn.pins, rim_sizes, edit grower), numbers = Set<Part>()
  for edit arrival in arrived {
    if not numbers.add(arrival.part) {
      arrival.part = register.add_part(register.patch_of(arrival.part))
    }
  }

  races = scatter.run_races(sewn, arrived, edit grower, edit register, edit rng)
  var spot_marks = List.filled_by(races.size, spot => {
    races[spot].mark(to_distance(widths[spot])) else panic("every spot was a candidate")
  })

  pinned = pinned_samples(sewn, arrived)
  blending.ease_channels(edit spot_marks, pinned, edit grower)
  blending.hold_arrivals(edit spot_marks, arrived, edit grower)
  for spot, sample in pinned { spot_marks[spot] = sample.mark }
  blending.sweep_loose_bits(edit spot_marks, arrived, pinned, ground, () => {
    register.add_patch(random_color(edit rng))
  })

  rims = sewn.pieces.map(piece => piece.mesh.rim_sides.map(side => {
    spot = piece.spots[piece.mesh.starts[side]]
    slope = slope_inside(piece, side, races)
    if pinned.get(spot) is some(sample) { return Sample { ..sample, slope } }
    distance = marks.to_patches(races[spot].first)
    patch = register.patch_of(spot_marks[spot].part)
    Sample { mark: spot_marks[spot], patch, distance, slope, patch_size: rim_sizes[spot] }
  }))

  register.pale_new_patches(first_new, patch_pales(panels, sewn.pieces, spot_marks))
  Coat { marks: spot_marks, register, rims }
}
