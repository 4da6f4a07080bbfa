// A coat over the sewn cloth, and the order of the steps that grow it.
import random
import ./arrivals
import ./blending
import ./caption
import ./cloth { Cloth }
import ./color { random_color }
import ./growth { Ground, Grower }
import ./marks { Mark, Race, to_distance }
import ./paling
import ./panel { Panel }
import ./register { Register }
import ./rim { Sample }
import ./sampling
import ./scatter

const channel_width = 0.09

// How much the speed of growth varies, which bends the borders, and how much the channels' width
// does, which makes them ragged. Both are shares of the usual amount.
const waviness = 0.3
const raggedness = 0.22

pub data Coat {
  // There's one for each spot of the cloth.
  marks: List<Mark>,
  register: Register,
  // For each piece, a sample at each vertex of its rim.
  rims: List<List<Sample>> = [],
}

// Tells this coat from others by its borders. Colors don't count.
pub fn Coat.code(self) -> Text {
  caption.code_of(@marks, mark => u64(mark.lead + mark.margin))
}

fn wavy_ground(panels: [Panel], sewn: Cloth, edit rng: random.Rng) -> Ground {
  var ground = Ground(panels, sewn)
  ground.stretch(ground.noise(16, edit rng).map(bump => 1.0 + waviness * bump))
  ground
}

fn ragged_widths(ground: Ground, edit rng: random.Rng) -> List<F64> {
  ground.noise(5, edit rng).map(bump => channel_width * (1.0 + raggedness * bump))
}

fn mark_spots(races: [Race], widths: [F64]) -> List<Mark> {
  List.filled_by(races.size, spot => {
    races[spot].mark(to_distance(widths[spot])) else panic("every spot was a candidate")
  })
}

// Nothing but the seed may vary a coat, or a spoiled panel couldn't be printed again. The steps
// share one generator, so drawing from it in another order would change every coat.
//
// A refit passes the register of the fitting before. A first coat's cloth has no pins, so the steps
// that are marked for a refit do nothing to it.
pub fn Coat.new(
  panels: [Panel],
  sewn: Cloth,
  seed: Int,
  take register: Register = Register(),
) -> Coat uses nothing {
  var rng = random.new(seed)
  ground = wavy_ground(panels, sewn, edit rng)
  widths = ragged_widths(ground, edit rng)
  var grower = Grower(ground)
  rim_sizes = sampling.sizes_on_rims(panels, sewn)
  first_new = register.part_count()

  // For a refit: the kept panels' patches come first, and new ones get the room that's left.
  var arrived = arrivals.find(sewn.pins, rim_sizes, edit grower)
  arrivals.number_divided_parts(edit arrived, edit register)

  races = scatter.run_races(sewn, arrived, edit grower, edit register, edit rng)
  var spot_marks = mark_spots(races, widths)

  // For a refit: what has grown is bent to meet what was printed.
  pinned = arrivals.pinned_samples(sewn.pins, arrived)
  blending.match_pins(edit spot_marks, arrived, pinned, edit grower, () => {
    register.add_patch(random_color(edit rng))
  })

  // These come last, since blending moves borders and may add patches.
  register.pale_new_patches(first_new, paling.lowest_pales(panels, sewn.pieces, spot_marks))
  rims = sewn.pieces.map(piece => {
    sampling.sample_rim(piece, races, spot_marks, pinned, rim_sizes, register)
  })

  Coat { marks: spot_marks, register, rims }
}
