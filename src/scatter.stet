// Chooses the centers of new patches, and races all the patches to each spot of the cloth.
import random
import ./arrivals { Arrival }
import ./cloth { Cloth }
import ./color { random_color }
import ./growth { Grower, Reached }
import ./marks { Race, to_distance }
import ./register { Part, Register }

// No center is put nearer than this to another, and no spot is farther from one. At this spacing, a
// patch and its share of the channels cover about a square of the patch size.
const center_spacing = 830_000

// A center that would crowd the patches of a kept panel is only put this far from any other. It
// starts late to leave them room, by no more than the extra spacing.
const crowded_spacing = 1_300_000

fn enter_races(edit races: [Race], part: Part, grown: [Reached]) {
  for reached in grown {
    races[reached.spot].enter(part, to_distance(reached.distance))
  }
}

// Each patch grows past any border that it can have, to show its neighbors how near it is. Borders
// lie farther out among crowded spots.
const usual_reach = marks.to_patches(center_spacing + marks.max_lead)
const crowded_reach = marks.to_patches(crowded_spacing + marks.max_lead)

// Grows the patches that arrive, and then new ones from centers wherever there's room. It returns a
// race for each spot.
pub fn run_races(
  sewn: Cloth,
  arrived: [Arrival],
  edit grower: Grower,
  edit register: Register,
  edit rng: random.Rng,
) -> List<Race> {
  var candidates = List.filled_by(sewn.spot_count, spot => spot)
  rng.shuffle(edit candidates)

  var races = List.filled(sewn.spot_count, Race.new())
  for arrival in arrived {
    enter_races(edit races, arrival.part, arrival.grow(edit grower, crowded_reach))
  }

  // A first coat has no pins, so it has no rivals or crowded spots, and only the second round.
  crowded = arrivals.crowded_spots(sewn.pins, edit grower)
  rivals = arrivals.rival_spots(sewn.pins, crowded, edit grower)
  starts = crowded.map((spot, _) => Reached { spot, distance: 0.0 })
  near_crowded = Set.of(grower.grow_from(starts, crowded_reach).map(reached => reached.spot))
  candidates.retain(spot => not crowded.has(spot))
  tight = crowded.keys().sorted_by(spot => crowded[spot])

  // Each center takes up the room around it, so the order of the rounds matters.
  // 1. Rivals keep a channel open along a kept seam. Few spots will do, so they choose first.
  // 2. Centers at random fill the cloth wherever they don't crowd a kept panel's patches.
  // 3. Crowded spots are the last resort, least crowded first, for any wide gap that's left.
  rounds = [(center_spacing, rivals), (center_spacing, candidates), (crowded_spacing, tight)]
  for (spacing, centers) in rounds {
    for center in centers {
      if races[center].first <= spacing { continue }
      part = register.add_patch(random_color(edit rng))
      delay = min(crowded.get(center) else 0.0, marks.to_patches(spacing - center_spacing))
      reach = if near_crowded.has(center) { crowded_reach } else { usual_reach }
      grown = grower.grow_from([Reached { spot: center, distance: delay }], reach)
      enter_races(edit races, part, grown)
    }
  }

  races
}
