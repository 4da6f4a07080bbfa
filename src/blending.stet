// Patches that are grown afresh don't quite agree with the pins, most of all between kept panels
// that are close together. This spreads the difference out, so no border takes a step at the seam.
import ./arrivals { Arrival }
import ./growth { Ground, Grower, Reached }
import ./marks { Mark, Race, max_lead, to_distance, to_patches }
import ./register { Part }
import ./rim { Sample }

// A lead falls fastest when two patches grow straight at each other.
const steepest_fall = 2.0

// Lets each arriving patch round off, by keeping its lead from falling faster than any other's can.
fn hold_arrivals(edit spot_marks: [Mark], arrived: [Arrival], edit grower: Grower) {
  // The distances in these races say how far a patch's lead may have fallen below `max_lead`.
  var races = Map<Int, Race>()
  for arrival in arrived {
    starts = arrival.pins.map(pin => {
      Reached {
        spot: pin.spot,
        distance: to_patches(max_lead - pin.sample.mark.lead) / steepest_fall,
      }
    })

    for near in arrival.spread(starts, to_patches(2 * max_lead) / steepest_fall, edit grower) {
      races.get_or_insert(near.spot, Race.new())
        .enter(arrival.part, to_distance(steepest_fall * near.distance))
    }
  }

  for spot, race in races {
    part = race.winner else panic("a part entered the race")
    held = min(max_lead - race.first, (race.second - race.first) / 2)
    edit mark = spot_marks[spot]
    if mark.part == part {
      mark.lead = max(mark.lead, held)
    } else if held > 0 {
      mark = Mark { ..mark, part, lead: held }
    } else {
      mark.lead = min(mark.lead, -held)
    }
  }
}

// Where a patch has grown over a pin that's in a channel, this trims it back by less and less on
// the way in. Otherwise the channel would be left as a thin cut along the seam.
fn ease_channels(edit spot_marks: [Mark], pinned: Map<Int, Sample>, edit grower: Grower) {
  var overruns = Map<Part, List<Reached>>()
  for spot, sample in pinned {
    part = spot_marks[spot].owner() else continue
    if sample.mark.owner() is not none { continue }
    excess = to_patches(spot_marks[spot].level(part) - sample.mark.level(part))
    overruns.get_or_insert(part, []).push(Reached { spot, distance: -excess })
  }

  for part, starts in overruns {
    for near in grower.grow_from(starts, 0.0) {
      edit mark = spot_marks[near.spot]
      if mark.part == part { mark.lead = max(mark.lead - to_distance(-near.distance), 0) }
    }
  }
}

// The spots of a part that are joined to any of these, and haven't been seen yet.
fn flood(
  spot_marks: [Mark],
  part: Part,
  take waiting: List<Int>,
  ground: Ground,
  edit seen: Set<Int>,
) -> List<Int> {
  var found = List<Int>()
  while waiting.pop() is some(spot) {
    if spot_marks[spot].owner() == part and seen.add(spot) {
      found.push(spot)
      waiting.append(ground.spots_around(spot))
    }
  }

  found
}

// Only what's joined to a seam keeps an arriving patch's id. If its center has been cut off, that
// becomes a new patch, and any other loose bit becomes channel.
fn sweep_loose_bits(
  edit spot_marks: [Mark],
  arrived: [Arrival],
  pinned: Map<Int, Sample>,
  ground: Ground,
  add_patch: fn() -> Part,
) {
  var seen = Set<Int>()
  for Arrival { part, pins, sources, .. } in arrived {
    _ = flood(spot_marks, part, pins.map(pin => pin.spot), ground, edit seen)
    for source in sources {
      body = flood(spot_marks, part, [source.spot], ground, edit seen)
      if body.is_empty() { continue }
      added = add_patch()
      for spot in body.flat_map(each => ground.spots_around(each)) {
        if spot_marks[spot].part == part and not pinned.has(spot) { spot_marks[spot].part = added }
      }
    }
  }

  parts = Set.of(arrived.map(arrival => arrival.part))
  for spot, edit mark in spot_marks {
    if mark.owner() is some(part) and parts.has(part) and not seen.has(spot) { mark.lead = 0 }
  }
}

// Makes the marks agree with the kept panels. `add_patch` gives out a new patch's part.
pub fn match_pins(
  edit spot_marks: [Mark],
  arrived: [Arrival],
  pinned: Map<Int, Sample>,
  edit grower: Grower,
  add_patch: fn() -> Part,
) {
  // Easing goes by the marks as they grew. Holding comes next, so that nothing held is trimmed.
  ease_channels(edit spot_marks, pinned, edit grower)
  hold_arrivals(edit spot_marks, arrived, edit grower)

  // Those two only come close, and the seam itself has to be exact.
  for spot, sample in pinned { spot_marks[spot] = sample.mark }

  // Any of the steps above may have cut a bit off.
  sweep_loose_bits(edit spot_marks, arrived, pinned, grower.ground, add_patch)
}
