// The patches that arrive from kept panels, and how they run on into the cloth that's drawn afresh.
// Distances here are in patches.
import ./cloth { Pin }
import ./growth { Grower, Reached }
import ./marks { one_patch }

// A patch that grows on from these places.
pub data Arrival { patch: Size, sources: List<Reached> }

// Pins in a row that have the same nearest patch.
type Run { patch: Size, pins: List<Pin> }

// A patch that only comes as near as a channel doesn't arrive.
fn runs_of(pins: [List<Pin>]) -> List<Run> {
  var runs = List<Run>()
  for along in pins {
    for row in along.chunks_by(pin => pin.sample.mark.patch) {
      if row.any(pin => pin.sample.mark.owner() is not none) {
        runs.push(Run { patch: row[0].sample.mark.patch, pins: row })
      }
    }
  }

  runs
}

fn Run.sources(self) -> List<Reached> {
  @pins.map(pin => Reached { spot: pin.spot, distance: pin.sample.distance })
}

pub fn find(pins: [List<Pin>]) -> List<Arrival> {
  runs_of(pins)
    .group_by(run => run.patch)
    .map((patch, runs) => Arrival { patch, sources: runs.flat_map(run => run.sources()) })
}

// The spots from which a new patch would get to a pin sooner than the runner-up there did.
pub fn crowded_spots(pins: [List<Pin>], edit grower: Grower) -> Set<Int> {
  sources = pins.flat_map(along => along.map(pin => {
    lead = F64(pin.sample.mark.lead) / F64(one_patch)
    Reached { spot: pin.spot, distance: -(pin.sample.distance + lead) }
  }))

  Set.of(grower.grow_from(sources, 0.0).map(reached => reached.spot))
}
