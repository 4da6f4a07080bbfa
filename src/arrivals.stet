// The patches that arrive from kept panels, and how they run on into the cloth that's drawn afresh.
// Distances here are in patches.
import graph
import ./cloth { Pin }
import ./growth { Grower, Reached }
import ./marks { Mark, to_patches }
import ./register { Part, PatchId, Register }
import ./rim { Sample }

// One part of a patch. It's the nearest at these pins, and grows on from `sources`.
pub data Arrival {
  part: Part,
  pins: List<Pin>,
  sources: List<Reached>,
  // Small patches keep their own pace on a panel of larger ones, or they'd overrun each other right
  // at the seam. This is how many times slower that is.
  slowness: F64,
}

pub fn Arrival.spread(self, from: [Reached], reach: F64, edit grower: Grower) -> List<Reached> {
  scaled = from.map(each => Reached { ..each, distance: each.distance / @slowness })
  grower.grow_from(scaled, reach / @slowness)
    .map(each => Reached { ..each, distance: each.distance * @slowness })
}

pub fn Arrival.grow(self, edit grower: Grower, reach: F64) -> List<Reached> {
  @spread(@sources, reach, edit grower)
}

// How far the nearest patch had grown at a pin, and the next nearest.
fn winner_at(pin: Pin) -> Reached { Reached { spot: pin.spot, distance: pin.sample.distance } }

fn runner_up_at(pin: Pin) -> Reached {
  Reached { spot: pin.spot, distance: pin.sample.distance + to_patches(pin.sample.mark.lead) }
}

// An arrival whose pins are all in a row.
type Run = Arrival

// From the end of a run, its patch is the runner-up for as long as it keeps falling behind.
fn flank(along: [Pin], start: Int, step: Int) -> List<Reached> {
  var sources = List<Reached>(), at = start, lead = 0
  while along.get(at) is some(pin) and lead <= pin.sample.mark.lead < marks.max_lead {
    sources.push(runner_up_at(pin))
    lead = pin.sample.mark.lead
    at += step
  }

  sources
}

// A patch that only comes as near as a channel doesn't arrive.
fn runs_along(along: [Pin], sizes: Map<Int, F64>) -> List<Run> {
  var runs = List<Run>(), start = 0
  for pins in along.chunks_by(pin => pin.sample.mark.part) {
    if pins.any(pin => pin.sample.mark.owner() is not none) {
      flanks = flank(along, start - 1, -1) + flank(along, start + pins.size, 1)
      growth = pins.sum(pin => sizes[pin.spot]) / pins.sum(pin => pin.sample.patch_size)
      runs.push(Run {
        part: pins[0].sample.mark.part,
        pins,
        sources: pins.map(winner_at) + flanks,
        slowness: max(growth, 1.0),
      })
    }

    start += pins.size
  }

  runs
}

// For each spot from which a patch would beat any of these distances, the most that it would beat
// one by.
fn head_starts(limits: [Reached], edit grower: Grower) -> Map<Int, F64> {
  sources = limits.map(limit => Reached { ..limit, distance: -limit.distance })
  Map.of(grower.grow_from(sources, 0.0), reached => (reached.spot, -reached.distance))
}

// A center isn't put back nearer than this to another.
const least_spacing = 0.65

// A patch that came over a seam has lost its center, and without one its borders would kink there.
// This puts it back where there's room, at the spot whose distances best fit the pins'.
fn restore_centers(edit runs: [Run], edit grower: Grower) {
  limits = runs.flat_map(run => run.pins.map(pin => {
    Reached { spot: pin.spot, distance: pin.sample.distance / run.slowness }
  }))

  misfits = head_starts(limits, edit grower)

  // The run that each pin or center belongs to, and its distance there.
  var taken = Map<Int, (Int, F64)>()
  for at, run in runs {
    for pin in run.pins { taken[pin.spot] = (at, pin.sample.distance) }
  }

  for at, edit run in runs {
    if 2 * run.pins.count(pin => pin.sample.slope > 0.0) <= run.pins.size { continue }
    foot = run.pins.min_by(pin => pin.sample.distance) else panic("a run has a pin")
    choices = grower.grow(foot.spot, foot.sample.distance / run.slowness)
      .map(each => Reached { spot: each.spot, distance: misfits.get(each.spot) else 0.0 })
    center = choices.min_by(each => each.distance) else panic("the foot is a choice")
    is_crowded = run.spread([Reached { ..center, distance: 0.0 }], least_spacing, edit grower)
      .any(each => {
        taken.get(each.spot) is some((other, distance))
          and other != at
          and each.distance + distance < least_spacing
      })

    if is_crowded { continue }

    // The cloth's waviness is new, so no spot fits exactly. Half the misfit splits the difference.
    taken[center.spot] = (at, 0.0)
    run.sources.push(Reached { ..center, distance: center.distance * run.slowness / 2.0 })
  }
}

// One part of a patch, as a kept edge has it. The same part may have another number on the next
// panel, so numbers can only be compared along one edge.
data PrintedPart { edge: Int, part: Part }

fn were_printed_apart(ours: Set<PrintedPart>, theirs: Set<PrintedPart>) -> Bool {
  ours.any(one => theirs.any(other => one.edge == other.edge and one.part != other.part))
}

// Joins each patch's runs if they're near each other. Those that a wide gusset has parted stay
// apart, now and at later refits, or the patch would be stretched to twice its size.
fn join_runs(runs: [Run], pins: [List<Pin>], edit grower: Grower) -> List<Arrival> {
  // Runs that share a corner are always joined, since its one mark has to suit both.
  var sets = graph.UnionFind.new(), first_runs = Map<(Int, PatchId), Size>()
  for at, run in runs {
    for pin in run.pins {
      _ = sets.union(at, first_runs.get_or_insert((pin.spot, pin.sample.patch), at))
    }
  }

  // The parts that are in each set of runs.
  var parts = List.filled(runs.size, Set<PrintedPart>())
  for edge, along in pins {
    for pin in along {
      at = first_runs.get((pin.spot, pin.sample.patch)) else continue
      _ = parts[sets.find(at)].add(PrintedPart { edge, part: pin.sample.mark.part })
    }
  }

  for at, run in runs {
    starts = run.pins.map(pin => Reached { spot: pin.spot, distance: 0.0 })
    for near in run.spread(starts, least_spacing, edit grower) {
      other = first_runs.get((near.spot, run.pins[0].sample.patch)) else continue
      (ours, theirs) = (sets.find(at), sets.find(other))
      if other < at and ours != theirs and not were_printed_apart(parts[ours], parts[theirs]) {
        _ = sets.union(at, other)
        parts[sets.find(at)] = parts[ours].union(parts[theirs])
      }
    }
  }

  var joined = Map<Size, Arrival>()
  for at, run in runs {
    edit arrival = joined.get_or_insert(sets.find(at), Arrival { ..run, pins: [], sources: [] })
    arrival.pins.extend(run.pins)
    arrival.sources.extend(run.sources)
  }

  joined.values()
}

// `sizes` has the patch size that's wanted at each pin's spot.
pub fn find(pins: [List<Pin>], sizes: Map<Int, F64>, edit grower: Grower) -> List<Arrival> {
  var runs = pins.flat_map(along => runs_along(along, sizes))
  restore_centers(edit runs, edit grower)
  join_runs(runs, pins, edit grower)
}

// A part that arrives more than once has been divided, so each later arrival becomes a new part.
pub fn number_divided_parts(edit arrived: [Arrival], edit register: Register) {
  var seen = Set<Part>()
  for edit arrival in arrived {
    if not seen.add(arrival.part) {
      arrival.part = register.add_part(register.patch_of(arrival.part))
    }
  }
}

// What a kept panel shows at each spot that's sewn to one, with its part numbered as it arrives.
// Where separate points of kept cloth are sewn to one spot, it can only match one of them.
pub fn pinned_samples(pins: [List<Pin>], arrived: [Arrival]) -> Map<Int, Sample> {
  var samples = Map<Int, Sample>()
  for along in pins {
    for pin in along { samples[pin.spot] = pin.sample }
  }

  for arrival in arrived {
    for pin in arrival.pins {
      samples[pin.spot] = Sample {
        ..pin.sample,
        mark: Mark { ..pin.sample.mark, part: arrival.part },
      }
    }
  }

  samples
}

// The spots from which a new patch would get to a pin sooner than the runner-up there did, and how
// much sooner.
pub fn crowded_spots(pins: [List<Pin>], edit grower: Grower) -> Map<Int, F64> {
  head_starts(pins.flat_map(along => along.map(runner_up_at)), edit grower)
}

// How much a center may crowd the pins, if it's needed to keep a channel open.
const rival_leeway = 0.08

// Where a channel lies along a seam, the patch on its far side is gone. These are the spots from
// which a new one would take its place, best first.
pub fn rival_spots(pins: [List<Pin>], crowded: Map<Int, F64>, edit grower: Grower) -> List<Int> {
  in_channels = pins.map(along => along.filter(pin => pin.sample.mark.owner() is none))
  near = crowded_spots(in_channels, edit grower)
  near.keys()
    .filter(spot => (crowded.get(spot) else 0.0) <= rival_leeway)
    .sorted_by(spot => -near[spot])
}
