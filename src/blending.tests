import ./cloth { Cloth, Pin }
import ./reader
import ./register { PatchId }
import ./samples { rectangle }

test "a loose bit of an arriving patch is a new patch if it has the center, and otherwise channel" {
  puppet = reader.read_pattern(rectangle("a", 49, 10, 40))
  sewn = Cloth(puppet, 10_000)

  // The patch covers three of five stripes. Its pin is in the first, and its center in the last.
  stripes = sewn.pieces[0].mesh.places.map(
    place => (place.x / 10.0).floor().to_int() else panic("a number")
  )
  var spot_marks = stripes.map(stripe => Mark { part: 0, lead: 2 - stripe % 2, margin: 1 })
  sample = Sample {
    mark: spot_marks[0],
    patch: PatchId { number: 0 },
    distance: 0.5,
    slope: 1.0,
    patch_size: 40.0,
  }

  center = Reached { spot: stripes.find(4) else panic("a spot"), distance: 0.0 }
  arrival = Arrival { part: 0, pins: [Pin { spot: 0, sample }], sources: [center], slowness: 1.0 }

  ground = Ground(puppet.panels, sewn)
  sweep_loose_bits(edit spot_marks, [arrival], Map.of_pairs([(0, sample)]), ground, () => 7)
  owners: List<Size?> = [0, none, none, none, 7]
  for spot, stripe in stripes { expect spot_marks[spot].owner() == owners[stripe] }
}
