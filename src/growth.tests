import vectors { vec2 }
import ./outline { Place }
import ./reader
import ./samples { rectangle, slit }

// Where a patch got to on one panel, and how many patches it had grown by then.
data Sample { panel: Int, place: Place, distance: F64 }

// Grows a patch from a corner of the first panel.
fn grow_from(text: Str, center: Place, reach: F64 = 99.0) -> List<Sample> {
  found = reader.read_pattern(text)
  sewn = Cloth(found, 100_000)
  ground = Ground(found.panels, sewn)
  vertex = sewn.pieces[0].mesh.places.find(center) else panic("the center is a vertex")
  var grower = Grower(ground)
  _ = grower.grow(0, reach)  // An earlier patch should leave no trace.
  reached =
    Map.of(grower.grow(sewn.pieces[0].spots[vertex], reach), each => (each.spot, each.distance))

  var samples = List<Sample>()
  for index, piece in sewn.pieces {
    for at, place in piece.mesh.places {
      distance = reached.get(piece.spots[at]) else continue
      samples.push(Sample { panel: index, place, distance })
    }
  }

  samples
}

// The mesh's sides are up to 0.05 of a patch long, and the error should be less than that.
fn expect_distances(samples: [Sample], exact: fn(Sample) -> F64) {
  for sample in samples { expect (sample.distance - exact(sample)).abs() < 0.05 }
}

test "a patch grows as a circle across a seam, however the panels were turned" {
  turned = """
    panel b patches 50
    edge left 500,0 548,36
    edge rest 548,36 518,76 470,40 500,0

    """
  samples = grow_from("{rectangle("a", 30, 60, 50)}{turned}seam s a.right b.left", vec2(0.0, 0.0))
  expect samples.any(sample => sample.place == vec2(470.0, 40.0))
  expect_distances(samples, sample => {
    from_top = sample.place - vec2(548.0, 36.0)
    sewn_on = vec2(30.0 + from_top.dot(vec2(-0.6, 0.8)), from_top.dot(vec2(-0.8, -0.6)))
    (if sample.panel == 0 { sample.place } else { sewn_on }).length() / 50.0
  })
}

test "a patch grows both ways around a tube" {
  samples = grow_from("{rectangle("a", 100, 40, 50)}seam s a.left a.right", vec2(0.0, 0.0))
  expect_distances(samples, sample => {
    vec2(min(sample.place.x, 100.0 - sample.place.x), sample.place.y).length() / 50.0
  })
}

test "a patch goes around a slit, unless the slit is sewn" {
  (center, tip) = (vec2(0.0, 0.0), vec2(50.0, 90.0))
  for sample in grow_from(slit, center)
      .filter(each => each.place.x > 50.0 and each.place.y < 90.0) {
    around = (tip.length() + (sample.place - tip).length()) / 50.0
    expect (sample.distance - around).abs() < 0.1  // It turns a corner, so the error can double.
  }

  samples = grow_from("{slit}seam dart slit.down slit.up", center)
  expect_distances(samples, sample => sample.place.length() / 50.0)
}

test "a patch stays within its reach, and off a panel that isn't sewn on" {
  samples = grow_from(rectangle("a", 90, 90, 50) + rectangle("b", 9, 9, 50), vec2(0.0, 0.0), 1.0)
  expect samples.all(sample => sample.panel == 0 and sample.distance <= 1.0)
  expect samples.any(sample => sample.distance > 0.99)
}

test "noise varies over the cloth, but little between neighbors, even across a seam" {
  found = reader.read_pattern("{rectangle("a", 60, 60, 50)}seam s a.left a.right")
  ground = Ground(found.panels, Cloth(found, 100_000))
  var rng = random.new(each(0..3))
  values = ground.noise(16, edit rng)
  expect values.all(value => -1.0 <= value <= 1.0)
  expect values.any(value => value > 0.5) and values.any(value => value < -0.5)
  steps = ground.triangles.map(each => (values[each.spots[0]] - values[each.spots[1]]).abs())
  expect steps.sum() / F64(steps.size) < 0.15
}
