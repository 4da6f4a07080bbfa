import random
import vectors { vec2 }
import ./marks { Mark }
import ./reader
import ./register { PatchId }
import ./samples { rectangle, slit }
import ./sketches { Site, random_sketch }

fn cloth_of(text: Str) -> Cloth { Cloth(reader.read_pattern(text), 100_000) }

fn Piece.spot_at(self, x: F64, y: F64) -> Int {
  @spots[
    @mesh.places.find_where(place => (place - vec2(x, y)).length() < 1e-6) else panic("a vertex")
  ]
}

// Spots, less sides, plus triangles. It's 1 for a sheet, 0 for a tube and 2 for a closed bag.
fn Cloth.euler_number(self) -> Int {
  var sides = Set<(Int, Int)>(), triangles = 0
  for Piece { mesh: found, spots, .. } in @pieces {
    triangles += found.starts.size / 3
    for side, start in found.starts {
      (a, b) = (spots[start], spots[found.end(side)])
      _ = sides.add((min(a, b), max(a, b)))
    }
  }

  @spot_count - sides.size + triangles
}

test "a seam joins its edges with both printed sides out, and joins nothing else" {
  cloth =
    cloth_of(rectangle("a", 20, 40, 100) + rectangle("b", 20, 42, 50) + "seam s a.right b.left")
  [a, b] = cloth.pieces else panic("two pieces")
  expect a.spot_at(20.0, 0.0) == b.spot_at(0.0, 0.0)
  expect a.spot_at(20.0, 10.0) == b.spot_at(0.0, 10.5)
  expect a.spot_at(20.0, 40.0) == b.spot_at(0.0, 42.0)
  for vertex, place in a.mesh.places { expect b.spots.has(a.spots[vertex]) == (place.x == 20.0) }
  expect Set.of(a.spots).size == a.spots.size
  expect cloth.euler_number() == 1
}

test "a panel can be sewn to itself, as a tube or at a dart" {
  expect cloth_of(rectangle("a", 40, 30, 60) + "seam s a.right a.left").euler_number() == 0
  darted = cloth_of("{slit}seam dart slit.down slit.up").pieces[0]
  expect darted.spot_at(49.9, 0.0) == darted.spot_at(50.1, 0.0)
}

test "a panel and its mirror image close into a bag" {
  var text = rectangle("a", 30, 20, 60) + "panel b mirrors a\n"
  for edge in ["top", "right", "bottom", "left"] { text.add("seam {edge} a.{edge} b.{edge}\n") }
  cloth = cloth_of(text)
  expect cloth.pieces[0].spot_at(30.0, 20.0) == cloth.pieces[1].spot_at(-30.0, 20.0)
  expect cloth.pieces[0].spot_at(0.0, 2.5) == cloth.pieces[1].spot_at(0.0, 2.5)
}

test "three panels that meet at a corner share its spot" {
  panels = ["a", "b", "c"].map(name => rectangle(name, 10, 10, 60)).join("")
  cloth = cloth_of("{panels}seam ab a.top b.left\nseam bc b.top c.left")
  expect cloth.pieces.all(piece => piece.spot_at(0.0, 0.0) == cloth.pieces[0].spot_at(0.0, 0.0))
}

test "in any puppet, two vertices share a spot just when the seams bring them together" (
  seed: Int,
) {
  sketch = random_sketch(seed)
  cloth = cloth_of(sketch.text)
  var sites_by_spot = List.filled(cloth.spot_count, List<Site>())
  for panel, piece in cloth.pieces {
    for vertex, place in piece.mesh.places {
      sites_by_spot[piece.spots[vertex]].push(Site { panel, place })
    }
  }

  // Corners that are within 0.0004 mm of facing each other share a stitch.
  for sites in sites_by_spot {
    expected = sketch.sewn_to(sites[0])
    expect sites.size == expected.size
    expect expected.all(wanted => sites.any(site => site.is_near(wanted, 0.0005)))
  }
}

test "each panel's mesh is as fine as its own patches need" {
  cloth = cloth_of(rectangle("a", 90, 90, 200) + rectangle("b", 90, 90, 40))
  for index, size in [200.0, 40.0] {
    found = cloth.pieces[index].mesh
    for side, start in found.starts {
      expect (found.places[found.end(side)] - found.places[start]).length() <= size / 20.0
    }
  }
}

// Its patches are anything from half to a thousand times the size of a panel's of 40 mm.
fn random_area(edit rng: random.Rng) -> Text {
  center = "{rng.between(-20, 120)},{rng.between(-20, 80)}"
  size = 20 * 2.pow(rng.below(12))
  fade = if rng.chance(0.5) { 0 } else { rng.below(40) }
  "area {center} radius {rng.below(60)} patches {size} fade {fade}\n"
}

// Patches are only found at vertices, so a longer side could pass over one.
test "whatever a panel's areas, no side of its mesh spans more than a part of a patch" (seed: Int) {
  var rng = random.new(seed)
  for _ in 0..5 {
    var text = rectangle("a", 100, 60, 40)
    for _ in 0..rng.between(1, 5) { text.add(random_area(edit rng)) }
    if rng.chance(0.5) { text.add("seam s a.left a.top ease 40") }

    (drawn, found) = (reader.read_pattern(text).panels[0], cloth_of(text).pieces[0].mesh)
    var most_patches_crossed = 0.0
    for side, start in found.starts {
      (from, to) = (found.places[start], found.places[found.end(side)])
      for share in [0.0, 0.25, 0.5, 0.75] {
        size = drawn.patch_size_at(from.mix(to, share))
        most_patches_crossed = max(most_patches_crossed, (to - from).length() / size)
      }
    }

    expect most_patches_crossed < 0.4
  }
}

test "a seam to a kept panel is pinned at each vertex that the panel had, and blended between" {
  printed = reader.read_pattern(rectangle("a", 20, 40, 900)).panels[0]
  places = [(0, 0), (20, 0), (20, 40), (0, 40), (0, 7)].map(((x, y)) => vec2(F64(x), F64(y)))
  mark = Mark { part: 0, lead: 0, margin: 1 }
  samples = places.map(place => Sample {
    mark,
    patch: PatchId { number: 0 },
    distance: place.y - place.x,
    slope: 0.0,
    patch_size: 900.0,
  })

  kept = Map.of_pairs([(0, Rim(printed, places, samples))])

  // The kept edge now runs past the place where its rim starts.
  text = """
    panel a patches 900
    edge bent 0,30 0,0 10,0
    edge rest 10,0 20,0 20,40 0,40 0,30
    {rectangle("b", 80, 10, 100)}seam s {each("a.bent b.top", "b.top a.bent")} ease 40
    """
  cloth = Cloth(reader.read_pattern(text), 100_000, kept)
  ([b], [pins]) = (cloth.pieces, cloth.pins) else panic("one piece and one seam")
  expect pins.size == b.mesh.places.count(place => place.y == 0.0)
  expect pins.any(pin => pin.spot == b.spot_at(34.0, 0.0))
  for pin in pins {
    expect (pin.sample.distance - (b.mesh.places[pin.spot].x / 2.0 - 10.0)).abs() < 1e-9
  }
}
