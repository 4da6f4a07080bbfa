import random
import vectors { vec2 }
import ./cloth { Cloth }
import ./reader
import ./samples { rectangle, slit }
import ./sketches { place_along, random_sketch }
import ./specimens { Specimen, patches_at }

// Far enough inside an edge to be clear of rounding.
const hair = 1e-9

test "the same patch is on both sides of an eased seam, all the way along" {
  text = "{rectangle("a", 60, 200, 60)}{rectangle("b", 30, 210, 35)}seam s a.right b.left ease 10"
  [a, b] = Specimen(text, each(0..6)).shapes() else panic("two panels")
  var seen = Set<List<PatchId>>()
  for step in 0..400 {
    along = (F64(step) + 0.37) / 400.0
    here = patches_at(a, vec2(60.0 - hair, 200.0 * along))
    expect here == patches_at(b, vec2(hair, 210.0 * along))
    _ = seen.add(here)
  }

  expect seen.has([]) and seen.size >= 4
}

test "patches continue across a dart" {
  [shapes] =
    Specimen("{slit}seam dart slit.down slit.up", each(0..6)).shapes() else panic("one panel")
  for step in 0..200 {
    along = (F64(step) + 0.37) / 200.0
    gap = 0.1 * (1.0 - along) + hair
    expect patches_at(shapes, vec2(50.0 - gap, 90.0 * along))
      == patches_at(shapes, vec2(50.0 + gap, 90.0 * along))
  }
}

test "no place is in two patches, and the channels take a modest share" {
  [shapes] = Specimen(rectangle("a", 160, 160, 40), each(0..3)).shapes() else panic("one panel")
  var rng = random.new(1), in_channels = 0
  for _ in 0..1000 {
    here = patches_at(shapes, vec2(160.0 * rng.float(), 160.0 * rng.float()))
    expect here.size <= 1
    if here.is_empty() { in_channels += 1 }
  }

  expect 100 < in_channels < 300
}

// Any marks at all make islands, holes and rims of one patch, which a real coat seldom has.
test "each vertex is inside just the patch that owns it" (seed: Int, has_plain_rim: Bool) {
  piece = Cloth(reader.read_pattern(rectangle("a", 20, 20, 100)), 1000).pieces[0]
  var rng = random.new(seed)
  spot_marks = List.filled_by(piece.spots.size, vertex => {
    if has_plain_rim and vertex < piece.mesh.rim_sides.size {
      return Mark { part: 0, lead: 9, margin: 1 }
    }

    Mark { part: rng.below(2), lead: 2 * rng.below(5), margin: 1 }
  })

  undivided = Register()
  shapes = Tracer { mesh: piece.mesh, marks: spot_marks, register: undivided }.shapes()
  for vertex, place in piece.mesh.places {
    inside = place.mix(vec2(9.1, 9.3), hair)
    owners: List<Part> = if spot_marks[vertex].owner() is some(part) { [part] } else { [] }
    expect patches_at(shapes, inside) == owners.map(number => PatchId { number })
  }
}

test "the rim's stretches have the patch that's just inside them" {
  specimen = Specimen(rectangle("a", 100, 30, 30), each(0..3))
  tracer = Tracer(specimen.sewn.pieces[0], specimen.grown)
  (shapes, stretches) = (tracer.shapes(), tracer.stretches())
  for step in 0..200 {
    x = (F64(step) + 0.37) / 2.0
    along_top = stretches.filter_map((part, covered) => {
      is_here = covered.any(each => each.outward == vec2(0.0, -1.0) and each.from.x < x < each.to.x)
      if is_here { specimen.grown.register.patch_of(part) } else { none }
    })

    expect along_top == patches_at(shapes, vec2(x, hair))
  }
}

fn Shape.area(self) -> F64 {
  var twice_area = 0.0
  for corners in @loops {
    for at in 2..corners.size {
      twice_area += (corners[at - 1] - corners[0]).cross(corners[at] - corners[0])
    }
  }

  twice_area / 2.0
}

// A square patch with half of a channel all around it would cover (1 - width)² of its share.
test "channels are about a tenth as wide as the patches, large or small" {
  size = each(10, 200)
  [shapes] =
    Specimen(rectangle("a", 7 * size, 7 * size, size), each(1, 2)).shapes() else panic("one panel")
  covered = shapes.sum(shape => shape.area()) / F64(49 * size * size)
  expect 0.08 < 1.0 - covered.sqrt() < 0.12
}

type Width = Int where 1 <= it <= 60
type Grain = Int where 25 <= it <= 400

// The edges may be of any lengths, so one can be gathered onto another that's far shorter.
test "any two panels match along their seam" (sizes: [Width; 4], patches: [Grain; 2], seed: Int) {
  set_time_limit(120s)
  first = rectangle("a", sizes[0], sizes[1], patches[0])
  second = rectangle("b", sizes[2], sizes[3], patches[1])
  [a, b] = Specimen("{first}{second}seam s a.bottom b.left ease 60", seed).shapes()
    else panic("two panels")
  for step in 0..50 {
    along = (F64(step) + 0.37) / 50.0
    expect patches_at(a, vec2(F64(sizes[0]) * along, F64(sizes[1]) - hair))
      == patches_at(b, vec2(hair, F64(sizes[3]) * (1.0 - along)))
  }
}

test "a sliver, and a panel two kilometers wide, are mostly covered with patches" {
  (panel, area) = each(
    ("patches 100\nedge all 0,0 5000,0 5000,0.001 0,0", 2.5),
    ("patches 1e6\nedge all -1e6,-1e6 1e6,-1e6 1e6,1e6 -1e6,-1e6", 2e12),
  )
  covered = Specimen("panel a {panel}", 1).shapes()[0].sum(shape => shape.area())
  expect 0.7 * area < covered < area
}

test "in any puppet, each seam has the same patches on both sides" (seed: Int) {
  sketch = random_sketch(seed)
  shapes = Specimen(sketch.text, seed).shapes()
  for [first, second] in sketch.seams {
    for step in 0..50 {
      along = (F64(step) + 0.37) / 50.0
      here = place_along(sketch.edge(first), along, hair)
      there = place_along(sketch.edge(second), 1.0 - along, hair)
      expect patches_at(shapes[first.panel], here) == patches_at(shapes[second.panel], there)
    }
  }
}

fn patches_on(shapes: [Shape]) -> Set<PatchId> { Set.of(shapes.map(shape => shape.patch)) }

test "no patch jumps a slit, or the gap between two panels that aren't sewn" (seed: Int) {
  // The second panel lies right on top of the first.
  [first, second] =
    Specimen(slit + slit.replace("slit", "loose"), seed).shapes() else panic("two panels")
  expect not patches_on(first).has_any(patches_on(second))

  // From the slit's upper third, the way around its tip is more than two patches long.
  var left = Set<PatchId>(), right = Set<PatchId>()
  for y in 0..30 {
    left.extend(patches_at(first, vec2(49.8, F64(y) + 0.5)))
    right.extend(patches_at(first, vec2(50.2, F64(y) + 0.5)))
  }

  expect not left.has_any(right)
}
