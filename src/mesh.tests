type Reach = Int where 1 <= it <= 6
type Cuts = Int where 0 <= it <= 4

// An outline whose corners lie on twelve spokes. It has deep notches, and often corners in line.
fn star(reaches: [Reach; 12]) -> List<Point> {
  spokes = [(1, 0), (2, 1), (1, 2)]
  List.filled_by(12, at => {
    var (x, y) = spokes[at % 3]
    for _ in 0..at / 3 { (x, y) = (-y, x) }
    Point { x: x * reaches[at] * 1000, y: y * reaches[at] * 1000 }
  })
}

fn rim_of(corners: [Point], cuts: Int) -> List<RimPoint> {
  var rim = List<RimPoint>()
  for at, corner in corners {
    rim.push(RimPoint { place: corner.place(), corner })
    next = corners[(at + 1) % corners.size].place()
    for cut in 1..=cuts {
      rim.push(RimPoint { place: corner.place().mix(next, F64(cut) / F64(cuts + 1)) })
    }
  }

  rim
}

// Triangles that all face up, and meet side to side everywhere but on the rim, cover the inside of
// the rim exactly once.
fn expect_exact_cover(mesh: Mesh, rim: [RimPoint]) {
  for side, start in mesh.starts {
    expect mesh.facing_angle(side).1 > 0.0
    if mesh.twins[side] is some(twin) {
      expect mesh.twins[twin] == side and mesh.end(twin) == start
    } else {
      expect mesh.rim_sides[start] == side
    }
  }

  for vertex, point in rim {
    side = mesh.rim_sides[vertex]
    expect mesh.places[vertex] == point.place and mesh.twins[side] is none
    expect mesh.starts[side] == vertex and mesh.end(side) == (vertex + 1) % rim.size
  }
}

test "the triangles cover the panel exactly" (reaches: [Reach; 12], cuts: Cuts) {
  rim = rim_of(star(reaches), cuts)
  mesh = Mesh(rim)
  expect_exact_cover(mesh, rim)
  expect mesh.starts.size == 3 * (rim.size - 2)
}

test "a comb with slits a micrometer wide is covered exactly, far from the origin" {
  var corners = List<Point>()
  for tooth in 0..20 {
    x = 999_000_000 + tooth * 10_000
    corners.extend([
      Point { x, y: 0 },
      Point { x: x + 9999, y: 7 },
      Point { x: x + 9999, y: 90_001 },
    ])
  }

  corners.push(Point { x: 999_000_000, y: 200_000 })
  expect outline.find_tangle(corners) is none
  rim = rim_of(corners, 6)
  expect_exact_cover(Mesh(rim), rim)
}

test "a flat diamond is cut along its short diagonal" {
  corners = [
    Point { x: 0, y: -9 },
    Point { x: 90, y: 0 },
    Point { x: 0, y: 9 },
    Point { x: -90, y: 0 },
  ]
  mesh = Mesh(rim_of(corners, 0))
  for side, start in mesh.starts {
    if mesh.twins[side] is not none { expect start is 0 | 2 }
  }
}

fn Mesh.inner_sides(self) -> List<Int> {
  List.filled_by(@starts.size, side => side).filter(side => @twins[side] is not none)
}

test "refining keeps the cover exact, and leaves no long side" (reaches: [Reach; 12]) {
  rim = rim_of(star(reaches), 15)
  var mesh = Mesh(rim)
  mesh.refine(List.filled(rim.size, 1.0), 10_000, _ => 1.0)
  expect_exact_cover(mesh, rim)
  expect mesh.inner_sides().all(side => mesh.side_length(side) <= 1.0)
}

test "a fine rim makes the mesh fine beside it, and not all over" {
  rim = rim_of(star([6; 12]), 63)
  var mesh = Mesh(rim)
  mesh.refine(List.filled(rim.size, 0.2), 10_000, _ => 3.0)
  expect_exact_cover(mesh, rim)
  sides = mesh.inner_sides()
  expect sides.all(side => mesh.starts[side] >= rim.size or mesh.side_length(side) <= 0.4)
  expect sides.any(side => mesh.side_length(side) > 1.0)
}

test "refining ends even if the rim is much coarser than the spacing" (reaches: [Reach; 12]) {
  rim = rim_of(star(reaches), 0)
  var mesh = Mesh(rim)
  mesh.refine(List.filled(rim.size, 0.5), 10_000, _ => 0.5)
  expect_exact_cover(mesh, rim)
}

test "refining stops at its limit" {
  rim = rim_of(star([6; 12]), 63)
  var mesh = Mesh(rim)
  expect mesh.refine(List.filled(rim.size, 0.001), 1000, _ => 0.001) fails TooManyVertices {}
  expect mesh.places.size == 1000
}
