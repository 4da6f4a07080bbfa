// Divides a panel into triangles that are as plump as its shape allows (a constrained Delaunay
// triangulation).
//
// Triangle t has the sides 3t, 3t + 1 and 3t + 2, which run clockwise. Two triangles that meet each
// have their own side there, and those are each other's twins.
import ./outline { Place, Point, turn }

// A point on the panel's outline. It's either one of the maker's corners, or lies on the straight
// line between two of them.
pub data RimPoint { place: Place, corner: Point? = none }

pub type Mesh {
  // The vertices. The first ones are the rim, in order.
  pub readonly places: List<Place>,
  // The vertex that each side starts from.
  pub readonly starts: List<Int> = [],
  // Each side's twin, or none if it's on the rim.
  pub readonly twins: List<Int?> = [],
  // For each vertex on the rim, the side that leads to the next.
  pub readonly rim_sides: List<Int>,
}

pub fn next_side(side: Int) -> Int {
  if side % 3 == 2 { side - 2 } else { side + 1 }
}

pub fn previous_side(side: Int) -> Int {
  if side % 3 == 0 { side + 2 } else { side - 1 }
}

pub fn Mesh.end(self, side: Int) -> Int { @starts[next_side(side)] }

type Corner { vertex: Int, point: Point }

// The rim has to run clockwise from a corner, and not touch itself.
pub fn Mesh.new(rim: [RimPoint]) -> Mesh {
  var corners = List<Corner>()
  for vertex, rim_point in rim {
    if rim_point.corner is some(point) { corners.push(Corner { vertex, point }) }
  }

  var mesh = Mesh { places: rim.map(point => point.place), rim_sides: List.filled(rim.size, 0) }
  mesh.clip_ears(corners)
  mesh.find_twins()
  mesh.flip_thin_triangles(List.filled_by(mesh.starts.size, side => side))
  for at, corner in corners {
    mesh.fill_rim(corner.vertex, corners.get(at + 1)?.vertex else rim.size)
  }

  mesh
}

// Returns the new triangle's first side.
fn Mesh.add_triangle(edit self, a: Int, b: Int, c: Int) -> Int {
  @starts.extend([a, b, c])
  @twins.grow_by(3, none)
  @starts.size - 3
}

fn Mesh.link(edit self, side: Int, twin: Int?) {
  @twins[side] = twin
  if twin is some(other) { @twins[other] = side } else { @rim_sides[@starts[side]] = side }
}

// Whether the triangle can be cut off the outline without touching the rest of it.
fn is_ear(a: Point, b: Point, c: Point, corners: [Corner]) -> Bool {
  turn(a, b, c) > 0 and corners.all(corner => {
    p = corner.point
    turn(c, a, p) < 0 or turn(a, b, p) < 0 or turn(b, c, p) < 0 or p == a or p == b or p == c
  })
}

fn Mesh.clip_ears(edit self, take corners: List<Corner>) {
  var at = 0, misses = 0
  while corners.size >= 3 {
    at %= corners.size
    a = corners[(at - 1).floor_mod(corners.size)]
    b = corners[at]
    c = corners[(at + 1) % corners.size]
    if is_ear(a.point, b.point, c.point, corners) {
      _ = @add_triangle(a.vertex, b.vertex, c.vertex)
      corners.remove(at)
      misses = 0
    } else {
      misses += 1
      if misses > corners.size { panic("an outline with no tangle has an ear") }
    }

    at += 1
  }
}

fn Mesh.find_twins(edit self) {
  var sides = Map<(Int, Int), Int>()
  for side, start in @starts { sides[(start, @end(side))] = side }
  for (start, end), side in sides { @link(side, sides.get((end, start))) }
}

// Adds the rim's vertices between these two, which one side joins so far. It works by halves,
// since adding them in order would take far more flips.
fn Mesh.fill_rim(edit self, from: Int, to: Int) {
  if to - from < 2 { return }
  middle = (from + to) / 2
  @split(@rim_sides[from], middle)
  @fill_rim(from, middle)
  @fill_rim(middle, to)
}

// Cuts a side's triangle in two at a vertex on that side. The side becomes its own first half, and
// this returns the second half. The caller has to link both.
fn Mesh.halve_triangle(edit self, side: Int, vertex: Int) -> Int {
  cut = next_side(side)
  second_half = @add_triangle(vertex, @starts[cut], @end(cut))
  @link(second_half + 1, @twins[cut])
  @starts[cut] = vertex
  @link(second_half + 2, cut)
  second_half
}

fn Mesh.split(edit self, side: Int, vertex: Int) {
  second_half = @halve_triangle(side, vertex)
  var suspects: List<Int> = [previous_side(side), next_side(second_half)]
  if @twins[side] is some(twin) {
    twins_second_half = @halve_triangle(twin, vertex)
    @link(side, twins_second_half)
    @link(second_half, twin)
    suspects.extend([previous_side(twin), next_side(twins_second_half)])
  } else {
    @link(second_half, none)
  }

  @flip_thin_triangles(suspects)
}

// Returns the cosine and sine of the angle that faces a side, both times the same positive number.
fn Mesh.facing_angle(self, side: Int) -> (F64, F64) {
  apex = @places[@starts[previous_side(side)]]
  (to_start, to_end) = (@places[@starts[side]] - apex, @places[@end(side)] - apex)
  (to_start.dot(to_end), to_start.cross(to_end))
}

// Whether the angles that face a side and its twin add up to more than half a turn. The margin
// keeps rounding from flipping a rectangle's diagonal back and forth forever.
fn Mesh.should_flip(self, side: Int, twin: Int) -> Bool {
  (cos_a, sin_a) = @facing_angle(side)
  (cos_b, sin_b) = @facing_angle(twin)
  sin_a * cos_b + cos_a * sin_b < -1e-12 * (cos_a.abs() + sin_a.abs()) * (cos_b.abs() + sin_b.abs())
}

fn Mesh.flip_thin_triangles(edit self, take suspects: List<Int>) {
  while suspects.pop() is some(side) {
    twin = @twins[side] else continue
    if not @should_flip(side, twin) { continue }

    // Both triangles turn one step around the four sides that enclose them.
    (a, b, c, d) = (next_side(side), previous_side(side), next_side(twin), previous_side(twin))
    ring = [a, b, c, d]
    next_starts = [@starts[b], @starts[c], @starts[d], @starts[a]]
    next_twins = [@twins[b], @twins[c], @twins[d], @twins[a]]
    (@starts[side], @starts[twin]) = (@starts[d], @starts[b])
    for at, each in ring {
      @starts[each] = next_starts[at]
      @link(each, next_twins[at])
    }

    suspects.extend(ring)
  }
}

// How much the spacing may widen with each millimeter. A gradual change keeps the triangles plump.
pub const spacing_slope = 0.3

pub data TooManyVertices {}

fn Mesh.side_length(self, side: Int) -> F64 {
  (@places[@end(side)] - @places[@starts[side]]).length()
}

// Adds vertices inside the panel until no inner side is longer than the spacing at both its ends.
// The rim is left as it is, since it has to match the panels that are sewn to it.
pub fn Mesh.refine(
  edit self,
  rim_spacings: [F64],
  max_vertices: Int,
  spacing_at: fn(Place) -> F64,
) {
  // The triangle on a long side of the rim needs long inner sides too, or cutting would never end.
  var spacings = copy rim_spacings
  for side in @rim_sides {
    for vertex in [@starts[side], @end(side)] {
      spacings[vertex] = max(spacings[vertex], @side_length(side))
    }
  }

  // Each pass cuts only the sides that are nearly the longest. Cutting a side of a triangle that
  // has a much longer one would make slivers.
  var longest = F64.infinity()
  while longest > 0.0 {
    cutoff = 0.8 * longest
    longest = 0.0
    for side in 0..@starts.size {
      length = @side_length(side)
      (at_start, at_end) = (spacings[@starts[side]], spacings[@end(side)])
      if length <= max(at_start, at_end) or @twins[side] is none { continue }
      longest = max(longest, min(length, cutoff))
      if length < cutoff { continue }

      if @places.size >= max_vertices { fail TooManyVertices {} }
      middle = @places[@starts[side]].mix(@places[@end(side)], 0.5)
      @places.push(middle)
      spacings.push(min(spacing_at(middle), min(at_start, at_end) + spacing_slope * length / 2.0))
      @split(side, @places.size - 1)
    }
  }
}
