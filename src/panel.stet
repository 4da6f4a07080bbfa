// One flat piece of fabric, as it's seen from its printed side.
import ./outline { Place, Point, to_mm }

// A length in micrometers.
pub type Length = Int where 0 <= it <= outline.max_micrometers
pub type PatchSize = Length where it > 0

// How far patches' colors move toward the channels', in percent.
pub type Pale = Int where 0 <= it <= 90

// A named stretch of a panel's outline.
pub data Edge { name: Text, points: List<Point> } where points.size >= 2

pub fn Edge.start(self) -> Point { @points[0] }
pub fn Edge.end(self) -> Point { @points[@points.size - 1] }
pub fn Edge.length(self) -> Int { outline.path_length(@points) }

// The place that's this fraction of the way along the edge, and the edge's direction there.
pub fn Edge.part_way(self, fraction: F64) -> (Place, Place) {
  var left = fraction * to_mm(@length()), at = 0
  loop {
    step = @points[at + 1].place() - @points[at].place()
    if left <= step.length() or at + 2 == @points.size {
      direction = step.normalize_or_zero()
      return (@points[at].place() + direction.scale(left), direction)
    }

    left -= step.length()
    at += 1
  }
}

// A circle with a patch size of its own, which changes to the size around it over the distance
// `fade` outside the circle.
pub data Area { center: Point, radius: Length, fade: Length, patch_size: PatchSize }

// How many millimeters outside the circle a place is, or 0 if it's inside.
pub fn Area.distance_to(self, place: Place) -> F64 {
  max((place - @center.place()).length() - to_mm(@radius), 0.0)
}

// How many millimeters a place is inside the far end of the fade, or 0 if it's beyond that.
pub fn Area.depth_at(self, place: Place) -> F64 {
  max(to_mm(@radius + @fade) - (place - @center.place()).length(), 0.0)
}

// Whether an area's circle and all of its fade lie inside another's circle. They may touch it.
spec fn lies_inside(inner: Area, outer: Area) -> Bool {
  room = outer.radius - inner.radius - inner.fade
  (across, down) = (inner.center.x - outer.center.x, inner.center.y - outer.center.y)
  room >= 0 and across * across + down * down <= room * room
}

spec fn is_covered(areas: [Area], at: Int) -> Bool {
  at >= 0 and any later in at + 1..areas.size { lies_inside(areas[at], areas[later]) }
}

fn Area.covers(self, other: Area) -> Bool {
  claim never panics
  claim result == lies_inside(other, self)

  room = @radius - (other.radius + other.fade)
  (across, down) = (@center.x - other.center.x, @center.y - other.center.y)
  room >= 0 and across * across + down * down <= room * room
}

fn without_covered(areas: [Area]) -> List<Area> {
  var kept = List<Area>()
  for at, area in areas {
    if not areas[at + 1..].any(later => later.covers(area)) { kept.push(area) }
  }

  kept
}

// The edges run clockwise, end to end, around an outline that doesn't touch itself.
pub type Panel {
  pub readonly name: Text,
  pub readonly edges: List<Edge>,
  pub readonly patch_size: PatchSize,
  pub readonly areas: List<Area>,
  pub readonly pale: Pale,
}
  // A panel holds no covered area, so no code can give one an effect.
  claim every at in 0..@areas.size { not is_covered(@areas, at) }

pub type Flaw = no_area | gap(from: Text, to: Text) | tangle(near: Point)

fn corners_of(edges: [Edge]) -> List<Point> {
  edges.flat_map(edge => copy edge.points[..edge.points.size - 1])
}

fn turned_around(edges: [Edge]) -> List<Edge> {
  edges.reversed().map(edge => Edge { name: edge.name, points: edge.points.reversed() })
}

// The edges may be given in either direction around the panel.
pub fn Panel.new(
  name: Str,
  edges: [Edge],
  patch_size: PatchSize,
  areas: [Area],
  pale: Pale,
) -> Panel {
  // All the areas that aren't covered are kept, in order.
  claim if succeeds {
    result.areas
      == range_list(0, areas.size).filter(at => not is_covered(areas, at)).map(at => areas[at])
  }

  for at, edge in edges {
    next = edges[(at + 1) % edges.size]
    if edge.end() != next.start() { fail Flaw.gap(edge.name, next.name) }
  }

  corners = corners_of(edges)
  if corners.size < 3 { fail Flaw.no_area }
  if outline.find_tangle(corners) is some(at) { fail Flaw.tangle(corners[at]) }

  clockwise = if outline.is_clockwise(corners) { copy edges } else { turned_around(edges) }
  Panel { name, edges: clockwise, patch_size, areas: without_covered(areas), pale }
}

// Every point of the outline once, clockwise from the start of the first edge.
pub fn Panel.corners(self) -> List<Point> { corners_of(@edges) }

// The patch size that's wanted at a place, in millimeters. A later area lies over an earlier one.
pub fn Panel.patch_size_at(self, place: Place) -> F64 {
  var size = to_mm(@patch_size)
  for area in @areas {
    distance = area.distance_to(place)
    inside = to_mm(area.patch_size)
    if distance == 0.0 {
      size = inside
    } else if distance < to_mm(area.fade) {
      size = inside + (size - inside) * distance / to_mm(area.fade)
    }
  }

  size
}

fn mirror(point: Point) -> Point { Point { x: -point.x, y: point.y } }

// The panel for the puppet's other side, flipped left to right.
pub fn Panel.mirrored(self, name: Str, pale: Pale) -> Panel {
  edges = @edges.map(edge => Edge { name: edge.name, points: edge.points.map(mirror) })
  areas = @areas.map(area => Area { ..area, center: mirror(area.center) })
  Panel { name, edges: turned_around(edges), patch_size: @patch_size, areas, pale }
}

// Deleting a covered area's line uncovers no other area, and covers none.
pub proof fn deleting_uncovers_nothing(areas: [Area], deleted: Size) {
  require is_covered(areas, deleted)

  spec rest = areas[..deleted] + areas[deleted + 1..]
  claim every at in 0..rest.size {
    is_covered(rest, at) == is_covered(areas, if at < deleted { at } else { at + 1 })
  }

  prove every inner in areas {
    every outer in areas {
      if lies_inside(inner, areas[deleted]) and lies_inside(areas[deleted], outer) {
        lies_inside(inner, outer)
      }
    }
  } by {
    covering_carries_over(inner, areas[deleted], outer)
  }
}

proof fn covering_carries_over(inner: Area, middle: Area, outer: Area) {
  claim if lies_inside(inner, middle) and lies_inside(middle, outer) { lies_inside(inner, outer) }

  if lies_inside(inner, middle) and lies_inside(middle, outer) {
    triangle_inequality(
      inner.center.x - middle.center.x,
      inner.center.y - middle.center.y,
      middle.radius - inner.radius - inner.fade,
      middle.center.x - outer.center.x,
      middle.center.y - outer.center.y,
      outer.radius - middle.radius,
    )
  }
}

// Two steps, (a, b) of at most r and (c, d) of at most s, go no farther than r + s.
proof fn triangle_inequality(a: Int, b: Int, r: Int, c: Int, d: Int, s: Int) {
  require r >= 0, s >= 0, a * a + b * b <= r * r, c * c + d * d <= s * s
  claim (a + c) * (a + c) + (b + d) * (b + d) <= (r + s) * (r + s)

  spec dot = a * c + b * d
  spec cross = a * d - b * c
  prove dot * dot + cross * cross == (a * a + b * b) * (c * c + d * d)
  prove (a * a + b * b) * (c * c + d * d) <= (r * r) * (s * s)
  prove dot * dot <= (r * s) * (r * s)
  roots_keep_order(dot, r * s)
}

proof fn roots_keep_order(x: Int, y: Int) {
  claim if y >= 0 and x * x <= y * y { x <= y }
}
