// Outlines as the maker draws them. They're measured in whole micrometers, so that the question of
// whether two lines touch has an exact answer.
import vectors

pub const micrometers_per_mm = 1000

// A kilometer, which is as far from the origin as `turn` can work without overflow.
pub const max_micrometers = 1_000_000_000

pub type Coordinate = Int where -max_micrometers <= it <= max_micrometers
pub data Point { x: Coordinate, y: Coordinate }

// A place on a panel in millimeters, for the work that needn't be exact.
pub type Place = vectors.Vec2<F64>

pub fn to_mm(micrometers: Int) -> F64 { F64(micrometers) / F64(micrometers_per_mm) }

pub fn Point.place(self) -> Place { vectors.vec2(to_mm(@x), to_mm(@y)) }

// Writes a length in millimeters, with only the decimals that it needs.
pub fn mm_text(micrometers: Int) -> Text { "{to_mm(micrometers)}" }

// Writes a point as a pattern file does.
pub fn Point.written(self) -> Text { "{mm_text(@x)},{mm_text(@y)}" }

// Twice the area of the triangle. It's positive if the corners run clockwise on the page, where y
// points down, and zero if they're in line.
pub fn turn(a: Point, b: Point, c: Point) -> Int {
  claim never panics

  (b.x - a.x) * (c.y - a.y) - (b.y - a.y) * (c.x - a.x)
}

pub fn is_clockwise(corners: [Point]) -> Bool {
  var twice_area: i128 = 0
  for at in 2..corners.size {
    twice_area += i128(turn(corners[0], corners[at - 1], corners[at]))
  }

  twice_area > 0
}

// The length of the line through these points, to the nearest micrometer.
pub fn path_length(points: [Point]) -> Int {
  var mm = 0.0
  for at in 1..points.size { mm += (points[at].place() - points[at - 1].place()).length() }
  (mm * F64(micrometers_per_mm)).round().to_int() else panic("a length is finite")
}

fn is_on_segment(point: Point, a: Point, b: Point) -> Bool {
  turn(a, b, point) == 0
    and min(a.x, b.x) <= point.x <= max(a.x, b.x)
    and min(a.y, b.y) <= point.y <= max(a.y, b.y)
}

fn segments_cross(a: Point, b: Point, c: Point, d: Point) -> Bool {
  turn(a, b, c).sign() * turn(a, b, d).sign() < 0
    and turn(c, d, a).sign() * turn(c, d, b).sign() < 0
}

// Finds a side of a closed outline that crosses or touches another part of it, and returns the
// index of the corner that the side starts from.
pub fn find_tangle(corners: [Point]) -> Int? {
  for side, start in corners {
    side_end = (side + 1) % corners.size
    end = corners[side_end]
    for other, corner in corners {
      if other == side or other == side_end { continue }
      if is_on_segment(corner, start, end) { return side }
      if segments_cross(start, end, corner, corners[(other + 1) % corners.size]) { return side }
    }
  }

  none
}
