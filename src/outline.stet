// Outlines as the maker draws them. They're measured in whole micrometers, so that the question of
// whether two lines touch has an exact answer.
import vectors

pub const micrometers_per_mm = 1000

// A kilometer, which is as far from the origin as `turn` can work without overflow.
pub const max_micrometers = 1_000_000_000

pub type Coordinate = Int where -max_micrometers <= it <= max_micrometers
pub data Point { x: Coordinate, y: Coordinate }

// A place on a panel in millimeters, for the work that needn't be exact.
pub type Place = vectors.Vec2<F64>

pub fn to_mm(micrometers: Int) -> F64 { F64(micrometers) / F64(micrometers_per_mm) }

pub fn Point.place(self) -> Place { vectors.vec2(to_mm(@x), to_mm(@y)) }

// Writes a length in millimeters, with only the decimals that it needs.
pub fn mm_text(micrometers: Int) -> Text { "{to_mm(micrometers)}" }

// Writes a point as a pattern file does.
pub fn Point.written(self) -> Text { "{mm_text(@x)},{mm_text(@y)}" }

// Twice the area of the triangle. It's positive if the corners run clockwise on the page, where y
// points down, and zero if they're in line.
pub fn turn(a: Point, b: Point, c: Point) -> Int {
  claim never panics

  (b.x - a.x) * (c.y - a.y) - (b.y - a.y) * (c.x - a.x)
}

pub fn is_clockwise(corners: [Point]) -> Bool {
  var twice_area: i128 = 0
  for at in 2..corners.size {
    twice_area += i128(turn(corners[0], corners[at - 1], corners[at]))
  }

  twice_area > 0
}

// A line's straight parts are measured this finely, so that rounding them doesn't add up.
const picometers_per_micrometer = 1_000_000

// Three kilometers, which is farther than any two points can be from each other.
const max_picometers = 3 * max_micrometers * picometers_per_micrometer

spec fn square(n: Int) -> Int { n * n }

// The distance between two points, rounded down.
fn picometers_between(a: Point, b: Point) -> Int {
  claim never panics
  claim terminates
  spec exact_square = (square(b.x - a.x) + square(b.y - a.y)) * square(picometers_per_micrometer)
  claim result >= 0 and square(result) <= exact_square < square(result + 1)

  (across, down) = (b.x - a.x, b.y - a.y)
  wanted =
    i128(across * across + down * down) * picometers_per_micrometer * picometers_per_micrometer
  var low = 0, high = max_picometers
  while high - low > 1 {
    // This is a binary search for the square root.
    invariant 0 <= low < high <= max_picometers and low * low <= wanted < high * high
    decreases high - low

    middle = (low + high) / 2
    if i128(middle) * middle <= wanted { low = middle } else { high = middle }
  }

  low
}

spec fn picometers_along(points: [Point]) -> Int {
  range_list(1, points.size).sum(at => picometers_between(points[at - 1], points[at]))
}

// The length of the line through these points, to the nearest micrometer.
pub spec fn micrometers_along(points: [Point]) -> Int {
  (picometers_along(points) + picometers_per_micrometer / 2) / picometers_per_micrometer
}

// It uses no floats, so an edge has the same length wherever it's drawn, and whichever way it runs.
pub fn path_length(points: [Point]) -> Int {
  claim result == micrometers_along(points)

  var total: i128 = 0
  for at in 1..points.size { total += picometers_between(points[at - 1], points[at]) }
  Int((total + picometers_per_micrometer / 2) / picometers_per_micrometer)
}

pub fn is_on_segment(point: Point, a: Point, b: Point) -> Bool {
  turn(a, b, point) == 0
    and min(a.x, b.x) <= point.x <= max(a.x, b.x)
    and min(a.y, b.y) <= point.y <= max(a.y, b.y)
}

fn segments_cross(a: Point, b: Point, c: Point, d: Point) -> Bool {
  turn(a, b, c).sign() * turn(a, b, d).sign() < 0
    and turn(c, d, a).sign() * turn(c, d, b).sign() < 0
}

// Finds a side of a closed outline that crosses or touches another part of it, and returns the
// index of the corner that the side starts from.
pub fn find_tangle(corners: [Point]) -> Int? {
  for side, start in corners {
    side_end = (side + 1) % corners.size
    end = corners[side_end]
    for other, corner in corners {
      if other == side or other == side_end { continue }
      if is_on_segment(corner, start, end) { return side }
      if segments_cross(start, end, corner, corners[(other + 1) % corners.size]) { return side }
    }
  }

  none
}
