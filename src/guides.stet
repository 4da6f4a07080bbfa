// Finds the guides that show where to sew or cut a narrow dart or slit. The allowances of its two
// sides fill it, so it has no cutting line.
import vectors { vec2 }
import ./outline { Place, Point, to_mm }
import ./panel { Length }

// In millimeters. A guide is only narrower where the panel is in the way.
const full_width = 0.5

// A straight part of a guide. It runs clockwise along the sewing line, and its width changes evenly
// from one end to the other. `outward` has a length of 1.
pub type Band { from: Place, to: Place, outward: Place, from_width: F64, to_width: F64 }

fn Band.length(self) -> F64 { (@to - @from).length() }

pub fn Band.corners(self) -> [Place; 4] {
  [@to, @from, @from + @outward.scale(@from_width), @to + @outward.scale(@to_width)]
}

// The line from one corner to the next. `across` and `down` lead to its end, in micrometers.
type Segment { start: Point, across: Int, down: Int, micrometers: F64 }

fn Segment.new(start: Point, end: Point) -> Segment {
  (across, down) = (end.x - start.x, end.y - start.y)
  Segment { start, across, down, micrometers: F64(across * across + down * down).sqrt() }
}

fn Segment.length(self) -> F64 { @micrometers / F64(outline.micrometers_per_mm) }

// A point's place in millimeters, with x along the segment and y straight out from it. Only the
// last step rounds, so a right angle and a gap of just two allowances stay exact on a slanted
// segment.
fn Segment.locate(self, point: Point) -> Place {
  (x, y) = (point.x - @start.x, point.y - @start.y)
  scale = @micrometers * F64(outline.micrometers_per_mm)
  vec2(F64(x * @across + y * @down) / scale, F64(x * @down - y * @across) / scale)
}

// Another segment of the outline, located from the segment that it faces.
type Wall { from: Place, to: Place }

fn Wall.gap_at(self, x: F64) -> F64 {
  @from.y + (@to.y - @from.y) * (x - @from.x) / (@to.x - @from.x)
}

// The x at which the gap passes through this size, if it does.
fn Wall.crossing(self, gap: F64) -> F64? {
  if (@from.y < gap) == (@to.y < gap) { return none }
  @from.x + (@to.x - @from.x) * (gap - @from.y) / (@to.y - @from.y)
}

// Some segments in a row, which lie within `radius` of their first point. Passing over a far chain
// all at once keeps an outline of many points quick.
type Chain { points: List<Point>, radius: F64 }

const segments_per_chain = 16

fn chains_of(corners: [Point]) -> List<Chain> {
  closed = corners + [corners[0]]
  List.filled_by(corners.size.ceil_div(segments_per_chain), at => {
    points = closed[at * segments_per_chain..].first_items(segments_per_chain + 1)
    Chain { points, radius: to_mm(outline.path_length(points) + 1) }  // The length is rounded.
  })
}

// The segments by which a line straight outward might enter the panel within `reach`. The outline
// runs clockwise, so they're among those that run the other way.
fn Segment.walls(self, chains: [Chain], reach: F64) -> List<Wall> {
  var walls = List<Wall>()
  for Chain { points, radius } in chains {
    var to = @locate(points[0])
    if not (-radius < to.x < @length() + radius and -radius < to.y < reach + radius) { continue }

    for point in points[1..] {
      from = @locate(point)
      is_opposite = max(from.x, 0.0) < min(to.x, @length())
      if is_opposite and max(from.y, to.y) > 0.0 and min(from.y, to.y) <= reach {
        walls.push(Wall { from, to })
      }

      to = from
    }
  }

  walls
}

// Cuts a segment wherever a wall starts or ends, comes within reach, or starts to narrow the guide.
fn cuts_for(walls: [Wall], length: F64, reach: F64) -> List<F64> {
  var cuts: List<F64> = [0.0, length]
  for wall in walls {
    cuts.extend([wall.from.x, wall.to.x])
    cuts.append([full_width, reach].filter_map(gap => wall.crossing(gap)))
  }

  cuts.retain(x => 0.0 <= x <= length)
  cuts.sort_by(x => x)
  cuts.dedup()
  cuts
}

// The nearest wall within reach between each cut and the next. Walls never cross, so the one that's
// nearest halfway is nearest all the way.
fn nearest_walls(walls: [Wall], cuts: [F64], reach: F64) -> List<Wall?> {
  var nearest: List<Wall?> = List.filled(cuts.size - 1, none)
  var gaps = List.filled(cuts.size - 1, reach)
  for wall in walls {
    first = cuts.partition_point(x => x < wall.from.x)
    last = cuts.partition_point(x => x <= wall.to.x) - 1
    for at in first..last {
      gap = wall.gap_at((cuts[at] + cuts[at + 1]) / 2.0)
      if 0.0 < gap <= gaps[at] { (nearest[at], gaps[at]) = (wall, gap) }
    }
  }

  nearest
}

fn bands_along(start: Point, end: Point, chains: [Chain], reach: F64) -> List<Band> {
  segment = Segment(start, end)
  walls = segment.walls(chains, reach)
  cuts = cuts_for(walls, segment.length(), reach)
  direction = (end.place() - start.place()).normalize_or_zero()
  var bands = List<Band>()
  for at, wall in nearest_walls(walls, cuts, reach) {
    nearest = wall else continue
    (from, to) = (cuts[at], cuts[at + 1])
    bands.push(Band {
      from: start.place() + direction.scale(from),
      to: start.place() + direction.scale(to),
      outward: direction.perpendicular().scale(-1.0),
      from_width: min(nearest.gap_at(from), full_width),
      to_width: min(nearest.gap_at(to), full_width),
    })
  }

  bands
}

// The parts of a clockwise outline from which a line straight outward meets the panel again within
// two allowances, in order.
fn find_bands(corners: [Point], allowance: Length) -> List<Band> {
  chains = chains_of(corners)
  var bands = List<Band>()
  for at, start in corners {
    bands.append(bands_along(start, corners[(at + 1) % corners.size], chains, to_mm(2 * allowance)))
  }

  bands
}

// A dash and its gap take at most 3 mm, so there's one that near a tip that's too thin to print. In
// a hairline slit, both sides' dashes fall on one line, so a gap is as long as two dashes, and the
// other side can't fill it.
const max_dash = 1.0

// Pictures round to this, so they can't show a shorter guide, or a shorter break in one.
const least_length = 0.01

fn Band.leads_to(self, next: Band) -> Bool { (next.from - @to).length() < least_length }

// Joins bands into runs that are dashed as one, so that a curve of many points gets whole dashes. A
// run ends where the line turns back, which puts a dash at a dart's tip, even a rounded one.
fn runs_of(bands: [Band]) -> List<List<Band>> {
  // The outline may start partway along a guide, so this starts after a break.
  var first = 1
  while first < bands.size and bands[first - 1].leads_to(bands[first]) { first += 1 }

  var runs = List<List<Band>>()
  for at in 0..bands.size {
    band = bands[(first + at) % bands.size]
    if edit runs.last() is some(run) and carries_on(run, band) {
      run.push(band)
    } else {
      runs.push([band])
    }
  }

  runs
}

fn carries_on(run: [Band], next: Band) -> Bool {
  (first, last) = (run[0], run[run.size - 1])
  last.leads_to(next)
    and next.outward.dot(first.outward) >= 0.0
    and next.outward.dot(last.outward) >= 0.0
}

// The part between two distances from the band's start.
fn Band.between(self, near: F64, far: F64) -> Band {
  (first, last) = (near / @length(), far / @length())
  Band {
    from: @from.mix(@to, first),
    to: @from.mix(@to, last),
    outward: @outward,
    from_width: @from_width + first * (@to_width - @from_width),
    to_width: @from_width + last * (@to_width - @from_width),
  }
}

// A run starts and ends with half a dash, so two that meet make a whole one.
fn dash_run(run: [Band]) -> List<Band> {
  length = run.sum(band => band.length())
  if length < least_length { return [] }

  gaps = (length / (3.0 * max_dash)).ceil()
  dash = length / (3.0 * gaps)

  // `start` is how far along the band the dash starts. It's negative if that's before the band.
  var pieces = List<Band>(), start = -dash / 2.0
  for band in run {
    loop {
      (near, far) = (max(start, 0.0), min(start + dash, band.length()))
      if near < far { pieces.push(band.between(near, far)) }
      if start + dash > band.length() { break }
      start += 3.0 * dash
    }

    start -= band.length()
  }

  pieces
}

// The inked parts of a clockwise outline's guides. A dash that bends is in several pieces.
pub fn dashes(corners: [Point], allowance: Length) -> List<Band> {
  runs_of(find_bands(corners, allowance)).flat_map(run => dash_run(run))
}
