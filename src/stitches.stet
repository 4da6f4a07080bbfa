// Pairs up points along the two edges of a seam. The ease is spread evenly, so a point that's a
// third of the way along one edge meets the point that's a third of the way along the other.
import ./mesh { RimPoint, TooManyVertices }
import ./outline { Place, Point, to_mm }
import ./panel { Panel }
import ./sewing_line

// How many of the mesh's longest sides it takes to cross a patch.
pub const sides_per_patch = 20.0

// How many it takes to cross one of the panel's own patches, just inside an area of larger ones.
// It's enough to find those patches, and asks nothing more of an area with up to five times their
// size.
const sides_per_nearby_patch = 4.0

// The longest that the mesh's sides may be at a place. It narrows on the way into an area of small
// patches, and on the way out of one of large patches, so that no patch can hide between two
// vertices.
pub fn spacing_at(panel: Panel, place: Place) -> F64 {
  var spacing = panel.patch_size_at(place) / sides_per_patch, depth = 0.0
  for area in panel.areas {
    inside = to_mm(area.patch_size) / sides_per_patch
    spacing = min(spacing, inside + mesh.spacing_slope * area.distance_to(place))
    depth = max(depth, area.depth_at(place))
  }

  min(spacing, to_mm(panel.patch_size) / sides_per_nearby_patch + mesh.spacing_slope * depth)
}

// An edge, in the direction that it's sewn. `fractions` says how far along it each point is, from 0
// to 1, and `length` is in millimeters.
pub type Track { panel: read Panel, points: List<Point>, fractions: List<F64>, length: F64 }

pub fn Track.new(panel: Panel, points: [Point]) -> Track {
  var length = 0.0, distances: List<F64> = [0.0]
  for at in 1..points.size {
    length += (points[at].place() - points[at - 1].place()).length()
    distances.push(length)
  }

  Track { panel, points, fractions: distances.map(distance => distance / length), length }
}

fn Track.corner(self, at: Int) -> RimPoint {
  RimPoint { place: @points[at].place(), corner: @points[at] }
}

// The point at a fraction that falls between the corner `next` and the one before it.
fn Track.before_corner(self, next: Int, fraction: F64) -> RimPoint {
  share = (fraction - @fractions[next - 1]) / (@fractions[next] - @fractions[next - 1])
  RimPoint { place: @points[next - 1].place().mix(@points[next].place(), share) }
}

// Two points that are one once the seam is sewn. `fraction` says how far along the tracks they are.
pub data Stitch { first: RimPoint, second: RimPoint, fraction: F64, spacing: F64 }

pub fn Stitch.flipped(self) -> Stitch { Stitch { ..self, first: @second, second: @first } }

type Needle { first: Track, second: Track, max_stitches: Int, stitches: List<Stitch> = [] }

fn Needle.stitch(self, first: RimPoint, second: RimPoint, fraction: F64) -> Stitch {
  spacing = min(spacing_at(@first.panel, first.place), spacing_at(@second.panel, second.place))
  Stitch { first, second, fraction, spacing }
}

fn Needle.between(self, start: Stitch, end: Stitch, share: F64) -> Stitch {
  @stitch(
    RimPoint { place: start.first.place.mix(end.first.place, share) },
    RimPoint { place: start.second.place.mix(end.second.place, share) },
    start.fraction + share * (end.fraction - start.fraction),
  )
}

// Sews straight on to `end`, with as many stitches on the way as the finer side needs.
fn Needle.sew_to(edit self, end: Stitch) {
  if @stitches.size >= @max_stitches { fail TooManyVertices {} }
  if @stitches.last() is some(start) {
    gap = max(
      (end.first.place - start.first.place).length(),
      (end.second.place - start.second.place).length(),
    )
    if gap > min(start.spacing, end.spacing) {
      @sew_to(@between(start, end, 0.5))
      return @sew_to(end)
    }
  }

  @stitches.push(end)
}

// Sews to each of the stops that come before `end`.
fn Needle.sew_stops(edit self, stops: [F64], end: Stitch) {
  start = @stitches.last() else return
  rounding = sewing_line.rounding / min(@first.length, @second.length)
  for stop in stops[stops.partition_point(each => each <= start.fraction + rounding)..] {
    if stop >= end.fraction - rounding { return }
    @sew_to(@between(start, end, (stop - start.fraction) / (end.fraction - start.fraction)))
  }
}

// Returns the stitches from the start of both tracks to their end. Each corner of either has one,
// and so does each of the `stops`, which are rising fractions.
pub fn sew(first: Track, second: Track, max_stitches: Int, stops: [F64] = []) -> List<Stitch> {
  // Corners that are this near to facing each other share a stitch. It's less than half of the
  // micrometer that separates two corners of one edge, so no corner has two partners.
  tolerance = 0.0004 / max(first.length, second.length)

  var needle = Needle { first, second, max_stitches }, next_first = 0, next_second = 0
  while next_first < first.points.size {
    (along_first, along_second) = (first.fractions[next_first], second.fractions[next_second])
    var on_first = first.corner(next_first), on_second = second.corner(next_second)
    if along_first < along_second - tolerance {
      on_second = second.before_corner(next_second, along_first)
    } else if along_second < along_first - tolerance {
      on_first = first.before_corner(next_first, along_second)
    }

    fraction = if on_first.corner is none { along_second } else { along_first }
    stitch = needle.stitch(on_first, on_second, fraction)
    needle.sew_stops(stops, stitch)
    needle.sew_to(stitch)
    if on_first.corner is not none { next_first += 1 }
    if on_second.corner is not none { next_second += 1 }
  }

  needle.stitches
}
