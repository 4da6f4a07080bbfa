// A panel's sewing line, however its edges are named, split or directed. A position on it is a
// distance clockwise in millimeters, and is the same in every pattern that has that line.
import ./outline { Point, turn }
import ./panel { Edge, Panel }

// Positions that are this near are one, and differ only by rounding. A maker's points are at least
// 0.001 mm apart.
pub const rounding = 1e-5

pub type SewingLine {
  // Only the points where the line bends, clockwise from the leftmost and back to it.
  pub readonly bends: List<Point>,
  positions: List<F64>,
}

pub fn SewingLine.new(panel: Panel) -> SewingLine {
  corners = panel.corners()
  var found = List<Point>()
  for at, corner in corners {
    (before, after) = (corners[(at - 1).floor_mod(corners.size)], corners[(at + 1) % corners.size])
    if turn(before, corner, after) != 0 { found.push(corner) }
  }

  first = found.find_min_by(bend => (bend.x, bend.y)) else panic("an outline bends")
  bends = found[first..] + found[..=first]
  var positions: List<F64> = [0.0]
  for at in 1..bends.size {
    positions.push(positions[at - 1] + (bends[at].place() - bends[at - 1].place()).length())
  }

  SewingLine { bends, positions }
}

pub fn SewingLine.perimeter(self) -> F64 { @positions[@positions.size - 1] }

pub fn SewingLine.position_of(self, point: Point) -> F64 {
  for at in 0..@bends.size - 1 {
    if outline.is_on_segment(point, @bends[at], @bends[at + 1]) {
      return @positions[at] + (point.place() - @bends[at].place()).length()
    }
  }

  panic("the point is on the sewing line")
}

// The same position, from 0 up to the perimeter.
pub fn within_lap(position: F64, perimeter: F64) -> F64 {
  position - perimeter * (position / perimeter).floor()
}

// The part of a sewing line that an edge covers. It may run on into the next lap.
pub data Span { start: F64, length: F64, perimeter: F64 }

pub fn SewingLine.span_of(self, edge: Edge) -> Span {
  (start, end) = (@position_of(edge.start()), @position_of(edge.end()))
  length = if start < end { end - start } else { end - start + @perimeter() }
  Span { start, length, perimeter: @perimeter() }
}

pub fn Span.position_at(self, fraction: F64) -> F64 { @start + fraction * @length }
pub fn Span.fraction_at(self, position: F64) -> F64 { (position - @start) / @length }
pub fn Span.end(self) -> F64 { @start + @length }
