// One flat piece of fabric, as it's seen from its printed side.
import ./outline { Point }

// A length in micrometers.
pub type Length = Int where 0 <= it <= outline.max_micrometers
pub type PatchSize = Length where it > 0

// A named stretch of a panel's outline.
pub data Edge { name: Text, points: List<Point> } where points.size >= 2

pub fn Edge.start(self) -> Point { @points[0] }
pub fn Edge.end(self) -> Point { @points[@points.size - 1] }
pub fn Edge.length(self) -> Int { outline.path_length(@points) }

// The edges run clockwise, end to end, around an outline that doesn't touch itself.
pub type Panel {
  pub readonly name: Text,
  pub readonly edges: List<Edge>,
  pub readonly patch_size: PatchSize,
}

pub type Flaw = no_area | gap(from: Text, to: Text) | tangle(near: Point)

fn corners_of(edges: [Edge]) -> List<Point> {
  edges.flat_map(edge => copy edge.points[..edge.points.size - 1])
}

// The edges may be given in either direction around the panel.
pub fn Panel.new(name: Str, edges: [Edge], patch_size: PatchSize) -> Panel {
  for at, edge in edges {
    next = edges[(at + 1) % edges.size]
    if edge.end() != next.start() { fail Flaw.gap(edge.name, next.name) }
  }

  corners = corners_of(edges)
  if corners.size < 3 { fail Flaw.no_area }
  if outline.find_tangle(corners) is some(at) { fail Flaw.tangle(corners[at]) }

  if outline.is_clockwise(corners) { return Panel { name, edges, patch_size } }
  reversed = edges.reversed().map(edge => Edge { name: edge.name, points: edge.points.reversed() })
  Panel { name, edges: reversed, patch_size }
}

// Every point of the outline once, clockwise from the start of the first edge.
pub fn Panel.corners(self) -> List<Point> { corners_of(@edges) }
