// The puppet's skin as though it were already sewn. It's made of spots, and every vertex of every
// panel's mesh lies on one. The vertices that a stitch joins lie on the same spot, so whatever is
// worked out for a spot holds on both sides of a seam.
import graph
import ./mesh { Mesh, RimPoint }
import ./pattern { Pattern, Seam }
import ./rim { Profile, Rim, Sample }
import ./stitches { Stitch, Track }

// A panel's index in the pattern, its mesh, and the spot for each of the mesh's vertices.
pub data Piece { panel: Size, mesh: Mesh, spots: List<Int> }

// A spot that's sewn to a kept panel, and what that panel shows there.
pub data Pin { spot: Int, sample: Sample }

pub type Cloth {
  // In the order of the pattern's panels. A kept panel has none.
  pub readonly pieces: List<Piece>,
  pub readonly spot_count: Int,
  // The pins along each seam between a kept panel and a piece.
  pub readonly pins: List<List<Pin>>,
}

// A seam that has a piece on its second side. If its first is kept, `printed` is the coat along it.
type LiveSeam { seam: Seam, printed: Profile? }

fn live_seams(pattern: Pattern, kept: Map<Int, Rim>) -> List<LiveSeam> {
  var found = List<LiveSeam>()
  for written in pattern.seams {
    var seam = copy written
    if kept.has(seam.second.panel) { swap(edit seam.first, edit seam.second) }
    if kept.has(seam.second.panel) { continue }
    printed = kept.get(seam.first.panel)?.along(pattern.edge(seam.first))
    found.push(LiveSeam { seam, printed })
  }

  found
}

// Both panels' edges run clockwise, so with the printed sides out they pass each other in opposite
// directions.
fn sew_seam(pattern: Pattern, live: LiveSeam, max_stitches: Int) -> List<Stitch> {
  seam = live.seam
  stitches.sew(
    Track(pattern.panels[seam.first.panel], pattern.edge(seam.first).points),
    Track(pattern.panels[seam.second.panel], pattern.edge(seam.second).points.reversed()),
    max_stitches,
    live.printed?.stops else [],
  )
}

// Lists each edge's stitches, by its panel's index and its own. They run clockwise, and `first` is
// their point on that edge. An open edge is treated as if it faced itself.
fn stitch_edges(
  pattern: Pattern,
  seams: [LiveSeam],
  max_stitches: Int,
) -> Map<(Int, Int), List<Stitch>> {
  var by_edge = Map<(Int, Int), List<Stitch>>(), room = max_stitches
  for live in seams {
    seam = live.seam
    sewn = sew_seam(pattern, live, room)
    room -= sewn.size
    by_edge[(seam.second.panel, seam.second.edge)] = sewn.reversed().map(stitch => stitch.flipped())
    by_edge[(seam.first.panel, seam.first.edge)] = sewn
  }

  for panel_index, panel in pattern.panels {
    for edge_index, edge in panel.edges {
      if by_edge.has((panel_index, edge_index)) { continue }
      hem = stitches.sew(Track(panel, edge.points), Track(panel, edge.points), room)
      room -= hem.size
      by_edge[(panel_index, edge_index)] = hem
    }
  }

  by_edge
}

// Whether these vertices could be lifted away from the rest without breaking a stitch.
spec fn comes_away(part: Set<Int>, joins: [(Size, Size)]) -> Bool {
  every (a, b) in joins { part.has(a) == part.has(b) }
}

// Gives each vertex its spot, and numbers the spots from 0 with no gaps.
fn assign_spots(vertex_count: Size, joins: [(Size, Size)]) -> List<Int> {
  require every (a, b) in joins { a < vertex_count and b < vertex_count }
  claim result.size == vertex_count

  // Vertices that are stitched together lie on one spot.
  claim every (a, b) in joins { result[a] == result[b] }

  // No others do: vertices that could be pulled apart never share a spot.
  claim every part: Set<Int> {
    if comes_away(part, joins) {
      every a in 0..vertex_count {
        every b in 0..vertex_count {
          if part.has(a) and not part.has(b) { result[a] != result[b] }
        }
      }
    }
  }

  var sets = graph.UnionFind.new()
  for at, (a, b) in joins {
    invariant every (c, d) in joins[..at] { sets.smallest_in_set(c) == sets.smallest_in_set(d) }
    invariant every part: Set<Int> {
      if comes_away(part, joins) {
        every vertex in 0..vertex_count {
          part.has(vertex) == part.has(sets.smallest_in_set(vertex))
        }
      }
    }

    _ = sets.union(a, b)
  }

  spec joined = sets
  var spots = List<Int>(), spot_count = 0
  for vertex in 0..vertex_count {
    invariant spots.size == vertex and sets.has_same_roots(joined)
    invariant every done in 0..vertex {
      0 <= joined.smallest_in_set(done) <= done
        and spots[done] == spots[joined.smallest_in_set(done)]
    }

    invariant every spot in spots { 0 <= spot < spot_count }
    invariant every a in 0..vertex {
      every b in 0..vertex {
        if spots[a] == spots[b] { joined.smallest_in_set(a) == joined.smallest_in_set(b) }
      }
    }

    lowest = sets.find(vertex)
    if lowest < vertex {
      spots.push(spots[lowest])
    } else {
      spots.push(spot_count)
      spot_count += 1
    }
  }

  spots
}

// Fails with TooManyVertices if the meshes would need more than `max_vertices` between them. `kept`
// has the rims of the panels that are already printed, by their indexes.
pub fn Cloth.new(pattern: Pattern, max_vertices: Int, kept: Map<Int, Rim> = Map()) -> Cloth
    uses nothing {
  seams = live_seams(pattern, kept)
  stitches_by_edge = stitch_edges(pattern, seams, max_vertices)

  // Here the vertices of all the meshes are counted in one sequence.
  var meshes = List<(Size, Mesh)>(), vertex_count = 0
  var vertices_by_edge = Map<(Int, Int), List<Int>>()
  for panel_index, panel in pattern.panels {
    if kept.has(panel_index) { continue }
    var rim = List<Stitch>()
    for edge_index in 0..panel.edges.size {
      along = stitches_by_edge[(panel_index, edge_index)]
      var vertices = List.filled_by(along.size, at => vertex_count + rim.size + at)

      // An edge's last vertex is the next edge's first.
      if edge_index == panel.edges.size - 1 { vertices[along.size - 1] = vertex_count }
      rim.extend(along[..along.size - 1])
      vertices_by_edge[(panel_index, edge_index)] = vertices
    }

    var panel_mesh = Mesh(rim.map(stitch => stitch.first))
    panel_mesh.refine(
      rim.map(stitch => stitch.spacing),
      max_vertices - vertex_count,
      place => stitches.spacing_at(panel, place),
    )
    vertex_count += panel_mesh.places.size
    meshes.push((panel_index, panel_mesh))
  }

  var joins = List<(Size, Size)>(), pinned = List<List<(Int, Sample)>>()
  for LiveSeam { seam, printed } in seams {
    second = (seam.second.panel, seam.second.edge)
    if printed is some(profile) {
      (vertices, along) = (vertices_by_edge[second], stitches_by_edge[second])
      pinned.push(List.filled_by(along.size, at => (vertices[at], profile.at(along[at].fraction))))
      continue
    }

    facing = vertices_by_edge[second].reversed()
    for at, vertex in vertices_by_edge[(seam.first.panel, seam.first.edge)] {
      joins.push((vertex, facing[at]))
    }
  }

  spots = assign_spots(vertex_count, joins)
  var pieces = List<Piece>(), start = 0
  for (panel, panel_mesh) in take meshes {
    end = start + panel_mesh.places.size
    pieces.push(Piece { panel, mesh: panel_mesh, spots: spots[start..end] })
    start = end
  }

  pins = pinned.map(along => along.map(((vertex, sample)) => Pin { spot: spots[vertex], sample }))
  Cloth { pieces, spot_count: spots.max().map(last => last + 1) else 0, pins }
}
