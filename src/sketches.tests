// Makes up puppets, for tests. A sketch knows its own outlines and seams, so a test needn't take
// the program's word for them.
import math { tau }
import random
import vectors { vec2 }
import ./painter

type Place = vectors.Vec2<F64>

// The corners run clockwise, and so do each edge's points, whichever way the pattern file has them.
pub data Outline { corners: List<Place>, edges: List<List<Place>> }

// A panel's index, and that of one of its edges.
pub data EdgeId { panel: Int, edge: Int }

// `text` is the pattern file.
pub data Sketch { text: Text, outlines: List<Outline>, seams: List<[EdgeId; 2]>, allowance: F64 }

// A star with deep notches and sharp points, whose corners are shared out among its edges.
fn random_outline(edit rng: random.Rng) -> Outline {
  center = vec2(F64(rng.between(-500, 500)), F64(rng.between(-500, 500)))
  count = rng.between(4, 10)
  corners = List.filled_by(count, at => {
    angle = tau * (F64(at) + 0.4 * rng.float()) / F64(count)
    place = center + vec2(angle.cos(), angle.sin()).scale(12.0 + 30.0 * rng.float())
    vec2(place.x.round_to(3), place.y.round_to(3))
  })

  var edges = List<List<Place>>()
  for at, corner in corners {
    if at == 0 or rng.chance(0.6) { edges.push([corner]) }
    edges[edges.size - 1].push(corners[(at + 1) % count])
  }

  Outline { corners, edges }
}

// A comb with clockwise corners, turned to any angle. Its darts and slits are bent and uneven, and
// they and the teeth between them may be thinner than a guide.
pub fn random_comb(edit rng: random.Rng) -> List<Place> {
  widths = [0.1, 0.4, 2.0, 7.0, 25.0, 40.0]
  bend = vec2(40.0 * rng.float() - 20.0, 20.0)
  var corners: List<Place> = [vec2(-30.0, 0.0)], x = 0.0
  for _ in 0..rng.between(1, 4) {
    width = widths[rng.below(6)]
    tip = vec2(x, 40.0)
    corners.extend([vec2(x, 0.0) + bend.scale(0.5 * rng.float()), vec2(x, 0.0) + bend, tip])
    if rng.chance(0.5) {
      corners.push(tip + vec2(width * (0.5 + 0.5 * rng.float()), 0.0))
    }

    x += width
    corners.extend([vec2(x, 0.0) + bend, vec2(x, 0.0) + bend.scale(0.5 * rng.float())])
    x += widths[rng.below(4)]
  }

  corners.extend([vec2(x + 30.0, 0.0), vec2(x + 30.0, 50.0), vec2(-30.0, 50.0)])
  angle = tau * rng.float()
  first = rng.below(corners.size)
  (corners[first..] + corners[..first]).map(corner => {
    corner.rotate(vec2(angle.cos(), angle.sin())).map(mm => mm.round_to(3))
  })
}

// How far a line goes from a place on the outline before it meets the outline again.
pub fn gap_from(corners: [Place], place: Place, heading: Place) -> F64 {
  var gap = F64.infinity()
  for at, corner in corners {
    side = corners[(at + 1) % corners.size] - corner
    distance = (corner - place).cross(side) / heading.cross(side)
    fraction = (corner - place).cross(heading) / heading.cross(side)
    if distance > 1e-9 and 0.0 <= fraction <= 1.0 { gap = min(gap, distance) }
  }

  gap
}

fn flip(places: [Place]) -> List<Place> { places.reversed().map(place => vec2(-place.x, place.y)) }

fn Outline.mirrored(self) -> Outline {
  Outline { corners: flip(@corners), edges: @edges.map(flip) }
}

fn written(place: Place) -> Text { "{place.x},{place.y}" }

fn write_panel(index: Int, drawn: Outline, edit rng: random.Rng) -> Text {
  is_backward = rng.chance(0.5)
  var lines = List<Text>()
  for at, edge in drawn.edges {
    places = if is_backward { edge.reversed() } else { copy edge }
    lines.push("edge e{at} {places.map(written).join(" ")}\n")
  }

  if is_backward { lines.reverse() }
  if rng.chance(0.3) {
    lines.push("area {written(drawn.edges[0][0])} radius 6 patches 20 fade {rng.below(20)}\n")
  }

  "panel p{index} patches {rng.between(30, 70)}\n{lines.join("")}"
}

fn write_seams(seams: [[EdgeId; 2]]) -> Text {
  var text = ""
  for at, sides in seams {
    text.add("seam s{at} {sides.map(side => "p{side.panel}.e{side.edge}").join(" ")}\n")
  }

  text
}

// Up to three panels, with some of their edges sewn at random. That makes darts, tubes and bags,
// gathers long edges onto short ones, and leaves some panels loose.
pub fn random_sketch(seed: Int) -> Sketch {
  var rng = random.new(seed)
  allowance = [0.0, 4.0, 15.0][rng.below(3)]
  var text = "ease 999\nallowance {allowance}\n", outlines = List<Outline>(), open = List<EdgeId>()
  for panel in 0..rng.between(1, 3) {
    if panel > 0 and rng.chance(0.3) {
      outlines.push(outlines[panel - 1].mirrored())
      text.add("panel p{panel} mirrors p{panel - 1}\n")
    } else {
      outlines.push(random_outline(edit rng))
      text.add(write_panel(panel, outlines[panel], edit rng))
    }

    for edge in 0..outlines[panel].edges.size { open.push(EdgeId { panel, edge }) }
  }

  rng.shuffle(edit open)
  seams = List.filled_by(rng.between(0, open.size / 2), at => [open[2 * at], open[2 * at + 1]])
  Sketch { text: text + write_seams(seams), outlines, seams, allowance }
}

// Splits each edge's first side at its middle, if a pattern can give that point exactly.
fn Outline.resplit(self) -> Outline {
  var edges = List<List<Place>>()
  for edge in @edges {
    middle = edge[0].mix(edge[1], 0.5)
    rounded = middle.map(mm => mm.round_to(3))
    if (rounded - middle).length() < 1e-9 {
      edges.extend([[edge[0], rounded], [rounded] + edge[1..]])
    } else {
      edges.push(edge)
    }
  }

  Outline { corners: @corners, edges: edges[1..] + edges[..1] }
}

// The sketches for a puppet's fittings, oldest first. At each, some panels are replaced, split
// differently or added, some seams are opened, and some open edges are sewn at random.
pub fn random_fittings(seed: Int, count: Int) -> List<Sketch> {
  var rng = random.new(seed), sketches = List<Sketch>()
  var outlines = List<Outline>(), seams = List<[EdgeId; 2]>()
  for fitting in 0..count {
    for panel, edit drawn in outlines {
      if rng.chance(0.5) { continue }
      drawn = if rng.chance(0.5) { random_outline(edit rng) } else { drawn.resplit() }
      seams.retain(sides => sides.all(side => side.panel != panel))
    }

    while outlines.size < min(fitting + 2, 3) { outlines.push(random_outline(edit rng)) }
    seams.retain(_ => rng.chance(0.8))

    var text = "ease 999\n", open = List<EdgeId>()
    for panel, drawn in outlines {
      var style = random.new(i128(seed) + panel)  // So that a panel keeps its patch size.
      text.add(write_panel(panel, drawn, edit style))
      for edge in 0..drawn.edges.size { open.push(EdgeId { panel, edge }) }
    }

    open.retain(id => not seams.any(sides => sides.has(id)))
    rng.shuffle(edit open)
    for at in 0..rng.between(0, min(open.size / 2, 3)) {
      seams.push([open[2 * at], open[2 * at + 1]])
    }

    sketches.push(Sketch { text: text + write_seams(seams), outlines, seams, allowance: 15.0 })
  }

  sketches
}

fn rectangle_outline(width: F64, height: F64) -> Outline {
  corners: List<Place> = [vec2(0.0, 0.0), vec2(width, 0.0), vec2(width, height), vec2(0.0, height)]
  Outline { corners, edges: List.filled_by(4, at => [corners[at], corners[(at + 1) % 4]]) }
}

// A quilt's column or row. `id` stays the same when others are set in before it.
data Strip { id: Int, width: F64 }

// With patches of 40 mm, these widths rejoin a divided patch, just part it, or leave room between.
fn set_in_strip(edit strips: List<Strip>, edit rng: random.Rng) {
  width = [8.0, 16.0, 28.0, 32.0, 60.0][rng.below(5)]
  strips.insert(rng.between(0, strips.size), Strip { id: strips.size, width })
}

// The grid has rows of panels' indexes. A rectangle's edges are its top, right, bottom and left.
fn seams_of_grid(grid: [List<Int>], is_tube: Bool) -> List<[EdgeId; 2]> {
  var seams = List<[EdgeId; 2]>()
  for y, row in grid {
    for x, panel in row {
      if x > 0 or is_tube {
        left = row[(x - 1).floor_mod(row.size)]
        seams.push([EdgeId { panel: left, edge: 1 }, EdgeId { panel, edge: 3 }])
      }

      if y > 0 {
        seams.push([EdgeId { panel: grid[y - 1][x], edge: 2 }, EdgeId { panel, edge: 0 }])
      }
    }
  }

  seams
}

// The fittings of a grid of rectangles, which may be sewn into a tube. At each, a column or a row
// may be set in, and some panels get another pale. Unlike those of `random_fittings`, its corners
// stay sewn, so panels from several fittings meet at them.
pub fn random_quilts(seed: Int, count: Int) -> List<Sketch> {
  var rng = random.new(seed), columns = List<Strip>(), rows = List<Strip>()
  var outlines = List<Outline>(), pales = List<Int>(), indexes = Map<(Int, Int), Int>()
  var sketches = List<Sketch>()
  is_tube = rng.chance(0.5)
  for fitting in 0..count {
    if fitting == 0 or rng.chance(0.6) { set_in_strip(edit columns, edit rng) }
    if fitting == 0 or rng.chance(0.6) { set_in_strip(edit rows, edit rng) }
    for edit pale in pales {
      if rng.chance(0.3) { pale += 10 }
    }

    var grid = List.filled(rows.size, List<Int>())
    for y, row in rows {
      for column in columns {
        if not indexes.has((column.id, row.id)) {
          indexes[(column.id, row.id)] = outlines.size
          outlines.push(rectangle_outline(column.width, row.width))
          pales.push(0)
        }

        grid[y].push(indexes[(column.id, row.id)])
      }
    }

    var seams = seams_of_grid(grid, is_tube), text = ""
    rng.shuffle(edit seams)
    for panel, drawn in outlines {
      text.add("panel p{panel} patches 40 pale {pales[panel]}\n")
      for at, edge in drawn.edges { text.add("edge e{at} {edge.map(written).join(" ")}\n") }
    }

    sketches.push(Sketch { text: text + write_seams(seams), outlines, seams, allowance: 15.0 })
  }

  sketches
}

pub fn Sketch.edge(self, id: EdgeId) -> [Place] { @outlines[id.panel].edges[id.edge] }

pub fn length_of(edge: [Place]) -> F64 {
  var length = 0.0
  for at in 1..edge.size { length += (edge[at] - edge[at - 1]).length() }
  length
}

// The place that's this fraction of the way along an edge, and this far into its panel.
pub fn place_along(edge: [Place], fraction: F64, depth: F64 = 0.0) -> Place {
  var left = fraction * length_of(edge), at = 1
  while at < edge.size - 1 and left > length_of(edge[at - 1..=at]) {
    left -= length_of(edge[at - 1..=at])
    at += 1
  }

  along = (edge[at] - edge[at - 1]).normalize_or_zero()
  edge[at - 1] + along.scale(left) + vec2(-along.y, along.x).scale(depth)
}

// How far along an edge a place is, if it's on it. An edge that goes all the way around its panel
// starts and ends at one place.
pub fn fractions_at(edge: [Place], place: Place) -> List<F64> {
  var fractions = List<F64>()
  for at in 1..edge.size {
    if painter.distance_to_side(edge[at - 1], edge[at], place) < 1e-9 {
      fractions.push((length_of(edge[..at]) + (place - edge[at - 1]).length()) / length_of(edge))
    }
  }

  fractions
}

pub data Site { panel: Int, place: Place }

pub fn Site.is_near(self, other: Site, distance: F64) -> Bool {
  @panel == other.panel and (@place - other.place).length() < distance
}

// All the places that are one with this once the seams are sewn, including itself.
pub fn Sketch.sewn_to(self, start: Site) -> List<Site> {
  var sites: List<Site> = [start], done = 0
  while done < sites.size {
    site = sites[done]
    done += 1
    for [first, second] in @seams {
      for (near, far) in [(first, second), (second, first)] {
        if near.panel != site.panel { continue }
        for fraction in fractions_at(@edge(near), site.place) {
          facing = Site { panel: far.panel, place: place_along(@edge(far), 1.0 - fraction) }
          if not sites.any(each => each.is_near(facing, 1e-7)) { sites.push(facing) }
        }
      }
    }
  }

  sites
}
