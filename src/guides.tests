import math { pi }
import random
import ./painter { distance_to_side }
import ./reader
import ./sketches { gap_from, random_comb, random_sketch }

// Reads an outline's points, written as in a pattern file.
fn outline_of(points: Str) -> List<Point> {
  reader.read_pattern("panel a patches 9\nedge all {points} {points.cut(' ').0}").panels[0]
    .corners()
}

fn to_points(places: [Place]) -> List<Point> {
  outline_of(places.map(place => "{place.x},{place.y}").join(" "))
}

// Turns an outline by the angle of a 3-4-5 triangle, which keeps it exact, and moves it far away.
fn slanted(corners: [Point]) -> List<Point> {
  corners.map(p => Point { x: (4 * p.x - 3 * p.y) / 5 + 987_654_321, y: (3 * p.x + 4 * p.y) / 5 })
}

fn guided_length(corners: [Point], allowance: Length) -> F64 {
  find_bands(corners, allowance).sum(band => band.length()).round_to(2)
}

test "a band lies just where a line straight outward meets the panel, and fits the gap" (
  seed: Int,
) {
  var rng = random.new(seed)
  allowance: Length = [0, 150, 4000, 15_000][rng.below(4)]
  for corners in [random_comb(edit rng), random_sketch(seed).outlines[0].corners] {
    bands = find_bands(to_points(corners), allowance)
    for at, corner in corners {
      side = corners[(at + 1) % corners.size] - corner
      outward = vec2(side.y, -side.x).normalize_or_zero()
      for _ in 0..20 {
        place = corner + side.scale(rng.float())
        gap = gap_from(corners, place, outward)
        found = bands.filter(band => distance_to_side(band.from, band.to, place) < 1e-10)
        expect found.size == if gap <= 2.0 * to_mm(allowance) { 1 } else { 0 }
        for band in found {
          share = (place - band.from).length() / band.length()
          width = band.from_width + share * (band.to_width - band.from_width)
          expect (width - min(gap, 0.5)).abs() < 1e-6 and (band.outward - outward).length() < 1e-6
        }
      }
    }
  }
}

test "a slit of exactly two allowances is marked, and one that's any wider isn't" {
  corners = outline_of("0,0 40,0 40,50 60.1,50 60.1,0 100,0 100,90 0,90")
  for drawn in [copy corners, slanted(corners)] {
    expect guided_length(drawn, 10_050) == 100.0
    expect find_bands(drawn, 10_049) == []
  }

  expect find_bands(outline_of("0,0 40,0 40,50 60.001,50 60.001,0 99,0 99,90 0,90"), 10_000) == []
}

test "a slit is marked all along, however many points it's drawn with" {
  corners = outline_of("0,0 40,0 40,50 70,50 70,0 100,0 100,90 0,90")
  steps = each(2, 10, 100)
  fine = List.filled_by(corners.size * steps, at => {
    (a, b) = (corners[at / steps], corners[(at / steps + 1) % corners.size])
    step = at % steps
    Point { x: a.x + (b.x - a.x) * step / steps, y: a.y + (b.y - a.y) * step / steps }
  })

  expect guided_length(fine, 15_000) == 100.0 and guided_length(slanted(fine), 15_000) == 100.0
}

test "an inside corner is marked only if it's under 90 degrees" {
  square = outline_of("0,0 50,0 50,50 100,50 100,100 0,100")
  expect find_bands(square, 15_000) == [] and find_bands(slanted(square), 15_000) == []
  expect find_bands(outline_of("0,0 49,0 50,50 100,50 100,100 0,100"), 15_000) == []
  expect guided_length(outline_of("0,0 51,0 50,50 100,50 100,100 0,100"), 15_000) == 1.2
}

test "with no allowance, not even a dart's tip is marked" {
  expect find_bands(outline_of("0,0 49.9,0 50,90 50.1,0 100,0 100,100 0,100"), 0) == []
}

test "the largest outline doesn't overflow" {
  corners = outline_of("-1e6,-1e6 1e6,-1e6 1e6,999999 -999999,-999999 1e6,1e6 -1e6,1e6")
  expect guided_length(corners, each(15_000, outline.max_micrometers)) > 5_600_000.0
}

// Adds up the lengths of bands that lie end to end.
fn joined_lengths(bands: [Band]) -> List<F64> {
  var lengths = List<F64>()
  for at, band in bands {
    if at == 0 or (band.from - bands[at - 1].to).length() > 1e-6 { lengths.push(0.0) }
    lengths[lengths.size - 1] += band.length()
  }

  lengths
}

fn distance_to_ink(pieces: [Band], place: Place) -> F64 {
  pieces.map(piece => distance_to_side(piece.from, piece.to, place)).min_by(mm => mm)
    else F64.infinity()
}

test "a curve of many points has whole dashes" {
  wave = List.filled_by(201, at => vec2(50.0 + 3.0 * (F64(at) / 50.0).sin(), 0.2 * F64(at)))
  far_side = wave.reversed().map(place => place + vec2(5.0, 0.0))
  rest = [vec2(99.0, 0.0), vec2(99.0, 99.0), vec2(0.0, 99.0), vec2(0.0, 0.0)]
  pieces = dashes(to_points(wave + far_side + rest), 15_000)

  // There's half a dash at each side of the mouth.
  lengths = joined_lengths(pieces)
  expect lengths[1..lengths.size - 1].filter(length => not (0.85 < length <= 1.0)) == []
  expect wave[20..180].all(place => distance_to_ink(pieces, place) < 1.5)
}

test "a dart has a dash at its tip, whether that's sharp, blunt or round" {
  (steps, depth) = (each(2, 4, 12), each(40.0, 41.0, 42.0, 43.0))
  point = each(0.5, 1.0, 30.0)
  end = List.filled_by(steps + 1, at => {
    angle = pi * F64(at) / F64(steps)
    vec2(50.0 - angle.cos(), depth + point * angle.sin())
  })

  rest =
    [(51, 0), (99, 0), (99, 99), (0, 99), (0, 0), (49, 0)].map(((x, y)) => vec2(F64(x), F64(y)))
  pieces = dashes(to_points(end + rest), 15_000)
  expect distance_to_ink(pieces, vec2(50.0, depth + point)) < 1e-6
  expect joined_lengths(pieces).all(length => length <= 3.0)
}

test "a right angle that rounding has made a little sharper gets no dash" {
  expect dashes(outline_of("0,0 50.001,0 50,50 100,50 100,100 0,100"), 15_000) == []
}
