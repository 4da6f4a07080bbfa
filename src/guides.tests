import random
import ./painter { distance_to_side }
import ./reader
import ./sketches { gap_from, random_comb, random_sketch }

// Reads an outline's points, written as in a pattern file.
fn outline_of(points: Str) -> List<Point> {
  reader.read_pattern("panel a patches 9\nedge all {points} {points.cut(' ').0}").panels[0]
    .corners()
}

fn to_points(places: [Place]) -> List<Point> {
  outline_of(places.map(place => "{place.x},{place.y}").join(" "))
}

// Turns an outline by the angle of a 3-4-5 triangle, which keeps it exact, and moves it far away.
fn slanted(corners: [Point]) -> List<Point> {
  corners.map(p => Point { x: (4 * p.x - 3 * p.y) / 5 + 987_654_321, y: (3 * p.x + 4 * p.y) / 5 })
}

fn guided_length(corners: [Point], allowance: Length) -> F64 {
  find_bands(corners, allowance).sum(band => band.length()).round_to(2)
}

test "a band lies just where a line straight outward meets the panel, and fits the gap" (
  seed: Int,
) {
  var rng = random.new(seed)
  allowance: Length = [0, 150, 4000, 15_000][rng.below(4)]
  for corners in [random_comb(edit rng), random_sketch(seed).outlines[0].corners] {
    bands = find_bands(to_points(corners), allowance)
    for at, corner in corners {
      side = corners[(at + 1) % corners.size] - corner
      outward = vec2(side.y, -side.x).normalize_or_zero()
      for _ in 0..20 {
        place = corner + side.scale(rng.float())
        gap = gap_from(corners, place, outward)
        found = bands.filter(band => distance_to_side(band.from, band.to, place) < 1e-10)
        expect found.size == if gap <= 2.0 * to_mm(allowance) { 1 } else { 0 }
        for band in found {
          share = (place - band.from).length() / band.length()
          width = band.from_width + share * (band.to_width - band.from_width)
          expect (width - min(gap, 0.5)).abs() < 1e-6 and (band.outward - outward).length() < 1e-6
        }
      }
    }
  }
}

test "a slit of exactly two allowances is marked, and one that's any wider isn't" {
  corners = outline_of("0,0 40,0 40,50 60.1,50 60.1,0 100,0 100,90 0,90")
  for drawn in [copy corners, slanted(corners)] {
    expect guided_length(drawn, 10_050) == 100.0
    expect find_bands(drawn, 10_049) == []
  }

  expect find_bands(outline_of("0,0 40,0 40,50 60.001,50 60.001,0 99,0 99,90 0,90"), 10_000) == []
}

test "an inside corner is marked only if it's under 90 degrees" {
  square = outline_of("0,0 50,0 50,50 100,50 100,100 0,100")
  expect find_bands(square, 15_000) == [] and find_bands(slanted(square), 15_000) == []
  expect find_bands(outline_of("0,0 49,0 50,50 100,50 100,100 0,100"), 15_000) == []
  expect guided_length(outline_of("0,0 51,0 50,50 100,50 100,100 0,100"), 15_000) == 1.2
}

test "with no allowance, not even a dart's tip is marked" {
  expect find_bands(outline_of("0,0 49.9,0 50,90 50.1,0 100,0 100,100 0,100"), 0) == []
}

test "the largest outline doesn't overflow" {
  corners = outline_of("-1e6,-1e6 1e6,-1e6 1e6,999999 -999999,-999999 1e6,1e6 -1e6,1e6")
  expect guided_length(corners, each(15_000, outline.max_micrometers)) > 5_600_000.0
}
