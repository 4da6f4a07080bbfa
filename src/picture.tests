// These tests paint each picture's layers, and look at what ends up on top.
import math { tau }
import random
import vectors { vec2 }
import ./cloth { Cloth }
import ./marks
import ./painter { Dot, Print, blank, distance_to_loop, paint, winding_number }
import ./reader
import ./samples { rectangle, slit }
import ./sketches { gap_from, random_comb, random_sketch }
import ./specimens { Specimen, patches_at }

const cream = "#f4e8cf"
const dark = "#202020"
const guide = Dot { id: "guides", color: dark }
const edition = Edition { coat_code: "7a835f" }

// What a panel's picture should show. Its corners run clockwise.
data Model { corners: List<Place>, allowance: F64, shapes: List<Shape>, register: Register }

fn inward(along: Place) -> Place { vec2(-along.y, along.x).normalize_or_zero() }

// The places just inside the sewing line that this one is straight out from, within the allowance.
// There are several where two edges face each other closely.
fn Model.sources(self, place: Place) -> List<Place> {
  var sources = List<Place>()
  for at, corner in @corners {
    before = corner - @corners[(at - 1).floor_mod(@corners.size)]
    after = @corners[(at + 1) % @corners.size] - corner
    offset = place - corner
    along = offset.dot(after) / after.length_squared()
    if 0.0 <= along <= 1.0 and -@allowance <= offset.dot(inward(after)) <= 0.0 {
      sources.push(corner + after.scale(along) + inward(after).scale(1e-7))
    }

    is_around_corner = before.cross(after) > 0.0 and offset.dot(before) > 0.0 and along < 0.0
    if is_around_corner and offset.length() <= @allowance {
      sources.push(corner + (inward(before) + inward(after)).scale(1e-7))
    }
  }

  sources
}

fn Model.is_inside(self, place: Place) -> Bool { winding_number(@corners, place) != 0 }

// How wide the guide is at a place on a side of the outline, if there should be one.
fn Model.guide_width(self, place: Place, side: Place) -> F64? {
  gap = gap_from(@corners, place, inward(side).scale(-1.0))
  if gap <= 2.0 * @allowance { min(gap, 0.5) } else { none }
}

fn Model.is_on_guide(self, place: Place) -> Bool {
  for at, corner in @corners {
    side = @corners[(at + 1) % @corners.size] - corner
    along = (place - corner).dot(side) / side.length_squared()
    out = (corner - place).dot(inward(side))
    if 0.0 <= along <= 1.0
        and @guide_width(corner + side.scale(along), side) is some(width)
        and 0.0 <= out <= width {
      return true
    }
  }

  false
}

// What may be at a place, apart from a notch. There's only a choice where allowances overlap, and
// on a guide, which has gaps.
fn Model.dots_for(self, place: Place) -> List<Dot> {
  if @is_inside(place) {
    return match patches_at(@shapes, place) {
      [] => [Dot { id: "panel", color: cream }]
      [patch] => [Dot { id: "patch-{patch.number + 1}", color: @register.color_of(patch).hex() }]
      else => []
    }
  }

  past_allowance = distance_to_loop(@corners, place) - @allowance
  if past_allowance > 0.5 { return [blank] }
  if past_allowance > 0.0 { return [Dot { id: "", color: dark }] }
  patches = @sources(place).flat_map(source => patches_at(@shapes, source))
  var dots = patches.map(patch => Dot { id: "", color: @register.color_of(patch).hex() })
  if patches.is_empty() { dots.push(Dot { id: "", color: cream }) }
  if @is_on_guide(place) { dots.push(guide) }
  dots
}

// Pictures round to 0.01 mm, which can move the arc around a sharp corner by several times that.
fn Model.allows(self, dot: Dot, place: Place) -> Bool {
  if @dots_for(place).has(dot) { return true }
  blur = if @is_inside(place) { 0.015 } else { 0.1 }

  // Each layer is rounded by itself, which can leave a hair of channel at either side of a strip.
  distance = distance_to_loop(@corners, place)
  is_beside_strip =
    distance < 0.015 or (not @is_inside(place) and -0.015 < @allowance - distance < blur)
  if dot.color == cream and is_beside_strip { return true }

  // The inner rings find the tip of a patch that's shorter than the blur.
  for radius in [blur, blur / 3.0, blur / 10.0] {
    for step in 0..32 {
      angle = tau * F64(step) / 32.0
      if @dots_for(place + vec2(angle.cos(), angle.sin()).scale(radius)).has(dot) { return true }
    }
  }

  false
}

// Looks at places from the middle of the panel out to the page beyond its cutting line.
fn expect_to_show(print: Print, model: Model) {
  var rng = random.new(1), wrong = List<Text>()
  for _ in 0..400 {
    at = rng.below(model.corners.size)
    (from, to) = (model.corners[at], model.corners[(at + 1) % model.corners.size])
    depth = match rng.below(5) {
      0 => rng.float() - 0.5
      1 => -model.allowance - rng.float()
      2 => -model.allowance * rng.float()
      else => 25.0 * rng.float()
    }

    // A quarter of them are around a corner.
    angle = tau * rng.float()
    place = if rng.chance(0.25) {
      from + vec2(angle.cos(), angle.sin()).scale(depth)
    } else {
      from.mix(to, rng.float()) + inward(to - from).scale(depth)
    }

    if distance_to_loop(model.corners, place) > model.allowance + 9.0
        and not model.is_inside(place) {
      continue  // The caption may be there.
    }

    dots = print.dots_at(place).filter(dot => dot.id != "notches" or model.is_inside(place))
    dot = dots.last() else blank
    if not model.allows(dot, place) { wrong.push("{place}: {dot}, not {model.dots_for(place)}") }
  }

  expect wrong == []
}

// Walks along the guides, 0.02 mm from the sewing line or from their outer side, and measures the
// dashes and gaps that show. It skips what's too narrow to look at.
fn expect_dashes(print: Print, model: Model, is_outer: Bool) {
  step = 0.25
  var was_inked = false, length = 0.0, too_long = List<Place>()
  for at, corner in model.corners {
    side = model.corners[(at + 1) % model.corners.size] - corner
    var along = step / 2.0
    while along < side.length() - step / 2.0 {
      place = corner + side.normalize_or_zero().scale(along)
      along += step
      if model.guide_width(place, side) is some(width) and width > 0.04 {
        out = if is_outer { width - 0.02 } else { 0.02 }
        is_inked = print.dot_at(place - inward(side).scale(out)) == guide
        length = if is_inked == was_inked { length + step } else { 0.0 }
        was_inked = is_inked
        if length > 3.0 { too_long.push(place) }
      } else {
        length = 0.0
      }
    }
  }

  expect too_long == []
}

fn Specimen.print(self, index: Int) -> Print {
  paint(draw(@puppet, @sewn.pieces[index], @grown, edition).svg)
}

// The first panel's picture.
fn print_of(text: Str) -> Print { Specimen(text, 1).print(0) }

// Draws each panel, and checks it against the coat. The outlines and the allowance are the test's.
fn expect_true_pictures(text: Str, seed: Int, outlines: [List<Place>], allowance: F64) {
  specimen = Specimen(text, seed)
  shapes = specimen.shapes()
  for index, corners in outlines {
    print = specimen.print(index)
    model = Model { corners, allowance, shapes: shapes[index], register: specimen.grown.register }
    expect_to_show(print, model)
    for is_outer in [false, true] { expect_dashes(print, model, is_outer) }
  }
}

fn expect_true_sketch(seed: Int) {
  sketch = random_sketch(seed)
  outlines = sketch.outlines.map(each => copy each.corners)
  expect_true_pictures(sketch.text, seed, outlines, sketch.allowance)
}

test "any panel's picture shows its coat, carried on through the allowance to a cutting line" (
  seed: Int,
) {
  expect_true_sketch(seed)
}

test "a patch that covers just 0.07 mm of a corner shows there" { expect_true_sketch(10099484) }

fn expect_true_comb(seed: Int) {
  var rng = random.new(seed)
  allowance = [0.15, 4.0, 15.0][rng.below(3)]
  corners = random_comb(edit rng)
  points = (corners + [corners[0]]).map(corner => "{corner.x},{corner.y}").join(" ")
  text = "allowance {allowance}\npanel comb patches 200\nedge all {points}"
  expect_true_pictures(text, seed, [corners], allowance)
}

test "any narrow dart or slit shows a dashed guide, and no ink is anywhere else" (seed: Int) {
  expect_true_comb(seed)
}

test "two sides' dashes don't add up to a long one at a hairline slit's bend" {
  expect_true_comb(6)
}

test "the allowance goes around a needle-sharp corner" { expect_true_comb(23075361611908152) }

test "around a needle, the allowance's color ends within 0.1 mm of the cutting line" {
  (a, b) = each(
    (vec2(-252.0, -163.0), vec2(-253.0, -161.0)),
    (vec2(-200.0, 31.0), vec2(-200.0, 58.0)),
    (vec2(-2000.0, 0.0), vec2(-2000.0, 0.001)),
  )
  allowance = each(4.0, 15.0, 15.875)
  edge = "edge all 0,0 {a.x},{a.y} {b.x},{b.y} 0,0"
  print = print_of("allowance {allowance}\npanel a patches 9000\n{edge}")
  ahead = (a + b).normalize_or_zero().scale(-1.0)
  color = print.dot_at(ahead).color
  expect color != cream and color != dark
  for step in -15..=15 {
    angle = F64(step) / 10.0
    out = ahead.rotate(vec2(angle.cos(), angle.sin()))
    expect print.dot_at(out.scale(allowance - 0.1)).color == color
    expect print.dot_at(out.scale(allowance + 0.1)).color == dark
  }
}

test "neither the allowance nor a notch reaches into the panel across a narrow dart" {
  corners = [
    (49.9, 0.0),
    (50.0, 90.0),
    (50.1, 0.0),
    (100.0, 0.0),
    (100.0, 100.0),
    (0.0, 100.0),
    (0.0, 0.0),
  ]
  text = slit + each("", "seam dart slit.down slit.up")
  expect_true_pictures(text, 1, [corners.map(((x, y)) => vec2(x, y))], 15.0)

  // This is where a notch of the dart's other side would be.
  expect print_of(text).dot_at(vec2(40.0, 45.0)).color != dark
}

test "notches show over the allowance, and the ruler is 100 mm long" {
  print = print_of("{rectangle("a", 80, 40, 40)}seam s a.top a.bottom")
  for step in 0..=16 {
    x = 5.0 * F64(step)
    for y in [-8.0, -14.0, 48.0, 54.0] {
      expect (print.dot_at(vec2(x, y)).color == dark) == (step is 4 | 8 | 12)
    }
  }

  ruler = [-15.1, -14.9, 84.9, 85.1].map(x => print.dot_at(vec2(x, 74.5)).color)
  expect ruler == ["blank", dark, dark, "blank"]
}

// Here one patch is a ring, whose hole has to be left open for the channel and the patch inside it.
test "a patch with a hole doesn't cover what's in the hole" {
  puppet = reader.read_pattern(rectangle("a", 20, 20, 40))
  piece = Cloth(puppet, 10_000).pieces[0]
  spot_marks = piece.mesh.places.map(place => {
    from_ring = (place - vec2(10.0, 10.0)).length() - 6.0
    lead = (1000.0 * from_ring.abs()).to_int() else panic("a number")
    marks.Mark { part: if from_ring < 0.0 { 0 } else { 1 }, lead, margin: 1500 }
  })

  var grays = Register()
  for gray in [u8(1), 2] {
    _ = grays.add_patch(Color { red: gray, green: gray, blue: gray })
  }

  print = paint(draw(puppet, piece, Coat { marks: spot_marks, register: grays }, edition).svg)
  expect [10.0, 16.0, 19.5].map(x => print.dot_at(vec2(x, 10.0)).color)
    == ["#010101", cream, "#020202"]
}

test coat_code_in {
  `<text x="1">a, coat 7a835f</text>` => "7a835f"
  `<text>coat, coat 7a835f, refit 2 (a63ad2), pale 5</text>` => "7a835f"
  `<text>100 mm</text><text>a, coat 7a835f</text>` => "7a835f"
  `<title>a, coat 7a835f</title>`     => none
  `<text>hat, coat hanger</text>`     => none
  `<text>a, coat 7a835f0</text>`      => none
  `<text>a, coat 7a8`                 => none
  "a, coat 7a835f"                    => none
  ""                                  => none
}
