import random
import splitmix
import vectors { vec2 }
import ./outline { Place }
import ./painter { Print, paint, winding_number }
import ./panel { Pale, Panel }
import ./reader
import ./samples { rectangle, with_pales }
import ./sketches {
  Site, Sketch, fractions_at, gap_from, length_of, place_along, random_comb, random_fittings,
  random_quilts, random_sketch,
}
import ./specimens { Specimen, patches_at }
import ./tracing { Shape, Tracer }

fn first_fitting(text: Str, seed: Int) -> Fitting {
  Fitting(reader.read_pattern(text), seed, 1_000_000)
}

fn Fitting.after(self, text: Str) -> Fitting { @refit(reader.read_pattern(text), 1_000_000) }
fn Fitting.svg(self, name: Str) -> Text { @sheets[name].picture.svg }

// Each patch's color, by its id.
fn colors_in(svg: Str) -> Map<Text, Text> {
  var colors = Map<Text, Text>()
  for line in svg.lines().filter(each => each.starts_with(`<path id="patch-`)) {
    words = line.split('"').list()
    expect not colors.has(words[1])
    colors[words[1]] = words[3]
  }

  colors
}

// Two rectangles, a and b, sewn along a seam of this length.
fn side_by_side(length: Int, a_patches: Int, b_patches: Int, b_width: Int) -> Text {
  rectangle("a", 2 * a_patches, length, a_patches)
    + rectangle("b", b_width, length, b_patches)
    + "seam s a.right b.left\n"
}

// ---- Kept pictures, seams, ids and colors, through any refits ----

fn Fitting.kept_names(self) -> List<Text> {
  var names = List<Text>()
  for at, panel in @plan.puppet.panels {
    if @plan.statuses[at] is :kept { names.push(panel.name) }
  }

  names
}

fn expect_kept_pictures_to_stay(before: Fitting, refitted: Fitting) {
  for name in refitted.kept_names() { expect refitted.svg(name) == before.svg(name) }
}

// Replaces the shapes of the panels that a refit drew. Their pictures must have the same ids.
fn retrace(edit shapes: Map<Int, List<Shape>>, before: Fitting, refitted: Fitting) {
  (sewn, grown) = before.regrow(refitted.plan)
  for piece in sewn.pieces {
    shapes[piece.panel] = Tracer(piece, grown).shapes()
    ids = shapes[piece.panel].map(shape => "patch-{shape.patch.number + 1}")
    expect Set.of(colors_in(refitted.svg("p{piece.panel}")).keys()) == Set.of(ids)
  }
}

fn is_among(site: Site, sites: [Site]) -> Bool { sites.any(each => each.is_near(site, 1e-7)) }

// The corners where separate points of kept cloth are sewn into one. `earlier` has those of the
// sketch before, which stay so while any of their panels is kept.
fn forced_corners(
  before: Sketch,
  sketch: Sketch,
  statuses: [plan.Status],
  earlier: [Site],
) -> List<Site> {
  var forced = List<Site>()
  for [first, _] in sketch.seams {
    for end in [0.0, 1.0] {
      sites =
        sketch.sewn_to(Site { panel: first.panel, place: place_along(sketch.edge(first), end) })
      kept = sites.filter(site => statuses[site.panel] is :kept)
      if kept.size < 2 { continue }
      were_one = before.sewn_to(kept[0])
      if kept.any(site => is_among(site, earlier) or not is_among(site, were_one)) {
        forced.extend(sites)
      }
    }
  }

  forced
}

// How far along an edge each of the shapes' corners is, for those that are on it.
fn stops_on(edge: [Place], shapes: [Shape]) -> List<F64> {
  shapes.flat_map(shape => shape.loops.join([])).flat_map(place => fractions_at(edge, place))
}

// Patches may only fail to meet within a tenth of a patch of a `forced` corner.
fn expect_seams_to_meet(
  sketch: Sketch,
  shapes: Map<Int, List<Shape>>,
  panels: [Panel],
  forced: [Site],
) {
  for [first, second] in sketch.seams {
    (one, other) = (sketch.edge(first), sketch.edge(second))

    // Neither side changes between two stops, so this finds any break that's over 0.03 mm long.
    var stops = stops_on(one, shapes[first.panel]) + [0.0, 1.0]
    stops.extend(stops_on(other, shapes[second.panel]).map(stop => 1.0 - stop))
    stops.sort_by(stop => stop)
    var fractions = List.filled_by(50, step => (F64(step) + 0.37) / 50.0)
    for at in 1..stops.size {
      if (stops[at] - stops[at - 1]) * length_of(one) > 0.03 {
        fractions.push((stops[at - 1] + stops[at]) / 2.0)
      }
    }

    for along in fractions {
      (here, there) = (place_along(one, along, 1e-9), place_along(other, 1.0 - along, 1e-9))
      found = patches_at(shapes[first.panel], here)
      expect found.size <= 1

      patches_long = max(
        length_of(one) / panels[first.panel].patch_size_at(here),
        length_of(other) / panels[second.panel].patch_size_at(there),
      )
      corner = Site { panel: first.panel, place: place_along(one, along.round()) }
      if min(along, 1.0 - along) * patches_long > 0.1 or not is_among(corner, forced) {
        expect found == patches_at(shapes[second.panel], there)
      }
    }
  }
}

// `printed` has the color of every id in the earlier fittings' pictures.
fn expect_old_ids_only_from_kept_panels(refitted: Fitting, printed: Map<Text, Text>) {
  kept_ids = Set.of(refitted.kept_names().flat_map(name => colors_in(refitted.svg(name)).keys()))
  for _, sheet in refitted.sheets {
    for id, _ in colors_in(sheet.picture.svg) { expect kept_ids.has(id) or not printed.has(id) }
  }
}

// Adds a fitting's colors. An id must have one color, on every panel and at every fitting.
fn record_colors(edit printed: Map<Text, Text>, fitted: Fitting) {
  for _, sheet in fitted.sheets {
    for id, color in colors_in(sheet.picture.svg) {
      expect printed.get_or_insert(id, color) == color
    }
  }
}

fn expect_true_refits(sketches: [Sketch], seed: Int) {
  var fitted = first_fitting(sketches[0].text, seed)
  var shapes = Map<Int, List<Shape>>(), printed = Map<Text, Text>(), forced = List<Site>()
  for at, traced in Specimen(sketches[0].text, seed, 1_000_000).shapes() { shapes[at] = traced }
  record_colors(edit printed, fitted)

  for before, sketch in sketches[1..] {
    next = fitted.after(sketch.text)
    expect_kept_pictures_to_stay(fitted, next)

    retrace(edit shapes, fitted, next)
    forced = forced_corners(sketches[before], sketch, next.plan.statuses, forced)
    expect_seams_to_meet(sketch, shapes, next.plan.puppet.panels, forced)

    expect_old_ids_only_from_kept_panels(next, printed)
    record_colors(edit printed, next)
    fitted = next
  }
}

test "through any refits, kept pictures stay, seams meet, and only arriving ids are used again" (
  seed: Int,
) {
  set_time_limit(120s)
  expect_true_refits(random_fittings(seed, 4), seed)
}

test "a crumb that was swept from a rim is channel to the next refit too" {
  seed = each(129, 1193)
  expect_true_refits(random_fittings(seed, 4), seed)
}

test "patches carry on over corners, whichever fittings their panels are from" (seed: Int) {
  set_time_limit(120s)
  expect_true_refits(random_quilts(seed, 5), seed)
}

test "patches carry on over the corners of the first forty quilts" {
  set_time_limit(120s)
  seed = each(0..40)
  expect_true_refits(random_quilts(seed, 5), seed)
}

test "a quilt's seam meets where two parts of a patch come to share a number" {
  expect_true_refits(random_quilts(440, 5), 440)
}

// ---- The same refit every time ----

fn caption_of(svg: Str) -> Text {
  line = svg.lines().first_where(each => each.starts_with("<text")) else panic("a caption")
  (line.cut('>').1 else panic("a tag ends")).trim_suffix("</text>")
}

test "a refit is the same each time, and its caption tells it from others" {
  first = first_fitting(side_by_side(60, 40, 40, 30), 1)
  (wide, wider) = (side_by_side(60, 40, 40, 40), side_by_side(60, 40, 40, 41))
  svg = first.after(wide).svg("b")
  expect svg == first_fitting(side_by_side(60, 40, 40, 30), 1).after(wide + "# again").svg("b")
  expect caption_of(svg).starts_with("b, coat {first.edition.coat_code}, refit 1 (")

  refits = [
    first.after(wide),
    first.after(wider),
    first.after(wide + "allowance 9"),
    first.after(with_pales(wide, [0, 5])),
    first.after(with_pales(wide, [0, 6])),
    first_fitting(with_pales(side_by_side(60, 40, 40, 30), [0, 5]), 1).after(wide),
    first.after(wide).after(wider),
    first.after(side_by_side(60, 40, 40, 42)).after(wider),
  ]
  expect Set.of(refits.map(each => copy caption_of(each.svg("b")).cut(')').0)).size == refits.size
  expect caption_of(svg).ends_with(")") and caption_of(refits[3].svg("b")).ends_with("), pale 5")
}

fn Fitting.hash_pictures(self, edit hash: u64) {
  for _, sheet in @sheets {
    for byte in sheet.picture.svg.bytes { hash = splitmix.mix(hash +% u64(byte)) }
  }
}

// If this fails, a refit's panel printed now may not match those that a workshop already has.
test "first refits give the pictures that they always have" {
  set_time_limit(120s)
  var hash: u64 = 0
  for seed in 0..20 {
    for sketches in [random_fittings(seed, 5), random_quilts(seed, 5)] {
      first_fitting(sketches[3].text, seed).after(sketches[4].text).hash_pictures(edit hash)
    }
  }

  expect hash.hex(16) == "ed3d44b961c9ca56"
}

// A new version may change these, as README.md warns, but makers then have panels to print again.
test "later refits' pictures don't change by accident" {
  set_time_limit(120s)
  var hash: u64 = 0
  for seed in 0..8 {
    for sketches in [random_fittings(seed, 4), random_quilts(seed, 4)] {
      var fitted = first_fitting(sketches[0].text, seed).after(sketches[1].text)
      for sketch in sketches[2..] {
        fitted = fitted.after(sketch.text)
        fitted.hash_pictures(edit hash)
      }
    }
  }

  expect hash.hex(16) == "8333ca8b6e6c7ebf"
}

// ---- How arriving patches run on ----

// Fifty patches of 40 mm.
const long_seam = 2000
const channel = "panel"

// The ids that show on a line beside a long seam.
fn column(print: Print, x: F64) -> List<Text> {
  List.filled_by(long_seam, y => print.dot_at(vec2(x, F64(y) + 0.5)).id)
}

// The share of what arrives at a panel's left edge that's still the same patch this far inside.
fn share_running_on(print: Print, depth: F64) -> F64 {
  (arriving, inside) = (column(print, 0.02), column(print, depth))
  rows = List.filled_by(long_seam, y => y).filter(y => arriving[y] != channel)
  F64(rows.count(y => inside[y] == arriving[y])) / F64(rows.size)
}

fn channel_share(print: Print, depth: F64) -> F64 {
  F64(column(print, depth).count(id => id == channel)) / F64(long_seam)
}

// Sews a strip b between a and c, which were first printed with these seams.
fn with_strip(width: Int, first_seams: Str) -> Fitting {
  other = rectangle("c", 80, long_seam, 40)
  first = first_fitting(rectangle("a", 80, long_seam, 40) + other + first_seams, 1)
  first.after("{side_by_side(long_seam, 40, 40, width)}{other}seam t b.right c.left")
}

// In a first coat, about 2/3 and 2/5 run on this far, and channels take 1/5 of any line.
test "arriving patches run on into a changed panel as far as any others" {
  set_time_limit(120s)
  first = first_fitting(side_by_side(long_seam, 40, 40, 50), each(1, 2))
  print = paint(first.after(side_by_side(long_seam, 40, 40, 70)).svg("b"))
  expect 0.5 <= share_running_on(print, 10.0) < 0.9
  expect 0.25 < share_running_on(print, 20.0) < 0.6
  expect share_running_on(print, 50.0) < 0.05

  // Channels that lie along the seam carry on too.
  expect channel_share(print, 1.5) > 0.8 * channel_share(print, 0.02)
  for depth in [1.0, 5.0, 10.0, 15.0, 20.0, 30.0] {
    expect 0.1 < channel_share(print, depth) < 0.35
  }
}

test "patches run on from an edge that used to be open" {
  set_time_limit(120s)
  first = first_fitting(rectangle("a", 80, long_seam, 40), each(1, 2))
  print = paint(first.after(side_by_side(long_seam, 40, 40, 70)).svg("b"))
  expect share_running_on(print, 10.0) >= 0.5 and share_running_on(print, 40.0) == 0.0
}

test "small patches run on into a panel whose own have become larger, and stay small" {
  set_time_limit(120s)
  first = first_fitting(side_by_side(long_seam, 40, 40, 50), 1)
  print = paint(first.after(side_by_side(long_seam, 40, each(100, 400), 600)).svg("b"))
  expect share_running_on(print, 2.0) > 0.85 and share_running_on(print, 10.0) >= 0.5
  expect share_running_on(print, 50.0) < 0.1
}

test "both parts of a divided patch keep its id and color, and only a narrow gusset joins them" {
  set_time_limit(120s)
  width = each(12, 64)
  print = paint(with_strip(width, "seam s a.right c.left").svg("b"))
  (left, right) = (column(print, 0.02), column(print, F64(width) - 0.02))
  expect Set.of(left) == Set.of(right) and Set.of(left).size > 40
  expect share_running_on(print, 10.0) >= 0.5

  var joined = 0
  for y in 0..long_seam by 20 {
    row = List.filled_by(2 * width, x => print.dot_at(vec2(0.25 + F64(x) / 2.0, F64(y) + 0.5)))
    if left[y] != channel and row.all(dot => dot == row[0]) { joined += 1 }
  }

  expect if width == 12 { joined > 60 } else { joined == 0 }
}

test "patches aren't cut off flat on a narrow strip between panels that never met" {
  set_time_limit(120s)
  expect share_running_on(paint(with_strip(10, "").svg("b")), 1.5) > 0.85
}

test "an arriving patch leaves no loose crumbs in a gusset" {
  set_time_limit(120s)
  fitted = with_strip(16, "seam s a.right c.left")
  arriving = colors_in(fitted.svg("a"))
  for line in fitted.svg("b").lines() {
    [_, id, _, _, _, path, _] = line.split('"').list() else continue
    if not arriving.has(id) { continue }
    for corners in path.split('M').list()[1..] {
      expect corners.words().any(word => word.cut(',').0 is "0" | "16")
    }
  }
}

// ---- Pale ----

fn paler(color: Str, pale: Int) -> Text {
  var hex = "#"
  for at, goal in [0xf4, 0xe8, 0xcf] {
    start = color[2 * at + 1..2 * at + 3].parse_digits(16) else panic("a color")
    exact = F64(start) + (F64(goal) - F64(start)) * F64(pale) / 100.0
    hex.add((exact.round().to_int() else panic("a number")).hex(2))
  }

  hex
}

// The lines that draw the patches and their strips of allowance, without their colors.
fn uncolored_paths(svg: Str) -> List<Text> {
  svg.lines().filter(line => line.starts_with("<path ")).map(line => {
    (before, some(after)) = line.cut('#') else panic("a path has a color")
    before + after[6..]
  })
}

test "in a first coat, a patch stays in place, and has the lowest pale of the panels it shows on" (
  seed: Int,
  pales: [Pale; 3],
) {
  text = random_sketch(seed).text
  (plain, paled) = (first_fitting(text, seed), first_fitting(with_pales(text, pales), seed))
  expect paled.edition.coat_code == plain.edition.coat_code

  names = plain.sheets.keys()
  var choices = Map<Text, List<Int>>()
  for at, name in names {
    for id, _ in colors_in(plain.svg(name)) { choices.get_or_insert(id, []).push(pales[at]) }
  }

  for at, name in names {
    if pales[at] == 0 { expect paled.svg(name) == plain.svg(name) }
    expect uncolored_paths(paled.svg(name)) == uncolored_paths(plain.svg(name))
    colors = colors_in(paled.svg(name))
    for id, color in colors_in(plain.svg(name)) {
      expect colors[id] == paler(color, choices[id].sorted()[0])
    }
  }
}

test "a refit pales its new patches, and leaves those that arrive as they were printed" {
  (before, after) = each((0, 50), (20, 20), (50, 0))
  (narrow, wide) = (side_by_side(200, 40, 40, 50), side_by_side(200, 40, 40, 90))
  plain = first_fitting(narrow, 1).after(wide)
  paled = first_fitting(with_pales(narrow, [20, before]), 1).after(with_pales(wide, [20, after]))
  (printed, colors) = (colors_in(paled.svg("a")), colors_in(paled.svg("b")))
  expect 0 < colors.count((id, _) => printed.has(id)) < colors.size
  for id, color in colors_in(plain.svg("b")) {
    expect colors[id] == if printed.has(id) { printed[id] } else { paler(color, after) }
  }
}

test "a patch keeps its printed color, however its panels' pales change" (seed: Int) {
  set_time_limit(120s)
  var rng = random.new(seed), sketches = random_fittings(seed, 3), pales = [0, 35, 90]
  for edit sketch in sketches {
    pales[rng.below(3)] = 30 * rng.below(4)
    sketch.text = with_pales(sketch.text, pales)
  }

  expect_true_refits(sketches, seed)
}

// ---- Edges to notch by hand ----

// The middle of each part of a notch's center line that's off the panel.
fn bare_places(corners: [Place], edge: [Place], quarter: F64, allowance: F64) -> List<Place> {
  start = place_along(edge, quarter)
  outward = place_along(edge, quarter, -1.0) - start
  var places = List<Place>(), from = allowance / 2.0
  while from < allowance {
    to = min(from + gap_from(corners, start + outward.scale(from), outward), allowance)
    places.push(start + outward.scale((from + to) / 2.0))
    from = to
  }

  places.filter(place => winding_number(corners, place) == 0)
}

// Sews some of a comb's sides to a panel that's then printed again, with another allowance.
test "a kept edge is named for notching just when one of its notches doesn't show" (seed: Int) {
  var rng = random.new(seed)
  corners = random_comb(edit rng)
  points = corners.map(corner => "{corner.x},{corner.y}")
  sides = rng.between(1, 3)
  text = """
    ease 999
    panel a patches 900
    edge sewn {points[..=sides].join(" ")}
    edge rest {points[sides..].join(" ")} {points[0]}
    {rectangle("b", 10, 10, 900)}seam s a.sewn b.top

    """
  var allowances = [0.0, 1.0, 4.0, 15.0, 30.0]
  rng.shuffle(edit allowances)
  fitted = first_fitting("{text}allowance {allowances[0]}", 1)
    .after("{text}allowance {allowances[1]}")
    .after(with_pales("{text}allowance {allowances[2]}", [0, 5]))

  print = paint(fitted.svg("a"))
  bare = [0.25, 0.5, 0.75].map(at => bare_places(corners, corners[..=sides], at, allowances[0]))

  // Within 0.015 mm of the panel, rounding decides.
  clear = bare.map(places => places.filter(at => painter.distance_to_loop(corners, at) > 0.015))
  for place in clear.join([]) { expect print.dots_at(place).any(dot => dot.id == "notches") }
  if clear.all(places => not places.is_empty()) { expect fitted.plan.edges_to_notch() == [] }
  if bare.any(places => places.is_empty()) { expect fitted.plan.edges_to_notch() == ["a.sewn"] }
}
