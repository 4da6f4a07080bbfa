// Paints an SVG picture as a printer would, so that tests can ask what it shows at a place. It's
// written from the SVG standard, and shares no code with the program. It panics at anything that it
// can't paint, such as a transform or an opacity, so that a test can't pass by ignoring one.
import math { tau }
import vectors { vec2 }

type Place = vectors.Vec2<F64>
type Attributes = Map<Text, Text>

const known_attributes = "xmlns viewBox id d x y width height font-family font-size "
  + "fill fill-rule stroke stroke-width stroke-linejoin"

fn to_number(word: Str) -> F64 { word.to_float() else panic("a number") }

data Subpath { places: List<Place>, is_closed: Bool = false }

// The places along an arc of a circle, after `from`. As in SVG, a radius that's too short grows.
fn arc(from: Place, to: Place, radius: F64, is_large: Bool, is_clockwise: Bool) -> List<Place> {
  chord = to - from
  rise = max(radius * radius - chord.length_squared() / 4.0, 0.0).sqrt()
  to_the_right = vec2(-chord.y, chord.x).normalize_or_zero()
  center =
    from.mix(to, 0.5) + to_the_right.scale(if is_large == is_clockwise { -rise } else { rise })
  (start, end) = (from - center, to - center)
  var angle = start.cross(end).atan2(start.dot(end))
  if is_clockwise and angle < 0.0 { angle += tau }
  if not is_clockwise and angle > 0.0 { angle -= tau }
  List.filled_by(64, step => {
    turned = angle * F64(step + 1) / 64.0
    center + start.rotate(vec2(turned.cos(), turned.sin()))
  })
}

// Reads the commands M, A and Z.
fn read_path(path: Str) -> List<Subpath> {
  spaced = path.replace(",", " ").replace("M", " M ").replace("A", " A ").replace("Z", " Z ")
  words = spaced.words().list()
  var subpaths = List<Subpath>(), at = 0
  while at < words.size {
    if words[at] == "M" {
      subpaths.push(Subpath { places: [] })
      at += 1
    }

    edit subpath = subpaths.last() else panic("a path starts with M")
    if subpath.is_closed { panic("only M comes after Z") }
    match words[at..] {
      ["Z", ..] => {
        subpath.is_closed = true
        at += 1
      }
      ["A", across, down, _, large, sweep, x, y, ..] if across == down => {
        (from, to) = (subpath.places[subpath.places.size - 1], vec2(to_number(x), to_number(y)))
        subpath.places.append(arc(from, to, to_number(across), large == "1", sweep == "1"))
        at += 8
      }
      else => {
        subpath.places.push(vec2(to_number(words[at]), to_number(words[at + 1])))
        at += 2
      }
    }
  }

  subpaths
}

// How many times a loop goes around a place.
pub fn winding_number(corners: [Place], place: Place) -> Int {
  var count = 0, a = corners[corners.size - 1]
  for b in corners {
    if (a.y > place.y) != (b.y > place.y)
        and place.x < a.x + (place.y - a.y) / (b.y - a.y) * (b.x - a.x) {
      count += if b.y > a.y { 1 } else { -1 }
    }

    a = b
  }

  count
}

pub fn distance_to_side(a: Place, b: Place, place: Place) -> F64 {
  along = if a == b { 0.0 } else { (place - a).dot(b - a) / (b - a).length_squared() }
  (place - a.mix(b, along.clamp(0.0, 1.0))).length()
}

pub fn distance_to_loop(corners: [Place], place: Place) -> F64 {
  var nearest = F64.infinity()
  for at, corner in corners {
    nearest = min(nearest, distance_to_side(corner, corners[(at + 1) % corners.size], place))
  }

  nearest
}

// A stroke is either a loop with round joins, or one straight line that's cut off at its ends.
fn Subpath.is_under_stroke(self, width: F64, place: Place) -> Bool {
  if @is_closed { return distance_to_loop(@places, place) < width / 2.0 }
  [a, b] = @places else panic("an open stroke is one line")
  0.0 < (place - a).dot(b - a) < (b - a).length_squared()
    and distance_to_side(a, b, place) < width / 2.0
}

type Brush = nonzero | even_odd | stroke(width: F64)

// One fill or stroke, which lies between `low` and `high`.
data Layer { id: Text, color: Text, brush: Brush, subpaths: List<Subpath>, low: Place, high: Place }

fn Layer.new(id: Str, color: Str, brush: Brush, subpaths: [Subpath]) -> Layer {
  var low = vec2(F64.infinity(), F64.infinity()), high = vec2(-F64.infinity(), -F64.infinity())
  for subpath in subpaths {
    for place in subpath.places { (low, high) = (low.min(place), high.max(place)) }
  }

  spread = if brush is :stroke(width) { vec2(width, width) } else { vec2(0.0, 0.0) }
  Layer { id, color, brush, subpaths, low: low - spread, high: high + spread }
}

fn is_between(low: Place, place: Place, high: Place) -> Bool {
  low.x <= place.x <= high.x and low.y <= place.y <= high.y
}

fn Layer.covers(self, place: Place) -> Bool {
  is_between(@low, place, @high) and match @brush {
    :nonzero => @subpaths.sum(subpath => winding_number(subpath.places, place)) != 0
    :even_odd => @subpaths.sum(subpath => winding_number(subpath.places, place)) % 2 != 0
    :stroke(width) => @subpaths.any(subpath => subpath.is_under_stroke(width, place))
  }
}

fn box(corner: Place, width: F64, height: F64) -> List<Subpath> {
  offsets = [vec2(0.0, 0.0), vec2(width, 0.0), vec2(width, height), vec2(0.0, height)]
  [Subpath { places: offsets.map(offset => corner + offset), is_closed: true }]
}

// Text is painted as a solid box that its monospace letters would fit in.
fn shape_of(element: Str, style: Attributes, content: Str) -> List<Subpath> {
  if element == "path" { return read_path(style["d"]) }
  corner = vec2(to_number(style["x"]), to_number(style["y"]))
  if element == "rect" {
    return box(corner, to_number(style["width"]), to_number(style["height"]))
  }

  size = to_number(style["font-size"])
  box(corner - vec2(0.0, size), 0.61 * size * F64(content.size), 1.25 * size)
}

// A page, from `low` to `high` in millimeters, with its layers from the bottom up.
pub type Print { pub readonly low: Place, pub readonly high: Place, layers: List<Layer> = [] }

fn blank_page(style: Attributes) -> Print {
  [left, top, width, height] = style["viewBox"].words().list() else panic("four numbers")
  if style["width"] != "{width}mm" or style["height"] != "{height}mm" {
    panic("a unit is a millimeter")
  }

  if style["xmlns"] != "http://www.w3.org/2000/svg" { panic("the picture is an SVG") }
  low = vec2(to_number(left), to_number(top))
  Print { low, high: low + vec2(to_number(width), to_number(height)) }
}

fn Print.add(edit self, style: Attributes, subpaths: [Subpath]) {
  if style["fill"] != "none" {
    brush: Brush = if style["fill-rule"] == "evenodd" { :even_odd } else { :nonzero }
    @layers.push(Layer(style["id"], style["fill"], brush, subpaths))
  }

  if style["stroke"] == "none" { return }
  if subpaths.any(subpath => subpath.is_closed) and style["stroke-linejoin"] != "round" {
    panic("a stroke's joins are round")
  }

  @layers.push(
    Layer(style["id"], style["stroke"], :stroke(to_number(style["stroke-width"])), subpaths)
  )
}

// Adds a tag's own attributes to those that it inherits.
fn read_attributes(tag: Str, take style: Attributes) -> Attributes {
  style["id"] = ""
  parts = tag.split('"').list()
  for at in 1..parts.size by 2 {
    name = parts[at - 1].trim().trim_suffix("=")
    if not known_attributes.words().has(name) { panic("the painter knows every attribute") }
    style[name] = parts[at]
  }

  style
}

pub fn paint(svg: Str) -> Print {
  defaults =
    `fill="#000000" fill-rule="nonzero" stroke="none" stroke-width="1" stroke-linejoin="miter"`
  var styles: List<Attributes> = [read_attributes(defaults, Map())]
  var print = Print { low: vec2(0.0, 0.0), high: vec2(0.0, 0.0) }
  for part in svg.split('<').list()[1..] {
    (tag, some(content)) = part.cut('>') else panic("a tag ends")
    if tag.starts_with("/") {
      _ = styles.pop()
      continue
    }

    (element, attributes) = tag.cut(' ')
    style = read_attributes(attributes else "", styles[styles.size - 1])
    match element {
      "svg" => print = blank_page(style)
      "path" | "rect" | "text" => print.add(style, shape_of(element, style, content))
      "g" | "title" => {}
      else => panic("the painter knows every element")
    }

    if not tag.ends_with("/") { styles.push(style) }
  }

  print
}

// What's on top at a place: the id of its element, or "" if that has none, and its color.
pub data Dot { id: Text, color: Text }

pub const blank = Dot { id: "", color: "blank" }

// Every layer that covers a place, from the bottom up.
pub fn Print.dots_at(self, place: Place) -> List<Dot> {
  if not is_between(@low, place, @high) { return [] }
  @layers.filter_map(layer => {
    if layer.covers(place) { Dot { id: layer.id, color: layer.color } } else { none }
  })
}

pub fn Print.dot_at(self, place: Place) -> Dot { @dots_at(place).last() else blank }

// The colors along a page's top row of millimeters.
fn row_of(elements: Str) -> Text {
  page = `<svg xmlns="http://www.w3.org/2000/svg" width="6mm" height="1mm" viewBox="0 0 6 1">`
  print = paint("{page}{elements}</svg>")
  colors = List.filled_by(7, x => print.dot_at(vec2(F64(x) + 0.5, 0.5)).color)
  colors.join(" ").replace("blank", "-")
}

test "later layers cover earlier ones, groups pass on their style, and the page has an end" {
  expect row_of(`<g fill="a"><path d="M1,0 9,0 9,1 1,1Z"/></g><path d="M2,0 3,0 3,1 2,1Z"/>`)
    == "- a #000000 a a a -"
  expect row_of(`<rect fill="none" x="0" y="0" width="6" height="1"/>`) == "- - - - - - -"
}

test "loops that overlap are filled by the path's rule" {
  path = `fill="a" d="M0,0 3,0 3,1 0,1ZM2,0 5,0 5,1 2,1Z"`
  expect row_of("<path {path}/>") == "a a a a a - -"
  expect row_of("<path fill-rule=\"evenodd\" {path}/>") == "a a - a a - -"
}

test "an arc turns the way that its flag says, and a line's stroke stops at its ends" {
  expect row_of(`<path fill="a" d="M3,-1.5A2,2 0 0 1 3,2.5Z"/>`) == "- - - a a - -"
  expect row_of(`<path fill="a" d="M3,-1.5A2,2 0 0 0 3,2.5Z"/>`) == "- a a - - - -"
  expect row_of(`<path stroke="a" stroke-width="4" d="M1,2 3,2"/>`) == "- a a - - - -"
}
