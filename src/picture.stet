// Draws one panel as an SVG picture at its true size. The picture's units are the pattern's own
// millimeters.
import markup
import ./caption { Edition }
import ./cloth { Piece }
import ./coat { Coat }
import ./color { Color, channel_color }
import ./guides { Band }
import ./notches { notches_on }
import ./outline { Place, to_mm }
import ./pattern { Pattern }
import ./register { Register }
import ./tracing { Shape, Stretch, Tracer }

// The blank space around a panel, in millimeters.
const page_margin = 10.0

const ink = Color { red: 0x20, green: 0x20, blue: 0x20 }
const line_width = 0.5

// The caption's lettering, and the ruler that shows whether a print came out at its true size.
const font_size = 6.0
const ruler_length = 100.0

// A hundredth of a millimeter is finer than any printer's dots.
fn number(mm: F64) -> Text { "{mm.round_to(2)}" }

fn pair(place: Place) -> Text { "{number(place.x)},{number(place.y)}" }

fn polygon(places: [Place]) -> Text { "M{places.map(pair).join(" ")}Z" }

fn draw_shape(shape: Shape, color: Color) -> Html {
  path = shape.loops.map(polygon).join("")
  "<path id=\"patch-{shape.patch.number + 1}\" fill=\"{color.hex()}\" d=\"{path}\"/>\n"
}

fn arc_to(end: Place, radius: F64) -> Text {
  "A{number(radius)},{number(radius)} 0 0 1 {pair(end)}"
}

// Around a sharper corner than this, the allowance is drawn as two arcs. One would be nearly a half
// circle, whose middle moves a long way when its ends are rounded.
const needle_degrees = 8.0

// The part of the seam allowance that's straight out from a stretch, and around its corner.
fn strip(stretch: Stretch, allowance: F64) -> Text {
  Stretch { from, to, outward, next_outward } = stretch
  out = outward.scale(allowance)
  var path = "M{pair(to)} {pair(from)} {pair(from + out)} {pair(to + out)}"
  if next_outward is some(next) {
    if outward.dot(next) < -needle_degrees.to_radians().cos() {
      ahead = (outward - next).perpendicular().normalize_or_zero()
      path.add(arc_to(to + ahead.scale(allowance), allowance))
    }

    path.add(arc_to(to + next.scale(allowance), allowance))
  }

  path + "Z"
}

// Carries the coat on past the outline, so that stitches which stray show no bare fabric. A dark
// line around it shows where to cut.
fn draw_allowance(outline_path: Str, allowance: F64, tracer: Tracer, register: Register) -> Html {
  strips = tracer.stretches().map((part, stretches) => {
    path = stretches.map(stretch => strip(stretch, allowance)).join("")
    fill = register.color_of(register.patch_of(part))
    element: Html = "<path fill=\"{fill.hex()}\" d=\"{path}\"/>\n"
    element
  })

  """
    <g id="allowance" fill="none" stroke-linejoin="round">
    <path stroke="{ink.hex()}" stroke-width="{number(2.0 * (allowance + line_width))}" d="{outline_path}"/>
    <path stroke="{channel_color.hex()}" stroke-width="{number(2.0 * allowance)}" d="{outline_path}"/>
    {strips}</g>
    """
}

// Marks the quarters of each sewn edge, in the outer half of the allowance. The patches only meet
// if the ease is spread evenly, which pinning these together does.
fn draw_notches(puppet: Pattern, panel_index: Int) -> Html {
  var path = ""
  for seam in puppet.seams {
    for side in [seam.first, seam.second].filter(each => each.panel == panel_index) {
      for notch in notches_on(puppet, side) { path.add("M{pair(notch.from)} {pair(notch.to)}") }
    }
  }

  """
    <path id="notches" stroke="{ink.hex()}" stroke-width="{number(2.0 * line_width)}" d="{path}"/>
    """
}

fn draw_guides(dashes: [Band]) -> Html {
  if dashes.is_empty() { return "" }
  path = dashes.map(dash => polygon(dash.corners())).join("")
  "<path id=\"guides\" fill=\"{ink.hex()}\" d=\"{path}\"/>\n"
}

// Takes up three lines of text, from this place down.
fn draw_caption(text: Str, left: F64, top: F64) -> Html {
  """
    <g fill="{ink.hex()}" font-family="monospace" font-size="{number(font_size)}">
    <text x="{number(left)}" y="{number(top + font_size)}">{text}</text>
    <rect x="{number(left)}" y="{number(top + 1.5 * font_size)}" width="{number(ruler_length)}" height="1"/>
    <text x="{number(left)}" y="{number(top + 3.0 * font_size)}">{number(ruler_length)} mm</text>
    </g>
    """
}

// The coat's code in a saved picture's caption, if it has one.
pub fn coat_code_in(svg: Str) -> Text? {
  for element in svg.split('<') {
    (tag, some(text)) = element.cut('>') else continue
    if tag.words().first() == "text" and caption.read_coat_code(text) is some(code) { return code }
  }

  none
}

pub data Picture { svg: Text, patch_count: Size }

pub fn draw(puppet: Pattern, piece: Piece, grown: Coat, edition: Edition) -> Picture uses nothing {
  panel = puppet.panels[piece.panel]
  allowance = to_mm(puppet.allowance)
  corners = panel.corners().map(corner => corner.place())
  var low = corners[0], high = corners[0]
  for corner in corners { (low, high) = (low.min(corner), high.max(corner)) }
  margin = allowance + page_margin
  (left, top) = ((low.x - margin).floor(), (low.y - margin).floor())
  caption_text = caption.write(panel, edition)
  caption_width = max(ruler_length, 0.62 * font_size * F64(caption_text.size))
  caption_top = (high.y + margin).ceil()
  width = number(max(high.x + margin - left, caption_width + 2.0 * page_margin).ceil())
  height = number(caption_top + 3.0 * font_size + page_margin - top)

  // The panel is drawn over its allowance, which would otherwise reach into it across a narrow
  // dart. It's filled with the channels' color, so all that no patch covers is channel.
  outline_path = polygon(corners)
  tracer = Tracer(piece, grown)
  patches = tracer.shapes().map(shape => draw_shape(shape, grown.register.color_of(shape.patch)))
  dashes = guides.dashes(panel.corners(), puppet.allowance)
  picture: Html = """
    <svg xmlns="http://www.w3.org/2000/svg" width="{width}mm" height="{height}mm" viewBox="{number(left)} {number(top)} {width} {height}">
    <title>{panel.name}</title>
    {draw_allowance(outline_path, allowance, tracer, grown.register)}
    {draw_notches(puppet, piece.panel)}
    {draw_guides(dashes)}<path id="panel" fill="{channel_color.hex()}" d="{outline_path}"/>
    <g fill-rule="evenodd">
    {patches}</g>
    {draw_caption(caption_text, left + page_margin, caption_top)}
    </svg>

    """
  Picture { svg: picture.xml(), patch_count: patches.size }
}
