// Draws one panel as an SVG picture at its true size. The picture's units are the pattern's own
// millimeters.
import markup
import ./coat { Color, channel_color }
import ./outline { Place }
import ./panel { Panel }
import ./tracing { Shape }

// The blank space around a panel, in millimeters.
const page_margin = 10.0

// A hundredth of a millimeter is finer than any printer's dots.
fn number(mm: F64) -> Text { "{mm.round_to(2)}" }

fn polyline(places: [Place]) -> Text {
  "M" + places.map(place => "{number(place.x)},{number(place.y)}").join(" ")
}

fn polygon(places: [Place]) -> Text { polyline(places) + "Z" }

fn draw_shape(shape: Shape, color: Color) -> Html {
  path = shape.loops.map(polygon).join("")
  "<path id=\"patch-{shape.patch + 1}\" fill=\"{color.hex()}\" d=\"{path}\"/>\n"
}

pub fn draw(panel: Panel, shapes: [Shape], colors: [Color]) -> Text {
  corners = panel.corners().map(corner => corner.place())
  var low = corners[0], high = corners[0]
  for corner in corners { (low, high) = (low.min(corner), high.max(corner)) }
  (left, top) = ((low.x - page_margin).floor(), (low.y - page_margin).floor())
  width = number((high.x + page_margin).ceil() - left)
  height = number((high.y + page_margin).ceil() - top)

  patches = shapes.map(shape => draw_shape(shape, colors[shape.patch]))
  picture: Html = """
    <svg xmlns="http://www.w3.org/2000/svg" width="{width}mm" height="{height}mm" viewBox="{number(left)} {number(top)} {width} {height}">
    <title>{panel.name}</title>
    <path id="panel" fill="{channel_color.hex()}" d="{polygon(corners)}"/>
    <g fill-rule="evenodd">
    {patches}</g>
    </svg>

    """
  picture.xml()
}
