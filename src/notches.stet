// Where a sewn edge's notches lie, and whether its panel hides any of them.
import vectors { vec2 }
import ./outline { Place, to_mm }
import ./pattern { Pattern, Side }

// A notch's center line, which runs straight outward over the outer half of the allowance.
pub data Notch { from: Place, to: Place }

// There's one at each quarter of the edge.
pub fn notches_on(puppet: Pattern, side: Side) -> List<Notch> {
  [0.25, 0.5, 0.75].map(fraction => {
    (place, direction) = puppet.edge(side).part_way(fraction)
    out = direction.perpendicular().scale(-to_mm(puppet.allowance))
    Notch { from: place + out.scale(0.5), to: place + out }
  })
}

// Pictures round to 0.01 mm, so a place that's this near a panel counts as on it.
const hair = 0.005

// The parts of the line at this y that are inside an outline, by the x at each end.
fn spans_inside(corners: [Place], y: F64) -> List<(F64, F64)> {
  var crossings = List<F64>()
  for at, start in corners {
    end = corners[(at + 1) % corners.size]
    if (start.y < y) != (end.y < y) {
      crossings.push(start.mix(end, (y - start.y) / (end.y - start.y)).x)
    }
  }

  crossings.sort_by(x => x)
  crossings.chunks(2).map(ends => (ends[0], ends[1]))
}

// Both of its ends may be on the panel, and its middle still show in a slit.
fn Notch.lies_on(self, corners: [Place]) -> Bool {
  heading = (@to - @from).normalize_or_zero()
  located = corners.map(corner => vec2(heading.dot(corner - @from), heading.cross(corner - @from)))
  spans = spans_inside(located, -hair) + spans_inside(located, hair)
  var covered = 0.0
  for (start, end) in spans.sorted_by(span => span.0) {
    if start <= covered + hair { covered = max(covered, end) }
  }

  covered + hair >= (@to - @from).length()
}

// Whether a picture that's drawn from this pattern shows all three of a sewn edge's notches.
pub fn all_show(puppet: Pattern, side: Side) -> Bool {
  corners = puppet.panels[side.panel].corners().map(corner => corner.place())
  puppet.allowance > 0 and not notches_on(puppet, side).any(notch => notch.lies_on(corners))
}
