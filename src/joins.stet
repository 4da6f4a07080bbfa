// Compares the seams of two patterns by the points that they bring together.
import ./pattern { Pattern }
import ./sewing_line { SewingLine, Span, rounding }

// How many millimeters a point may be from its earlier partner.
const max_slip = 0.5

// One side of a seam, by its panel's name.
pub data SewnEdge { panel: Text, span: Span }

// Both spans run clockwise, so the start of each meets the end of the other.
pub data Join { first: SewnEdge, second: SewnEdge }

fn Join.flipped(self) -> Join { Join { first: @second, second: @first } }

// There's one for each seam, in order.
pub fn joins_of(puppet: Pattern) -> List<Join> {
  lines = puppet.panels.map(panel => SewingLine(panel))
  puppet.seams.map(seam => {
    edges = [seam.first, seam.second].map(side => SewnEdge {
      panel: puppet.panels[side.panel].name,
      span: lines[side.panel].span_of(puppet.edge(side)),
    })

    Join { first: edges[0], second: edges[1] }
  })
}

// The position on the second edge that meets this one on the first.
fn Join.partner_of(self, position: F64) -> F64 {
  @second.span.position_at(1.0 - @first.span.fraction_at(position))
}

// How much of the first edge meets the partner that it had in an earlier join.
fn Join.length_as_in(self, earlier: Join) -> F64 {
  if @first.panel != earlier.first.panel or @second.panel != earlier.second.panel { return 0.0 }

  var length = 0.0
  for lap in [-@first.span.perimeter, 0.0, @first.span.perimeter] {
    from = max(@first.span.start, earlier.first.span.start + lap)
    to = min(@first.span.end(), earlier.first.span.end() + lap)
    if from >= to { continue }

    // The slip changes evenly, so it's greatest at one end. A whole lap of the partner is no slip.
    at_from = @partner_of(from) - earlier.partner_of(from - lap)
    at_to = @partner_of(to) - earlier.partner_of(to - lap)
    laps = @second.span.perimeter * (at_from / @second.span.perimeter).round()
    if max((at_from - laps).abs(), (at_to - laps).abs()) <= max_slip + rounding {
      length += to - from
    }
  }

  length
}

// Whether every point of both edges meets the partner that it had among these joins. The two
// panels must have had the same sewing lines then.
pub fn Join.meets_as_in(self, earlier: [Join]) -> Bool {
  [copy self, @flipped()].all(join => {
    met = earlier.sum(each => join.length_as_in(each) + join.length_as_in(each.flipped()))
    met >= join.first.span.length - rounding
  })
}
