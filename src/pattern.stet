// A whole puppet: its panels, and the seams that join them.
import ./outline
import ./panel { Edge, Length, Panel }

// One of the two edges in a seam. `name` is written PANEL.EDGE, and `panel` and `edge` are indexes.
pub data Side { name: Text, panel: Size, edge: Size }

pub data Seam { name: Text, first: Side, second: Side, ease: Length }

// Whether a side's indexes lead to the edge that has its name.
pub spec fn is_found(side: Side, panels: [Panel]) -> Bool {
  side.panel < panels.size
    and side.edge < panels[side.panel].edges.size
    and side.name.bytes
      == panels[side.panel].name.bytes + ['.'] + panels[side.panel].edges[side.edge].name.bytes
}

pub spec fn has_both_edges(seam: Seam, panels: [Panel]) -> Bool {
  is_found(seam.first, panels) and is_found(seam.second, panels)
}

spec fn length_of(side: Side, panels: [Panel]) -> Int {
  if is_found(side, panels) {
    outline.micrometers_along(panels[side.panel].edges[side.edge].points)
  } else {
    0
  }
}

spec fn can_be_sewn(seam: Seam, panels: [Panel]) -> Bool {
  has_both_edges(seam, panels)
    and length_of(seam.first, panels) <= length_of(seam.second, panels) + seam.ease
    and length_of(seam.second, panels) <= length_of(seam.first, panels) + seam.ease
}

spec fn is_same_edge(a: Side, b: Side) -> Bool { a.panel == b.panel and a.edge == b.edge }

spec fn sews(seam: Seam, side: Side) -> Bool {
  is_same_edge(seam.first, side) or is_same_edge(seam.second, side)
}

pub spec fn sews_no_edge_twice(seams: [Seam]) -> Bool {
  every at, seam in seams {
    not is_same_edge(seam.first, seam.second) and every earlier in 0..at {
      not sews(seams[earlier], seam.first) and not sews(seams[earlier], seam.second)
    }
  }
}

pub type Pattern {
  pub readonly panels: List<Panel>,
  pub readonly seams: List<Seam>,
  // The width of the fabric that's left outside each outline, for the seams.
  pub readonly allowance: Length,
}
  // Nobody gets a coat for a puppet with an edge that's too long to ease onto its partner.
  claim every seam in @seams { can_be_sewn(seam, @panels) }

  // An edge is stitched to suit its one partner, so its patches couldn't meet a second's.
  claim sews_no_edge_twice(@seams)

// A seam whose edges differ in length by more than its ease. The lengths are in micrometers.
pub data Misfit { seam: Seam, first_length: Int, second_length: Int }

pub fn Misfit.difference(self) -> Int { (@first_length - @second_length).abs() }

spec fn is_measured(misfit: Misfit, panels: [Panel]) -> Bool {
  misfit.first_length == length_of(misfit.seam.first, panels)
    and misfit.second_length == length_of(misfit.seam.second, panels)
}

pub data Misfits { list: List<Misfit> }

fn measure(side: Side, panels: [Panel]) -> Int {
  proved require is_found(side, panels)
  claim result == length_of(side, panels)

  panels[side.panel].edges[side.edge].length()
}

pub fn Pattern.new(panels: [Panel], seams: [Seam], allowance: Length) -> Pattern {
  proved require every seam in seams { has_both_edges(seam, panels) }
  proved require sews_no_edge_twice(seams)
  claim fails == any seam in seams { not can_be_sewn(seam, panels) }
  claim if succeeds { result.seams == seams and result.panels == panels }

  // A refusal lists every seam that doesn't fit, and no other, with its edges' true lengths.
  claim if fails Misfits(refusal) {
    refusal.list.map(misfit => misfit.seam) == seams.filter(seam => not can_be_sewn(seam, panels))
      and every misfit in refusal.list { is_measured(misfit, panels) }
  }

  var misfits = List<Misfit>()
  for seam in seams {
    (first_length, second_length) = (measure(seam.first, panels), measure(seam.second, panels))
    if (first_length - second_length).abs() > seam.ease {
      misfits.push(Misfit { seam, first_length, second_length })
    }
  }

  if not misfits.is_empty() { fail Misfits { list: misfits } }
  Pattern { panels, seams, allowance }
}

pub fn Pattern.edge(self, side: Side) -> read Edge { @panels[side.panel].edges[side.edge] }
