// A whole puppet: its panels, and the seams that join them.
import ./panel { Edge, Length, Panel }

// One of the two edges in a seam. `name` is written PANEL.EDGE, and `panel` and `edge` are indexes.
pub data Side { name: Text, panel: Size, edge: Size, length: Size }

pub data Seam { name: Text, first: Side, second: Side, ease: Length }

spec fn can_be_sewn(seam: Seam) -> Bool {
  seam.first.length <= seam.second.length + seam.ease
    and seam.second.length <= seam.first.length + seam.ease
}

pub fn Seam.difference(self) -> Int { (@first.length - @second.length).abs() }

pub type Pattern {
  pub readonly panels: List<Panel>,
  pub readonly seams: List<Seam>,
  // The width of the fabric that's left outside each outline, for the seams.
  pub readonly allowance: Length,
}
  // Nobody gets a coat for a puppet with an edge that's too long to ease onto its partner.
  claim every seam in @seams { can_be_sewn(seam) }

// The seams whose edges differ in length by more than their ease.
pub data Misfits { seams: List<Seam> }

pub fn Pattern.new(panels: [Panel], seams: [Seam], allowance: Length) -> Pattern {
  claim fails == any seam in seams { not can_be_sewn(seam) }
  claim if succeeds { result.seams == seams }

  // A refusal lists every seam that doesn't fit, and no other.
  claim if fails Misfits(refusal) {
    every seam in seams { refusal.seams.has(seam) == not can_be_sewn(seam) }
  }

  misfits = seams.filter(seam => seam.difference() > seam.ease)
  if not misfits.is_empty() { fail Misfits { seams: misfits } }
  Pattern { panels, seams, allowance }
}

pub fn Pattern.edge(self, side: Side) -> read Edge { @panels[side.panel].edges[side.edge] }
