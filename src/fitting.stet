// The pictures of one pattern, which is either the first that was printed or a refit of another.
import ./caption { Edition, Refit }
import ./cloth { Cloth }
import ./coat { Coat }
import ./pattern { Pattern }
import ./picture { Picture }
import ./plan { Plan }
import ./register { Register }
import ./rim { Rim }

pub data Sheet { picture: Picture, rim: Rim }

pub type Fitting {
  pub readonly plan: Plan,
  // By their panels' names.
  pub readonly sheets: Map<Text, Sheet>,
  // The patches of this fitting and all before it, so that no id is given out twice.
  pub readonly register: Register,
  pub readonly edition: Edition,
  seed: Int,
}

// There's one for each panel that has a piece of the cloth, so kept panels are left out.
fn draw_sheets(puppet: Pattern, sewn: Cloth, grown: Coat, edition: Edition) -> Map<Text, Sheet> {
  var sheets = Map<Text, Sheet>()
  for at, piece in sewn.pieces {
    (panel, samples) = (puppet.panels[piece.panel], grown.rims[at])
    sheets[panel.name] = Sheet {
      picture: picture.draw(puppet, piece, grown, edition),
      rim: Rim(panel, piece.mesh.places[..samples.size], samples),
    }
  }

  sheets
}

pub fn Fitting.new(puppet: Pattern, seed: Int, max_vertices: Int) -> Fitting uses nothing {
  sewn = Cloth(puppet, max_vertices)
  grown = Coat(puppet.panels, sewn, seed)
  edition = Edition { coat_code: grown.code() }
  sheets = draw_sheets(puppet, sewn, grown, edition)
  Fitting { plan: Plan(puppet), sheets, register: grown.register, edition, seed }
}

// Two refits may grow the same patches, on panels that differ in other ways.
fn Fitting.refit_code(self, puppet: Pattern, grown_code: Str) -> Text {
  var text = "{@edition.latest_code()} {grown_code} {puppet.allowance}"
  for panel in puppet.panels {
    text.add(" {panel.name} {panel.patch_size}")
    for corner in panel.corners() { text.add(" {corner.written()}") }
    for area in panel.areas {
      text.add(" {area.center.written()} {area.radius} {area.fade} {area.patch_size}")
    }
  }

  for seam in puppet.seams {
    for side in [seam.first, seam.second] {
      edge = puppet.edge(side)
      text.add(" {side.panel} {edge.start().written()} {edge.end().written()}")
    }
  }

  // The earlier pales color the patches that arrive, and a first coat's code leaves them out.
  for (when, panels) in [("before", @plan.puppet.panels[..]), ("now", puppet.panels[..])] {
    for panel in panels {
      if panel.pale != 0 { text.add(" {when} {panel.name} {panel.pale}") }
    }
  }

  caption.code_of(text.bytes, byte => u64(byte))
}

// Grows a coat on the panels that the next fitting has to print.
fn Fitting.regrow(self, next: Plan) -> (Cloth, Coat) {
  var rims = Map<Int, Rim>()
  for index, panel in next.puppet.panels {
    if next.statuses[index] is :kept { rims[index] = @sheets[panel.name].rim }
  }

  // The pattern is within its limit, which a kept panel's extra stitches don't count toward.
  sewn = Cloth(next.puppet, Int.max_value(), rims)
  grown = Coat(next.puppet.panels, sewn, @seed, copy @register)
  (sewn, grown)
}

spec fn has_same_picture(name: Str, before: Map<Text, Sheet>, after: Map<Text, Sheet>) -> Bool {
  before.has(name) and after.has(name) and after[name].picture.svg == before[name].picture.svg
}

pub fn Fitting.refit(self, puppet: Pattern, max_vertices: Int) -> Fitting uses nothing {
  // A kept panel's picture never changes.
  claim if succeeds {
    result.plan.statuses.size == puppet.panels.size and every at, panel in puppet.panels {
      if result.plan.statuses[at] is :kept { has_same_picture(panel.name, @sheets, result.sheets) }
    }
  }

  // The limit is on the whole pattern by itself, whichever panels are kept.
  _ = Cloth(puppet, max_vertices)

  plan = @plan.next(puppet)
  (sewn, grown) = @regrow(plan)
  refit = Refit { number: plan.number(), code: @refit_code(puppet, grown.code()) }
  edition = Edition { coat_code: @edition.coat_code, refit }

  var sheets = draw_sheets(puppet, sewn, grown, edition)
  for index, panel in puppet.panels {
    if plan.statuses[index] is :kept { sheets[panel.name] = @sheets[panel.name] }
  }

  Fitting { plan, sheets, register: grown.register, edition, seed: @seed }
}
