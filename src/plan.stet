// Decides which printed panels an altered pattern can keep. It looks only at the patterns.
import ./joins { Join, SewnEdge, joins_of }
import ./notches
import ./panel { Panel }
import ./pattern { Pattern, Seam }
import ./sewing_line { SewingLine }

pub type Status = kept | new | changed | resewn

// A fitting's pattern, with a join for each of its seams.
type Sewing { puppet: Pattern, joins: List<Join> }

// Fittings are numbered from 0, so the first refit is fitting 1.
pub type Plan {
  pub readonly puppet: Pattern,
  // These two are in the order of the panels.
  pub readonly statuses: List<Status>,
  drawn_in: List<Size>,
  // The panels of the pattern before that are gone, unless only their names' case has changed.
  pub readonly unused: List<Text>,
  // Every fitting, up to this one.
  history: List<Sewing>,
}

pub fn Plan.new(puppet: Pattern) -> Plan {
  Plan {
    puppet,
    statuses: puppet.panels.map(_ => Status.new),
    drawn_in: puppet.panels.map(_ => 0),
    unused: [],
    history: [Sewing { puppet, joins: joins_of(puppet) }],
  }
}

pub fn Plan.number(self) -> Size { @history.size - 1 }

spec fn is_unaltered(panel: Panel, earlier: Panel) -> Bool {
  SewingLine(panel).bends == SewingLine(earlier).bends
    and panel.patch_size == earlier.patch_size
    and panel.areas == earlier.areas
    and panel.pale == earlier.pale
}

spec fn suits(status: Status, panel: Panel, earlier: [Panel]) -> Bool {
  match status {
    :new => every each in earlier { each.name != panel.name }
    :changed => any each in earlier { each.name == panel.name and not is_unaltered(panel, each) }
    :kept | :resewn => any each in earlier { each.name == panel.name and is_unaltered(panel, each) }
  }
}

fn compare(panel: Panel, earlier_panels: [Panel]) -> Status {
  claim suits(result, panel, earlier_panels)

  earlier = earlier_panels.first_where(each => each.name == panel.name) else return :new
  is_same = SewingLine(panel).bends == SewingLine(earlier).bends
    and panel.patch_size == earlier.patch_size
    and panel.areas == earlier.areas
    and panel.pale == earlier.pale
  if is_same { :kept } else { :changed }
}

spec fn keeps_both(seam: Seam, statuses: [Status]) -> Bool {
  statuses.get(seam.first.panel) is some(:kept) and statuses.get(seam.second.panel) is some(:kept)
}

// `meets` says of each seam whether its panels' printed pictures would meet there.
fn resew(take statuses: List<Status>, seams: [Seam], meets: [Bool]) -> List<Status> {
  require meets.size == seams.size
  claim result.size == (old statuses).size

  // Two kept panels are never sewn together where their pictures wouldn't meet.
  claim every at, seam in seams { meets[at] or not keeps_both(seam, result) }

  // Only the second panel of such a seam is printed again for it.
  claim every panel, status in old statuses {
    result[panel] == status
      or (status is :kept
        and result[panel] is :resewn
        and any at, seam in seams { seam.second.panel == panel and not meets[at] })
  }

  for at, seam in seams {
    if statuses[seam.first.panel] is :kept
        and statuses[seam.second.panel] is :kept
        and not meets[at] {
      statuses[seam.second.panel] = :resewn
    }
  }

  statuses
}

// The latest fitting that drew a panel, which is the one that its picture is from.
fn Plan.last_drawn(self, name: Str) -> Size {
  @drawn_in[@puppet.panels.find_where(panel => panel.name == name) else panic("the panel was kept")]
}

// Two pictures were made to meet when the later one was drawn. Looking back to then keeps small
// slips at several fittings from adding up.
fn Plan.still_meets(self, join: Join) -> Bool {
  drawn = max(@last_drawn(join.first.panel), @last_drawn(join.second.panel))
  join.meets_as_in(@history[@number()].joins) and join.meets_as_in(@history[drawn].joins)
}

pub fn Plan.next(self, puppet: Pattern) -> Plan uses nothing {
  claim result.statuses.size == puppet.panels.size
  claim every at, panel in puppet.panels { suits(result.statuses[at], panel, @puppet.panels) }

  // Clearing out the unused files never deletes a panel's picture, even on a disk that ignores
  // case.
  claim every name in result.unused {
    every panel in puppet.panels { not panel.name.equals_no_case_ascii(name) }
  }

  // Every other panel that's gone is listed.
  claim every earlier in @puppet.panels {
    result.unused.has(earlier.name)
      or any panel in puppet.panels { panel.name.equals_no_case_ascii(earlier.name) }
  }

  compared = puppet.panels.map(panel => compare(panel, @puppet.panels))
  sewn = joins_of(puppet)
  meets = List.filled_by(sewn.size, at => {
    Seam { first, second, .. } = puppet.seams[at]
    compared[first.panel] is :kept and compared[second.panel] is :kept and @still_meets(sewn[at])
  })

  statuses = resew(compared, puppet.seams, meets)
  drawn_in: List<Size> = List.filled_by(statuses.size, at => {
    if statuses[at] is :kept { @last_drawn(puppet.panels[at].name) } else { @history.size }
  })

  unused = @puppet.panels
    .map(panel => copy panel.name)
    .filter(name => not puppet.panels.any(panel => panel.name.equals_no_case_ascii(name)))
  history = (copy @history) + [Sewing { puppet, joins: sewn }]
  Plan { puppet, statuses, drawn_in, unused, history }
}

// A picture has notches on the edges that were sewn when it was drawn, though some may not show.
fn Plan.shows_notches(self, edge: SewnEdge) -> Bool {
  drawn = @history[@last_drawn(edge.panel)]
  for at, seam in drawn.puppet.seams {
    if drawn.joins[at].first == edge { return notches.all_show(drawn.puppet, seam.first) }
    if drawn.joins[at].second == edge { return notches.all_show(drawn.puppet, seam.second) }
  }

  false
}

// The kept edges that are sewn to a panel to print, and don't show three notches to match it.
pub fn Plan.edges_to_notch(self) -> List<Text> {
  var names = List<Text>()
  for at, Seam { first, second, .. } in @puppet.seams {
    join = @history[@number()].joins[at]
    for (side, edge, other) in [(first, join.first, second), (second, join.second, first)] {
      if @statuses[side.panel] is :kept
          and @statuses[other.panel] is not :kept
          and not @shows_notches(edge) {
        names.push(side.name)
      }
    }
  }

  names
}
