// Traces the borders of the patches on one panel.
import ./cloth { Piece }
import ./coat { Coat }
import ./marks { Mark }
import ./mesh { Mesh, next_side }
import ./outline { Place }
import ./register { Part, PatchId, Register }

// All of one patch that's on a panel. It may have several loops, as when it wraps around a leg or
// has been divided. A place is in the patch if it's inside an odd number of them.
pub data Shape { patch: PatchId, loops: List<List<Place>> }

// A panel's mesh, with the mark for each of its vertices.
pub type Tracer { mesh: read Mesh, marks: List<Mark>, register: read Register }

pub fn Tracer.new(piece: Piece, grown: Coat) -> Tracer {
  vertex_marks = piece.spots.map(spot => grown.marks[spot])
  Tracer { mesh: piece.mesh, marks: vertex_marks, register: grown.register }
}

fn Tracer.starts_in(self, side: Int, part: Part) -> Bool {
  @marks[@mesh.starts[side]].owner() == part
}

fn Tracer.ends_in(self, side: Int, part: Part) -> Bool { @starts_in(next_side(side), part) }

// Where a part's border crosses a side that has one end in the part. How far along the side that
// is depends only on the two marks, so it's the same on both panels of a seam.
fn Tracer.crossing(self, side: Int, part: Part) -> Place {
  (start, end) = (@mesh.starts[side], @mesh.end(side))
  (at_start, at_end) = (@marks[start].level(part), @marks[end].level(part))
  @mesh.places[start].mix(@mesh.places[end], F64(at_start) / F64(at_start - at_end))
}

// Follows the rim from a side that enters a part, adding the places that it passes, and returns
// the side by which the rim leaves the part.
fn Tracer.follow_rim(self, entry: Int, part: Part, edit places: List<Place>) -> Int {
  places.push(@crossing(entry, part))
  var side = entry
  while @ends_in(side, part) {
    places.push(@mesh.places[@mesh.end(side)])
    side = @mesh.rim_sides[@mesh.end(side)]
  }

  side
}

// Follows a part's border all the way around, from a side that leaves the part.
fn Tracer.follow_border(self, first_exit: Int, part: Part, edit is_traced: [Bool]) -> List<Place> {
  var places = List<Place>(), exit = first_exit
  while not is_traced[exit] {
    is_traced[exit] = true
    places.push(@crossing(exit, part))

    // One of the triangle's other two sides comes back into the part.
    var entry = next_side(exit)
    if not @ends_in(entry, part) { entry = next_side(entry) }
    exit = @mesh.twins[entry] else @follow_rim(entry, part, edit places)
  }

  places
}

// The part that covers the whole rim, if there is one. No border leads to such a rim.
fn Tracer.rim_owner(self) -> Part? {
  part = try @marks[0].owner()
  if @mesh.rim_sides.all(side => @starts_in(side, part)) { part } else { none }
}

fn Tracer.rim(self) -> List<Place> { @mesh.places[..@mesh.rim_sides.size] }

// Returns the shapes in the order of their lowest parts on this panel.
pub fn Tracer.shapes(self) -> List<Shape> {
  var loops = Map<Part, List<List<Place>>>(), is_traced = List.filled(@mesh.starts.size, false)
  if @rim_owner() is some(part) { loops[part] = [@rim()] }
  for side, start in @mesh.starts {
    part = @marks[start].owner() else continue
    if is_traced[side] or @ends_in(side, part) { continue }
    loops.get_or_insert(part, []).push(@follow_border(side, part, edit is_traced))
  }

  loops.keys()
    .sorted()
    .group_by(part => @register.patch_of(part))
    .map((patch, parts) => Shape { patch, loops: parts.flat_map(part => copy loops[part]) })
}

// A straight length of the rim that one part of a patch covers, running clockwise. `outward` has a
// length of 1.
pub data Stretch {
  from: Place,
  to: Place,
  outward: Place,
  // If the part carries on around a corner that juts out at `to`, the way out after that corner.
  next_outward: Place? = none,
}

// Two sides of the rim whose directions differ by less than this many radians are in line.
const least_bend = 1e-6

// At the tip of a needle the two sides are nearly in line too, but run opposite ways.
fn juts_out(outward: Place, next_outward: Place) -> Bool {
  outward.cross(next_outward) > if outward.dot(next_outward) < 0.0 { 0.0 } else { least_bend }
}

fn Tracer.outward(self, side: Int) -> Place {
  (@mesh.places[@mesh.starts[side]] - @mesh.places[@mesh.end(side)]).perpendicular()
    .normalize_or_zero()
}

fn extend_rim(edit stretches: List<Stretch>, added: Stretch) {
  if edit stretches.last() is some(last)
      and last.to == added.from
      and (last.outward - added.outward).length() < least_bend {
    last = Stretch { ..added, from: last.from }
  } else {
    stretches.push(added)
  }
}

// Lists the stretches of the rim that each part covers.
pub fn Tracer.stretches(self) -> Map<Part, List<Stretch>> {
  var by_part = Map<Part, List<Stretch>>()
  for start, side in @mesh.rim_sides {
    end = @mesh.end(side)
    whole = Stretch { from: @mesh.places[start], to: @mesh.places[end], outward: @outward(side) }
    if @marks[start].owner() is some(part) and not @ends_in(side, part) {
      extend_rim(edit by_part.get_or_insert(part, []), Stretch {
        ..whole,
        to: @crossing(side, part),
      })
    }

    part = @marks[end].owner() else continue
    var stretch = copy whole
    if not @starts_in(side, part) { stretch.from = @crossing(side, part) }
    next_outward = @outward(@mesh.rim_sides[end])
    if juts_out(whole.outward, next_outward) { stretch.next_outward = next_outward }
    extend_rim(edit by_part.get_or_insert(part, []), stretch)
  }

  by_part
}
