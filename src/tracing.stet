// Traces the borders of the patches on one panel.
import ./cloth { Piece }
import ./coat { Coat }
import ./marks { Mark }
import ./mesh { Mesh, next_side }
import ./outline { Place }

// All of one patch that's on a panel. It may be in several parts, as when it wraps around a leg. A
// place is in the patch if it's inside an odd number of the loops.
pub data Shape { patch: Int, loops: List<List<Place>> }

// A panel's mesh, with the mark for each of its vertices.
pub type Tracer { mesh: read Mesh, marks: List<Mark> }

pub fn Tracer.new(piece: Piece, grown: Coat) -> Tracer {
  Tracer { mesh: piece.mesh, marks: piece.spots.map(spot => grown.marks[spot]) }
}

fn Tracer.starts_in(self, side: Int, patch: Int) -> Bool {
  @marks[@mesh.starts[side]].owner() == patch
}

fn Tracer.ends_in(self, side: Int, patch: Int) -> Bool { @starts_in(next_side(side), patch) }

// Where a patch's border crosses a side that has one end in the patch. How far along the side that
// is depends only on the two marks, so it's the same on both panels of a seam.
fn Tracer.crossing(self, side: Int, patch: Int) -> Place {
  (start, end) = (@mesh.starts[side], @mesh.end(side))
  (at_start, at_end) = (@marks[start].level(patch), @marks[end].level(patch))
  @mesh.places[start].mix(@mesh.places[end], F64(at_start) / F64(at_start - at_end))
}

// Follows the rim from a side that enters a patch, adding the places that it passes, and returns
// the side by which the rim leaves the patch.
fn Tracer.follow_rim(self, entry: Int, patch: Int, edit places: List<Place>) -> Int {
  places.push(@crossing(entry, patch))
  var side = entry
  while @ends_in(side, patch) {
    places.push(@mesh.places[@mesh.end(side)])
    side = @mesh.rim_sides[@mesh.end(side)]
  }

  side
}

// Follows a patch's border all the way around, from a side that leaves the patch.
fn Tracer.follow_border(self, first_exit: Int, patch: Int, edit is_traced: [Bool]) -> List<Place> {
  var places = List<Place>(), exit = first_exit
  while not is_traced[exit] {
    is_traced[exit] = true
    places.push(@crossing(exit, patch))

    // One of the triangle's other two sides comes back into the patch.
    var entry = next_side(exit)
    if not @ends_in(entry, patch) { entry = next_side(entry) }
    exit = @mesh.twins[entry] else @follow_rim(entry, patch, edit places)
  }

  places
}

// The patch that covers the whole rim, if there is one. No border leads to such a rim.
fn Tracer.rim_owner(self) -> Int? {
  patch = try @marks[0].owner()
  if @mesh.rim_sides.all(side => @starts_in(side, patch)) { patch } else { none }
}

fn Tracer.rim(self) -> List<Place> { @mesh.places[..@mesh.rim_sides.size] }

// Returns the shapes in the order of their patches' numbers.
pub fn Tracer.shapes(self) -> List<Shape> {
  var loops = Map<Int, List<List<Place>>>(), is_traced = List.filled(@mesh.starts.size, false)
  if @rim_owner() is some(patch) { loops[patch] = [@rim()] }
  for side, start in @mesh.starts {
    patch = @marks[start].owner() else continue
    if is_traced[side] or @ends_in(side, patch) { continue }
    loops.get_or_insert(patch, []).push(@follow_border(side, patch, edit is_traced))
  }

  loops.keys().sorted().map(patch => Shape { patch, loops: loops[patch] })
}

// A straight part of the rim that one patch covers, running clockwise. `outward` has a length of 1.
pub data Stretch {
  from: Place,
  to: Place,
  outward: Place,
  // If the patch carries on around a corner that juts out at `to`, the way out after that corner.
  next_outward: Place? = none,
}

// Two sides of the rim whose directions differ by less than this many radians are in line.
const least_bend = 1e-6

// At the tip of a needle the two sides are nearly in line too, but run opposite ways.
fn juts_out(outward: Place, next_outward: Place) -> Bool {
  outward.cross(next_outward) > if outward.dot(next_outward) < 0.0 { 0.0 } else { least_bend }
}

fn Tracer.outward(self, side: Int) -> Place {
  (@mesh.places[@mesh.starts[side]] - @mesh.places[@mesh.end(side)]).perpendicular()
    .normalize_or_zero()
}

fn extend_rim(edit stretches: List<Stretch>, added: Stretch) {
  if edit stretches.last() is some(last)
      and last.to == added.from
      and (last.outward - added.outward).length() < least_bend {
    last = Stretch { ..added, from: last.from }
  } else {
    stretches.push(added)
  }
}

// Lists the parts of the rim that each patch covers.
pub fn Tracer.stretches(self) -> Map<Int, List<Stretch>> {
  var by_patch = Map<Int, List<Stretch>>()
  for start, side in @mesh.rim_sides {
    end = @mesh.end(side)
    whole = Stretch { from: @mesh.places[start], to: @mesh.places[end], outward: @outward(side) }
    if @marks[start].owner() is some(patch) and not @ends_in(side, patch) {
      extend_rim(edit by_patch.get_or_insert(patch, []), Stretch {
        ..whole,
        to: @crossing(side, patch),
      })
    }

    patch = @marks[end].owner() else continue
    var stretch = copy whole
    if not @starts_in(side, patch) { stretch.from = @crossing(side, patch) }
    next_outward = @outward(@mesh.rim_sides[end])
    if juts_out(whole.outward, next_outward) { stretch.next_outward = next_outward }
    extend_rim(edit by_patch.get_or_insert(patch, []), stretch)
  }

  by_patch
}
