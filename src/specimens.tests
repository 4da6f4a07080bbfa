// Grows a pattern's first coat for a test, and finds what lies where on it.
import ./cloth { Cloth }
import ./coat { Coat }
import ./outline { Place }
import ./painter { winding_number }
import ./pattern { Pattern }
import ./reader
import ./register { PatchId }
import ./tracing { Shape, Tracer }

pub data Specimen { puppet: Pattern, sewn: Cloth, grown: Coat }

pub fn Specimen.new(text: Str, seed: Int, max_vertices: Int = 100_000) -> Specimen {
  puppet = reader.read_pattern(text)
  sewn = Cloth(puppet, max_vertices)
  grown = Coat(puppet.panels, sewn, seed)
  Specimen { puppet, sewn, grown }
}

// Each panel's shapes. Unlike a picture's, they aren't rounded.
pub fn Specimen.shapes(self) -> List<List<Shape>> {
  @sewn.pieces.map(piece => Tracer(piece, @grown).shapes())
}

// This goes by the shapes' borders, and uses nothing of the mesh.
pub fn patches_at(shapes: [Shape], place: Place) -> List<PatchId> {
  shapes.filter_map(shape => {
    turns = shape.loops.sum(corners => winding_number(corners, place))
    if turns % 2 != 0 { shape.patch } else { none }
  })
}
