// Chooses how pale each new patch is. A new patch has just one part, so this goes by parts.
import ./cloth { Piece }
import ./marks { Mark }
import ./panel { Pale, Panel }
import ./register { Part }

spec fn shows_on(piece: Piece, part: Part, spot_marks: [Mark]) -> Bool {
  any spot in piece.spots { spot_marks.get(spot) is some(mark) and mark.owner() == part }
}

// A patch has one color, or it would break at a seam. So it's only as pale as the darkest of the
// panels that it shows on.
pub fn lowest_pales(panels: [Panel], pieces: [Piece], spot_marks: [Mark]) -> Map<Part, Pale> {
  require every piece in pieces { piece.panel < panels.size }

  // No patch is paler than a panel that it shows on asks for.
  claim every piece in pieces {
    every part: Part {
      if shows_on(piece, part, spot_marks) {
        result.has(part) and result[part] <= panels[piece.panel].pale
      }
    }
  }

  // One of those panels does ask for its pale.
  claim every part, pale in result {
    any piece in pieces {
      shows_on(piece, part, spot_marks) and panels[piece.panel].pale == pale
    }
  }

  var pales = Map<Part, Pale>()
  for piece in pieces {
    pale = panels[piece.panel].pale
    for spot in piece.spots {
      part = spot_marks[spot].owner() else continue
      pales[part] = min(pales.get(part) else pale, pale)
    }
  }

  pales
}
