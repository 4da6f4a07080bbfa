// The ids and colors that have been given out, at a fitting and all before it.
//
// A patch is what a maker sees, with one id and one color. What grows over the cloth is a part of a
// patch. Each patch starts as one part. If a refit divides it, as by opening a seam, it gets more,
// which grow separately so that a channel can run between them.
import ./color { Color }
import ./panel { Pale }

// A picture calls number 0 "patch-1". It's the number of the patch's first part.
pub data PatchId { number: Size }

// A part may carry on over a seam under another number, if the two panels were drawn at different
// fittings. So to tell whether two panels show the same patch, compare its PatchId.
pub type Part = Size

// There's a color for each part.
pub type Register { colors: List<Color> = [], later_parts: Map<Part, PatchId> = Map() }

pub fn Register.new() -> Register { Register {} }

// Parts are numbered from 0, so this is also the number that the next will get.
pub fn Register.part_count(self) -> Size { @colors.size }

pub fn Register.patch_of(self, part: Part) -> PatchId {
  @later_parts.get(part) else PatchId { number: part }
}

pub fn Register.color_of(self, patch: PatchId) -> Color { @colors[patch.number] }

// Returns the new patch's one part.
pub fn Register.add_patch(edit self, color: Color) -> Part {
  @colors.push(color)
  @colors.size - 1
}

pub fn Register.add_part(edit self, patch: PatchId) -> Part {
  @later_parts[@colors.size] = patch
  @colors.push(@color_of(patch))
  @colors.size - 1
}

// The patches from before `first_new` are printed already, so they keep their colors, even in parts
// that are new.
pub fn Register.pale_new_patches(edit self, first_new: Part, pales: Map<Part, Pale>) {
  for part in first_new..@colors.size {
    if pales.get(part) is some(pale) and not @later_parts.has(part) {
      @colors[part] = @colors[part].paled(pale)
    }
  }
}
