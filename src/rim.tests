import ./reader
import ./register { Part }
import ./samples { rectangle }

type Lead = Int where 0 <= it <= marks.max_lead

fn part_of_patch(part: Part, lead: Lead) -> Sample {
  mark = Mark { part, lead, margin: 90_000 }
  Sample { mark, patch: PatchId { number: 0 }, distance: 0.5, slope: 0.0, patch_size: 40.0 }
}

test "a rim keeps the channel between two parts of a patch, even if they get one number" (
  one: Lead,
  other: Lead,
) {
  square = reader.read_pattern(rectangle("a", 20, 20, 40)).panels[0]
  (from, to) = (part_of_patch(0, one), part_of_patch(1, other))
  printed = Rim(square, square.corners().map(corner => corner.place()), [from, to, to, from])
  var top = printed.along(square.edges[0])
  for edit sample in top.samples { sample.mark.part = 0 }
  for tenths in 0..=10 {
    share = F64(tenths) / 10.0
    expect (top.at(share).mark.lead - from.mark.mix(to.mark, share).lead).abs() <= 1
  }
}
