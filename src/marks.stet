// Decides what each spot of the cloth belongs to, from how far each patch had to grow to get there.
// The parts of a divided patch compete here as separate patches do.
import ./register { Part }

// Distances are whole millionths of a patch, so that the rules below are exact.
pub const one_patch = 1_000_000
const out_of_reach = 10 * one_patch

pub type Distance = Int where 0 <= it <= out_of_reach

pub fn to_patches(distance: Int) -> F64 { F64(distance) / F64(one_patch) }

pub fn to_distance(patches: F64) -> Distance {
  Distance((patches * F64(one_patch)).to_int() else panic("a distance is within the reach"))
}

// How near the three nearest parts are to a spot, and which is the nearest.
pub type Race {
  pub readonly winner: Part? = none,
  pub readonly first: Distance = out_of_reach,
  pub readonly second: Distance = out_of_reach,
  pub readonly third: Distance = out_of_reach,
}
  claim @first <= @second <= @third

pub fn Race.new() -> Race { Race {} }

pub fn Race.enter(edit self, part: Part, distance: Distance) {
  // The nearest part wins, and of two that are as near, the earlier one.
  claim @first == min(old @first, distance)
  claim @winner == if distance < old @first { some(part) } else { old @winner }

  if distance < @first { @winner = part }
  @third = min(@third, max(@second, distance))
  @second = min(@second, max(@first, distance))
  @first = min(@first, distance)
}

// The lead that a part needs over the next to show at a spot. Anything closer is channel.
pub type Margin = Distance where it > 0

// `part` is the nearest to a spot, and `lead` says how much nearer than any other.
pub data Mark { part: Part, lead: Distance, margin: Margin }

// A part covers the places where its level is above 0. Between spots, the level is blended from
// those at the corners of the triangle.
pub fn Mark.level(self, part: Part) -> Int {
  if part == @part { @lead - @margin } else { -@lead - @margin }
}

// The part that covers this spot, or none if it's in a channel.
pub fn Mark.owner(self) -> Part? {
  claim every part: Part { (result == part) == (@level(part) > 0) }

  if @lead > @margin { @part } else { none }
}

fn mix_whole(from: Int, to: Int, share: F64) -> Int {
  from + ((share * F64(to - from)).round().to_int() else panic("a share is from 0 to 1"))
}

// The mark that's part of the way to another. It blends the levels of both their parts, so
// putting it between the two moves no border.
pub fn Mark.mix(self, other: Mark, share: F64) -> Mark {
  lead = mix_whole(@lead, if other.part == @part { other.lead } else { -other.lead }, share)
  Mark {
    part: if lead < 0 { other.part } else { @part },
    lead: lead.abs(),
    margin: mix_whole(@margin, other.margin, share),
  }
}

// No place in a triangle is inside or on the border of two parts, so there's always some channel
// between them. The weights say where the place is.
pub proof fn parts_never_touch(marks: [Mark; 3], weights: [Size; 3], one: Part, other: Part) {
  require one != other, weights[0] + weights[1] + weights[2] > 0

  claim blended_level(marks, weights, one) < 0 or blended_level(marks, weights, other) < 0
}

spec fn blended_level(marks: [Mark; 3], weights: [Size; 3], part: Part) -> Int {
  weights[0] * marks[0].level(part)
    + weights[1] * marks[1].level(part)
    + weights[2] * marks[2].level(part)
}

// A third part that's within this distance of the second rounds off the winner's corner.
const corner_size = 220_000

// Parts that lose by more than this make no difference to the outline of the winner.
pub const max_lead = 450_000

// `channel` is about the width of the channels near this spot.
pub fn Race.mark(self, channel: Margin) -> Mark? {
  lead = min(@second - @first, max_lead)
  closeness = max(corner_size - (min(@third - @first, max_lead) - lead), 0)
  Mark { part: try @winner, lead, margin: channel + closeness * closeness / (4 * corner_size) }
}
