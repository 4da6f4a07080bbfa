// Scatters patch centers over the sewn cloth, grows them, and gives each patch its color.
import random
import splitmix
import ./cloth { Cloth }
import ./growth { Ground, Grower }
import ./marks { Distance, Mark, Race, one_patch }
import ./panel { Panel }

// No center is put nearer than this to another, and no spot is farther from one. At this spacing, a
// patch and its share of the channels cover about a square of the patch size.
const center_spacing = 830_000

const channel_width = 0.09

// How much the speed of growth varies, which bends the borders, and how much the channels' width
// does, which makes them ragged. Both are shares of the usual amount.
const waviness = 0.3
const raggedness = 0.22

pub data Color { red: u8, green: u8, blue: u8 }

pub fn Color.hex(self) -> Text { "#{@red.hex(2)}{@green.hex(2)}{@blue.hex(2)}" }

pub const channel_color = Color { red: 0xf4, green: 0xe8, blue: 0xcf }
const tawny = Color { red: 0xb4, green: 0x6c, blue: 0x2c }
const chestnut = Color { red: 0x7c, green: 0x3e, blue: 0x1a }

fn blend(from: u8, to: u8, percent: Int) -> u8 { u8((from * (100 - percent) + to * percent) / 100) }

// Most patches are near the middle of the range, as on one animal.
fn random_color(edit rng: random.Rng) -> Color {
  percent = rng.between(0, 50) + rng.between(0, 50)
  Color {
    red: blend(tawny.red, chestnut.red, percent),
    green: blend(tawny.green, chestnut.green, percent),
    blue: blend(tawny.blue, chestnut.blue, percent),
  }
}

// There's a mark for each spot of the cloth, and a color for each patch. `code` tells this coat
// from others, since panels only match if they're from the same one.
pub data Coat { marks: List<Mark>, colors: List<Color>, code: Text }

fn code_for(spot_marks: [Mark]) -> Text {
  var hash: u64 = 0
  for mark in spot_marks { hash = splitmix.mix(hash +% u64(mark.lead + mark.margin)) }
  (hash >> 40).hex(6)
}

fn to_distance(patches: F64) -> Distance {
  Distance((patches * F64(one_patch)).to_int() else panic("a distance is within the reach"))
}

// Nothing but the seed may vary a coat, or a spoiled panel couldn't be printed again.
pub fn Coat.new(panels: [Panel], sewn: Cloth, seed: Int) -> Coat uses nothing {
  var rng = random.new(seed)
  var ground = Ground(panels, sewn)
  ground.stretch(ground.noise(16, edit rng).map(bump => 1.0 + waviness * bump))
  widths = ground.noise(5, edit rng).map(bump => channel_width * (1.0 + raggedness * bump))

  var candidates = List.filled_by(sewn.spot_count, spot => spot)
  rng.shuffle(edit candidates)

  // Each patch grows past any border that it can have, to show its neighbors how near it is.
  reach = F64(center_spacing + marks.max_lead) / F64(one_patch)
  var grower = Grower(ground)
  var races = List.filled(sewn.spot_count, Race.new())
  var colors = List<Color>()
  for center in candidates {
    if races[center].first <= center_spacing { continue }
    for reached in grower.grow(center, reach) {
      races[reached.spot].enter(colors.size, to_distance(reached.distance))
    }

    colors.push(random_color(edit rng))
  }

  spot_marks = List.filled_by(races.size, spot => {
    races[spot].mark(to_distance(widths[spot])) else panic("every spot was a candidate")
  })

  Coat { marks: spot_marks, colors, code: code_for(spot_marks) }
}
