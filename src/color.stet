// The colors of patches and channels.
import random
import ./panel { Pale }

pub data Color { red: u8, green: u8, blue: u8 }

pub fn Color.hex(self) -> Text { "#{@red.hex(2)}{@green.hex(2)}{@blue.hex(2)}" }

pub const channel_color = Color { red: 0xf4, green: 0xe8, blue: 0xcf }
const tawny = Color { red: 0xb4, green: 0x6c, blue: 0x2c }
const chestnut = Color { red: 0x7c, green: 0x3e, blue: 0x1a }

fn blend(from: u8, to: u8, percent: Int) -> u8 { u8((from * (100 - percent) + to * percent) / 100) }

// Most patches are near the middle of the range, as on one animal.
pub fn random_color(edit rng: random.Rng) -> Color {
  percent = rng.between(0, 50) + rng.between(0, 50)
  Color {
    red: blend(tawny.red, chestnut.red, percent),
    green: blend(tawny.green, chestnut.green, percent),
    blue: blend(tawny.blue, chestnut.blue, percent),
  }
}

// Unlike `blend`, this rounds to the nearest.
fn lighten(from: u8, to: u8, pale: Pale) -> u8 { u8((from * (100 - pale) + to * pale + 50) / 100) }

// Whether `found` is the whole number nearest to this percent of the way, with halves going up.
spec fn is_part_way(found: Int, from: Int, to: Int, percent: Int) -> Bool {
  -50 < 100 * (found - from) - percent * (to - from) <= 50
}

pub fn Color.paled(self, pale: Pale) -> Color {
  claim never panics
  claim is_part_way(result.red, @red, channel_color.red, pale)
    and is_part_way(result.green, @green, channel_color.green, pale)
    and is_part_way(result.blue, @blue, channel_color.blue, pale)

  // A coat with no pale still matches the cloth that was printed from it.
  claim if pale == 0 { result == self }

  Color {
    red: lighten(@red, channel_color.red, pale),
    green: lighten(@green, channel_color.green, pale),
    blue: lighten(@blue, channel_color.blue, pale),
  }
}
