// Writes and reads the line under a picture, such as "leg, coat 7a835f, refit 2 (a63ad2), pale 40".
// Its codes are how a maker tells which printed panels belong together.
import splitmix
import ./panel { Panel }

const code_digits = 6

// The first hex digits of a hash, which takes a number from each item.
pub fn code_of<T>(items: [T], number: fn(T) -> u64) -> Text {
  var hash: u64 = 0
  for item in items { hash = splitmix.mix(hash +% number(item)) }
  (hash >> (64 - 4 * code_digits)).hex(code_digits)
}

// Its code tells it from other refits of the same coat.
pub data Refit { number: Size, code: Text }

// Which fitting a picture is from. Every refit keeps the first coat's code.
pub data Edition { coat_code: Text, refit: Refit? = none }

pub fn Edition.latest_code(self) -> Text { @refit?.code else @coat_code }

// Ends a panel's caption, and its line in a first coat's output.
pub fn pale_note(panel: Panel) -> Text {
  if panel.pale == 0 { "" } else { ", pale {panel.pale}" }
}

pub fn write(panel: Panel, edition: Edition) -> Text {
  var text = "{panel.name}, coat {edition.coat_code}"
  if edition.refit is some(refit) { text.add(", refit {refit.number} ({refit.code})") }
  text + pale_note(panel)
}

// It's none if the text isn't a caption.
pub fn read_coat_code(text: Str) -> Text? {
  [_, second, ..] = text.split_text(", ").list() else return none
  code = try second.strip_prefix("coat ")
  if code.size == code_digits and code.parse_digits(16) is not none { code } else { none }
}
