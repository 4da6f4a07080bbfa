test "a patch is always darker than the channels" (seed: Int) {
  var rng = random.new(seed)
  color = random_color(edit rng)
  expect color.red < 190 and color.green < 120 and color.blue < 60
}

expect Color { red: 0xb4, green: 0x06, blue: 0 }.hex() == "#b40600"

test "a color is paled to the nearest whole number, with halves going up" {
  color = Color { red: 0x98, green: 0x55, blue: 0x23 }
  (pale, hex) =
    each((0, "#985523"), (1, "#995625"), (40, "#bd9068"), (50, "#c69f79"), (90, "#ebd9be"))
  expect color.paled(pale).hex() == hex
}
