const ear = "panel ear patches 30\nedge base 0,0 80,0\nedge rim 80,0 40,120.5 0,0\n"

fn mistake_in(text: Str) -> Text {
  _ = read_pattern(text) catch Mistake(mistake) { return "{mistake.line}: {mistake.message}" }
  "none"
}

test "a panel is read in micrometers, past comments and blank lines" {
  [found] = read_pattern("\u{feff}# A puppet\r\n\n{ear}  # The end") else panic("one panel")
  expect found.name == "ear" and found.patch_size == 30_000
  expect found.edges.map(edge => edge.name) == ["base", "rim"]
  expect found.corners()
    == [Point { x: 0, y: 0 }, Point { x: 80_000, y: 0 }, Point { x: 40_000, y: 120_500 }]
}

test "a panel that's drawn counterclockwise is the same panel" {
  backward = "panel ear patches 30\nedge rim 0,0 40,120.5 40,120.5 80,0\nedge base 80,0 0,0"
  expect read_pattern(backward)[0].edges == read_pattern(ear)[0].edges
}

test "a badly written line is reported by its number" {
  expect mistake_in("") == "1: the pattern has no panels"
  expect mistake_in("{ear}sleeve") == "4: a line can't start with 'sleeve'"
  expect mistake_in("edge a 0,0 1,1") == "1: this edge isn't under a panel"
  expect mistake_in("panel ear") == "1: expected: panel NAME patches SIZE"
  expect mistake_in("{ear}edge tip 0,0") == "4: expected: edge NAME X,Y X,Y ..."
  expect mistake_in("{ear}edge tip 0,0 5") == "4: expected a point X,Y, but found '5'"
  expect mistake_in("{ear}edge tip 0,0 5,nan")
    == "4: expected a number of millimeters, but found 'nan'"
  expect mistake_in("{ear}edge tip 0,0 5,1e300") == "4: 1e300 mm is more than a kilometer"
  expect mistake_in(ear.replace("30", "0")) == "1: a patch size must be more than 0"
}

test "a name is safe for a file, and is used once" {
  expect mistake_in(ear.replace("ear", "../ear"))
    == "1: a name may only have the letters a to z, digits, - and _, so ../ear won't do"
  expect mistake_in(ear + ear.replace("ear", "Ear")) == "4: there's already a panel named ear"
  expect mistake_in(ear.replace("rim", "base")) == "3: panel ear already has an edge named base"
}

test "an outline that can't be cut out is refused" {
  expect mistake_in("panel ear patches 30") == "1: panel ear: its edges don't enclose anything"
  expect mistake_in("{ear}edge tip 0,0 0,0") == "4: edge tip has no length"
  expect mistake_in(ear.replace("rim 80,0", "rim 81,0"))
    == "1: panel ear: edge rim doesn't start where edge base ends"
  expect mistake_in("panel bow patches 30\nedge all 0,0 9,0 0,9 9,9 0,0")
    == "1: panel bow: its outline crosses or touches itself, on a line from 9,0"
}
