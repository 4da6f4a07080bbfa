import vectors { vec2 }
import ./samples { ear }

fn mistake_in(text: Str) -> Text {
  _ = read_pattern(text) catch Mistake(mistake) { return "{mistake.line}: {mistake.message}" }
  "none"
}

test "a panel is read in micrometers, past comments and blank lines" {
  text = "\u{feff}# A puppet\r\n\n{ear.replace("40,120", "40,120.5")}  # The end"
  [found] = read_pattern(text).panels else panic("one panel")
  expect found.name == "ear" and found.patch_size == 30_000
  expect found.edges.map(edge => edge.name) == ["base", "rim"]
  expect found.corners()
    == [Point { x: 0, y: 0 }, Point { x: 80_000, y: 0 }, Point { x: 40_000, y: 120_500 }]
}

test "a number is rounded to the nearest micrometer" {
  found = read_pattern(ear.replace("40,120", "1.0006,8.1154")).panels[0]
  expect found.corners()[2] == Point { x: 1001, y: 8115 }
}

test "a panel that's drawn counterclockwise is the same panel" {
  backward = "panel ear patches 30\nedge rim 0,0 40,120 40,120 80,0\nedge base 80,0 0,0"
  expect read_pattern(backward).panels[0].edges == read_pattern(ear).panels[0].edges
}

test "a badly written line is reported by its number" {
  expect mistake_in("") == "1: the pattern has no panels"
  expect mistake_in("{ear}sleeve") == "4: a line can't start with 'sleeve'"
  expect mistake_in("edge a 0,0 1,1") == "1: this edge isn't under a panel"
  expect mistake_in("panel ear")
    == "1: expected: panel NAME patches SIZE, or panel NAME mirrors PANEL"
  expect mistake_in("{ear}edge tip 0,0") == "4: expected: edge NAME X,Y X,Y ..."
  expect mistake_in("{ear}edge tip 0,0 5") == "4: expected a point X,Y, but found '5'"
  expect mistake_in("{ear}edge tip 0,0 5,nan")
    == "4: expected a number of millimeters, but found 'nan'"
  expect mistake_in("{ear}edge tip 0,0 5,1e300") == "4: 1e300 mm is more than a kilometer"
  expect mistake_in(ear.replace("30", "0")) == "1: a patch size must be more than 0"
}

test "a name is safe for a file, and is used once" {
  expect mistake_in(ear.replace("ear", "../ear"))
    == "1: a name may only have the letters a to z, digits, - and _, so ../ear won't do"
  expect mistake_in(ear + ear.replace("ear", "Ear")) == "4: there's already a panel named ear"
  expect mistake_in(ear.replace("rim", "base")) == "3: panel ear already has an edge named base"
}

test "an outline that can't be cut out is refused" {
  expect mistake_in("panel ear patches 30") == "1: panel ear: its edges don't enclose anything"
  expect mistake_in("{ear}edge tip 0,0 0,0") == "4: edge tip has no length"
  expect mistake_in(ear.replace("rim 80,0", "rim 81,0"))
    == "1: panel ear: edge rim doesn't start where edge base ends"
  expect mistake_in("panel bow patches 30\nedge all 0,0 9,0 0,9 9,9 0,0")
    == "1: panel bow: its outline crosses or touches itself, on a line from 9,0"
}

// The hem of `a` is 100 mm long, and that of `b` is 105.
const uneven_hems = """
  panel a patches 30
  edge hem 0,0 100,0
  edge rest 100,0 50,50 0,0
  panel b patches 30
  edge hem 0,0 63,84
  edge rest 63,84 0,50 0,0

  """

fn refused_seams(text: Str) -> List<Text> {
  _ = read_pattern(text) catch pattern.Misfits(refusal) {
    return refusal.list.map(misfit => misfit.seam.name)
  }

  []
}

test "edges may differ by exactly the ease, and no more, whichever is named first" {
  seam = each("seam waist a.hem b.hem", "seam waist b.hem a.hem")
  expect refused_seams("{uneven_hems}{seam}\nease 5") == []
  expect refused_seams("{uneven_hems}{seam}\nease 4.999") == ["waist"]
  expect refused_seams("{uneven_hems}{seam}") == ["waist"]
}

test "a seam's own ease takes the place of the pattern's" {
  expect refused_seams("ease 0\nseam waist a.hem b.hem ease 5\n{uneven_hems}") == []
  expect refused_seams("ease 9\nseam waist a.hem b.hem ease 0\n{uneven_hems}") == ["waist"]
}

test "a seam joins two edges that exist and aren't sewn yet" {
  expect mistake_in("{uneven_hems}seam s a.hem")
    == "7: expected: seam NAME PANEL.EDGE PANEL.EDGE [ease LENGTH]"
  expect mistake_in("{uneven_hems}seam s a b") == "7: expected PANEL.EDGE, but found 'a'"
  expect mistake_in("{uneven_hems}seam s a.hem c.hem") == "7: there's no panel named c"
  expect mistake_in("{uneven_hems}seam s a.hem b.top") == "7: panel b has no edge named top"
  expect mistake_in("{uneven_hems}seam s a.hem a.hem") == "7: a.hem is already sewn, in seam s"
  expect mistake_in("{uneven_hems}seam s a.hem b.hem\nseam t a.rest b.hem")
    == "8: b.hem is already sewn, in seam s"
  expect mistake_in("{uneven_hems}seam s a.hem b.hem\nseam s a.rest b.rest")
    == "8: there's already a seam named s"
}

test "the ease is one length, and isn't negative" {
  expect mistake_in("ease") == "1: expected: ease LENGTH"
  expect mistake_in("ease -1") == "1: -1 mm can't be less than 0"
  expect mistake_in("ease 1\nease 2") == "2: the ease is already set"
}

test "an area has its own patch size, which fades to the panel's" {
  areas = "area 10,0 radius 20 patches 10 fade 40\narea 10,0 radius 5 patches 99"
  found = read_pattern("{ear}{areas}").panels[0]
  sizes =
    [10.0, 15.0, 16.0, 30.0, 40.0, 50.0, 70.0, 900.0].map(x => found.patch_size_at(vec2(x, 0.0)))
  expect sizes == [99.0, 99.0, 10.0, 10.0, 15.0, 20.0, 30.0, 30.0]
  expect mistake_in("{ear}area 1,1")
    == "4: expected: area X,Y radius LENGTH patches SIZE [fade LENGTH]"
}

test "a mistake on a covered area's line is still reported" {
  expect mistake_in("{ear}area 0,0 radius 1 patches 0\narea 0,0 radius 9 patches 5")
    == "4: a patch size must be more than 0"
}

test "a mirrored panel has its edges and areas flipped" {
  flipped = read_pattern("{ear}area 10,0 radius 1 patches 5\npanel other mirrors ear").panels[1]
  expect flipped.name == "other" and outline.is_clockwise(flipped.corners())
  expect flipped.edges[1]
    == Edge { name: "base", points: [Point { x: -80_000, y: 0 }, Point { x: 0, y: 0 }] }
  expect flipped.patch_size_at(vec2(-10.0, 0.0)) == 5.0
  expect flipped.patch_size_at(vec2(10.0, 0.0)) == 30.0
  expect mistake_in("panel other mirrors ear\n{ear}")
    == "1: there's no panel named ear above this line"
  expect mistake_in("{ear}panel other mirrors ear\nedge a 0,0 1,1")
    == "5: panel other takes its edges and areas from ear"
}

test "a panel's pale is its own, or else that of the panel it mirrors, or else 0" {
  mirrors = """
    panel b mirrors ear
    panel c mirrors b pale 90
    panel d mirrors c
    panel e mirrors d pale 0
    panel f mirrors e
    """
  (ending, pale) = each(("", 0), (" pale 0", 0), (" pale 1", 1), (" pale 040 # belly", 40))
  panels = read_pattern(ear.replace("patches 30", "patches 30{ending}") + mirrors).panels
  expect panels.map(each => each.pale) == [pale, pale, 90, 90, 0, 0]
}

test "pale is a whole number from 0 to 90, in digits alone" {
  word =
    each("91", "-1", "-0", "+5", "12.5", "12.0", "1e1", "1_0", "5%", "٥", "18446744073709551621")
  message = "pale must be a whole number from 0 to 90, so {word} won't do"
  expect mistake_in(ear.replace("patches 30", "patches 30 pale {word}")) == "1: {message}"
  expect mistake_in("{ear}panel other mirrors ear pale {word}") == "4: {message}"
}

test "pale comes once, at the end of a panel's line" {
  line = each("panel other patches 30", "panel other mirrors ear")
  for ending in ["pale", "pale 5 5", "pale 5 pale 5"] {
    expect mistake_in("{ear}{line} {ending}") == "4: expected the line to end with: pale P"
  }

  expect mistake_in("{ear}{line} Pale 5")
    == "4: expected: panel NAME patches SIZE, or panel NAME mirrors PANEL"
}

test "a panel may be named pale" {
  text = ear.replace("ear", "pale") + "panel b mirrors pale\npanel c mirrors pale pale 5"
  expect read_pattern(text).panels.map(each => each.pale) == [0, 0, 5]
}
