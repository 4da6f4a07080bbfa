// Patterns that several modules' tests use.

pub const ear = "panel ear patches 30\nedge base 0,0 80,0\nedge rim 80,0 40,120 0,0\n"

// A panel whose edges are named top, right, bottom and left.
pub fn rectangle(name: Str, width: Int, height: Int, patches: Int) -> Text {
  """
    panel {name} patches {patches}
    edge top 0,0 {width},0
    edge right {width},0 {width},{height}
    edge bottom {width},{height} 0,{height}
    edge left 0,{height} 0,0

    """
}

// A square of 100 mm, with a slit 0.2 mm wide from the middle of its top to 10 mm from its bottom.
pub const slit = """
  panel slit patches 50
  edge down 49.9,0 50,90
  edge up 50,90 50.1,0
  edge rest 50.1,0 100,0 100,100 0,100 0,0 49.9,0

  """

// A larger ear than `ear`, before and after its back is sewn on.
pub const large_ear = "panel ear patches 40\nedge base 0,0 120,0\nedge rim 120,0 60,180 0,0\n"
pub const backed_ear = large_ear + "panel back mirrors ear\nseam outer ear.rim back.rim\n"

pub const two_squares = """
  panel a patches 150
  edge top 0,0 300,0
  edge right 300,0 300,300
  edge base 300,300 0,300
  edge left 0,300 0,0
  panel b mirrors a

  """

pub const sewn_squares = two_squares + "seam ab a.right b.right\n"

pub const body_and_leg = """
  panel left patches 70
  edge spine 0,0 400,0
  edge rump 400,0 400,300
  edge hip 400,300 0,300
  edge chest 0,300 0,0
  area 200,300 radius 50 patches 50 fade 80
  panel right mirrors left
  panel leg patches 50
  edge top 0,0 400,0
  edge back 400,0 330,300
  edge hoof 330,300 70,300
  edge front 70,300 0,0
  seam spine left.spine right.spine
  seam hip left.hip leg.top
  seam tube leg.back leg.front

  """

// Ends each of a pattern's `panel` lines with the next of these.
pub fn with_pales(text: Str, pales: [Int]) -> Text {
  var lines = text.lines().map(line => copy line), count = 0
  for edit line in lines {
    if not line.starts_with("panel ") { continue }
    line.add(" pale {pales[count]}")
    count += 1
  }

  lines.join("\n")
}
