// These tests run the real main on a simulated machine. This file has first coats, and the helpers
// that main_refits.tests, main_pale.tests and main_refusals.tests share.
import vectors { vec2 }
import server/scenarios { CommandResult, read_file, run_command, write_file }
import ./painter { paint }
import ./samples { rectangle, with_pales }

// Runs a test's commands on a machine that has this pattern in the file "in".
pub fn with_pattern(text: Str, scene: fn()) {
  scenarios.run(main, autostart: false, files: [("in", text)], scene)
}

pub fn saved(name: Str, folder: Str = "out") -> Text {
  read_file("{folder}/{name}.svg") else panic("a picture")
}

pub fn is_saved(name: Str) -> Bool { read_file("out/{name}.svg") is not none }

// The output starts with "coat CODE:", or in a refit with "coat CODE,".
pub fn printed_code(outcome: CommandResult) -> Text {
  ["coat", code, ..] = outcome.stdout.words().list() else panic("a coat's summary")
  code[..code.size - 1]
}

// Prints each earlier pattern in turn, and then the one in "in". A panel's picture has to stay as
// it was just when the output calls it kept or unused.
pub fn run_refit(earlier: List<Text>, stdout: Str, seed: Int = 1) {
  var options = "--seed {seed}"
  for at, text in earlier {
    write_file("old{at}", text)
    expect run_command("old{at} out {options}").exit_code == 0
    options.add(" --after old{at}")
  }

  lines = stdout.lines().filter(line => line.contains(".svg: "))
  before = lines.map(line => read_file("out/{line.cut(':').0}"))
  expect run_command("in out {options}") == CommandResult { stdout }
  for at, line in lines {
    stays = line.ends_with("kept") or line.ends_with("unused")
    expect (read_file("out/{line.cut(':').0}") == before[at]) == stays
  }
}

pub fn expect_refit(earlier: List<Text>, last: Str, stdout: Str, seed: Int = 1) {
  with_pattern(last, () => run_refit(earlier, stdout, seed))
}

// ---- Pictures ----

test "each panel gets a picture at its true size" with scenarios {
  with_pattern(rectangle("a", 30, 20, 900) + "panel b mirrors a", () => {
    outcome = run_command("in out")
    code = printed_code(outcome)
    expect outcome
      == CommandResult { stdout: "coat {code}: 2 patches\na.svg: 1 patch\nb.svg: 1 patch\n" }
    a = saved("a")
    expect a.contains(`width="120mm" height="98mm" viewBox="-25 -25 120 98"`)
    expect a.contains(`d="M0,0 30,0 30,20 0,20Z"`)
    expect a.contains(">a, coat {code}<") and not a.contains("guides")
    expect saved("b").contains(`d="M0,0 0,20 -30,20 -30,0Z"`)
  })
}

test "a patch carries on through the seam allowance, and around its corners" with scenarios {
  with_pattern(rectangle("a", 30, 20, 900) + "allowance 8", () => {
    expect run_command("in out").exit_code == 0
    a = saved("a")
    expect a.contains(`viewBox="-18 -18 120 84"`) and a.contains(`stroke-width="16"`)
    expect a.contains("M30,0 0,0 0,-8 30,-8A8,8 0 0 1 38,0ZM30,20 30,0 38,0 38,20A8,8 0 0 1 30,28Z")
  })
}

test "only sewn edges have notches, at their quarters" with scenarios {
  text = """
    panel a patches 900
    edge bent 0,0 30,0 30,10
    edge open 30,10 0,0
    panel b mirrors a
    seam s a.bent b.bent
    allowance 8
    """
  with_pattern(text, () => {
    expect run_command("in out").exit_code == 0
    expect saved("a").contains(` d="M10,-4 10,-8M20,-4 20,-8M30,-4 30,-8"`)
    expect saved("b").contains(` d="M-34,0 -38,0M-20,-4 -20,-8M-10,-4 -10,-8"`)
  })
}

// ---- Seams ----

test "the saved pictures show the same patch and color on both sides of a seam" with scenarios {
  panels = rectangle("a", 40, 120, 40) + rectangle("b", 30, 123, 25)
  text = "{panels}seam s a.right b.left"
  with_pattern(each(text, with_pales(text, [0, 50]), with_pales(text, [90, 35])), () => {
    expect run_command("in out").exit_code == 0
    a = paint(saved("a"))
    b = paint(saved("b"))
    var seen = Set<Text>()
    for step in 0..100 {
      along = (F64(step) + 0.5) / 100.0
      dot = a.dot_at(vec2(39.99, 120.0 * along))

      // Right on a patch's border, rounding decides.
      if [-0.05, 0.05].any(shift => a.dot_at(vec2(39.99, 120.0 * along + shift)) != dot) {
        continue
      }

      expect b.dot_at(vec2(0.01, 123.0 * along)) == dot

      // Stitches that stray into either allowance show the same.
      expect a.dot_at(vec2(43.0, 120.0 * along)).color == dot.color
      expect b.dot_at(vec2(-3.0, 123.0 * along)).color == dot.color
      _ = seen.add(dot.color)
    }

    expect seen.has("#f4e8cf") and seen.size >= 4
  })
}

test "the output says which ends of each seam meet" with scenarios {
  panels = rectangle("a", 3, 2, 9000) + rectangle("b", 3, 2, 9000) + "panel c mirrors a\n"
  with_pattern("{panels}seam twisted a.left b.left\nseam level a.right c.right", () => {
    expect run_command("in out").stdout.lines()[4..] == [
      "seam twisted: a.left at 0,2 meets b.left at 0,0",
      "seam level: a.right at 3,0 meets c.right at -3,0",
    ]
  })
}

// ---- The same coat every time ----

test "a seed gives the same coat again, and another seed gives another" with scenarios {
  with_pattern(rectangle("a", 60, 60, 40), () => {
    runs = ["in first --seed 7", "in again --seed 7", "in other --seed -7"].map(
      each => run_command(each)
    )
    expect runs.all(outcome => outcome.exit_code == 0)
    expect printed_code(runs[0]) != printed_code(runs[2])
    expect saved("a", "first") == saved("a", "again")
    expect saved("a", "first") != saved("a", "other")
  })
}

// If this fails, a panel printed by the new version won't match those that a workshop already has.
test "a pattern gives the coat that it always has" with scenarios {
  panels = rectangle("a", 40, 120, 40) + rectangle("b", 30, 123, 25)
  with_pattern("{panels}seam s a.right b.left", () => {
    expect run_command(each("in out", "in out --seed 1")).stdout.lines()[0]
      == "coat fedbfd: 12 patches"
    a = saved("a")
    expect a.contains(`id="patch-1" fill="#995623" d="M36.62,88.78 `)
    expect a.contains(`id="patch-12" fill="#9e5a24" d="M38.77,20.94 `)
  })
}

test "a pattern with areas gives the coat that it always has" with scenarios {
  areas = """
    area 0,0 radius 50 patches 150
    area 90,60 radius 10 patches 15 fade 30
    area 120,60 radius 25 patches 60 fade 10
    """
  with_pattern(rectangle("a", 120, 80, 30) + areas, () => {
    expect run_command("in out").stdout.lines()[0] == "coat 729be1: 12 patches"
  })
}

// ---- Covered areas ----

const plain_square =
  "panel flank patches 60\nedge top 0,0 400,0\nedge rest 400,0 400,400 0,400 0,0\n"

const fine_area = "area 200,200 radius 200 patches 3\n"
const wider_area = "area 200,200 radius 210 patches 60\n"

test "a covered area's patches don't count toward the limit" with scenarios {
  with_pattern(plain_square + fine_area + wider_area, () => {
    expect run_command("in out --max-patches 200")
      == CommandResult { stdout: "coat e088c8: 49 patches\nflank.svg: 49 patches\n" }
  })
}

test "an earlier area doesn't cover a later one" with scenarios {
  with_pattern(plain_square + wider_area + fine_area, () => {
    outcome = run_command("in out --max-patches 200")
    expect outcome.exit_code == 1 and outcome.stdout == ""
    expect outcome.stderr.contains("--max-patches")
  })
}

// At a fade of 60, the first area touches the last one's circle from inside.
fn nested_areas(fade: Str) -> Text {
  """
    {plain_square}area 230,240 radius 100 patches 25 fade {fade}
    area 0,400 radius 40 patches 45
    area 200,200 radius 210 patches 80 fade 20
    panel other mirrors flank
    seam spine flank.top other.top
    """
}

const spine_line = "seam spine: flank.top at 0,0 meets other.top at 0,0\n"

test "an area whose fade touches a later circle from inside is covered" with scenarios {
  with_pattern(nested_areas("60"), () => {
    stdout = "coat 8d9d3e: 63 patches\nflank.svg: 34 patches\nother.svg: 35 patches\n{spine_line}"
    expect run_command("in out") == CommandResult { stdout }
  })
}

test "an area that sticks out by 0.001 mm gives the coat that it always has" with scenarios {
  with_pattern(nested_areas("60.001"), () => {
    stdout = "coat 7ec2ca: 66 patches\nflank.svg: 33 patches\nother.svg: 39 patches\n{spine_line}"
    expect run_command("in out") == CommandResult { stdout }
  })
}
