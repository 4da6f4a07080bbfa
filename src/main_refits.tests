// What the command prints and saves for a refit.
import vectors { vec2 }
import server/scenarios
import ./main { expect_refit, run_refit, saved, with_pattern }
import ./outline { Place }
import ./painter { paint }
import ./samples { backed_ear, body_and_leg, large_ear, sewn_squares, two_squares }

fn with_longer_leg(text: Str) -> Text {
  text.replace("330,300", "330,360").replace("70,300", "70,360")
}

const gusset = """
  panel gusset patches 70
  edge left 0,0 240,70
  edge end 240,70 240,-70
  edge right 240,-70 0,0
  seam gusset-left left.croup gusset.left
  seam gusset-right gusset.right right.croup

  """

const gusseted =
  body_and_leg.replace("spine 0,0 400,0", "spine 0,0 150,0\nedge croup 150,0 400,0") + gusset

// ---- Kept, changed, new and unused panels ----

test "a longer leg is the only panel to print again" with scenarios {
  stdout = """
    coat 7a835f, refit 1: 2 kept, 1 to print
    left.svg: kept
    right.svg: kept
    leg.svg: changed
    seam spine: left.spine at 0,0 meets right.spine at 0,0
    seam hip: left.hip at 400,300 meets leg.top at 400,0
    seam tube: leg.back at 400,0 meets leg.front at 0,0

    """
  expect_refit([body_and_leg], with_longer_leg(body_and_leg), stdout)
}

test "a pattern that's only written differently keeps every panel" with scenarios {
  rewritten = """
    allowance 10
    ease 1
    panel leg patches 50
    edge top 0,0 400,0
    edge back 400,0 330,300
    edge hoof 330,300 70,300
    edge front 70,300 0,0
    panel right patches 70
    edge withers 0,0 -150,0
    edge croup -150,0 -400,0
    edge rump -400,0 -400,100 -400,300
    edge hip -400,300 0,300
    edge chest 0,300 0,0
    area -200,300 radius 20 patches 10
    area -200,300 radius 50 patches 50 fade 80
    panel left mirrors right
    seam withers right.withers left.withers
    seam croup left.croup right.croup
    seam hip left.hip leg.top
    seam tube leg.back leg.front

    """
  stdout = """
    coat c2bb45, refit 1: 3 kept, 0 to print
    leg.svg: kept
    right.svg: kept
    left.svg: kept
    seam withers: right.withers at -150,0 meets left.withers at 150,0
    seam croup: left.croup at 150,0 meets right.croup at -150,0
    seam hip: left.hip at 400,300 meets leg.top at 400,0
    seam tube: leg.back at 400,0 meets leg.front at 0,0

    """
  expect_refit([body_and_leg], rewritten, stdout, seed: 7)
}

test "a second refit keeps a panel from the first" with scenarios {
  stdout = """
    coat 7a835f, refit 2: 3 kept, 1 to print
    left.svg: kept
    right.svg: kept
    leg.svg: changed
    gusset.svg: kept
    seam spine: left.spine at 0,0 meets right.spine at 0,0
    seam hip: left.hip at 400,300 meets leg.top at 400,0
    seam tube: leg.back at 400,0 meets leg.front at 0,0
    seam gusset-left: left.croup at 150,0 meets gusset.left at 0,0
    seam gusset-right: gusset.right at 0,0 meets right.croup at -150,0

    """
  expect_refit([body_and_leg, gusseted], with_longer_leg(gusseted), stdout)
}

test "a panel that's only moved is changed, and so is its mirror" with scenarios {
  moved =
    backed_ear.replace("0,0 120,0", "10,0 130,0").replace("120,0 60,180 0,0", "130,0 70,180 10,0")
  stdout = """
    coat 90bf80, refit 1: 0 kept, 2 to print
    ear.svg: changed
    back.svg: changed
    seam outer: ear.rim at 130,0 meets back.rim at -130,0

    """
  expect_refit([backed_ear], moved, stdout)
}

test "a panel that comes back after a fitting without it is new" with scenarios {
  stdout = """
    coat 90bf80, refit 2: 1 kept, 1 to print
    ear.svg: kept
    back.svg: new
    seam outer: ear.rim at 120,0 meets back.rim at -120,0

    """
  expect_refit([backed_ear, large_ear], backed_ear, stdout)
}

test "a panel that's renamed only in case is new, and its file isn't unused" with scenarios {
  renamed = two_squares.replace("panel b", "panel B") + "seam ab a.right B.right"
  stdout = """
    coat 5c4f7a, refit 1: 1 kept, 1 to print
    a.svg: kept
    B.svg: new
    spare.svg: unused
    seam ab: a.right at 300,0 meets B.right at -300,0

    """
  expect_refit([sewn_squares + "panel spare mirrors a"], renamed, stdout)
}

// ---- Resewn panels ----

test "a new seam gets its second panel resewn, and a panel that's gone is unused" with scenarios {
  seams = "seam spine left.spine right.spine\nseam rump right.rump left.rump\n"
    + "seam chest left.chest right.chest\n"
  stdout = """
    coat 7a835f, refit 1: 1 kept, 1 to print
    left.svg: resewn
    right.svg: kept
    leg.svg: unused
    seam spine: left.spine at 0,0 meets right.spine at 0,0
    seam rump: right.rump at -400,300 meets left.rump at 400,300
    seam chest: left.chest at 0,300 meets right.chest at 0,300
    notch right.rump by hand
    notch right.chest by hand

    """
  expect_refit([body_and_leg], body_and_leg.cut_text("panel leg").0 + seams, stdout)
}

test "a seam that slips by 0.4 mm is kept, and by 0.6 mm is resewn" with scenarios {
  whole = """
    panel a patches 70
    edge top 0,0 400,0
    edge east 400,0 400,150
    edge low 400,150 0,150
    edge west 0,150 0,0
    panel b patches 70
    edge low 0,0 400,0
    edge rest 400,0 400,-150 0,-150 0,0
    panel c patches 70
    edge top 0,150 400,150
    edge rest 400,150 400,300 0,300 0,150
    seam upper a.top b.low
    seam lower a.low c.top

    """
  halved = """
    panel a patches 70
    edge top 0,0 200,0
    edge top2 200,0 400,0
    edge east 400,0 400,150
    edge low2 400,150 200,150
    edge low 200,150 0,150
    edge west 0,150 0,0
    panel b patches 70
    edge low 0,0 200.4,0
    edge rest 200.4,0 400,0 400,-150 0,-150 0,0
    panel c patches 70
    edge top 0,150 200.6,150
    edge rest 200.6,150 400,150 400,300 0,300 0,150
    seam upper a.top b.low
    seam lower a.low c.top

    """
  stdout = """
    coat 991f25, refit 1: 2 kept, 1 to print
    a.svg: kept
    b.svg: kept
    c.svg: resewn
    seam upper: a.top at 0,0 meets b.low at 0,0
    seam lower: a.low at 200,150 meets c.top at 200.6,150
    notch a.low by hand

    """
  expect_refit([whole], halved, stdout)
}

// Two triangles, whose seam starts at 0,0 on a, and at this x on b.
fn slipped_seam(x: Str) -> Text {
  """
    panel a patches 60
    edge top 0,0 200,0
    edge rest 200,0 0,200 0,0
    panel b patches 60
    edge top {x},0 200,0
    edge rest 200,0 0,-200 0,0 {x},0
    seam s a.top b.top
    """
}

test "a seam that slips by 0.4 mm at each of two refits is resewn at the second" with scenarios {
  stdout = """
    coat 974b37, refit 2: 1 kept, 1 to print
    a.svg: kept
    b.svg: resewn
    seam s: a.top at 0,0 meets b.top at 0.8,0

    """
  expect_refit([slipped_seam("0"), slipped_seam("0.4")], slipped_seam("0.8"), stdout)
}

// ---- Edges to notch by hand ----

test "a gusset goes into an opened seam, whose edges are notched by hand" with scenarios {
  stdout = """
    coat 7a835f, refit 1: 3 kept, 1 to print
    left.svg: kept
    right.svg: kept
    leg.svg: kept
    gusset.svg: new
    seam spine: left.spine at 0,0 meets right.spine at 0,0
    seam hip: left.hip at 400,300 meets leg.top at 400,0
    seam tube: leg.back at 400,0 meets leg.front at 0,0
    seam gusset-left: left.croup at 150,0 meets gusset.left at 0,0
    seam gusset-right: gusset.right at 0,0 meets right.croup at -150,0
    notch left.croup by hand
    notch right.croup by hand

    """
  expect_refit([body_and_leg], gusseted, stdout)
}

test "an edge that was printed with no allowance is notched by hand" with scenarios {
  paler = "allowance 15\n" + two_squares.replace("mirrors a", "mirrors a pale 20")
  second = paler + "seam ab a.right b.right\npanel c mirrors a\nseam bc b.base c.top\n"
  third = paler + "panel c mirrors a pale 10\nseam bc b.base c.top\nseam ac a.right c.right\n"
  stdout = """
    coat 65d070, refit 2: 2 kept, 1 to print
    a.svg: kept
    b.svg: kept
    c.svg: changed
    seam bc: b.base at 0,300 meets c.top at 0,0
    seam ac: a.right at 300,0 meets c.right at -300,0
    notch a.right by hand

    """
  expect_refit(["allowance 0\n{sewn_squares}", second], third, stdout)
}

test "a dart that's narrow enough to hide a notch is notched by hand" with scenarios {
  darted = """
    panel a patches 100
    edge narrow-in 90,0 100,300
    edge narrow-out 100,300 110,0
    edge between 110,0 280,0
    edge wide-in 280,0 300,300
    edge wide-out 300,300 320,0
    edge rest 320,0 400,0 400,400 0,400 0,0 90,0

    """
  closed = "seam narrow a.narrow-in a.narrow-out\nseam wide a.wide-in a.wide-out\n"
  wedge = "edge l -40,0 0,297\nedge r 0,297 40,0\nedge top 40,0 -40,0"
  gussets = """
    panel g patches 100
    {wedge}
    panel h patches 100
    {wedge}
    seam gr g.r a.narrow-out
    seam gl a.narrow-in g.l
    seam hl a.wide-in h.l
    seam hr h.r a.wide-out
    """
  stdout = """
    coat 9fe7d6, refit 1: 1 kept, 2 to print
    a.svg: kept
    g.svg: new
    h.svg: new
    seam gr: g.r at 40,0 meets a.narrow-out at 110,0
    seam gl: a.narrow-in at 90,0 meets g.l at -40,0
    seam hl: a.wide-in at 280,0 meets h.l at -40,0
    seam hr: h.r at 40,0 meets a.wide-out at 320,0
    notch a.narrow-out by hand
    notch a.narrow-in by hand

    """
  expect_refit([darted + closed], darted + gussets, stdout)
}

// ---- Patches over corners ----

// What a saved picture shows at each millimeter of a line that's 300 mm long.
fn dots_along(name: Str, from: Place, to: Place) -> List<painter.Dot> {
  print = paint(saved(name))
  List.filled_by(300, step => print.dot_at(from.mix(to, (F64(step) + 0.505) / 300.0)))
}

// Four squares around one corner. The pales are those of b and c, which touch only there, and of d.
fn four_squares(across: Int, last: Int) -> Text {
  """
    panel a patches 200
    edge side 300,0 300,300
    edge base 300,300 0,300
    edge rest 0,300 0,0 300,0
    panel b mirrors a pale {across}
    panel c mirrors a pale {across}
    panel d mirrors b pale {last}
    seam ab a.side b.side
    seam cd c.side d.side
    seam ac a.base c.base
    seam bd b.base d.base
    """
}

test "a second refit carries a patch whole over a corner where four panels meet" with scenarios {
  stdout = """
    coat 8cf231, refit 2: 3 kept, 1 to print
    a.svg: kept
    b.svg: kept
    c.svg: kept
    d.svg: changed
    seam ab: a.side at 300,0 meets b.side at -300,0
    seam cd: c.side at -300,300 meets d.side at 300,300
    seam ac: a.base at 300,300 meets c.base at -300,300
    seam bd: b.base at 0,300 meets d.base at 0,300

    """
  with_pattern(four_squares(20, 20), () => {
    run_refit([four_squares(0, 0), four_squares(20, 0)], stdout)
    expect dots_along("c", vec2(-299.999, 0.0), vec2(-299.999, 300.0))
      == dots_along("d", vec2(299.999, 0.0), vec2(299.999, 300.0))
    expect dots_along("b", vec2(0.0, 299.999), vec2(-300.0, 299.999))
      == dots_along("d", vec2(0.0, 299.999), vec2(300.0, 299.999))
    expect saved("d").lines().first_where(line => line.contains(`"patch-2"`))?.count("M") == 1
  })
}

test "a patch runs on into a hem below an earlier refit's gusset" with scenarios {
  widened = """
    {two_squares}panel gusset mirrors b
    seam ag a.right gusset.left
    seam gb gusset.right b.right

    """
  hem = """
    panel hem patches 150
    edge a 0,0 300,0
    edge g 300,0 600,0
    edge b 600,0 900,0
    edge rest 900,0 900,200 0,200 0,0
    seam ha a.base hem.a
    seam hg gusset.base hem.g
    seam hb b.base hem.b
    """
  stdout = """
    coat 65d070, refit 2: 3 kept, 1 to print
    a.svg: kept
    b.svg: kept
    gusset.svg: kept
    hem.svg: new
    seam ag: a.right at 300,0 meets gusset.left at 0,0
    seam gb: gusset.right at 300,0 meets b.right at -300,0
    seam ha: a.base at 300,300 meets hem.a at 300,0
    seam hg: gusset.base at 300,300 meets hem.g at 600,0
    seam hb: b.base at 0,300 meets hem.b at 900,0
    notch a.base by hand
    notch gusset.base by hand
    notch b.base by hand

    """
  with_pattern(widened + hem, () => {
    run_refit([sewn_squares, widened], stdout)
    expect dots_along("gusset", vec2(0.0, 299.999), vec2(300.0, 299.999))
      == dots_along("hem", vec2(300.0, 0.001), vec2(600.0, 0.001))
    expect dots_along("b", vec2(-300.0, 299.999), vec2(0.0, 299.999))
      == dots_along("hem", vec2(600.0, 0.001), vec2(900.0, 0.001))
    print = paint(saved("hem"))
    for x in 580..=620 { expect print.dot_at(vec2(F64(x), 10.0)).id == "patch-3" }
  })
}
