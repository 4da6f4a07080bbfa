// How `pale` shows in the command's output and captions. fitting.tests checks the colors.
import server/scenarios { CommandResult, run_command }
import ./main { expect_refit, saved, with_pattern }

// The arguments end the two panels' lines.
fn left_and_right(left: Str, right: Str = "") -> Text {
  """
    panel left patches 70 {left}
    edge spine 0,0 400,0
    edge rest 400,0 400,300 0,300 0,0
    area 200,300 radius 50 patches 50 fade 80
    panel right mirrors left {right}
    seam spine left.spine right.spine

    """
}

fn tall_ear(ending: Str = "") -> Text {
  "panel ear patches 30 {ending}\nedge rim 0,0 120,0 60,180 0,0\n"
}

// ---- First coats ----

test "a pale panel says so in its caption and its line of output" with scenarios {
  text = """
    panel leg patches 50 pale 40
    edge top 0,0 400,0
    edge back 400,0 330,300
    edge hoof 330,300 70,300
    edge front 70,300 0,0
    seam tube leg.back leg.front
    """
  stdout = """
    coat f6ccfd: 41 patches
    leg.svg: 41 patches, pale 40
    seam tube: leg.back at 400,0 meets leg.front at 0,0

    """
  with_pattern(text, () => {
    expect run_command("in out") == CommandResult { stdout }
    expect saved("leg").contains(">leg, coat f6ccfd, pale 40<")
  })
}

test "a mirror is as pale as its original, unless it has a pale of its own" with scenarios {
  text = left_and_right("pale 35")
    + "panel spare mirrors left pale 0\n"
    + tall_ear()
    + "panel ear2 mirrors ear pale 90\npanel ear3 mirrors ear2\n"
  stdout = """
    coat f005ad: 141 patches
    left.svg: 31 patches, pale 35
    right.svg: 34 patches, pale 35
    spare.svg: 31 patches
    ear.svg: 15 patches
    ear2.svg: 18 patches, pale 90
    ear3.svg: 17 patches, pale 90
    seam spine: left.spine at 0,0 meets right.spine at 0,0

    """
  with_pattern(text, () => {
    expect run_command("in out --seed 7") == CommandResult { stdout }
    expect saved("right").contains(">right, coat f005ad, pale 35<")
    expect saved("spare").contains(">spare, coat f005ad<")
  })
}

// ---- Refits ----

test "a panel whose pale differs is changed, however that's written" with scenarios {
  mirrors = "panel ear2 mirrors ear\npanel ear3 mirrors ear2"
  stdout = """
    coat 3f4a43, refit 1: 3 kept, 2 to print
    left.svg: kept
    right.svg: kept
    ear.svg: changed
    ear2.svg: changed
    ear3.svg: kept
    seam spine: left.spine at 0,0 meets right.spine at 0,0

    """
  earlier = left_and_right("") + tall_ear("pale 20") + "{mirrors} pale 60"
  expect_refit([earlier], left_and_right("pale 0") + tall_ear("pale 60") + mirrors, stdout)
}

test "a pale is compared with the pattern just before" with scenarios {
  first = left_and_right("pale 35") + tall_ear()
  stdout = """
    coat 64fa4b, refit 2: 2 kept, 1 to print
    left.svg: kept
    right.svg: kept
    ear.svg: changed
    seam spine: left.spine at 0,0 meets right.spine at 0,0

    """
  expect_refit([first, left_and_right("pale 35", "pale 35") + tall_ear("pale 1")], first, stdout)
}
