// These tests run the real main on a simulated machine.
import server/scenarios { CommandResult, run_command }

const ear = "panel ear patches 30\nedge base 0,0 80,0\nedge rim 80,0 40,120 0,0\n"

// Runs a test's commands on a machine that has this pattern in the file "in".
fn with_pattern(text: Str, scene: fn()) {
  scenarios.run(main, autostart: false, files: [("in", text)], scene)
}

test "a pattern's panels are listed" with scenarios {
  with_pattern(ear, () => {
    expect run_command("in") == CommandResult { stdout: "ear\n" }
  })
}

test "a mistake in the pattern exits with 1, and a missing file with 2" with scenarios {
  with_pattern("{ear}sleeve", () => {
    expect run_command("in") == CommandResult {
      exit_code: 1,
      stderr: "giraffe: line 4: a line can't start with 'sleeve'\n",
    }

    expect run_command("x")
      == CommandResult { exit_code: 2, stderr: "giraffe: \"x\": no such file or folder\n" }
  })
}

test "every seam that doesn't fit is refused by name" with scenarios {
  text = """
    panel a patches 30
    edge top 0,0 100,0
    edge right 100,0 100,50
    edge bottom 100,50 0,50
    edge left 0,50 0,0
    panel b patches 30
    edge top 0,0 103.5,0
    edge right 103.5,0 103.5,50
    edge bottom 103.5,50 0,50
    edge left 0,50 0,0
    seam spine a.top b.top
    seam chest a.right b.left
    seam belly b.bottom a.bottom ease 1
    """
  stderr = """
    giraffe: seam spine is refused: a.top is 100 mm and b.top is 103.5 mm, which differ by 3.5 mm, and the ease is 3 mm
    giraffe: seam belly is refused: b.bottom is 103.5 mm and a.bottom is 100 mm, which differ by 3.5 mm, and the ease is 1 mm

    """
  with_pattern(text, () => {
    expect run_command("in") == CommandResult { exit_code: 1, stderr }
  })
}
