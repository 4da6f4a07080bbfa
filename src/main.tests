// These tests run the real main on a simulated machine.
import server/scenarios { CommandResult, run_command }

const ear = "panel ear patches 30\nedge base 0,0 80,0\nedge rim 80,0 40,120 0,0\n"

// Runs a test's commands on a machine that has this pattern in the file "in".
fn with_pattern(text: Str, scene: fn()) {
  scenarios.run(main, autostart: false, files: [("in", text)], scene)
}

test "a pattern's panels are listed" with scenarios {
  with_pattern(ear, () => {
    expect run_command("in") == CommandResult { stdout: "ear\n" }
  })
}

test "a mistake in the pattern exits with 1, and a missing file with 2" with scenarios {
  with_pattern("{ear}sleeve", () => {
    expect run_command("in") == CommandResult {
      exit_code: 1,
      stderr: "giraffe: line 4: a line can't start with 'sleeve'\n",
    }

    expect run_command("x")
      == CommandResult { exit_code: 2, stderr: "giraffe: \"x\": no such file or folder\n" }
  })
}
