// Runs that are refused or cut short: their messages, their exit codes and what's left on the disk.
import server/scenarios { CommandResult, read_file_bytes, run_command, start_command, write_file }
import ./main { is_saved, printed_code, saved, with_pattern }
import ./samples { backed_ear, body_and_leg, ear, large_ear, rectangle, sewn_squares, with_pales }

// ---- Mistakes in a pattern ----

test "a mistake in the pattern exits with 1, and a missing file with 2" with scenarios {
  with_pattern("{ear}sleeve", () => {
    expect run_command("in out") == CommandResult {
      exit_code: 1,
      stderr: "giraffe: line 4: a line can't start with 'sleeve'\n",
    }

    expect run_command("x out")
      == CommandResult { exit_code: 2, stderr: "giraffe: \"x\": no such file or folder\n" }
  })
}

test "an edge that's sewn twice, or an outline that crosses itself, writes nothing" with scenarios {
  (rest, problem) = each(
    (
      "panel back mirrors ear\npanel lining mirrors ear\n"
        + "seam outer ear.rim back.rim\nseam inner lining.rim ear.rim\n",
      "line 7: ear.rim is already sewn, in seam outer",
    ),
    (
      "panel bow patches 40\nedge all 0,0 90,0 0,90 90,90 0,0\n",
      "line 4: panel bow: its outline crosses or touches itself, on a line from 90,0",
    ),
  )
  with_pattern(large_ear + rest, () => {
    expect run_command("in out") == CommandResult { exit_code: 1, stderr: "giraffe: {problem}\n" }
    expect not ["ear", "back", "lining", "bow"].any(name => is_saved(name))
  })
}

test "a mistake in a pale is reported by its line" with scenarios {
  rim = "edge rim 0,0 120,0 60,180 0,0\n"
  tail = "panel tail patches 30 pale 91\nedge rim 0,0 80,0 40,200 0,0\n"
  mirrors = "panel ear2 mirrors ear pale 12\npanel ear3 mirrors ear2 pale 12.5\n"
  (text, line, word) = each(
    ("panel ear patches 30 pale 1\n{rim}{tail}", 3, "91"),
    ("panel ear patches 30\n{rim}{mirrors}", 4, "12.5"),
  )
  stderr = "giraffe: line {line}: pale must be a whole number from 0 to 90, so {word} won't do\n"
  with_pattern(text, () => {
    expect run_command("in out") == CommandResult { exit_code: 1, stderr }
    expect not is_saved("ear")
  })
}

test "a refused pattern writes nothing, and an earlier one is named" with scenarios {
  (text, problem) = each(
    (
      body_and_leg
        .replace("top 0,0 400,0\nedge back 400,0", "top -2,0 402,0\nedge back 402,0")
        .replace("70,300 0,0", "70,300 -2,0"),
      "seam hip is refused",
    ),
    ("{ear}sleeve", "line 4: "),
    (ear.replace("patches 30", "patches 3"), "the coat would have more than about 9 patches"),
  )
  (command, prefix) = each(
    ("bad out --after in", ""),
    ("in out --after bad", "bad: "),
    ("in out --after in --after bad", "bad: "),
  )
  with_pattern(ear, () => {
    write_file("bad", text)
    outcome = run_command("{command} --max-patches 9")
    expect outcome.exit_code == 1 and outcome.stdout == ""
    expect outcome.stderr.starts_with("giraffe: {prefix}{problem}")
    expect not is_saved("ear") and not is_saved("left")
  })
}

// ---- Ease ----

test "every seam that doesn't fit is refused by name" with scenarios {
  text = """
    panel a patches 30
    edge top 0,0 100,0
    edge right 100,0 100,50
    edge bottom 100,50 0,50
    edge left 0,50 0,0
    panel b patches 30
    edge top 0,0 103.5,0
    edge right 103.5,0 103.5,50
    edge bottom 103.5,50 0,50
    edge left 0,50 0,0
    seam spine a.top b.top
    seam chest a.right b.left
    seam belly b.bottom a.bottom ease 1
    """
  stderr = """
    giraffe: seam spine is refused: a.top is 100 mm and b.top is 103.5 mm, which differ by 3.5 mm, and the ease is 3 mm
    giraffe: seam belly is refused: b.bottom is 103.5 mm and a.bottom is 100 mm, which differ by 3.5 mm, and the ease is 1 mm

    """
  with_pattern(text, () => {
    expect run_command("in out") == CommandResult { exit_code: 1, stderr }
    expect not is_saved("a")
  })
}

// The edges of its seam differ by 5 mm.
fn sleeve_and_cuff(seam_ease: Str, usual_ease: Str) -> Text {
  """
    # The seam comes first, and the cuff is drawn counterclockwise.
    seam wrist sleeve.hem cuff.top ease {seam_ease}
    ease {usual_ease}

    panel sleeve patches 80
    edge rest 0,200 0,0 300,0 300,200
    edge hem 300,200 0,200  # 300 mm
    panel cuff patches 50 pale 040
    edge top 305,0 0,0  # 305 mm
    edge rest 0,0 0,100 305,100 305,0

    """
}

test "a seam is accepted at exactly its own ease, though the pattern's is less" with scenarios {
  stdout = """
    coat e2cffa: 25 patches
    sleeve.svg: 14 patches
    cuff.svg: 16 patches, pale 40
    seam wrist: sleeve.hem at 300,200 meets cuff.top at 305,0

    """
  with_pattern(sleeve_and_cuff("5", "0"), () => {
    expect run_command("in out") == CommandResult { stdout }
  })
}

test "a seam is refused just past its own ease, though the pattern's is more" with scenarios {
  stderr = "giraffe: seam wrist is refused: sleeve.hem is 300 mm and cuff.top is 305 mm, "
    + "which differ by 5 mm, and the ease is 4.999 mm\n"
  with_pattern(sleeve_and_cuff("4.999", "9"), () => {
    expect run_command("in out") == CommandResult { exit_code: 1, stderr }
    expect not is_saved("sleeve") and not is_saved("cuff")
  })
}

// ---- The limit on patches ----

test "a patch size in the wrong unit is refused before it fills the memory" with scenarios {
  with_pattern(ear, () => {
    stderr = "giraffe: the coat would have more than about 2 patches: "
      + "check that patch sizes are in millimeters, or raise --max-patches\n"
    expect run_command("in out --max-patches 2") == CommandResult { exit_code: 1, stderr }
    expect not is_saved("ear")
  })
}

test "each pattern has the limit to itself, and its kept panels count" with scenarios {
  with_pattern(ear, () => {
    write_file("renamed", ear.replace("ear", "other"))
    write_file("both", "{ear}panel other mirrors ear")
    expect run_command("renamed out --after in --max-patches 9").exit_code == 0
    expect run_command("both out --after in --max-patches 9").exit_code == 1
  })
}

// ---- Files that can't be read or saved ----

test "a picture never replaces the pattern" with scenarios {
  with_pattern("", () => {
    write_file("out/ear.svg", ear)
    expect run_command("out/ear.svg out")
      == CommandResult { exit_code: 2, stderr: "giraffe: ear.svg would overwrite the pattern\n" }
    expect saved("ear") == ear
  })
}

test "an earlier pattern that's missing, or would be replaced, exits with 2" with scenarios {
  with_pattern(ear, () => {
    write_file("out/ear.svg", ear)
    stderr = "giraffe: out/ear.svg: ear.svg would overwrite the pattern\n"
    expect run_command("in out --after out/ear.svg --after in")
      == CommandResult { exit_code: 2, stderr }
    expect saved("ear") == ear
    expect run_command("in out --after x")
      == CommandResult { exit_code: 2, stderr: "giraffe: \"x\": no such file or folder\n" }
  })
}

test "a new panel's picture never replaces an earlier pattern" with scenarios {
  with_pattern(backed_ear, () => {
    write_file("out/back.svg", large_ear)
    stderr = "giraffe: out/back.svg: back.svg would overwrite the pattern\n"
    expect run_command("in out --after out/back.svg") == CommandResult { exit_code: 2, stderr }
    expect saved("back") == large_ear and not is_saved("ear")
  })
}

test "a picture that can't be saved exits with 2, and prints no summary" with scenarios {
  with_pattern("{ear}panel other mirrors ear", () => {
    write_file("out/other.svg/keep", "")
    outcome = run_command("in out")
    expect outcome.exit_code == 2 and outcome.stdout == "" and outcome.stderr.contains("other.svg")
  })
}

test "every picture is saved even if nobody reads the output" with scenarios {
  with_pattern(rectangle("a", 30, 20, 900) + "panel b mirrors a", () => {
    process = start_command("in out")
    process.close_output()
    expect process.wait_for_exit(1m) == 141
    expect is_saved("a") and is_saved("b")
  })
}

// ---- Another coat's pictures ----

fn other_coat(name: Str, found: Str, wanted: Str) -> CommandResult {
  stderr = "giraffe: {name}.svg is from coat {found}, but this refit is of coat {wanted}: "
    + "check --seed and --after\n"
  CommandResult { exit_code: 2, stderr }
}

test "a refit that forgets its seed is refused, and replaces no picture" with scenarios {
  with_pattern(sewn_squares, () => {
    write_file("paler", sewn_squares.replace("mirrors a", "mirrors a pale 20"))
    seam = "seam ab: a.right at 300,0 meets b.right at -300,0\n"
    first = "coat d6ecaa: 12 patches\na.svg: 7 patches\nb.svg: 7 patches\n{seam}"
    expect run_command("in out --seed 7") == CommandResult { stdout: first }

    (a, b) = (saved("a"), saved("b"))
    expect run_command("paler out --after in") == other_coat("a", "d6ecaa", "65d070")
    expect saved("a") == a and saved("b") == b

    refit = "coat d6ecaa, refit 1: 1 kept, 1 to print\na.svg: kept\nb.svg: changed\n{seam}"
    expect run_command("paler out --after in --seed 7") == CommandResult { stdout: refit }
    expect saved("a") == a and saved("b") != b
  })
}

// What a refit may find in a picture's place. `command` draws the picture that it's made from.
table Found   | command: Str                           | is_other_coat: Bool {
  nothing     | ""                                     | false
  same_coat   | "spare drawn"                          | false
  other_refit | "in drawn --after first --after spare" | false
  other_seed  | "first drawn --seed 2"                 | true
  other_pale  | "spare drawn --seed 3"                 | true
  their_refit | "spare drawn --after first --seed 4"   | true
  not_text    | "first drawn --seed 5"                 | true
  no_caption  | "first drawn --seed 2"                 | false
}

// Puts that in the folder "out", and returns the code of its coat.
fn plant(name: Str, found: Found) -> Text {
  if found is :nothing { return "" }
  code = printed_code(run_command(found.command))
  svg = saved(name, "drawn")
  write_file("out/{name}.svg", match found {
    :not_text => concat([[0xff], svg])
    :no_caption => svg.replace(", coat ", " ").into_bytes()
    else => svg.into_bytes()
  })

  code
}

test "a refit is refused just when it would replace a kept panel's picture of another coat" (
  panels: [(Found, Bool); 3],
) with scenarios {
  names = ["c", "a", "b"]
  first = rectangle("c", 30, 20, 40) + "panel a mirrors c\npanel b mirrors a\n"
  pales = panels.map(((_, is_kept)) => if is_kept { 0 } else { 20 })
  with_pattern(with_pales(first, pales), () => {
    write_file("first", first)
    write_file("spare", with_pales(first, [5, 5, 5]))
    fresh = run_command("in fresh --after first")
    expect fresh.exit_code == 0

    codes = List.filled_by(3, at => plant(names[at], panels[at].0))
    before = names.map(name => read_file_bytes("out/{name}.svg"))
    outcome = run_command("in out --after first")
    after = names.map(name => read_file_bytes("out/{name}.svg"))
    if panels.find_where(((found, is_kept)) => is_kept and found.is_other_coat) is some(at) {
      expect outcome == other_coat(names[at], codes[at], printed_code(fresh))
      expect after == before
    } else {
      expect outcome == fresh and after == names.map(name => read_file_bytes("fresh/{name}.svg"))
    }

    // A first coat replaces whatever is there.
    expect run_command("first out --seed 6").exit_code == 0
  })
}
