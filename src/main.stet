// giraffe PATTERN
import cli
import io
import system
import ./outline { mm_text }
import ./pattern { Misfits, Seam }
import ./reader

// Draws a giraffe's coat over flat fabric panels, with patches that continue across the seams.
data Options {
  pattern: cli.File,  // the panels, their seams and their patch sizes
}

Options is cli.Cli { pattern as "PATTERN" }

fn run(options: Options) {
  for panel in reader.read_pattern(io.read_text(options.pattern.path())).panels {
    Console.print(panel.name)
  }
}

// Prints the message on standard error, with any control characters escaped, and returns the code.
fn report(exit_code: u8, message: Str) -> u8 {
  io.report(exit_code, "giraffe: {system.unquoted_line(message)}")
}

fn describe_misfit(seam: Seam) -> Text {
  "seam {seam.name} is refused: {seam.first.name} is {mm_text(seam.first.length)} mm and "
    + "{seam.second.name} is {mm_text(seam.second.length)} mm, which differ by "
    + "{mm_text(seam.difference())} mm, and the ease is {mm_text(seam.ease)} mm"
}

fn main() -> u8 {
  options = cli.read<Options>("giraffe") catch e { return cli.report(e) }
  run(options) catch failure {
    return match failure {
      reader.Mistake(mistake) => report(1, "line {mistake.line}: {mistake.message}")
      Misfits(refusal) => {
        for seam in refusal.seams { _ = report(1, describe_misfit(seam)) }
        1
      }
      io.Error(error) => report(2, "{error}")
    }
  }

  0
}
