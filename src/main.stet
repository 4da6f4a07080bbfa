// giraffe PATTERN FOLDER [--seed N] [--max-patches N]
import cli
import io
import system
import ./cloth { Cloth }
import ./coat { Coat }
import ./mesh { TooManyVertices }
import ./outline { mm_text }
import ./pattern { Misfit, Misfits, Pattern, Seam }
import ./picture
import ./reader

// Nothing is written until the pattern has been read, and its seams and size have been accepted.
claim before io.save(_, _, _) { reader.read_pattern returned _ and Cloth.new returned _ }
claim before io.make_folders(_, _) { reader.read_pattern returned _ and Cloth.new returned _ }
claim never uses files except [io.read_text, io.is_same_file, io.make_folders, io.save]

// About how many of the mesh's vertices go to each patch.
const vertices_per_patch = 1000

type PatchLimit = Int where 1 <= it <= 1_000_000

// Draws a giraffe's coat over flat fabric panels, with patches that continue across the seams.
data Options {
  pattern: cli.File,                 // the panels, their seams and their patch sizes
  folder: cli.File,                  // where to save an SVG picture of each panel
  seed: Int = 1,                     // another number gives another coat
  max_patches: PatchLimit = 10_000,  // give up on a coat with more than about N patches
}

Options is cli.Cli { pattern as "PATTERN", folder as "FOLDER" }

data WouldOverwritePattern { panel: Text }

fn picture_path(folder: Path, panel_name: Str) -> Path { "{folder}/{panel_name}.svg" }

// Says which ends meet. A panel that should have been mirrored gets joined head to foot, and this
// is where its maker can see that.
fn describe_join(puppet: Pattern, seam: Seam) -> Text {
  (first, second) = (puppet.edge(seam.first), puppet.edge(seam.second))
  "seam {seam.name}: {seam.first.name} at {first.start().written()} "
    + "meets {seam.second.name} at {second.end().written()}"
}

fn count_patches(count: Int) -> Text { count.with_noun("patch", "patches") }

fn save_coat(options: Options, puppet: Pattern) {
  // A run that succeeds has saved a picture for every panel.
  claim if succeeds {
    io.save.calls.size == puppet.panels.size and io.save never failed
  }

  // Nothing is reported until then.
  claim before Console.print(_) {
    io.save.calls.size == puppet.panels.size and io.save never failed
  }

  folder = options.folder.path()
  for panel in puppet.panels {
    if io.is_same_file(options.pattern.path(), picture_path(folder, panel.name)) {
      fail WouldOverwritePattern { panel: panel.name }
    }
  }

  sewn = Cloth(puppet, options.max_patches * vertices_per_patch)
  grown = Coat(puppet.panels, sewn, options.seed)
  io.make_folders(folder)
  var summary: List<Text> = ["coat {grown.code}: {count_patches(grown.colors.size)}"]
  for index, panel in puppet.panels {
    drawn = picture.draw(puppet, index, sewn.pieces[index], grown)
    io.save(picture_path(folder, panel.name), drawn.svg)
    summary.push("{panel.name}.svg: {count_patches(drawn.patch_count)}")
  }

  // Printing comes last. A closed pipe ends the program, and mustn't leave half of a coat saved.
  for line in summary { Console.print(line) }
  for seam in puppet.seams { Console.print(describe_join(puppet, seam)) }
}

fn run(options: Options) {
  // Whatever a pattern is refused for, the disk is left as it was.
  claim if fails and not fails io.Error(_) { io.save never called and io.make_folders never called }

  save_coat(options, reader.read_pattern(io.read_text(options.pattern.path())))
}

// Prints the message on standard error, with any control characters escaped, and returns the code.
fn report(exit_code: u8, message: Str) -> u8 {
  io.report(exit_code, "giraffe: {system.unquoted_line(message)}")
}

fn describe_misfit(misfit: Misfit) -> Text {
  Misfit { seam, first_length, second_length } = misfit
  "seam {seam.name} is refused: {seam.first.name} is {mm_text(first_length)} mm and "
    + "{seam.second.name} is {mm_text(second_length)} mm, which differ by "
    + "{mm_text(misfit.difference())} mm, and the ease is {mm_text(seam.ease)} mm"
}

fn main() -> u8 {
  options = cli.read<Options>("giraffe") catch e { return cli.report(e) }
  run(options) catch failure {
    return match failure {
      reader.Mistake(mistake) => report(1, "line {mistake.line}: {mistake.message}")
      Misfits(refusal) => {
        for misfit in refusal.list { _ = report(1, describe_misfit(misfit)) }
        1
      }
      TooManyVertices(_) => {
        problem = "the coat would have more than about {options.max_patches} patches"
        report(1, "{problem}: check that patch sizes are in millimeters, or raise --max-patches")
      }
      WouldOverwritePattern(clash) => report(2, "{clash.panel}.svg would overwrite the pattern")
      io.Error(error) => report(2, "{error}")
    }
  }

  0
}
