// giraffe PATTERN FOLDER [--after OLD]... [--seed N] [--max-patches N]
import cli
import io
import system
import ./caption
import ./cloth { Cloth }
import ./fitting { Fitting }
import ./mesh { TooManyVertices }
import ./outline { mm_text }
import ./pattern { Misfit, Misfits, Pattern, Seam }
import ./picture
import ./plan { Plan }
import ./reader

// Nothing is written until the patterns have been read, and their seams and sizes accepted.
claim before io.save(_, _, _) { reader.read_pattern returned _ and Cloth.new returned _ }
claim before io.make_folders(_, _) { reader.read_pattern returned _ and Cloth.new returned _ }
claim before io.save(_, _, _) { reader.read_pattern never failed and Cloth.new never failed }

// Nor until the folder has been checked for another coat's pictures.
claim before io.save(_, _, _) { check_folder returned _ and check_folder never failed }

claim never uses files except [
  io.stat,
  io.read,
  io.read_text,
  io.is_same_file,
  io.make_folders,
  io.save,
]

// About how many of the mesh's vertices go to each patch.
const vertices_per_patch = 1000

type PatchLimit = Int where 1 <= it <= 1_000_000

// Draws a giraffe's coat over flat fabric panels, with patches that continue across the seams.
data Options {
  pattern: cli.File,                 // the panels, their seams and their patch sizes
  folder: cli.File,                  // where to save an SVG picture of each panel
  after: List<cli.File>,             // refit a pattern that was printed; repeat it, oldest first
  seed: Int = 1,                     // another number gives another coat
  max_patches: PatchLimit = 10_000,  // give up on a coat with more than about N patches
}

Options is cli.Cli {
  pattern as "PATTERN", folder as "FOLDER", after as "--after OLD"
}

// A pattern's file. Messages about it start with `prefix`, which names an earlier pattern's file.
data Source { path: Path, prefix: Text }

data Refusal { messages: List<Text>, exit_code: u8 }

fn Source.refusal(self, problems: List<Text>, exit_code: u8 = 1) -> Refusal {
  Refusal { messages: problems.map(problem => "{@prefix}{problem}"), exit_code }
}

fn picture_path(folder: Path, panel_name: Str) -> Path { "{folder}/{panel_name}.svg" }

// Says which ends meet. A panel that should have been mirrored gets joined head to foot, and this
// is where its maker can see that.
fn describe_join(puppet: Pattern, seam: Seam) -> Text {
  (first, second) = (puppet.edge(seam.first), puppet.edge(seam.second))
  "seam {seam.name}: {seam.first.name} at {first.start().written()} "
    + "meets {seam.second.name} at {second.end().written()}"
}

fn count_patches(count: Int) -> Text { count.with_noun("patch", "patches") }

fn describe_first(fitted: Fitting) -> List<Text> {
  total = count_patches(fitted.register.part_count())  // In a first coat, each has just one part.
  var lines: List<Text> = ["coat {fitted.edition.coat_code}: {total}"]
  for panel in fitted.plan.puppet.panels {
    patches = count_patches(fitted.sheets[panel.name].picture.patch_count)
    lines.push("{panel.name}.svg: {patches}{caption.pale_note(panel)}")
  }

  lines
}

fn describe_refit(coat_code: Str, plan: Plan) -> List<Text> {
  kept = plan.statuses.count(status => status is :kept)
  counts = "{kept} kept, {plan.statuses.size - kept} to print"
  var lines: List<Text> = ["coat {coat_code}, refit {plan.number()}: {counts}"]
  for at, panel in plan.puppet.panels { lines.push("{panel.name}.svg: {plan.statuses[at].name}") }
  for name in plan.unused { lines.push("{name}.svg: unused") }
  lines
}

fn summary_of(fitted: Fitting) -> List<Text> {
  plan = fitted.plan
  var lines = if plan.number() == 0 {
    describe_first(fitted)
  } else {
    describe_refit(fitted.edition.coat_code, plan)
  }

  for seam in plan.puppet.seams { lines.push(describe_join(plan.puppet, seam)) }
  for edge in plan.edges_to_notch() { lines.push("notch {edge} by hand") }
  lines
}

// The code of the coat whose picture is in a panel's place. A file that can't be read has none, and
// a pipe isn't read, since that could wait forever.
fn saved_code(folder: Path, panel_name: Str) -> Text? {
  path = picture_path(folder, panel_name)
  stat = io.stat(path) catch io.Error(_) { return none }
  if stat?.kind != :file { return none }
  svg = io.read(path) catch io.Error(_) { return none }
  picture.coat_code_in(svg.utf8_lossy())
}

// A kept panel's picture from another coat shows that the seed or the earlier patterns aren't those
// of the printed cloth.
fn check_folder(folder: Path, fitted: Fitting) {
  // It refuses just when it finds another coat's code.
  claim fails == any saved_code(_, _) returned found {
    found is some(code) and code != fitted.edition.coat_code
  }

  // It passes over no kept panel.
  claim if succeeds {
    every at, panel in fitted.plan.puppet.panels {
      if fitted.plan.statuses.get(at) is some(:kept) {
        any saved_code(place, name) returned _ { place == folder and name == panel.name }
      }
    }
  }

  for at, panel in fitted.plan.puppet.panels {
    if fitted.plan.statuses[at] is :kept
        and saved_code(folder, panel.name) is some(code)
        and code != fitted.edition.coat_code {
      message = "{panel.name}.svg is from coat {code}, but this refit is of coat "
        + "{fitted.edition.coat_code}: check --seed and --after"
      fail Refusal { messages: [message], exit_code: 2 }
    }
  }
}

fn save_coat(folder: Path, fitted: Fitting) {
  spec panel_count = fitted.plan.puppet.panels.size

  // A run that succeeds has saved a picture for every panel.
  claim if succeeds { io.save.calls.size == panel_count and io.save never failed }

  // Nothing is reported until then.
  claim before Console.print(_) { io.save.calls.size == panel_count and io.save never failed }

  io.make_folders(folder)
  for panel in fitted.plan.puppet.panels {
    io.save(picture_path(folder, panel.name), fitted.sheets[panel.name].picture.svg)
  }

  // Printing comes last. A closed pipe ends the program, and mustn't leave half of a coat saved.
  for line in summary_of(fitted) { Console.print(line) }
}

fn read_source(source: Source) -> Pattern {
  text = io.read_text(source.path)
  reader.read_pattern(text) catch failure {
    fail source.refusal(match failure {
      reader.Mistake(mistake) => ["line {mistake.line}: {mistake.message}"]
      Misfits(refusal) => refusal.list.map(describe_misfit)
    })
  }
}

// Fits each pattern in turn, and returns the last fitting.
fn fit_all(options: Options, sources: [Source], puppets: [Pattern]) -> Fitting {
  limit = options.max_patches * vertices_per_patch
  too_many = "the coat would have more than about {options.max_patches} patches: "
    + "check that patch sizes are in millimeters, or raise --max-patches"
  var fitted = Fitting(puppets[0], options.seed, limit) catch TooManyVertices(_) {
    fail sources[0].refusal([too_many])
  }

  for at in 1..puppets.size {
    fitted = fitted.refit(puppets[at], limit) catch TooManyVertices(_) {
      fail sources[at].refusal([too_many])
    }
  }

  fitted
}

fn run(options: Options) {
  // Whatever a run is refused for, the disk is left as it was.
  claim if fails and not fails io.Error(_) { io.save never called and io.make_folders never called }

  var sources = options.after.map(file => Source { path: file.path(), prefix: "{file.text()}: " })
  sources.push(Source { path: options.pattern.path(), prefix: "" })
  var puppets = List<Pattern>()
  for source in sources { puppets.push(read_source(source)) }

  folder = options.folder.path()
  for source in sources {
    for panel in puppets[puppets.size - 1].panels {
      if io.is_same_file(source.path, picture_path(folder, panel.name)) {
        fail source.refusal(["{panel.name}.svg would overwrite the pattern"], exit_code: 2)
      }
    }
  }

  fitted = fit_all(options, sources, puppets)
  check_folder(folder, fitted)
  save_coat(folder, fitted)
}

// Prints the message on standard error, with any control characters escaped, and returns the code.
fn report(exit_code: u8, message: Str) -> u8 {
  io.report(exit_code, "giraffe: {system.unquoted_line(message)}")
}

fn describe_misfit(misfit: Misfit) -> Text {
  Misfit { seam, first_length, second_length } = misfit
  "seam {seam.name} is refused: {seam.first.name} is {mm_text(first_length)} mm and "
    + "{seam.second.name} is {mm_text(second_length)} mm, which differ by "
    + "{mm_text(misfit.difference())} mm, and the ease is {mm_text(seam.ease)} mm"
}

fn main() -> u8 {
  options = cli.read<Options>("giraffe") catch e { return cli.report(e) }
  run(options) catch failure {
    return match failure {
      Refusal(refusal) => {
        for message in refusal.messages { _ = report(refusal.exit_code, message) }
        refusal.exit_code
      }
      io.Error(error) => report(2, "{error}")
    }
  }

  0
}
