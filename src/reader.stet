// Reads a pattern file, whose format README.md describes.
import ./outline { Coordinate, Point }
import ./panel { Area, Edge, Flaw, Length, Pale, Panel, PatchSize }
import ./pattern { Pattern, Seam, Side }

const default_ease = 3 * outline.micrometers_per_mm
const default_allowance = 15 * outline.micrometers_per_mm

// What's wrong with a pattern file, in words for its maker.
pub data Mistake { line: Int, message: Text }

// A line that isn't blank, without its comment.
type Statement { line: Int, words: List<Text> } where words.size > 0

fn Statement.mistake(self, message: Str) -> Mistake { Mistake { line: @line, message } }

// A panel's name becomes a file's, so names are kept to what's safe on any disk.
fn Statement.name(self, word: Str) -> Text {
  if not word.bytes.all(byte => byte.is_letter() or byte.is_digit() or byte is '-' | '_') {
    fail @mistake("a name may only have the letters a to z, digits, - and _, so {word} won't do")
  }

  word
}

// Reads millimeters, and rounds them to micrometers.
fn Statement.number(self, word: Str) -> Coordinate {
  mm = word.to_float() else fail @mistake("expected a number of millimeters, but found '{word}'")
  micrometers = (mm * F64(outline.micrometers_per_mm)).round()
  micrometers.to_int(-outline.max_micrometers, outline.max_micrometers)
    else fail @mistake("{word} mm is more than a kilometer")
}

fn Statement.length(self, word: Str) -> Length {
  Length.of(@number(word)) else fail @mistake("{word} mm can't be less than 0")
}

fn Statement.patch_size(self, word: Str) -> PatchSize {
  PatchSize.of(@number(word)) else fail @mistake("a patch size must be more than 0")
}

fn Statement.point(self, word: Str) -> Point {
  (x, some(y)) = word.cut(',') else fail @mistake("expected a point X,Y, but found '{word}'")
  Point { x: @number(x), y: @number(y) }
}

fn Statement.edge(self) -> Edge {
  ["edge", name, _, _, ..] = @words else fail @mistake("expected: edge NAME X,Y X,Y ...")
  var points = @words[2..].map(word => @point(word))
  points.dedup()  // Drawing programs often repeat a point.
  if points.size < 2 { fail @mistake("edge {name} has no length") }
  Edge { name: @name(name), points }
}

fn Statement.area(self) -> Area {
  fade = match @words {
    [_, _, "radius", _, "patches", _] => 0
    [_, _, "radius", _, "patches", _, "fade", length] => @length(length)
    else => fail @mistake("expected: area X,Y radius LENGTH patches SIZE [fade LENGTH]")
  }

  center = @point(@words[1])
  Area { center, radius: @length(@words[3]), patch_size: @patch_size(@words[5]), fade }
}

// Reads the `pale P` that may end a `panel` line.
fn Statement.pale(self) -> Pale? {
  if @words is not [_, _, _, _, "pale", ..] { return none }
  [_, _, _, _, _, word] = @words else fail @mistake("expected the line to end with: pale P")
  if word.parse_digits(10) is some(number) and Pale.of(number) is some(pale) { return pale }
  fail @mistake("pale must be a whole number from 0 to 90, so {word} won't do")
}

fn describe(flaw: Flaw) -> Text {
  match flaw {
    :no_area => "its edges don't enclose anything"
    :gap(from, to) => "edge {to} doesn't start where edge {from} ends"
    :tangle(near) => {
      "its outline crosses or touches itself, on a line from {near.written()}"
    }
  }
}

// Reads a `panel` line, and the lines that belong to it.
fn read_panel(heading: Statement, parts: [Statement], panels: [Panel]) -> Panel {
  own_pale = heading.pale()
  words = if own_pale is none { heading.words[..] } else { heading.words[..4] }
  if words is ["panel", name, "mirrors", original] {
    if parts.first() is some(part) {
      fail part.mistake("panel {name} takes its edges and areas from {original}")
    }

    found = panels.first_where(each => each.name == original)
      else fail heading.mistake("there's no panel named {original} above this line")
    return found.mirrored(heading.name(name), own_pale else found.pale)
  }

  ["panel", name, "patches", size] = words
    else fail heading.mistake("expected: panel NAME patches SIZE, or panel NAME mirrors PANEL")

  var edges = List<Edge>(), areas = List<Area>()
  for part in parts {
    if part.words[0] == "area" {
      areas.push(part.area())
      continue
    }

    edge = part.edge()
    if edges.any(earlier => earlier.name == edge.name) {
      fail part.mistake("panel {name} already has an edge named {edge.name}")
    }

    edges.push(edge)
  }

  pale = own_pale else 0
  Panel(heading.name(name), edges, heading.patch_size(size), areas, pale) catch Flaw(flaw) {
    fail heading.mistake("panel {name}: {describe(flaw)}")
  }
}

fn Statement.side(self, word: Str, panels: [Panel]) -> Side {
  claim if succeeds { result.name == word and pattern.is_found(result, panels) }

  (panel_name, some(edge_name)) =
    word.cut('.') else fail @mistake("expected PANEL.EDGE, but found '{word}'")
  panel_index = panels.find_where(each => each.name == panel_name)
    else fail @mistake("there's no panel named {panel_name}")
  edges = panels[panel_index].edges
  edge = edges.find_where(each => each.name == edge_name)
    else fail @mistake("panel {panel_name} has no edge named {edge_name}")
  Side { name: word, panel: panel_index, edge }
}

// Whether a seam has the name and the edges that this line gives.
spec fn Statement.describes(self, seam: Seam) -> Bool {
  @words.size >= 4
    and seam.name == @words[1]
    and seam.first.name == @words[2]
    and seam.second.name == @words[3]
}

fn Statement.seam(self, panels: [Panel], usual_ease: Length) -> Seam {
  claim if succeeds { pattern.has_both_edges(result, panels) }
  claim if succeeds { @describes(result) }

  ease = match @words {
    [_, _, _, _] => usual_ease
    [_, _, _, _, "ease", length] => @length(length)
    else => fail @mistake("expected: seam NAME PANEL.EDGE PANEL.EDGE [ease LENGTH]")
  }

  name = @name(@words[1])
  Seam { name, first: @side(@words[2], panels), second: @side(@words[3], panels), ease }
}

fn read_seams(statements: [Statement], panels: [Panel], usual_ease: Length) -> List<Seam> {
  claim if succeeds {
    result.size == statements.size and every at, seam in result { statements[at].describes(seam) }
  }

  claim if succeeds {
    every seam in result { pattern.has_both_edges(seam, panels) }
  }

  claim if succeeds { pattern.sews_no_edge_twice(result) }

  var seams = List<Seam>(), names = Set<Text>(), seam_of_edge = Map<Text, Text>()
  for statement in statements {
    // A side's name follows from its indexes, so an edge can't be sewn again under another name.
    invariant every each in seams { pattern.has_both_edges(each, panels) }
    invariant every each in seams {
      seam_of_edge.has(each.first.name) and seam_of_edge.has(each.second.name)
    }

    // Each edge that's sewn is in seam_of_edge, so a second seam on it is refused below.
    invariant pattern.sews_no_edge_twice(seams)

    seam = statement.seam(panels, usual_ease)
    if not names.add(seam.name) {
      fail statement.mistake("there's already a seam named {seam.name}")
    }

    for side in [seam.first, seam.second] {
      if seam_of_edge.get(side.name) is some(earlier) {
        fail statement.mistake("{side.name} is already sewn, in seam {earlier}")
      }

      seam_of_edge[side.name] = seam.name
    }

    seams.push(seam)
  }

  seams
}

// Reads a line such as `ease 5`, which a pattern may have just once.
fn Statement.setting(self, earlier: Length?) -> Length {
  [keyword, length] = @words else fail @mistake("expected: {@words[0]} LENGTH")
  if earlier is not none { fail @mistake("the {keyword} is already set") }
  @length(length)
}

// A statement, with the `edge` and `area` lines that follow it if it starts a panel.
type Block { heading: Statement, parts: List<Statement> = [] }

fn split_into_blocks(text: Str) -> List<Block> {
  var blocks = List<Block>()
  for index, line in text.trim_prefix("\u{feff}").lines() {
    words: List<Text> = line.cut('#').0.words().map(word => copy word)
    if words.is_empty() { continue }

    statement = Statement { line: index + 1, words }
    if words[0] is not "edge" | "area" {
      blocks.push(Block { heading: statement })
    } else if edit blocks.last() is some(block) and block.heading.words[0] == "panel" {
      block.parts.push(statement)
    } else {
      fail statement.mistake("this {words[0]} isn't under a panel")
    }
  }

  blocks
}

spec fn seam_lines_of(blocks: [Block]) -> List<Statement> {
  blocks.filter(block => block.heading.words[0] == "seam").map(block => block.heading)
}

fn read_blocks(blocks: [Block]) -> Pattern {
  // No seam is left out, so none escapes the check of its ease.
  claim if succeeds {
    result.seams.size == seam_lines_of(blocks).size
      and every at, seam in result.seams { seam_lines_of(blocks)[at].describes(seam) }
  }

  var panels = List<Panel>(), seam_lines = List<Statement>()
  var ease: Length? = none, allowance: Length? = none
  for at, block in blocks {
    invariant seam_lines == seam_lines_of(blocks[..at])

    Block { heading, parts } = block
    match heading.words[0] {
      "panel" => {
        added = read_panel(heading, parts, panels)

        // Many disks take Neck.svg and neck.svg for one file.
        if panels.first_where(each => each.name.equals_no_case_ascii(added.name)) is some(earlier) {
          fail heading.mistake("there's already a panel named {earlier.name}")
        }

        panels.push(added)
      }
      "seam" => seam_lines.push(heading)
      "ease" => ease = heading.setting(ease)
      "allowance" => allowance = heading.setting(allowance)
      else => fail heading.mistake("a line can't start with '{heading.words[0]}'")
    }
  }

  if panels.is_empty() {
    fail Mistake { line: 1, message: "the pattern has no panels" }
  }

  Pattern(
    panels,
    read_seams(seam_lines, panels, ease else default_ease),
    allowance else default_allowance,
  )
}

pub fn read_pattern(text: Str) -> Pattern uses nothing { read_blocks(split_into_blocks(text)) }
