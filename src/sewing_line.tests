import ./reader

fn last_panel(text: Str) -> Panel {
  reader.read_pattern("panel a patches 9\n{text}").panels.last() else panic("a panel")
}

const triangle = "edge all 0,0 4,0 4,3 0,0"

test "a sewing line is the same however it's written" {
  written = each(
    "edge all 4,3 4,0 0,0 4,3",
    "edge one 1,0 4,0 4,3 2,1.5\nedge two 2,1.5 0,0 1,0",
    "edge all 0,0 -4,0 -4,1 -4,3 0,0\npanel b mirrors a",
  )
  expect SewingLine(last_panel(written)) == SewingLine(last_panel(triangle))
}

test "a sewing line that's moved, or bent by a micrometer, is another" {
  written = each("edge all 1,0 5,0 5,3 1,0", "edge all 0,0 2,0.001 4,0 4,3 0,0")
  expect SewingLine(last_panel(written)).bends != SewingLine(last_panel(triangle)).bends
}

test "an edge's span may pass the line's start, or go all the way around" {
  split = last_panel("edge one 1,0 4,0 4,2\nedge two 4,2 4,3 0,0 1,0")
  edges = split.edges + last_panel("edge all 4,0 4,3 0,0 4,0").edges
  spans = edges.map(edge => SewingLine(split).span_of(edge))
  expect spans.map(span => (span.start, span.end())) == [(1.0, 6.0), (6.0, 13.0), (4.0, 16.0)]
}
