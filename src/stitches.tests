import ./reader

fn panel_with(patches: Str) -> Panel {
  reader.read_pattern("panel a patches {patches}\nedge all 0,0 9,0 0,9 0,0").panels[0]
}

type Step = Int where 1 <= it <= 30_000
type Steps = List<Step> where 1 <= it.size <= 6

// Goes right and down in turn, so the distance along it to any of its points is x + y.
fn staircase(steps: Steps) -> List<Point> {
  var points: List<Point> = [Point { x: 0, y: 0 }]
  for at, step in steps {
    Point { x, y } = points[at]
    points.push(if at % 2 == 0 { Point { x: x + step, y } } else { Point { x, y: y + step } })
  }

  points
}

test "stitches keep every corner, spread the ease evenly and suit the finer side" (
  first: Steps,
  second: Steps,
) {
  (coarse, fine) = (panel_with("900"), panel_with("40"))
  stitches = sew(Track(coarse, staircase(first)), Track(fine, staircase(second)), 10_000)
  expect stitches.filter_map(stitch => stitch.first.corner) == staircase(first)
  expect stitches.filter_map(stitch => stitch.second.corner) == staircase(second)

  along_first = stitches.map(stitch => stitch.first.place.x + stitch.first.place.y)
  along_second = stitches.map(stitch => stitch.second.place.x + stitch.second.place.y)
  stretch = F64(second.sum()) / F64(first.sum())
  for at in 1..stitches.size {
    expect (along_first[at] * stretch - along_second[at]).abs() < 0.0005
    expect 0.0 < along_first[at] - along_first[at - 1] < 2.0001
    expect 0.0 < along_second[at] - along_second[at - 1] < 2.0001
  }
}

test "the stitches find a small area in the middle of a long edge" {
  spotted = panel_with("9000\narea 13,0 radius 1 patches 2")
  track = Track(spotted, staircase([30_000]))
  stitches = sew(track, track, 10_000)
  expect stitches.count(stitch => 12.0 <= stitch.first.place.x <= 14.0) >= 20
  expect stitches.size < 100
}

test "sewing stops at its limit" {
  tiny = panel_with("0.001")
  track = Track(tiny, staircase([30_000]))
  expect sew(track, track, 100) fails TooManyVertices {}
}
