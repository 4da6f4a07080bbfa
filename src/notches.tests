import ./reader

// The sewn edge is the left wall of a slit, at x = 0. Its notches run from x = 7.5 to 15, at y =
// 10, 20 and 30. The outline goes on from its foot through these points.
fn shows_beside(points: Str, allowance: Int) -> Bool {
  puppet = reader.read_pattern("""
    allowance {allowance}
    panel a patches 40
    edge wall 0,0 0,40
    edge rest 0,40 {points} 50,0 50,50 -10,50 -10,0 0,0
    panel b mirrors a
    seam s a.wall b.wall
    """)
  shows = all_show(puppet, puppet.seams[0].first)
  expect all_show(puppet, puppet.seams[0].second) == shows
  shows
}

test "a notch shows in a slit that's wider than half an allowance" {
  expect not shows_beside("7.5,40 7.5,0", 15)
  expect shows_beside("7.51,40 7.51,0", 15)
  expect not shows_beside("7.51,40 7.51,0", 0)
}

test "a notch whose ends are hidden may show in the next slit" {
  expect shows_beside("2,40 2,0 10,0 10,40 11,40 11,0", 15)
  expect not shows_beside("2,40 2,0 10,0 10,25 11,25 11,0", 15)
  expect not shows_beside("2,40 2,0 15,0 15,40 16,40 16,0", 15)
}

test "a notch that runs along the outline, or only touches it, lies on the panel" {
  expect not shows_beside("2,40 2,10 20,10 20,0", 15)
  expect not shows_beside("2,40 2,30 20,30 20,0", 15)
  expect shows_beside("2,40 2,30.01 20,30.01 20,0", 15)
  expect not shows_beside("2,40 2,0 8,0 10,30 12,0", 15)
}
