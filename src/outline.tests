fn points(pairs: [(Coordinate, Coordinate)]) -> List<Point> {
  pairs.map(((x, y)) => Point { x, y })
}

test mm_text {
  0             => "0"
  1             => "0.001"
  -12_500       => "-12.5"
  1_000_000_000 => "1000000"
}

test "a length follows every bend" {
  expect path_length(points([(0, 0), (3000, 4000), (3000, 5000)])) == 6000
  expect path_length(points([(0, 0), (1000, 1000)])) == 1414
}

// This line is 1,577,536.49999992 micrometers long. Floats rounded it up when it was far away.
test "a length doesn't depend on where the line is drawn" {
  x: Coordinate = each(0, 900_000_100)
  expect path_length(points([(x, 0), (x + 1_577_536, 1256)])) == 1_577_536
}

test "a length is rounded once, and not at each bend" {
  zigzag = List.filled_by(1001, at => Point { x: at, y: at % 2 })
  expect path_length(zigzag) == 1414
  expect path_length(zigzag[..3]) == 3
}

test "an outline may be drawn in either direction" {
  corners = points([(0, 0), (9, 0), (9, 9), (5, 1), (0, 9)])
  expect is_clockwise(corners)
  expect not is_clockwise(corners.reversed())
  expect find_tangle(corners) is none
  expect find_tangle(corners.reversed()) is none
}

test "corners in line with each other aren't a tangle" {
  expect find_tangle(points([(0, 0), (4, 0), (9, 0), (9, 9)])) is none
}

test "an outline that crosses, touches or retraces itself is a tangle" {
  expect find_tangle(points([(0, 0), (9, 0), (0, 9), (9, 9)])) == 1
  expect find_tangle(points([(0, 0), (8, 0), (8, 8), (4, 0), (0, 8)])) == 0
  expect find_tangle(points([(0, 0), (4, 4), (8, 0), (8, 8), (4, 4), (0, 8)])) == 0
  expect find_tangle(points([(0, 0), (4, 0), (9, 0)])) == 2
}
