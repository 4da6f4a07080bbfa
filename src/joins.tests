import ./reader

// The point that's this far clockwise from 0,0 around a square of 100 mm.
fn square_point(position: F64) -> Text {
  along = sewing_line.within_lap(position, 400.0)
  x = min(along, 300.0 - along).clamp(0.0, 100.0)
  y = min(along - 100.0, 400.0 - along).clamp(0.0, 100.0)
  "{x},{y}"
}

// A square whose edges e0, e1 and so on start at these positions.
fn square(name: Str, cuts: [F64]) -> Text {
  var text = "panel {name} patches 9\n"
  for at, start in cuts {
    end = cuts.get(at + 1) else (cuts[0] + 400.0)
    corners = List.filled_by(9, n => 100.0 * F64(n)).filter(corner => start < corner < end)
    text.add("edge e{at} {([start] + corners + [end]).map(square_point).join(" ")}\n")
  }

  text
}

fn squares(a: [F64], b: [F64], seams: Str = "seam s a.e0 b.e0") -> List<Join> {
  panels = square("a", a) + square("b", b) + square("c", b)
  joins_of(reader.read_pattern("ease 999\n{panels}{seams}"))
}

test "a seam may slip by 0.5 mm and no more, wherever it lies on its panels" {
  (a, b) = (each(0.0, 30.0, 350.0), each(0.0, 399.8, 320.0))
  (slip, meets) = each((0.0, true), (0.5, true), (-0.5, true), (0.501, false), (-0.501, false))
  earlier = squares([a, a + 80.0], [b, b + 80.0])
  (start, end) = each((slip, 0.0), (0.0, slip), (slip, slip))
  now = squares([a + 10.0, a + 60.0], [b + 20.0 + start, b + 70.0 + end])
  expect now[0].meets_as_in(earlier) == meets
}

test "seams may be merged, split or written the other way around" {
  whole = squares([50.0], [10.0])
  halves = squares([50.0, 170.0], [10.0, 290.0], "seam s a.e0 b.e1\nseam t b.e0 a.e1")
  expect whole[0].meets_as_in(halves) and halves.all(half => half.meets_as_in(whole))
  expect squares([70.0], [390.0])[0].meets_as_in(whole)
  expect not squares([70.0], [10.0])[0].meets_as_in(whole)
}

test "a merged seam whose ends meet may still slip in the middle" {
  eased = squares([0.0, 40.0, 80.0], [0.0, 41.0, 80.0], "seam s a.e0 b.e1\nseam t a.e1 b.e0")
  expect not squares([0.0, 80.0], [0.0, 80.0])[0].meets_as_in(eased)
}

test "a gathered seam's slip counts on its longer side" {
  seam = each("seam s a.e0 b.e0", "seam s b.e0 a.e0")
  expect not squares([0.0, 10.3], [20.0, 40.0], seam)[0]
    .meets_as_in(squares([0.0, 20.0], [0.0, 40.0]))
}

test "a point that was open, or sewn to another panel, doesn't meet its partner" {
  now = squares([0.0, 80.001], [0.0, 80.0])[0]
  expect not now.meets_as_in([])
  expect not now.meets_as_in(squares([0.0, 80.0], [0.0, 80.0]))
  expect not now.meets_as_in(squares([0.0, 80.001], [0.0, 80.0], "seam s a.e0 c.e0"))
}
