import ./reader
import ./samples { rectangle }

// These are few and whole, so that circles often touch.
type Offset = Int where -4 <= it <= 4
type Reach = Int where 0 <= it <= 12
type Fade = Int where 0 <= it <= 3

data Circle { x: Offset, y: Offset, radius: Reach, fade: Fade }

fn Circle.hides(self, other: Circle) -> Bool {
  apart = F64((@x - other.x).pow(2) + (@y - other.y).pow(2)).sqrt()
  apart + F64(other.radius + other.fade) <= F64(@radius)
}

fn panels_with(lines: [Text]) -> List<Panel> {
  reader.read_pattern(rectangle("a", 20, 20, 9) + lines.join("") + "panel b mirrors a").panels
}

test "deleting an area's line leaves the panels the same just when it's covered" (
  circles: List<Circle>,
) {
  lines = List.filled_by(circles.size, at => {
    Circle { x, y, radius, fade } = circles[at]
    "area {x},{y} radius {radius} patches {at + 1} fade {fade}\n"
  })

  panels = panels_with(lines)
  for at, circle in circles {
    is_hidden = circles[at + 1..].any(later => later.hides(circle))
    expect (panels_with(lines[..at] + lines[at + 1..]) == panels) == is_hidden
  }
}

test "an area still counts under a fade, or under two areas that hide it between them" {
  later = each(
    "area 0,0 radius 4 patches 5 fade 900\n",
    "area -1,0 radius 5.5 patches 5\narea 1,0 radius 5.5 patches 5\n",
  )
  expect panels_with(["area 0,0 radius 5 patches 1\n", later])[0].areas[0].patch_size == 1000
}

test "covering is exact to the micrometer, at the largest sizes" {
  (first, count) = each(
    ("-400000,-200000 radius 0 patches 1", 1),
    ("0,-1000000 radius 0 patches 1", 1),
    ("0,-999999.999 radius 0 patches 1", 2),
    ("1000000,1000000 radius 1000000 patches 1 fade 1000000", 2),
  )
  second = "area -1000000,-1000000 radius 1000000 patches 2\n"
  expect panels_with(["area {first}\n", second])[0].areas.size == count
}
