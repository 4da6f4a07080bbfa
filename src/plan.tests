import ./reader
import ./samples { rectangle, with_pales }

fn plan_of(texts: [Text]) -> Plan {
  var plan = Plan(reader.read_pattern(texts[0]))
  for text in texts[1..] { plan = plan.next(reader.read_pattern(text)) }
  plan
}

fn statuses_of(texts: [Text]) -> Text { plan_of(texts).statuses.map(each => each.name).join(" ") }

fn squares(names: Str) -> Text {
  names.words().map(name => rectangle(name, 90, 90, 30)).join("")
}

test "a panel is kept unless its name, sewing line, patch size, areas or pale differ" {
  (one, two) = ("area 0,0 radius 9 patches 20\n", "area 50,0 radius 9 patches 25\n")
  (altered, status) = each(
    (squares("a") + "area 0,0 radius 1 patches 5\n{one}{two}allowance 1\nease 9", "kept"),
    (squares("A") + one + two, "new"),
    (rectangle("a", 90, 91, 30) + one + two, "changed"),
    (rectangle("a", 90, 90, 31) + one + two, "changed"),
    (squares("a") + two + one, "changed"),
    (squares("a") + one, "changed"),
    (with_pales(squares("a") + one + two, [0]), "kept"),
    (with_pales(squares("a") + one + two, [1]), "changed"),
  )
  expect statuses_of([squares("a") + one + two, altered]) == status
}

test "panels that are gone are unused, and new if they come back" {
  expect plan_of([squares("c b a"), squares("b")]).unused == ["c", "a"]
  returned = plan_of([squares("c b a"), squares("b"), squares("a b")])
  expect returned.statuses == [:new, :kept] and returned.unused == []
}

test "seams are taken in order, and only while both sides are kept" {
  (loose, ab, bc) = (squares("a b c"), "seam ab a.right b.left\n", "seam bc b.right c.left\n")
  expect statuses_of([loose, loose + ab + bc]) == "kept resewn kept"
  expect statuses_of([loose, loose + bc + ab]) == "kept resewn resewn"
  expect statuses_of([loose, loose + "seam tube a.left a.right"]) == "resewn kept kept"
  expect statuses_of([loose + ab + bc, loose + bc]) == "kept kept kept"
  expect statuses_of([loose + ab, loose, loose + ab]) == "kept resewn kept"
}

// A seam that has been shortened at one end, by these lengths on its two sides.
fn trimmed(a: F64, b: F64, patches: Int = 30) -> Text {
  """
    panel a patches 30
    edge top {a},0 90,0
    edge rest 90,0 0,90 0,0 {a},0
    panel b patches {patches}
    edge top {b},0 90,0
    edge rest 90,0 0,-90 0,0 {b},0
    seam s a.top b.top
    """
}

test "small slips don't add up over several fittings" {
  (first, second) = (trimmed(0.0, 0.0), trimmed(0.0, 0.4))
  expect statuses_of([first, second, trimmed(0.0, 0.45)]) == "kept kept"
  expect statuses_of([first, second, trimmed(0.0, 0.8)]) == "kept resewn"
  expect statuses_of([first, second, trimmed(0.7, 0.4)]) == "kept resewn"
  expect statuses_of([trimmed(0.0, 0.0, 20), second, trimmed(0.0, 0.8)]) == "kept kept"
}

test "a kept edge has the notches of the fitting that last drew it" {
  (open, seam) = (squares("a b"), "seam s b.left a.right\n")
  altered = squares("a") + rectangle("b", 50, 90, 30) + seam
  expect plan_of([open, open + seam]).edges_to_notch() == ["b.left"]
  expect plan_of([open + seam, open, altered]).edges_to_notch() == []
  expect plan_of([open + seam, altered.replace("right", "east")]).edges_to_notch() == []
  expect plan_of([open, altered, open + seam]).edges_to_notch() == ["a.right"]
  expect plan_of([open, altered, altered]).edges_to_notch() == []
}
