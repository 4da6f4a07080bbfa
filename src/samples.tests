// Patterns that several modules' tests use.

// A panel whose edges are named top, right, bottom and left.
pub fn rectangle(name: Str, width: Int, height: Int, patches: Int) -> Text {
  """
    panel {name} patches {patches}
    edge top 0,0 {width},0
    edge right {width},0 {width},{height}
    edge bottom {width},{height} 0,{height}
    edge left 0,{height} 0,0

    """
}

// A square of 100 mm, with a slit 0.2 mm wide from the middle of its top to 10 mm from its bottom.
pub const slit = """
  panel slit patches 50
  edge down 49.9,0 50,90
  edge up 50,90 50.1,0
  edge rest 50.1,0 100,0 100,100 0,100 0,0 49.9,0

  """
