import ../rules/levels { Level }

fn whole_of(level: Level) -> Viewport { Viewport { whole: Camera(level.gorge()), zoom: Zoom() } }

test "the whole view, and the size of its labels, are the camera's own" {
  whole = whole_of(each(Level.all))
  expect whole.camera() == whole.whole and whole.label_scale() == whole.whole.label_scale()
}

test "on a phone, numbers are 10 pixels high wherever the dots are 30 apart or more" {
  whole = whole_of(each(Level.all))
  for apart in 30..=49 {
    enlarged = whole.enlarged(F64(apart) * whole.whole.width / 372.0)
    expect (372.0 / enlarged.camera().width - F64(apart)).abs() < 0.01
    expect 10.0 * enlarged.label_scale() * F64(apart) / 40.0 >= 10.0
  }
}

test "the view never leaves the picture" (level: Level, moves: List<(u8, i8, i8)>) {
  var viewport = whole_of(level)
  for (factor, x, y) in moves {
    viewport = viewport.enlarged(F64(factor) / 4.0).shifted(Vector { x: F64(x), y: F64(y) })
    (part, whole) = (viewport.camera(), viewport.whole)
    off_middle = part.middle() - whole.middle()
    expect part.width > 7.49
    expect off_middle.x.abs() <= (whole.width - part.width) / 2.0 + 0.001
    expect off_middle.y.abs() <= (whole.height - part.height) / 2.0 + 0.001
  }
}
