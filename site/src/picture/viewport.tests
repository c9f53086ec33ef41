import ../rules/levels { Level }

fn whole_of(level: Level) -> Viewport { Viewport { whole: Camera(level.gorge()), zoom: Zoom() } }

test "the whole view, and the size of its labels, are the camera's own" {
  whole = whole_of(each(Level.all))
  expect whole.camera() == whole.whole and whole.label_scale() == whole.whole.label_scale()
}

test "on a phone, numbers are 10 pixels high wherever the dots are 30 apart or more" {
  whole = whole_of(each(Level.all))
  for apart in 30..=49 {
    enlarged = whole.enlarged(F64(apart) * whole.whole.width / 372.0)
    expect (372.0 / enlarged.camera().width - F64(apart)).abs() < 0.01
    expect 10.0 * enlarged.label_scale() * F64(apart) / 40.0 >= 10.0
  }
}

test "the view never leaves the picture" (level: Level, moves: List<(u8, i8, i8)>) {
  var viewport = whole_of(level)
  for (factor, x, y) in moves {
    viewport = viewport.enlarged(F64(factor) / 4.0).shifted(Vector { x: F64(x), y: F64(y) })
    (part, whole) = (viewport.camera(), viewport.whole)
    off_middle = part.middle() - whole.middle()
    expect part.width > 7.49
    expect off_middle.x.abs() <= (whole.width - part.width) / 2.0 + 0.001
    expect off_middle.y.abs() <= (whole.height - part.height) / 2.0 + 0.001
  }
}

type Across = Int where -5 <= it <= 13
type Up = Int where -4 <= it <= 4

test "what's brought into view is all in it" (level: Level, steps: u8, spots: List<(Across, Up)>) {
  before = whole_of(level).enlarged(1.0 + F64(steps) / 4.0)
  points = spots.map(((x, y)) => Vector { x: F64(x), y: F64(y) })
  (old_view, view) = (before.camera(), before.showing(points).camera())
  for at in points { expect (view.nearest_inside(at, 0.69) - at).length() == 0.0 }

  // It draws back only for what can't fit, and doesn't move for what's in view already.
  if points.size == 1 { expect view.width == old_view.width }
  if points.all(at => old_view.nearest_inside(at, 0.71) == at) {
    expect (view.middle() - old_view.middle()).length() < 0.001
  }
}
