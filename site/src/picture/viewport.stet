// How far the picture is enlarged, and which part of it is in view.
import extra/gestures { Motion }
import extra/zoomable/zoom { Extent, Zoom }
import ../rules/vector { Vector }
import ./camera { Camera }

// The closest view is this many squares wide, which leaves room for any beam.
const least_width = 7.5

// What's brought into view is kept this many squares from its edge.
pub const margin = 0.7

// A callout's letters are about this many squares wide, before they're scaled.
const letter_width = 0.2

pub data Viewport { whole: Camera, zoom: Zoom }

pub fn Viewport.camera(self) -> Camera {
  (width, height) = (@whole.width / @zoom.scale, @whole.height / @zoom.scale)
  left = @whole.left + (@zoom.x * @whole.width - width / 2.0)
  top = @whole.top - (@zoom.y * @whole.height - height / 2.0)
  Camera { left, top, width, height }
}

pub fn Viewport.is_enlarged(self) -> Bool { @zoom.scale > 1.001 }
pub fn Viewport.can_enlarge(self) -> Bool { @camera().width > least_width + 0.001 }

pub fn Viewport.can_shift(self, offset: Vector) -> Bool {
  (@shifted(offset).camera().middle() - @camera().middle()).length() > 0.001
}

// Labels grow faster than the gorge at first, to be 10 pixels high when the dots are 30 apart.
// Closer in, they stop growing on the screen, so that crowded ones come apart.
pub fn Viewport.label_scale(self) -> F64 {
  min(@whole.label_scale() * @zoom.scale, min(1.35, @camera().width / 7.0)).round_to(2)
}

// Follows a gesture, on a picture that's drawn so many pixels wide and high.
pub fn Viewport.after(self, motion: Motion, width: F64, height: F64) -> Viewport {
  var zoom = @zoom
  zoom.follow(motion, Extent(width, width), Extent(height, height), @whole.width / least_width)
  Viewport { ..self, zoom }
}

// Enlarges the picture about the middle of the view, or shrinks it if `factor` is under 1.
pub fn Viewport.enlarged(self, factor: F64) -> Viewport {
  (width, height) = (@camera().width, @camera().height)
  @after(Motion { x: width / 2.0, y: height / 2.0, scale: factor }, width, height)
}

// Moves the view by so many squares, or as far as the picture goes.
pub fn Viewport.shifted(self, offset: Vector) -> Viewport {
  @after(Motion { x: 0.0, y: 0.0, dx: -offset.x, dy: offset.y }, @camera().width, @camera().height)
}

// The view that shows all of these points, after the least move. It only draws back if it has to.
pub fn Viewport.showing(self, points: [Vector]) -> Viewport {
  (xs, ys) = (points.map(at => at.x), points.map(at => at.y))
  low = Vector { x: xs.min() else return self, y: ys.min() else return self }
  high = Vector { x: xs.max() else return self, y: ys.max() else return self }
  needed = high - low + Vector { x: margin, y: margin } * 2.0
  room = min(@camera().width / needed.x, @camera().height / needed.y)

  var viewport = @enlarged(min(room, 1.0))
  for corner in [low, high] {
    viewport = viewport.shifted(corner - viewport.camera().nearest_inside(corner, margin))
  }

  viewport
}

// Where a callout about `at` goes, so that none of its text is cut off by the edge of the view.
pub fn Viewport.callout_position(self, at: Vector, text: Str) -> Vector {
  camera = @camera()
  half_width = F64(text.char_count()) * letter_width * @label_scale() / 2.0
  leeway = max(camera.width / 2.0 - half_width, 0.0)
  x = at.x.clamp(camera.middle().x - leeway, camera.middle().x + leeway)
  Vector { x, y: camera.nearest_inside(at, 0.9).y }
}
