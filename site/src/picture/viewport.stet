// How far the picture is enlarged, and which part of it is in view.
import extra/gestures { Motion }
import extra/zoomable/zoom { Extent, Zoom }
import ../rules/vector { Vector }
import ./camera { Camera }

// The closest view is this many squares wide, which leaves room for any beam.
const least_width = 7.5

pub data Viewport { whole: Camera, zoom: Zoom }

pub fn Viewport.camera(self) -> Camera {
  (width, height) = (@whole.width / @zoom.scale, @whole.height / @zoom.scale)
  left = @whole.left + (@zoom.x * @whole.width - width / 2.0)
  top = @whole.top - (@zoom.y * @whole.height - height / 2.0)
  Camera { left, top, width, height }
}

pub fn Viewport.is_enlarged(self) -> Bool { @zoom.scale > 1.001 }
pub fn Viewport.can_enlarge(self) -> Bool { @camera().width > least_width + 0.001 }

pub fn Viewport.can_shift(self, offset: Vector) -> Bool {
  (@shifted(offset).camera().middle() - @camera().middle()).length() > 0.001
}

// Labels grow faster than the gorge at first, to be 10 pixels high when the dots are 30 apart.
// Closer in, they stop growing on the screen, so that crowded ones come apart.
pub fn Viewport.label_scale(self) -> F64 {
  min(@whole.label_scale() * @zoom.scale, min(1.35, @camera().width / 7.0)).round_to(2)
}

// Follows a gesture, on a picture that's drawn so many pixels wide and high.
pub fn Viewport.after(self, motion: Motion, width: F64, height: F64) -> Viewport {
  var zoom = @zoom
  zoom.follow(motion, Extent(width, width), Extent(height, height), @whole.width / least_width)
  Viewport { ..self, zoom }
}

// Enlarges the picture about the middle of the view, or shrinks it if `factor` is under 1.
pub fn Viewport.enlarged(self, factor: F64) -> Viewport {
  (width, height) = (@camera().width, @camera().height)
  @after(Motion { x: width / 2.0, y: height / 2.0, scale: factor }, width, height)
}

// Moves the view by so many squares, or as far as the picture goes.
pub fn Viewport.shifted(self, offset: Vector) -> Viewport {
  @after(Motion { x: 0.0, y: 0.0, dx: -offset.x, dy: offset.y }, @camera().width, @camera().height)
}
