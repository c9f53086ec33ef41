// The part of the picture that the player is looking at.
import extra/gestures { Motion }
import extra/zoomable/zoom { Zoom }
import ../picture/camera { Camera }
import ../picture/viewport { Viewport }
import ../rules/vector { Vector }
import ./desk
import ./pen

// Two steps put Long Water's dots over 30 pixels apart on a phone.
const zoom_step = 1.6

pub table Direction | x: F64 | y: F64 {
  left              | -1.0   | 0.0
  up                | 0.0    | 1.0
  down              | 0.0    | -1.0
  right             | 1.0    | 0.0
}

pub fn Direction.vector(self) -> Vector { Vector { x: @x, y: @y } }

pub type Look = closer | further | whole | toward(Direction)

var zoom = Zoom()

pub live viewport = Viewport { whole: Camera(desk.gorge), zoom: @zoom }
pub live camera = @viewport.camera()

pub fn can_look(toward: Direction) -> Bool { @viewport.can_shift(stride(toward)) }

pub fn look(way: Look) {
  pen.interrupt()
  match way {
    :closer => @zoom = @viewport.enlarged(zoom_step).zoom
    :further => @zoom = @viewport.enlarged(1.0 / zoom_step).zoom
    :whole => @zoom = Zoom()
    :toward(direction) => @zoom = @viewport.shifted(stride(direction)).zoom
  }
}

// Follows a gesture, on a picture that's drawn so many pixels wide and high.
pub fn follow(motion: Motion, width: F64, height: F64) {
  pen.interrupt()
  @zoom = @viewport.after(motion, width, height).zoom
}

fn stride(direction: Direction) -> Vector {
  Vector { x: direction.x * @camera.width, y: direction.y * @camera.height } / 3.0
}
