// The part of the picture that the player is looking at.
import extra/gestures { Motion }
import extra/zoomable/zoom { Zoom }
import ../picture/camera { Camera }
import ../picture/viewport { Viewport, margin }
import ../rules/vector { Vector, middle_of }
import ./desk
import ./pen
import ./picking
import ./playback
import ./showing

// Two steps put Long Water's dots over 30 pixels apart on a phone.
const zoom_step = 1.6

pub table Direction | x: F64 | y: F64 {
  left              | -1.0   | 0.0
  up                | 0.0    | 1.0
  down              | 0.0    | -1.0
  right             | 1.0    | 0.0
}

pub fn Direction.vector(self) -> Vector { Vector { x: @x, y: @y } }

pub type Look = closer | further | whole | toward(Direction)

var zoom = Zoom()

// The middle of what was last brought into view, which is what the player would want enlarged.
var focus: Vector? = none

pub live viewport = Viewport { whole: Camera(desk.gorge), zoom: @zoom }
pub live camera = @viewport.camera()

// What has to stay in view as it moves. The first point is the one that matters most.
live subject: List<Vector> = match showing.now {
  :drawing(_) => [pen.steered_to].filter_map(at => at)
  :stages(_, _) => failed_piece() + crane()
  :worst_loads(_, _) => []
}

fn failed_piece() -> List<Vector> {
  piece = playback.culprit else return []
  [middle_of(piece), Vector.at(piece.from), Vector.at(piece.to)]
}

fn crane() -> List<Vector> {
  pose = playback.moment?.crane else return []
  middle = pose.base + pose.boom_tip() / 2.0
  [middle][..] + pose.outline()
}

task follow_subject {
  restart on @subject

  bring_into_view(@subject)
}

// The keys take up the pen from inside the view, so that the first press doesn't leap away.
pub fn fetch_pen() {
  at = pen.position else Vector {}
  if not @camera.shows(at) { pen.steer_to(@camera.nearest_inside(at, margin)) }
}

// Shows as much of it as fits, and always its number, where the pen is.
pub fn show_picked_piece() {
  (some(piece), some(at)) = (picking.under_pen, pen.position) else return
  for point in [Vector.at(piece.from), Vector.at(piece.to), at] { bring_into_view([point]) }
}

fn bring_into_view(points: [Vector]) {
  @focus = points.first()
  if @viewport.is_enlarged() { @zoom = @viewport.showing(points).zoom }
}

pub fn can_look(toward: Direction) -> Bool { @viewport.can_shift(stride(toward)) }

pub fn look(way: Look) {
  claim desk.change never called

  pen.interrupt()
  match way {
    :closer => enlarge(zoom_step)
    :further => enlarge(1.0 / zoom_step)
    :whole => @zoom = Zoom()
    :toward(direction) => shift(stride(direction))
  }
}

fn enlarge(factor: F64) {
  middle = if @focus is some(at) and @camera.shows(at) { at } else { @camera.middle() }
  enlarged = @viewport.enlarged(factor)
  @zoom = enlarged.shifted(middle - enlarged.camera().middle()).zoom
}

// The keyboard's pen is pushed along by the view's edge, and the view stops where the dots do.
fn shift(offset: Vector) {
  @zoom = @viewport.shifted(offset).zoom
  if showing.trial is none and pen.steered_to is some(at) {
    pen.steer_to(@camera.nearest_inside(at, margin + 0.5))
    bring_into_view(@subject)
  }
}

// Follows a gesture, on a picture that's drawn so many pixels wide and high.
pub fn follow(motion: Motion, width: F64, height: F64) {
  claim desk.change never called

  pen.interrupt()
  @zoom = @viewport.after(motion, width, height).zoom
}

fn stride(direction: Direction) -> Vector {
  Vector { x: direction.x * @camera.width, y: direction.y * @camera.height } / 3.0
}
