// How the crane stands, for drawing it.
import ../rules/vector { Vector }

// `hook` is measured from `base`, and `tilt` is in degrees clockwise.
pub data Pose { base: Vector, hook: Vector = resting_hook, tilt: F64 = 0.0 }

pub const resting_hook = Vector { x: 1.5, y: 1.7 }

// The boom's tip is straight above the hook, and always higher than the cab.
pub fn Pose.boom_tip(self) -> Vector { Vector { x: @hook.x, y: max(@hook.y + 0.8, 2.6) } }

// Points that have the whole crane between them: the corners of its body, its boom's tip and its
// hook.
pub fn Pose.outline(self) -> List<Vector> {
  corners = [(-0.9, 0.0), (0.9, 0.0), (-0.9, 1.3), (0.9, 1.3)].map(((x, y)) => Vector { x, y })
  (sin, cos) = (@tilt.to_radians().sin(), @tilt.to_radians().cos())
  (corners + [@boom_tip(), @hook]).map(at => {
    @base + Vector { x: at.x * cos + at.y * sin, y: at.y * cos - at.x * sin }
  })
}
