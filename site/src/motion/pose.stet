// How the crane stands, for drawing it.
import ../rules/vector { Vector }

// `hook` is measured from `base`, and `tilt` is in degrees clockwise.
pub data Pose { base: Vector, hook: Vector = resting_hook, tilt: F64 = 0.0 }

pub const resting_hook = Vector { x: 1.5, y: 1.7 }

// The boom's tip is straight above the hook, and always higher than the cab.
pub fn Pose.boom_tip(self) -> Vector { Vector { x: @hook.x, y: max(@hook.y + 0.8, 2.6) } }
