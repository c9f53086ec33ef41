// What to draw at any moment of a build, including the moments between its stages.
import ../rules/frame { deck_under }
import ../rules/piece { Piece, Point }
import ../rules/rod { Rod }
import ../rules/trial { Trial }
import ../rules/vector { Vector, middle_of }
import ../rules/verdict { Verdict }
import ./pose { Pose, resting_hook }

// Real steel sags too little to see.
const sag_exaggeration = 10.0

// The hook takes this share of a step to swing into place, and the load changes in the rest.
const swing_share = 0.7

pub data Snapshot { rods: List<Rod>, crane: Pose }

// A time of 2.5 is halfway from stage 2 to stage 3.
pub fn snapshot_at(trial: Trial, time: F64) -> Snapshot {
  stage = time.floor().to_int_clamped(0, trial.last_stage())
  share = time - F64(stage)
  before = snapshot_of(trial, stage)
  if share == 0.0 { return before }

  after = snapshot_of(trial, stage + 1)
  if trial.step_done_at(stage + 1) is none { return blend(before, after, eased(share), share) }
  settling = eased((share - swing_share) / (1.0 - swing_share))
  blend(before, after, eased(share / swing_share), settling)
}

fn eased(share: F64) -> F64 {
  x = share.clamp(0.0, 1.0)
  x * x * (3.0 - 2.0 * x)
}

pub fn snapshot_of(trial: Trial, stage: Size) -> Snapshot {
  // A frame that has come loose has no resting state, so it keeps its last shape and glow.
  has_come_loose = stage > 0 and trial.verdicts[stage].is_loose()
  settled = trial.verdicts[if has_come_loose { stage - 1 } else { stage }]
  rods = trial.stages[stage].standing.map(piece => sagged(piece, settled))
  Snapshot { rods, crane: crane_pose(trial, stage, settled.shifts) }
}

fn sagged(piece: Piece, verdict: Verdict) -> Rod {
  (from, to) = (shifted(piece.from, verdict.shifts), shifted(piece.to, verdict.shifts))
  Rod { piece, from, to, percent: F64(verdict.strain_on(piece).percent) }
}

fn shifted(point: Point, shifts: Map<Point, Vector>) -> Vector {
  shift = (shifts.get(point) else Vector {}) * sag_exaggeration

  // A very flimsy frame would otherwise be drawn stretched out of all recognition.
  Vector.at(point) + shift / max(1.0, shift.length())
}

fn crane_pose(trial: Trial, stage: Size, shifts: Map<Point, Vector>) -> Pose {
  crane_x = trial.stages[stage].crane_x
  var base = Vector { x: F64(crane_x) }
  if deck_under(trial.stages[stage].standing, crane_x) is some(deck) {
    share = F64(crane_x - deck.from.x) / F64(deck.across())
    base = shifted(deck.from, shifts).toward(shifted(deck.to, shifts), share)
  }

  hook = trial.step_done_at(stage).map(step => grip(step.piece, base) - base) else resting_hook
  Pose { base, hook }
}

// The crane holds a beam by its middle, and a stay by the nearer end.
fn grip(piece: Piece, base: Vector) -> Vector {
  if not piece.is_stay() { return middle_of(piece) }
  (from, to) = (Vector.at(piece.from), Vector.at(piece.to))
  if (from - base).length() < (to - base).length() { from } else { to }
}

fn blend(before: Snapshot, after: Snapshot, swing: F64, settling: F64) -> Snapshot {
  crane = Pose {
    base: before.crane.base.toward(after.crane.base, settling),
    hook: before.crane.hook.toward(after.crane.hook, swing),
  }

  later = Map.of(after.rods, rod => (rod.piece, rod))
  var rods = before.rods.map(rod => match later.get(rod.piece) {
    some(next) => rod.toward(next, settling)
    none => Rod { ..rod, opacity: 1.0 - settling }
  })

  // A new piece is the last to be listed. It fades in, and a beam hangs from the hook meanwhile.
  if after.rods.size > before.rods.size and after.rods.last() is some(rod) {
    offset = if rod.piece.is_stay() { Vector {} } else { crane.hook - after.crane.hook }
    (from, to) = (rod.from + offset, rod.to + offset)
    rods.push(Rod { ..rod, from, to, percent: rod.percent * settling, opacity: swing })
  }

  Snapshot { rods, crane }
}
