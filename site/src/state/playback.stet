// The clock of a build or a test. The whole trial is judged at the start, and this only goes
// through it.
import ../motion/snapshot { Snapshot, snapshot_at }
import ../rules/piece { Piece }
import ../rules/trial { Trial, TrialKind }
import ./desk
import ./fall
import ./pen
import ./showing

const seconds_a_step = 0.55
const seconds_a_square = 0.3
const fast_speed = 4.0

// This counts stages, and has a fraction on the way from one to the next.
var time = 0.0
pub var furthest_stage = 0
pub var is_fast = false

pub live stage: Size = @time.floor().to_int_clamped(0, showing.trial?.last_stage() else 0)
pub live is_at_result = not showing.is_moving and showing.trial?.last_stage() == @stage

// The piece that stopped the work is given away only at the result.
pub live culprit: Piece? = if @is_at_result { showing.trial?.culprit() } else { none }

// Where the standing pieces and the crane are. There's a moment just when stages are showing.
pub live moment: Snapshot? = match showing.now {
  :stages(trial, :still | :running) => snapshot_at(trial, @time)
  :stages(_, :falling | :rewinding) => fall.snapshot()
  :drawing(_) | :worst_loads(_, _) => none
}

// The pieces that a build has still to fit, which are shown as outlines.
pub live unbuilt: List<Piece> = match showing.trial {
  some(trial) => trial.plan.steps[trial.stages[@stage].done..]
    .filter(step => step.job == :fit)
    .map(step => step.piece)
  none => []
}

pub fn toggle_speed() { @is_fast = not @is_fast }

pub fn play_or_pause(kind: TrialKind) {
  if showing.trial?.kind() != kind or @is_at_result {
    start(kind)
  } else if showing.is_moving {
    stop_at(@stage)
  } else {
    showing.set_phase(:running)
  }
}

fn start(kind: TrialKind) {
  @time = 0.0
  @furthest_stage = 0
  showing.begin_trial(kind)
}

// Stops at a stage, or at the last one if the trial didn't get that far.
pub fn stop_at(stage: Int) {
  if showing.trial is some(trial) {
    seek(trial, F64(stage))
    showing.set_phase(:still)
  }
}

pub fn skip_to_result() { stop_at(Int.max_value()) }

fn seek(trial: Trial, time: F64) {
  @time = time.clamp(0.0, F64(trial.last_stage()))
  @furthest_stage = max(@furthest_stage, @stage)
  if @stage < trial.last_stage() { return }

  if trial.kind() == :build { desk.take_in(trial) }

  // A finger or the keys leave the pen on a piece, which would take the label from the culprit.
  if trial.culprit() is not none { pen.aim_at(none) }
}

task animate {
  run while showing.is_moving

  var last_frame = await Window.next_frame()
  loop {
    now = await Window.next_frame()

    // A hidden tab gets no frames, so a long gap counts as a short one.
    advance(min(now - last_frame, 100.0) / 1000.0)
    last_frame = now
  }
}

fn advance(seconds: F64) {
  :stages(trial, phase) = showing.now else return
  match phase {
    :running => advance_trial(trial, seconds)
    :falling => {
      fall.play(seconds)
      if fall.is_at_end { showing.set_phase(:rewinding) }
    }
    :rewinding => {
      fall.rewind(seconds)
      if fall.is_at_start { skip_to_result() }
    }
    :still => {}
  }
}

fn advance_trial(trial: Trial, seconds: F64) {
  next = min(@stage + 1, trial.last_stage())
  pace = if trial.step_done_at(next) is none { seconds_a_square } else { seconds_a_step }
  speed = if @is_fast { fast_speed } else { 1.0 }
  seek(trial, @time + seconds * speed / pace)
  if @stage < trial.last_stage() { return }

  wants_motion = not Window.matches_media("(prefers-reduced-motion: reduce)")
  if trial.outcome is :collapsed(_) and wants_motion {
    fall.load(trial)
    showing.set_phase(:falling)
  } else {
    showing.set_phase(:still)
  }
}
