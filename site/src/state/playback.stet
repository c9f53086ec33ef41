// Plays a build or a test. The whole trial is judged at the start, and this only moves through it.
import ../motion/snapshot { Snapshot, snapshot_at }
import ../motion/wreck { film_collapse, frames_a_second }
import ../rules/piece { Piece }
import ../rules/plan { Plan }
import ../rules/pointing { Line, nearest_piece, piece_seen_at }
import ../rules/schedule { parking_distance }
import ../rules/span_test { Obstacle, test_span }
import ../rules/trial { Trial, TrialKind, try_building }
import ../rules/vector { Vector }
import ../rules/worst_loads { WorstLoad, worst_loads }
import ./desk
import ./pen

const seconds_a_step = 0.55
const seconds_a_square = 0.3
const fast_speed = 4.0
const rewind_speed = 2.5

pub type Phase = still | running | falling | rewinding

// There's no trial while the player is drawing.
pub var trial: Trial? = none
pub var phase = Phase.still
pub var is_fast = false
pub var is_showing_worst = false

// A plan that couldn't be tested, and why.
var refused: (Plan, Obstacle)? = none

// This counts stages, and has a fraction on the way from one to the next.
var time = 0.0
pub var furthest_stage = 0

var film: List<Snapshot> = []
var film_frame = 0.0

// The trial that's shown is always of the plan on the desk.
tested claim if @trial is some(shown) { shown.plan == desk.plan }

tested claim if @is_showing_worst { @is_at_result }

// Worst loads never passes off a frame whose loads weren't worked out as one that bore none.
tested claim if @is_showing_worst and @trial is some(shown) {
  shown.verdicts.any(verdict => not verdict.is_loose())
}

// A stroke is made without leaving the desk, and may have mended this.
pub live obstacle: Obstacle? = match @refused {
  some((plan, found)) if plan == desk.plan => found
  else => none
}

// The stage that would come last if nothing failed.
pub live planned_last_stage = if @trial?.kind() == :span_test {
  desk.gorge.span + 2 * parking_distance
} else {
  desk.last_stage
}

// This is empty unless the switch is on.
pub live worst: Map<Piece, WorstLoad> = if @is_showing_worst and @trial is some(trial) {
  worst_loads(trial.verdicts)
} else {
  Map()
}

pub live worst_pointed_at: WorstLoad? = if (pen.pointed_out else pen.piece_under) is some(piece) {
  @worst.get(piece)
} else {
  none
}

// What the pen can pick in the plan as it's drawn. Worst loads leaves out a piece that never stood.
pub live pickable: List<Piece> = if @is_showing_worst { @worst.keys() } else { desk.pieces }

pub live stage: Size = @time.floor().to_int_clamped(0, @trial?.last_stage() else 0)
pub live is_at_result = @phase == :still and @trial?.last_stage() == @stage

// A frame that's loose at stage 0 ends the trial before any load has been worked out.
pub live can_show_worst =
  @is_at_result and @trial is some(trial) and not trial.verdicts[0].is_loose()

// A test follows no order, so it leaves the list's gold line alone.
pub live steps_done = if @trial is some(trial) and trial.kind() == :build {
  trial.stages[@stage].done
} else {
  desk.gold_line
}

pub live moment: Snapshot? = match @phase {
  :still | :running => @trial.map(trial => snapshot_at(trial, @time))
  :falling | :rewinding => @film[@film_frame.to_int_clamped(0, @film.size - 1)]
}

// The pieces that a build has still to fit, which are shown as outlines.
pub live unbuilt: List<Piece> = match @trial {
  some(trial) => trial.plan.steps[trial.stages[@stage].done..]
    .filter(step => step.job == :fit)
    .map(step => step.piece)
  none => []
}

// Where the standing pieces are shown. It's none at the desk and in Worst loads, where nothing
// sags.
pub live sagged: List<Line>? = if @moment is some(moment) and not @is_showing_worst {
  moment.rods.map(rod => Line { piece: rod.piece, from: rod.from, to: rod.to })
} else {
  none
}

pub fn piece_at(at: Vector) -> Piece? {
  match @sagged {
    some(lines) => piece_seen_at(lines, @unbuilt, at)
    none => nearest_piece(@pickable, at)
  }
}

pub fn start(kind: TrialKind) {
  close()
  match kind {
    :build => play(try_building(desk.gorge, desk.plan))
    :span_test => match test_span(desk.gorge, desk.plan) {
      :tried(trial) => play(trial)
      :refused(obstacle) => @refused = (desk.plan, obstacle)
    }
  }
}

fn play(take trial: Trial) {
  @time = 0.0
  @furthest_stage = 0
  @trial = trial
  @phase = :running
}

pub fn close() {
  @trial = none
  @refused = none
  @is_showing_worst = false
  @phase = :still
}

pub fn toggle_speed() { @is_fast = not @is_fast }

pub fn toggle_worst() {
  @is_showing_worst = @can_show_worst and not @is_showing_worst
}

// While the switch is on, goes to the stage of a piece's worst load.
pub fn choose(piece: Piece) {
  if @worst.get(piece) is some(load) { show(load.stage) }
}

pub fn play_or_pause(kind: TrialKind) {
  if @trial?.kind() != kind or @is_at_result {
    start(kind)
  } else if @phase == :still {
    @phase = :running
  } else {
    show(@stage)
  }
}

// Stops at a stage, or at the last one if the trial didn't get that far.
pub fn show(stage: Int) {
  if @trial is some(trial) {
    seek(trial, F64(stage))
    @phase = :still
  }
}

pub fn show_result() { show(Int.max_value()) }

// In Worst loads, a step stands for its piece. So it does in a test, which has no stage for it.
pub fn show_step(number: Size) {
  if number == 0 { return show(0) }
  piece = desk.plan.steps[number - 1].piece
  if @worst.has(piece) { return choose(piece) }
  if @trial?.kind() == :span_test { return pen.point_out(piece) }

  show(@trial?.stages.find_where(each => each.done == number) else Int.max_value())
}

fn seek(trial: Trial, time: F64) {
  @is_showing_worst = false
  @time = time.clamp(0.0, F64(trial.last_stage()))
  @furthest_stage = max(@furthest_stage, @stage)
  if @stage < trial.last_stage() { return }

  if trial.kind() == :build { desk.take_in(trial) }

  // A finger or the keys leave the pen on a piece, which would take the label from the culprit.
  if trial.culprit() is not none { pen.aim_at(none) }
}

task animate {
  run while @phase != :still

  var last_frame = await Window.next_frame()
  loop {
    now = await Window.next_frame()

    // A hidden tab gets no frames, so a long gap counts as a short one.
    advance(min(now - last_frame, 100.0) / 1000.0)
    last_frame = now
  }
}

fn advance(seconds: F64) {
  match @phase {
    :running => if @trial is some(trial) { advance_trial(trial, seconds) }
    :falling => {
      @film_frame += seconds * frames_a_second
      if @film_frame >= F64(@film.size) { @phase = :rewinding }
    }
    :rewinding => {
      @film_frame -= seconds * frames_a_second * rewind_speed
      if @film_frame <= 0.0 { show_result() }
    }
    :still => {}
  }
}

fn advance_trial(trial: Trial, seconds: F64) {
  next = min(@stage + 1, trial.last_stage())
  pace = if trial.step_done_at(next) is none { seconds_a_square } else { seconds_a_step }
  speed = if @is_fast { fast_speed } else { 1.0 }
  seek(trial, @time + seconds * speed / pace)
  if @stage < trial.last_stage() { return }

  wants_motion = not Window.matches_media("(prefers-reduced-motion: reduce)")
  if trial.outcome is :collapsed(_) and wants_motion {
    @film = film_collapse(desk.gorge, trial)
    @film_frame = 0.0
    @phase = :falling
  } else {
    @phase = :still
  }
}
