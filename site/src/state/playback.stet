// Plays a build. The whole trial is judged at the start, and this only moves through it.
import ../motion/snapshot { Snapshot, snapshot_at }
import ../motion/wreck { film_collapse, frames_a_second }
import ../rules/trial { Trial, try_building }
import ./desk
import ./pen

const seconds_a_step = 0.55
const seconds_a_square = 0.3
const fast_speed = 4.0
const rewind_speed = 2.5

pub type Phase = still | building | falling | rewinding

// There's no trial while the player is drawing.
pub var trial: Trial? = none
pub var phase = Phase.still
pub var is_fast = false

// This counts stages, and has a fraction on the way from one to the next.
var time = 0.0
pub var furthest_stage = 0

var film: List<Snapshot> = []
var film_frame = 0.0

// The build that's shown is always of the plan on the desk.
tested claim if @trial is some(shown) { shown.plan == desk.plan }

pub live stage: Size = @time.floor().to_int_clamped(0, @trial?.last_stage() else 0)
pub live is_at_result = @phase == :still and @trial?.last_stage() == @stage
pub live steps_done = if @trial is some(trial) { trial.stages[@stage].done } else { desk.marker }

pub live moment: Snapshot? = match @phase {
  :still | :building => @trial.map(trial => snapshot_at(trial, @time))
  :falling | :rewinding => @film[@film_frame.to_int_clamped(0, @film.size - 1)]
}

pub fn build() {
  @time = 0.0
  @furthest_stage = 0
  @trial = try_building(desk.gorge, desk.plan)
  @phase = :building
}

pub fn close() {
  @trial = none
  @phase = :still
}

pub fn toggle_speed() { @is_fast = not @is_fast }

pub fn play_or_pause() {
  if @trial is none or @is_at_result {
    build()
  } else if @phase == :still {
    @phase = :building
  } else {
    show(@stage)
  }
}

// Stops at a stage, or at the last one if the build didn't get that far.
pub fn show(stage: Int) {
  if @trial is some(trial) {
    move_to(trial, F64(stage))
    @phase = :still
  }
}

pub fn show_result() { show(Int.max_value()) }

pub fn show_step(number: Size) {
  show(@trial?.stages.find_where(each => each.done == number) else Int.max_value())
}

fn move_to(trial: Trial, time: F64) {
  @time = time.clamp(0.0, F64(trial.last_stage()))
  @furthest_stage = max(@furthest_stage, @stage)
  if @stage < trial.last_stage() { return }

  desk.take_in(trial)

  // A finger or the keys leave the pen on a piece, which would take the label from the culprit.
  if trial.culprit() is not none { pen.move_to(none) }
}

task animate {
  run while @phase != :still

  var last_frame = await Window.next_frame()
  loop {
    now = await Window.next_frame()

    // A hidden tab gets no frames, so a long gap counts as a short one.
    advance(min(now - last_frame, 100.0) / 1000.0)
    last_frame = now
  }
}

fn advance(seconds: F64) {
  match @phase {
    :building => if @trial is some(trial) { advance_build(trial, seconds) }
    :falling => {
      @film_frame += seconds * frames_a_second
      if @film_frame >= F64(@film.size) { @phase = :rewinding }
    }
    :rewinding => {
      @film_frame -= seconds * frames_a_second * rewind_speed
      if @film_frame <= 0.0 { show_result() }
    }
    :still => {}
  }
}

fn advance_build(trial: Trial, seconds: F64) {
  next = min(@stage + 1, trial.last_stage())
  pace = if trial.step_done_at(next) is none { seconds_a_square } else { seconds_a_step }
  speed = if @is_fast { fast_speed } else { 1.0 }
  move_to(trial, @time + seconds * speed / pace)
  if @stage < trial.last_stage() { return }

  wants_motion = not Window.matches_media("(prefers-reduced-motion: reduce)")
  if trial.outcome is :collapsed(_) and wants_motion {
    @film = film_collapse(desk.gorge, trial)
    @film_frame = 0.0
    @phase = :falling
  } else {
    @phase = :still
  }
}
