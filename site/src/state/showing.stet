// What the picture and the caption show. Whatever depends on that matches on `now`.
import ../rules/piece { Piece }
import ../rules/plan { Plan }
import ../rules/span_test { Obstacle, test_span }
import ../rules/trial { Trial, TrialKind, try_building }
import ../rules/worst_loads { WorstLoad, worst_loads }
import ./desk
import ./playback

// A trial is large, so it's frozen to go from one case to another without being copied.
pub type Show =
  // The plan on the desk, which is the only time that the pen can change it.
  | drawing(RefusedTest?)
  // A build or a test, at the moment that playback has reached.
  | stages(Frozen<Trial>, Phase)
  // Each piece that stood in a trial, at its worst.
  | worst_loads(Frozen<Trial>, Map<Piece, WorstLoad>)

// A plan that couldn't be tested, and why.
pub data RefusedTest { plan: Plan, obstacle: Obstacle }

pub type Phase = still | running | falling | rewinding

pub var now = Show.drawing(none)

pub live trial: Frozen<Trial>? = match @now {
  :drawing(_) => none
  :stages(shown, _) | :worst_loads(shown, _) => shown
}

pub live is_moving = @now is :stages(_, :running | :falling | :rewinding)

// A stroke leaves a refusal in place, and may have mended what it was about.
pub live obstacle: Obstacle? = match @now {
  :drawing(some(refused)) if refused.plan == desk.plan => refused.obstacle
  else => none
}

// A frame that's loose at stage 0 ends its trial before any load has been worked out.
pub live has_worst_loads =
  playback.is_at_result and @trial is some(shown) and not shown.verdicts[0].is_loose()

// The trial that's shown is always of the plan on the desk.
tested claim if @trial is some(shown) { shown.plan == desk.plan }

tested claim if @now is :worst_loads(_, _) { playback.is_at_result }

// Worst loads never passes off a frame whose loads weren't worked out as one that bore none.
tested claim if @now is :worst_loads(shown, _) {
  shown.verdicts.any(verdict => not verdict.is_loose())
}

pub fn return_to_drawing() { @now = :drawing(none) }

// The whole trial is judged here, before any of it is seen.
pub fn begin_trial(kind: TrialKind) {
  @now = match kind {
    :build => :stages(Frozen.of(try_building(desk.gorge, desk.plan)), :running)
    :span_test => match test_span(desk.gorge, desk.plan) {
      :tried(tried) => :stages(Frozen.of(tried), :running)
      :refused(found) => :drawing(RefusedTest { plan: desk.plan, obstacle: found })
    }
  }
}

// Shows the trial's stages, and so turns Worst loads off.
pub fn set_phase(phase: Phase) {
  if @trial is some(shown) { @now = :stages(shown, phase) }
}

pub fn toggle_worst_loads() {
  match @now {
    :drawing(_) => {}
    :stages(shown, _) => if @has_worst_loads {
      @now = :worst_loads(shown, worst_loads(shown.verdicts))
    }
    :worst_loads(_, _) => set_phase(:still)
  }
}

// There's none unless Worst loads is on, and the piece stood.
pub fn worst_load_on(piece: Piece) -> WorstLoad? {
  :worst_loads(_, loads) = @now else return none
  loads.get(piece)
}
