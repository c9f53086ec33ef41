// What the player is told about a build or a test.
import ../rules/crane { can_drive }
import ../rules/gorge { Gorge }
import ../rules/piece { Coordinate, Piece, meters_per_square }
import ../rules/plan { Plan }
import ../rules/schedule { latest }
import ../rules/trial { Trial }
import ../rules/verdict { Cause, Failure, Strain }
import ../rules/worst_loads { WorstLoad }
import ./names { capitalized, piece_name, tonnes }

// What the crane did to arrive at this stage.
pub fn activity(trial: Trial, stage: Size) -> Text {
  if trial.kind() == :span_test {
    return if stage == 0 { "testing the span's own weight" } else { "testing the span" }
  }

  if stage == 0 { return "ready to begin" }
  if trial.stages[stage].errand == :going_home { return "driving home" }
  done = trial.stages[stage].done
  if trial.step_done_at(stage) is some(step) {
    name = piece_name(trial.plan, step.piece)
    return if step.job == :fit { "fitting {name}" } else { "removing {name}" }
  }

  if done < trial.plan.steps.size { "crawling to step {done + 1}" } else { "driving across" }
}

pub fn whereabouts(gorge: Gorge, crane_x: Coordinate) -> Text {
  if crane_x <= 0 { return "on the near bank" }
  if crane_x >= gorge.span { "on the far bank" } else { "{crane_x * meters_per_square} m out" }
}

table fate(cause: Cause) -> Str {
  :snapped   => "snapped"
  :buckled   => "buckled"
  :swung     => "swung loose"
  :slackened => "went slack"
}

pub fn failure_headline(gorge: Gorge, trial: Trial, failure: Failure) -> Text {
  stage = latest(trial.stages)
  event = "{capitalized(piece_name(trial.plan, failure.piece))} {fate(failure.cause)}"
  match stage.errand {
    :building => "{event} while the crane was {activity(trial, trial.last_stage())}"
    :going_home => "{event} while the crane was driving home, {whereabouts(gorge, stage.crane_x)}"
    :testing if trial.last_stage() == 0 =>
      "{event} under the span's own weight, with the crane on the near bank"
    :testing => "{event} in the test, with the crane {whereabouts(gorge, stage.crane_x)}"
  }
}

pub fn failure_advice(gorge: Gorge, trial: Trial, failure: Failure) -> Text {
  load = against_limit(trial.verdicts[trial.last_stage()].strain_on(failure.piece))

  // A stay is no help to a finished span.
  stage = latest(trial.stages)
  is_finished =
    stage.done == trial.plan.steps.size and can_drive(gorge, stage.standing, 0, gorge.span)
  match failure.cause {
    :snapped if is_finished => "It was pulled with {load}. Make the truss deeper."
    :buckled if is_finished =>
      "It was pushed with {load}. Long beams buckle soonest. Try a deeper truss of shorter beams."
    :swung if is_finished => "The frame is loose, and nothing stopped this piece from turning on its pin. Close its triangles with steel, since a finished span has no stays."
    :snapped => "It was pulled with {load}. Share its load with a stay, or make the truss deeper."
    :buckled => "It was pushed with {load}. Long beams buckle soonest. Try a stay, or a deeper truss of shorter beams."
    :swung => "Nothing stopped it from turning on its pin. A loose piece can hold up only itself, so close its triangle or stay it before it has to carry anything."
    :slackened => "The frame leaned on it, and a cable can't push. Hold it from the other side."
  }
}

// Rounded to tonnes, a load that's only just too much would read the same as its limit.
fn against_limit(strain: Strain) -> Text {
  (load, limit) = (strain.kilograms.abs(), strain.limit())
  if tonnes(load) != tonnes(limit) { return "{tonnes(load)}, and its limit is {tonnes(limit)}" }
  "{load.with_commas()} kg, and its limit is {limit.with_commas()} kg"
}

// The label on a piece that's pointed at.
pub fn reading(trial: Trial, stage: Size, piece: Piece) -> Text {
  verdict = trial.verdicts[stage]
  name = capitalized(piece_name(trial.plan, piece))
  if verdict.is_loose() and verdict.failure is some(failure) {
    return if failure.piece == piece { "{name} {fate(failure.cause)}" } else { name }
  }

  "{name} · {load_on(verdict.strain_on(piece))}"
}

// The same in Worst loads.
pub fn worst_reading(plan: Plan, worst: WorstLoad) -> Text {
  stage = if worst.strain.kilograms == 0 { "" } else { " at stage {worst.stage}" }
  "{capitalized(piece_name(plan, worst.strain.piece))} · {load_on(worst.strain)}{stage}"
}

fn load_on(strain: Strain) -> Text {
  if strain.kilograms == 0 { return "no load" }
  way = if strain.kilograms > 0 { "pull" } else { "push" }
  "{tonnes(strain.kilograms)} {way} · {strain.percent}%"
}
