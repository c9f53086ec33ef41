// Builds a plan stage by stage, until it's finished or something fails.
import ./buildable { can_do_first, is_buildable }
import ./gorge { Gorge }
import ./piece { Piece }
import ./plan { Plan, Step }
import ./schedule {
  Snag, Stage, ends_at_home, is_faithful, is_real_gap, is_real_snag, is_true_to, latest, schedule,
}
import ./verdict { Failure, Verdict, broke_first, first_to_break, holds_up, judge }

pub type Outcome = opened | gap_in_deck | snagged(Snag) | collapsed(Failure)

// There's a verdict for each stage.
pub data Trial { plan: Plan, stages: List<Stage>, verdicts: List<Verdict>, outcome: Outcome }

pub fn try_building(gorge: Gorge, plan: Plan) -> Trial {
  claim result.plan == plan
  claim is_faithful(gorge, plan, result.stages) and result.verdicts.size == result.stages.size

  // Every stage is judged on what stands at that moment, with the crane where it then is.
  claim every at, stage in result.stages {
    identical(result.verdicts[at], judge(gorge, stage.standing, stage.crane_x))
  }

  // A trial ends at the first stage that fails.
  claim every at in 0..result.verdicts.size - 1 { result.verdicts[at].failure is none }
  claim (result.outcome is :collapsed(_))
    == (result.verdicts[result.verdicts.size - 1].failure is not none)

  // The blame goes to the piece that came loose, or else to the first that passed its limit.
  claim if result.outcome is :collapsed(failure) {
    last = result.verdicts.size - 1
    if result.verdicts[last].is_loose() {
      result.verdicts[last].failure == failure
    } else {
      last > 0 and broke_first(failure, result.verdicts[last - 1], result.verdicts[last])
    }
  }

  // No bridge opens before the crane is across and home again, with a stay still up or a beam
  // missing, or with a bill that isn't the price of each of its pieces taken once.
  claim if result.outcome == :opened {
    ends_at_home(gorge, plan, result.stages) and is_finished(plan, latest(result.stages))
  }

  // A sound bridge always opens, and no other does.
  claim (result.outcome == :opened)
    == (is_buildable(gorge, plan)
      and every stage in result.stages { holds_up(gorge, stage.standing, stage.crane_x) })

  // Work goes on up to the first step that can't be done, and a snag or a gap is never made up.
  claim can_do_first(gorge, plan, latest(result.stages).done)
  claim match result.outcome {
    :snagged(snag) => is_real_snag(gorge, plan, latest(result.stages).done, snag)
    :gap_in_deck => is_real_gap(gorge, plan, latest(result.stages).done)
    :opened | :collapsed(_) => true
  }

  planned = schedule(gorge, plan)
  proof never_goes_back(gorge, plan, planned.stages)
  var verdicts = List<Verdict>()
  for at, stage in planned.stages {
    verdict = judge(gorge, stage.standing, stage.crane_x)
    verdicts.push(verdict)
    if verdict.failure is some(failure) {
      first = if verdict.is_loose() { failure } else { first_to_break(verdicts[at - 1], verdict) }
      return Trial { plan, stages: planned.stages[..at + 1], verdicts, outcome: :collapsed(first) }
    }
  }

  proof finishes_with_last_step(plan, latest(planned.stages))
  outcome: Outcome = match planned.ending {
    :crossed => :opened
    :gap_in_deck => :gap_in_deck
    :snagged(snag) => :snagged(snag)
  }

  Trial { plan, stages: planned.stages, verdicts, outcome }
}

spec fn is_finished(plan: Plan, stage: Stage) -> Bool {
  stage.paid == plan.pieces().sum(piece => piece.price()) and every piece: Piece {
    stage.standing.has(piece) == (plan.has(piece) and not piece.is_stay())
  }
}

proof fn never_goes_back(gorge: Gorge, plan: Plan, stages: [Stage]) {
  require is_faithful(gorge, plan, stages)
  claim every stage in stages { stage.done <= latest(stages).done }

  if stages.size > 1 { never_goes_back(gorge, plan, stages[..stages.size - 1]) }
}

proof fn finishes_with_last_step(plan: Plan, stage: Stage) {
  require is_true_to(plan, stage)
  claim if stage.done == plan.steps.size { is_finished(plan, stage) }
}

pub fn Trial.last_stage(self) -> Size { @stages.size - 1 }

// The step that this stage completed, or none if the crane only moved.
pub fn Trial.step_done_at(self, stage: Size) -> Step? {
  if stage == 0 or @stages[stage].done == @stages[stage - 1].done { return none }
  @plan.steps[@stages[stage - 1].done]
}

pub fn Trial.peak_percent(self) -> Int {
  @verdicts.map(verdict => verdict.worst_percent()).max() else 0
}

// The piece that failed, or that the crane couldn't deal with.
pub fn Trial.culprit(self) -> Piece? {
  match @outcome {
    :collapsed(failure) => failure.piece
    :snagged(_) => @plan.steps[latest(@stages).done].piece
    :opened | :gap_in_deck => none
  }
}

// How many steps were safely done, if the trouble came before the last of them was.
pub fn Trial.steps_before_trouble(self) -> Size? {
  last_sound_stage = if @outcome is :collapsed(_) { @last_stage() - 1 } else { @last_stage() }
  done = @stages[last_sound_stage].done
  if done < @plan.steps.size { done } else { none }
}
