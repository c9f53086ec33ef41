// Builds a plan stage by stage, until it's finished or something fails.
import ./buildable { can_do_first, is_buildable }
import ./gorge { Gorge }
import ./piece { Piece }
import ./plan { Plan, Step }
import ./schedule {
  SnagReason, Stage, ends_at_home, is_faithful, is_real_gap, is_real_snag, is_true_to, latest,
  schedule,
}
import ./verdict {
  Arrangement, Failure, Verdict, arranged, broke_first, first_to_break, holds_up, judge,
}

pub type TrialKind = build | span_test

// Only a build opens, and only a test passes.
pub type Outcome = opened | passed | gap_in_deck | snagged(SnagReason) | collapsed(Failure)

// There's a verdict for each stage.
pub data Trial { plan: Plan, stages: List<Stage>, verdicts: List<Verdict>, outcome: Outcome }

pub fn try_building(gorge: Gorge, plan: Plan) -> Trial {
  claim result.plan == plan
  claim is_faithful(gorge, plan, result.stages) and is_fairly_judged(gorge, result)

  // No bridge opens before the crane is across and home again, with a stay still up or a beam
  // missing, or with a bill that isn't the price of each of its pieces taken once.
  claim if result.outcome == :opened {
    ends_at_home(gorge, plan, result.stages) and is_finished(plan, latest(result.stages))
  }

  // A sound bridge always opens, and no other does.
  claim (result.outcome == :opened)
    == (is_buildable(gorge, plan) and every stage in result.stages { holds(gorge, stage) })

  // Work goes on up to the first step that can't be done, and a snag or a gap is never made up.
  claim can_do_first(gorge, plan, latest(result.stages).done)
  claim match result.outcome {
    :snagged(reason) => is_real_snag(gorge, plan, latest(result.stages).done, reason)
    :gap_in_deck => is_real_gap(gorge, plan, latest(result.stages).done)
    :opened | :collapsed(_) => true
    :passed => false
  }

  planned = schedule(gorge, plan)
  proof never_goes_back(gorge, plan, planned.stages)
  proof finishes_with_last_step(plan, latest(planned.stages))
  if_all_hold: Outcome = match planned.ending {
    :crossed => :opened
    :gap_in_deck => :gap_in_deck
    :snagged(reason) => :snagged(reason)
  }

  judge_in_turn(gorge, plan, planned.stages, if_all_hold)
}

pub fn judge_in_turn(gorge: Gorge, plan: Plan, stages: [Stage], if_all_hold: Outcome) -> Trial {
  proved require stages.size > 0 and if_all_hold is not :collapsed(_)
  claim result.plan == plan and is_fairly_judged(gorge, result)
  claim result.stages.size <= stages.size
    and identical(result.stages[..], stages[..result.stages.size])
  claim if result.outcome is :collapsed(_) {
    not holds(gorge, latest(result.stages))
  } else {
    result.outcome == if_all_hold
      and result.stages.size == stages.size
      and every stage in stages { holds(gorge, stage) }
  }

  var verdicts = List<Verdict>()
  for at, stage in stages {
    verdict = judge(gorge, stage.standing, stage.crane_x, arrangement_for(stage))
    verdicts.push(verdict)
    if verdict.failure is some(failure) {
      first = if at == 0 or verdict.is_loose() {
        failure
      } else {
        first_to_break(verdicts[at - 1], verdict)
      }

      return Trial { plan, stages: stages[..at + 1], verdicts, outcome: :collapsed(first) }
    }
  }

  Trial { plan, stages, verdicts, outcome: if_all_hold }
}

// The drive home is solved just as the test is, so the two can't differ by so much as a rounding.
fn arrangement_for(stage: Stage) -> Arrangement {
  if stage.errand == :building { :as_fitted } else { :by_position }
}

pub spec fn holds(gorge: Gorge, stage: Stage) -> Bool {
  holds_up(gorge, arranged(stage.standing, arrangement_for(stage)), stage.crane_x)
}

pub spec fn is_fairly_judged(gorge: Gorge, trial: Trial) -> Bool {
  (stages, verdicts, last) = (trial.stages, trial.verdicts, trial.verdicts.size - 1)
  last >= 0
    and verdicts.size == stages.size
    // Every stage is judged on what stands at that moment, with the crane where it then is.
    and (every at, stage in stages {
      identical(verdicts[at], judge(gorge, stage.standing, stage.crane_x, arrangement_for(stage)))
    })
    // A trial ends at the first stage that fails.
    and (every at in 0..last { verdicts[at].failure is none })
    and (trial.outcome is :collapsed(_)) == (verdicts[last].failure is not none)
    and if trial.outcome is :collapsed(failure) { is_to_blame(failure, verdicts) } else { true }
}

// The blame goes to the piece that came loose, or else to the first that passed its limit. With no
// stage before to go by, it's the one that's furthest over.
spec fn is_to_blame(failure: Failure, verdicts: [Verdict]) -> Bool {
  last = verdicts.size - 1
  last >= 0
    and if last == 0 or verdicts[last].is_loose() {
      verdicts[last].failure == failure
    } else {
      broke_first(failure, verdicts[last - 1], verdicts[last])
    }
}

spec fn is_finished(plan: Plan, stage: Stage) -> Bool {
  stage.paid == plan.pieces().sum(piece => piece.price()) and every piece: Piece {
    stage.standing.has(piece) == (plan.has(piece) and not piece.is_stay())
  }
}

proof fn never_goes_back(gorge: Gorge, plan: Plan, stages: [Stage]) {
  require is_faithful(gorge, plan, stages)
  claim every stage in stages { stage.done <= latest(stages).done }

  if stages.size > 1 { never_goes_back(gorge, plan, stages[..stages.size - 1]) }
}

proof fn finishes_with_last_step(plan: Plan, stage: Stage) {
  require is_true_to(plan, stage)
  claim if stage.done == plan.steps.size { is_finished(plan, stage) }
}

pub fn Trial.kind(self) -> TrialKind {
  if @stages[0].errand == :testing { :span_test } else { :build }
}

pub fn Trial.last_stage(self) -> Size { @stages.size - 1 }

// The step that this stage completed, or none if the crane only moved.
pub fn Trial.step_done_at(self, stage: Size) -> Step? {
  if stage == 0 or @stages[stage].done == @stages[stage - 1].done { return none }
  @plan.steps[@stages[stage - 1].done]
}

pub fn Trial.peak_percent(self) -> Int {
  @verdicts.map(verdict => verdict.worst_percent()).max() else 0
}

// The piece that failed, or that the crane couldn't deal with.
pub fn Trial.culprit(self) -> Piece? {
  match @outcome {
    :collapsed(failure) => failure.piece
    :snagged(_) => @plan.steps[latest(@stages).done].piece
    :opened | :passed | :gap_in_deck => none
  }
}

// How many steps were safely done, if the trouble came before the last of them was.
pub fn Trial.steps_before_trouble(self) -> Size? {
  if @kind() == :span_test { return none }
  last_sound_stage = if @outcome is :collapsed(_) { @last_stage() - 1 } else { @last_stage() }
  done = @stages[last_sound_stage].done
  if done < @plan.steps.size { done } else { none }
}
