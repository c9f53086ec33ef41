// A step that can't be carried out, with all that the player is told about it.
import ./flaw { Flaw, flaw_in }
import ./gorge { Gorge }
import ./plan { Plan, Step }
import ./schedule { SnagReason, Stage, latest }

// It has a flaw if no numbering could get the step done.
pub data Snag { step: Step, reason: SnagReason, flaw: Flaw? }

// The snag at which these stages have stopped.
pub fn snag_after(gorge: Gorge, plan: Plan, stages: [Stage], reason: SnagReason) -> Snag {
  step = plan.steps[latest(stages).done]
  Snag { step, reason, flaw: flaw_in(gorge, plan, step.piece, reason) }
}
