// What it takes for a plan to be carried out, in the claims' own words. This looks only at the
// plan's steps, and shares no code with the schedule that it judges.
import ./crane { is_in_reach }
import ./gorge { Gorge, bank_width }
import ./piece { Piece, Point }
import ./plan { Plan, Step }

// Every step can be done when its turn comes, and the deck then runs from bank to bank.
pub spec fn is_buildable(gorge: Gorge, plan: Plan) -> Bool {
  can_do_first(gorge, plan, plan.steps.size) and road_leads_to(gorge, plan.steps, gorge.span)
}

pub spec fn can_do_first(gorge: Gorge, plan: Plan, count: Size) -> Bool {
  count <= plan.steps.size and every at in 0..count {
    can_be_reached(gorge, plan.steps[..at], plan.steps[at].piece)
      and has_a_hold(gorge, plan.steps[..at], plan.steps[at].piece)
  }
}

// Whether the steps that are done have left an unbroken road from the near bank to x.
pub spec fn road_leads_to(gorge: Gorge, done: [Step], x: Int) -> Bool {
  every square in 0..min(x, gorge.span) { is_decked(done, square) }
}

pub spec fn is_decked(done: [Step], square: Int) -> Bool {
  any step in done {
    step.piece.kind == :deck and step.piece.from.x <= square < step.piece.to.x
  }
}

pub spec fn can_be_reached(gorge: Gorge, done: [Step], piece: Piece) -> Bool {
  any x in -bank_width..=gorge.span + bank_width {
    road_leads_to(gorge, done, x) and is_in_reach(gorge, x, piece)
  }
}

pub spec fn has_a_hold(gorge: Gorge, done: [Step], piece: Piece) -> Bool {
  if piece.kind == :stay {
    is_held(gorge, done, piece.from) and is_held(gorge, done, piece.to)
  } else {
    is_held(gorge, done, piece.from) or is_held(gorge, done, piece.to)
  }
}

pub spec fn is_held(gorge: Gorge, done: [Step], point: Point) -> Bool {
  gorge.anchors.has(point) or gorge.rings.has(point) or any step in done {
    step.piece.kind != :stay and (step.piece.from == point or step.piece.to == point)
  }
}
