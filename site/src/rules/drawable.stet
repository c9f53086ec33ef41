// Whether a plan that was read from a save is one that the pen could have made.
import ./gorge { Gorge }
import ./joint { Move, try_moving }
import ./piece { Piece, Point }
import ./placement { clash, grid_points, objection_to, steel_between, suits_site }
import ./plan { Plan }

pub fn could_be_drawn(plan: Plan, gorge: Gorge) -> Bool {
  claim result == are_sound(plan.pieces(), gorge, grid_points(gorge))

  (pieces, dots) = (plan.pieces(), grid_points(gorge))
  pieces.all(piece => {
    others = pieces.filter(other => other != piece)
    is_stroke(piece, gorge, dots) and objection_to(piece, gorge, others) is none
  })
}

// A stroke goes from dot to dot, and its steel is deck just where it lies along the road.
fn is_stroke(piece: Piece, gorge: Gorge, dots: [Point]) -> Bool {
  if not dots.has(piece.from) or not dots.has(piece.to) { return false }
  piece.is_stay() or steel_between(gorge, piece.from, piece.to) == piece
}

spec fn are_sound(pieces: [Piece], gorge: Gorge, dots: [Point]) -> Bool {
  every piece in pieces {
    is_stroke(piece, gorge, dots)
      and suits_site(piece, gorge)
      and every other in pieces { other == piece or not clash(piece, other) }
  }
}

// No edit of a sound plan gets it set aside as damaged. An edit leaves some of its pieces, in any
// order, and at most one that's new.
pub proof fn edits_stay_sound(before: Plan, after: Plan, gorge: Gorge, drawn: Piece?) {
  require could_be_drawn(before, gorge) returns _ and could_be_drawn(before, gorge)
  require every piece in after.pieces() { before.has(piece) or drawn == piece }
  require if drawn is some(piece) { pen_allows(piece, gorge, before) }
  claim if could_be_drawn(after, gorge) returns is_sound { is_sound }

  prove if drawn is some(piece) { is_stroke(piece, gorge, grid_points(gorge)) }
  prove are_sound(after.pieces(), gorge, grid_points(gorge))
}

// Nor does moving a joint to a dot.
pub proof fn moves_stay_sound(before: Plan, after: Plan, gorge: Gorge, move: Move) {
  require could_be_drawn(before, gorge) returns _ and could_be_drawn(before, gorge)
  require grid_points(gorge).has(move.to)
  require try_moving(before, move, gorge) returns _
    and try_moving(before, move, gorge) == :moved(after)
  claim if could_be_drawn(after, gorge) returns is_sound { is_sound }

  // Each piece of the new plan is where the move took a piece of the old one.
  prove every at, step in before.steps {
    before.has(step.piece) and move.applied_to(step.piece, gorge) == after.steps[at].piece
  }

  prove every moved in after.pieces() {
    any piece in before.pieces() { move.applied_to(piece, gorge) == moved }
  }
}

spec fn pen_allows(piece: Piece, gorge: Gorge, plan: Plan) -> Bool {
  (dots, drawn) = (grid_points(gorge), plan.pieces())
  is_from_dot_to_dot = any a in dots {
    any b in dots {
      Piece.between(:stay, a, b) == piece or steel_between(gorge, a, b) == piece
    }
  }

  is_from_dot_to_dot
    and objection_to(piece, gorge, drawn) returns _
    and objection_to(piece, gorge, drawn) is none
}

// The pen draws no deck beyond the far bank's edge, and no steel to a ring.
pub spec fn is_in_place(gorge: Gorge, plan: Plan) -> Bool {
  every piece in plan.steel() {
    (piece.kind != :deck or piece.to.x <= gorge.span)
      and not gorge.rings.has(piece.from)
      and not gorge.rings.has(piece.to)
  }
}

pub proof fn drawn_steel_is_in_place(gorge: Gorge, plan: Plan) {
  require could_be_drawn(plan, gorge) returns _ and could_be_drawn(plan, gorge)
  claim is_in_place(gorge, plan)
}
