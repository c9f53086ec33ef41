// Moving a joint, which is any point where a piece ends.
import ./gorge { Gorge }
import ./piece { Piece, Point }
import ./placement { Objection, clash, objection_to, steel_between, suits_site }
import ./plan { Plan }

pub data Move { joint: Point, to: Point }

// A piece that can't follow its joint, as it is before the move.
pub data Refusal { piece: Piece, objection: Objection }

pub type Attempt = moved(Plan) | refused(Refusal)

// Where the move takes a piece, or none if its ends would meet. As when it's drawn, steel is deck
// just where it lies along the road.
pub fn Move.applied_to(self, piece: Piece, gorge: Gorge) -> Piece? {
  claim (result is none) == (end_after(self, piece.from) == end_after(self, piece.to))
  claim if result is some(moved) { has_followed(piece, moved, self, gorge) }

  if not piece.ends_at(@joint) { return piece }
  other_end = if piece.from == @joint { piece.to } else { piece.from }
  if piece.is_stay() { return Piece.between(:stay, other_end, @to) }
  steel_between(gorge, other_end, @to)
}

pub fn try_moving(plan: Plan, move: Move, gorge: Gorge) -> Attempt {
  // Each step keeps its place and its job, and only the ends that were at the joint shift.
  claim if result is :moved(after) {
    after.steps.size == plan.steps.size and every at, step in plan.steps {
      after.steps[at].job == step.job
        and has_followed(step.piece, after.steps[at].piece, move, gorge)
    }
  }

  // No piece is lost in another, and each removal is still of the same stay.
  claim if result is :moved(after) {
    every at, step in plan.steps {
      every other_at, other in plan.steps {
        (after.steps[at].piece == after.steps[other_at].piece) == (step.piece == other.piece)
      }
    }
  }

  // It's refused just if some piece can't follow, and it names such a piece.
  claim match result {
    :moved(_) => every piece in plan.pieces() { can_follow(piece, plan.pieces(), move, gorge) }
    :refused(refusal) =>
      plan.has(refusal.piece) and not can_follow(refusal.piece, plan.pieces(), move, gorge)
  }

  if refusal_of(move, gorge, plan.pieces()) is some(refusal) { return :refused(refusal) }
  pieces = plan.steps.map(step => move.applied_to(step.piece, gorge) else panic("it was refused"))
  :moved(plan.with_pieces(pieces))
}

// Each piece that follows is judged as if it were drawn, among the others where they would be.
fn refusal_of(move: Move, gorge: Gorge, pieces: [Piece]) -> Refusal? {
  claim match result {
    none => every piece in pieces { can_follow(piece, pieces, move, gorge) }
    some(refusal) =>
      pieces.has(refusal.piece) and not can_follow(refusal.piece, pieces, move, gorge)
  }

  for piece in pieces {
    if not piece.ends_at(move.joint) { continue }
    moved = move.applied_to(piece, gorge) else return Refusal { piece, objection: :no_length }
    others =
      pieces.filter(other => other != piece).filter_map(other => move.applied_to(other, gorge))
    if objection_to(moved, gorge, others) is some(objection) { return Refusal { piece, objection } }
  }

  none
}

spec fn end_after(move: Move, end: Point) -> Point {
  if end == move.joint { move.to } else { end }
}

spec fn has_followed(piece: Piece, moved: Piece, move: Move, gorge: Gorge) -> Bool {
  if piece.from != move.joint and piece.to != move.joint { return moved == piece }
  (a, b) = (end_after(move, piece.from), end_after(move, piece.to))
  is_on_road = a.y == 0 and b.y == 0 and 0 <= a.x <= gorge.span and 0 <= b.x <= gorge.span
  ((moved.from == a and moved.to == b) or (moved.from == b and moved.to == a))
    and moved.is_stay() == piece.is_stay()
    and (moved.kind == :deck) == (is_on_road and not piece.is_stay())
}

spec fn can_follow(piece: Piece, pieces: [Piece], move: Move, gorge: Gorge) -> Bool {
  if not piece.ends_at(move.joint) { return true }
  moved = move.applied_to(piece, gorge) else return false
  suits_site(moved, gorge) and every other in pieces {
    if other != piece and move.applied_to(other, gorge) is some(beside) { not clash(moved, beside) }
  }
}
