// Moving a joint, which is any point where a piece ends.
import ./gorge { Gorge }
import ./piece { Piece, Point }
import ./placement { Objection, objection_to, steel_between }
import ./plan { Plan }

pub data Move { joint: Point, to: Point }

// A piece that can't follow its joint, as it is before the move.
pub data Refusal { piece: Piece, objection: Objection }

pub type Attempt = moved(Plan) | refused(Refusal)

// Where the move takes a piece, or none if its ends would meet. As when it's drawn, steel is deck
// just where it lies along the road.
pub fn Move.applied_to(self, piece: Piece, gorge: Gorge) -> Piece? {
  if not piece.ends_at(@joint) { return piece }
  other_end = if piece.from == @joint { piece.to } else { piece.from }
  if piece.is_stay() { return Piece.between(:stay, other_end, @to) }
  steel_between(gorge, other_end, @to)
}

pub fn try_moving(plan: Plan, move: Move, gorge: Gorge) -> Attempt {
  if refusal_of(move, gorge, plan.pieces()) is some(refusal) { return :refused(refusal) }
  pieces = plan.steps.map(step => move.applied_to(step.piece, gorge) else panic("it was refused"))
  :moved(plan.with_pieces(pieces))
}

// Each piece that follows is judged as if it were drawn, among the others where they would be.
fn refusal_of(move: Move, gorge: Gorge, pieces: [Piece]) -> Refusal? {
  for piece in pieces {
    if not piece.ends_at(move.joint) { continue }
    moved = move.applied_to(piece, gorge) else return Refusal { piece, objection: :no_length }
    others =
      pieces.filter(other => other != piece).filter_map(other => move.applied_to(other, gorge))
    if objection_to(moved, gorge, others) is some(objection) { return Refusal { piece, objection } }
  }

  none
}
