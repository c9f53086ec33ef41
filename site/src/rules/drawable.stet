// Whether a plan that was read from a save is one that the pen could have made.
import ./gorge { Gorge }
import ./piece { Piece, Point }
import ./placement { objection_to, steel_between }
import ./plan { Plan }
import ./pointing { grid_points }

pub fn could_be_drawn(plan: Plan, gorge: Gorge) -> Bool {
  (pieces, dots) = (plan.pieces(), grid_points(gorge))
  for at, piece in pieces {
    if not is_stroke(piece, gorge, dots) { return false }
    if objection_to(piece, gorge, pieces[..at]) is not none { return false }
  }

  true
}

// A stroke goes from dot to dot, and its steel is deck just where it lies along the road.
fn is_stroke(piece: Piece, gorge: Gorge, dots: [Point]) -> Bool {
  if not dots.has(piece.from) or not dots.has(piece.to) { return false }
  piece.is_stay() or steel_between(gorge, piece.from, piece.to) == piece
}
