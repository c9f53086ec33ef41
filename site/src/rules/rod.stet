// A piece as the picture shows it, which may have sagged or fallen from where it was drawn.
import ./piece { Piece }
import ./vector { Vector }

// It glows by `percent`, which is its share of its limit.
pub data Rod { piece: Piece, from: Vector, to: Vector, percent: F64 = 0.0, opacity: F64 = 1.0 }

pub fn Rod.as_drawn(piece: Piece, percent: Int = 0) -> Rod {
  Rod { piece, from: Vector.at(piece.from), to: Vector.at(piece.to), percent: F64(percent) }
}

pub fn Rod.distance_to(self, at: Vector) -> F64 {
  share = (at - @from).dot(@to - @from) / (@to - @from).dot(@to - @from)
  (@from.toward(@to, share.clamp(0.0, 1.0)) - at).length()
}

// The rod that's a given share of the way to another.
pub fn Rod.toward(self, other: Rod, share: F64) -> Rod {
  percent = @percent + (other.percent - @percent) * share
  Rod { ..self, from: @from.toward(other.from, share), to: @to.toward(other.to, share), percent }
}
