// Where the crane can drive, and what it can reach from there.
import ./gorge { Gorge, bank_width }
import ./piece { Coordinate, Piece, Point, is_within }

// Reach is measured from the point of the road that the crane stands on.
fn reaches_point(gorge: Gorge, crane_x: Coordinate, point: Point) -> Bool {
  is_within(point.x - crane_x, point.y, gorge.crane.reach_meters)
}

// The same in the claims' own words, where a square is 2 m.
spec fn is_in_circle(gorge: Gorge, crane_x: Coordinate, point: Point) -> Bool {
  (across, up, reach) = (2 * (point.x - crane_x), 2 * point.y, gorge.crane.reach_meters)
  across * across + up * up <= reach * reach
}

// A beam is lifted whole, so both of its ends have to be in reach. A stay needs only one, since
// riggers carry the other.
pub spec fn is_in_reach(gorge: Gorge, crane_x: Coordinate, piece: Piece) -> Bool {
  if piece.kind == :stay {
    any end in [piece.from, piece.to] { is_in_circle(gorge, crane_x, end) }
  } else {
    every end in [piece.from, piece.to] { is_in_circle(gorge, crane_x, end) }
  }
}

pub fn reaches(gorge: Gorge, crane_x: Coordinate, piece: Piece) -> Bool {
  claim result == is_in_reach(gorge, crane_x, piece)

  has_from = reaches_point(gorge, crane_x, piece.from)
  has_to = reaches_point(gorge, crane_x, piece.to)
  if piece.is_stay() { has_from or has_to } else { has_from and has_to }
}

// Whether there's a bank or a deck from x to x + 1.
pub fn has_road(gorge: Gorge, standing: [Piece], x: Int) -> Bool {
  // The crane never drives on thin air.
  claim if result and 0 <= x < gorge.span {
    any piece in standing {
      piece.kind == :deck and piece.from.x <= x and x + 1 <= piece.to.x
    }
  }

  x < 0
    or x >= gorge.span
    or standing.any(piece => piece.kind == :deck and piece.from.x <= x < piece.to.x)
}

pub fn can_drive(gorge: Gorge, standing: [Piece], from: Coordinate, to: Coordinate) -> Bool {
  claim result == every x in min(from, to)..max(from, to) { has_road(gorge, standing, x) }

  for x in min(from, to)..max(from, to) {
    if not has_road(gorge, standing, x) { return false }
  }

  true
}

// The nearest place that the crane can drive to and reach the piece from. Of two that are equally
// near, it takes the one toward the near bank. It doesn't ask whether the deck will bear it.
pub fn nearest_stand(
  gorge: Gorge,
  standing: [Piece],
  crane_x: Coordinate,
  piece: Piece,
) -> Coordinate? {
  claim match result {
    some(x) => is_nearest_stand(gorge, standing, crane_x, piece, x)
    none => every x in -bank_width..=gorge.span + bank_width {
      not is_stand(gorge, standing, crane_x, piece, x)
    }
  }

  var nearest: Coordinate? = none
  for x in -bank_width..=gorge.span + bank_width {
    if nearest is some(best) and (best - crane_x).abs() <= (x - crane_x).abs() { continue }
    if reaches(gorge, x, piece) and can_drive(gorge, standing, crane_x, x) { nearest = x }
  }

  nearest
}

spec fn is_stand(
  gorge: Gorge,
  standing: [Piece],
  crane_x: Coordinate,
  piece: Piece,
  x: Coordinate,
) -> Bool {
  -bank_width <= x <= gorge.span + bank_width
    and is_in_reach(gorge, x, piece)
    and can_drive(gorge, standing, crane_x, x)
}

pub spec fn is_nearest_stand(
  gorge: Gorge,
  standing: [Piece],
  crane_x: Coordinate,
  piece: Piece,
  x: Coordinate,
) -> Bool {
  is_stand(gorge, standing, crane_x, piece, x)
    and every other in -bank_width..=gorge.span + bank_width {
      further_by = (other - crane_x).abs() - (x - crane_x).abs()
      if is_stand(gorge, standing, crane_x, piece, other) {
        further_by > 0 or (further_by == 0 and x <= other)
      }
    }
}
