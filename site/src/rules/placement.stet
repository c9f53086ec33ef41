// What may be drawn where. Whether it can be built is another matter.
import ./gorge { Gorge, bank_width }
import ./piece { Kind, Piece, Point, is_within, meters_per_square }

pub table Objection | text: Str {
  too_long          | "Too long"
  in_rock           | "There's rock in the way"
  in_lane           | "Keep the shipping lane clear"
  on_ring           | "A ring only takes stays"
  taken             | "There's a piece here already"
  misses_joint      | "Beams only join at their ends"
  no_length         | "A piece's ends can't meet"
}

// The points that can be drawn to: the rings, and every point in the open that's near enough to
// the road's level for the crane to reach.
pub fn grid_points(gorge: Gorge) -> List<Point> {
  rows = gorge.crane.reach_meters / meters_per_square
  var points = gorge.rings.filter(ring => ring.y > rows)
  for x in -bank_width..=gorge.span + bank_width {
    for y in -rows..=rows {
      is_in_pier = gorge.pier is some(pier) and pier.left < x < pier.right and y < pier.top
      if (y >= 0 or 0 <= x <= gorge.span) and not is_in_pier { points.push(Point(x, y)) }
    }
  }

  points
}

// Steel that lies along the road is deck, so the player never has to choose.
pub fn steel_between(gorge: Gorge, a: Point, b: Point) -> Piece? {
  // The crane takes any deck for road, so none may be anywhere else.
  claim (result?.kind == :deck)
    == (a != b and a.y == 0 and b.y == 0 and min(a.x, b.x) >= 0 and max(a.x, b.x) <= gorge.span)

  is_on_road = [a, b].all(point => point.y == 0 and 0 <= point.x <= gorge.span)
  Piece.between(if is_on_road { Kind.deck } else { Kind.beam }, a, b)
}

// Why a piece can't be added to those that are drawn, or none if it can.
pub fn objection_to(piece: Piece, gorge: Gorge, drawn: [Piece]) -> Objection? {
  // A piece is judged by itself, and against each other piece, so their order never matters.
  claim (result is none)
    == (suits_site(piece, gorge) and every other in drawn { not clash(piece, other) })

  if not is_within(piece.across(), piece.up(), piece.kind.longest_meters) { return :too_long }
  if gorge.rocks().any(rock => rock.is_entered_by(piece)) { return :in_rock }
  if gorge.shipping_lane is some(lane) and lane.is_entered_by(piece) { return :in_lane }
  if drawn.any(other => other.from == piece.from and other.to == piece.to) { return :taken }
  if piece.is_stay() { return none }

  if gorge.rings.any(ring => piece.ends_at(ring)) { return :on_ring }
  if gorge.anchors.any(anchor => piece.passes_through(anchor)) { return :misses_joint }
  if drawn.any(other => not other.is_stay() and (ends_on(piece, other) or ends_on(other, piece))) {
    return :misses_joint
  }

  none
}

// Two such beams would look joined, though there's no pin between them.
fn ends_on(piece: Piece, other: Piece) -> Bool {
  other.passes_through(piece.from) or other.passes_through(piece.to)
}

pub spec fn suits_site(piece: Piece, gorge: Gorge) -> Bool {
  opaque

  is_within(piece.across(), piece.up(), piece.kind.longest_meters)
    and not gorge.rocks().any(rock => rock.is_entered_by(piece))
    and not (gorge.shipping_lane is some(lane) and lane.is_entered_by(piece))
    and (piece.is_stay()
      or not (gorge.rings.any(ring => piece.ends_at(ring))
        or gorge.anchors.any(anchor => piece.passes_through(anchor))))
}

pub spec fn clash(a: Piece, b: Piece) -> Bool {
  (a.from == b.from and a.to == b.to)
    or (not a.is_stay() and not b.is_stay() and (ends_on(a, b) or ends_on(b, a)))
}
