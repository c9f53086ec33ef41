// Whether a step that snags has to be redrawn, or only has to wait for other work.
import ./crane { reaches }
import ./gorge { Gorge, bank_width }
import ./piece { Piece, Point }
import ./plan { Plan }
import ./schedule { Snag }
import ./span_test { joined_points, touches }

// Why no numbering could get a step done, even over a whole deck.
pub type Flaw =
  | beyond_reach
  // It's joined to the anchors only by way of steel that's beyond reach, such as this.
  | behind(Piece)
  | unjoined
  // A stay has an end where no steel ends.
  | untied
  // A stay is tied to this steel, which is joined to no anchor.
  | tied_to_unjoined(Piece)

pub fn flaw_in(gorge: Gorge, plan: Plan, piece: Piece, snag: Snag) -> Flaw? {
  if not is_ever_in_reach(gorge, piece) { return :beyond_reach }

  // A step that's waiting for more deck may get its hold from that deck too.
  steel = plan.steel()
  roots = gorge.anchors + gorge.rings + if snag == :out_of_reach { road_joints(gorge, steel) } else { [] }
  held = joined_points(roots, steel.filter(each => is_ever_in_reach(gorge, each)))
  loose_ends = [piece.from, piece.to].filter(end => not held.has(end))
  loose_end = try loose_ends.first()
  if loose_ends.any(end => not steel.any(each => each.ends_at(end))) { return :untied }

  island = joined_points([loose_end], steel.filter(each => not touches(each, held)))
  if steel.first_where(each => touches(each, held) and touches(each, island)) is some(link) {
    return :behind(link)
  }

  if not piece.is_stay() { return :unjoined }
  steel.first_where(each => each.ends_at(loose_end)).map(it => Flaw.tied_to_unjoined(it))
}

fn is_ever_in_reach(gorge: Gorge, piece: Piece) -> Bool {
  for x in -bank_width..=gorge.span + bank_width {
    if reaches(gorge, x, piece) { return true }
  }

  false
}

// The points of the road where a deck ends, or could.
fn road_joints(gorge: Gorge, steel: [Piece]) -> List<Point> {
  points = List.filled_by(gorge.span + 1, x => Point(x, 0))
  points.filter(point => not steel.any(piece => piece.passes_through(point)))
}
