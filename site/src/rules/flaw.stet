// Whether a step that snags has to be redrawn, or only has to wait for other work.
import ./buildable { can_do_first }
import ./crane { is_in_reach, reaches }
import ./gorge { Gorge, bank_width }
import ./joining { joined_points, touches }
import ./piece { Piece, Point }
import ./plan { Plan }
import ./schedule { SnagReason }

// Why no numbering could get a step done, even over a whole deck.
pub type Flaw =
  | beyond_reach
  // It's joined to the anchors only by way of steel that's beyond reach, such as this.
  | behind(Piece)
  | unjoined
  // A stay has an end where no steel ends.
  | untied
  // A stay is tied to this steel, which is joined to no anchor.
  | tied_to_unjoined(Piece)

pub fn flaw_in(gorge: Gorge, plan: Plan, piece: Piece, reason: SnagReason) -> Flaw? {
  if not is_ever_in_reach(gorge, piece) { return :beyond_reach }

  (steel, held) = (plan.steel(), held_points(gorge, plan, reason))
  loose_ends = [piece.from, piece.to].filter(end => not held.has(end))
  loose_end = try loose_ends.first()
  if loose_ends.any(end => not steel.any(each => each.ends_at(end))) { return :untied }

  island = joined_points([loose_end], steel.filter(each => not touches(each, held)))
  if steel.first_where(each => touches(each, held) and touches(each, island)) is some(link) {
    return :behind(link)
  }

  if not piece.is_stay() { return :unjoined }
  steel.first_where(each => each.ends_at(loose_end)).map(it => Flaw.tied_to_unjoined(it))
}

// The points that the ground holds, or that steel which the crane can reach joins to it. A step
// that's waiting for more deck may get its hold from that deck too.
fn held_points(gorge: Gorge, plan: Plan, reason: SnagReason) -> Set<Point> {
  steel = plan.steel()
  on_road = if reason == :out_of_reach { road_joints(gorge, steel) } else { [] }
  reachable = steel.filter(piece => is_ever_in_reach(gorge, piece))
  joined_points(gorge.anchors + gorge.rings + on_road, reachable)
}

fn is_ever_in_reach(gorge: Gorge, piece: Piece) -> Bool {
  claim result == has_a_stand(gorge, piece)

  for x in -bank_width..=gorge.span + bank_width {
    if reaches(gorge, x, piece) { return true }
  }

  false
}

spec fn has_a_stand(gorge: Gorge, piece: Piece) -> Bool {
  any x in -bank_width..=gorge.span + bank_width { is_in_reach(gorge, x, piece) }
}

// The points of the road where a deck ends, or could.
fn road_joints(gorge: Gorge, steel: [Piece]) -> List<Point> {
  points = List.filled_by(gorge.span + 1, x => Point(x, 0))
  points.filter(point => not steel.any(piece => piece.passes_through(point)))
}

// A piece is told to be redrawn only if work would stop short of it, however its plan was numbered.
pub proof fn no_numbering_mends_a_flaw(
  gorge: Gorge,
  plan: Plan,
  renumbered: Plan,
  done: Size,
  piece: Piece,
  reason: SnagReason,
) {
  require flaw_in(gorge, plan, piece, reason) returns _
    and flaw_in(gorge, plan, piece, reason) is not none
  require every each: Piece { renumbered.has(each) == plan.has(each) }
  require can_do_first(gorge, renumbered, done)
  claim every step in renumbered.steps[..done] { step.piece != piece }

  if held_points(gorge, plan, reason) returns held {
    fitted_pieces_are_held(gorge, renumbered, held, done)
  }
}

// Each piece is fitted to the ground, or to steel that was fitted before it.
proof fn fitted_pieces_are_held(gorge: Gorge, plan: Plan, held: Set<Point>, done: Size) {
  require every point: Point {
    if gorge.holds(point) { held.has(point) }
  }

  require every piece in plan.steel() {
    if has_a_stand(gorge, piece) { held.has(piece.from) == held.has(piece.to) }
  }

  require can_do_first(gorge, plan, done)
  claim every step in plan.steps[..done] { held.has(step.piece.from) and held.has(step.piece.to) }

  if done > 0 { fitted_pieces_are_held(gorge, plan, held, done - 1) }
}
