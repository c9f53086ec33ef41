// A gorge and some bridges that the tests share.
import random
import ./gorge { Crane, Gorge }
import ./levels { Level }
import ./notation { read_plan }
import ./piece { Piece, Point }
import ./placement { objection_to, steel_between }
import ./plan { Plan }
import ./span_test { test_span }
import ./trial { Trial }

// This crosses the creek, and uses a stay on the way.
pub const stayed_bridge = """
  deck 0,0 2,0; beam 0,-2 2,0; deck 2,0 4,0; stay -1,4 4,0
  beam 4,0 6,-2; remove -1,4 4,0; deck 4,0 6,0
  """

// At Ferry Cut, one crawl takes both the stay and the first deck past their limits.
pub const overworked_stay = """
  deck 0,0 2,0; beam 0,0 2,1; stay -1,5 2,0; beam 2,0 2,1
  deck 2,0 4,0; beam 2,1 4,1; beam 2,0 4,1; beam 4,0 4,1
  beam 4,1 6,2; deck 4,0 6,0; deck 6,0 9,0
  """

// At Long Water, every step of this holds, but the finished span can't bear the crane.
pub const frail_span = """
  deck 0,0 2,0; beam 0,-2 2,0; deck 2,0 5,0; stay -1,7 5,0
  deck 5,0 8,0; stay -1,7 8,0; deck 8,0 11,0; beam 2,-1 2,0
  stay 11,0 19,7; beam 5,0 8,1; beam 8,0 8,1; deck 11,0 14,0
  beam 11,0 11,1; stay 14,0 19,7; beam 16,0 18,-2; beam 2,-1 5,0
  deck 14,0 16,0; beam 16,-1 16,0; beam 0,-2 2,-1; deck 16,0 18,0
  beam 8,1 11,1; beam 8,0 11,1; remove -1,7 5,0; beam 14,0 16,-1
  remove -1,7 8,0; beam 11,1 14,0; beam 16,-1 18,-2; remove 11,0 19,7
  remove 14,0 19,7
  """

// Otter Gap's answer with its decks first, and a stay that comes too late to help.
pub const decks_first = """
  deck 0,0 2,0; deck 2,0 4,0; deck 4,0 6,0; deck 6,0 8,0
  beam 0,0 1,-2; beam 0,-2 1,-2; beam 1,-2 2,0; beam 1,-2 3,-2; beam 2,0 3,-2
  beam 3,-2 4,0; beam 3,-2 5,-2; beam 4,0 5,-2; beam 5,-2 6,0; beam 6,0 8,-2
  stay 0,0 3,-2
  """

// Across Long Water, a truss one square deep can't bear its own weight.
pub fn shallow_truss() -> Plan {
  decks = List.filled_by(9, n => "deck {2 * n},0 {2 * n + 2},0")
  zigzag = List.filled_by(18, x => "beam {x},{x % 2} {x + 1},{1 - x % 2}")
  top = List.filled_by(8, n => "beam {2 * n + 1},1 {2 * n + 3},1")
  read_plan((decks + zigzag + top).join(";"))
}

pub fn creek(tonnes: Int = 10) -> Gorge {
  Gorge {
    span: 6,
    crane: Crane { tonnes, reach_meters: 7 },
    anchors: [Point(0, 0), Point(0, -2), Point(6, 0), Point(6, -2)],
    rings: [Point(-1, 4)],
  }
}

pub fn pieces(text: Str) -> List<Piece> { read_plan(text).pieces() }

// Each earns three stars. They were found by a random search, except that Long Water's is the
// owner's.
pub fn thrifty_plan(level: Level) -> Text {
  match level {
    :mill_race => """
      beam -1,2 0,0; beam -3,0 -1,2; deck 0,0 2,0; beam 0,0 2,1
      beam -1,2 2,1; beam 2,0 2,1; beam 2,0 3,1; beam 2,1 3,1
      deck 2,0 5,0; beam 3,1 5,0; deck 5,0 8,0
      """
    :otter_gap => """
      deck 0,0 3,0; beam 0,-2 2,-1; beam 0,0 2,-1; beam 2,-1 3,0
      deck 3,0 5,0; beam 2,-1 3,-1; beam 3,-1 3,0; beam 3,-1 5,0
      deck 5,0 8,0
      """
    :the_stack => """
      beam 0,0 1,-1; beam 0,-2 1,-1; beam 1,-1 3,0; deck 0,0 3,0
      beam 6,0 7,-2; deck 3,0 6,0; deck 6,0 9,0; beam 9,-2 9,0
      beam 9,-2 11,-2; deck 9,0 10,0; beam 9,-2 10,0; deck 10,0 13,0
      beam 10,0 11,-2; beam 11,-2 13,0; deck 13,0 16,0
      """
    :ferry_cut => """
      deck 0,0 2,0; beam 0,0 2,1; stay -1,5 2,1; beam 2,0 2,1
      deck 2,0 4,0; beam 2,1 4,1; beam 2,0 4,1; beam 4,0 4,1
      beam 4,1 6,2; stay -1,5 6,2; beam 6,0 6,2; deck 4,0 6,0
      deck 6,0 9,0; beam 6,0 8,2; beam 6,2 8,2; beam 8,2 10,1
      beam 8,2 9,0; beam 9,0 10,1; deck 9,0 12,0; beam 10,1 12,0
      beam 4,1 6,0; remove -1,5 2,1; remove -1,5 6,2
      """
    :ravens_leap => """
      beam 0,0 1,2; stay -5,0 1,2; deck 0,0 2,0; beam 1,2 2,0
      beam 0,0 0,2; stay 0,2 1,2; beam 1,2 4,1; stay -5,0 0,2
      beam 2,0 4,1; deck 2,0 4,0; beam 4,0 4,1; deck 4,0 6,0
      beam 4,1 6,0; beam 8,1 10,0; beam 6,0 8,1; beam 6,2 8,1
      beam 4,1 6,2; beam 7,0 8,1; beam 6,0 6,2; remove -5,0 0,2
      deck 7,0 10,0; remove 0,2 1,2; deck 6,0 7,0; remove -5,0 1,2
      """
    :long_water => """
      beam 0,-2 1,-1; deck 0,0 2,0; beam 0,0 1,-1; beam 1,-1 2,0
      beam 2,0 3,2; deck 2,0 4,0; stay -1,7 4,0; stay 0,0 3,2
      beam 4,0 6,2; beam 3,2 6,2; deck 4,0 6,0; beam 6,2 7,2
      beam 6,0 6,2; deck 6,0 8,0; stay -1,7 8,0; beam 8,0 9,2
      deck 8,0 11,0; beam 7,2 8,0; stay -1,7 11,0; beam 9,2 11,0
      deck 11,0 14,0; beam 11,0 11,2; beam 11,0 13,2; beam 7,2 9,2
      stay 14,0 19,7; beam 9,2 11,2; beam 11,2 13,2; beam 13,2 14,0
      beam 17,-1 18,-2; beam 13,2 15,1; remove 0,0 3,2; beam 17,-1 18,0
      beam 16,0 17,-1; beam 3,2 4,0; beam 6,0 7,2; remove -1,7 11,0
      deck 16,0 18,0; beam 14,0 15,1; beam 15,1 16,0; remove -1,7 4,0
      remove 14,0 19,7; remove -1,7 8,0; deck 14,0 16,0
      """
  }
}

// A plan, or just the start of one, with some pieces added, reordered or erased.
pub fn altered(gorge: Gorge, take plan: Plan, seed: u16) -> Plan {
  var rng = random.new(seed)
  if rng.below(2) == 0 {
    for piece in plan.pieces()[rng.below(7)..] { plan.erase(piece) }
  }

  for _ in 0..=rng.below(60) {
    at = rng.below(plan.steps.size + 1)
    ends = plan.steps[..at].flat_map(step => [step.piece.from, step.piece.to])
    joints = ends + gorge.anchors + gorge.rings
    (from, to) = (joints[rng.below(joints.size)], joints[rng.below(joints.size)])
    nearby = Point(from.x + rng.below(5) - 2, from.y + rng.below(5) - 2)
    var added: Piece? = none
    match rng.below(20) {
      0 if at < plan.steps.size => plan.erase(plan.steps[at].piece)
      1 | 2 if at < plan.steps.size => _ = plan.reorder(at, max(at - 1, 0))
      3..=5 => added = steel_between(gorge, from, nearby)
      6..=11 => added = steel_between(gorge, from, to)
      else => added = Piece.between(:stay, from, to)
    }

    if added is some(piece) and objection_to(piece, gorge, plan.pieces()) is none {
      plan.add(piece, at)
    }
  }

  plan
}

// The trial of a span that can be tested.
pub fn tested(level: Level, plan: Plan) -> Trial {
  :tried(trial) = test_span(level.gorge(), plan) else panic("there should be a span to test")
  trial
}

// A plan of one stay, which is different for each length.
pub fn plan_of(length: Int) -> Plan { read_plan("stay 0,0 {length},1") }
