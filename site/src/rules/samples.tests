// A gorge and some bridges that the tests of the rules share.
import ./gorge { Crane, Gorge }
import ./notation { read_plan }
import ./piece { Piece, Point }
import ./plan { Plan }

// This crosses the creek, and uses a stay on the way.
pub const stayed_bridge = """
  deck 0,0 2,0; beam 0,-2 2,0; deck 2,0 4,0; stay -1,4 4,0
  beam 4,0 6,-2; remove -1,4 4,0; deck 4,0 6,0
  """

// At Ferry Cut, one crawl takes both the stay and the first deck past their limits.
pub const overworked_stay = """
  deck 0,0 2,0; beam 0,0 2,1; stay -1,5 2,0; beam 2,0 2,1
  deck 2,0 4,0; beam 2,1 4,1; beam 2,0 4,1; beam 4,0 4,1
  beam 4,1 6,2; deck 4,0 6,0; deck 6,0 9,0
  """

// At Long Water, every step of this holds, but the finished span can't bear the crane.
pub const frail_span = """
  deck 0,0 2,0; beam 0,-2 2,0; deck 2,0 5,0; stay -1,7 5,0
  deck 5,0 8,0; stay -1,7 8,0; deck 8,0 11,0; beam 2,-1 2,0
  stay 11,0 19,7; beam 5,0 8,1; beam 8,0 8,1; deck 11,0 14,0
  beam 11,0 11,1; stay 14,0 19,7; beam 16,0 18,-2; beam 2,-1 5,0
  deck 14,0 16,0; beam 16,-1 16,0; beam 0,-2 2,-1; deck 16,0 18,0
  beam 8,1 11,1; beam 8,0 11,1; remove -1,7 5,0; beam 14,0 16,-1
  remove -1,7 8,0; beam 11,1 14,0; beam 16,-1 18,-2; remove 11,0 19,7
  remove 14,0 19,7
  """

// Otter Gap's answer with its decks first, and a stay that comes too late to help.
pub const decks_first = """
  deck 0,0 2,0; deck 2,0 4,0; deck 4,0 6,0; deck 6,0 8,0
  beam 0,0 1,-2; beam 0,-2 1,-2; beam 1,-2 2,0; beam 1,-2 3,-2; beam 2,0 3,-2
  beam 3,-2 4,0; beam 3,-2 5,-2; beam 4,0 5,-2; beam 5,-2 6,0; beam 6,0 8,-2
  stay 0,0 3,-2
  """

// Across Long Water, a truss one square deep can't bear its own weight.
pub fn shallow_truss() -> Plan {
  decks = List.filled_by(9, n => "deck {2 * n},0 {2 * n + 2},0")
  zigzag = List.filled_by(18, x => "beam {x},{x % 2} {x + 1},{1 - x % 2}")
  top = List.filled_by(8, n => "beam {2 * n + 1},1 {2 * n + 3},1")
  read_plan((decks + zigzag + top).join(";"))
}

pub fn creek(tonnes: Int = 10) -> Gorge {
  Gorge {
    span: 6,
    crane: Crane { tonnes, reach_meters: 7 },
    anchors: [Point(0, 0), Point(0, -2), Point(6, 0), Point(6, -2)],
    rings: [Point(-1, 4)],
  }
}

pub fn pieces(text: Str) -> List<Piece> { read_plan(text).pieces() }
