import ./gorge { Zone }
import ./notation { read_piece }
import ./samples { creek, pieces }

fn objection(text: Str, gorge: Gorge = creek()) -> Objection? {
  objection_to(read_piece(text), gorge, pieces("deck 0,0 2,0; stay -1,4 3,0"))
}

test "steel is deck only along the road, between the banks" {
  expect steel_between(creek(), Point(6, 0), Point(4, 0))?.kind == :deck
  expect steel_between(creek(), Point(0, 1), Point(2, 1))?.kind == :beam
  expect steel_between(creek(), Point(-2, 0), Point(0, 0))?.kind == :beam
}

test "a beam is at most 7 m long, and a stay 30 m" {
  expect objection("beam 0,0 3,1") is none
  expect objection("beam 0,0 3,2") == :too_long
  expect objection("stay -1,4 14,4") is none
  expect objection("stay -1,4 14,3") == :too_long
}

test "a piece may touch rock, but not go through it" {
  expect objection("beam -1,1 1,-1") == :misses_joint
  expect objection("stay -1,1 1,-1") is none
  expect objection("stay -2,1 1,-1") == :in_rock
  expect objection("beam 5,-1 7,-1") == :in_rock
  expect objection("beam 6,0 6,-2") is none
}

test "a pier and a shipping lane are kept clear" {
  zone = Zone { left: 2, right: 4, bottom: -8, top: -1 }
  expect objection("beam 3,0 3,-2", gorge: Gorge { ..creek(), pier: zone }) == :in_rock
  expect objection("beam 3,0 3,-1", gorge: Gorge { ..creek(), pier: zone }) is none
  expect objection("beam 2,0 4,-2", gorge: Gorge { ..creek(), shipping_lane: zone }) == :in_lane
}

test "beams may cross, but not overlap or end on each other's middles" {
  expect objection("beam 1,-1 1,1") is none
  expect objection("deck 0,0 2,0") == :taken
  expect objection("stay 0,0 2,0") == :taken
  expect objection("deck 1,0 3,0") == :misses_joint
  expect objection("beam 1,0 1,2") == :misses_joint
  expect objection("beam 2,-1 2,1") == :misses_joint
  expect objection("beam 2,0 2,1") is none
}

test "only a stay is tied to a ring" {
  expect objection("beam -1,4 0,2") == :on_ring
  expect objection("stay -1,4 0,2") is none
}

// Walks along the piece in steps that are too small to miss a corner.
fn has_a_point_inside(piece: Piece, zone: Zone) -> Bool {
  for step in 0..=100 {
    x = piece.from.x * (100 - step) + piece.to.x * step
    y = piece.from.y * (100 - step) + piece.to.y * step
    if zone.left * 100 < x < zone.right * 100 and zone.bottom * 100 < y < zone.top * 100 {
      return true
    }
  }

  false
}

test "of all the pieces around a zone, just those with a point inside it are kept out" {
  zone = Zone { left: 2, right: 4, bottom: 1, top: 4 }
  gorge = Gorge { ..creek(), shipping_lane: zone }
  points = List.filled_by(49, n => Point(n % 7, n / 7))
  for a in points {
    for b in points {
      stay = Piece.between(:stay, a, b) else continue
      expected: Objection? = if has_a_point_inside(stay, zone) { :in_lane } else { none }
      expect objection_to(stay, gorge, []) == expected
    }
  }
}

// The crane's weight goes on the first deck that's found under it, so there must be only one.
test "two decks can be drawn together unless they share some road" {
  var decks = List<Piece>()
  for from in 0..6 {
    for to in from + 1..=min(from + 3, 6) { decks.push(read_piece("deck {from},0 {to},0")) }
  }

  for first in decks {
    for second in decks {
      are_apart = first.to.x <= second.from.x or second.to.x <= first.from.x
      expect (objection_to(second, creek(), [first]) is none) == are_apart
    }
  }
}
