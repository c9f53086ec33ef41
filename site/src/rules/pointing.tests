import ./levels { Level }
import ./samples { creek, pieces }

test "every anchor and ring can be drawn to" {
  for level in Level.all {
    gorge = level.gorge()
    for point in gorge.anchors + gorge.rings {
      expect nearest_point(gorge, Vector.at(point)) == point
    }
  }
}

fn snapped(x: F64, y: F64) -> Point { nearest_point(Level.the_stack.gorge(), Vector { x, y }) }

// The grid goes as high and as low as a 9 m crane reaches, and stays out of the rock.
test snapped {
  3.0, 9.0   => Point(3, 4)
  3.0, -9.0  => Point(3, -4)
  -9.0, 1.0  => Point(-5, 1)
  30.0, 1.0  => Point(21, 1)
  -3.0, -1.0 => Point(-3, 0)
  17.0, -3.0 => Point(16, -3)
  8.1, -4.0  => Point(9, -4)
  8.0, -2.0  => Point(8, -2)
}

test "the keys stop at the edge of the grid" {
  edge = Vector { x: 3.0, y: -3.0 }
  expect next_point(creek(), edge, Vector { y: -1.0 }) == edge
}

test "the nearest piece is picked, and none from beyond its end" {
  drawn = pieces("deck 0,0 3,0; beam 0,0 3,1")
  expect nearest_piece(drawn, Vector { x: 1.5, y: 0.2 }) == drawn[0]
  expect nearest_piece(drawn, Vector { x: 1.5, y: 0.3 }) == drawn[1]
  expect nearest_piece(drawn, Vector { x: 3.4 }) == drawn[0]
  expect nearest_piece(drawn, Vector { x: 3.5 }) is none
}

test "an outline is picked only where no standing piece covers it" {
  [beam, stay] = pieces("beam 0,0 4,0; stay 0,0 3,0") else panic("there are two")
  standing = [Rod { piece: beam, from: Vector {}, to: Vector { x: 4.0, y: -0.4 } }]
  expect piece_seen_at(standing, [stay], Vector { x: 0.5 }) == beam
  expect piece_seen_at(standing, [stay], Vector { x: 3.0 }) == stay
  expect piece_seen_at(standing, [stay], Vector { x: 3.0, y: -0.3 }) == beam
  expect piece_seen_at(standing, [], Vector { x: 4.0, y: 0.1 }) is none
}

type Near = Int where 0 <= it <= 4

// On so small a grid, pieces often cross, share a middle or lie along each other.
fn tangle(ends: [(Near, Near, Near, Near)]) -> List<Piece> {
  var drawn = List<Piece>()
  for (a, b, c, d) in ends {
    piece = Piece.between(:stay, Point(a, b), Point(c, d)) else continue
    if not drawn.has(piece) { drawn.push(piece) }
  }

  drawn
}

test "pointing at any piece's number picks that piece" (ends: List<(Near, Near, Near, Near)>) {
  drawn = tangle(ends)
  for piece in drawn {
    expect nearest_piece(drawn, tag_position(piece, drawn)) == piece
  }
}

test "either side key goes through every number in turn" (ends: List<(Near, Near, Near, Near)>) {
  drawn = tangle(ends)
  tags = drawn.map(piece => tag_position(piece, drawn))
  for side in [-1.0, 1.0] {
    var at = Vector { x: -9.0 * side }, visited = List<Vector>()
    for _ in tags {
      at = next_tag(tags, at, Vector { x: side }) else panic("there's a tag")
      visited.push(at)
    }

    expect tags.all(tag => visited.has(tag))
  }
}
