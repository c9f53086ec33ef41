fn piece(kind: Kind, x: Coordinate, y: Coordinate) -> Piece {
  Piece.between(kind, Point(0, 0), Point(x, y)) else panic("a piece needs two ends")
}

test "a piece is priced and weighed by its length" {
  expect piece(:deck, 2, 0).price() == 600
  expect piece(:deck, 2, 0).kilograms() == 1200.0
  expect piece(:beam, 2, 2).price() == 570
  expect piece(:stay, -3, 4).price() == 300
}

test "a piece is the same from either end" (kind: Kind, a: Point, b: Point) {
  expect Piece.between(kind, a, b) == Piece.between(kind, b, a)
}

test "a piece passes through only the points between its ends" {
  expect piece(:beam, 2, -2).passes_through(Point(1, -1))
  expect piece(:beam, 0, 3).passes_through(Point(0, 2))
  for point in [Point(0, 0), Point(2, -2), Point(3, -3), Point(1, 0)] {
    expect not piece(:beam, 2, -2).passes_through(point)
  }
}

test "a distance is within a limit that it meets exactly" {
  expect is_within(3, -4, 10)
  expect not is_within(3, -4, 9)
}

test "every piece that can be drawn is priced to the nearest tenth of a meter" {
  for x in 1..=15 {
    for y in -15..=15 {
      // A square is 20 tenths. Doubling both sides keeps the halfway mark in whole numbers.
      var tenths = 0
      while (2 * tenths + 1).pow(2) < 40 * 40 * (x * x + y * y) { tenths += 1 }
      for (kind, dollars_a_tenth) in [(Kind.deck, 15), (Kind.beam, 10), (Kind.stay, 3)] {
        expect piece(kind, x, y).price() == tenths * dollars_a_tenth
        expect piece(kind, y, x).price() == tenths * dollars_a_tenth
      }
    }
  }
}
