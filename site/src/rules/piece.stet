// The pieces that a bridge is made of, and the grid that they're drawn on.
import json { Json }

pub const meters_per_square = 2

// This is far wider than any site.
pub type Coordinate = Int where -100 <= it <= 100

// A point of the grid, in squares from the near bank's edge. The road is at y = 0, and y points up.
pub data Point { x: Coordinate, y: Coordinate }
pub Point is Json

pub fn Point.new(x: Coordinate, y: Coordinate) -> Point { Point { x, y } }

fn Point.is_before(self, other: Point) -> Bool { @x < other.x or (@x == other.x and @y < other.y) }

// Whether an offset of so many squares is no longer than `meters`. There's no rounding in this.
pub fn is_within(across: Int, up: Int, meters: Int) -> Bool {
  (across * across + up * up) * meters_per_square * meters_per_square <= meters * meters
}

// A deck beam is one that the crane can drive on, and a stay is a temporary cable.
pub table Kind | label: Str | dollars_a_meter: Int | kilograms_a_meter: Int | longest_meters: Int {
  deck         | "Deck"     | 150                  | 300                    | 7
  beam         | "Beam"     | 100                  | 150                    | 7
  stay         | "Stay"     | 30                   | 0                      | 30
}

pub Kind is Json

// The ends are kept in order, so a piece is the same whichever way it was drawn.
pub data Piece { kind: Kind, from: Point, to: Point } where from.is_before(to)
pub Piece is Json

pub fn Piece.between(kind: Kind, a: Point, b: Point) -> Piece? {
  claim (result is none) == (a == b)
  claim if result is some(piece) { piece.kind == kind and piece.ends_at(a) and piece.ends_at(b) }

  if a == b { return none }
  if a.is_before(b) { Piece { kind, from: a, to: b } } else { Piece { kind, from: b, to: a } }
}

pub fn Piece.is_stay(self) -> Bool { @kind == :stay }
pub fn Piece.ends_at(self, point: Point) -> Bool { @from == point or @to == point }
pub fn Piece.across(self) -> Int { @to.x - @from.x }
pub fn Piece.up(self) -> Int { @to.y - @from.y }

pub fn Piece.meters(self) -> F64 { F64(@across()).hypot(F64(@up())) * F64(meters_per_square) }

// Whether the point lies on the piece, somewhere between its ends.
pub fn Piece.passes_through(self, point: Point) -> Bool {
  is_in_line = (point.x - @from.x) * @up() == (point.y - @from.y) * @across()
  is_in_line and @from.is_before(point) and point.is_before(@to)
}

// The price in dollars. Steel is sold by the whole tenth of a meter.
pub fn Piece.price(self) -> Int {
  claim result > 0

  tenths = (@meters() * 10.0).round().to_int_clamped(1, 10_000)
  tenths * @kind.dollars_a_meter / 10
}

pub fn Piece.kilograms(self) -> F64 { @meters() * F64(@kind.kilograms_a_meter) }

pub spec fn has_no_repeats(pieces: [Piece]) -> Bool {
  every later in 0..pieces.size {
    every earlier in 0..later { pieces[earlier] != pieces[later] }
  }
}
