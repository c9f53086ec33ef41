// The standing pieces as an engineer would model them: bars between pins, with weights on the pins.
import ./gorge { Gorge }
import ./piece { Coordinate, Piece, Point }
import ./vector { Vector }

// Joint n has two unknowns: 2n is how far it moves across, and 2n + 1 how far up.
pub data Frame { joints: Map<Point, Int>, bars: List<Bar>, stubs: List<Piece>, tips: Set<Point> }

// A bar lengthens by the sum of each term's unknown times its share.
pub data Bar { piece: Piece, terms: List<Term> }
pub data Term { unknown: Int, share: F64 }

// A piece that sticks out with nothing on its tip is a stub. Its pin is tight enough to hold up the
// stub itself, or no triangle could ever be closed, so it counts as a weight and not as a bar.
pub fn Frame.new(gorge: Gorge, standing: [Piece]) -> Frame {
  // The model has every piece that's standing, and no other.
  claim result.stubs == standing.filter(piece => result.is_stub(piece))
  claim result.bars.map(bar => bar.piece) == standing.filter(piece => not result.is_stub(piece))

  var frame = Frame { joints: Map(), bars: [], stubs: [], tips: Set() }
  for point, count in pieces_at_each_end(standing) {
    if gorge.holds(point) { continue }
    if count == 1 { frame.tips.add(point) } else { frame.joints[point] = frame.joints.size }
  }

  for piece in standing {
    if frame.is_stub(piece) {
      frame.stubs.push(piece)
    } else {
      frame.bars.push(frame.bar_for(piece))
    }
  }

  frame
}

fn pieces_at_each_end(standing: [Piece]) -> Map<Point, Int> {
  var counts = Map<Point, Int>()
  for piece in standing {
    for end in [piece.from, piece.to] { counts.get_or_insert(end, 0) += 1 }
  }

  counts
}

fn Frame.is_stub(self, piece: Piece) -> Bool { @tips.has(piece.from) or @tips.has(piece.to) }

fn Frame.bar_for(self, piece: Piece) -> Bar {
  along = Vector.at(piece.to) - Vector.at(piece.from)
  direction = along / along.length()
  var terms = List<Term>()
  for (end, sign) in [(piece.from, -1.0), (piece.to, 1.0)] {
    joint = @joints.get(end) else continue
    terms.push(Term { unknown: 2 * joint, share: sign * direction.x })
    terms.push(Term { unknown: 2 * joint + 1, share: sign * direction.y })
  }

  Bar { piece, terms }
}

pub fn Bar.stretch(self, movement: [F64]) -> F64 {
  @terms.sum(term => term.share * movement[term.unknown])
}

pub data Weight { on: Point, kilograms: F64 }

// Half of a piece rests on each of its ends, but all of a stub rests on its root.
pub fn Frame.weights_of(self, piece: Piece) -> List<Weight> {
  ends = [piece.from, piece.to].filter(end => not @tips.has(end))
  ends.map(end => Weight { on: end, kilograms: piece.kilograms() / F64(ends.size) })
}

pub fn deck_under(standing: [Piece], crane_x: Coordinate) -> Piece? {
  standing.first_where(piece => piece.kind == :deck and piece.from.x <= crane_x <= piece.to.x)
}

// The crane's weight is shared by the ends of the deck that it's on, as on a lever.
pub fn crane_weights(gorge: Gorge, standing: [Piece], crane_x: Coordinate) -> List<Weight> {
  deck = deck_under(standing, crane_x) else return []
  per_square = F64(gorge.crane.tonnes) * 1000.0 / F64(deck.across())
  [
    Weight { on: deck.from, kilograms: per_square * F64(deck.to.x - crane_x) },
    Weight { on: deck.to, kilograms: per_square * F64(crane_x - deck.from.x) },
  ].filter(weight => weight.kilograms > 0.0)
}

// The load on each unknown. The ground takes any weight that rests on it.
pub fn Frame.loads(self, weights: [Weight]) -> List<F64> {
  var loads = List.filled(2 * @joints.size, 0.0)
  for weight in weights {
    if @joints.get(weight.on) is some(joint) { loads[2 * joint + 1] -= weight.kilograms }
  }

  loads
}
