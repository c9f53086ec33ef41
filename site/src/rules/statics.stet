// Works out the force in every piece, by the stiffness method.
import ./equations { Solution, solve }
import ./frame { Bar, Frame, Weight, crane_weights }
import ./gorge { Gorge }
import ./piece { Coordinate, Piece, Point, meters_per_square }
import ./vector { Vector }

// These are the forces, in kilograms, that would double a piece's length.
const steel_stiffness = 60_000_000.0
const stay_stiffness = 45_000_000.0

// A slack stay keeps a trace of its stiffness, so that the equations still have an answer.
const slack_share = 0.000_000_1

// A stay that has shortened by less than this, in meters, isn't being leaned on.
const least_lean = 0.001

// Anything less stiff than this, in kilograms a meter, is only rounding error.
const least_stiffness = 0.01

pub type Response =
  // Each force is in kilograms, and is positive for a pull. A stub or a slack stay has none.
  | balanced(forces: Map<Piece, F64>, shifts: Map<Point, Vector>)
  // Nothing stops this piece from turning on its pin.
  | swinging(Piece)
  // Only a push from this stay could hold the frame up.
  | leaning_on(Piece)

pub fn analyze(gorge: Gorge, standing: [Piece], crane_x: Coordinate) -> Response {
  response_to(gorge, standing, crane_weights(gorge, standing, crane_x))
}

pub fn response_to(gorge: Gorge, standing: [Piece], crane: [Weight]) -> Response {
  claim no_stay_pushes(result) and names_only(result, standing)

  frame = Frame(gorge, standing)
  for piece in frame.stubs {
    if crane.any(weight => piece.ends_at(weight.on) and frame.tips.has(weight.on)) {
      return :swinging(piece)
    }
  }

  settle(frame, frame.loads(crane + standing.flat_map(piece => frame.weights_of(piece))))
}

// A push of under a kilogram counts as none.
spec fn no_stay_pushes(response: Response) -> Bool {
  :balanced(forces, _) = response else return true
  every piece, force in forces { not (piece.kind == :stay and force < -1.0) }
}

// No other piece carries a load, or gets the blame.
spec fn names_only(response: Response, pieces: [Piece]) -> Bool {
  match response {
    :balanced(forces, _) => every piece, _ in forces { pieces.has(piece) }
    :swinging(piece) | :leaning_on(piece) => pieces.has(piece)
  }
}

// Which stays are slack isn't known in advance. So this starts with none, and corrects the first
// wrong guess until there are no more. That's Murty's method, which can't go round in circles.
fn settle(frame: Frame, loads: [F64]) -> Response {
  claim no_stay_pushes(result) and names_only(result, frame.bars.map(bar => bar.piece))

  var slack = Set<Piece>()
  loop {
    movement = match movement_under(frame, loads, slack, slack_share) {
      :free(swing) => return :swinging(first_to_move(frame, swing))
      :settled(found) => found
    }

    wrong = frame.bars.first_where(bar => is_guessed_wrong(bar, movement, slack)) else {
      if leaned_on(frame, loads, movement, slack) is some(stay) { return :leaning_on(stay.piece) }
      return balance(frame, movement, slack)
    }

    if slack.has(wrong.piece) { slack.swap_remove(wrong.piece) } else { slack.add(wrong.piece) }
  }
}

// A stay with less than a kilogram on it could be called either, so it's left as it is.
fn is_guessed_wrong(bar: Bar, movement: [F64], slack: Set<Piece>) -> Bool {
  if not bar.piece.is_stay() { return false }
  force_if_taut = bar.stretch(movement) * stiffness(bar.piece)
  if slack.has(bar.piece) { force_if_taut > 1.0 } else { force_if_taut < -1.0 }
}

fn stiffness(piece: Piece) -> F64 {
  (if piece.is_stay() { stay_stiffness } else { steel_stiffness }) / piece.meters()
}

fn movement_under(frame: Frame, loads: [F64], slack: Set<Piece>, share: F64) -> Solution {
  var rows = List.filled(loads.size, List.filled(loads.size, 0.0))
  for bar in frame.bars {
    spring = stiffness(bar.piece) * (if slack.has(bar.piece) { share } else { 1.0 })
    for a in bar.terms {
      for b in bar.terms { rows[a.unknown][b.unknown] += spring * a.share * b.share }
    }
  }

  solve(rows, loads, if slack.size == 0 { least_stiffness } else { 0.0 })
}

// The earliest piece that moves is the one at the hinge, since the rest were built out from it.
fn first_to_move(frame: Frame, swing: [F64]) -> Piece {
  for bar in frame.bars {
    if bar.terms.any(term => swing[term.unknown].abs() > 0.000_1) { return bar.piece }
  }

  panic("every piece is attached to the ground by some bar")
}

// A stay that only hangs shortens by the same amount, whatever its trace of stiffness. If a firmer
// trace holds it much longer, that trace is what's holding the frame up.
fn leaned_on(frame: Frame, loads: [F64], movement: [F64], slack: Set<Piece>) -> Bar? {
  shortened = frame.bars.filter(bar => slack.has(bar.piece) and bar.stretch(movement) < -least_lean)
  if shortened.is_empty() { return none }

  :settled(firmer) = movement_under(frame, loads, slack, 10.0 * slack_share)
    else panic("firmer stays can't loosen a frame")

  pushed = shortened.filter(bar => bar.stretch(firmer) > bar.stretch(movement) / 2.0)
  pushed.min_by(bar => bar.stretch(movement))
}

fn balance(frame: Frame, movement: [F64], slack: Set<Piece>) -> Response {
  proved require every bar in frame.bars { not is_guessed_wrong(bar, movement, slack) }
  claim no_stay_pushes(result) and names_only(result, frame.bars.map(bar => bar.piece))

  var forces = Map<Piece, F64>()
  for bar in frame.bars {
    if not slack.has(bar.piece) {
      forces[bar.piece] = bar.stretch(movement) * stiffness(bar.piece)
    }
  }

  :balanced(forces, shifts_of(frame, movement))
}

// How far each point has moved, in squares. A stub's tip goes along with its root.
fn shifts_of(frame: Frame, movement: [F64]) -> Map<Point, Vector> {
  var shifts = Map<Point, Vector>()
  for point, joint in frame.joints {
    meters = Vector { x: movement[2 * joint], y: movement[2 * joint + 1] }
    shifts[point] = meters / F64(meters_per_square)
  }

  for stub in frame.stubs {
    (root, tip) = if frame.tips.has(stub.to) { (stub.from, stub.to) } else { (stub.to, stub.from) }
    shifts[tip] = shifts.get(root) else Vector {}
  }

  shifts
}
