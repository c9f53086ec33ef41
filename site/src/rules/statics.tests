// The expected forces were worked out by hand, joint by joint. A 4 m deck weighs 1,200 kg, a 4 m
// beam 600 kg, and a diagonal 848.5 kg.
import random
import ./notation { read_piece }
import ./piece { Kind }
import ./samples { creek, pieces }

const bracket = "deck 0,0 2,0; beam 0,-2 2,0"

fn response(text: Str, crane_x: Coordinate) -> Response { analyze(creek(), pieces(text), crane_x) }

fn forces(text: Str, crane_x: Coordinate) -> List<Int> {
  :balanced(found, _) = response(text, crane_x) else return []
  pieces(text).map(piece => (found.get(piece) else 0.0).round().to_int_clamped())
}

test "a bracket carries more of the crane as it crawls out" {
  // With W on the tip, the deck pulls with W and the strut pushes with W times root 2.
  expect forces(bracket, -1) == [1024, -1449]
  expect forces(bracket, 0) == [1024, -1449]
  expect forces(bracket, 1) == [6024, -8520]
  expect forces(bracket, 2) == [11024, -15591]
}

test "a bracket sags by what virtual work says" {
  :balanced(_, shifts) = response(bracket, 2) else panic("it should stand")
  meters = 11_024.26 * (4.0 + 2.0 * 5.656_85) / steel_stiffness
  expect (shifts[Point(2, 0)].y * 2.0).is_near(-meters, 0.000_001)
}

test "a stub holds up itself, but not the crane or another piece" {
  with_stub = "{bracket}; deck 2,0 4,0"
  expect forces(with_stub, 2) == [12224, -17288, 0]
  expect response(with_stub, 3) == :swinging(read_piece("deck 2,0 4,0"))
  expect response("{with_stub}; beam 4,0 4,2", 0) == :swinging(read_piece("deck 2,0 4,0"))
}

test "a square folds, even with its weight balanced, until it has a diagonal" {
  square = "{bracket}; beam 0,0 0,2; beam 2,0 2,2; beam 0,2 2,2"
  expect response(square, 0) == :swinging(read_piece("beam 0,0 0,2"))
  expect forces("{square}; beam 0,0 2,2", 0) == [2349, -3321, -600, -1024, 0, 0]
}

test "a rigid frame on a single pin swings from that pin" {
  triangle = "deck 0,0 2,0; beam 0,0 1,2; beam 1,2 2,0"
  expect response(triangle, 0) == :swinging(read_piece("deck 0,0 2,0"))
}

test "a stay holds up a deck" {
  // The stay is the long side of a 3-4-5 triangle, and the tip weighs 10,600 kg.
  expect forces("deck 0,0 2,0; stay -1,4 2,0", 2) == [-7950, 13250]
}

test "a stay and a strut share a load by their stiffness" {
  expect forces("{bracket}; stay -1,4 2,0", 2) == [3066, -9160, 5684]
}

test "a stay never pushes" {
  expect response("deck 0,0 2,0; stay 0,-2 2,0", 0) == :leaning_on(read_piece("stay 0,-2 2,0"))
  expect forces("deck 0,0 2,0; stay 0,-2 2,0; stay -1,4 2,0", 2) == [-7950, 0, 13250]
}

test "an upright mast stands between stays that its own weight has slackened" {
  expect forces("beam 0,0 0,2; stay 0,2 6,0; stay 0,2 6,-2", 0) == [-300, 0, 0]
}

// Hangs each new joint from two or three earlier ones, by a mix of beams and stays.
fn random_frame(seed: u16) -> List<Piece> {
  var rng = random.new(seed)
  var joints = creek().anchors + [Point(2, 0)]
  var standing = pieces(bracket)
  for _ in 0..=rng.below(12) {
    joint = Point(rng.below(7), rng.below(7) - 3)
    for nth in 0..2 + rng.below(3) {
      kind = if nth > 0 and rng.below(3) == 0 { Kind.stay } else { Kind.beam }
      piece = Piece.between(kind, joint, joints[rng.below(joints.size)]) else continue
      if not standing.has(piece) { standing.push(piece) }
    }

    joints.push(joint)
  }

  standing
}

// What's left over when the weights and forces on a joint are added up, from first principles.
fn imbalance(joint: Point, standing: [Piece], found: Map<Piece, F64>) -> F64 {
  var total = Vector { y: if joint == Point(2, 0) { -10_000.0 } else { 0.0 } }
  for piece in standing.filter(piece => piece.ends_at(joint)) {
    other = if piece.from == joint { piece.to } else { piece.from }
    along = Vector.at(other) - Vector.at(joint)
    total = total + along * ((found.get(piece) else 0.0) / along.length())
    is_stub = not creek().holds(other) and standing.count(each => each.ends_at(other)) == 1
    total.y -= piece.kilograms() / (if is_stub { 1.0 } else { 2.0 })
  }

  total.length()
}

test "in any frame that stands, every joint is in balance and no stay pushes" {
  var standing_frames = 0
  for seed in 0..2000 {
    standing = random_frame(u16(seed))
    :balanced(found, _) = analyze(creek(), standing, 2) else continue
    standing_frames += 1
    for joint, _ in Frame(creek(), standing).joints {
      expect imbalance(joint, standing, found) < 20.0
    }

    expect found.all((piece, force) => not piece.is_stay() or force >= -1.0)
  }

  expect standing_frames > 500
}
