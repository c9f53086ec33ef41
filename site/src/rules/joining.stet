// Which points are joined by steel, as all of a sound bridge is to its anchors.
import ./piece { Piece, Point }

// The roots, and every point that steel joins to one.
pub fn joined_points(roots: [Point], steel: [Piece]) -> Set<Point> {
  claim is_closed(roots, steel, result)
  claim every other: Set<Point> {
    if is_closed(roots, steel, other) {
      every point in result { other.has(point) }
    }
  }

  var joints = Set.of(roots)
  loop {
    invariant every root in roots { joints.has(root) }

    next =
      steel.first_where(piece => joints.has(piece.from) != joints.has(piece.to)) else return joints
    joints.add(next.from)
    joints.add(next.to)
  }
}

// These points take in the roots, and no piece leads out of them.
pub spec fn is_closed(roots: [Point], steel: [Piece], points: Set<Point>) -> Bool {
  (every root in roots { points.has(root) })
    and every piece in steel { points.has(piece.from) == points.has(piece.to) }
}

pub fn touches(piece: Piece, points: Set<Point>) -> Bool {
  points.has(piece.from) or points.has(piece.to)
}
