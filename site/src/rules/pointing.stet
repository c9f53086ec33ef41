// What the player means by pointing at a place.
import ./gorge { Gorge }
import ./piece { Piece, Point }
import ./placement { grid_points }
import ./rod { Rod }
import ./vector { Vector, middle_of }

// How many squares away from a piece the pointer can be, and still pick it.
const pick_distance = 0.45

// The thickest piece is drawn about this many squares to each side of its line.
const half_thickness = 0.1

const rounding_error = 0.000_001

pub fn nearest_point(gorge: Gorge, at: Vector) -> Point {
  nearest = grid_points(gorge).min_by(point => (Vector.at(point) - at).length())
  nearest else panic("the road is always on the grid")
}

// The nearest point that lies in a given direction. At the grid's edge, it's the one that we're at.
pub fn next_point(gorge: Gorge, from: Vector, direction: Vector) -> Vector {
  here = Vector.at(nearest_point(gorge, from))
  offsets = grid_points(gorge).map(point => Vector.at(point) - here)
  ahead = offsets.filter(offset => offset.dot(direction) > 0.0)
  here + (ahead.min_by(offset => offset.length()) else Vector {})
}

// Where a piece's number is shown. If two pieces have the same middle, each tag moves aside so that
// both can be read.
pub fn tag_position(piece: Piece, pieces: [Piece]) -> Vector {
  is_crossed = pieces.any(other => other != piece and middle_of(other) == middle_of(piece))
  Vector.at(piece.from).toward(Vector.at(piece.to), if is_crossed { 0.27 } else { 0.5 })
}

// The next number in a direction, or the nearest if there's none that way. Left and right go
// through them column by column, so that they skip none.
pub fn next_tag(tags: [Vector], from: Vector, direction: Vector) -> Vector? {
  ahead = if direction.x == 0.0 {
    tags.filter(tag => (tag - from).dot(direction) > 0.0).min_by(tag => (tag - from).length())
  } else {
    later = tags.filter(tag => column_order(tag, direction) > column_order(from, direction))
    later.min_by(tag => column_order(tag, direction))
  }

  ahead else tags.min_by(tag => (tag - from).length())
}

fn column_order(at: Vector, direction: Vector) -> (F64, F64) {
  (at.x * direction.x, at.y * direction.x)
}

pub fn nearest_piece(pieces: [Piece], at: Vector) -> Piece? {
  nearest_of(pieces.map(piece => Rod.as_drawn(piece)), at)
}

// In a build or a test, what's standing has sagged, and covers the outlines of what's still to
// come.
pub fn piece_seen_at(standing: [Rod], outlined: [Piece], at: Vector) -> Piece? {
  if nearest_piece(outlined, at) is some(outline) {
    clearance = Rod.as_drawn(outline).distance_to(at) + half_thickness
    if standing.all(rod => rod.distance_to(at) > clearance) { return outline }
  }

  nearest_of(standing, at)
}

// Pieces that lie along each other are equally near, so the one with the nearest number is picked.
fn nearest_of(rods: [Rod], at: Vector) -> Piece? {
  least = try rods.map(rod => rod.distance_to(at)).min()
  if least > pick_distance { return none }
  pieces = rods.map(rod => rod.piece)
  nearest = rods.filter(rod => rod.distance_to(at) < least + rounding_error)
  nearest.min_by(rod => (tag_position(rod.piece, pieces) - at).length())?.piece
}
