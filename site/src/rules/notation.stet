// A short way to write plans down, for the ones that come with the game.
import ./piece { Coordinate, Kind, Piece, Point }
import ./plan { Plan, removal }

// Reads a list such as "deck 0,0 2,0; stay -1,4 2,0; remove -1,4 2,0". A line break counts as a
// semicolon, and any stay that's still up comes down at the end.
pub fn read_plan(text: Str) -> Plan {
  var plan = Plan()
  for at, entry in text.replace("\n", ";").split(';').list() {
    piece = read_piece(entry.replace("remove", "stay"))
    if not plan.has(piece) {
      plan.add(piece, at)
    } else if plan.steps.find(removal(piece)) is some(from) {
      _ = plan.reorder(from, at)
    }
  }

  plan
}

// The text is always the game's own, so a mistake in it is a bug.
pub fn read_piece(text: Str) -> Piece { parse_piece(text) else panic("a piece is misspelled") }

fn parse_piece(text: Str) -> Piece? {
  [kind, a, b] = text.words().list() else return none
  Piece.between(try Kind.from_name(kind), try parse_point(a), try parse_point(b))
}

fn parse_point(text: Str) -> Point? {
  (x, some(y)) = text.cut(',') else return none
  Point(try Coordinate.of(try x.to_int()), try Coordinate.of(try y.to_int()))
}
