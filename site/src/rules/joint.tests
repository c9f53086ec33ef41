import ./answers { worked_answer }
import ./drawable { could_be_drawn }
import ./levels { Level }
import ./notation { read_piece, read_plan }
import ./piece { Kind }
import ./placement { grid_points }
import ./samples { creek }

fn attempt(plan: Str, joint: Point, to: Point, gorge: Gorge = creek()) -> Attempt {
  try_moving(read_plan(plan), Move { joint, to }, gorge)
}

fn moved(plan: Str) -> Attempt { :moved(read_plan(plan)) }

fn refused(piece: Str, objection: Objection) -> Attempt {
  :refused(Refusal { piece: read_piece(piece), objection })
}

test "every piece at the joint follows it in its own step, even past its other end" {
  plan = "beam 1,3 2,2; stay -1,4 2,2; deck 0,0 2,0; remove -1,4 2,2; beam 2,0 2,2"
  expect attempt(plan, Point(2, 2), Point(0, 2))
    == moved("beam 0,2 1,3; stay -1,4 0,2; deck 0,0 2,0; remove -1,4 0,2; beam 0,2 2,0")
}

test "deck that leaves the road is a beam, and a beam that comes to it is deck" {
  expect attempt("deck 0,0 2,0", Point(2, 0), Point(2, 1)) == moved("beam 0,0 2,1")
  expect attempt("beam 0,0 2,1", Point(2, 1), Point(2, 0)) == moved("deck 0,0 2,0")
  expect attempt("deck 0,0 2,0", Point(2, 0), Point(-2, 0)) == moved("beam -2,0 0,0")
  expect attempt("stay 0,0 2,1", Point(2, 1), Point(2, 0)) == moved("stay 0,0 2,0")
}

test "a piece is judged against where the others go, and not where they were" {
  decks = "deck 0,0 2,0; deck 2,0 4,0"
  expect attempt(decks, Point(2, 0), Point(3, 0)) == moved("deck 0,0 3,0; deck 3,0 4,0")
  expect attempt("beam 0,0 1,2; beam 1,1 1,2", Point(1, 2), Point(2, 2))
    == refused("beam 0,0 1,2", :misses_joint)
}

test "a move that would leave a piece that can't be drawn is refused" {
  plan = "deck 0,0 2,0; beam 0,0 1,2; beam 1,2 2,0"
  expect attempt(plan, Point(1, 2), Point(-1, 2)) == refused("beam 1,2 2,0", :too_long)
  expect attempt(plan, Point(1, 2), Point(1, 0)) == refused("beam 0,0 1,2", :misses_joint)
  expect attempt("beam -1,1 1,1", Point(1, 1), Point(0, -1)) == refused("beam -1,1 1,1", :in_rock)
  expect attempt("beam 0,2 1,2", Point(1, 2), Point(-1, 4)) == refused("beam 0,2 1,2", :on_ring)
  expect attempt("stay 0,2 1,2", Point(1, 2), Point(-1, 4)) == moved("stay -1,4 0,2")
  expect attempt("deck 0,0 2,0", Point(2, 0), Point(2, -1), gorge: Level.ferry_cut.gorge())
    == refused("deck 0,0 2,0", :in_lane)
}

test "joining two joints never drops a piece, or makes one of two" {
  expect attempt("beam 0,0 1,2", Point(1, 2), Point(0, 0)) == refused("beam 0,0 1,2", :no_length)
  for twin in ["beam 0,0 2,2", "stay 0,0 2,2"] {
    expect attempt("beam 0,0 1,2; {twin}", Point(1, 2), Point(2, 2))
      == refused("beam 0,0 1,2", :taken)
  }
}

test "a move from where no piece ends, or to the same place, leaves the plan as it was" {
  expect attempt("deck 0,0 2,0", Point(1, 0), Point(1, 1)) == moved("deck 0,0 2,0")
  expect attempt("deck 0,0 2,0", Point(2, 0), Point(2, 0)) == moved("deck 0,0 2,0")
}

// The old way to move a joint: each step is written out again, on a blank sheet.
fn redrawn(plan: Plan, move: Move, gorge: Gorge) -> Plan? {
  var entries = List<Text>()
  for step in plan.steps {
    ends = [step.piece.from, step.piece.to]
      .map(end => if end == move.joint { move.to } else { end })
      .sorted_by(end => (end.x, end.y))
    if ends[0] == ends[1] { return none }
    is_on_road = ends.all(end => end.y == 0 and 0 <= end.x <= gorge.span)
    kind = if step.piece.is_stay() { Kind.stay } else if is_on_road { Kind.deck } else { Kind.beam }
    word = if step.job == :remove { "remove" } else { kind.name }
    entry = "{word} {ends[0].x},{ends[0].y} {ends[1].x},{ends[1].y}"
    if entries.has(entry) { return none }
    entries.push(entry)
  }

  again = read_plan(entries.join(";"))
  if could_be_drawn(again, gorge) { again } else { none }
}

test "moving any joint of an answer to a dot nearby is the same as drawing the plan again" {
  set_time_limit(120s)
  level = each(Level.all)
  (plan, gorge) = (worked_answer(level), level.gorge())
  var made = 0
  for joint in Set.of(plan.pieces().flat_map(piece => [piece.from, piece.to])) {
    for to in grid_points(gorge) {
      if (to.x - joint.x).abs() > 2 or (to.y - joint.y).abs() > 2 { continue }
      move = Move { joint, to }
      match try_moving(plan, move, gorge) {
        :moved(after) => {
          expect redrawn(plan, move, gorge) == after
          made += 1
        }
        :refused(_) => expect redrawn(plan, move, gorge) is none
      }
    }
  }

  expect made > 40
}
