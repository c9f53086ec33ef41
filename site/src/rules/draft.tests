import ./piece { Kind, Point }
import ./plan { removal }

type Choice = Int where 0 <= it < 6

type Edit =
  | add(Choice)
  | erase(Choice)
  | number(Choice)
  | place_line(Choice)
  | reorder(Choice, Choice)

// A stay costs $60 a square, and a beam $200.
fn piece_for(choice: Choice) -> Piece {
  Piece {
    kind: if choice < 3 { Kind.stay } else { Kind.beam },
    from: Point(-1, 1),
    to: Point(choice, 1),
  }
}

test "after any edits, the cost is that of each piece that's left, taken once" (edits: List<Edit>) {
  var draft = Draft(Plan())
  var left = Set<Choice>()
  for change in edits {
    match change {
      :add(choice) => {
        draft.add(piece_for(choice))
        left.add(choice)
      }
      :erase(choice) => {
        draft.erase(piece_for(choice))
        left.swap_remove(choice)
      }
      :number(choice) => draft.number(piece_for(choice))
      :place_line(at) => draft.place_gold_line(at)
      :reorder(from, to) => if max(from, to) < draft.plan.steps.size { _ = draft.reorder(from, to) }
    }

    var cost = 0
    for choice in left {
      cost += (choice + 1) * (if choice < 3 { 60 } else { 200 })
      expect draft.plan.steps.has(removal(piece_for(choice))) == (choice < 3)
    }

    expect draft.plan.cost() == cost
  }
}
