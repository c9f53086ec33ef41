import random
import ../rules/answers { starting_plan, worked_answer }
import ../rules/draft { Draft }
import ../rules/piece { Piece }
import ../rules/placement { objection_to, steel_between }
import ../rules/pointing { nearest_point }
import ../rules/vector { Vector }

fn expect_read_back(level: Level, plan: Plan) {
  var set_aside = List<SetAside>()
  expect sound_plans([json.encode_raw((level, plan))], edit set_aside).get(level) == plan
  expect set_aside.is_empty()
}

test "the plans that come with the game aren't set aside" {
  level = each(Level.all)
  expect_read_back(level, each(starting_plan(level), worked_answer(level)))
}

// Strokes begin anywhere in the picture or just beyond it, and steps are reordered and erased.
test "no plan that a player can make is set aside" (level: Level, seed: u32) {
  gorge = level.gorge()
  var rng = random.new(seed), draft = Draft(worked_answer(level))
  for _ in 0..120 {
    start = Vector { x: rng.float() * F64(gorge.span + 14) - 7.0, y: rng.float() * 14.0 - 6.0 }
    end = start + Vector { x: rng.float() - 0.5, y: rng.float() - 0.5 } * 7.0
    (a, b) = (nearest_point(gorge, start), nearest_point(gorge, end))
    stroke = if rng.below(4) == 0 { Piece.between(:stay, a, b) } else { steel_between(gorge, a, b) }
    if stroke is some(piece) and objection_to(piece, gorge, draft.plan.pieces()) is none {
      draft.add(piece)
    }

    (from, to) = (rng.below(draft.plan.steps.size), rng.below(draft.plan.steps.size))
    _ = draft.reorder(from, to)
    if rng.below(8) == 0 { draft.erase(copy draft.plan.steps[to].piece) }
  }

  expect_read_back(level, draft.plan)
}
