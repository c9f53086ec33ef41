import ./answers { starting_plan, worked_answer }
import ./placement { objection_to, steel_between }
import ./notation { read_plan }
import ./plan { Plan }
import ./samples { thrifty_plan }
import ./trial { try_building }

// The stars that a player would get by drawing this plan.
fn stars_won(level: Level, plan: Plan) -> Int {
  (gorge, pieces) = (level.gorge(), plan.pieces())
  for at, piece in pieces {
    expect objection_to(piece, gorge, pieces[..at]) is none
    expect piece.is_stay() or steel_between(gorge, piece.from, piece.to) == piece
  }

  if try_building(gorge, plan).outcome == :opened { level.stars_for(plan.cost()) } else { 0 }
}

test "every worked answer earns two stars" {
  for level in Level.all { expect stars_won(level, worked_answer(level)) == 2 }
}

test "three stars can be earned at every crossing" {
  for level in Level.all { expect stars_won(level, read_plan(thrifty_plan(level))) == 3 }
}

test "Long Water's third star goes up to $19,000, and a lean bridge can still earn it" {
  expect [19_000, 19_001].map(cost => Level.long_water.stars_for(cost)) == [3, 2]
  plan = read_plan(thrifty_plan(:long_water))
  trial = try_building(Level.long_water.gorge(), plan)
  expect (trial.last_stage(), plan.cost(), trial.peak_percent()) == (127, 18_066, 98)
}

test "the first bridge has the right pieces in the wrong order" {
  (given, answer) = (starting_plan(:mill_race), worked_answer(:mill_race))
  expect Set.of(given.pieces()) == Set.of(answer.pieces())
  expect stars_won(:mill_race, given) == 0
}

test "a price that meets a target exactly earns its star" {
  expect [6_500, 6_501, 9_000, 9_001].map(cost => Level.mill_race.stars_for(cost)) == [3, 2, 2, 1]
}
